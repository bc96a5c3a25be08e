// One delimited segment, such as NAD+CA+MSK:172:20', kept exactly as it arrived.
import ./cutting { is_spelled, piece, with_piece, without_escapes }
import ./delimiters { Delimiters }
import ./escape { escapes_next, marks_in, piece_is_whole, piece_of, unescaped }
import ./place { Place }

pub data Segment {
  lead: List<u8> = [],    // What comes before a batch's first segment, such as a UNA advice.
  body: List<u8> = [],    // The tag and the values, with their escapes.
  ending: List<u8> = [],  // The terminator, and any white space after it.
  delimiters: Delimiters = Delimiters {},
  place: Place = Place {},
}

// True if the body runs up to the first terminator that isn't escaped, and only white space
// follows.
pub spec fn Segment.is_whole(self) -> Bool {
  @delimiters.are_distinct()
    and marks_in(@body, @delimiters.terminator, @delimiters.release) == 0
    and not escapes_next(@body, @delimiters.release)
    and @ending.first() == @delimiters.terminator
    and every at in 1..@ending.size { @ending[at].is_space() }
}

pub spec fn bytes_of(segment: Segment) -> [u8] { segment.lead + segment.body + segment.ending }

pub fn Segment.bytes(self) -> List<u8> {
  claim result == @lead + @body + @ending

  var bytes = List<u8>()
  bytes.reserve(@lead.size + @body.size + @ending.size)
  bytes.extend(@lead)
  bytes.extend(@body)
  bytes.extend(@ending)
  bytes
}

// Where a value is in its segment. Both count from 0, and the tag is element 0.
pub data Position { element: Size = 0, component: Size = 0 }

// The value at a position, with its escapes. Only a separator that isn't escaped ends one.
pub spec fn value_in(body: [u8], delimiters: Delimiters, position: Position) -> [u8] {
  element = piece_of(body, delimiters.element, delimiters.release, position.element)
  piece_of(element, delimiters.component, delimiters.release, position.component)
}

pub spec fn Segment.value_at(self, position: Position) -> [u8] {
  value_in(@body, @delimiters, position)
}

pub proof fn value_is_one_value(segment: Segment, position: Position) {
  require segment.is_whole()

  claim segment.delimiters.is_one_value(segment.value_at(position))

  marks = segment.delimiters
  element = piece_of(segment.body, marks.element, marks.release, position.element)
  piece_is_whole(segment.body, marks.element, marks.release, position.element, marks.terminator)
  piece_is_whole(element, marks.component, marks.release, position.component, marks.terminator)
  piece_is_whole(element, marks.component, marks.release, position.component, marks.element)
}

// True if the value at a position stands for exactly `text`.
pub spec fn Segment.says(self, position: Position, text: [u8]) -> Bool {
  unescaped(@value_at(position), @delimiters.release) == text
    and not escapes_next(@value_at(position), @delimiters.release)
}

// Returns a value with its escapes still in it. One that the segment leaves out is empty.
pub fn Segment.raw_value(self, position: Position) -> [u8] {
  claim result == @value_at(position)

  element = piece(@body, @delimiters.element, @delimiters.release, position.element)
  piece(element, @delimiters.component, @delimiters.release, position.component)
}

// Returns a value with its escapes removed.
pub fn Segment.value(self, position: Position) -> List<u8> {
  claim result == unescaped(@value_at(position), @delimiters.release)

  without_escapes(@raw_value(position), @delimiters.release)
}

// True if a value is exactly `text`, once its escapes are removed.
pub fn Segment.value_is(self, position: Position, text: [u8]) -> Bool {
  claim result == @says(position, text)

  is_spelled(@raw_value(position), @delimiters.release, text)
}

// True if this is one segment, and it's `other` except for the value at one position.
pub spec fn Segment.differs_only_at(self, changed: Position, other: Segment) -> Bool {
  @is_whole() and self == Segment { ..other, body: @body } and every position: Position {
    position == changed or @value_at(position) == other.value_at(position)
  }
}

// Returns the segment with one value replaced. `value` has its escapes.
pub fn Segment.with_value(self, position: Position, value: [u8]) -> Segment {
  proved require @is_whole() and @delimiters.is_one_value(value)
  claim result.value_at(position) == value and result.differs_only_at(position, self)

  release = @delimiters.release
  element = piece(@body, @delimiters.element, release, position.element)
  proof piece_is_whole(
    @body, @delimiters.element, release, position.element, @delimiters.terminator,
  )
  changed = with_piece(element, @delimiters.component, release, position.component, value)
  body = with_piece(@body, @delimiters.element, release, position.element, changed)
  Segment { ..self, body }
}
