// One delimited segment, such as NAD+CA+MSK:172:20', kept exactly as it arrived.
import ./escape { escapes_next, marks_in, piece_is_whole, piece_of, pieces_join, unescaped }

// The defaults are EDIFACT's. `release` is the escape character. Only an advice sets `repetition`,
// and it's ordinary text except where an element is read by its repetitions.
pub data Delimiters {
  component: u8 = ':',
  element: u8 = '+',
  decimal: u8 = '.',
  release: u8? = '?',
  repetition: u8? = none,
  terminator: u8 = '\'',
}

// True if the byte separates, escapes or ends values.
pub spec fn Delimiters.has(self, byte: u8) -> Bool {
  byte == @component
    or byte == @element
    or byte == @terminator
    or @release == byte
    or @repetition == byte
}

pub spec fn Delimiters.are_distinct(self) -> Bool {
  @component != @element
    and @component != @terminator
    and @element != @terminator
    and @release != @component
    and @release != @element
    and @release != @terminator
    and @decimal is '.' | ','
    and not @has(@decimal)
    and not (is_alphanumeric(@component) or is_alphanumeric(@element))
    and not (is_alphanumeric(@terminator) or (@release is some(mark) and is_alphanumeric(mark)))
}

// True if the bytes can stand between two delimiters, and would be read as one value.
pub spec fn Delimiters.is_one_value(self, bytes: [u8]) -> Bool {
  marks_in(bytes, @component, @release) == 0
    and marks_in(bytes, @element, @release) == 0
    and marks_in(bytes, @terminator, @release) == 0
    and not escapes_next(bytes, @release)
}

// Codes and numbers need no escapes.
pub proof fn plain_text_is_one_value(delimiters: Delimiters, text: [u8]) {
  require delimiters.are_distinct()
  require every byte in text { is_alphanumeric(byte) or byte == delimiters.decimal }

  claim delimiters.is_one_value(text) and unescaped(text, delimiters.release) == text

  if not text.is_empty() { plain_text_is_one_value(delimiters, text[..text.size - 1]) }
}

pub spec fn is_alphanumeric(byte: u8) -> Bool { byte is '0'..='9' | 'A'..='Z' | 'a'..='z' }

// True if no delimiter can be mistaken for another, or for part of a code or a number. That lets
// the filter write codes and totals without escaping them.
pub fn Delimiters.are_usable(self) -> Bool {
  claim if result { @are_distinct() }

  var marks: List<u8> = [@component, @element, @decimal, @terminator]
  if @release is some(release) { marks.push(release) }
  if @repetition is some(repetition) { marks.push(repetition) }

  @decimal is '.' | ','
    and Set.of(marks).size == marks.size
    and marks.all(mark => mark < 128 and not (mark.is_letter() or mark.is_digit()))
    and not marks.has(' ')
    and not marks.has('\r')
    and (@terminator == '\n' or not marks.has('\n'))
}

// Where a segment is in the input. Both count from 1.
pub data Place { segment: Int = 1, line: Int = 1 }

pub fn Place.describe(self) -> Text { "segment {@segment} (line {@line})" }

pub data Segment {
  lead: List<u8> = [],    // What comes before a batch's first segment, such as a UNA advice.
  body: List<u8> = [],    // The tag and the values, with their escapes.
  ending: List<u8> = [],  // The terminator, and any white space after it.
  delimiters: Delimiters = Delimiters {},
  place: Place = Place {},
}

// True if the body runs up to the first terminator that isn't escaped, and only white space
// follows.
pub spec fn Segment.is_whole(self) -> Bool {
  @delimiters.are_distinct()
    and marks_in(@body, @delimiters.terminator, @delimiters.release) == 0
    and not escapes_next(@body, @delimiters.release)
    and @ending.first() == @delimiters.terminator
    and every at in 1..@ending.size { @ending[at].is_space() }
}

pub spec fn bytes_of(segment: Segment) -> [u8] { segment.lead + segment.body + segment.ending }

pub fn Segment.bytes(self) -> List<u8> {
  claim result == @lead + @body + @ending

  var bytes = List<u8>()
  bytes.reserve(@lead.size + @body.size + @ending.size)
  bytes.extend(@lead)
  bytes.extend(@body)
  bytes.extend(@ending)
  bytes
}

// Where a value is in its segment. Both count from 0, and the tag is element 0.
pub data Position { element: Size = 0, component: Size = 0 }

// The value at a position, with its escapes. Only a separator that isn't escaped ends one.
pub spec fn value_in(body: [u8], delimiters: Delimiters, position: Position) -> [u8] {
  element = piece_of(body, delimiters.element, delimiters.release, position.element)
  piece_of(element, delimiters.component, delimiters.release, position.component)
}

pub spec fn Segment.value_at(self, position: Position) -> [u8] {
  value_in(@body, @delimiters, position)
}

// How many repetitions an element has. Even an empty one has one.
pub spec fn Segment.repetitions_in(self, element: Size) -> Int {
  mark = @delimiters.repetition else return 1
  release = @delimiters.release
  marks_in(piece_of(@body, @delimiters.element, release, element), mark, release) + 1
}

// The value at a position in one repetition of its element, without its escapes.
pub spec fn Segment.repeated_at(self, position: Position, index: Int) -> [u8] {
  release = @delimiters.release
  element = piece_of(@body, @delimiters.element, release, position.element)
  repetition = if @delimiters.repetition is some(mark) {
    piece_of(element, mark, release, index)
  } else {
    element
  }

  unescaped(piece_of(repetition, @delimiters.component, release, position.component), release)
}

// True if the value at a position stands for exactly `text` in any repetition of its element.
pub spec fn Segment.ever_says(self, position: Position, text: [u8]) -> Bool {
  any index in 0..@repetitions_in(position.element) { @repeated_at(position, index) == text }
}

pub proof fn value_is_one_value(segment: Segment, position: Position) {
  require segment.is_whole()

  claim segment.delimiters.is_one_value(segment.value_at(position))

  marks = segment.delimiters
  element = piece_of(segment.body, marks.element, marks.release, position.element)
  piece_is_whole(segment.body, marks.element, marks.release, position.element, marks.terminator)
  piece_is_whole(element, marks.component, marks.release, position.component, marks.terminator)
  piece_is_whole(element, marks.component, marks.release, position.component, marks.element)
}

// True if the value at a position stands for exactly `text`.
pub spec fn Segment.says(self, position: Position, text: [u8]) -> Bool {
  unescaped(@value_at(position), @delimiters.release) == text
    and not escapes_next(@value_at(position), @delimiters.release)
}

// Returns a value with its escapes still in it. One that the segment leaves out is empty.
pub fn Segment.raw_value(self, position: Position) -> [u8] {
  claim result == @value_at(position)

  element = piece(@body, @delimiters.element, @delimiters.release, position.element)
  piece(element, @delimiters.component, @delimiters.release, position.component)
}

// Returns a value with its escapes removed.
pub fn Segment.value(self, position: Position) -> List<u8> {
  claim result == unescaped(@value_at(position), @delimiters.release)

  without_escapes(@raw_value(position), @delimiters.release)
}

// Returns the value at a position in each repetition of its element, with its escapes removed.
pub fn Segment.repeated_values(self, position: Position) -> List<List<u8>> {
  claim result.size == @repetitions_in(position.element)
  claim every index, value in result { value == @repeated_at(position, index) }

  mark = @delimiters.repetition else return [@value(position)]
  release = @delimiters.release
  element = piece(@body, @delimiters.element, release, position.element)
  pieces(element, mark, release).map(repetition => {
    without_escapes(piece(repetition, @delimiters.component, release, position.component), release)
  })
}

fn without_escapes(raw: [u8], release: u8?) -> List<u8> {
  claim result == unescaped(raw, release)

  var value = List<u8>(), is_escaped = false
  for at, byte in raw {
    invariant is_escaped == escapes_next(raw[..at], release)

    is_escaped = not is_escaped and release == byte
    if not is_escaped { value.push(byte) }
  }

  value
}

// True if a value is exactly `text`, once its escapes are removed.
pub fn Segment.value_is(self, position: Position, text: [u8]) -> Bool {
  claim result == @says(position, text)

  is_spelled(@raw_value(position), @delimiters.release, text)
}

// True if this is one segment, and it's `other` except for the value at one position.
pub spec fn Segment.differs_only_at(self, changed: Position, other: Segment) -> Bool {
  @is_whole() and self == Segment { ..other, body: @body } and every position: Position {
    position == changed or @value_at(position) == other.value_at(position)
  }
}

// Returns the segment with one value replaced. `value` has its escapes.
pub fn Segment.with_value(self, position: Position, value: [u8]) -> Segment {
  proved require @is_whole() and @delimiters.is_one_value(value)
  claim result.value_at(position) == value and result.differs_only_at(position, self)

  release = @delimiters.release
  element = piece(@body, @delimiters.element, release, position.element)
  proof piece_is_whole(
    @body, @delimiters.element, release, position.element, @delimiters.terminator,
  )
  changed = with_piece(element, @delimiters.component, release, position.component, value)
  body = with_piece(@body, @delimiters.element, release, position.element, changed)
  Segment { ..self, body }
}

fn is_spelled(raw: [u8], release: u8?, text: [u8]) -> Bool {
  claim result == (unescaped(raw, release) == text and not escapes_next(raw, release))

  var at = 0
  for done, byte in text {
    invariant 0 <= at <= raw.size and not escapes_next(raw[..at], release)
    invariant unescaped(raw[..at], release) == text[..done]

    if at < raw.size and release == raw[at] { at += 1 }
    if raw.get(at) != byte {
      proof escape.unescaped_grows(raw, at + 1, release)
      return false
    }

    at += 1
  }

  proof escape.unescaped_grows(raw, at + 2, release)
  at == raw.size
}

// Cuts `bytes` at each separator that isn't escaped, and returns one of the pieces.
fn piece(bytes: [u8], separator: u8, release: u8?, index: Size) -> [u8] {
  claim result == piece_of(bytes, separator, release, index)

  var start = 0, passed = 0, is_escaped = false
  for at, byte in bytes {
    invariant is_escaped == escapes_next(bytes[..at], release)
    invariant passed == marks_in(bytes[..at], separator, release) and passed <= index
    invariant 0 <= start <= at
      and piece_of(bytes[..at], separator, release, passed) == bytes[start..at]

    if is_escaped {
      is_escaped = false
    } else if release == byte {
      is_escaped = true
    } else if byte == separator {
      proof pieces_join(bytes[..at + 1], bytes[at + 1..], separator, release, index)
      if passed == index { return bytes[start..at] }
      passed += 1
      start = at + 1
    }
  }

  if passed == index { bytes[start..] } else { bytes[..0] }
}

// Returns all of those pieces, in one pass.
fn pieces(bytes: [u8], separator: u8, release: u8?) -> List<[u8]> {
  claim result.size == marks_in(bytes, separator, release) + 1
  claim every index, found in result { found == piece_of(bytes, separator, release, index) }

  var passed = List<[u8]>(), start = 0, is_escaped = false
  for at, byte in bytes {
    invariant is_escaped == escapes_next(bytes[..at], release)
    invariant passed.size == marks_in(bytes[..at], separator, release)
    invariant every index, found in passed {
      found == piece_of(bytes[..at], separator, release, index)
    }

    invariant 0 <= start <= at
      and piece_of(bytes[..at], separator, release, passed.size) == bytes[start..at]

    if is_escaped {
      is_escaped = false
    } else if release == byte {
      is_escaped = true
    } else if byte == separator {
      passed.push(bytes[start..at])
      start = at + 1
    }
  }

  passed.push(bytes[start..])
  passed
}

// Replaces one of those pieces, and adds separators if there are too few to reach it.
fn with_piece(bytes: [u8], separator: u8, release: u8?, index: Size, new: [u8]) -> List<u8> {
  proved require release != separator and not escapes_next(bytes, release)
  proved require marks_in(new, separator, release) == 0 and not escapes_next(new, release)
  claim not escapes_next(result, release)
  claim marks_in(result, separator, release) == max(marks_in(bytes, separator, release), index)
  claim every at: Int {
    piece_of(result, separator, release, at)
      == if at == index { new } else { piece_of(bytes, separator, release, at) }
  }

  claim every other: u8 {
    if other != separator and marks_in(bytes, other, release) + marks_in(new, other, release) == 0 {
      marks_in(result, other, release) == 0
    }
  } by {
    escape.no_mark_is_added(bytes, result, separator, release, index, other)
  }

  var before = List<u8>(), rest = bytes
  for passed in 0..index {
    invariant marks_in(before, separator, release) == passed
    invariant marks_in(rest, separator, release)
      == max(marks_in(bytes, separator, release) - passed, 0)
    invariant piece_of(before, separator, release, passed).is_empty()
    invariant every at: Int {
      piece_of(bytes, separator, release, at)
        == if at < passed {
          piece_of(before, separator, release, at)
        } else {
          piece_of(rest, separator, release, at - passed)
        }
    }

    kept = piece(rest, separator, release, 0)
    proof escape.rest_has_later_pieces(rest, separator, release)
    proof escape.piece_extends(before, kept, separator, release)
    before.extend(kept)
    before.push(separator)
    rest = rest[min(kept.size + 1, rest.size)..]
  }

  replaced = piece(rest, separator, release, 0)
  spec later = rest[min(replaced.size + 1, rest.size)..]
  proof escape.rest_has_later_pieces(rest, separator, release)
  proof escape.piece_extends(before, new, separator, release)
  proof escape.pieces_follow(before + new, later, separator, release)
  prove marks_in(rest, separator, release) == 0
    or before + new + rest[replaced.size..] == before + new + [separator] + later
  concat([before, new, rest[replaced.size..]])
}
