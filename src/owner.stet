// Reads the owners that a segment names. Each repetition of an owner's element names one, and no
// other element is ever read by its repetitions.
import ./cutting { piece, pieces, without_escapes }
import ./escape { marks_in, piece_of, unescaped }
import ./layout { Owner }
import ./segment { Position, Segment }

// How many repetitions an element has. Even an empty one has one.
pub spec fn repetitions_in(segment: Segment, element: Size) -> Int {
  delimiters = segment.delimiters
  mark = delimiters.repetition else return 1
  release = delimiters.release
  marks_in(piece_of(segment.body, delimiters.element, release, element), mark, release) + 1
}

// The value at a position in one repetition of its element, without its escapes.
pub spec fn repeated_at(segment: Segment, position: Position, index: Int) -> [u8] {
  delimiters = segment.delimiters
  release = delimiters.release
  element = piece_of(segment.body, delimiters.element, release, position.element)
  repetition = if delimiters.repetition is some(mark) {
    piece_of(element, mark, release, index)
  } else {
    element
  }

  unescaped(piece_of(repetition, delimiters.component, release, position.component), release)
}

// True if the value at a position stands for exactly `text` in any repetition of its element.
spec fn ever_says(segment: Segment, position: Position, text: [u8]) -> Bool {
  any index in 0..repetitions_in(segment, position.element) {
    repeated_at(segment, position, index) == text
  }
}

// Like `Pattern.fits`, but a code that shares an element with {line} may be in any repetition of
// it. Otherwise a second owner could hide both, since NAD+CA+MSK:172*CMA:172 doesn't fit
// NAD+CA+{line}:172.
pub spec fn fits_owner(owner: Owner, segment: Segment) -> Bool {
  line = owner.part_named(:line) else return owner.fits(segment)
  every part in owner.parts {
    if part.value is :code(code) {
      segment.says(part.position, code.bytes)
        or (part.position.element == line.position.element
          and ever_says(segment, part.position, code.bytes))
    }
  }
}

pub fn matches_owner(owner: Owner, segment: Segment) -> Bool {
  claim result == fits_owner(owner, segment)

  element = owner.position_of(:line).element
  owner.parts.all(part => {
    part.value is not :code(code)
      or segment.value_is(part.position, code)
      or (part.position.element == element
        and repeated_values(segment, part.position).any(value => value == code.bytes))
  })
}

// Returns the value at a position in each repetition of its element, with its escapes removed.
pub fn repeated_values(segment: Segment, position: Position) -> List<List<u8>> {
  claim result.size == repetitions_in(segment, position.element)
  claim every index, value in result { value == repeated_at(segment, position, index) }

  delimiters = segment.delimiters
  mark = delimiters.repetition else return [segment.value(position)]
  release = delimiters.release
  element = piece(segment.body, delimiters.element, release, position.element)
  pieces(element, mark, release).map(repetition => {
    without_escapes(piece(repetition, delimiters.component, release, position.component), release)
  })
}
