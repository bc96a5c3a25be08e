// What escapes mean, for the claims of other modules. None of this is built, and the code doesn't
// use it.

// True if the bytes end in a release character that isn't itself escaped.
pub spec fn escapes_next(bytes: [u8], release: u8?) -> Bool {
  last = bytes.last() else return false
  release == last and not escapes_next(bytes[..bytes.size - 1], release)
}

// True if the last byte is `mark`, and is acting as a delimiter.
pub spec fn ends_in_mark(bytes: [u8], mark: u8, release: u8?) -> Bool {
  bytes.last() == mark and release != mark and not escapes_next(bytes[..bytes.size - 1], release)
}

// How many times `mark` acts as a delimiter.
pub spec fn marks_in(bytes: [u8], mark: u8, release: u8?) -> Int {
  claim result >= 0

  if bytes.is_empty() { return 0 }
  marks_in(bytes[..bytes.size - 1], mark, release)
    + if ends_in_mark(bytes, mark, release) { 1 } else { 0 }
}

// The bytes that have exactly `index` delimiters before them, and aren't delimiters themselves.
pub spec fn piece_of(bytes: [u8], mark: u8, release: u8?, index: Int) -> [u8] {
  claim if index < 0 or index > marks_in(bytes, mark, release) { result.is_empty() }
  claim if index == 0 and marks_in(bytes, mark, release) == 0 { result == bytes }

  last = bytes.last() else return []
  before = bytes[..bytes.size - 1]
  is_in_piece = marks_in(before, mark, release) == index and not ends_in_mark(bytes, mark, release)
  piece_of(before, mark, release, index) + if is_in_piece { [last] } else { [] }
}

// The bytes, without the release characters that escape something.
pub spec fn unescaped(bytes: [u8], release: u8?) -> [u8] {
  last = bytes.last() else return []
  unescaped(bytes[..bytes.size - 1], release)
    + if escapes_next(bytes, release) { [] } else { [last] }
}

pub proof fn unescaped_grows(bytes: [u8], size: Int, release: u8?) {
  claim if 0 <= size <= bytes.size {
    unescaped(bytes[..size], release).is_prefix_of(unescaped(bytes, release))
  }

  if 0 <= size < bytes.size { unescaped_grows(bytes[..bytes.size - 1], size, release) }
}

// What follows some bytes reads as it would by itself, unless they escape its first byte.
pub proof fn escapes_join(a: [u8], b: [u8], release: u8?) {
  require not escapes_next(a, release)

  claim escapes_next(a + b, release) == escapes_next(b, release)
  claim unescaped(a + b, release) == unescaped(a, release) + unescaped(b, release)

  if not b.is_empty() { escapes_join(a, b[..b.size - 1], release) }
}

pub proof fn pieces_join(a: [u8], b: [u8], mark: u8, release: u8?, index: Int) {
  require not escapes_next(a, release)

  claim marks_in(a + b, mark, release) == marks_in(a, mark, release) + marks_in(b, mark, release)
  claim piece_of(a + b, mark, release, index)
    == piece_of(a, mark, release, index)
      + piece_of(b, mark, release, index - marks_in(a, mark, release))

  if not b.is_empty() {
    escapes_join(a, b[..b.size - 1], release)
    pieces_join(a, b[..b.size - 1], mark, release, index)
  }
}

// A piece has no delimiters but those that the whole had, and only the last can end in an escape.
pub proof fn piece_is_whole(bytes: [u8], mark: u8, release: u8?, index: Int, other: u8) {
  spec piece = piece_of(bytes, mark, release, index)
  claim escapes_next(piece, release)
    == (index == marks_in(bytes, mark, release) and escapes_next(bytes, release))
  claim marks_in(piece, mark, release) == 0
  claim marks_in(piece, other, release) <= marks_in(bytes, other, release)

  if not bytes.is_empty() {
    piece_is_whole(bytes[..bytes.size - 1], mark, release, index, other)
  }
}

// How a sender writes a text: each of `marks` gets a release character before it.
pub spec fn escaped(text: [u8], marks: [u8], release: u8) -> [u8] {
  last = text.last() else return []
  escaped(text[..text.size - 1], marks, release)
    + if marks.has(last) { [release, last] } else { [last] }
}

// Whatever a text holds, once it's escaped no delimiter cuts it, it doesn't swallow the delimiter
// after it, and it reads back the same.
pub proof fn escaped_text_survives(text: [u8], marks: [u8], release: u8, mark: u8) {
  require marks.has(release), marks.has(mark)

  claim marks_in(escaped(text, marks, release), mark, release) == 0
  claim not escapes_next(escaped(text, marks, release), release)
  claim unescaped(escaped(text, marks, release), release) == text

  if text.last() is some(last) {
    escaped_text_survives(text[..text.size - 1], marks, release, mark)
  }
}
