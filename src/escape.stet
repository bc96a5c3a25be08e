// What escapes mean, for the claims of other modules. None of this is built, and the code doesn't
// use it.

// True if the bytes end in a release character that isn't itself escaped.
pub spec fn escapes_next(bytes: [u8], release: u8?) -> Bool {
  last = bytes.last() else return false
  release == last and not escapes_next(bytes[..bytes.size - 1], release)
}

// True if the last byte is `mark`, and is acting as a delimiter.
pub spec fn ends_in_mark(bytes: [u8], mark: u8, release: u8?) -> Bool {
  bytes.last() == mark and release != mark and not escapes_next(bytes[..bytes.size - 1], release)
}

// How many times `mark` acts as a delimiter.
pub spec fn marks_in(bytes: [u8], mark: u8, release: u8?) -> Int {
  claim result >= 0

  if bytes.is_empty() { return 0 }
  marks_in(bytes[..bytes.size - 1], mark, release)
    + if ends_in_mark(bytes, mark, release) { 1 } else { 0 }
}

// The bytes that have exactly `index` delimiters before them, and aren't delimiters themselves.
pub spec fn piece_of(bytes: [u8], mark: u8, release: u8?, index: Int) -> [u8] {
  claim if index < 0 or index > marks_in(bytes, mark, release) { result.is_empty() }
  claim if index == 0 and marks_in(bytes, mark, release) == 0 { result == bytes }

  last = bytes.last() else return []
  before = bytes[..bytes.size - 1]
  is_in_piece = marks_in(before, mark, release) == index and not ends_in_mark(bytes, mark, release)
  piece_of(before, mark, release, index) + if is_in_piece { [last] } else { [] }
}

// The bytes, without the release characters that escape something.
pub spec fn unescaped(bytes: [u8], release: u8?) -> [u8] {
  last = bytes.last() else return []
  unescaped(bytes[..bytes.size - 1], release)
    + if escapes_next(bytes, release) { [] } else { [last] }
}

pub proof fn unescaped_grows(bytes: [u8], size: Int, release: u8?) {
  claim if 0 <= size <= bytes.size {
    unescaped(bytes[..size], release).is_prefix_of(unescaped(bytes, release))
  }

  if 0 <= size < bytes.size { unescaped_grows(bytes[..bytes.size - 1], size, release) }
}

// What follows some bytes reads as it would by itself, unless they escape its first byte.
pub proof fn escapes_join(a: [u8], b: [u8], release: u8?) {
  require not escapes_next(a, release)

  claim escapes_next(a + b, release) == escapes_next(b, release)
  claim unescaped(a + b, release) == unescaped(a, release) + unescaped(b, release)

  if not b.is_empty() { escapes_join(a, b[..b.size - 1], release) }
}

pub proof fn pieces_join(a: [u8], b: [u8], mark: u8, release: u8?, index: Int) {
  require not escapes_next(a, release)

  claim marks_in(a + b, mark, release) == marks_in(a, mark, release) + marks_in(b, mark, release)
  claim piece_of(a + b, mark, release, index)
    == piece_of(a, mark, release, index)
      + piece_of(b, mark, release, index - marks_in(a, mark, release))

  if not b.is_empty() {
    escapes_join(a, b[..b.size - 1], release)
    pieces_join(a, b[..b.size - 1], mark, release, index)
  }
}

// A piece has no delimiters but those that the whole had, and only the last can end in an escape.
pub proof fn piece_is_whole(bytes: [u8], mark: u8, release: u8?, index: Int, other: u8) {
  spec piece = piece_of(bytes, mark, release, index)
  claim escapes_next(piece, release)
    == (index == marks_in(bytes, mark, release) and escapes_next(bytes, release))
  claim marks_in(piece, mark, release) == 0
  claim marks_in(piece, other, release) <= marks_in(bytes, other, release)

  if not bytes.is_empty() {
    piece_is_whole(bytes[..bytes.size - 1], mark, release, index, other)
  }
}

// The converse: the whole has no other delimiter unless one of its pieces does.
proof fn marks_are_in_pieces(bytes: [u8], mark: u8, release: u8?, other: u8) {
  require other != mark
  require every index: Int {
    marks_in(piece_of(bytes, mark, release, index), other, release) == 0
  }

  claim marks_in(bytes, other, release) == 0

  if bytes.is_empty() { return }
  before = bytes[..bytes.size - 1]

  marks_are_in_pieces(before, mark, release, other)
  piece_is_whole(before, mark, release, marks_in(before, mark, release), other)
  prove marks_in(piece_of(bytes, mark, release, marks_in(before, mark, release)), other, release)
    == 0
}

// Changing one piece adds no other delimiter, unless that piece has one.
pub proof fn no_mark_is_added(
  bytes: [u8],
  changed: [u8],
  mark: u8,
  release: u8?,
  index: Int,
  other: u8,
) {
  require every at: Int {
    at == index or piece_of(changed, mark, release, at) == piece_of(bytes, mark, release, at)
  }

  claim other == mark
    or marks_in(changed, other, release) == 0
    or marks_in(bytes, other, release)
        + marks_in(piece_of(changed, mark, release, index), other, release)
      > 0

  if other == mark
      or marks_in(bytes, other, release)
          + marks_in(piece_of(changed, mark, release, index), other, release)
        > 0 {
    return
  }

  prove every at: Int {
    marks_in(piece_of(changed, mark, release, at), other, release) == 0
  } by {
    piece_is_whole(bytes, mark, release, at, other)
  }

  marks_are_in_pieces(changed, mark, release, other)
}

proof fn first_piece_is_prefix(bytes: [u8], mark: u8, release: u8?) {
  spec first = piece_of(bytes, mark, release, 0)
  claim marks_in(bytes, mark, release) == 0 or (first + [mark]).is_prefix_of(bytes)

  if not bytes.is_empty() {
    first_piece_is_prefix(bytes[..bytes.size - 1], mark, release)
  }
}

// Bytes that have no delimiter only lengthen the last piece.
pub proof fn piece_extends(a: [u8], b: [u8], mark: u8, release: u8?) {
  require not escapes_next(a, release),
    not escapes_next(b, release),
    marks_in(b, mark, release) == 0

  claim not escapes_next(a + b, release)
  claim marks_in(a + b, mark, release) == marks_in(a, mark, release)
  claim every index: Int {
    piece_of(a + b, mark, release, index)
      == piece_of(a, mark, release, index)
        + if index == marks_in(a, mark, release) { b } else { [] }
  } by {
    pieces_join(a, b, mark, release, index)
  }

  pieces_join(a, b, mark, release, 0)
}

// A delimiter and then more bytes add those bytes' pieces.
pub proof fn pieces_follow(a: [u8], b: [u8], mark: u8, release: u8?) {
  require release != mark, not escapes_next(a, release)

  spec joined = a + [mark] + b
  claim escapes_next(joined, release) == escapes_next(b, release)
  claim marks_in(joined, mark, release)
    == marks_in(a, mark, release) + 1 + marks_in(b, mark, release)
  claim every index: Int {
    piece_of(joined, mark, release, index)
      == if index <= marks_in(a, mark, release) {
        piece_of(a, mark, release, index)
      } else {
        piece_of(b, mark, release, index - marks_in(a, mark, release) - 1)
      }
  }
}

// What's left after the first piece and its delimiter has the other pieces.
pub proof fn rest_has_later_pieces(bytes: [u8], mark: u8, release: u8?) {
  require release != mark, not escapes_next(bytes, release)

  spec first = piece_of(bytes, mark, release, 0)
  spec rest = bytes[min(first.size + 1, bytes.size)..]
  claim marks_in(first, mark, release) == 0 and not escapes_next(first, release)
  claim marks_in(bytes, mark, release) == 0 or bytes == first + [mark] + rest
  claim not escapes_next(rest, release)
  claim marks_in(rest, mark, release) == max(marks_in(bytes, mark, release) - 1, 0)
  claim every index: Int {
    index < 1 or piece_of(bytes, mark, release, index) == piece_of(rest, mark, release, index - 1)
  }

  first_piece_is_prefix(bytes, mark, release)
  piece_is_whole(bytes, mark, release, 0, mark)
  pieces_follow(first, rest, mark, release)
}

// How a sender writes a text: each of `marks` gets a release character before it.
pub spec fn escaped(text: [u8], marks: [u8], release: u8) -> [u8] {
  last = text.last() else return []
  escaped(text[..text.size - 1], marks, release)
    + if marks.has(last) { [release, last] } else { [last] }
}

// Whatever a text holds, once it's escaped no delimiter cuts it, it doesn't swallow the delimiter
// after it, and it reads back the same.
pub proof fn escaped_text_survives(text: [u8], marks: [u8], release: u8, mark: u8) {
  require marks.has(release), marks.has(mark)

  claim marks_in(escaped(text, marks, release), mark, release) == 0
  claim not escapes_next(escaped(text, marks, release), release)
  claim unescaped(escaped(text, marks, release), release) == text

  if text.last() is some(last) {
    escaped_text_survives(text[..text.size - 1], marks, release, mark)
  }
}
