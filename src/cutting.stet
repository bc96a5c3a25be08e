// Cuts and reads bytes that still have their escapes. escape.stet says what the answers have to be.
import ./escape { escapes_next, marks_in, piece_of, unescaped }

pub fn without_escapes(raw: [u8], release: u8?) -> List<u8> {
  claim result == unescaped(raw, release)

  var value = List<u8>(), is_escaped = false
  for at, byte in raw {
    invariant is_escaped == escapes_next(raw[..at], release)

    is_escaped = not is_escaped and release == byte
    if not is_escaped { value.push(byte) }
  }

  value
}

// True if `raw` is exactly `text`, once its escapes are removed.
pub fn is_spelled(raw: [u8], release: u8?, text: [u8]) -> Bool {
  claim result == (unescaped(raw, release) == text and not escapes_next(raw, release))

  var at = 0
  for done, byte in text {
    invariant 0 <= at <= raw.size and not escapes_next(raw[..at], release)
    invariant unescaped(raw[..at], release) == text[..done]

    if at < raw.size and release == raw[at] { at += 1 }
    if raw.get(at) != byte {
      proof escape.unescaped_grows(raw, at + 1, release)
      return false
    }

    at += 1
  }

  proof escape.unescaped_grows(raw, at + 2, release)
  at == raw.size
}

// Returns what's before the first separator that isn't escaped, and what's after it if there is
// one.
inline fn cut(bytes: [u8], separator: u8, release: u8?) -> ([u8], [u8]?) {
  claim result.0 == piece_of(bytes, separator, release, 0)
  claim (result.1 is none) == (marks_in(bytes, separator, release) == 0)
  claim if result.1 is some(rest) { are_pieces_from(rest, bytes, separator, release, 1) }

  var is_escaped = false
  for at, byte in bytes {
    invariant is_escaped == escapes_next(bytes[..at], release)
    invariant marks_in(bytes[..at], separator, release) == 0

    if is_escaped {
      is_escaped = false
    } else if release == byte {
      is_escaped = true
    } else if byte == separator {
      proof escape.pieces_follow(bytes[..at], bytes[at + 1..], separator, release)
      prove bytes == bytes[..at] + [separator] + bytes[at + 1..]
      return (bytes[..at], bytes[at + 1..])
    }
  }

  (bytes, none)
}

// True if `rest` has exactly the pieces of `bytes` from number `start` on.
spec fn are_pieces_from(rest: [u8], bytes: [u8], separator: u8, release: u8?, start: Int) -> Bool {
  marks_in(rest, separator, release) == marks_in(bytes, separator, release) - start
    and every index: Int {
      index < 0
        or piece_of(rest, separator, release, index)
          == piece_of(bytes, separator, release, start + index)
    }
}

// Cuts `bytes` at each separator that isn't escaped, and returns one of the pieces.
pub fn piece(bytes: [u8], separator: u8, release: u8?, index: Size) -> [u8] {
  claim result == piece_of(bytes, separator, release, index)

  var rest = bytes
  for passed in 0..index {
    invariant are_pieces_from(rest, bytes, separator, release, passed)

    rest = cut(rest, separator, release).1 else return bytes[..0]
  }

  cut(rest, separator, release).0
}

// Returns all of those pieces, in one pass.
pub fn pieces(bytes: [u8], separator: u8, release: u8?) -> List<[u8]> {
  claim result.size == marks_in(bytes, separator, release) + 1
  claim every index, found in result { found == piece_of(bytes, separator, release, index) }

  var passed = List<[u8]>(), rest = bytes
  loop {
    invariant are_pieces_from(rest, bytes, separator, release, passed.size)

    (first, after) = cut(rest, separator, release)
    passed.push(first)
    rest = after else return passed
  }
}

// Replaces one of those pieces, and adds separators if there are too few to reach it.
pub fn with_piece(bytes: [u8], separator: u8, release: u8?, index: Size, new: [u8]) -> List<u8> {
  proved require release != separator and not escapes_next(bytes, release)
  proved require marks_in(new, separator, release) == 0 and not escapes_next(new, release)
  claim not escapes_next(result, release)
  claim marks_in(result, separator, release) == max(marks_in(bytes, separator, release), index)
  claim every at: Int {
    piece_of(result, separator, release, at)
      == if at == index { new } else { piece_of(bytes, separator, release, at) }
  }

  claim every other: u8 {
    if other != separator and marks_in(bytes, other, release) + marks_in(new, other, release) == 0 {
      marks_in(result, other, release) == 0
    }
  } by {
    escape.no_mark_is_added(bytes, result, separator, release, index, other)
  }

  var before = List<u8>(), rest = bytes
  for passed in 0..index {
    invariant marks_in(before, separator, release) == passed
    invariant marks_in(rest, separator, release)
      == max(marks_in(bytes, separator, release) - passed, 0)
    invariant piece_of(before, separator, release, passed).is_empty()
    invariant every at: Int {
      piece_of(bytes, separator, release, at)
        == if at < passed {
          piece_of(before, separator, release, at)
        } else {
          piece_of(rest, separator, release, at - passed)
        }
    }

    kept = piece(rest, separator, release, 0)
    proof escape.rest_has_later_pieces(rest, separator, release)
    proof escape.piece_extends(before, kept, separator, release)
    before.extend(kept)
    before.push(separator)
    rest = rest[min(kept.size + 1, rest.size)..]
  }

  replaced = piece(rest, separator, release, 0)
  spec later = rest[min(replaced.size + 1, rest.size)..]
  proof escape.rest_has_later_pieces(rest, separator, release)
  proof escape.piece_extends(before, new, separator, release)
  proof escape.pieces_follow(before + new, later, separator, release)
  prove marks_in(rest, separator, release) == 0
    or before + new + rest[replaced.size..] == before + new + [separator] + later
  concat([before, new, rest[replaced.size..]])
}
