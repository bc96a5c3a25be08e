import ./helpers { split }

fn bodies(input: Str, delimiters: Delimiters = Delimiters {}) -> List<Text> {
  split(input, delimiters).map(segment => segment.body.utf8_lossy())
}

test "a terminator ends a segment unless it's escaped" {
  expect bodies("A+1'B+O?'NEIL'C+WHY??'D+???''") == ["A+1", "B+O?'NEIL", "C+WHY??", "D+???'"]
}

test "white space between segments isn't part of their values" {
  expect bodies("\n A+1'\r\n  B+ 2 '\n\n") == ["A+1", "B+ 2 "]
  expect bodies(each("", " \n")).is_empty()
}

test "an advice sets the delimiters" {
  expect bodies("UNA|*,\\ ~A*'?~B*\\~~") == ["A*'?", "B*\\~"]
  expect bodies("\u{FEFF}UNA:+.  '\nA+?'B+ '") == ["A+?", "B+ "]
  expect bodies("A'UNA:+.? 'B'") == ["A", "UNA:+.? ", "B"]
}

test "an advice that would make the data ambiguous is refused" {
  advice = each("UNA++.? '", "UNA:A.? '", "UNA:+.?  ", "UNA:+;? '", "UNA:,,? '", "UNA:\n.? '")
  expect split(advice + "A'") fails Damage { reason: :bad_advice, .. }
}

test "a repetition separator has to meet the rules for delimiters" {
  expect split("UNA:+.?*'A*B'")[0].delimiters == Delimiters { repetition: '*' }
  for mark in ":+.?'Az7\r\né".bytes {
    expect split(concat(["UNA:+.?", [mark], "'A'"])) fails Damage { reason: :bad_advice, .. }
  }
}

test "a line break can be the terminator" {
  expect bodies("A+1\n\nB+'\n", Delimiters { terminator: '\n' }) == ["A+1", "B+'"]
}

test "a lost terminator is refused where it was lost" {
  expect split("UNA:+.? '\nA'B'\nC+1\nD'") fails Damage {
    place: Place { segment: 3, line: 3 },
    reason: :line_break,
  }
}

test "input that stops inside a segment is refused" {
  expect split(each("A'B", "A'B?", "A'B?'", "UNA:+", "UNA:+.? '")) fails Damage {
    reason: :cut_short,
    ..,
  }
}

table Piece  | text: Str {
  letter     | "A"
  advice     | "UNA:+.? '"
  release    | "?"
  terminator | "'"
  space      | " "
  new_line   | "'\n"
}

test "the segments add up to the input" (pieces: List<Piece>) {
  input = pieces.map(piece => piece.text).join("") + "A'"
  segments = split(input) catch Damage { reason: :line_break, .. } {
    expect input.contains("?'\n")
    return
  }

  expect segments.flat_map(segment => segment.bytes()) == input.bytes
}
