import ./helpers { baplie, split }

fn report_of(boxes: [Str], rules: layout.Layout = baplie()) -> Text {
  lines = roster.parse(`[{"name": "z", "codes": ["MSK"]}, {"name": "a", "codes": ["CMA"]}]`, rules)
  var report = Report(lines)
  for box in boxes { report.add(rules.container, :container(split(box))) }
  report.text()
}

fn row_of(box: Str, changes: [(Str, Str)] = []) -> Text {
  report_of([box], baplie(changes)).trim_prefix("z\t0\na\t0\n(nobody)\t1\n")
}

test "each line has a row, in the roster's order, and so has nobody" {
  expect report_of([]) == "z\t0\na\t0\n(nobody)\t0\n"
  theirs = "LOC+147+1'NAD+CA+CMA'"
  expect report_of([theirs, "LOC+147+9'", "LOC+147+2'NAD+CA+MSK'", theirs, "LOC+147+3'"])
    == "z\t1\na\t2\n(nobody)\t2\n1\tno-owner\t9\t\n1\tno-owner\t3\t\n"
}

test "each label is from the first segment that matches, or else empty" {
  expect row_of("LOC+147+7::5'EQD+TE+X'EQD+CN+A'EQD+CN+B'") == "1\tno-owner\t7\tA\n"
  expect row_of("LOC+147'EQD+CN'EQD+CN+B'") == "1\tno-owner\t\t\n"
  expect row_of("LOC+147+7'", [(`"labels": ["LOC+147+{label}", "EQD+CN+{label}"],`, "")])
    == "1\tno-owner\n"
}

test "every owner is listed in order, even if it's empty or repeated" {
  expect row_of("LOC+147+7'NAD+CA+MSK'NAD+CZ+ANN'NAD+CA'NAD+CA+MSK'")
    == "1\tmixed-owners\t7\t\tMSK\t\tMSK\n"

  owners = (`"NAD+CA+{line}"`, `"NAD+CA++{line}", "NAD+CA+{line}", "LOC+147++{line}"`)
  expect row_of("LOC+147+7+A'NAD+CA+B+C'", [owners]) == "1\tunknown-line\t7\t\tA\tC\tB\n"
}

test "a value is shown without its escapes, and with ? for each byte that isn't printable" {
  value = "A?+ ~\t?\n\u{1B}\u{7F}é??"
  expect row_of("LOC+147+{value}'NAD+CA+{value}'")
    == "1\tunknown-line\tA+ ~???????\t\tA+ ~???????\n"
}

table Owner | text: Str {
  msk       | "MSK"
  qualified | "MSK:172:20"
  cma       | "C?MA:172"
  escaped   | "MSK?*CMA"
  question  | "MSK??"
  blank     | ":172"
  empty     | ""
}

test "owners in one element count as they would in a segment each" (
  first: Owner,
  more: List<Owner>,
) {
  owners = ([first] + more).map(owner => owner.text)
  box = "UNA:+.?*'LOC+147+1*2'NAD+CA+"
  expect report_of(["{box}{owners.join("*")}+A*B'"])
    == report_of(["{box}{owners.join("'NAD+CA+")}'"])
}
