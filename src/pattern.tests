import ./helpers

fn matches(pattern: Str, segment: Str) -> Bool {
  helpers.pattern(pattern).matches(helpers.segment(segment))
}

fn rewritten(pattern: Str, segment: Str) -> Text {
  named = Map<Name, Text>.of_pairs([(:segments, "12")])
  helpers.pattern(pattern).rewrite(helpers.segment(segment), named).bytes().utf8_lossy()
}

test "a pattern needs a tag, and has only codes, stars and known names" {
  expect Pattern.parse(each("", "+A", "*+A", "A+B C", "A+**", `A+{nothing}`, `A+{line`)) is none
  expect helpers.pattern(`MEA+WT++{unit}:{weight}`).names() == [Name.unit, Name.weight]
}

test "only a pattern's codes decide what it matches" {
  expect matches(each("LOC", "LOC+147", "LOC+147+*", "LOC++1::5"), "LOC+147+1::5'")
  expect matches(`LOC+147+{position}`, "LOC+147'")
  expect not matches(each("LO", "LOC+14", "LOC+1470", "LOC+147+1:5"), "LOC+147+1::5'")
}

test "a pattern covers those that have all of its codes" {
  expect helpers.pattern("NAD+*").covers(helpers.pattern(each("NAD", "NAD+CZ")))
  expect not helpers.pattern("NAD+CA").covers(helpers.pattern(each("NAD", "NAD+CZ", "NAD++CA")))
}

test "a rewritten segment has only what the pattern lists" {
  expect rewritten("EQD+CN++*", "EQD+CN+CMAU1234567:X+45G1:102+++5'\r\n") == "EQD+CN++45G1'\r\n"
  expect rewritten("LOC+147+*::*+:*", "LOC+147+1:2:3:4+5:6'") == "LOC+147+1::3+:6'"
  expect rewritten("EQD+CN++*", "EQD+CN+CMAU1234567'") == "EQD+CN'"
}

test "a rewritten segment keeps its delimiters and escapes" {
  expect rewritten(`UNT+{segments}+*`, "UNT+99+A?+B?'??'") == "UNT+12+A?+B?'??'"
  expect rewritten(`UNT+{segments}+:*`, "UNA>|.! ~UNT|99|X>A!|+~") == "UNT|12|>A!|+~"
}
