import ./helpers { baplie, split }

const slot_rule = `{ "position": "LOC+147+{position}", "keeps": ["LOC+147+*::*", "EQD+CN++*"] }`

fn owner_of(text: Str) -> Ownership { ownership(baplie().container, ["MSK", "MAEU"], split(text)) }

fn shared(text: Str, changes: [(Str, Str)] = []) -> Text {
  segments = share(baplie(changes).container, ["MSK"], split(text)).segments
  segments.flat_map(segment => segment.bytes()).utf8_lossy()
}

test "a box is ours if every owner that it names is one of our codes" {
  expect owner_of("LOC+147+1'NAD+CA+MSK:172:20'") == :ours
  expect owner_of("LOC+147+1'NAD+CA+MAEU'NAD+CZ+CMA'NAD+CA+M?SK'") == :ours
}

test "a code that only looks like ours is another line's" {
  code = each("CMA", "MS", "MSKU", "msk", " MSK", "MSK ", "MSK?:172", "CMA:MSK", "CMA+MSK")
  expect owner_of("LOC+147+1'NAD+CA+{code}'") == :theirs
}

test "an owner inside a cargo description doesn't count" {
  expect owner_of("LOC+147+1'FTX+AAA+++?'NAD+CA+MSK'NAD+CA+CMA'") == :theirs
  expect owner_of("LOC+147+1'FTX+AAA+++?'NAD+CA+MSK'") == :unclear(:no_owner)
}

test "ownership is unclear without an owner, with two, or with two boxes run together" {
  expect owner_of("LOC+147+1'" + each("", "NAD+CZ+MSK'", "NAD+CA'")) == :unclear(:no_owner)
  expect owner_of("LOC+147+1'NAD+CA+MSK'NAD+CA+{each("CMA", "")}'") == :unclear(:mixed_owners)
  expect owner_of("LOC+147+1'NAD+CA+CMA'NAD+CA+MSK'") == :unclear(:mixed_owners)
  expect owner_of("LOC+147+1'EQD+CN+A'NAD+CA+MSK'FTX+AAA+++GOLD'EQD+CN+B'") == :unclear(:repeats)
}

test "each repetition names an owner, even if it's empty" {
  box = "UNA:+.?*'LOC+147+1'NAD+CA+"
  expect owner_of("{box}MSK:172*MAEU+CMA*CMA'") == :ours
  expect owner_of("{box}{each("MSK:172*CMA", "CMA*MSK", "MSK*", "*MSK", "MSK:??*CMA")}'")
    == :unclear(:mixed_owners)
  expect owner_of("{box}*'") == :unclear(:no_owner)
  expect owner_of("{box}MSK?*MSK'") == :theirs
}

test "a repetition can't hide an owner from a pattern that has a code in the same element" {
  rules = baplie([(`{line}`, `{line}:172`)]).container
  box = "UNA:+.?*'LOC+147+1'NAD+CA+MSK:172"
  second = each("MSK:172*CMA:172", "MSK:172*CMA", "CMA*MSK:172", "MSK*MSK:9*CMA:172")
  expect ownership(rules, ["MSK"], split("{box}'NAD+CA+{second}'")) == :unclear(:mixed_owners)
  expect ownership(rules, ["MSK"], split("{box}*MSK:172'NAD+CA+CMA:9*CMA:9'")) == :ours
}

test "our box is kept as it came" {
  box = "LOC+147+1::5'\nFTX+AAA+++O?'NEIL ?+ SONS?: 5??'\nNAD+CA+MSK+++'\n"
  expect shared(box) == box
}

test "a box that isn't clearly ours is reduced to its slot" {
  owners = each("NAD+CA+CMA'", "", "NAD+CA+MSK'NAD+CA+CMA'")
  box = "LOC+147+1?:2::5:GOLD'FTX+AAA+++GOLD'EQD+CN+CMAU1+22G1+++5'NAD+CZ+ANN'{owners}"
  expect shared(box) == "LOC+147+1?:2::5'EQD+CN++22G1'"
}

test "another line's box is dropped if it has no position, or if the layout has no slot" {
  expect shared("LOC+147+::5'EQD+CN+CMAU1+22G1'NAD+CA+CMA'") == ""
  expect shared("LOC+147+1'NAD+CA+CMA'", [(slot_rule, "null")]) == ""
}
