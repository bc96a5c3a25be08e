import ./helpers { baplie, coprar, split }

const two_lines = `[{"name": "maersk", "codes": ["MSK", "MAEU"], "address": "MSK+SIN"},`
  + ` {"name": "cma-2", "codes": ["CMA"]}]`

fn complaint(from: Str, to: Str) -> Text {
  _ = parse(two_lines.replace(from, to), baplie()) catch Invalid(e) { return e.message }
  "none"
}

fn fate_of(text: Str) -> Fate {
  parse(two_lines, baplie()).fate(baplie().container, split(text))
}

test "a roster is read in its order" {
  expect parse(two_lines, baplie()).lines == [
    Line { name: "maersk", codes: ["MSK", "MAEU"], address: "MSK+SIN" },
    Line { name: "cma-2", codes: ["CMA"] },
  ]
}

test "a roster is a list of one line or more, with no other fields" {
  expect parse(each("", "[]", "null", `{"name": "a", "codes": ["A"]}`), baplie()) fails Invalid {
    ..,
  }

  expect complaint(`"address"`, `"adress"`).contains("adress")
  expect complaint(`"name": "maersk", `, "").contains("name")
  expect complaint(`, "codes": ["CMA"]`, "").contains("codes")
}

test "names are distinct, and can't lead out of the folder" {
  expect complaint("cma-2", "maersk") == "two lines are named maersk"
  expect complaint("cma-2", each("", "CMA", "a b", "a_b", "a.b", "../a", "a/b", "é", "(nobody)"))
    .ends_with("must be lowercase ASCII letters, digits and hyphens")
}

test "each line has a code, none is blank, and no two lines share one" {
  expect complaint(`["CMA"]`, "[]").ends_with("can't be empty")
  expect complaint(`"CMA"`, each(`""`, `"CMA", " "`)).ends_with("can't be blank")
  expect complaint(`"CMA"`, each(`"MSK"`, `"CMA", "MAEU"`))
    == "cma-2 has one of an earlier line's codes"
  expect complaint(`"CMA"`, each(`"CMA", "CMA"`, `"msk"`, `"MSK "`)) == "none"
}

test "an address is printable ASCII" {
  expect complaint("MSK+SIN", each("", `A\tB`, `\u001f`, `\u007f`, "é"))
    .ends_with("must be one or more printable ASCII characters")
  expect complaint(`"MSK+SIN"`, each("null", "7")).contains("address")
  expect complaint("MSK+SIN", each(" ", "~", "?'")) == "none"
}

test "an address needs a recipient in some group" {
  no_batch_recipient = (`"recipient": "UNB+++{recipient}",`, "")
  expect parse(two_lines, baplie([no_batch_recipient])) fails Invalid {
    message: "maersk has an address, but the layout has no recipient",
  }

  _ = parse(two_lines, coprar([no_batch_recipient]))
  _ = parse(`[{"name": "a", "codes": ["A"]}]`, baplie([no_batch_recipient]))
}

test "a box goes to the line that has all of its owners" {
  expect fate_of("LOC+147+1'NAD+CA+MSK'NAD+CA+MAEU'") == :line(0)
  expect fate_of("LOC+147+1'EQD+CN+A'NAD+CA+C?MA'") == :line(1)
}

test "a box that no line has alone is nobody's, for the first reason that's true" {
  (owners, fate) = each(
    ("", Fate.unclear(:no_owner)),
    ("NAD+CA'NAD+CA+:172'", Fate.unclear(:no_owner)),
    ("NAD+CA+HLC'NAD+CA+ONE'", Fate.unknown_line),
    ("NAD+CA'NAD+CA+cma'", Fate.unknown_line),
    ("NAD+CA+ '", Fate.unknown_line),
    ("NAD+CA+MSK'NAD+CA+CMA'", Fate.unclear(:mixed_owners)),
    ("NAD+CA+HLC'NAD+CA+CMA'", Fate.unclear(:mixed_owners)),
    ("NAD+CA+MSK'NAD+CA'", Fate.unclear(:mixed_owners)),
  )
  expect fate_of("LOC+147+1'{"EQD'".repeat(each(0..=2))}{owners}") == fate
  expect fate_of("LOC+147+1'EQD'EQD'NAD+CA+{each("MSK", "CMA")}'") == :unclear(:repeats)
}
