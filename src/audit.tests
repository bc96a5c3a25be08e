import ./helpers { baplie, filtered }

// The segments whose totals draw a warning.
fn warned(input: Str, rules: Layout = baplie()) -> List<Int> {
  filtered(input, rules).warnings.map(warning => warning.place.segment)
}

// Its one box is another line's, and is dropped.
fn voyage(weight: Str, total: Str) -> Text {
  "UNH'LOC+147'MEA+WT++{weight}'NAD+CA+CMA'CNT+7:{total}'UNT+6'"
}

fn warns(weight: Str, total: Str, advice: Str = "") -> Bool {
  not warned("{advice}UNB'{voyage(weight, total)}UNZ+1'").is_empty()
}

test "the boxes may be off by exactly 1% of the input's total" {
  expect not warns(each("KGM:99", "KGM:101"), "100")
  expect warns(each("KGM:98.999999", "KGM:101.000001"), "100")
  expect warns("LBR:0.000001", "0") and not warns("KGM:0", "0")
}

test "a total is read as a weight is, and needs no unit" {
  expect not warns("KGM:2500", each("2500", "2500:", "02500:KGM", "2.5:T?NE", "5512:LBR"))
  expect warns("KGM:2500", each("2.5", "2.5:", "2500:TNE", "2500:LBR"))
  expect warns("KGM:2500", "2,4:TNE", "UNA:+,? '") and not warns("KGM:2500", "2.4:TNE", "UNA:+,? '")
}

test "nothing is compared if the total or a weight can't be read" {
  expect not warns("KGM:5", each("", "X", "-1", "1:STN", "0.0000001", "999999999999:TNE"))
  expect not warns(each("STN:5", ":5", "KGM:X"), "1")
}

test "a total is compared at any depth, with just the boxes under it" {
  rules = baplie([(`UNZ+{children}+*`, `UNZ+{children}+*+{weight}:{unit}`)])
  start = "UNB'{voyage("KGM:400", "400")}{voyage("KGM:600", "1000")}"
  expect warned("{start}UNZ+2++1:TNE'".repeat(2), rules) == [12, 26]
  expect warned("{start}UNZ+2++1400'", rules) == [12, 14]
  expect warned("{start.replace("KGM:400", "STN:1")}UNZ+2++1400'", rules) == [12]
}

test "a trailer that gives its total twice draws one warning if either is off" {
  rules = baplie([(`7:{weight}:{unit}`, `7:{weight}:{weight}`)])
  expect warned("UNB'{voyage("KGM:5", each("5:9", "9:5", "9:9", "X:9"))}UNZ+1'", rules) == [6]
}
