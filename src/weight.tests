import ./helpers { baplie, split }

fn weighed(text: Str, changes: [(Str, Str)] = []) -> Text {
  format(of_container(baplie(changes).container, split(text)).total(), '.')
}

test "a box weighs what its weight segments say" {
  expect weighed("LOC+147+1'MEA+WT++KGM:024000'MEA+VOL++MTQ:33'") == "24000"
  expect weighed("MEA+WT++KGM:0.1'MEA+WT++KGM:0.2'") == "0.3"
  expect weighed("LOC+147+1'") == "0"
}

test "a box with a declared and a verified weight counts once" {
  expect weighed("MEA+WT++KGM:20000'MEA+VGM++KGM:20140'") == "20140"
}

test "units are converted, and one that the layout doesn't have is refused" {
  expect weighed("MEA+WT++TNE:24.0005'") == "24000.5"
  expect weighed("MEA+VGM++LBR:44000'") == "19958.06428"
  expect weighed("MEA+WT++{each("STN", "")}:5'") fails Damage { reason: :unknown_unit, .. }
  expect weighed("MEA+WT++:5'", [(`WT++{unit}`, "WT++")]) == "5"
}

test "wherever a pattern names its unit by a code, it weighs truly or the layout is refused" {
  unit = each("KGM", "TNE", "LBR")
  form =
    each("MEA+WT++U:#", "MEA+WT++#:U", "MEA+U+#", "MEA:U+#", "MEA+KGM+#++:U").replace("U", unit)
  replaced = each(`MEA+WT++{unit}:{weight}`, `MEA+VGM++{unit}:{weight}`)
  (pattern, box) = (form.replace("#", `{weight}`), form.replace("#", "5") + "'")
  found = weighed(box, [(replaced, pattern)]) catch layout.Invalid { .. } {
    expect unit != "KGM"
    return
  }

  expect found == weighed("MEA+WT++{unit}:5'")
}

// What `amount` weighs in a unit of this size.
fn converted(amount: Str, size: Str) -> Text { weighed("MEA+WT++TNE:{amount}'", [("1000", size)]) }

test "a size may have decimal places, and the product keeps them all" {
  expect converted("1500", "0.001") == "1.5"
  expect converted("2.5", each("1000", "1000.0", "1000.0000000000")) == "2500"
  expect converted("0.000001", "0.00000001") == "0.00000000000001"
  expect converted("1", "99999999999.99999999") == "99999999999.99999999"
}

test "a weight is too large if its number is, or what that comes to, however large its unit" {
  expect converted("0.000001", "9223372036854775807") == "9223372036854.775807"
  expect converted("0", each("9223372036854775807", "9".repeat(60))) == "0"
  (amount, size) = each(
    ("9223372036854.775808", "0.5"),
    ("9223372036854.775807", "1.00000001"),
    ("9223372036854.775807", "9223372036854775807"),
    ("0.000001", "9223372036854775807.00000001"),
    ("0.000001", "9223372036854775808"),
  )
  expect converted(amount, size) fails Damage { reason: :bad_weight, .. }
}

test "the decimal mark is the batch's own" {
  expect weighed("UNA:+,? 'MEA+WT++KGM:1,500'") == "1.5"
  expect weighed(each("MEA+WT++KGM:1,500'", "UNA:+,? 'MEA+WT++KGM:1.500'")) fails Damage {
    reason: :bad_weight,
    ..,
  }

  expect format(105_000_000_000_000, ',') == "1,05"
}

test "a weight is never rounded or guessed" {
  amount = each("", "-1", "1e3", " 1", "1.", ".5", "1.2.3", "0.0000001", "9223372036854.775808")
  expect weighed("MEA+WT++KGM:{amount}'") fails Damage { reason: :bad_weight, .. }
  expect weighed("MEA+WT++TNE:999999999999'") fails Damage { reason: :bad_weight, .. }
  expect weighed("MEA+WT++KGM:0.00000100000'") == "0.000001"
}

test "the heaviest weights add up without overflow" {
  expect weighed("MEA+WT++KGM:9223372036854.775807'".repeat(2)) == "18446744073709.551614"
}

test "the lightest and the heaviest numbers are exact in pounds" {
  expect weighed("MEA+WT++LBR:0.000001'") == "0.00000045359237"
  expect weighed("MEA+WT++LBR:9223372036854.775807'") == "4183651181588.68510411579259"
}

fn can_read(amount: Str, unit: Str) -> Bool {
  of_container(baplie().container, split("MEA+WT++{unit}:{amount}'")) is :exact(_)
}

test "a number can be read in pounds exactly if it can in kilograms" (whole: Size, fraction: u32) {
  amount = each("{whole}", "{whole}.{fraction}", "9223372036854.{fraction}")
  expect can_read(amount, "LBR") == can_read(amount, "KGM")
}

test "a weight reads back as it was written" (weight: Size, has_comma: Bool) {
  mark: u8 = if has_comma { ',' } else { '.' }
  expect parse(format(i128(weight) * 100_000_000, mark), mark) == weight
}
