test "a number may have any zeros that it doesn't need, but no other digits past its places" {
  expect parse(each("1.25", "001.25", "1.2500000"), '.', 3) == 1250
  expect parse("7.0", '.', 0) == 7
  expect parse(each("1.251", "1.25001"), '.', 2) is none
}

test "a number's whole part has to fit in an Int" {
  expect parse("9223372036854775807.9", '.', 1) == 92_233_720_368_547_758_079
  expect parse("9223372036854775808", '.', 1) is none and is_valid("9223372036854775808", '.', 1)
}

test "a number is written with no needless zeros" {
  (worth, text) = each((0, "0"), (1, "0.001"), (1050, "1.05"), (100_000, "100"), (10_100, "10.1"))
  expect format(worth, '.', 3) == text
}

test "a number reads back as it was written" (worth: Size, places: Places, has_comma: Bool) {
  mark: u8 = if has_comma { ',' } else { '.' }
  expect parse(format(worth, mark, places), mark, places) == worth
}
