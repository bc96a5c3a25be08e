import ./helpers

fn raw(text: Str, element: Size, component: Size) -> Text {
  helpers.segment(text).raw_value(Position { element, component }).utf8_lossy()
}

test "a value is found by its element and component" {
  text = "NAD+CA+MSK:172:20++X'"
  expect [raw(text, 0, 0), raw(text, 2, 0), raw(text, 2, 2), raw(text, 4, 0)]
    == ["NAD", "MSK", "20", "X"]
  expect [raw(text, 1, 1), raw(text, 3, 0), raw(text, 5, 0)] == ["", "", ""]
}

test "an escaped separator doesn't end a value" {
  text = "FTX+A?+B?:C:D??+E'"
  expect [raw(text, 1, 0), raw(text, 1, 1), raw(text, 2, 0)] == ["A?+B?:C", "D??", "E"]
}

test "a value is compared whole, and without its escapes" {
  first = Position { element: 1 }
  expect helpers.segment("NAD+A?+?B??'").value_is(first, "A+B?")
  expect not helpers.segment(each("NAD+MS'", "NAD+MSKU'", "NAD+msk'", "NAD+MSK?:'", "NAD'"))
    .value_is(first, "MSK")
}
