// Why a segment that's joined from values reads back as those values.
part of pattern

// True if the next byte added to the body would go in the value at this element and component.
spec fn reaches(body: [u8], delimiters: Delimiters, element: Int, component: Int) -> Bool {
  last = element_of(body, delimiters, element)
  not escapes_next(body, delimiters.release)
    and marks_in(body, delimiters.terminator, delimiters.release) == 0
    and marks_in(body, delimiters.element, delimiters.release) == element
    and marks_in(last, delimiters.component, delimiters.release) == component
}

proof fn add_elements(body: [u8], delimiters: Delimiters, at: Position, count: Int) {
  require delimiters.are_distinct(), reaches(body, delimiters, at.element, at.component), count >= 0

  spec longer = body + repeated_byte(delimiters.element, count)
  claim reaches(longer, delimiters, at.element + count, if count == 0 { at.component } else { 0 })
  claim every position: Position {
    value_in(longer, delimiters, position) == value_in(body, delimiters, position)
  }

  claim every index: Int {
    element_of(longer, delimiters, index) == element_of(body, delimiters, index)
  }

  if count > 0 { add_elements(body, delimiters, at, count - 1) }
}

proof fn add_components(body: [u8], delimiters: Delimiters, at: Position, count: Int) {
  require delimiters.are_distinct(), reaches(body, delimiters, at.element, at.component), count >= 0

  spec longer = body + repeated_byte(delimiters.component, count)
  claim reaches(longer, delimiters, at.element, at.component + count)
  claim every position: Position {
    value_in(longer, delimiters, position) == value_in(body, delimiters, position)
  }

  claim every index: Int {
    index == at.element
      or element_of(longer, delimiters, index) == element_of(body, delimiters, index)
  }

  if count > 0 {
    add_components(body, delimiters, at, count - 1)
    shorter = body + repeated_byte(delimiters.component, count - 1)
    escape.piece_is_whole(shorter, delimiters.element, delimiters.release, at.element, 0)
  }
}

proof fn add_value(body: [u8], delimiters: Delimiters, at: Position, value: [u8]) {
  require reaches(body, delimiters, at.element, at.component), delimiters.is_one_value(value)

  claim reaches(body + value, delimiters, at.element, at.component)
  claim every position: Position {
    value_in(body + value, delimiters, position)
      == value_in(body, delimiters, position) + if position == at { value } else { [] }
  } by {
    last = element_of(body, delimiters, at.element)
    pieces_join(body, value, delimiters.element, delimiters.release, position.element)
    pieces_join(last, value, delimiters.component, delimiters.release, position.component)
  }

  claim every index: Int {
    index == at.element
      or element_of(body + value, delimiters, index) == element_of(body, delimiters, index)
  } by {
    pieces_join(body, value, delimiters.element, delimiters.release, index)
  }

  claim if not value.is_empty() {
    not ends_in_mark(body + value, delimiters.element, delimiters.release)
      and not ends_in_mark(
        element_of(body + value, delimiters, at.element),
        delimiters.component,
        delimiters.release,
      )
  } by {
    escape.escapes_join(body, value[..value.size - 1], delimiters.release)
    escape.escapes_join(
      element_of(body, delimiters, at.element),
      value[..value.size - 1],
      delimiters.release,
    )
  }

  last = element_of(body, delimiters, at.element)
  escape.piece_is_whole(body, delimiters.element, delimiters.release, at.element, 0)
  pieces_join(body, value, delimiters.terminator, delimiters.release, 0)
  pieces_join(body, value, delimiters.element, delimiters.release, at.element)
  pieces_join(last, value, delimiters.component, delimiters.release, 0)
}
