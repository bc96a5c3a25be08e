// A layout describes segments by patterns, such as NAD+CA+{line} or UNT+{segments}+*.
//
// A pattern's codes decide which segments it matches. A pattern can also rewrite a segment, and
// then it's a list of what may be written: a value that it doesn't mention is left out.
import ./delimiters { Delimiters, is_alphanumeric }
import ./escape { ends_in_mark, escapes_next, marks_in, piece_of, pieces_join, unescaped }
import ./segment { Position, Segment, value_in }

part proofs/pattern

// What a name in braces can stand for.
pub type Name =
  | line
  | label
  | position
  | recipient
  | reference
  | unit
  | weight
  | segments
  | children
  | containers

pub type Value = code(Text) | copied | named(Name)
pub data Part { position: Position, value: Value }

// The first part is the tag.
pub type Pattern { source: Text, pub readonly parts: List<Part> }
  claim are_in_order(@parts)
  claim every part in @parts { needs_no_escapes(part.value) }

spec fn are_in_order(parts: [Part]) -> Bool {
  every j in 0..parts.size {
    every i in 0..j {
      comes_before(parts[i].position, parts[j].position.element, parts[j].position.component)
    }
  }
}

spec fn comes_before(position: Position, element: Int, component: Int) -> Bool {
  position.element < element or (position.element == element and position.component < component)
}

spec fn needs_no_escapes(value: Value) -> Bool {
  value is not :code(code) or every byte in code.bytes { is_alphanumeric(byte) }
}

pub Pattern is Shown {
  fn text(self) -> Text { @source }
}

pub Pattern is FromText {
  misfit = `must be a pattern, such as NAD+CA+{line}`

  fn read(text: Str) -> Pattern? { Pattern.parse(text) }
}

// Patterns are always written with + and :, whatever delimiters the input has.
pub fn Pattern.parse(text: Str) -> Pattern? {
  var parts = List<Part>()
  for element, element_text in text.split('+').list() {
    invariant are_in_order(parts)

    for component, word in element_text.split(':').list() {
      invariant every part in parts {
        needs_no_escapes(part.value) and comes_before(part.position, element, component)
      }

      if word.is_empty() { continue }
      parts.push(Part { position: Position { element, component }, value: try parse_value(word) })
    }
  }

  tag = try parts.first()
  if tag.position == Position {} and tag.value is :code(_) {
    Pattern { source: text, parts }
  } else {
    none
  }
}

fn parse_value(word: Str) -> Value? {
  claim if result is some(value) { needs_no_escapes(value) }

  if word == "*" { return :copied }
  if word.bytes.all(byte => byte.is_letter() or byte.is_digit()) { return :code(word) }
  name = try (try word.strip_prefix("\{")).strip_suffix("}")
  :named(try Name.from_name(name))
}

pub fn Pattern.names(self) -> List<Name> {
  @parts.filter_map(part => if part.value is :named(name) { name } else { none })
}

// True if the segment has each of the pattern's codes in its place.
pub spec fn Pattern.fits(self, segment: Segment) -> Bool {
  every part in @parts {
    if part.value is :code(code) { segment.says(part.position, code.bytes) }
  }
}

pub spec fn Pattern.part_named(self, name: Name) -> Part? {
  @parts.first_where(part => part.value == :named(name))
}

// What a segment has where the pattern has `name`, with its escapes.
pub spec fn Pattern.value_of(self, name: Name, segment: Segment) -> [u8] {
  if @part_named(name) is some(part) { segment.value_at(part.position) } else { [] }
}

pub fn Pattern.has_name(self, name: Name) -> Bool {
  claim result == (@part_named(name) is not none)

  @parts.any(part => part.value == :named(name))
}

pub fn Pattern.raw_value(self, name: Name, segment: Segment) -> [u8] {
  claim result == @value_of(name, segment)

  segment.raw_value(@position_of(name))
}

pub fn Pattern.value(self, name: Name, segment: Segment) -> List<u8> {
  claim result == unescaped(@value_of(name, segment), segment.delimiters.release)

  segment.value(@position_of(name))
}

pub fn Pattern.has_value(self, name: Name, segment: Segment) -> Bool {
  claim result == not @value_of(name, segment).is_empty()

  not @raw_value(name, segment).is_empty()
}

// Returns the segment with `value`, which has its escapes, where the pattern has `name`.
pub fn Pattern.with_value(self, name: Name, segment: Segment, value: [u8]) -> Segment {
  proved require segment.is_whole() and segment.delimiters.is_one_value(value)

  segment.with_value(@position_of(name), value)
}

pub fn Pattern.position_of(self, name: Name) -> Position {
  part = @parts.first_where(candidate => candidate.value == :named(name))
    else panic("the layout's names were checked")
  part.position
}

pub fn Pattern.matches(self, segment: Segment) -> Bool {
  claim result == @fits(segment)

  @parts.all(part => part.value is not :code(code) or segment.value_is(part.position, code))
}

// True if this matches every segment that `other` does.
pub fn Pattern.covers(self, other: Pattern) -> Bool {
  @parts.all(part => part.value is not :code(_) or other.parts.has(part))
}

pub fn Pattern.has_codes_of(self, other: Pattern) -> Bool { @covers(other) and other.covers(self) }

pub spec fn first_fit(patterns: [Pattern], segment: Segment) -> Pattern? {
  patterns.first_where(pattern => pattern.fits(segment))
}

pub fn first_match(patterns: [Pattern], segment: Segment) -> read Pattern? {
  from patterns
  claim result == first_fit(patterns, segment)

  patterns.first_where(pattern => pattern.matches(segment))
}

// True if `written` is one segment that reads back as the pattern's codes and the values of
// `source` that it marks with *, escapes and all, and that has nothing where the pattern has
// nothing. With no needless separators, those values leave no choice of its bytes.
pub spec fn Pattern.is_rewrite(self, written: Segment, source: Segment) -> Bool {
  opaque
  written.is_whole()
    and written.lead.is_empty()
    and written.ending == source.ending
    and written.delimiters == source.delimiters
    and written.place == source.place
    and needs_every_separator(written.body, written.delimiters)
    and (every part in @parts {
      match part.value {
        :code(code) => written.value_at(part.position) == code.bytes
        :copied => written.value_at(part.position) == source.value_at(part.position)
        :named(_) => true
      }
    })
    and every position: Position {
      written.value_at(position).is_empty() or any part in @parts { part.position == position }
    }
}

// True unless the body ends in an empty element, or an element ends in an empty component.
spec fn needs_every_separator(body: [u8], delimiters: Delimiters) -> Bool {
  not ends_in_mark(body, delimiters.element, delimiters.release) and every index: Int {
    not ends_in_mark(element_of(body, delimiters, index), delimiters.component, delimiters.release)
  }
}

spec fn element_of(body: [u8], delimiters: Delimiters, index: Int) -> [u8] {
  piece_of(body, delimiters.element, delimiters.release, index)
}

// Makes a segment of the pattern's codes, the values of `source` that it marks with *, and the
// entries of `named`, which need no escapes. It has the same delimiters and ending as `source`.
pub fn Pattern.rewrite(self, source: Segment, named: Map<Name, Text> = Map()) -> Segment {
  proved require source.is_whole()
  proved require every _, text in named { source.delimiters.is_one_value(text.bytes) }
  claim @is_rewrite(result, source)
  claim every part in @parts {
    if part.value is :named(name) {
      named.get(name) is some(text) and result.value_at(part.position) == text.bytes
    }
  }

  values = @values(source, named)
  prove every index, part in @parts { source.delimiters.is_one_value(values[index]) } by {
    segment.value_is_one_value(source, part.position)
  }

  body = @join(values, source.delimiters)
  Segment { body, ending: source.ending, delimiters: source.delimiters, place: source.place }
}

// A value that the pattern doesn't mark with * has no effect at all on what's written.
pub proof fn only_starred_values_are_copied(pattern: Pattern, a: Segment, b: Segment) {
  require a.is_whole(), b.is_whole()
  require a.delimiters == b.delimiters, a.ending == b.ending
  require every part in pattern.parts {
    match part.value {
      :code(_) => true
      :copied => a.raw_value(part.position) == b.raw_value(part.position)
      :named(_) => false  // A slot's patterns have no names.
    }
  }

  claim if pattern.rewrite(a) returns from_a {
    if pattern.rewrite(b) returns from_b {
      from_a.lead == from_b.lead and from_a.body == from_b.body and from_a.ending == from_b.ending
    }
  }
}

fn Pattern.values(self, source: Segment, named: Map<Name, Text>) -> List<List<u8>> {
  claim result.size == @parts.size
  claim every index, part in @parts {
    match part.value {
      :code(code) => result[index] == code.bytes
      :copied => result[index] == source.raw_value(part.position)
      :named(name) => named.get(name) is some(text) and result[index] == text.bytes
    }
  }

  @parts.map(part => match part.value {
    :code(code) => copy code.bytes
    :copied => copy source.raw_value(part.position)
    :named(name) => copy (named.get(name) else panic("the layout's names were checked")).bytes
  })
}

// Puts each value at its part's position.
fn Pattern.join(self, values: [List<u8>], delimiters: Delimiters) -> List<u8> {
  proved require delimiters.are_distinct() and values.size == @parts.size
  proved require every value in values { delimiters.is_one_value(value) }
  claim holds_only(result, delimiters, @parts, values)
  claim needs_every_separator(result, delimiters)
  claim marks_in(result, delimiters.terminator, delimiters.release) == 0
  claim not escapes_next(result, delimiters.release)

  var body = List<u8>(), reached = Position {}
  for index, part in @parts {
    // The body ends inside the value at `reached`, so the next bytes can't change an earlier one.
    invariant reaches(body, delimiters, reached.element, reached.component)
    invariant reached == Position {} or any i in 0..index { @parts[i].position == reached }

    // So it holds the values of the parts so far, and nothing else.
    invariant holds_only(body, delimiters, @parts[..index], values)

    if values[index].is_empty() { continue }  // So no segment ends in separators.
    if part.position.element > reached.element {
      proof add_elements(body, delimiters, reached, part.position.element - reached.element)
      body.grow_by(part.position.element - reached.element, delimiters.element)
      reached = Position { element: part.position.element }
    }

    proof add_components(body, delimiters, reached, part.position.component - reached.component)
    body.grow_by(part.position.component - reached.component, delimiters.component)
    proof add_value(body, delimiters, part.position, values[index])
    body.extend(values[index])
    reached = part.position
  }

  body
}

// True if each part's position has its value, and every other position is empty.
spec fn holds_only(body: [u8], delimiters: Delimiters, parts: [Part], values: [List<u8>]) -> Bool {
  (every index, part in parts {
    values.get(index) is some(value) and value_in(body, delimiters, part.position) == value
  })
    and every position: Position {
      value_in(body, delimiters, position).is_empty()
        or any part in parts { part.position == position }
    }
}
