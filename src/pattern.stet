// A layout describes segments by patterns, such as NAD+CA+{line} or UNT+{segments}+*.
//
// A pattern's codes decide which segments it matches. A pattern can also rewrite a segment, and
// then it's a list of what may be written: a value that it doesn't mention is left out.
import ./segment { Delimiters, Position, Segment }

// What a name in braces can stand for.
pub type Name = line | position | unit | weight | segments | children | containers

pub type Value = code(Text) | copied | named(Name)
pub data Part { position: Position, value: Value }

// The parts are in the order of their positions, and the first is the tag.
pub type Pattern { source: Text, pub readonly parts: List<Part> }

pub Pattern is Shown {
  fn text(self) -> Text { @source }
}

pub Pattern is FromText {
  misfit = `must be a pattern, such as NAD+CA+{line}`

  fn read(text: Str) -> Pattern? { Pattern.parse(text) }
}

// Patterns are always written with + and :, whatever delimiters the input has.
pub fn Pattern.parse(text: Str) -> Pattern? {
  var parts = List<Part>()
  for element, element_text in text.split('+').list() {
    for component, word in element_text.split(':').list() {
      if word.is_empty() { continue }
      parts.push(Part { position: Position { element, component }, value: try parse_value(word) })
    }
  }

  tag = try parts.first()
  if tag.position == Position {} and tag.value is :code(_) {
    Pattern { source: text, parts }
  } else {
    none
  }
}

fn parse_value(word: Str) -> Value? {
  if word == "*" { return :copied }
  if word.bytes.all(byte => byte.is_letter() or byte.is_digit()) { return :code(word) }
  name = try (try word.strip_prefix("\{")).strip_suffix("}")
  :named(try Name.from_name(name))
}

pub fn Pattern.names(self) -> List<Name> {
  @parts.filter_map(part => if part.value is :named(name) { name } else { none })
}

// True if the segment has each of the pattern's codes in its place.
pub spec fn Pattern.fits(self, segment: Segment) -> Bool {
  every part in @parts {
    if part.value is :code(code) { segment.says(part.position, code.bytes) }
  }
}

pub spec fn Pattern.part_named(self, name: Name) -> Part? {
  @parts.first_where(part => part.value == :named(name))
}

// What a segment has where the pattern has `name`, with its escapes.
pub spec fn Pattern.value_of(self, name: Name, segment: Segment) -> [u8] {
  if @part_named(name) is some(part) { segment.value_at(part.position) } else { [] }
}

// True if what's there stands for exactly `text`.
pub spec fn Pattern.finds(self, name: Name, segment: Segment, text: [u8]) -> Bool {
  @part_named(name) is some(part) and segment.says(part.position, text)
}

pub fn Pattern.has_name(self, name: Name) -> Bool {
  claim result == (@part_named(name) is not none)

  @parts.any(part => part.value == :named(name))
}

pub fn Pattern.raw_value(self, name: Name, segment: Segment) -> [u8] {
  claim result == @value_of(name, segment)

  segment.raw_value(@position_of(name))
}

pub fn Pattern.has_value(self, name: Name, segment: Segment) -> Bool {
  claim result == not @value_of(name, segment).is_empty()

  not @raw_value(name, segment).is_empty()
}

pub fn Pattern.value_is(self, name: Name, segment: Segment, text: [u8]) -> Bool {
  claim result == @finds(name, segment, text)

  segment.value_is(@position_of(name), text)
}

fn Pattern.position_of(self, name: Name) -> Position {
  part = @parts.first_where(candidate => candidate.value == :named(name))
    else panic("the layout's names were checked")
  part.position
}

pub fn Pattern.matches(self, segment: Segment) -> Bool {
  claim result == @fits(segment)

  @parts.all(part => part.value is not :code(code) or segment.value_is(part.position, code))
}

// True if this matches every segment that `other` does.
pub fn Pattern.covers(self, other: Pattern) -> Bool {
  @parts.all(part => part.value is not :code(_) or other.parts.has(part))
}

pub fn first_match(patterns: [Pattern], segment: Segment) -> read Pattern? {
  patterns.first_where(pattern => pattern.matches(segment))
}

// Makes a segment of the pattern's codes, the values of `source` that it marks with *, and the
// entries of `named`, which need no escapes. It has the same delimiters and ending as `source`.
pub fn Pattern.rewrite(self, source: Segment, named: Map<Name, Text> = Map()) -> Segment {
  body = @join(@values(source, named), source.delimiters)
  Segment { body, ending: source.ending, delimiters: source.delimiters, place: source.place }
}

// A value that the pattern doesn't mark with * has no effect at all on what's written.
pub proof fn only_starred_values_are_copied(pattern: Pattern, a: Segment, b: Segment) {
  require a.delimiters == b.delimiters, a.ending == b.ending
  require every part in pattern.parts {
    match part.value {
      :code(_) => true
      :copied => a.raw_value(part.position) == b.raw_value(part.position)
      :named(_) => false  // A slot's patterns have no names.
    }
  }

  claim if pattern.rewrite(a) returns from_a {
    if pattern.rewrite(b) returns from_b {
      from_a.lead == from_b.lead and from_a.body == from_b.body and from_a.ending == from_b.ending
    }
  }
}

fn Pattern.values(self, source: Segment, named: Map<Name, Text>) -> List<List<u8>> {
  claim result.size == @parts.size
  claim every index, part in @parts {
    match part.value {
      :code(code) => result[index] == code.bytes
      :copied => result[index] == source.raw_value(part.position)
      :named(name) => named.get(name) is some(text) and result[index] == text.bytes
    }
  }

  @parts.map(part => match part.value {
    :code(code) => copy code.bytes
    :copied => copy source.raw_value(part.position)
    :named(name) => copy (named.get(name) else panic("the layout's names were checked")).bytes
  })
}

// Puts each value at its part's position.
fn Pattern.join(self, values: [List<u8>], delimiters: Delimiters) -> List<u8> {
  var body = List<u8>(), reached = Position {}
  for index, part in @parts {
    if values[index].is_empty() { continue }  // So no segment ends in separators.
    if part.position.element > reached.element {
      body.grow_by(part.position.element - reached.element, delimiters.element)
      reached.component = 0
    }

    body.grow_by(part.position.component - reached.component, delimiters.component)
    body.extend(values[index])
    reached = part.position
  }

  body
}
