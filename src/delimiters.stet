// The bytes that separate, escape and end a segment's values.
import ./escape { escapes_next, marks_in, unescaped }

// The defaults are EDIFACT's. `release` is the escape character. Only an advice sets `repetition`,
// and it's ordinary text except where an element is read by its repetitions.
pub data Delimiters {
  component: u8 = ':',
  element: u8 = '+',
  decimal: u8 = '.',
  release: u8? = '?',
  repetition: u8? = none,
  terminator: u8 = '\'',
}

// True if the byte separates, escapes or ends values.
pub spec fn Delimiters.has(self, byte: u8) -> Bool {
  byte == @component
    or byte == @element
    or byte == @terminator
    or @release == byte
    or @repetition == byte
}

pub spec fn Delimiters.are_distinct(self) -> Bool {
  @component != @element
    and @component != @terminator
    and @element != @terminator
    and @release != @component
    and @release != @element
    and @release != @terminator
    and @decimal is '.' | ','
    and not @has(@decimal)
    and not (is_alphanumeric(@component) or is_alphanumeric(@element))
    and not (is_alphanumeric(@terminator) or (@release is some(mark) and is_alphanumeric(mark)))
}

// True if the bytes can stand between two delimiters, and would be read as one value.
pub spec fn Delimiters.is_one_value(self, bytes: [u8]) -> Bool {
  marks_in(bytes, @component, @release) == 0
    and marks_in(bytes, @element, @release) == 0
    and marks_in(bytes, @terminator, @release) == 0
    and not escapes_next(bytes, @release)
}

// Codes and numbers need no escapes.
pub proof fn plain_text_is_one_value(delimiters: Delimiters, text: [u8]) {
  require delimiters.are_distinct()
  require every byte in text { is_alphanumeric(byte) or byte == delimiters.decimal }

  claim delimiters.is_one_value(text) and unescaped(text, delimiters.release) == text

  if not text.is_empty() { plain_text_is_one_value(delimiters, text[..text.size - 1]) }
}

pub spec fn is_alphanumeric(byte: u8) -> Bool { byte is '0'..='9' | 'A'..='Z' | 'a'..='z' }

// The bytes that a value has to escape.
pub fn Delimiters.marks(self) -> List<u8> {
  claim every byte: u8 { result.has(byte) == @has(byte) }

  var marks: List<u8> = [@component, @element, @terminator]
  if @release is some(release) { marks.push(release) }
  if @repetition is some(repetition) { marks.push(repetition) }
  marks
}

// True if no delimiter can be mistaken for another, or for part of a code or a number. That lets
// the filter write codes and totals without escaping them.
pub fn Delimiters.are_usable(self) -> Bool {
  claim if result { @are_distinct() }

  var marks = @marks()
  marks.push(@decimal)

  @decimal is '.' | ','
    and Set.of(marks).size == marks.size
    and marks.all(mark => mark < 128 and not (mark.is_letter() or mark.is_digit()))
    and not marks.has(' ')
    and not marks.has('\r')
    and (@terminator == '\n' or not marks.has('\n'))
}
