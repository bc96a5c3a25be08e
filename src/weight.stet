// Weights are exact, so they're counted in millionths of the unit that totals are written in.
import ./damage { Damage }
import ./layout
import ./segment { Segment }

const places = 6
const scale = 1_000_000

// This is wide enough that no input can make a total overflow, since each term fits in an Int.
pub type Millionths = i128

// Returns the weight that these segments give a container. A box may state its weight in several
// ways, such as declared and verified, so only the first of the layout's ways that it uses counts.
pub fn of_container(rules: layout.Container, segments: [Segment]) -> Millionths {
  way = rules.weight.first_where(pattern => segments.any(segment => pattern.matches(segment)))
    else return 0
  var total: Millionths = 0
  for segment in segments {
    if way.matches(segment) { total += of_segment(way, rules.units, segment) }
  }

  total
}

fn of_segment(way: layout.Weight, units: Map<Text, layout.Factor>, segment: Segment) -> Int {
  unreadable = Damage { place: segment.place, reason: :bad_weight }
  amount = parse(way.raw_value(:weight, segment), segment.delimiters.decimal) else fail unreadable
  if not way.names().has(:unit) { return amount }

  for unit, factor in units {
    if way.value_is(:unit, segment, unit) { return amount.checked_mul(factor) else fail unreadable }
  }

  fail Damage { place: segment.place, reason: :unknown_unit }
}

// Returns none for anything that would have to be guessed at or rounded. That includes the other
// decimal mark, since 1,500 could mean two things.
fn parse(text: [u8], decimal_mark: u8) -> Int? {
  (whole, after_mark) = text.cut(decimal_mark)
  var millionths = try (try whole.parse_digits(10)).checked_mul(scale)
  fraction = after_mark else return millionths
  if fraction.is_empty() { return none }

  var worth = scale
  for byte in fraction {
    digit = try byte.to_digit(10)
    worth /= 10
    if worth == 0 and digit != 0 { return none }
    millionths = try millionths.checked_add(worth * digit)
  }

  millionths
}

// Writes a weight with no more decimal places than it needs.
pub fn format(weight: Millionths, decimal_mark: u8) -> Text {
  var fraction = Int(weight % scale), digits = places
  if fraction == 0 { return "{weight / scale}" }
  while fraction % 10 == 0 {
    fraction /= 10
    digits -= 1
  }

  "{weight / scale}{Char(decimal_mark)}{fraction.zero_pad(digits)}"
}
