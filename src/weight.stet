// Weights are exact, so they're counted in millionths of the unit that totals are written in.
import ./damage { Damage }
import ./layout
import ./segment { Segment }

const places = 6
const scale = 1_000_000

// This is wide enough that no input can make a total overflow, since each term fits in an Int.
pub type Millionths = i128 where it >= 0

// What some boxes weigh, or else what's wrong with the first weight that can't be read. That isn't
// damage until a total needs it.
pub type Reading = exact(Millionths) | unreadable(Damage)

pub fn Reading.add(edit self, other: Reading) {
  :exact(sum) = self else return
  self = match other {
    :exact(added) => :exact(sum + added)
    :unreadable(_) => other
  }
}

// Returns the weight for a total, or refuses the input.
pub fn Reading.total(self) -> Millionths {
  match self {
    :exact(millionths) => millionths
    :unreadable(damage) => fail damage
  }
}

spec fn are_digits(text: [u8]) -> Bool {
  not text.is_empty() and every byte in text { '0' <= byte <= '9' }
}

// True of digits, and perhaps a decimal mark and more digits, that need at most 6 places.
pub spec fn is_number(text: [u8], mark: u8) -> Bool {
  (whole, after_mark) = text.cut(mark)
  fraction = after_mark else return are_digits(whole)
  are_digits(whole)
    and are_digits(fraction)
    and every at in 6..fraction.size { fraction[at] == '0' }
}

// What such a number is worth, in millionths.
pub spec fn worth_of(text: [u8], mark: u8) -> Int {
  (whole, fraction) = text.cut(mark)
  value_of_digits(whole, 10) * 1_000_000 + worth_of_fraction(fraction else [])
}

spec fn worth_of_fraction(digits: [u8]) -> Int {
  digit_at(digits, 0) * 100_000
    + digit_at(digits, 1) * 10_000
    + digit_at(digits, 2) * 1000
    + digit_at(digits, 3) * 100
    + digit_at(digits, 4) * 10
    + digit_at(digits, 5)
}

spec fn digit_at(digits: [u8], at: Int) -> Int {
  if digits.get(at) is some(byte) { digit_of(byte) } else { 0 }
}

// The weight that a container's segments state: the sum of those that fit the first way it uses.
spec fn stated_by(rules: layout.Container, segments: [Segment]) -> Int {
  way = way_of(rules, segments) else return 0
  stated_as(way, rules.units, segments)
}

spec fn way_of(rules: layout.Container, segments: [Segment]) -> layout.Weight? {
  rules.weight.first_where(pattern => segments.any(segment => pattern.fits(segment)))
}

spec fn stated_as(way: layout.Weight, units: Map<Text, layout.Factor>, segments: [Segment]) -> Int {
  segments.sum(segment => if way.fits(segment) { stated_in(way, units, segment) } else { 0 })
}

spec fn stated_in(way: layout.Weight, units: Map<Text, layout.Factor>, segment: Segment) -> Int {
  opaque
  worth_of(way.value_of(:weight, segment), segment.delimiters.decimal)
    * (factor_of(way, units, segment) else 0)
}

spec fn factor_of(way: layout.Weight, units: Map<Text, layout.Factor>, segment: Segment) -> Int? {
  if way.part_named(:unit) is none { return 1 }
  unit = units.entry_list().first_where(entry => way.finds(:unit, segment, entry.key.bytes))
    else return none
  unit.value
}

// A weight can be read if it's a number, in a known unit, and isn't too large.
spec fn is_readable(way: layout.Weight, units: Map<Text, layout.Factor>, segment: Segment) -> Bool {
  opaque
  is_number(way.value_of(:weight, segment), segment.delimiters.decimal)
    and factor_of(way, units, segment) is not none
    and stated_in(way, units, segment) <= Int.max_value()
}

// True if the reading is the weight that the segments state, or points to one that can't be read.
pub spec fn is_reading_of(reading: Reading, rules: layout.Container, segments: [Segment]) -> Bool {
  opaque
  match reading {
    :exact(millionths) => millionths == stated_by(rules, segments)
      and every segment in segments { not spoils(rules, segments, segment) }
    :unreadable(damage) => any segment in segments {
      spoils(rules, segments, segment) and segment.place == damage.place
    }
  }
}

// True if the segment gives one of the container's weights, and that can't be read.
spec fn spoils(rules: layout.Container, segments: [Segment], segment: Segment) -> Bool {
  way_of(rules, segments) is some(way)
    and way.fits(segment)
    and not is_readable(way, rules.units, segment)
}

// Returns the weight that these segments give a container. A box may state its weight in several
// ways, such as declared and verified, so only the first of the layout's ways that it uses counts.
pub fn of_container(rules: layout.Container, segments: [Segment]) -> Reading {
  claim is_reading_of(result, rules, segments)

  way = rules.weight.first_where(pattern => segments.any(segment => pattern.matches(segment)))
    else return :exact(0)
  prove identical(way_of(rules, segments), some(way))
  var total: Millionths = 0
  for at, segment in segments {
    invariant total == stated_as(way, rules.units, segments[..at])

    if not way.matches(segment) { continue }
    total += of_segment(way, rules.units, segment) catch damage { return :unreadable(damage) }
  }

  :exact(total)
}

fn of_segment(way: layout.Weight, units: Map<Text, layout.Factor>, segment: Segment) -> Int {
  claim if succeeds { result == stated_in(way, units, segment) and result >= 0 }
  claim succeeds == is_readable(way, units, segment)

  unreadable = Damage { place: segment.place, reason: :bad_weight }
  amount = parse(way.raw_value(:weight, segment), segment.delimiters.decimal) else fail unreadable
  if not way.has_name(:unit) { return amount }

  for unit, factor in units {
    if way.value_is(:unit, segment, unit) { return amount.checked_mul(factor) else fail unreadable }
  }

  fail Damage { place: segment.place, reason: :unknown_unit }
}

// Returns none for anything that would have to be guessed at or rounded. That includes the other
// decimal mark, since 1,500 could mean two things.
fn parse(text: [u8], decimal_mark: u8) -> Int? {
  claim (result is not none)
    == (is_number(text, decimal_mark) and worth_of(text, decimal_mark) <= Int.max_value())
  claim if result is some(amount) { amount == worth_of(text, decimal_mark) and amount >= 0 }

  (whole, after_mark) = text.cut(decimal_mark)
  var millionths = try (try whole.parse_digits(10)).checked_mul(scale)
  fraction = after_mark else return millionths
  if fraction.is_empty() { return none }

  var worth = scale
  for at, byte in fraction {
    invariant worth == power_left(at) and millionths >= 0
    invariant millionths == value_of_digits(whole, 10) * scale + worth_of_fraction(fraction[..at])
    invariant every i in 0..at { '0' <= fraction[i] <= '9' and (i < 6 or fraction[i] == '0') }

    digit = try byte.to_digit(10)
    worth /= 10
    if worth == 0 and digit != 0 { return none }
    millionths = try millionths.checked_add(worth * digit)
  }

  millionths
}

// What a digit is worth at this many places after the decimal mark.
spec fn power_left(at: Int) -> Int {
  match at {
    0 => 1_000_000
    1 => 100_000
    2 => 10_000
    3 => 1000
    4 => 100
    5 => 10
    6 => 1
    else => 0
  }
}

// Writes a weight with no more decimal places than it needs.
pub fn format(weight: Millionths, decimal_mark: u8) -> Text {
  claim if decimal_mark is '.' | ',' {
    is_number(result.bytes, decimal_mark) and worth_of(result.bytes, decimal_mark) == weight
  }

  claim if decimal_mark is '.' | ',' {
    every byte in result.bytes { '0' <= byte <= '9' or byte == decimal_mark }
  }

  var fraction = Int(weight % scale), digits = places
  proof decimal_back(weight / scale)
  if fraction == 0 { return "{weight / scale}" }
  while fraction % 10 == 0 {
    invariant 1 <= digits <= 6 and fraction > 0 and fraction * power_left(digits) == weight % scale

    fraction /= 10
    digits -= 1
  }

  proof padded_fraction(fraction, digits)
  "{weight / scale}{Char(decimal_mark)}{fraction.zero_pad(digits)}"
}

proof fn padded_fraction(fraction: Int, digits: Int) {
  require 1 <= digits <= 6, 0 < fraction, fraction * power_left(digits) < scale

  claim are_digits(zero_padded(fraction, digits)) and zero_padded(fraction, digits).size == digits
  claim worth_of_fraction(zero_padded(fraction, digits)) == fraction * power_left(digits)

  number_reads_back(fraction, digits)
  short_fraction(zero_padded(fraction, digits))
}

proof fn short_fraction(digits: [u8]) {
  require digits.size <= 6

  claim worth_of_fraction(digits) == value_of_digits(digits, 10) * power_left(digits.size)

  if not digits.is_empty() { short_fraction(digits[..digits.size - 1]) }
}
