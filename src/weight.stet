// Weights are exact. One has up to 6 decimal places, and its unit's size has up to 8, so they're
// counted in ticks, which are 10^-14 of the unit that totals are written in.
import ./damage { Damage }
import ./factor { Factor }
import ./layout
import ./number { is_number, worth_of }
import ./pattern { Pattern }
import ./segment { Position, Segment }

const weight_places = 6
const total_places = 14

// This can total over 180 billion of the heaviest weights, which is far more than a batch's share
// can hold in memory.
pub type Ticks = i128 where it >= 0

// What some boxes weigh, or else what's wrong with the first weight that can't be read. That isn't
// damage until a total needs it.
pub type Reading = exact(Ticks) | unreadable(Damage)

pub fn Reading.add(edit self, other: Reading) {
  :exact(sum) = self else return
  self = match other {
    :exact(added) => :exact(sum + added)
    :unreadable(_) => other
  }
}

// Returns the weight for a total, or refuses the input.
pub fn Reading.total(self) -> Ticks {
  match self {
    :exact(ticks) => ticks
    :unreadable(damage) => fail damage
  }
}

// The weight that a container's segments state, by the first of the layout's ways that it uses.
spec fn container_weight(rules: layout.Container, segments: [Segment]) -> Int {
  way = way_of(rules, segments) else return 0
  weight_by_way(way, rules.units, segments)
}

spec fn way_of(rules: layout.Container, segments: [Segment]) -> layout.Weight? {
  rules.weight.first_where(pattern => segments.any(segment => pattern.fits(segment)))
}

// The sum of the segments that fit this way.
spec fn weight_by_way(way: layout.Weight, units: Map<Text, Factor>, segments: [Segment]) -> Int {
  segments.sum(segment => if way.fits(segment) { segment_weight(way, units, segment) } else { 0 })
}

// One segment's number, times its unit's size.
spec fn segment_weight(way: layout.Weight, units: Map<Text, Factor>, segment: Segment) -> Int {
  opaque
  worth_of(way.value_of(:weight, segment), segment.delimiters.decimal, 6)
    * (factor_of(way, units, segment) else 0)
}

spec fn factor_of(way: layout.Weight, units: Map<Text, Factor>, segment: Segment) -> Int? {
  unit = way.part_named(:unit) else return 100_000_000
  size_named(units, segment, unit.position)
}

spec fn size_named(units: Map<Text, Factor>, segment: Segment, position: Position) -> Int? {
  unit = try units.entry_list().first_where(entry => segment.says(position, entry.key.bytes))
  unit.value.worth()
}

// A weight can be read if it's a number, in a known unit, and isn't too large, either as it's
// written or once it's converted.
spec fn is_readable(way: layout.Weight, units: Map<Text, Factor>, segment: Segment) -> Bool {
  opaque
  amount = way.value_of(:weight, segment)
  is_number(amount, segment.delimiters.decimal, 6)
    and worth_of(amount, segment.delimiters.decimal, 6) <= Int.max_value()
    and factor_of(way, units, segment) is not none
    and segment_weight(way, units, segment) <= Int.max_value() * 100_000_000
}

// True if the reading is the weight that the segments state, or points to one that can't be read.
pub spec fn is_reading_of(reading: Reading, rules: layout.Container, segments: [Segment]) -> Bool {
  opaque
  match reading {
    :exact(ticks) => ticks == container_weight(rules, segments)
      and every segment in segments { not spoils(rules, segments, segment) }
    :unreadable(damage) => any segment in segments {
      spoils(rules, segments, segment) and segment.place == damage.place
    }
  }
}

// True if the segment gives one of the container's weights, and that can't be read.
spec fn spoils(rules: layout.Container, segments: [Segment], segment: Segment) -> Bool {
  way_of(rules, segments) is some(way)
    and way.fits(segment)
    and not is_readable(way, rules.units, segment)
}

// Returns the weight that these segments give a container. A box may state its weight in several
// ways, such as declared and verified, so only the first of the layout's ways that it uses counts.
pub fn of_container(rules: layout.Container, segments: [Segment]) -> Reading {
  claim is_reading_of(result, rules, segments)

  way = rules.weight.first_where(pattern => segments.any(segment => pattern.matches(segment)))
    else return :exact(0)
  prove identical(way_of(rules, segments), some(way))
  var total: Ticks = 0
  for at, segment in segments {
    invariant total == weight_by_way(way, rules.units, segments[..at])

    if not way.matches(segment) { continue }
    total += of_segment(way, rules.units, segment) catch damage { return :unreadable(damage) }
  }

  :exact(total)
}

fn of_segment(way: layout.Weight, units: Map<Text, Factor>, segment: Segment) -> Ticks {
  claim if succeeds {
    result == segment_weight(way, units, segment) and result >= 0
  }

  claim succeeds == is_readable(way, units, segment)

  unit = if way.has_name(:unit) { way.position_of(:unit) } else { none }
  convert(units, segment, way.position_of(:weight), unit)
}

// Returns each of a trailer's total weights that can be read. Unlike a box, it may leave its unit
// empty.
pub fn of_trailer(pattern: Pattern, units: Map<Text, Factor>, trailer: Segment) -> List<Ticks> {
  has_unit = pattern.has_name(:unit) and pattern.has_value(:unit, trailer)
  unit = if has_unit { pattern.position_of(:unit) } else { none }
  pattern.parts.filter_map(part => {
    if part.value != :named(:weight) { return none }
    convert(units, trailer, part.position, unit) catch Damage { .. } { return none }
  })
}

// Reads the number at one position in the unit that's named at another, or with no such position,
// in the unit of size 1.
fn convert(
  units: Map<Text, Factor>,
  segment: Segment,
  amount_at: Position,
  unit_at: Position?,
) -> Ticks {
  unreadable = Damage { place: segment.place, reason: :bad_weight }
  amount = parse(segment.raw_value(amount_at), segment.delimiters.decimal) else fail unreadable
  position = unit_at else return i128(amount) * factor.scale
  size = unit_size(units, segment, position)
    else fail Damage { place: segment.place, reason: :unknown_unit }
  size.times(amount) else fail unreadable
}

fn unit_size(units: Map<Text, Factor>, segment: Segment, position: Position) -> read Factor? {
  claim match result {
    some(size) => size_named(units, segment, position) == size.worth()
    none => size_named(units, segment, position) is none
  }

  for unit, size in units {
    if segment.value_is(position, unit) { return size }
  }

  none
}

// A number that can be read in one unit can be read in any smaller one, as in pounds for kilograms.
pub proof fn smaller_unit_is_readable(
  way: layout.Weight,
  units: Map<Text, Factor>,
  in_larger: Segment,
  in_smaller: Segment,
) {
  require way.value_of(:weight, in_larger) == way.value_of(:weight, in_smaller)
  require in_larger.delimiters == in_smaller.delimiters
  require factor_of(way, units, in_larger) is some(larger)
    and factor_of(way, units, in_smaller) is some(smaller)
    and smaller <= larger

  claim if is_readable(way, units, in_larger) { is_readable(way, units, in_smaller) }
}

// Returns a weight's number, in millionths of its own unit.
fn parse(text: [u8], decimal_mark: u8) -> Int? {
  claim (result is not none)
    == (is_number(text, decimal_mark, 6) and worth_of(text, decimal_mark, 6) <= Int.max_value())
  claim if result is some(amount) { amount == worth_of(text, decimal_mark, 6) and amount >= 0 }

  Int.of(try number.parse(text, decimal_mark, weight_places))
}

pub fn format(weight: Ticks, decimal_mark: u8) -> Text {
  number.format(weight, decimal_mark, total_places)
}
