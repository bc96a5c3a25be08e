// A unit's size: how many of the totals' unit it stands for.
import json
import ./number { Scaled, is_number, worth_of }

const places = 8
pub const scale = 100_000_000

// `scaled` is in hundred-millionths. It's none if the size is too large for an Int.
pub type Factor { source: json.Number, scaled: Scaled? }
  claim is_number(@source.source.bytes, '.', 8) and @worth() > 0
  claim if @scaled is some(scaled) {
    scaled == @worth()
  } else {
    @worth() > Int.max_value() * 100_000_000
  }

// The size that the layout wrote, in hundred-millionths.
pub spec fn Factor.worth(self) -> Int { worth_of(@source.source.bytes, '.', 8) }

pub Factor is StandIn {
  rejection = "must be a number above 0, with no exponent and at most 8 decimal places"

  fn stand_in(self) -> json.Number { @source }

  fn from_stand_in(take source: json.Number) -> Factor? {
    spec text = (old source).source.bytes
    claim (result is not none) == (is_number(text, '.', 8) and worth_of(text, '.', 8) > 0)
    claim if result is some(size) { size.worth() == worth_of(text, '.', 8) }

    scaled = number.parse(source.source, '.', places)
    if scaled == 0 or not number.is_valid(source.source, '.', places) { return none }
    Factor { source, scaled }
  }
}

pub fn Factor.is_one(self) -> Bool {
  claim result == (@worth() == 100_000_000)

  @scaled == scale
}

// The exact product, in hundred-millionths, or none if it's more than an Int can hold.
pub fn Factor.times(self, amount: Int) -> Scaled? {
  require amount >= 0
  claim (result is not none) == (amount * @worth() <= Int.max_value() * 100_000_000)
  claim if result is some(product) { product == amount * @worth() }

  if amount == 0 { return 0 }
  product = try (try @scaled).checked_mul(amount)
  if product <= i128(Int.max_value()) * scale { product } else { none }
}
