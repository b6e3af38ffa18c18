// A chance as the report shows it: a percentage with four decimal places.

import big { Nat }
import ./bounds { Bounds }
import ./ratio { Ratio }

pub const million = 1_000_000

pub type Millionths = Int where 0 <= it <= million

// A percentage as people write it, whose units are millionths.
pub type Written = Decimal(4)

claim Written.units(million) == 100

// A chance that only rounds to 0% or 100% is kept apart from one that's impossible or certain.
pub type Percent = impossible | about(Millionths) | certain

// Says that this is the chance, rounded to the nearest millionth, with a half going up.
pub spec fn Percent.shows(self, chance: Ratio) -> Bool {
  match self {
    :impossible => chance.top == 0
    :certain => chance.top == chance.bottom
    :about(n) => 0 < chance.top < chance.bottom
      and (2 * n - 1) * chance.bottom <= 2 * million * chance.top < (2 * n + 1) * chance.bottom
  }
}

// Puts percentages in order, from impossible to certain.
pub fn Percent.rank(self) -> Int {
  match self {
    :impossible => -1
    :about(n) => n
    :certain => million + 1
  }
}

// Returns none if the bounds are too far apart to tell.
pub fn round(chance: Bounds) -> Percent? {
  claim if result is some(percent) { percent.shows(chance.exact) }

  if chance.high.is_zero() { return :impossible }
  if chance.is_certain() { return :certain }
  if chance.high.compare(chance.scale) > 0 { return none }

  // The low bound gives a candidate, which stands if the high one doesn't reach past the next half.
  halves = Nat.from_u64(2 * million)
  division = chance.low.mul(halves).add(chance.scale).div_rem(chance.scale.add(chance.scale))
    else panic("a scale isn't 0")
  nearest = Millionths.of(division.quotient.to_u64() else panic("the chance is below 1"))
    else panic("the chance is below 1")
  next_half = chance.scale.mul(Nat.from_u64(u64(2 * nearest + 1)))
  if chance.high.mul(halves).compare(next_half) > 0 { return none }

  proof bounds.compares_as_its_bounds(chance, 1, 1)
  proof bounds.compares_as_its_bounds(chance, 2 * nearest - 1, 2 * million)
  proof bounds.compares_as_its_bounds(chance, 2 * nearest + 1, 2 * million)
  :about(nearest)
}

pub fn Percent.text(self) -> Text {
  // Only a sure outcome reads as 0% or 100%, with or without decimal places.
  claim (result == "0%") == (self is :impossible) and (result == "100%") == (self is :certain)
  claim result != "0.0000%" and result != "100.0000%"
  claim if self is :about(n) and 0 < n < million { result == fixed_point_text(n, 4) + "%" }
  claim if self == :about(0) { result == "<0.0001%" }
  claim if self == :about(million) { result == ">99.9999%" }

  match self {
    :impossible => "0%"
    :certain => "100%"
    :about(0) => "<0.0001%"
    :about(n) if n == million => ">99.9999%"
    :about(n) => "{Written.units(n)}%"
  }
}

pub proof fn rounding_keeps_order(a: Percent, low: Ratio, b: Percent, high: Ratio) {
  require a.shows(low), b.shows(high), low.at_most(high)
  claim a.rank() <= b.rank()

  if a is :about(m) and b is :about(n) {
    scaling_keeps_order(2 * million * high.top, (2 * n + 1) * high.bottom, low.bottom)
  }
}

pub proof fn rounding_ignores_form(percent: Percent, chance: Ratio, same: Ratio) {
  require percent.shows(chance), chance.equals(same)
  claim percent.shows(same)
}
