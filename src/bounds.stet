// Pins down a chance between two nearby numbers, which stay short however long its fraction grows.
//
// Both are whole numbers of steps of 1/scale. Arithmetic rounds the low one down and the high one
// up. If they're too far apart to answer a question, the caller tries again with a finer scale.

part proofs/bounds

import big { Nat }
import ./model
import ./ratio { Ratio }
import ./tally { Tally }

pub type Scale = Nat where not it.is_zero()

pub type Bounds {
  pub readonly low: Nat,
  pub readonly high: Nat,
  pub readonly scale: Scale,
  pub readonly exact: ProofOnly<Ratio>,
}
  claim encloses(@low.value(), @high.value(), @scale.value(), @exact)

// Unless the bounds are equal, the number is strictly between them. So a chance that's only a hair
// from 0, 1 or a target is known to be on one side of it, without working out how fine the hair is.
pub spec fn encloses(low: Int, high: Int, scale: Int, exact: Ratio) -> Bool {
  if low == high {
    low * exact.bottom == exact.top * scale
  } else {
    low * exact.bottom < exact.top * scale < high * exact.bottom
  }
}

// The scale is a multiple of each tally's size, and of the denominator of any percentage. Squaring
// it again and again makes it a multiple of every denominator that can arise. Nothing is rounded
// from then on, so even an exact tie is settled in the end.
pub fn first_scale(tallies: [Tally]) -> Scale {
  var scale = Nat.from_u64(10).pow(18)
  for families in Set.of(tallies.map(tally => tally.families)) {
    scale = scale.mul(Nat.from_u64(u64(families)))
  }

  scale
}

pub fn finer(scale: Scale) -> Scale { scale.mul(scale) }

// Bounds the chance that one founder's line has died out, after a generation for each tally.
pub fn extinction(tallies: [Tally], scale: Scale) -> Bounds {
  claim result.exact == model.extinction(tallies)

  var chance = Bounds.of(0, 1, scale)
  for at, tally in reverse tallies {
    invariant chance.exact == model.extinction(tallies[at..])

    chance = all_lines_end(tally, chance)
  }

  chance
}

fn all_lines_end(tally: Tally, line_ends: Bounds) -> Bounds {
  claim result.exact == model.all_lines_end(tally.rows, tally.families, line_ends.exact)

  var total = Bounds.of(0, 1, line_ends.scale)
  for at, row in tally.rows {
    invariant total.exact == model.all_lines_end(tally.rows[..at], tally.families, line_ends.exact)

    share = Bounds.of(row.families, tally.families, line_ends.scale)
    total = total.plus(share.times(line_ends.power(row.heirs)))
  }

  total
}

pub fn Bounds.of(top: Size, bottom: Size, scale: Scale) -> Bounds {
  require bottom >= 1
  claim result.exact == Ratio { top, bottom }

  steps = scale.mul(Nat.from_u64(u64(top)))
  divide(steps, steps, Nat.from_u64(u64(bottom)), scale, proof_only(Ratio { top, bottom }))
}

pub fn Bounds.is_exact(self) -> Bool {
  claim result == (@low.value() == @high.value())

  @low.compare(@high) == 0
}

pub fn Bounds.is_certain(self) -> Bool {
  claim if result { @exact.top == @exact.bottom }

  @is_exact() and @low.compare(@scale) == 0
}

pub fn Bounds.plus(self, other: Bounds) -> Bounds {
  require @scale == other.scale
  claim result.exact == @exact.plus(other.exact)

  proof sum_is_enclosed(self, other)
  Bounds {
    low: @low.add(other.low),
    high: @high.add(other.high),
    scale: copy @scale,
    exact: proof_only(@exact.plus(other.exact)),
  }
}

pub fn Bounds.times(self, other: Bounds) -> Bounds {
  claim result.exact == @exact.times(other.exact)

  proof product_is_enclosed(self, other)
  divide(
    @low.mul(other.low),
    @high.mul(other.high),
    other.scale,
    @scale,
    proof_only(@exact.times(other.exact)),
  )
}

pub fn Bounds.power(self, n: Size) -> Bounds {
  claim result.exact == @exact.power(n)

  if n == 0 { return Bounds.of(1, 1, @scale) }
  half = @power(n / 2)
  proof ratio.exponents_add(@exact, n / 2, n / 2)
  if n % 2 == 0 { half.times(half) } else { @times(half.times(half)) }
}

// Takes bounds whose steps are `divisor` times finer than the scale's, and rounds them outward.
fn divide(low: Nat, high: Nat, divisor: Scale, scale: Scale, exact: ProofOnly<Ratio>) -> Bounds {
  proved require encloses(low.value(), high.value(), scale.value() * divisor.value(), exact)
  claim result.exact == exact

  down = (low.div_rem(divisor) else panic("a scale isn't 0")).quotient
  division = high.div_rem(divisor) else panic("a scale isn't 0")
  up = if division.remainder.is_zero() {
    division.quotient
  } else {
    division.quotient.add(Nat.from_u64(1))
  }

  proof widening_encloses(
    low.value(),
    high.value(),
    down.value(),
    up.value(),
    divisor.value(),
    scale.value(),
    exact,
  )
  Bounds { low: down, high: up, scale: copy scale, exact }
}
