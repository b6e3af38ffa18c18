// Finds how many founders it takes for the name to survive with the chance that the user asks for.

import big { Nat }
import ./bounds { Bounds }
import ./percent { million }
import ./ratio { Ratio, whole }

// The chance of survival that's asked for, in millionths.
pub type Target = Int where 0 < it < million

pub type Founders = count(Nat) | hopeless

// The name survives unless every founder's line ends, and the lines are independent.
pub spec fn are_enough(founders: Int, line_ends: Ratio, target: Target) -> Bool {
  leaves_target(line_ends.power(founders), target)
}

// Says that 1 - all_end is at least the target.
pub spec fn leaves_target(all_end: Ratio, target: Target) -> Bool {
  (all_end.bottom - all_end.top) * million >= target * all_end.bottom
}

pub spec fn Founders.are_fewest(self, line_ends: Ratio, target: Target) -> Bool {
  match self {
    :count(n) => are_enough(n.value(), line_ends, target)
      and every fewer in 0..n.value() { not are_enough(fewer, line_ends, target) }
    :hopeless => line_ends.top == line_ends.bottom
  }
}

// Takes the chance that one founder's line ends. Returns none if its bounds are too far apart to
// tell.
pub fn fewest(line_ends: Bounds, target: Target) -> Founders? {
  claim if result is some(founders) { founders.are_fewest(line_ends.exact, target) }

  if line_ends.is_certain() { return :hopeless }
  most = try largest_shortfall(line_ends, target)
  proof fewer_fall_short(line_ends.exact, most.lines.value(), target)
  :count(most.lines.add(Nat.from_u64(1)))
}

// A number of lines that misses the target, and the chance that they all end.
data Shortfall { lines: Nat, all_end: Bounds }

// Finds the most lines that still miss the target. It solves the same problem for pairs of lines,
// and then tries one line more, so even a count with many digits takes few steps.
fn largest_shortfall(line_ends: Bounds, target: Target) -> Shortfall? {
  claim if result is some(most) {
    most.all_end.exact == line_ends.exact.power(most.lines.value())
      and not are_enough(most.lines.value(), line_ends.exact, target)
      and are_enough(most.lines.value() + 1, line_ends.exact, target)
  }

  if try meets(line_ends, target) {
    return Shortfall { lines: Nat.zero(), all_end: Bounds.of(1, 1, line_ends.scale) }
  }

  pairs = try largest_shortfall(line_ends.times(line_ends), target)
  proof ratio.power_of_square(line_ends.exact, pairs.lines.value())
  proof ratio.power_of_square(line_ends.exact, pairs.lines.value() + 1)
  even = Shortfall { lines: pairs.lines.add(pairs.lines), all_end: pairs.all_end }
  odd = Shortfall { lines: even.lines.add(Nat.from_u64(1)), all_end: line_ends.times(even.all_end) }
  if try meets(odd.all_end, target) { even } else { odd }
}

// Returns none if the bounds are on both sides of the target.
fn meets(all_end: Bounds, target: Target) -> Bool? {
  claim if result is some(answer) { answer == leaves_target(all_end.exact, target) }

  proof bounds.compares_as_its_bounds(all_end, million - target, million)
  allowed = all_end.scale.mul(Nat.from_u64(u64(million - target)))
  if all_end.high.mul(Nat.from_u64(million)).compare(allowed) <= 0 { return true }
  if all_end.low.mul(Nat.from_u64(million)).compare(allowed) >= 0 { return false }
  none
}

proof fn fewer_fall_short(line_ends: Ratio, most: Int, target: Target) {
  require most >= 0,
    not are_enough(most, line_ends, target),
    are_enough(most + 1, line_ends, target)
  claim every fewer in 0..=most { not are_enough(fewer, line_ends, target) } by {
    more_are_enough(line_ends, fewer, most, target)
  }
}

proof fn more_are_enough(line_ends: Ratio, fewer: Int, more: Int, target: Target) {
  require 0 <= fewer <= more
  decreases more
  claim if are_enough(fewer, line_ends, target) {
    are_enough(more, line_ends, target) and line_ends.top < line_ends.bottom
  }

  if fewer < more {
    more_are_enough(line_ends, fewer, more - 1, target)
  } else if whole(1).at_most(line_ends) {
    ratio.power_keeps_order(whole(1), line_ends, more)
    prove whole(1).power(more) == whole(1)
  }
}
