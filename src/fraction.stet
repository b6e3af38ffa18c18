// Works out the chance of dying out as a fraction in lowest terms.

import big { Nat }
import ./model
import ./ratio { Ratio, whole }
import ./tally { Frequency, Tally }

// `exact` is the same number as the model writes it, without reducing.
pub type Fraction { pub readonly top: Nat, pub readonly bottom: Nat, exact: ProofOnly<Ratio> }
  claim @bottom.value() >= 1 and @ratio().equals(@exact)

pub spec fn Fraction.ratio(self) -> Ratio {
  Ratio { top: @top.value(), bottom: max(@bottom.value(), 1) }
}

pub fn Fraction.text(self) -> Text {
  claim result == decimal(@top.value()) + "/" + decimal(@bottom.value())
    or (@bottom.value() == 1 and result == decimal(@top.value()))

  if @bottom == Nat.from_u64(1) { "{@top}" } else { "{@top}/{@bottom}" }
}

// Works back from the last generation, and returns none if `step_back` finds any step too long.
// Each step multiplies the length by about the size of its largest family, so there has to be a
// limit.
pub fn extinction(tallies: [Tally], max_digits: Size) -> Fraction? {
  claim if result is some(chance) { chance.ratio().equals(model.extinction(tallies)) }

  var chance = Fraction.of(0, 1)
  for at, tally in reverse tallies {
    invariant chance.exact == model.extinction(tallies[at..])

    if will_be_too_long(chance.bottom, tallies[..at + 1], max_digits) { return none }
    chance = try step_back(tally, chance, max_digits)
  }

  chance
}

// This is more than a digit really holds, since some of a power may cancel. Changing it changes
// which fractions are printed.
const power_bits_per_digit = 4

// This alone decides what's too long: a denominator of more than `max_digits` digits, or a power
// on the way to it that's well over that. A power can be too big to work out at all, so it's judged
// first, even though it might have cancelled to something short.
fn step_back(tally: Tally, line_ends: Fraction, max_digits: Size) -> Fraction? {
  power_bits = whole_bits(line_ends.bottom) * largest(tally).heirs
  if power_bits > power_bits_per_digit * max_digits { return none }

  chance = all_lines_end(tally, line_ends)
  if chance.bottom.decimal().size > max_digits { none } else { chance }
}

// This only saves time. It looks ahead for a denominator that `step_back` is sure to refuse, so
// that the costly steps up to it are never taken. `bottom` is that of a chance in lowest terms, for
// the generations after `tallies`.
//
// Say that a tally's largest families have n heirs, and that there are c of them. Their term is the
// only one with bottom^n below the line, so no more than c^n of that can cancel. The next
// denominator is therefore at least (bottom / c)^n.
fn will_be_too_long(bottom: Nat, tallies: [Tally], max_digits: Size) -> Bool {
  // A digit holds just under 3.321928095 bits. With a lower figure, this could give up on a
  // fraction that fits, and with a higher one it would save less time.
  max_bits = i128(max_digits) * 3_321_928_095 / 1_000_000_000

  var bits = whole_bits(bottom)  // The denominator is at least 2^bits.
  for tally in reverse tallies {
    Frequency { heirs, families } = largest(tally)
    bits = max(bits - u64(families).bit_width(), 0) * heirs
    if bits > max_bits { return true }
  }

  false
}

// Returns the logarithm to base 2, rounded down.
fn whole_bits(n: Nat) -> i128 { i128(n.bit_length() - 1) }

fn largest(tally: Tally) -> Frequency { tally.rows.last() else panic("a tally has a family") }

fn all_lines_end(tally: Tally, line_ends: Fraction) -> Fraction {
  claim result.exact == model.all_lines_end(tally.rows, tally.families, line_ends.exact)

  var total = Fraction.of(0, 1)
  for at, row in tally.rows {
    invariant total.exact == model.all_lines_end(tally.rows[..at], tally.families, line_ends.exact)

    share = Fraction.of(row.families, tally.families)
    total = total.plus(share.times(line_ends.power(row.heirs))).reduced()
  }

  total
}

fn Fraction.of(top: Size, bottom: Size) -> Fraction {
  require bottom >= 1
  claim result.exact == Ratio { top, bottom }

  Fraction {
    top: Nat.from_u64(u64(top)),
    bottom: Nat.from_u64(u64(bottom)),
    exact: proof_only(Ratio { top, bottom }),
  }
}

fn Fraction.plus(self, other: Fraction) -> Fraction {
  claim result.exact == @exact.plus(other.exact)

  Fraction {
    top: @top.mul(other.bottom).add(other.top.mul(@bottom)),
    bottom: @bottom.mul(other.bottom),
    exact: proof_only(@exact.plus(other.exact)),
  }
}

fn Fraction.times(self, other: Fraction) -> Fraction {
  claim result.exact == @exact.times(other.exact)

  Fraction {
    top: @top.mul(other.top),
    bottom: @bottom.mul(other.bottom),
    exact: proof_only(@exact.times(other.exact)),
  }
}

fn Fraction.power(self, n: Size) -> Fraction {
  claim result.exact == @exact.power(n)

  if n == 0 { return Fraction.of(1, 1) }
  half = @power(n / 2)
  proof ratio.exponents_add(@exact, n / 2, n / 2)
  if n % 2 == 0 { half.times(half) } else { @times(half.times(half)) }
}

fn Fraction.reduced(self) -> Fraction {
  claim result.exact == @exact

  common = @top.gcd(@bottom)
  top = divide_exactly(@top, common)
  bottom = divide_exactly(@bottom, common)
  Fraction { top, bottom, exact: @exact }
}

fn divide_exactly(n: Nat, factor: Nat) -> Nat {
  claim factor.value() >= 1 and result.value() * factor.value() == n.value()

  division = n.div_rem(factor) else panic("a common factor is never 0")
  if not division.remainder.is_zero() { panic("a common factor leaves no remainder") }
  division.quotient
}
