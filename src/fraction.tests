import ./helpers { Heirs, Parish, histories, tallies_of, tally_of }

fn shown(tallies: [Tally], max_digits: Size = 100) -> Text? {
  extinction(tallies, max_digits).map(chance => chance.text())
}

test "two children, each as likely as not to be an heir" {
  tally = tally_of([0, 1, 1, 2])
  expect shown([tally]) == "1/4"
  expect shown([tally, tally]) == "25/64"
  expect shown([tally, tally, tally]) == "7921/16384"
}

test "the order of the periods matters" {
  expect shown([tally_of([2]), tally_of([0, 1])]) == "1/4"
  expect shown([tally_of([0, 1]), tally_of([2])]) == "1/2"
}

test "a sure outcome is a whole number" {
  expect shown([tally_of([1, 2]), tally_of([3])]) == "0"
  expect shown([tally_of([1, 1 << 56]), tally_of([0, 0])]) == "1"
}

test "a fraction that's too long isn't worked out" {
  tally = tally_of([0, 1, 1, 2])
  expect shown([tally, tally, tally], 5) == "7921/16384"
  expect shown([tally, tally, tally], 4) is none
  expect shown([tally_of([1 << 56]), tally]) is none
}

test "a power that's too long leaves a fraction out, even if it would cancel" {
  // Both steps give 1/8, but the second goes by way of 1/64.
  tallies = [
    tally_of(List.filled(8, Size(0)) + List.filled(64, Size(2))),
    tally_of([0, 1, 1, 1, 1, 1, 1, 1]),
  ]
  expect shown(tallies, 2) == "1/8"
  expect shown(tallies, 1) is none
  expect not will_be_too_long(Nat.from_u64(8), tallies[..1], 1)
}

test "the fraction is the share of histories with no bearers, in lowest terms" (parish: Parish) {
  chance = extinction(tallies_of(parish), 100) else panic("a small parish has short fractions")
  counted = histories(parish)
  expect chance.top.mul(counted.total) == counted.ways[0].mul(chance.bottom)
  expect chance.top.gcd(chance.bottom) == Nat.from_u64(1)
}

type Digits = Int where 1 <= it <= 8

test "a fraction is given if no denominator on the way can be too long" (
  parish: Parish,
  max_digits: Digits,
) {
  // Each of those denominators divides the one that's never reduced.
  var unreduced = Nat.from_u64(1)
  for families in reverse parish {
    most_heirs = families.max() else panic("there are families")
    unreduced = unreduced.pow(max(most_heirs, 1)).mul(Nat.from_u64(u64(families.size)))
  }

  match extinction(tallies_of(parish), max_digits) {
    some(chance) => expect chance.bottom.decimal().size <= max_digits
    none => expect unreduced.decimal().size > max_digits
  }
}

// Each period has from 1 to 16 families of each of its sizes, so that factors often cancel.
type Copies = Int where 1 <= it <= 16
type Period = List<(Heirs, Copies)> where 1 <= it.size <= 3
type Periods = List<Period> where 1 <= it.size <= 6

fn sizes_in(period: Period) -> List<Size> {
  period.flat_map(((heirs, copies)) => List.filled(copies, Size(heirs)))
}

// Works out every step in full. A power on the way may have up to four bits for each digit.
fn digits_needed(periods: Periods) -> Size {
  var top = Nat.zero(), bottom = Nat.from_u64(1), needed = 1
  for period in reverse periods {
    sizes = sizes_in(period)
    most = sizes.max() else panic("there are families")
    needed = max(needed, ((bottom.bit_length() - 1) * most).ceil_div(4))

    var ways = Nat.zero()
    for heirs in sizes {
      ways = ways.add(top.pow(heirs).mul(bottom.pow(most - heirs)))
    }

    total = bottom.pow(most).mul(Nat.from_u64(u64(sizes.size)))
    common = ways.gcd(total)
    (top, bottom) = (divide_exactly(ways, common), divide_exactly(total, common))
    needed = max(needed, bottom.decimal().size)
  }

  needed
}

test "a fraction is given with just enough digits, and not with one fewer" (periods: Periods) {
  tallies = periods.map(period => tally_of(sizes_in(period)))
  needed = digits_needed(periods)
  expect extinction(tallies, needed) is not none
  expect extinction(tallies, needed - 1) is none
}

test "a fraction that will be too long is given up at once, however many digits are allowed" (
  periods: Periods,
) {
  // With these families added, each generation about doubles the length, or more.
  tallies = List.filled_by(100, at => tally_of(sizes_in(periods[at % periods.size]) + [0, 2]))
  expect extinction(tallies, each(1_000_000, 1 << 56)) is none
}
