import ./helpers { Parish, histories, tallies_of, tally_of }

fn shown(tallies: [Tally], max_digits: Size = 100) -> Text? {
  extinction(tallies, max_digits).map(chance => chance.text())
}

test "two children, each as likely as not to be an heir" {
  tally = tally_of([0, 1, 1, 2])
  expect shown([tally]) == "1/4"
  expect shown([tally, tally]) == "25/64"
  expect shown([tally, tally, tally]) == "7921/16384"
}

test "the order of the periods matters" {
  expect shown([tally_of([2]), tally_of([0, 1])]) == "1/4"
  expect shown([tally_of([0, 1]), tally_of([2])]) == "1/2"
}

test "a sure outcome is a whole number" {
  expect shown([tally_of([1, 2]), tally_of([3])]) == "0"
  expect shown([tally_of([1, 1 << 56]), tally_of([0, 0])]) == "1"
}

test "a fraction that's too long isn't worked out" {
  tally = tally_of([0, 1, 1, 2])
  expect shown([tally, tally, tally], 5) == "7921/16384"
  expect shown([tally, tally, tally], 4) is none
  expect shown([tally_of([1 << 56]), tally]) is none
}

test "the fraction is the share of histories with no bearers, in lowest terms" (parish: Parish) {
  chance = extinction(tallies_of(parish), 100) else panic("a small parish has short fractions")
  counted = histories(parish)
  expect chance.top.mul(counted.total) == counted.ways[0].mul(chance.bottom)
  expect chance.top.gcd(chance.bottom) == Nat.from_u64(1)
}

type Digits = Int where 1 <= it <= 8

test "a fraction is given if no denominator on the way can be too long" (
  parish: Parish,
  max_digits: Digits,
) {
  // Each of those denominators divides the one that's never reduced.
  var unreduced = Nat.from_u64(1)
  for families in reverse parish {
    most_heirs = families.max() else panic("there are families")
    unreduced = unreduced.pow(max(most_heirs, 1)).mul(Nat.from_u64(u64(families.size)))
  }

  match extinction(tallies_of(parish), max_digits) {
    some(chance) => expect chance.bottom.decimal().size <= max_digits
    none => expect unreduced.decimal().size > max_digits
  }
}
