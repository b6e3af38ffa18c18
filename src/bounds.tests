import ./helpers { Parish, histories, tallies_of, tally_of }

fn steps(chance: Bounds) -> Text { "{chance.low} to {chance.high}" }

test "arithmetic rounds outward, and only when it has to" {
  scale = Nat.from_u64(100)
  third = Bounds.of(1, 3, scale)
  half = Bounds.of(1, 2, scale)
  expect steps(third) == "33 to 34"
  expect steps(third.plus(half)) == "83 to 84"
  expect steps(third.times(half)) == "16 to 17"
  expect steps(half.power(2)) == "25 to 25"
  expect steps(half.power(1 << 56)) == "0 to 1"
  expect steps(third.times(Bounds.of(0, 1, scale))) == "0 to 0"
}

test "the bounds stay close over many generations" {
  tallies = List.filled(50, tally_of([0, 0, 1, 2, 7]))
  chance = extinction(tallies, first_scale(tallies))
  expect chance.high.compare(chance.low.add(Nat.from_u64(100))) < 0
}

test "a fine enough scale gives the exact share of histories with no bearers" (parish: Parish) {
  tallies = tallies_of(parish)
  chance = extinction(tallies, finer(finer(finer(finer(first_scale(tallies))))))
  counted = histories(parish)
  expect chance.is_exact()
  expect chance.low.mul(counted.total) == counted.ways[0].mul(chance.scale)
}
