import big { Nat }
import ./helpers { Parish, histories, tallies_of, tally_of }
import ./percent

fn shown(tallies: [Tally], few: Size) -> Text? {
  percent.round(only_a_few(tallies, few, bounds.first_scale(tallies))).map(chance => chance.text())
}

test "a few is at least one, and includes the limit" {
  tally = tally_of([0, 1, 2, 3, 4])
  expect shown([tally], 1) == "20.0000%"
  expect shown([tally], 3) == "60.0000%"
  expect shown([tally], 1 << 56) == "80.0000%"
}

test "a large family can still leave only a few" {
  // Exactly one of four heirs has an heir, in 4 ways out of 16.
  expect shown([tally_of([4]), tally_of([0, 1])], 1) == "25.0000%"
  expect shown([tally_of([1 << 56]), tally_of([0, 1])], 3) == "<0.0001%"
}

test "only a few bearers can be impossible, or certain" {
  expect shown([tally_of([1, 2, 2])], 3) == "100%"
  expect shown([tally_of([2]), tally_of([2])], 3) == "0%"
  expect shown([tally_of([0]), tally_of([1])], 3) == "0%"
}

type Few = Int where 1 <= it <= 30

test "the chance is the share of histories with only a few bearers" (parish: Parish, few: Few) {
  counted = histories(parish)
  var ways = Nat.zero()
  for count in counted.ways[1..].first_items(few) { ways = ways.add(count) }

  // Every family count divides 60, so nothing is rounded at this scale.
  chance = only_a_few(tallies_of(parish), few, Nat.from_u64(60).pow(13))
  expect chance.is_exact()
  expect chance.low.mul(counted.total) == ways.mul(chance.scale)
}

type Founders = Int where 2 <= it <= 4

test "with several founders, the chance of only a few is their share of histories" (
  parish: Parish,
  few: Few,
  founders: Founders,
) {
  counted = histories(parish, founders)
  var ways = Nat.zero()
  for count in counted.ways[1..].first_items(few) { ways = ways.add(count) }

  chance = only_a_few(tallies_of(parish), few, Nat.from_u64(60).pow(13 * founders), founders)
  expect chance.is_exact()
  expect chance.low.mul(counted.total) == ways.mul(chance.scale)
}
