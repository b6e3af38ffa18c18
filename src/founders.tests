fn needed(top: Size, bottom: Size, target: Target) -> Text {
  match fewest(Bounds.of(top, bottom, Nat.from_u64(10).pow(60)), target) {
    some(:count(n)) => "{n}"
    some(:hopeless) => "hopeless"
    none => "undecided"
  }
}

test "meeting the target exactly is enough" {
  expect needed(1, 2, 500_000) == "1"
  expect needed(1, 2, 500_001) == "2"
  expect needed(1, 10, 999_000) == "3"
  expect needed(1, 10, 999_001) == "4"
}

test "a safe line needs one founder, and no number saves a doomed one" {
  expect needed(0, 1, 999_999) == "1"
  expect needed(1, 1, 1) == "hopeless"
}

test "a huge count is exact" {
  // 2^56 times ln 2 is 49946518145322873.67…, and the second-order term takes off 0.35.
  expect needed((1 << 56) - 1, 1 << 56, 500_000) == "49946518145322874"
}

test "bounds that are too far apart give no answer" {
  expect fewest(Bounds.of(1, 3, Nat.from_u64(10)), 650_000) is none
  expect fewest(Bounds.of(99, 100, Nat.from_u64(10)), 500_000) is none
}

type Hundredths = Int where 0 <= it < 100

test "the count is the one that adding a founder at a time finds" (
  chance: Hundredths,
  target: Target,
) {
  var founders = 0, all_end = Nat.from_u64(1), outcomes = Nat.from_u64(1)
  while all_end.mul(Nat.from_u64(million))
        .compare(outcomes.mul(Nat.from_u64(u64(million - target))))
      > 0 {
    founders += 1
    all_end = all_end.mul(Nat.from_u64(u64(chance)))
    outcomes = outcomes.mul(Nat.from_u64(100))
  }

  expect needed(chance, 100, target) == "{founders}"
}
