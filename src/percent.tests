fn shown(top: Size, bottom: Size, scale: u64 = 1_000_000_000_000) -> Text? {
  round(Bounds.of(top, bottom, Nat.from_u64(scale))).map(percent => percent.text())
}

test "a chance is rounded to the nearest, and a half goes up" {
  expect shown(1, 3) == "33.3333%"
  expect shown(2, 3) == "66.6667%"
  expect shown(1, 128) == "0.7813%"
  expect shown(101, 10_000) == "1.0100%"
  expect shown(1, 2_000_000) == "0.0001%"
}

test "only a sure outcome is 0% or 100%" {
  expect shown(0, 7) == "0%"
  expect shown(7, 7) == "100%"
  expect shown(1, 1 << 56) == "<0.0001%"
  expect shown((1 << 56) - 1, 1 << 56) == ">99.9999%"
}

test "bounds that are too far apart give no answer" { expect shown(1, 3, scale: 1000) is none }
