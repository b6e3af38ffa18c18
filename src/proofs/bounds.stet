// Why adding, multiplying and rounding keep a number within its bounds.

part of bounds

proof fn sum_is_enclosed(a: Bounds, b: Bounds) {
  require a.scale.value() == b.scale.value()
  claim encloses(
    a.low.value() + b.low.value(),
    a.high.value() + b.high.value(),
    a.scale.value(),
    a.exact.plus(b.exact),
  )

  scale = a.scale.value()
  scaling_keeps_order(a.low.value() * a.exact.bottom, a.exact.top * scale, b.exact.bottom)
  scaling_keeps_order(a.high.value() * a.exact.bottom, a.exact.top * scale, b.exact.bottom)
  scaling_keeps_order(b.low.value() * b.exact.bottom, b.exact.top * scale, a.exact.bottom)
  scaling_keeps_order(b.high.value() * b.exact.bottom, b.exact.top * scale, a.exact.bottom)
}

proof fn product_is_enclosed(a: Bounds, b: Bounds) {
  claim encloses(
    a.low.value() * b.low.value(),
    a.high.value() * b.high.value(),
    a.scale.value() * b.scale.value(),
    a.exact.times(b.exact),
  )

  low = a.low.value() * b.low.value()
  high = a.high.value() * b.high.value()
  product = a.exact.times(b.exact)
  steps = product.top * a.scale.value() * b.scale.value()
  middles_multiply(
    a.low.value() * a.exact.bottom,
    a.exact.top * a.scale.value(),
    a.high.value() * a.exact.bottom,
    b.low.value() * b.exact.bottom,
    b.exact.top * b.scale.value(),
    b.high.value() * b.exact.bottom,
    low * product.bottom,
    steps,
    high * product.bottom,
  )
  scaling_keeps_order(low, high, product.bottom)
}

spec fn is_pinned(low: Int, middle: Int, high: Int) -> Bool {
  low == middle == high or low < middle < high
}

proof fn middles_multiply(
  a_low: Int,
  a: Int,
  a_high: Int,
  b_low: Int,
  b: Int,
  b_high: Int,
  low: Int,
  middle: Int,
  high: Int,
) {
  require a_low >= 0, is_pinned(a_low, a, a_high), b_low >= 0, is_pinned(b_low, b, b_high)
  require low == a_low * b_low, middle == a * b, high == a_high * b_high
  claim is_pinned(low, middle, high)
}

proof fn widening_encloses(
  low: Int,
  high: Int,
  down: Int,
  up: Int,
  divisor: Int,
  scale: Int,
  exact: Ratio,
) {
  require divisor >= 1, encloses(low, high, scale * divisor, exact)
  require down * divisor <= low < (down + 1) * divisor, (up - 1) * divisor < high <= up * divisor
  claim encloses(down, up, scale, exact)
}

// What the bounds tell of how their number compares with top/bottom.
pub proof fn compares_as_its_bounds(chance: Bounds, top: Int, bottom: Int) {
  require bottom >= 1

  spec low = chance.low.value() * bottom
  spec high = chance.high.value() * bottom
  spec mark = top * chance.scale.value()
  spec excess = chance.exact.top * bottom - top * chance.exact.bottom
  claim if low >= mark { excess >= 0 and (excess == 0) == (high == mark) }
  claim if high <= mark { excess <= 0 and (excess == 0) == (low == mark) }
}
