// Exact fractions of any size, for claims. They're never reduced, so compare their values with
// `equals` and not with `==`.

pub spec data Ratio { top: Int, bottom: Int } where top >= 0 and bottom >= 1

pub spec fn whole(n: Int) -> Ratio {
  require n >= 0

  Ratio { top: n, bottom: 1 }
}

pub spec fn Ratio.plus(self, other: Ratio) -> Ratio {
  Ratio { top: @top * other.bottom + other.top * @bottom, bottom: @bottom * other.bottom }
}

pub spec fn Ratio.times(self, other: Ratio) -> Ratio {
  Ratio { top: @top * other.top, bottom: @bottom * other.bottom }
}

pub spec fn Ratio.power(self, n: Int) -> Ratio {
  if n <= 0 { whole(1) } else { @times(@power(n - 1)) }
}

pub spec fn Ratio.equals(self, other: Ratio) -> Bool { @top * other.bottom == other.top * @bottom }

pub spec fn Ratio.at_most(self, other: Ratio) -> Bool { @top * other.bottom <= other.top * @bottom }

pub proof fn plus_keeps_order(a: Ratio, b: Ratio, more_a: Ratio, more_b: Ratio) {
  require a.at_most(more_a), b.at_most(more_b)
  claim a.plus(b).at_most(more_a.plus(more_b))
}

pub proof fn times_keeps_order(a: Ratio, b: Ratio, more_a: Ratio, more_b: Ratio) {
  require a.at_most(more_a), b.at_most(more_b)
  claim a.times(b).at_most(more_a.times(more_b))
}

pub proof fn power_keeps_order(a: Ratio, more_a: Ratio, n: Int) {
  require a.at_most(more_a)
  claim a.power(n).at_most(more_a.power(n))

  if n > 0 {
    power_keeps_order(a, more_a, n - 1)
    times_keeps_order(a, a.power(n - 1), more_a, more_a.power(n - 1))
  }
}

pub proof fn exponents_add(a: Ratio, m: Int, n: Int) {
  require m >= 0, n >= 0
  claim a.power(m + n) == a.power(m).times(a.power(n))

  if m > 0 { exponents_add(a, m - 1, n) }
}

pub proof fn power_of_square(a: Ratio, n: Int) {
  require n >= 0
  claim a.times(a).power(n) == a.power(2 * n)

  if n > 0 { power_of_square(a, n - 1) }
}

pub proof fn mixing_keeps_value(a: Ratio, same_a: Ratio, share: Ratio, b: Ratio, same_b: Ratio) {
  require a.equals(same_a), b.equals(same_b)
  claim a.plus(share.times(b)).equals(same_a.plus(share.times(same_b)))
  claim if b.top == 0 { a.equals(same_a.plus(share.times(same_b))) }
}

pub proof fn tops_add(a: Ratio, b: Ratio, same_a: Ratio, same_b: Ratio) {
  require a.equals(same_a), b.equals(same_b), same_a.bottom == same_b.bottom
  claim a.plus(b).equals(Ratio { top: same_a.top + same_b.top, bottom: same_a.bottom })
}
