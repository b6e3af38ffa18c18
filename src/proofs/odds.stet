// Why joining and mixing odds loses no outcome.

part of odds

pub proof fn joined_ways(a: Odds, b: Odds, n: Int) {
  claim a.joined(b).ways_for(n) == a.pairs(b, n, a.ways.size)

  no_pairs_outside(a, b, n, a.ways.size)
}

proof fn no_pairs_outside(a: Odds, b: Odds, n: Int, limit: Int) {
  claim if n < 0 or n >= limit + b.ways.size - 1 { a.pairs(b, n, limit) == 0 }
}

pub proof fn mixed_chance(a: Odds, share: Ratio, b: Odds, n: Int) {
  claim a.or_else(share, b).chance(n) == a.chance(n).plus(share.times(b.chance(n)))
}

pub proof fn repeated_has_none(a: Odds, lines: Int) {
  claim a.repeated(lines).chance(0) == a.chance(0).power(lines)

  if lines > 0 {
    rest = a.repeated(lines - 1)
    repeated_has_none(a, lines - 1)
    joined_ways(a, rest, 0)
    pairs_with_none(a, rest, a.ways.size)
  }
}

proof fn pairs_with_none(a: Odds, b: Odds, limit: Int) {
  require limit >= 1
  claim a.pairs(b, 0, limit) == a.ways_for(0) * b.ways_for(0)
}

pub proof fn no_ways_past_end(a: Odds, n: Int) {
  claim a.ways_below(n) <= a.ways_below(a.ways.size)
  claim if n >= a.ways.size { a.ways_below(n) == a.ways_below(a.ways.size) }
}

pub proof fn mixed_ways_below(a: Odds, share: Ratio, b: Odds, n: Int) {
  claim a.or_else(share, b).ways_below(n)
    == a.ways_below(n) * share.bottom * b.total + share.top * b.ways_below(n) * a.total

  if n > 0 {
    mixed_ways_below(a, share, b, n - 1)
    mixed_chance(a, share, b, n - 1)
  }
}

pub proof fn repeated_is_whole(a: Odds, lines: Int) {
  require a.is_whole()
  claim a.repeated(lines).is_whole()

  if lines > 0 {
    rest = a.repeated(lines - 1)
    size = a.ways.size + rest.ways.size - 1
    repeated_is_whole(a, lines - 1)
    joined_ways_below(a, rest, size)
    all_pairs(a, rest, size, a.ways.size)
  }
}

spec fn pairs_below(a: Odds, b: Odds, n: Int, limit: Int) -> Int {
  if n <= 0 { 0 } else { pairs_below(a, b, n - 1, limit) + a.pairs(b, n - 1, limit) }
}

proof fn joined_ways_below(a: Odds, b: Odds, n: Int) {
  claim a.joined(b).ways_below(n) == pairs_below(a, b, n, a.ways.size)

  if n > 0 {
    joined_ways_below(a, b, n - 1)
    joined_ways(a, b, n - 1)
  }
}

proof fn all_pairs(a: Odds, b: Odds, n: Int, limit: Int) {
  require limit >= 0, n >= limit + b.ways.size - 1
  claim pairs_below(a, b, n, limit) == a.ways_below(limit) * b.ways_below(b.ways.size)

  if limit > 0 {
    all_pairs(a, b, n, limit - 1)
    pairs_below_grow(a, b, n, limit - 1)
    no_ways_past_end(b, n - limit + 1)
  }
}

proof fn pairs_below_grow(a: Odds, b: Odds, n: Int, own: Int) {
  require own >= 0
  claim pairs_below(a, b, n, own + 1)
    == pairs_below(a, b, n, own) + a.ways_for(own) * b.ways_below(n - own)

  if n > 0 { pairs_below_grow(a, b, n - 1, own) }
}

pub proof fn none_or_up_to(a: Odds, most: Int) {
  require most >= 0
  claim a.ways_for(0) + a.chance_of_up_to(most).top == a.ways_below(most + 1)

  if most > 0 { none_or_up_to(a, most - 1) }
}
