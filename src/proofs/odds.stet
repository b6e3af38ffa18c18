// Why joining and mixing odds loses no outcome, and why lines can be joined in any grouping.

part of odds

pub proof fn joined_ways(a: Odds, b: Odds, n: Int) {
  claim a.joined(b).ways_for(n) == a.pairs(b, n, a.ways.size)
}

pub proof fn mixed_chance(a: Odds, share: Ratio, b: Odds, n: Int) {
  claim a.or_else(share, b).chance(n) == a.chance(n).plus(share.times(b.chance(n)))
}

pub proof fn repeated_has_none(a: Odds, lines: Int) {
  claim a.repeated(lines).chance(0) == a.chance(0).power(lines)

  if lines > 0 { repeated_has_none(a, lines - 1) }
}

pub proof fn no_ways_past_end(a: Odds, n: Int) {
  claim a.ways_below(n) <= a.ways_below(a.ways.size)
  claim if n >= a.ways.size { a.ways_below(n) == a.ways_below(a.ways.size) }
}

pub proof fn mixed_ways_below(a: Odds, share: Ratio, b: Odds, n: Int) {
  claim a.or_else(share, b).ways_below(n)
    == a.ways_below(n) * share.bottom * b.total + share.top * b.ways_below(n) * a.total

  if n > 0 {
    mixed_ways_below(a, share, b, n - 1)
    mixed_chance(a, share, b, n - 1)
  }
}

pub proof fn repeated_is_whole(a: Odds, lines: Int) {
  require a.is_whole()
  claim a.repeated(lines).is_whole()

  if lines > 0 {
    rest = a.repeated(lines - 1)
    size = a.ways.size + rest.ways.size - 1
    repeated_is_whole(a, lines - 1)
    joined_ways_below(a, rest, size)
    all_pairs(a, rest, size, a.ways.size)
  }
}

spec fn pairs_below(a: Odds, b: Odds, n: Int, limit: Int) -> Int {
  if n <= 0 { 0 } else { pairs_below(a, b, n - 1, limit) + a.pairs(b, n - 1, limit) }
}

proof fn joined_ways_below(a: Odds, b: Odds, n: Int) {
  claim a.joined(b).ways_below(n) == pairs_below(a, b, n, a.ways.size)

  if n > 0 { joined_ways_below(a, b, n - 1) }
}

proof fn all_pairs(a: Odds, b: Odds, n: Int, limit: Int) {
  require limit >= 0, n >= limit + b.ways.size - 1
  claim pairs_below(a, b, n, limit) == a.ways_below(limit) * b.ways_below(b.ways.size)

  if limit > 0 {
    all_pairs(a, b, n, limit - 1)
    pairs_below_grow(a, b, n, limit - 1)
    no_ways_past_end(b, n - limit + 1)
  }
}

proof fn pairs_below_grow(a: Odds, b: Odds, n: Int, own: Int) {
  require own >= 0
  claim pairs_below(a, b, n, own + 1)
    == pairs_below(a, b, n, own) + a.ways_for(own) * b.ways_below(n - own)

  if n > 0 { pairs_below_grow(a, b, n - 1, own) }
}

pub proof fn none_or_up_to(a: Odds, most: Int) {
  require most >= 0
  claim a.ways_for(0) + a.chance_of_up_to(most).top == a.ways_below(most + 1)

  if most > 0 { none_or_up_to(a, most - 1) }
}

// Lines can be joined in any grouping, which lets the code double them.
pub proof fn lines_add(a: Odds, some_lines: Int, more_lines: Int) {
  require some_lines >= 0, more_lines >= 0
  claim a.repeated(some_lines + more_lines) == a.repeated(some_lines).joined(a.repeated(more_lines))

  if some_lines > 0 {
    lines_add(a, some_lines - 1, more_lines)
    joining_regroups(a, a.repeated(some_lines - 1), a.repeated(more_lines))
  }
}

pub proof fn joining_no_bearers(a: Odds) {
  claim no_bearers().joined(a) == a and a.joined(no_bearers()) == a
}

proof fn joining_regroups(a: Odds, b: Odds, c: Odds) {
  claim a.joined(b).joined(c) == a.joined(b.joined(c))

  left = a.joined(b).joined(c)
  right = a.joined(b.joined(c))
  prove every n in 0..left.ways.size { left.ways[n] == right.ways[n] } by {
    triples_from_left(a, b, c, n, a.joined(b).ways.size)
    triples_from_right(a, b, c, n, a.ways.size, a.joined(b).ways.size)
  }
}

// The ways for three lines to have n bearers, with fewer than `limit` in the first, and fewer than
// `pair_limit` in the first two.
spec fn triples(a: Odds, b: Odds, c: Odds, n: Int, limit: Int, pair_limit: Int) -> Int {
  decreases pair_limit

  if pair_limit <= 0 { return 0 }
  pair = pair_limit - 1
  triples(a, b, c, n, limit, pair) + a.pairs(b, pair, limit) * c.ways_for(n - pair)
}

proof fn triples_from_left(a: Odds, b: Odds, c: Odds, n: Int, pair_limit: Int) {
  claim a.joined(b).pairs(c, n, pair_limit) == triples(a, b, c, n, a.ways.size, pair_limit)

  if pair_limit > 0 {
    triples_from_left(a, b, c, n, pair_limit - 1)
    joined_ways(a, b, pair_limit - 1)
  }
}

proof fn triples_from_right(a: Odds, b: Odds, c: Odds, n: Int, limit: Int, pair_limit: Int) {
  require limit >= 0, pair_limit >= limit + b.ways.size - 1
  claim a.pairs(b.joined(c), n, limit) == triples(a, b, c, n, limit, pair_limit)

  if limit > 0 {
    own = limit - 1
    triples_from_right(a, b, c, n, own, pair_limit)
    triples_grow(a, b, c, n, own, pair_limit)
    joined_ways(b, c, n - own)
  }
}

proof fn triples_grow(a: Odds, b: Odds, c: Odds, n: Int, own: Int, pair_limit: Int) {
  require own >= 0
  decreases pair_limit
  claim triples(a, b, c, n, own + 1, pair_limit)
    == triples(a, b, c, n, own, pair_limit)
      + a.ways_for(own) * b.pairs(c, n - own, pair_limit - own)

  if pair_limit > 0 { triples_grow(a, b, c, n, own, pair_limit - 1) }
}
