// Why joining two spreads a pair of chances at a time gives the model's odds.

part of bearers

// The chance that two lines have n bearers in all, of whom the first has fewer than `limit`.
spec fn pairs_chance(a: Odds, b: Odds, n: Int, limit: Int) -> Ratio {
  Ratio { top: a.pairs(b, n, limit), bottom: a.total * b.total }
}

proof fn one_more_pair(a: Spread, b: Spread, so_far: Ratio, n: Int, own: Int) {
  require a.most == b.most, 0 <= n <= a.most, 0 <= own <= a.most
  require so_far.equals(pairs_chance(a.exact, b.exact, n, own))

  spec wanted = pairs_chance(a.exact, b.exact, n, own + 1)
  spec pair = chance_at(a.chances, own).times(chance_at(b.chances, n - own))
  claim if 0 <= n - own < b.chances.size {
    so_far.plus(pair).equals(wanted)
  } else {
    so_far.equals(wanted)
  }

  prove chance_at(b.chances, n - own).equals(b.exact.chance(n - own))
  ratio.times_keeps_value(
    chance_at(a.chances, own),
    chance_at(b.chances, n - own),
    a.exact.chance(own),
    b.exact.chance(n - own),
  )
  ratio.tops_add(
    so_far,
    pair,
    pairs_chance(a.exact, b.exact, n, own),
    a.exact.chance(own).times(b.exact.chance(n - own)),
  )
}

// A spread may stop before the model's odds do, but the rest of those add nothing.
proof fn all_pairs_are_added(a: Spread, b: Odds, n: Int) {
  require 0 <= n <= a.most
  claim a.exact.joined(b).chance(n) == pairs_chance(a.exact, b, n, a.chances.size)

  limit = max(a.exact.ways.size, a.chances.size)
  odds.joined_ways(a.exact, b, n)
  odds.no_pairs_past_end(a.exact, b, n, limit)
  no_pairs_past_spread(a, b, n, limit)
}

proof fn no_pairs_past_spread(a: Spread, b: Odds, n: Int, limit: Int) {
  require n <= a.most, limit >= a.chances.size
  decreases limit
  claim a.exact.pairs(b, n, limit) == a.exact.pairs(b, n, a.chances.size)

  if limit > a.chances.size {
    no_pairs_past_spread(a, b, n, limit - 1)
    prove chance_at(a.chances, limit - 1) == whole(0)
  }
}
