// Why joining two spreads a pair of chances at a time gives the model's odds.

part of bearers

// The chance that two lines have n bearers in all, of whom the first has fewer than `limit`.
spec fn pairs_chance(a: Odds, b: Odds, n: Int, limit: Int) -> Ratio {
  Ratio { top: a.pairs(b, n, limit), bottom: a.total * b.total }
}

proof fn one_more_pair(a: Spread, b: Spread, so_far: Ratio, n: Int, own: Int) {
  require a.most == b.most, 0 <= n <= a.most, 0 <= own <= a.most
  require so_far.equals(pairs_chance(a.exact, b.exact, n, own))

  spec wanted = pairs_chance(a.exact, b.exact, n, own + 1)
  spec pair = chance_at(a.chances, own).times(chance_at(b.chances, n - own))
  claim if 0 <= n - own < b.chances.size {
    so_far.plus(pair).equals(wanted)
  } else {
    so_far.equals(wanted)
  }

  ratio.tops_add(
    so_far,
    pair,
    pairs_chance(a.exact, b.exact, n, own),
    a.exact.chance(own).times(b.exact.chance(n - own)),
  )
}

// A spread may stop before the model's odds do, but the rest of those add nothing.
proof fn all_pairs_are_added(a: Spread, b: Odds, n: Int) {
  require 0 <= n <= a.most
  claim a.exact.joined(b).chance(n) == pairs_chance(a.exact, b, n, a.chances.size)

  odds.joined_ways(a.exact, b, n)
}
