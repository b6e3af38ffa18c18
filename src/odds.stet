// The exact chance of every number of bearers at once, for claims.

part proofs/odds

import ./ratio { Ratio }

// Out of `total` equally likely outcomes, `ways[n]` have n bearers.
pub spec data Odds { ways: List<Int>, total: Int }
  where ways.size >= 1 and total >= 1 and every count in ways { count >= 0 }

pub spec fn no_bearers() -> Odds { Odds { ways: [1], total: 1 } }

pub spec fn one_bearer() -> Odds { Odds { ways: [0, 1], total: 1 } }

// The odds in a case that never arises.
pub spec fn impossible() -> Odds { Odds { ways: [0], total: 1 } }

pub spec fn Odds.ways_for(self, n: Int) -> Int {
  claim result >= 0

  @ways.get(n) else 0
}

// The ways to have fewer than n bearers.
pub spec fn Odds.ways_below(self, n: Int) -> Int {
  claim result >= 0

  if n <= 0 { 0 } else { @ways_below(n - 1) + @ways_for(n - 1) }
}

// The chance of exactly n bearers.
pub spec fn Odds.chance(self, n: Int) -> Ratio { Ratio { top: @ways_for(n), bottom: @total } }

// The chance of from 1 to `most` bearers.
pub spec fn Odds.chance_of_up_to(self, most: Int) -> Ratio {
  Ratio { top: range_list(1, most + 1).sum(n => @ways_for(n)), bottom: @total }
}

// Adds a case that arises with the chance `share`, and then has the odds `other`.
pub spec fn Odds.or_else(self, share: Ratio, other: Odds) -> Odds {
  Odds {
    ways: range_list(0, max(@ways.size, other.ways.size))
      .map(n => @chance(n).plus(share.times(other.chance(n))).top),
    total: @total * share.bottom * other.total,
  }
}

// The total of two independent lines.
pub spec fn Odds.joined(self, other: Odds) -> Odds {
  Odds {
    ways: range_list(0, @ways.size + other.ways.size - 1).map(n => @pairs(other, n, @ways.size)),
    total: @total * other.total,
  }
}

// The ways for two lines to have n bearers in all, of whom the first has fewer than `limit`.
pub spec fn Odds.pairs(self, other: Odds, n: Int, limit: Int) -> Int {
  claim result >= 0

  if limit <= 0 { return 0 }
  own = limit - 1
  @pairs(other, n, own) + @ways_for(own) * other.ways_for(n - own)
}

// The total of this many independent lines.
pub spec fn Odds.repeated(self, lines: Int) -> Odds {
  if lines <= 0 { no_bearers() } else { @joined(@repeated(lines - 1)) }
}

// Says that every outcome has some number of bearers, so that the chances add up to 1.
pub spec fn Odds.is_whole(self) -> Bool { @ways_below(@ways.size) == @total }
