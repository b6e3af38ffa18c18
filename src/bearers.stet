// Works out the chance that the name survives, but with only a few bearers.

part proofs/bearers

import ./bounds { Bounds, Scale }
import ./model
import ./odds { Odds }
import ./ratio { Ratio, whole }
import ./tally { Tally }

// The chance of exactly 0, 1, 2 and so on bearers. It stops at `most`, since larger numbers can't
// affect the chances of smaller ones, or sooner if no larger number is possible.
type Spread { chances: List<Bounds>, most: Size, exact: ProofOnly<Odds> }
  claim 1 <= @chances.size <= @most + 1
  claim every n in 0..=@most { chance_at(@chances, n).equals(@exact.chance(n)) }

spec fn chance_at(chances: [Bounds], bearers: Int) -> Ratio {
  if 0 <= bearers < chances.size { chances[bearers].exact } else { whole(0) }
}

// Bounds the chance that the founders have from 1 to `few` bearers between them, after a generation
// for each tally.
pub fn only_a_few(tallies: [Tally], few: Size, scale: Scale, founders: Size = 1) -> Bounds {
  require few >= 1
  claim result.exact.equals(model.only_a_few(tallies, few, founders))

  // This works back from the last generation, in which each heir is one bearer.
  var spread = Spread {
    chances: [Bounds.of(0, 1, scale), Bounds.of(1, 1, scale)],
    most: few,
    exact: proof_only(odds.one_bearer()),
  }

  for at, tally in reverse tallies {
    invariant spread.most == few and spread.exact == model.bearers(tallies[at..])

    spread = for_parent(tally, spread, scale)
  }

  spread.repeated(founders, scale).any_bearers(scale)
}

fn Spread.any_bearers(self, scale: Scale) -> Bounds {
  claim result.exact.equals(@exact.chance_of_up_to(@most))

  var total = Bounds.of(0, 1, scale)
  for done, chance in @chances[1..] {
    invariant total.exact.equals(@exact.chance_of_up_to(done))

    proof ratio.tops_add(
      total.exact,
      chance.exact,
      @exact.chance_of_up_to(done),
      @exact.chance(done + 1),
    )
    total = total.plus(chance)
  }

  prove every n in @chances.size..=@most { @exact.ways_for(n) == 0 }

  total
}

// The bearers who descend from a parent, given those who descend from each heir.
fn for_parent(tally: Tally, each_heir: Spread, scale: Scale) -> Spread {
  claim result.most == each_heir.most
  claim result.exact == model.for_parent(tally.rows, tally.families, each_heir.exact)

  var parent = Spread {
    chances: [Bounds.of(0, 1, scale)],
    most: each_heir.most,
    exact: proof_only(odds.impossible()),
  }

  for at, row in tally.rows {
    invariant parent.exact == model.for_parent(tally.rows[..at], tally.families, each_heir.exact)

    share = Bounds.of(row.families, tally.families, scale)
    parent = parent.or_else(share, each_heir.repeated(row.heirs, scale))
  }

  parent
}

// Adds a case that arises with the chance `share`, and then has the spread `other`.
fn Spread.or_else(take self, share: Bounds, other: Spread) -> Spread {
  proved require @most == other.most
  claim result.most == other.most
    and result.exact == (old self).exact.or_else(share.exact, other.exact)

  spec before = @chances
  spec exact = @exact
  var chances = take @chances
  for bearers, chance in other.chances {
    invariant every n in 0..=other.most {
      chance_at(chances, n)
        == if n < bearers {
          chance_at(before, n).plus(share.exact.times(chance_at(other.chances, n)))
        } else {
          chance_at(before, n)
        }
    }

    add(edit chances, bearers, share.times(chance))
  }

  prove every n in 0..=other.most {
    chance_at(chances, n).equals(exact.or_else(share.exact, other.exact).chance(n))
  } by {
    odds.mixed_chance(exact, share.exact, other.exact, n)
    ratio.mixing_keeps_value(
      chance_at(before, n),
      exact.chance(n),
      share.exact,
      chance_at(other.chances, n),
      other.exact.chance(n),
    )
  }

  Spread { chances, most: other.most, exact: proof_only(exact.or_else(share.exact, other.exact)) }
}

// The total of this many independent lines.
fn Spread.repeated(self, lines: Size, scale: Scale) -> Spread {
  claim result.most == @most and result.exact == @exact.repeated(lines)

  if lines == 0 {
    return Spread {
      chances: [Bounds.of(1, 1, scale)],
      most: @most,
      exact: proof_only(odds.no_bearers()),
    }
  }

  proof odds.joining_no_bearers(@exact)
  if lines == 1 { return copy self }
  half = @repeated(lines / 2, scale)
  proof odds.lines_add(@exact, lines / 2, lines / 2)
  if lines % 2 == 0 { half.joined(half) } else { @joined(half.joined(half)) }
}

// The total of two independent lines.
fn Spread.joined(self, other: Spread) -> Spread {
  proved require @most == other.most
  claim result.most == @most and result.exact == @exact.joined(other.exact)

  var both = List<Bounds>()
  for bearers, chance in @chances {
    invariant every n in 0..=@most {
      chance_at(both, n).equals(pairs_chance(@exact, other.exact, n, bearers))
    }

    spec before = both
    for others, other_chance in other.chances.first_items(@most - bearers + 1) {
      invariant both.size == max(before.size, bearers + others)
      invariant every n in 0..=@most {
        chance_at(both, n)
          == if bearers <= n < bearers + others {
            chance_at(before, n).plus(chance.exact.times(chance_at(other.chances, n - bearers)))
          } else {
            chance_at(before, n)
          }
      }

      add(edit both, bearers + others, chance.times(other_chance))
    }

    prove every n in 0..=@most {
      chance_at(both, n).equals(pairs_chance(@exact, other.exact, n, bearers + 1))
    } by {
      one_more_pair(self, other, chance_at(before, n), n, bearers)
    }
  }

  prove every n in 0..=@most {
    chance_at(both, n).equals(@exact.joined(other.exact).chance(n))
  } by {
    all_pairs_are_added(self, other.exact, n)
  }

  Spread { chances: both, most: @most, exact: proof_only(@exact.joined(other.exact)) }
}

fn add(edit chances: List<Bounds>, bearers: Size, take chance: Bounds) {
  require bearers <= chances.size
  claim chances.size == max(old chances.size, bearers + 1)
  claim chance_at(chances, bearers) == chance_at(old chances, bearers).plus((old chance).exact)
  claim every n: Int {
    if n != bearers { chance_at(chances, n) == chance_at(old chances, n) }
  }

  if bearers == chances.size {
    chances.push(chance)
  } else {
    chances[bearers] = chances[bearers].plus(chance)
  }
}
