// Works out the chance that the name survives, but with only a few bearers.

import ./bounds { Bounds, Scale }
import ./tally { Tally }

// The chance of exactly 0, 1, 2 and so on bearers. It stops at `most`, since larger numbers can't
// affect the chances of smaller ones, or sooner if no larger number is possible.
data Spread { chances: List<Bounds>, most: Size }

// Bounds the chance that one founder has from 1 to `few` bearers, after a generation for each
// tally.
pub fn only_a_few(tallies: [Tally], few: Size, scale: Scale) -> Bounds {
  require few >= 1

  // This works back from the last generation, in which each heir is one bearer.
  var spread = Spread { chances: [Bounds.of(0, 1, scale), Bounds.of(1, 1, scale)], most: few }
  for tally in reverse tallies { spread = for_parent(tally, spread, scale) }

  var total = Bounds.of(0, 1, scale)
  for chance in spread.chances[1..] { total = total.plus(chance) }
  total
}

// The bearers who descend from a parent, given those who descend from each heir.
fn for_parent(tally: Tally, each_heir: Spread, scale: Scale) -> Spread {
  var parent = Spread { chances: [], most: each_heir.most }
  for row in tally.rows {
    share = Bounds.of(row.families, tally.families, scale)
    for bearers, chance in each_heir.repeated(row.heirs, scale).chances {
      parent.add(bearers, share.times(chance))
    }
  }

  parent
}

// The total of this many independent lines.
fn Spread.repeated(self, lines: Size, scale: Scale) -> Spread {
  if lines == 0 {
    return Spread { chances: [Bounds.of(1, 1, scale)], most: @most }
  }

  if lines == 1 { return copy self }
  half = @repeated(lines / 2, scale)
  if lines % 2 == 0 { half.joined(half) } else { @joined(half.joined(half)) }
}

// The total of two independent lines.
fn Spread.joined(self, other: Spread) -> Spread {
  var both = Spread { chances: [], most: @most }
  for bearers, chance in @chances {
    for others, other_chance in other.chances.first_items(@most - bearers + 1) {
      both.add(bearers + others, chance.times(other_chance))
    }
  }

  both
}

fn Spread.add(edit self, bearers: Size, take chance: Bounds) {
  require bearers <= @chances.size

  if bearers == @chances.size {
    @chances.push(chance)
  } else {
    @chances[bearers] = @chances[bearers].plus(chance)
  }
}
