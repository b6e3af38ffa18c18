// A slow and plain way to the answers, which shares nothing with the code that it checks. It
// follows the number of bearers forward in time, giving each bearer every possible family in turn.

import big { Nat }
import ./tally { Tally }

// Each inner list is a generation, and holds the number of heirs in each of its families.
pub type Parish = List<Families> where 1 <= it.size <= 3
pub type Families = List<Heirs> where 1 <= it.size <= 5
pub type Heirs = Int where 0 <= it <= 3

pub fn tally_of(sizes: List<Size>) -> Tally { Tally.of(sizes) else panic("there are families") }

pub fn tallies_of(parish: Parish) -> List<Tally> {
  parish.map(families => tally_of(families.map(heirs => Size(heirs))))
}

// Out of `total` equally likely histories, `ways[n]` end with n bearers.
pub data Histories { ways: List<Nat>, total: Nat }

pub fn histories(parish: Parish, founders: Size = 1) -> Histories {
  var ways = List.filled(founders, Nat.zero())
  ways.push(Nat.from_u64(1))
  for families in parish { ways = next_generation(ways, families) }

  var total = Nat.zero()
  for count in ways { total = total.add(count) }
  Histories { ways, total }
}

fn next_generation(ways: [Nat], families: Families) -> List<Nat> {
  most_bearers = ways.size - 1
  var next = List.filled(3 * most_bearers + 1, Nat.zero())
  var draws: List<Nat> = [Nat.from_u64(1)]
  for bearers, count in ways {
    // Fewer bearers make fewer draws, so unused ones are added to keep the histories equally
    // likely.
    unused = Nat.from_u64(u64(families.size)).pow(most_bearers - bearers)
    for heirs, drawn in draws { next[heirs] = next[heirs].add(count.mul(drawn).mul(unused)) }
    draws = with_one_more(draws, families)
  }

  next
}

fn with_one_more(draws: [Nat], families: Families) -> List<Nat> {
  var next = List.filled(draws.size + 3, Nat.zero())
  for so_far, count in draws {
    for heirs in families { next[so_far + heirs] = next[so_far + heirs].add(count) }
  }

  next
}
