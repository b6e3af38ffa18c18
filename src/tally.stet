// How often each family size occurs, where a family's size is its number of heirs.

pub data Frequency { heirs: Size, families: Size }

// Has a row for each size that occurs, smallest first.
pub type Tally { pub readonly rows: List<Frequency>, pub readonly families: Size }
  claim @families >= 1 and @families == @rows.sum(row => row.families)

// Says that this is the tally of just these families, given by their numbers of heirs.
pub spec fn Tally.counts(self, sizes: [Size]) -> Bool {
  @families == sizes.size
    and (every row in @rows { row.families == sizes.count_of(row.heirs) })
    and every heirs in sizes { @rows.any(row => row.heirs == heirs) }
}

// Takes each family's number of heirs. Returns none if there are no families.
pub fn Tally.of(sizes: [Size]) -> Tally? {
  claim (result is none) == sizes.is_empty()
  claim if result is some(tally) { tally.counts(sizes) }

  if sizes.is_empty() { return none }
  var rows = List<Frequency>()
  for done, heirs in sizes {
    invariant every row in rows { row.families == sizes[..done].count_of(row.heirs) }
    invariant every seen in sizes[..done] { rows.any(row => row.heirs == seen) }
    invariant every i in 0..rows.size {
      every j in 0..i { rows[i].heirs != rows[j].heirs }
    }

    if rows.find_where(row => row.heirs == heirs) is some(at) {
      rows[at].families += 1
    } else {
      rows.push(Frequency { heirs, families: 1 })
    }
  }

  rows.sort_by(row => row.heirs)
  Tally { rows, families: sizes.size }
}
