// Defines the chance that a line dies out, for the claims in other modules. None of this is run.
//
// This is a Galton-Watson process whose family sizes change with each generation. One founder has
// a family drawn from the first tally, each heir has one drawn from the second, and so on.

import ./ratio { Ratio, whole }
import ./tally { Frequency, Tally }

// The chance that one founder has no heirs left, after a generation for each tally.
pub spec fn extinction(tallies: [Tally]) -> Ratio {
  first = tallies.first() else return whole(0)
  all_lines_end(first.rows, first.families, extinction(tallies[1..]))
}

// The chance that a family has one of the sizes in `rows`, and that all its heirs' lines end. They
// are independent, and each ends with the chance `line_ends`.
pub spec fn all_lines_end(rows: [Frequency], families: Int, line_ends: Ratio) -> Ratio {
  require families >= 1

  row = rows.last() else return whole(0)
  share = Ratio { top: row.families, bottom: families }
  all_lines_end(rows[..rows.size - 1], families, line_ends)
    .plus(share.times(line_ends.power(row.heirs)))
}

// Another generation never lowers the chance of having died out, whatever its families are like.
pub proof fn extinction_never_falls(tallies: [Tally], next: Tally) {
  claim extinction(tallies).at_most(extinction(tallies + [next]))

  if tallies.first() is some(first) {
    extinction_never_falls(tallies[1..], next)
    ending_keeps_order(
      first.rows,
      first.families,
      extinction(tallies[1..]),
      extinction(tallies[1..] + [next]),
    )
  }
}

proof fn ending_keeps_order(rows: [Frequency], families: Int, low: Ratio, high: Ratio) {
  require families >= 1, low.at_most(high)
  claim all_lines_end(rows, families, low).at_most(all_lines_end(rows, families, high))

  if rows.last() is some(row) {
    earlier = rows[..rows.size - 1]
    share = Ratio { top: row.families, bottom: families }
    ending_keeps_order(earlier, families, low, high)
    ratio.power_keeps_order(low, high, row.heirs)
    ratio.plus_keeps_order(
      all_lines_end(earlier, families, low),
      share.times(low.power(row.heirs)),
      all_lines_end(earlier, families, high),
      share.times(high.power(row.heirs)),
    )
  }
}
