// Defines the chances that a line dies out or has only a few bearers, for the claims in other
// modules. None of this is run.
//
// This is a Galton-Watson process whose family sizes change with each generation. One founder has
// a family drawn from the first tally, each heir has one drawn from the second, and so on.

import ./odds { Odds }
import ./ratio { Ratio, whole }
import ./tally { Frequency, Tally }

// The chance that one founder has no heirs left, after a generation for each tally.
pub spec fn extinction(tallies: [Tally]) -> Ratio {
  first = tallies.first() else return whole(0)
  all_lines_end(first.rows, first.families, extinction(tallies[1..]))
}

// The chance that a family has one of the sizes in `rows`, and that all its heirs' lines end. They
// are independent, and each ends with the chance `line_ends`.
pub spec fn all_lines_end(rows: [Frequency], families: Int, line_ends: Ratio) -> Ratio {
  require families >= 1

  row = rows.last() else return whole(0)
  share = Ratio { top: row.families, bottom: families }
  all_lines_end(rows[..rows.size - 1], families, line_ends)
    .plus(share.times(line_ends.power(row.heirs)))
}

// The chance that none of the founders has any heirs left. Their lines are independent.
pub spec fn joint_extinction(tallies: [Tally], founders: Int) -> Ratio {
  extinction(tallies).power(founders)
}

// The chance that the founders have from 1 to `few` bearers between them, after a generation for
// each tally.
pub spec fn only_a_few(tallies: [Tally], few: Int, founders: Int) -> Ratio {
  bearers(tallies).repeated(founders).chance_of_up_to(few)
}

// The odds of each number of bearers. Before any generation, the founder is the only one.
pub spec fn bearers(tallies: [Tally]) -> Odds {
  first = tallies.first() else return odds.one_bearer()
  for_parent(first.rows, first.families, bearers(tallies[1..]))
}

// The odds that a family has one of the sizes in `rows`, and that its heirs' lines have each number
// of bearers in all. They are independent, and each has the odds `each_heir`.
pub spec fn for_parent(rows: [Frequency], families: Int, each_heir: Odds) -> Odds {
  require families >= 1

  row = rows.last() else return odds.impossible()
  share = Ratio { top: row.families, bottom: families }
  for_parent(rows[..rows.size - 1], families, each_heir)
    .or_else(share, each_heir.repeated(row.heirs))
}

// The two definitions agree: to die out is to have no bearers, and all the chances add up to 1.
pub proof fn bearers_agree_with_extinction(tallies: [Tally]) {
  claim bearers(tallies).chance(0) == extinction(tallies)
  claim bearers(tallies).is_whole()

  if tallies.first() is some(first) {
    bearers_agree_with_extinction(tallies[1..])
    parent_has_none(first.rows, first.families, bearers(tallies[1..]))
    parent_has_shares(first.rows, first.families, bearers(tallies[1..]))
  }
}

// Dying out and having only a few bearers are never more than certain between them.
pub proof fn chances_never_exceed_one(tallies: [Tally], few: Int, founders: Int) {
  require few >= 0
  claim joint_extinction(tallies, founders)
    .plus(only_a_few(tallies, few, founders))
    .at_most(whole(1))

  all = bearers(tallies).repeated(founders)
  bearers_agree_with_extinction(tallies)
  odds.repeated_has_none(bearers(tallies), founders)
  odds.repeated_is_whole(bearers(tallies), founders)
  odds.none_or_up_to(all, few)
  odds.no_ways_past_end(all, few + 1)
}

proof fn parent_has_none(rows: [Frequency], families: Int, each_heir: Odds) {
  require families >= 1
  claim for_parent(rows, families, each_heir).chance(0)
    == all_lines_end(rows, families, each_heir.chance(0))

  if rows.last() is some(row) {
    earlier = rows[..rows.size - 1]
    share = Ratio { top: row.families, bottom: families }
    parent_has_none(earlier, families, each_heir)
    odds.repeated_has_none(each_heir, row.heirs)
    odds.mixed_chance(
      for_parent(earlier, families, each_heir),
      share,
      each_heir.repeated(row.heirs),
      0,
    )
  }
}

proof fn parent_has_shares(rows: [Frequency], families: Int, each_heir: Odds) {
  require families >= 1, each_heir.is_whole()

  spec parent = for_parent(rows, families, each_heir)
  claim parent.ways_below(parent.ways.size) * families
    == rows.sum(row => row.families) * parent.total

  if rows.last() is some(row) {
    earlier = for_parent(rows[..rows.size - 1], families, each_heir)
    heirs = each_heir.repeated(row.heirs)
    share = Ratio { top: row.families, bottom: families }
    parent_has_shares(rows[..rows.size - 1], families, each_heir)
    odds.repeated_is_whole(each_heir, row.heirs)
    odds.mixed_ways_below(earlier, share, heirs, parent.ways.size)
    odds.no_ways_past_end(earlier, parent.ways.size)
    odds.no_ways_past_end(heirs, parent.ways.size)
  }
}

// Another generation never lowers the chance of having died out, whatever its families are like.
pub proof fn extinction_never_falls(tallies: [Tally], next: Tally) {
  claim extinction(tallies).at_most(extinction(tallies + [next]))

  if tallies.first() is some(first) {
    extinction_never_falls(tallies[1..], next)
    ending_keeps_order(
      first.rows,
      first.families,
      extinction(tallies[1..]),
      extinction(tallies[1..] + [next]),
    )
  }
}

proof fn ending_keeps_order(rows: [Frequency], families: Int, low: Ratio, high: Ratio) {
  require families >= 1, low.at_most(high)
  claim all_lines_end(rows, families, low).at_most(all_lines_end(rows, families, high))

  if rows.last() is some(row) {
    earlier = rows[..rows.size - 1]
    share = Ratio { top: row.families, bottom: families }
    ending_keeps_order(earlier, families, low, high)
    ratio.power_keeps_order(low, high, row.heirs)
    ratio.plus_keeps_order(
      all_lines_end(earlier, families, low),
      share.times(low.power(row.heirs)),
      all_lines_end(earlier, families, high),
      share.times(high.power(row.heirs)),
    )
  }
}
