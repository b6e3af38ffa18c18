// Follows what the records themselves show of one surname, from period to period.

import ./families { Year }
import ./periods { Length, Start }
import ./surnames { Sighting }

// The name's families in one period. `heirs` is the total for those that are complete.
pub data Presence { years: Text, families: Size, heirs: i128, has_set_aside: Bool }

pub type Ending = with_heirs | may_carry_on | no_heirs

// The lines of the families that may belong to the name, but aren't in any of its periods.
pub data LinesToCheck {
  undated: List<Size> = [],
  early: List<Size> = [],
  mentioned: List<Size> = [],
}

// The first and last periods are those with a family of the name, by their numbers in the parish.
pub data Lineage {
  first_period: Size,
  by_generation: List<Presence>,
  to_check: LinesToCheck,
  last_period: Size,
  last_years: Text,
  ending: Ending,
}

// These are the name's families, complete or set aside, in the first period that has any.
pub fn Lineage.founders(self) -> Size { @by_generation[0].families }

spec fn year_of(family: Sighting) -> Int? {
  match family {
    :complete(whole) => whole.year
    :set_aside(year, _) => year
    :undated(_) | :mentioned(_) => none
  }
}

// Says that the family's year is in the period with this number. The first period is number 0.
pub spec fn is_in(family: Sighting, period: Int, start: Year, length: Length) -> Bool {
  year = year_of(family) else return false
  period >= 0 and start + period * length <= year < start + (period + 1) * length
}

pub spec fn is_in_no_period(family: Sighting, start: Year) -> Bool {
  year = year_of(family) else return true
  year < start
}

// Says that the family is before a start that the user didn't choose.
spec fn is_early(family: Sighting, start: Start) -> Bool {
  not start.is_given and year_of(family) is some(year) and year < start.year
}

pub spec fn Presence.is_right(
  self,
  period: Int,
  sightings: [Sighting],
  start: Year,
  length: Length,
) -> Bool {
  within = sightings.filter(family => is_in(family, period, start, length))
  @families == within.size
    and @heirs == within.sum(family => if family is :complete(whole) { whole.heirs } else { 0 })
    and @has_set_aside == within.any(family => family is :set_aside(_, _))
}

// Says that each list has a line for each family of its kind, and no more.
pub spec fn LinesToCheck.are_right(self, sightings: [Sighting], start: Start) -> Bool {
  @undated.size == sightings.count(family => family is :undated(_))
    and @mentioned.size == sightings.count(family => family is :mentioned(_))
    and @early.size == sightings.count(family => is_early(family, start))
    and (every family in sightings {
      if family is :undated(line) { @undated.has(line) }
    })
    and (every family in sightings {
      if family is :mentioned(line) { @mentioned.has(line) }
    })
    and every family in sightings {
      if is_early(family, start) { family is :set_aside(_, line) and @early.has(line) }
    }
}

// Unless the user chose it, the start is no later than any complete family.
pub spec fn is_start_of(start: Start, sightings: [Sighting]) -> Bool {
  every family in sightings { not (family is :complete(_) and is_early(family, start)) }
}

// No period has a family of the name.
pub data InNoPeriod { to_check: LinesToCheck }

pub fn follow(sightings: [Sighting], start: Start, length: Length, generations: Size) -> Lineage {
  proved require is_start_of(start, sightings)

  claim fails == every family in sightings { is_in_no_period(family, start.year) }

  // The families that are in no period are listed, even if that's all of them.
  claim if succeeds { result.to_check.are_right(sightings, start) }
  claim if fails InNoPeriod(refusal) { refusal.to_check.are_right(sightings, start) }

  // The name's first and last periods each have a family of it.
  claim if succeeds {
    (any family in sightings { is_in(family, result.first_period, start.year, length) })
      and any family in sightings { is_in(family, result.last_period, start.year, length) }
  }

  // Each family is undated or only mentioned, or is before the start, or is in one period between
  // those.
  claim if succeeds {
    every family in sightings {
      if not is_in_no_period(family, start.year) {
        own = ((year_of(family) else 0) - start.year) / length
        result.first_period <= own <= result.last_period
          and every period: Int { is_in(family, period, start.year, length) == (period == own) }
      }
    }
  }

  claim if succeeds {
    result.by_generation.size == generations and every at, presence in result.by_generation {
      presence.is_right(result.first_period + at, sightings, start.year, length)
    }
  }

  claim if succeeds {
    (result.ending is :with_heirs) == any family in sightings {
      family is :complete(whole)
        and whole.heirs > 0
        and is_in(family, result.last_period, start.year, length)
    }
  }

  // The name is said to end with no heirs just when no family leaves room for doubt.
  claim if succeeds {
    (result.ending is :no_heirs) == every family in sightings {
      family is not :undated(_)
        and if is_in(family, result.last_period, start.year, length) {
          family is :complete(whole) and whole.heirs == 0
        } else {
          result.last_period > 0 or not is_early(family, start)
        }
    }
  }

  to_check = lines_to_check(sightings, start)
  numbers = sightings.filter_map(family => period_of(family, start.year, length))
  (some(first_period), some(last_period)) = (numbers.min(), numbers.max())
    else fail InNoPeriod { to_check }
  last = presence_from(last_period, 1, sightings, start.year, length)[0]
  prove last.is_right(last_period, sightings, start.year, length)
  prove last.has_set_aside == any family in sightings {
    family is :set_aside(_, _) and is_in(family, last_period, start.year, length)
  }

  // An early family's sons could be of the first period, and an undated one's of any.
  may_have_others =
    not to_check.undated.is_empty() or (last_period == 0 and not to_check.early.is_empty())
  Lineage {
    first_period,
    by_generation: presence_from(first_period, generations, sightings, start.year, length),
    last_period,
    last_years: last.years,
    ending: ending_of(last, may_have_others),
    to_check,
  }
}

fn lines_to_check(sightings: [Sighting], start: Start) -> LinesToCheck {
  proved require is_start_of(start, sightings)
  claim result.are_right(sightings, start)

  LinesToCheck {
    undated: sightings.filter_map(family => if family is :undated(line) { line } else { none }),
    early: sightings.filter_map(family => early_line(family, start)),
    mentioned: sightings.filter_map(family => if family is :mentioned(line) { line } else { none }),
  }
}

// With `--start`, the user has chosen to leave out the families before it, so none is listed.
fn early_line(family: Sighting, start: Start) -> Size? {
  :set_aside(year, line) = family else return none
  if year < start.year and not start.is_given { line } else { none }
}

fn period_of(family: Sighting, start: Year, length: Length) -> Size? {
  year = match family {
    :complete(whole) => whole.year
    :set_aside(known, _) => known
    :undated(_) | :mentioned(_) => return none
  }

  if year < start { none } else { (year - start) / length }
}

// Covers `count` periods, from the one with the number `first`.
fn presence_from(
  first: Size,
  count: Size,
  sightings: [Sighting],
  start: Year,
  length: Length,
) -> List<Presence> {
  claim result.size == count
  claim every at, presence in result { presence.is_right(first + at, sightings, start, length) }

  var found = List.filled_by(count, at => {
    first_year = start + (first + at) * length
    years = periods.years_from(first_year, first_year + length - 1)
    Presence { years, families: 0, heirs: 0, has_set_aside: false }
  })

  for done, family in sightings {
    invariant found.size == count
    invariant every at, presence in found {
      presence.is_right(first + at, sightings[..done], start, length)
    }

    if period_of(family, start, length) is some(period) and first <= period < first + count {
      edit presence = found[period - first]
      presence.families += 1
      if family is :complete(whole) {
        presence.heirs += whole.heirs
      } else {
        presence.has_set_aside = true
      }
    }
  }

  found
}

fn ending_of(last: Presence, may_have_others: Bool) -> Ending {
  if last.heirs > 0 { return :with_heirs }
  if last.has_set_aside or may_have_others { :may_carry_on } else { :no_heirs }
}
