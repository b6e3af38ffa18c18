// Follows what the records themselves show of one surname, from period to period.

import ./families { Year }
import ./periods { Length }
import ./surnames { Sighting }

// The name's families in one period. `heirs` is the total for those that are complete.
pub data Presence { years: Text, families: Size, heirs: i128, has_set_aside: Bool }

pub type Ending = with_heirs | may_carry_on | no_heirs

// The first and last periods are those with a family of the name, by their numbers in the parish.
pub data Lineage {
  first_period: Size,
  by_generation: List<Presence>,
  undated_lines: List<Size>,
  early_lines: List<Size>,
  last_period: Size,
  last_years: Text,
  ending: Ending,
}

// These are the name's families, complete or set aside, in the first period that has any.
pub fn Lineage.founders(self) -> Size { @by_generation[0].families }

spec fn year_of(family: Sighting) -> Int? {
  match family {
    :complete(whole) => whole.year
    :set_aside(year, _) => year
    :undated(_) | :mentioned(_) => none
  }
}

// Says that the family's year is in the period with this number. The first period is number 0.
pub spec fn is_in(family: Sighting, period: Int, start: Year, length: Length) -> Bool {
  year = year_of(family) else return false
  period >= 0 and start + period * length <= year < start + (period + 1) * length
}

pub spec fn is_in_no_period(family: Sighting, start: Year) -> Bool {
  year = year_of(family) else return true
  year < start
}

pub spec fn is_before(family: Sighting, start: Year) -> Bool {
  year_of(family) is some(year) and year < start
}

pub spec fn Presence.is_right(
  self,
  period: Int,
  sightings: [Sighting],
  start: Year,
  length: Length,
) -> Bool {
  within = sightings.filter(family => is_in(family, period, start, length))
  @families == within.size
    and @heirs == within.sum(family => if family is :complete(whole) { whole.heirs } else { 0 })
    and @has_set_aside == within.any(family => family is :set_aside(_, _))
}

// Returns none if no period has a family of the name.
pub fn follow(
  sightings: [Sighting],
  start: Year,
  length: Length,
  generations: Size,
  is_start_given: Bool,
) -> Lineage? {
  // Unless the user chose it, the start is the year of the earliest complete family.
  proved require is_start_given
    or every family in sightings { not (family is :complete(_) and is_before(family, start)) }

  claim (result is none) == every family in sightings { is_in_no_period(family, start) }

  // The name's first and last periods each have a family of it.
  claim if result is some(name) {
    (any family in sightings { is_in(family, name.first_period, start, length) })
      and any family in sightings { is_in(family, name.last_period, start, length) }
  }

  // Each family is listed as undated, or is before the start, or is in one period between those.
  claim if result is some(name) {
    name.undated_lines.size == sightings.count(family => family is :undated(_))
      and every family in sightings {
        if family is :undated(line) {
          name.undated_lines.has(line)
        } else if not is_in_no_period(family, start) {
          own = ((year_of(family) else 0) - start) / length
          name.first_period <= own <= name.last_period
            and every period: Int { is_in(family, period, start, length) == (period == own) }
        }
      }
  }

  // Each one that's before the start is listed too, unless the user chose to leave it out.
  claim if result is some(name) {
    name.early_lines.size
        == sightings.count(family => not is_start_given and is_before(family, start))
      and every family in sightings {
        if not is_start_given and is_before(family, start) {
          family is :set_aside(_, line) and name.early_lines.has(line)
        }
      }
  }

  claim if result is some(name) {
    name.by_generation.size == generations and every at, presence in name.by_generation {
      presence.is_right(name.first_period + at, sightings, start, length)
    }
  }

  claim if result is some(name) {
    (name.ending is :with_heirs) == any family in sightings {
      family is :complete(whole)
        and whole.heirs > 0
        and is_in(family, name.last_period, start, length)
    }
  }

  // The name is said to end with no heirs just when no family leaves room for doubt.
  claim if result is some(name) {
    (name.ending is :no_heirs) == every family in sightings {
      family is not :undated(_)
        and if is_in(family, name.last_period, start, length) {
          family is :complete(whole) and whole.heirs == 0
        } else {
          is_start_given or name.last_period > 0 or not is_before(family, start)
        }
    }
  }

  numbers = sightings.filter_map(family => period_of(family, start, length))
  first_period = try numbers.min()
  last_period = try numbers.max()
  last = presence_in(last_period, sightings, start, length)
  undated_lines = undated_lines_of(sightings)
  early_lines = early_lines_of(sightings, start, is_start_given)

  // An early family's sons could be of the first period, and an undated one's of any.
  may_have_others =
    not undated_lines.is_empty() or (last_period == 0 and not early_lines.is_empty())
  Lineage {
    first_period,
    by_generation: List.filled_by(
      generations,
      at => presence_in(first_period + at, sightings, start, length),
    ),
    last_period,
    last_years: last.years,
    ending: ending_of(last, may_have_others),
    undated_lines,
    early_lines,
  }
}

pub fn undated_lines_of(sightings: [Sighting]) -> List<Size> {
  sightings.filter_map(family => if family is :undated(line) { line } else { none })
}

pub fn mentioned_lines_of(sightings: [Sighting]) -> List<Size> {
  sightings.filter_map(family => if family is :mentioned(line) { line } else { none })
}

// With `--start`, the user has chosen to leave out the families before it, so none is listed.
pub fn early_lines_of(sightings: [Sighting], start: Year, is_start_given: Bool) -> List<Size> {
  if is_start_given { return [] }
  sightings.filter_map(family => if family is :set_aside(year, line) and year < start {
    line
  } else {
    none
  })
}

fn period_of(family: Sighting, start: Year, length: Length) -> Size? {
  year = match family {
    :complete(whole) => whole.year
    :set_aside(known, _) => known
    :undated(_) | :mentioned(_) => return none
  }

  if year < start { none } else { (year - start) / length }
}

fn presence_in(period: Size, sightings: [Sighting], start: Year, length: Length) -> Presence {
  claim result.is_right(period, sightings, start, length)

  within = sightings.filter(family => period_of(family, start, length) == period)
  Presence {
    years: periods.years_from(start + period * length, start + (period + 1) * length - 1),
    families: within.size,
    heirs: within.sum(family => if family is :complete(whole) { i128(whole.heirs) } else { 0 }),
    has_set_aside: within.any(family => family is :set_aside(_, _)),
  }
}

fn ending_of(last: Presence, may_have_others: Bool) -> Ending {
  if last.heirs > 0 { return :with_heirs }
  if last.has_set_aside or may_have_others { :may_carry_on } else { :no_heirs }
}
