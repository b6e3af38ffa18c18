// Groups families into periods, each of which stands for one generation.

import ./families { Family, Year }
import ./tally { Tally }

pub type Length = Int where 1 <= it <= 10_000

// When the first period begins, and whether the user chose that.
pub data Start { year: Year, is_given: Bool }

// With no complete family, there are no periods from any year.
pub fn Start.of(given: Year?, families: [Family]) -> Start {
  if given is some(year) { return Start { year, is_given: true } }
  Start { year: families.map(family => family.year).min() else 0, is_given: false }
}

// A period has no tally if it has no complete family.
pub data Period { first_year: Int, last_year: Int, tally: Tally? }

// The number of heirs in each family that belongs to a period. The first period is number 0.
pub spec fn sizes_in(period: Int, families: [Family], start: Year, length: Length) -> List<Size> {
  families
    .filter(family => family.year >= start and (family.year - start) / length == period)
    .map(family => family.heirs)
}

// Says that this has the years of the period with this number, and counts just its families.
pub spec fn Period.is_right(
  self,
  number: Int,
  families: [Family],
  start: Year,
  length: Length,
) -> Bool {
  sizes = sizes_in(number, families, start, length)
  @first_year == start + number * length
    and @last_year == start + (number + 1) * length - 1
    and if @tally is some(tally) { tally.counts(sizes) } else { sizes.is_empty() }
}

// The families that aren't later than `end`, or all of them if there's none.
pub spec fn no_later(families: [Family], end: Year?) -> List<Family> {
  families.filter(family => if end is some(last_year) { family.year <= last_year } else { true })
}

// Leaves out the families that are later than `end`.
pub fn up_to(families: [Family], end: Year?) -> List<Family> {
  claim result == no_later(families, end)

  families.filter(family => not is_too_late(family, end))
}

pub fn is_too_late(family: Family, end: Year?) -> Bool { end is some(year) and family.year > year }

// Returns consecutive periods, from `start` until the last family. Earlier families aren't in any.
pub fn group(families: [Family], start: Year, length: Length) -> List<Period> {
  claim every at, period in result { period.is_right(at, families, start, length) }

  // They go on until the last family, and no further.
  claim every family in families { family.year < start + result.size * length }
  claim if result.last() is some(last) { last.tally is not none }

  // No family is lost, or counted twice.
  claim result.sum(period => period.tally?.families else 0)
    == families.count(family => family.year >= start)

  latest = families.map(family => family.year).max() else return []
  var periods = List<Period>()
  for first_year in Int(start)..=latest by length {
    invariant first_year == start + periods.size * length
    invariant every at, period in periods { period.is_right(at, families, start, length) }
    invariant periods.sum(period => period.tally?.families else 0)
      == families.count(family => start <= family.year < first_year)

    last_year = first_year + length - 1
    within_period = families.filter(family => first_year <= family.year <= last_year)
    periods.push(Period {
      first_year,
      last_year,
      tally: Tally.of(within_period.map(family => family.heirs)),
    })
  }

  periods
}

pub fn Period.years(self) -> Text { years_from(@first_year, @last_year) }

pub fn years_from(first_year: Int, last_year: Int) -> Text {
  if first_year == last_year { "{first_year}" } else { "{first_year}-{last_year}" }
}

// Says that these are the right periods, up to the last family's, and that there's at least one.
spec fn are_periods_of(
  all_periods: [Period],
  families: [Family],
  start: Year,
  length: Length,
) -> Bool {
  (every at, period in all_periods { period.is_right(at, families, start, length) })
    and (every family in families { family.year < start + all_periods.size * length })
    and all_periods.last() is some(last)
    and last.tally is not none
}

// A parish's periods, which every forecast draws on, whichever of them it begins in.
pub type Timeline {
  pub readonly start: Start,
  pub readonly length: Length,
  pub readonly periods: List<Period>,
  pub readonly families: ProofOnly<List<Family>>,
}
  claim @families.size <= Size.max_items()
  claim are_periods_of(@periods, @families, @start.year, @length)

// Returns none if there's no family to count.
pub fn Timeline.of(families: [Family], start: Start, length: Length) -> Timeline? {
  claim if result is some(timeline) {
    timeline.families == families and timeline.start == start and timeline.length == length
  }

  periods = group(families, start.year, length)
  if periods.is_empty() { return none }
  Timeline { start, length, periods, families: proof_only(families) }
}

// A generation's families are like those of the period in `years`.
pub data Generation { years: Text, tally: Tally, is_past_records: Bool }

pub fn tallies_of(all_generations: [Generation]) -> List<Tally> {
  all_generations.map(generation => generation.tally)
}

// Says that each generation's tally counts the families of its own period, or those of the last
// family's period once the records have ended. `first` is the number of the first one's period.
pub spec fn are_tallies_of(
  tallies: [Tally],
  families: [Family],
  start: Year,
  length: Length,
  first: Int,
) -> Bool {
  latest = families.map(family => family.year).max() else return false
  latest >= start and every at, tally in tallies {
    tally.counts(sizes_in(min(first + at, (latest - start) / length), families, start, length))
  }
}

pub data EmptyPeriod { years: Text }

// Gives each generation its own period, from the one with the number `first`, and the last period
// to those past the end of the records. Fails at a period with no complete family, since nothing is
// known about that generation.
pub fn generations(all_periods: [Period], count: Size, first: Size = 0) -> List<Generation> {
  require not all_periods.is_empty()
  claim fails == all_periods[min(first, all_periods.size - 1)..].first_items(count)
    .any(period => period.tally is none)
  claim if succeeds { result.size == count }
  claim if succeeds {
    every at, generation in result {
      period = if first + at < all_periods.size {
        all_periods[first + at]
      } else {
        all_periods[all_periods.size - 1]
      }

      period.tally == generation.tally
        and generation.years == period.years()
        and generation.is_past_records == (first + at >= all_periods.size)
    }
  }

  List.filled_by(count, at => {
    period = all_periods[min(first + at, all_periods.size - 1)]
    tally = period.tally else fail EmptyPeriod { years: period.years() }
    Generation { years: period.years(), tally, is_past_records: first + at >= all_periods.size }
  })
}
