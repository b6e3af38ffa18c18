// Groups families into periods, each of which stands for one generation.

import ./records { Family, Year }
import ./tally { Tally }

pub type Length = Int where 1 <= it <= 10_000

// A period has no tally if it has no complete family.
pub data Period { first_year: Int, last_year: Int, tally: Tally? }

// Returns consecutive periods, from `start` until the last family. Earlier families aren't in any.
pub fn group(families: [Family], start: Year, length: Length) -> List<Period> {
  latest = families.map(family => family.year).max() else return []
  var periods = List<Period>()
  for first_year in Int(start)..=latest by length {
    last_year = first_year + length - 1
    within_period = families.filter(family => first_year <= family.year <= last_year)
    periods.push(Period {
      first_year,
      last_year,
      tally: Tally.of(within_period.map(family => family.heirs)),
    })
  }

  periods
}

pub fn Period.years(self) -> Text {
  if @first_year == @last_year { "{@first_year}" } else { "{@first_year}-{@last_year}" }
}

// A generation's families are like those of the period in `years`.
pub data Generation { years: Text, tally: Tally, is_past_records: Bool }

pub data EmptyPeriod { years: Text }

// Gives each generation its own period, and the last period to those past the end of the records.
// Fails at a period with no complete family, since nothing is known about that generation.
pub fn generations(all_periods: [Period], count: Size) -> List<Generation> {
  require not all_periods.is_empty()

  List.filled_by(count, at => {
    period = all_periods[min(at, all_periods.size - 1)]
    tally = period.tally else fail EmptyPeriod { years: period.years() }
    Generation { years: period.years(), tally, is_past_records: at >= all_periods.size }
  })
}
