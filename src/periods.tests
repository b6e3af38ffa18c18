fn in_years(years: [Year]) -> List<Family> { years.map(year => Family { year, heirs: 1 }) }

fn sizes(periods: [Period]) -> List<(Text, Int)> {
  periods.map(period => (period.years(), Int(period.tally?.families else 0)))
}

test "a period includes its first and last years, whatever order the families come in" {
  expect sizes(group(in_years([1790, 1729, 1699, 1730, 1700]), 1700, 30))
    == [("1700-1729", 2), ("1730-1759", 1), ("1760-1789", 0), ("1790-1819", 1)]
}

test "there are no periods if every family is before the start" {
  expect group(in_years([1699]), 1700, 30).is_empty()
  expect group([], 1700, 30).is_empty()
}

test "each family is counted once, in its own period" (
  families: List<Family>,
  start: Year,
  length: Length,
) {
  periods = group(families, start, length)
  included = families.filter(family => family.year >= start)
  expect periods.sum(period => period.tally?.families else 0) == included.size
  for family in included {
    at = (family.year - start) / length
    alike =
      included.count(other => (other.year - start) / length == at and other.heirs == family.heirs)
    tally = periods[at].tally else panic("the family's period has no tally")
    expect tally.rows.any(row => row.heirs == family.heirs and row.families == alike)
  }
}

test "generations past the records repeat the last period" {
  all_periods = group(in_years([1700, 1730, 1731]), 1700, 30)
  expect generations(all_periods, 1).map(next => next.years) == ["1700-1729"]
  expect generations(all_periods, 3).map(next => (Int(next.tally.families), next.is_past_records))
    == [(1, false), (2, false), (2, true)]
}

test "an empty period is neither skipped nor taken as childless" {
  all_periods = group(in_years([1700, 1760]), 1700, 30)
  expect generations(all_periods, 1).size == 1
  expect generations(all_periods, 2) fails EmptyPeriod { years: "1730-1759" }
}

test "generations can begin in a later period, even past the records" {
  all_periods = group(in_years([1700, 1760, 1790, 1791]), 1700, 30)
  expect generations(all_periods, 3, first: 2)
      .map(next => (Int(next.tally.families), next.is_past_records))
    == [(1, false), (2, false), (2, true)]
  expect generations(all_periods, 1, first: 9)
      .map(next => (Int(next.tally.families), next.is_past_records))
    == [(2, true)]
  expect generations(all_periods, 1, first: 1) fails EmptyPeriod { years: "1730-1759" }
}
