fn complete(year: Year, heirs: Size) -> Sighting { :complete(families.Family { year, heirs }) }

const given = Start { year: 1700, is_given: true }

fn followed(sightings: [Sighting], generations: Size = 1, start: Start = given) -> Lineage {
  follow(sightings, start, 30, generations)
}

test "the name starts in its first period, whatever order the families come in" {
  sightings: List<Sighting> = [
    complete(1790, 4),
    :undated(3),
    complete(1759, 2),
    complete(1699, 9),
    :set_aside(1730, 2),
    :set_aside(1699, 2),
    complete(1740, 1),
    :mentioned(7),
    :undated(9),
  ]
  expect followed(sightings, 3) == Lineage {
    first_period: 1,
    by_generation: [
      Presence { years: "1730-1759", families: 3, heirs: 3, has_set_aside: true },
      Presence { years: "1760-1789", families: 0, heirs: 0, has_set_aside: false },
      Presence { years: "1790-1819", families: 1, heirs: 4, has_set_aside: false },
    ],
    to_check: LinesToCheck { undated: [3, 9], mentioned: [7] },
    last_period: 3,
    last_years: "1790-1819",
    ending: :with_heirs,
  }
}

test "there's nothing to follow if every family is undated, too early or only mentioned" {
  expect followed([]) fails InNoPeriod {
    to_check: LinesToCheck { undated: [], early: [], mentioned: [] },
  }

  sightings: List<Sighting> = [complete(1699, 1), :set_aside(1671, 2), :undated(4), :mentioned(5)]
  expect followed(sightings) fails InNoPeriod {
    to_check: LinesToCheck { undated: [4], early: [], mentioned: [5] },
  }
}

test "the last period may be far beyond the generations" {
  expect followed([complete(1700, 1), :set_aside(9999, 2)]).last_years == "9980-10009"
}

test "heirs in the last period come before any doubt" {
  expect followed([complete(1700, 1), :set_aside(1700, 2), :undated(4)]).ending == :with_heirs
}

test "a family that's set aside in the last period, or undated, may carry the name on" {
  doubt = each(Sighting.set_aside(1759, 2), Sighting.undated(4))
  expect followed([complete(1700, 2), complete(1730, 0), doubt]).ending == :may_carry_on
}

test "a family that's set aside before the last period doesn't carry the name on" {
  expect followed([:set_aside(1699, 2), :set_aside(1729, 2), complete(1730, 0)]).ending == :no_heirs
}

test "a family before a start that wasn't given may carry on a name that ends in the first period" {
  (year, ending) = each((1729, Ending.may_carry_on), (1730, Ending.no_heirs))
  name = followed([:set_aside(1699, 2), complete(year, 0), :set_aside(0, 4)], start: Start {
    ..given,
    is_given: false,
  })

  expect name.to_check.early == [2, 4] and name.founders() == 1 and name.ending == ending
}

test "the largest families add up" {
  expect followed(List.filled(1024, complete(1700, 1 << 56))).by_generation[0].heirs
    == i128(1) << 66
}
