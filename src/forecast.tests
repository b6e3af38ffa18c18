import ./helpers { tally_of }

const usual = Question { few: 3, survival: 950_000, max_digits: 100 }

fn died_out(tallies: [Tally]) -> List<Text> {
  forecast(tallies, usual).map(outlook => outlook.died_out.text())
}

test "the chance rises with each generation" {
  expect died_out(List.filled(3, tally_of([0, 1, 1, 2]))) == ["25.0000%", "39.0625%", "48.3459%"]
}

test "the chance of having died out doesn't fall when large families follow small ones" {
  expect died_out([tally_of([0, 1, 1]), tally_of([9]), tally_of([0, 0]), tally_of([9])])
    == ["33.3333%", "33.3333%", "100%", "100%"]
}

test "it's still worked out when the fraction is far too long" {
  // In the long run this tends to the root of 2q = 1 + q^3, which is 0.61803398…
  outlooks = forecast(List.filled(40, tally_of([0, 3])), usual)
  expect outlooks[39].died_out.text() == "61.8034%"
  expect outlooks[39].fraction is none
}

test "a short fraction is given after one that's too long" {
  tallies = List.filled(10, tally_of([0, 1, 1, 2])) + [tally_of([0, 0])]
  fractions = forecast(tallies, usual).map(outlook => outlook.fraction.map(chance => chance.text()))
  expect fractions.map(text => text is not none)
    == List.filled(7, true) + List.filled(3, false) + [true]
  expect fractions[10] == "1"
}

test "a chance that's only a hair above nothing isn't 0%" {
  expect died_out([tally_of([1 << 56]), tally_of([0, 1])]) == ["0%", "<0.0001%"]
}

test "only a few is 100% just when it's sure, even if the first bounds can't tell" {
  // Four generations of one or two heirs leave at most 16 bearers, with a chance of 3^-15.
  tallies = List.filled(4, tally_of([1, 1, 2]))
  expect settle(tallies, Question { ..usual, few: 16 }).only_a_few.text() == "100%"
  expect settle(tallies, Question { ..usual, few: 15 }).only_a_few.text() == ">99.9999%"
}

test "a half is rounded up even when the steps to it aren't decimals" {
  // The line survives with a chance of 3/128 times 1/3, and so dies out with one of 99.21875%.
  mostly_childless = tally_of(List.filled(3, Size(1)) + List.filled(125, Size(0)))
  expect died_out([mostly_childless, tally_of([0, 0, 1])])[1] == "99.2188%"
}

fn founders_needed(tallies: [Tally], survival: Target) -> Text {
  outlook = settle(tallies, Question { ..usual, survival })
  if outlook.founders is :count(n) { "{n}" } else { "hopeless" }
}

test "a tie with the target is enough, even when the steps to it aren't decimals" {
  // A line survives with a chance of 3/4 times 2/3.
  tallies = [tally_of([0, 1, 1, 1]), tally_of([0, 1, 1])]
  expect founders_needed(tallies, 750_000) == "2"
  expect founders_needed(tallies, 750_001) == "3"
}

test "missing the target by a hair isn't enough" {
  expect founders_needed([tally_of([0, 1 << 56])], 500_000) == "1"
  expect founders_needed([tally_of([0, 1 << 56]), tally_of([0, 1])], 500_000) == "2"
}

test "a count that needs a finer scale is exact" {
  // A line survives with a chance of 10^-30, so the count is about 10^30 times ln 2.
  tallies = List.filled(30, tally_of([1, 0, 0, 0, 0, 0, 0, 0, 0, 0]))
  expect founders_needed(tallies, 500_000) == "693147180559945309417232121458"
}

fn jointly(tallies: [Tally], lines: Size) -> List<Text> {
  joint_forecast(tallies, 3, lines)
    .map(outlook => "{outlook.died_out.text()} {outlook.only_a_few.text()}")
}

test "several lines have to end for the name to, and their bearers add up" {
  expect jointly([tally_of([0, 1, 1, 2]), tally_of([0, 2])], 2)
    == ["6.2500% 87.5000%", "31.6406% 42.1875%"]
}

test "several lines keep a sure outcome sure, and a half goes up" {
  expect jointly([tally_of([1]), tally_of([0])], 3) == ["0% 100%", "100% 0%"]
  expect jointly([tally_of([1]), tally_of([0])], 10_000) == ["0% 0%", "100% 0%"]

  // All seven end in 1 way out of 128, and from one to three go on in 7 + 21 + 35.
  expect jointly([tally_of([0, 1])], 7) == ["0.7813% 49.2188%"]
}

test "ten thousand lines that each nearly always end" {
  // After four generations each survives with a chance of 1/10,000, so all end with one near 1/e.
  outlooks = jointly(List.filled(40, tally_of([1, 0, 0, 0, 0, 0, 0, 0, 0, 0])), 10_000)
  expect outlooks[0] == "<0.0001% <0.0001%"
  expect outlooks[3] == "36.7861% 61.3157%"
  expect outlooks[39] == ">99.9999% <0.0001%"
}
