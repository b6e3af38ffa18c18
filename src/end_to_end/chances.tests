// One founder's line: its percentages, its founder counts and its fractions.

import server/scenarios
import ../main { parish, run_on, run_on_file }

test "the user chooses how many generations, and how long a fraction" with scenarios {
  expect run_on_file(parish, "-g 1").stdout.ends_with("died out\nGeneration 1: 1/4\n")
  expect run_on_file(parish, "--digits 3").stdout.ends_with("""
    Generation 3: 77/128
    Working out the rest takes more than 3 digits below the line. Raise --digits to see them.

    """)
}

test "a fraction keeps its generation when an earlier one is left out" with scenarios {
  // The second generation's is 13/27, and the third period is all childless.
  rows = "family,year,sons\nA,1700,0\nB,1700,1\nC,1700,2\nD,1730,0\nE,1730,2\nF,1730,3\nG,1760,0\n"
  expect run_on(rows, "-g 4 --digits 1").stdout.ends_with("""
    Exact chance of having died out
    Generation 1: 1/3
    Generation 3: 1
    Generation 4: 1
    Working out the rest takes more than 1 digit below the line. Raise --digits to see them.

    """)
  expect run_on(rows, "-g 4 --digits 2").stdout
    .ends_with("Generation 1: 1/3\nGeneration 2: 13/27\nGeneration 3: 1\nGeneration 4: 1\n")
}

test "a short fraction that's left out for a long step isn't called long itself" with scenarios {
  // The second generation's is 1/4, which is 1/6 + 5/6 of 1/10.
  rows =
    "family,year,sons\nA,1700,0\n" + "B,1700,1\n".repeat(5) + "C,1730,0\n" + "D,1730,1\n".repeat(9)
  expect run_on(rows, "-g 2 --digits 2").stdout.ends_with("Generation 2: 1/4\n")
  expect run_on(rows, "-g 2 --digits 1").stdout.ends_with("""
    Generation 1: 1/6
    Working out the rest takes more than 1 digit below the line. Raise --digits to see them.

    """)
}

test "the user chooses the chance of survival" with scenarios {
  expect run_on_file(parish, "-g 1 --survival 93.75").stdout.contains(
    "93.75% survival\n         1  1700-1729  25.0000%     75.0000%                             2\n"
  )
  expect run_on("family,year,sons\nAsh,1700,0\n").stdout
    .contains("100%           0%        no number is enough\n")
}

test "the user chooses how many bearers are a few" with scenarios {
  expect run_on_file(parish, "-g 1 --few 1").stdout.contains("""
    Generation  Period     Died out  1 bearer  Founders for 95% survival
             1  1700-1729  25.0000%  25.0000%                          3
    """)
}

test "a gap in the records stops the forecast" with scenarios {
  outcome = run_on_file(parish, "--period-years 10")
  expect outcome.exit_code == 1
  expect outcome.stdout.ends_with("1740-1749      none\n1750-1759         1  0  0  1\n")
  expect outcome.stderr.starts_with("surname-odds: no complete family is in 1740-1749.")
}
