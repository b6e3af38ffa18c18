// One founder's line: its percentages, its founder counts and its fractions.

import server/scenarios { CommandResult }
import ../main { parish, run_on, run_on_file }

test "the user chooses how many generations, and how long a fraction" with scenarios {
  expect run_on_file(parish, "-g 1").stdout.ends_with("died out\nGeneration 1: 1/4\n")
  expect run_on_file(parish, "--digits 3").stdout.ends_with("""
    Generation 3: 77/128
    Working out the rest takes more than 3 digits below the line. Raise --digits to see them.

    """)
}

test "a fraction keeps its generation when an earlier one is left out" with scenarios {
  // The second generation's is 13/27, and the third period is all childless.
  rows = "family,year,sons\nA,1700,0\nB,1700,1\nC,1700,2\nD,1730,0\nE,1730,2\nF,1730,3\nG,1760,0\n"
  expect run_on(rows, "-g 4 --digits 1").stdout.ends_with("""
    Exact chance of having died out
    Generation 1: 1/3
    Generation 3: 1
    Generation 4: 1
    Working out the rest takes more than 1 digit below the line. Raise --digits to see them.

    """)
  expect run_on(rows, "-g 4 --digits 2").stdout
    .ends_with("Generation 1: 1/3\nGeneration 2: 13/27\nGeneration 3: 1\nGeneration 4: 1\n")
}

test "a short fraction that's left out for a long step isn't called long itself" with scenarios {
  // The second generation's is 1/4, which is 1/6 + 5/6 of 1/10.
  rows =
    "family,year,sons\nA,1700,0\n" + "B,1700,1\n".repeat(5) + "C,1730,0\n" + "D,1730,1\n".repeat(9)
  expect run_on(rows, "-g 2 --digits 2").stdout.ends_with("Generation 2: 1/4\n")
  expect run_on(rows, "-g 2 --digits 1").stdout.ends_with("""
    Generation 1: 1/6
    Working out the rest takes more than 1 digit below the line. Raise --digits to see them.

    """)
}

test "the user chooses the chance of survival" with scenarios {
  expect run_on_file(parish, "-g 1 --survival 93.75").stdout.contains(
    "93.75% survival\n         1  1700-1729  25.0000%     75.0000%                             2\n"
  )
  expect run_on("family,year,sons\nAsh,1700,0\n").stdout
    .contains("100%           0%        no number is enough\n")
}

test "the user chooses how many bearers are a few" with scenarios {
  expect run_on_file(parish, "-g 1 --few 1").stdout.contains("""
    Generation  Period     Died out  1 bearer  Founders for 95% survival
             1  1700-1729  25.0000%  25.0000%                          3
    """)
}

test "a gap in the records stops the forecast" with scenarios {
  outcome = run_on_file(parish, "--period-years 10")
  expect outcome.exit_code == 1
  expect outcome.stdout.ends_with("1740-1749      none\n1750-1759         1  0  0  1\n")
  expect outcome.stderr.starts_with("surname-odds: no complete family is in 1740-1749.")
}

test "founders who meet the chance of survival exactly are enough, in periods of any length"
    with scenarios {
  rows = """
    family,year,sons
    Jo Ash,1700,0
    Al Elm,1705,1
    Ed Oak,1710,1
    Tom Yew,1724,2
    Sam Elm,1725,0
    Ned Yew,1749,3
    """
  expected = """
    The name passes to: sons
    6 families: 6 counted, 0 set aside

    Families by number of heirs
    Period     Families  0  1  2  3
    1700-1724         4  1  2  1  0
    1725-1749         2  1  0  0  1

    One founder's line, if families are independent
    Generation  Period     Died out  1-3 bearers  Founders for 93.75% survival
             1  1700-1724  25.0000%     75.0000%                             2
             2  1725-1749  56.2500%     37.5000%                             5

    Exact chance of having died out
    Generation 1: 1/4
    Generation 2: 9/16

    """
  expect run_on_file(rows, "--period-years 25 --survival 93.75 -g 2")
    == CommandResult { stdout: expected }
}

test "a fraction with just as many digits as --digits allows is printed" with scenarios {
  rows = """
    family,year,sons
    Jo Ash,1700,0
    Al Elm,1705,1
    Ed Oak,1710,1
    Tom Yew,1724,2
    """
  expected = """
    The name passes to: sons
    4 families: 4 counted, 0 set aside

    Families by number of heirs
    Period     Families  0  1  2
    1700-1729         4  1  2  1

    One founder's line, if families are independent
    Generation  Period      Died out  1-3 bearers  Founders for 95% survival
             1  1700-1729   25.0000%     75.0000%                          3
             2  1700-1729*  39.0625%     59.3750%                          4
             3  1700-1729*  48.3459%     47.1436%                          5
    * No complete family is this late, so the last period is used again.

    Exact chance of having died out
    Generation 1: 1/4
    Generation 2: 25/64
    Working out the rest takes more than 2 digits below the line. Raise --digits to see them.

    """
  expect run_on_file(rows, "--digits 2 -g 3") == CommandResult { stdout: expected }
}

test "a period of one year is shown as that year, and a childless one ends every line"
    with scenarios {
  rows = """
    family,year,sons
    Jo Ash,1700,0
    Al Elm,1700,2
    Ed Elm,1701,0
    """
  expected = """
    The name passes to: sons
    3 families: 3 counted, 0 set aside

    Families by number of heirs
    Period  Families  0  2
    1700           2  1  1
    1701           1  1  0

    One founder's line, if families are independent
    Generation  Period  Died out  1-3 bearers  Founders for 95% survival
             1  1700    50.0000%     50.0000%                          5
             2  1701        100%           0%        no number is enough

    Exact chance of having died out
    Generation 1: 1/2
    Generation 2: 1

    """
  expect run_on_file(rows, "--period-years 1 -g 2") == CommandResult { stdout: expected }
}

test "a chance that only rounds to 0% or 100% isn't shown as sure" with scenarios {
  rows = """
    family,year,sons
    Jo Ash,1700,12
    Al Ash,1730,0
    Ed Ash,1731,1
    Tom Ash,1732,1
    Sam Ash,1733,2
    """
  expected = """
    The name passes to: sons
    5 families: 5 counted, 0 set aside

    Families by number of heirs
    Period     Families  0  1  2  12
    1700-1729         1  0  0  0   1
    1730-1759         4  1  2  1   0

    One founder's line, if families are independent
    Generation  Period     Died out  1-23 bearers  Founders for 95% survival
             1  1700-1729        0%          100%                          1
             2  1730-1759  <0.0001%     >99.9999%                          1

    Exact chance of having died out
    Generation 1: 0
    Generation 2: 1/16777216

    """
  expect run_on_file(rows, "-g 2 --few 23") == CommandResult { stdout: expected }
}
