// What --end leaves out, and what it doesn't.

import server/scenarios { CommandResult }
import ../main { parish, run_line, run_on, run_on_file }

test "--end leaves later families out of the tallies, and keeps its own year" with scenarios {
  rows = """
    family,year,sons
    John Ash,1700,2
    Tom Oak,1712,0
    Will Ash,1731,1
    Ned Elm,1750,2
    Sam Ash,1762,0
    Hugh Elm,1789,2
    Dan Elm,1790,0
    """
  expected = """
    The name passes to: sons
    7 families: 6 counted, 0 set aside, 1 left out as later than 1789

    Families by number of heirs
    Period     Families  0  1  2
    1700-1729         2  1  0  1
    1730-1759         2  0  1  1
    1760-1789         2  1  0  1

    One founder's line, if families are independent
    Generation  Period      Died out  1-3 bearers  Founders for 95% survival
             1  1700-1729   50.0000%     50.0000%                          5
             2  1730-1759   50.0000%     37.5000%                          5
             3  1760-1789   57.0313%     18.7500%                          6
             4  1760-1789*  62.8937%     14.2822%                          7
    * No family this late is in the tallies, so the last period is used again.

    Exact chance of having died out
    Generation 1: 1/2
    Generation 2: 1/2
    Generation 3: 73/128
    Generation 4: 20609/32768

    """
  expect run_on(rows, "--end 1789 -g 4") == CommandResult { stdout: expected }
}

test "the summary gives the families that are too early, and then those too late" with scenarios {
  rows = """
    family,year,sons
    Old Yew,1690,3
    John Ash,1700,2
    Tom Oak,1712,0
    Al Fir,1720,?
    Will Ash,1731,1
    Sam Ash,1762,0
    Hugh Elm,1789,2
    Dan Elm,1790,0
    Kit Elm,1801,1
    """
  expected = """
    The name passes to: sons
    9 families: 5 counted, 1 set aside, 1 left out as earlier than 1700, 2 left out as later than 1789

    Set aside as incomplete
    Line  Family  Why
       5  Al Fir  sons is "?", not a count

    Families by number of heirs
    Period     Families  0  1  2
    1700-1729         2  1  0  1
    1730-1759         1  0  1  0
    1760-1789         2  1  0  1

    One founder's line, if families are independent
    Generation  Period     Died out  1-3 bearers  Founders for 95% survival
             1  1700-1729  50.0000%     50.0000%                          5
             2  1730-1759  50.0000%     50.0000%                          5
             3  1760-1789  62.5000%     25.0000%                          7

    Exact chance of having died out
    Generation 1: 1/2
    Generation 2: 1/2
    Generation 3: 5/8

    """
  expect run_on(rows, "--start 1700 --end 1789 -g 3") == CommandResult { stdout: expected }
}

test "the last --end counts, may fall inside a period, and holds for a name's chances"
    with scenarios {
  rows = """
    family,year,sons
    John Ash,1700,2
    Tom Oak,1712,0
    Will Ash,1731,1
    Ned Elm,1745,0
    Hugh Elm,1746,3
    """
  expected = """
    The name passes to: sons
    5 families: 4 counted, 0 set aside, 1 left out as later than 1745

    Families by number of heirs
    Period     Families  0  1  2
    1700-1729         2  1  0  1
    1730-1759         2  1  1  0

    One founder's line, if families are independent
    Generation  Period      Died out  1-3 bearers  Founders for 95% survival
             1  1700-1729   50.0000%     50.0000%                          5
             2  1730-1759   62.5000%     37.5000%                          7
             3  1730-1759*  78.1250%     21.8750%                         13
    * No family this late is in the tallies, so the last period is used again.

    Exact chance of having died out
    Generation 1: 1/2
    Generation 2: 5/8
    Generation 3: 25/32

    The name Ash, from 1 founding family
    Generation  Period      Families  Heirs  Died out  1-3 bearers
             1  1700-1729          1      2  50.0000%     50.0000%
             2  1730-1759          1      1  62.5000%     37.5000%
             3  1760-1789*         -      -  78.1250%     21.8750%
    * No family this late is in the tallies, so the last period is used again.
    Last recorded in 1730-1759, with heirs.

    """
  expect run_on(rows, "--end 1800 --end 1745 -g 3 --surname Ash")
    == CommandResult { stdout: expected }
}

test "the tallies stop at the last period with a counted family, even before --end" with scenarios {
  rows = """
    family,year,sons
    John Ash,1700,2
    Tom Oak,1712,0
    Kit Elm,1795,1
    """
  expected = """
    The name passes to: sons
    3 families: 2 counted, 0 set aside, 1 left out as later than 1770

    Families by number of heirs
    Period     Families  0  2
    1700-1729         2  1  1

    One founder's line, if families are independent
    Generation  Period      Died out  1-3 bearers  Founders for 95% survival
             1  1700-1729   50.0000%     50.0000%                          5
             2  1700-1729*  62.5000%     25.0000%                          7
    * No family this late is in the tallies, so the last period is used again.

    Exact chance of having died out
    Generation 1: 1/2
    Generation 2: 5/8

    """
  expect run_on(rows, "--end 1770 -g 2") == CommandResult { stdout: expected }
}

test "an --end that leaves nobody out changes only the footnote" with scenarios {
  rows = """
    family,year,sons
    John Ash,1700,2
    Tom Oak,1712,0
    Will Ash,1731,1
    Ned Elm,1745,0
    Hugh Elm,1746,3
    """
  expected = """
    The name passes to: sons
    5 families: 5 counted, 0 set aside

    Families by number of heirs
    Period     Families  0  1  2  3
    1700-1729         2  1  0  1  0
    1730-1759         3  1  1  0  1

    One founder's line, if families are independent
    Generation  Period      Died out  1-3 bearers  Founders for 95% survival
             1  1700-1729   50.0000%     50.0000%                          5
             2  1730-1759   55.5556%     27.7778%                          6
             3  1730-1759*  60.4329%     17.4364%                          6
    * No family this late is in the tallies, so the last period is used again.

    Exact chance of having died out
    Generation 1: 1/2
    Generation 2: 5/9
    Generation 3: 3965/6561

    """
  expect run_on(rows, "--end 1746 -g 3") == CommandResult { stdout: expected }
}

test "an --end that leaves no family to count is refused" with scenarios {
  rows = """
    family,year,sons
    John Ash,1700,2
    Tom Oak,1712,0
    Kit Elm,1795,1
    """
  expected = """
    The name passes to: sons
    3 families: 0 counted, 0 set aside, 3 left out as later than 1699

    """
  expect run_on(rows, "--end 1699") == CommandResult {
    exit_code: 1,
    stdout: expected,
    stderr: "surname-odds: there are no families to count\n",
  }
}

test "an --end before --start is a wrong option" with scenarios {
  rows = "family,year,sons\nJohn Ash,1700,2\nTom Oak,1712,0\nKit Elm,1795,1\n"
  arguments = each("--start 1701 --end 1700", "--end 1800 --end 1700 --start 1701")
  expect run_on(rows, arguments) == CommandResult {
    exit_code: 2,
    stderr: "surname-odds: --end is before --start (see --help)\n",
  }
}

test "--end may be any year, even that of --start" with scenarios {
  rows = "family,year,sons\nAsh,0,1\nElm,9999,1\n"
  (arguments, counts) = each(
    ("--end 0", "1 counted, 0 set aside, 1 left out as later than 0"),
    ("--end 9999", "2 counted, 0 set aside"),
    ("--end 0 --start 9999 --end 9999", "1 counted, 0 set aside, 1 left out as earlier than 9999"),
  )
  outcome = run_on(rows, "-g 1 {arguments}")
  expect outcome.exit_code == 0 and outcome.stdout.lines()[1] == "2 families: {counts}"
}

test "--help shows --end" with scenarios {
  expect run_line("--help").stdout.contains("\n  --end YEAR  ")
}

test "an incomplete family is set aside and listed, even after --end" with scenarios {
  expect run_on_file(parish, "--end 1720").stdout.contains("""
    7 families: 3 counted, 1 set aside, 3 left out as later than 1720

    Set aside as incomplete
    Line  Family  Why
       6  Elm     sons is blank
    """)
}

test "a name's families after --end are in its record, but not in the tallies" with scenarios {
  rows = "family,year,sons\nAsh,1700,0\nOak,1705,2\nAsh,1765,3\nElm,1770,1\n"
  expect run_on(rows, "--end 1710 -g 3 --surname Ash").stdout.ends_with("""
    The name Ash, from 1 founding family
    Generation  Period      Families  Heirs  Died out  1-3 bearers
             1  1700-1729          1      0  50.0000%     50.0000%
             2  1730-1759*         -      -  62.5000%     25.0000%
             3  1760-1789*         1      3  69.5313%     15.6250%
    * No family this late is in the tallies, so the last period is used again.
    Last recorded in 1760-1789, with heirs.

    """)
  expect run_on(rows, "--end 1710 -g 1 --surname Elm").stdout.ends_with("""
    The name Elm, from 1 founding family
    Generation  Period      Families  Heirs  Died out  1-3 bearers
             1  1760-1789*         1      1  50.0000%     50.0000%
    * No family this late is in the tallies, so the last period is used again.
    Last recorded in 1760-1789, with heirs.

    """)
}

test "a name's last line goes by its family after --end, which the summary leaves out"
    with scenarios {
  rows = """
    family,year,sons
    Jo Ash,1700,0
    Al Oak,1705,2
    Ed Ash,1765,3
    """
  expected = """
    The name passes to: sons
    3 families: 2 counted, 0 set aside, 1 left out as later than 1729

    Families by number of heirs
    Period     Families  0  2
    1700-1729         2  1  1

    One founder's line, if families are independent
    Generation  Period      Died out  1-3 bearers  Founders for 95% survival
             1  1700-1729   50.0000%     50.0000%                          5
             2  1700-1729*  62.5000%     25.0000%                          7
             3  1700-1729*  69.5313%     15.6250%                          9
    * No family this late is in the tallies, so the last period is used again.

    Exact chance of having died out
    Generation 1: 1/2
    Generation 2: 5/8
    Generation 3: 89/128

    The name Ash, from 1 founding family
    Generation  Period      Families  Heirs  Died out  1-3 bearers
             1  1700-1729          1      0  50.0000%     50.0000%
             2  1730-1759*         -      -  62.5000%     25.0000%
             3  1760-1789*         1      3  69.5313%     15.6250%
    * No family this late is in the tallies, so the last period is used again.
    Last recorded in 1760-1789, with heirs.

    """
  expect run_on_file(rows, "--end 1729 --surname Ash -g 3") == CommandResult { stdout: expected }
}
