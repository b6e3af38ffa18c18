// The name's section: its spellings, its founders, its record and its chances.

import server/scenarios { CommandResult }
import ../main { parish, run_on, run_on_file }

test "the name's section comes last, with its record and its chances" with scenarios {
  rows = """
    family,year,sons
    John Ash,1700,1
    Tom Nash,1705,2
    Will ASHE,1710,0
    Ash Birch,1720,1
    Peter Ash,1731,0
    Sam Nash,1740,2
    """
  expected = """
    The name passes to: sons
    6 families: 6 counted, 0 set aside

    Families by number of heirs
    Period     Families  0  1  2
    1700-1729         4  1  2  1
    1730-1759         2  1  0  1

    One founder's line, if families are independent
    Generation  Period      Died out  1-3 bearers  Founders for 95% survival
             1  1700-1729   25.0000%     75.0000%                          3
             2  1730-1759   56.2500%     37.5000%                          6
             3  1730-1759*  66.0156%     20.3125%                          8
    * No complete family is this late, so the last period is used again.

    Exact chance of having died out
    Generation 1: 1/4
    Generation 2: 9/16
    Generation 3: 169/256

    The name Ash / Ashe, from 2 founding families
    Generation  Period      Families  Heirs  Died out  1-3 bearers
             1  1700-1729          2      1   6.2500%     87.5000%
             2  1730-1759          1      0  31.6406%     42.1875%
             3  1760-1789*         -      -  43.5806%     26.8188%
    * No complete family is this late, so the last period is used again.
    Mentioned, but not taken as the name, at lines: 5
    Last recorded in 1730-1759, with no heirs.

    """
  expect run_on(rows, "--surname Ash,Ashe -g 3") == CommandResult { stdout: expected }
}

test "the founders are in the name's first period, even those that are set aside" with scenarios {
  rows = """
    family,year,sons,complete
    Dunn,1700,2,yes
    Elm,1730,0,yes
    Hal Cole,1735,1,yes
    Ned Cole,1740,3,no
    Dunn,1745,2,yes
    Jo Cole,1760,0,yes
    Al Cole,1765,?,yes
    Dunn,1770,1,yes
    """
  expected = """
    The name passes to: sons
    8 families: 6 counted, 2 set aside

    Set aside as incomplete
    Line  Family    Why
       5  Ned Cole  complete is "no", not yes
       8  Al Cole   sons is "?", not a count

    Families by number of heirs
    Period     Families  0  1  2
    1700-1729         1  0  0  1
    1730-1759         3  1  1  1
    1760-1789         2  1  1  0

    One founder's line, if families are independent
    Generation  Period     Died out  1-3 bearers  Founders for 95% survival
             1  1700-1729        0%         100%                          1
             2  1730-1759  11.1111%     77.7778%                          2

    Exact chance of having died out
    Generation 1: 0
    Generation 2: 1/9

    The name Cole, from 2 founding families
    Generation  Period     Families  Heirs  Died out  1-3 bearers
             1  1730-1759         2     1+  11.1111%     77.7778%
             2  1760-1789         2     0+  34.0278%     65.2778%
    Last recorded in 1760-1789, but incomplete records may carry it on.

    """
  expect run_on(rows, "--surname Cole -g 2") == CommandResult { stdout: expected }
}

test "each --surname adds spellings, and a surname column comes before the family's"
    with scenarios {
  rows = """
    family,Surname,year,sons,daughters
    "de la Mare, John",de la Mare,1700,1,0
    Hugh de la Mare,,1705,1,1
    Ann Delamare,Birch,1710,0,0
    Tom,DELAMARE,1715,0,1
    Dunn,,1730,1,0
    Will,Delamare,1760,0,1
    """
  expected = """
    The name passes to: sons + daughters
    6 families: 6 counted, 0 set aside

    Families by number of heirs
    Period     Families  0  1  2
    1700-1729         4  1  2  1
    1730-1759         1  0  1  0
    1760-1789         1  0  1  0

    One founder's line, if families are independent
    Generation  Period     Died out  1-2 bearers  Founders for 95% survival
             1  1700-1729  25.0000%     75.0000%                          3
             2  1730-1759  25.0000%     75.0000%                          3

    Exact chance of having died out
    Generation 1: 1/4
    Generation 2: 1/4

    The name de la Mare / Delamare, from 3 founding families
    Generation  Period     Families  Heirs  Died out  1-2 bearers
             1  1700-1729         3      4   1.5625%     32.8125%
             2  1730-1759         0      0   1.5625%     32.8125%
    Mentioned, but not taken as the name, at lines: 4
    Last recorded in 1760-1789, with heirs.

    """
  expect run_on(
    rows,
    "--surname 'de la Mare' --surname ' Delamare' --heirs sons,daughters -g 2 --few 2",
  ) == CommandResult { stdout: expected }
}

test "a family that's set aside is in its period past the records, and an early one is in none"
    with scenarios {
  rows = """
    family,year,sons
    Ash,1690,2
    Ash,1700,0
    Dunn,1710,2
    Elm,1715,1
    Ash,1765,?
    """
  expected = """
    The name passes to: sons
    5 families: 3 counted, 1 set aside, 1 left out as earlier than 1700

    Set aside as incomplete
    Line  Family  Why
       6  Ash     sons is "?", not a count

    Families by number of heirs
    Period     Families  0  1  2
    1700-1729         3  1  1  1

    One founder's line, if families are independent
    Generation  Period      Died out  1-3 bearers  Founders for 95% survival
             1  1700-1729   33.3333%     66.6667%                          3
             2  1700-1729*  48.1481%     48.1481%                          5
             3  1700-1729*  57.1102%     35.3909%                          6
    * No complete family is this late, so the last period is used again.

    Exact chance of having died out
    Generation 1: 1/3
    Generation 2: 13/27
    Generation 3: 1249/2187

    The name Ash, from 1 founding family
    Generation  Period      Families  Heirs  Died out  1-3 bearers
             1  1700-1729          1      0  33.3333%     66.6667%
             2  1730-1759*         -      -  48.1481%     48.1481%
             3  1760-1789*         1     0+  57.1102%     35.3909%
    * No complete family is this late, so the last period is used again.
    Last recorded in 1760-1789, but incomplete records may carry it on.

    """
  expect run_on(rows, "--surname Ash --start 1700 -g 3") == CommandResult { stdout: expected }
}

test "an empty spelling is a wrong option" with scenarios {
  names = each("Ash,", "''", "'Ash, ,Ashe'", "Ash --surname '\u{a0}'")
  expect run_on("family,year,sons\nAsh,1700,1\n", "--surname {names}") == CommandResult {
    exit_code: 2,
    stderr: "surname-odds: --surname: a spelling can't be empty (see --help)\n",
  }
}

test "a spelling is shown as it was typed, but can't control the terminal" with scenarios {
  expect run_on_file(parish, "--surname 'ASH, Ash,A\u{1b}[2J'").stdout
    .contains("\nThe name ASH / Ash / A\u{fffd}[2J, from 1 founding family\n")
  expect run_on_file(parish, "--surname 'Müller, A\u{1b}[2J'").stderr
    == "surname-odds: no period has a family of the name Müller / A\\x1b[2J\n"
}
