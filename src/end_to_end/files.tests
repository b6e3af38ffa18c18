// Which files are read, which families are set aside, and which files are refused.

import server/scenarios { CommandResult }
import ../main { latin1, parish, run_on, run_on_file }

test "incomplete families are listed even when there are no others" with scenarios {
  outcome = run_on("family,year,sons\nAsh,1700,?\n")
  expect outcome.exit_code == 1
  expect outcome.stdout.ends_with("   2  Ash     sons is \"?\", not a count\n")
  expect outcome.stderr == "surname-odds: there are no families to count\n"
}

test "a row that's too short to have a name is still listed" with scenarios {
  expect run_on("year,sons,family\n1700,1,Ash\n1700\n").stdout
    .contains("   3          the row has 1 cell, and the header has 3\n")
}

test "a family's name can't stop the report or control the terminal" with scenarios {
  expect run_on_file(latin1).stdout.contains("M\u{fffd}ller")
  expect run_on("family,year,sons\nA\u{1b}[2J,1700,?\n").stdout.contains("A\u{fffd}[2J")
}

test "records that can't be used exit with 1" with scenarios {
  expect run_on_file(parish, "--heirs boys") == CommandResult {
    exit_code: 1,
    stderr: "surname-odds: the first row has no column called boys\n",
  }

  expect run_on("family,year,sons,Year\n") == CommandResult {
    exit_code: 1,
    stderr: "surname-odds: the first row has two columns called year\n",
  }

  expect run_on("family,year,sons\nAsh,\",1\nElm,\",0\n") == CommandResult {
    exit_code: 1,
    stderr: "surname-odds: line 2: a quote runs on into the next rows. Remove it, or close it on the same line\n",
  }

  unclosed = run_on("family,year,sons\n\"Ash,1700,1\n")
  expect unclosed.exit_code == 1 and unclosed.stderr.contains("line 2")
}

test "a heading that may be the complete mark stops the run, and is quoted" with scenarios {
  heading = each("completed", "Complete (Y/N)", "incomplete")
  rows = "family,year,sons,{heading}\nAsh,1700,0,no\nDunn,1700,2,yes\n"
  expect run_on(rows) == CommandResult {
    exit_code: 1,
    stderr: "surname-odds: the column \"{heading}\" may mark which families are complete. Rename it to complete, or to something else if it isn't that mark\n",
  }
}

test "beside the complete column, another heading with that word is ignored" with scenarios {
  rows = """
    family,year,sons,Date completed,Complete?
    Ash,1700,0,May,no
    Birch,1705,0,,yes
    Cole,1710,1,June,y
    Dunn,1720,2,June,yes
    """
  expected = """
    The name passes to: sons
    4 families: 3 counted, 1 set aside

    Set aside as incomplete
    Line  Family  Why
       2  Ash     complete is "no", not yes

    Families by number of heirs
    Period     Families  0  1  2
    1705-1734         3  1  1  1

    One founder's line, if families are independent
    Generation  Period     Died out  1-3 bearers  Founders for 95% survival
             1  1705-1734  33.3333%     66.6667%                          3

    Exact chance of having died out
    Generation 1: 1/3

    """
  expect run_on(rows, "-g 1") == CommandResult { stdout: expected }
}

fn other_header(line: Int) -> Text {
  "surname-odds: line {line}: this header isn't the same as the first. Put every family under the same columns, in the same order\n"
}

test "a second header in another order stops the run" with scenarios {
  rows = """
    family,year,sons,daughters
    Jo Ash,1700,2,0
    Family,Year,Daughters,Sons
    Al Elm,1700,0,2
    """
  expect run_on(rows, "-g 2") == CommandResult { exit_code: 1, stderr: other_header(3) }
}

test "a second header that's the same as the first is set aside" with scenarios {
  rows = """
    family,year,sons,daughters
    Jo Ash,1700,2,0
    Family,Year,Sons,Daughters
    Al Elm,1700,0,2
    """
  expected = """
    The name passes to: sons
    3 families: 2 counted, 1 set aside

    Set aside as incomplete
    Line  Family  Why
       3  Family  year is "Year", not a year

    Families by number of heirs
    Period     Families  0  2
    1700-1729         2  1  1

    One founder's line, if families are independent
    Generation  Period      Died out  1-3 bearers  Founders for 95% survival
             1  1700-1729   50.0000%     50.0000%                          5
             2  1700-1729*  62.5000%     25.0000%                          7
    * No complete family is this late, so the last period is used again.

    Exact chance of having died out
    Generation 1: 1/2
    Generation 2: 5/8

    """
  expect run_on(rows, "-g 2") == CommandResult { stdout: expected }
}

test "a spreadsheet's export with semicolons, an empty row and a dual date is read" with scenarios {
  rows = "Year;Family;Sons\r\n1700;Ash, Jo;2\r\n;;\r\n1700/01;Elm, Al;1\r\n1710;Oak, Ed;0\r\n1712;Yew, Tom;\r\n"
  expected = """
    The name passes to: sons
    4 families: 2 counted, 2 set aside

    Set aside as incomplete
    Line  Family    Why
       4  Elm, Al   year is "1700/01", not a year
       6  Yew, Tom  sons is blank

    Families by number of heirs
    Period     Families  0  2
    1700-1729         2  1  1

    One founder's line, if families are independent
    Generation  Period     Died out  1-3 bearers  Founders for 95% survival
             1  1700-1729  50.0000%     50.0000%                          5

    Exact chance of having died out
    Generation 1: 1/2

    """
  expect run_on_file(rows, "-g 1") == CommandResult { stdout: expected }
}
