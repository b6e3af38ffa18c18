// When the name's section is refused, and which refusal comes first.

import server/scenarios { CommandResult }
import ../main { latin1, parish, run_on, run_on_file }

test "a name that's in no period is refused after the other sections" with scenarios {
  rows = """
    family,year,sons
    Ash,1690,2
    Nash,1700,0
    Dunn,1710,2
    Ash,?,1
    """
  expected = """
    The name passes to: sons
    4 families: 2 counted, 1 set aside, 1 left out as earlier than 1700

    Set aside as incomplete
    Line  Family  Why
       5  Ash     year is "?", not a year

    Families by number of heirs
    Period     Families  0  2
    1700-1729         2  1  1

    One founder's line, if families are independent
    Generation  Period     Died out  1-3 bearers  Founders for 95% survival
             1  1700-1729  50.0000%     50.0000%                          5

    Exact chance of having died out
    Generation 1: 1/2

    """
  expect run_on(rows, "--surname Ash --start 1700 -g 1") == CommandResult {
    exit_code: 1,
    stdout: expected,
    stderr: "surname-odds: no period has a family of the name Ash. Undated, so in no period, at lines: 5\n",
  }
}

test "a name with a generation in a gap is refused after the other sections" with scenarios {
  rows = """
    family,year,sons
    Dunn,1700,0
    Elm,1705,2
    Ash,1730,1
    Dunn,1790,2
    """
  expected = """
    The name passes to: sons
    4 families: 4 counted, 0 set aside

    Families by number of heirs
    Period     Families  0  1  2
    1700-1729         2  1  0  1
    1730-1759         1  0  1  0
    1760-1789      none
    1790-1819         1  0  0  1

    One founder's line, if families are independent
    Generation  Period     Died out  1-3 bearers  Founders for 95% survival
             1  1700-1729  50.0000%     50.0000%                          5
             2  1730-1759  50.0000%     50.0000%                          5

    Exact chance of having died out
    Generation 1: 1/2
    Generation 2: 1/2

    """
  expect run_on(rows, "--surname Ash -g 2") == CommandResult {
    exit_code: 1,
    stdout: expected,
    stderr: "surname-odds: no complete family is in 1760-1789. Try a longer --period-years, a later --start or fewer --generations\n",
  }
}

test "two surname columns stop a run that follows a name" with scenarios {
  rows = "family,year,sons,surname,Surname\nAsh,1700,1,,\n"
  expect run_on(rows).exit_code == 0
  expect run_on(rows, "--surname Ash") == CommandResult {
    exit_code: 1,
    stderr: "surname-odds: the first row has two columns called surname\n",
  }
}

test "a refusal of the file or the forecast comes before the name's" with scenarios {
  arguments = each("--period-years 10", "--start 1800", "--heirs boys")
  expect run_on_file(parish, "{arguments} --surname Yew") == run_on_file(parish, arguments)
}

test "mentions are listed even if the name is in no period" with scenarios {
  rows = "family,year,sons\nJo Ash jun.,1700,1\nAl Ash,?,2\n"
  expect run_on(rows, "--surname Ash") == CommandResult {
    exit_code: 1,
    stdout: run_on(rows).stdout,
    stderr: "surname-odds: no period has a family of the name Ash. Undated, so in no period, at lines: 3. Mentioned, but not taken as the name, at lines: 2\n",
  }
}

test "a name that's only before the first period is refused, with a hint of --start"
    with scenarios {
  rows = """
    family,year,sons
    Jo Ash,1699,?
    Al Elm,1700,3
    """
  expected = """
    The name passes to: sons
    2 families: 1 counted, 1 set aside

    Set aside as incomplete
    Line  Family  Why
       2  Jo Ash  sons is "?", not a count

    Families by number of heirs
    Period     Families  3
    1700-1729         1  1

    One founder's line, if families are independent
    Generation  Period      Died out  1-3 bearers  Founders for 95% survival
             1  1700-1729         0%         100%                          1
             2  1700-1729*        0%           0%                          1
    * No complete family is this late, so the last period is used again.

    Exact chance of having died out
    Generation 1: 0
    Generation 2: 0

    """
  expect run_on(rows, "--surname Ash -g 2") == CommandResult {
    exit_code: 1,
    stdout: expected,
    stderr: "surname-odds: no period has a family of the name Ash. Incomplete, and before the first period, at lines: 2. Try --start, to begin the first period earlier\n",
  }
}

const not_utf8 = "surname-odds: some letters in the file can't be read, so families of the name may be missed. Save the file as UTF-8, and retype any letter that shows as \u{fffd}\n"

test "an accented name is refused in a file that has lost letters" with scenarios {
  rows = """
    family,year,sons
    Hugh Bronte,1700,0
    Amos Bront\u{fffd},1705,2
    Patrick Bront\u{fffd},1735,3
    """
  expected = """
    The name passes to: sons
    3 families: 3 counted, 0 set aside

    Families by number of heirs
    Period     Families  0  2  3
    1700-1729         2  1  1  0
    1730-1759         1  0  0  1

    One founder's line, if families are independent
    Generation  Period     Died out  1-3 bearers  Founders for 95% survival
             1  1700-1729  50.0000%     50.0000%                          5
             2  1730-1759  50.0000%           0%                          5

    Exact chance of having died out
    Generation 1: 1/2
    Generation 2: 1/2

    """
  expect run_on(rows, "--surname Bronte,Brontë -g 2")
    == CommandResult { exit_code: 1, stdout: expected, stderr: not_utf8 }
}

test "in a file that isn't UTF-8, an accented name is refused for lost letters" with scenarios {
  expect run_on_file(latin1, "--surname Müller")
    == CommandResult { exit_code: 1, stdout: run_on_file(latin1).stdout, stderr: not_utf8 }
}

table Letter   | bytes: [u8]        | is_lost: Bool {
  plain        | [0x65]             | false
  utf8         | [0xc3, 0xab]       | false
  windows_1252 | [0xeb]             | true
  cut_short    | [0xe2, 0x80]       | true
  replaced     | [0xef, 0xbf, 0xbd] | true
}

test "a name is refused for lost letters just when they could be in it, wherever they are" (
  heading: Letter,
  name: Letter,
  note: Letter,
) with scenarios {
  // Ash has a section, Elm runs into a gap, and Yew is in no period.
  known = each("Ash", "Elm", "Yew")
  (other, is_ascii) =
    each(("Bronte", true), ("Bronte\u{a0}", true), ("Brontë", false), ("O’Neil", false))
  rows = concat([
    "family,year,sons,not",
    heading.bytes,
    "\nAsh,1700,1,\nElm,1730,1,\nZo",
    name.bytes,
    ",1790,1,",
    note.bytes,
  ])
  outcome = run_on_file(rows, "-g 2 --surname '{known},{other}'")
  if not is_ascii and (heading.is_lost or name.is_lost or note.is_lost) {
    others = run_on_file(rows, "-g 2").stdout
    expect outcome == CommandResult { exit_code: 1, stdout: others, stderr: not_utf8 }
  } else {
    expect outcome.exit_code == Int(known != "Ash") and outcome.stderr != not_utf8
  }
}

test "a name in no period is refused with all three lists" with scenarios {
  rows = """
    family,year,sons
    Jo Ash,1690,?
    Al Elm,1700,1
    Jo Ash jun.,1720,0
    Ed Ash,?,1
    """
  expected = """
    The name passes to: sons
    4 families: 2 counted, 2 set aside

    Set aside as incomplete
    Line  Family  Why
       2  Jo Ash  sons is "?", not a count
       5  Ed Ash  year is "?", not a year

    Families by number of heirs
    Period     Families  0  1
    1700-1729         2  1  1

    One founder's line, if families are independent
    Generation  Period     Died out  1-3 bearers  Founders for 95% survival
             1  1700-1729  50.0000%     50.0000%                          5

    Exact chance of having died out
    Generation 1: 1/2

    """
  expect run_on_file(rows, "--surname Ash -g 1") == CommandResult {
    exit_code: 1,
    stdout: expected,
    stderr: "surname-odds: no period has a family of the name Ash. Undated, so in no period, at lines: 5. Incomplete, and before the first period, at lines: 2. Mentioned, but not taken as the name, at lines: 4. Try --start, to begin the first period earlier\n",
  }
}
