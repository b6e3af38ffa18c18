// These tests run the real main on a simulated machine.
import server/scenarios { CommandResult, run_command }

const parish = """
  family,year,sons,daughters
  Ash,1700,0,2
  Birch,1710,1,0
  Cole,1720,2,1
  Dunn,1729,2,3
  Elm,1725,,1
  Fenn,1730,0,1
  Gale,1759,2,?
  """

fn with_parish(scene: fn()) {
  files: [(Str, [u8])] = [
    ("parish.csv", parish),
    ("latin1.csv", concat(["family,year,sons\nM", [0xfc], "ller,1700,?\nAsh,1700,1\n"])),
  ]
  scenarios.run(main, autostart: false, files: files, scene)
}

test "the whole report" with scenarios {
  expected = """
    The name passes to: sons
    7 families: 6 counted, 1 set aside

    Set aside as incomplete
    Line  Family  Why
       6  Elm     sons is blank

    Families by number of heirs
    Period     Families  0  1  2
    1700-1729         4  1  1  2
    1730-1759         2  1  0  1

    One founder's line, if families are independent
    Generation  Period      Died out  1-3 bearers  Founders for 95% survival
             1  1700-1729   25.0000%     75.0000%                          3
             2  1730-1759   50.0000%     37.5000%                          5
             3  1730-1759*  60.1563%     21.8750%                          6
             4  1730-1759*  66.5558%     14.7705%                          8
             5  1730-1759*  71.0514%     10.7744%                          9
    * No complete family is this late, so the last period is used again.

    Exact chance of having died out
    Generation 1: 1/4
    Generation 2: 1/2
    Generation 3: 77/128
    Generation 4: 21809/32768
    Generation 5: 1525817057/2147483648

    """
  with_parish(() => {
    expect run_command("parish.csv") == CommandResult { stdout: expected }
    expect run_command("-", input: parish) == CommandResult { stdout: expected }
  })
}

test "the user chooses the heirs and the periods" with scenarios {
  with_parish(() => {
    output = run_command("parish.csv --heirs Sons,daughters --start 1705 --period-years 20").stdout
    expect output.starts_with("""
      The name passes to: sons + daughters
      7 families: 4 counted, 2 set aside, 1 left out as earlier than 1705

      Set aside as incomplete
      Line  Family  Why
         6  Elm     sons is blank
         8  Gale    daughters is "?", not a count

      Families by number of heirs
      Period     Families  1  3  5
      1705-1724         2  1  1  0
      1725-1744         2  1  0  1

      """)
  })
}

test "the user chooses how many generations, and how long a fraction" with scenarios {
  with_parish(() => {
    expect run_command("parish.csv -g 1").stdout.ends_with("died out\nGeneration 1: 1/4\n")
    expect run_command("parish.csv --digits 3").stdout.ends_with("""
      Generation 3: 77/128
      The rest need more than 3 digits below the line. Raise --digits to see them.

      """)
  })
}

test "a fraction keeps its generation when an earlier one is left out" with scenarios {
  // The second generation's is 13/27, and the third period is all childless.
  rows = "family,year,sons\nA,1700,0\nB,1700,1\nC,1700,2\nD,1730,0\nE,1730,2\nF,1730,3\nG,1760,0\n"
  with_parish(() => {
    expect run_command("- -g 4 --digits 1", input: rows).stdout.ends_with("""
      Exact chance of having died out
      Generation 1: 1/3
      Generation 3: 1
      Generation 4: 1
      The rest need more than 1 digit below the line. Raise --digits to see them.

      """)
    expect run_command("- -g 4 --digits 2", input: rows).stdout
      .ends_with("Generation 1: 1/3\nGeneration 2: 13/27\nGeneration 3: 1\nGeneration 4: 1\n")
  })
}

test "the user chooses the chance of survival" with scenarios {
  with_parish(() => {
    expect run_command("parish.csv -g 1 --survival 93.75").stdout.contains(
      "93.75% survival\n         1  1700-1729  25.0000%     75.0000%                             2\n"
    )
    expect run_command("-", input: "family,year,sons\nAsh,1700,0\n").stdout
      .contains("100%           0%        no number is enough\n")
  })
}

test "the user chooses how many bearers are a few" with scenarios {
  with_parish(() => {
    expect run_command("parish.csv -g 1 --few 1").stdout.contains("""
      Generation  Period     Died out  1 bearer  Founders for 95% survival
               1  1700-1729  25.0000%  25.0000%                          3
      """)
  })
}

test "a gap in the records stops the forecast" with scenarios {
  with_parish(() => {
    outcome = run_command("parish.csv --period-years 10")
    expect outcome.exit_code == 1
    expect outcome.stdout.ends_with("1740-1749      none\n1750-1759         1  0  0  1\n")
    expect outcome.stderr.starts_with("surname-odds: no complete family is in 1740-1749.")
  })
}

test "incomplete families are listed even when there are no others" with scenarios {
  with_parish(() => {
    outcome = run_command("-", input: "family,year,sons\nAsh,1700,?\n")
    expect outcome.exit_code == 1
    expect outcome.stdout.ends_with("   2  Ash     sons is \"?\", not a count\n")
    expect outcome.stderr == "surname-odds: there are no families to count\n"
  })
}

test "a name can't stop the report or control the terminal" with scenarios {
  with_parish(() => {
    expect run_command("latin1.csv").stdout.contains("M\u{fffd}ller")
    expect run_command("-", input: "family,year,sons\nA\u{1b}[2J,1700,?\n").stdout
      .contains("A\u{fffd}[2J")
  })
}

test "records that can't be used exit with 1" with scenarios {
  with_parish(() => {
    expect run_command("parish.csv --heirs boys") == CommandResult {
      exit_code: 1,
      stderr: "surname-odds: the first row has no column called boys\n",
    }

    unclosed = run_command("-", input: "family,year,sons\n\"Ash,1700,1\n")
    expect unclosed.exit_code == 1 and unclosed.stderr.contains("line 2")
  })
}

test "a wrong command line exits with 2" with scenarios {
  arguments = each(
    "",
    "missing.csv",
    "parish.csv --heirs sons,Sons",
    "parish.csv --heirs sons,",
    "parish.csv --period-years 0",
    "parish.csv --start 17000",
    "parish.csv --generations 0",
    "parish.csv --few 0",
    "parish.csv --survival 0",
    "parish.csv --survival 100",
    "parish.csv --survival 95.00001",
  )
  with_parish(() => {
    outcome = run_command(arguments)
    expect outcome.exit_code == 2 and outcome.stdout == ""
  })
}
