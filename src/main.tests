// Runs the real main on a simulated machine. The tests that use this are in end_to_end/, with a
// file for each subject.

import server/scenarios { CommandResult, run_command }

pub const parish = """
  family,year,sons,daughters
  Ash,1700,0,2
  Birch,1710,1,0
  Cole,1720,2,1
  Dunn,1729,2,3
  Elm,1725,,1
  Fenn,1730,0,1
  Gale,1759,2,?
  """

pub const latin1: List<u8> = concat(["family,year,sons\nM", [0xfc], "ller,1700,?\nAsh,1700,1\n"])

// Takes the whole command line. Each run gets a new machine, which has just these files.
pub fn run_line(arguments: Str, input: [u8] = [], files: [(Str, [u8])] = []) -> CommandResult {
  var outcome: CommandResult? = none
  scenarios.run(main, autostart: false, files: files, () => {
    outcome = run_command(arguments, input: input)
  })

  outcome else panic("the scene has run")
}

// Gives the records as standard input.
pub fn run_on(rows: [u8], arguments: Str = "") -> CommandResult {
  run_line("- {arguments}", input: rows)
}

pub fn run_on_file(rows: [u8], arguments: Str = "") -> CommandResult {
  run_line("parish.csv {arguments}", files: [("parish.csv", rows)])
}

test "a file and standard input each give the whole report" with scenarios {
  expected = """
    The name passes to: sons
    7 families: 6 counted, 1 set aside

    Set aside as incomplete
    Line  Family  Why
       6  Elm     sons is blank

    Families by number of heirs
    Period     Families  0  1  2
    1700-1729         4  1  1  2
    1730-1759         2  1  0  1

    One founder's line, if families are independent
    Generation  Period      Died out  1-3 bearers  Founders for 95% survival
             1  1700-1729   25.0000%     75.0000%                          3
             2  1730-1759   50.0000%     37.5000%                          5
             3  1730-1759*  60.1563%     21.8750%                          6
             4  1730-1759*  66.5558%     14.7705%                          8
             5  1730-1759*  71.0514%     10.7744%                          9
    * No complete family is this late, so the last period is used again.

    Exact chance of having died out
    Generation 1: 1/4
    Generation 2: 1/2
    Generation 3: 77/128
    Generation 4: 21809/32768
    Generation 5: 1525817057/2147483648

    """
  expect run_on_file(parish) == CommandResult { stdout: expected }
  expect run_on(parish) == CommandResult { stdout: expected }
}
