// These tests run the real main on a simulated machine.
import server/scenarios { CommandResult, run_command }

pub const parish = """
  family,year,sons,daughters
  Ash,1700,0,2
  Birch,1710,1,0
  Cole,1720,2,1
  Dunn,1729,2,3
  Elm,1725,,1
  Fenn,1730,0,1
  Gale,1759,2,?
  """

pub const latin1: List<u8> = concat(["family,year,sons\nM", [0xfc], "ller,1700,?\nAsh,1700,1\n"])

// Takes the whole command line. Each run gets a new machine, which has just these files.
pub fn run_line(arguments: Str, input: [u8] = [], files: [(Str, [u8])] = []) -> CommandResult {
  var outcome: CommandResult? = none
  scenarios.run(main, autostart: false, files: files, () => {
    outcome = run_command(arguments, input: input)
  })

  outcome else panic("the scene has run")
}

// Gives the records as standard input.
pub fn run_on(rows: [u8], arguments: Str = "") -> CommandResult {
  run_line("- {arguments}", input: rows)
}

pub fn run_on_file(rows: [u8], arguments: Str = "") -> CommandResult {
  run_line("parish.csv {arguments}", files: [("parish.csv", rows)])
}

test "a file and standard input each give the whole report" with scenarios {
  expected = """
    The name passes to: sons
    7 families: 6 counted, 1 set aside

    Set aside as incomplete
    Line  Family  Why
       6  Elm     sons is blank

    Families by number of heirs
    Period     Families  0  1  2
    1700-1729         4  1  1  2
    1730-1759         2  1  0  1

    One founder's line, if families are independent
    Generation  Period      Died out  1-3 bearers  Founders for 95% survival
             1  1700-1729   25.0000%     75.0000%                          3
             2  1730-1759   50.0000%     37.5000%                          5
             3  1730-1759*  60.1563%     21.8750%                          6
             4  1730-1759*  66.5558%     14.7705%                          8
             5  1730-1759*  71.0514%     10.7744%                          9
    * No complete family is this late, so the last period is used again.

    Exact chance of having died out
    Generation 1: 1/4
    Generation 2: 1/2
    Generation 3: 77/128
    Generation 4: 21809/32768
    Generation 5: 1525817057/2147483648

    """
  expect run_on_file(parish) == CommandResult { stdout: expected }
  expect run_on(parish) == CommandResult { stdout: expected }
}

const example: [u8] = embed "../examples/parish.csv"
const readme: [u8] = embed "../README.md"

test "the example parish gives the report in README.md" with scenarios {
  outcome = run_on_file(example)
  indented = outcome.stdout.lines().map(line => if line.is_empty() { "" } else { "    {line}" })
  expect outcome.exit_code == 0
  expect readme.contains("an invented parish:\n\n{indented.join("\n")}\n\nGeneration 1 is")
}

test "the example surname gives the section in README.md" with scenarios {
  outcome = run_on_file(example, "--surname Marsh,Marshe --generations 4")
  added = outcome.stdout.split_text("\n\n").last() else panic("there are sections")
  indented = added.lines().map(line => "    {line}")
  expect outcome.exit_code == 0
  expect readme.contains("adds a last one:\n\n{indented.join("\n")}\n\n")
}

test "the example --end gives the lines in README.md" with scenarios {
  lines = run_on_file(example, "--end 1759").stdout.lines()
  footnote = lines.first_where(line => line.starts_with("*")) else panic("a period repeats")
  expect readme.contains("set aside and listed:\n\n    {lines[1]}\n\n")
  expect readme.contains("for `*` reads:\n\n    {footnote}\n\n")
}

test "incomplete families are listed even when there are no others" with scenarios {
  outcome = run_on("family,year,sons\nAsh,1700,?\n")
  expect outcome.exit_code == 1
  expect outcome.stdout.ends_with("   2  Ash     sons is \"?\", not a count\n")
  expect outcome.stderr == "surname-odds: there are no families to count\n"
}

test "a row that's too short to have a name is still listed" with scenarios {
  expect run_on("year,sons,family\n1700,1,Ash\n1700\n").stdout
    .contains("   3          the row has 1 cell, and the header has 3\n")
}

test "lines that quotes have joined are listed under the count of families" with scenarios {
  rows = "family,year,sons,notes\nAsh,1700,1,\"torn\nBirch,1700,0\nCole,1700,2\"\nDunn,1700,2,x\n"
  expected = """
    The name passes to: sons
    2 families: 2 counted, 0 set aside
    Quotes join these lines into one row: 2-4

    Families by number of heirs
    Period     Families  1  2
    1700-1729         2  1  1

    One founder's line, if families are independent
    Generation  Period     Died out  1-3 bearers  Founders for 95% survival
             1  1700-1729        0%         100%                          1

    Exact chance of having died out
    Generation 1: 0

    """
  expect run_on(rows, "-g 1") == CommandResult { stdout: expected }
}

test "every kind of row is listed as joined, even with no forecast" with scenarios {
  rows = """
    family,year,sons,"notes
    and sources"
    Ash,1690,1,"page is torn
    see the copy"

    Birch,1700,?,"ink has run
    ask the vicar
    or his clerk"
    Cole,1705,0,
    Dunn,1765,2,
    """
  expected = """
    The name passes to: sons
    4 families: 2 counted, 1 set aside, 1 left out as earlier than 1700
    Quotes join these lines into one row: 1-2, 3-4, 6-8

    Set aside as incomplete
    Line  Family  Why
       6  Birch   sons is "?", not a count

    Families by number of heirs
    Period     Families  0  2
    1700-1729         1  1  0
    1730-1759      none
    1760-1789         1  0  1

    """
  outcome = run_on(rows, "--start 1700")
  expect outcome.exit_code == 1 and outcome.stderr.contains("1730-1759")
  expect outcome.stdout == expected
}

table Piece  | text: Str {
  line_break | "\n"
  short_row  | "\nBirch,1700,0"
  word       | "torn"
  comma      | ", "
  quote      | "\"\""
  crlf       | "\r\n"
  lone_cr    | "\r"
}

table Cells | text: Str {
  counted   | "Ash,1700,1,"
  set_aside | "Elm,1700,?,"
  left_out  | "Oak,1690,1,"
  too_few   | "Yew,"
  blank     | ",,,"
  nothing   | ""
}

type Note = List<Piece> where it.size <= 4
type NotedRows = List<NotedRow> where it.size <= 5

data NotedRow { cells: Cells, note: Note?, ends_in_crlf: Bool }

fn in_quotes(note: Note) -> Text { "\"{note.map(piece => piece.text).join("")}\"" }

fn NotedRow.text(self) -> Text {
  note = if @note is some(pieces) { in_quotes(pieces) } else { "" }
  "{@cells.text}{note}{if @ends_in_crlf { "\r\n" } else { "\n" }}"
}

fn NotedRow.is_filled(self) -> Bool {
  @cells is not :blank | :nothing
    or (@note is some(pieces) and pieces.any(piece => not piece.text.is_blank()))
}

// Goes by the file's lines alone. A row runs on for as long as a quote is open.
fn plain_joined(text: Str) -> List<Text> {
  var ranges = List<Text>(), first = 1, quotes = 0
  for at, line in text.split('\n').list() {
    quotes += line.count("\"")
    if quotes % 2 == 1 { continue }
    if first <= at { ranges.push("{first}-{at + 1}") }
    first = at + 2
  }

  ranges
}

test "each filled line is the header or a family, or is listed as joined" (
  heading: Note,
  rows: NotedRows,
) with scenarios {
  var text = "family,year,sons,{in_quotes(heading)}\n"
  for row in rows { text.add(row.text()) }
  ranges = plain_joined(text)
  outcome = run_on(text, "--start 1700 -g 1")
  if outcome.stderr.contains("a quote runs on") {
    expect outcome.exit_code == 1 and outcome.stdout == "" and not ranges.is_empty()
    return
  }

  summary = outcome.stdout.cut_text("\n\n").0.lines()
  expect summary[1].starts_with("{rows.count(row => row.is_filled())} famil")
  expect summary[2..].join("\n")
    == if ranges.is_empty() {
      ""
    } else {
      "Quotes join these lines into one row: {ranges.join(", ")}"
    }
}

test "a family's name can't stop the report or control the terminal" with scenarios {
  expect run_on_file(latin1).stdout.contains("M\u{fffd}ller")
  expect run_on("family,year,sons\nA\u{1b}[2J,1700,?\n").stdout.contains("A\u{fffd}[2J")
}

test "records that can't be used exit with 1" with scenarios {
  expect run_on_file(parish, "--heirs boys") == CommandResult {
    exit_code: 1,
    stderr: "surname-odds: the first row has no column called boys\n",
  }

  expect run_on("family,year,sons,Year\n") == CommandResult {
    exit_code: 1,
    stderr: "surname-odds: the first row has two columns called year\n",
  }

  expect run_on("family,year,sons\nAsh,\",1\nElm,\",0\n") == CommandResult {
    exit_code: 1,
    stderr: "surname-odds: line 2: a quote runs on into the next rows. Remove it, or close it on the same line\n",
  }

  unclosed = run_on("family,year,sons\n\"Ash,1700,1\n")
  expect unclosed.exit_code == 1 and unclosed.stderr.contains("line 2")
}

test "a heading that may be the complete mark stops the run, and is quoted" with scenarios {
  heading = each("completed", "Complete (Y/N)", "incomplete")
  rows = "family,year,sons,{heading}\nAsh,1700,0,no\nDunn,1700,2,yes\n"
  expect run_on(rows) == CommandResult {
    exit_code: 1,
    stderr: "surname-odds: the column \"{heading}\" may mark which families are complete. Rename it to complete, or to something else if it isn't that mark\n",
  }
}

test "beside the complete column, another heading with that word is ignored" with scenarios {
  rows = """
    family,year,sons,Date completed,Complete?
    Ash,1700,0,May,no
    Birch,1705,0,,yes
    Cole,1710,1,June,y
    Dunn,1720,2,June,yes
    """
  expected = """
    The name passes to: sons
    4 families: 3 counted, 1 set aside

    Set aside as incomplete
    Line  Family  Why
       2  Ash     complete is "no", not yes

    Families by number of heirs
    Period     Families  0  1  2
    1705-1734         3  1  1  1

    One founder's line, if families are independent
    Generation  Period     Died out  1-3 bearers  Founders for 95% survival
             1  1705-1734  33.3333%     66.6667%                          3

    Exact chance of having died out
    Generation 1: 1/3

    """
  expect run_on(rows, "-g 1") == CommandResult { stdout: expected }
}

fn other_header(line: Int) -> Text {
  "surname-odds: line {line}: this header isn't the same as the first. Put every family under the same columns, in the same order\n"
}

test "a second header in another order stops the run" with scenarios {
  rows = """
    family,year,sons,daughters
    Jo Ash,1700,2,0
    Family,Year,Daughters,Sons
    Al Elm,1700,0,2
    """
  expect run_on(rows, "-g 2") == CommandResult { exit_code: 1, stderr: other_header(3) }
}

test "a second header that's the same as the first is set aside" with scenarios {
  rows = """
    family,year,sons,daughters
    Jo Ash,1700,2,0
    Family,Year,Sons,Daughters
    Al Elm,1700,0,2
    """
  expected = """
    The name passes to: sons
    3 families: 2 counted, 1 set aside

    Set aside as incomplete
    Line  Family  Why
       3  Family  year is "Year", not a year

    Families by number of heirs
    Period     Families  0  2
    1700-1729         2  1  1

    One founder's line, if families are independent
    Generation  Period      Died out  1-3 bearers  Founders for 95% survival
             1  1700-1729   50.0000%     50.0000%                          5
             2  1700-1729*  62.5000%     25.0000%                          7
    * No complete family is this late, so the last period is used again.

    Exact chance of having died out
    Generation 1: 1/2
    Generation 2: 5/8

    """
  expect run_on(rows, "-g 2") == CommandResult { stdout: expected }
}
