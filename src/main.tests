// These tests run the real main on a simulated machine.
import server/scenarios { CommandResult, run_command }

pub const parish = """
  family,year,sons,daughters
  Ash,1700,0,2
  Birch,1710,1,0
  Cole,1720,2,1
  Dunn,1729,2,3
  Elm,1725,,1
  Fenn,1730,0,1
  Gale,1759,2,?
  """

pub const latin1: List<u8> = concat(["family,year,sons\nM", [0xfc], "ller,1700,?\nAsh,1700,1\n"])

// Takes the whole command line. Each run gets a new machine, which has just these files.
pub fn run_line(arguments: Str, input: [u8] = [], files: [(Str, [u8])] = []) -> CommandResult {
  var outcome: CommandResult? = none
  scenarios.run(main, autostart: false, files: files, () => {
    outcome = run_command(arguments, input: input)
  })

  outcome else panic("the scene has run")
}

// Gives the records as standard input.
pub fn run_on(rows: [u8], arguments: Str = "") -> CommandResult {
  run_line("- {arguments}", input: rows)
}

pub fn run_on_file(rows: [u8], arguments: Str = "") -> CommandResult {
  run_line("parish.csv {arguments}", files: [("parish.csv", rows)])
}

test "a file and standard input each give the whole report" with scenarios {
  expected = """
    The name passes to: sons
    7 families: 6 counted, 1 set aside

    Set aside as incomplete
    Line  Family  Why
       6  Elm     sons is blank

    Families by number of heirs
    Period     Families  0  1  2
    1700-1729         4  1  1  2
    1730-1759         2  1  0  1

    One founder's line, if families are independent
    Generation  Period      Died out  1-3 bearers  Founders for 95% survival
             1  1700-1729   25.0000%     75.0000%                          3
             2  1730-1759   50.0000%     37.5000%                          5
             3  1730-1759*  60.1563%     21.8750%                          6
             4  1730-1759*  66.5558%     14.7705%                          8
             5  1730-1759*  71.0514%     10.7744%                          9
    * No complete family is this late, so the last period is used again.

    Exact chance of having died out
    Generation 1: 1/4
    Generation 2: 1/2
    Generation 3: 77/128
    Generation 4: 21809/32768
    Generation 5: 1525817057/2147483648

    """
  expect run_on_file(parish) == CommandResult { stdout: expected }
  expect run_on(parish) == CommandResult { stdout: expected }
}

const example: [u8] = embed "../examples/parish.csv"
const readme: [u8] = embed "../README.md"

test "the example parish gives the report in README.md" with scenarios {
  outcome = run_on_file(example)
  indented = outcome.stdout.lines().map(line => if line.is_empty() { "" } else { "    {line}" })
  expect outcome.exit_code == 0
  expect readme.contains("an invented parish:\n\n{indented.join("\n")}\n\nGeneration 1 is")
}

test "the example surname gives the section in README.md" with scenarios {
  outcome = run_on_file(example, "--surname Marsh,Marshe --generations 4")
  added = outcome.stdout.split_text("\n\n").last() else panic("there are sections")
  indented = added.lines().map(line => "    {line}")
  expect outcome.exit_code == 0
  expect readme.contains("adds a last one:\n\n{indented.join("\n")}\n\n")
}

test "the example --end gives the lines in README.md" with scenarios {
  lines = run_on_file(example, "--end 1759").stdout.lines()
  footnote = lines.first_where(line => line.starts_with("*")) else panic("a period repeats")
  expect readme.contains("set aside and listed:\n\n    {lines[1]}\n\n")
  expect readme.contains("for `*` reads:\n\n    {footnote}\n\n")
}

test "the user chooses the heirs and the periods" with scenarios {
  output = run_on_file(parish, "--heirs Sons,daughters --start 1705 --period-years 20").stdout
  expect output.starts_with("""
    The name passes to: sons + daughters
    7 families: 4 counted, 2 set aside, 1 left out as earlier than 1705

    Set aside as incomplete
    Line  Family  Why
       6  Elm     sons is blank
       8  Gale    daughters is "?", not a count

    Families by number of heirs
    Period     Families  1  3  5
    1705-1724         2  1  1  0
    1725-1744         2  1  0  1

    """)
}

const children = """
  family,year,sons,daughters
  Ash,1700,0,1
  Birch,1702,0,0
  Cole,1704,1,?
  Dunn,1710,2,0
  Elm,1715,1,1
  """

test "each --heirs adds to the one before" with scenarios {
  expected = """
    The name passes to: sons + daughters
    5 families: 4 counted, 1 set aside

    Set aside as incomplete
    Line  Family  Why
       4  Cole    daughters is "?", not a count

    Families by number of heirs
    Period     Families  0  1  2
    1700-1729         4  1  1  2

    One founder's line, if families are independent
    Generation  Period      Died out  1-3 bearers  Founders for 95% survival
             1  1700-1729   25.0000%     75.0000%                          3
             2  1700-1729*  34.3750%     53.1250%                          3
    * No complete family is this late, so the last period is used again.

    Exact chance of having died out
    Generation 1: 1/4
    Generation 2: 11/32

    """
  expect run_on(children, "--heirs sons -g 2 --heirs daughters")
    == CommandResult { stdout: expected }
}

test "a column that's named twice is refused, in one --heirs or in two" with scenarios {
  arguments = each("--heirs sons,daughters,Sons", "--heirs sons --heirs daughters,Sons")
  expect run_on(children, arguments) == CommandResult {
    exit_code: 2,
    stderr: "surname-odds: --heirs: must name each column once, with commas between them (see --help)\n",
  }
}

test "the family, year and complete columns can't be heirs" with scenarios {
  (arguments, column) = each(
    ("--heirs year", "year"),
    ("--heirs sons,year", "year"),
    ("--heirs ' YEAR' --heirs sons", "year"),
    ("--heirs Family", "family"),
    ("--heirs 'sons,Complete?'", "complete"),
  )
  expect run_on(children, arguments) == CommandResult {
    exit_code: 2,
    stderr: "surname-odds: --heirs: the {column} column doesn't count children (see --help)\n",
  }
}

// Each set of children has a different total, so the tally shows which columns were counted.
table Column | children: Int? {
  sons       | 1
  daughters  | 2
  wards      | 4
  family     | none
  year       | none
  complete   | none
}

type HeirOption = List<Named> where 1 <= it.size <= 2
type HeirOptions = List<HeirOption> where 1 <= it.size <= 3

data Named { column: Column, is_untidy: Bool }

fn Named.text(self) -> Text {
  if @is_untidy { "\u{a0}{@column.name.upper_ascii()} " } else { @column.name }
}

test "every column that's named as heirs is counted once, or the run is refused" (
  options: HeirOptions,
) with scenarios {
  arguments = options.map(option => "--heirs '{option.map(named => named.text()).join(",")}'")
  columns = options.flat_map(option => option.map(named => named.column))
  counts = columns.filter_map(column => column.children)
  rows = "family,year,complete,sons,daughters,wards\n8,16,yes,1,2,4\n"
  outcome = run_on(rows, "-g 1 {arguments.join(" ")}")
  if Set.of(counts).size == columns.size {
    expect outcome.exit_code == 0 and outcome.stdout.contains("Families  {counts.sum()}\n")
  } else {
    expect outcome.exit_code == 2 and outcome.stdout == ""
  }
}

test "the last value counts for a repeated option that takes a number" with scenarios {
  last = "-g 2 --few 1 --start 1705 --period-years 20 --survival 50 --digits 1"
  expect run_on_file(
    parish,
    "-g 3 --few 2 --start 1600 --period-years 5 --survival 99 --digits 9 {last}",
  ) == run_on_file(parish, last)
}

test "a heading's case doesn't matter, in any alphabet" with scenarios {
  (heading, option) = each(("SÖHNE", "söhne"), ("söhne", "SÖHNE"), ("Сыновья", "сыновья"))
  expect run_on("family,year,{heading}\nAsh,1700,2\n", "--heirs {option}").stdout
    .contains("1 family: 1 counted")
}

test "the user chooses how many generations, and how long a fraction" with scenarios {
  expect run_on_file(parish, "-g 1").stdout.ends_with("died out\nGeneration 1: 1/4\n")
  expect run_on_file(parish, "--digits 3").stdout.ends_with("""
    Generation 3: 77/128
    Working out the rest takes more than 3 digits below the line. Raise --digits to see them.

    """)
}

test "a fraction keeps its generation when an earlier one is left out" with scenarios {
  // The second generation's is 13/27, and the third period is all childless.
  rows = "family,year,sons\nA,1700,0\nB,1700,1\nC,1700,2\nD,1730,0\nE,1730,2\nF,1730,3\nG,1760,0\n"
  expect run_on(rows, "-g 4 --digits 1").stdout.ends_with("""
    Exact chance of having died out
    Generation 1: 1/3
    Generation 3: 1
    Generation 4: 1
    Working out the rest takes more than 1 digit below the line. Raise --digits to see them.

    """)
  expect run_on(rows, "-g 4 --digits 2").stdout
    .ends_with("Generation 1: 1/3\nGeneration 2: 13/27\nGeneration 3: 1\nGeneration 4: 1\n")
}

test "a short fraction that's left out for a long step isn't called long itself" with scenarios {
  // The second generation's is 1/4, which is 1/6 + 5/6 of 1/10.
  rows =
    "family,year,sons\nA,1700,0\n" + "B,1700,1\n".repeat(5) + "C,1730,0\n" + "D,1730,1\n".repeat(9)
  expect run_on(rows, "-g 2 --digits 2").stdout.ends_with("Generation 2: 1/4\n")
  expect run_on(rows, "-g 2 --digits 1").stdout.ends_with("""
    Generation 1: 1/6
    Working out the rest takes more than 1 digit below the line. Raise --digits to see them.

    """)
}

test "the user chooses the chance of survival" with scenarios {
  expect run_on_file(parish, "-g 1 --survival 93.75").stdout.contains(
    "93.75% survival\n         1  1700-1729  25.0000%     75.0000%                             2\n"
  )
  expect run_on("family,year,sons\nAsh,1700,0\n").stdout
    .contains("100%           0%        no number is enough\n")
}

test "the user chooses how many bearers are a few" with scenarios {
  expect run_on_file(parish, "-g 1 --few 1").stdout.contains("""
    Generation  Period     Died out  1 bearer  Founders for 95% survival
             1  1700-1729  25.0000%  25.0000%                          3
    """)
}

test "a gap in the records stops the forecast" with scenarios {
  outcome = run_on_file(parish, "--period-years 10")
  expect outcome.exit_code == 1
  expect outcome.stdout.ends_with("1740-1749      none\n1750-1759         1  0  0  1\n")
  expect outcome.stderr.starts_with("surname-odds: no complete family is in 1740-1749.")
}

test "incomplete families are listed even when there are no others" with scenarios {
  outcome = run_on("family,year,sons\nAsh,1700,?\n")
  expect outcome.exit_code == 1
  expect outcome.stdout.ends_with("   2  Ash     sons is \"?\", not a count\n")
  expect outcome.stderr == "surname-odds: there are no families to count\n"
}

test "a row that's too short to have a name is still listed" with scenarios {
  expect run_on("year,sons,family\n1700,1,Ash\n1700\n").stdout
    .contains("   3          the row has 1 cell, and the header has 3\n")
}

test "lines that quotes have joined are listed under the count of families" with scenarios {
  rows = "family,year,sons,notes\nAsh,1700,1,\"torn\nBirch,1700,0\nCole,1700,2\"\nDunn,1700,2,x\n"
  expected = """
    The name passes to: sons
    2 families: 2 counted, 0 set aside
    Quotes join these lines into one row: 2-4

    Families by number of heirs
    Period     Families  1  2
    1700-1729         2  1  1

    One founder's line, if families are independent
    Generation  Period     Died out  1-3 bearers  Founders for 95% survival
             1  1700-1729        0%         100%                          1

    Exact chance of having died out
    Generation 1: 0

    """
  expect run_on(rows, "-g 1") == CommandResult { stdout: expected }
}

test "every kind of row is listed as joined, even with no forecast" with scenarios {
  rows = """
    family,year,sons,"notes
    and sources"
    Ash,1690,1,"page is torn
    see the copy"

    Birch,1700,?,"ink has run
    ask the vicar
    or his clerk"
    Cole,1705,0,
    Dunn,1765,2,
    """
  expected = """
    The name passes to: sons
    4 families: 2 counted, 1 set aside, 1 left out as earlier than 1700
    Quotes join these lines into one row: 1-2, 3-4, 6-8

    Set aside as incomplete
    Line  Family  Why
       6  Birch   sons is "?", not a count

    Families by number of heirs
    Period     Families  0  2
    1700-1729         1  1  0
    1730-1759      none
    1760-1789         1  0  1

    """
  outcome = run_on(rows, "--start 1700")
  expect outcome.exit_code == 1 and outcome.stderr.contains("1730-1759")
  expect outcome.stdout == expected
}

table Piece  | text: Str {
  line_break | "\n"
  short_row  | "\nBirch,1700,0"
  word       | "torn"
  comma      | ", "
  quote      | "\"\""
  crlf       | "\r\n"
  lone_cr    | "\r"
}

table Cells | text: Str {
  counted   | "Ash,1700,1,"
  set_aside | "Elm,1700,?,"
  left_out  | "Oak,1690,1,"
  too_few   | "Yew,"
  blank     | ",,,"
  nothing   | ""
}

type Note = List<Piece> where it.size <= 4
type NotedRows = List<NotedRow> where it.size <= 5

data NotedRow { cells: Cells, note: Note?, ends_in_crlf: Bool }

fn in_quotes(note: Note) -> Text { "\"{note.map(piece => piece.text).join("")}\"" }

fn NotedRow.text(self) -> Text {
  note = if @note is some(pieces) { in_quotes(pieces) } else { "" }
  "{@cells.text}{note}{if @ends_in_crlf { "\r\n" } else { "\n" }}"
}

fn NotedRow.is_filled(self) -> Bool {
  @cells is not :blank | :nothing
    or (@note is some(pieces) and pieces.any(piece => not piece.text.is_blank()))
}

// Goes by the file's lines alone. A row runs on for as long as a quote is open.
fn plain_joined(text: Str) -> List<Text> {
  var ranges = List<Text>(), first = 1, quotes = 0
  for at, line in text.split('\n').list() {
    quotes += line.count("\"")
    if quotes % 2 == 1 { continue }
    if first <= at { ranges.push("{first}-{at + 1}") }
    first = at + 2
  }

  ranges
}

test "each filled line is the header or a family, or is listed as joined" (
  heading: Note,
  rows: NotedRows,
) with scenarios {
  var text = "family,year,sons,{in_quotes(heading)}\n"
  for row in rows { text.add(row.text()) }
  ranges = plain_joined(text)
  outcome = run_on(text, "--start 1700 -g 1")
  if outcome.stderr.contains("a quote runs on") {
    expect outcome.exit_code == 1 and outcome.stdout == "" and not ranges.is_empty()
    return
  }

  summary = outcome.stdout.cut_text("\n\n").0.lines()
  expect summary[1].starts_with("{rows.count(row => row.is_filled())} famil")
  expect summary[2..].join("\n")
    == if ranges.is_empty() {
      ""
    } else {
      "Quotes join these lines into one row: {ranges.join(", ")}"
    }
}

test "a family's name can't stop the report or control the terminal" with scenarios {
  expect run_on_file(latin1).stdout.contains("M\u{fffd}ller")
  expect run_on("family,year,sons\nA\u{1b}[2J,1700,?\n").stdout.contains("A\u{fffd}[2J")
}

test "records that can't be used exit with 1" with scenarios {
  expect run_on_file(parish, "--heirs boys") == CommandResult {
    exit_code: 1,
    stderr: "surname-odds: the first row has no column called boys\n",
  }

  expect run_on("family,year,sons,Year\n") == CommandResult {
    exit_code: 1,
    stderr: "surname-odds: the first row has two columns called year\n",
  }

  expect run_on("family,year,sons\nAsh,\",1\nElm,\",0\n") == CommandResult {
    exit_code: 1,
    stderr: "surname-odds: line 2: a quote runs on into the next rows. Remove it, or close it on the same line\n",
  }

  unclosed = run_on("family,year,sons\n\"Ash,1700,1\n")
  expect unclosed.exit_code == 1 and unclosed.stderr.contains("line 2")
}

test "a heading that may be the complete mark stops the run, and is quoted" with scenarios {
  heading = each("completed", "Complete (Y/N)", "incomplete")
  rows = "family,year,sons,{heading}\nAsh,1700,0,no\nDunn,1700,2,yes\n"
  expect run_on(rows) == CommandResult {
    exit_code: 1,
    stderr: "surname-odds: the column \"{heading}\" may mark which families are complete. Rename it to complete, or to something else if it isn't that mark\n",
  }
}

test "beside the complete column, another heading with that word is ignored" with scenarios {
  rows = """
    family,year,sons,Date completed,Complete?
    Ash,1700,0,May,no
    Birch,1705,0,,yes
    Cole,1710,1,June,y
    Dunn,1720,2,June,yes
    """
  expected = """
    The name passes to: sons
    4 families: 3 counted, 1 set aside

    Set aside as incomplete
    Line  Family  Why
       2  Ash     complete is "no", not yes

    Families by number of heirs
    Period     Families  0  1  2
    1705-1734         3  1  1  1

    One founder's line, if families are independent
    Generation  Period     Died out  1-3 bearers  Founders for 95% survival
             1  1705-1734  33.3333%     66.6667%                          3

    Exact chance of having died out
    Generation 1: 1/3

    """
  expect run_on(rows, "-g 1") == CommandResult { stdout: expected }
}

fn past_limit(option: Str, limit: Int) -> CommandResult {
  CommandResult {
    exit_code: 2,
    stderr: "surname-odds: {option} must be a whole number from 1 to {limit} (see --help)\n",
  }
}

test "too many generations or bearers are refused, with the limit" with scenarios {
  expect run_on_file(parish, "-g 101") == past_limit("--generations", 100)
  expect run_on_file(parish, "--few 51") == past_limit("--few", 50)
  expect run_on_file(parish, "-g 1900") == past_limit("--generations", 100)
}

test "any wrong value of --generations or --few is refused, with the limit" with scenarios {
  value = each("0", "-1", "10000000000", "99999999999999999999", "1.5", "five", "''")
  expect run_line("- --generations {value}") == past_limit("--generations", 100)
  expect run_line("- --few {value}") == past_limit("--few", 50)
}

test "100 generations and 50 bearers are allowed" with scenarios {
  expect run_on_file(parish, "-g 100").stdout.contains("\n       100  1730-1759*  ")
  expect run_on_file(parish, "--few 50").stdout.contains("  1-50 bearers  ")
}

test "a wrong command line exits with 2" with scenarios {
  arguments = each(
    "",
    "missing.csv",
    "parish.csv --heirs sons,Sons",
    "parish.csv --heirs sons,",
    "parish.csv --period-years 0",
    "parish.csv --start 17000",
    "parish.csv --end 10000",
    "parish.csv --end=-1",
    "parish.csv --end c.1790",
    "parish.csv --generations 0",
    "parish.csv --few 0",
    "parish.csv --survival 0",
    "parish.csv --survival 100",
    "parish.csv --survival 95.00001",
  )
  outcome = run_line(arguments, files: [("parish.csv", parish)])
  expect outcome.exit_code == 2 and outcome.stdout == ""
}

test "--end leaves later families out of the tallies, and keeps its own year" with scenarios {
  rows = """
    family,year,sons
    John Ash,1700,2
    Tom Oak,1712,0
    Will Ash,1731,1
    Ned Elm,1750,2
    Sam Ash,1762,0
    Hugh Elm,1789,2
    Dan Elm,1790,0
    """
  expected = """
    The name passes to: sons
    7 families: 6 counted, 0 set aside, 1 left out as later than 1789

    Families by number of heirs
    Period     Families  0  1  2
    1700-1729         2  1  0  1
    1730-1759         2  0  1  1
    1760-1789         2  1  0  1

    One founder's line, if families are independent
    Generation  Period      Died out  1-3 bearers  Founders for 95% survival
             1  1700-1729   50.0000%     50.0000%                          5
             2  1730-1759   50.0000%     37.5000%                          5
             3  1760-1789   57.0313%     18.7500%                          6
             4  1760-1789*  62.8937%     14.2822%                          7
    * No family this late is in the tallies, so the last period is used again.

    Exact chance of having died out
    Generation 1: 1/2
    Generation 2: 1/2
    Generation 3: 73/128
    Generation 4: 20609/32768

    """
  expect run_on(rows, "--end 1789 -g 4") == CommandResult { stdout: expected }
}

test "the summary gives the families that are too early, and then those too late" with scenarios {
  rows = """
    family,year,sons
    Old Yew,1690,3
    John Ash,1700,2
    Tom Oak,1712,0
    Al Fir,1720,?
    Will Ash,1731,1
    Sam Ash,1762,0
    Hugh Elm,1789,2
    Dan Elm,1790,0
    Kit Elm,1801,1
    """
  expected = """
    The name passes to: sons
    9 families: 5 counted, 1 set aside, 1 left out as earlier than 1700, 2 left out as later than 1789

    Set aside as incomplete
    Line  Family  Why
       5  Al Fir  sons is "?", not a count

    Families by number of heirs
    Period     Families  0  1  2
    1700-1729         2  1  0  1
    1730-1759         1  0  1  0
    1760-1789         2  1  0  1

    One founder's line, if families are independent
    Generation  Period     Died out  1-3 bearers  Founders for 95% survival
             1  1700-1729  50.0000%     50.0000%                          5
             2  1730-1759  50.0000%     50.0000%                          5
             3  1760-1789  62.5000%     25.0000%                          7

    Exact chance of having died out
    Generation 1: 1/2
    Generation 2: 1/2
    Generation 3: 5/8

    """
  expect run_on(rows, "--start 1700 --end 1789 -g 3") == CommandResult { stdout: expected }
}

test "the last --end counts, may fall inside a period, and holds for a name's chances"
    with scenarios {
  rows = """
    family,year,sons
    John Ash,1700,2
    Tom Oak,1712,0
    Will Ash,1731,1
    Ned Elm,1745,0
    Hugh Elm,1746,3
    """
  expected = """
    The name passes to: sons
    5 families: 4 counted, 0 set aside, 1 left out as later than 1745

    Families by number of heirs
    Period     Families  0  1  2
    1700-1729         2  1  0  1
    1730-1759         2  1  1  0

    One founder's line, if families are independent
    Generation  Period      Died out  1-3 bearers  Founders for 95% survival
             1  1700-1729   50.0000%     50.0000%                          5
             2  1730-1759   62.5000%     37.5000%                          7
             3  1730-1759*  78.1250%     21.8750%                         13
    * No family this late is in the tallies, so the last period is used again.

    Exact chance of having died out
    Generation 1: 1/2
    Generation 2: 5/8
    Generation 3: 25/32

    The name Ash, from 1 founding family
    Generation  Period      Families  Heirs  Died out  1-3 bearers
             1  1700-1729          1      2  50.0000%     50.0000%
             2  1730-1759          1      1  62.5000%     37.5000%
             3  1760-1789*         -      -  78.1250%     21.8750%
    * No family this late is in the tallies, so the last period is used again.
    Last recorded in 1730-1759, with heirs.

    """
  expect run_on(rows, "--end 1800 --end 1745 -g 3 --surname Ash")
    == CommandResult { stdout: expected }
}

test "the tallies stop at the last period with a counted family, even before --end" with scenarios {
  rows = """
    family,year,sons
    John Ash,1700,2
    Tom Oak,1712,0
    Kit Elm,1795,1
    """
  expected = """
    The name passes to: sons
    3 families: 2 counted, 0 set aside, 1 left out as later than 1770

    Families by number of heirs
    Period     Families  0  2
    1700-1729         2  1  1

    One founder's line, if families are independent
    Generation  Period      Died out  1-3 bearers  Founders for 95% survival
             1  1700-1729   50.0000%     50.0000%                          5
             2  1700-1729*  62.5000%     25.0000%                          7
    * No family this late is in the tallies, so the last period is used again.

    Exact chance of having died out
    Generation 1: 1/2
    Generation 2: 5/8

    """
  expect run_on(rows, "--end 1770 -g 2") == CommandResult { stdout: expected }
}

test "an --end that leaves nobody out changes only the footnote" with scenarios {
  rows = """
    family,year,sons
    John Ash,1700,2
    Tom Oak,1712,0
    Will Ash,1731,1
    Ned Elm,1745,0
    Hugh Elm,1746,3
    """
  expected = """
    The name passes to: sons
    5 families: 5 counted, 0 set aside

    Families by number of heirs
    Period     Families  0  1  2  3
    1700-1729         2  1  0  1  0
    1730-1759         3  1  1  0  1

    One founder's line, if families are independent
    Generation  Period      Died out  1-3 bearers  Founders for 95% survival
             1  1700-1729   50.0000%     50.0000%                          5
             2  1730-1759   55.5556%     27.7778%                          6
             3  1730-1759*  60.4329%     17.4364%                          6
    * No family this late is in the tallies, so the last period is used again.

    Exact chance of having died out
    Generation 1: 1/2
    Generation 2: 5/9
    Generation 3: 3965/6561

    """
  expect run_on(rows, "--end 1746 -g 3") == CommandResult { stdout: expected }
}

test "an --end that leaves no family to count is refused" with scenarios {
  rows = """
    family,year,sons
    John Ash,1700,2
    Tom Oak,1712,0
    Kit Elm,1795,1
    """
  expected = """
    The name passes to: sons
    3 families: 0 counted, 0 set aside, 3 left out as later than 1699

    """
  expect run_on(rows, "--end 1699") == CommandResult {
    exit_code: 1,
    stdout: expected,
    stderr: "surname-odds: there are no families to count\n",
  }
}

test "an --end before --start is a wrong option" with scenarios {
  rows = "family,year,sons\nJohn Ash,1700,2\nTom Oak,1712,0\nKit Elm,1795,1\n"
  arguments = each("--start 1701 --end 1700", "--end 1800 --end 1700 --start 1701")
  expect run_on(rows, arguments) == CommandResult {
    exit_code: 2,
    stderr: "surname-odds: --end is before --start (see --help)\n",
  }
}

test "--end may be any year, even that of --start" with scenarios {
  rows = "family,year,sons\nAsh,0,1\nElm,9999,1\n"
  (arguments, counts) = each(
    ("--end 0", "1 counted, 0 set aside, 1 left out as later than 0"),
    ("--end 9999", "2 counted, 0 set aside"),
    ("--end 0 --start 9999 --end 9999", "1 counted, 0 set aside, 1 left out as earlier than 9999"),
  )
  outcome = run_on(rows, "-g 1 {arguments}")
  expect outcome.exit_code == 0 and outcome.stdout.lines()[1] == "2 families: {counts}"
}

test "--help shows --end" with scenarios {
  expect run_line("--help").stdout.contains("\n  --end YEAR  ")
}

test "an incomplete family is set aside and listed, even after --end" with scenarios {
  expect run_on_file(parish, "--end 1720").stdout.contains("""
    7 families: 3 counted, 1 set aside, 3 left out as later than 1720

    Set aside as incomplete
    Line  Family  Why
       6  Elm     sons is blank
    """)
}

test "a name's families after --end are in its record, but not in the tallies" with scenarios {
  rows = "family,year,sons\nAsh,1700,0\nOak,1705,2\nAsh,1765,3\nElm,1770,1\n"
  expect run_on(rows, "--end 1710 -g 3 --surname Ash").stdout.ends_with("""
    The name Ash, from 1 founding family
    Generation  Period      Families  Heirs  Died out  1-3 bearers
             1  1700-1729          1      0  50.0000%     50.0000%
             2  1730-1759*         -      -  62.5000%     25.0000%
             3  1760-1789*         1      3  69.5313%     15.6250%
    * No family this late is in the tallies, so the last period is used again.
    Last recorded in 1760-1789, with heirs.

    """)
  expect run_on(rows, "--end 1710 -g 1 --surname Elm").stdout.ends_with("""
    The name Elm, from 1 founding family
    Generation  Period      Families  Heirs  Died out  1-3 bearers
             1  1760-1789*         1      1  50.0000%     50.0000%
    * No family this late is in the tallies, so the last period is used again.
    Last recorded in 1760-1789, with heirs.

    """)
}

fn other_header(line: Int) -> Text {
  "surname-odds: line {line}: this header isn't the same as the first. Put every family under the same columns, in the same order\n"
}

test "a second header in another order stops the run" with scenarios {
  rows = """
    family,year,sons,daughters
    Jo Ash,1700,2,0
    Family,Year,Daughters,Sons
    Al Elm,1700,0,2
    """
  expect run_on(rows, "-g 2") == CommandResult { exit_code: 1, stderr: other_header(3) }
}

test "a second header that's the same as the first is set aside" with scenarios {
  rows = """
    family,year,sons,daughters
    Jo Ash,1700,2,0
    Family,Year,Sons,Daughters
    Al Elm,1700,0,2
    """
  expected = """
    The name passes to: sons
    3 families: 2 counted, 1 set aside

    Set aside as incomplete
    Line  Family  Why
       3  Family  year is "Year", not a year

    Families by number of heirs
    Period     Families  0  2
    1700-1729         2  1  1

    One founder's line, if families are independent
    Generation  Period      Died out  1-3 bearers  Founders for 95% survival
             1  1700-1729   50.0000%     50.0000%                          5
             2  1700-1729*  62.5000%     25.0000%                          7
    * No complete family is this late, so the last period is used again.

    Exact chance of having died out
    Generation 1: 1/2
    Generation 2: 5/8

    """
  expect run_on(rows, "-g 2") == CommandResult { stdout: expected }
}
