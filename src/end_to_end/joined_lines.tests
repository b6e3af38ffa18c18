// The list of lines that quotes have joined into one row.

import server/scenarios { CommandResult }
import ../main { run_on }

test "lines that quotes have joined are listed under the count of families" with scenarios {
  rows = "family,year,sons,notes\nAsh,1700,1,\"torn\nBirch,1700,0\nCole,1700,2\"\nDunn,1700,2,x\n"
  expected = """
    The name passes to: sons
    2 families: 2 counted, 0 set aside
    Quotes join these lines into one row: 2-4

    Families by number of heirs
    Period     Families  1  2
    1700-1729         2  1  1

    One founder's line, if families are independent
    Generation  Period     Died out  1-3 bearers  Founders for 95% survival
             1  1700-1729        0%         100%                          1

    Exact chance of having died out
    Generation 1: 0

    """
  expect run_on(rows, "-g 1") == CommandResult { stdout: expected }
}

test "every kind of row is listed as joined, even with no forecast" with scenarios {
  rows = """
    family,year,sons,"notes
    and sources"
    Ash,1690,1,"page is torn
    see the copy"

    Birch,1700,?,"ink has run
    ask the vicar
    or his clerk"
    Cole,1705,0,
    Dunn,1765,2,
    """
  expected = """
    The name passes to: sons
    4 families: 2 counted, 1 set aside, 1 left out as earlier than 1700
    Quotes join these lines into one row: 1-2, 3-4, 6-8

    Set aside as incomplete
    Line  Family  Why
       6  Birch   sons is "?", not a count

    Families by number of heirs
    Period     Families  0  2
    1700-1729         1  1  0
    1730-1759      none
    1760-1789         1  0  1

    """
  outcome = run_on(rows, "--start 1700")
  expect outcome.exit_code == 1 and outcome.stderr.contains("1730-1759")
  expect outcome.stdout == expected
}

table Piece  | text: Str {
  line_break | "\n"
  short_row  | "\nBirch,1700,0"
  word       | "torn"
  comma      | ", "
  quote      | "\"\""
  crlf       | "\r\n"
  lone_cr    | "\r"
}

table Cells | text: Str {
  counted   | "Ash,1700,1,"
  set_aside | "Elm,1700,?,"
  left_out  | "Oak,1690,1,"
  too_few   | "Yew,"
  blank     | ",,,"
  nothing   | ""
}

type Note = List<Piece> where it.size <= 4
type NotedRows = List<NotedRow> where it.size <= 5

data NotedRow { cells: Cells, note: Note?, ends_in_crlf: Bool }

fn in_quotes(note: Note) -> Text { "\"{note.map(piece => piece.text).join("")}\"" }

fn NotedRow.text(self) -> Text {
  note = if @note is some(pieces) { in_quotes(pieces) } else { "" }
  "{@cells.text}{note}{if @ends_in_crlf { "\r\n" } else { "\n" }}"
}

fn NotedRow.is_filled(self) -> Bool {
  @cells is not :blank | :nothing
    or (@note is some(pieces) and pieces.any(piece => not piece.text.is_blank()))
}

// Goes by the file's lines alone. A row runs on for as long as a quote is open.
fn plain_joined(text: Str) -> List<Text> {
  var ranges = List<Text>(), first = 1, quotes = 0
  for at, line in text.split('\n').list() {
    quotes += line.count("\"")
    if quotes % 2 == 1 { continue }
    if first <= at { ranges.push("{first}-{at + 1}") }
    first = at + 2
  }

  ranges
}

test "each filled line is the header or a family, or is listed as joined" (
  heading: Note,
  rows: NotedRows,
) with scenarios {
  var text = "family,year,sons,{in_quotes(heading)}\n"
  for row in rows { text.add(row.text()) }
  ranges = plain_joined(text)
  outcome = run_on(text, "--start 1700 -g 1")
  if outcome.stderr.contains("a quote runs on") {
    expect outcome.exit_code == 1 and outcome.stdout == "" and not ranges.is_empty()
    return
  }

  summary = outcome.stdout.cut_text("\n\n").0.lines()
  expect summary[1].starts_with("{rows.count(row => row.is_filled())} famil")
  expect summary[2..].join("\n")
    == if ranges.is_empty() {
      ""
    } else {
      "Quotes join these lines into one row: {ranges.join(", ")}"
    }
}
