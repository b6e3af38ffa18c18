// Reads transcribed records, one family to a row, and sets aside those that are incomplete.

import csv

pub type Year = Int where 0 <= it <= 9999

// A family whose record is complete. Its heirs are the children who pass the name on.
pub data Family { year: Year, heirs: Size }

pub data SetAside { line: Size, name: Text, reason: Reason }

pub type Reason =
  | wrong_cell_count(found: Size, expected: Size)
  | not_marked_complete(cell: Text)
  | unknown_year(cell: Text)
  | unknown_heirs(column: Text, cell: Text)

pub data Records { families: List<Family> = [], set_aside: List<SetAside> = [] }

pub type HeaderError = missing_column(Text) | repeated_column(Text)

// A lone `"` opens a quoted cell, so the rows up to the next one would vanish into it.
pub data DittoMark { line: Size }

// Column names are in lower case, with no spaces around them.
data Header { names: List<Text>, family: Size, year: Size, complete: Size?, heirs: List<Size> }

// Reads CSV text. A family's heirs are the total of its cells in `heir_columns`.
pub fn read(text: Str, heir_columns: [Text]) -> Records {
  separator = separator_of(text)
  var reader = csv.reader(text, separator)
  if not next_filled_row(edit reader) { fail HeaderError.missing_column("family") }
  width = reader.row.size
  if hides_rows(reader.row, separator, width) { fail DittoMark { line: reader.line } }
  header = read_header(reader.row, heir_columns)

  var records = Records {}
  while next_filled_row(edit reader) {
    if hides_rows(reader.row, separator, width) { fail DittoMark { line: reader.line } }
    records.add(header, reader.row, reader.line)
  }

  records
}

// Only the first row is asked, since the others may be full of commas.
fn separator_of(text: Str) -> csv.Separator {
  rows = text.trim_prefix("\u{feff}").trim_start()
  var is_quoted = false
  for at, byte in rows.bytes {
    if byte == '"' { is_quoted = not is_quoted }
    if byte == '\n' and not is_quoted { return csv.guess_separator(rows[..at]) }
  }

  csv.guess_separator(rows)
}

// Spots what lies between two ditto marks. Unlike a note of several lines, it starts where a cell
// ends. It holds the cells between the marks, or if there are none, joins two rows into a wide one.
fn hides_rows(row: [Text], separator: csv.Separator, width: Size) -> Bool {
  row.any(cell => {
    (first_line, some(_)) = cell.cut('\n') else return false
    (after_mark, _) = first_line.cut(separator)
    after_mark.is_blank() and (cell.has(separator) or row.size > width)
  })
}

// Skips rows of empty cells, which spreadsheets often leave behind.
fn next_filled_row(edit reader: csv.Reader) -> Bool {
  while reader.next() {
    if reader.row.any(cell => not cell.is_blank()) { return true }
  }

  false
}

fn read_header(row: [Text], heir_columns: [Text]) -> Header {
  names = row.map(name => name.trim().lower_ascii())
  Header {
    family: find_column(names, "family"),
    year: find_column(names, "year"),
    complete: if names.has("complete") { find_column(names, "complete") } else { none },
    heirs: heir_columns.map(name => find_column(names, name)),
    names,
  }
}

fn find_column(names: [Text], name: Str) -> Size {
  if names.count(other => other == name) > 1 { fail HeaderError.repeated_column(name) }
  names.find_where(other => other == name) else fail HeaderError.missing_column(name)
}

fn Records.add(edit self, header: Header, row: [Text], line: Size) {
  // Each row is either counted or listed, and never both.
  claim @families.size + @set_aside.size == old @families.size + old @set_aside.size + 1
  claim (old @families).is_prefix_of(@families) and (old @set_aside).is_prefix_of(@set_aside)
  claim if @set_aside.size > old @set_aside.size { @set_aside[old @set_aside.size].line == line }

  // A family is only counted with the heirs that its row spells out.
  claim if @families.size > old @families.size {
    spells_out(header, row, @families[old @families.size].heirs)
  }

  family = read_family(header, row) catch reason {
    name = (row.get(header.family) else "").trim()
    @set_aside.push(SetAside { line, name, reason })
    return
  }

  @families.push(family)
}

// Says that the row is whole, that it isn't marked as incomplete, and that every cell of heirs
// holds a number, with this total.
spec fn spells_out(header: Header, row: [Text], heirs: Int) -> Bool {
  row.size == header.names.size
    and (if header.complete is some(at) { at < row.size and says_yes(row[at]) } else { true })
    and (every at in header.heirs { at < row.size and number_in(row[at]) is not none })
    and heirs == header.heirs.sum(at => if at < row.size { number_in(row[at]) else 0 } else { 0 })
}

fn read_family(header: Header, row: [Text]) -> Family {
  claim if succeeds { spells_out(header, row, result.heirs) }

  // With a cell too many or too few, the others may be under the wrong headings.
  if row.size != header.names.size { fail Reason.wrong_cell_count(row.size, header.names.size) }
  if header.complete is some(at) and not says_yes(row[at]) {
    fail Reason.not_marked_complete(row[at].trim())
  }

  year = year_in(row[header.year]) else fail Reason.unknown_year(row[header.year].trim())
  var heirs: Size = 0
  for at in header.heirs {
    heirs =
      plus_cell(heirs, row[at]) else fail Reason.unknown_heirs(header.names[at], row[at].trim())
  }

  Family { year, heirs }
}

fn says_yes(cell: Str) -> Bool {
  cell.trim().equals_no_case_ascii("yes") or cell.trim().equals_no_case_ascii("y")
}

// Accepts only digits, so that a blank, a dash, "?" and "2+" are all unknown.
fn number_in(cell: Str) -> Size? {
  claim if result is some(n) { parsed_int(cell.trim()) == n }

  Size.of(try cell.trim().parse_digits(10))
}

fn year_in(cell: Str) -> Year? { Year.of(try number_in(cell)) }

fn plus_cell(total: Size, cell: Str) -> Size? { Size.of(total + try number_in(cell)) }
