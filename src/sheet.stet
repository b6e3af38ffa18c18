// Finds the rows of a CSV file. Its separator, and which quotes are stray, have to be guessed.

import csv
import ./headers
import ./transcript { bytes_of }

const separators: [csv.Separator] = [',', ';', '\t', '|']

// The separator is the one that brings out the columns that every file has.
pub fn separator_of(text: Str) -> csv.Separator {
  separators.max_by(separator => columns_found(text, separator)) else panic("there are separators")
}

// Returns -1 if the header isn't even valid with this separator.
fn columns_found(text: Str, separator: csv.Separator) -> Int {
  var reader = csv.reader(text, separator)
  var joined = List<JoinedLines>()
  has_header = next_filled_row(edit reader, edit joined) catch csv.ParseError(_) { return -1 }
  if not has_header { return 0 }
  names = reader.row.map(heading => headers.column_name(heading))
  Int(names.has("family")) + Int(names.has("year"))
}

// The first and last line of a row that quotes have joined from several.
pub data JoinedLines { first: Size, last: Size }

pub spec fn unread(reader: csv.Reader) -> List<List<List<u8>>> {
  csv.table_of(reader.remaining(), reader.separator_byte()).filter(row => transcript.is_filled(row))
}

pub spec fn is_valid(reader: csv.Reader) -> Bool {
  csv.is_table(reader.remaining(), reader.separator_byte(), max(reader.max_cells, 1))
}

// Skips rows of empty cells, which spreadsheets often leave behind. Adds to `joined` each row of
// several lines that it reads, even one that it skips.
pub fn next_filled_row(edit reader: csv.Reader, edit joined: List<JoinedLines>) -> Bool {
  proved require not reader.is_exact() and not reader.has_failed() and reader.names.is_empty()
  claim if succeeds { not reader.has_failed() and reader.names.is_empty() }
  claim is_valid(old reader) == (succeeds and is_valid(reader))
  claim reader.separator_byte() == (old reader).separator_byte() and not reader.is_exact()
  claim if succeeds {
    unread(old reader) == if result { [bytes_of(reader.row)] + unread(reader) } else { [] }
  }

  while reader.next() {
    invariant reader.separator_byte() == (old reader).separator_byte() and not reader.is_exact()
    invariant unread(reader) == unread(old reader) and is_valid(reader) == is_valid(old reader)

    breaks = reader.row.sum(cell => cell.count("\n"))
    if breaks > 0 {
      joined.push(JoinedLines { first: reader.line, last: reader.line + breaks })
    }

    if reader.row.any(cell => not cell.is_blank()) { return true }
  }

  false
}

// A stray `"`, such as a ditto mark, opens a quoted cell, so the rows up to the next one would
// vanish into it.
pub data StrayQuote { line: Size }

// Tells rows that two stray quotes have run together from a row with a note of several lines.
pub fn hides_rows(row: [Text], separator: csv.Separator, width: Size) -> Bool {
  claim if result {
    any cell in bytes_of(row) { cell.has('\n') }
  }

  if not row.any(cell => cell.has('\n')) { return false }
  if has_ditto_marks(row, separator, width) { return true }

  lines = row.join("{Char(separator)}").lines()
  is_note = row.size == width and row.all(cell => is_prose(cell, separator))
  lines.count(line => line.split(separator).count() >= width) > 1 and not is_note
}

// Unlike a note, what lies between two ditto marks starts where a cell ends. It holds the cells
// between the marks, or if there are none, joins two rows into a wide one.
fn has_ditto_marks(row: [Text], separator: csv.Separator, width: Size) -> Bool {
  row.any(cell => {
    (first_line, some(_)) = cell.cut('\n') else return false
    (after_mark, _) = first_line.cut(separator)
    after_mark.is_blank() and (cell.has(separator) or row.size > width)
  })
}

// In prose, a space follows each comma. That tells nothing in a file whose cells begin with one.
fn is_prose(cell: Str, separator: csv.Separator) -> Bool {
  not cell.starts_with(" ")
    and cell.split(separator).list()[1..].all(rest => rest.trim_start().size < rest.size)
}
