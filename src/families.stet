// Reads one row as a family, or gives the reason that its record is incomplete.

import unicode
import ./headers { Header }
import ./transcript { bytes_of }

pub type Year = Int where 0 <= it <= 9999

// A family whose record is complete. Its heirs are the children who pass the name on.
pub data Family { year: Year, heirs: Size }

pub type Reason =
  | wrong_cell_count(found: Size, expected: Size)
  | not_marked_complete(cell: Text)
  | unknown_year(cell: Text)
  | unknown_heirs(column: Text, cell: Text)

pub spec fn Family.is_read_from(
  self,
  row: [List<u8>],
  header: [List<u8>],
  heir_columns: [Text],
) -> Bool {
  @year == transcript.year(header, row) and @heirs == transcript.heirs(header, row, heir_columns)
}

pub fn Family.read(header: Header, row: [Text]) -> Family {
  spec cells = bytes_of(row)
  claim succeeds == transcript.is_complete(header.headings, cells, header.heir_columns)
  claim if succeeds {
    result.is_read_from(cells, header.headings, header.heir_columns)
  }

  // With a cell too many or too few, the others may be under the wrong headings.
  if row.size != header.names.size { fail Reason.wrong_cell_count(row.size, header.names.size) }
  if header.complete is some(at) and not says_yes(row[at]) {
    fail Reason.not_marked_complete(unicode.trim(row[at]))
  }

  year = year_in(row[header.year]) else fail Reason.unknown_year(unicode.trim(row[header.year]))
  var heirs: Size = 0
  for done, at in header.heirs {
    invariant heirs == transcript.heirs(header.headings, cells, header.heir_columns[..done])
    invariant every name in header.heir_columns[..done] {
      transcript.is_number(transcript.cell(header.headings, cells, name))
    }

    heirs = plus_cell(heirs, row[at])
      else fail Reason.unknown_heirs(header.names[at], unicode.trim(row[at]))
  }

  Family { year, heirs }
}

fn says_yes(cell: Str) -> Bool {
  mark = unicode.trim(cell)
  mark.equals_no_case_ascii("yes") or mark.equals_no_case_ascii("y")
}

// Accepts only digits, so that a blank, a dash, "?" and "2+" are all unknown.
fn number_in(cell: Str) -> Size? {
  claim if result is some(n) { parsed_int(unicode.trim(cell)) == n }
  claim (result is not none)
    == (transcript.is_number(unicode.trim(cell))
      and value_of_digits(unicode.trim(cell), 10) <= 1 << 56)
  claim if result is some(n) { n == value_of_digits(unicode.trim(cell), 10) }

  Size.of(try unicode.trim(cell).parse_digits(10))
}

pub fn year_in(cell: Str) -> Year? { Year.of(try number_in(cell)) }

fn plus_cell(total: Size, cell: Str) -> Size? { Size.of(total + try number_in(cell)) }
