// Reads transcribed records, one family to a row, and sets aside those that are incomplete.

import csv
import unicode
import ./families { Family, Reason }
import ./headers { Header, HeaderError, OtherHeader }
import ./sheet { JoinedLines, StrayQuote }
import ./surnames { Sighting, Surname }
import ./transcript { bytes_of }

pub data SetAside { line: Size, name: Text, reason: Reason }

pub data Records {
  families: List<Family> = [],
  set_aside: List<SetAside> = [],
  joined: List<JoinedLines> = [],
  sightings: List<Sighting> = [],
  may_hide_name: Bool = false,  // The file has lost letters, which could be some of the name's.
}

// Says that the complete rows are counted, with their own years and heirs, and that the others are
// listed by name. Each is there once, in the order of the file.
pub spec fn Records.account_for(
  self,
  header: [List<u8>],
  rows: [List<List<u8>>],
  heir_columns: [Text],
) -> Bool {
  complete = rows.filter(row => transcript.is_complete(header, row, heir_columns))
  incomplete = rows.filter(row => not transcript.is_complete(header, row, heir_columns))
  @families.size == complete.size
    and @set_aside.size == incomplete.size
    and (every at, family in @families { family.is_read_from(complete[at], header, heir_columns) })
    and every at, family in @set_aside {
      family.name == transcript.cell(header, incomplete[at], "family")
    }
}

// Says that these are the families that bear or mention the name, each once, in the order of the
// file.
pub spec fn are_sightings_in(
  sightings: [Sighting],
  header: [List<u8>],
  rows: [List<List<u8>>],
  heir_columns: [Text],
  spellings: [Text],
) -> Bool {
  named = rows.filter(row => transcript.shows_name(header, row, spellings))
  sightings.size == named.size and every at, family in sightings {
    family.is_read_from(named[at], header, heir_columns, spellings)
  }
}

// Says that each complete family of the name is one of these.
pub spec fn are_among(sightings: [Sighting], families: [Family]) -> Bool {
  every sighting in sightings {
    if sighting is :complete(family) { families.has(family) }
  }
}

// Reads CSV text. A family's heirs are the total of its cells in `heir_columns`. With no
// `spellings`, no surname is followed.
pub fn read(text: Str, heir_columns: [Text], spellings: [Text] = []) -> Records
    fails csv.ParseError | HeaderError | StrayQuote | OtherHeader {
  spec rows = transcript.rows_of(text, sheet.separator_of(text))
  claim if succeeds {
    rows.size >= 1 and result.account_for(rows[0], rows[1..], heir_columns)
  }

  claim if succeeds {
    are_sightings_in(result.sightings, rows[0], rows[1..], heir_columns, spellings)
  }

  claim if succeeds { are_among(result.sightings, result.families) }

  // The name is only taken to be safe if it's all ASCII, or if no letter of the file is lost.
  claim if succeeds {
    (not result.may_hide_name)
      == (not text.contains("\u{fffd}") or every spelling in spellings { spelling.is_ascii() })
  }

  // No row is lost, or taken twice.
  claim if succeeds {
    result.families.size + result.set_aside.size == rows.size - 1
  }

  // A heading with "complete" in it is never ignored, unless the file has that column itself.
  claim if succeeds {
    transcript.times_named(rows[0], "complete") == 1
      or every heading in rows[0] { not transcript.may_be_mark(heading, heir_columns) }
  }

  // No family is read from below a header that differs from the first.
  claim if succeeds {
    every row in rows[1..] { not transcript.is_other_header(rows[0], row) }
  }

  // A file is only refused for its columns, for another header, for a cell of several lines, or if
  // it isn't CSV.
  spec has_columns = rows.size >= 1 and transcript.has_columns(rows[0], heir_columns, spellings)
  claim if succeeds { has_columns }
  claim if fails HeaderError(_) { not has_columns }
  claim if fails OtherHeader(_) {
    any row in rows[1..] { transcript.is_other_header(rows[0], row) }
  }

  claim if fails StrayQuote(_) {
    any row in rows {
      any cell in row { cell.has('\n') }
    }
  }

  claim if fails csv.ParseError(_) {
    not sheet.is_valid(csv.reader(text, sheet.separator_of(text)))
  }

  separator = sheet.separator_of(text)
  var reader = csv.reader(text, separator)
  var records = Records { may_hide_name: surnames.may_hide(text, spellings) }
  if not sheet.next_filled_row(edit reader, edit records.joined) {
    fail HeaderError.missing_column("family")
  }

  width = reader.row.size
  if sheet.hides_rows(reader.row, separator, width) { fail StrayQuote { line: reader.line } }
  header = Header.read(reader.row, heir_columns, spellings)
  surname = Surname.of(spellings)

  spec var done = 1
  while sheet.next_filled_row(edit reader, edit records.joined) {
    invariant sheet.is_valid(reader) == sheet.is_valid(csv.reader(text, separator))
    invariant 1 <= done <= rows.size and sheet.unread(reader) == rows[done..]
    invariant every row in rows[1..done] { not transcript.is_other_header(rows[0], row) }
    invariant records.account_for(rows[0], rows[1..done], heir_columns)
    invariant are_sightings_in(records.sightings, rows[0], rows[1..done], heir_columns, spellings)
    invariant are_among(records.sightings, records.families)

    if sheet.hides_rows(reader.row, separator, width) { fail StrayQuote { line: reader.line } }
    prove bytes_of(reader.row) == rows[done]
    if header.is_contradicted_by(reader.row) { fail OtherHeader { line: reader.line } }
    records.add(header, reader.row, reader.line)
    if surname.sighting_in(header, reader.row, reader.line) is some(sighting) {
      records.sightings.push(sighting)
    }

    // This row adds to those that show the name just when it shows it.
    proof filter_join(
      rows[1..done],
      [rows[done]],
      row => transcript.shows_name(rows[0], row, spellings),
    )
    prove rows[1..done + 1] == rows[1..done] + [rows[done]]
    spec done += 1
  }

  records
}

fn Records.add(edit self, header: Header, row: [Text], line: Size) {
  // Each row is either counted or listed, and never both.
  claim @families.size + @set_aside.size == old @families.size + old @set_aside.size + 1
  claim (old @families).is_prefix_of(@families) and (old @set_aside).is_prefix_of(@set_aside)
  claim if @set_aside.size > old @set_aside.size { @set_aside[old @set_aside.size].line == line }

  spec cells = bytes_of(row)
  claim if transcript.is_complete(header.headings, cells, header.heir_columns) {
    @families.size > old @families.size
      and @families[old @families.size].is_read_from(cells, header.headings, header.heir_columns)
  } else {
    @set_aside.size > old @set_aside.size
      and @set_aside[old @set_aside.size].name == transcript.cell(header.headings, cells, "family")
  }

  family = Family.read(header, row) catch reason {
    name = unicode.trim(row.get(header.family) else "")
    @set_aside.push(SetAside { line, name, reason })
    return
  }

  @families.push(family)
}
