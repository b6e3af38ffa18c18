// Reads transcribed records, one family to a row, and sets aside those that are incomplete.

import csv
import unicode
import ./families { Family, Reason, Year }
import ./headers { Header, HeaderError, OtherHeader }
import ./sheet { JoinedLines, StrayQuote }
import ./transcript { bytes_of }
import ./words

pub data SetAside { line: Size, name: Text, reason: Reason }

// A family that bears the surname which is being followed. An undated one is set aside too. A
// counted one is complete, and its heirs count for the name even if it's too late for the tallies.
pub type Namesake = counted(Family) | set_aside(Year, line: Size) | undated(line: Size)

pub data Records {
  families: List<Family> = [],
  set_aside: List<SetAside> = [],
  joined: List<JoinedLines> = [],
  namesakes: List<Namesake> = [],
  mentioned_lines: List<Size> = [],  // These families mention the name, but don't bear it.
  may_hide_name: Bool = false,  // The file has lost letters, which could be some of the name's.
}

// Says that the complete rows are counted, with their own years and heirs, and that the others are
// listed by name. Each is there once, in the order of the file.
pub spec fn Records.account_for(
  self,
  header: [List<u8>],
  rows: [List<List<u8>>],
  heir_columns: [Text],
) -> Bool {
  complete = rows.filter(row => transcript.is_complete(header, row, heir_columns))
  incomplete = rows.filter(row => not transcript.is_complete(header, row, heir_columns))
  @families.size == complete.size
    and @set_aside.size == incomplete.size
    and (every at, family in @families { family.is_read_from(complete[at], header, heir_columns) })
    and every at, family in @set_aside {
      family.name == transcript.cell(header, incomplete[at], "family")
    }
}

// Says that these are the families that bear the name, each once, in the order of the file.
pub spec fn are_namesakes_in(
  namesakes: [Namesake],
  header: [List<u8>],
  rows: [List<List<u8>>],
  heir_columns: [Text],
  spellings: [Text],
) -> Bool {
  named = rows.filter(row => transcript.bears_name(header, row, spellings))
  namesakes.size == named.size
    and every at, family in namesakes { family.is_read_from(named[at], header, heir_columns) }
}

pub spec fn Namesake.is_read_from(
  self,
  row: [List<u8>],
  header: [List<u8>],
  heir_columns: [Text],
) -> Bool {
  is_complete = transcript.is_complete(header, row, heir_columns)
  match self {
    :counted(family) => is_complete and family.is_read_from(row, header, heir_columns)
    :set_aside(year, _) =>
      not is_complete and transcript.is_dated(header, row) and year == transcript.year(header, row)
    :undated(_) => not transcript.is_dated(header, row)
  }
}

// Says that each complete family of the name is one of these.
pub spec fn are_among(namesakes: [Namesake], families: [Family]) -> Bool {
  every namesake in namesakes {
    if namesake is :counted(family) { families.has(family) }
  }
}

// Reads CSV text. A family's heirs are the total of its cells in `heir_columns`. With no
// `spellings`, no surname is followed.
pub fn read(text: Str, heir_columns: [Text], spellings: [Text] = []) -> Records
    fails csv.ParseError | HeaderError | StrayQuote | OtherHeader {
  spec rows = transcript.rows_of(text, sheet.separator_of(text))
  claim if succeeds {
    rows.size >= 1 and result.account_for(rows[0], rows[1..], heir_columns)
  }

  claim if succeeds {
    are_namesakes_in(result.namesakes, rows[0], rows[1..], heir_columns, spellings)
  }

  claim if succeeds { are_among(result.namesakes, result.families) }

  // There's a line for each family that mentions the name, unless it bears it.
  claim if succeeds {
    result.mentioned_lines.size == transcript.times_only_mentioned(rows[0], rows[1..], spellings)
  }

  // The name is only taken to be safe if it's all ASCII, or if no letter of the file is lost.
  claim if succeeds {
    (not result.may_hide_name)
      == (not text.contains("\u{fffd}") or every spelling in spellings { spelling.is_ascii() })
  }

  // No row is lost, or taken twice.
  claim if succeeds {
    result.families.size + result.set_aside.size == rows.size - 1
  }

  // A heading with "complete" in it is never ignored, unless the file has that column itself.
  claim if succeeds {
    transcript.times_named(rows[0], "complete") == 1
      or every heading in rows[0] { not transcript.may_be_mark(heading, heir_columns) }
  }

  // No family is read from below a header that differs from the first.
  claim if succeeds {
    every row in rows[1..] { not transcript.is_other_header(rows[0], row) }
  }

  // A file is only refused for its columns, for another header, for a cell of several lines, or if
  // it isn't CSV.
  spec has_columns = rows.size >= 1 and transcript.has_columns(rows[0], heir_columns, spellings)
  claim if succeeds { has_columns }
  claim if fails HeaderError(_) { not has_columns }
  claim if fails OtherHeader(_) {
    any row in rows[1..] { transcript.is_other_header(rows[0], row) }
  }

  claim if fails StrayQuote(_) {
    any row in rows {
      any cell in row { cell.has('\n') }
    }
  }

  claim if fails csv.ParseError(_) {
    not sheet.is_valid(csv.reader(text, sheet.separator_of(text)))
  }

  separator = sheet.separator_of(text)
  var reader = csv.reader(text, separator)
  var joined = List<JoinedLines>()
  if not sheet.next_filled_row(edit reader, edit joined) {
    fail HeaderError.missing_column("family")
  }

  width = reader.row.size
  if sheet.hides_rows(reader.row, separator, width) { fail StrayQuote { line: reader.line } }
  header = Header.read(reader.row, heir_columns, spellings)
  keys = spellings.map(spelling => unicode.name_key(spelling))
  phrases = spellings.map(spelling => words.of(spelling))

  var records = Records {}, namesakes = List<Namesake>(), mentioned_lines = List<Size>()
  spec var done = 1
  while sheet.next_filled_row(edit reader, edit joined) {
    invariant sheet.is_valid(reader) == sheet.is_valid(csv.reader(text, separator))
    invariant 1 <= done <= rows.size and sheet.unread(reader) == rows[done..]
    invariant every row in rows[1..done] { not transcript.is_other_header(rows[0], row) }
    invariant records.account_for(rows[0], rows[1..done], heir_columns)
    invariant are_namesakes_in(namesakes, rows[0], rows[1..done], heir_columns, spellings)
    invariant are_among(namesakes, records.families)
    invariant mentioned_lines.size
      == transcript.times_only_mentioned(rows[0], rows[1..done], spellings)

    if sheet.hides_rows(reader.row, separator, width) { fail StrayQuote { line: reader.line } }
    prove bytes_of(reader.row) == rows[done]
    if header.is_contradicted_by(reader.row) { fail OtherHeader { line: reader.line } }
    records.add(header, reader.row, reader.line)

    // This row adds to those that bear the name just when it bears it.
    proof filter_join(
      rows[1..done],
      [rows[done]],
      row => transcript.bears_name(rows[0], row, spellings),
    )
    prove rows[1..done + 1] == rows[1..done] + [rows[done]]
    if not keys.is_empty() and bears_name(header, reader.row, keys, proof_only(spellings)) {
      namesakes.push(read_namesake(header, reader.row, reader.line))
    } else if not keys.is_empty()
        and mentions_name(header, reader.row, phrases, proof_only(spellings)) {
      mentioned_lines.push(reader.line)
    }

    spec done += 1
  }

  may_hide_name = may_hide(text, spellings)
  Records { ..records, joined, namesakes, mentioned_lines, may_hide_name }
}

// Bytes that aren't UTF-8 are read as U+FFFD, but those of ASCII always come through.
fn may_hide(text: Str, spellings: [Text]) -> Bool {
  spellings.any(spelling => not spelling.is_ascii()) and text.contains("\u{fffd}")
}

fn Records.add(edit self, header: Header, row: [Text], line: Size) {
  // Each row is either counted or listed, and never both.
  claim @families.size + @set_aside.size == old @families.size + old @set_aside.size + 1
  claim (old @families).is_prefix_of(@families) and (old @set_aside).is_prefix_of(@set_aside)
  claim if @set_aside.size > old @set_aside.size { @set_aside[old @set_aside.size].line == line }

  spec cells = bytes_of(row)
  claim if transcript.is_complete(header.headings, cells, header.heir_columns) {
    @families.size > old @families.size
      and @families[old @families.size].is_read_from(cells, header.headings, header.heir_columns)
  } else {
    @set_aside.size > old @set_aside.size
      and @set_aside[old @set_aside.size].name == transcript.cell(header.headings, cells, "family")
  }

  family = Family.read(header, row) catch reason {
    name = unicode.trim(row.get(header.family) else "")
    @set_aside.push(SetAside { line, name, reason })
    return
  }

  @families.push(family)
}

// `keys` are the spellings as `unicode.name_key` gives them.
fn bears_name(header: Header, row: [Text], keys: [Text], spellings: ProofOnly<List<Text>>) -> Bool {
  proved require keys.size == spellings.size
  proved require every at, key in keys { key == transcript.key_of(spellings[at]) }
  claim result == transcript.bears_name(header.headings, bytes_of(row), spellings)

  // With a cell too many or too few, the name may have slipped under any heading.
  if row.size != header.names.size and row.any(cell => ends_in_name(cell, keys)) { return true }

  surname = surname_in(header, row)
  prove surname.is_blank() == not transcript.is_filled([surname.bytes])
  if not surname.is_blank() { return keys.has(unicode.name_key(surname)) }
  ends_in_name(row.get(header.family) else "", keys)
}

fn surname_in(header: Header, row: [Text]) -> Str {
  claim result == transcript.cell(header.headings, bytes_of(row), "surname")

  if header.surname is some(at) { unicode.trim(row.get(at) else "") } else { "" }
}

fn ends_in_name(cell: Str, keys: [Text]) -> Bool {
  full_name = unicode.name_key(unicode.trim(cell))
  keys.any(key => is_last_name(key, full_name))
}

fn is_last_name(name: Str, full_name: Str) -> Bool {
  claim result == transcript.is_last_name(name, full_name)

  // A name that matches the last bytes begins with a whole character.
  proof utf8_match(full_name, name, full_name.size - name.size)
  first_names = full_name.strip_suffix(name) else return false
  last = first_names.chars.list().last() else return true
  last.is_space()
}

// `phrases` are the words of each spelling.
fn mentions_name(
  header: Header,
  row: [Text],
  phrases: [List<Text>],
  spellings: ProofOnly<List<Text>>,
) -> Bool {
  proved require phrases.size == spellings.size
  proved require every at, phrase in phrases { phrase == transcript.words_of(spellings[at]) }

  proved require not transcript.bears_name(header.headings, bytes_of(row), spellings)
  claim result == transcript.only_mentions_name(header.headings, bytes_of(row), spellings)

  family = words.of(unicode.trim(row.get(header.family) else ""))
  surname = words.of(surname_in(header, row))
  prove family == transcript.words_of(transcript.cell(header.headings, bytes_of(row), "family"))
  prove surname == transcript.words_of(transcript.cell(header.headings, bytes_of(row), "surname"))
  phrases.any(phrase => has_phrase(family, phrase) or has_phrase(surname, phrase))
}

fn has_phrase(written: [Text], phrase: [Text]) -> Bool {
  claim result == transcript.has_phrase(written, phrase)

  if phrase.is_empty() { return false }
  for at in 0..written.size {
    if written[at..].starts_with(phrase) { return true }
  }

  false
}

fn read_namesake(header: Header, row: [Text], line: Size) -> Namesake {
  claim result.is_read_from(bytes_of(row), header.headings, header.heir_columns)
  claim if result is :undated(listed) | :set_aside(_, listed) { listed == line }

  // The reason is only the first doubt, so it doesn't tell whether the year is usable.
  family = Family.read(header, row) catch _ {
    if row.size != header.names.size { return :undated(line) }
    year = families.year_in(row[header.year]) else return :undated(line)
    return :set_aside(year, line)
  }

  :counted(family)
}
