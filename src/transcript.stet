// Defines what a file of records says, for the claims in other modules. None of this is run.
//
// A row is a list of cells, and a cell is found by its heading. Apart from `words.of`, this shares
// no code with the reader that it checks.

import csv
import unicode
import ./words

// The header, and then a row for each family.
pub spec fn rows_of(text: [u8], separator: u8) -> List<List<List<u8>>> {
  csv.table_of(csv.without_bom(text, true), separator).filter(row => is_filled(row))
}

pub spec fn bytes_of(row: [Text]) -> List<List<u8>> { row.map(cell => cell.bytes) }

pub spec fn is_filled(row: [List<u8>]) -> Bool {
  any cell in row {
    any char in utf8_chars(cell) { not is_blank_char(char) }
  }
}

// The unicode library only takes text of a size that can exist, as any real cell's is.
pub spec fn text_of(cell: [u8]) -> Text {
  text = cell.utf8_lossy()
  if text.size <= Size.max_items() { text } else { "" }
}

pub spec fn letters_and_digits(heading: [u8]) -> List<u8> {
  heading.filter(byte => byte.is_letter() or byte.is_digit())
}

// A file needn't have the `complete` column, so nothing would show that it had been overlooked.
// It's any whose letters and digits spell that word, whatever else is in the heading.
pub spec fn name_of(heading: [u8]) -> List<u8> {
  if letters_and_digits(heading).equals_no_case_ascii("complete") {
    "complete".bytes
  } else {
    unicode.name_key(text_of(heading)).bytes
  }
}

pub spec fn column(header: [List<u8>], name: [u8]) -> Int? {
  header.find_where(heading => name_of(heading) == name)
}

pub spec fn times_named(header: [List<u8>], name: [u8]) -> Int {
  header.count(heading => name_of(heading) == name)
}

// Says that there's no doubt about which columns to read.
pub spec fn has_columns(header: [List<u8>], heir_columns: [Text], spellings: [Text]) -> Bool {
  times_named(header, "family") == 1
    and times_named(header, "year") == 1
    and times_named(header, "complete") <= 1
    and (spellings.is_empty() or times_named(header, "surname") <= 1)
    and (every name in heir_columns { times_named(header, name) == 1 })
    and (times_named(header, "complete") == 1
      or every heading in header { not may_be_mark(heading, heir_columns) })
}

// Says that a column which isn't read may be the one that marks families as incomplete.
pub spec fn may_be_mark(heading: [u8], heir_columns: [Text]) -> Bool {
  letters_and_digits(heading).lower_ascii().contains("complete")
    and every name in heir_columns { name != name_of(heading) }
}

// Says that a later row is a header too, and doesn't have the first one's cells in their order.
pub spec fn is_other_header(header: [List<u8>], row: [List<u8>]) -> Bool {
  opaque

  (any written in row { bare(written).equals_no_case_ascii("family") })
    and (any written in row { bare(written).equals_no_case_ascii("year") })
    and (row.size != header.size
      or any at in 0..row.size { key_of(bare(row[at])) != key_of(bare(header[at])) })
}

// Leaves out a cell's outer spaces, and a leading byte-order mark.
pub spec fn bare(written: [u8]) -> [u8] {
  unicode.trim(unicode.trim(text_of(written)).trim_prefix("\u{feff}"))
}

// Is empty if there's no such cell.
pub spec fn cell(header: [List<u8>], row: [List<u8>], name: [u8]) -> [u8] {
  at = column(header, name) else return []
  if at < row.size { unicode.trim(text_of(row[at])) } else { [] }
}

pub spec fn is_number(digits: [u8]) -> Bool {
  digits.size > 0 and every byte in digits { '0' <= byte <= '9' }
}

pub spec fn year(header: [List<u8>], row: [List<u8>]) -> Int {
  value_of_digits(cell(header, row, "year"), 10)
}

pub spec fn heirs(header: [List<u8>], row: [List<u8>], heir_columns: [Text]) -> Int {
  heir_columns.sum(name => value_of_digits(cell(header, row, name), 10))
}

pub spec fn is_marked_complete(header: [List<u8>], row: [List<u8>]) -> Bool {
  mark = cell(header, row, "complete")
  column(header, "complete") is none
    or mark.equals_no_case_ascii("yes")
    or mark.equals_no_case_ascii("y")
}

pub spec fn is_complete(header: [List<u8>], row: [List<u8>], heir_columns: [Text]) -> Bool {
  row.size == header.size
    and is_marked_complete(header, row)
    and is_number(cell(header, row, "year"))
    and year(header, row) <= 9999
    and (every name in heir_columns { is_number(cell(header, row, name)) })
    and heirs(header, row, heir_columns) <= 1 << 56
}

// Says that the family's year is known, even if the rest of its record isn't.
pub spec fn is_dated(header: [List<u8>], row: [List<u8>]) -> Bool {
  row.size == header.size and is_number(cell(header, row, "year")) and year(header, row) <= 9999
}

// Says that the family has the surname with these spellings.
pub spec fn bears_name(header: [List<u8>], row: [List<u8>], spellings: [Text]) -> Bool {
  opaque

  claim if spellings.is_empty() { not result }

  surname = cell(header, row, "surname")
  any spelling in spellings {
    is_named = if is_filled([surname]) {
      key_of(surname) == key_of(spelling)
    } else {
      is_last_name(key_of(spelling), key_of(cell(header, row, "family")))
    }

    is_named
      or (row.size != header.size and any written in row {
        is_last_name(key_of(spelling), key_of(unicode.trim(text_of(written))))
      })
  }
}

// Says that the family mentions the name, and doesn't bear it.
pub spec fn only_mentions_name(header: [List<u8>], row: [List<u8>], spellings: [Text]) -> Bool {
  opaque

  claim if spellings.is_empty() or bears_name(header, row, spellings) { not result }

  family = words_of(cell(header, row, "family"))
  surname = words_of(cell(header, row, "surname"))
  not bears_name(header, row, spellings) and any spelling in spellings {
    has_phrase(family, words_of(spelling)) or has_phrase(surname, words_of(spelling))
  }
}

pub spec fn shows_name(header: [List<u8>], row: [List<u8>], spellings: [Text]) -> Bool {
  bears_name(header, row, spellings) or only_mentions_name(header, row, spellings)
}

pub spec fn words_of(name: [u8]) -> List<Text> { words.of(text_of(name)) }

// Says that the phrase's words are there, one after another.
pub spec fn has_phrase(written: [Text], phrase: [Text]) -> Bool {
  not phrase.is_empty() and any at in 0..written.size {
    at + phrase.size <= written.size and written[at..at + phrase.size] == phrase
  }
}

// Ignores case and outer spaces.
pub spec fn key_of(name: [u8]) -> [u8] { unicode.name_key(text_of(name)).bytes }

// Says that the name is the whole of the full one, or its end, after a space.
pub spec fn is_last_name(name: [u8], full_name: [u8]) -> Bool {
  if not full_name.ends_with(name) { return false }
  last = text_of(full_name[..full_name.size - name.size]).chars.remaining().last() else return true
  last.is_space()
}
