// Finds the columns in a file's first row, and spots a later header that differs from it.

import unicode
import ./transcript { bytes_of }

pub type Header {
  pub readonly names: List<Text>,  // These are the headings as `column_name` gives them.
  keys: List<Text>,                // A later header has to have the same ones.
  pub readonly family: Size,
  pub readonly year: Size,
  pub readonly complete: Size?,
  pub readonly surname: Size?,
  pub readonly heirs: List<Size>,
  pub readonly headings: ProofOnly<List<List<u8>>>,
  pub readonly heir_columns: ProofOnly<List<Text>>,
}
  claim @keys.size == @headings.size
  claim every at, key in @keys { key == transcript.key_of(transcript.bare(@headings[at])) }

  // Each position is that of the column with its name.
  claim @names.size == @headings.size and @heirs.size == @heir_columns.size
  claim transcript.column(@headings, "family") == @family
  claim transcript.column(@headings, "year") == @year
  claim transcript.column(@headings, "complete") == @complete
  claim transcript.column(@headings, "surname") == @surname
  claim every at, name in @heir_columns { transcript.column(@headings, name) == @heirs[at] }

pub type HeaderError = missing_column(Text) | repeated_column(Text) | unclear_mark(heading: Text)

pub fn Header.read(row: [Text], heir_columns: [Text], spellings: [Text]) -> Header {
  claim succeeds == transcript.has_columns(bytes_of(row), heir_columns, spellings)
  claim if succeeds {
    result.headings == bytes_of(row) and result.heir_columns == heir_columns
  }

  names = row.map(heading => column_name(heading))

  // Each needed name is among the tidied names as often as it is among the headings.
  proof names_match_headings(names, bytes_of(row), "family")
  proof names_match_headings(names, bytes_of(row), "year")
  proof names_match_headings(names, bytes_of(row), "complete")
  proof names_match_headings(names, bytes_of(row), "surname")
  prove every name in heir_columns {
    names.count(other => other == name) == transcript.times_named(bytes_of(row), name)
  } by {
    names_match_headings(names, bytes_of(row), name)
  }

  header = Header {
    family: find_column(names, "family"),
    year: find_column(names, "year"),
    complete: if names.has("complete") { find_column(names, "complete") } else { none },
    surname: names.find_where(name => name == "surname"),
    heirs: heir_columns.map(name => find_column(names, name)),
    names,
    keys: keys_of(row),
    headings: proof_only(bytes_of(row)),
    heir_columns: proof_only(heir_columns),
  }

  if header.complete is none { refuse_unclear_marks(row, heir_columns) }
  if not spellings.is_empty() and header.names.count(name => name == "surname") > 1 {
    fail HeaderError.repeated_column("surname")
  }

  header
}

fn find_column(names: [Text], name: Str) -> Size {
  claim succeeds == (names.count(other => other == name) == 1)
  claim if succeeds { names.find_where(other => other == name) == result }

  if names.count(other => other == name) > 1 { fail HeaderError.repeated_column(name) }
  names.find_where(other => other == name) else fail HeaderError.missing_column(name)
}

proof fn names_match_headings(names: [Text], headings: [List<u8>], name: [u8]) {
  require names.size == headings.size
  require every at in 0..names.size { names[at] == transcript.name_of(headings[at]) }
  claim names.count(other => other == name) == transcript.times_named(headings, name)

  if names.size > 0 {
    names_match_headings(names[..names.size - 1], headings[..names.size - 1], name)
  }
}

// A heading such as `completed` or `incomplete` may be meant as the mark, or as its opposite.
fn refuse_unclear_marks(row: [Text], heir_columns: [Text]) {
  claim fails == any heading in bytes_of(row) { transcript.may_be_mark(heading, heir_columns) }

  for heading in row {
    has_word = letters_and_digits(heading).lower_ascii().contains("complete")
    if has_word and not heir_columns.has(column_name(heading)) {
      fail HeaderError.unclear_mark(unicode.trim(heading))
    }
  }
}

// Overlooking the optional `complete` column would count the families that it rules out, so no mark
// in its heading hides it.
pub fn column_name(heading: Str) -> Text {
  claim result == transcript.name_of(heading)

  if letters_and_digits(heading).equals_no_case_ascii("complete") {
    "complete"
  } else {
    unicode.name_key(heading)
  }
}

fn letters_and_digits(heading: Str) -> List<u8> {
  heading.bytes.filter(byte => byte.is_letter() or byte.is_digit())
}

// A pasted transcript's own header, whose rows would be read under the wrong headings.
pub data OtherHeader { line: Size }

// Says whether a later row is a header too, and differs from this one.
pub fn Header.is_contradicted_by(self, row: [Text]) -> Bool {
  claim result == transcript.is_other_header(@headings, bytes_of(row))

  prove every at, key in keys_of(row) {
    key == transcript.key_of(transcript.bare(bytes_of(row)[at]))
  }

  has_heading(row, "family") and has_heading(row, "year") and keys_of(row) != @keys
}

fn has_heading(row: [Text], name: Str) -> Bool {
  row.any(cell => bare(cell).equals_no_case_ascii(name))
}

fn keys_of(row: [Text]) -> List<Text> { row.map(cell => unicode.name_key(bare(cell))) }

// A file that's joined to another brings its byte-order mark along.
fn bare(cell: Str) -> Str { unicode.trim(unicode.trim(cell).trim_prefix("\u{feff}")) }
