// Finds the families that bear the surname which is being followed, or only mention it.

import unicode
import ./families { Family, Year }
import ./headers { Header }
import ./transcript { bytes_of }
import ./words

// A name's spellings, in the forms that cells are compared with. With none, no name is followed.
pub type Surname {
  keys: List<Text>,           // A family bears the name by one of these.
  phrases: List<List<Text>>,  // It mentions the name by the words of one of these.
  pub readonly spellings: ProofOnly<List<Text>>,
}
  claim @keys.size == @spellings.size and @phrases.size == @spellings.size
  claim every at, key in @keys { key == transcript.key_of(@spellings[at]) }
  claim every at, phrase in @phrases { phrase == transcript.words_of(@spellings[at]) }

pub fn Surname.of(spellings: [Text]) -> Surname {
  claim result.spellings == spellings

  Surname {
    keys: spellings.map(spelling => unicode.name_key(spelling)),
    phrases: spellings.map(spelling => words.of(spelling)),
    spellings: proof_only(spellings),
  }
}

// A family in whose row the name is seen. In every case but the last, it bears the name.
pub type Sighting =
  | complete(Family)  // Its heirs count for the name, even after --end.
  | set_aside(Year, line: Size)
  | undated(line: Size)  // It's set aside too, and has no usable year.
  | mentioned(line: Size)

pub spec fn Sighting.is_read_from(
  self,
  row: [List<u8>],
  header: [List<u8>],
  heir_columns: [Text],
  spellings: [Text],
) -> Bool {
  is_complete = transcript.is_complete(header, row, heir_columns)
  (self is not :mentioned(_)) == transcript.bears_name(header, row, spellings) and match self {
    :complete(family) => is_complete and family.is_read_from(row, header, heir_columns)
    :set_aside(year, _) =>
      not is_complete and transcript.is_dated(header, row) and year == transcript.year(header, row)
    :undated(_) => not transcript.is_dated(header, row)
    :mentioned(_) => transcript.only_mentions_name(header, row, spellings)
  }
}

pub fn Surname.sighting_in(self, header: Header, row: [Text], line: Size) -> Sighting? {
  claim (result is not none) == transcript.shows_name(header.headings, bytes_of(row), @spellings)
  claim if result is some(family) {
    family.is_read_from(bytes_of(row), header.headings, header.heir_columns, @spellings)
  }

  claim if result is some(:undated(listed) | :set_aside(_, listed) | :mentioned(listed)) {
    listed == line
  }

  if @keys.is_empty() { return none }
  if @is_borne_in(header, row) { return read_bearer(header, row, line) }
  if @is_mentioned_in(header, row) { :mentioned(line) } else { none }
}

fn read_bearer(header: Header, row: [Text], line: Size) -> Sighting {
  // The reason is only the first doubt, so it doesn't tell whether the year is usable.
  family = Family.read(header, row) catch _ {
    if row.size != header.names.size { return :undated(line) }
    year = families.year_in(row[header.year]) else return :undated(line)
    return :set_aside(year, line)
  }

  :complete(family)
}

fn Surname.is_borne_in(self, header: Header, row: [Text]) -> Bool {
  claim result == transcript.bears_name(header.headings, bytes_of(row), @spellings)

  // With a cell too many or too few, the name may have slipped under any heading.
  if row.size != header.names.size and row.any(cell => @is_at_end_of(cell)) { return true }

  surname = surname_in(header, row)
  prove surname.is_blank() == not transcript.is_filled([surname.bytes])
  if not surname.is_blank() { return @keys.has(unicode.name_key(surname)) }
  @is_at_end_of(row.get(header.family) else "")
}

fn surname_in(header: Header, row: [Text]) -> Str {
  claim result == transcript.cell(header.headings, bytes_of(row), "surname")

  if header.surname is some(at) { unicode.trim(row.get(at) else "") } else { "" }
}

fn Surname.is_at_end_of(self, cell: Str) -> Bool {
  full_name = unicode.name_key(unicode.trim(cell))
  @keys.any(key => is_last_name(key, full_name))
}

fn is_last_name(name: Str, full_name: Str) -> Bool {
  claim result == transcript.is_last_name(name, full_name)

  // A name that matches the last bytes begins with a whole character.
  proof utf8_match(full_name, name, full_name.size - name.size)
  first_names = full_name.strip_suffix(name) else return false
  last = first_names.chars.list().last() else return true
  last.is_space()
}

fn Surname.is_mentioned_in(self, header: Header, row: [Text]) -> Bool {
  proved require not transcript.bears_name(header.headings, bytes_of(row), @spellings)
  claim result == transcript.only_mentions_name(header.headings, bytes_of(row), @spellings)

  family = words.of(unicode.trim(row.get(header.family) else ""))
  surname = words.of(surname_in(header, row))
  prove family == transcript.words_of(transcript.cell(header.headings, bytes_of(row), "family"))
  prove surname == transcript.words_of(transcript.cell(header.headings, bytes_of(row), "surname"))
  @phrases.any(phrase => has_phrase(family, phrase) or has_phrase(surname, phrase))
}

fn has_phrase(written: [Text], phrase: [Text]) -> Bool {
  claim result == transcript.has_phrase(written, phrase)

  if phrase.is_empty() { return false }
  for at in 0..written.size {
    if written[at..].starts_with(phrase) { return true }
  }

  false
}

// Bytes that aren't UTF-8 are read as U+FFFD, but those of ASCII always come through.
pub fn may_hide(text: Str, spellings: [Text]) -> Bool {
  spellings.any(spelling => not spelling.is_ascii()) and text.contains("\u{fffd}")
}
