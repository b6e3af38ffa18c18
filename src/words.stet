// Splits a name into words.

import unicode

// A word is a whole run of letters, in any case. An accent that's typed after its letter is joined
// to it first, so that it doesn't end the word.
pub fn of(name: Str) -> List<Text> {
  if name.is_empty() { return [] }  // This saves time, since most rows have no surname cell.
  composed = unicode.nfc(name)
  unicode
    .split_where(composed, char => not unicode.is_letter(char))
    .filter(word => not word.is_empty())
    .map(word => unicode.name_key(word))
}
