test "anything but a letter ends a word" {
  expect of(" Al O’NEIL, jun.2nd_son") == ["al", "o", "neil", "jun", "nd", "son"]
  expect of("? 1700").is_empty()
}

test "the letters may be of any alphabet, however their accents are typed" {
  expect of("BRONTE\u{308}-Иванов") == of("brontë иванов")
  expect of("Mu\u{308}ller İpek").size == 2
}
