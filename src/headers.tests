import ./families { Family }
import ./records { Records, SetAside, read }

test "each column that's used has to be there, once" {
  expect read("", ["sons"]) fails HeaderError.missing_column("family")
  expect read("family,sons\n", ["sons"]) fails HeaderError.missing_column("year")
  expect read("family,year,sons,daughters\n", ["boys"]) fails HeaderError.missing_column("boys")
  expect read("family,year,sons,Sons\n", ["sons"]) fails HeaderError.repeated_column("sons")
}

test "two surname columns are only refused if a name is followed, and after any other fault" {
  text = "family,year,sons,surname,Surname"
  expect read(text, ["sons"]) == Records {}
  expect read(text, ["sons"], ["Ash"]) fails HeaderError.repeated_column("surname")
  expect read(text, ["boys"], ["Ash"]) fails HeaderError.missing_column("boys")
  expect read(text + ",completed", ["sons"], ["Ash"]) fails HeaderError.unclear_mark("completed")
}

test "the complete column isn't overlooked for a mark in its heading" {
  // An older spreadsheet's no-break space is read as U+FFFD.
  heading =
    each("complete\u{a0}", "complete\u{fffd}", "\u{200b}complete", "\u{200e}complete", "Complete?")
  expect read("family,year,sons,{heading}\nAsh,1700,0,no\n", ["sons"]) == Records {
    set_aside: [SetAside { line: 2, name: "Ash", reason: :not_marked_complete("no") }],
  }
}

test "a heading that only has the word complete in it is another column's" {
  heading = each("incomplete", "completed by", "complete 2")
  expect read("family,year,sons,{heading},complete\nAsh,1700,0,no,yes\n", ["sons"])
    == Records { families: [Family { year: 1700, heirs: 0 }] }
}

test "with no complete column, the first heading that has the word in it is refused" {
  heading = each("INCOMPLETE", "Date Completed", "complete 2", "com-plete by", "Geprüft (complete)")
  expect read("family,year,sons, {heading} ,completed\nAsh,1700,0,no,no\n", [
    "sons",
  ]) fails HeaderError.unclear_mark(heading)
}

test "a column of heirs isn't taken for the mark, and doesn't excuse another" {
  expect read("family,year,Sons (Complete)\nAsh,1700,2\n", ["sons (complete)"])
    == Records { families: [Family { year: 1700, heirs: 2 }] }
  expect read("family,year,Sons (Complete),completed\nAsh,1700,2,no\n", [
    "sons (complete)",
  ]) fails HeaderError.unclear_mark("completed")
}

test "a mark isn't seen under a heading without the word complete" {
  heading = each("checked", "completion", "comp 2 lete")
  expect read("family,year,sons,{heading}\nAsh,1700,0,no\n", ["sons"])
    == Records { families: [Family { year: 1700, heirs: 0 }] }
}

const wide_header = "family,year,söhne,Complete?,notes\n"

test "the first header that differs is refused, by its line" {
  other = each(
    "\u{feff}Year, FAMILY\u{a0},söhne,Complete?,notes",
    "family,year",
    "family,year,söhne,Complete?,notes,",
    "family,year,söhne,complete,notes",
    "family,1700,2,yes,year",
  )
  text = "{wide_header}Ash,1700,1,y,\"a\nb\"\n\n{wide_header}{other}\nyear,family\n"
  expect read(text, ["söhne"]) fails OtherHeader { line: 6 }
}

test "case, outer spaces and a byte-order mark don't make a later header differ" {
  first = each("", "\u{feff}")
  second = each("", "\u{feff}", "\u{feff} ", " \u{feff}")
  text = "{first}{wide_header}{second}Family, YEAR\u{a0},SÖHNE,\"complete?\",notes\nAsh,1700,1,y,\n"
  records = read(text, ["söhne"])
  expect records.families.size == 1 and records.set_aside.map(family => family.line) == [2]
}

test "a later row isn't a header unless one cell is family and another is year" {
  row = each("family,1700,1,y,", "Ash,1700,1,y,year", "Ash family,1700,1,y,year")
  expect read(wide_header + row, ["söhne"])
    == Records { families: [Family { year: 1700, heirs: 1 }] }
}
