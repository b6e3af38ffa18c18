const header = "family,year,sons,daughters\n"

fn reasons(records: Records) -> List<Reason> { records.set_aside.map(family => family.reason) }

test "the heirs are the total of the chosen columns" {
  text = header + "Ash,1700,2,1\nBirch,1731,0,4\n"
  expect read(text, ["sons"]).families
    == [Family { year: 1700, heirs: 2 }, Family { year: 1731, heirs: 0 }]
  expect read(text, ["daughters"]).families.map(family => family.heirs) == [1, 4]
  expect read(text, ["sons", "daughters"]).families.map(family => family.heirs) == [3, 4]
}

test "an unknown number of heirs is listed, and isn't read as none" {
  cell = each("", "?", "-", "2+", "2?", "-1", "+1", "1.5", "two", "99999999999999999999")
  expect read(header + "Ash,1700,{cell},1\n", ["daughters", "sons"]) == Records {
    set_aside: [SetAside { line: 2, name: "Ash", reason: :unknown_heirs("sons", cell) }],
  }
}

test "a doubt about children who aren't heirs doesn't matter" {
  expect read(header + "Ash,1700,2,?\n", ["sons"])
    == Records { families: [Family { year: 1700, heirs: 2 }] }
}

test "a family with no clear year is set aside" {
  cell = each("", "c.1700", "1700/01", "17000")
  records = read(header + "Ash,{cell},2,1\n", ["sons"])
  expect records.families.is_empty() and reasons(records) == [:unknown_year(cell)]
}

test "with a complete column, only families marked yes are counted" {
  records =
    read("family,year,sons,complete\nA,1700,0,no\nB,1700,0,\nC,1700,1,Yes\nD,1700,2,y\n", ["sons"])
  expect records.families.map(family => family.heirs) == [1, 2]
  expect reasons(records) == [:not_marked_complete("no"), :not_marked_complete("")]
}

test "a row whose cells may have slipped is set aside" {
  records = read(header + "Ash,3,0\nBirch,2,1700,0,1\n", ["sons"])
  expect records.families.is_empty()
  expect reasons(records) == [:wrong_cell_count(3, 4), :wrong_cell_count(5, 4)]
}

test "a spreadsheet's export is read as it is" {
  text =
    "\u{feff}Notes; Sons ;Year;Family\r\n\"a;\r\nb\"; 2 ;1700;Ash, J\r\n;;;\r\n\r\n;?;1701;Elm\r\n"
  expect read(text, ["sons"]) == Records {
    families: [Family { year: 1700, heirs: 2 }],
    set_aside: [SetAside { line: 6, name: "Elm", reason: :unknown_heirs("sons", "?") }],
    joined: [JoinedLines { first: 2, last: 3 }],
  }
}

test "no kind of space around a cell matters" {
  space = each(" ", "\t", "\u{a0}", "\u{202f}", "\u{3000}")
  rows = [
    ["family", "year", "sons", "complete"],
    ["Ash", "1700", "2", "yes"],
    ["Elm", "1701", "?", "y"],
  ]
  text = rows.map(row => row.map(cell => "{space}{cell}{space}").join(",")).join("\n")
  expect read(text, ["sons"]) == Records {
    families: [Family { year: 1700, heirs: 2 }],
    set_aside: [SetAside { line: 3, name: "Elm", reason: :unknown_heirs("sons", "?") }],
  }
}

test "known families are counted and the rest are listed" (rows: List<(Year, u8?)>) {
  var text = "family,year,sons\n", families = List<Family>(), lines = List<Int>()
  for at, (year, sons) in rows {
    if sons is some(heirs) {
      text.add("A,{year},{heirs}\n")
      families.push(Family { year, heirs })
    } else {
      text.add("A,{year},\n")
      lines.push(at + 2)
    }
  }

  records = read(text, ["sons"])
  expect records.families == families
  expect records.set_aside.map(family => Int(family.line)) == lines
}

fn is_namesake(headings: Str, cells: Str, spellings: [Text]) -> Bool {
  read("year,sons,{headings}\n1700,1,{cells}\n", ["sons"], spellings).namesakes.size == 1
}

test "a family cell bears the name if it's a spelling, or ends with a space and one" {
  name =
    each("Ash", " ASHE\u{a0}", "John ash", "John\u{a0}Ash", "Hugh De La Mare", "Jo MU\u{308}LLER")
  expect is_namesake("family", name, ["Ash", "ashe", "de la Mare", "Müller"])
}

test "a family cell that only resembles or contains a spelling doesn't bear the name" {
  name = each("", "John Nash", "Ash Birch", "Ashe", "Smith-Ash", `"Ash, John"`, "la Mare", "Muller")
  expect not is_namesake("family", name, ["Ash", "de la Mare", "Müller"])
}

test "a surname cell decides, unless it's blank" {
  expect is_namesake("family,Surname", `"Ash, John", ASH `, ["Ash"])
  expect not is_namesake("family,Surname", "Ann Ash,Birch", ["Ash"])
  expect not is_namesake("family,Surname", "Ann,van Ash", ["Ash"])
  for blank in ["", ",", ", \u{a0}", ",\u{200b}"] {
    expect is_namesake("family,Surname", "Ann Ash{blank}", ["Ash"])
  }
}

test "in a row with the wrong number of cells, any cell may bear the name" {
  row = each(
    "Will, the younger,Ash,1730,3",
    "Ash, John,Birch,1730,3",
    "Will,Birch,1730,3,son of Jo\u{a0}ASHE ",
    "Will,1730, ash",
  )
  expect read("family,surname,year,sons\n{row}\n", ["sons"], ["Ash", "Ashe"]).namesakes
    == [:undated(2)]
}

test "a slipped cell only bears the name if it's a spelling, or ends with a space and one" {
  row = each(
    "Ned, son of Jo Nash,Nash,1731,1",
    "Ned,Ash Birch,1731",
    "Ned,Smith-Ash,1731,1,",
    "Ned,",
  )
  expect read("family,surname,year,sons\n{row}\n", ["sons"], ["Ash"]).namesakes.is_empty()
}

test "in a row of the right width, only the family and surname cells may bear the name" {
  row = each("Ned,1731,1,Jo Ash", "Ned,1731,?,Ash", "Ned,Ash,1,")
  expect read("family,year,sons,witness\n{row}\n", ["sons"], ["Ash"]).namesakes.is_empty()
}

test "a family that's set aside still bears the name, and has a year if that's usable" {
  text = """
    family,year,sons,complete
    Ash,1700,2,yes
    Ash,1701,?,yes
    Ash,1702,1,no
    Elm,?,1,yes
    Ash,c.1703,1,yes
    Ash,?,1,no
    Ash,1704,1
    Ash,1705,1,yes,
    """
  expect read(text, ["sons"], ["Ash", "ash"]).namesakes == [
    :counted(Family { year: 1700, heirs: 2 }),
    :set_aside(1701, 3),
    :set_aside(1702, 4),
    :undated(6),
    :undated(7),
    :undated(8),
    :undated(9),
  ]
}

test "two surname columns are only refused if a name is followed, and after any other fault" {
  text = "family,year,sons,surname,Surname"
  expect read(text, ["sons"]) == Records {}
  expect read(text, ["sons"], ["Ash"]) fails HeaderError.repeated_column("surname")
  expect read(text, ["boys"], ["Ash"]) fails HeaderError.missing_column("boys")
  expect read(text + ",completed", ["sons"], ["Ash"]) fails HeaderError.unclear_mark("completed")
}
