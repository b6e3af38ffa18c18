const header = "family,year,sons,daughters\n"

fn reasons(records: Records) -> List<Reason> { records.set_aside.map(family => family.reason) }

test "the heirs are the total of the chosen columns" {
  text = header + "Ash,1700,2,1\nBirch,1731,0,4\n"
  expect read(text, ["sons"]).families
    == [Family { year: 1700, heirs: 2 }, Family { year: 1731, heirs: 0 }]
  expect read(text, ["daughters"]).families.map(family => family.heirs) == [1, 4]
  expect read(text, ["sons", "daughters"]).families.map(family => family.heirs) == [3, 4]
}

test "an unknown number of heirs is listed, and isn't read as none" {
  cell = each("", "?", "-", "2+", "2?", "-1", "+1", "1.5", "two", "99999999999999999999")
  expect read(header + "Ash,1700,{cell},1\n", ["daughters", "sons"]) == Records {
    set_aside: [SetAside { line: 2, name: "Ash", reason: :unknown_heirs("sons", cell) }],
  }
}

test "a doubt about children who aren't heirs doesn't matter" {
  expect read(header + "Ash,1700,2,?\n", ["sons"])
    == Records { families: [Family { year: 1700, heirs: 2 }] }
}

test "a family with no clear year is set aside" {
  cell = each("", "c.1700", "1700/01", "17000")
  records = read(header + "Ash,{cell},2,1\n", ["sons"])
  expect records.families.is_empty() and reasons(records) == [:unknown_year(cell)]
}

test "with a complete column, only families marked yes are counted" {
  records =
    read("family,year,sons,complete\nA,1700,0,no\nB,1700,0,\nC,1700,1,Yes\nD,1700,2,y\n", ["sons"])
  expect records.families.map(family => family.heirs) == [1, 2]
  expect reasons(records) == [:not_marked_complete("no"), :not_marked_complete("")]
}

test "a row whose cells may have slipped is set aside" {
  records = read(header + "Ash,3,0\nBirch,2,1700,0,1\n", ["sons"])
  expect records.families.is_empty()
  expect reasons(records) == [:wrong_cell_count(3, 4), :wrong_cell_count(5, 4)]
}

test "a spreadsheet's export is read as it is" {
  text =
    "\u{feff}Notes; Sons ;Year;Family\r\n\"a;\r\nb\"; 2 ;1700;Ash, J\r\n;;;\r\n\r\n;?;1701;Elm\r\n"
  expect read(text, ["sons"]) == Records {
    families: [Family { year: 1700, heirs: 2 }],
    set_aside: [SetAside { line: 6, name: "Elm", reason: :unknown_heirs("sons", "?") }],
    joined: [JoinedLines { first: 2, last: 3 }],
  }
}

test "no kind of space around a cell matters" {
  space = each(" ", "\t", "\u{a0}", "\u{202f}", "\u{3000}")
  rows = [
    ["family", "year", "sons", "complete"],
    ["Ash", "1700", "2", "yes"],
    ["Elm", "1701", "?", "y"],
  ]
  text = rows.map(row => row.map(cell => "{space}{cell}{space}").join(",")).join("\n")
  expect read(text, ["sons"]) == Records {
    families: [Family { year: 1700, heirs: 2 }],
    set_aside: [SetAside { line: 3, name: "Elm", reason: :unknown_heirs("sons", "?") }],
  }
}

test "known families are counted and the rest are listed" (rows: List<(families.Year, u8?)>) {
  var text = "family,year,sons\n", families = List<Family>(), lines = List<Int>()
  for at, (year, sons) in rows {
    if sons is some(heirs) {
      text.add("A,{year},{heirs}\n")
      families.push(Family { year, heirs })
    } else {
      text.add("A,{year},\n")
      lines.push(at + 2)
    }
  }

  records = read(text, ["sons"])
  expect records.families == families
  expect records.set_aside.map(family => Int(family.line)) == lines
}
