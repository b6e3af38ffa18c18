import ./families { Family, Year }
import ./headers { HeaderError }
import ./records { Records, read }

const header = "family,year,sons,daughters\n"

test "the separator is found after empty rows, and in a header of several lines" {
  (start, first) = each(("", 1), ("\n \n", 3), ("\u{feff}\r\n", 2), (";;;\n", 2))
  note = each("notes", "\"notes, if\nany\"")
  expect read("{start}{note};family;year;sons\n;Ash;1700;2\n", ["sons"]) == Records {
    families: [Family { year: 1700, heirs: 2 }],
    joined: if note.has('\n') { [JoinedLines { first, last: first + 1 }] } else { [] },
  }
}

test "commas in a heading or an empty row don't hide the separator" {
  text = each(
    "family;year;sons;source (parish, book, page, entry, date)\nAsh;1700;2;\n",
    "\u{a0}\nfamily;year;sons\nAsh;1700;2\n",
    "\"\"\nfamily\tyear\tsons\nAsh\t1700\t2\n",
  )
  expect read(text, ["sons"]) == Records { families: [Family { year: 1700, heirs: 2 }] }
}

type Mark = comma | semicolon | tab | bar

table separator_for(mark: Mark) -> csv.Separator {
  :comma     => ','
  :semicolon => ';'
  :tab       => '\t'
  :bar       => '|'
}

test "what a spreadsheet writes is read, whatever its separator and other heading" (
  mark: Mark,
  others: List<Mark>,
  blank: List<Bool>,
) {
  heading = "source" + others.map(other => "{Char(separator_for(other))} page").join("")
  var sheet = csv.Writer.for_programs(separator_for(mark))
  sheet.write_row(blank.map(has_space => if has_space { "\u{a0}" } else { "" }))
  sheet.write_row([heading, "family", "year", "sons"])
  sheet.write_row([heading, "Ash", "1700", "2"])
  expect read(sheet.take_text(), ["sons"])
    == Records { families: [Family { year: 1700, heirs: 2 }] }
}

test "a missing column is named, whatever the separator" (mark: Mark) {
  (headings, missing) =
    each((["year", "sons"], "family"), (["family", "sons"], "year"), (["family", "year"], "sons"))
  quote = each("", "\"")
  text = headings.map(name => "{quote}{name}{quote}").join("{Char(separator_for(mark))}")
  expect read(text, ["sons"]) fails HeaderError.missing_column(missing)
}

test "ditto marks don't hide a family" {
  rows = each(
    "Ash,1700,2,\"\nElm,1701,0,\"\n",
    "\",1700,2,1\r\n\",1701,0,1\r\n",
    "Ash,1700,2,\" \r\nElm,1701,0,\"",
    "Ash,1700,2,\"\t\nElm,1701,0,\"\n",
    "Ash,1700,2,\"\u{a0}\nElm,1701,0,\"\n",
    "Ash,1700,2,\"\n\",1701,0,1\n",
  )
  expect read(header + rows, ["sons"]) fails StrayQuote { line: 2 }
}

test "a ditto mark in the header, or between tabs, doesn't hide a family" {
  expect read("family,year,sons,\"\nAsh,1700,2,\"\nElm,1701,0,\n", ["sons"]) fails StrayQuote {
    line: 1,
  }

  expect read("family\tyear\tsons\nAsh\t\"\t2\nElm\t\"\t0\n", ["sons"]) fails StrayQuote { line: 2 }
}

test "a stray quote with words beside it doesn't hide a family" {
  rows = each(
    "Ash,1700,2,\"see below\nBirch,1701,0,\nCole,1702,?,\nDunn,1703,0,as above\"\n",
    "Ash,1700,2,\" twins\nBirch,1701,0,\"\n",
    "\" & Mary,1700,?,\nJohn & \",1701,0,\n",
  )
  expect read("family,year,sons,notes\n" + rows, ["sons"]) fails StrayQuote { line: 2 }
}

test "a note of several lines isn't taken for ditto marks" {
  note = each("\n", "\nsee Elm", "twins,\nboth died")
  expect read("family,year,sons,notes\nAsh,1700,2,\"{note}\"\n", ["sons"]) == Records {
    families: [Family { year: 1700, heirs: 2 }],
    joined: [JoinedLines { first: 2, last: 3 }],
  }
}

test "an empty row of several lines is no family, but is listed as joined" {
  expect read("\"\n\"\nfamily,year,sons\n,\" \n\n\",\n", ["sons"])
    == Records { joined: [JoinedLines { first: 1, last: 2 }, JoinedLines { first: 4, last: 6 }] }
}

type Column = Int where 0 <= it <= 3
type Sheet = List<Row> where 2 <= it.size <= 5
type Words = nothing | word | space | two_words

data Row { year: Year?, sons: u8?, note: Words }

// A position in the sheet, and the words that are typed there along with a quote.
data Slip { row: u8, column: Column, words: Words }

table text_of(words: Words) -> Text {
  :nothing   => ""
  :word      => "twins"
  :space     => " "
  :two_words => " see below"
}

// Turns a row round, so that each column is tried in each position.
fn line_of(cells: [Text], first: Column, separator: Str) -> Text {
  (cells[first..] + cells[..first]).join(separator) + "\n"
}

test "wherever two stray quotes fall, the file is refused or no family is lost" (
  sheet: Sheet,
  first: Column,
  opening: Slip,
  closing: Slip,
) {
  separator = each(",", ", ", ";", "\t")
  var rows: List<List<Text>> = [["family", "year", "sons", "notes"]]
  for row in sheet {
    year = row.year.map(year => "{year}") else "?"
    rows.push(["Ash", year, row.sons.map(sons => "{sons}") else "", text_of(row.note)])
  }

  edit opened = rows[Int(opening.row) % rows.size][opening.column]
  opened = "\"{text_of(opening.words)}{opened}"
  rows[Int(closing.row) % rows.size][closing.column].add("{text_of(closing.words)}\"")

  records = read(rows.map(row => line_of(row, first, separator)).join(""), ["sons"]) catch _ {
    return
  }

  // A header that has run into a row can be too wide for all the others. Then there's no forecast.
  is_header_too_wide = records.set_aside.all(family => family.reason is :wrong_cell_count(4, _))
  if Int(opening.row) % rows.size == 0 and records.families.is_empty() and is_header_too_wide {
    return
  }

  expect records.families.size + records.set_aside.size == sheet.size
}

test "a note in words is never refused, whatever its lines and commas" (
  note: List<List<u8>>,
  first: Column,
) {
  lines = note.map(line => line.map(age => "John, {age}").join(", "))
  text = line_of(["family", "year", "sons", "notes"], first, ",")
    + line_of(["Ash", "1700", "2", "\"{(["See the register"] + lines).join("\n")}\""], first, ",")
  expect read(text, ["sons"]) == Records {
    families: [Family { year: 1700, heirs: 2 }],
    joined: if lines.is_empty() { [] } else { [JoinedLines { first: 2, last: 2 + lines.size }] },
  }
}
