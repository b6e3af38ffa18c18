// The lines that the name's section lists: the undated, the early and the mentioned.

import server/scenarios { CommandResult }
import ../main { run_on }

test "undated families of the name are listed, and may carry it on" with scenarios {
  rows = """
    family,year,sons
    Ash,1700,0
    Dunn,1710,2
    Jo Ash,c.1720,1
    Elm,?,1
    Al Ash,1725
    """
  expected = """
    The name passes to: sons
    5 families: 2 counted, 3 set aside

    Set aside as incomplete
    Line  Family  Why
       4  Jo Ash  year is "c.1720", not a year
       5  Elm     year is "?", not a year
       6  Al Ash  the row has 2 cells, and the header has 3

    Families by number of heirs
    Period     Families  0  2
    1700-1729         2  1  1

    One founder's line, if families are independent
    Generation  Period      Died out  1 bearer  Founders for 95% survival
             1  1700-1729   50.0000%        0%                          5
             2  1700-1729*  62.5000%        0%                          7
    * No complete family is this late, so the last period is used again.

    Exact chance of having died out
    Generation 1: 1/2
    Generation 2: 5/8

    The name ash, from 1 founding family
    Generation  Period      Families  Heirs  Died out  1 bearer
             1  1700-1729          1      0  50.0000%        0%
             2  1730-1759*         -      -  62.5000%        0%
    * No complete family is this late, so the last period is used again.
    Undated, so in no period, at lines: 4, 6
    Last recorded in 1700-1729, but incomplete records may carry it on.

    """
  expect run_on(rows, "--surname ash -g 2 --few 1") == CommandResult { stdout: expected }
}

test "a family whose name has slipped to another cell may carry the name on" with scenarios {
  rows = """
    family,surname,year,sons
    John,Ash,1700,0
    Tom,Oak,1705,2
    Will, the younger,Ash,1730,3
    Ned, son of Jo Nash,Nash,1731,1
    """
  expected = """
    The name passes to: sons
    4 families: 2 counted, 2 set aside

    Set aside as incomplete
    Line  Family  Why
       4  Will    the row has 5 cells, and the header has 4
       5  Ned     the row has 5 cells, and the header has 4

    Families by number of heirs
    Period     Families  0  2
    1700-1729         2  1  1

    One founder's line, if families are independent
    Generation  Period     Died out  1-3 bearers  Founders for 95% survival
             1  1700-1729  50.0000%     50.0000%                          5

    Exact chance of having died out
    Generation 1: 1/2

    The name Ash, from 1 founding family
    Generation  Period     Families  Heirs  Died out  1-3 bearers
             1  1700-1729         1      0  50.0000%     50.0000%
    Undated, so in no period, at lines: 4
    Last recorded in 1700-1729, but incomplete records may carry it on.

    """
  expect run_on(rows, "--surname Ash -g 1") == CommandResult { stdout: expected }
}

test "an incomplete family before the first period is listed, and may carry the name on"
    with scenarios {
  rows = """
    family,year,sons
    John Ash,1700,?
    Al Ash,1701,0
    Zo\u{fffd} Elm,1702,2
    """
  expected = """
    The name passes to: sons
    3 families: 2 counted, 1 set aside

    Set aside as incomplete
    Line  Family    Why
       2  John Ash  sons is "?", not a count

    Families by number of heirs
    Period     Families  0  2
    1701-1730         2  1  1

    One founder's line, if families are independent
    Generation  Period      Died out  1-3 bearers  Founders for 95% survival
             1  1701-1730   50.0000%     50.0000%                          5
             2  1701-1730*  62.5000%     25.0000%                          7
    * No complete family is this late, so the last period is used again.

    Exact chance of having died out
    Generation 1: 1/2
    Generation 2: 5/8

    The name Ash, from 1 founding family
    Generation  Period      Families  Heirs  Died out  1-3 bearers
             1  1701-1730          1      0  50.0000%     50.0000%
             2  1731-1760*         -      -  62.5000%     25.0000%
    * No complete family is this late, so the last period is used again.
    Incomplete, and before the first period, at lines: 2
    Last recorded in 1701-1730, but incomplete records may carry it on.

    """
  expect run_on(rows, "--surname Ash -g 2") == CommandResult { stdout: expected }
}

test "an early family doesn't carry on a name that's recorded after the first period"
    with scenarios {
  rows = """
    family,year,sons
    John Ash,1700,?
    Al Ash,1701,1
    Tom Elm,1702,0
    Ed Ash,1735,0
    Ned Elm,1740,2
    """
  expected = """
    The name passes to: sons
    5 families: 4 counted, 1 set aside

    Set aside as incomplete
    Line  Family    Why
       2  John Ash  sons is "?", not a count

    Families by number of heirs
    Period     Families  0  1  2
    1701-1730         2  1  1  0
    1731-1760         2  1  0  1

    One founder's line, if families are independent
    Generation  Period     Died out  1-3 bearers  Founders for 95% survival
             1  1701-1730  50.0000%     50.0000%                          5
             2  1731-1760  75.0000%     25.0000%                         11

    Exact chance of having died out
    Generation 1: 1/2
    Generation 2: 3/4

    The name Ash, from 1 founding family
    Generation  Period     Families  Heirs  Died out  1-3 bearers
             1  1701-1730         1      1  50.0000%     50.0000%
             2  1731-1760         1      0  75.0000%     25.0000%
    Incomplete, and before the first period, at lines: 2
    Last recorded in 1731-1760, with no heirs.

    """
  expect run_on(rows, "--surname Ash -g 2") == CommandResult { stdout: expected }
}

test "the name's lists give the undated, then the early, and then the mentioned" with scenarios {
  rows = """
    family,surname,year,sons
    Pat O'Neil,,1698,?
    Jo O'Neil,O'Neil,1700,0
    Al Elm,Elm,1705,2
    Con O'Neil,,c.1720,1
    Al O’Neil,,1730,2
    Ed O'Neil,do.,1735,0
    Tim Neil,,1740,1
    """
  expected = """
    The name passes to: sons
    7 families: 5 counted, 2 set aside

    Set aside as incomplete
    Line  Family      Why
       2  Pat O'Neil  sons is "?", not a count
       5  Con O'Neil  year is "c.1720", not a year

    Families by number of heirs
    Period     Families  0  1  2
    1700-1729         2  1  0  1
    1730-1759         3  1  1  1

    One founder's line, if families are independent
    Generation  Period     Died out  1-3 bearers  Founders for 95% survival
             1  1700-1729  50.0000%     50.0000%                          5
             2  1730-1759  55.5556%     38.8889%                          6

    Exact chance of having died out
    Generation 1: 1/2
    Generation 2: 5/9

    The name O'Neil, from 1 founding family
    Generation  Period     Families  Heirs  Died out  1-3 bearers
             1  1700-1729         1      0  50.0000%     50.0000%
             2  1730-1759         0      0  55.5556%     38.8889%
    Undated, so in no period, at lines: 5
    Incomplete, and before the first period, at lines: 2
    Mentioned, but not taken as the name, at lines: 6, 7
    Last recorded in 1700-1729, but incomplete records may carry it on.

    """
  expect run_on(rows, "--surname \"O'Neil\" -g 2") == CommandResult { stdout: expected }
}

test "families that mention the name without bearing it are listed" with scenarios {
  rows = """
    family,year,sons
    Jo Ash,1700,0
    Al Elm,1710,2
    Jo Ash jun.,1730,3
    Tom Ash & Mary Elm,1735,1
    Ned Nash,1740,0
    Sam Ashby,1741,1
    "ASH, Will",1745,?
    Hugh Ash 1750,2
    """
  expected = """
    The name passes to: sons
    8 families: 6 counted, 2 set aside

    Set aside as incomplete
    Line  Family         Why
       8  ASH, Will      sons is "?", not a count
       9  Hugh Ash 1750  the row has 2 cells, and the header has 3

    Families by number of heirs
    Period     Families  0  1  2  3
    1700-1729         2  1  0  1  0
    1730-1759         4  1  2  0  1

    One founder's line, if families are independent
    Generation  Period     Died out  1-3 bearers  Founders for 95% survival
             1  1700-1729  50.0000%     50.0000%                          5
             2  1730-1759  53.1250%     31.2500%                          5

    Exact chance of having died out
    Generation 1: 1/2
    Generation 2: 17/32

    The name Ash, from 1 founding family
    Generation  Period     Families  Heirs  Died out  1-3 bearers
             1  1700-1729         1      0  50.0000%     50.0000%
             2  1730-1759         0      0  53.1250%     31.2500%
    Mentioned, but not taken as the name, at lines: 4, 5, 8, 9
    Last recorded in 1700-1729, with no heirs.

    """
  expect run_on(rows, "--surname Ash -g 2") == CommandResult { stdout: expected }
}

// Two words are the same if they have the same `key`.
table Word     | text: Str     | key: Str {
  ash          | "Ash"         | "a"
  shouted      | "ASH"         | "a"
  nash         | "Nash"        | "x"
  ashby        | "Ashby"       | "x"
  accented     | "ASHÉ"        | "e"
  loose_accent | "ashe\u{301}" | "e"
  o            | "O"           | "o"
  neil         | "neil"        | "n"
}

table Gap    | text: Str {
  space      | " "
  comma      | ", "
  apostrophe | "’"
  digit      | "2"
}

type Phrase = List<(Word, Gap)> where it.size <= 4
type PhraseRows = List<PhraseRow> where it.size <= 6

data PhraseRow { family: Phrase, surname: Phrase, notes: Phrase }

// With a full stop at its end, no cell bears a name.
fn cell_of(phrase: Phrase) -> Text {
  "\"{phrase.map(((word, gap)) => "{word.text}{gap.text}").join("")}.\""
}

fn keys_of(phrase: Phrase) -> Text { phrase.map(((word, _)) => word.key).join("") }

test "a family is listed just when its family or surname cell has a spelling's words" (
  rows: PhraseRows,
) with scenarios {
  (spelling, keys) = each(("Ash", "a"), ("Ashé", "e"), ("O'Neil", "on"), ("Ash-Ash O", "aao"))
  var text = "family,surname,notes,year,sons\nYew,,,1700,1\n", lines = List<Text>()
  for at, row in rows {
    text.add("{cell_of(row.family)},{cell_of(row.surname)},{cell_of(row.notes)},1700,0\n")
    if keys_of(row.family).contains(keys) or keys_of(row.surname).contains(keys) {
      lines.push("{at + 3}")
    }
  }

  outcome = run_on(text, "-g 1 --surname \"Yew,2,{spelling}\"")
  listed = outcome.stdout.lines()
    .filter_map(line => line.strip_prefix("Mentioned, but not taken as the name, at lines: "))
  expect outcome.exit_code == 0 and listed.join("\n") == lines.join(", ")
}
