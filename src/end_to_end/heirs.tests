// Choosing the children who pass the name on, by --heirs.

import server/scenarios { CommandResult }
import ../main { parish, run_on, run_on_file }

test "the user chooses the heirs and the periods" with scenarios {
  output = run_on_file(parish, "--heirs Sons,daughters --start 1705 --period-years 20").stdout
  expect output.starts_with("""
    The name passes to: sons + daughters
    7 families: 4 counted, 2 set aside, 1 left out as earlier than 1705

    Set aside as incomplete
    Line  Family  Why
       6  Elm     sons is blank
       8  Gale    daughters is "?", not a count

    Families by number of heirs
    Period     Families  1  3  5
    1705-1724         2  1  1  0
    1725-1744         2  1  0  1

    """)
}

const children = """
  family,year,sons,daughters
  Ash,1700,0,1
  Birch,1702,0,0
  Cole,1704,1,?
  Dunn,1710,2,0
  Elm,1715,1,1
  """

test "each --heirs adds to the one before" with scenarios {
  expected = """
    The name passes to: sons + daughters
    5 families: 4 counted, 1 set aside

    Set aside as incomplete
    Line  Family  Why
       4  Cole    daughters is "?", not a count

    Families by number of heirs
    Period     Families  0  1  2
    1700-1729         4  1  1  2

    One founder's line, if families are independent
    Generation  Period      Died out  1-3 bearers  Founders for 95% survival
             1  1700-1729   25.0000%     75.0000%                          3
             2  1700-1729*  34.3750%     53.1250%                          3
    * No complete family is this late, so the last period is used again.

    Exact chance of having died out
    Generation 1: 1/4
    Generation 2: 11/32

    """
  expect run_on(children, "--heirs sons -g 2 --heirs daughters")
    == CommandResult { stdout: expected }
}

test "a column that's named twice is refused, in one --heirs or in two" with scenarios {
  arguments = each("--heirs sons,daughters,Sons", "--heirs sons --heirs daughters,Sons")
  expect run_on(children, arguments) == CommandResult {
    exit_code: 2,
    stderr: "surname-odds: --heirs: must name each column once, with commas between them (see --help)\n",
  }
}

test "the family, year and complete columns can't be heirs" with scenarios {
  (arguments, column) = each(
    ("--heirs year", "year"),
    ("--heirs sons,year", "year"),
    ("--heirs ' YEAR' --heirs sons", "year"),
    ("--heirs Family", "family"),
    ("--heirs 'sons,Complete?'", "complete"),
  )
  expect run_on(children, arguments) == CommandResult {
    exit_code: 2,
    stderr: "surname-odds: --heirs: the {column} column doesn't count children (see --help)\n",
  }
}

// Each set of children has a different total, so the tally shows which columns were counted.
table Column | children: Int? {
  sons       | 1
  daughters  | 2
  wards      | 4
  family     | none
  year       | none
  complete   | none
}

type HeirOption = List<Named> where 1 <= it.size <= 2
type HeirOptions = List<HeirOption> where 1 <= it.size <= 3

data Named { column: Column, is_untidy: Bool }

fn Named.text(self) -> Text {
  if @is_untidy { "\u{a0}{@column.name.upper_ascii()} " } else { @column.name }
}

test "every column that's named as heirs is counted once, or the run is refused" (
  options: HeirOptions,
) with scenarios {
  arguments = options.map(option => "--heirs '{option.map(named => named.text()).join(",")}'")
  columns = options.flat_map(option => option.map(named => named.column))
  counts = columns.filter_map(column => column.children)
  rows = "family,year,complete,sons,daughters,wards\n8,16,yes,1,2,4\n"
  outcome = run_on(rows, "-g 1 {arguments.join(" ")}")
  if Set.of(counts).size == columns.size {
    expect outcome.exit_code == 0 and outcome.stdout.contains("Families  {counts.sum()}\n")
  } else {
    expect outcome.exit_code == 2 and outcome.stdout == ""
  }
}

test "a heading's case doesn't matter, in any alphabet" with scenarios {
  (heading, option) = each(("SÖHNE", "söhne"), ("söhne", "SÖHNE"), ("Сыновья", "сыновья"))
  expect run_on("family,year,{heading}\nAsh,1700,2\n", "--heirs {option}").stdout
    .contains("1 family: 1 counted")
}
