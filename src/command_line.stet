// The options, and the checks on them. The comments on Options are the text of --help.

import cli
import unicode
import ./families { Year }
import ./headers
import ./percent
import ./periods

// Works out the chance that a surname dies out, from family records.
// FILE is CSV with the columns family, year and one for each kind of child, or - for standard
// input.
pub data Options {
  file: cli.FileOrDash,
  // the children who pass the name on, as in sons,daughters (sons by default)
  heirs: HeirColumns = ["sons"],
  start: Year?,  // when the first period begins, if not with the earliest family
  end: Year?,  // the last year to tally, if not that of the latest family
  period_years: periods.Length = 30,  // the length of a period, which stands for a generation
  generations: Generations = 5,  // how many generations to follow
  few: Few = 3,  // the most bearers that count as only a few
  survival: Survival = 95,  // the chance of survival to find founders for, as a percentage
  digits: Positive = 100,  // the longest denominator to print in an exact fraction
  surname: Spellings = [],  // the spellings of one name to follow, as in Ash,Ashe
} where are_in_order(start, end), "--end is before --start"

Options is cli.Cli {
  file as "FILE",
  heirs as "--heirs COLUMNS",
  start as "--start YEAR",
  end as "--end YEAR",
  survival as "--survival PERCENT",
  surname as "--surname NAMES",
  generations as "-g --generations"
}

pub fn read() -> Options {
  cli.read<Options>("surname-odds") catch e { fail with_limit(e) }
}

pub fn Options.heir_columns(self) -> List<Text> { column_names(@heirs) }

// Is empty if no name is to be followed.
pub fn Options.spellings(self) -> List<Text> { spellings_in(@surname) }

fn are_in_order(start: Year?, end: Year?) -> Bool {
  if start is some(first) and end is some(last) { first <= last } else { true }
}

type Survival = percent.Written where 0 < it < 100, "must be above 0 and below 100"
type Positive = Int where 1 <= it <= 1 << 56

// Far beyond these, a run takes minutes or runs out of memory.
const max_generations = 100
const max_few = 50

type Generations = Int where 1 <= it <= max_generations
type Few = Int where 1 <= it <= max_few

// The library's own message leaves out the limit if the value isn't an integer, or is a huge one.
fn with_limit(take problem: cli.Error) -> cli.Error {
  if problem.reason is not :invalid | :bad_number { return problem }
  limit = match problem.name.unquoted() {
    "--generations" => max_generations
    "--few" => max_few
    else => return problem
  }

  cli.invalid("surname-odds", "{problem.name} must be a whole number from 1 to {limit}")
}

// Has a list of names for each --heirs. A column that was named twice would count its children
// twice.
type HeirColumns = List<Text>
  where not column_names(it).has("family"), "the family column doesn't count children",
    not column_names(it).has("year"), "the year column doesn't count children",
    not column_names(it).has("complete"), "the complete column doesn't count children",
    are_distinct(column_names(it)), "must name each column once, with commas between them"

fn column_names(lists: [Text]) -> List<Text> {
  lists.join(",").split(',').map(name => headers.column_name(name))
}

fn are_distinct(names: [Text]) -> Bool {
  names.all(name => not name.is_empty() and names.count(other => other == name) == 1)
}

// Has a list of spellings for each --surname.
type Spellings = List<Text>
  where not spellings_in(it).any(spelling => spelling.is_blank()), "a spelling can't be empty"

fn spellings_in(lists: [Text]) -> List<Text> {
  if lists.is_empty() { return [] }
  lists.join(",").split(',').map(spelling => unicode.trim(spelling))
}
