// Words each reason that a run can stop, once its options have been accepted.

import csv
import io
import system
import ./headers { HeaderError }
import ./lineage { LinesToCheck }
import ./report

pub type Refusal =
  | unreadable(io.Error)
  | not_csv(csv.ParseError)
  | stray_quote(line: Size)
  | other_header(line: Size)
  | bad_header(HeaderError)
  | no_families
  | gap(years: Text)
  | lost_letters
  | in_no_period(spellings: List<Text>, LinesToCheck)

pub fn Refusal.exit_code(self) -> u8 {
  if self is :unreadable(_) { 2 } else { 1 }
}

pub fn Refusal.message(self) -> LogLine {
  match self {
    :unreadable(problem) => "{problem}"
    :not_csv(problem) => "line {problem.line}: {problem.kind.message()}"
    :stray_quote(line) =>
      "line {line}: a quote runs on into the next rows. Remove it, or close it on the same line"
    :other_header(line) => "line {line}: this header isn't the same as the first. Put every family under the same columns, in the same order"
    :bad_header(:missing_column(name)) => "the first row has no column called {name}"
    :bad_header(:repeated_column(name)) => "the first row has two columns called {name}"
    :bad_header(:unclear_mark(heading)) => "the column {quoted_line(heading)} may mark which families are complete. Rename it to complete, or to something else if it isn't that mark"
    :no_families => "there are no families to count"
    :gap(years) => "no complete family is in {years}. Try a longer --period-years, a later --start or fewer --generations"
    :lost_letters => "some letters in the file can't be read, so families of the name may be missed. Save the file as UTF-8, and retype any letter that shows as \u{fffd}"
    :in_no_period(spellings, to_check) => in_no_period(spellings, to_check)
  }
}

fn in_no_period(spellings: [Text], to_check: LinesToCheck) -> LogLine {
  var message = "no period has a family of the name {spellings.join(" / ")}"
  for list in report.lines_to_check(to_check) { message.add(". {list}") }
  if not to_check.early.is_empty() {
    message.add(". Try --start, to begin the first period earlier")
  }

  system.unquoted_line(message)
}
