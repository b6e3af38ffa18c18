// Lays out the sections of the report. Each ends with a newline.

import printf
import unicode
import ./command_line { Options }
import ./families { Reason, Year }
import ./forecast { JointOutlook, Outlook, Question }
import ./founders { Founders }
import ./lineage { Ending, Lineage, LinesToCheck }
import ./percent
import ./periods { Generation, Period }
import ./records { Records }
import ./sheet { JoinedLines }

data Counts { total: Int, counted: Size, set_aside: Size, too_early: Size, too_late: Size }

// Such a family would be left out twice.
pub spec fn none_is_early_and_late(found: Records, start: Year, end: Year?) -> Bool {
  last_year = end else return true
  every family in found.families { family.year >= start or family.year <= last_year }
}

fn counts_of(found: Records, start: Year, end: Year?) -> Counts {
  proved require none_is_early_and_late(found, start, end)

  claim result.counted + result.set_aside + result.too_early + result.too_late == result.total
  claim result.total == found.families.size + found.set_aside.size
  claim result.set_aside == found.set_aside.size
  claim result.too_early == found.families.count(family => family.year < start)
  claim result.too_late == found.families.size - periods.no_later(found.families, end).size
  claim result.counted
    == periods.no_later(found.families, end).count(family => family.year >= start)

  too_early = found.families.count(family => family.year < start)
  too_late = found.families.count(family => periods.is_too_late(family, end))
  Counts {
    total: found.families.size + found.set_aside.size,
    counted: found.families.size - too_early - too_late,
    set_aside: found.set_aside.size,
    too_early,
    too_late,
  }
}

pub fn summary(found: Records, heir_columns: [Text], start: Year, end: Year?) -> Text {
  proved require none_is_early_and_late(found, start, end)

  claim counts_of(found, start, end) called

  counts = counts_of(found, start, end)
  var parts = "{counts.counted.with_commas()} counted, {counts.set_aside.with_commas()} set aside"
  if counts.too_early > 0 {
    parts.add(", {counts.too_early.with_commas()} left out as earlier than {start}")
  }

  if counts.too_late > 0 and end is some(year) {
    parts.add(", {counts.too_late.with_commas()} left out as later than {year}")
  }

  "The name passes to: {printf.replace_control_chars(heir_columns.join(" + "))}\n"
    + "{counts.total.with_noun("family", "families")}: {parts}\n"
    + joined_lines(found.joined)
}

// The file can't show whether these hold a note, or families between two stray quotes.
fn joined_lines(joined: [JoinedLines]) -> Text {
  if joined.is_empty() { return "" }
  ranges = joined.map(lines => "{lines.first}-{lines.last}")
  "Quotes join these lines into one row: {ranges.join(", ")}\n"
}

pub fn set_aside(families: [records.SetAside]) -> Text {
  rows: List<List<Text>> =
    families.map(family => ["{family.line}", family.name, explain(family.reason)])
  section("Set aside as incomplete", ["Line", "Family", "Why"], rows, [:right, :left, :left])
}

fn explain(reason: Reason) -> Text {
  match reason {
    :wrong_cell_count(found, expected) =>
      "the row has {found.with_noun("cell", "cells")}, and the header has {expected}"
    :not_marked_complete(cell) => unclear("complete", cell, "yes")
    :unknown_year(cell) => unclear("year", cell, "a year")
    :unknown_heirs(column, cell) => unclear(column, cell, "a count")
  }
}

fn unclear(column: Str, cell: Str, wanted: Str) -> Text {
  if cell.is_empty() { "{column} is blank" } else { "{column} is \"{cell}\", not {wanted}" }
}

// Has a column for each number of heirs that some family has.
pub fn frequencies(all_periods: [Period]) -> Text {
  tallies = all_periods.filter_map(period => period.tally)
  sizes = Set.of(tallies.flat_map(tally => tally.rows.map(row => row.heirs))).keys().sorted()

  var headings: List<Text> = ["Period", "Families"]
  var alignments: List<unicode.Align> = [:left, :right]
  for heirs in sizes {
    headings.push("{heirs}")
    alignments.push(:right)
  }

  rows = all_periods.map(period => frequency_row(period, sizes))
  section("Families by number of heirs", headings, rows, alignments)
}

fn frequency_row(period: Period, sizes: [Size]) -> List<Text> {
  var cells: List<Text> = [period.years()]
  tally = period.tally else return cells + ["none"]
  cells.push("{tally.families}")
  for heirs in sizes {
    cells.push("{tally.rows.first_where(row => row.heirs == heirs)?.families else 0}")
  }

  cells
}

pub fn chances(
  generations: [Generation],
  outlooks: [Outlook],
  question: Question,
  end: Year?,
) -> Text {
  var rows = List<List<Text>>()
  for at, outlook in outlooks {
    generation = generations[at]
    mark = if generation.is_past_records { "*" } else { "" }
    rows.push([
      "{at + 1}",
      "{generation.years}{mark}",
      outlook.died_out.text(),
      outlook.only_a_few.text(),
      founder_count(outlook.founders),
    ])
  }

  target = percent.Written.units(question.survival).text().without_trailing_zeros()
  headings: List<Text> = [
    "Generation",
    "Period",
    "Died out",
    few_heading(question.few),
    "Founders for {target}% survival",
  ]
  title = "One founder's line, if families are independent"
  section(title, headings, rows, [:right, :left, :right, :right, :right])
    + footnote(generations, end)
}

fn few_heading(few: Size) -> Text {
  if few == 1 { "1 bearer" } else { "1-{few} bearers" }
}

fn footnote(generations: [Generation], end: Year?) -> Str {
  if not generations.any(generation => generation.is_past_records) { return "" }
  if end is none {
    "* No complete family is this late, so the last period is used again.\n"
  } else {
    "* No family this late is in the tallies, so the last period is used again.\n"
  }
}

fn founder_count(needed: Founders) -> Text {
  claim match needed {
    :count(n) => result == decimal_with_commas(n.value())
    :hopeless => result == "no number is enough"
  }

  match needed {
    :count(n) => n.decimal().with_commas()
    :hopeless => "no number is enough"
  }
}

pub fn fractions(outlooks: [Outlook], max_digits: Size) -> Text {
  var text = "\nExact chance of having died out\n"
  for at, outlook in outlooks {
    if outlook.fraction is some(chance) { text.add("Generation {at + 1}: {chance.text()}\n") }
  }

  if outlooks.any(outlook => outlook.fraction is none) {
    text.add(
      "Working out the rest takes more than {max_digits.with_noun("digit", "digits")} below the line. Raise --digits to see them.\n"
    )
  }

  text
}

pub fn surname(
  name: Lineage,
  generations: [Generation],
  outlooks: [JointOutlook],
  options: Options,
) -> Text {
  var rows = List<List<Text>>()
  for at, outlook in outlooks {
    presence = name.by_generation[at]
    is_past_records = generations[at].is_past_records
    is_unknown = is_past_records and presence.families == 0
    rows.push([
      "{at + 1}",
      "{presence.years}{if is_past_records { "*" } else { "" }}",
      if is_unknown { "-" } else { "{presence.families}" },
      if is_unknown {
        "-"
      } else {
        "{presence.heirs}{if presence.has_set_aside { "+" } else { "" }}"
      },
      outlook.died_out.text(),
      outlook.only_a_few.text(),
    ])
  }

  founding = name.founders().with_noun("founding family", "founding families")
  spellings = printf.replace_control_chars(options.spellings().join(" / "))
  title = "The name {spellings}, from {founding}"
  headings: List<Text> = [
    "Generation",
    "Period",
    "Families",
    "Heirs",
    "Died out",
    few_heading(options.few),
  ]
  var text = section(title, headings, rows, [:right, :left, :right, :right, :right, :right])
  text.add(footnote(generations, options.end))
  for list in lines_to_check(name.to_check) { text.add("{list}\n") }

  text + "Last recorded in {name.last_years}, {ending_text(name.ending)}\n"
}

// Words each of the lists that has a line.
pub fn lines_to_check(lines: LinesToCheck) -> List<Text> {
  listed("Undated, so in no period", lines.undated)
    + listed("Incomplete, and before the first period", lines.early)
    + listed("Mentioned, but not taken as the name", lines.mentioned)
}

fn listed(label: Str, lines: [Size]) -> List<Text> {
  if lines.is_empty() { return [] }
  ["{label}, at lines: {lines.map(line => "{line}").join(", ")}"]
}

table ending_text(ending: Ending) -> Str {
  :with_heirs   => "with heirs."
  :may_carry_on => "but incomplete records may carry it on."
  :no_heirs     => "with no heirs."
}

fn section(
  title: Str,
  take headings: List<Text>,
  rows: [List<Text>],
  alignments: [unicode.Align],
) -> Text {
  var lines: List<List<Text>> = [headings]
  lines.extend(rows)
  "\n{title}\n{unicode.format_table(lines, alignments)}"
}
