// surname-odds FILE
//
// Reads the command line and the records, and prints the report.

import cli
import csv
import io
import ./command_line { Options }
import ./forecast
import ./headers
import ./lineage
import ./periods { Timeline }
import ./records
import ./refusals { Refusal }
import ./report
import ./sheet

fn load(file: cli.FileOrDash, heir_columns: [Text], spellings: [Text]) -> records.Records {
  contents = io.reader_or_stdin(file.path()).read_all() catch e { fail Refusal.unreadable(e) }

  // An older spreadsheet's encoding can spoil a name, but can't turn one count into another.
  records.read(contents.utf8_lossy(), heir_columns, spellings) catch e {
    match e {
      csv.ParseError(problem) => fail Refusal.not_csv(problem)
      sheet.StrayQuote(quote) => fail Refusal.stray_quote(quote.line)
      headers.OtherHeader(header) => fail Refusal.other_header(header.line)
      headers.HeaderError(problem) => fail Refusal.bad_header(problem)
    }
  }
}

fn print(section: Str) {
  claim Console.print(section.trim_suffix("\n")) called

  Console.print(section.trim_suffix("\n"))
}

fn run(options: Options) {
  // The whole file is read, once, for the heirs and the name that the user chose.
  claim records.read.calls.size <= 1
  claim before records.read(text, heir_columns, spellings) {
    heir_columns == options.heir_columns()
      and spellings == options.spellings()
      and any io.Reader.read_all(_) returned contents { text == contents.utf8_lossy() }
  }

  // No column is counted twice, and a family's name, year or mark is never taken for its children.
  claim before records.read(_, heir_columns, _) {
    every name in heir_columns {
      heir_columns.count(other => other == name) == 1
        and name != "family"
        and name != "year"
        and name != "complete"
    }
  }

  // The summary, with its joined lines, is printed even if there's no forecast.
  claim after records.read(_, _, _) returned found {
    any report.summary(shown, _, _, _) returned section { shown == found and print(section) called }
  }

  // The incomplete families are printed, even if there's no forecast.
  claim after records.read(_, _, _) returned found {
    found.set_aside.is_empty() or any report.set_aside(listed) returned section {
      listed == found.set_aside and print(section) called
    }
  }

  // Once the records are read, the only reasons to stop are having no families, or none of the
  // name, a gap, and lost letters.
  claim if fails {
    load failed _
      or (any records.read(_, _, _) returned found { found.may_hide_name })
      or periods.generations failed _
      or lineage.follow failed _
      or any periods.group(_, _, _) returned all_periods { all_periods.is_empty() }
  }

  // The other families, up to --end, are tallied by the user's periods, and that's printed before
  // any gap is found.
  claim before periods.group(families, start, length) {
    length == options.period_years and any records.read(_, _, _) returned found {
      families == periods.no_later(found.families, options.end)
        and start == (options.start else found.families.map(family => family.year).min() else 0)
    }
  }

  // No family later than --end is in a tally.
  claim before periods.group(families, _, _) {
    every family in families { family.year <= (options.end else 9999) }
  }

  // The summary goes by the same years as the tallies.
  claim before periods.group(_, start, _) {
    any report.summary(_, _, from, to) returned _ { from == start and to == options.end }
  }

  claim before periods.generations(all_periods, count, _) {
    count == options.generations
      and periods.group returned all_periods
      and any report.frequencies(shown) returned section {
        shown == all_periods and print(section) called
      }
  }

  // The forecast is made from those families, and answers the user's question.
  claim before forecast.forecast(tallies, question) {
    tallies.size == options.generations
      and question.few == options.few
      and question.survival == options.survival.units
      and question.max_digits == options.digits
      and any records.read(_, _, _) returned found {
        start = options.start else found.families.map(family => family.year).min() else 0
        families = periods.no_later(found.families, options.end)
        periods.are_tallies_of(tallies, families, start, options.period_years, 0)
      }
  }

  // No slip can ask for more generations or bearers than these.
  claim before periods.generations(_, count, _) { 1 <= count <= 100 }
  claim before forecast.forecast(tallies, question) {
    tallies.size <= 100 and 1 <= question.few <= 50
  }

  // That forecast is the one that's reported.
  claim before report.chances(generations, outlooks, question, _) {
    forecast.forecast(generations.map(generation => generation.tally), question) returned outlooks
  }

  claim before report.fractions(outlooks, _) { forecast.forecast returned outlooks }
  claim if succeeds {
    (any report.chances(_, _, _, _) returned section { print(section) called })
      and any report.fractions(_, _) returned section { print(section) called }
  }

  // A name is followed just when the user gives one, and after the other sections are printed.
  claim if succeeds { (follow_name called) == not options.spellings().is_empty() }

  claim before follow_name(chosen, read, timeline) {
    identical(chosen, options)
      and records.read returned read
      and timeline.start.is_given == (options.start is not none)
      and periods.group(_, timeline.start.year, _) returned timeline.periods
      and any report.fractions(_, _) returned section { print(section) called }
  }

  found = load(options.file, options.heir_columns(), options.spellings())
  start = periods.Start.of(options.start, found.families)
  print(report.summary(found, options.heir_columns(), start.year, options.end))
  if not found.set_aside.is_empty() { print(report.set_aside(found.set_aside)) }

  families = periods.up_to(found.families, options.end)
  timeline = Timeline.of(families, start, options.period_years) else fail Refusal.no_families
  print(report.frequencies(timeline.periods))

  follow_founder(options, timeline)
  if not options.spellings().is_empty() { follow_name(options, found, timeline) }
}

fn follow_founder(options: Options, timeline: Timeline) {
  question = forecast.Question {
    few: options.few,
    survival: options.survival.units,
    max_digits: options.digits,
  }

  generations = generations_from(0, timeline, options.generations)
  outlooks = forecast.forecast(periods.tallies_of(generations), question)
  print(report.chances(generations, outlooks, question, options.end))
  print(report.fractions(outlooks, question.max_digits))
}

fn follow_name(options: Options, found: records.Records, timeline: Timeline) {
  spec start = timeline.start
  proved require timeline.families == periods.no_later(found.families, options.end)
  proved require timeline.length == options.period_years
  proved require records.are_among(found.sightings, found.families)
  proved require start.is_given or every family in found.families { family.year >= start.year }

  // A name is never followed through a file that may have lost its letters.
  claim if found.may_hide_name { fails and lineage.follow never called }
  claim if fails {
    found.may_hide_name or lineage.follow failed _ or periods.generations failed _
  }

  claim before lineage.follow(sightings, from, length, count) {
    sightings == found.sightings
      and from == start
      and length == options.period_years
      and count == options.generations
  }

  // Each founder starts a line, which draws on the whole parish's tallies from his own period on.
  claim before forecast.joint_forecast(tallies, few, lines) {
    tallies.size == options.generations
      and few == options.few
      and any lineage.follow(_, _, _, _) returned name {
        lines == found.sightings.count(
          family => lineage.is_in(family, name.first_period, start.year, timeline.length)
        )
          and periods.are_tallies_of(
            tallies, timeline.families, start.year, timeline.length, name.first_period,
          )
      }
  }

  // That record and that forecast are the ones that are reported.
  claim before report.surname(name, generations, outlooks, chosen) {
    identical(chosen, options)
      and lineage.follow returned name
      and periods.generations(_, _, name.first_period) returned generations
      and forecast.joint_forecast(
        generations.map(generation => generation.tally),
        options.few,
        name.founders(),
      ) returned outlooks
  }

  claim if succeeds {
    any report.surname(_, _, _, _) returned section { print(section) called }
  }

  if found.may_hide_name { fail Refusal.lost_letters }

  // --end only ends the tallies, so the name's later families are still in its record.
  name = lineage.follow(
    found.sightings, timeline.start, timeline.length, options.generations,
  ) catch e {
    fail Refusal.in_no_period(options.spellings(), e.to_check)
  }

  generations = generations_from(name.first_period, timeline, options.generations)
  prove name.founders() == found.sightings.count(
    family => lineage.is_in(family, name.first_period, start.year, timeline.length)
  )
  outlooks = forecast.joint_forecast(periods.tallies_of(generations), options.few, name.founders())
  print(report.surname(name, generations, outlooks, options))
}

fn generations_from(first: Size, timeline: Timeline, count: Size) -> List<periods.Generation> {
  // Each generation draws on the families of its own period.
  claim if succeeds {
    result.size == count
      and periods.are_tallies_of(
        periods.tallies_of(result),
        timeline.families,
        timeline.start.year,
        timeline.length,
        first,
      )
  }

  periods.generations(timeline.periods, count, first) catch gap { fail Refusal.gap(gap.years) }
}

fn main() -> u8 {
  options = command_line.read() catch e { return cli.report(e) }
  run(options) catch refusal {
    return io.report(refusal.exit_code(), "surname-odds: {refusal.message()}")
  }

  0
}
