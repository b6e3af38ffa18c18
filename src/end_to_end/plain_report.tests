// A slow and plain model of the whole report, which works it out from the rows alone, and the tests
// that compare the two. It looks like the program on purpose, and must share no code with it.
//
// Years and counts are few, so that families often share a period or sit on its edge.

import big { Nat }
import server/scenarios
import ../helpers { Families, Heirs, Histories, Parish, histories }
import ../main { run_on }

type Offset = Int where 0 <= it <= 5
type OneToThree = Int where 1 <= it <= 3
type Hundredths = Int where 1 <= it <= 99
type Doubt = no_doubt | year | sons | daughters | mark
type Entries = List<Entry> where it.size <= 5

data Entry { offset: Offset, sons: Heirs, has_daughter: Bool, doubt: Doubt }

data Choices {
  are_daughters_heirs: Bool,
  start: Offset?,
  end: Offset?,
  length: OneToThree,
  generations: OneToThree,
  few: OneToThree,
  survival: Hundredths,
}

fn Entry.daughters(self) -> Int { Int(@has_daughter and @sons < 3) }

fn Entry.row(self, name: Str) -> Text {
  year = if @doubt is :year { "?" } else { "{1700 + @offset}" }
  sons = if @doubt is :sons { "?" } else { "{@sons}" }
  daughters = if @doubt is :daughters { "?" } else { "{@daughters()}" }
  mark = if @doubt is :mark { "no" } else { "yes" }
  "{daughters},{mark},{year},{name},{sons}\n"
}

// Returns none for a family that's complete.
fn Entry.complaint(self, choices: Choices) -> Text? {
  match @doubt {
    :no_doubt => none
    :daughters if not choices.are_daughters_heirs => none
    :mark => `complete is "no", not yes`
    :year => `year is "?", not a year`
    :sons | :daughters => "{@doubt.name} is \"?\", not a count"
  }
}

fn Entry.heirs(self, choices: Choices) -> Heirs {
  @sons + if choices.are_daughters_heirs { @daughters() } else { 0 }
}

fn Choices.arguments(self) -> Text {
  heirs = if @are_daughters_heirs { "sons,daughters" } else { "sons" }
  start = if @start is some(offset) { " --start {1700 + offset}" } else { "" }
  end = if @end is some(offset) { " --end {1700 + offset}" } else { "" }
  "--heirs {heirs} --period-years {@length} -g {@generations} --few {@few} --survival {@survival}{start}{end}"
}

fn Choices.is_too_late(self, entry: Entry) -> Bool { entry.offset > (@end else 5) }

fn Choices.few_heading(self) -> Text {
  if @few == 1 { "1 bearer" } else { "1-{@few} bearers" }
}

fn Choices.footnote(self) -> Text {
  why = if @end is none {
    "No complete family is this late"
  } else {
    "No family this late is in the tallies"
  }

  "* {why}, so the last period is used again."
}

fn nat(n: Int) -> Nat { Nat.from_u64(u64(n)) }

fn quotient(top: Nat, bottom: Nat) -> Nat {
  (top.div_rem(bottom) else panic("it isn't 0")).quotient
}

fn plain_percent(ways: Nat, total: Nat) -> Text {
  if ways.is_zero() { return "0%" }
  if ways == total { return "100%" }
  rounded = quotient(ways.mul(nat(2_000_000)).add(total), total.mul(nat(2)))
  millionths = Int(rounded.to_u64() else panic("a chance is small"))
  if millionths == 0 { return "<0.0001%" }
  if millionths == 1_000_000 { return ">99.9999%" }
  "{millionths / 10_000}.{(millionths % 10_000).zero_pad(4)}%"
}

// The chance of having died out, and then that of only a few bearers.
fn plain_chances(counted: Histories, few: Int) -> Text {
  var with_few = nat(0)
  for ways in counted.ways[1..=few] { with_few = with_few.add(ways) }
  "{plain_percent(counted.ways[0], counted.total)} {plain_percent(with_few, counted.total)}"
}

fn plain_founders(ways: Nat, total: Nat, survival: Hundredths) -> Text {
  if ways == total { return "no number is enough" }
  var founders = 0, all_end = nat(100), allowed = nat(100 - survival)
  while all_end.compare(allowed) > 0 {
    founders += 1
    (all_end, allowed) = (all_end.mul(ways), allowed.mul(total))
  }

  "{founders}"
}

// The families that are complete, and those of them that are in the tallies.
data PlainFamilies { start: Int, complete: List<Entry>, counted: List<Entry> }

fn plain_families(entries: [Entry], choices: Choices) -> PlainFamilies {
  complete = entries.filter(entry => entry.complaint(choices) is none)
  start = choices.start else complete.map(entry => entry.offset).min() else 0
  counted = complete.filter(entry => entry.offset >= start and not choices.is_too_late(entry))
  PlainFamilies { start, complete, counted }
}

fn plain_years(start: Int, period: Int, choices: Choices) -> Text {
  first = 1700 + start + period * choices.length
  if choices.length == 1 { "{first}" } else { "{first}-{first + choices.length - 1}" }
}

data PlainPeriod { years: Text, sizes: List<Heirs> }

fn plain_periods(counted: [Entry], start: Int, choices: Choices) -> List<PlainPeriod> {
  var found = List<PlainPeriod>()
  for entry in counted {
    at = (entry.offset - start) / choices.length
    while found.size <= at {
      found.push(PlainPeriod { years: plain_years(start, found.size, choices), sizes: [] })
    }

    found[at].sizes.push(entry.heirs(choices))
  }

  found
}

fn plain_frequencies(found: [PlainPeriod]) -> List<Text> {
  sizes = Set.of(found.flat_map(period => period.sizes)).keys().sorted()
  var lines: List<Text> = ["Families by number of heirs"]
  lines.push("Period Families {sizes.map(size => "{size}").join(" ")}")
  for period in found {
    counts = sizes.map(size => "{period.sizes.count(other => other == size)}").join(" ")
    cells = if period.sizes.is_empty() { "none" } else { "{period.sizes.size} {counts}" }
    lines.push("{period.years} {cells}")
  }

  lines
}

// Returns none if a generation has no families to draw from.
fn plain_forecast(found: [PlainPeriod], choices: Choices) -> List<Text>? {
  var lines: List<Text> = [
    "One founder's line, if families are independent",
    "Generation Period Died out {choices.few_heading()} Founders for {choices.survival}% survival",
  ]
  var fractions: List<Text> = ["Exact chance of having died out"], so_far = List<Families>()
  for generation in 1..=choices.generations {
    period = try found.first_items(generation).last()
    so_far.push(try Families.of(period.sizes))
    counted = histories(Parish(so_far))
    (ended, total) = (counted.ways[0], counted.total)
    mark = if generation > found.size { "*" } else { "" }
    chances = plain_chances(counted, choices.few)
    lines.push(
      "{generation} {period.years}{mark} {chances} {plain_founders(ended, total, choices.survival)}"
    )
    common = ended.gcd(total)
    below = if common == total { "" } else { "/{quotient(total, common)}" }
    fractions.push("Generation {generation}: {quotient(ended, common)}{below}")
  }

  if choices.generations > found.size { lines.push(choices.footnote()) }

  lines + fractions
}

// The lines have single spaces in place of padding, and none is blank.
data PlainReport { lines: List<Text>, exit_code: Int }

fn plain_report(entries: [Entry], choices: Choices) -> PlainReport {
  if (choices.end else 5) < (choices.start else 0) {
    return PlainReport { lines: [], exit_code: 2 }
  }

  var listed = List<Text>()
  for at, entry in entries {
    if entry.complaint(choices) is some(why) { listed.push("{at + 2} F{at} {why}") }
  }

  PlainFamilies { start, complete, counted } = plain_families(entries, choices)
  late = complete.count(entry => choices.is_too_late(entry))
  early = complete.size - counted.size - late
  var left_out: Text = if early > 0 {
    ", {early} left out as earlier than {1700 + start}"
  } else {
    ""
  }

  if choices.end is some(end) and late > 0 {
    left_out.add(", {late} left out as later than {1700 + end}")
  }

  var lines: List<Text> = [
    "The name passes to: sons{if choices.are_daughters_heirs { " + daughters" } else { "" }}",
    "{entries.size.with_noun("family", "families")}: {counted.size} counted, {listed.size} set aside{left_out}",
  ]
  if not listed.is_empty() {
    lines += ["Set aside as incomplete", "Line Family Why"] + listed
  }

  if counted.is_empty() { return PlainReport { lines, exit_code: 1 } }

  found = plain_periods(counted, start, choices)
  lines += plain_frequencies(found)
  chances = plain_forecast(found, choices) else return PlainReport { lines, exit_code: 1 }
  PlainReport { lines: lines + chances, exit_code: 0 }
}

// A drawn --end often leaves nothing to forecast, so each parish is tried without it too.
fn with_and_without_end(drawn: Choices) -> Choices { each(drawn, Choices { ..drawn, end: none }) }

test "the report is the one that's worked out from the rows" (entries: Entries, drawn: Choices)
    with scenarios {
  choices = with_and_without_end(drawn)
  var text = "daughters,complete,year,family,sons\n"
  for at, entry in entries { text.add(entry.row("F{at}")) }
  outcome = run_on(text, choices.arguments())
  lines = outcome.stdout.lines()
    .filter(line => not line.is_empty())
    .map(line => line.words().list().join(" "))
  expect PlainReport { lines, exit_code: outcome.exit_code } == plain_report(entries, choices)
}

// How a family is named, in its `family` and `surname` cells. `has_ash` says that either ends in
// the name, and `says_ash` that either has it as a word.
table Naming   | family: Str   | surname: Str | is_ash: Bool | has_ash: Bool | says_ash: Bool {
  alone        | "ash"         | ""           | true         | true          | true
  last_name    | "John Ashe"   | " "          | true         | true          | true
  in_column    | "Birch"       | "ASH"        | true         | true          | true
  longer       | "Tom Nash"    | ""           | false        | false         | false
  married_name | "Ann Ash"     | "Birch"      | false        | true          | true
  junior       | "Jo Ash jun." | ""           | false        | false         | true
  queried      | "Al"          | "Ashe?"      | false        | false         | true
}

type NamedEntries = List<NamedEntry> where it.size <= 5

data NamedEntry { entry: Entry, naming: Naming, has_extra_cell: Bool, is_extra_cell_ash: Bool }

// Only a family that's in doubt anyway gets a cell too many, so that most parishes have a forecast.
fn NamedEntry.is_too_wide(self) -> Bool { @has_extra_cell and @entry.doubt is :sons }

fn NamedEntry.row(self) -> Text {
  cells = @entry.row(@naming.family).trim_end()
  extra = if @is_extra_cell_ash { ",Jo Ash" } else { ",x" }
  "{@naming.surname},{cells}{if @is_too_wide() { extra } else { "" }}\n"
}

fn NamedEntry.is_ash(self) -> Bool {
  @naming.is_ash or (@is_too_wide() and (@naming.has_ash or @is_extra_cell_ash))
}

fn NamedEntry.is_undated(self) -> Bool { @entry.doubt is :year or @is_too_wide() }

type PlainRefusal = in_no_period(lists: List<Text>) | in_gap

fn plain_list(label: Str, lines: [Text]) -> List<Text> {
  if lines.is_empty() { [] } else { ["{label}, at lines: {lines.join(", ")}"] }
}

// Takes rows that have the other sections.
fn plain_surname(rows: [NamedEntry], choices: Choices) -> List<Text> {
  PlainFamilies { start, counted, .. } = plain_families(rows.map(row => row.entry), choices)
  found = plain_periods(counted, start, choices)
  var undated = List<Text>(), early = List<Text>(), mentioned = List<Text>()
  var by_period = List.filled(10, List<Entry>())
  for at, row in rows {
    if not row.is_ash() {
      if row.naming.says_ash { mentioned.push("{at + 2}") }
    } else if row.is_undated() {
      undated.push("{at + 2}")
    } else if row.entry.offset >= start {
      by_period[(row.entry.offset - start) / choices.length].push(row.entry)
    } else if choices.start is none {
      early.push("{at + 2}")
    }
  }

  lists = plain_list("Undated, so in no period", undated)
    + plain_list("Incomplete, and before the first period", early)
    + plain_list("Mentioned, but not taken as the name", mentioned)
  first = by_period.find_where(families => not families.is_empty())
    else fail PlainRefusal.in_no_period(lists)
  last =
    by_period.find_last_where(families => not families.is_empty()) else panic("there's a first")
  founders = by_period[first].size
  var so_far = List<Families>()
  var lines: List<Text> = [
    "The name Ash / Ashe, from {founders} founding famil{if founders == 1 { "y" } else { "ies" }}",
    "Generation Period Families Heirs Died out {choices.few_heading()}",
  ]
  for period in first..first + choices.generations {
    drawn_from = found.first_items(period + 1).last() else panic("there's a forecast")
    so_far.push(Families.of(drawn_from.sizes) else fail PlainRefusal.in_gap)
    families = by_period[period]
    known = families.filter(entry => entry.complaint(choices) is none)
    plus = if known.size < families.size { "+" } else { "" }
    mark = if period >= found.size { "*" } else { "" }
    record = if mark == "*" and families.is_empty() {
      "- -"
    } else {
      "{families.size} {known.sum(entry => Int(entry.heirs(choices)))}{plus}"
    }

    chances = plain_chances(histories(Parish(so_far), founders), choices.few)
    lines.push("{so_far.size} {plain_years(start, period, choices)}{mark} {record} {chances}")
  }

  if first + choices.generations > found.size { lines.push(choices.footnote()) }

  lines += lists
  last_known = by_period[last].filter(entry => entry.complaint(choices) is none)
  ending = if last_known.any(entry => entry.heirs(choices) > 0) {
    "with heirs."
  } else if last_known.size < by_period[last].size
      or not undated.is_empty()
      or (last == 0 and not early.is_empty()) {
    "but incomplete records may carry it on."
  } else {
    "with no heirs."
  }

  lines.push("Last recorded in {plain_years(start, last, choices)}, {ending}")
  lines
}

fn expect_plain_surname(rows: [NamedEntry], choices: Choices) {
  text = "surname,daughters,complete,year,family,sons\n" + rows.map(row => row.row()).join("")
  without = run_on(text, choices.arguments())
  outcome = run_on(text, "{choices.arguments()} --surname Ash,Ashe")
  if without.exit_code != 0 {
    expect outcome == without
    return
  }

  expected = plain_surname(rows, choices) catch refusal {
    expect outcome.exit_code == 1 and outcome.stdout == without.stdout
    if refusal is :in_no_period(lists) {
      (message, hint) = outcome.stderr.trim_end().cut_text(". Try --start")
      expect message
        == (["surname-odds: no period has a family of the name Ash / Ashe"] + lists).join(". ")
      expect (hint is not none) == lists.any(list => list.starts_with("Incomplete"))
    }

    return
  }

  added = outcome.stdout.strip_prefix("{without.stdout}\n") else panic("a section has changed")
  expect outcome.exit_code == 0
  expect added.lines().map(line => line.words().list().join(" ")) == expected
}

test "--surname adds the section that's worked out from the rows, and changes no other" (
  rows: NamedEntries,
  drawn: Choices,
) with scenarios {
  choices = with_and_without_end(drawn)
  expect_plain_surname(rows, choices)
}

test "--surname adds the section that's worked out from rows whose earliest is in doubt" (
  earliest: NamedEntry,
  rows: NamedEntries,
  drawn: Choices,
) with scenarios {
  choices = Choices { ..drawn, start: each(drawn.start, none), end: none }
  doubtful = NamedEntry { ..earliest, entry: Entry { ..earliest.entry, offset: 0, doubt: :mark } }
  expect_plain_surname(rows + [doubtful], choices)
}
