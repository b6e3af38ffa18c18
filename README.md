# Odds a Surname Survives

`surname-odds` helps a genealogy society's volunteers to explain why a name vanished from a parish. You
give it a file of families, and it counts how many heirs they had in each period. Heirs are the
children who pass the name on, and are the sons unless you choose otherwise.

It then follows one founder's line through a few generations. For each, it prints the exact chance that
the name has died out, the chance that only a few bearers remain, and the fewest founders that make
survival as likely as you ask. It can also follow one surname through the parish.

## What to put in the file

Write a row of headings, and then one row for each family. If you use a spreadsheet, save it as CSV, in
UTF-8. This is how `examples/parish.csv` begins:

    family,year,sons,daughters,complete,notes
    John & Alice Thackray,1700,2,1,yes,
    Robert & Joan Pellow,1703,0,3,yes,
    Thomas & Mary Garland,1708,1,2,yes,
    Henry & Ann Quill,1711,3,0,yes,
    William & Grace Oddy,1715,?,2,yes,baptisms are illegible

| Column | Holds |
|-|-|
| `family` | A name to list the family by |
| `year` | The year that it began, such as that of the marriage |
| `sons`, `daughters`, or any that you name in `--heirs`, such as `married_sons` | A number of children. Write `0` for none, and `?` or nothing if it isn't known |
| `complete`, which is optional | `yes` or `y`. Anything else, even a blank, sets the family aside |
| `surname`, which is optional | The name that the family bears. Only `--surname` uses it |

The columns may be in any order, and others, such as `notes`, are ignored.

A family whose record is incomplete is set aside and listed, and is never counted as childless. That
happens if its year or a count of its heirs isn't a plain number, if its row has too many or too few
cells, or if there's a `complete` column that doesn't say yes. A doubt about children who aren't heirs
sets no family aside.

## Running it

Build the program once, from this folder, and then give it your file:

    stet build -o tmp/surname-odds
    tmp/surname-odds examples/parish.csv

That prints this, for an invented parish:

    The name passes to: sons
    19 families: 16 counted, 3 set aside

    Set aside as incomplete
    Line  Family                 Why
       6  William & Grace Oddy   sons is "?", not a count
      13  Joseph & Hannah Quill  complete is "no", not yes
      18  Stephen & Dinah Marsh  year is "c.1775", not a year

    Families by number of heirs
    Period     Families  0  1  2  3
    1700-1729         7  2  2  2  1
    1730-1759         5  1  2  1  1
    1760-1789         4  2  1  1  0

    One founder's line, if families are independent
    Generation  Period      Died out  1-3 bearers  Founders for 95% survival
             1  1700-1729   28.5714%     71.4286%                          3
             2  1730-1759   35.5429%     46.1714%                          3
             3  1760-1789   50.1203%     36.6810%                          5
             4  1760-1789*  61.8535%     28.6997%                          7
             5  1760-1789*  71.0990%     21.9747%                          9
    * No complete family is this late, so the last period is used again.

    Exact chance of having died out
    Generation 1: 2/7
    Generation 2: 311/875
    Generation 3: 32077/64000
    Generation 4: 297537979831/481036337152
    Generation 5: 6161138841952377774997427293/8665580274997661924293869568

Generation 1 is the founder's own heirs. Each period stands for one generation, and those past the last
period with a counted family use that period again. So in this parish, a line has about a 71% chance of
ending within five generations, and it takes nine founders to be 95% sure that the name lasts that long.

The program exits with 1 if the records can't be used, and with 2 for a wrong option or an unreadable
file. To read standard input, give `-` as the file.

## Options

To let every child pass the name on, and look further ahead:

    tmp/surname-odds examples/parish.csv --heirs sons,daughters --generations 8 --survival 99.5

| Option | Default | Meaning |
|-|-|-|
| `--heirs COLUMNS` | `sons` | The columns that count the children who pass the name on |
| `--start YEAR` | the earliest complete family's | When the first period begins |
| `--end YEAR` | none | The last year whose families are in the tallies, from 0 to 9999 |
| `--period-years N` | 30 | The length of a period, which stands for one generation |
| `-g`, `--generations N` | 5 | How many generations to follow, from 1 to 100 |
| `--few N` | 3 | The most bearers that count as only a few, from 1 to 50 |
| `--survival PERCENT` | 95 | The chance of survival to find founders for, above 0 and below 100 |
| `--digits N` | 100 | The longest denominator to print in an exact fraction |
| `--surname NAMES` | none | The spellings of one name to follow, with commas between them |

`--heirs sons --heirs daughters` means just what `--heirs sons,daughters` does. It's a wrong option
to name a column twice, or to name `family`, `year` or `complete`, however it's spelled. Each
`--surname` adds spellings too, and an empty one is a wrong option. If any other option is given
twice, the last one counts.

## Ending the tallies early

The last period stands for every later generation, so if a register stops partway through it, a
family or two can decide the answer. To leave out the families after a year:

    tmp/surname-odds examples/parish.csv --end 1759

The year itself is still in. The summary says how many complete families are left out, and an
incomplete one is still set aside and listed:

    19 families: 12 counted, 3 set aside, 4 left out as later than 1759

The tallies stop at the last period that still has a counted family, and that one repeats. A period
keeps its full years, even if `--end` falls inside it. Every chance, a name's too, comes from these
tallies, and the footnote for `*` reads:

    * No family this late is in the tallies, so the last period is used again.

An `--end` before a given `--start` is a wrong option. If it leaves no family to count, the run exits
with 1.

## Following one surname

    tmp/surname-odds examples/parish.csv --surname Marsh,Marshe --generations 4

That changes no other section, and adds a last one:

    The name Marsh / Marshe, from 1 founding family
    Generation  Period      Families  Heirs  Died out  1-3 bearers
             1  1700-1729          1      1  28.5714%     71.4286%
             2  1730-1759          1      1  35.5429%     46.1714%
             3  1760-1789          0      0  50.1203%     36.6810%
             4  1790-1819*         -      -  61.8535%     28.6997%
    * No complete family is this late, so the last period is used again.
    Undated, so in no period, at lines: 18
    Last recorded in 1730-1759, with heirs.

**Who bears the name.** A family does if its `surname` cell is one of the spellings. Where that's
blank or missing, its `family` cell must be a spelling, or end with a space and one. So `John Ash`
bears the name Ash, and `John Nash` doesn't. Case and outer spaces are ignored.

A row with too many or too few cells also bears the name if any of its cells is a spelling, or ends
with a space and one. That's a guess, since its cells may have slipped: a witness called `Jo Ash` would
match too.

A family that's set aside still bears the name. It's undated if its year isn't usable, or its row has
too many or too few cells. Otherwise it's in its year's period, even one past the last complete
family. Families before a given `--start` play no part. Those after `--end` are left out of the tallies
alone, so they're still in the name's record, and can be its founders.

With no `--start`, the first period begins with the earliest complete family. Any incomplete families
of the name before that aren't founders, but are listed:

    Incomplete, and before the first period, at lines: 2

**Who only mentions it.** Each other family, of any year, complete or not, is listed if its `family`
or `surname` cell has a spelling's words one after another. A word is a whole run of letters, in any
case, and a spelling without letters lists nothing. So for Ash, `Jo Ash jun.` and `Tom Ash & Mary Elm`
are listed, and so is `Al Ash` with `do.` under `surname`, but `Sam Ashby` isn't:

    Mentioned, but not taken as the name, at lines: 4, 5

They change neither the name's figures nor its last line. To count one, put the name under `surname`.

**The chances.** The founders are the name's families, complete or set aside, in the first period that
has any. That period is generation 1. Each founder starts an independent line, which is drawn from
the whole parish's tallies, whatever his recorded heirs. "Died out" is the chance that all these lines
have ended, and the next column is the chance that they have only a few bearers between them.

**The record.** Period gives the generation's own years. Families is how many of the name it has, and
Heirs is the total for those that are complete, with `+` if any is set aside. Both are `-` in a `*` row
with no family of the name. Then come the lists, each in file order and only if it has a line: the
undated families, those before the first period, and those that only mention the name. The last line
gives the name's last period with a family, even beyond `--generations`. It ends:
- `with heirs.` if a complete family of the name there has one;
- otherwise, `but incomplete records may carry it on.` if one there is set aside, or any is undated, or
  that's the parish's first period and any is listed as before it;
- otherwise, `with no heirs.`

**Refusals.** The name's section is refused for the first of these that applies. The other sections are
still printed, and it exits with 1.
- A spelling has a character outside ASCII, as `Brontë` does, and the file has bytes that aren't UTF-8,
  or the replacement mark U+FFFD. Save the file as UTF-8, and retype any letter that's been lost.
- No period has a family of the name. The refusal gives the three lists too, and suggests `--start` if
  a family is listed as before the first period.
- One of the name's generations falls in a gap in the records.

With this option, a file with two `surname` columns is refused.

## Limits, and what to do about them

### Files that are refused
- **A quote inside an unquoted cell is refused,** as in `John "Jack" Ash`. Write `John 'Jack' Ash`, or
  `"John ""Jack"" Ash"`, as a spreadsheet would.
- **Lines that end in CR alone are refused,** with `a CR isn't followed by an LF`. Older Mac
  spreadsheets save them so. Save the file again as "CSV UTF-8", or with Windows or Unix line endings.
- **A real note can be refused as stray quotes,** with `a quote runs on into the next rows`. That can
  happen to a note of several lines if its first line is blank, or if a line looks like a row, as
  `1701,1703,1705,1707` does. The message gives the line, so put that note on one line.
- **A heading that may be the `complete` mark is refused,** if there's no `complete` column. That's any
  whose letters and digits contain "complete", in any case, such as `completed`, `Complete (Y/N)` or
  `incomplete`, unless you name it in `--heirs`. Rename it to `complete`, or to something else if it
  isn't that mark.
- **A second header that differs from the first is refused,** as when you paste in another transcript.
  You're given the first such line, so put the rows below it under the same columns. A later row is a
  header if one cell is `family` and another is `year`. If its cells are the first header's, in order,
  it's only set aside. Case, outer spaces and a leading byte-order mark are ignored.

### Mistakes that it can miss
- **One mistyped year, such as 170 for 1700, gives many empty periods.** The forecast is refused if a
  generation falls in one, and the refusal doesn't name the row. Look at the first and last periods in
  the tallies, or sort the file by year, and correct it. If the gap is real, try a longer
  `--period-years`, a later `--start` or fewer `--generations`.
- **A heading such as `Surname:` isn't taken for `surname`.** The column is ignored with no warning, and
  names are read from `family`. Rename it to just `surname`.
- **A mark of completeness under another heading, such as `checked`, isn't seen.** Rename it to
  `complete`.
- **A name is looked for at the end of the `family` cell.** So `Ash, John` doesn't bear the name Ash, and
  `Tom Ash & Mary Elm` bears the name Elm. Add a `surname` column for such families.
- **Two stray quotes can hide the families between them,** since they look much like a note of several
  lines. The plainest cases are refused. Otherwise, the first and last line of every row that spans
  several are listed under the count of families, even if there's no forecast. Check those lines:

      Quotes join these lines into one row: 2-4, 7-8

### Answers that can mislead
- **The chances assume that families are independent,** and that each is like the parish's others of its
  period. Read them as what chance alone would do, and not as the history of one family.
- **A thin period in the middle, whose few families have no heirs, makes dying out certain,** even if
  later families have heirs. Check the Families column of the tallies. Add records, or try a longer
  `--period-years` or a `--start` after that period.
- **A thin last period stands for every later generation.** Leave it out with `--end`.
- **A fraction that's just 1 can be left out as too long,** since `--digits` also limits the steps on the
  way to it. So can any other short one. Raise `--digits`, or go by the percentage, which reads `100%`
  only if the fraction is 1.

### Size and time
- **`--generations` stops at 100, and `--few` at 50.** A million families take under a second by
  default, as do ten thousand founders of a name. A hundred generations of a dwindling line take a few
  seconds. With `--few 50` as well, and up to 12 heirs in a family, a run takes about half a minute, and
  following a name can about double that. Lower either option if it's too slow.
- **`--digits` has no limit,** so raise it a little at a time. The percentages and founder counts don't
  depend on it. With up to 12 heirs in a family, the sixth generation's denominator has about 700,000
  digits, and takes half a minute. Twice the digits take about four times as long, and many millions can
  take hours. A fraction that's left out adds next to no time, unless it only just misses fitting.

## What's proved, and what's tested

What's proved holds for every file and every choice of options, in any run that finishes. What's tested
has only been tried on examples. The proofs begin once the file's bytes are read as text. They cover
the answers that are worked out, and that the report's sections are printed. What a section then shows
of those answers is only tested.

### The main promises, which are proved
- **An incomplete family is set aside, and is never counted as childless.** Every row after the header,
  unless it's empty, is read as a family or set aside, once. It's read just when it's complete, and then
  with its own year and the total of the columns that you chose.
- **The chances are exact.** Each "Died out" percentage, and each for only a few bearers, is the true
  chance rounded to four places. It reads 0% or 100% only if that's exact, and otherwise `<0.0001%` or
  `>99.9999%` if it rounds to one of them. Each fraction equals the true chance.
- **The chance of having died out never falls** from one generation to the next, before or after
  rounding.
- **The founder count is the smallest that meets the chance you asked for.** "No number is enough" only
  appears when the line is certain to end.

### Also proved, of reading the file
- No column of heirs is counted twice, and none is the `family`, `year` or `complete` column.
- A heading that contains "complete" is never ignored, unless the file has the `complete` column.
- No family is counted from below a header that differs from the first.
- Reading only refuses a file for such a heading or header, or if it isn't valid CSV, lacks or repeats a
  column that's needed, or has a cell of several lines.

### Also proved, of the tallies and the forecast
- Each complete family from the starting year to `--end` is in the tally of its own period, once, and
  no earlier or later one is in any.
- The summary's counts add up to its number of families, and the number counted is the number in the
  tallies.
- The forecast follows your options. Each generation uses its own period's tally, or the last one after
  the tallies end.
- The forecast is refused just when there's no family to count, or a generation's period has none.
  You still get the summary, and the sections for any families set aside and any tallies.
- Dying out is the same as having no bearers, and the chances of all the numbers of bearers add up
  to 1.

### Also proved, of one surname
- The families that are found are just those that bear the name by the rule above, and those that only
  mention it. Each is found once, as one or the other.
- Each that bears it is undated, or before the first period, or in just one period. Each generation's
  Families and Heirs are those of its own period.
- The three lists get a line for each family that's undated, for each that's before the first period if
  there's no `--start`, and for each that only mentions the name. They get no more than that.
- The founders are the name's families in its first period. Their generations use the parish's
  tallies from there on. Both of the name's percentages are the true chances for that many lines,
  rounded as above, and its chance of having died out never falls.
- The name is last recorded "with no heirs" just when no family of it is undated, all of those in its
  last period are complete and have none, and, if that's the parish's first and there's no `--start`,
  none is before it. It's "with heirs" just when a complete one in its last period has an heir.
- The name's section is printed after the forecast.
- No name is followed if a spelling has a character outside ASCII and the file's text has U+FFFD.

### Only tested
- Reading the command line, gathering the names from each `--heirs` and `--surname`, and finding the
  separator.
- That bytes which aren't UTF-8 are read as U+FFFD.
- Splitting a name into words, to look for a mention.
- Telling rows between stray quotes from a note of several lines. To the proofs, either is one cell.
- The list of joined lines. For generated files, it's compared with one that's made by counting the
  quotes on each line.
- The line number and the reason that are given for a family that's set aside, the line number of an
  undated, early or mentioned one, and which heading or line a refusal gives.
- Which fractions are left out for their length, that the others are in lowest terms, and that the
  work finishes, without delay for those that are left out.
- Writing the report: that it lists every family that's set aside, undated, early or only mentioned,
  that each count and chance is in its right place, and its labels and wording. That includes which
  footnote is shown, the name's years, its `+`, `-` and `*`, the words of its last line, and the lists in
  a refusal. For generated small parishes, the whole report is compared with one that counts every
  possible history.

That reducing a fraction leaves no remainder is checked on every call.

The proofs rest on two definitions: `src/transcript.stet` says what a file of records means, and
`src/model.stet` says what the true chances are. They take as given the claims of Stet's own
libraries, such as those for CSV, Unicode and big numbers.

## Finding your way in the code

`src/main.stet` has the run itself, and the other modules in `src/` each do one part of it.

| To | See |
|-|-|
| Read the options | `command_line` |
| Read the file | `records`, which uses `sheet`, `headers`, `families`, `surnames` and `words` |
| Tally the periods | `periods` and `tally` |
| Work out the chances | `forecast`, which uses `bounds`, `bearers`, `percent`, `founders` and `fraction` |
| Follow a name through the records | `lineage` |
| Word the output | `report` and `refusals` |
| Say what's right, for the proofs | `transcript` and `model`, with `odds` and `ratio` |

A module's tests are beside it. Those that run the whole command are in `src/end_to_end/`, by subject,
and the scripts in `test/` run the built program on large files. The definitions for the proofs, and the
plain models in `src/helpers.tests` and `src/end_to_end/plain_report.tests`, look like the code on
purpose. Keep them apart from it. To check a change, run these:

    stet prove --thorough
    stet test --thorough --scripts
