# Odds a Surname Survives

`surname-odds` reads family records, tallies the heirs per family for each period, and follows one
founder's line through a few generations, assuming that families are independent. For each
generation it prints the exact chance that the name has died out, the chance that only a few bearers
remain, and the fewest founders that make survival as likely as you ask. It can also follow one
surname through the parish.

## Running it

    stet build -o tmp/surname-odds
    tmp/surname-odds examples/parish.csv

That prints this, for an invented parish:

    The name passes to: sons
    19 families: 16 counted, 3 set aside

    Set aside as incomplete
    Line  Family                 Why
       6  William & Grace Oddy   sons is "?", not a count
      13  Joseph & Hannah Quill  complete is "no", not yes
      18  Stephen & Dinah Marsh  year is "c.1775", not a year

    Families by number of heirs
    Period     Families  0  1  2  3
    1700-1729         7  2  2  2  1
    1730-1759         5  1  2  1  1
    1760-1789         4  2  1  1  0

    One founder's line, if families are independent
    Generation  Period      Died out  1-3 bearers  Founders for 95% survival
             1  1700-1729   28.5714%     71.4286%                          3
             2  1730-1759   35.5429%     46.1714%                          3
             3  1760-1789   50.1203%     36.6810%                          5
             4  1760-1789*  61.8535%     28.6997%                          7
             5  1760-1789*  71.0990%     21.9747%                          9
    * No complete family is this late, so the last period is used again.

    Exact chance of having died out
    Generation 1: 2/7
    Generation 2: 311/875
    Generation 3: 32077/64000
    Generation 4: 297537979831/481036337152
    Generation 5: 6161138841952377774997427293/8665580274997661924293869568

Generation 1 is the founder's own heirs. To let every child pass the name on, and look further ahead:

    tmp/surname-odds examples/parish.csv --heirs sons,daughters --generations 8 --survival 99.5

| Option | Default | Meaning |
|-|-|-|
| `--heirs COLUMNS` | `sons` | The columns that count the children who pass the name on |
| `--start YEAR` | the earliest complete family's | When the first period begins |
| `--end YEAR` | none | The last year whose families are in the tallies, from 0 to 9999 |
| `--period-years N` | 30 | The length of a period, which stands for one generation |
| `-g`, `--generations N` | 5 | How many generations to follow, from 1 to 100 |
| `--few N` | 3 | The most bearers that count as only a few, from 1 to 50 |
| `--survival PERCENT` | 95 | The chance of survival to find founders for, above 0 and below 100 |
| `--digits N` | 100 | The longest denominator to print in an exact fraction |
| `--surname NAMES` | none | The spellings of one name to follow, with commas between them |

`--heirs sons --heirs daughters` means just what `--heirs sons,daughters` does. It's a wrong option
to name a column twice, or to name `family`, `year` or `complete`, however it's spelled. Each
`--surname` adds spellings too, and an empty one is a wrong option. If any other option is given
twice, the last one counts.

The percentages and founder counts don't depend on `--digits`, and take under a second for a million
families. A hundred generations of a dwindling line take a few seconds. With `--few 50` as well, and
up to 12 heirs in a family, a run takes about 20 seconds. Fractions grow quickly: with that many
heirs, the sixth generation's has a denominator of about 700,000 digits, and takes half a minute.

**`--digits` has no limit,** so raise it a little at a time. Twice the digits take about four times as
long, and many millions can take hours. A fraction that's left out adds next to no time, unless it only
just misses fitting.

It exits with 1 if the records can't be used, and with 2 for a wrong option or an unreadable file.

## Ending the tallies early

The last period stands for every later generation, so if a register stops partway through it, a
family or two can decide the answer. To leave out the families after a year:

    tmp/surname-odds examples/parish.csv --end 1759

The year itself is still in. The summary says how many complete families are left out, and an
incomplete one is still set aside and listed:

    19 families: 12 counted, 3 set aside, 4 left out as later than 1759

The tallies stop at the last period that still has a counted family, and that one repeats. A period
keeps its full years, even if `--end` falls inside it. Every chance, a name's too, comes from these
tallies, and the footnote for `*` reads:

    * No family this late is in the tallies, so the last period is used again.

An `--end` before a given `--start` is a wrong option. If it leaves no family to count, the run exits
with 1.

## Following one surname

    tmp/surname-odds examples/parish.csv --surname Marsh,Marshe --generations 4

That changes no other section, and adds a last one:

    The name Marsh / Marshe, from 1 founding family
    Generation  Period      Families  Heirs  Died out  1-3 bearers
             1  1700-1729          1      1  28.5714%     71.4286%
             2  1730-1759          1      1  35.5429%     46.1714%
             3  1760-1789          0      0  50.1203%     36.6810%
             4  1790-1819*         -      -  61.8535%     28.6997%
    * No complete family is this late, so the last period is used again.
    Undated, so in no period, at lines: 18
    Last recorded in 1730-1759, with heirs.

**Who bears the name.** A family does if its `surname` cell is one of the spellings. Where that's
blank or missing, its `family` cell must be a spelling, or end with a space and one. So `John Ash`
bears the name Ash, and `John Nash` doesn't. `Ash, John` needs a `surname` column. So do couples with
two surnames, since `Tom Ash & Mary Elm` would bear the name Elm. Case and outer spaces are ignored.

A row with too many or too few cells also bears the name if any of its cells is a spelling, or ends
with a space and one. That's a guess, since its cells may have slipped: a witness called `Jo Ash` would
match too.

A family that's set aside still bears the name. It's undated if its year isn't usable, or its row has
too many or too few cells. Otherwise it's in its year's period, even one past the last complete
family. Families before a given `--start` play no part. Those after `--end` are left out of the tallies
alone, so they're still in the name's record, and can be its founders.

With no `--start`, the first period begins with the earliest complete family. Any incomplete families
of the name before that aren't founders, but are listed:

    Incomplete, and before the first period, at lines: 2

**Who only mentions it.** Each other family, of any year, complete or not, is listed if its `family`
or `surname` cell has a spelling's words one after another. A word is a whole run of letters, in any
case, and a spelling without letters lists nothing. So for Ash, `Jo Ash jun.` and `Tom Ash & Mary Elm`
are listed, and so is `Al Ash` with `do.` under `surname`, but `Sam Ashby` isn't:

    Mentioned, but not taken as the name, at lines: 4, 5

They change neither the name's figures nor its last line. To count one, put the name under `surname`.

**The chances.** The founders are the name's families, complete or set aside, in the first period that
has any. That period is generation 1. Each founder starts an independent line, which is drawn from
the whole parish's tallies, whatever his recorded heirs. "Died out" is the chance that all these lines
have ended, and the next column is the chance that they have only a few bearers between them.

**The record.** Period gives the generation's own years. Families is how many of the name it has, and
Heirs is the total for those that are complete, with `+` if any is set aside. Both are `-` in a `*` row
with no family of the name. Then come the lists, each in file order and only if it has a line: the
undated families, those before the first period, and those that only mention the name. The last line
gives the name's last period with a family, even beyond `--generations`. It ends:
- `with heirs.` if a complete family of the name there has one;
- otherwise, `but incomplete records may carry it on.` if one there is set aside, or any is undated, or
  that's the parish's first period and any is listed as before it;
- otherwise, `with no heirs.`

**Refusals.** The name's section is refused for the first of these that applies. The other sections are
still printed, and it exits with 1.
- A spelling has a character outside ASCII, as `Brontë` does, and the file has bytes that aren't UTF-8,
  or the replacement mark U+FFFD. Save the file as UTF-8, and retype any letter that's been lost.
- No period has a family of the name. The refusal gives the three lists too, and suggests `--start` if
  a family is listed as before the first period.
- One of the name's generations falls in a gap in the records.

With this option, a file with two `surname` columns is refused. Ten thousand founders take well under a
second with the default options. At the limits of `--generations` and `--few`, following a name can
about double the time of a run.

## The records

Give it a CSV file, or `-` for standard input, with a header and one row for each family.

| Column | Holds |
|-|-|
| `family` | A name to list the family by |
| `year` | The year that it began, such as that of the marriage |
| `sons`, `daughters`, or any that you name in `--heirs`, such as `married_sons` | A number of children. Write `0` for none, and `?` or nothing if it isn't known |
| `complete`, which is optional | `yes` or `y`. Anything else, even a blank, sets the family aside |
| `surname`, which is optional | The name that the family bears. Only `--surname` uses it |

A family is also set aside if its year or a count of its heirs isn't a plain number, or if its row
has too many or too few cells.

If there's no `complete` column, and the letters and digits of another heading contain "complete",
in any case, the file is refused. So it is with `completed`, `Complete (Y/N)` or `incomplete`, unless
you name that column in `--heirs`. Rename it to `complete`, or to something else if it isn't that
mark. All other columns are ignored, so a mark under any other heading, such as `checked`, isn't seen.

A later row is a header too if one cell is `family` and another is `year`, as when you paste in a second
transcript. If its cells are the first header's, in order, it's set aside. Otherwise the file is refused,
and you're given the first such line. Case, outer spaces and a leading byte-order mark are ignored.

A cell in quotes may have several lines, as a note often does. But two stray quotes look much the
same, and hide the families between them. The plainest cases are refused. Otherwise, the first and
last line of every row that spans several are listed under the count of families, even if there's no
forecast, so that you can check them:

    Quotes join these lines into one row: 2-4, 7-8

## What's proved, and what's tested

The claims rest on two definitions: `src/transcript.stet` says what a file of records means, and
`src/model.stet` says what the true chances are. They take as given the claims of Stet's own
libraries, such as those for CSV, Unicode and big numbers.

The proofs begin once the file's bytes are read as text. They cover the answers that are worked out, and
that the report's sections are printed. What a section then shows of those answers is only tested.

These are proved, for any run that finishes:
- Every row after the header, unless it's empty, is read as a family or set aside, once. It's read
  just when it's complete, and then with its own year and the total of the columns that you chose. So
  an unknown count is never taken as 0, and a complete family is never set aside.
- No column of heirs is counted twice, and none is the `family`, `year` or `complete` column.
- A heading that contains "complete" is never ignored, unless the file has the `complete` column.
- No family is counted from below a header that differs from the first.
- Reading only refuses a file for such a heading or header, or if it isn't valid CSV, lacks or repeats a
  column that's needed, or has a cell of several lines.
- Each complete family from the starting year to `--end` is in the tally of its own period, once, and
  no earlier or later one is in any.
- The summary's counts add up to its number of families, and the number counted is the number in the
  tallies.
- The forecast follows your options. Each generation uses its own period's tally, or the last one after
  the tallies end.
- The forecast is refused just when there's no family to count, or a generation's period has none.
  You still get the summary, and the sections for any families set aside and any tallies.
- Each "Died out" percentage, and each for only a few bearers, is the true chance rounded to four
  places. It reads 0% or 100% only if that's exact, and otherwise <0.0001% or >99.9999% if it rounds
  to one of them. Each fraction equals the true chance.
- Dying out is the same as having no bearers, and the chances of all the numbers of bearers add up
  to 1.
- The chance of having died out never falls from one generation to the next, before or after rounding.
- The founder count meets the requested chance, and no smaller count does. "No number is enough"
  only appears when the line is certain to end.
- With `--surname`, the families that are found are just those that bear the name by the rule above,
  each once. Each is undated, or before the first period, or in just one period. With no `--start`,
  each that's before the first period is found for that list. Each generation's Families and Heirs are
  those of its own period.
- As many lines are found for the list of mentions as there are families that mention the name and
  don't bear it. Splitting a name into words, and the numbers of those lines, are only tested.
- The founders are the name's families in its first period. Their generations use the parish's
  tallies from there on. Both of the name's percentages are the true chances for that many lines,
  rounded as above, and its chance of having died out never falls.
- The name is last recorded "with no heirs" just when no family of it is undated, all of those in its
  last period are complete and have none, and, if that's the parish's first and there's no `--start`,
  none is before it. It's "with heirs" just when a complete one in its last period has an heir.
- The name's section is printed after the forecast.
- No name is followed if a spelling has a character outside ASCII and the file's text has U+FFFD. That
  bytes which aren't UTF-8 are read as that mark is only tested.

These are only tested:
- Reading the command line, gathering the names from each `--heirs` and `--surname`, and finding the
  separator.
- Telling rows between stray quotes from a note of several lines. To the proofs, either is one cell.
- The list of joined lines. For generated files, it's compared with one that's made by counting the
  quotes on each line.
- The line number and the reason that are given for a family that's set aside, the line number of an
  undated or early one, and which heading or line a refusal gives.
- Which fractions are left out for their length, that the others are in lowest terms, and that the
  work finishes, without delay for those that are left out.
- Writing the report: that it lists every family that's set aside, undated, early or only mentioned,
  that each count and chance is in its right place, and its labels and wording. That includes which
  footnote is shown, the name's years, its `+`, `-` and `*`, the words of its last line, and the lists in
  a refusal. For generated small parishes, the whole report is compared with one that counts every
  possible history.

That reducing a fraction leaves no remainder is checked on every call.
