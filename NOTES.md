# Notes

## Rules that must always hold
1. A family whose record is incomplete is set aside and listed. It's never counted as childless.
2. Every other family from `--start` to `--end` is counted once, in its own period, with the heirs
   that I chose. No earlier or later one is in a tally.
3. Every column that I name as heirs is counted once, or the run is refused.
4. If I get a report, each filled line of my file is the header, or a family that's counted, set
   aside or left out, or lies in a range that the report lists as joined. The summary's counts add up
   to its number of families.
5. A heading that contains "complete" is never ignored, unless the file has the `complete` column
   itself.
6. No family is counted from below a header that differs from the first.
7. The chances are exact, for one founder and for a name. A fraction is the true chance, a percentage
   is the true chance rounded once, and 0% and 100% mean impossible and certain.
8. The chance of having died out, for one founder or for a name, never falls from one generation to
   the next.
9. The founder count meets the survival chance that I asked for, and no smaller count does.
10. Each family of the name, unless it's before a `--start` that I gave, is in just one period, or
    listed as undated or as before the first period. If I get the name's section, each family that
    mentions the name either bears it or is listed as mentioned, never both.
11. I'm never told that the name was last recorded with no heirs while an incomplete family of it is
    undated or in that period.

## Other rules
- Complete families earlier than `--start` are left out, and the summary says how many. An incomplete
  one is still set aside and listed.
- A year is from 0 to 9999. Any other, or a dual date such as 1700/01, sets the family aside.
  So do more than 2^56 heirs.
- Two rows with the same name are two families.
- Cells may be separated by commas, semicolons, tabs or bars. Headings ignore case, spaces around a
  cell don't matter, and empty rows are skipped. Bytes that aren't UTF-8 show as a replacement mark,
  and a column with any in its heading can't be chosen for `--heirs` by its proper spelling.
- The `complete` column is any whose letters and digits spell that word, such as `Complete?`.
  Here, and in looking for the word inside a heading, only A to Z and 0 to 9 count.
- A row is refused as stray quotes if it has a ditto mark, or if two of its lines are each as wide as
  the header and it doesn't read as a note, with a space after each separator in it.
- A later header differs even by an empty cell at its end, or by `complete` for `Complete?`. One with
  another separator is a single cell, so it's set aside like its rows. One with a byte-order mark before
  a quote isn't valid CSV.
- An empty row is listed as joined too, if quotes spread it over several lines.
- A half in the fifth decimal place rounds up.
- A fraction is left out if its denominator, or one on the way to it, is longer than `--digits` allows,
  or if a power on the way is sure to need over four bits for each digit allowed. A later generation's
  is still shown if it's short enough.
- Meeting the survival chance exactly is enough. The founders that it takes all start in the first
  period.
- Any kind of space, such as a no-break one, may come before a spelling at the end of a cell.
  Accents and the spaces inside a spelling have to match.
- In a row with the wrong number of cells, another name under `surname` doesn't stop some other cell
  from bearing the name.
- A spelling that's given twice is shown twice in the title, and counts no family twice.
- A refusal of the file or of the forecast comes before any of the name's, even that for lost letters.
  Two `surname` columns are a refusal of the file.
- In a mention, the letters may be of any alphabet, and accents have to match, however they're typed.
  Anything else ends a word, even a digit, or an accent that Unicode can't join to its letter.
- A row with the wrong number of cells only mentions the name in the cells that fall under `family`
  and `surname`.
