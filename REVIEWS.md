# Reviews

## 2027-01-08, at aa7d979

### What I tried
- 3,000 random parishes against a separate model in exact fractions. They varied every option but
  `--digits`, the separator, line endings and column order, and had slipped rows and notes of several
  lines. Counts, line numbers, tallies, chances, founders, the name's section and exit codes all agreed.
- The edges of `--start`, `--end` and the counts, wrong and repeated options, and those with `--surname`.
- Stray quotes, control characters, accents, other encodings, a file twice over, one cut short, one
  through a link or a pipe, the report piped back in, and a full disk for the output.
- A million families: 0.3 s by default, and 47 s at `-g 100 --few 50`, or 101 s with
  `--period-years 10` too. Those two shared the machine with other runs. README.md says about 20 s.

### Bugs
**1. In a file that isn't UTF-8, families with an accented spelling drop out of the name's section,
with no warning.** This is Windows-1252, as a spreadsheet on Windows often saves CSV:

    printf 'family,year,sons\nHugh Bronte,1700,0\nAmos Bront\353,1705,2\nPatrick Bront\353,1735,3\n' |
      tmp/main - --surname Bronte,Brontë -g 2

All three families bear the name. So the right answer is the one for the same file in UTF-8: 2 founding
families, 25.0000% died out, and `Last recorded in 1730-1759, with heirs.` A refusal or a warning about
the encoding would do too.

It gives 1 founding family, 50.0000%, and `Last recorded in 1700-1729, with no heirs.`, and exits with
0. NOTES.md accepts such files, and says that their odd bytes show as a replacement mark, but this
report has none, since a counted family's name is never printed. With `--surname Brontë` alone, it
says that no period has a family of the name.

### For the owner to decide
Each of these follows a written rule, but could hurt a user. A `/` separates the lines of a file.

1. **A near miss on the name gives "with no heirs".** Each of these ends `Last recorded in 1700-1729,
   with no heirs.`, with no hint of the later family. Should near misses be listed?
   - `family,year,sons` / `Jo Ash,1700,0` / `Jo Ash jun.,1730,3`, with `--surname Ash`.
   - `family,surname,year,sons` / `Jo Ash,Ash,1700,0` / `Al Ash,do.,1730,3`, likewise. A `?` under
     `surname` also hides a family, even an incomplete one.
   - `family,year,sons` / `Jo O'Neil,1700,0` / `Al O’Neil,1730,3`, with `--surname "O'Neil"`. The
     second apostrophe is curly.
2. **An incomplete family can be too early with no `--start`.** `family,year,sons` / `Jo Ash,1699,?` /
   `Al Elm,1700,3`, with `--surname Ash`, says that no period has a family of the name. With a later
   Ash, the name's section doesn't mention Jo. Should it say how many are too early?
3. **A second transcript in the file is read under the first one's headings.**
   `family,year,sons,daughters` / `A,1700,2,0` / `family,year,daughters,sons` / `B,1700,0,2` counts B
   with no sons. The only sign is that the second header is set aside as a family. Should a header
   in another order be refused?
4. **A real note can be refused as a stray quote.** Under `family,year,sons,notes`, that happens to
   `Jo Ash,1700,2,"` / `moved to York, 1720"`, and to `Jo Ash,1700,2,"baptisms:` /
   `1701,1703,1705,1707"`. The message gives the line, so it can be mended by hand.

I also tried the other gaps that README.md and NOTES.md name, and they're as described. A mark under
`checked` isn't seen, and rows between stray quotes may only be listed as joined, both as the owner
chose. A family after `--end` can still decide the name's last line, which is NOTES.md's open question.

## 2027-01-08, at f6fc4f7

The code is the same as above, so I looked where that review didn't.

### What I tried
- `--digits`, from 1 to 400, on 3,000 random parishes against a separate model. Each fraction, its
  lowest terms and which ones are left out all agreed. So did one with 800,740 digits below the line.
- 600 parishes at 30 to 100 generations, with dwindling lines, sure outcomes and round targets. The
  last generation's chances and founders agreed with a numerical model, and none took a second.
- Large `--digits` with many generations, 100 periods, one-year periods, 3,000 family sizes, and a
  family with 2^56 heirs.
- Lone CRs, a `sep=;` line, a Markdown table, odd forms of numbers in cells and options, years such as
  170 and 9999, an accent typed as two characters, couples' names, and arguments that aren't UTF-8.

### Bugs
**1. With `--digits` raised, generations whose fractions aren't printed add minutes to the run.**
The report itself says `Raise --digits to see them`, so a user is led to this:

    tmp/main examples/parish.csv -g 100 --digits 1000000

Only the first 19 generations' fractions fit in that many digits. Those take 8 s, and the rest of the
report takes under a second, so the whole should take seconds. I stopped it after 500 s, when it had
written nothing to its output file.

| Options | Fractions printed | Time |
|-|-|-|
| `-g 100` | 1-6 | 0.03 s |
| `-g 19 --digits 1000000` | 1-19 | 8 s |
| `-g 30 --digits 1000000` | the same 19 | 181 s |
| `-g 100 --digits 1000000` | none yet | stopped at 500 s |

With larger families it takes fewer generations. Given 1,000 families of 1700 with 0 to 12 sons in turn,
and the same `--digits`, `-g 6` takes 51 s and `-g 10` takes 232 s for the same six fractions. `-g 20`
was stopped at 500 s. All of these are processor time. README.md only warns of the time for a
fraction that's printed.

I found no wrong count, chance or founder count.

### For the owner to decide
As above, each follows a written rule, and a `/` separates lines. The header is `family,year,sons`
unless another is given.

1. **A couple who are written with both surnames bear the wife's.** With `--surname Ash`,
   `Jo Ash,1700,0` / `Tom Ash & Mary Elm,1730,3` ends `1700-1729, with no heirs.` With
   `Tom Elm & Mary Ash` there instead, it ends `1730-1759, with heirs.`, though those sons are Elms.
   `Ann Elm née Ash` is an Ash too. Marriage registers are often written so. Should README.md say that
   these need a `surname` column, or the report warn of them?
2. **A heading that's nearly `surname` is ignored in silence.** `family,Surname:,year,sons` /
   `Jo Ash,Ash,1700,0` / `Al & Ann,Ash,1730,3`, with `--surname Ash`, ends `1700-1729, with no heirs.`
   Should it be read or refused, as a heading like `complete` is?
3. **A missing comma after the name defeats the guess for slipped rows.** `Jo Ash,1700,0` /
   `Al Ash 1730,3`, with `--surname Ash`, sets Al aside, but doesn't list him as undated, and ends
   `with no heirs.` Should the name count anywhere in such a row?
4. **A thin period in the middle makes dying out "certain".** `Jo Ash,1700,1` / `Al Elm,1730,0` /
   `Ed Ash,1730,?` / `Tom Ash,1760,3`, with `--surname Ash`, shows 100% died out beside the 3 heirs of
   1760-1789. It's the trouble that `--end` mends for the last period. Should the report warn of it?
5. **A fraction that's just 1 can be left out as too long.** `A,1700,0` / `B,1730,0` / `C,1730,5` /
   `D,1730,3`, with `-g 6`, shows 100% for generation 6, but asks for more than 100 digits to give it
   as a fraction. Should a sure outcome always be printed?
6. **`--digits` has no practical limit.** `tmp/main examples/parish.csv -g 30 --digits 1000000000` asks
   for fractions of hundreds of millions of digits. It gave no warning and no percentages in the
   minute that I let it run. Should it have a limit, as `--generations` and `--few` do?
7. **A file whose lines end in CR alone is refused,** as older Mac spreadsheets save them. The message,
   `line 1: a CR isn't followed by an LF`, doesn't tell a volunteer what to do. Should it be read?
