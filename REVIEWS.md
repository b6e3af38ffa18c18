# Reviews

## 2027-01-08, at aa7d979

### What I tried
- 3,000 random parishes against a separate model in exact fractions. They varied every option but
  `--digits`, the separator, line endings and column order, and had slipped rows and notes of several
  lines. Counts, line numbers, tallies, chances, founders, the name's section and exit codes all agreed.
- The edges of `--start`, `--end` and the counts, wrong and repeated options, and those with `--surname`.
- Stray quotes, control characters, accents, other encodings, a file twice over, one cut short, one
  through a link or a pipe, the report piped back in, and a full disk for the output.
- A million families: 0.3 s by default, and 47 s at `-g 100 --few 50`, or 101 s with
  `--period-years 10` too. Those two shared the machine with other runs. README.md says about 20 s.

### Bugs
**1. In a file that isn't UTF-8, families with an accented spelling drop out of the name's section,
with no warning.** This is Windows-1252, as a spreadsheet on Windows often saves CSV:

    printf 'family,year,sons\nHugh Bronte,1700,0\nAmos Bront\353,1705,2\nPatrick Bront\353,1735,3\n' |
      tmp/main - --surname Bronte,Brontë -g 2

All three families bear the name. So the right answer is the one for the same file in UTF-8: 2 founding
families, 25.0000% died out, and `Last recorded in 1730-1759, with heirs.` A refusal or a warning about
the encoding would do too.

It gives 1 founding family, 50.0000%, and `Last recorded in 1700-1729, with no heirs.`, and exits with
0. NOTES.md accepts such files, and says that their odd bytes show as a replacement mark, but this
report has none, since a counted family's name is never printed. With `--surname Brontë` alone, it
says that no period has a family of the name.

### For the owner to decide
Each of these follows a written rule, but could hurt a user. A `/` separates the lines of a file.

1. **A near miss on the name gives "with no heirs".** Each of these ends `Last recorded in 1700-1729,
   with no heirs.`, with no hint of the later family. Should near misses be listed?
   - `family,year,sons` / `Jo Ash,1700,0` / `Jo Ash jun.,1730,3`, with `--surname Ash`.
   - `family,surname,year,sons` / `Jo Ash,Ash,1700,0` / `Al Ash,do.,1730,3`, likewise. A `?` under
     `surname` also hides a family, even an incomplete one.
   - `family,year,sons` / `Jo O'Neil,1700,0` / `Al O’Neil,1730,3`, with `--surname "O'Neil"`. The
     second apostrophe is curly.
2. **An incomplete family can be too early with no `--start`.** `family,year,sons` / `Jo Ash,1699,?` /
   `Al Elm,1700,3`, with `--surname Ash`, says that no period has a family of the name. With a later
   Ash, the name's section doesn't mention Jo. Should it say how many are too early?
3. **A second transcript in the file is read under the first one's headings.**
   `family,year,sons,daughters` / `A,1700,2,0` / `family,year,daughters,sons` / `B,1700,0,2` counts B
   with no sons. The only sign is that the second header is set aside as a family. Should a header
   in another order be refused?
4. **A real note can be refused as a stray quote.** Under `family,year,sons,notes`, that happens to
   `Jo Ash,1700,2,"` / `moved to York, 1720"`, and to `Jo Ash,1700,2,"baptisms:` /
   `1701,1703,1705,1707"`. The message gives the line, so it can be mended by hand.

I also tried the other gaps that README.md and NOTES.md name, and they're as described. A mark under
`checked` isn't seen, and rows between stray quotes may only be listed as joined, both as the owner
chose. A family after `--end` can still decide the name's last line, which is NOTES.md's open question.
