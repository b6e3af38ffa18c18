# Odds a Surname Survives

`surname-odds` reads family records, tallies the heirs per family for each period, and follows one
founder's line through a few generations, assuming that families are independent. For each
generation it prints the exact chance that the name has died out, the chance that only a few bearers
remain, and the fewest founders that make survival as likely as you ask.

## Running it

    stet build -o tmp/surname-odds
    tmp/surname-odds examples/parish.csv

That prints this, for an invented parish:

    The name passes to: sons
    19 families: 16 counted, 3 set aside

    Set aside as incomplete
    Line  Family                 Why
       6  William & Grace Oddy   sons is "?", not a count
      13  Joseph & Hannah Quill  complete is "no", not yes
      18  Stephen & Dinah Marsh  year is "c.1775", not a year

    Families by number of heirs
    Period     Families  0  1  2  3
    1700-1729         7  2  2  2  1
    1730-1759         5  1  2  1  1
    1760-1789         4  2  1  1  0

    One founder's line, if families are independent
    Generation  Period      Died out  1-3 bearers  Founders for 95% survival
             1  1700-1729   28.5714%     71.4286%                          3
             2  1730-1759   35.5429%     46.1714%                          3
             3  1760-1789   50.1203%     36.6810%                          5
             4  1760-1789*  61.8535%     28.6997%                          7
             5  1760-1789*  71.0990%     21.9747%                          9
    * No complete family is this late, so the last period is used again.

    Exact chance of having died out
    Generation 1: 2/7
    Generation 2: 311/875
    Generation 3: 32077/64000
    Generation 4: 297537979831/481036337152
    Generation 5: 6161138841952377774997427293/8665580274997661924293869568

Generation 1 is the founder's own heirs. To let every child pass the name on, and look further ahead:

    tmp/surname-odds examples/parish.csv --heirs sons,daughters --generations 8 --survival 99.5

| Option | Default | Meaning |
|-|-|-|
| `--heirs COLUMNS` | `sons` | The columns that count the children who pass the name on |
| `--start YEAR` | the earliest complete family's | When the first period begins |
| `--period-years N` | 30 | The length of a period, which stands for one generation |
| `-g`, `--generations N` | 5 | How many generations to follow |
| `--few N` | 3 | The most bearers that count as only a few |
| `--survival PERCENT` | 95 | The chance of survival to find founders for, above 0 and below 100 |
| `--digits N` | 100 | The longest denominator to print in an exact fraction |

The percentages and founder counts don't depend on `--digits`, and take under a second for a million
families or a hundred generations. Fractions grow quickly: with up to 12 heirs in a family, the sixth
generation's has a denominator of about 700,000 digits, and takes half a minute.

It exits with 1 if the records can't be used, and with 2 for a wrong option or an unreadable file.

## The records

Give it a CSV file, or `-` for standard input, with a header and one row for each family.

| Column | Holds |
|-|-|
| `family` | A name to list the family by |
| `year` | The year that it began, such as that of the marriage |
| `sons`, `daughters`, or any that you name in `--heirs`, such as `married_sons` | A number of children. Write `0` for none, and `?` or nothing if it isn't known |
| `complete`, which is optional | `yes` or `y`. Anything else, even a blank, sets the family aside |

Other columns are ignored. A family is also set aside if its year or a count of its heirs isn't a
plain number, or if its row has too many or too few cells.

## What's proved, and what's tested

These are proved, for any run that gives an answer. The true chance is defined in `src/model.stet`.
- A row that's checked is either counted or set aside. It's only counted if every cell of heirs
  holds a number, and then with their total. So an unknown count is never taken as 0.
- A tally has the right number of families of each size, out of those that it's given.
- From those tallies, each fraction equals the true chance of having died out, and each "Died out"
  percentage is that chance rounded to four places. It's 0% or 100% only if that's exact.
- The chance of having died out never falls from one generation to the next, before or after rounding.
- The founder count meets the requested chance, and no smaller count does. "No number is enough"
  only appears when the line is certain to end.

These are only tested:
- Splitting the CSV into rows and checking each one, finding the columns, reading the year and the
  `complete` mark, and that a complete family is never set aside.
- Putting each family in its period, and each period in its generation.
- The chance of only a few bearers. It's compared, as the fractions are, with a count of every
  possible history of small parishes.
- That fractions are in lowest terms, that the work finishes, and the report's wording and
  layout.

That reducing a fraction leaves no remainder is checked on every call.
