# waterbalance

A small formula language for finding leaks. You declare meters and write each district's balance,
and it prints the balances with their uncertainties and flags the significant losses.

    stet build -o waterbalance
    ./waterbalance examples/town.water

That file is:

    # Two districts on one day. Water reaches the south through the north.
    threshold 2

    meter works       = 1250 m3 ± 2%
    meter link        = 400 m3 ± 40 m3    # an old meter between the districts
    meter north_homes = 560 m3 ± 1.5%
    meter brewery     = 215000 L ± 1%
    meter south_homes = 340 m3 ± 2%

    formula north_use = north_homes + brewery as m3

    balance north = works - link - north_use
    balance south = link - south_homes
    balance town  = north + south

The poor `link` meter hides the loss in each district, but it cancels out of `town`:

    balance   value  uncertainty  threshold  unit  verdict
    north     75.00      ± 47.96      95.92  m3    not significant
    south     60.00      ± 40.57      81.15  m3    not significant
    town     135.00      ± 27.32      54.64  m3    LOSS

    Flagged for a loss above 2 × its uncertainty: 1 of 3 balances.

- `--explain` also lists each balance's meters, with their net coefficients and contributions to
  the uncertainty, and names those that canceled.
- `--threshold K` overrides the file's threshold.
- `--readings CSV` takes many periods' readings from [a table](#a-table-of-readings).
- `--sum NAMES` adds a row for [a group of balances](#a-sum-of-balances).
- With no file, or `-`, it reads standard input.
- Giving `--threshold`, `--readings` or `--sum` twice is a wrong command line, and no file is read.

If the file has any problem, no balance is shown, and each error points to its place:

    $ printf 'meter inlet = ? m3 +- 1%%\nbalance north = inlet\n' | ./waterbalance -t 2
    <stdin>:1:15: error: missing reading for the meter `inlet`
      1 | meter inlet = ? m3 +- 1%
        |               ^

A forgotten meter looks like a leak, so each meter that no balance uses, directly or through formulas,
gets a warning. One that cancels, or is multiplied by 0, counts as used. A warning looks like an
error, with `warning:` in place of `error:`, but changes neither the report nor the exit code. Warnings
go to standard error in the file's order, and only when there's a report.

The exit code is 0 for a report (with or without losses), 1 for problems in the file or the table, 2
for a wrong command line or an unreadable file, and 3 if the report couldn't be written.

## The language

| Statement | Meaning |
|-|-|
| `meter NAME = 400 m3 ± 8 m3` | A reading and its uncertainty, in the same unit or as in `± 2%`. You can type `+-` or `+/-` for `±`. |
| `meter NAME = logged m3 ± 2%` | A meter whose column in the table has each period's reading, which may be negative. |
| `meter NAME = register m3 ± 2%` | A meter whose column has a running count of a volume. Its reading is the rise since the row above. |
| `formula NAME = …` | A step along the way, which isn't reported. |
| `balance NAME = …` | A formula that's reported. Write what enters minus what leaves or is used, so that a loss is positive. |
| `threshold 2` | Flag a loss that's more than this many times its uncertainty. There's no default. |

Statements can come in any order. A name has letters, digits and `_`, and its case matters. `#` begins
a comment at the start of a line, or after a space or a tab. Any other `#` outside a comment, as in
`link#2`, is an error.

Each statement begins on a new line, and may run over consecutive lines, each of which may end in a
comment. A line that's blank, or holds only a comment, ends the statement unless a parenthesis is
open there, and what comes next must begin a new one. So to switch off one term, put the formula in
parentheses:

    balance north = (works
      # - homes
      - link)

A `-` can't be followed by another `-` or a `+`, even on a later line, since that's what a
switched-off term can leave behind. `a + -b`, `a - (-b)` and `a * -1` are fine.

**Keep each sign on its term's line,** as above. Otherwise, switching off a term can flip the next
one's sign. A line may end in a sign, even above a comment-only line, so this is accepted, and it
subtracts `homes` where it used to add it:

    balance south = (link -
      # works +
      homes)

If you comment out only a formula's first line, the rest is an error. **But if you delete that line
outright and leave no gap, the rest joins the formula above, with no warning.** A blank line between
formulas guards against that.

A line ends with LF, CR LF or a bare CR, in any mix. A byte-order mark at the start of a line is
ignored, so files can be joined with `cat` if each ends its last line. Editors disagree about whether
U+000B, U+000C, U+0085, U+2028 and U+2029 break a line, so each is an error wherever it stands, even
in a comment.

A formula adds and subtracts meters, formulas and balances, multiplies or divides them by plain
numbers, and groups with parentheses, as in `inlet - 0.4 * (shared - bypass) - estate / 3`.

The volumes are `L`, `kL`, `ML`, `m3` (or `m³`), `ft3`, `gal` (US) and `impgal`. Add `/s`, `/min`, `/h`
or `/d` for a flow. Different units are an error until you convert one with `as`, which applies to
the term before it: `a - b as m3` converts `b`, and `(a - b) as ML` converts the difference. A volume
can't be converted to a flow.

All arithmetic is in exact fractions, and only the printed figures are rounded. There's no limit on
nesting, and 200,000 meters take about two seconds. Three kinds of file are slower:

| The file has | About two seconds | About a minute |
|-|-|-|
| a different divisor for each meter, as in `c17 / 0.973124` | 20,000 meters | 100,000 or more |
| a chain of formulas that each scale the last, as by 0.97 | 3,000 formulas | 10,000 |
| a chain of balances that each add to the last, as running totals do | 1,500 balances | 8,000 |

Each balance is worked out afresh from its meters, so make a step a `formula` if it needn't be shown.

## A table of readings

    ./waterbalance examples/days.water --readings examples/days.csv

Those files are:

    # Two districts, with their readings in days.csv.
    threshold 2

    meter works = register m3 ± 2%
    meter link  = register m3 ± 40 m3
    meter homes = logged m3 ± 15 m3

    balance north = works - link
    balance south = link - homes
    balance town  = north + south

and:

    date,works,link,homes
    2027-01-01,50000,7000,
    2027-01-02,51000,7980,970
    2027-01-03,52500,8980,990

Each balance gets a row for each period, and then an overall row:

    balance  period       value  uncertainty  threshold  unit  verdict
    north    2027-01-02   20.00      ± 44.72      89.44  m3    not significant
    north    2027-01-03  500.00      ± 50.00     100.00  m3    LOSS
    north    total       520.00      ± 94.34     188.68  m3    LOSS
    south    2027-01-02   10.00      ± 42.72      85.44  m3    not significant
    south    2027-01-03   10.00      ± 42.72      85.44  m3    not significant
    south    total        20.00      ± 85.44     170.88  m3    not significant
    town     2027-01-02   30.00      ± 25.00      50.00  m3    not significant
    town     2027-01-03  510.00      ± 33.54      67.08  m3    LOSS
    town     total       540.00      ± 58.31     116.62  m3    LOSS

    Flagged for a loss above 2 × its uncertainty: 2 of 6 by period, 2 of 3 overall.

The first row names the columns. The first column, whatever its heading, has dates as `YYYY-MM-DD`,
each later than the last. Each dated row is a period, but if any meter is a register, the first one
only opens the registers, and its logged cells aren't read. Columns that name no meter are ignored, as
are blank lines and the spaces around a value. Cells may be quoted. Names, numbers, line ends and
byte-order marks are as in the formula file.

**A quoted cell must close on the line where it opens,** even in an ignored column. So a note that a
spreadsheet exports over several lines is broken quoting, as is a ditto mark, and has to be tidied.

A typed meter has the same reading in every period, and can't have a column too. A `logged` or
`register` meter with no column, or no table, is a missing reading. Both words can still be names. An
uncertainty applies to each period's reading, so a register's percentage is of its rise.

For a volume, the overall row is the `total`. A meter's reading there is the sum of its periods'. One
that reads high does so every day, so its uncertainty is the plain sum of its periods' too. Different
meters stay independent. For a flow, the row is the `mean`, and both sums are divided by the number of
periods. `--explain` explains only these rows.

**The periods' lengths play no part.** A week counts for no more than a day in a mean, and a typed
volume counts once in each period, however long. Dates needn't be consecutive, so a day that has no
row at all isn't noticed: a register's next rise then covers two days, while a logged cell may cover
one, and the difference can look like a loss.

The table is checked once the formula file is sound. Each of these is an error, such as
`days.csv:3:12: error: …`, and they're all reported in one run, with no balance shown:
- a needed cell that's empty, or isn't a number
- a register that falls, since it may have rolled over or been replaced
- a bad, repeated or out-of-order date
- a row with more or fewer cells than the first, or broken quoting
- two columns for one meter
- a table with no period

A year of days for 2,000 meters in 50 districts, and the town that they add up to, takes about three
seconds. The time grows with the meters in each balance, so if each of the 50 adds to the last, it's
about 25. A table's time and memory also grow with the periods times the meters, typed ones included.

## A sum of balances

    ./waterbalance examples/town.water --sum north,south

The table ends with one more row, which is rounded and judged like the others:

    (sum)    135.00      ± 27.32      54.64  m3    LOSS

It's what `balance … = north + south` would give, so a meter between the districts cancels. With
`--readings`, the sum has a row for each period and an overall row. The last line doesn't count these
rows, and `--explain` leaves them out.

A district counts twice if you also name a balance that includes it, as in `--sum north,town`. A
balance includes itself and every balance that it uses, directly or through other formulas or
balances. Each one that two or more of the named ones include gets a warning. The figures are kept,
since with `rest = town - north` it's fair to add `rest` and `north`. **Balances that share only meters
or formulas get no warning,** so a town that's written straight from its meters can still count a
district twice.

The names can come in any order, and spaces around them are ignored. They're checked once the formula
file is sound, and before the table's cells. One that's empty, given twice or not a balance's is a
wrong command line. So are balances in different units, even `m3` and `kL`, until you convert one with
`as` in the file.

## Limits

- Files must be UTF-8.
- A file that's cut short may go unnoticed, if what's left is sound.
- Scaling by hand keeps the old unit, so `(brewery / 1000) as m3` divides twice. Convert with `as` alone.
- Any number in a cell is believed, even a logger's `-9999` or a stuck register.

## What's proved and what's tested

The proofs cover every input, but they're about the program's steps, one at a time. Most start after
your files and options have been read, and stop before the figures are rounded. It's only tested that the
command acts on each option, hands each step's result to the next, and never crashes.

Proved about a report:
- Each name means what its definition says. Adding, subtracting, negating, multiplying, dividing and
  `as` give every meter the right coefficient, and the result the right unit, at any depth.
  src/meaning.stet says what's right. The size of each unit, such as the litres in a gallon, is only
  tested.
- Before rounding, a balance's value is the sum of net coefficient × reading, and its squared
  uncertainty is the sum of (net coefficient × uncertainty)², with each meter once. A meter that
  cancels adds nothing to either.
- Each balance has one row, in the file's order, with its name and its unit. With a table, it has
  one for each period, in order, and then its `total` or `mean`. A row says `LOSS` exactly when the
  value, before rounding, exceeds your multiple of its uncertainty.

Proved about `--sum`, once its names have been split apart:
- The names are accepted exactly when each is a balance's, none comes twice, and those balances share
  a unit. Otherwise there's no report, and the exit code is 2.
- The names' order doesn't change whether they're accepted, or which balances are added.
- A meter's net coefficient in the sum is the total of its coefficients in the named balances.
  The sum's rows end the table, and are worked out by the same rules as a balance's.
- For the same readings, every balance has the same value, uncertainty and verdict with the sum as
  without it. That the last line is the same is only tested.

Proved about a table that's accepted, once its lines have been split into cells:
- Every dated row is a period, apart from one that opens the registers. Its date is later than the
  last period's.
- In every period, each meter has its typed reading, or the number in its column, or a register's
  rise since the row above, which isn't negative. So a gap is never taken as zero or skipped.
- That reading gets the uncertainty that it would if it were typed, and its period's rows are
  worked out by the same rules as any others.
- Overall, a meter's reading and its uncertainty are each the plain sum of its periods', divided by
  their number for a flow. Each meter still counts once.
- If every period has the same readings, the overall verdict is that of each period.

Proved about errors:
- A file with a missing reading or a repeated name gets no report, even if no balance uses the
  faulty part. Without a table, that includes a `logged` or `register` meter.
- If every statement can be read, each reading that's missing from the formula file gets its own
  error. That each missing column or bad cell in a table gets its own is only tested.
- Any mistake that's found in a formula's arithmetic or units gets an error, at the first wrong
  operation. Sound arithmetic is never blamed.
- A file or a table that's refused has at least one error, prints a message for each and no report,
  and exits with 1.

Proved about warnings, once the statements have been read:
- Each meter that no balance uses, directly or through formulas, gets one warning, and no other meter
  gets any. Given the names in `--sum`, the same goes for each balance that two or more of them include.
- The warnings are printed in the file's order, before every report, and only if the report is then
  attempted. A report that's written in full exits with 0, whatever the warnings.

Proved about lines:
- Outside parentheses, nothing after a blank or comment-only line joins the statement above.
  Finding the words and parentheses, and the line that each is on, is only tested. So is the error
  for what follows such a line.
- A table has one row for each line that isn't blank, and no cell holds a line end.

Proved about numbers:
- A decimal's digits become exactly that number. That each typed reading, uncertainty, factor and
  threshold is picked out whole, and reaches the calculation unchanged, is only tested.

Checked on every call, with a crash if it's false:
- That every definition was worked out, and just once. With that check, it's proved that a file
  with a circular definition, an unknown name or a formula with mismatched units gets no report,
  even if no balance uses the faulty part. Finding the cycle or the unknown name, to give an error,
  is only tested.
- That the common divisor that shortens a fraction really divides it.

Also only tested:
- Reading the statements and the command line: names, units, the order of operations, and which
  formulas are balances. That a statement that can't be read stops the report, and that an
  uncertainty must be in its reading's unit.
- That a file gets the same report or errors with each kind of line end, that a byte-order mark at
  the start of a line is ignored, and that U+2028 and the other four are refused.
- Splitting a table's line into cells. That a row of the wrong length, broken quoting, two columns
  for one meter and a column for a typed meter are refused.
- That an option given twice, a sign after a `-` and a misplaced `#` are refused.
- That a sound file or table is accepted.
- That a warning leaves the report as it was.
- The line, column and wording of each error and warning, and that a refused `--sum` gets a
  message.
- The printed figures, with their square roots and rounding, the report's layout, its last line, and
  `--explain`.

The tests compare every figure and verdict with an exact, independent model, on drawn files that use
the whole language (src/drawn.tests). They plant eleven kinds of fault in such files, and check where
each error points (src/faults.tests). They put gaps and refused line breaks anywhere in them, and
save them with every kind of line end (src/layout.tests). They move those files' readings to tables,
plant gaps there, and compare each period with its readings typed in (src/tables.tests). They compare
a drawn `--sum` with the exact model, and the rest of its report with the one without it
(src/report.tests). They compare a drawn file's warnings with a plain model's, and put a `#` anywhere
in it (src/main.tests). They compare the search for cycles with a plain one, and run the built program
on formulas that are nested 100,000 deep, on sums with 20,000 divisors, on a `--sum` of 18,000
balances, on 100,000 forgotten meters, and on a year of days for 2,000 meters.
