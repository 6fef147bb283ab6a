# waterbalance

waterbalance helps a water utility's analysts find leaks. You write a small file that declares your
meters, each with its reading and its uncertainty, and each district's *balance*, which is the water
that entered minus the water that left or was used. The program prints each balance with its
uncertainty, and flags a loss that's too large to blame on the meters.

## Running it

From this folder, build the program and run it on the example:

    stet build -o waterbalance
    ./waterbalance examples/town.water

That file is:

    # Two districts on one day. Water reaches the south through the north.
    threshold 2

    meter works       = 1250 m3 ± 2%
    meter link        = 400 m3 ± 40 m3    # an old meter between the districts
    meter north_homes = 560 m3 ± 1.5%
    meter brewery     = 215000 L ± 1%
    meter south_homes = 340 m3 ± 2%

    formula north_use = north_homes + brewery as m3

    balance north = works - link - north_use
    balance south = link - south_homes
    balance town  = north + south

The program prints a row for each balance, in the file's order:

    balance   value  uncertainty  threshold  unit  verdict
    north     75.00      ± 47.96      95.92  m3    not significant
    south     60.00      ± 40.57      81.15  m3    not significant
    town     135.00      ± 27.32      54.64  m3    LOSS

    Flagged for a loss above 2 × its uncertainty: 1 of 3 balances.

A balance is a `LOSS` if it's above its threshold, which here is twice its uncertainty. The poor
`link` meter hides the loss in each district, but it cancels out of `town`. A balance that's further
below zero than its threshold says `gain: check the meters`, and isn't counted as flagged.

With no file, or `-`, the program reads standard input. It has four options:

- `--explain` also lists each balance's meters, with their net coefficients and contributions to
  the uncertainty, and names those that canceled.
- `--threshold K` overrides the file's threshold.
- `--readings CSV` takes many periods' readings from [a table](#a-table-of-readings).
- `--sum NAMES` adds a row for [a group of balances](#a-sum-of-balances).

Only `--explain` may be given twice. Repeating another is a wrong command line, and no file is read.

Before you act on a verdict, read the [limits](#limits).

## The language

| Statement | Meaning |
|-|-|
| `meter NAME = 400 m3 ± 8 m3` | A reading and its uncertainty, in the same unit or as in `± 2%`. You can type `+-` or `+/-` for `±`. |
| `meter NAME = logged m3 ± 2%` | A meter whose column in the table has each period's reading, which may be negative. |
| `meter NAME = register m3 ± 2%` | A meter whose column has a running count of a volume. Its reading is the rise since the row above. |
| `formula NAME = …` | A step along the way, which isn't reported. |
| `balance NAME = …` | A formula that's reported. Write what enters minus what leaves or is used, so that a loss is positive. |
| `threshold 2` | Flag a loss that's more than this many times its uncertainty. There's no default. |

Statements can come in any order. A name has letters, digits and `_`, and its case matters.

### Formulas and units

A formula adds and subtracts meters, formulas and balances, multiplies or divides them by plain
numbers, and groups with parentheses, as in `inlet - 0.4 * (shared - bypass) - estate / 3`. There's no
limit on nesting. All arithmetic is in exact fractions, and only the printed figures are rounded.

The volumes are `L`, `kL`, `ML`, `m3` (or `m³`), `ft3`, `gal` (US) and `impgal`. Add `/s`, `/min`, `/h`
or `/d` for a flow. Different units are an error until you convert one with `as`, which applies to
the term before it: `a - b as m3` converts `b`, and `(a - b) as ML` converts the difference. A volume
can't be converted to a flow.

### Lines and comments

`#` begins a comment at the start of a line, or after a space or a tab. Any other `#` outside a
comment, as in `link#2`, is an error.

Each statement begins on a new line, and may run over consecutive lines, each of which may end in a
comment. A line that's blank, or holds only a comment, ends the statement unless a parenthesis is
open there, and what comes next must begin a new one. So if you comment out only a formula's first
line, the rest is an error. To switch off one term, put the formula in parentheses:

    balance north = (works
      # - homes
      - link)

**Keep each sign on its term's line,** as above. Otherwise, switching off a term can flip the next
one's sign. A line may end in a sign, even above a comment-only line, so this is accepted, and it
subtracts `homes` where it used to add it:

    balance south = (link -
      # works +
      homes)

A `-` can't be followed by another `-` or a `+`, even on a later line, since that's what a
switched-off term can leave behind. `a + -b`, `a - (-b)` and `a * -1` are fine.

A line ends with LF, CR LF or a bare CR, in any mix. A byte-order mark at the start of a line is
ignored, so files can be joined with `cat` if each ends its last line. Editors disagree about whether
U+000B, U+000C, U+0085, U+2028 and U+2029 break a line, so each is an error wherever it stands, even
in a comment.

## A table of readings

To follow the balances over many days, put the readings in a CSV file:

    ./waterbalance examples/days.water --readings examples/days.csv

Those files are:

    # Two districts, with their readings in days.csv.
    threshold 2

    meter works = register m3 ± 2%
    meter link  = register m3 ± 40 m3
    meter homes = logged m3 ± 15 m3

    balance north = works - link
    balance south = link - homes
    balance town  = north + south

and:

    date,works,link,homes
    2027-01-01,50000,7000,
    2027-01-02,51000,7980,970
    2027-01-03,52500,8980,990

Each balance gets a row for each period, and then an overall row:

    balance  period       value  uncertainty  threshold  unit  verdict
    north    2027-01-02   20.00      ± 44.72      89.44  m3    not significant
    north    2027-01-03  500.00      ± 50.00     100.00  m3    LOSS
    north    total       520.00      ± 94.34     188.68  m3    LOSS
    south    2027-01-02   10.00      ± 42.72      85.44  m3    not significant
    south    2027-01-03   10.00      ± 42.72      85.44  m3    not significant
    south    total        20.00      ± 85.44     170.88  m3    not significant
    town     2027-01-02   30.00      ± 25.00      50.00  m3    not significant
    town     2027-01-03  510.00      ± 33.54      67.08  m3    LOSS
    town     total       540.00      ± 58.31     116.62  m3    LOSS

    Flagged for a loss above 2 × its uncertainty: 2 of 6 by period, 2 of 3 overall.

The first row names the columns. The first column, whatever its heading, has dates as `YYYY-MM-DD`,
each later than the last. Each dated row is a period, but if any meter is a register, even an unused
one, the first only opens the registers, and its logged cells aren't read. Columns that name no meter
are ignored, as are blank lines and the spaces around a value. Cells may be quoted. Names, numbers,
line ends and byte-order marks are as in the formula file.

A *typed* meter, whose reading is in the formula file, has the same reading in every period, and
can't have a column too. A `logged` or `register` meter with no column, or no table, is a missing
reading. Both words can still be names. An uncertainty applies to each period's reading, so a
register's percentage is of its rise.

For a volume, the overall row is the `total`. A meter's reading there is the sum of its periods'. One
that reads high does so every day, so its uncertainty is the plain sum of its periods' too. Different
meters stay independent. For a flow, the row is the `mean`, and both sums are divided by the number of
periods. `--explain` explains only these rows.

## A sum of balances

To see what some districts lose together, without editing the file, name their balances:

    ./waterbalance examples/town.water --sum north,south

The table ends with one more row, which is rounded and judged like the others:

    (sum)    135.00      ± 27.32      54.64  m3    LOSS

It's what `balance … = north + south` would give, so a meter between the districts cancels. With
`--readings`, the sum has a row for each period and an overall row. The last line doesn't count these
rows, and `--explain` leaves them out. The names can come in any order, and spaces around them are
ignored.

## Errors and warnings

The exit code is 0 for a report (with or without losses), 1 for errors in the formula file or the
table, 2 for a wrong command line or an unreadable file, and 3 if the report couldn't be written.

### Errors

If there's any error, no balance is shown. An error in a file points to its place:

    $ printf 'meter inlet = ? m3 +- 1%%\nbalance north = inlet\n' | ./waterbalance -t 2
    <stdin>:1:15: error: missing reading for the meter `inlet`
      1 | meter inlet = ? m3 +- 1%
        |               ^

The formula file is checked first, for mistakes such as a missing reading, a circular definition or
mismatched units.

The names in `--sum` are checked once that file is sound. One that's empty, given twice or not a
balance's is a wrong command line. So are balances in different units, even `m3` and `kL`, until you
convert one with `as` in the file.

The table is checked last, and all of its errors are reported in one run. Each of these is an error:
- A needed cell is empty, or isn't a number.
- A register falls, as it would if it had rolled over or been replaced.
- A date is bad, repeated or out of order.
- A row has more or fewer cells than the first, or its quoting is broken.
- One meter has two columns.
- The table has no period.

### Warnings

A warning looks like an error, with `warning:` in place of `error:`, but changes neither the report
nor the exit code. Warnings go to standard error in the file's order, and only when there's a report.
They come just before it, so they still appear if it then can't be written. There are two kinds.

A forgotten meter looks like a leak, so each meter that no balance uses, directly or through formulas,
gets a warning. One that cancels, or is multiplied by 0, counts as used.

A district counts twice in a sum if you also name a balance that includes it, as in
`--sum north,town`. A balance includes itself and every balance that it uses, directly or through
other formulas or balances, even one that cancels or is multiplied by 0. Each one that two or more of
the named ones include gets a warning. The figures are kept, since with `rest = town - north` it's
fair to add `rest` and `north`.

## Limits

These can give a wrong verdict with no warning:
- If you delete a formula's first line outright and leave no gap, the rest joins the formula above. A
  blank line between formulas guards against that.
- If lines end in their signs, switching off a term can
  [flip the next one's sign](#lines-and-comments).
- A file that's cut short may go unnoticed, if what's left is sound.
- Scaling by hand keeps the old unit, so `(brewery / 1000) as m3` divides twice. Convert with `as` alone.
- Any number in a cell is believed, even a logger's `-9999` or a stuck register.
- The periods' lengths play no part. A week counts for no more than a day in a mean, and a typed
  volume counts once in each period, however long.
- Dates needn't be consecutive, so a day that has no row at all isn't noticed. A register's next rise
  then covers two days, while a logged cell may cover one, and the difference can look like a loss.
- In a sum, balances that share only meters or formulas get no warning, so a town that's written
  straight from its meters can still count a district twice.

Files must be UTF-8. In a table, a quoted cell must close on the line where it opens, even in an
ignored column. So a note that a spreadsheet exports over several lines is broken quoting, as is a
ditto mark, and has to be tidied.

A file of 200,000 meters takes about two seconds. Three kinds of file are slower:

| The file has | About two seconds | About a minute |
|-|-|-|
| a different divisor for each meter, as in `c17 / 0.973124` | 20,000 meters | 100,000 or more |
| a chain of formulas that each scale the last, as by 0.97 | 3,000 formulas | 10,000 |
| a chain of balances that each add to the last, as running totals do | 1,500 balances | 8,000 |

Each balance is worked out afresh from its meters, so make a step a `formula` if it needn't be shown.

A year of days for 2,000 meters in 50 districts, and the town that they add up to, takes about three
seconds. The time grows with the meters in each balance, so if each of the 50 adds to the last, it's
about 25. A table's time and memory also grow with the periods times the meters, typed ones included.

## What's proved and what's tested

In short, the arithmetic and the verdicts are proved, while reading your text and printing the figures
are mostly only tested. A proof covers every input, and a test covers those that it tries. The proofs
are about the program's steps, one at a time. Most start after your files and options have been read,
and stop before the figures are rounded.

### Proved

- **Formulas mean what they say.** At any depth, each operation gives every meter the right net
  coefficient, and the result the right unit, as src/meaning.stet defines them. A decimal's digits
  become exactly that number.
- **Each meter counts once.** Before rounding, a balance's value is the sum of net coefficient ×
  reading, and its squared uncertainty is the sum of (net coefficient × uncertainty)². A meter that
  cancels adds nothing to either.
- **The verdicts are right.** A row says `LOSS` exactly when its value, before rounding, exceeds your
  multiple of its uncertainty. Each balance has one row, in the file's order, with its name and unit.
  With a table, it has one for each period, in order, and then its `total` or `mean`.
- **An accepted table has every reading.** Each dated row is a period, apart from one that opens the
  registers, and each is later than the last. In each period, every meter has its typed reading, the
  number in its column, or a register's rise, which isn't negative. That gets the uncertainty that it
  would if it were typed, and the period's rows follow the same rules as any others.
- **The overall rows add up.** A meter's reading and uncertainty there are each the plain sum of its
  periods', divided by their number for a flow. If every period has the same readings, the overall
  verdict is that of each period.
- **A sum adds just the named balances,** whatever the names' order. They're accepted exactly when
  each is a balance's, none comes twice and all share a unit. Otherwise there's no report, and the
  exit code is 2. A meter's coefficient in the sum is the total of those in the named balances. The
  sum's rows come last and follow the same rules, and no balance's value, uncertainty or verdict
  changes.
- **A missing reading or a repeated name stops the report,** even if no balance uses it. Without a
  table, that includes a `logged` or `register` meter. If every statement can be read, each reading
  that's missing from the formula file gets its own error.
- **A refusal has a reason.** A file or a table that's refused has at least one error, prints a
  message for each and no report, and exits with 1. A mistake that's found in a formula's arithmetic
  or units gets an error at the first wrong operation, and sound arithmetic is never blamed.
- **Just the right warnings are given.** Each unused meter gets one, as does each balance that two or
  more of those in a sum include, and nothing else does. They're printed in the file's order, before
  every report, and only if the report is then attempted. A report that's written in full exits
  with 0.
- **Outside parentheses, a blank or comment-only line ends a statement.** Nothing after it joins the
  statement above.
- **A table's lines stay apart.** It has one row for each line that isn't blank, and no cell holds a
  line end.

Two more things are checked on every call, and the program crashes if one is false. The first is that
every definition was worked out, and just once. With that check, it's proved that a circular
definition, an unknown name or a formula with mismatched units stops the report, even if no balance
uses it. The second is that the common divisor that shortens a fraction really divides it.

### Only tested

Everything else is only tested, including these:

- The command reads and acts on each option, hands each step's result to the next, accepts a sound
  file or table, and never crashes.
- Your text is read correctly, with its words, parentheses, lines, names, units and order of
  operations, and which formulas are balances. Each number in it is picked out whole, and reaches the
  calculation unchanged. A table's lines are split into the right cells, and `--sum` into the right
  names. The kind of line end makes no difference, and nor does a byte-order mark that begins a line.
- Each unit has the right size, such as the litres in a gallon.
- A statement that can't be read stops the report. So do an uncertainty in another unit than its
  reading's, a sign after a `-`, a misplaced `#`, a line break such as U+2028, and an option that's
  given a second value.
- A table is refused for a row of the wrong length, broken quoting, two columns for one meter, or a
  column for a typed meter.
- There's an error for each cycle, unknown name, missing column and bad cell, for a term that follows
  a blank or comment-only line, and for a refused `--sum`. Every error and warning has the right line,
  column and wording.
- The printed figures have the right square roots and rounding. The report's layout, its last line and
  `--explain` are right. A warning leaves the report as it was, and a sum leaves its last line.

### Running the checks

    stet prove --thorough
    stet test --thorough --scripts

Each module's tests are beside it in src/. The tests of the whole command are in src/scenes/, with a
file for each subject, and those of its command line are in src/main.tests. Many tests draw random
files, and compare every figure, verdict and warning with an exact, independent model
(src/drawn.tests), or plant a fault and check where its error points. The scripts in test/ run the
built program on very large files.
