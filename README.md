# waterbalance

A small formula language for finding leaks. You declare meters and write each district's balance,
and it prints the balances with their uncertainties and flags the significant losses.

    stet build -o waterbalance
    ./waterbalance examples/town.water

That file is:

    # Two districts on one day. Water reaches the south through the north.
    threshold 2

    meter works       = 1250 m3 ± 2%
    meter link        = 400 m3 ± 40 m3    # an old meter between the districts
    meter north_homes = 560 m3 ± 1.5%
    meter brewery     = 215000 L ± 1%
    meter south_homes = 340 m3 ± 2%

    formula north_use = north_homes + brewery as m3

    balance north = works - link - north_use
    balance south = link - south_homes
    balance town  = north + south

The poor `link` meter hides the loss in each district, but it cancels out of `town`:

    balance   value  uncertainty  threshold  unit  verdict
    north     75.00      ± 47.96      95.92  m3    not significant
    south     60.00      ± 40.57      81.15  m3    not significant
    town     135.00      ± 27.32      54.64  m3    LOSS

    Flagged for a loss above 2 × its uncertainty: 1 of 3 balances.

- `--explain` also lists each balance's meters, with their net coefficients and contributions to
  the uncertainty, and names those that canceled.
- `--threshold K` overrides the file's threshold.
- With no file, or `-`, it reads standard input.

If the file has any problem, no balance is shown, and each error points to its place:

    $ printf 'meter inlet = ? m3 +- 1%%\nbalance north = inlet\n' | ./waterbalance -t 2
    <stdin>:1:15: error: missing reading for the meter `inlet`
      1 | meter inlet = ? m3 +- 1%
        |               ^

The exit code is 0 for a report (with or without losses), 1 for problems in the file, 2 for a wrong
command line or an unreadable file, and 3 if the report couldn't be written.

## The language

| Statement | Meaning |
|-|-|
| `meter NAME = 400 m3 ± 8 m3` | A reading and its uncertainty, in the same unit or as in `± 2%`. You can type `+-` or `+/-` for `±`. |
| `formula NAME = …` | A step along the way, which isn't reported. |
| `balance NAME = …` | A formula that's reported. Write what enters minus what leaves or is used, so that a loss is positive. |
| `threshold 2` | Flag a loss that's more than this many times its uncertainty. There's no default. |

Statements can come in any order. `#` begins a comment. A name has letters, digits and `_`, and its
case matters.

Each statement begins on a new line, and may run over consecutive lines, each of which may end in a
comment. A line that's blank, or holds only a comment, ends the statement unless a parenthesis is
open there, and what comes next must begin a new one. So to switch off one term, put the formula in
parentheses:

    balance north = (works
      # - homes
      - link)

If you comment out only a formula's first line, the rest is an error. **But if you delete that line
outright and leave no gap, the rest joins the formula above, with no warning.** A blank line between
formulas guards against that.

A line ends with LF, CR LF or a bare CR, in any mix. A byte-order mark at the start of a line is
ignored, so files can be joined with `cat` if each ends its last line. Editors disagree about whether
U+000B, U+000C, U+0085, U+2028 and U+2029 break a line, so each is an error wherever it stands, even
in a comment.

A formula adds and subtracts meters, formulas and balances, multiplies or divides them by plain
numbers, and groups with parentheses, as in `inlet - 0.4 * (shared - bypass) - estate / 3`.

The volumes are `L`, `kL`, `ML`, `m3` (or `m³`), `ft3`, `gal` (US) and `impgal`. Add `/s`, `/min`, `/h`
or `/d` for a flow. Different units are an error until you convert one with `as`, which applies to
the term before it: `a - b as m3` converts `b`, and `(a - b) as ML` converts the difference. A volume
can't be converted to a flow.

All arithmetic is in exact fractions, and only the printed figures are rounded. There's no limit on
nesting, and 200,000 meters take about two seconds. Three kinds of file are slower:

| The file has | About two seconds | About a minute |
|-|-|-|
| a different divisor for each meter, as in `c17 / 0.973124` | 20,000 meters | 100,000 or more |
| a chain of formulas that each scale the last, as by 0.97 | 3,000 formulas | 10,000 |
| a chain of balances that each add to the last, as running totals do | 1,500 balances | 8,000 |

Each balance is worked out afresh from its meters, so make a step a `formula` if it needn't be shown.

## What's proved and what's tested

Most proofs start from a file's statements as they were parsed, and end at the rows that are printed.
They cover every input, but only the runs that finish: that it never crashes is only tested.

Proved about a report:
- Each name means what its definition says. Adding, subtracting, negating, multiplying, dividing and
  `as` give every meter the right coefficient, and the result the right unit, at any depth.
  src/meaning.stet says what's right.
- Before rounding, a balance's value is the sum of net coefficient × reading, and its squared
  uncertainty is the sum of (net coefficient × uncertainty)², with each meter once. A meter that
  cancels adds nothing to either.
- Each balance has one row, in the file's order, with its name and its unit. The row says `LOSS`
  exactly when the value exceeds the multiple times the uncertainty. Turning the sums into the
  row's three figures is only tested.

Proved about errors:
- A file with a missing reading or a repeated name gets no report, even if no balance uses the
  faulty part.
- Once every statement parses, each missing reading gets an error. A mistake that's found in a
  formula's arithmetic or units gets one too, at the first operation that's wrong, and sound
  arithmetic is never blamed.
- A file that's refused has at least one error, prints a message for each, and exits with 1.

Proved about lines:
- Outside parentheses, no statement that's read skips a line, so nothing after a blank or
  comment-only line joins the statement above. Finding the words and parentheses, and the line that
  each is on, is only tested. So is the error for what follows such a line.

Proved about numbers:
- A decimal is read exactly. A meter's reading and a `threshold` line's multiple are the numbers
  that are written there.

Checked on every call, with a crash if it's false:
- That every definition was worked out, and just once. Given that check, it's proved that a file
  with a circular definition, an unknown name or a formula with mismatched units gets no report,
  even if no balance uses the faulty part. Finding the cycle or the unknown name, to give an error,
  is only tested.
- That the common divisor that shortens a fraction really divides it.

Only tested:
- Parsing: statements, names, precedence, units and the command line. That includes that a statement
  with a mistake stops the report, that an uncertainty is in its reading's unit, and that each
  uncertainty, factor and `--threshold` is used as it's written.
- That a file gets the same report or errors with each kind of line end, that a byte-order mark at
  the start of a line is ignored, and that U+2028 and the other four are refused.
- The size of each unit, and telling balances from other formulas, which the claims take from the
  code.
- That a sound file is accepted as a whole.
- The line, column and wording of each error.
- The printed figures, with their square roots and rounding, the table's layout, its last line, and
  `--explain`.

The tests compare every figure and verdict with an exact, independent model, on drawn files that use
the whole language (src/drawn.tests). They plant ten kinds of fault in such files, and check where
each error points (src/faults.tests). They put gaps and refused line breaks anywhere in them, and
save them with every kind of line end (src/layout.tests). They compare the search for cycles with a
plain one, and run the built program on formulas that are nested 100,000 deep, and on sums with
20,000 divisors.
