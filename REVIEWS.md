# Reviews

## 2027-01-06, at 6a8539f: no bug found

### What I tried
- 6,000 drawn files, against an exact model written apart from the project's tests. They mixed every
  unit, nesting, tables, `--sum` and line ends. Every figure, verdict and count agreed. Each run was
  then repeated with a file damaged or cut short, and none crashed or printed a report with an error.
- By hand: ties, rounding near zero, odd numbers, dates and quoting, ditto marks, and wrong `--sum`
  names. Also a file or a table given twice over, cut short or reached through a link, the report
  piped back in, and a full disk.
- Size: 200,000 meters, five years of days for 2,000 meters, 730,000 empty cells, and 100,000
  formulas in a cycle or a chain. None of those took over 20 seconds.

### For the owner to decide
None of these breaks a written rule, but each could hurt a user. The first five exit with 0 and give
no warning. The files named are in examples/.

1. **A repeated option drops the earlier one.** `town.water -s north -s south` gives `(sum)` as
   60.00, not significant, which is the south alone. `-s north,south` gives 135.00, LOSS. The row
   doesn't say what it added. Likewise `-r jan.csv -r feb.csv` reports on February alone. Should a
   repeat be refused?
2. **A sum can count a district twice.** `town.water -s north,town` gives a loss of 210.00, though
   the whole town loses 135.00. README.md warns of it. Should the program?
3. **A file that's cut short can still be sound.** Without its last two bytes, days.csv ends in `99`
   for `990`, and the south's last day goes from 10.00, not significant, to 901.00, LOSS. If
   town.water stops at `town  = north`, its one LOSS is gone. And if a file ends in a comment with no
   line end, `cat` loses the next file's first line. Is a last line with no end worth a warning?
4. **A typed meter's column is ignored if its heading is nearly right.** With
   `meter Süd = 5 m3 ± 1 m3`, a column `Süd` is an error, as it should be. Headed `süd`, or saved in
   Windows-1252, it's ignored and 5 is used for every period. README.md doesn't say that files must be
   UTF-8. Should a heading that isn't UTF-8 be refused?
5. **A register that no balance uses costs the first day.** Its first dated row becomes an opening
   row, so logged readings of 500 and 1 have a total of 1.00, not significant. Should an opening row
   that has logged readings get a warning?
6. **Two kinds of table are much slower than README.md suggests.** A year of days for 2,000 meters
   took 4 seconds. With a divisor such as `/ 0.973124` for each meter it took 19, or 34 with a sum of
   all 50 districts. A year for just 50 logged meters, beside 19,950 typed ones, took 29 seconds and
   3.2 GB.

These limits are already settled, and behave as README.md says:
- A day with no row can look like a loss. With the registers two days apart and `homes` logged for
  one, the south shows 990.00, LOSS.
- A period's length plays no part. A typed daily use of 100 m3 against a week's inflow of 700 shows
  600.00, LOSS.
- If a formula's first line is deleted and leaves no gap, the rest joins the formula above.

## 2027-01-06, at 8377dbf: a second look, and no bug found

### What I tried
I looked where the review above didn't. Its six gaps are still open.
- 40,000 drawn files, half with a table and most with small slips, against a parser of my own. The
  program accepted just the 14,518 that mine did, with the same rows and the same `--explain` figures.
  In the rest, each error's line, column and caret agreed with its text, even in long Chinese lines.
  The one blemish is that an excerpt can begin with `…` when nothing was cut.
- Input and output: each stream stalled for two minutes, or closed; tables from pipes; a table that's
  replaced or rewritten during 1,000 runs; odd spellings of the options; a file name that isn't UTF-8.
- Text: UTF-16, Windows-1252, invisible characters, other scripts' names and digits, dashes from a word
  processor, and spreadsheet habits such as semicolons, `#N/A`, a row of units and a row of totals.
- Size: `--explain` on each kind of slow file in README.md, 17-digit cells, 200 years of days, 50,000
  ignored columns, and a year for 1,999 balances. The slowest took 11 seconds, but see 7 below.

### For the owner to decide
None of these breaks a written rule. The first six exit with 0 and give no warning. The files named
are in examples/, where town.water's south is 60.00 and its north is 75.00, both not significant.

1. **Two minus signs in a row add the meter.** If one line ends `link -` and the next begins
   `- south_homes`, the south is 740.00, LOSS. Switching off a term between them, in parentheses as
   README.md advises, can leave just that. So can `link -- south_homes`. Should `- -` be refused?
2. **A `#` that touches a name drops the rest of the line.** With
   `balance north = works - link#2 - north_use`, the north is 850.00, LOSS. It only gets through if
   `link` is a name too. Should a comment need a space before it?
3. **A meter that no balance uses isn't mentioned,** even by `--explain`. Leave the brewery out of the
   north, and it's 290.00, LOSS. Is an unused meter worth a warning?
4. **Scaling by hand keeps the old unit.** `(brewery / 1000) as m3` divides by 1,000 twice, so the north
   is 289.79, LOSS. Likewise `24 * q` is still in `m3/h`. Should README.md say never to convert by hand?
5. **Some cells that aren't readings pass as readings.** In place of the last `990` in days.csv, where
   the south is 10.00, each of these gives a LOSS:
   - `-9999`, as some loggers write for a gap, gives 10999.00.
   - `1.005`, with a point for the thousands, gives 999.00.
   - `1,005` gives 999.00 too, if a notes column follows and that row leaves off its empty note.
6. **A register that's stuck, or declared as `logged`, is believed.** If `link` stays at 7980, the
   north's last day is 1500.00, not 500.00. With `link = logged`, the south's total is 15000.00, LOSS.
7. **Two more kinds of file take about 45 seconds.** README.md gives the causes, but not the times.
   - A year for 2,000 meters in 50 districts takes 2 seconds. If each district also subtracts an
     allowance of `0.002 * all`, where `all` adds up every meter, it takes 44.
   - A chain of 1,000 balances that each scale the last by 0.97 and add a meter takes 48, though it's
     within both of README.md's two-second limits for chains.
