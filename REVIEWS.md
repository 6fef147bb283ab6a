# Reviews

## 2027-01-06, at 6a8539f: no bug found

### What I tried
- 6,000 drawn files, against an exact model written apart from the project's tests. They mixed every
  unit, nesting, tables, `--sum` and line ends. Every figure, verdict and count agreed. Each run was
  then repeated with a file damaged or cut short, and none crashed or printed a report with an error.
- By hand: ties, rounding near zero, odd numbers, dates and quoting, ditto marks, and wrong `--sum`
  names. Also a file or a table given twice over, cut short or reached through a link, the report
  piped back in, and a full disk.
- Size: 200,000 meters, five years of days for 2,000 meters, 730,000 empty cells, and 100,000
  formulas in a cycle or a chain. None of those took over 20 seconds.

### For the owner to decide
None of these breaks a written rule, but each could hurt a user. The first five exit with 0 and give
no warning. The files named are in examples/.

1. **A repeated option drops the earlier one.** `town.water -s north -s south` gives `(sum)` as
   60.00, not significant, which is the south alone. `-s north,south` gives 135.00, LOSS. The row
   doesn't say what it added. Likewise `-r jan.csv -r feb.csv` reports on February alone. Should a
   repeat be refused?
2. **A sum can count a district twice.** `town.water -s north,town` gives a loss of 210.00, though
   the whole town loses 135.00. README.md warns of it. Should the program?
3. **A file that's cut short can still be sound.** Without its last two bytes, days.csv ends in `99`
   for `990`, and the south's last day goes from 10.00, not significant, to 901.00, LOSS. If
   town.water stops at `town  = north`, its one LOSS is gone. And if a file ends in a comment with no
   line end, `cat` loses the next file's first line. Is a last line with no end worth a warning?
4. **A typed meter's column is ignored if its heading is nearly right.** With
   `meter Süd = 5 m3 ± 1 m3`, a column `Süd` is an error, as it should be. Headed `süd`, or saved in
   Windows-1252, it's ignored and 5 is used for every period. README.md doesn't say that files must be
   UTF-8. Should a heading that isn't UTF-8 be refused?
5. **A register that no balance uses costs the first day.** Its first dated row becomes an opening
   row, so logged readings of 500 and 1 have a total of 1.00, not significant. Should an opening row
   that has logged readings get a warning?
6. **Two kinds of table are much slower than README.md suggests.** A year of days for 2,000 meters
   took 4 seconds. With a divisor such as `/ 0.973124` for each meter it took 19, or 34 with a sum of
   all 50 districts. A year for just 50 logged meters, beside 19,950 typed ones, took 29 seconds and
   3.2 GB.

These limits are already settled, and behave as README.md says:
- A day with no row can look like a loss. With the registers two days apart and `homes` logged for
  one, the south shows 990.00, LOSS.
- A period's length plays no part. A typed daily use of 100 m3 against a week's inflow of 700 shows
  600.00, LOSS.
- If a formula's first line is deleted and leaves no gap, the rest joins the formula above.
