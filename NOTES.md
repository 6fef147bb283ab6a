# Notes

## Rules that must always hold
1. Each meter counts once in a balance, with its net coefficient. One that leaves a district and
   enters its neighbor cancels completely when they're combined, however deeply the formulas nest.
2. A balance is the sum of each meter's reading times its net coefficient, and its uncertainty is
   the square root of the sum of each meter's squared contribution.
3. A loss is flagged exactly when it exceeds my chosen multiple of its uncertainty. A tie isn't
   flagged, nor is a gain, and rounding never decides.
4. Amounts in different units are never added or subtracted.
5. A missing reading, a circular definition or a mismatch of units gives me an error that points to
   its place in my file, and no balance is shown.
6. Outside parentheses, nothing after a blank or comment-only line ever becomes part of the
   statement above it.
7. My file gives the same report, or the same errors at the same lines and columns, whether its lines
   end with LF, CR LF or CR. So does my table of readings.
8. A period's row has just the figures and verdict that I'd get by typing in that period's readings.
9. Overall, a meter's reading is the sum of its periods' readings, and its uncertainty is the plain
   sum of theirs. For a flow, both are divided by the number of periods. Each meter still counts once
   and shared ones cancel, so repeating one period's readings never changes the verdict.
10. A gap in my table is never taken as zero or skipped, and nor is a register that falls: I get an
    error that points to the cell, and no balance is shown.
11. No line of my table of readings ever becomes part of a cell above it.
12. Every other row has the same figures and verdict with `--sum` as without it, and the last line is
    the same.
13. The order of the names in `--sum` never changes the report.
14. No value that I give an option is silently dropped.
15. I never get a report without a warning for each meter that no balance uses, and a meter that's
    used never gets one.
16. A warning never changes the report or the exit code.

## Other rules that a user would notice
- An uncertainty is taken as given, as one standard uncertainty. A percentage is of the reading's
  size, and an uncertainty with neither a unit nor `%` is refused.
- A reading may be negative, for a meter that ran backward. An uncertainty or a multiple may be 0,
  but not negative.
- A reading is missing if it's left out, or is `?` or a word such as `NA`. `logged` and `register`
  are the exceptions, if there's a table with the meter's column. Either needs a unit and an
  uncertainty after it, with or without a table.
- A balance further below zero than its threshold is shown as "gain: check the meters". It isn't
  counted as flagged.
- Figures have two decimal places, or as many more as it takes to show two digits of the
  uncertainty (or of the value, if the uncertainty is 0). A half is rounded away from zero. So a
  flagged loss may print the same as its threshold.
- `a +-b` is refused, since `+-` is `±`. Write `a + -b`.
- Numbers are plain decimals, with no exponent or thousands separator.
- A plain number can't be added to a meter or be a formula by itself. A fixed allowance is declared
  as a meter, with `± 0%` if it's exact.
- `meter`, `formula`, `balance`, `threshold` and `as` can't be names.
- A name is the same whether an accent is stored with its letter or after it. Letters from different
  alphabets differ even if they look alike.
- It's an error to define a name twice, to set the threshold twice, or to have no balance.
- Mistakes within a statement's own text come first, one for each statement. Once there are none,
  missing readings and problems with names and formulas are reported together, in the file's order.
  A formula isn't blamed for using a faulty definition. What follows that use is checked once the
  definition is mended.
- If a blank or comment-only line cuts a meter off from its reading, the missing reading is reported
  at once, with the error for the line that was cut off.
- Every refused line break, such as U+2028, gets its own error. The rest of a statement that shares
  a line with one is checked once it's gone.
- Every misplaced `#` gets its own error, besides any mistake earlier in its statement. The space
  before a comment has to be an ordinary one, so a no-break space won't do.
- Any number of byte-order marks may begin a line, and they take no column. Later in a line, one is
  an error unless it's in a comment.
- A keyword at the start of a line begins a new statement, even if a parenthesis is open.
- Warnings are printed just before the report, so they still appear if it then can't be written.
- Balances are reported in the file's order.
- No count in the report's last line has a thousands separator.
- A meter's column is needed, and checked, even if no balance uses the meter. An unused register
  still makes the first dated row an opening row.
- The table's first column is never a meter's, even if it's headed with a meter's name.
- A register's count may be negative, so long as it doesn't fall. It's only compared with the row
  just above, so it isn't blamed while that row's cell is bad.
- A date is out of order if it's before the nearest real date above it.
- A quoted cell may hold commas and doubled quotes, and spaces are ignored both inside and outside its
  quotes. Any other quote is broken quoting, even in an ignored column. One that isn't closed on its
  line spoils the cell only as far as the next comma, and the rest of the table is still checked.
- A row of nothing but commas isn't a blank line, and a table has no comments.
- U+2028 and the other refused line breaks are errors anywhere in a table. A byte-order mark later in
  a line is an error in a heading or a needed cell, and harmless in any other cell.
- A cell starts just after its comma, before any spaces. A row that's too long is blamed at its first
  extra cell, and one that's too short at its end. Only its date is checked until that's mended.
- Once the formula file is sound by itself, a meter that lacks its column, or is typed and has one, is
  reported first, in the same run as the table's own errors. But a table that can't be read at all
  exits with 2 before either file is checked.
- `(sum)` is what a balance that added the named ones would be, even if it gets a warning. A balance
  includes one that it uses even if that one cancels, or is multiplied by 0.
- Every wrong name in `--sum` is reported in one run. The units are compared once the names are right,
  and the first named balance in the file whose unit differs from those above it is blamed.
- `--explain` may be given twice, since it has no value to lose.
