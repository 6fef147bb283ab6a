# Notes

## Rules that must always hold
1. Each meter counts once in a balance, with its net coefficient, however deeply the formulas nest. So
   one that leaves a district and enters its neighbor cancels completely when they're combined. The
   balance is the sum of each reading times that coefficient, and its uncertainty is the square root
   of the sum of each meter's squared contribution.
2. A loss is flagged exactly when it exceeds my chosen multiple of its uncertainty. A tie isn't
   flagged, nor is a gain, and rounding never decides.
3. Amounts in different units are never added or subtracted, and a missing reading is never taken as
   zero or skipped. A mismatch of units, a missing reading, a gap in my table, a register that falls
   or a circular definition gives me an error that points to its place, and no balance is shown.
4. Outside parentheses, nothing after a blank or comment-only line ever becomes part of the statement
   above it. No line of my table ever becomes part of a cell above it.
5. My file and my table give the same report, or the same errors at the same lines and columns,
   whether their lines end with LF, CR LF or CR.
6. A period's row has just the figures and verdict that I'd get by typing in that period's readings.
7. Overall, a meter's reading is the sum of its periods' readings, and its uncertainty is the plain
   sum of theirs. For a flow, both are divided by the number of periods. Rule 1 holds there too, so
   repeating one period's readings never changes the verdict.
8. `--sum` never changes another row's figures or verdict, or the last line, and the order of its
   names never changes the report.
9. No value that I give an option is silently dropped.
10. I never get a report without a warning for each meter that no balance uses, and a meter that's
    used never gets one. No warning ever changes the report or the exit code.

## Other rules that a user would notice

### Meters and formulas
- An uncertainty is taken as given, as one standard uncertainty. A percentage is of the reading's
  size, and an uncertainty with neither a unit nor `%` is refused.
- Numbers are plain decimals, with no exponent or thousands separator. A typed reading may be
  negative, for a meter that ran backward. An uncertainty or a multiple may be 0, but not negative.
- A reading is missing if it's left out, or is `?` or a word such as `NA`. `logged` and `register`
  need a unit and an uncertainty after them, with or without a table.
- A plain number can't be added to a meter or be a formula by itself. A fixed allowance is declared
  as a meter, with `± 0%` if it's exact.
- `a +-b` is refused, since `+-` is `±`. Write `a + -b`.
- `meter`, `formula`, `balance`, `threshold` and `as` can't be names. Any of the first four at the
  start of a line begins a new statement, even if a parenthesis is open.
- A name is the same whether an accent is stored with its letter or after it. Letters from different
  alphabets differ even if they look alike.
- It's an error to define a name twice, to set the threshold twice, or to have no balance.
- A no-break space doesn't count as the space before a comment.
- Any number of byte-order marks may begin a line, and they take no column. Later in a line, one is
  an error, unless it's in a comment or in a table's cell that's neither a heading nor needed.

### The report
- Figures have two decimal places, or as many more as it takes to show two digits of the
  uncertainty (or of the value, if the uncertainty is 0). A half is rounded away from zero. So a
  flagged loss may print the same as its threshold.
- No count in the last line has a thousands separator.

### Tables
- A meter's column is needed, and checked, even if no balance uses the meter.
- A register's count may be negative, so long as it doesn't fall. It's only compared with the row
  just above, so it isn't blamed while that row's cell is bad.
- A date is out of order if it's before the nearest real date above it.
- A quoted cell may hold commas and doubled quotes, and spaces are ignored both inside and outside its
  quotes. Any other quote is broken quoting, even in an ignored column. One that isn't closed on its
  line spoils the cell only as far as the next comma.
- A row of nothing but commas isn't a blank line, and a table has no comments.
- U+2028 and the other refused line breaks are errors even in an ignored column.
- A cell starts just after its comma, before any spaces. A row that's too long is blamed at its first
  extra cell, and one that's too short at its end. Only its date is checked until that's mended.

### Which errors come together
- A table that can't be read at all exits with 2 before either file is checked.
- Mistakes within a statement's own text come first, one for each statement. Every misplaced `#` and
  refused line break, such as U+2028, gets its own error besides. The rest of a statement that shares
  a line with such a break is checked once it's gone.
- If a blank or comment-only line cuts a meter off from its reading, the missing reading is reported
  at once, with the error for the line that was cut off.
- Once every statement can be read, missing readings and problems with names and formulas are
  reported together, in the file's order. A formula isn't blamed for using a faulty definition. What
  follows that use is checked once the definition is mended.
- Every wrong name in `--sum` is reported in one run. The units are compared once the names are right,
  and the first named balance in the file whose unit differs from those above it is blamed.
- A meter that lacks its column, or is typed and has one, is reported in the same run as the table's
  own errors, and before them.
