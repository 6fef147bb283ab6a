// Reads one meter's column of the table.
import unicode
import ./cells { Row }
import ./decimals
import ./lexer
import ./problems { Problem }
import ./ratio { Ratio }
import ./syntax

// The meter's name, its cell's position in each row, and how many cells a row should have.
pub data Column { name: Text, position: Size, width: Size } where position < width

// Returns each row's reading, and adds a problem for each cell that doesn't have one.
pub fn Column.logged(self, rows: [Row], edit found: List<Problem>) -> List<Ratio> {
  var readings = List<Ratio>()
  for row in rows {
    if @number(row, edit found) is some(reading) { readings.push(reading) }
  }

  readings
}

// Returns the rise to each row but the first, and adds a problem for each bad count or fall.
pub fn Column.rises(self, rows: [Row], edit found: List<Problem>) -> List<Ratio> {
  var rises = List<Ratio>(), previous: Ratio? = none
  for row in rows {
    current = @number(row, edit found)
    if previous is some(above) and current is some(count) {
      if above.exceeds(count) { found.push(@fall(row, above, count)) }
      rises.push(count.plus(above.negated()))
    }

    previous = current
  }

  rises
}

fn Column.fall(self, row: Row, above: Ratio, count: Ratio) -> Problem {
  Problem {
    span: row.cells[@position].span,
    message: "the register `{@name}` falls from {decimals.exact(above)} to {decimals.exact(count)}"
      + "{on_date(row)}; it may have rolled over or been replaced",
  }
}

// Returns none if the cell has no number. That adds a problem, unless `sheet` has one for its row's
// length or its quoting.
fn Column.number(self, row: Row, edit found: List<Problem>) -> Ratio? {
  if row.cells.size != @width { return none }
  cell = row.cells[@position]
  text = try cell.value
  if parse_signed(text) is some(number) { return number }

  if text.is_empty() or text == "?" or text.chars.first() is some(c) and lexer.begins_word(c) {
    found.push(syntax.missing_reading(@name, cell.span, on_date(row)))
  } else {
    message =
      "`{text}` isn't a number, for the meter `{@name}`{on_date(row)}; write one like 12 or 0.5"
    found.push(Problem { span: cell.span, message })
  }

  none
}

// As in the formula file, a space may follow the sign.
fn parse_signed(text: Str) -> Ratio? {
  digits = text.strip_prefix("-") else return Ratio.parse(text)
  Ratio.parse(unicode.trim(digits))?.negated()
}

fn on_date(row: Row) -> Text {
  if row.cells[0].value is some(date) and not date.is_empty() { " on {date}" } else { "" }
}
