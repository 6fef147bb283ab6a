// Reads one meter's column of the table.
import unicode
import ./cells { Row }
import ./decimals
import ./fraction { Fraction, whole }
import ./lexer
import ./problems { Problem }
import ./ratio { Ratio, decimal_value, is_decimal }
import ./sheet { are_whole }
import ./syntax

// The meter's name, its cell's position in each row, and how many cells a row should have.
pub data Column { name: Text, position: Size, width: Size } where position < width

// The number that a text spells, if it's one.
spec fn spelled(text: Str) -> Fraction? {
  rest = text.strip_prefix("-")
    else return if is_decimal(text) { decimal_value(text) } else { none }
  digits = unicode.trim(rest)
  if is_decimal(digits) { whole(-1).times(decimal_value(digits)) } else { none }
}

// Whether the row has a number at `position`, and it's this one.
pub spec fn holds(row: Row, position: Int, number: Ratio) -> Bool {
  opaque
  row.cells.get(position)?.value is some(text)
    and spelled(text) is some(written)
    and number.exact().equals(written)
}

// Whether both rows have a number at `position`, which goes up by `rise` and doesn't fall.
pub spec fn rises_by(above: Row, row: Row, position: Int, rise: Ratio) -> Bool {
  opaque
  rise.exact().top >= 0 and any earlier: Ratio {
    holds(above, position, earlier) and any later: Ratio {
      holds(row, position, later) and rise.exact().equals(later.exact().minus(earlier.exact()))
    }
  }
}

// Returns each row's reading, and adds a problem for each cell that doesn't have one.
pub fn Column.logged(self, rows: [Row], edit found: List<Problem>) -> List<Ratio> {
  claim (old found).is_prefix_of(found)
  claim if found.is_empty() and are_whole(rows, @width) {
    result.size == rows.size and every at, reading in result { holds(rows[at], @position, reading) }
  }

  var readings = List<Ratio>()
  for row in rows {
    if @number(row, edit found) is some(reading) { readings.push(reading) }
  }

  readings
}

// Returns the rise to each row but the first, and adds a problem for each bad count or fall.
pub fn Column.rises(self, rows: [Row], edit found: List<Problem>) -> List<Ratio> {
  claim (old found).is_prefix_of(found)
  claim if found.is_empty() and are_whole(rows, @width) {
    result.size == max(rows.size - 1, 0)
      and every at, rise in result { rises_by(rows[at], rows[at + 1], @position, rise) }
  }

  var rises = List<Ratio>(), previous: Ratio? = none
  for done, row in rows {
    invariant if done == 0 { previous is none }
    invariant if found.is_empty() and are_whole(rows, @width) {
      rises.size == max(done - 1, 0)
        and (done == 0 or previous is some(count) and holds(rows[done - 1], @position, count))
        and every at, rise in rises { rises_by(rows[at], rows[at + 1], @position, rise) }
    }

    current = @number(row, edit found)
    if previous is some(above) and current is some(count) {
      if above.exceeds(count) { found.push(@fall(row, above, count)) }
      rise = count.plus(above.negated())
      proof rising(rows[max(done - 1, 0)], row, @position, above, count, rise)
      rises.push(rise)
    }

    previous = current
  }

  rises
}

proof fn rising(above: Row, row: Row, position: Int, earlier: Ratio, later: Ratio, rise: Ratio) {
  require rise.exact().equals(later.exact().plus(whole(-1).times(earlier.exact())))
  claim if holds(above, position, earlier)
      and holds(row, position, later)
      and not earlier.exact().exceeds(later.exact()) {
    rises_by(above, row, position, rise)
  }
}

fn Column.fall(self, row: Row, above: Ratio, count: Ratio) -> Problem {
  Problem {
    span: row.cells[@position].span,
    message: "the register `{@name}` falls from {decimals.exact(above)} to {decimals.exact(count)}"
      + "{on_date(row)}; it may have rolled over or been replaced",
  }
}

// Returns none if the cell has no number. That adds a problem, unless `sheet` has one for its row's
// length or its quoting.
fn Column.number(self, row: Row, edit found: List<Problem>) -> Ratio? {
  claim (old found).is_prefix_of(found)
  claim if result is some(number) { holds(row, @position, number) }
  claim if result is none and sheet.is_whole(row, @width) { not found.is_empty() }

  if row.cells.size != @width { return none }
  cell = row.cells[@position]
  text = try cell.value
  if parse_signed(text) is some(number) { return number }

  if text.is_empty() or text == "?" or text.chars.first() is some(c) and lexer.begins_word(c) {
    found.push(syntax.missing_reading(@name, cell.span, on_date(row)))
  } else {
    message =
      "`{text}` isn't a number, for the meter `{@name}`{on_date(row)}; write one like 12 or 0.5"
    found.push(Problem { span: cell.span, message })
  }

  none
}

// As in the formula file, a space may follow the sign.
fn parse_signed(text: Str) -> Ratio? {
  claim if result is some(number) {
    spelled(text) is some(written) and number.exact().equals(written)
  }

  digits = text.strip_prefix("-") else return Ratio.parse(text)
  Ratio.parse(unicode.trim(digits))?.negated()
}

fn on_date(row: Row) -> Text {
  if row.cells[0].value is some(date) and not date.is_empty() { " on {date}" } else { "" }
}
