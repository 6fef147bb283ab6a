// Splits a CSV file into rows of cells. It never fails: `sheet` complains about broken quoting.
// The csv library stops at the first mistake and gives no columns, and our errors need both.
import scan
import unicode
import ./problems { Span }

// `value` has no spaces or quotes around it, and is none if the quoting is broken. A doubled quote
// stays doubled, since no name, date or number has one. `span` ends with the cell's first line.
pub data Cell { value: Str?, span: Span }

// `end` is the place just after the last cell.
pub data Row { cells: List<Cell>, end: Span } where cells.size > 0

const cell_ends = ascii_set(",\n")

// `source` is from `line_breaks.normalize`. Blank lines are left out.
pub fn split(source: Str) -> List<Row> {
  var input = scan.new(source), rows = List<Row>(), cells = List<Cell>(), line = 1, column = 1
  loop {
    start = input.offset()
    value = read_cell(edit input)
    text = source[start..input.offset()]
    span = Span { start, end: start + text.find_or_end('\n'), line, column }
    cells.push(Cell { value, span })
    if text.cut_last('\n') is (_, some(last_line)) {
      line += text.count("\n")
      column = 1 + last_line.char_count()
    } else {
      column += text.char_count()
    }

    if input.eat(",") {
      column += 1
      continue
    }

    end = Span { start: input.offset(), end: input.offset(), line, column }
    is_blank = cells.size == 1 and unicode.trim(text).is_empty()
    if not is_blank { rows.push(Row { cells, end }) }
    if not input.eat("\n") { return rows }
    cells = []
    line += 1
    column = 1
  }
}

// Consumes a cell, up to the comma or line end that follows it.
fn read_cell(edit input: scan.Scanner) -> Str? {
  start = copy input
  _ = input.eat_chars_while(c => c.is_space() and c != '\n')
  if read_quoted(edit input) is some(quoted) {
    if unicode.trim(input.eat_until_one_of(cell_ends)).is_empty() { return unicode.trim(quoted) }
    if not quoted.has('\n') { return none }
  }

  // A quote that isn't properly closed doesn't swallow the rows below, so they still get checked.
  input = start
  text = input.eat_until_one_of(cell_ends)
  if text.has('"') { none } else { unicode.trim(text) }
}

// Returns what's between the quotes, or none if either is lacking.
fn read_quoted(edit input: scan.Scanner) -> Str? {
  if not input.eat("\"") { return none }
  start = input.offset()
  loop {
    _ = input.eat_until('"')
    quoted = input.text_since(start)
    if not input.eat("\"") { return none }
    if not input.eat("\"") { return quoted }
  }
}
