// Splits a CSV file into rows of cells. It never fails: `sheet` complains about broken quoting.
// The csv library stops at the first mistake and gives no columns, and our errors need both.
import scan
import unicode
import ./problems { Span }

// `value` has no spaces or quotes around it, and is none if the quoting is broken. A doubled quote
// stays doubled, since no name, date or number has one.
pub data Cell { value: Str?, span: Span }

// `end` is the place just after the last cell.
pub data Row { cells: List<Cell>, end: Span } where cells.size > 0

spec fn is_on_one_line(row: Row) -> Bool {
  every cell in row.cells {
    if cell.value is some(value) { not value.has('\n') }
  }
}

spec fn is_one_line(input: scan.Scanner) -> Bool {
  not input.text.has('\n') and not input.rest.has('\n')
}

// `source` is from `line_breaks.normalize`. Blank lines are left out.
// It's cut into lines before any quote is read, so no cell can swallow the rows below it.
pub fn split(source: Str) -> List<Row> {
  // Each line that isn't blank has a row of its own, which is read from that line alone.
  spec lines = source.split('\n').list().filter(text => not unicode.trim(text).is_empty())
  claim result.size == lines.size
  claim every row in result { is_on_one_line(row) }

  var rows = List<Row>(), start = 0
  for at, text in source.split('\n') {
    if not unicode.trim(text).is_empty() { rows.push(read_row(text, start, at + 1)) }
    start += text.size + 1
  }

  rows
}

// `text` is one line, which begins `offset` bytes into the table.
fn read_row(text: Str, offset: Size, line: Int) -> Row {
  proved require not text.has('\n')
  claim is_on_one_line(result)

  var input = scan.new(text), cells = List<Cell>(), column = 1
  loop {
    start = input.offset()
    value = read_cell(edit input)
    end = offset + input.offset()
    cells.push(Cell { value, span: Span { start: offset + start, end, line, column } })
    column += input.text_since(start).char_count()
    if not input.eat(",") {
      return Row { cells, end: Span { start: end, end, line, column } }
    }

    column += 1
  }
}

// Consumes a cell, up to the comma that follows it or the end of its line.
fn read_cell(edit input: scan.Scanner) -> Str? {
  proved require is_one_line(input)
  claim is_one_line(input) and if result is some(value) { not value.has('\n') }

  start = copy input
  _ = input.eat_chars_while(c => c.is_space())
  if read_quoted(edit input) is some(quoted) {
    return if unicode.trim(input.eat_until(',')).is_empty() { unicode.trim(quoted) } else { none }
  }

  // A quote that isn't closed doesn't swallow the cells after it, so they still get checked.
  input = start
  text = input.eat_until(',')
  if text.has('"') { none } else { unicode.trim(text) }
}

// Returns what's between the quotes, or none if either is lacking.
fn read_quoted(edit input: scan.Scanner) -> Str? {
  proved require is_one_line(input)
  claim is_one_line(input) and if result is some(value) { not value.has('\n') }

  if not input.eat("\"") { return none }
  start = input.offset()
  loop {
    _ = input.eat_until('"')
    quoted = input.text_since(start)
    if not input.eat("\"") { return none }
    if not input.eat("\"") { return quoted }
  }
}
