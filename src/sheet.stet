// Checks the frame of a table of readings: its headings, its dates and the shape of its rows.
import time { Date }
import unicode
import ./cells { Row }
import ./line_breaks { byte_order_mark }
import ./problems { Problem }

// Adds a problem for each cell with broken quoting, and each row that doesn't match the first.
pub fn check_shape(rows: [Row], edit found: List<Problem>) {
  claim (old found).is_prefix_of(found)
  claim if found.is_empty() and rows.first() is some(header) { are_whole(rows, header.cells.size) }

  for row in rows {
    width = rows[0].cells.size
    broken = row.cells.filter(cell => cell.value is none)
    for cell in broken {
      message = "broken quoting: put quotes around the whole cell, and double any inside it; "
        + "a cell can't run over several lines"
      found.push(Problem { span: cell.span, message })
    }

    // There's no telling how many cells a row with broken quoting was meant to have.
    if broken.is_empty() and row.cells.size != width {
      found.push(Problem {
        span: row.cells.get(width)?.span else row.end,
        message: "this row has {row.cells.size.with_noun("cell", "cells")}, but the first has "
          + width.with_commas(),
      })
    }
  }
}

pub spec fn are_whole(rows: [Row], width: Int) -> Bool {
  every row in rows { is_whole(row, width) }
}

pub spec fn is_whole(row: Row, width: Int) -> Bool {
  row.cells.size == width and every cell in row.cells { cell.value is not none }
}

// Returns the column of each meter that has one. The first column holds the dates, so it's no
// meter's, whatever its heading.
pub fn columns(header: Row, meter_names: Set<Text>, edit found: List<Problem>) -> Map<Text, Size> {
  claim (old found).is_prefix_of(found)
  claim every name, column in result { is_headed(header, column, name) }

  var by_name = Map<Text, Size>()
  for column in 1..header.cells.size {
    cell = header.cells[column]
    name = unicode.nfc(cell.value else continue)
    if name.contains(byte_order_mark) {
      // It can't be seen, and it would make a meter's column look like one to ignore.
      message = "this heading has a byte-order mark, which may only begin a line"
      found.push(Problem { span: cell.span, message })
    } else if by_name.has(name) {
      found.push(Problem { span: cell.span, message: "the meter `{name}` already has a column" })
    } else if meter_names.has(name) {
      by_name[name] = column
    }
  }

  by_name
}

pub spec fn is_headed(header: Row, column: Int, name: Str) -> Bool {
  column >= 1 and header.cells.get(column)?.value is some(heading) and unicode.nfc(heading) == name
}

// Returns the rows' dates, and adds a problem for each that's bad, repeated or out of order.
pub fn dates(rows: [Row], edit found: List<Problem>) -> List<Date> {
  claim (old found).is_prefix_of(found)
  claim if found.is_empty() and every row in rows { row.cells[0].value is not none } {
    are_dates_of(result, rows)
  }

  var read = List<Date>(), lines = Map<Date, Int>()
  for row in rows {
    cell = row.cells[0]
    text = cell.value else continue
    date = Date.parse(text) else {
      found.push(Problem {
        span: cell.span,
        message: "expected a real date, written as YYYY-MM-DD",
      })

      continue
    }

    if lines.get(date) is some(line) {
      found.push(Problem { span: cell.span, message: "{date} is repeated from line {line}" })
    } else if read.last() is some(above) and date <= above {
      message = "{date} is out of order, since {above} is above it"
      found.push(Problem { span: cell.span, message })
    }

    _ = lines.get_or_insert(date, cell.span.line)
    read.push(date)
  }

  read
}

pub spec fn are_dates_of(days: [Date], rows: [Row]) -> Bool {
  days.size == rows.size and every at, date in days {
    rows[at].cells[0].value is some(text)
      and Date.parse(text) == date
      and (at == 0 or days[at - 1] < date)
  }
}
