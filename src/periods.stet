// Turns a table into what each meter measured in each period, or else finds what's wrong with it.
import time { Date }
import ./cells { Row }
import ./columns { Column }
import ./line_breaks
import ./meters { Meter }
import ./network { Measurements, Node, NodeId }
import ./problems { Problem, Problems, start_of_file }
import ./ratio { Ratio }
import ./sheet
import ./syntax

pub data Period { date: Date, measured: Measurements }

// Why a table has no report. A meter that doesn't suit the table is blamed where it's declared.
pub data Refusal { in_formulas: Problems, in_table: Problems }

// Each meter's reading in each period.
type Readings = Map<NodeId, List<Ratio>>

// Whether the meter's reading in the period of `rows[at]` is what the two files say. The first row
// has the headings.
spec fn is_reading(meter: Meter, rows: [Row], at: Int, reading: Ratio) -> Bool {
  opaque
  if not (1 <= at < rows.size) { return false }
  match meter.source {
    :typed(typed) => reading == typed
    :column(:logged, _) => any position: Size {
      sheet.is_headed(rows[0], position, meter.name) and columns.holds(rows[at], position, reading)
    }
    :column(:register, _) => at >= 2 and any position: Size {
      sheet.is_headed(rows[0], position, meter.name)
        and columns.rises_by(rows[at - 1], rows[at], position, reading)
    }
  }
}

// Whether every meter has its reading for `rows[at]`, with the uncertainty that it would have if
// that were typed in.
spec fn is_measured(nodes: [Node], rows: [Row], at: Int, measured: Measurements) -> Bool {
  every id, node in nodes {
    if node is :meter(meter) {
      measured.get(id) is some(measurement)
        and is_reading(meter, rows, at, measurement.reading)
        and meter.measures(measurement.reading, measurement)
    }
  }
}

// Whether the meter has a reading for each row from `first` on.
spec fn are_readings(meter: Meter, rows: [Row], first: Int, readings: [Ratio]) -> Bool {
  readings.size == rows.size - first
    and every at, reading in readings { is_reading(meter, rows, first + at, reading) }
}

spec fn has_all(nodes: [Node], rows: [Row], first: Int, readings: Readings) -> Bool {
  every id, node in nodes {
    if node is :meter(meter) {
      readings.get(id) is some(its) and are_readings(meter, rows, first, its)
    }
  }
}

spec fn has_register(nodes: [Node]) -> Bool {
  any node in nodes {
    node is :meter(meter) and meter.source is :column(:register, _)
  }
}

// `source` is from `line_breaks.normalize`, and `nodes` are a sound formula file's.
pub fn check(source: Str, nodes: [Node]) -> List<Period> {
  // No row is skipped, and no meter has a reading that isn't written down for it.
  spec first = if has_register(nodes) { 2 } else { 1 }
  claim if succeeds and cells.split(source) returns rows {
    result.size >= 1
      and result.size == rows.size - first
      and every at, period in result { is_measured(nodes, rows, first + at, period.measured) }
  }

  // Each period has its row's date, which is later than the last.
  claim if succeeds and cells.split(source) returns rows {
    rows.size >= first and sheet.are_dates_of(result.map(period => period.date), rows[first..])
  }

  // No table is refused without a reason.
  claim if fails refusal {
    refusal.in_formulas.list.size + refusal.in_table.list.size > 0
  }

  rows = cells.split(source)
  var in_formulas = List<Problem>(), in_table = line_breaks.unclear(source)
  header = rows.first() else {
    in_table.push(Problem {
      span: start_of_file,
      message: "the table is empty, so it has no period",
    })

    fail Refusal { in_formulas: Problems([]), in_table: Problems(in_table) }
  }

  first_period = if rows.size > 1 and nodes.any(is_register) { 2 } else { 1 }
  sheet.check_shape(rows, edit in_table)
  dates = sheet.dates(rows[1..], edit in_table)
  if rows.size == first_period { in_table.push(no_period(rows)) }

  positions = sheet.columns(header, meter_names(nodes), edit in_table)
  var readings: Readings = Map()
  for id, node in nodes {
    invariant if in_formulas.is_empty() and in_table.is_empty() {
      has_all(nodes[..id], rows, first_period, readings)
    }

    :meter(meter) = node else continue
    position = positions.get(meter.name)
    readings[id] = read_meter(meter, position, rows, first_period, edit in_table) catch problem {
      in_formulas.push(problem)
      continue
    }
  }

  if not in_formulas.is_empty() or not in_table.is_empty() {
    fail Refusal { in_formulas: Problems(in_formulas), in_table: Problems(in_table) }
  }

  List.filled_by(rows.size - first_period, at => Period {
    date: dates[first_period - 1 + at],
    measured: measure(nodes, readings, at),
  })
}

fn is_register(node: Node) -> Bool {
  node is :meter(meter) and meter.source is :column(:register, _)
}

fn meter_names(nodes: [Node]) -> Set<Text> {
  Set.of(nodes.filter_map(node => if node is :meter(meter) { meter.name } else { none }))
}

fn no_period(rows: [Row]) -> Problem {
  reason = if rows.size == 1 {
    "its first row only names the columns"
  } else {
    "its first dated row only opens the registers"
  }

  Problem { span: rows[rows.size - 1].end, message: "the table has no period, since {reason}" }
}

// Returns the meter's reading in each period, which is each row from `first` on.
// Fails if the meter is at odds with the table about having a column.
fn read_meter(
  meter: Meter,
  position: Size?,
  rows: [Row],
  first: Size,
  edit found: List<Problem>,
) -> List<Ratio> {
  require 1 <= first <= rows.size
  proved require if position is some(at) { sheet.is_headed(rows[0], at, meter.name) }
  claim (old found).is_prefix_of(found)
  claim if succeeds
      and found.is_empty()
      and sheet.are_whole(rows, rows[0].cells.size)
      and (first == 2 or meter.source is not :column(:register, _)) {
    are_readings(meter, rows, first, result)
  }

  column = position.map(at => Column { name: meter.name, position: at, width: rows[0].cells.size })
  match (meter.source, column) {
    (:typed(reading), none) => List.filled(rows.size - first, reading)
    (:column(:logged, _), some(its)) => its.logged(rows[first..], edit found)
    (:column(:register, _), some(its)) => its.rises(rows[1..], edit found)
    (:column(_, word), none) =>
      fail syntax.missing_reading(meter.name, word, "; the table has no column for it")
    (:typed(_), some(_)) => fail Problem {
      span: meter.span,
      message: "the meter `{meter.name}` has a typed reading and also a column; to use the column, "
        + "write `logged` or `register` in place of the reading",
    }
  }
}

spec fn measures_all(
  nodes: [Node],
  readings: Readings,
  period: Size,
  measured: Measurements,
) -> Bool {
  every id, node in nodes {
    if node is :meter(meter) {
      readings.get(id) is some(its)
        and its.get(period) is some(reading)
        and measured.get(id) is some(measurement)
        and meter.measures(reading, measurement)
    }
  }
}

fn measure(nodes: [Node], readings: Readings, period: Size) -> Measurements {
  claim measures_all(nodes, readings, period, result)

  var measured: Measurements = Map()
  for id, node in nodes {
    if node is :meter(meter) { measured[id] = meter.measure(readings[id][period]) }
  }

  measured
}
