// Turns a table into what each meter measured in each period, or else finds what's wrong with it.
import time { Date }
import ./cells { Row }
import ./columns { Column }
import ./line_breaks
import ./meters { Meter }
import ./network { Measurements, Node, NodeId }
import ./problems { Problem, Problems, start_of_file }
import ./ratio { Ratio }
import ./sheet
import ./syntax

pub data Period { date: Date, measured: Measurements }

// Why a table has no report. A meter that doesn't suit the table is blamed where it's declared.
pub data Refusal { in_formulas: Problems, in_table: Problems }

// Each meter's reading in each period.
type Readings = Map<NodeId, List<Ratio>>

// `source` is from `line_breaks.normalize`, and `nodes` are a sound formula file's.
pub fn check(source: Str, nodes: [Node]) -> List<Period> {
  rows = cells.split(source)
  var in_formulas = List<Problem>(), in_table = line_breaks.unclear(source)
  header = rows.first() else {
    in_table.push(Problem {
      span: start_of_file,
      message: "the table is empty, so it has no period",
    })

    fail Refusal { in_formulas: Problems([]), in_table: Problems(in_table) }
  }

  dated = rows[1..]
  opening = if not dated.is_empty() and nodes.any(is_register) { 1 } else { 0 }
  sheet.check_shape(rows, edit in_table)
  dates = sheet.dates(dated, edit in_table)
  if dated.size == opening { in_table.push(no_period(rows)) }

  positions = sheet.columns(header, meter_names(nodes), edit in_table)
  var readings: Readings = Map()
  for id, node in nodes {
    :meter(meter) = node else continue
    column = positions.get(meter.name)
      .map(position => Column { name: meter.name, position, width: header.cells.size })
    readings[id] = read_meter(meter, column, dated, opening, edit in_table) catch problem {
      in_formulas.push(problem)
      continue
    }
  }

  if not in_formulas.is_empty() or not in_table.is_empty() {
    fail Refusal { in_formulas: Problems(in_formulas), in_table: Problems(in_table) }
  }

  List.filled_by(dated.size - opening, at => Period {
    date: dates[opening + at],
    measured: measure(nodes, readings, at),
  })
}

fn is_register(node: Node) -> Bool {
  node is :meter(meter) and meter.source is :column(:register, _)
}

fn meter_names(nodes: [Node]) -> Set<Text> {
  Set.of(nodes.filter_map(node => if node is :meter(meter) { meter.name } else { none }))
}

fn no_period(rows: [Row]) -> Problem {
  reason = if rows.size == 1 {
    "its first row only names the columns"
  } else {
    "its first dated row only opens the registers"
  }

  Problem { span: rows[rows.size - 1].end, message: "the table has no period, since {reason}" }
}

// Returns the meter's reading in each period, which is each dated row after the `opening` ones.
// Fails if the meter is at odds with the table about having a column.
fn read_meter(
  meter: Meter,
  column: Column?,
  dated: [Row],
  opening: Size,
  edit found: List<Problem>,
) -> List<Ratio> {
  match (meter.source, column) {
    (:typed(reading), none) => List.filled(dated.size - opening, reading)
    (:column(:logged, _), some(its)) => its.logged(dated[opening..], edit found)
    (:column(:register, _), some(its)) => its.rises(dated, edit found)
    (:column(_, word), none) =>
      fail syntax.missing_reading(meter.name, word, "; the table has no column for it")
    (:typed(_), some(_)) => fail Problem {
      span: meter.span,
      message: "the meter `{meter.name}` has a typed reading and also a column; to use the column, "
        + "write `logged` or `register` in place of the reading",
    }
  }
}

fn measure(nodes: [Node], readings: Readings, period: Size) -> Measurements {
  var measured: Measurements = Map()
  for id, node in nodes {
    if node is :meter(meter) { measured[id] = meter.measure(readings[id][period]) }
  }

  measured
}
