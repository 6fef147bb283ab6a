// Checks what the command was given, in order: the formula file, any sum, and then any table.
import ./checker
import ./group { Sum }
import ./model { Model }
import ./network { Measurements }
import ./periods
import ./problems { InputFile, Problems }
import ./ratio { Ratio }
import ./series { Series }
import ./units { Unit }

// All that a report is made from. It has a series if there's a table.
pub type Analysis {
  pub readonly model: Model,
  pub readonly sum: Sum?,
  pub readonly series: Series?,
}

// Why there's no report.
pub type Refusal =
  | invalid_files(in_formulas: Problems, in_table: Problems)
  | wrong_sum(group.Refusal)

// `multiple` and `sum_names` are the values of `--threshold` and `--sum`.
pub fn check(
  formulas: InputFile,
  table: InputFile?,
  multiple: Ratio?,
  sum_names: Text?,
) -> Analysis {
  var model = checker.check(formulas.text, multiple, has_table: table is not none) catch problems {
    fail Refusal.invalid_files(problems, Problems([]))
  }

  sum = if sum_names is some(listed) { check_sum(edit model, listed) } else { none }
  series = if table is some(file) { check_table(file, model) } else { none }
  Analysis { model, sum, series }
}

fn check_sum(edit model: Model, listed: Str) -> Sum {
  group.add_sum(edit model, group.split(listed)) catch refusal { fail Refusal.wrong_sum(refusal) }
}

fn check_table(table: InputFile, model: Model) -> Series {
  Series(periods.check(table.text, model.network.nodes)) catch refusal {
    fail Refusal.invalid_files(refusal.in_formulas, refusal.in_table)
  }
}

// What the meters measured over the whole report, for a balance in `unit`.
pub fn Analysis.overall(self, unit: Unit) -> read Measurements {
  if @series is some(series) { series.overall(unit) } else { @model.typed }
}
