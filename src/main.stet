// The waterbalance command: reads a file of meters and formulas, and perhaps a table of readings,
// and prints either the balances or the files' problems.
import cli
import io
import printf
import ./analysis { Analysis }
import ./checker
import ./decimals
import ./group
import ./line_breaks
import ./periods
import ./problems { InputFile, Problem, Severity }
import ./ratio { Ratio }
import ./report
import ./usage

// Computes water balances from uncertain meter readings, and flags significant losses.
data Options {
  file: cli.FileOrDash?,  // the meters and formulas (standard input if left out)
  // a table with a row for each period, and a column for each logged or register meter
  readings: cli.File?,
  threshold: Multiple?,  // flag losses above K times their uncertainty, whatever the file says
  sum: Text?,  // add a row for the sum of these balances, as in north,east
  explain: Bool,  // list each balance's meters with their net coefficients, and those that cancel
}

Options is cli.Cli {
  file as "FILE",
  readings as "-r --readings CSV",
  threshold as "-t --threshold K",
  sum as "-s --sum NAMES",
  explain as "-e --explain"
}

type Multiple { ratio: Ratio }

Multiple is Shown {
  fn text(self) -> Text { decimals.exact(@ratio) }
}

Multiple is FromText {
  misfit = "must be a number of 0 or more, such as 2 or 1.96"

  fn read(text: Str) -> Multiple? { Multiple { ratio: try Ratio.parse(text) } }
}

const invalid_file: u8 = 1
const wrong_command_line: u8 = 2
const unreadable_file: u8 = 2
const output_lost: u8 = 3

// A byte that isn't UTF-8 is harmless in a comment. Anywhere else, the parser points to it.
fn decode(name: Str, bytes: [u8]) -> InputFile {
  InputFile { name, text: line_breaks.normalize(bytes.utf8_lossy()) }
}

fn read_formulas(file: cli.FileOrDash?) -> InputFile {
  input = io.reader_or_stdin(file?.path())
  decode(file?.file()?.text() else "<stdin>", input.read_all())
}

fn read_table(file: cli.File?) -> InputFile? {
  claim if succeeds { (result is none) == (file is none) }

  given = try file
  decode(given.text(), io.read(given.path()))
}

// There may be very many, so each is printed as soon as it's worded.
fn print_problems(problems: [Problem], file: InputFile, severity: Severity) {
  claim io.print_error.calls.size == problems.size

  for problem in problems { io.print_error(problem.describe(file, severity)) }
}

// Says why there's no report, and returns the exit code.
fn refuse(refusal: analysis.Refusal, formulas: InputFile, table: InputFile?) -> u8 {
  match refusal {
    :invalid_files(in_formulas, in_table) => {
      print_problems(in_formulas.list, formulas, :error)
      if table is some(file) { print_problems(in_table.list, file, :error) }
      invalid_file
    }
    :wrong_sum(:mismatch(problem)) => {
      print_problems([problem], formulas, :error)
      wrong_command_line
    }
    :wrong_sum(:wrong_names(messages)) => {
      for message in messages {
        io.print_error("waterbalance: --sum: {printf.replace_control_chars(message)}")
      }

      wrong_command_line
    }
  }
}

fn print_warnings(checked: Analysis, formulas: InputFile) {
  // Each warning that's due is printed once, in the file's order, and nothing else is.
  spec definitions = checked.model.definitions
  spec due = usage.due(definitions, checked.sum?.names else [], definitions.size)
  claim io.print_error.calls.size == due.size
  claim before io.print_error(text) {
    due.get(io.print_error.calls.size) is some(next) and text == next.describe(formulas, :warning)
  }

  model = checked.model
  warnings = usage.warnings(model.definitions, model.uses, checked.sum?.names else [])
  print_problems(warnings, formulas, :warning)
}

fn print_report(checked: Analysis, should_explain: Bool) {
  claim if succeeds and checked.series is none {
    io.printed() is some(printed)
      and printed.starts_with(report.summary(checked.model, checked.sum))
  }

  claim if succeeds and checked.series is some(series) {
    io.printed() is some(printed)
      and printed.starts_with(report.summary_by_period(checked.model, series, checked.sum))
  }

  model = checked.model
  io.with_stdout(print => {
    print(
      if checked.series is some(series) {
        report.summary_by_period(model, series, checked.sum)
      } else {
        report.summary(model, checked.sum)
      }
    )
    if should_explain {
      for balance in model.balances {
        print(report.explanation(model, balance, checked.overall(balance.quantity.unit)))
      }
    }
  })
}

fn main() -> u8 {
  // No balance is printed unless the whole file has passed its checks, and so has any table.
  claim before io.with_stdout(_) { checker.check returned _ }
  claim every periods.check failed _ { print_report never called }
  claim before print_report(checked, _) {
    if checked.series is none {
      checker.check(has_table: false) returned _
    } else {
      periods.check returned _
    }
  }

  claim never uses Stdout except [print_report, cli.read, cli.report]

  // A file that's accepted is reported on, unless its sum or its table is refused.
  claim after checker.check(_, _, _) returned _ {
    print_report called or group.add_sum failed _ or periods.check failed _
  }

  // A report comes after its file's warnings, and they only come with a report.
  claim before print_report(checked, _) {
    print_warnings.calls.size == 1
      and last print_warnings(warned, _) returned _
      and warned.model.definitions == checked.model.definitions
  }

  claim after print_warnings(_, _) returned _ { print_report called }

  // Whatever the warnings are, a report that's written in full exits with 0.
  claim every print_report returned _ { result == 0 }

  // A file that's refused ends with its own exit code, and none of its problems is kept back.
  claim every checker.check failed problems {
    result == invalid_file and io.print_error.calls.size == problems.list.size
  }

  // A sum that's refused is a wrong command line, and the table's cells aren't looked at.
  claim every group.add_sum failed _ {
    result == wrong_command_line and print_report never called and periods.check never called
  }

  claim every periods.check failed refusal {
    result == invalid_file
      and io.print_error.calls.size == refusal.in_formulas.list.size + refusal.in_table.list.size
  }

  options = cli.read<Options>("waterbalance", reject_repeats: true) catch e { return cli.report(e) }
  (formulas, table) = (read_formulas(options.file), read_table(options.readings)) catch e {
    return io.report(unreadable_file, "waterbalance: {e}")
  }

  checked = analysis.check(formulas, table, options.threshold?.ratio, options.sum) catch refusal {
    return refuse(refusal, formulas, table)
  }

  // The warnings come first, since a reader that leaves partway through the report ends the
  // program.
  print_warnings(checked, formulas)
  print_report(checked, options.explain) catch e {
    return io.report(output_lost, "waterbalance: the report is incomplete: {e}")
  }

  0
}
