// The waterbalance command: reads a file of meters and formulas, and prints either the balances or
// the file's problems.
import cli
import io
import ./checker
import ./decimals
import ./line_breaks
import ./ratio { Ratio }
import ./report

// Computes water balances from uncertain meter readings, and flags significant losses.
data Options {
  file: cli.FileOrDash?,  // the meters and formulas (standard input if left out)
  threshold: Multiple?,  // flag losses above K times their uncertainty, whatever the file says
  explain: Bool,  // list each balance's meters with their net coefficients, and those that cancel
}

Options is cli.Cli {
  file as "FILE", threshold as "-t --threshold K", explain as "-e --explain"
}

type Multiple { ratio: Ratio }

Multiple is Shown {
  fn text(self) -> Text { decimals.exact(@ratio) }
}

Multiple is FromText {
  misfit = "must be a number of 0 or more, such as 2 or 1.96"

  fn read(text: Str) -> Multiple? { Multiple { ratio: try Ratio.parse(text) } }
}

const invalid_file: u8 = 1
const unreadable_file: u8 = 2
const output_lost: u8 = 3

// A byte that isn't UTF-8 is harmless in a comment. Anywhere else, the parser points to it.
fn read_source(file: cli.FileOrDash?) -> Text {
  input = io.reader_or_stdin(file?.path())
  line_breaks.normalize(input.read_all().utf8_lossy())
}

fn print_report(model: checker.Model, should_explain: Bool) {
  claim if succeeds {
    io.printed() is some(printed) and printed.starts_with(report.summary(model))
  }

  io.with_stdout(print => {
    print(report.summary(model))
    if should_explain {
      for balance in model.balances { print(report.explanation(model, balance, model.typed)) }
    }
  })
}

fn main() -> u8 {
  // No balance is printed unless the whole file has passed its checks.
  claim before io.with_stdout(_) { checker.check returned _ }
  claim never uses Stdout except [print_report, cli.read, cli.report]

  // A file that's accepted is reported on.
  claim after checker.check(_, _) returned _ { print_report called }

  // A file that's refused ends with its own exit code, and none of its problems is kept back.
  claim every checker.check failed problems {
    result == invalid_file and io.print_error.calls.size == problems.list.size
  }

  options = cli.read<Options>("waterbalance") catch e { return cli.report(e) }
  source = read_source(options.file) catch e {
    return io.report(unreadable_file, "waterbalance: {e}")
  }

  model = checker.check(source, options.threshold?.ratio) catch problems {
    file_name = options.file?.file()?.text() else "<stdin>"
    for problem in problems.list { io.print_error(problem.describe(file_name, source)) }
    return invalid_file
  }

  print_report(model, options.explain) catch e {
    return io.report(output_lost, "waterbalance: the report is incomplete: {e}")
  }

  0
}
