// Runs the real main on a simulated machine. This file has the helpers for that, and the tests of
// the command line. Each other subject has its own file in scenes/.
import server/scenarios { CommandResult, run_command, start_command, write_file }
import ./scenes/files { linked_districts, logged_inlet }

pub const town: [u8] = embed "../examples/town.water"

pub fn with_tool(scene: fn()) {
  scenarios.run(main, autostart: false, files: [("town.water", town.utf8_lossy())], scene)
}

pub fn run_with_table(formulas: Str, table: Str, arguments: Str = "-r days.csv") -> CommandResult {
  write_file("days.csv", table)
  run_command(arguments, input: formulas)
}

// Returns the words of the first balance's row.
pub fn first_row(arguments: Str, input: Str) -> Text {
  outcome = run_command(arguments, input: input)
  expect (outcome.exit_code, outcome.stderr) == (0, "")
  outcome.stdout.lines()[1].words().list().join(" ")
}

// The first line of each error or warning.
pub fn headings(stderr: Str) -> List<Text> { stderr.lines().chunks(3).map(lines => Text(lines[0])) }

// The same, without their places.
pub fn messages(stderr: Str) -> List<Text> {
  headings(stderr).map(heading => heading.words().list()[1..].join(" "))
}

// ## The command line, and files that can't be read or written

test "a wrong command line exits with 2" with scenarios {
  with_tool(() => {
    expect run_command("x")
      == CommandResult { exit_code: 2, stderr: "waterbalance: \"x\": no such file or folder\n" }
    refused = run_command("town.water --threshold={each("-1", "two", "")}")
    expect (refused.exit_code, refused.stdout) == (2, "")
    expect run_command("--help").stdout.contains("usage")
  })
}

test "a table that can't be read exits with 2" with scenarios {
  with_tool(() => {
    expect run_command("town.water -r x")
      == CommandResult { exit_code: 2, stderr: "waterbalance: \"x\": no such file or folder\n" }
  })
}

test "a reader that goes away ends the tool with 141" with scenarios {
  with_tool(() => {
    process = start_command("town.water")
    process.close_output()
    expect process.wait_for_exit(1m) == 141
  })
}

// ## An option that's given twice

fn given_twice(option: Str) -> CommandResult {
  CommandResult { exit_code: 2, stderr: "waterbalance: {option} was given twice (see --help)\n" }
}

test "a second sum or table doesn't replace the first" with scenarios {
  with_tool(() => {
    expect run_command("-s north --sum south", input: linked_districts) == given_twice("--sum")

    write_file("jan.csv", "date,inlet\n2027-01-31,500\n")
    write_file("feb.csv", "date,inlet\n2027-02-28,95\n")
    expect run_command("-r jan.csv -r feb.csv", input: logged_inlet) == given_twice("--readings")
  })
}

// The options come from the help, so one that's added later is tried too.
test "no option takes two values, even the same, and no file is read first" with scenarios {
  with_tool(() => {
    var tried = List<Text>()
    for line in run_command("--help").stdout.lines() {
      [letter, long, value, ..] = line.words().list() else continue
      if not long.starts_with("--") or value != value.upper_ascii() { continue }
      short = letter.trim_suffix(",")
      spellings: List<Text> = ["{short} 2", "{short}2", "{long} 2", "{long}=2"]
      for first in spellings {
        for second in spellings {
          expect run_command("{first} no_such_file {second}") == given_twice(long)
        }
      }

      tried.push(long)
    }

    expect tried == ["--readings", "--threshold", "--sum"]
  })
}

test "--explain has no value to lose, so it may be repeated" with scenarios {
  with_tool(() => {
    expect run_command("town.water -e --explain") == run_command("town.water -e")
  })
}
