// The warnings that come with a report.
import random
import server/scenarios { CommandResult, run_command, start_command, write_file }
import ../checker
import ../drawn { counted_twice }
import ../group
import ../main { headings, messages, run_with_table, with_tool }
import ../periods
import ../report
import ../series { Series }
import ../tables { Table }
import ./files {
  clear_loss_report, linked_districts, logged_inlet, meters_with_clear_loss,
  meters_with_hidden_loss,
}

// ## A meter that no balance uses

test "a forgotten meter gets a warning, even if a formula that's forgotten too uses it"
    with scenarios {
  input = meters_with_hidden_loss
    + "meter brewery = 215 m3 +- 1%\nformula trade = brewery\n"
    + "balance town = (works - link) + (link - homes)\n"
  stdout = """
    balance   value  uncertainty  threshold  unit  verdict
    town     120.00      ± 42.43      84.85  m3    LOSS

    Flagged for a loss above 2 × its uncertainty: 1 of 1 balance.

    """
  stderr = """
    <stdin>:5:7: warning: no balance uses the meter `brewery`
      5 | meter brewery = 215 m3 +- 1%
        |       ^^^^^^^

    """
  with_tool(() => {
    expect run_command("", input: input) == CommandResult { stdout, stderr }
  })
}

test "a meter is used even if it cancels, or is multiplied by 0" with scenarios {
  input = "{meters_with_hidden_loss}formula f = 0 * homes\nbalance b = works + link - link + f"
  with_tool(() => { expect run_command("", input: input).stderr == "" })
}

const forgotten_register = logged_inlet + "meter bypass = register m3 +- 2%\n"

test "a forgotten register gets a warning, and still opens the table" with scenarios {
  table = "date,inlet,bypass\n2027-01-01,500,7000\n2027-01-02,95,7010\n"
  stdout = """
    balance  period      value  uncertainty  threshold  unit  verdict
    north    2027-01-02   5.00       ± 5.00      10.00  m3    not significant
    north    total        5.00       ± 5.00      10.00  m3    not significant

    Flagged for a loss above 2 × its uncertainty: 0 of 1 by period, 0 of 1 overall.

    """
  stderr = """
    <stdin>:5:7: warning: no balance uses the meter `bypass`
      5 | meter bypass = register m3 +- 2%
        |       ^^^^^^

    """
  with_tool(() => {
    expect run_with_table(forgotten_register, table) == CommandResult { stdout, stderr }
  })
}

// ## A balance that a sum counts twice

test "a district that a sum counts twice gets a warning, and the figures are kept" with scenarios {
  stdout = """
    balance   value  uncertainty  threshold  unit  verdict
    north     50.00      ± 50.00     100.00  m3    not significant
    south     70.00      ± 50.00     100.00  m3    not significant
    town     120.00      ± 42.43      84.85  m3    LOSS
    (sum)    170.00      ± 78.10     156.20  m3    LOSS

    Flagged for a loss above 2 × its uncertainty: 1 of 3 balances.

    """
  stderr = """
    <stdin>:5:9: warning: the sum may count `north` twice, since two or more of the named balances include it
      5 | balance north = works - link
        |         ^^^^^

    """
  with_tool(() => {
    expect run_command("--sum {each("town,north", "north,town")}", input: linked_districts)
      == CommandResult { stdout, stderr }
  })
}

test "a sum's warnings are for the balances that its members share, and for nothing else"
    with scenarios {
  input = linked_districts + """
    balance rest = town - north
    formula half = north / 2
    balance upper = half
    balance lower = half
    balance inflow = works
    balance same_inflow = works
    """
  cases: List<(Text, List<Text>)> = [
    ("north,south", []),
    ("inflow,same_inflow", []),
    ("rest", []),
    ("rest,north", ["north"]),
    ("upper,lower", ["north"]),
    ("upper,lower,north,town", ["north"]),
    ("rest,town", ["north", "south", "town"]),
  ]
  with_tool(() => {
    for (summed, shared) in cases {
      expect messages(run_command("-s {summed}", input: input).stderr)
        == shared.map(name => counted_twice(name))
    }
  })
}

// ## Both kinds

test "a drawn file gets just the warnings that are due, in order, and its usual report" (seed: u64)
    with scenarios {
  with_tool(() => {
    var rng = random.new(seed)
    table = Table.draw(edit rng)
    write_file("days.csv", table.write(edit rng))
    for (has_table, has_sum) in [(false, false), (true, false), (false, true), (true, true)] {
      file = if has_table { table.formulas() } else { table.file }
      statements = file.statements(edit rng)
      var model = checker.check(statements.join("\n"), has_table: has_table)
      var arguments = Text(if has_table { "-r days.csv" } else { "" }), summed = List<Text>()
      var sum: group.Sum? = none
      if has_sum {
        summed = file.draw_group(edit rng).0
        arguments += " -s {summed.join(",")}"
        sum = group.add_sum(edit model, summed)
      }

      outcome = run_command(arguments, input: statements.join("\n"))
      expect headings(outcome.stderr) == file.warnings_due(statements, summed)

      usual = if has_table {
        report.summary_by_period(
          model,
          Series(periods.check(table.write(edit rng), model.network.nodes)),
          sum,
        )
      } else {
        report.summary(model, sum)
      }

      expect (outcome.exit_code, outcome.stdout) == (0, usual)
    }
  })
}

test "there's no warning without a report" with scenarios {
  (formulas, last_cell, sum, exit_code) = each(
    (forgotten_register + "balance b = c", "7010", "", 1),
    (forgotten_register, "?", "", 1),
    (forgotten_register, "7010", "-s nowhere", 2),
    (forgotten_register + "balance b = north", "?", "-s north,b", 1),
  )
  with_tool(() => {
    table = "date,inlet,bypass\n2027-01-01,500,7000\n2027-01-02,95,{last_cell}\n"
    outcome = run_with_table(formulas, table, "-r days.csv {sum}")
    expect (outcome.exit_code, outcome.stdout) == (exit_code, "")
    expect not outcome.stderr.contains("warning")
  })
}

test "a reader that goes away doesn't keep a warning back" with scenarios {
  with_tool(() => {
    write_file("day.water", "{meters_with_clear_loss}balance north = works - link")
    process = start_command("day.water")
    process.close_output()
    expect process.wait_for_exit(1m) == 141
    expect process.stderr() == clear_loss_report.stderr.replace("<stdin>", "day.water")
  })
}
