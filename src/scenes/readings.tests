// `--readings`, which takes many periods' readings from a table.
import random
import server/scenarios { CommandResult }
import ../drawn { pick }
import ../layout
import ../main { headings, run_with_table, with_tool }
import ../tables { Table }
import ./files { linked_districts_for_table, logged_inlet, separate_districts_for_table }

// ## The rows for each period, and overall

test "each balance has a row for each period, and a total" with scenarios {
  table = """
    date,works,link,homes
    2027-01-01,50000,7000,
    2027-01-02,51000,7980,970
    2027-01-03,52500,8980,990

    """
  stdout = """
    balance  period       value  uncertainty  threshold  unit  verdict
    north    2027-01-02   20.00      ± 44.72      89.44  m3    not significant
    north    2027-01-03  500.00      ± 50.00     100.00  m3    LOSS
    north    total       520.00      ± 94.34     188.68  m3    LOSS
    south    2027-01-02   10.00      ± 42.72      85.44  m3    not significant
    south    2027-01-03   10.00      ± 42.72      85.44  m3    not significant
    south    total        20.00      ± 85.44     170.88  m3    not significant
    town     2027-01-02   30.00      ± 25.00      50.00  m3    not significant
    town     2027-01-03  510.00      ± 33.54      67.08  m3    LOSS
    town     total       540.00      ± 58.31     116.62  m3    LOSS

    Flagged for a loss above 2 × its uncertainty: 2 of 6 by period, 2 of 3 overall.

    """
  with_tool(() => {
    expect run_with_table(linked_districts_for_table, table, "--readings days.csv")
      == CommandResult { stdout }
  })
}

test "a tie that's repeated every day is still a tie overall" with scenarios {
  table = "day,inlet\n2028-02-27,100\n2028-02-28,100\n2028-02-29,100\n2028-03-01,100\n"
  stdout = """
    balance  period      value  uncertainty  threshold  unit  verdict
    north    2028-02-27  10.00       ± 5.00      10.00  m3    not significant
    north    2028-02-28  10.00       ± 5.00      10.00  m3    not significant
    north    2028-02-29  10.00       ± 5.00      10.00  m3    not significant
    north    2028-03-01  10.00       ± 5.00      10.00  m3    not significant
    north    total       40.00      ± 20.00      40.00  m3    not significant

    Flagged for a loss above 2 × its uncertainty: 0 of 4 by period, 0 of 1 overall.

    """
  with_tool(() => {
    expect run_with_table(logged_inlet, table) == CommandResult { stdout }
  })
}

test "a flow has a mean, and its table may come straight from a spreadsheet" with scenarios {
  formulas = """
    threshold 2
    meter night = logged L/s +- 10%
    meter use = 3.6 m3/h +- 0%
    balance leak = night - use as L/s

    """
  table = "\u{feff}Read on,notes,\"night\"\r\n2027-01-01,\"valve shut, 2am\", 1.2 \r\n\r\n"
    + "2027-01-02,,\"3\"\r\n2027-01-09,NA,-0.6\r\n"
  stdout = """
    balance  period       value  uncertainty  threshold  unit  verdict
    leak     2027-01-01    0.20       ± 0.12       0.24  L/s   not significant
    leak     2027-01-02    2.00       ± 0.30       0.60  L/s   LOSS
    leak     2027-01-09  -1.600      ± 0.060      0.120  L/s   gain: check the meters
    leak     mean          0.20       ± 0.16       0.32  L/s   not significant

    Flagged for a loss above 2 × its uncertainty: 1 of 3 by period, 0 of 1 overall.

    """
  with_tool(() => {
    expect run_with_table(formulas, table) == CommandResult { stdout }
  })
}

test "--explain explains only the overall rows" with scenarios {
  formulas = linked_districts_for_table
    .replace("balance north", "formula north")
    .replace("balance south", "formula south")
  table = """
    date,homes,link,works
    2027-01-01,NA,7000,50000
    2027-01-02,970,7980,51000
    2027-01-03,990,8980,52500

    """
  stdout = """
    balance  period       value  uncertainty  threshold  unit  verdict
    town     2027-01-02   30.00      ± 25.00      50.00  m3    not significant
    town     2027-01-03  510.00      ± 33.54      67.08  m3    LOSS
    town     total       540.00      ± 58.31     116.62  m3    LOSS

    Flagged for a loss above 2 × its uncertainty: 1 of 2 by period, 1 of 1 overall.

    town, in m3:
      meter  coefficient  reading  uncertainty  unit  contribution
      works            1     2500         ± 50  m3         ± 50.00
      homes           -1     1960         ± 30  m3         ± 30.00
      canceled: link

    """
  with_tool(() => {
    expect run_with_table(formulas, table, "-r days.csv --explain") == CommandResult { stdout }
  })
}

// ## Mistakes in a table

test "a gap in the table is pointed out, and hides every balance" with scenarios {
  table = """
    date,works,link,homes
    2027-01-01,50000,7000,960
    2027-01-02,,7980,970
    2027-01-03,52500,8980,990

    """
  stderr = """
    days.csv:3:12: error: missing reading for the meter `works` on 2027-01-02
      3 | 2027-01-02,,7980,970
        |            ^

    """
  with_tool(() => {
    expect run_with_table(linked_districts_for_table, table)
      == CommandResult { exit_code: 1, stderr }
  })
}

test "each gap in a drawn table gets an error, in order, however its lines are saved" (seed: u64)
    with scenarios {
  with_tool(() => {
    var rng = random.new(seed), table = Table.draw(edit rng)
    for edit column in table.columns {
      first_needed = if column.kind == :logged { table.opening } else { 0 }
      for edit cell in column.cells[first_needed..] {
        if rng.chance(0.15) { cell = "§{pick(edit rng, ["", "?", "NA", "-", "1e3"])}" }
      }
    }

    formulas = table.formulas().write(edit rng)
    pieces = table.write(edit rng).split_text("§").list()
    outcome = run_with_table(formulas, pieces.join(""), "-e -r days.csv")
    expect (outcome.exit_code, outcome.stdout.is_empty())
      == if pieces.size > 1 { (1, true) } else { (0, false) }
    errors = outcome.stderr.lines().filter(line => line.contains(": error: "))
    expect errors.size == pieces.size - 1
    for at, error in errors {
      expect error.starts_with(
        layout.error_after(pieces[..at + 1].join("")).replace("<stdin>", "days.csv")
      )
    }

    saved = layout.saved_with(edit rng, pieces.join(""), ["\n", "\r\n", "\r"])
    expect run_with_table(formulas, saved, "-e -r days.csv") == outcome
  })
}

test "a thousands separator in a cell makes its row too long" with scenarios {
  formulas = """
    threshold 2
    meter inlet = logged m3 +- 3 m3
    meter homes = 980 m3 +- 4 m3
    balance north = inlet - homes

    """
  with_tool(() => {
    outcome = run_with_table(formulas, "date,inlet\n2027-01-01,990\n2027-01-02,1,005\n")
    expect (outcome.exit_code, outcome.stdout) == (1, "")
    expect headings(outcome.stderr) is [heading]
      and heading.starts_with("days.csv:3:14: error: this row has 3 cells")
  })
}

test "two ditto marks in a column of notes are refused, and don't swallow a day" with scenarios {
  table = """
    date,north_in,east_in,notes
    2027-01-01,50000,,valve shut
    2027-01-02,51000,570,"
    2027-01-03,52000,520,"
    2027-01-04,53000,510,

    """
  stderr = """
    days.csv:3:22: error: broken quoting: put quotes around the whole cell, and double any inside it; a cell can't run over several lines
      3 | 2027-01-02,51000,570,"
        |                      ^
    days.csv:4:22: error: broken quoting: put quotes around the whole cell, and double any inside it; a cell can't run over several lines
      4 | 2027-01-03,52000,520,"
        |                      ^

    """
  with_tool(() => {
    expect run_with_table(
      separate_districts_for_table,
      table.replace("\n", each("\n", "\r\n", "\r")),
    ) == CommandResult { exit_code: 1, stderr }
  })
}

test "an error names the file that's at fault" with scenarios {
  falling = """
    date,works,link,homes
    2027-01-01,50000,9000,960
    2027-01-02,51000,9980,970
    2027-01-03,52500,0980,990

    """
  (formulas, table, start) = each(
    (linked_districts_for_table, falling, "days.csv:4:18: error: the register `link` falls"),
    (logged_inlet, "date,inlet\n2027-01-01,100\n\n2027-01-01,100\n", "days.csv:4:1: error:"),
    (logged_inlet, "date,inlet,allowance\n2027-01-01,100,80\n", "<stdin>:3:7: error:"),
    (logged_inlet, "date,Inlet\n2027-01-01,100\n", "<stdin>:2:15: error: missing reading"),

    // The table isn't checked until the formula file is sound.
    (logged_inlet + "balance b = c", "date,inlet\n?,?\n", "<stdin>:5:13: error:"),
  )
  with_tool(() => {
    outcome = run_with_table(formulas, table)
    expect (outcome.exit_code, outcome.stdout) == (1, "")
    expect outcome.stderr.lines() is [heading, _, _] and heading.starts_with(start)
  })
}
