// `--sum`, which adds a row for a group of balances. Its warnings are in warnings.tests.
import server/scenarios { CommandResult, run_command }
import ../main { headings, run_with_table, with_tool }
import ./files {
  logged_inlet, meters_with_hidden_loss, separate_districts, separate_districts_for_table,
}

// ## The sum's rows

test "--sum finds a loss that neither district shows, and the last line doesn't count it"
    with scenarios {
  stdout = """
    balance   value  uncertainty  threshold  unit  verdict
    north     50.00      ± 30.00      60.00  m3    not significant
    east      70.00      ± 40.00      80.00  m3    not significant
    west     100.00       ± 5.00      10.00  m3    LOSS
    (sum)    120.00      ± 50.00     100.00  m3    LOSS

    Flagged for a loss above 2 × its uncertainty: 1 of 3 balances.

    """
  with_tool(() => {
    expect run_command("--sum {each("north,east", "east,north")}", input: separate_districts)
      == CommandResult { stdout }
  })
}

test "a meter between two districts cancels out of their sum" with scenarios {
  (names, row) = each(
    ("north,south", "(sum) 135.00 ± 27.32 54.64 m3 LOSS"),
    ("south", "(sum) 60.00 ± 40.57 81.15 m3 not significant"),

    // The town already includes both, so every meter counts twice.
    ("north,south,town", "(sum) 270.00 ± 54.64 109.28 m3 LOSS"),
  )
  with_tool(() => {
    expect run_command("town.water -s {names}").stdout.lines()[4].words().list().join(" ") == row
  })
}

test "a sum is judged by the chosen multiple, and a tie isn't flagged" with scenarios {
  stdout = """
    balance   value  uncertainty  threshold  unit  verdict
    north     50.00      ± 30.00      72.00  m3    not significant
    east      70.00      ± 40.00      96.00  m3    not significant
    west     100.00       ± 5.00      12.00  m3    LOSS
    (sum)    120.00      ± 50.00     120.00  m3    not significant

    Flagged for a loss above 2.4 × its uncertainty: 1 of 3 balances.

    """
  with_tool(() => {
    expect run_command("-t 2.4 -s ' east , north'", input: separate_districts)
      == CommandResult { stdout }
  })
}

test "a sum has its own rounding, and --explain leaves it out" with scenarios {
  input = """
    threshold 2
    meter hill_night = 1.5 L/s +- 2%
    meter hill_use = 1 L/s +- 0.04 L/s
    meter vale_night = 2.4 L/s +- 5%
    meter vale_use = 3.4 L/s +- 0%
    balance hill = hill_night - hill_use
    balance vale = vale_night - vale_use

    """
  stdout = """
    balance  value  uncertainty  threshold  unit  verdict
    hill     0.500      ± 0.050      0.100  L/s   LOSS
    vale     -1.00       ± 0.12       0.24  L/s   gain: check the meters
    (sum)    -0.50       ± 0.13       0.26  L/s   gain: check the meters

    Flagged for a loss above 2 × its uncertainty: 1 of 2 balances.

    hill, in L/s:
      meter       coefficient  reading  uncertainty  unit  contribution
      hill_use             -1        1       ± 0.04  L/s        ± 0.040
      hill_night            1      1.5       ± 0.03  L/s        ± 0.030

    vale, in L/s:
      meter       coefficient  reading  uncertainty  unit  contribution
      vale_night            1      2.4       ± 0.12  L/s         ± 0.12
      vale_use             -1      3.4          ± 0  L/s         ± 0.00

    """
  with_tool(() => {
    expect run_command("--explain --sum hill,vale", input: input) == CommandResult { stdout }
  })
}

test "with a table, a sum has a row for each period, and a total" with scenarios {
  table = "date,north_in,east_in\n2027-01-01,50000,\n2027-01-02,51000,570\n2027-01-09,52000,520\n"
  stdout = """
    balance  period       value  uncertainty  threshold  unit  verdict
    north    2027-01-02   50.00      ± 30.00      60.00  m3    not significant
    north    2027-01-09   50.00      ± 30.00      60.00  m3    not significant
    north    total       100.00      ± 60.00     120.00  m3    not significant
    east     2027-01-02   70.00      ± 40.00      80.00  m3    not significant
    east     2027-01-09   20.00      ± 40.00      80.00  m3    not significant
    east     total        90.00      ± 80.00     160.00  m3    not significant
    (sum)    2027-01-02  120.00      ± 50.00     100.00  m3    LOSS
    (sum)    2027-01-09   70.00      ± 50.00     100.00  m3    not significant
    (sum)    total       190.00     ± 100.00     200.00  m3    not significant

    Flagged for a loss above 2 × its uncertainty: 0 of 4 by period, 0 of 2 overall.

    """
  with_tool(() => {
    expect run_with_table(separate_districts_for_table, table, "-r days.csv --sum north,east")
      == CommandResult { stdout }
  })
}

// ## A sum that's refused

test "a wrong name in --sum is given, and exits with 2" with scenarios {
  (names, messages) = each(
    ("north,west_use", "there's no balance named `west_use`"),
    ("east,north,east", "`east` is given twice"),
    ("north,", "a name is empty"),
    ("", "a name is empty"),
    ("x,y", "there's no balance named `x`\nwaterbalance: --sum: there's no balance named `y`"),
    ("a\u{1b}[2J", "there's no balance named `a\u{fffd}[2J`"),
  )
  with_tool(() => {
    expect run_command("--sum '{names}'", input: separate_districts)
      == CommandResult { exit_code: 2, stderr: "waterbalance: --sum: {messages}\n" }
  })
}

test "a sum of different units is refused at the balance, and hides every balance" with scenarios {
  input = separate_districts + "balance hill = west as L\n"
  stderr = """
    <stdin>:12:9: error: mismatched units: `--sum` can't add `hill`, in L, to `north`, in m3; convert its formula with `(…) as m3`
      12 | balance hill = west as L
         |         ^^^^

    """
  with_tool(() => {
    expect run_command("-s {each("north,hill", "hill,north")}", input: input)
      == CommandResult { exit_code: 2, stderr }
  })
}

test "a sum can't mix m3 and kL, though they're the same size" with scenarios {
  input =
    meters_with_hidden_loss + "balance north = works - link\nbalance south = (link - homes) as kL\n"
  with_tool(() => {
    outcome = run_command("--sum south,north", input: input)
    expect (outcome.exit_code, outcome.stdout) == (2, "")
    expect headings(outcome.stderr) is [heading]
      and heading.starts_with("<stdin>:6:9: error: mismatched units")
  })
}

test "the names are checked once the file is sound, and before the table's cells" with scenarios {
  with_tool(() => {
    gap = separate_districts.replace("west_in = 400", "west_in = ?")
    unsound = run_command("--sum {each("nowhere", "north,", "north,north")}", input: gap)
    expect (unsound.exit_code, unsound.stdout) == (1, "")
    expect unsound.stderr.lines() is [heading, _, _] and heading.starts_with("<stdin>:6:17:")

    table = "date,inlet\n2027-01-01,?\n"
    stderr = "waterbalance: --sum: there's no balance named `nowhere`\n"
    expect run_with_table(logged_inlet, table, "-r days.csv -s nowhere")
      == CommandResult { exit_code: 2, stderr }

    refused = run_with_table(logged_inlet, table, "-r days.csv -s north")
    expect (refused.exit_code, refused.stdout) == (1, "")
    expect refused.stderr.starts_with("days.csv:2:12:")
  })
}
