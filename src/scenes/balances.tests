// The report on a sound file: its verdicts, its figures and `--explain`.
import server/scenarios { CommandResult, run_command }
import ../main { first_row, town, with_tool }
import ./files { district_with_inlet }

// ## Verdicts

test "a loss that neither district shows is found once their shared meter cancels" with scenarios {
  report = """
    balance   value  uncertainty  threshold  unit  verdict
    north     75.00      ± 47.96      95.92  m3    not significant
    south     60.00      ± 40.57      81.15  m3    not significant
    town     135.00      ± 27.32      54.64  m3    LOSS

    Flagged for a loss above 2 × its uncertainty: 1 of 3 balances.

    """
  with_tool(() => {
    expect run_command("town.water") == CommandResult { stdout: report }
    expect run_command(each("", "-"), input: town.utf8_lossy()) == CommandResult { stdout: report }
  })
}

test "a loss is flagged just above the threshold, and not at it" with scenarios {
  with_tool(() => {
    expect first_row("", district_with_inlet("8.3")) == "north 1.00 ± 0.50 1.00 m3 not significant"
    expect first_row("", district_with_inlet("8.3000000000000000000001"))
      == "north 1.00 ± 0.50 1.00 m3 LOSS"
    expect first_row("-t 1.96", district_with_inlet("8.3")) == "north 1.00 ± 0.50 0.98 m3 LOSS"
    expect first_row("", district_with_inlet("5.3"))
      == "north -2.00 ± 0.50 1.00 m3 gain: check the meters"
  })
}

// ## Figures

test "small and exact balances keep their digits" with scenarios {
  with_tool(() => {
    expect first_row("-t 2", "meter a = 30 L ± 2 L\nbalance b = a as ML")
      == "b 0.0000300 ± 0.0000020 0.0000040 ML LOSS"
    expect first_row("-t 2", "meter a = 0.001 L ± 0%\nbalance b = a")
      == "b 0.0010 ± 0.0000 0.0000 L LOSS"
    expect first_row("-t 2", "meter a = 9 L ± 1 L\nbalance b = a - a")
      == "b 0.00 ± 0.00 0.00 L not significant"
  })
}

test "each row has its own rounding, and a half goes away from zero" with scenarios {
  input = """
    threshold 2
    meter drip = 45 L +- 3 L
    meter tank = 2.345 m3 +- 0%
    meter back = -50 m3 +- 2%
    balance small = drip as ML
    balance half = tank
    balance minus_half = -tank
    balance reverse = 0.1 * back + 0.2 * back - 0.3 * back

    """
  stdout = """
    balance         value  uncertainty  threshold  unit  verdict
    small       0.0000450  ± 0.0000030  0.0000060  ML    LOSS
    half             2.35       ± 0.00       0.00  m3    LOSS
    minus_half      -2.35       ± 0.00       0.00  m3    gain: check the meters
    reverse          0.00       ± 0.00       0.00  m3    not significant

    Flagged for a loss above 2 × its uncertainty: 2 of 4 balances.

    """
  with_tool(() => {
    expect run_command("", input: input) == CommandResult { stdout }
  })
}

test "the last line's counts have no thousands separator" with scenarios {
  balances = List.filled_by(1000, at => "balance b{at} = a").join("\n")
  with_tool(() => {
    outcome = run_command("-t 2", input: "meter a = 9 L ± 1 L\n{balances}")
    expect outcome.stdout.ends_with(": 1000 of 1000 balances.\n")
  })
}

// ## --explain

test "--explain lists the net coefficients, and the meters that cancel" with scenarios {
  town_explained = """

    town, in m3:
      meter        coefficient  reading  uncertainty  unit  contribution
      works                  1     1250         ± 25  m3         ± 25.00
      north_homes           -1      560        ± 8.4  m3          ± 8.40
      south_homes           -1      340        ± 6.8  m3          ± 6.80
      brewery           -0.001   215000       ± 2150  L           ± 2.15
      canceled: link

    """
  with_tool(() => {
    explained = run_command("town.water --explain").stdout
    expect explained.starts_with(run_command("town.water").stdout + "\nnorth, in m3:\n")
    expect explained.ends_with(town_explained)

    all_canceled = run_command("-e -t 2", input: "meter a = 9 L ± 1 L\nbalance b = a - a")
    expect all_canceled.stdout.ends_with("\nb, in L:\n  canceled: a\n")
  })
}

test "--explain gives a conversion's coefficient in full, and a third as a fraction"
    with scenarios {
  input = """
    threshold 2
    meter works = 500 m3 +- 2%
    meter link = 300 m3 +- 30 m3
    meter farm = 10000 gal +- 1%
    meter mill = 2000 ft3 +- 50 ft3
    meter homes = 40000 impgal +- 2%
    meter estate = 90 m3 +- 6 m3
    formula north = works - link - farm as m3 - mill as m3
    formula south = link - homes as m3 - estate / 3
    balance town = north + south

    """
  stdout = """
    balance   value  uncertainty  threshold  unit  verdict
    town     193.67      ± 10.93      21.85  m3    LOSS

    Flagged for a loss above 2 × its uncertainty: 1 of 1 balance.

    town, in m3:
      meter       coefficient  reading  uncertainty  unit    contribution
      works                 1      500         ± 10  m3           ± 10.00
      homes       -0.00454609    40000        ± 800  impgal        ± 3.64
      estate             -1/3       90          ± 6  m3            ± 2.00
      mill    -0.028316846592     2000         ± 50  ft3           ± 1.42
      farm    -0.003785411784    10000        ± 100  gal           ± 0.38
      canceled: link

    """
  with_tool(() => {
    expect run_command("--explain", input: input) == CommandResult { stdout }
  })
}
