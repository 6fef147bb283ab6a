// The formula files that several subjects' tests start from.
import server/scenarios { CommandResult }

// The uncertainty of `north` is exactly 0.5.
pub fn district_with_inlet(inlet: Str) -> Text {
  """
    threshold 2
    meter inlet = {inlet} m3 ± 0.3 m3
    meter homes = 7.3 m3 ± 0.4 m3
    balance north = inlet - homes
    """
}

// These meters are good enough to show a loss between `works` and `link`. There's no balance yet.
pub const meters_with_clear_loss = """
  threshold 2
  meter works = 1000 m3 +- 12 m3
  meter link = 900 m3 +- 16 m3
  meter homes = 90 m3 +- 15 m3

  """

// What they give with `balance north = works - link`.
pub const clear_loss_report = CommandResult {
  stdout: """
    balance   value  uncertainty  threshold  unit  verdict
    north    100.00      ± 20.00      40.00  m3    LOSS

    Flagged for a loss above 2 × its uncertainty: 1 of 1 balance.

    """,
  stderr: """
    <stdin>:4:7: warning: no balance uses the meter `homes`
      4 | meter homes = 90 m3 +- 15 m3
        |       ^^^^^

    """,
}

// These only show a loss once `link` has canceled. There's no balance yet.
pub const meters_with_hidden_loss = """
  threshold 2
  meter works = 1000 m3 +- 30 m3
  meter link = 950 m3 +- 40 m3
  meter homes = 880 m3 +- 30 m3

  """

// Two districts that share a meter, and the town that they add up to.
pub const linked_districts = meters_with_hidden_loss + """
  balance north = works - link
  balance south = link - homes
  balance town = north + south

  """

// Three districts that share no meter.
pub const separate_districts = """
  threshold 2
  meter north_in = 900 m3 +- 2%
  meter north_homes = 850 m3 +- 24 m3
  meter east_in = 1600 m3 +- 2%
  meter east_homes = 1530 m3 +- 24 m3
  meter west_in = 400 m3 +- 1%
  meter west_homes = 300 m3 +- 1%
  formula west_use = west_homes
  balance north = north_in - north_homes
  balance east = east_in - east_homes
  balance west = west_in - west_use

  """

// ## Files that need a table of readings

// One district, with a logged meter and a typed one.
pub const logged_inlet = """
  threshold 2
  meter inlet = logged m3 +- 3 m3
  meter allowance = 90 m3 +- 4 m3
  balance north = inlet - allowance

  """

pub const linked_districts_for_table = """
  threshold 2
  meter works = register m3 +- 2%
  meter link = register m3 +- 40 m3
  meter homes = logged m3 +- 15 m3
  balance north = works - link
  balance south = link - homes
  balance town = north + south

  """

pub const separate_districts_for_table = """
  threshold 2
  meter north_in = register m3 +- 3%
  meter north_homes = 950 m3 +- 0%
  meter east_in = logged m3 +- 40 m3
  meter east_homes = 500 m3 +- 0%
  balance north = north_in - north_homes
  balance east = east_in - east_homes

  """
