// A mistake in what a formula file says gets an error at its place, and hides every balance.
import random
import server/scenarios { CommandResult, run_command }
import ../faults { Fault, FaultyFile }
import ../main { headings, with_tool }
import ./files { district_with_inlet, meters_with_hidden_loss }

test "one problem hides every balance, even a sound one" with scenarios {
  (lines, message) = each(
    (
      "meter gap = ? m3 ± 2%",
      """
        <stdin>:5:13: error: missing reading for the meter `gap`
          5 | meter gap = ? m3 ± 2%
            |             ^
        """,
    ),
    (
      "formula one = two\nformula two = north - one",
      """
        <stdin>:5:15: error: circular definition: one -> two -> one
          5 | formula one = two
            |               ^^^
        """,
    ),
    (
      "balance mixed = north - tap\nmeter tap = 1 L/s ± 1%",
      """
        <stdin>:5:23: error: mismatched units: the left side is in m3 and the right side is in L/s; a volume and a flow can't be combined
          5 | balance mixed = north - tap
            |                       ^
        """,
    ),
  )
  with_tool(() => {
    expect run_command("", input: "{district_with_inlet("9")}\n{lines}\n")
      == CommandResult { exit_code: 1, stderr: "{message}\n" }
  })
}

test "a mistake is refused even if it's multiplied by 0, or cancels" with scenarios {
  (lines, start) = each(
    (
      "balance north = works - link - homes\nformula one = two\nformula two = north - 0 * one\n",
      "<stdin>:6:15: error: circular definition: one -> two -> one",
    ),
    (
      "meter tap = 5 kL +- 1%\nbalance north = works - link - homes + (tap - tap)\n",
      "<stdin>:6:38: error: mismatched units",
    ),
  )
  with_tool(() => {
    outcome = run_command("", input: meters_with_hidden_loss + lines)
    expect (outcome.exit_code, outcome.stdout) == (1, "")
    expect headings(outcome.stderr) is [heading] and heading.starts_with(start)
  })
}

test "with no threshold, the first balance is blamed" with scenarios {
  input =
    meters_with_hidden_loss.replace("threshold 2\n", "") + "balance north = works - link - homes\n"
  with_tool(() => {
    outcome = run_command("", input: input)
    expect (outcome.exit_code, outcome.stdout) == (1, "")
    expect headings(outcome.stderr) is [heading]
      and heading.starts_with("<stdin>:4:9: error: no threshold")
  })
}

test "a fault anywhere in a drawn file gets one error, at its place, and no balance" (seed: u64)
    with scenarios {
  with_tool(() => {
    var rng = random.new(seed)
    for fault in Fault.all {
      file = FaultyFile.draw(edit rng, fault)
      outcome = run_command(if rng.chance(0.5) { "" } else { "-e -t 2" }, input: file.source)
      expect (outcome.exit_code, outcome.stdout) == (1, "")
      expect outcome.stderr.lines() is [heading, _, _]
        and heading.starts_with(file.error_start)
        and heading.contains(fault.message)
    }
  })
}
