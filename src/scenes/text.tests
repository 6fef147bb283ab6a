// How a formula file's text is read: its lines, comments, signs and encoding.
import random
import server/scenarios { CommandResult, run_command, write_file }
import ../drawn { File, pick }
import ../faults { Fault, FaultyFile }
import ../layout { GappedFile }
import ../main { first_row, headings, messages, with_tool }
import ./files {
  clear_loss_report, district_with_inlet, linked_districts, meters_with_clear_loss,
  meters_with_hidden_loss,
}

// ## Where a statement ends

test "a term after a blank or comment-only line doesn't join the formula above" with scenarios {
  gap = each("# balance south = link", "# balance south = (link", "#", "  ", "")
  stderr = """
    <stdin>:7:3: error: a statement begins with `meter`, `formula`, `balance` or `threshold`; a formula can run past a blank or comment-only line only inside parentheses
      7 |   - homes
        |   ^

    """
  with_tool(() => {
    expect run_command(
      "",
      input: "{meters_with_clear_loss}balance north = works - link\n{gap}\n  - homes\n",
    ) == CommandResult { exit_code: 1, stderr }
  })
}

test "a formula runs over consecutive lines, and past a gap inside parentheses" with scenarios {
  switched_off = "balance north = (works\n  # - homes\n\n  - link)\n"
  consecutive =
    "\n# The north\nbalance north = works # in\n  - link # out\n  - homes\n\n# The end\n"
  north_is_sound = """
    balance  value  uncertainty  threshold  unit  verdict
    north    10.00      ± 25.00      50.00  m3    not significant

    Flagged for a loss above 2 × its uncertainty: 0 of 1 balance.

    """
  with_tool(() => {
    expect run_command("", input: meters_with_clear_loss + switched_off) == clear_loss_report
    expect run_command("", input: meters_with_clear_loss + consecutive)
      == CommandResult { stdout: north_is_sound }
  })
}

test "a gap anywhere in a drawn file changes nothing, or else what follows it is refused" (
  seed: u64,
) with scenarios {
  with_tool(() => {
    var rng = random.new(seed)
    statements = File.draw(edit rng).statements(edit rng)
    plain = run_command("-e", input: statements.join("\n"))
    for is_careless in [false, true] {
      file = GappedFile.draw(edit rng, statements, is_careless)
      outcome = run_command("-e", input: file.source)
      if file.strays.is_empty() {
        expect (outcome.exit_code, outcome.stdout) == (0, plain.stdout)
        expect messages(outcome.stderr) == messages(plain.stderr)
        continue
      }

      expect (outcome.exit_code, outcome.stdout) == (1, "")
      errors = outcome.stderr.lines().filter(line => line.ends_with("only inside parentheses"))
      expect errors.size == file.strays.size
      for at, start in file.strays { expect errors[at].starts_with(start) }
    }
  })
}

// ## Comments

test "a `#` in a name doesn't drop the rest of the line" with scenarios {
  stderr = """
    <stdin>:5:28: error: `#` can't be part of a name; to begin a comment, put an ordinary space before it
      5 | balance town = works - link#2 - homes
        |                            ^

    """
  with_tool(() => {
    expect run_command(
      "",
      input: "{meters_with_hidden_loss}balance town = works - link#2 - homes\n",
    ) == CommandResult { exit_code: 1, stderr }
  })
}

test "a `#` anywhere in a drawn file is a comment that stands apart, or an error at its place" (
  seed: u64,
) with scenarios {
  with_tool(() => {
    var rng = random.new(seed)
    statements = File.draw(edit rng).statements(edit rng)
    source = GappedFile.draw(edit rng, statements, is_careless: false).source
    for _ in 0..8 {
      (head, tail) = layout.cut_anywhere(edit rng, source)
      outcome = run_command("-e", input: "{head}#{tail}")
      errors =
        outcome.stderr.lines().filter(line => line.ends_with("put an ordinary space before it"))
      line = head[(head.find_last('\n') else -1) + 1..]
      if line.is_empty() or line.has('#') or line.ends_with(" ") or line.ends_with("\t") {
        deleted = run_command("-e", input: "{head}{tail[tail.find_or_end('\n')..]}")
        expect (outcome.exit_code, outcome.stdout) == (deleted.exit_code, deleted.stdout)
        expect errors.is_empty()
      } else {
        expect (outcome.exit_code, outcome.stdout) == (1, "")
        expect errors is [error] and error.starts_with(layout.error_after(head))
      }
    }
  })
}

test "a comment may follow the byte-order mark that begins its line" with scenarios {
  with_tool(() => {
    expect run_command("", input: "\u{feff}# Monday\n{linked_districts}\u{feff}# The end")
      == CommandResult { stdout: run_command("", input: linked_districts).stdout }
  })
}

// ## Signs

test "switching off a term between two minus signs doesn't add the next one" with scenarios {
  stderr = """
    <stdin>:7:3: error: `-` can't follow `-`; delete one of the signs, or use parentheses, as in `a - (-b)`
      7 |   - homes)
        |   ^

    """
  with_tool(() => {
    expect run_command(
      "",
      input: "{meters_with_hidden_loss}balance south = (link -\n  # works\n  - homes)\n",
    ) == CommandResult { exit_code: 1, stderr }
  })
}

test "a line may end in a sign above a comment-only line, and the next term takes that sign"
    with scenarios {
  stdout = """
    balance  value  uncertainty  threshold  unit  verdict
    south    70.00      ± 50.00     100.00  m3    not significant

    Flagged for a loss above 2 × its uncertainty: 0 of 1 balance.

    """
  with_tool(() => {
    outcome = run_command(
      "",
      input: "{meters_with_hidden_loss}balance south = (link -\n  # works +\n  homes)\n",
    )
    expect (outcome.exit_code, outcome.stdout) == (0, stdout)
    expect headings(outcome.stderr) == ["<stdin>:2:7: warning: no balance uses the meter `works`"]
  })
}

test "other signs in a row are accepted, and so is anything in a comment" with scenarios {
  balances = "# - - link#2\nbalance north = works + -link\t# not link#2\n"
    + "balance south = (link - (-homes) * -1\n#- - works\n  )\n"
  stdout = """
    balance  value  uncertainty  threshold  unit  verdict
    north    50.00      ± 50.00     100.00  m3    not significant
    south    70.00      ± 50.00     100.00  m3    not significant

    Flagged for a loss above 2 × its uncertainty: 0 of 2 balances.

    """
  with_tool(() => {
    expect run_command("", input: meters_with_hidden_loss + balances) == CommandResult { stdout }
  })
}

// ## Line ends

test "a bare CR ends a line" with scenarios {
  sound = meters_with_clear_loss.replace("\n", "\r") + "balance north = works # in\r\n  - link\r"
  stray =
    meters_with_clear_loss + "balance north = works - link\n# balance south = link\n  - homes\n"
  with_tool(() => {
    expect run_command("", input: sound) == clear_loss_report

    refused = run_command("", input: stray.replace("\n", "\r"))
    expect (refused.exit_code, refused.stdout) == (1, "")
    expect refused.stderr.lines() is [heading, "  7 |   - homes", "    |   ^"]
      and heading.starts_with("<stdin>:7:3:")
  })
}

test "a drawn file gets the same report or errors, however its lines are saved" (seed: u64)
    with scenarios {
  with_tool(() => {
    var rng = random.new(seed)
    statements = File.draw(edit rng).statements(edit rng)
    sound = GappedFile.draw(edit rng, statements, is_careless: false).source
    gapped = GappedFile.draw(edit rng, statements, is_careless: true).source
    fault = pick(edit rng, Fault.all)
    faulty = FaultyFile.draw(edit rng, fault).source.replace("\r\n", "\n")
    (head, tail) = layout.cut_anywhere(edit rng, sound)

    styles: List<List<Text>> = [["\n"], ["\r\n"], ["\r"], ["\n", "\r\n", "\r"]]
    for source in [sound, gapped, faulty, head, "{head}\u{2028}{tail}"] {
      expected = run_command("-e", input: source)
      for ends in styles {
        saved = layout.saved_with(edit rng, source, ends)
        expect run_command("-e", input: saved) == expected
      }
    }
  })
}

test "a comment doesn't swallow a term that an editor shows on the next line" with scenarios {
  stderr = """
    <stdin>:5:27: error: U+2028 isn't allowed, since only some editors show it as a line break; delete it, or use an ordinary line break
      5 | balance north = works # in\u{fffd}- link
        |                           ^

    """
  with_tool(() => {
    expect run_command(
      "",
      input: "{meters_with_clear_loss}balance north = works # in\u{2028}- link\n",
    ) == CommandResult { exit_code: 1, stderr }
  })
}

test "an unclear line break anywhere in a drawn file is named, at its place" (seed: u64)
    with scenarios {
  with_tool(() => {
    var rng = random.new(seed)
    statements = File.draw(edit rng).statements(edit rng)
    file = GappedFile.draw(edit rng, statements, is_careless: false)
    for (character, name) in layout.unclear_breaks {
      (head, tail) = layout.cut_anywhere(edit rng, file.source)
      outcome = run_command("", input: "{head}{character}{tail}")
      expect (outcome.exit_code, outcome.stdout) == (1, "")

      errors = outcome.stderr.lines().filter(line => line.starts_with("<stdin>:"))
      expect errors.filter(line => line.contains("U+")) is [error]
        and error.starts_with("{layout.error_after(head)}{name} ")

      // Nothing else is blamed, unless it splits a keyword, or makes one out of `meters`.
      if layout.count_keywords("{head} {tail}") == layout.count_keywords(file.source) {
        expect errors.size == 1
      }
    }
  })
}

// ## Encodings

test "files that begin with a byte-order mark can be joined, even an empty one" with scenarios {
  joined =
    "\u{feff}{meters_with_clear_loss}{each("", "\u{feff}")}\u{feff}balance north = works - link\n"
  with_tool(() => { expect run_command("", input: joined) == clear_loss_report })
}

test "a file from Windows is read, and a byte that isn't UTF-8 is pointed out" with scenarios {
  with_tool(() => {
    write_file("bom", "\u{feff}{district_with_inlet("9").replace("\n", "\r\n")}")
    expect first_row("bom", "") == "north 1.70 ± 0.50 1.00 m3 LOSS"

    plus_minus_in_latin_1: [u8; 1] = [0xb1]
    write_file("latin", concat(["meter a = 1 m3 ", plus_minus_in_latin_1, " 2%"]))
    expect run_command("latin").stderr.starts_with("latin:1:16: error: expected an uncertainty")
  })
}

test "a name is the same whether its accent is stored with its letter or after it" with scenarios {
  (joined, apart) = ("br\u{fc}cke", "bru\u{308}cke")
  districts = """
    balance town = north + south
    meter works = 100 m3 ± 3 m3
    meter homes = 80 m3 ± 4 m3
    meter {joined} = 90 m3 ± 9 m3
    formula north = works - {joined}
    formula south = {apart} - homes
    """
  with_tool(() => {
    twice = run_command("-t 2", input: "{districts}\nmeter {apart} = 90 m3 ± 9 m3")
    expect (twice.exit_code, twice.stdout) == (1, "")
    expect twice.stderr.starts_with("<stdin>:7:7: error: `{joined}` is already defined, on line 4")
    expect first_row("-t 2", districts) == "town 20.00 ± 5.00 10.00 m3 LOSS"
  })
}
