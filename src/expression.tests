fn postfix(text: Str) -> Text {
  tokens = lexer.tokenize("formula {text}")
  var input = Cursor(tokens)
  parse(edit input)
    .map(step => match step.action {
      :number(_) | :name(_) | :apply(_) => "formula {text}"[step.span.start..step.span.end]
      :negate => "negate"
      :convert(unit) => "to:{unit}"
    })
    .join(" ")
}

// Returns the column within `text`, and the message.
fn refusal(text: Str) -> (Int, Text) {
  _ = postfix(text) catch problem {
    return (problem.span.column - "formula ".size, problem.message)
  }

  panic("`{text}` was accepted")
}

test "products bind tighter than sums, and both go from left to right" {
  expect postfix("a - b - c") == "a b - c -"
  expect postfix("a - (b - c)") == "a b c - -"
  expect postfix("a + 2 * b / 3") == "a 2 b * 3 / +"
  expect postfix("+a + -b * 2") == "a b negate 2 * +"
  expect postfix("+a - (-b) * 2") == "a b negate 2 * -"
}

test "a conversion applies to the product before it" {
  expect postfix("a + b / 2 as L") == "a b 2 / to:L +"
  expect postfix("(a + b) as L/s") == "a b + to:L/s"
  expect postfix("a as m3 / 2") == "a to:m3 2 /"
}

expect postfix("(".repeat(10_000) + "a" + ")".repeat(10_000)) == "a"

test "mistakes are pointed out" {
  expect refusal("a +")
    == (4, "expected a name, a number or `(`, but found the end of the statement")
  expect refusal("a b")
    == (3, "expected an operator, or a new statement on a line of its own, but found `b`")
  expect refusal("a + (b - (c)") == (5, "this `(` is never closed")
  expect refusal("a + b)") == (6, "this `)` has no `(` to close")
  expect refusal("1.2.3 * a") == (1, "`1.2.3` isn't a number; write one like 12 or 0.5")
  expect refusal("a - meter")
    == (5, "expected a name, a number or `(`, but found the keyword `meter`")
  expect refusal("a as m3/week") is (6, message) and message.starts_with("`m3/week` isn't a unit")
}

// Every way to put up to four signs and opening parentheses in a row.
fn runs_of_signs() -> List<Text> {
  var runs: List<Text> = [""]
  for _ in 0..4 {
    runs = [Text("")] + runs.flat_map(run => [run + "+", run + "-", run + "("])
  }

  runs
}

test "a run of signs is refused at the first that follows a minus, however it's laid out" {
  start = each("", "a+", "a-", "a*", "a/", "(a)-")
  gap = each("", " ", "\t", "\n", " # - c\n", "\n# c +\n\n  ")
  for run in runs_of_signs() {
    var text = "", previous = ' ', blamed: Int? = none
    for symbol in "{start}{run}".chars {
      text.add(if gap.is_empty() and (previous, symbol) == ('+', '-') { " " } else { gap })
      if blamed is none and previous == '-' and symbol is '-' | '+' { blamed = text.size }
      text.push_char(symbol)
      previous = symbol
    }

    steps = postfix("{text}b{")".repeat(run.count("("))}") catch problem {
      expect problem.span.start - "formula ".size == blamed
      continue
    }

    expect blamed is none
    expect steps.count("negate") == run.count("-")
  }
}
