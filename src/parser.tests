fn body_of(source: Str) -> Body { parse(source).definitions[0].body }

fn refusals(source: Str) -> List<Text> {
  _ = parse(source) catch found { return problems.in_brief(found.list) }
  []
}

test "an uncertainty is an amount or a percentage" {
  unit = Unit { volume: :litre, per: :second }
  expect body_of("meter a = 250 L/s ± {each("5 L/s", "2%", "2.0 %")}") is :meter(meter)
    and (meter.name, meter.source, meter.unit) == ("a", :typed(Ratio(250)), unit)
    and meter.measure(Ratio(250)).uncertainty == Ratio(5)
}

test "a reading may be negative" {
  expect body_of("meter a = -50 m3 +- 2%") is :meter(meter)
    and (meter.source, meter.tolerance) == (:typed(Ratio(-50)), :percentage(Ratio(2)))
}

test "a reading may be missing in several ways" {
  rest = each("", " =", " = ?", " = ? m3 ± 2%", " = m3 ± 2%", " = ± 2%", " = NaN m3 ± 2%")
  expect body_of("meter a{rest}\nthreshold 2") is :missing_reading(span) and span.line == 1
}

test "a meter may take its readings from a column" {
  kind = each(ColumnKind.all)
  expect body_of("meter a = {kind.name} m3 ± 2%") is :meter(meter)
    and meter.source is :column(its_kind, word)
    and (its_kind, word.column, meter.tolerance) == (kind, 11, :percentage(Ratio(2)))
}

test "only a logged column can be a flow, and either kind needs its unit and uncertainty" {
  source = """
    meter a = logged L/s ± 2%
    meter b = register L/s ± 2%
    meter c = logged
    meter d = register m3
    """
  expect refusals(source) == [
    "2:20: mismatched units: a register counts a volume, but L/s is a flow",
    "3:17: expected a unit, such as m3, but found the end of the statement",
    "4:22: expected an uncertainty, such as `+- 2%`, but found the end of the statement",
  ]
}

test "a statement runs on until the next keyword" {
  script = parse("balance a = b  # in\n  - c\nformula d = a\n  threshold 1.5")
  expect script.definitions.map(definition => definition.name) == ["a", "d"]
  expect script.definitions[0].body is :formula(first)
    and first.is_balance
    and first.steps.size == 3
  expect script.definitions[1].body is :formula(second) and not second.is_balance
  expect script.thresholds[0].multiple == Ratio.parse("1.5")
}

fn stray(place: Str) -> Text { "{place}: {keyword_rule}; {gap_rule}" }

test "what follows a gap is one error, as far as the next gap or statement" {
  expect refusals("balance a = b\n\n - c\n - (d\n\n + e)\nthreshold 2") == [stray("3:2")]
  expect refusals("balance a = b\n\n - c\n#\n\n - d") == [stray("3:2"), stray("6:2")]
}

test "at the top of a file, there's no formula to run past a gap" {
  expect refusals("# Monday\nmetre a") == ["2:1: {keyword_rule}"]
}

test "a statement that a gap leaves unfinished gets its own error too" {
  (above, below, error) = each(
    ("balance a =", "b", "1:12: expected a name"),
    ("balance a = b -", "(c)", "1:16: expected a name"),
    ("threshold", "2", "1:10: expected a multiple"),
    ("meter a", "= 1 L ± 1%", "1:8: missing reading for the meter `a`"),
    ("meter a =", "1 L ± 1%", "1:10: missing reading for the meter `a`"),
    ("meter a = 1 L", "± 1%", "1:14: expected an uncertainty"),
  )
  expect refusals("{above}\n\n{below}") is [first, second]
    and first.starts_with(error)
    and second == stray("3:1")
}

test "a meter that goes on to say `?` isn't cut off from its reading" {
  expect refusals("meter a = ?\n\nm3 ± 1%") == [stray("3:1")]
}

test "only a parenthesis that's open in the same statement carries it past a gap" {
  expect refusals("balance a = (b) # (\n\n- c") == [stray("3:1")]
  expect refusals("balance a = (b\n\nbalance c = d\n\n- e")
    == ["1:13: this `(` is never closed", stray("5:1")]
  expect refusals("balance a = b) + (c\n\n- d)\n\n- e")
    == ["1:14: this `)` has no `(` to close", stray("5:1")]
}

test "every unclear line break is reported, beside the mistakes of other statements" {
  source = "threshold\n# \u{c}é\u{85}\nbalance a = b\n - # in\u{2028} c\nformula d\n\u{b}"
  expect refusals(source).map(error => Text(error.cut(',').0)) == [
    "1:10: expected a multiple of the uncertainty",
    "2:3: U+000C isn't allowed",
    "2:5: U+0085 isn't allowed",
    "4:8: U+2028 isn't allowed",
    "5:10: expected `=`",
    "6:1: U+000B isn't allowed",
  ]
}

test "an unclear line break is reported even if it makes a keyword out of a name" {
  expect refusals("balance a = b -\n meter\u{c}s") is [_, error]
    and error.starts_with("2:7: U+000C")
}

test "an unclear line break doesn't excuse a missing keyword" {
  expect refusals("metre a \u{c}") is [first, second]
    and first == "1:1: {keyword_rule}"
    and second.starts_with("1:9: U+000C")
}

test "each stray `#` gets one error, wherever its statement stops being read" {
  source = "balance a = b#1 - c#2 # d#3\nmeter e = ?# unread\nbalance f g#\n\n\u{a0}# note\nmeter#"
  expect refusals(source).map(error => Text(error.cut_text(" can't").0)) == [
    "1:14: `#`",
    "1:20: `#`",
    "2:12: `#`",
    "3:11: expected `=`, but found `g`",
    "3:12: `#`",
    "5:2: `#`",
    "6:6: `#`",
  ]
}

expect parse("# Nothing here.\n") == Script {}

test "each bad statement is reported" {
  source = """
    metre a = 1 m3 ± 1%
    meter b = 1 m3
    meter c = 1 ± 1%
    meter d = 1 m3 ± 2
    meter e = 1 m3 ± -2%
    meter f = 1 m3 ± 5 L
    meter g = 1,250 m3 ± 1%
    meter balance = 1 m3 ± 1%
    meter h = 1 m3 ± 1% meter i = 1 m3 ± 1%
    balance j b - c
    threshold -2
    """
  expect refusals(source) == [
    "1:1: a statement begins with `meter`, `formula`, `balance` or `threshold`",
    "2:15: expected an uncertainty, such as `+- 2%`, but found the end of the statement",
    "3:13: expected a unit, such as m3, but found `±`",
    "4:19: expected `%` or `m3`, but found the end of the statement",
    "5:18: expected an uncertainty of 0 or more, but found `-`",
    "6:20: mismatched units: the reading is in m3, but its uncertainty is in L",
    "7:12: expected a unit, such as m3, but found `,`",
    "8:7: expected a name, but found the keyword `balance`",
    "9:21: expected a new statement on a line of its own, but found the keyword `meter`",
    "10:11: expected `=`, but found `b`",
    "11:11: expected a multiple of the uncertainty, such as 2, but found `-`",
  ]
}
