// Each problem as `line:column: message`, which is how other modules' tests compare them.
pub fn in_brief(found: [Problem]) -> List<Text> {
  found.map(each => "{each.span.line}:{each.span.column}: {each.message}")
}

// Describes a problem with the first `x` in `source`.
fn describe_x(source: Str) -> List<Text> {
  start = source.find('x') else panic("there's no x")
  span = Span { start, end: start + 1, line: 12, column: 5 }
  file = InputFile { name: "day.water", text: source }
  Problem { span, message: "oops" }.describe(file).lines().map(line => Text(line))
}

test "a problem is underlined in its own line" {
  expect describe_x("first\r\na + x - b\r\nlast")
    == ["day.water:12:5: error: oops", "  12 | a + x - b", "     |     ^"]
}

test "the underline allows for tabs and wide characters" {
  expect describe_x("\t北 ± x")[1..] == ["  12 |  北 ± x", "     |       ^"]
}

test "control characters don't reach the terminal" {
  expect describe_x("x \u{1b}[2J")[1] == "  12 | x \u{fffd}[2J"
}

test "a long line is cut" {
  expect describe_x("a".repeat(500) + "x" + "b".repeat(500))[1]
    == "  12 | …" + "a".repeat(100) + "x" + "b".repeat(100) + "…"
}
