import ./parser

// Returns the names in order, and the problems.
fn ordered(lines: [Str]) -> (List<Text>, List<Text>) {
  definitions = parser.parse(lines.join("\n")).definitions
  var problems = List<Problem>()
  order = dependency_order(definitions, edit problems)
  (
    order.map(position => definitions[position].name),
    problems.map(each => "{each.span.line}:{each.span.column}: {each.message}"),
  )
}

test "a name may be used before it's defined, and by two routes" {
  expect ordered(["balance a = b + c", "formula b = c", "meter c = 1 m3 ± 1%"])
    == (["c", "b", "a"], [])
}

test "each unknown name is reported" {
  expect ordered(["balance a = b - A"]).1 == [
    "1:13: there's no meter or formula named `b`",
    "1:17: there's no meter or formula named `A`",
  ]
}

test "a name is defined once" {
  expect ordered(["meter a = 1 m3 ± 1%", "formula a = 2 * a"])
    == (["a"], ["2:9: `a` is already defined, on line 1"])
}

test "each cycle is reported once, and what merely uses it isn't blamed" {
  lines = [
    "balance user = a",
    "formula a = m + b",
    "formula b = c",
    "formula c = 0 * a",
    "formula own = own - own",
    "meter m = 1 m3 ± 1%",
  ]
  expect ordered(lines).1
    == ["2:17: circular definition: a -> b -> c -> a", "5:15: circular definition: own -> own"]
}
