import ./parser
import ./samples

const declared_meters: List<(Text, Text)> = [
  ("a", "m3"),
  ("b", "m3"),
  ("litres", "L"),
  ("flow", "m3/h"),
]

fn built(text: Str) -> (Network, Quantity?) {
  var network = Network(), known = Map<Text, Quantity>()
  for (name, symbol) in declared_meters {
    unit = Unit.parse(symbol) else panic("not a unit: {symbol}")
    meter = samples.meter(name, unit)
    known[name] = Quantity { node: network.add(:meter(meter)), unit }
  }

  definition = parser.parse("formula f = {text}").definitions[0]
  :formula(formula) = definition.body else panic("not a formula")
  quantity = build(edit network, known, formula.steps, definition.span)
  (network, quantity)
}

// Returns the unit, and the coefficient of the meter `a`.
fn share_of_a(text: Str) -> (Text, Ratio?) {
  (network, some(quantity)) = built(text) else panic("a name is unknown")
  ("{quantity.unit}", network.reduce(quantity.node).get(0)?.coefficient)
}

// Returns the text that the problem points to, and its message.
fn refusal(text: Str) -> (Text, Text) {
  _ = built(text) catch Problem(problem) {
    return ("formula f = {text}"[problem.span.start..problem.span.end], problem.message)
  }

  panic("`{text}` was accepted")
}

test "scaling is exact" {
  expect share_of_a("0.1 * a + a * 0.2 - 0.3 * a") == ("m3", Ratio(0))
  expect share_of_a("a / 3 + a / 3 + a / 3") == ("m3", Ratio(1))
  expect share_of_a("(1 - 0.25) * -(b - 2 * a)") == ("m3", Ratio.parse("1.5"))
}

test "a conversion scales the coefficients" {
  expect share_of_a("litres - a as L") == ("L", Ratio(-1000))
  expect share_of_a("a as gal as ft3 as m3 - a") == ("m3", Ratio(0))
}

expect built("a - unknown").1 is none

test "units have to match, even where the meter would cancel" {
  left = "mismatched units: the left side is in m3 and the right side is in"
  expect refusal("a + b - litres") == ("-", "{left} L; convert the right side with `as m3`")
  expect refusal("a + (flow - flow)") == ("+", "{left} m3/h; a volume and a flow can't be combined")
  expect refusal("flow as m3")
    == ("as", "mismatched units: can't convert m3/h to m3, as only one is a flow")
  expect refusal(each("a + 5", "0 + a"))
    == ("+", "mismatched units: one side is a plain number; declare a fixed amount as a meter")
}

test "a formula has to be linear in its meters" {
  expect refusal("a * b") == ("*", "a meter or a formula can only be multiplied by a plain number")
  expect refusal(each("a / b", "1 / a")) == ("/", "can only divide by a plain number")
  expect refusal("a / (2 - 2)") == ("/", "division by zero")
  expect refusal("2 as L * a") == ("as", "a plain number has no unit to convert")
  expect refusal("1 + 2")
    == ("f", "a formula has to use at least one meter, but this is only a number")
}
