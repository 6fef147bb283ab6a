fn factor(from: Str, to: Str) -> Ratio? {
  source = Unit.parse(from) else panic("not a unit: {from}")
  source.factor_to(Unit.parse(to) else panic("not a unit: {to}"))
}

test "a unit reads back from its text" (unit: Unit) { expect Unit.parse("{unit}") == unit }

test "other spellings are refused" {
  expect Unit.parse(each("", "ml", "M3", "m3/", "/h", "m3/week", "m3/h/h", "h")) is none
}

expect Unit.parse("m³/h") == Unit.parse("m3/h")

test "factors match the published ones" {
  expect factor("m3", "L") == Ratio(1000) and factor("kL", "m3") == Ratio(1)
  expect factor("ML", "m3") == Ratio(1000)
  expect factor("gal", "L") == Ratio.parse("3.785411784")
  expect factor("impgal", "L") == Ratio.parse("4.54609")
  expect factor("ft3", "gal") == Ratio(1728).divided_by(Ratio(231))
  expect factor("L/s", "m3/h") == Ratio.parse("3.6")
  expect factor("L/min", "m3/d") == Ratio.parse("1.44")
}

expect factor("m3", "m3/h") is none and factor("L/s", "L") is none

test "converting there and back changes nothing" (from: Unit, to: Unit) {
  there = from.factor_to(to) else return
  expect to.factor_to(from) is some(back) and there.times(back) == Ratio(1)
}
