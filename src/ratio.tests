pub fn decimal(text: Str) -> Ratio { Ratio.parse(text) else panic("not a number: {text}") }

fn over(top: Int, bottom: Int) -> Ratio {
  Ratio(top).divided_by(Ratio(bottom)) else panic("division by zero")
}

test "decimals are read exactly" {
  expect decimal("0.1").plus(decimal("0.2")) == decimal("0.3")
  expect decimal("012.50") == over(25, 2)
  expect decimal("0.000") == Ratio(0)
}

test "only digits with a point between them are a number" {
  expect Ratio.parse(each("", ".", "1.", ".5", "1.2.3", "-1", "1e3", "1,000")) is none
}

test "a number may have any number of digits" {
  huge = decimal("1" + "0".repeat(6000))
  expect huge.plus(Ratio(1)).exceeds(huge)
}

expect Ratio(1).divided_by(Ratio(0)) is none
expect over(3, -6) == over(-1, 2) and over(3, -6).abs() == over(1, 2)

type NonZero = i8 where it != 0

test "results are in lowest terms" (a: i8, b: NonZero, c: i8, d: NonZero) {
  expect over(a, b).plus(over(c, d)) == over(Int(a) * d + Int(c) * b, Int(b) * d)
  expect over(a, b).times(over(c, d)) == over(Int(a) * c, Int(b) * d)
}
