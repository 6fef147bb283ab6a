import ./ratio { decimal }

test "a half is rounded away from zero, and zero has no sign" {
  expect fixed(decimal("2.345"), 2) == "2.35" and fixed(decimal("2.3449"), 2) == "2.34"
  expect fixed(decimal("0.005").negated(), 2) == "-0.01"
  expect fixed(decimal("0.004").negated(), 2) == "0.00"
}

test "roots are rounded correctly" {
  expect fixed_root(Ratio(2), 20) == "1.41421356237309504880"
  expect fixed_root(decimal("1.010025"), 2) == "1.01"
  expect fixed_root(decimal("1.010024"), 2) == "1.00"
}

test "the root of a square is written as the number is" (ten_thousandths: u32) {
  number = Ratio(ten_thousandths).times(decimal("0.0001"))
  expect fixed_root(number.squared(), 3) == fixed(number, 3)
}

test "a small root gets more places" {
  expect places_for_root(decimal(each("0", "0.1", "5000")).squared()) == 2
  expect places_for_root(decimal(each("0.099", "0.01")).squared()) == 3
  expect places_for_root(decimal("0.0000005").squared()) == 8
}

test "exact numbers aren't rounded" {
  text = each("0", "1", "1000", "1.96", "0.0009765625")
  expect exact(decimal(text)) == text
  expect Ratio(-2).divided_by(Ratio(6)).map(third => exact(third)) == "-1/3"
}
