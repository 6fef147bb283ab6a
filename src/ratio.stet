// Exact fractions of any size. With floats, `0.1 * a + 0.2 * a - 0.3 * a` would leave a trace of
// `a`, and a loss that's exactly at its threshold could fall on either side.
import big { Integer }
import system
import ./fraction { Fraction, whole }

// Every function here returns lowest terms, so `==` compares values.
pub type Ratio { pub readonly top: Integer, pub readonly bottom: Integer }
  claim @bottom.value() > 0

pub spec fn Ratio.exact(self) -> Fraction {
  Fraction { top: @top.value(), bottom: @bottom.value() }
}

pub fn Ratio.new(number: Int) -> Ratio {
  claim result.exact() == whole(number)

  Ratio { top: Integer.from_int(number), bottom: Integer.from_int(1) }
}

// What a decimal such as `0.35` stands for: its digits, over 10 for each that follows the point.
pub spec fn decimal_value(text: [u8]) -> Fraction {
  (before_point, after_point) = text.cut('.')
  decimals = after_point else []
  Fraction {
    top: value_of_digits(before_point + decimals, 10),
    bottom: big.power(10, decimals.size),
  }
}

// An empty text has a `decimal_value` of 0 too, so claims about gaps need this as well.
pub spec fn is_decimal(text: [u8]) -> Bool {
  (before_point, after_point) = text.cut('.')
  decimals = after_point else []
  before_point.size > 0 and every c in before_point + decimals { '0' <= c <= '9' }
}

// Reads digits that may have a decimal point between them, such as `12` or `0.35`.
pub fn Ratio.parse(text: Str) -> Ratio? {
  claim if result is not none { is_decimal(text) }
  claim if result is some(number) {
    number.exact().equals(decimal_value(text)) and number.exact().top >= 0
  }

  (before_point, after_point) = text.cut('.')
  if before_point.is_empty() or after_point == "" { return none }
  decimals = after_point else ""
  digits = try big.Nat.parse_decimal("{before_point}{decimals}", system.no_limit)
  in_lowest_terms(digits.to_integer(), Integer.from_int(10).pow(decimals.size))
}

pub fn Ratio.is_zero(self) -> Bool {
  claim result == (@exact().top == 0)

  @top.is_zero()
}

pub fn Ratio.exceeds(self, other: Ratio) -> Bool {
  claim result == @exact().exceeds(other.exact())

  @top.mul(other.bottom).compare(other.top.mul(@bottom)) > 0
}

pub fn Ratio.negated(self) -> Ratio {
  claim result.exact() == whole(-1).times(@exact())

  Ratio { top: @top.neg(), bottom: @bottom }
}

pub fn Ratio.abs(self) -> Ratio { Ratio { top: @top.abs(), bottom: @bottom } }

pub fn Ratio.plus(self, other: Ratio) -> Ratio {
  claim result.exact().equals(@exact().plus(other.exact()))

  // Only what the denominators share can cancel. Reducing by just that is much quicker than
  // reducing the whole sum, if one of them is long, as a running total's is.
  shared = @bottom.magnitude.gcd(other.bottom.magnitude).to_integer()
  (ours, theirs) = (divide_exactly(@bottom, shared), divide_exactly(other.bottom, shared))
  sum = in_lowest_terms(@top.mul(theirs).add(other.top.mul(ours)), shared)
  Ratio { top: sum.top, bottom: sum.bottom.mul(ours).mul(theirs) }
}

pub fn Ratio.times(self, other: Ratio) -> Ratio {
  claim result.exact().equals(@exact().times(other.exact()))

  // Canceling crosswise first is much quicker than reducing the product, if one factor is long.
  left = in_lowest_terms(@top, other.bottom)
  right = in_lowest_terms(other.top, @bottom)
  Ratio { top: left.top.mul(right.top), bottom: left.bottom.mul(right.bottom) }
}

pub fn Ratio.squared(self) -> Ratio {
  claim result.exact() == @exact().squared()

  Ratio { top: @top.mul(@top), bottom: @bottom.mul(@bottom) }
}

// Returns none if the divisor is zero.
pub fn Ratio.divided_by(self, divisor: Ratio) -> Ratio? {
  claim (result is none) == (divisor.exact().top == 0)
  claim if result is some(quotient) { quotient.exact().equals(@exact().over(divisor.exact())) }

  if divisor.is_zero() { return none }
  top = if divisor.top.negative { divisor.bottom.neg() } else { divisor.bottom }
  @times(Ratio { top, bottom: divisor.top.abs() })
}

fn in_lowest_terms(top: Integer, bottom: Integer) -> Ratio {
  proved require bottom.value() > 0
  claim result.exact().equals(Fraction { top: top.value(), bottom: bottom.value() })

  common = top.magnitude.gcd(bottom.magnitude).to_integer()
  Ratio { top: divide_exactly(top, common), bottom: divide_exactly(bottom, common) }
}

// The library's `gcd` isn't proved, so this checks that it did return a divisor.
fn divide_exactly(number: Integer, divisor: Integer) -> Integer {
  claim result.value() * divisor.value() == number.value() and divisor.value() != 0

  division = number.div_rem_truncated(divisor) else panic("a common divisor is zero")
  if not division.remainder.is_zero() { panic("a common divisor left a remainder") }
  division.quotient
}
