// Writes exact numbers as decimals. This is the only place where anything is rounded.
import big { Integer }
import ./ratio { Ratio }

// Rounds a half away from zero.
pub fn fixed(number: Ratio, places: Size) -> Text {
  scaled = number.top.mul(power_of_ten(places)).div_rounded(number.bottom, :half_up)
  with_point(scaled else panic("a denominator is zero"), places)
}

// Writes the square root of a number that isn't negative, rounded as by `fixed`.
pub fn fixed_root(square: Ratio, places: Size) -> Text {
  // Rounding x is the same as rounding down (2x + 1) / 2, for which the whole part of 2x will do.
  scaled = square.top.mul_int(4).mul(power_of_ten(2 * places)).div_rounded(square.bottom, :floor)
  doubled_root = (scaled else panic("a denominator is zero")).magnitude.sqrt()
  with_point(doubled_root.to_integer().add_int(1).shr(1), places)
}

// Returns two places, or as many more as it takes to show two digits of the square root.
pub fn places_for_root(square: Ratio) -> Size {
  var places: Size = 2, scaled = square.top.mul_int(100)
  while scaled.sign() > 0 and scaled.compare(square.bottom) < 0 {
    places += 1
    scaled = scaled.mul_int(100)
  }

  places
}

// Writes a number in full: as a decimal if that ends, and otherwise as a fraction such as 1/3.
pub fn exact(number: Ratio) -> Text {
  // A denominator that's made of twos and fives has fewer of each than it has bits.
  places = number.bottom.magnitude.bit_length()
  division = number.top.mul(power_of_ten(places)).div_rem_truncated(number.bottom)
    else panic("a denominator is zero")
  if not division.remainder.is_zero() { return "{number.top}/{number.bottom}" }
  with_point(division.quotient, places).without_trailing_zeros()
}

fn power_of_ten(exponent: Size) -> Integer { Integer.from_int(10).pow(exponent) }

fn with_point(scaled: Integer, places: Size) -> Text {
  require places > 0

  digits = scaled.magnitude.decimal().pad_start(places + 1, '0')
  point = digits.size - places
  "{if scaled.negative { "-" } else { "" }}{digits[..point]}.{digits[point..]}"
}
