// Fractions as a textbook defines them, for claims to use. They're never reduced, so compare them
// with `equals`. None of this is built into the program.

pub spec data Fraction { top: Int, bottom: Int } where bottom > 0

pub spec fn whole(number: Int) -> Fraction { Fraction { top: number, bottom: 1 } }

pub spec fn Fraction.plus(self, other: Fraction) -> Fraction {
  Fraction { top: @top * other.bottom + other.top * @bottom, bottom: @bottom * other.bottom }
}

pub spec fn Fraction.times(self, other: Fraction) -> Fraction {
  Fraction { top: @top * other.top, bottom: @bottom * other.bottom }
}

pub spec fn Fraction.squared(self) -> Fraction { @times(self) }

pub spec fn Fraction.equals(self, other: Fraction) -> Bool {
  @top * other.bottom == other.top * @bottom
}

pub spec fn Fraction.exceeds(self, other: Fraction) -> Bool {
  @top * other.bottom > other.top * @bottom
}
