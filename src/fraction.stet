// Fractions as a textbook defines them, for claims to use. They're never reduced, so compare them
// with `equals`. None of this is built into the program.
//
// The operations are opaque, since multiplying out a long chain of them overwhelms the prover.
// Proofs take small steps instead, with the lemmas below.

pub spec data Fraction { top: Int, bottom: Int } where bottom > 0

pub spec fn whole(number: Int) -> Fraction { Fraction { top: number, bottom: 1 } }

pub spec fn Fraction.plus(self, other: Fraction) -> Fraction {
  opaque
  Fraction { top: @top * other.bottom + other.top * @bottom, bottom: @bottom * other.bottom }
}

pub spec fn Fraction.times(self, other: Fraction) -> Fraction {
  opaque
  Fraction { top: @top * other.top, bottom: @bottom * other.bottom }
}

pub spec fn Fraction.minus(self, other: Fraction) -> Fraction { @plus(other.times(whole(-1))) }

// Zero has no inverse, so claims rule it out before they rely on this.
pub spec fn Fraction.inverse(self) -> Fraction {
  claim if @top != 0 { @times(result).equals(whole(1)) }

  if @top == 0 { return whole(0) }
  if @top > 0 {
    Fraction { top: @bottom, bottom: @top }
  } else {
    Fraction { top: -@bottom, bottom: -@top }
  }
}

pub spec fn Fraction.over(self, divisor: Fraction) -> Fraction { @times(divisor.inverse()) }

pub spec fn Fraction.squared(self) -> Fraction { @times(self) }

pub spec fn Fraction.equals(self, other: Fraction) -> Bool {
  opaque
  @top * other.bottom == other.top * @bottom
}

pub spec fn Fraction.exceeds(self, other: Fraction) -> Bool {
  @top * other.bottom > other.top * @bottom
}

pub spec fn total(parts: [Fraction]) -> Fraction {
  last = parts.last() else return whole(0)
  total(parts[..parts.size - 1]).plus(last)
}

pub proof fn equals_is_transitive(a: Fraction, b: Fraction, c: Fraction) {
  require a.equals(b), b.equals(c)
  claim a.equals(c)
}

pub proof fn equal_sums(a: Fraction, b: Fraction, c: Fraction, d: Fraction) {
  require a.equals(c), b.equals(d)
  claim a.plus(b).equals(c.plus(d))
}

pub proof fn sum_of_equals(sum: Fraction, a: Fraction, b: Fraction, c: Fraction, d: Fraction) {
  require sum.equals(a.plus(b)), a.equals(c), b.equals(d)
  claim sum.equals(c.plus(d))
}

pub proof fn equal_products(a: Fraction, b: Fraction, c: Fraction, d: Fraction) {
  require a.equals(c), b.equals(d)
  claim a.times(b).equals(c.times(d))
}

pub proof fn product_of_equals(
  product: Fraction,
  a: Fraction,
  b: Fraction,
  c: Fraction,
  d: Fraction,
) {
  require product.equals(a.times(b)), a.equals(c), b.equals(d)
  claim product.equals(c.times(d))
}

pub proof fn equal_signs(a: Fraction, b: Fraction) {
  require a.equals(b)
  claim (a.top > 0) == (b.top > 0) and (a.top == 0) == (b.top == 0)
}

pub proof fn equal_inverses(a: Fraction, b: Fraction) {
  require a.equals(b)
  claim a.inverse().equals(b.inverse())
}

pub proof fn sums_regroup(a: Fraction, b: Fraction, c: Fraction) {
  claim a.plus(b).plus(c) == a.plus(b.plus(c))
  claim a.plus(b).plus(c) == a.plus(c).plus(b)
}

pub proof fn substitute(a: Fraction, b: Fraction, extra: Fraction, sum: Fraction) {
  require a.equals(b), extra.plus(b).equals(sum)
  claim extra.plus(a).equals(sum)
}

pub proof fn comparisons_chain(a: Fraction, b: Fraction, c: Fraction) {
  claim if a.exceeds(b) and not c.exceeds(b) { a.exceeds(c) }
}

pub proof fn scaling_keeps_comparison(factor: Fraction, a: Fraction, b: Fraction) {
  require factor.top >= 0, not a.exceeds(b)
  claim not factor.times(a).exceeds(factor.times(b))
}

pub proof fn squaring_keeps_comparison(a: Fraction, b: Fraction) {
  require a.top >= 0, b.top >= 0
  claim a.squared().exceeds(b.squared()) == a.exceeds(b)
}

pub proof fn square_of_product(a: Fraction, b: Fraction) {
  claim a.times(b).squared() == a.squared().times(b.squared())
  claim a.squared().top >= 0
  claim if a.top >= 0 and b.top >= 0 { a.times(b).top >= 0 }
}

pub proof fn equal_comparisons(a: Fraction, b: Fraction, c: Fraction, d: Fraction) {
  require a.equals(c), b.equals(d)
  claim a.exceeds(b) == c.exceeds(d)
}

// One step of a loop that adds up `parts`: it had `before`, and adding the last part gave `after`.
pub proof fn adding_a_part(parts: [Fraction], before: Fraction, part: Fraction, after: Fraction) {
  require parts.size > 0, before.equals(total(parts[..parts.size - 1]))
  require part.equals(parts[parts.size - 1]), after.equals(before.plus(part))
  claim after.equals(total(parts))
}

pub proof fn total_of_copies(parts: [Fraction], part: Fraction) {
  require every each in parts { each == part }
  claim total(parts).equals(whole(parts.size).times(part))

  if parts.size == 0 { return }
  last = parts.size - 1
  total_of_copies(parts[..last], part)
}

pub proof fn total_of_multiples(multiples: [Fraction], factor: Fraction, parts: [Fraction]) {
  require multiples.size == parts.size
  require every at, part in parts { multiples[at].equals(factor.times(part)) }
  claim total(multiples).equals(factor.times(total(parts)))

  if parts.size == 0 { return }
  last = parts.size - 1
  total_of_multiples(multiples[..last], factor, parts[..last])
  adding_multiples(
    total(multiples[..last]),
    multiples[last],
    factor,
    total(parts[..last]),
    parts[last],
  )
}

proof fn adding_multiples(a: Fraction, b: Fraction, factor: Fraction, c: Fraction, d: Fraction) {
  require a.equals(factor.times(c)), b.equals(factor.times(d))
  claim a.plus(b).equals(factor.times(c.plus(d)))
}

pub proof fn product_with_multiple(a: Fraction, multiple: Fraction, factor: Fraction, b: Fraction) {
  require multiple.equals(factor.times(b))
  claim a.times(multiple).equals(factor.times(a.times(b)))
}

pub proof fn square_of_multiple(multiple: Fraction, factor: Fraction, a: Fraction) {
  require multiple.equals(factor.times(a))
  claim multiple.squared().equals(factor.squared().times(a.squared()))
}

pub proof fn comparing_multiples(factor: Fraction, a: Fraction, b: Fraction) {
  require factor.top > 0
  claim factor.times(a).exceeds(factor.times(b)) == a.exceeds(b)
  claim (factor.times(a).top > 0) == (a.top > 0) and factor.squared().top > 0
}

// Neither the order of a total's parts matters, nor whether its zeros are left out.
pub proof fn leaving_out_zeros(kept: [Fraction], places: [Size], parts: [Fraction]) {
  require places.size == kept.size
  require every at, place in places { place < parts.size and kept[at].equals(parts[place]) }
  require every later in 0..places.size {
    every at in 0..later { places[at] != places[later] }
  }

  require every place, part in parts {
    part.top == 0 or any listed in places { listed == place }
  }

  claim total(kept).equals(total(parts))

  if kept.size == 0 {
    total_of_zeros(parts)
    return
  }

  last = kept.size - 1
  others = parts.with_item_at(places[last], whole(0))
  leaving_out_zeros(kept[..last], places[..last], others)
  taking_out_a_part(parts, places[last])
  sum_of_equals(total(parts), total(others), parts[places[last]], total(kept[..last]), kept[last])
}

pub proof fn trailing_zeros(parts: [Fraction], kept: [Fraction]) {
  require kept.is_prefix_of(parts), every at in kept.size..parts.size { parts[at] == whole(0) }
  claim total(parts) == total(kept)

  if parts.size > kept.size { trailing_zeros(parts[..parts.size - 1], kept) }
}

proof fn total_of_zeros(parts: [Fraction]) {
  require every part in parts { part.top == 0 }
  claim total(parts).top == 0

  if parts.size > 0 { total_of_zeros(parts[..parts.size - 1]) }
}

proof fn taking_out_a_part(parts: [Fraction], at: Int) {
  require 0 <= at < parts.size
  claim total(parts).equals(total(parts.with_item_at(at, whole(0))).plus(parts[at]))

  last = parts.size - 1
  earlier = parts[..last]
  if at < last {
    others = earlier.with_item_at(at, whole(0))
    taking_out_a_part(earlier, at)
    equal_sums(total(earlier), parts[last], total(others).plus(parts[at]), parts[last])
  }
}
