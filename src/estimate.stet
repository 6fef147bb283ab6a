// A balance with its uncertainty, and whether it's a significant loss.
import ./fraction { Fraction, whole }
import ./network { Term }
import ./ratio { Ratio }

part proofs/estimate

// The uncertainty is the square root of `variance`. It's kept squared so that it stays exact.
pub data Estimate { value: Ratio, variance: Ratio }

// A gain is as far below zero as a loss is above it. It suggests a faulty meter, and not a leak.
pub type Verdict = loss | not_significant | gain

spec fn net_water(terms: [Term]) -> Fraction {
  last = terms.last() else return whole(0)
  net_water(terms[..terms.size - 1])
    .plus(last.coefficient.exact().times(last.meter.reading.exact()))
}

spec fn sum_of_squares(terms: [Term]) -> Fraction {
  last = terms.last() else return whole(0)
  contribution = last.coefficient.exact().times(last.meter.uncertainty.exact())
  sum_of_squares(terms[..terms.size - 1]).plus(contribution.squared())
}

// `terms` must have each meter once, since only different meters have independent errors.
pub fn Estimate.of(terms: [Term]) -> Estimate {
  claim result.value.exact().equals(net_water(terms))
  claim result.variance.exact().equals(sum_of_squares(terms))

  var value = Ratio(0), variance = Ratio(0)
  for at, term in terms {
    // The totals so far are those of the terms so far.
    invariant value.exact().equals(net_water(terms[..at]))
    invariant variance.exact().equals(sum_of_squares(terms[..at]))

    water = term.coefficient.times(term.meter.reading)
    square = squared_contribution(term)
    spec before = Estimate { value, variance }
    value = value.plus(water)
    variance = variance.plus(square)
    proof adding_a_term(terms[..at + 1], before, water, square, Estimate { value, variance })
  }

  Estimate { value, variance }
}

pub fn squared_contribution(term: Term) -> Ratio {
  claim result.exact()
    .equals(term.coefficient.exact().times(term.meter.uncertainty.exact()).squared())

  term.coefficient.times(term.meter.uncertainty).squared()
}

// The square of `multiple` times the uncertainty.
pub fn Estimate.squared_threshold(self, multiple: Ratio) -> Ratio {
  multiple.squared().times(@variance)
}

// `flags_losses_above_the_threshold` shows that comparing squares is the same as comparing roots.
pub spec fn Estimate.is_significant_loss(self, multiple: Ratio) -> Bool {
  value = @value.exact()
  value.exceeds(whole(0))
    and value.squared().exceeds(multiple.exact().squared().times(@variance.exact()))
}

pub fn Estimate.verdict(self, multiple: Ratio) -> Verdict {
  claim (result == :loss) == @is_significant_loss(multiple)

  if not @value.squared().exceeds(@squared_threshold(multiple)) { return :not_significant }
  if @value.exceeds(Ratio(0)) { :loss } else { :gain }
}
