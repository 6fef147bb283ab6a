// A balance with its uncertainty, and whether it's a significant loss.
import ./fraction { Fraction, total, whole }
import ./network { Network, NodeId, Term, listed_coefficient }
import ./ratio { Ratio }

part proofs/estimate

// The uncertainty is the square root of `variance`. It's kept squared so that it stays exact.
pub data Estimate { value: Ratio, variance: Ratio }

// A gain is as far below zero as a loss is above it. It suggests a faulty meter, and not a leak.
pub type Verdict = loss | not_significant | gain

// A balance as the spec defines it: over all the meters, the sum of net coefficient × reading.
pub spec fn true_value(network: Network, root: NodeId) -> Fraction {
  total(range_list(0, network.nodes.size).map(id => true_water(network, root, id)))
}

// Its squared uncertainty: over all the meters, the sum of (net coefficient × uncertainty)².
pub spec fn true_variance(network: Network, root: NodeId) -> Fraction {
  total(range_list(0, network.nodes.size).map(id => true_square(network, root, id)))
}

spec fn true_water(network: Network, root: NodeId, id: Int) -> Fraction {
  some(:meter(meter)) = network.nodes.get(id) else return whole(0)
  network.coefficient(root, id).times(meter.reading.exact())
}

spec fn true_square(network: Network, root: NodeId, id: Int) -> Fraction {
  some(:meter(meter)) = network.nodes.get(id) else return whole(0)
  network.coefficient(root, id).times(meter.uncertainty.exact()).squared()
}

spec fn net_water(terms: [Term]) -> Fraction {
  last = terms.last() else return whole(0)
  net_water(terms[..terms.size - 1])
    .plus(last.coefficient.exact().times(last.meter.reading.exact()))
}

spec fn sum_of_squares(terms: [Term]) -> Fraction {
  last = terms.last() else return whole(0)
  contribution = last.coefficient.exact().times(last.meter.uncertainty.exact())
  sum_of_squares(terms[..terms.size - 1]).plus(contribution.squared())
}

// Only different meters have independent errors, so this takes a Map, which can't have one twice.
pub fn Estimate.of(by_meter: Map<NodeId, Term>) -> Estimate {
  claim result.value.exact().equals(net_water(by_meter.values()))
  claim result.variance.exact().equals(sum_of_squares(by_meter.values()))

  spec terms = by_meter.values()
  var value = Ratio(0), variance = Ratio(0)
  for at in 0..by_meter.size {
    // The totals so far are those of the terms so far.
    invariant value.exact().equals(net_water(terms[..at]))
      and variance.exact().equals(sum_of_squares(terms[..at]))

    term = by_meter.value_at(at)
    water = term.coefficient.times(term.meter.reading)
    square = squared_contribution(term)
    spec before = Estimate { value, variance }
    value = value.plus(water)
    variance = variance.plus(square)
    proof adding_a_term(terms[..at + 1], before, water, square, Estimate { value, variance })
  }

  Estimate { value, variance }
}

pub fn squared_contribution(term: Term) -> Ratio {
  claim result.exact()
    .equals(term.coefficient.exact().times(term.meter.uncertainty.exact()).squared())

  term.coefficient.times(term.meter.uncertainty).squared()
}

// The square of `multiple` times the uncertainty.
pub fn Estimate.squared_threshold(self, multiple: Ratio) -> Ratio {
  multiple.squared().times(@variance)
}

// `flags_losses_above_the_threshold` shows that comparing squares is the same as comparing roots.
pub spec fn true_verdict(value: Fraction, variance: Fraction, multiple: Ratio) -> Verdict {
  is_significant = value.squared().exceeds(multiple.exact().squared().times(variance))
  if is_significant and value.exceeds(whole(0)) {
    :loss
  } else if is_significant {
    :gain
  } else {
    :not_significant
  }
}

pub spec fn Estimate.is_significant_loss(self, multiple: Ratio) -> Bool {
  true_verdict(@value.exact(), @variance.exact(), multiple) == :loss
}

pub fn Estimate.verdict(self, multiple: Ratio) -> Verdict {
  claim (result == :loss) == @is_significant_loss(multiple)
  claim result == true_verdict(@value.exact(), @variance.exact(), multiple)

  // Nobody is sent to look for a leak where no water is missing.
  claim if @value.exact().top <= 0 { result != :loss }

  if not @value.squared().exceeds(@squared_threshold(multiple)) { return :not_significant }
  if @value.exceeds(Ratio(0)) { :loss } else { :gain }
}
