// A balance with its uncertainty, and whether it's a significant loss.
import ./fraction { Fraction, total, whole }
import ./meters { Measurement }
import ./network { Measurements, Network, NodeId, Term, listed_coefficient }
import ./ratio { Ratio }

part proofs/estimate

// The uncertainty is the square root of `variance`. It's kept squared so that it stays exact.
pub data Estimate { value: Ratio, variance: Ratio }

// A gain is as far below zero as a loss is above it. It suggests a faulty meter, and not a leak.
pub type Verdict = loss | not_significant | gain

// A balance as the spec defines it: over all the meters, the sum of net coefficient × reading.
pub spec fn true_value(network: Network, measured: Measurements, root: NodeId) -> Fraction {
  total(range_list(0, network.nodes.size).map(id => true_water(network, measured, root, id)))
}

// Its squared uncertainty: over all the meters, the sum of (net coefficient × uncertainty)².
pub spec fn true_variance(network: Network, measured: Measurements, root: NodeId) -> Fraction {
  total(range_list(0, network.nodes.size).map(id => true_square(network, measured, root, id)))
}

spec fn true_water(network: Network, measured: Measurements, root: NodeId, id: Int) -> Fraction {
  some(:meter(_)) = network.nodes.get(id) else return whole(0)
  network.coefficient(root, id).times(reading_of(measured, id))
}

spec fn true_square(network: Network, measured: Measurements, root: NodeId, id: Int) -> Fraction {
  some(:meter(_)) = network.nodes.get(id) else return whole(0)
  network.coefficient(root, id).times(uncertainty_of(measured, id)).squared()
}

// These two need a value for every node, though the program never reads one that's not measured.
pub spec fn reading_of(measured: Measurements, id: NodeId) -> Fraction {
  if measured.get(id) is some(measurement) { measurement.reading.exact() } else { whole(0) }
}

pub spec fn uncertainty_of(measured: Measurements, id: NodeId) -> Fraction {
  if measured.get(id) is some(measurement) { measurement.uncertainty.exact() } else { whole(0) }
}

spec fn water_of(terms: Map<NodeId, Term>, measured: Measurements, id: NodeId) -> Fraction {
  listed_coefficient(terms, id).times(reading_of(measured, id))
}

spec fn square_of(terms: Map<NodeId, Term>, measured: Measurements, id: NodeId) -> Fraction {
  listed_coefficient(terms, id).times(uncertainty_of(measured, id)).squared()
}

// Whether this is the sum over just the meters `ids`.
spec fn Estimate.is_sum(
  self,
  terms: Map<NodeId, Term>,
  measured: Measurements,
  ids: [NodeId],
) -> Bool {
  @value.exact().equals(total(ids.map(id => water_of(terms, measured, id))))
    and @variance.exact().equals(total(ids.map(id => square_of(terms, measured, id))))
}

// Only different meters have independent errors, so this takes a Map, which can't have one twice.
pub fn Estimate.of(by_meter: Map<NodeId, Term>, measured: Measurements) -> Estimate {
  claim result.is_sum(by_meter, measured, by_meter.keys())

  spec ids = by_meter.keys()
  var value = Ratio(0), variance = Ratio(0)
  for at in 0..by_meter.size {
    // The totals so far are those of the terms so far.
    invariant Estimate { value, variance }.is_sum(by_meter, measured, ids[..at])

    term = by_meter.value_at(at)
    measurement = measured.get(by_meter.key_at(at)) else panic("a meter wasn't measured")
    water = term.coefficient.times(measurement.reading)
    square = squared_contribution(term, measurement)
    spec before = Estimate { value, variance }
    value = value.plus(water)
    variance = variance.plus(square)
    spec after = Estimate { value, variance }
    proof adding_a_term(by_meter, measured, ids[..at + 1], before, water, square, after)
  }

  Estimate { value, variance }
}

pub fn squared_contribution(term: Term, measurement: Measurement) -> Ratio {
  claim result.exact()
    .equals(term.coefficient.exact().times(measurement.uncertainty.exact()).squared())

  term.coefficient.times(measurement.uncertainty).squared()
}

// The square of `multiple` times the uncertainty.
pub fn Estimate.squared_threshold(self, multiple: Ratio) -> Ratio {
  multiple.squared().times(@variance)
}

// `flags_losses_above_the_threshold` shows that comparing squares is the same as comparing roots.
pub spec fn true_verdict(value: Fraction, variance: Fraction, multiple: Ratio) -> Verdict {
  is_significant = value.squared().exceeds(multiple.exact().squared().times(variance))
  if is_significant and value.exceeds(whole(0)) {
    :loss
  } else if is_significant {
    :gain
  } else {
    :not_significant
  }
}

pub spec fn Estimate.is_significant_loss(self, multiple: Ratio) -> Bool {
  true_verdict(@value.exact(), @variance.exact(), multiple) == :loss
}

pub fn Estimate.verdict(self, multiple: Ratio) -> Verdict {
  claim result == true_verdict(@value.exact(), @variance.exact(), multiple)

  // Nobody is sent to look for a leak where no water is missing.
  claim if @value.exact().top <= 0 { result != :loss }

  if not @value.squared().exceeds(@squared_threshold(multiple)) { return :not_significant }
  if @value.exceeds(Ratio(0)) { :loss } else { :gain }
}
