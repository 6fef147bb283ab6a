import ./samples

fn term(coefficient: Int, reading: Int, uncertainty: Int) -> (Term, Measurement) {
  meter = samples.meter("meter", tolerance: :amount(Ratio(uncertainty)))
  (Term { meter, coefficient: Ratio(coefficient) }, meter.measure(Ratio(reading)))
}

fn estimate_of(terms: [(Term, Measurement)]) -> Estimate {
  var by_meter = Map<NodeId, Term>(), measured: Measurements = Map()
  for id, each in terms {
    by_meter[id] = each.0
    measured[id] = each.1
  }

  Estimate.of(by_meter, measured)
}

fn verdict_at_two_sigma(value: Int, variance: Int) -> Verdict {
  Estimate { value: Ratio(value), variance: Ratio(variance) }.verdict(Ratio(2))
}

test "contributions add in quadrature, whatever their signs" {
  expect estimate_of([term(1, 100, 3), term(-2, 40, 2)])
    == Estimate { value: Ratio(20), variance: Ratio(25) }
}

test "a meter that has canceled adds nothing" {
  expect estimate_of([term(1, 100, 3), term(0, 5000, 900)]) == estimate_of([term(1, 100, 3)])
}

test "a tie isn't significant" {
  expect verdict_at_two_sigma(each(-10, 0, 10), 25) == :not_significant
  expect verdict_at_two_sigma(11, 25) == :loss
  expect verdict_at_two_sigma(-11, 25) == :gain
}

test "with no uncertainty, any loss is flagged, but an even balance isn't" {
  expect verdict_at_two_sigma(1, 0) == :loss
  expect verdict_at_two_sigma(0, 0) == :not_significant
}
