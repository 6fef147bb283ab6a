// Lemmas about estimates and their verdicts.
part of estimate

// `verdict` compares squares, and this is the rule as the analyst would put it. The true
// uncertainty is seldom a fraction, so this covers every fraction on either side of it.
pub proof fn flags_losses_above_the_threshold(
  estimate: Estimate,
  multiple: Ratio,
  uncertainty: Fraction,
) {
  require multiple.exact().top >= 0, uncertainty.top >= 0

  spec is_flagged = estimate.is_significant_loss(multiple)
  spec is_above = estimate.value.exact().exceeds(multiple.exact().times(uncertainty))
  claim if is_flagged and not uncertainty.squared().exceeds(estimate.variance.exact()) { is_above }
  claim if is_above and not estimate.variance.exact().exceeds(uncertainty.squared()) { is_flagged }

  value = estimate.value.exact()
  variance = estimate.variance.exact()
  square = multiple.exact().squared()
  limit = multiple.exact().times(uncertainty)
  fraction.square_of_product(multiple.exact(), uncertainty)
  if value.top >= 0 { fraction.squaring_keeps_comparison(value, limit) }
  if not uncertainty.squared().exceeds(variance) {
    fraction.scaling_keeps_comparison(square, uncertainty.squared(), variance)

    // A value that's above the true threshold is above this lower one too.
    fraction.comparisons_chain(value.squared(), square.times(variance), limit.squared())
  }

  if not variance.exceeds(uncertainty.squared()) {
    fraction.scaling_keeps_comparison(square, variance, uncertainty.squared())
  }
}

// However poor a meter between two districts is, it can't blur their combined balance.
pub proof fn shared_meter_adds_no_uncertainty(network: Network, both: NodeId, link: NodeId) {
  require network.nodes.get(both) is some(:sum(north, south))
    and network.coefficient(north, link).equals(network.coefficient(south, link).times(whole(-1)))
  claim if network.reduce(both) returns terms and terms.get(link) is some(term) {
    water_of(term).top == 0 and square_of(term).top == 0
  }

  prove network.coefficient(both, link).top == 0
}

proof fn adding_a_term(
  terms: [Term],
  before: Estimate,
  water: Ratio,
  square: Ratio,
  after: Estimate,
) {
  require terms.size > 0

  spec last = terms[terms.size - 1]
  spec earlier = terms[..terms.size - 1]
  spec exact_water = last.coefficient.exact().times(last.meter.reading.exact())
  spec exact_square = last.coefficient.exact().times(last.meter.uncertainty.exact()).squared()

  require before.value.exact().equals(net_water(earlier)), water.exact().equals(exact_water)
  require before.variance.exact().equals(sum_of_squares(earlier)),
    square.exact().equals(exact_square)
  require after.value.exact().equals(before.value.exact().plus(water.exact()))
  require after.variance.exact().equals(before.variance.exact().plus(square.exact()))

  claim after.value.exact().equals(net_water(terms))
  claim after.variance.exact().equals(sum_of_squares(terms))

  fraction.equal_sums(before.value.exact(), water.exact(), net_water(earlier), exact_water)
  fraction.equals_is_transitive(
    after.value.exact(),
    before.value.exact().plus(water.exact()),
    net_water(terms),
  )
}

// ## A sum over a formula's terms is the sum over all of the network's meters

spec fn water_of(term: Term) -> Fraction {
  term.coefficient.exact().times(term.meter.reading.exact())
}

spec fn square_of(term: Term) -> Fraction {
  term.coefficient.exact().times(term.meter.uncertainty.exact()).squared()
}

proof fn as_totals(terms: [Term]) {
  claim net_water(terms) == total(terms.map(term => water_of(term)))
  claim sum_of_squares(terms) == total(terms.map(term => square_of(term)))

  if terms.size == 0 { return }
  last = terms.size - 1
  as_totals(terms[..last])
}

spec fn is_counted(network: Network, root: NodeId, terms: Map<NodeId, Term>, id: NodeId) -> Bool {
  (water, square) = (true_water(network, root, id), true_square(network, root, id))
  term = terms.get(id) else return water.top == 0 and square.top == 0
  water_of(term).equals(water) and square_of(term).equals(square)
}

proof fn counting_a_meter(network: Network, root: NodeId, terms: Map<NodeId, Term>, id: NodeId) {
  require network.reduces_to(root, terms)
  claim is_counted(network, root, terms, id)

  coefficient = network.coefficient(root, id)
  listed = listed_coefficient(terms, id)
  term = terms.get(id) else return
  (reading, error) = (term.meter.reading.exact(), term.meter.uncertainty.exact())
  fraction.equal_products(listed, reading, coefficient, reading)
  fraction.equal_products(listed, error, coefficient, error)
  (ours, theirs) = (listed.times(error), coefficient.times(error))
  fraction.equal_products(ours, ours, theirs, theirs)
}

pub proof fn counting_every_meter(
  network: Network,
  root: NodeId,
  terms: Map<NodeId, Term>,
  estimate: Estimate,
) {
  require network.reduces_to(root, terms)
  require estimate.value.exact().equals(net_water(terms.values()))
  require estimate.variance.exact().equals(sum_of_squares(terms.values()))
  claim estimate.value.exact().equals(true_value(network, root))
  claim estimate.variance.exact().equals(true_variance(network, root))

  prove every id: NodeId { is_counted(network, root, terms, id) } by {
    counting_a_meter(network, root, terms, id)
  }

  (places, listed, ids) = (terms.keys(), terms.values(), range_list(0, network.nodes.size))
  prove every at, id in places {
    terms.get(id) == listed[at] and is_counted(network, root, terms, id)
  }

  prove every id in 0..network.nodes.size {
    is_counted(network, root, terms, id) and terms.has(id) == places.has(id)
  }

  as_totals(listed)
  fraction.leaving_out_zeros(
    listed.map(term => water_of(term)),
    places,
    ids.map(id => true_water(network, root, id)),
  )
  fraction.leaving_out_zeros(
    listed.map(term => square_of(term)),
    places,
    ids.map(id => true_square(network, root, id)),
  )
  fraction.equals_is_transitive(
    estimate.value.exact(),
    net_water(listed),
    true_value(network, root),
  )
  fraction.equals_is_transitive(
    estimate.variance.exact(),
    sum_of_squares(listed),
    true_variance(network, root),
  )
}

pub proof fn same_verdict(
  estimate: Estimate,
  value: Fraction,
  variance: Fraction,
  multiple: Ratio,
) {
  require estimate.value.exact().equals(value), estimate.variance.exact().equals(variance)
  claim true_verdict(estimate.value.exact(), estimate.variance.exact(), multiple)
    == true_verdict(value, variance, multiple)

  (ours, spread, square) =
    (estimate.value.exact(), estimate.variance.exact(), multiple.exact().squared())
  fraction.equal_signs(ours, value)
  fraction.equal_products(square, spread, square, variance)
  fraction.equal_comparisons(
    ours.squared(),
    square.times(spread),
    value.squared(),
    square.times(variance),
  )
}
