// Lemmas about estimates and their verdicts.
part of estimate

// `verdict` compares squares, and this is the rule as the analyst would put it. The true
// uncertainty is seldom a fraction, so this covers every fraction on either side of it.
pub proof fn flags_losses_above_the_threshold(
  estimate: Estimate,
  multiple: Ratio,
  uncertainty: Fraction,
) {
  require multiple.exact().top >= 0, uncertainty.top >= 0

  spec is_flagged = estimate.is_significant_loss(multiple)
  spec is_above = estimate.value.exact().exceeds(multiple.exact().times(uncertainty))
  claim if is_flagged and not uncertainty.squared().exceeds(estimate.variance.exact()) { is_above }
  claim if is_above and not estimate.variance.exact().exceeds(uncertainty.squared()) { is_flagged }

  value = estimate.value.exact()
  variance = estimate.variance.exact()
  square = multiple.exact().squared()
  limit = multiple.exact().times(uncertainty)
  fraction.square_of_product(multiple.exact(), uncertainty)
  if value.top >= 0 { fraction.squaring_keeps_comparison(value, limit) }
  if not uncertainty.squared().exceeds(variance) {
    fraction.scaling_keeps_comparison(square, uncertainty.squared(), variance)

    // A value that's above the true threshold is above this lower one too.
    fraction.comparisons_chain(value.squared(), square.times(variance), limit.squared())
  }

  if not variance.exceeds(uncertainty.squared()) {
    fraction.scaling_keeps_comparison(square, variance, uncertainty.squared())
  }
}

// However poor a meter between two districts is, it can't blur their combined balance.
pub proof fn shared_meter_adds_no_uncertainty(
  network: Network,
  measured: Measurements,
  both: NodeId,
  link: NodeId,
) {
  require network.nodes.get(both) is some(:sum(north, south))
    and network.coefficient(north, link).equals(network.coefficient(south, link).times(whole(-1)))
  claim if network.reduce(both) returns terms {
    water_of(terms, measured, link).top == 0 and square_of(terms, measured, link).top == 0
  }

  prove network.coefficient(both, link).top == 0
}

proof fn adding_a_term(
  terms: Map<NodeId, Term>,
  measured: Measurements,
  ids: [NodeId],
  before: Estimate,
  water: Ratio,
  square: Ratio,
  after: Estimate,
) {
  require ids.size > 0

  spec last = ids[ids.size - 1]
  spec earlier = ids[..ids.size - 1]

  require before.is_sum(terms, measured, earlier)
  require water.exact().equals(water_of(terms, measured, last))
  require square.exact().equals(square_of(terms, measured, last))
  require after.value.exact().equals(before.value.exact().plus(water.exact()))
  require after.variance.exact().equals(before.variance.exact().plus(square.exact()))

  claim after.is_sum(terms, measured, ids)

  // The value gains its last part.
  waters = ids.map(id => water_of(terms, measured, id))
  fraction.adding_a_part(waters, before.value.exact(), water.exact(), after.value.exact())

  // So does the variance.
  squares = ids.map(id => square_of(terms, measured, id))
  fraction.adding_a_part(squares, before.variance.exact(), square.exact(), after.variance.exact())
}

// ## A sum over a formula's terms is the sum over all of the network's meters

spec fn is_counted(
  network: Network,
  measured: Measurements,
  root: NodeId,
  terms: Map<NodeId, Term>,
  id: NodeId,
) -> Bool {
  water = true_water(network, measured, root, id)
  square = true_square(network, measured, root, id)
  if not terms.has(id) { return water.top == 0 and square.top == 0 }
  water_of(terms, measured, id).equals(water) and square_of(terms, measured, id).equals(square)
}

proof fn counting_a_meter(
  network: Network,
  measured: Measurements,
  root: NodeId,
  terms: Map<NodeId, Term>,
  id: NodeId,
) {
  require network.reduces_to(root, terms)
  claim is_counted(network, measured, root, terms, id)

  coefficient = network.coefficient(root, id)
  listed = listed_coefficient(terms, id)
  if not terms.has(id) { return }
  (reading, error) = (reading_of(measured, id), uncertainty_of(measured, id))
  fraction.equal_products(listed, reading, coefficient, reading)
  fraction.equal_products(listed, error, coefficient, error)
}

pub proof fn counting_every_meter(
  network: Network,
  measured: Measurements,
  root: NodeId,
  terms: Map<NodeId, Term>,
  estimate: Estimate,
) {
  require network.reduces_to(root, terms), estimate.is_sum(terms, measured, terms.keys())
  claim estimate.value.exact().equals(true_value(network, measured, root))
  claim estimate.variance.exact().equals(true_variance(network, measured, root))

  prove every id: NodeId { is_counted(network, measured, root, terms, id) } by {
    counting_a_meter(network, measured, root, terms, id)
  }

  (places, ids) = (terms.keys(), range_list(0, network.nodes.size))
  prove every id in places {
    terms.has(id) and is_counted(network, measured, root, terms, id)
  }

  prove every id in 0..network.nodes.size {
    is_counted(network, measured, root, terms, id) and terms.has(id) == places.has(id)
  }

  waters = places.map(id => water_of(terms, measured, id))
  squares = places.map(id => square_of(terms, measured, id))
  fraction.leaving_out_zeros(waters, places, ids.map(id => true_water(network, measured, root, id)))
  fraction.leaving_out_zeros(
    squares,
    places,
    ids.map(id => true_square(network, measured, root, id)),
  )
  fraction.equals_is_transitive(
    estimate.value.exact(),
    total(waters),
    true_value(network, measured, root),
  )
  fraction.equals_is_transitive(
    estimate.variance.exact(),
    total(squares),
    true_variance(network, measured, root),
  )
}

pub proof fn same_verdict(
  estimate: Estimate,
  value: Fraction,
  variance: Fraction,
  multiple: Ratio,
) {
  require estimate.value.exact().equals(value), estimate.variance.exact().equals(variance)
  claim true_verdict(estimate.value.exact(), estimate.variance.exact(), multiple)
    == true_verdict(value, variance, multiple)

  (ours, spread, square) =
    (estimate.value.exact(), estimate.variance.exact(), multiple.exact().squared())
  fraction.equal_signs(ours, value)
  fraction.equal_products(square, spread, square, variance)
  fraction.equal_comparisons(
    ours.squared(),
    square.times(spread),
    value.squared(),
    square.times(variance),
  )
}

// ## Scaling every reading and uncertainty alike changes no verdict

pub spec fn is_scaled(
  scaled: Measurements,
  factor: Fraction,
  measured: Measurements,
  id: NodeId,
) -> Bool {
  reading_of(scaled, id).equals(factor.times(reading_of(measured, id)))
    and uncertainty_of(scaled, id).equals(factor.times(uncertainty_of(measured, id)))
}

pub spec fn verdict_for(
  network: Network,
  measured: Measurements,
  root: NodeId,
  multiple: Ratio,
) -> Verdict {
  true_verdict(
    true_value(network, measured, root),
    true_variance(network, measured, root),
    multiple,
  )
}

pub proof fn scaling_keeps_the_verdict(
  network: Network,
  root: NodeId,
  multiple: Ratio,
  scaled: Measurements,
  factor: Fraction,
  measured: Measurements,
) {
  require factor.top > 0, every id: NodeId { is_scaled(scaled, factor, measured, id) }
  claim verdict_for(network, scaled, root, multiple)
    == verdict_for(network, measured, root, multiple)

  prove every id in 0..network.nodes.size {
    true_water(network, scaled, root, id)
        .equals(factor.times(true_water(network, measured, root, id)))
      and true_square(network, scaled, root, id)
        .equals(factor.squared().times(true_square(network, measured, root, id)))
  } by {
    scaling_a_meter(network, root, scaled, factor, measured, id)
  }

  ids = range_list(0, network.nodes.size)
  fraction.total_of_multiples(
    ids.map(id => true_water(network, scaled, root, id)),
    factor,
    ids.map(id => true_water(network, measured, root, id)),
  )
  fraction.total_of_multiples(
    ids.map(id => true_square(network, scaled, root, id)),
    factor.squared(),
    ids.map(id => true_square(network, measured, root, id)),
  )
  scaling_the_sums(
    true_value(network, scaled, root),
    true_variance(network, scaled, root),
    factor,
    true_value(network, measured, root),
    true_variance(network, measured, root),
    multiple,
  )
}

proof fn scaling_a_meter(
  network: Network,
  root: NodeId,
  scaled: Measurements,
  factor: Fraction,
  measured: Measurements,
  id: NodeId,
) {
  require is_scaled(scaled, factor, measured, id)
  claim true_water(network, scaled, root, id)
    .equals(factor.times(true_water(network, measured, root, id)))
  claim true_square(network, scaled, root, id)
    .equals(factor.squared().times(true_square(network, measured, root, id)))

  some(:meter(_)) = network.nodes.get(id) else return
  coefficient = network.coefficient(root, id)
  (error, scaled_error) = (uncertainty_of(measured, id), uncertainty_of(scaled, id))
  fraction.product_with_multiple(
    coefficient,
    reading_of(scaled, id),
    factor,
    reading_of(measured, id),
  )
  fraction.square_of_multiple(coefficient.times(scaled_error), factor, coefficient.times(error))
}

proof fn scaling_the_sums(
  scaled_value: Fraction,
  scaled_variance: Fraction,
  factor: Fraction,
  value: Fraction,
  variance: Fraction,
  multiple: Ratio,
) {
  require factor.top > 0, scaled_value.equals(factor.times(value))
  require scaled_variance.equals(factor.squared().times(variance))
  claim true_verdict(scaled_value, scaled_variance, multiple)
    == true_verdict(value, variance, multiple)

  square = multiple.exact().squared()
  fraction.equal_signs(scaled_value, factor.times(value))

  // Both sides of the comparison grow by the factor's square.
  fraction.square_of_multiple(scaled_value, factor, value)
  fraction.product_with_multiple(square, scaled_variance, factor.squared(), variance)
  fraction.comparing_multiples(factor.squared(), value.squared(), square.times(variance))
}

// ## Later formulas change nothing about an earlier one

pub proof fn adding_formulas(
  earlier: Network,
  later: Network,
  measured: Measurements,
  root: NodeId,
) {
  require later.only_adds_formulas(earlier), root < earlier.nodes.size
  claim true_value(later, measured, root) == true_value(earlier, measured, root)
  claim true_variance(later, measured, root) == true_variance(earlier, measured, root)

  (ids, old_ids) = (range_list(0, later.nodes.size), range_list(0, earlier.nodes.size))
  fraction.trailing_zeros(
    ids.map(id => true_water(later, measured, root, id)),
    old_ids.map(id => true_water(earlier, measured, root, id)),
  )
  fraction.trailing_zeros(
    ids.map(id => true_square(later, measured, root, id)),
    old_ids.map(id => true_square(earlier, measured, root, id)),
  )
}
