// Lemmas about estimates and their verdicts.
part of estimate

// `verdict` compares squares, and this is the rule as the analyst would put it. The true
// uncertainty is seldom a fraction, so this covers every fraction on either side of it.
pub proof fn flags_losses_above_the_threshold(
  estimate: Estimate,
  multiple: Ratio,
  uncertainty: Fraction,
) {
  require multiple.exact().top >= 0, uncertainty.top >= 0

  spec is_flagged = estimate.is_significant_loss(multiple)
  spec is_above = estimate.value.exact().exceeds(multiple.exact().times(uncertainty))
  claim if is_flagged and not uncertainty.squared().exceeds(estimate.variance.exact()) { is_above }
  claim if is_above and not estimate.variance.exact().exceeds(uncertainty.squared()) { is_flagged }

  value = estimate.value.exact()
  variance = estimate.variance.exact()
  square = multiple.exact().squared()
  limit = multiple.exact().times(uncertainty)
  fraction.square_of_product(multiple.exact(), uncertainty)
  if value.top >= 0 { fraction.squaring_keeps_comparison(value, limit) }
  if not uncertainty.squared().exceeds(variance) {
    fraction.scaling_keeps_comparison(square, uncertainty.squared(), variance)
    fraction.comparisons_chain(value.squared(), square.times(variance), limit.squared())
  }

  if not variance.exceeds(uncertainty.squared()) {
    fraction.scaling_keeps_comparison(square, variance, uncertainty.squared())
  }
}

proof fn adding_a_term(
  terms: [Term],
  before: Estimate,
  water: Ratio,
  square: Ratio,
  after: Estimate,
) {
  require terms.size > 0

  spec last = terms[terms.size - 1]
  spec earlier = terms[..terms.size - 1]
  spec true_water = last.coefficient.exact().times(last.meter.reading.exact())
  spec true_square = last.coefficient.exact().times(last.meter.uncertainty.exact()).squared()

  require before.value.exact().equals(net_water(earlier)), water.exact().equals(true_water)
  require before.variance.exact().equals(sum_of_squares(earlier)),
    square.exact().equals(true_square)
  require after.value.exact().equals(before.value.exact().plus(water.exact()))
  require after.variance.exact().equals(before.variance.exact().plus(square.exact()))

  claim after.value.exact().equals(net_water(terms))
  claim after.variance.exact().equals(sum_of_squares(terms))

  fraction.equal_sums(before.value.exact(), water.exact(), net_water(earlier), true_water)
  fraction.equals_is_transitive(
    after.value.exact(),
    before.value.exact().plus(water.exact()),
    net_water(terms),
  )
}
