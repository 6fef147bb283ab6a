// Lemmas about a meter's sums over the periods.
part of series

// More days of the same readings are no more evidence of a leak, and no less.
pub proof fn repeating_keeps_the_verdict(
  model: Model,
  balance: Balance,
  series: Series,
  measured: Measurements,
) {
  require every period in series.periods { period.measured == measured }

  spec overall = series.overall(balance.quantity.unit)
  claim model.true_verdict(balance, overall) == model.true_verdict(balance, measured)

  share = share_for(balance.quantity.unit, series.periods.size)
  factor = whole(series.periods.size).times(share)
  prove every id: NodeId { is_scaled(overall, factor, measured, id) } by {
    repeating_a_meter(overall, series.periods, share, measured, id)
  }

  estimate.scaling_keeps_the_verdict(
    model.network, balance.quantity.node, model.multiple, overall, factor, measured,
  )
}

proof fn repeating_a_meter(
  overall: Measurements,
  periods: [Period],
  share: Fraction,
  measured: Measurements,
  id: NodeId,
) {
  require is_overall(overall, periods, share),
    every period in periods { period.measured == measured }
  claim is_scaled(overall, whole(periods.size).times(share), measured, id)

  if not overall.has(id) { return }
  sharing_copies(reading_of(overall, id), readings(periods, id), share, reading_of(measured, id))
  sharing_copies(
    uncertainty_of(overall, id),
    uncertainties(periods, id),
    share,
    uncertainty_of(measured, id),
  )
}

proof fn sharing_copies(overall: Fraction, copies: [Fraction], share: Fraction, one: Fraction) {
  require overall.equals(total(copies).times(share)), every each in copies { each == one }
  claim overall.equals(whole(copies.size).times(share).times(one))

  count = whole(copies.size)
  fraction.total_of_copies(copies, one)
  fraction.product_of_equals(overall, total(copies), share, count.times(one), share)
}

spec fn is_sum(sum: Measurement, periods: [Period], id: NodeId) -> Bool {
  sum.reading.exact().equals(total(readings(periods, id)))
    and sum.uncertainty.exact().equals(total(uncertainties(periods, id)))
}

proof fn adding_a_period(periods: [Period], id: NodeId, before: Measurement, after: Measurement) {
  require periods.size > 0

  spec last = periods.size - 1
  spec reading = reading_of(periods[last].measured, id)
  spec error = uncertainty_of(periods[last].measured, id)

  require is_sum(before, periods[..last], id)
  require after.reading.exact().equals(before.reading.exact().plus(reading))
  require after.uncertainty.exact().equals(before.uncertainty.exact().plus(error))

  claim is_sum(after, periods, id)

  prove readings(periods, id)[..last] == readings(periods[..last], id)
  prove uncertainties(periods, id)[..last] == uncertainties(periods[..last], id)
  fraction.adding_a_part(
    readings(periods, id),
    before.reading.exact(),
    reading,
    after.reading.exact(),
  )
  fraction.adding_a_part(
    uncertainties(periods, id),
    before.uncertainty.exact(),
    error,
    after.uncertainty.exact(),
  )
}

proof fn dividing(
  periods: [Period],
  id: NodeId,
  sum: Measurement,
  share: Ratio,
  mean: Measurement,
) {
  spec exact_share = whole(periods.size).inverse()

  require is_sum(sum, periods, id), share.exact().equals(exact_share)
  require mean.reading.exact().equals(sum.reading.exact().times(share.exact()))
  require mean.uncertainty.exact().equals(sum.uncertainty.exact().times(share.exact()))

  claim is_share(sum, periods, id, whole(1)) and is_share(mean, periods, id, exact_share)

  // The uncertainty goes the same way as the reading.
  fraction.product_of_equals(
    mean.reading.exact(),
    sum.reading.exact(),
    share.exact(),
    total(readings(periods, id)),
    exact_share,
  )
}
