// Lemmas about a meter's sums over the periods.
part of series

spec fn is_sum(sum: Measurement, periods: [Period], id: NodeId) -> Bool {
  sum.reading.exact().equals(total(readings(periods, id)))
    and sum.uncertainty.exact().equals(total(uncertainties(periods, id)))
}

proof fn adding_a_period(periods: [Period], id: NodeId, before: Measurement, after: Measurement) {
  require periods.size > 0

  spec last = periods.size - 1
  spec reading = reading_of(periods[last].measured, id)
  spec error = uncertainty_of(periods[last].measured, id)

  require is_sum(before, periods[..last], id)
  require after.reading.exact().equals(before.reading.exact().plus(reading))
  require after.uncertainty.exact().equals(before.uncertainty.exact().plus(error))

  claim is_sum(after, periods, id)

  prove readings(periods, id)[..last] == readings(periods[..last], id)
  prove uncertainties(periods, id)[..last] == uncertainties(periods[..last], id)
  fraction.adding_a_part(
    readings(periods, id),
    before.reading.exact(),
    reading,
    after.reading.exact(),
  )
  fraction.adding_a_part(
    uncertainties(periods, id),
    before.uncertainty.exact(),
    error,
    after.uncertainty.exact(),
  )
}

proof fn dividing(
  periods: [Period],
  id: NodeId,
  sum: Measurement,
  share: Ratio,
  mean: Measurement,
) {
  spec exact_share = whole(periods.size).inverse()

  require is_sum(sum, periods, id), share.exact().equals(exact_share)
  require mean.reading.exact().equals(sum.reading.exact().times(share.exact()))
  require mean.uncertainty.exact().equals(sum.uncertainty.exact().times(share.exact()))

  claim is_share(sum, periods, id, whole(1)) and is_share(mean, periods, id, exact_share)

  fraction.product_of_equals(
    mean.reading.exact(),
    sum.reading.exact(),
    share.exact(),
    total(readings(periods, id)),
    exact_share,
  )
  fraction.product_of_equals(
    mean.uncertainty.exact(),
    sum.uncertainty.exact(),
    share.exact(),
    total(uncertainties(periods, id)),
    exact_share,
  )
}
