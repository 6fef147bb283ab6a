// A table's periods, and what each meter measured over all of them.
import ./estimate { is_scaled, reading_of, uncertainty_of }
import ./fraction { Fraction, total, whole }
import ./meters { Measurement }
import ./model { Balance, Model }
import ./network { Measurements, NodeId }
import ./periods { Period }
import ./ratio { Ratio }
import ./units { Unit }

part proofs/series

pub type Series { pub readonly periods: List<Period>, totals: Measurements, means: Measurements }
  claim @periods.size > 0
  claim is_overall(@totals, @periods, whole(1))
  claim is_overall(@means, @periods, whole(@periods.size).inverse())

spec fn readings(periods: [Period], id: NodeId) -> [Fraction] {
  periods.map(period => reading_of(period.measured, id))
}

spec fn uncertainties(periods: [Period], id: NodeId) -> [Fraction] {
  periods.map(period => uncertainty_of(period.measured, id))
}

// Whether the reading and the uncertainty are each `share` of the plain sum of the meter's.
spec fn is_share(overall: Measurement, periods: [Period], id: NodeId, share: Fraction) -> Bool {
  overall.reading.exact().equals(total(readings(periods, id)).times(share))
    and overall.uncertainty.exact().equals(total(uncertainties(periods, id)).times(share))
}

pub spec fn is_overall(overall: Measurements, periods: [Period], share: Fraction) -> Bool {
  periods.size > 0
    and (every id: NodeId { overall.has(id) == periods[0].measured.has(id) })
    and every id, measurement in overall { is_share(measurement, periods, id, share) }
}

// A volume's sums are taken whole, and a flow's are divided by the number of periods.
pub spec fn share_for(unit: Unit, count: Int) -> Fraction {
  if unit.per is none { whole(1) } else { whole(count).inverse() }
}

// Each period has measured the same meters.
pub fn Series.new(take periods: List<Period>) -> Series {
  require not periods.is_empty()
  claim identical(result.periods, old periods)

  share = Ratio(1).divided_by(Ratio(periods.size)) else panic("there's a period")
  var totals: Measurements = Map(), means: Measurements = Map()
  ids = periods[0].measured.keys()
  for done, id in ids {
    invariant every other: NodeId {
      totals.has(other) == ids[..done].has(other) and means.has(other) == totals.has(other)
    }

    invariant every other, sum in totals { is_share(sum, periods, other, whole(1)) }
    invariant every other, mean in means {
      is_share(mean, periods, other, whole(periods.size).inverse())
    }

    sum = add_up(periods, id)
    mean = Measurement {
      reading: sum.reading.times(share),
      uncertainty: sum.uncertainty.times(share),
    }

    proof dividing(periods, id, sum, share, mean)
    means[id] = mean
    totals[id] = sum
  }

  Series { periods, totals, means }
}

// The measurements for the overall row of a balance in `unit`.
pub fn Series.overall(self, unit: Unit) -> read Measurements {
  claim is_overall(result, @periods, share_for(unit, @periods.size))

  if unit.is_flow() { @means } else { @totals }
}

// A meter that reads high does so every day, so its uncertainties add plainly, not in quadrature.
fn add_up(periods: [Period], id: NodeId) -> Measurement {
  claim is_sum(result, periods, id)

  var sum = Measurement { reading: Ratio(0), uncertainty: Ratio(0) }
  for done, period in periods {
    measurement = period.measured.get(id) else panic("a meter wasn't measured")
    spec before = sum
    sum.reading = sum.reading.plus(measurement.reading)
    sum.uncertainty = sum.uncertainty.plus(measurement.uncertainty)
    proof adding_a_period(periods[..done + 1], id, before, sum)
  }

  sum
}
