// A table's periods, and what each meter measured over all of them.
import ./meters { Measurement }
import ./network { Measurements, NodeId }
import ./periods { Period }
import ./ratio { Ratio }
import ./units { Unit }

pub type Series { pub readonly periods: List<Period>, totals: Measurements, means: Measurements }

// Each period has measured the same meters.
pub fn Series.new(take periods: List<Period>) -> Series {
  require not periods.is_empty()

  share = Ratio(1).divided_by(Ratio(periods.size)) else panic("there's a period")
  var totals: Measurements = Map(), means: Measurements = Map()
  for id, _ in periods[0].measured {
    sum = add_up(periods, id)
    means[id] = Measurement {
      reading: sum.reading.times(share),
      uncertainty: sum.uncertainty.times(share),
    }

    totals[id] = sum
  }

  Series { periods, totals, means }
}

// The measurements for the overall row of a balance in `unit`.
pub fn Series.overall(self, unit: Unit) -> read Measurements {
  if unit.is_flow() { @means } else { @totals }
}

// A meter that reads high does so every day, so its uncertainties add plainly, not in quadrature.
fn add_up(periods: [Period], id: NodeId) -> Measurement {
  var reading = Ratio(0), uncertainty = Ratio(0)
  for period in periods {
    measurement = period.measured.get(id) else panic("a meter wasn't measured")
    reading = reading.plus(measurement.reading)
    uncertainty = uncertainty.plus(measurement.uncertainty)
  }

  Measurement { reading, uncertainty }
}
