// A meter as it's declared, and what it measures in one period.
import ./fraction { Fraction, whole }
import ./problems { Span }
import ./ratio { Ratio }
import ./units { Unit }

// `span` is the name's.
pub data Meter { name: Text, span: Span, source: Source, tolerance: Tolerance, unit: Unit }

pub type Source =
  | typed(Ratio)
  | column(ColumnKind, Span)  // in the table, with the place of the word that says so

// A logged cell is a period's reading, and a register's is a running count.
pub type ColumnKind = logged | register

// A meter's uncertainty as it's declared. An amount is in the meter's unit.
pub type Tolerance = amount(Ratio) | percentage(Ratio)

// Both are in the meter's unit.
pub data Measurement { reading: Ratio, uncertainty: Ratio }

// A percentage is of the reading's size, so a meter that ran backward has a positive uncertainty.
pub spec fn Tolerance.at(self, reading: Fraction) -> Fraction {
  size = Fraction { top: reading.top.abs(), bottom: reading.bottom }
  match self {
    :amount(amount) => amount.exact()
    :percentage(percentage) => size.times(percentage.exact()).over(whole(100))
  }
}

// Whether `measurement` has that reading, and the uncertainty that's declared for it.
pub spec fn Meter.measures(self, reading: Ratio, measurement: Measurement) -> Bool {
  measurement.reading == reading
    and measurement.uncertainty.exact().equals(@tolerance.at(reading.exact()))
}

pub fn Meter.measure(self, reading: Ratio) -> Measurement {
  claim @measures(reading, result)

  uncertainty = match @tolerance {
    :amount(amount) => amount
    :percentage(percentage) => percent_of(reading.abs(), percentage)
  }

  Measurement { reading, uncertainty }
}

fn percent_of(size: Ratio, percentage: Ratio) -> Ratio {
  claim result.exact().equals(size.exact().times(percentage.exact()).over(whole(100)))

  hundredths = size.times(percentage)
  share = hundredths.divided_by(Ratio(100)) else panic("100 isn't zero")
  spec hundredth = whole(100).inverse()
  proof fraction.product_of_equals(
    share.exact(),
    hundredths.exact(),
    hundredth,
    size.exact().times(percentage.exact()),
    hundredth,
  )
  share
}
