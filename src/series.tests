import time { Date }
import ./decimals

// One meter reads 10 ± 3, then -4 ± 4, and then 1 ± 2, on days that are unevenly spaced.
fn overall_in(symbol: Str) -> Text {
  days = [(1, 10, 3), (2, -4, 4), (30, 1, 2)].map(((day, reading, uncertainty)) => Period {
    date: Date.of(2027, 1, day) else panic("not a date"),
    measured: Map.of_pairs([
      (7, Measurement { reading: Ratio(reading), uncertainty: Ratio(uncertainty) }),
    ]),
  })

  series = Series(days)
  sum = series.overall(Unit.parse(symbol) else panic("not a unit"))[7]
  "{decimals.exact(sum.reading)} ± {decimals.exact(sum.uncertainty)}"
}

test "for a volume, a meter's readings add up, and so do its uncertainties" {
  expect overall_in("m3") == "7 ± 9"
}

test "for a flow, both sums are divided by the number of periods, whatever their lengths" {
  expect overall_in("m3/d") == "7/3 ± 3"
}
