import ./samples

fn measured(reading: Int, tolerance: Tolerance) -> Measurement {
  samples.meter("a", tolerance: tolerance).measure(Ratio(reading))
}

test "an uncertainty is an amount, or a percentage of the reading" {
  expect measured(250, each(Tolerance.amount(Ratio(5)), Tolerance.percentage(Ratio(2))))
    == Measurement { reading: Ratio(250), uncertainty: Ratio(5) }
}

test "a meter that ran backward still has a positive uncertainty" {
  expect measured(-50, :percentage(Ratio(2)))
    == Measurement { reading: Ratio(-50), uncertainty: Ratio(1) }
}
