// A meter for tests that don't start from a file.
import ./meters { Meter, Tolerance }
import ./problems { Span }
import ./ratio { Ratio }
import ./units { Unit }

pub fn meter(
  name: Str,
  unit: Unit = Unit { volume: :cubic_metre },
  tolerance: Tolerance = :amount(Ratio(1)),
) -> Meter {
  span = Span { start: 0, end: 0, line: 1, column: 1 }
  Meter { name, span, source: :typed(Ratio(1)), tolerance, unit }
}
