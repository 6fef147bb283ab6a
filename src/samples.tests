// A meter for tests that don't start from a file.
import ./meters { Meter, Tolerance }
import ./problems { start_of_file }
import ./ratio { Ratio }
import ./units { Unit }

pub fn meter(
  name: Str,
  unit: Unit = Unit { volume: :cubic_metre },
  tolerance: Tolerance = :amount(Ratio(1)),
) -> Meter {
  Meter { name, span: start_of_file, source: :typed(Ratio(1)), tolerance, unit }
}
