// Lays out the report on a model's balances.
import unicode
import ./checker { Balance, Model }
import ./decimals
import ./estimate { Estimate, Verdict }

table verdict_text(verdict: Verdict) -> Str {
  :loss            => "LOSS"
  :not_significant => "not significant"
  :gain            => "gain: check the meters"
}

// A table with a row for each balance, and a count of the losses.
pub fn summary(model: Model) -> Text {
  var rows: List<List<Text>> = [["balance", "value", "uncertainty", "threshold", "unit", "verdict"]]
  var losses = 0
  for balance in model.balances {
    estimate = Estimate.of(model.terms(balance))
    verdict = estimate.verdict(model.multiple)
    if verdict == :loss { losses += 1 }
    places = places_to_show(estimate)
    rows.push([
      balance.name,
      decimals.fixed(estimate.value, places),
      "± {decimals.fixed_root(estimate.variance, places)}",
      decimals.fixed_root(estimate.squared_threshold(model.multiple), places),
      "{balance.quantity.unit}",
      verdict_text(verdict),
    ])
  }

  table = unicode.format_table(rows, [:left, :right, :right, :right])
  count = "{losses} of {model.balances.size.with_noun("balance", "balances")}"
  "{table}\nFlagged for a loss above {decimals.exact(model.multiple)} × its uncertainty: {count}.\n"
}

// The uncertainty decides how many digits mean anything. If there's none, the value does.
fn places_to_show(estimate: Estimate) -> Size {
  decimals.places_for_root(
    if estimate.variance.is_zero() { estimate.value.squared() } else { estimate.variance }
  )
}
