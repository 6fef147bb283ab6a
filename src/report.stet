// Lays out the report on a model's balances.
import unicode
import ./checker { Balance, Model }
import ./decimals
import ./estimate { Estimate, Verdict, squared_contribution }
import ./network { Term }

table verdict_text(verdict: Verdict) -> Str {
  :loss            => "LOSS"
  :not_significant => "not significant"
  :gain            => "gain: check the meters"
}

// A table with a row for each balance, and a count of the losses.
pub fn summary(model: Model) -> Text {
  var rows: List<List<Text>> = [["balance", "value", "uncertainty", "threshold", "unit", "verdict"]]
  var losses = 0
  for balance in model.balances {
    (estimate, verdict) = model.assess(balance)
    if verdict == :loss { losses += 1 }
    places = places_to_show(estimate)
    rows.push([
      balance.name,
      decimals.fixed(estimate.value, places),
      "± {decimals.fixed_root(estimate.variance, places)}",
      decimals.fixed_root(estimate.squared_threshold(model.multiple), places),
      "{balance.quantity.unit}",
      verdict_text(verdict),
    ])
  }

  table = unicode.format_table(rows, [:left, :right, :right, :right])
  count = "{losses} of {model.balances.size.with_noun("balance", "balances")}"
  "{table}\nFlagged for a loss above {decimals.exact(model.multiple)} × its uncertainty: {count}.\n"
}

// The uncertainty decides how many digits mean anything. If there's none, the value does.
fn places_to_show(estimate: Estimate) -> Size {
  decimals.places_for_root(
    if estimate.variance.is_zero() { estimate.value.squared() } else { estimate.variance }
  )
}

// Shows how a balance comes from its meters, with those that make it most uncertain first.
pub fn explanation(model: Model, balance: Balance) -> Text {
  by_meter = model.terms(balance)
  places = places_to_show(Estimate.of(by_meter))
  terms = by_meter.values().sorted_by(term => term.meter.name[..])
  counted = terms.filter(term => not term.coefficient.is_zero())
  canceled = terms.filter(term => term.coefficient.is_zero()).map(term => term.meter.name)

  var text = "\n{balance.name}, in {balance.quantity.unit}:\n"
  if not counted.is_empty() {
    for line in meter_table(counted, places).lines() { text.add("  {line}\n") }
  }

  if not canceled.is_empty() { text.add("  canceled: {canceled.join(", ")}\n") }
  text
}

fn meter_table(terms: [Term], places: Size) -> Text {
  var ranked = terms.map(term => (term, squared_contribution(term)))
  ranked.sort_with((a, b) => a.1.exceeds(b.1))

  var rows: List<List<Text>> = [
    ["meter", "coefficient", "reading", "uncertainty", "unit", "contribution"],
  ]
  for (term, square) in ranked {
    rows.push([
      term.meter.name,
      decimals.exact(term.coefficient),
      decimals.exact(term.meter.reading),
      "± {decimals.exact(term.meter.uncertainty)}",
      "{term.meter.unit}",
      "± {decimals.fixed_root(square, places)}",
    ])
  }

  unicode.format_table(rows, [:left, :right, :right, :right, :left, :right])
}
