// Lays out the report on a model's balances.
import unicode
import ./decimals
import ./estimate { Estimate, Verdict, squared_contribution }
import ./group
import ./model { Balance, Model }
import ./network { Measurements, NodeId, Term }
import ./ratio { Ratio }
import ./series { Series }

table verdict_text(verdict: Verdict) -> Str {
  :loss            => "LOSS"
  :not_significant => "not significant"
  :gain            => "gain: check the meters"
}

// Whether a row has the balance's name and unit, its true figures rounded, and its true verdict.
spec fn is_true_row(cells: [Text], model: Model, balance: Balance, measured: Measurements) -> Bool {
  opaque
  [name, value, uncertainty, threshold, unit, verdict] = cells else return false
  name == balance.name
    and unit == "{balance.quantity.unit}"
    and (verdict == "LOSS") == (model.true_verdict(balance, measured) == :loss)
    and (verdict == "not significant")
      == (model.true_verdict(balance, measured) == :not_significant)
    and any estimate: Estimate {
      estimate.value.exact().equals(model.true_value(balance, measured))
        and estimate.variance.exact().equals(model.true_variance(balance, measured))
        and if figures(estimate, model.multiple) returns rounded {
          rounded == (value, uncertainty, threshold)
        }
    }
}

// A table with a row for each balance and any sum, and a count of the balances' losses.
pub fn summary(model: Model, sum: group.Sum? = none) -> Text {
  claim before unicode.format_table(cells, _) {
    cells.size == model.balances.size + (if sum is none { 1 } else { 2 })
      and (every at, balance in model.balances {
        is_true_row(cells[at + 1], model, balance, model.typed)
      })
      and if sum?.balance is some(summed) {
        is_true_row(cells[cells.size - 1], model, summed, model.typed)
      }
  }

  claim last unicode.format_table returned laid_out and result.starts_with(laid_out)

  var rows: List<List<Text>> = [["balance", "value", "uncertainty", "threshold", "unit", "verdict"]]
  var losses = 0
  for done, balance in model.balances {
    invariant rows.size == done + 1 and every at in 0..done {
      is_true_row(rows[at + 1], model, model.balances[at], model.typed)
    }

    invariant losses
      == model.balances[..done].count(each => model.true_verdict(each, model.typed) == :loss)

    (cells, verdict) = row(model, balance, model.terms(balance), model.typed)
    if verdict == :loss { losses += 1 }
    rows.push(cells)
  }

  if sum?.balance is some(summed) {
    rows.push(row(model, summed, model.terms(summed), model.typed).0)
  }

  table = unicode.format_table(rows, [:left, :right, :right, :right])
  "{table}\n{last_line(model, count_of_losses(model, losses))}\n"
}

// Whether a row is a true one, but for the period's name after the balance's.
spec fn is_true_in(
  cells: [Text],
  period: Str,
  model: Model,
  balance: Balance,
  measured: Measurements,
) -> Bool {
  opaque
  cells.size >= 2
    and cells[1] == period
    and is_true_row(cells[..1] + cells[2..], model, balance, measured)
}

// Whether these are the balance's rows: one for each period, in order, and then the overall one.
spec fn are_rows_of(rows: [List<Text>], model: Model, balance: Balance, series: Series) -> Bool {
  opaque
  unit = balance.quantity.unit
  label = if unit.per is none { "total" } else { "mean" }
  rows.size == series.periods.size + 1
    and is_true_in(rows[rows.size - 1], label, model, balance, series.overall(unit))
    and every at, period in series.periods {
      is_true_in(rows[at], "{period.date}", model, balance, period.measured)
    }
}

// Whether `rows` is a heading, and then the rows of each of the first `count` balances.
spec fn lists_balances(rows: [List<Text>], count: Int, model: Model, series: Series) -> Bool {
  decreases rows.size

  if count == 0 { return rows.size == 1 }
  start = rows.size - series.periods.size - 1
  start >= 0
    and model.balances.get(count - 1) is some(last)
    and are_rows_of(rows[start..], model, last, series)
    and lists_balances(rows[..start], count - 1, model, series)
}

// A table in which each balance, and any sum, has a row for each period and an overall one. It ends
// with counts of the balances' losses.
pub fn summary_by_period(model: Model, series: Series, sum: group.Sum? = none) -> Text {
  claim before unicode.format_table(cells, _) {
    if sum?.balance is some(summed) {
      start = cells.size - series.periods.size - 1
      start >= 0
        and lists_balances(cells[..start], model.balances.size, model, series)
        and are_rows_of(cells[start..], model, summed, series)
    } else {
      lists_balances(cells, model.balances.size, model, series)
    }
  }

  claim last unicode.format_table returned laid_out and result.starts_with(laid_out)

  var rows: List<List<Text>> = [
    ["balance", "period", "value", "uncertainty", "threshold", "unit", "verdict"],
  ]
  var losses = Losses {}
  for balance in model.balances {
    (its_rows, its_losses) = rows_by_period(model, balance, series)
    rows.append(its_rows)
    losses.by_period += its_losses.by_period
    losses.overall += its_losses.overall
  }

  if sum?.balance is some(summed) { rows.append(rows_by_period(model, summed, series).0) }

  table = unicode.format_table(rows, [:left, :left, :right, :right, :right])
  by_period = "{losses.by_period} of {model.balances.size * series.periods.size} by period"
  overall = "{losses.overall} of {model.balances.size} overall"
  "{table}\n{last_line(model, "{by_period}, {overall}")}\n"
}

data Losses { by_period: Int = 0, overall: Int = 0 }

fn rows_by_period(model: Model, balance: Balance, series: Series) -> (List<List<Text>>, Losses) {
  claim are_rows_of(result.0, model, balance, series) and result.0.size == series.periods.size + 1

  terms = model.terms(balance)
  var rows = List<List<Text>>(), losses = Losses {}
  for done, period in series.periods {
    invariant rows.size == done and every at in 0..done {
      is_true_in(rows[at], "{series.periods[at].date}", model, balance, series.periods[at].measured)
    }

    (cells, verdict) = row(model, balance, terms, period.measured)
    if verdict == :loss { losses.by_period += 1 }
    rows.push(with_period(cells, "{period.date}"))
  }

  unit = balance.quantity.unit
  (cells, verdict) = row(model, balance, terms, series.overall(unit))
  if verdict == :loss { losses.overall += 1 }
  rows.push(with_period(cells, if unit.is_flow() { "mean" } else { "total" }))
  (rows, losses)
}

fn with_period(take cells: List<Text>, period: Str) -> List<Text> {
  claim result.size >= 2 and result[1] == period and result[..1] + result[2..] == old cells

  cells.insert(1, period)
  cells
}

fn row(
  model: Model,
  balance: Balance,
  terms: Map<NodeId, Term>,
  measured: Measurements,
) -> (List<Text>, Verdict) {
  proved require model.network.reduces_to(balance.quantity.node, terms)
  claim is_true_row(result.0, model, balance, measured)
  claim result.1 == model.true_verdict(balance, measured)

  (estimate, verdict) = model.assess(balance, terms, measured)
  (value, uncertainty, threshold) = figures(estimate, model.multiple)
  unit = "{balance.quantity.unit}"
  ([balance.name, value, uncertainty, threshold, unit, verdict_text(verdict)], verdict)
}

// The value, the uncertainty and the threshold, rounded alike.
fn figures(estimate: Estimate, multiple: Ratio) -> (Text, Text, Text) {
  places = places_to_show(estimate)
  (
    decimals.fixed(estimate.value, places),
    "± {decimals.fixed_root(estimate.variance, places)}",
    decimals.fixed_root(estimate.squared_threshold(multiple), places),
  )
}

// As in "1 of 3 balances".
fn count_of_losses(model: Model, losses: Int) -> Text {
  proved require losses
    == model.balances.count(each => model.true_verdict(each, model.typed) == :loss)

  noun = if model.balances.size == 1 { "balance" } else { "balances" }
  "{losses} of {model.balances.size} {noun}"
}

fn last_line(model: Model, count: Str) -> Text {
  "Flagged for a loss above {decimals.exact(model.multiple)} × its uncertainty: {count}."
}

// The uncertainty decides how many digits mean anything. If there's none, the value does.
fn places_to_show(estimate: Estimate) -> Size {
  decimals.places_for_root(
    if estimate.variance.is_zero() { estimate.value.squared() } else { estimate.variance }
  )
}

// Shows how a balance comes from its meters, with those that make it most uncertain first.
pub fn explanation(model: Model, balance: Balance, measured: Measurements) -> Text {
  terms = model.terms(balance)
  places = places_to_show(Estimate.of(terms, measured))
  ids = terms.keys().sorted_by(id => terms[id].meter.name[..])
  counted = ids.filter(id => not terms[id].coefficient.is_zero())
  canceled = ids.filter(id => terms[id].coefficient.is_zero()).map(id => terms[id].meter.name)

  var text = "\n{balance.name}, in {balance.quantity.unit}:\n"
  if not counted.is_empty() {
    for line in meter_table(counted, terms, measured, places).lines() { text.add("  {line}\n") }
  }

  if not canceled.is_empty() { text.add("  canceled: {canceled.join(", ")}\n") }
  text
}

fn meter_table(
  ids: [NodeId],
  terms: Map<NodeId, Term>,
  measured: Measurements,
  places: Size,
) -> Text {
  var ranked = ids.map(id => (id, squared_contribution(terms[id], measured[id])))
  ranked.sort_with((a, b) => a.1.exceeds(b.1))

  var rows: List<List<Text>> = [
    ["meter", "coefficient", "reading", "uncertainty", "unit", "contribution"],
  ]
  for (id, square) in ranked {
    term = terms[id]
    rows.push([
      term.meter.name,
      decimals.exact(term.coefficient),
      decimals.exact(measured[id].reading),
      "± {decimals.exact(measured[id].uncertainty)}",
      "{term.meter.unit}",
      "± {decimals.fixed_root(square, places)}",
    ])
  }

  unicode.format_table(rows, [:left, :right, :right, :right, :left, :right])
}
