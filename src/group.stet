// Finds the group of balances that `--sum` names, or else what's wrong with the names.
import unicode
import ./checker { Balance }
import ./problems { Problem }

// A wrong name has no place in the file, but a balance in the wrong unit does.
pub type Refusal = wrong_names(List<Text>) | mismatch(Problem)

// The names between the commas, in the form that the file's names are kept in.
pub fn split(listed: Str) -> List<Text> {
  listed.split(',').map(name => unicode.nfc(unicode.trim(name)))
}

// Returns the named balances in the file's order, so nothing later can depend on the names' order.
pub fn members(names: [Text], balances: [Balance]) -> List<Balance> {
  mistakes = wrong_names(names, balances)
  if not mistakes.is_empty() { fail Refusal.wrong_names(mistakes) }

  wanted = Set.of(names)
  chosen = balances.filter(balance => wanted.has(balance.name))
  for balance in chosen {
    if balance.quantity.unit != chosen[0].quantity.unit {
      fail Refusal.mismatch(mismatch(chosen[0], balance))
    }
  }

  chosen
}

// Returns a message for each name that's empty, repeated or not a balance's.
fn wrong_names(names: [Text], balances: [Balance]) -> List<Text> {
  known = Set.of(balances.map(balance => balance.name))
  var seen = Set<Text>(), messages = Set<Text>()
  for name in names {
    if not known.has(name) {
      messages.add(
        if name.is_empty() { "a name is empty" } else { "there's no balance named `{name}`" }
      )
    } else if seen.has(name) {
      messages.add("`{name}` is given twice")
    }

    seen.add(name)
  }

  messages.keys()
}

fn mismatch(first: Balance, other: Balance) -> Problem {
  (wanted, found) = (first.quantity.unit, other.quantity.unit)
  advice = if wanted.is_flow() == found.is_flow() {
    "convert its formula with `(…) as {wanted}`"
  } else {
    "a volume and a flow can't be combined"
  }

  Problem {
    span: other.span,
    message: "mismatched units: `--sum` can't add `{other.name}`, in {found}, to `{first.name}`, "
      + "in {wanted}; {advice}",
  }
}
