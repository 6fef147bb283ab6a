// Finds the group of balances that `--sum` names, or else what's wrong with the names.
import unicode
import ./checker { Balance }
import ./problems { Problem }

// A wrong name has no place in the file, but a balance in the wrong unit does.
pub type Refusal = wrong_names(List<Text>) | mismatch(Problem)

// The names between the commas, in the form that the file's names are kept in.
pub fn split(listed: Str) -> List<Text> {
  listed.split(',').map(name => unicode.nfc(unicode.trim(name)))
}

// Whether each name is a balance's, none comes twice, and all those balances have one unit.
spec fn is_group(names: [Text], balances: [Balance]) -> Bool {
  are_right(names, balances) and every a in balances {
    every b in balances {
      if names.has(a.name) and names.has(b.name) { a.quantity.unit == b.quantity.unit }
    }
  }
}

spec fn are_right(names: [Text], balances: [Balance]) -> Bool {
  names.all_distinct(name => name) and every name in names {
    any balance in balances { balance.name == name }
  }
}

// Returns the named balances in the file's order, so nothing later can depend on the names' order.
pub fn members(names: [Text], balances: [Balance]) -> List<Balance> {
  claim succeeds == is_group(names, balances)
  claim if succeeds {
    result == balances.filter(balance => names.has(balance.name))
  }

  mistakes = wrong_names(names, balances)
  if not mistakes.is_empty() { fail Refusal.wrong_names(mistakes) }

  wanted = Set.of(names)
  chosen = balances.filter(balance => wanted.has(balance.name))
  for balance in chosen {
    if balance.quantity.unit != chosen[0].quantity.unit {
      fail Refusal.mismatch(mismatch(chosen[0], balance))
    }
  }

  chosen
}

pub proof fn order_is_ignored(names: [Text], reordered: [Text], balances: [Balance]) {
  require is_permutation(names, reordered)
  claim is_group(names, balances) == is_group(reordered, balances)
  claim if members(names, balances) returns chosen and members(reordered, balances) returns other {
    chosen == other
  }

  filter_same(balances, balance => names.has(balance.name), balance => reordered.has(balance.name))
}

// Returns a message for each name that's empty, repeated or not a balance's.
fn wrong_names(names: [Text], balances: [Balance]) -> List<Text> {
  claim result.is_empty() == are_right(names, balances)

  known = Set.of(balances.map(balance => balance.name))
  var seen = Set<Text>(), messages = Set<Text>()
  for done, name in names {
    invariant every other: Text { seen.has(other) == names[..done].has(other) }
    invariant messages.is_empty() == are_right(names[..done], balances)

    if not known.has(name) {
      messages.add(
        if name.is_empty() { "a name is empty" } else { "there's no balance named `{name}`" }
      )
    } else if seen.has(name) {
      messages.add("`{name}` is given twice")
    }

    seen.add(name)
  }

  messages.keys()
}

fn mismatch(first: Balance, other: Balance) -> Problem {
  (wanted, found) = (first.quantity.unit, other.quantity.unit)
  advice = if wanted.is_flow() == found.is_flow() {
    "convert its formula with `(…) as {wanted}`"
  } else {
    "a volume and a flow can't be combined"
  }

  Problem {
    span: other.span,
    message: "mismatched units: `--sum` can't add `{other.name}`, in {found}, to `{first.name}`, "
      + "in {wanted}; {advice}",
  }
}
