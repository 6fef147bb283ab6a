// `--sum`: finds the group of balances that it names and adds them up, or else says what's wrong.
import unicode
import ./estimate
import ./fraction { Fraction, total }
import ./model { Balance, Model }
import ./network { Measurements, Network, NodeId }
import ./problems { Problem }
import ./quantities { Quantity }

part proofs/group

// The names that were given, and what they add up to. That isn't among the model's balances.
pub type Sum { pub readonly names: List<Text>, pub readonly balance: Balance }

// A wrong name has no place in the file, but a balance in the wrong unit does.
pub type Refusal = wrong_names(List<Text>) | mismatch(Problem)

// The names between the commas, in the form that the file's names are kept in.
pub fn split(listed: Str) -> List<Text> {
  listed.split(',').map(name => unicode.nfc(unicode.trim(name)))
}

// Adds up the named balances as a formula would, so that the meters they share cancel.
pub fn add_sum(edit model: Model, names: [Text]) -> Sum {
  proved require names.size > 0
  claim succeeds == is_group(names, old model.balances)

  // The sum has its members' unit, and each meter's net coefficient is the total of theirs.
  spec named = (old model).balances.filter(balance => names.has(balance.name))
  claim if succeeds {
    result.names == names
      and result.balance.name == "(sum)"
      and (every member in named { member.quantity.unit == result.balance.quantity.unit })
      and is_total(model.network, result.balance.quantity.node, old model.network, named)
  }

  // Asking for a sum changes no balance's figures or verdict, whatever the meters read.
  claim model.balances == old model.balances
    and model.typed == old model.typed
    and model.multiple == old model.multiple
  claim every balance in model.balances {
    every measured: Measurements {
      model.true_value(balance, measured) == (old model).true_value(balance, measured)
        and model.true_variance(balance, measured) == (old model).true_variance(balance, measured)
        and model.true_verdict(balance, measured) == (old model).true_verdict(balance, measured)
    }
  } by {
    estimate.adding_formulas(old model.network, model.network, measured, balance.quantity.node)
  }

  chosen = find_members(names, model)
  quantity = Quantity { node: add_up(edit model, chosen), unit: chosen[0].quantity.unit }
  Sum { names, balance: Balance { name: "(sum)", quantity } }
}

// ## Finding the members

// Whether each name is a balance's, none comes twice, and all those balances have one unit.
spec fn is_group(names: [Text], balances: [Balance]) -> Bool {
  are_right(names, balances) and every a in balances {
    every b in balances {
      if names.has(a.name) and names.has(b.name) { a.quantity.unit == b.quantity.unit }
    }
  }
}

spec fn are_right(names: [Text], balances: [Balance]) -> Bool {
  names.all_distinct(name => name) and every name in names {
    any balance in balances { balance.name == name }
  }
}

// Returns the named balances in the file's order, so nothing later can depend on the names' order.
fn find_members(names: [Text], model: Model) -> List<Balance> {
  claim succeeds == is_group(names, model.balances)
  claim if succeeds {
    result == model.balances.filter(balance => names.has(balance.name))
  }

  mistakes = wrong_names(names, model.balances)
  if not mistakes.is_empty() { fail Refusal.wrong_names(mistakes) }

  wanted = Set.of(names)
  chosen = model.balances.filter(balance => wanted.has(balance.name))
  for balance in chosen {
    if balance.quantity.unit != chosen[0].quantity.unit {
      fail Refusal.mismatch(mismatch(model, chosen[0], balance))
    }
  }

  chosen
}

pub proof fn order_is_ignored(names: [Text], reordered: [Text], model: Model) {
  require is_permutation(names, reordered)
  claim is_group(names, model.balances) == is_group(reordered, model.balances)
  claim if find_members(names, model) returns chosen
      and find_members(reordered, model) returns other {
    chosen == other
  }

  filter_same(
    model.balances,
    balance => names.has(balance.name),
    balance => reordered.has(balance.name),
  )
}

// Returns a message for each name that's empty, repeated or not a balance's.
fn wrong_names(names: [Text], balances: [Balance]) -> List<Text> {
  claim result.is_empty() == are_right(names, balances)

  known = Set.of(balances.map(balance => balance.name))
  var seen = Set<Text>(), messages = Set<Text>()
  for done, name in names {
    invariant every other: Text { seen.has(other) == names[..done].has(other) }
    invariant messages.is_empty() == are_right(names[..done], balances)

    if not known.has(name) {
      messages.add(
        if name.is_empty() { "a name is empty" } else { "there's no balance named `{name}`" }
      )
    } else if seen.has(name) {
      messages.add("`{name}` is given twice")
    }

    seen.add(name)
  }

  messages.keys()
}

fn mismatch(model: Model, first: Balance, other: Balance) -> Problem {
  definition = model.definitions.first_where(each => each.name == other.name)
    else panic("a balance has no definition")
  (wanted, found) = (first.quantity.unit, other.quantity.unit)
  advice = if wanted.is_flow() == found.is_flow() {
    "convert its formula with `(…) as {wanted}`"
  } else {
    "a volume and a flow can't be combined"
  }

  Problem {
    span: definition.span,
    message: "mismatched units: `--sum` can't add `{other.name}`, in {found}, to `{first.name}`, "
      + "in {wanted}; {advice}",
  }
}

// ## Adding them up

// Whether each meter counts as often at `root` as it does in all of `earlier`'s `members` together.
spec fn is_total(network: Network, root: NodeId, earlier: Network, members: [Balance]) -> Bool {
  every meter: NodeId {
    network.coefficient(root, meter).equals(total(coefficients(earlier, members, meter)))
  }
}

spec fn coefficients(network: Network, members: [Balance], meter: NodeId) -> [Fraction] {
  members.map(member => network.coefficient(member.quantity.node, meter))
}

fn add_up(edit model: Model, members: [Balance]) -> NodeId {
  proved require members.size > 0
    and every member in members { member.quantity.node < model.network.nodes.size }
  claim model.network.only_adds_formulas(old model.network)
    and is_total(model.network, result, old model.network, members)

  spec start = model.network
  var node = members[0].quantity.node
  for at in 1..members.size {
    // `node` is the total of the members so far.
    invariant is_total(model.network, node, start, members[..at])

    spec before = model.network
    spec so_far = node
    node = model.add_formula(node, members[at].quantity.node)
    proof adding_a_member(start, members[..at + 1], before, so_far, model.network, node)
  }

  node
}
