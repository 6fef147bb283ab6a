// Follows the names in a sound file's formulas, to warn of what's likely a slip. Only names count,
// and not coefficients, so a meter that cancels or is multiplied by 0 is still used.
import ./names
import ./problems { Problem }
import ./syntax { Definition }

// Returns a warning for each meter that no balance uses, and for each balance that two or more of
// those in `summed` include, in the file's order.
pub fn warnings(definitions: [Definition], summed: [Text]) -> List<Problem> {
  var positions = Map<Text, Size>(), balances = List<Text>()
  for position, definition in definitions {
    positions[definition.name] = position
    if definition.is_balance() { balances.push(definition.name) }
  }

  used = first_includers(definitions, positions, balances)
  shared = included_twice(definitions, positions, summed)
  definitions.filter_map(each => if each.body is :meter(_) and not used.has(each.name) {
    unused(each)
  } else if each.is_balance() and shared.has(each.name) {
    counted_twice(each)
  } else {
    none
  })
}

fn unused(meter: Definition) -> Problem {
  Problem { span: meter.span, message: "no balance uses the meter `{meter.name}`" }
}

fn counted_twice(balance: Definition) -> Problem {
  Problem {
    span: balance.span,
    message: "the sum may count `{balance.name}` twice, since two or more of the named balances include it",
  }
}

// Two roots include a name if the first that does isn't also the last. Following each root by
// itself could take quadratic time.
fn included_twice(
  definitions: [Definition],
  positions: Map<Text, Size>,
  roots: [Text],
) -> Set<Text> {
  from_end = first_includers(definitions, positions, roots.reversed())
  var shared = Set<Text>()
  for name, first in first_includers(definitions, positions, roots) {
    last = roots.size - 1 - from_end[name]
    if first != last { shared.add(name) }
  }

  shared
}

// For each name that a root includes, returns the position in `roots` of the first that does. A
// definition includes itself and all that it uses, however indirectly.
fn first_includers(
  definitions: [Definition],
  positions: Map<Text, Size>,
  roots: [Text],
) -> Map<Text, Size> {
  var first = Map<Text, Size>()
  for at, root in roots {
    var pending: List<Text> = [root]
    while pending.pop() is some(name) {
      if first.has(name) { continue }
      first[name] = at
      for (used, _) in names.names_used(definitions[positions[name]]) { pending.push(used) }
    }
  }

  first
}
