// Follows the names in a sound file's formulas, to warn of what's likely a slip. Only names count,
// and not coefficients, so a meter that cancels or is multiplied by 0 is still used.
import ./problems { Problem }
import ./syntax { Definition }

// Returns a warning for each meter that no balance uses, and for each balance that two or more of
// those in `summed` include, in the file's order.
pub fn warnings(definitions: [Definition], summed: [Text]) -> List<Problem> {
  uses = direct_uses(definitions)
  named = Set.of(summed)
  user = first_includers(uses, positions_where(definitions, each => each.is_balance()))
  is_shared = included_twice(uses, positions_where(definitions, each => named.has(each.name)))

  var found = List<Problem>()
  for at, definition in definitions {
    if definition.body is :meter(_) and user[at] is none { found.push(unused(definition)) }
    if definition.is_balance() and is_shared[at] { found.push(counted_twice(definition)) }
  }

  found
}

fn unused(meter: Definition) -> Problem {
  Problem { span: meter.span, message: "no balance uses the meter `{meter.name}`" }
}

fn counted_twice(balance: Definition) -> Problem {
  Problem {
    span: balance.span,
    message: "the sum may count `{balance.name}` twice, since two or more of the named balances include it",
  }
}

fn positions_where(
  definitions: [Definition],
  is_wanted: pure fn(Definition) -> Bool,
) -> List<Size> {
  var positions = List<Size>()
  for at, definition in definitions {
    if is_wanted(definition) { positions.push(at) }
  }

  positions
}

// For each definition, the positions of those that it mentions.
fn direct_uses(definitions: [Definition]) -> List<List<Size>> {
  var positions = Map<Text, Size>()
  for at, definition in definitions { positions[definition.name] = at }
  definitions.map(definition => positions_used(definition, positions))
}

fn positions_used(definition: Definition, positions: Map<Text, Size>) -> List<Size> {
  :formula(formula) = definition.body else return []
  var used = List<Size>()
  for step in formula.steps {
    if step.action is :name(name) { used.push(positions[name]) }
  }

  used
}

// Two roots include a definition if the first that does isn't also the last. Following each root by
// itself could take quadratic time.
fn included_twice(uses: [List<Size>], roots: [Size]) -> List<Bool> {
  from_start = first_includers(uses, roots)
  from_end = first_includers(uses, roots.reversed())
  List.filled_by(uses.size, at => {
    from_start[at] is some(before)
      and from_end[at] is some(after)
      and before + after + 1 < roots.size
  })
}

// For each definition, returns the index in `roots` of the first that includes it, if any does.
fn first_includers(uses: [List<Size>], roots: [Size]) -> List<Size?> {
  var first: List<Size?> = List.filled(uses.size, none)
  for index, root in roots {
    var pending: List<Size> = [root]
    while pending.pop() is some(at) {
      if first[at] is not none { continue }
      first[at] = index
      pending.extend(uses[at])
    }
  }

  first
}
