// Follows the names in a sound file's formulas, to warn of what's likely a slip. Only names count,
// and not coefficients, so a meter that cancels or is multiplied by 0 is still used.
import ./names { are_in_range, are_uses }
import ./problems { Problem }
import ./syntax { Definition }

part proofs/usage

// Whether the definition at `user` leads to the one at `used`, by at most `steps` mentions.
spec fn leads_to(definitions: [Definition], user: Int, used: Int, steps: Int) -> Bool {
  decreases steps

  if used < 0 or used >= definitions.size { return false }
  user == used
    or steps > 0 and any between in 0..definitions.size {
      leads_to(definitions, user, between, steps - 1)
        and definitions[between].mentions(definitions[used].name)
    }
}

// An `any` over plain Ints would stop at 64 bits.
spec data Steps { count: Int }

// A definition includes itself and all that it uses, however indirectly.
spec fn includes(definitions: [Definition], user: Int, used: Int) -> Bool {
  any steps: Steps { leads_to(definitions, user, used, steps.count) }
}

spec fn is_used(definitions: [Definition], at: Int) -> Bool {
  any user, balance in definitions { balance.is_balance() and includes(definitions, user, at) }
}

spec fn is_shared(definitions: [Definition], summed: [Text], at: Int) -> Bool {
  any one, a in definitions {
    any other, b in definitions {
      one != other
        and summed.has(a.name)
        and summed.has(b.name)
        and includes(definitions, one, at)
        and includes(definitions, other, at)
    }
  }
}

// The warnings that are due for the first `count` definitions.
pub spec fn due(definitions: [Definition], summed: [Text], count: Int) -> [Problem] {
  decreases count

  last = definitions.get(count - 1) else return []
  earlier = due(definitions, summed, count - 1)
  if last.body is :meter(_) and not is_used(definitions, count - 1) {
    earlier + [unused(last)]
  } else if last.is_balance() and is_shared(definitions, summed, count - 1) {
    earlier + [counted_twice(last)]
  } else {
    earlier
  }
}

// Returns a warning for each meter that no balance uses, and for each balance that two or more of
// those in `summed` include, in the file's order.
pub fn warnings(definitions: [Definition], uses: [List<Size>], summed: [Text]) -> List<Problem> {
  proved require are_uses(definitions, uses)
  claim result == due(definitions, summed, definitions.size)

  named = Set.of(summed)
  balances = positions_where(definitions, each => each.is_balance())
  members = positions_where(definitions, each => named.has(each.name))
  user = first_includers(uses, balances)
  twice = included_twice(uses, members)
  proof following_names(definitions, uses)
  prove every at in 0..definitions.size { (user[at] is not none) == is_used(definitions, at) }
  prove every at in 0..definitions.size { twice[at] == is_shared(definitions, summed, at) }

  var found = List<Problem>()
  for at, definition in definitions {
    // The warnings so far are those that are due for the definitions so far.
    invariant found == due(definitions, summed, at)

    if definition.body is :meter(_) and user[at] is none { found.push(unused(definition)) }
    if definition.is_balance() and twice[at] { found.push(counted_twice(definition)) }
  }

  found
}

fn unused(meter: Definition) -> Problem {
  Problem { span: meter.span, message: "no balance uses the meter `{meter.name}`" }
}

fn counted_twice(balance: Definition) -> Problem {
  Problem {
    span: balance.span,
    message: "the sum may count `{balance.name}` twice, since two or more of the named balances include it",
  }
}

fn positions_where(
  definitions: [Definition],
  is_wanted: pure fn(Definition) -> Bool,
) -> List<Size> {
  claim every at in result { at < definitions.size and is_wanted(definitions[at]) }
  claim every at, definition in definitions {
    if is_wanted(definition) { result.has(at) }
  }

  claim every later in 0..result.size {
    every earlier in 0..later { result[earlier] < result[later] }
  }

  var positions = List<Size>()
  for at, definition in definitions {
    if is_wanted(definition) { positions.push(at) }
  }

  positions
}

// Two roots include a definition if the first that does isn't also the last. Following each root by
// itself could take quadratic time.
fn included_twice(uses: [List<Size>], roots: [Size]) -> List<Bool> {
  proved require are_in_range(uses) and every root in roots { root < uses.size }
  claim result.size == uses.size and every at in 0..uses.size {
    result[at] == any later in 0..roots.size {
      any earlier in 0..later {
        reaches(uses, roots[earlier], at) and reaches(uses, roots[later], at)
      }
    }
  }

  from_start = first_includers(uses, roots)
  from_end = first_includers(uses, roots.reversed())
  List.filled_by(uses.size, at => {
    from_start[at] is some(before)
      and from_end[at] is some(after)
      and before + after + 1 < roots.size
  })
}

// For each definition, returns the index in `roots` of the first that includes it, if any does.
fn first_includers(uses: [List<Size>], roots: [Size]) -> List<Size?> {
  proved require are_in_range(uses) and every root in roots { root < uses.size }
  claim result.size == uses.size and are_reached(uses, roots, result)
  claim every index, root in roots {
    every at in 0..uses.size {
      if reaches(uses, root, at) { is_found_by(result, at, index) }
    }
  } by {
    finding_all(uses, result, root, index)
  }

  var first: List<Size?> = List.filled(uses.size, none)
  for index, root in roots {
    // What's been found uses nothing that hasn't been, so a later root needn't follow it again.
    invariant is_closed(uses, first)

    var pending: List<Size> = [root]
    while pending.pop() is some(at) {
      invariant is_found_by(first, root, index) or pending.has(root)
      invariant every user, label in first {
        if label is some(by) {
          every used in uses[user] {
            is_found_by(first, used, by) or by == index and pending.has(used)
          }
        }
      }

      if first[at] is not none { continue }
      proof one_more_step(uses, root, at)
      first[at] = index
      pending.extend(uses[at])
    }
  }

  first
}
