// Why `reduce` is right. At every step, a meter's true coefficient is what `terms` lists for it,
// plus what the pending nodes still owe it.
part of network

spec fn weight_of(pending: Weights, id: NodeId) -> Fraction {
  if pending.get(id) is some(weight) { weight.exact() } else { whole(0) }
}

// Whether `after` is `before`, with `extra` added to the weight of one node.
spec fn is_raised(before: Weights, after: Weights, id: NodeId, extra: Fraction) -> Bool {
  weight_of(after, id).equals(weight_of(before, id).plus(extra)) and every other: NodeId {
    other == id or weight_of(after, other) == weight_of(before, other)
  }
}

// Whether the pending nodes exist, and come before each meter that has been visited.
spec fn is_ordered(network: Network, terms: Map<NodeId, Term>, pending: Weights) -> Bool {
  every id: NodeId {
    if pending.has(id) {
      id < network.nodes.size and every meter, _ in terms { id < meter }
    }
  }
}

// What the first `count` nodes will add to a meter's coefficient, when they're visited.
spec fn Network.owed_by_first(self, count: Size, pending: Weights, meter: NodeId) -> Fraction {
  if count == 0 { return whole(0) }
  last = count - 1
  share = weight_of(pending, last).times(@coefficient(last, meter))
  @owed_by_first(last, pending, meter).plus(share)
}

spec fn Network.owed(self, pending: Weights, meter: NodeId) -> Fraction {
  @owed_by_first(@nodes.size, pending, meter)
}

spec fn adds_up(
  network: Network,
  root: NodeId,
  terms: Map<NodeId, Term>,
  pending: Weights,
) -> Bool {
  every meter: NodeId {
    total = listed_coefficient(terms, meter).plus(network.owed(pending, meter))
    total.equals(network.coefficient(root, meter))
  }
}

// The moment when node `id` has been taken from `before`, which leaves `rest`.
spec data Visit {
  root: NodeId,
  id: NodeId,
  weight: Fraction,
  terms: Map<NodeId, Term>,
  before: Weights,
  rest: Weights,
}

spec fn Visit.is_sound(self, network: Network) -> Bool {
  @id < network.nodes.size
    and is_raised(@rest, @before, @id, @weight)
    and adds_up(network, @root, @terms, @before)
}

// ## What a change of weights does to the amount that's owed

proof fn nothing_owed(network: Network, count: Size, pending: Weights, meter: NodeId) {
  require every id: NodeId { not pending.has(id) }
  claim network.owed_by_first(count, pending, meter).top == 0

  if count > 0 { nothing_owed(network, count - 1, pending, meter) }
}

proof fn raising_owes_more(
  network: Network,
  count: Size,
  before: Weights,
  after: Weights,
  id: NodeId,
  extra: Fraction,
  meter: NodeId,
) {
  require is_raised(before, after, id, extra)

  spec earlier = network.owed_by_first(count, before, meter)
  spec later = network.owed_by_first(count, after, meter)
  spec more = extra.times(network.coefficient(id, meter))
  claim if count <= id { later == earlier } else { later.equals(earlier.plus(more)) }

  if count == 0 { return }
  last = count - 1
  raising_owes_more(network, last, before, after, id, extra, meter)
  others = network.owed_by_first(last, before, meter)
  coefficient = network.coefficient(last, meter)
  if last == id {
    raising_a_factor(others, weight_of(before, id), weight_of(after, id), extra, coefficient)
  } else if last > id {
    share = weight_of(before, last).times(coefficient)
    fraction.equal_sums(network.owed_by_first(last, after, meter), share, others.plus(more), share)
    fraction.sums_regroup(others, more, share)
  }
}

proof fn raising_a_factor(
  others: Fraction,
  before: Fraction,
  after: Fraction,
  extra: Fraction,
  factor: Fraction,
) {
  require after.equals(before.plus(extra))
  claim others.plus(after.times(factor))
    .equals(others.plus(before.times(factor)).plus(extra.times(factor)))

  spread = before.times(factor).plus(extra.times(factor))
  fraction.equal_sums(others, after.times(factor), others, spread)
}

// ## Each step of `reduce` keeps `adds_up` true

proof fn starting(
  network: Network,
  root: NodeId,
  terms: Map<NodeId, Term>,
  empty: Weights,
  pending: Weights,
) {
  require root < network.nodes.size, terms.is_empty(), every id: NodeId { not empty.has(id) }
  require is_raised(empty, pending, root, whole(1))
  claim adds_up(network, root, terms, pending)

  prove every meter: NodeId {
    whole(0).plus(network.owed(pending, meter)).equals(network.coefficient(root, meter))
  } by {
    nothing_owed(network, network.nodes.size, empty, meter)
    raising_owes_more(network, network.nodes.size, empty, pending, root, whole(1), meter)
    only_the_root(
      network.owed(empty, meter),
      network.owed(pending, meter),
      network.coefficient(root, meter),
    )
  }
}

proof fn only_the_root(zero: Fraction, owed: Fraction, coefficient: Fraction) {
  require zero.top == 0, owed.equals(zero.plus(whole(1).times(coefficient)))
  claim whole(0).plus(owed).equals(coefficient)
}

proof fn finishing(network: Network, root: NodeId, terms: Map<NodeId, Term>, pending: Weights) {
  require adds_up(network, root, terms, pending), every id: NodeId { not pending.has(id) }
  claim every meter: NodeId {
    listed_coefficient(terms, meter).equals(network.coefficient(root, meter))
  } by {
    nothing_owed(network, network.nodes.size, pending, meter)
    adding_zero(
      listed_coefficient(terms, meter),
      network.owed(pending, meter),
      network.coefficient(root, meter),
    )
  }
}

proof fn adding_zero(listed: Fraction, zero: Fraction, total: Fraction) {
  require zero.top == 0, listed.plus(zero).equals(total)
  claim listed.equals(total)
}

proof fn visiting_meter(network: Network, visit: Visit, terms: Map<NodeId, Term>) {
  require visit.is_sound(network), network.nodes[visit.id] is :meter(_)
  require not visit.terms.has(visit.id)
  require every meter: NodeId {
    listed_coefficient(terms, meter)
      == if meter == visit.id { visit.weight } else { listed_coefficient(visit.terms, meter) }
  }

  claim adds_up(network, visit.root, terms, visit.rest)

  prove every meter: NodeId {
    listed_coefficient(terms, meter)
      .plus(network.owed(visit.rest, meter))
      .equals(network.coefficient(visit.root, meter))
  } by {
    raising_owes_more(
      network, network.nodes.size, visit.rest, visit.before, visit.id, visit.weight, meter,
    )
    before = network.owed(visit.before, meter)
    rest = network.owed(visit.rest, meter)
    total = network.coefficient(visit.root, meter)
    if meter == visit.id {
      paying_in_full(before, rest, visit.weight, total)
    } else {
      paying_nothing(before, rest, visit.weight)
      fraction.substitute(rest, before, listed_coefficient(terms, meter), total)
    }
  }
}

proof fn paying_in_full(before: Fraction, rest: Fraction, weight: Fraction, total: Fraction) {
  require before.equals(rest.plus(weight.times(whole(1)))), whole(0).plus(before).equals(total)
  claim weight.plus(rest).equals(total)
}

proof fn paying_nothing(before: Fraction, rest: Fraction, weight: Fraction) {
  require before.equals(rest.plus(weight.times(whole(0))))
  claim rest.equals(before)
}

proof fn visiting_sum(network: Network, visit: Visit, halfway: Weights, after: Weights) {
  require visit.is_sound(network)
  require network.nodes[visit.id] is :sum(left, right)
    and is_raised(visit.rest, halfway, left, visit.weight)
    and is_raised(halfway, after, right, visit.weight)
  claim adds_up(network, visit.root, visit.terms, after)

  :sum(left, right) = network.nodes[visit.id] else return
  count = network.nodes.size
  prove every meter: NodeId {
    network.owed(after, meter).equals(network.owed(visit.before, meter))
  } by {
    raising_owes_more(network, count, visit.rest, visit.before, visit.id, visit.weight, meter)
    raising_owes_more(network, count, visit.rest, halfway, left, visit.weight, meter)
    raising_owes_more(network, count, halfway, after, right, visit.weight, meter)
    splitting_a_sum(
      network.owed(visit.before, meter),
      network.owed(visit.rest, meter),
      network.owed(halfway, meter),
      network.owed(after, meter),
      visit.weight,
      network.coefficient(left, meter),
      network.coefficient(right, meter),
    )
  }

  owing_the_same(network, visit, after)
}

proof fn splitting_a_sum(
  before: Fraction,
  rest: Fraction,
  halfway: Fraction,
  after: Fraction,
  weight: Fraction,
  left: Fraction,
  right: Fraction,
) {
  require before.equals(rest.plus(weight.times(left.plus(right))))
  require halfway.equals(rest.plus(weight.times(left))),
    after.equals(halfway.plus(weight.times(right)))
  claim after.equals(before)

  spread = weight.times(left).plus(weight.times(right))
  fraction.equal_sums(rest, weight.times(left.plus(right)), rest, spread)
  fraction.equals_is_transitive(
    before,
    rest.plus(weight.times(left.plus(right))),
    rest.plus(spread),
  )
  fraction.equal_sums(
    halfway,
    weight.times(right),
    rest.plus(weight.times(left)),
    weight.times(right),
  )
  fraction.sums_regroup(rest, weight.times(left), weight.times(right))
  fraction.equals_is_transitive(after, halfway.plus(weight.times(right)), rest.plus(spread))
}

proof fn visiting_scaled(network: Network, visit: Visit, scaled: Fraction, after: Weights) {
  require visit.is_sound(network)
  require network.nodes[visit.id] is :scaled(factor, operand)
    and scaled.equals(visit.weight.times(factor.exact()))
    and is_raised(visit.rest, after, operand, scaled)
  claim adds_up(network, visit.root, visit.terms, after)

  :scaled(factor, operand) = network.nodes[visit.id] else return
  count = network.nodes.size
  prove every meter: NodeId {
    network.owed(after, meter).equals(network.owed(visit.before, meter))
  } by {
    raising_owes_more(network, count, visit.rest, visit.before, visit.id, visit.weight, meter)
    raising_owes_more(network, count, visit.rest, after, operand, scaled, meter)
    moving_a_factor(
      network.owed(visit.before, meter),
      network.owed(visit.rest, meter),
      network.owed(after, meter),
      visit.weight,
      factor.exact(),
      scaled,
      network.coefficient(operand, meter),
    )
  }

  owing_the_same(network, visit, after)
}

proof fn moving_a_factor(
  before: Fraction,
  rest: Fraction,
  after: Fraction,
  weight: Fraction,
  factor: Fraction,
  scaled: Fraction,
  operand: Fraction,
) {
  require before.equals(rest.plus(weight.times(factor.times(operand))))
  require scaled.equals(weight.times(factor)), after.equals(rest.plus(scaled.times(operand)))
  claim after.equals(before)

  share = weight.times(factor.times(operand))
  fraction.equal_sums(rest, scaled.times(operand), rest, share)
}

proof fn owing_the_same(network: Network, visit: Visit, after: Weights) {
  require visit.is_sound(network)
  require every meter: NodeId {
    network.owed(after, meter).equals(network.owed(visit.before, meter))
  }

  claim adds_up(network, visit.root, visit.terms, after)

  prove every meter: NodeId {
    listed_coefficient(visit.terms, meter)
      .plus(network.owed(after, meter))
      .equals(network.coefficient(visit.root, meter))
  } by {
    fraction.substitute(
      network.owed(after, meter),
      network.owed(visit.before, meter),
      listed_coefficient(visit.terms, meter),
      network.coefficient(visit.root, meter),
    )
  }
}
