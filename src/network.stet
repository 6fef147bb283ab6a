// The meters and formulas as one graph of sums and scalings, and how a formula is reduced to one
// net coefficient for each meter.
import sorted { SortedMap }
import ./fraction { Fraction, whole }
import ./meters { Measurement, Meter }
import ./ratio { Ratio }

part proofs/network

// A node's position in its network.
pub type NodeId = Size
pub type Node = meter(Meter) | sum(NodeId, NodeId) | scaled(Ratio, NodeId)

pub type Network { pub readonly nodes: List<Node> = [] }
  // Nothing is defined in terms of itself.
  claim every id, node in @nodes { node.operands_precede(id) }

// What each meter measured, by its node.
pub type Measurements = Map<NodeId, Measurement>

// A meter, and how many times it counts in a formula.
pub data Term { meter: Meter, coefficient: Ratio }

fn Node.operands_precede(self, id: Int) -> Bool {
  match self {
    :meter(_) => true
    :sum(left, right) => left < id and right < id
    :scaled(_, operand) => operand < id
  }
}

pub fn Network.new() -> Network { Network {} }

pub fn Network.add(edit self, take node: Node) -> NodeId {
  require node.operands_precede(@nodes.size)
  claim @nodes == old @nodes + [node] and result == old @nodes.size
  claim @extends(old self)

  @nodes.push(node)
  @nodes.size - 1
}

// How many times `meter` counts in the formula at `id`, once that's written out in full.
pub spec fn Network.coefficient(self, id: NodeId, meter: NodeId) -> Fraction {
  decreases id

  node = @nodes.get(id) else return whole(0)
  match node {
    :meter(_) => whole(if id == meter { 1 } else { 0 })
    :sum(left, right) => @coefficient(left, meter).plus(@coefficient(right, meter))
    :scaled(factor, operand) => factor.exact().times(@coefficient(operand, meter))
  }
}

// Whether this has all of `earlier`'s nodes, and they mean what they did.
pub spec fn Network.extends(self, earlier: Network) -> Bool {
  earlier.nodes.size <= @nodes.size and every id: NodeId {
    if id < earlier.nodes.size {
      @nodes[id] == earlier.nodes[id]
        and every meter: NodeId { @coefficient(id, meter) == earlier.coefficient(id, meter) }
    }
  }
}

// Whether it extends `earlier`, and has no meter that `earlier` lacks.
pub spec fn Network.only_adds_formulas(self, earlier: Network) -> Bool {
  @extends(earlier) and every id in earlier.nodes.size..@nodes.size { @nodes[id] is not :meter(_) }
}

// The coefficient that `terms` gives a meter, which is 0 if they leave it out.
pub spec fn listed_coefficient(terms: Map<NodeId, Term>, meter: NodeId) -> Fraction {
  if terms.get(meter) is some(term) { term.coefficient.exact() } else { whole(0) }
}

// Whether `terms` has each meter of the formula at `root`, with its net coefficient.
pub spec fn Network.reduces_to(self, root: NodeId, terms: Map<NodeId, Term>) -> Bool {
  (every id, term in terms { id < @nodes.size and @nodes[id] == :meter(term.meter) })
    and every meter: NodeId {
      listed_coefficient(terms, meter).equals(@coefficient(root, meter))
    }
}

// Returns a term for each meter that the formula at `root` mentions, including those that cancel.
//
// Writing the formula out could take exponential time, and reducing every formula below it could
// take quadratic memory. So this passes weights down from the root. It takes the latest node first,
// which by then has its weight from all that use it, and so it visits each node once.
pub fn Network.reduce(self, root: NodeId) -> Map<NodeId, Term> {
  require root < @nodes.size

  claim @reduces_to(root, result)

  var terms = Map<NodeId, Term>(), pending: Weights = SortedMap.new()
  spec empty = pending
  add_weight(edit pending, root, Ratio(1))
  proof starting(self, root, terms, empty, pending)

  loop {
    invariant pending.is_valid() and is_ordered(self, terms, pending)
    invariant every id, term in terms { id < @nodes.size and @nodes[id] == :meter(term.meter) }
    invariant adds_up(self, root, terms, pending)

    spec before = pending
    (id, weight) = take_latest(edit pending) else {
      proof finishing(self, root, terms, before)
      return terms
    }

    spec visit = Visit { root, id, weight: weight.exact(), terms, before, rest: pending }
    match @nodes[id] {
      :meter(meter) => {
        terms[id] = Term { meter, coefficient: weight }
        proof visiting_meter(self, visit, terms)
      }
      :sum(left, right) => {
        add_weight(edit pending, left, weight)
        spec halfway = pending
        add_weight(edit pending, right, weight)
        proof visiting_sum(self, visit, halfway, pending)
      }
      :scaled(factor, operand) => {
        scaled = weight.times(factor)
        add_weight(edit pending, operand, scaled)
        proof visiting_scaled(self, visit, scaled.exact(), pending)
      }
    }
  }
}

// How many times each node that's still to be visited counts in the formula.
type Weights = SortedMap<NodeId, Ratio>

fn add_weight(edit pending: Weights, id: NodeId, weight: Ratio) {
  proved require pending.is_valid()
  claim pending.is_valid() and is_raised(old pending, pending, id, weight.exact())
  claim every other: NodeId {
    pending.has(other) == (other == id or (old pending).has(other))
  }

  total = if pending.get(id) is some(earlier) { earlier.plus(weight) } else { weight }
  _ = pending.put(id, total)
}

fn take_latest(edit pending: Weights) -> (NodeId, Ratio)? {
  proved require pending.is_valid()
  claim pending.is_valid()
  claim if result is some((id, weight)) {
    (old pending).has(id)
      and is_raised(pending, old pending, id, weight.exact())
      and every other: NodeId {
        if pending.has(other) { other < id and (old pending).has(other) }
      }
  } else {
    every id: NodeId { not pending.has(id) and not (old pending).has(id) }
  }

  latest = try pending.pop_last()
  (latest.key, latest.value)
}
