// A sound formula file, and how its balances are worked out and judged.
import ./estimate { Estimate, Verdict }
import ./fraction { Fraction }
import ./names
import ./network { Measurements, Network, Node, NodeId, Term }
import ./quantities { Quantity }
import ./ratio { Ratio }
import ./syntax { Definition, have_distinct_names }

// What each name stands for.
pub type Known = Map<Text, Quantity>

pub data Balance { name: Text, quantity: Quantity }

pub type Model {
  pub readonly definitions: List<Definition>,
  // for each definition, the positions of those that it mentions
  pub readonly uses: List<List<Size>>,
  pub readonly network: Network,
  pub readonly known: ProofOnly<Known>,
  pub readonly typed: Measurements,
  pub readonly balances: List<Balance>,
  pub readonly multiple: Ratio,
}
  claim have_distinct_names(@definitions) and names.are_uses(@definitions, @uses)
  claim has_typed_readings(@network.nodes, @typed)
  claim every balance in @balances { balance.quantity.node < @network.nodes.size }

// package.stet lets only the checker call this, so a file that has a problem can't be reported on.
pub fn Model.new(
  take definitions: List<Definition>,
  take uses: List<List<Size>>,
  take network: Network,
  take known: ProofOnly<Known>,
  take balances: List<Balance>,
  take multiple: Ratio,
) -> Model {
  proved require have_distinct_names(definitions) and names.are_uses(definitions, uses)
  proved require every balance in balances { balance.quantity.node < network.nodes.size }

  typed = measure_typed(network.nodes)
  Model { definitions, uses, network, known, typed, balances, multiple }
}

// Adds a formula that the file doesn't have, for the sum of two nodes, and returns its node.
pub fn Model.add_formula(edit self, left: NodeId, right: NodeId) -> NodeId {
  proved require left < @network.nodes.size and right < @network.nodes.size
  claim @network.only_adds_formulas(old @network)
    and @network.nodes.get(result) == :sum(left, right)

  @network.add(:sum(left, right))
}

// One term for each meter that the balance mentions, in no particular order.
pub fn Model.terms(self, balance: Balance) -> Map<NodeId, Term> {
  @network.reduce(balance.quantity.node)
}

pub spec fn Model.true_value(self, balance: Balance, measured: Measurements) -> Fraction {
  estimate.true_value(@network, measured, balance.quantity.node)
}

pub spec fn Model.true_variance(self, balance: Balance, measured: Measurements) -> Fraction {
  estimate.true_variance(@network, measured, balance.quantity.node)
}

pub spec fn Model.true_verdict(self, balance: Balance, measured: Measurements) -> Verdict {
  estimate.verdict_for(@network, measured, balance.quantity.node, @multiple)
}

// Adds up a balance's meters and judges it. `terms` can be kept from one period to the next.
pub fn Model.assess(
  self,
  balance: Balance,
  terms: Map<NodeId, Term>,
  measured: Measurements,
) -> (Estimate, Verdict) {
  proved require @network.reduces_to(balance.quantity.node, terms)

  spec value = @true_value(balance, measured)
  spec variance = @true_variance(balance, measured)
  claim result.0.value.exact().equals(value) and result.0.variance.exact().equals(variance)
  claim result.1 == @true_verdict(balance, measured)

  sum = Estimate.of(terms, measured)
  proof estimate.counting_every_meter(@network, measured, balance.quantity.node, terms, sum)
  proof estimate.same_verdict(sum, value, variance, @multiple)
  verdict = sum.verdict(@multiple)
  (sum, verdict)
}

// Whether `measured` has each typed meter's reading, with the uncertainty for it.
spec fn has_typed_readings(nodes: [Node], measured: Measurements) -> Bool {
  every id, node in nodes {
    if node is :meter(meter) and meter.source is :typed(reading) {
      measured.get(id) is some(measurement) and meter.measures(reading, measurement)
    }
  }
}

fn measure_typed(nodes: [Node]) -> Measurements {
  claim has_typed_readings(nodes, result)

  var measured: Measurements = Map()
  for id, node in nodes {
    if node is :meter(meter) and meter.source is :typed(reading) {
      measured[id] = meter.measure(reading)
    }
  }

  measured
}
