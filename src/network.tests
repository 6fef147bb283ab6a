import ./samples

fn Network.add_meter(edit self, name: Str) -> NodeId { @add(:meter(samples.meter(name))) }

fn Network.subtract(edit self, left: NodeId, right: NodeId) -> NodeId {
  negated = @add(:scaled(Ratio(-1), right))
  @add(:sum(left, negated))
}

fn Network.coefficients(self, root: NodeId) -> Map<Text, Ratio> {
  Map.of(@reduce(root).values(), term => (term.meter.name, term.coefficient))
}

test "a meter between two districts cancels when they're combined" {
  var network = Network()
  inlet = network.add_meter("inlet")
  link = network.add_meter("link")
  outlet = network.add_meter("outlet")
  north = network.subtract(inlet, link)
  south = network.subtract(link, outlet)
  both = network.add(:sum(north, south))

  expect network.coefficients(north) == Map.of_pairs([("inlet", Ratio(1)), ("link", Ratio(-1))])
  expect network.coefficients(both)
    == Map.of_pairs([("inlet", Ratio(1)), ("link", Ratio(0)), ("outlet", Ratio(-1))])
}

test "a formula with 2^200 paths to its meter is reduced at once" {
  var network = Network(), expected = Ratio(1)
  var root = network.add_meter("inlet")
  for _ in 0..200 {
    root = network.add(:sum(root, root))
    expected = expected.times(Ratio(2))
  }

  expect network.coefficients(root) == Map.of_pairs([("inlet", expected)])
}
