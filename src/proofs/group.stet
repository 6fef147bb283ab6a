// Why adding the members one at a time gives each meter the total of its coefficients.
part of group

// One step of adding up `members`: all but the last came to `so_far`, and `root` adds that one.
proof fn adding_a_member(
  start: Network,
  members: [Balance],
  before: Network,
  so_far: NodeId,
  after: Network,
  root: NodeId,
) {
  require members.size > 0

  spec earlier = members[..members.size - 1]
  spec added = members[members.size - 1].quantity.node

  require before.extends(start), after.extends(before)
  require added < start.nodes.size, so_far < before.nodes.size
  require is_total(before, so_far, start, earlier), after.nodes.get(root) == :sum(so_far, added)

  claim is_total(after, root, start, members)

  prove every meter: NodeId {
    after.coefficient(root, meter).equals(total(coefficients(start, members, meter)))
  } by {
    fraction.adding_a_part(
      coefficients(start, members, meter),
      before.coefficient(so_far, meter),
      start.coefficient(added, meter),
      after.coefficient(root, meter),
    )
  }
}
