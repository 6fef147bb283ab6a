// Why `build` is right: after each step, its stack mirrors the calculator's.
part of quantities

spec fn Value.is_in(self, network: Network) -> Bool {
  if self is :water(water) { water.node < network.nodes.size } else { true }
}

// What this comes to when `meter` reads 1 and the others read 0.
spec fn Value.amount(self, network: Network, meter: NodeId) -> Amount {
  match self {
    :number(number) => Amount { size: number.exact(), unit: none }
    :water(water) => Amount { size: network.coefficient(water.node, meter), unit: water.unit }
  }
}

spec fn can_combine(network: Network, operator: Operator, left: Value, right: Value) -> Bool {
  any meter: NodeId {
    combined(operator, left.amount(network, meter), right.amount(network, meter)) is not none
  }
}

spec fn Value.is_combination(
  self,
  network: Network,
  earlier: Network,
  operator: Operator,
  left: Value,
  right: Value,
) -> Bool {
  @is_in(network) and every meter: NodeId {
    @amount(network, meter)
      .equals(combined(operator, left.amount(earlier, meter), right.amount(earlier, meter)))
  }
}

spec fn mirrors(network: Network, meter: NodeId, stack: [Value], amounts: [Amount]) -> Bool {
  stack.size == amounts.size and every at in 0..stack.size {
    stack[at].is_in(network) and stack[at].amount(network, meter).equals(amounts[at])
  }
}

spec fn keeps_up(scope: Scope, steps: [Step], network: Network, stack: [Value]) -> Bool {
  opaque
  scope.run(steps) is :stack(amounts) and mirrors(network, scope.meter, stack, amounts)
}

spec fn operand_count(action: Action) -> Size {
  match action {
    :number(_) | :name(_) => 0
    :negate | :convert(_) => 1
    :apply(_) => 2
  }
}

// What a step should come to, given the program's own stack.
spec fn expected(scope: Scope, stack: [Value], action: Action) -> Amount? {
  if stack.size < operand_count(action) { return none }
  top = stack.size - 1
  match action {
    :number(number) => Amount { size: number.exact(), unit: none }
    :name(name) => scope.amount(try scope.known.get(name))
    :negate => stack[top].amount(scope.network, scope.meter).times(whole(-1))
    :convert(unit) => converted(stack[top].amount(scope.network, scope.meter), unit)
    :apply(operator) => combined(
      operator,
      stack[top - 1].amount(scope.network, scope.meter),
      stack[top].amount(scope.network, scope.meter),
    )
  }
}

// The moment before the step at `at`.
spec data Progress { steps: [Step], at: Size, network: Network, stack: [Value] }

spec fn Progress.is_sound(self, scope: Scope) -> Bool {
  @at < @steps.size
    and are_in(scope.known, scope.network)
    and @network.extends(scope.network)
    and keeps_up(scope, @steps[..@at], @network, @stack)
}

proof fn same_step(
  scope: Scope,
  network: Network,
  stack: [Value],
  amounts: [Amount],
  action: Action,
  answer: Amount,
) {
  require are_in(scope.known, scope.network), network.extends(scope.network)
  require mirrors(network, scope.meter, stack, amounts)

  spec wanted = expected(Scope { ..scope, network }, stack, action)
  spec kept = stack.size - operand_count(action)
  claim if wanted is none { scope.after(amounts, action) is none }
  claim if answer.equals(wanted) {
    kept >= 0
      and scope.after(amounts, action) is some(next)
      and next.size == kept + 1
      and next[..kept] == amounts[..kept]
      and answer.equals(next[kept])
  }

  if kept < 0 or operand_count(action) == 0 { return }
  top = stack.size - 1
  last = stack[top].amount(network, scope.meter)
  if action is :apply(operator) {
    left = stack[top - 1].amount(network, scope.meter)
    meaning.combining_equals(operator, left, last, amounts[top - 1], amounts[top], answer)
  } else if answer.equals(wanted) {
    factor = if action is :convert(target) and last.unit is some(unit) {
      unit.exact_size().over(target.exact_size())
    } else {
      whole(-1)
    }

    fraction.product_of_equals(answer.size, last.size, factor, amounts[top].size, factor)
  }
}

proof fn stepping(scope: Scope, before: Progress, network: Network, stack: [Value]) {
  require before.is_sound(scope), network.extends(before.network)

  spec action = before.steps[before.at].action
  spec kept = before.stack.size - operand_count(action)

  require kept >= 0,
    stack.size == kept + 1,
    stack[..kept] == before.stack[..kept],
    stack[kept].is_in(network)
  require stack[kept].amount(network, scope.meter)
    .equals(expected(Scope { ..scope, network: before.network }, before.stack, action))

  claim keeps_up(scope, before.steps[..before.at + 1], network, stack)

  :stack(amounts) = scope.run(before.steps[..before.at]) else return
  same_step(
    scope,
    before.network,
    before.stack,
    amounts,
    action,
    stack[kept].amount(network, scope.meter),
  )
}

proof fn stopping(scope: Scope, before: Progress) {
  require before.is_sound(scope)

  spec step = before.steps[before.at]
  claim if expected(Scope { ..scope, network: before.network }, before.stack, step.action) is none {
    scope.run(before.steps) == :stuck(step.span)
  }

  :stack(amounts) = scope.run(before.steps[..before.at]) else return
  same_step(scope, before.network, before.stack, amounts, step.action, Amount {
    size: whole(0),
    unit: none,
  })
}
