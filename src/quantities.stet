// Builds the network for one formula, checking that it's linear and that its units agree.
import ./fraction { whole }
import ./meaning { Amount, Scope, combined, converted }
import ./network { Network, NodeId }
import ./problems { Problem, Span }
import ./ratio { Ratio }
import ./syntax { Action, Operator, Step }
import ./units { Unit }

part proofs/quantities

// An amount or a flow of water.
pub data Quantity { node: NodeId, unit: Unit }

type Value = number(Ratio) | water(Quantity)

pub spec fn are_in(known: Map<Text, Quantity>, network: Network) -> Bool {
  every _, quantity in known { quantity.node < network.nodes.size }
}

// Returns none if the formula uses a name that isn't `known`, since that has its own problem.
// `span` is where to point if the formula as a whole is wrong.
pub fn build(
  edit network: Network,
  known: Map<Text, Quantity>,
  steps: [Step],
  span: Span,
) -> Quantity? {
  proved require are_in(known, network)
  claim network.extends(old network)

  // The result has the formula's unit, and its true net coefficient for every meter.
  claim if succeeds and result is some(quantity) {
    quantity.node < network.nodes.size and every meter: NodeId {
      Scope { network: old network, known, meter }.run(steps) is :stack(amounts)
        and Scope { network, known, meter }.amount(quantity).equals(amounts.last())
    }
  }

  // A sound formula is never refused, and a problem points to the first step that's wrong.
  claim if succeeds and result is none {
    any step in steps { step.action is :name(name) and not known.has(name) }
  }

  claim if fails problem {
    every meter: NodeId {
      Scope { network: old network, known, meter }.is_wrong_at(steps, span, problem.span)
    }
  }

  spec start = network
  var stack = List<Value>()
  for at, step in steps {
    invariant network.extends(start) and every value in stack { value.is_in(network) }
    invariant every meter: NodeId {
      keeps_up(Scope { network: start, known, meter }, steps[..at], network, stack)
    }

    spec before = Progress { steps, at, network, stack }
    prove every meter: NodeId {
      if expected(Scope { network, known, meter }, stack, step.action) is none {
        Scope { network: start, known, meter }.run(steps) == :stuck(step.span)
      }
    } by {
      stopping(Scope { network: start, known, meter }, before)
    }

    value = try work_out(edit network, known, edit stack, step)
    stack.push(value)
    prove every meter: NodeId {
      keeps_up(Scope { network: start, known, meter }, steps[..at + 1], network, stack)
    } by {
      stepping(Scope { network: start, known, meter }, before, network, stack)
    }
  }

  :water(quantity) = pop(edit stack) else fail Problem {
    span,
    message: "a formula has to use at least one meter, but this is only a number",
  }

  quantity
}

// Takes the step's operands off the stack, and returns its value, or none for an unknown name.
fn work_out(
  edit network: Network,
  known: Map<Text, Quantity>,
  edit stack: List<Value>,
  step: Step,
) -> Value? {
  proved require are_in(known, network) and every value in stack { value.is_in(network) }
  claim network.extends(old network)
  claim (old stack).size >= operand_count(step.action)
    and stack == (old stack)[..(old stack).size - operand_count(step.action)]
  claim (succeeds and result is none) == (step.action is :name(name) and not known.has(name))
  claim if succeeds and result is some(value) { value.is_in(network) }
  claim every meter: NodeId {
    wanted = expected(Scope { network: old network, known, meter }, old stack, step.action)
    if succeeds and result is some(value) {
      value.amount(network, meter).equals(wanted)
    } else {
      wanted is none
    }
  }

  match step.action {
    :number(number) => :number(number)
    :name(name) => :water(try known.get(name))
    :negate => scale(edit network, pop(edit stack), Ratio(-1))
    :convert(unit) => convert(edit network, pop(edit stack), unit, step.span)
    :apply(operator) => {
      right = pop(edit stack)
      left = pop(edit stack)
      apply(edit network, operator, left, right, step.span)
    }
  }
}

fn pop(edit stack: List<Value>) -> Value {
  stack.pop() else panic("the parser left out an operand")
}

fn apply(
  edit network: Network,
  operator: Operator,
  left: Value,
  right: Value,
  span: Span,
) -> Value {
  proved require left.is_in(network) and right.is_in(network)
  claim network.extends(old network)
  claim if fails problem {
    problem.span == span and not can_combine(old network, operator, left, right)
  }

  claim if succeeds {
    result.is_combination(network, old network, operator, left, right)
  }

  match operator {
    :add => add(edit network, left, right, span)
    :subtract => subtract(edit network, left, right, span)
    :multiply => multiply(edit network, left, right, span)
    :divide => divide(edit network, left, right, span)
  }
}

fn add(edit network: Network, left: Value, right: Value, span: Span) -> Value {
  proved require left.is_in(network) and right.is_in(network)
  claim network.extends(old network)
  claim if fails problem {
    problem.span == span and not can_combine(old network, :add, left, right)
  }

  claim if succeeds {
    result.is_combination(network, old network, :add, left, right)
  }

  // Water is added exactly when both sides are in the same unit, and the sum has that unit.
  claim if left is :water(a) and right is :water(b) {
    if a.unit == b.unit { succeeds and result is :water(sum) and sum.unit == a.unit } else { fails }
  }

  claim if (left is :water(_)) != (right is :water(_)) { fails }

  if left is :number(a) and right is :number(b) { return :number(a.plus(b)) }
  (:water(a), :water(b)) = (left, right) else fail Problem {
    span,
    message: "mismatched units: one side is a plain number; declare a fixed amount as a meter",
  }

  if a.unit != b.unit { fail Problem { span, message: mismatch(a.unit, b.unit) } }
  :water(Quantity { node: network.add(:sum(a.node, b.node)), unit: a.unit })
}

fn subtract(edit network: Network, left: Value, right: Value, span: Span) -> Value {
  proved require left.is_in(network) and right.is_in(network)
  claim network.extends(old network)
  claim if fails problem {
    problem.span == span and not can_combine(old network, :subtract, left, right)
  }

  claim if succeeds {
    result.is_combination(network, old network, :subtract, left, right)
  }

  negated = scale(edit network, right, Ratio(-1))
  spec halfway = network
  difference = add(edit network, left, negated, span)
  prove every meter: NodeId {
    difference.amount(network, meter).size
      .equals(left.amount(old network, meter).size.minus(right.amount(old network, meter).size))
  } by {
    a = left.amount(old network, meter).size
    b = right.amount(old network, meter).size
    fraction.sum_of_equals(
      difference.amount(network, meter).size,
      a,
      negated.amount(halfway, meter).size,
      a,
      b.times(whole(-1)),
    )
  }

  difference
}

fn mismatch(left: Unit, right: Unit) -> Text {
  advice = if left.is_flow() == right.is_flow() {
    "convert the right side with `as {left}`"
  } else {
    "a volume and a flow can't be combined"
  }

  "mismatched units: the left side is in {left} and the right side is in {right}; {advice}"
}

fn multiply(edit network: Network, left: Value, right: Value, span: Span) -> Value {
  if left is :number(factor) { return scale(edit network, right, factor) }
  if right is :number(factor) { return scale(edit network, left, factor) }
  fail Problem { span, message: "a meter or a formula can only be multiplied by a plain number" }
}

fn divide(edit network: Network, left: Value, right: Value, span: Span) -> Value {
  proved require left.is_in(network) and right.is_in(network)
  claim network.extends(old network)
  claim if fails problem {
    problem.span == span and not can_combine(old network, :divide, left, right)
  }

  claim if succeeds {
    result.is_combination(network, old network, :divide, left, right)
  }

  :number(divisor) = right else fail Problem { span, message: "can only divide by a plain number" }
  factor = Ratio(1).divided_by(divisor) else fail Problem { span, message: "division by zero" }
  quotient = scale(edit network, left, factor)
  prove factor.exact().equals(divisor.exact().inverse())
  prove every meter: NodeId {
    quotient.amount(network, meter)
      .equals(left.amount(old network, meter).times(divisor.exact().inverse()))
  } by {
    size = left.amount(old network, meter).size
    fraction.product_of_equals(
      quotient.amount(network, meter).size,
      size,
      factor.exact(),
      size,
      divisor.exact().inverse(),
    )
  }

  quotient
}

fn scale(edit network: Network, value: Value, factor: Ratio) -> Value {
  claim network.extends(old network) and result.is_in(network)

  // Every coefficient is multiplied by the factor, and the unit is kept.
  claim every meter: NodeId {
    result.amount(network, meter).equals(value.amount(old network, meter).times(factor.exact()))
  }

  match value {
    :number(number) => :number(number.times(factor))
    :water(water) => :water(Quantity { ..water, node: network.add(:scaled(factor, water.node)) })
  }
}

fn convert(edit network: Network, value: Value, unit: Unit, span: Span) -> Value {
  claim network.extends(old network)
  claim if fails problem { problem.span == span }
  claim if succeeds { result.is_in(network) }
  claim every meter: NodeId {
    wanted = converted(value.amount(old network, meter), unit)
    if succeeds { result.amount(network, meter).equals(wanted) } else { wanted is none }
  }

  :water(water) = value else fail Problem { span, message: "a plain number has no unit to convert" }
  factor = water.unit.factor_to(unit) else fail Problem {
    span,
    message: "mismatched units: can't convert {water.unit} to {unit}, as only one is a flow",
  }

  spec ratio = water.unit.exact_size().over(unit.exact_size())
  prove every meter: NodeId {
    size = network.coefficient(water.node, meter)
    factor.exact().times(size).equals(size.times(ratio))
  }

  :water(Quantity { node: network.add(:scaled(factor, water.node)), unit })
}
