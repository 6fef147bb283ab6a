// Builds the network for one formula, checking that it's linear and that its units agree.
import ./network { Network, NodeId }
import ./problems { Problem, Span }
import ./ratio { Ratio }
import ./syntax { Operator, Step }
import ./units { Unit }

// An amount or a flow of water.
pub data Quantity { node: NodeId, unit: Unit }

type Value = number(Ratio) | water(Quantity)

// Returns none if the formula uses a name that isn't `known`, since that has its own problem.
// `span` is where to point if the formula as a whole is wrong.
pub fn build(
  edit network: Network,
  known: Map<Text, Quantity>,
  steps: [Step],
  span: Span,
) -> Quantity? {
  var stack = List<Value>()
  for step in steps {
    value: Value = match step.action {
      :number(number) => :number(number)
      :name(name) => :water(try known.get(name))
      :negate => scale(edit network, pop(edit stack), Ratio(-1))
      :convert(unit) => convert(edit network, pop(edit stack), unit, step.span)
      :apply(operator) => {
        right = pop(edit stack)
        left = pop(edit stack)
        apply(edit network, operator, left, right, step.span)
      }
    }

    stack.push(value)
  }

  :water(quantity) = pop(edit stack) else fail Problem {
    span,
    message: "a formula has to use at least one meter, but this is only a number",
  }

  quantity
}

fn pop(edit stack: List<Value>) -> Value {
  stack.pop() else panic("the parser left out an operand")
}

fn apply(
  edit network: Network,
  operator: Operator,
  left: Value,
  right: Value,
  span: Span,
) -> Value {
  match operator {
    :add => add(edit network, left, right, span)
    :subtract => {
      negated = scale(edit network, right, Ratio(-1))
      add(edit network, left, negated, span)
    }
    :multiply => multiply(edit network, left, right, span)
    :divide => divide(edit network, left, right, span)
  }
}

fn add(edit network: Network, left: Value, right: Value, span: Span) -> Value {
  // Water is added exactly when both sides are in the same unit, and the sum has that unit.
  claim if left is :water(a) and right is :water(b) {
    if a.unit == b.unit { succeeds and result is :water(sum) and sum.unit == a.unit } else { fails }
  }

  claim if (left is :water(_)) != (right is :water(_)) { fails }

  if left is :number(a) and right is :number(b) { return :number(a.plus(b)) }
  (:water(a), :water(b)) = (left, right) else fail Problem {
    span,
    message: "mismatched units: one side is a plain number; declare a fixed amount as a meter",
  }

  if a.unit != b.unit { fail Problem { span, message: mismatch(a.unit, b.unit) } }
  :water(Quantity { node: network.add(:sum(a.node, b.node)), unit: a.unit })
}

fn mismatch(left: Unit, right: Unit) -> Text {
  advice = if left.is_flow() == right.is_flow() {
    "convert the right side with `as {left}`"
  } else {
    "a volume and a flow can't be combined"
  }

  "mismatched units: the left side is in {left} and the right side is in {right}; {advice}"
}

fn multiply(edit network: Network, left: Value, right: Value, span: Span) -> Value {
  if left is :number(factor) { return scale(edit network, right, factor) }
  if right is :number(factor) { return scale(edit network, left, factor) }
  fail Problem { span, message: "a meter or a formula can only be multiplied by a plain number" }
}

fn divide(edit network: Network, left: Value, right: Value, span: Span) -> Value {
  :number(divisor) = right else fail Problem { span, message: "can only divide by a plain number" }
  factor = Ratio(1).divided_by(divisor) else fail Problem { span, message: "division by zero" }
  scale(edit network, left, factor)
}

fn scale(edit network: Network, value: Value, factor: Ratio) -> Value {
  match value {
    :number(number) => :number(number.times(factor))
    :water(water) => :water(Quantity { ..water, node: network.add(:scaled(factor, water.node)) })
  }
}

fn convert(edit network: Network, value: Value, unit: Unit, span: Span) -> Value {
  :water(water) = value else fail Problem { span, message: "a plain number has no unit to convert" }
  factor = water.unit.factor_to(unit) else fail Problem {
    span,
    message: "mismatched units: can't convert {water.unit} to {unit}, as only one is a flow",
  }

  :water(Quantity { node: network.add(:scaled(factor, water.node)), unit })
}
