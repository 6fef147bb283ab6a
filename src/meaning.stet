// What a formula means, for claims to use. None of this is built into the program.
//
// Formulas are linear, so a meter's net coefficient is what the formula comes to when that meter
// reads 1 and all the others read 0. This works that out as a pocket calculator would.
import ./fraction { Fraction, whole }
import ./network { Network, NodeId }
import ./problems { Span }
import ./quantities { Quantity }
import ./syntax { Action, Operator, Step }
import ./units { Unit }

part proofs/meaning

// A plain number has no unit.
pub spec data Amount { size: Fraction, unit: Unit? }

pub spec fn Amount.equals(self, other: Amount?) -> Bool {
  other is some(amount) and @unit == amount.unit and @size.equals(amount.size)
}

pub spec fn Amount.times(self, factor: Fraction) -> Amount {
  Amount { size: @size.times(factor), unit: @unit }
}

// Returns none for unlike units, a product of two meters, or division by a meter or by zero.
pub spec fn combined(operator: Operator, left: Amount, right: Amount) -> Amount? {
  match operator {
    :add if left.unit == right.unit => Amount { size: left.size.plus(right.size), unit: left.unit }
    :subtract if left.unit == right.unit => Amount {
      size: left.size.minus(right.size),
      unit: left.unit,
    }
    :multiply if left.unit is none => right.times(left.size)
    :multiply if right.unit is none => left.times(right.size)
    :divide if right.unit is none and right.size.top != 0 => left.times(right.size.inverse())
    else => none
  }
}

// Returns none unless both units are volumes, or both are flows.
pub spec fn converted(amount: Amount, target: Unit) -> Amount? {
  unit = try amount.unit
  if (unit.per is none) != (target.per is none) { return none }
  Amount { size: amount.size.times(unit.exact_size().over(target.exact_size())), unit: target }
}

// What the names stand for, when `meter` reads 1 and the others read 0.
pub spec data Scope { network: Network, known: Map<Text, Quantity>, meter: NodeId }

pub spec fn Scope.amount(self, quantity: Quantity) -> Amount {
  Amount { size: @network.coefficient(quantity.node, @meter), unit: quantity.unit }
}

// The calculator's stack after one more step, or none if that step makes no sense.
pub spec fn Scope.after(self, stack: [Amount], action: Action) -> [Amount]? {
  top = stack.size - 1
  match action {
    :number(number) => stack + [Amount { size: number.exact(), unit: none }]
    :name(name) => stack + [@amount(try @known.get(name))]
    :negate if top >= 0 => stack[..top] + [stack[top].times(whole(-1))]
    :convert(unit) if top >= 0 => stack[..top] + [try converted(stack[top], unit)]
    :apply(operator) if top >= 1 =>
      stack[..top - 1] + [try combined(operator, stack[top - 1], stack[top])]
    else => none
  }
}

// The stack at the end, or else the place of the first step that makes no sense.
pub spec type Outcome = stack([Amount]) | stuck(Span)

pub spec fn Scope.run(self, steps: [Step]) -> Outcome {
  last = steps.last() else return :stack([])
  earlier = @run(steps[..steps.size - 1])
  :stack(stack) = earlier else return earlier
  if @after(stack, last.action) is some(next) { :stack(next) } else { :stuck(last.span) }
}

// Whether every step makes sense, and the formula comes to `quantity`, in size and in unit.
pub spec fn Scope.gives(self, steps: [Step], quantity: Quantity) -> Bool {
  @run(steps) is :stack(stack) and @amount(quantity).equals(stack.last())
}

// Whether `blamed` is the first step that makes no sense, or is `name` and there's only a number.
pub spec fn Scope.is_wrong_at(self, steps: [Step], name: Span, blamed: Span) -> Bool {
  match @run(steps) {
    :stuck(span) => blamed == span
    :stack(stack) => blamed == name and stack.last() is some(amount) and amount.unit is none
  }
}
