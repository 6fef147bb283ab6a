// Lemmas about the calculator.
part of meaning

// The program's fractions are in lowest terms, and the calculator's aren't. That changes nothing.
pub proof fn combining_equals(
  operator: Operator,
  a: Amount,
  b: Amount,
  c: Amount,
  d: Amount,
  answer: Amount,
) {
  require a.equals(c), b.equals(d)
  claim (combined(operator, a, b) is none) == (combined(operator, c, d) is none)
  claim if answer.equals(combined(operator, a, b)) { answer.equals(combined(operator, c, d)) }

  fraction.equal_signs(b.size, d.size)
  if not answer.equals(combined(operator, a, b)) { return }
  match operator {
    :add => fraction.sum_of_equals(answer.size, a.size, b.size, c.size, d.size)
    :subtract => {
      fraction.equal_products(b.size, whole(-1), d.size, whole(-1))
      fraction.sum_of_equals(
        answer.size,
        a.size,
        b.size.times(whole(-1)),
        c.size,
        d.size.times(whole(-1)),
      )
    }
    :multiply => if a.unit is none {
      fraction.product_of_equals(answer.size, b.size, a.size, d.size, c.size)
    } else {
      fraction.product_of_equals(answer.size, a.size, b.size, c.size, d.size)
    }
    :divide => {
      fraction.equal_inverses(b.size, d.size)
      fraction.product_of_equals(answer.size, a.size, b.size.inverse(), c.size, d.size.inverse())
    }
  }
}

pub proof fn staying_stuck(scope: Scope, steps: [Step], count: Int) {
  require 0 <= count <= steps.size, scope.run(steps[..count]) is :stuck(_)
  claim scope.run(steps) == scope.run(steps[..count])

  if count < steps.size { staying_stuck(scope, steps[..steps.size - 1], count) }
}

// More names and more nodes don't change what a sound formula comes to.
pub proof fn widening(narrow: Scope, wide: Scope, steps: [Step]) {
  require every name, quantity in narrow.known {
    wide.known.get(name) == quantity and wide.amount(quantity) == narrow.amount(quantity)
  }

  claim if narrow.run(steps) is :stack(_) { wide.run(steps) == narrow.run(steps) }

  if steps.size > 0 { widening(narrow, wide, steps[..steps.size - 1]) }
}

pub proof fn names_are_known(scope: Scope, steps: [Step]) {
  require scope.run(steps) is :stack(_)
  claim every step in steps {
    if step.action is :name(name) { scope.known.has(name) }
  }

  if steps.size > 0 { names_are_known(scope, steps[..steps.size - 1]) }
}
