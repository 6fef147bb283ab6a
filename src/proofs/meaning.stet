// Lemmas about the calculator.
part of meaning

// The program's fractions are in lowest terms, and the calculator's aren't. That changes nothing.
pub proof fn combining_equals(
  operator: Operator,
  a: Amount,
  b: Amount,
  c: Amount,
  d: Amount,
  answer: Amount,
) {
  require a.equals(c), b.equals(d)
  claim (combined(operator, a, b) is none) == (combined(operator, c, d) is none)
  claim if answer.equals(combined(operator, a, b)) { answer.equals(combined(operator, c, d)) }

  fraction.equal_signs(b.size, d.size)
  if not answer.equals(combined(operator, a, b)) { return }
  match operator {
    :add => fraction.sum_of_equals(answer.size, a.size, b.size, c.size, d.size)
    :subtract => {}
    :multiply => if a.unit is none {
      fraction.product_of_equals(answer.size, b.size, a.size, d.size, c.size)
    } else {
      fraction.product_of_equals(answer.size, a.size, b.size, c.size, d.size)
    }
    :divide => {
      // Dividing is multiplying by the inverse.
      fraction.product_of_equals(answer.size, a.size, b.size.inverse(), c.size, d.size.inverse())
    }
  }
}

pub proof fn names_are_known(scope: Scope, steps: [Step]) {
  require scope.run(steps) is :stack(_)
  claim every step in steps {
    if step.action is :name(name) { scope.known.has(name) }
  }

  if steps.size > 0 { names_are_known(scope, steps[..steps.size - 1]) }
}
