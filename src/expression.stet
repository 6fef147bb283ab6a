// Parses a formula's expression into postfix steps, by the shunting-yard algorithm.
import ./cursor { Cursor }
import ./lexer { Kind }
import ./problems { Problem, Span }
import ./syntax { Action, Operator, Step }

// Higher binds tighter. `as` has the rank of a product, so `a + b / 2 as L` converts `b / 2`.
const sum_rank = 1
const product_rank = 2
const sign_rank = 3

// An operator whose right side is still being read, or a parenthesis that's still open.
type Waiting = operator(Step, rank: Int) | parenthesis(Span)

type Yard { steps: List<Step> = [], waiting: List<Waiting> = [] }

// Reads to the end of the statement.
pub fn parse(edit input: Cursor) -> List<Step> {
  var yard = Yard {}
  loop {
    yard.read_operand(edit input)
    yard.read_suffixes(edit input)
    next = input.peek()?.kind else break
    (operator, rank) = binary_operator(next) else break
    _ = input.eat(next)
    yard.release(rank)
    yard.waiting.push(:operator(Step { action: :apply(operator), span: input.last_span() }, rank))
  }

  input.read_end("an operator, or a new statement on a line of its own")
  yard.release(sum_rank)
  if yard.waiting.last() is some(:parenthesis(span)) {
    fail Problem { span, message: "this `(` is never closed" }
  }

  yard.steps
}

table binary_operator(kind: Kind) -> (Operator, Int)? {
  :plus  => (:add, sum_rank)
  :minus => (:subtract, sum_rank)
  :star  => (:multiply, product_rank)
  :slash => (:divide, product_rank)
  else   => none
}

// Reads a name or a number, after any signs and opening parentheses.
fn Yard.read_operand(edit self, edit input: Cursor) {
  loop {
    refuse_sign_after_minus(input)
    if input.eat(:open) {
      @waiting.push(:parenthesis(input.last_span()))
    } else if input.eat(:minus) {
      @waiting.push(:operator(Step { action: :negate, span: input.last_span() }, sign_rank))
    } else if not input.eat(:plus) {
      break
    }
  }

  wanted = "a name, a number or `(`"
  action: Action = if input.peek()?.kind == :word {
    :name(input.read_name(wanted))
  } else {
    :number(input.read_number(wanted))
  }

  @steps.push(Step { action, span: input.last_span() })
}

// Such a pair is what's left when the term between two signs is switched off, and the first sign
// would then flip the next term.
fn refuse_sign_after_minus(input: Cursor) {
  if input.last_kind() == :minus and input.peek() is some(sign) and sign.kind is :minus | :plus {
    fail Problem {
      span: sign.span,
      message: "`{sign.text}` can't follow `-`; delete one of the signs, or use parentheses, as in "
        + "`a - ({sign.text}b)`",
    }
  }
}

// Reads any conversions and closing parentheses.
fn Yard.read_suffixes(edit self, edit input: Cursor) {
  loop {
    span = input.next_span()
    if input.eat(:conversion) {
      @release(product_rank)
      @steps.push(Step { action: :convert(input.read_unit("a unit, such as m3")), span })
    } else if input.eat(:close) {
      @release(sum_rank)
      if @waiting.pop() is none {
        fail Problem { span, message: "this `)` has no `(` to close" }
      }
    } else {
      return
    }
  }
}

// Emits the waiting operators that bind at least as tightly as `rank`, back to the last `(`.
fn Yard.release(edit self, rank: Int) {
  while @waiting.last() is some(:operator(step, its_rank)) and its_rank >= rank {
    @steps.push(step)
    _ = @waiting.pop()
  }
}
