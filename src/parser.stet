// Reads a file's statements, and decides which errors each one gets.
import ./cursor { Cursor }
import ./expression
import ./fraction { whole }
import ./lexer { Token }
import ./line_breaks
import ./meters { ColumnKind, Meter, Source, Tolerance }
import ./problems { Problem, Problems, Span }
import ./ratio { Ratio, decimal_value }
import ./statements { Statement }
import ./syntax { Body, Definition, Formula, Script, Threshold }
import ./units { Unit }

const new_statement = "a new statement on a line of its own"
const keyword_rule = "a statement begins with `meter`, `formula`, `balance` or `threshold`"
const gap_rule = "a formula can run past a blank or comment-only line only inside parentheses"

// Fails with an error for each unclear line break and each stray `#`, wherever they are, and one
// for each statement's first mistake, unless that's such a `#`.
pub fn parse(source: Str) -> Script {
  tokens = lexer.tokenize(source)
  unclear = line_breaks.unclear(source)
  var script = Script {}, found = unclear + stray_hashes(tokens)
  for statement in statements.split(tokens, unclear) {
    read_statement(statement, edit script) catch mistake {
      if not is_stray_hash(statement, mistake.span) { found.push(mistake) }
    }
  }

  if not found.is_empty() { fail Problems(found) }
  script
}

fn stray_hashes(tokens: [Token]) -> List<Problem> {
  message = "`#` can't be part of a name; to begin a comment, put an ordinary space before it"
  tokens
    .filter(token => token.kind == :stray_hash)
    .map(token => Problem { span: token.span, message })
}

fn is_stray_hash(statement: Statement, span: Span) -> Bool {
  statement.tokens.any(token => token.kind == :stray_hash and token.span == span)
}

// Adds the statement to `script`, or fails with its first mistake.
fn read_statement(statement: Statement, edit script: Script) {
  :keyword(keyword) = statement.tokens[0].kind else fail no_keyword(statement)

  // We can't tell how the analyst sees such a statement, so it isn't blamed for anything more.
  if statement.has_unclear_break { return }

  var input = Cursor(statement.tokens)
  match keyword {
    :meter => {
      meter = read_meter(edit input)

      // The checker won't get to report this missing reading, since what follows the gap is an
      // error.
      if statement.is_cut_off and input.peek() is none and meter.body is :missing_reading(span) {
        fail syntax.missing_reading(meter.name, span)
      }

      script.definitions.push(meter)
    }
    :formula => script.definitions.push(read_formula(edit input, is_balance: false))
    :balance => script.definitions.push(read_formula(edit input, is_balance: true))
    :threshold => script.thresholds.push(read_threshold(edit input))
  }
}

fn no_keyword(statement: Statement) -> Problem {
  message = if statement.is_first { Text(keyword_rule) } else { "{keyword_rule}; {gap_rule}" }
  Problem { span: statement.tokens[0].span, message }
}

// threshold 2
fn read_threshold(edit input: Cursor) -> Threshold {
  claim if succeeds {
    (old input).rest() is [figure]
      and result.multiple.exact().equals(decimal_value(figure.text))
      and result.multiple.exact().top >= 0
  }

  multiple = input.read_number("a multiple of the uncertainty, such as 2")
  input.read_end(new_statement)
  Threshold { multiple, span: input.last_span() }
}

// balance north = inlet - homes
fn read_formula(edit input: Cursor, is_balance: Bool) -> Definition {
  name = input.read_name("a name")
  span = input.last_span()
  _ = input.read(:equals, "`=`")
  Definition {
    name,
    span,
    body: :formula(Formula { is_balance, steps: expression.parse(edit input) }),
  }
}

// meter inlet = 1250 m3 ± 2%
// meter works = register m3 ± 2%
fn read_meter(edit input: Cursor) -> Definition {
  name = input.read_name("a name")
  span = input.last_span()
  if input.peek() is not none { _ = input.read(:equals, "`=`") }
  Definition { name, span, body: read_measurement(edit input, name, span) }
}

// A missing reading isn't a mistake of syntax. It's left for the checker, so that the analyst hears
// of it along with any problems in the formulas.
fn read_measurement(edit input: Cursor, name: Str, span: Span) -> Body {
  // A meter only has a typed reading if a number is written there, and the reading is that number.
  spec unread = (old input).rest()
  claim if succeeds and result is :meter(meter) {
    meter.name == name and is_written(meter.source, unread)
  }

  // A flow doesn't build up, so there's no running count of one.
  claim if succeeds and result is :meter(meter) and meter.source is :column(:register, _) {
    not meter.unit.is_flow()
  }

  source = read_reading_or_column(edit input) else return :missing_reading(input.next_span())
  unit_span = input.next_span()
  unit = input.read_unit("a unit, such as m3")
  if source is :column(:register, _) and unit.is_flow() {
    message = "mismatched units: a register counts a volume, but {unit} is a flow"
    fail Problem { span: unit_span, message }
  }

  _ = input.read(:plus_minus, "an uncertainty, such as `+- 2%`")
  tolerance = read_tolerance(edit input, unit)
  input.read_end(new_statement)
  :meter(Meter { name, span, source, tolerance, unit })
}

// Whether the tokens begin with this reading, or with the word for this kind of column.
spec fn is_written(source: Source, tokens: [Token]) -> Bool {
  first = tokens.first() else return false
  match source {
    :column(kind, span) => first.text == kind.name and first.span == span
    :typed(reading) if first.kind == :minus => tokens.get(1) is some(second)
      and second.kind == :number
      and whole(-1).times(reading.exact()).equals(decimal_value(second.text))
    :typed(reading) => first.kind == :number and reading.exact().equals(decimal_value(first.text))
  }
}

// Returns none if the reading is missing. `logged` and `register` only mean anything here, so they
// aren't keywords.
fn read_reading_or_column(edit input: Cursor) -> Source? {
  claim if succeeds and result is some(source) { is_written(source, (old input).rest()) }

  first = try input.peek()
  if ColumnKind.from_name(first.text) is some(kind) {
    _ = input.eat(first.kind)
    return :column(kind, first.span)
  }

  if first.kind is :question | :word | :plus_minus { return none }
  is_negative = input.eat(:minus)
  amount = input.read_number("a reading")
  :typed(if is_negative { amount.negated() } else { amount })
}

// A bare number is refused, since it could mean either an amount or a percentage.
fn read_tolerance(edit input: Cursor, unit: Unit) -> Tolerance {
  // It's the number as written, and it's a percentage exactly if `%` follows.
  spec unread = (old input).rest()
  claim if succeeds {
    unread is [figure, next, ..] and match result {
      :amount(number) => next.kind != :percent and number.exact().equals(decimal_value(figure.text))
      :percentage(number) =>
        next.kind == :percent and number.exact().equals(decimal_value(figure.text))
    }
  }

  number = input.read_number("an uncertainty of 0 or more")
  if input.eat(:percent) { return :percentage(number) }

  span = input.next_span()
  its_unit = input.read_unit("`%` or `{unit}`")
  if its_unit != unit {
    fail Problem {
      span,
      message: "mismatched units: the reading is in {unit}, but its uncertainty is in {its_unit}",
    }
  }

  :amount(number)
}
