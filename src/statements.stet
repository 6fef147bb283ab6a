// Splits a file's tokens into statements. Each begins with a keyword at the start of a line, and
// runs on until the next one, so a long formula needs no continuation marks. A gap, which is a
// blank or comment-only line, ends it too, unless a parenthesis is open.
import ./lexer { Token }
import ./problems { Problem }

// The first statement, or one that follows a gap, may lack its keyword.
pub type Statement {
  pub readonly tokens: [Token],
  pub readonly is_first: Bool,
  pub readonly is_cut_off: Bool,         // a gap ends it, and what follows has no keyword
  pub readonly has_unclear_break: Bool,  // on any of its lines
}
  // Outside parentheses, nothing after a gap is ever part of the statement above it.
  claim has_gaps_only_in_parentheses(@tokens)

// `unclear` is from `line_breaks.unclear`.
pub fn split(tokens: [Token], unclear: [Problem]) -> List<Statement> {
  var statements = List<Statement>(), start = 0
  while start < tokens.size {
    its_tokens = first_statement(tokens[start..])
    end = start + its_tokens.size
    statements.push(Statement {
      tokens: its_tokens,
      is_first: start == 0,
      is_cut_off: end < tokens.size and tokens[end].kind is not :keyword(_),
      has_unclear_break: shares_a_line(its_tokens, unclear),
    })

    start = end
  }

  statements
}

// A `)` that has nothing to close doesn't count against a later `(`.
spec fn open_parentheses(tokens: [Token]) -> Int {
  last = tokens.last() else return 0
  earlier = open_parentheses(tokens[..tokens.size - 1])
  match last.kind {
    :open => earlier + 1
    :close if earlier > 0 => earlier - 1
    else => earlier
  }
}

spec fn has_gaps_only_in_parentheses(tokens: [Token]) -> Bool {
  every at in 1..tokens.size {
    tokens[at].span.line <= tokens[at - 1].span.line + 1 or open_parentheses(tokens[..at]) > 0
  }
}

fn first_statement(tokens: [Token]) -> [Token] {
  require not tokens.is_empty()
  claim has_gaps_only_in_parentheses(result)

  var depth = 0
  for at in 1..tokens.size {
    previous = tokens[at - 1]
    if previous.kind == :open { depth += 1 }
    if previous.kind == :close and depth > 0 { depth -= 1 }

    // Only a gap has no tokens, so there's one wherever the tokens skip a line.
    lines_down = tokens[at].span.line - previous.span.line
    if lines_down > 1 and depth == 0 { return tokens[..at] }
    if lines_down > 0 and tokens[at].kind is :keyword(_) { return tokens[..at] }
  }

  tokens
}

// The problems are in the file's order.
fn shares_a_line(statement: [Token], problems: [Problem]) -> Bool {
  above = problems.partition_point(problem => problem.span.line < statement[0].span.line)
  problems.get(above) is some(next) and next.span.line <= statement[statement.size - 1].span.line
}
