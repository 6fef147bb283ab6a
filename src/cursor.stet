// Reads the tokens of one statement in order, and words the errors for those that don't fit.
import unicode
import ./lexer { Kind, Token }
import ./problems { Problem, Span }
import ./ratio { Ratio, decimal_value }
import ./units { Unit }

pub type Cursor { tokens: [Token], at: Size }

// Starts after the statement's keyword.
pub fn Cursor.new(tokens: [Token]) -> Cursor {
  require not tokens.is_empty()

  Cursor { tokens, at: 1 }
}

// The tokens that are still to be read.
pub spec fn Cursor.rest(self) -> [Token] { @tokens[min(@at, @tokens.size)..] }

pub fn Cursor.peek(self) -> Token? { @tokens.get(@at) }

pub fn Cursor.last_kind(self) -> Kind { @tokens[@at - 1].kind }

pub fn Cursor.last_span(self) -> Span { @tokens[@at - 1].span }

// The next token's span, or the place just after the statement if it has ended.
pub fn Cursor.next_span(self) -> Span {
  if @peek() is some(token) { return token.span }
  last = @tokens[@at - 1]
  Span { ..last.span, start: last.span.end, column: last.span.column + last.text.char_count() }
}

// Consumes the next token if it's of this kind, and returns whether it did.
pub fn Cursor.eat(edit self, kind: Kind) -> Bool {
  if @peek()?.kind != kind { return false }
  @at += 1
  true
}

pub fn Cursor.read(edit self, kind: Kind, wanted: Str) -> Text {
  if not @eat(kind) { fail @unexpected(wanted) }
  @tokens[@at - 1].text
}

pub fn Cursor.read_end(self, wanted: Str) {
  if @peek() is not none { fail @unexpected(wanted) }
}

// An accent may be stored with its letter or after it, and the analyst can't see which. This gives
// both the same text, so names can be compared with `==`.
pub fn Cursor.read_name(edit self, wanted: Str) -> Text { unicode.nfc(@read(:word, wanted)) }

pub fn Cursor.read_number(edit self, wanted: Str) -> Ratio {
  spec unread = (old self).rest()
  claim if succeeds {
    unread.size > 0
      and @rest() == unread[1..]
      and result.exact().equals(decimal_value(unread[0].text))
      and result.exact().top >= 0
  }

  text = @read(:number, wanted)
  Ratio.parse(text) else fail Problem {
    span: @last_span(),
    message: "`{text}` isn't a number; write one like 12 or 0.5",
  }
}

// A slash only belongs to the unit if a word follows it, so `a as m3 / 2` is a division.
pub fn Cursor.read_unit(edit self, wanted: Str) -> Unit {
  var text = @read(:word, wanted)
  span = @last_span()
  if @peek()?.kind == :slash and @tokens.get(@at + 1) is some(time) and time.kind == :word {
    text += "/{time.text}"
    @at += 2
  }

  Unit.parse(text) else fail Problem { span, message: "`{text}` isn't a unit; {units.choices()}" }
}

pub fn Cursor.unexpected(self, wanted: Str) -> Problem {
  found = if @peek() is some(token) { describe(token) } else { "the end of the statement" }
  Problem { span: @next_span(), message: "expected {wanted}, but found {found}" }
}

fn describe(token: Token) -> Text {
  if token.kind is :keyword(_) | :conversion {
    "the keyword `{token.text}`"
  } else {
    "`{token.text}`"
  }
}
