// Splits a file into tokens. It never fails: the parser complains about whatever doesn't belong.
import scan
import unicode
import ./line_breaks
import ./problems { Span, start_of_file }

pub type Keyword = meter | formula | balance | threshold

pub type Kind =
  | keyword(Keyword)  // one that begins a statement
  | conversion        // `as`
  | word
  | number
  | plus_minus
  | plus
  | minus
  | star
  | slash
  | open
  | close
  | equals
  | percent
  | question
  | stray_hash  // a `#` that can't begin a comment
  | unknown

pub data Token { kind: Kind, text: Str, span: Span }

const number_bytes = ascii_set("0123456789.")

pub fn tokenize(source: Str) -> List<Token> {
  var input = scan.new(source), tokens = List<Token>(), span = start_of_file
  while not input.is_at_end() {
    start = input.offset()
    kind = read_token(edit input) else continue
    span = span.later(source, start, input.offset())
    tokens.push(Token { kind, text: input.text_since(start), span })
  }

  tokens
}

// Consumes a token, or else returns none after consuming a comment or one blank character.
fn read_token(edit input: scan.Scanner) -> Kind? {
  if input.eat("+-") or input.eat("+/-") { return :plus_minus }
  first = try input.next()
  if first.is_space() { return none }
  if first == '#' {
    if not can_precede_comment(input.text[..input.offset() - 1]) { return :stray_hash }
    _ = input.eat_until('\n')
    return none
  }

  if first is '0'..='9' | '.' {
    input.skip_while(number_bytes)
    return :number
  }

  if not begins_word(first) { return symbol_kind(first) }
  word = "{first}{input.eat_chars_while(continues_word)}"
  if Keyword.from_name(word) is some(keyword) { return :keyword(keyword) }
  if word == "as" { :conversion } else { :word }
}

// An unclear line break has its own error, and some editors show what follows it as a new line.
fn can_precede_comment(text: Str) -> Bool {
  last = text.last_bytes(4).chars.last() else return true  // No character has more bytes.
  last is '\n' | ' ' | '\t' or line_breaks.unclear_breaks.has(last)
}

pub fn begins_word(c: Char) -> Bool { unicode.is_letter(c) or c == '_' }

// Many scripts write accents or vowels as marks of their own. The ³ is for `m³`.
fn continues_word(c: Char) -> Bool {
  begins_word(c) or unicode.is_digit(c) or c == '³' or unicode.category(c).label.starts_with("M")
}

table symbol_kind(c: Char) -> Kind {
  '±'  => :plus_minus
  '+'  => :plus
  '-'  => :minus
  '*'  => :star
  '/'  => :slash
  '('  => :open
  ')'  => :close
  '='  => :equals
  '%'  => :percent
  '?'  => :question
  else => :unknown
}
