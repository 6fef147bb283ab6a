// Errors and warnings, each about a place in the formula file or the table, and how they're shown.
import printf
import unicode

// The formula file or the table. `text` is from `line_breaks.normalize`.
pub data InputFile { name: Text, text: Text }

// A piece of one line. `start` and `end` are byte offsets in the file. `line` and `column` count
// from 1, and `column` counts characters.
pub data Span { start: Size, end: Size, line: Int, column: Int } where start <= end

pub const start_of_file = Span { start: 0, end: 0, line: 1, column: 1 }

// The span of `source[start..end]`, which doesn't begin before this one. Counting on from the last
// span, and not from the top, takes one pass for a whole file.
pub fn Span.later(self, source: Str, start: Size, end: Size) -> Span {
  passed = source[@start..start]
  if passed.cut_last('\n') is (above, some(rest)) {
    Span { start, end, line: @line + above.count("\n") + 1, column: rest.char_count() + 1 }
  } else {
    Span { start, end, line: @line, column: @column + passed.char_count() }
  }
}

pub data Problem { span: Span, message: Text }

// An error stops the report, and a warning comes with it.
pub type Severity = error | warning

// One file's errors, in its order.
pub type Problems { pub readonly list: List<Problem> }

pub fn Problems.new(take list: List<Problem>) -> Problems {
  list.sort_by(problem => problem.span.start)
  Problems { list }
}

// A generated file may have one enormous line, so an excerpt has only this much on each side.
const context_bytes = 100

// Says where the problem is and what it is, and then underlines it in its line of the file.
pub fn Problem.describe(self, file: InputFile, severity: Severity = :error) -> Text {
  before = printable(line_before(file.text[..@span.start]))
  marked = printable(file.text[@span.start..@span.end])
  after = printable(line_after(file.text[@span.end..]))
  margin = " ".repeat("{@span.line}".size)
  indent = " ".repeat(unicode.display_width(before))
  underline = "^".repeat(max(unicode.display_width(marked), 1))
  """
    {printable(file.name)}:{@span.line}:{@span.column}: {severity.name}: {printable(@message)}
      {@span.line} | {before}{marked}{after}
      {margin} | {indent}{underline}
    """
}

fn line_before(text: Str) -> Text {
  nearby = text.last_bytes(context_bytes)
  if nearby.find_last('\n') is some(at) { return nearby[at + 1..] }
  if nearby.size < text.size { "…{nearby}" } else { nearby }
}

fn line_after(text: Str) -> Text {
  nearby = text.first_bytes(context_bytes)
  if nearby.find('\n') is some(at) { return nearby[..at].trim_end() }
  if nearby.size < text.size { "{nearby}…" } else { nearby }
}

// A tab becomes a space, so that the underline is in the right place on any terminal.
fn printable(text: Str) -> Text { printf.replace_control_chars(text.replace("\t", " ")) }
