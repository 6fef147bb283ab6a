// What ends a line of the analyst's file.
import unicode
import ./problems { Problem, Span }

// Returns a problem for each character that only some editors show as a line break, in the file's
// order. Whichever way we read one, somebody would see other terms than we do.
pub fn unclear(source: Str) -> List<Problem> {
  var found = List<Problem>(), line = 1, column = 1
  for (start, c) in unicode.char_indices(source) {
    if c is '\u{b}' | '\u{c}' | '\u{85}' | '\u{2028}' | '\u{2029}' {
      found.push(Problem {
        span: Span { start, end: start + c.utf8_size(), line, column },
        message: "U+{Int(c).hex(4).upper_ascii()} isn't allowed, since only some editors show it as a "
          + "line break; delete it, or use an ordinary line break",
      })
    }

    if c == '\n' {
      line += 1
      column = 1
    } else {
      column += 1
    }
  }

  found
}
