// What ends a line of the formula file or the table.
import unicode
import ./problems { Problem, start_of_file }

pub const byte_order_mark = "\u{feff}"
pub const unclear_breaks: [Char; 5] = ['\u{b}', '\u{c}', '\u{85}', '\u{2028}', '\u{2029}']

// Makes each CR LF or bare CR an LF, and drops the byte-order marks that begin a line. The rest of
// the program only sees the result, so nothing there can depend on how the file was saved.
pub fn normalize(take saved: Text) -> Text {
  if not saved.has('\r') and not saved.contains(byte_order_mark) { return saved }

  var source = ""
  for at, line in saved.replace("\r\n", "\n").replace("\r", "\n").split('\n') {
    if at > 0 { source.push('\n') }
    var rest = line
    while rest.strip_prefix(byte_order_mark) is some(after) { rest = after }
    source.add(rest)
  }

  source
}

// Returns a problem for each character that only some editors show as a line break, in the file's
// order. Whichever way we read one, somebody would see other terms than we do.
pub fn unclear(source: Str) -> List<Problem> {
  // Searching is much quicker than looking at each character.
  if not unclear_breaks.any(c => source.contains("{c}")) { return [] }

  var found = List<Problem>(), span = start_of_file
  for (start, c) in unicode.char_indices(source) {
    if not unclear_breaks.has(c) { continue }
    span = span.later(source, start, start + c.utf8_size())
    found.push(Problem {
      span,
      message: "U+{Int(c).hex(4).upper_ascii()} isn't allowed, since only some editors show it as a "
        + "line break; delete it, or use an ordinary line break",
    })
  }

  found
}
