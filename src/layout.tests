// Lays out a drawn file's lines in ways that could make a formula gain or lose a term.
import random { Rng }
import ./drawn { pick }

// How an error begins if it points just after `text`, which is the start of a file.
pub fn error_after(text: Str) -> Text {
  lines = text.split('\n').list()
  "<stdin>:{lines.size}:{lines[lines.size - 1].char_count() + 1}: error: "
}

const line_tails: List<Text> = ["", " ", " # (in", "# out)"]

const gap_lines: List<Text> = [
  "",
  " \t",
  "\u{a0}",
  "#",
  "  # (",
  "# )",
  "# balance b =",
  "\n# - a\n",
]

// `strays` has the start of an error for each word that follows a gap where it may not.
pub data GappedFile { source: Text = "", strays: List<Text> = [] }

// Puts gaps, which are blank or comment-only lines, between statements and inside parentheses. If
// `is_careless`, it puts them between any other words too.
pub fn GappedFile.draw(edit rng: Rng, statements: [Text], is_careless: Bool) -> GappedFile {
  var file = GappedFile {}
  for statement in statements {
    var written = ""
    for word in statement.words() {
      is_allowed = written.is_empty() or written.count("(") > written.count(")")
      has_gap = (is_allowed or is_careless) and rng.chance(0.15)
      if has_gap or rng.chance(0.15) { file.source.add("{pick(edit rng, line_tails)}\n") }
      if has_gap { file.source.add("{pick(edit rng, gap_lines)}\n") }
      file.source.add(" ".repeat(rng.below(3)))
      if has_gap and not is_allowed { file.strays.push(error_after(file.source)) }
      file.source.add("{word} ")
      written.add(word)
    }

    file.source.add("\n")
  }

  file
}

pub const unclear_breaks: List<(Text, Text)> = [
  ("\u{b}", "U+000B"),
  ("\u{c}", "U+000C"),
  ("\u{85}", "U+0085"),
  ("\u{2028}", "U+2028"),
  ("\u{2029}", "U+2029"),
]

pub fn cut_anywhere(edit rng: Rng, text: Str) -> (Text, Text) {
  head = text.first_bytes(rng.below(text.size + 1))
  (head, text[head.size..])
}

pub fn count_keywords(text: Str) -> Int {
  text.words().list().count(word => word is "meter" | "formula" | "balance" | "threshold")
}

// Ends each line of `text` with one of `ends`, and begins some with a byte-order mark.
pub fn saved_with(edit rng: Rng, text: Str, ends: [Text]) -> Text {
  var saved = ""
  for at, line in text.split('\n').list() {
    if at > 0 {
      // An LF just after a bare CR would make one line end out of two.
      end = pick(edit rng, ends)
      saved.add(if end == "\n" and saved.ends_with("\r") { "\r\n" } else { end })
    }

    saved.add("{if rng.chance(0.3) { "\u{feff}" } else { "" }}{line}")
  }

  saved
}
