fn kinds(source: Str) -> List<Kind> { tokenize(source).map(token => token.kind) }

test "a meter's declaration" {
  expect kinds("meter in_2 = 12.5m³/h {each("±", "+-", "+/-")} 2% # ± 3") == [
    :keyword(:meter),
    :word,
    :equals,
    :number,
    :word,
    :slash,
    :word,
    :plus_minus,
    :number,
    :percent,
  ]
}

test "a formula" {
  expect kinds("(a+ -b)*2 as L$")
    == [:open, :word, :plus, :minus, :word, :close, :star, :number, :conversion, :word, :unknown]
}

test "a name may be in any script, and may begin with a keyword" {
  expect kinds(each("süd", "北区", "पानी", "meters", "ash")) == [:word]
}

test "columns count characters, and lines skip comments" {
  expect tokenize("é ± b # c\r\n\n  d")
      .map(token => (token.text, token.span.line, token.span.column))
    == [("é", 1, 1), ("±", 1, 3), ("b", 1, 5), ("d", 3, 3)]
}

test "each token's span agrees with its place in the text" (source: Text) {
  for token in tokenize(source) {
    expect source[token.span.start..token.span.end] == token.text
    expect scan.position(source, token.span.start)
      == scan.Position { line: token.span.line, column: token.span.column }
  }
}

const pieces: List<Text> = [
  "#",
  "#",
  " ",
  "\t",
  "\n",
  "\u{a0}",
  "\u{feff}",
  "a",
  "2",
  "-",
  ")",
  "?",
]

fn without_spaces(text: Str) -> List<Char> { text.char_list().filter(c => not c.is_space()) }

test "nothing is left out but spaces, and comments that stand apart" (choices: List<u8>) {
  source = choices.map(choice => pieces[Int(choice) % pieces.size]).join("")
  uncommented = source.split('\n').map(line => Text(" {line}".replace("\t", " ").cut_text(" #").0))
  expect without_spaces(tokenize(source).map(token => token.text).join(""))
    == without_spaces(uncommented.join(""))
}
