import csv
import random
import ./drawn { pick }

// Shows a broken cell as `!`.
fn values(source: Str) -> List<Text> {
  split(source).map(row => row.cells.map(cell => Text(cell.value else "!")).join("|"))
}

fn places(source: Str) -> List<Text> {
  split(source).map(row => {
    spans = row.cells.map(cell => cell.span) + [row.end]
    spans.map(span => "{span.line}:{span.column}").join(" ")
  })
}

test "spaces around a value are ignored, inside its quotes or outside" {
  expect values(" a b ,\t\" c, d \"\u{a0},,\"\"") == ["a b|c, d||"]
}

test "blank lines are left out, but not a row of empty cells" {
  expect values("\na\n \t\n\n,\n\"\"\nb\n") == ["a", "|", "", "b"]
  expect values("").is_empty()
}

test "a cell starts just after its comma, and its column counts characters" {
  expect places("é, 北,\n\n\"a,bc\",d") == ["1:1 1:3 1:6 1:6", "3:1 3:8 3:9"]
}

test "broken quoting spoils only its own cell" {
  cell = each(`6" pipe`, `"a,b"c`, `"a" "b"`, `"open`, `"open""`, `"`)
  expect values("1,{cell},2\n3,4") == ["1|!|2", "3|4"]
  expect values("1,{cell},2\n3,\"4\"") == ["1|!|2", "3|4"]
}

test "a quote has to close on the line where it opens" {
  source = "1, \"a\n\nbc\",d"
  expect values(source) == ["1|!", "!|d"]
  expect places(source) == ["1:1 1:3 1:6", "3:1 3:5 3:6"]
}

test "each line is the row that it would be alone, whatever quotes are around it" (seed: u64) {
  var rng = random.new(seed)
  pieces: List<Text> = ["a", "é", " ", ",", "\"", "\""]
  lines = List.filled_by(rng.below(6), _ => {
    List.filled_by(rng.below(6), _ => pick(edit rng, pieces)).join("")
  })

  source = lines.join("\n")
  expect values(source) == lines.flat_map(line => values(line))
  expect split(source).size == lines.count(line => not line.is_blank())
  for row in split(source) {
    expect row.cells.map(cell => Text(source[cell.span.start..cell.span.end])).join(",")
      == lines[row.end.line - 1]
  }
}

test "whatever the csv library writes with no line end in a cell is read back" (seed: u64) {
  var rng = random.new(seed), writer = csv.Writer.for_programs(',', line_ending: :lf)
  var expected = List<Text>()
  pieces: List<Text> = ["a", "é", " ", ",", "\""]
  for _ in 0..rng.below(5) {
    cells = List.filled_by(2 + rng.below(3), _ => {
      List.filled_by(rng.below(5), _ => pick(edit rng, pieces)).join("")
    })

    writer.write_row(cells)
    expected.push(cells.map(cell => cell.trim().replace("\"", "\"\"")).join("|"))
  }

  expect values(writer.take_text()) == expected
}
