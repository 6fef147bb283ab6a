import ./checker
import ./meters { ColumnKind }

// Returns the readings in a column of these cells, or else its errors.
fn read(kind: ColumnKind, values: [Str]) -> List<Text> {
  source = List.filled_by(values.size, at => "2027-01-0{at + 1},{values[at]}").join("\n")
  rows = cells.split(source)
  column = Column { name: "a", position: 1, width: 2 }
  var found = List<Problem>()
  readings = match kind {
    :logged => column.logged(rows, edit found)
    :register => column.rises(rows, edit found)
  }

  if found.is_empty() { return readings.map(reading => decimals.exact(reading)) }
  problems.in_brief(found)
}

test "a logged cell is its period's reading, and may be negative" {
  expect read(:logged, ["12", " -0.50 ", "\"007\"", "0"]) == ["12", "-0.5", "7", "0"]
}

test "a register's reading is its rise since the row above" {
  expect read(:register, ["-1", "0.1", "0.10", "0.3"]) == ["1.1", "0", "0.2"]
}

test "an empty cell, `?` or a word is a missing reading" {
  gap = each("", " ", "\"\"", "?", "NA", "n/a", "no data", "meter", "无")
  expect read(each(ColumnKind.all), ["1", gap, "3"])
    == ["2:12: missing reading for the meter `a` on 2027-01-02"]
}

test "anything else that isn't a number is refused too" {
  text = each("-", "1,000", "1 000", "12 m3", "5 # read twice", "#N/A", "\u{feff}1")
  expect read(each(ColumnKind.all), ["\"{text}\"", "2"])
    == ["1:12: `{text}` isn't a number, for the meter `a` on 2027-01-01; write one like 12 or 0.5"]
}

type Piece = Int where 0 <= it < 8
type Pieces = List<Piece> where it.size <= 4

test "a cell is a number exactly if it could be typed as a reading" (pieces: Pieces) {
  text = pieces.map(piece => ["0", "15", ".", "-", "+", " ", "e", "2.5"][piece]).join("").trim()
  model = checker.check("threshold 2\nmeter a = {text} m3 ± 0%\nbalance b = a") catch _ {
    expect parse_signed(text) is none
    return
  }

  expect parse_signed(text) == model.typed.value_at(0).reading
}

test "each fall is blamed on the lower cell, and only by the row just above" {
  advice = "it may have rolled over or been replaced"
  expect read(:register, ["9980", "0980", "990", "989.9", "?", "5"]) == [
    "2:12: the register `a` falls from 9980 to 980 on 2027-01-02; {advice}",
    "4:12: the register `a` falls from 990 to 989.9 on 2027-01-04; {advice}",
    "5:12: missing reading for the meter `a` on 2027-01-05",
  ]
}
