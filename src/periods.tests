import ./checker
import ./decimals

// Returns each period's date and measurements, or else the errors.
fn read(declared: [Str], source: Str) -> List<Text> {
  formulas = declared.map(meter => "meter {meter}\n").join("") + "balance b = a"
  nodes = checker.check(formulas, Ratio(2), has_table: true).network.nodes
  found = check(source, nodes) catch refusal {
    return listed("file", refusal.in_formulas) + listed("table", refusal.in_table)
  }

  found.map(period => {
    figures = period.measured.map((id, each) => {
      :meter(meter) = nodes[id] else panic("only meters are measured")
      "{meter.name}={decimals.exact(each.reading)}±{decimals.exact(each.uncertainty)}"
    })

    "{period.date} {figures.sorted().join(" ")}"
  })
}

fn listed(file: Str, found: Problems) -> List<Text> {
  problems.in_brief(found.list).map(error => "{file}:{error}")
}

const logged = "a = logged m3 ± 10%"
const register = "r = register m3 ± 10%"
const typed = "t = 5 m3 ± 1 m3"

test "each row is a period, and a typed meter is the same in all of them" {
  expect read([logged, typed], "date,b,a\n2027-01-01,x,20\n2027-01-09,,-30")
    == ["2027-01-01 a=20±2 t=5±1", "2027-01-09 a=-30±3 t=5±1"]
  expect read(["a = 5 m3 ± 0%"], "date\n2027-01-01") == ["2027-01-01 a=5±0"]
}

test "with a register, even an unused one, the first dated row only opens it" {
  expect read(
    [logged, register],
    "date,a,r\n2027-01-01,{each("", "NA", "7")},900\n2027-01-02,20,950",
  ) == ["2027-01-02 a=20±2 r=50±5"]
}

test "a table needs a period" {
  no_period = "the table has no period, since its first"
  expect read([logged], each("", " \n\n")) == ["table:1:1: the table is empty, so it has no period"]
  expect read([logged], "date,a\n") == ["table:1:7: {no_period} row only names the columns"]
  expect read([logged, register], "date,a,r")
    == ["table:1:9: {no_period} row only names the columns"]
  expect read([logged, register], "date,a,r\n2027-01-01,1,2\n")
    == ["table:2:15: {no_period} dated row only opens the registers"]
}

test "a meter has a column exactly if it isn't typed" {
  expect read([logged, typed], "a,t\n2027-01-01,?") == [
    "file:1:11: missing reading for the meter `a`; the table has no column for it",
    "file:2:7: the meter `t` has a typed reading and also a column; to use the column, write `logged` or `register` in place of the reading",
  ]
}

test "all of a table's mistakes are reported together, in order" {
  source = """
    date,r,a,notes
    2027-01-01,,,
    2027-01-02,5,?,6" pipe
    2027-01-02,4,x,\u{2028}
    2027-01-32,3
    ,2,,
    """
  expect read([logged, register], source).map(error => Text(error.cut(';').0.cut(',').0)) == [
    "table:2:12: missing reading for the meter `r` on 2027-01-01",
    "table:3:14: missing reading for the meter `a` on 2027-01-02",
    "table:3:16: broken quoting: put quotes around the whole cell",
    "table:4:1: 2027-01-02 is repeated from line 3",
    "table:4:12: the register `r` falls from 5 to 4 on 2027-01-02",
    "table:4:14: missing reading for the meter `a` on 2027-01-02",
    "table:4:16: U+2028 isn't allowed",
    "table:5:1: expected a real date",
    "table:5:13: this row has 2 cells",
    "table:6:1: expected a real date",
    "table:6:4: missing reading for the meter `a`",
  ]
}
