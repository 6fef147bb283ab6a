import ./problems { Problems }

fn refusals(source: Str) -> List<Text> {
  rows = cells.split(source)
  var found = List<Problem>()
  check_shape(rows, edit found)
  _ = columns(rows[0], meters_named(["a", "süd"]), edit found)
  _ = dates(rows[1..], edit found)
  problems.in_brief(Problems(found).list)
}

fn meters_named(names: [Str]) -> Set<Text> { Set.of(names.map(name => Text(name))) }

test "a meter's column is found by its name, but is never the first" {
  var found = List<Problem>()
  header = cells.split("a,notes,su\u{308}d,A,notes,,\" b \"")[0]
  expect columns(header, meters_named(["a", "b", "süd"]), edit found)
    == Map.of_pairs([("süd", 2), ("b", 6)])
  expect found.is_empty()
}

test "a meter can't have two columns, however their accents are stored" {
  expect refusals("a,a,süd,su\u{308}d,a")
    == ["1:9: the meter `süd` already has a column", "1:14: the meter `a` already has a column"]
}

test "a byte-order mark can't hide a heading" {
  expect refusals("date,\u{feff}a")
    == ["1:6: this heading has a byte-order mark, which may only begin a line"]
}

test "a row has as many cells as the first" {
  expect refusals("date,a\n2027-01-01\n2027-01-02,1,000,\n2027-01-03,") == [
    "2:11: this row has 1 cell, but the first has 2",
    "3:14: this row has 4 cells, but the first has 2",
  ]
}

test "broken quoting is one error, wherever it is" {
  rule = "broken quoting: put quotes around the whole cell, and double any inside it; "
    + "a cell can't run over several lines"
  expect refusals("date,no\"tes\n2027\"-01-01,\n2027-01-02,\"shut, 2am")
    == ["1:6: {rule}", "2:1: {rule}", "3:12: {rule}"]
}

test "a date has to be real, and written in full" {
  date = each(
    "",
    "2027-02-29",
    "2100-02-29",
    "2027-04-31",
    "2027-13-01",
    "2027-00-10",
    "2027-1-2",
    "02/01/2027",
    "2027/01/02",
    "+027-01-02",
    "2027-+1-02",
    "2027-01-02 06:00",
    "12027-01-02",
  )
  expect refusals("date,a\n{date},1") == ["2:1: expected a real date, written as YYYY-MM-DD"]
}

test "dates may be any distance apart" {
  expect refusals("date\n0001-01-01\n2000-02-29\n\" 2028-02-29\"\n9999-12-31").is_empty()
}

test "each date is later than the last, and one slip is one error" {
  dated = ["2027-01-01", "2027-01-01", "2072-01-03", "?", "2027-01-05", "2027-01-06", "2072-01-03"]
  expect refusals("date\n{dated.join("\n")}") == [
    "3:1: 2027-01-01 is repeated from line 2",
    "5:1: expected a real date, written as YYYY-MM-DD",
    "6:1: 2027-01-05 is out of order, since 2072-01-03 is above it",
    "8:1: 2072-01-03 is repeated from line 4",
  ]
}
