fn refusals(lines: [Str]) -> List<Text> {
  _ = check(lines.join("\n")) catch found { return problems.in_brief(found.list) }
  []
}

const one_balance = "meter a = 1 m3 ± 1%\nbalance b = a"

test "balances keep the order of the file, and formulas aren't among them" {
  model = check("threshold 2\nbalance z = f\nformula f = b\n{one_balance}")
  expect model.balances.map(balance => balance.name) == ["z", "b"]
}

test "a missing reading is refused, even if its meter is unused or cancels" {
  use = each("", "balance c = gap", "balance c = a + gap - gap")
  expect refusals(["meter gap = ? m3 ± 2%", "threshold 2", one_balance, use])
    == ["1:13: missing reading for the meter `gap`"]
}

test "without a table, a meter that needs one is a missing reading, at the word that says so" {
  meter = "meter gap = {each("logged", "register")} m3 ± 2%"
  expect refusals([meter, "threshold 2", one_balance])
    == ["1:13: missing reading for the meter `gap`; give its table with `--readings`"]
  expect check("{meter}\n{one_balance}", Ratio(2), has_table: true).typed.size == 1
}

test "`logged` and `register` can be names" {
  source = "meter logged = logged L ± 1%\nbalance register = logged\nbalance b =\nregister"
  expect check(source, Ratio(2), has_table: true).balances.map(balance => balance.name)
    == ["register", "b"]
}

test "problems of every kind are reported together, in order, and only at their source" {
  lines = [
    "formula mixed = a - litres",
    "formula ring = ring + a",
    "meter gap",
    "balance victim = mixed + ring + gap",
    "meter litres = 5 L ± 1 L",
    "threshold 2",
    "threshold 3",
    one_balance,
  ]
  expect refusals(lines) == [
    "1:19: mismatched units: the left side is in m3 and the right side is in L; convert the right side with `as m3`",
    "2:16: circular definition: ring -> ring",
    "3:10: missing reading for the meter `gap`",
    "7:11: the threshold is already set, on line 6",
  ]
}

test "the analyst has to choose a multiple, and the command line's wins" {
  expect refusals([one_balance])
    == ["2:9: no threshold is set for flagging a loss; add a line such as `threshold 2`"]
  expect check("threshold 2\n{one_balance}").multiple == Ratio(2)
  expect check(each("", "threshold 2\n") + one_balance, Ratio(3)).multiple == Ratio(3)
}

test "a file with no balance is refused" {
  expect refusals([each("", "meter a = 1 m3 ± 1%")])
    == ["1:1: there's nothing to report; add a line such as `balance north = inlet - homes`"]
}
