// Compares the report on generated files with two models, which call none of the program's code.
import random { Rng }
import ./checker
import ./drawn { Definition, File, Number, Water, number }
import ./periods
import ./tables { Table }

// ## A small model, in which ties are common
// It finds a meter's coefficient by evaluating the formula with that meter at 1 and the rest at 0.
// The factors are few and binary, so its floats hold every coefficient and balance exactly.

type Reading = Int where -5 <= it <= 60
type Error = Int where 0 <= it <= 12
data Gauge { reading: Reading, error: Error, is_percentage: Bool, is_in_megalitres: Bool }

table Scaling | before: Str   | after: Str | factor: F64 {
  unscaled    | ""            | ""         | 1.0
  negated     | "-"           | ""         | -1.0
  zeroed      | "0 * "        | ""         | 0.0
  tripled     | ""            | " * 3"     | 3.0
  halved      | ""            | " / 2"     | 0.5
  reduced     | "(1 - 0.25)*" | ""         | 0.75
}

// A number stands for one of the meters or earlier formulas.
type Operand = one(u8) | difference(u8, u8)
data Addend { is_subtracted: Bool, scaling: Scaling, operand: Operand }
type Sum = List<Addend> where 1 <= it.size <= 3
type Sums = List<Sum> where 1 <= it.size <= 5

// The definitions are numbered, with the meters first.
data District { gauges: [Gauge; 3], sums: Sums }

fn District.mention(self, choice: u8, user: Int) -> Text {
  index = Int(choice) % user
  if @gauges.get(index)?.is_in_megalitres == true { "x{index} as m3" } else { "x{index}" }
}

fn District.lines(self) -> List<Text> {
  var lines = List<Text>()
  for index, gauge in @gauges {
    unit = if gauge.is_in_megalitres { "ML" } else { "m3" }
    error = if gauge.is_percentage { "{gauge.error * 25}%" } else { "{gauge.error} {unit}" }
    lines.push("meter x{index} = {gauge.reading} {unit} ± {error}")
  }

  for sum in @sums {
    index = lines.size
    var line = "balance x{index} ="
    for addend in sum {
      operand = match addend.operand {
        :one(a) => @mention(a, index)
        :difference(a, b) => "({@mention(a, index)} - {@mention(b, index)})"
      }

      sign = if addend.is_subtracted { "-" } else { "+" }
      line.add(" {drawn.signed(sign, "{addend.scaling.before}{operand}{addend.scaling.after}")}")
    }

    lines.push(line)
  }

  lines
}

// Returns every definition's value in m3, if the meters showed these readings.
fn District.values(self, readings: [F64]) -> List<F64> {
  var values = List<F64>()
  for index, gauge in @gauges {
    values.push(readings[index] * if gauge.is_in_megalitres { 1000.0 } else { 1.0 })
  }

  for sum in @sums {
    var total = 0.0
    for addend in sum {
      operand = match addend.operand {
        :one(a) => values[Int(a) % values.size]
        :difference(a, b) => values[Int(a) % values.size] - values[Int(b) % values.size]
      }

      total += operand * addend.scaling.factor * if addend.is_subtracted { -1.0 } else { 1.0 }
    }

    values.push(total)
  }

  values
}

fn District.uncertainty(self, index: Int) -> F64 {
  var squares = 0.0
  for probed, gauge in @gauges {
    coefficient = @values(List.filled_by(3, at => if at == probed { 1.0 } else { 0.0 }))[index]
    error = F64(gauge.error) * if gauge.is_percentage { F64(gauge.reading) / 4.0 } else { 1.0 }
    squares += (coefficient * error).powi(2)
  }

  squares.sqrt()
}

// Whether `text` is `number`, to as many places as it has.
fn shows(text: Str, number: F64) -> Bool {
  (_, some(decimals)) = text.cut('.') else return false
  shown = text.to_float() else return false
  (shown - number).abs() <= 0.5 / 10.0.powi(decimals.size) + number.abs() * 1e-14
}

type Halves = Int where 0 <= it <= 6

test "the report agrees with a plain model" (
  district: District,
  halves: Halves,
  is_reversed: Bool,
) {
  multiple = F64(halves) / 2.0
  lines = if is_reversed { district.lines().reversed() } else { district.lines() }
  printed = summary(checker.check("threshold {multiple}\n{lines.join("\n")}"))

  values = district.values(district.gauges.map(gauge => F64(gauge.reading)))
  var losses = 0
  for index in 3..values.size {
    row = printed.lines().first_where(line => line.starts_with("x{index} ")) else panic("no row")
    [_, value, "±", uncertainty, threshold, "m3", verdict, ..] =
      row.words().list() else panic("a bad row")
    expected_uncertainty = district.uncertainty(index)
    is_loss = values[index] > multiple * expected_uncertainty
    expect shows(value, values[index])
    expect shows(uncertainty, expected_uncertainty)
    expect shows(threshold, multiple * expected_uncertainty)
    expect (verdict == "LOSS") == is_loss
    if is_loss { losses += 1 }
  }

  expect printed.contains(": {losses} of {district.sums.size} balance")
}

// ## An exact model of the whole language

fn value_and_variance(file: File, water: Water) -> (Number, Number) {
  var value = number("0"), variance = number("0")
  for at, meter in file.meters {
    value = value.plus(water.coefficients[at].times(meter.reading))
    variance = variance.plus(water.coefficients[at].times(meter.uncertainty).squared())
  }

  (value, variance)
}

// What the last digit of a balance's figures is worth, as NOTES.md has it.
fn last_digit(value: Number, variance: Number) -> Number {
  square = if variance.sign() == 0 { value.squared() } else { variance }
  var digit = number("0.01")
  while square.sign() > 0 and digit.times(number("10")).squared().exceeds(square) {
    digit = digit.over(number("10"))
  }

  digit
}

// Whether `text` ends at `digit`, and is the root of `square` with a half rounded up.
fn shows_root(text: Str, square: Number, digit: Number) -> Bool {
  (_, some(decimals)) = text.cut('.') else return false
  half = digit.over(number("2"))
  number("1/1{"0".repeat(decimals.size)}") == digit
    and not text.starts_with("-")
    and number(text).plus(half).squared().exceeds(square)
    and (number(text).sign() == 0 or not number(text).minus(half).squared().exceeds(square))
}

// Checks the words of a balance's row, and returns whether it's a loss.
fn expect_exact_row(words: [Str], file: File, balance: Definition) -> Bool {
  (value, variance) = value_and_variance(file, balance.water)
  digit = last_digit(value, variance)
  squared_threshold = number(file.multiple).squared().times(variance)
  side = if value.squared().exceeds(squared_threshold) { value.sign() } else { 0 }

  [name, shown, "±", uncertainty, threshold, unit, ..] = words else panic("a bad row")
  expect name == balance.name and unit == balance.water.unit
  expect shows_root(shown.trim_prefix("-"), value.squared(), digit)
  expect shown.starts_with("-") == (value.sign() < 0 and number(shown).sign() != 0)
  expect shows_root(uncertainty, variance, digit)
  expect shows_root(threshold, squared_threshold, digit)
  expect words[6..].join(" ") == ["gain: check the meters", "not significant", "LOSS"][side + 1]
  side > 0
}

test "every figure and verdict of a drawn file is exact" (seed: u64) {
  var rng = random.new(seed)
  file = File.draw(edit rng)
  printed = summary(checker.check(file.write(edit rng)))
  lines = printed.lines()
  balances = file.balances()
  expect lines.size == balances.size + 3

  var losses = 0
  for at, balance in balances {
    if expect_exact_row(lines[at + 1].words().list(), file, balance) { losses += 1 }
  }

  footer = lines[lines.size - 1]
  expect number(footer.words().list()[5]) == number(file.multiple)
  expect footer.contains(": {losses} of {balances.size} balance")
}

test "the explanation of a drawn balance has each meter once, with its net coefficient" (
  seed: u64,
) {
  var rng = random.new(seed)
  file = File.draw(edit rng)
  model = checker.check(file.write(edit rng))
  for position, balance in file.balances() {
    (value, variance) = value_and_variance(file, balance.water)
    explained = explanation(model, model.balances[position], model.typed)
    for at, meter in file.meters {
      expected = balance.water.coefficients[at]
      rows = explained.lines().filter(line => line.starts_with("  {meter.name} "))
      expect rows.size == if expected.sign() == 0 { 0 } else { 1 }
      row = rows.first() else continue

      [_, coefficient, reading, "±", uncertainty, unit, "±", contribution] =
        row.words().list() else panic("a bad row")
      expect number(coefficient) == expected and unit == meter.unit
      expect number(reading) == meter.reading and number(uncertainty) == meter.uncertainty
      square = expected.times(meter.uncertainty).squared()
      expect shows_root(contribution, square, last_digit(value, variance))
    }
  }
}

// ## A table of readings

// Returns the lines of the report, without its heading.
fn lines_by_period(edit rng: Rng, table: Table) -> List<Text> {
  model = checker.check(table.formulas().write(edit rng), has_table: true)
  series = Series(periods.check(table.write(edit rng), model.network.nodes))
  summary_by_period(model, series).lines()[1..].map(line => Text(line))
}

// Returns the row's other words, once it has checked the period.
fn words_for(period: Str, row: Str) -> List<Str> {
  var words = row.words().list()
  expect words.remove(1) == period
  words
}

test "a period's row is what typing in its readings gives" (seed: u64) {
  var rng = random.new(seed)
  table = Table.draw(edit rng)
  lines = lines_by_period(edit rng, table)
  (balances, count) = (table.file.balances().size, table.periods().size)
  expect lines.size == balances * (count + 1) + 2

  var losses = 0
  for period, date in table.periods() {
    typed = summary(checker.check(table.typed_in(period).write(edit rng)))
    losses += typed.count("LOSS")
    for at in 0..balances {
      expect words_for(date, lines[at * (count + 1) + period])
        == typed.lines()[at + 1].words().list()
    }
  }

  expect lines[lines.size - 1].contains(": {losses} of {balances * count} by period, ")
}

test "every figure and verdict of an overall row is exact" (seed: u64) {
  var rng = random.new(seed)
  table = Table.draw(edit rng)
  lines = lines_by_period(edit rng, table)
  overall = File { ..table.file, meters: table.overall() }
  count = table.periods().size

  var losses = 0
  for at, balance in overall.balances() {
    label = if drawn.is_flow(balance.water.unit) { "mean" } else { "total" }
    words = words_for(label, lines[at * (count + 1) + count])
    if expect_exact_row(words, overall, balance) { losses += 1 }
  }

  expect lines[lines.size - 1].ends_with(", {losses} of {overall.balances().size} overall.")
}

test "repeating one period's readings never changes the verdict" (seed: u64) {
  var rng = random.new(seed)
  table = Table.draw(edit rng, repeats: true)
  lines = lines_by_period(edit rng, table)
  for rows in lines[..lines.size - 2].chunks(table.periods().size + 1) {
    verdicts = rows.map(row => row.words().list()[7..].join(" "))
    expect verdicts.all(verdict => verdict == verdicts[0])
  }
}

// ## A sum of balances

fn with_sum(take model: Model, names: [Text]) -> (Model, group.Sum?) {
  sum = group.add_sum(edit model, names)
  (model, sum)
}

fn summary_with_sum(model: Model, names: [Text]) -> Text {
  (extended, sum) = with_sum(model, names)
  summary(extended, sum)
}

// A wider figure in the sum's row moves the columns, so reports are compared by their words.
fn words_by_line(printed: Str) -> List<Text> {
  printed.lines().map(line => line.words().list().join(" "))
}

test "a drawn sum's row is exact, and nothing else changes" (seed: u64) {
  var rng = random.new(seed)
  file = File.draw(edit rng)
  (names, sum) = file.draw_group(edit rng)
  model = checker.check(file.write(edit rng))
  printed = summary_with_sum(model, names)
  expect summary_with_sum(model, names.reversed()) == printed

  var lines = words_by_line(printed)
  sum_row = lines.remove(1 + file.balances().size)
  _ = expect_exact_row(sum_row.words().list(), file, sum)
  expect lines == words_by_line(summary(model))
}

test "a drawn sum has the rows by period that a balance would, and nothing else changes" (
  seed: u64,
) {
  var rng = random.new(seed)
  table = Table.draw(edit rng)
  (names, sum) = table.file.draw_group(edit rng)
  (formulas, readings) = (table.formulas().write(edit rng), table.write(edit rng))
  model = checker.check(formulas, has_table: true)
  written_out = checker.check("{formulas}\nbalance written = {sum.body}", has_table: true)

  cases: List<(Model, group.Sum?)> = [(model, none), with_sum(model, names), (written_out, none)]
  [plain, summed, expected] = cases.map(((each, its_sum)) => {
    series = Series(periods.check(readings, each.network.nodes))
    words_by_line(summary_by_period(each, series, its_sum))
  }) else panic("there are three reports")

  (start, end) = (plain.size - 2, expected.size - 2)
  sum_rows = expected[start..end].map(line => line.replace("written", "(sum)"))
  expect summed == plain[..start] + sum_rows + plain[start..]

  overall = File { ..table.file, meters: table.overall() }
  label = if drawn.is_flow(sum.water.unit) { "mean" } else { "total" }
  _ = expect_exact_row(words_for(label, summed[end - 1]), overall, sum)
}
