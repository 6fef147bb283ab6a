// Draws sound files that use the whole language, and works out what each name in them stands for.
// It calls none of the program's code, so that a slip there can't be here too. It has its own
// fractions and its own sizes of units, and it finds coefficients upward from the meters, where the
// program passes weights down from a balance.
import big { Integer }
import random { Rng }
import unicode

// ## Exact numbers

pub data Number { top: Integer, bottom: Integer }

fn reduced(top: Integer, bottom: Integer) -> Number {
  common = top.magnitude.gcd(bottom.magnitude).to_integer().mul_int(bottom.sign())
  Number {
    top: top.div_rounded(common, :floor) else panic("division by zero"),
    bottom: bottom.div_rounded(common, :floor) else panic("division by zero"),
  }
}

// Reads a number such as `-0.25` or `1/3`.
pub fn number(text: Str) -> Number {
  if text.cut('/') is (top, some(bottom)) { return number(top).over(number(bottom)) }
  digits = Integer.parse_decimal(text.replace(".", "")) else panic("not a number: {text}")
  reduced(digits, Integer.from_int(10).pow(text.cut('.').1?.size else 0))
}

pub fn Number.plus(self, other: Number) -> Number {
  reduced(@top.mul(other.bottom).add(other.top.mul(@bottom)), @bottom.mul(other.bottom))
}

pub fn Number.times(self, other: Number) -> Number {
  reduced(@top.mul(other.top), @bottom.mul(other.bottom))
}

pub fn Number.over(self, other: Number) -> Number {
  reduced(@top.mul(other.bottom), @bottom.mul(other.top))
}

pub fn Number.negated(self) -> Number { Number { top: @top.neg(), bottom: @bottom } }
pub fn Number.abs(self) -> Number { Number { top: @top.abs(), bottom: @bottom } }
pub fn Number.minus(self, other: Number) -> Number { @plus(other.negated()) }
pub fn Number.squared(self) -> Number { @times(self) }
pub fn Number.sign(self) -> Int { @top.sign() }
pub fn Number.exceeds(self, other: Number) -> Bool { @minus(other).sign() > 0 }

// ## Units

const volumes: List<Text> = ["L", "kL", "ML", "m3", "ft3", "gal", "impgal"]
const time_units: List<Text> = ["s", "min", "h", "d"]

// In litres, seconds or litres a second. An inch is 0.254 dm.
fn size_of(unit: Str) -> Number {
  if unit.cut('/') is (volume, some(time)) { return size_of(volume).over(size_of(time)) }
  cubic_inch = number("0.254").squared().times(number("0.254"))
  match unit {
    "L" | "s" => number("1")
    "kL" | "m3" => number("1000")
    "ML" => number("1000000")
    "ft3" => number("1728").times(cubic_inch)
    "gal" => number("231").times(cubic_inch)
    "impgal" => number("4.54609")
    "min" => number("60")
    "h" => number("3600")
    "d" => number("86400")
    else => panic("not a unit: {unit}")
  }
}

pub fn is_flow(unit: Str) -> Bool { unit.has('/') }

pub fn draw_unit(edit rng: Rng, wants_flow: Bool) -> Text {
  volume = pick(edit rng, volumes)
  if wants_flow { "{volume}/{pick(edit rng, time_units)}" } else { volume }
}

pub fn pick<T: Copy>(edit rng: Rng, choices: [T]) -> T {
  rng.choice(choices) else panic("there's nothing to pick")
}

// ## Expressions

// `coefficients` has one for each of the file's meters.
pub data Water { unit: Text, coefficients: List<Number> }

fn Water.times(self, factor: Number) -> Water {
  Water { unit: @unit, coefficients: @coefficients.map(each => each.times(factor)) }
}

fn Water.plus(self, other: Water) -> Water {
  sums = List.filled_by(@coefficients.size, at => @coefficients[at].plus(other.coefficients[at]))
  Water { unit: @unit, coefficients: sums }
}

// How tightly a phrase holds together. It only gets parentheses where README.md says that it needs
// them, so a file also tries the operators' precedence.
type Rank = sum | product | operand
data Phrase { text: Text, rank: Rank }

fn Phrase.at(self, rank: Rank) -> Text {
  if Int(@rank) < Int(rank) { "( {@text} )" } else { @text }
}

// No sign may come straight after a minus.
pub fn signed(sign: Str, text: Str) -> Text {
  if sign == "-" and text.chars.first() is some('-' | '+') {
    "- ( {text} )"
  } else {
    "{sign} {text}"
  }
}

fn sum(left: Phrase, sign: Str, right: Phrase) -> Phrase {
  Phrase { text: "{left.text} {signed(sign, right.at(:product))}", rank: :sum }
}

fn product(left: Phrase, sign: Str, right: Phrase) -> Phrase {
  Phrase { text: "{left.at(:product)} {sign} {right.at(:operand)}", rank: :product }
}

fn operand(text: Str) -> Phrase { Phrase { text, rank: :operand } }

pub fn draw_decimal(edit rng: Rng) -> Text {
  if rng.chance(0.5) { return "{rng.below(8)}" }
  "{rng.below(pick(edit rng, [1, 10, 2000]))}.{rng.below(100).zero_pad(rng.between(2, 4))}"
}

fn draw_factor(edit rng: Rng, depth: Int) -> (Phrase, Number) {
  if depth == 0 or rng.chance(0.5) {
    digits = draw_decimal(edit rng)
    return (operand(digits), number(digits))
  }

  (left, a) = draw_factor(edit rng, depth - 1)
  (right, b) = draw_factor(edit rng, depth - 1)
  match rng.below(5) {
    0 => (sum(left, "+", right), a.plus(b))
    1 => (sum(left, "-", right), a.minus(b))
    2 => (product(left, "*", right), a.times(b))
    3 if b.sign() != 0 => (product(left, "/", right), a.over(b))
    else => (operand(signed("-", left.at(:operand))), a.negated())
  }
}

fn converted(phrase: Phrase, water: Water, unit: Str) -> (Phrase, Water) {
  factor = size_of(water.unit).over(size_of(unit))
  (product(phrase, "as", operand(unit)), Water { ..water.times(factor), unit })
}

// The definitions in `usable` are all volumes or all flows.
fn draw_water(edit rng: Rng, usable: [Definition], depth: Int) -> (Phrase, Water) {
  if depth == 0 or rng.chance(0.2) {
    used = pick(edit rng, usable)
    return (operand(used.name), used.water)
  }

  (phrase, water) = draw_water(edit rng, usable, depth - 1)
  if rng.chance(0.6) {
    var other = draw_water(edit rng, usable, depth - 1)
    if other.1.unit != water.unit { other = converted(other.0, other.1, water.unit) }
    if rng.chance(0.4) { return (sum(phrase, "+", other.0), water.plus(other.1)) }
    return (sum(phrase, "-", other.0), water.plus(other.1.times(number("-1"))))
  }

  (scaling, factor) = draw_factor(edit rng, 2)
  match rng.below(6) {
    0 => (product(scaling, "*", phrase), water.times(factor))
    1 => (product(phrase, "*", scaling), water.times(factor))
    2 if factor.sign() != 0 =>
      (product(phrase, "/", scaling), water.times(number("1").over(factor)))
    3 => (operand(signed("-", phrase.at(:operand))), water.times(number("-1")))
    4 => (operand("+ {phrase.at(:operand)}"), water)
    else => converted(phrase, water, draw_unit(edit rng, is_flow(water.unit)))
  }
}

// ## Files

pub data Meter { name: Text, reading: Number, uncertainty: Number, unit: Text }

// `body` is what follows the `=`, with a space between each two words.
pub data Definition { keyword: Keyword, name: Text, body: Text, water: Water }
pub type Keyword = meter | formula | balance

// The definitions are in the order that they're written, so many come before those that they use.
pub data File { meters: List<Meter>, definitions: List<Definition>, multiple: Text }

// Some differ only by case, some look like keywords or units, and some aren't ASCII.
const meter_names: List<Text> = ["inlet", "Inlet", "süd", "meters", "L", "_2"]
const formula_names: List<Text> = ["north", "北区", "ash", "h", "zone_1", "town", "việt", "강남"]

pub fn File.draw(edit rng: Rng) -> File {
  var file = File { meters: [], definitions: [], multiple: "{rng.below(4)}.{rng.below(100)}" }
  names = rng.sample(meter_names, 1 + rng.below(meter_names.size))

  // Most meters share a unit, so that they often cancel.
  usual_unit = draw_unit(edit rng, rng.chance(0.5))
  for name in names {
    unit = if rng.chance(0.6) { usual_unit } else { draw_unit(edit rng, rng.chance(0.5)) }
    coefficients = names.map(other => number(if other == name { "1" } else { "0" }))
    file.add_meter(edit rng, name, Water { unit, coefficients })
  }

  formulas = rng.sample(formula_names, 1 + rng.below(formula_names.size))
  for at, name in formulas {
    is_balance = at == formulas.size - 1 or rng.chance(0.5)
    file.add_formula(edit rng, if is_balance { :balance } else { :formula }, name)
  }

  rng.shuffle(edit file.definitions)
  file
}

fn File.add_meter(edit self, edit rng: Rng, name: Str, water: Water) {
  reading = "{if rng.chance(0.2) { "-" } else { "" }}{draw_decimal(edit rng)}"
  error = draw_decimal(edit rng)
  (error_unit, uncertainty) = if rng.chance(0.5) {
    (water.unit.replace("m3", "m³"), number(error))
  } else {
    (Text("%"), number(error).times(number("0.01")).times(number(reading).abs()))
  }

  body = "{reading} {water.unit} {pick(edit rng, ["±", "+-", "+/-"])} {error} {error_unit}"
  @meters.push(Meter { name, reading: number(reading), uncertainty, unit: water.unit })
  @definitions.push(Definition { keyword: :meter, name, body, water })
}

fn File.add_formula(edit self, edit rng: Rng, keyword: Keyword, name: Str) {
  wants_flow = is_flow(pick(edit rng, @definitions).water.unit)
  usable = @definitions.filter(each => is_flow(each.water.unit) == wants_flow)
  (phrase, water) = draw_water(edit rng, usable, 3)
  @definitions.push(Definition { keyword, name, body: phrase.text, water })
}

pub fn File.balances(self) -> List<Definition> {
  @definitions.filter(each => each.keyword == :balance)
}

// Whether `user` is `name`, or uses it directly or through other definitions.
pub fn File.includes(self, user: Definition, name: Str) -> Bool {
  if user.name == name { return true }
  if user.keyword == :meter { return false }

  // The `L` in `as L` is a unit, even if it's a meter's name too.
  words = user.body.replace(" as ", " as:").words().map(word => Text(word))
  @definitions.any(used => words.has(used.name) and @includes(used, name))
}

// Draws some balances that share a unit, and returns their names, in any order, and their sum.
pub fn File.draw_group(self, edit rng: Rng) -> (List<Text>, Definition) {
  first = pick(edit rng, @balances())
  var names: List<Text> = [first.name], water = first.water
  for other in @balances() {
    if other.name != first.name and other.water.unit == water.unit and rng.chance(0.8) {
      names.push(other.name)
      water = water.plus(other.water)
    }
  }

  rng.shuffle(edit names)
  (names, Definition { keyword: :balance, name: "(sum)", body: names.join(" + "), water })
}

pub fn File.statements(self, edit rng: Rng) -> List<Text> {
  var statements = @definitions.map(each => "{each.keyword.name} {each.name} = {each.body}")
  statements.insert(rng.below(statements.size + 1), "threshold {@multiple}")
  statements
}

// Writes the file, with comments, tabs, and statements that run over several lines. Each time that
// a name comes up, its accents may be stored with their letters or after them.
pub fn File.write(self, edit rng: Rng) -> Text {
  var text = ""
  for statement in @statements(edit rng) {
    for word in statement.words() {
      gap = if rng.chance(0.9) { " " } else { pick(edit rng, ["\t", "\n  ", " # ± 5 - inlet\n"]) }
      text.add("{if rng.chance(0.5) { unicode.nfd(word) } else { word }}{gap}")
    }

    text.add(pick(edit rng, ["\n", "\r\n", "\n\n# meter north = ?\n "]))
  }

  text
}

// ## Warnings

pub fn counted_twice(name: Str) -> Text {
  "warning: the sum may count `{name}` twice, since two or more of the named balances include it"
}

// The first line of each warning for `statements`, which are the file's, with one on each line.
pub fn File.warnings_due(self, statements: [Text], summed: [Text]) -> List<Text> {
  var due = List<Text>()
  for at, statement in statements {
    [keyword, name, ..] = statement.words().list() else panic("a bad statement")
    if keyword == "meter" and not @balances().any(balance => @includes(balance, name)) {
      due.push("<stdin>:{at + 1}:7: warning: no balance uses the meter `{name}`")
    }

    includers = @balances().filter(each => summed.has(each.name) and @includes(each, name))
    if keyword == "balance" and includers.size >= 2 {
      due.push("<stdin>:{at + 1}:9: {counted_twice(name)}")
    }
  }

  due
}
