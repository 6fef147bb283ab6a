// Moves some of a drawn file's readings to a table, and says what each period and the whole come
// to. Like `drawn`, it calls none of the program's code.
import random { Rng }
import unicode
import ./drawn { File, Meter, Number, draw_decimal, is_flow, number, pick }

pub type Kind = typed | logged | register

// `readings` has one for each period, and `cells` one for each dated row.
pub data Column { name: Text, kind: Kind, readings: List<Text>, cells: List<Text> }

// There's a column for each of the file's meters, in its order, though a typed one isn't written.
// `dates` has the periods', after that of the opening row if there is one.
pub data Table { file: File, columns: List<Column>, dates: List<Text>, opening: Int }

// If `repeats`, every period has the same readings.
pub fn Table.draw(edit rng: Rng, repeats: Bool = false) -> Table {
  file = File.draw(edit rng)
  kinds =
    file.meters.map(meter => pick(edit rng, Kind.all[..if is_flow(meter.unit) { 2 } else { 3 }]))
  (count, opening) = (1 + rng.below(4), if kinds.has(:register) { 1 } else { 0 })

  var columns = List<Column>()
  for at, meter in file.meters {
    kind = kinds[at]
    var readings = List.filled_by(count, _ => {
      "{if kind != :register and rng.chance(0.2) { "-" } else { "" }}{draw_decimal(edit rng)}"
    })

    if repeats or kind == :typed { readings = List.filled(count, readings[0]) }
    cells = if kind == :register {
      running_counts(draw_decimal(edit rng), readings)
    } else {
      List.filled(opening, Text(pick(edit rng, ["", "NA", "5"]))) + readings
    }

    columns.push(Column { name: meter.name, kind, readings, cells })
  }

  dates = List.filled_by(opening + count, at => "2027-0{at + 1}-{rng.between(1, 28).zero_pad(2)}")
  Table { file, columns, dates, opening }
}

// A drawn decimal has at most four places.
fn running_counts(start: Str, rises: [Text]) -> List<Text> {
  var counts: List<Text> = [start], count = number(start)
  for rise in rises {
    count = count.plus(number(rise))
    digits = "{count.times(number("10000")).top}".pad_start(5, '0')
    counts.push("{digits[..digits.size - 4]}.{digits[digits.size - 4..]}")
  }

  counts
}

pub fn Table.periods(self) -> [Text] { @dates[@opening..] }

// The file, with `reading` in place of each meter's.
fn Table.file_with(self, reading: fn(Column) -> Text) -> File {
  var file = copy @file
  for edit definition in file.definitions {
    column = @columns.first_where(each => each.name == definition.name) else continue
    definition.body = "{reading(column)} {definition.body.cut(' ').1 else ""}"
  }

  file
}

pub fn Table.formulas(self) -> File {
  @file_with(column => if column.kind == :typed { column.readings[0] } else { column.kind.name })
}

pub fn Table.typed_in(self, period: Int) -> File { @file_with(column => column.readings[period]) }

// Each meter's overall reading and uncertainty, by the rule in README.md.
pub fn Table.overall(self) -> List<Meter> {
  List.filled_by(@columns.size, at => {
    meter = @file.meters[at]
    definition =
      @file.definitions.first_where(each => each.name == meter.name) else panic("no meter")
    [_, _, _, error, error_unit] = definition.body.words().list() else panic("a bad meter")
    var reading = number("0"), uncertainty = number("0")
    for each in @columns[at].readings {
      scale = if error_unit == "%" { number(each).abs().over(number("100")) } else { number("1") }
      reading = reading.plus(number(each))
      uncertainty = uncertainty.plus(number(error).times(scale))
    }

    divisor = number(if is_flow(meter.unit) { "{@periods().size}" } else { "1" })
    Meter { ..meter, reading: reading.over(divisor), uncertainty: uncertainty.over(divisor) }
  })
}

const ignored_cells: List<Text> = ["", "?", "-3", "\"shut, 2am\"", "\"6\"\" pipe, 2027-01-01,5\""]

// Writes the columns in any order, with one to ignore, and with quotes, spaces and blank lines.
// A value that begins with § is marked there, at the start of its cell.
pub fn Table.write(self, edit rng: Rng) -> Text {
  var written = @columns.filter(column => column.kind != :typed).map(column => {
    heading = if rng.chance(0.5) { unicode.nfd(column.name) } else { column.name }
    ([heading] + column.cells).map(value => dressed(edit rng, value))
  })

  written.push(List.filled_by(1 + @dates.size, _ => pick(edit rng, ignored_cells)))
  rng.shuffle(edit written)
  first_heading = pick(edit rng, @columns).name
  written.insert(0, ([first_heading] + @dates).map(value => dressed(edit rng, value)))

  lines = List.filled_by(1 + @dates.size, row => {
    blank = pick(edit rng, ["", "", "\n", " \t\n"])
    "{blank}{written.map(column => column[row]).join(",")}"
  })

  "{lines.join("\n")}{pick(edit rng, ["", "\n", "\n\n"])}"
}

fn dressed(edit rng: Rng, value: Str) -> Text {
  if value.strip_prefix("§") is some(rest) { return "§{dressed(edit rng, rest)}" }
  (before, after) = pick(edit rng, [("", ""), (" ", "\t"), ("\"", "\""), (" \" ", "\"\u{a0}")])
  "{before}{value}{after}"
}
