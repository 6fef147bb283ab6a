// Plants one fault in a drawn file, and says where the error has to point.
import random { Rng }
import ./drawn { Definition, File, draw_unit, is_flow, pick, signed }
import ./layout

pub table Fault    | message: Str {
  missing_reading  | "missing reading for the meter"
  cycle            | "circular definition"
  unlike_units     | "mismatched units: the left side"
  plain_number     | "mismatched units: one side is a plain number"
  volume_and_flow  | "mismatched units: can't convert"
  uncertainty_unit | "mismatched units: the reading"
  unknown_name     | "there's no meter or formula named"
  repeated_name    | "is already defined"
  nonlinear        | "by a plain number"
  zero_divisor     | "division by zero"
  second_sign      | "can't follow `-`"
}

// `error_start` is how its one error has to begin.
pub data FaultyFile { source: Text, error_start: Text }

// This goes just before the place to point to. Of several, the first in the file counts.
const mark = "§"

pub fn FaultyFile.draw(edit rng: Rng, fault: Fault) -> FaultyFile {
  var file = File.draw(edit rng)
  plant(edit rng, edit file, fault)
  marked = file.write(edit rng)
  FaultyFile {
    source: marked.replace(mark, ""),
    error_start: layout.error_after(marked.cut_text(mark).0),
  }
}

fn plant(edit rng: Rng, edit file: File, fault: Fault) {
  meter = pick(edit rng, file.meters)
  mention = pick(edit rng, mentions(file))
  (name, unit) = (mention.used.name, mention.used.water.unit)
  sign = pick(edit rng, ["+", "-"])
  match fault {
    :missing_reading => {
      gap = pick(edit rng, ["?", "? m3 ± 2%", "NA m3 ± 2%", "m3 ± 2%", "± 2%"])
      file.definitions[position_of(file, meter.name)].body = "{mark}{gap}"
    }
    :cycle => close_cycle(edit rng, edit file, mention)
    :unlike_units => {
      stray = "5 {another_unit(edit rng, unit)} ± 1%"
      insert(edit rng, edit file, Definition {
        ..mention.used,
        keyword: :meter,
        name: "stray",
        body: stray,
      })

      other = pick(edit rng, ["stray", "0 * stray", "- stray / 2", "( stray - stray )"])
      rewrite(edit file, mention, "{name} {mark}{signed(sign, other)}")
    }
    :plain_number => {
      sums = ["{name} {mark}{sign} 5", "0 {mark}{sign} {name}"]
      rewrite(edit file, mention, pick(edit rng, sums))
    }
    :volume_and_flow => {
      rewrite(edit file, mention, "{name} {mark}as {draw_unit(edit rng, not is_flow(unit))}")
    }
    :uncertainty_unit => {
      body = "5 {meter.unit} ± 1 {mark}{another_unit(edit rng, meter.unit)}"
      file.definitions[position_of(file, meter.name)].body = body
    }
    :unknown_name => rewrite(edit file, mention, "{mark}{name}_")
    :repeated_name => {
      original = pick(edit rng, file.definitions)
      file.definitions.push(Definition { ..original, name: "{mark}{original.name}" })
    }
    :nonlinear => rewrite(edit file, mention, "{name} {mark}{pick(edit rng, ["*", "/"])} {name}")
    :zero_divisor => rewrite(edit file, mention, "{name} {mark}/ ( 0.3 - 3 * 0.1 )")
    :second_sign => {
      before = pick(edit rng, ["", name, "{name} +", "2 *"])
      rewrite(edit file, mention, "{before} - {mark}{sign} {name}")
    }
  }
}

// One word of the formula `user`, which names another definition.
data Mention { user: Text, word: Size, used: Definition }

fn mentions(file: File) -> List<Mention> {
  var found = List<Mention>()
  for user in file.definitions.filter(each => each.keyword != :meter) {
    for word, text in user.body.words().list() {
      used = file.definitions.first_where(each => each.name == text) else continue
      is_unit = user.body.words().get(word - 1) == "as"
      if not is_unit { found.push(Mention { user: user.name, word, used }) }
    }
  }

  found
}

fn rewrite(edit file: File, mention: Mention, replacement: Str) {
  edit user = file.definitions[position_of(file, mention.user)]
  var words = user.body.words().map(word => Text(word))
  words[mention.word] = "( {replacement} )"
  user.body = words.join(" ")
}

// Has the mention's formula use itself, through as many as three new ones.
fn close_cycle(edit rng: Rng, edit file: File, mention: Mention) {
  var next = copy mention.user
  for link in 0..rng.below(4) {
    body = "{pick(edit rng, ["", "0 *", "-"])} {mark}{next}"
    next = "link{link}"
    insert(edit rng, edit file, Definition { ..mention.used, keyword: :formula, name: next, body })
  }

  rewrite(edit file, mention, "{mention.used.name} + {mark}{next}")
}

fn insert(edit rng: Rng, edit file: File, take definition: Definition) {
  file.definitions.insert(rng.below(file.definitions.size + 1), definition)
}

fn position_of(file: File, name: Str) -> Int {
  file.definitions.find_where(each => each.name == name) else panic("`{name}` isn't defined")
}

// It often differs only by its volume, or only by its unit of time.
fn another_unit(edit rng: Rng, unit: Str) -> Text {
  loop {
    other = draw_unit(edit rng, rng.chance(0.6))
    is_close = other.cut('/').0 == unit.cut('/').0 or other.cut('/').1 == unit.cut('/').1
    if other != unit and (is_close or rng.chance(0.1)) { return other }
  }
}
