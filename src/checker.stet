// Turns a file into a model that can be reported on, or else finds what's wrong with it.
import ./meaning { Scope }
import ./model { Balance, Known, Model }
import ./names
import ./network { Network, NodeId }
import ./parser
import ./problems { Problem, Problems, Span, start_of_file }
import ./quantities { Quantity, are_in }
import ./ratio { Ratio }
import ./syntax { Definition, Script, Step, have_distinct_names }

part proofs/checker

// Whether the name stands for just what its definition says. A formula with mismatched units or an
// unknown name stands for nothing, and nor does a meter with no reading.
spec fn is_honored(definition: Definition, network: Network, known: Known) -> Bool {
  quantity = known.get(definition.name) else return false
  match definition.body {
    :meter(meter) =>
      network.nodes.get(quantity.node) == :meter(meter) and quantity.unit == meter.unit
    :missing_reading(_) => false
    :formula(formula) => every meter: NodeId {
      Scope { network, known, meter }.gives(formula.steps, quantity)
    }
  }
}

// `source` is from `line_breaks.normalize`. `chosen_multiple` overrides the file's threshold.
// With `has_table`, a meter may leave its readings to the table, which is checked later.
pub fn check(source: Str, take chosen_multiple: Ratio? = none, has_table: Bool = false) -> Model {
  // A file with a missing reading, a circular definition or a repeated name is never accepted.
  claim if succeeds {
    parser.parse(source) returns script
      and have_distinct_names(script.definitions)
      and every definition in script.definitions { missing_at(definition, has_table) is none }
      and every chain: List<Text> { not script.is_cycle(chain) }
  }

  // Each name means what the file says, so no formula has mismatched units, even an unused one.
  claim if succeeds and parser.parse(source) returns script {
    every definition in script.definitions { is_honored(definition, result.network, result.known) }
  }

  // The balances are the file's, in its order, and the multiple is the one that was chosen.
  claim if succeeds and parser.parse(source) returns script {
    written = script.definitions.filter(Definition.is_balance)
    result.balances.size == written.size and every at, balance in result.balances {
      balance.name == written[at].name and result.known.get(balance.name) == balance.quantity
    }
  }

  claim if succeeds and parser.parse(source) returns script {
    (old chosen_multiple else script.thresholds.first()?.multiple) == result.multiple
  }

  claim if succeeds and parser.parse(source) returns script {
    result.definitions == script.definitions
  }

  // No file is refused without a reason.
  claim if fails problems { not problems.list.is_empty() }

  // Each missing reading gets an error at its place, whatever else is wrong with the formulas.
  claim if fails problems and parser.parse(source) returns script {
    points_to_missing_readings(problems.list, script.definitions, has_table)
  }

  // So does each mistake that's found in a formula, such as a mismatch of units.
  claim every quantities.build failed mistake { fails problems and problems.list.has(mistake) }

  script = parser.parse(source)
  var found = missing_readings(script.definitions, has_table), network = Network()
  links = names.link(script.definitions, edit found)
  known = build_all(script.definitions, links.order, edit network, edit found)
  declared = declared_multiple(script, edit found)
  multiple = chosen_multiple else declared
  balances = script.definitions.filter(Definition.is_balance)
  if balances.is_empty() {
    message = "there's nothing to report; add a line such as `balance north = inlet - homes`"
    found.push(Problem { span: start_of_file, message })
  } else if multiple is none {
    message = "no threshold is set for flagging a loss; add a line such as `threshold 2`"
    found.push(Problem { span: balances[0].span, message })
  }

  if not found.is_empty() { fail Problems(found) }

  // The library's search for cycles isn't proved. One that it missed would leave a name unbuilt.
  if known.size < script.definitions.size {
    panic("a definition was left out, though it has no problem")
  }

  proof all_built(script, network, known)
  Model(
    script.definitions,
    links.uses,
    network,
    proof_only(known),
    balances.map(balance => Balance { name: balance.name, quantity: known[balance.name] }),
    multiple else panic("a missing threshold is a problem"),
  )
}

// Where a definition's reading is missing, if it is.
spec fn missing_at(definition: Definition, has_table: Bool) -> Span? {
  if definition.body is :missing_reading(span) { return span }
  :meter(meter) = definition.body else return none
  if meter.source is :column(_, word) and not has_table { word } else { none }
}

spec fn points_to_missing_readings(
  problems: [Problem],
  definitions: [Definition],
  has_table: Bool,
) -> Bool {
  every definition in definitions {
    if missing_at(definition, has_table) is some(span) {
      any problem in problems { problem.span == span }
    }
  }
}

fn missing_readings(definitions: [Definition], has_table: Bool) -> List<Problem> {
  claim points_to_missing_readings(result, definitions, has_table)

  definitions.filter_map(definition => match definition.body {
    :missing_reading(span) => syntax.missing_reading(definition.name, span)
    :meter(meter) if not has_table and meter.source is :column(_, word) =>
      syntax.missing_reading(definition.name, word, "; give its table with `--readings`")
    else => none
  })
}

// Returns what each name stands for, apart from those that have a problem or depend on one.
fn build_all(
  definitions: [Definition],
  order: [Int],
  edit network: Network,
  edit found: List<Problem>,
) -> Known {
  claim (old found).is_prefix_of(found)
  claim every quantities.build failed mistake { found.has(mistake) }
  claim result.size <= count_known(definitions, result) and are_in(result, network)
  claim if have_distinct_names(definitions) { is_sound_so_far(definitions, network, result) }

  var known: Known = Map()
  for position in order {
    // Each name so far means what its definition says, and came after all that it uses.
    invariant if have_distinct_names(definitions) { is_sound_so_far(definitions, network, known) }

    definition = definitions[position]
    spec earlier_network = network
    spec earlier_known = known
    built: Quantity? = match definition.body {
      :meter(meter) => Quantity { node: network.add(:meter(meter)), unit: meter.unit }
      :missing_reading(_) => none
      :formula(formula) => quantities.build(
        edit network,
        known,
        formula.steps,
        definition.span,
      ) catch problem {
        found.push(problem)
        none
      }
    }

    if built is some(quantity) and known.put(definition.name, quantity) is not none {
      panic("a name came twice in the order")
    }

    proof counting_more(definitions, position, earlier_known, known)
    proof growing(definitions, position, built, Growth {
      network: earlier_network,
      known: earlier_known,
      later_network: network,
      later_known: known,
    })
  }

  known
}

fn declared_multiple(script: Script, edit found: List<Problem>) -> Ratio? {
  claim (old found).is_prefix_of(found) and result == script.thresholds.first()?.multiple

  first = try script.thresholds.first()
  for extra in script.thresholds[1..] {
    message = "the threshold is already set, on line {first.span.line}"
    found.push(Problem { span: extra.span, message })
  }

  first.multiple
}
