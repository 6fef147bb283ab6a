// Turns a file into a model that can be reported on, or else finds what's wrong with it.
import ./names
import ./network { Network, Term }
import ./parser
import ./problems { Problem, Problems, Span }
import ./quantities { Quantity }
import ./ratio { Ratio }
import ./syntax { Definition, Script }

pub data Balance { name: Text, quantity: Quantity }

// Only `check` makes one, so a file that has a problem can't be reported on.
pub type Model {
  network: Network,
  pub readonly balances: List<Balance>,
  pub readonly multiple: Ratio,
}

// One term for each meter that the balance mentions, in no particular order.
pub fn Model.terms(self, balance: Balance) -> List<Term> {
  @network.reduce(balance.quantity.node).values()
}

const start_of_file = Span { start: 0, end: 0, line: 1, column: 1 }

// `chosen_multiple` overrides the file's threshold.
pub fn check(source: Str, take chosen_multiple: Ratio? = none) -> Model {
  script = parser.parse(source)
  var found = missing_readings(script.definitions), network = Network()
  known = build_all(script.definitions, edit network, edit found)
  declared = declared_multiple(script, edit found)
  multiple = chosen_multiple else declared
  balances = script.definitions.filter(is_balance)
  if balances.is_empty() {
    message = "there's nothing to report; add a line such as `balance north = inlet - homes`"
    found.push(Problem { span: start_of_file, message })
  } else if multiple is none {
    message = "no threshold is set for flagging a loss; add a line such as `threshold 2`"
    found.push(Problem { span: balances[0].span, message })
  }

  if not found.is_empty() { fail Problems(found) }
  Model {
    network,
    balances: balances.map(balance => Balance {
      name: balance.name,
      quantity: known[balance.name],
    }),
    multiple: multiple else panic("a missing threshold is a problem"),
  }
}

fn is_balance(definition: Definition) -> Bool {
  definition.body is :formula(formula) and formula.is_balance
}

fn missing_readings(definitions: [Definition]) -> List<Problem> {
  definitions.filter_map(definition => {
    :missing_reading(span) = definition.body else return none
    Problem { span, message: "missing reading for the meter `{definition.name}`" }
  })
}

// Returns what each name stands for, apart from those that have a problem or depend on one.
fn build_all(
  definitions: [Definition],
  edit network: Network,
  edit found: List<Problem>,
) -> Map<Text, Quantity> {
  var known = Map<Text, Quantity>()
  for position in names.dependency_order(definitions, edit found) {
    definition = definitions[position]
    built: Quantity? = match definition.body {
      :meter(meter) => Quantity { node: network.add(:meter(meter)), unit: meter.unit }
      :missing_reading(_) => none
      :formula(formula) => quantities.build(
        edit network,
        known,
        formula.steps,
        definition.span,
      ) catch problem {
        found.push(problem)
        none
      }
    }

    if built is some(quantity) { known[definition.name] = quantity }
  }

  known
}

fn declared_multiple(script: Script, edit found: List<Problem>) -> Ratio? {
  first = try script.thresholds.first()
  for extra in script.thresholds[1..] {
    message = "the threshold is already set, on line {first.span.line}"
    found.push(Problem { span: extra.span, message })
  }

  first.multiple
}
