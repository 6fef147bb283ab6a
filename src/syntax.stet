// A file as it was written, before any name is looked up.
import ./meters { Meter }
import ./problems { Problem, Span }
import ./ratio { Ratio }
import ./units { Unit }

pub data Script { definitions: List<Definition> = [], thresholds: List<Threshold> = [] }

pub data Threshold { multiple: Ratio, span: Span }

// `span` is the name's.
pub data Definition { name: Text, span: Span, body: Body }
  where if body is :meter(meter) { meter.name == name } else { true }

pub fn Definition.is_balance(self) -> Bool { @body is :formula(formula) and formula.is_balance }

pub fn Definition.first_mention(self, name: Str) -> Span? {
  :formula(formula) = @body else return none
  formula.steps.first_where(step => step.action is :name(used) and used == name)?.span
}

pub type Body =
  | meter(Meter)
  | missing_reading(Span)  // a meter, with the place where its reading should be
  | formula(Formula)

pub fn missing_reading(name: Str, span: Span, detail: Str = "") -> Problem {
  Problem { span, message: "missing reading for the meter `{name}`{detail}" }
}

// The steps are in postfix order, as for a stack calculator, so nothing has to recurse however
// deeply the parentheses nest. A balance is a formula that's reported.
pub data Formula { is_balance: Bool, steps: List<Step> }

pub data Step { action: Action, span: Span }

pub type Action = number(Ratio) | name(Text) | negate | apply(Operator) | convert(Unit)

pub type Operator = add | subtract | multiply | divide

pub spec fn have_distinct_names(definitions: [Definition]) -> Bool {
  every later in 0..definitions.size {
    every earlier in 0..later { definitions[earlier].name != definitions[later].name }
  }
}

pub spec fn Definition.mentions(self, name: Str) -> Bool {
  @body is :formula(formula)
    and any step in formula.steps { step.action is :name(used) and used == name }
}

pub spec fn Script.uses(self, user: Str, used: Str) -> Bool {
  any definition in @definitions { definition.name == user and definition.mentions(used) }
}

// Whether each name in `chain` is defined in terms of the next, and the last is the first again.
pub spec fn Script.is_cycle(self, chain: [Text]) -> Bool {
  chain.size >= 2
    and chain[0] == chain[chain.size - 1]
    and every at in 1..chain.size { @uses(chain[at - 1], chain[at]) }
}
