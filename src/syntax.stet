// A file as it was written, before any name is looked up.
import ./network { Meter }
import ./problems { Span }
import ./ratio { Ratio }
import ./units { Unit }

pub data Script { definitions: List<Definition> = [], thresholds: List<Threshold> = [] }

pub data Threshold { multiple: Ratio, span: Span }

// `span` is the name's.
pub data Definition { name: Text, span: Span, body: Body }

pub type Body =
  | meter(Meter)
  | missing_reading(Span)  // a meter, with the place where its reading should be
  | formula(Formula)

// The steps are in postfix order, as for a stack calculator, so nothing has to recurse however
// deeply the parentheses nest. A balance is a formula that's reported.
pub data Formula { is_balance: Bool, steps: List<Step> }

pub data Step { action: Action, span: Span }

pub type Action = number(Ratio) | name(Text) | negate | apply(Operator) | convert(Unit)

pub type Operator = add | subtract | multiply | divide
