// Follows the names in a sound file's formulas, to warn of what's likely a slip. Only names count,
// and not coefficients, so a meter that cancels or is multiplied by 0 is still used.
import ./names
import ./problems { Problem }
import ./syntax { Definition }

// Returns a warning for each meter that no balance uses, directly or through formulas.
pub fn unused_meters(definitions: [Definition]) -> List<Problem> {
  balances: List<Text> =
    definitions.filter_map(each => if each.is_balance() { each.name } else { none })
  used = included(definitions, balances)
  definitions.filter(each => each.body is :meter(_) and not used.has(each.name)).map(meter => {
    Problem { span: meter.span, message: "no balance uses the meter `{meter.name}`" }
  })
}

// Returns the roots, and every name that they use, however indirectly.
fn included(definitions: [Definition], roots: [Text]) -> Set<Text> {
  var positions = Map<Text, Size>()
  for position, definition in definitions { positions[definition.name] = position }

  var found = Set<Text>(), pending = copy roots
  while pending.pop() is some(name) {
    if not found.add(name) { continue }
    for (used, _) in names.names_used(definitions[positions[name]]) { pending.push(used) }
  }

  found
}
