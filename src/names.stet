// Looks up the names that formulas use, and finds an order in which to work them out.
import graph { Graph }
import ./problems { Problem, Span }
import ./syntax { Definition, have_distinct_names }

// Returns the positions of the definitions, with each after all that it uses. It leaves out those
// that are circular, and those that repeat a name, and adds a problem for whatever is wrong.
pub fn dependency_order(definitions: [Definition], edit problems: List<Problem>) -> List<Int> {
  claim (old problems).is_prefix_of(problems)
  claim if problems.is_empty() { have_distinct_names(definitions) }

  positions = index_by_name(definitions, edit problems)
  var uses = Graph()
  for definition in definitions {
    for (name, span) in names_used(definition) {
      if positions.get(name) is some(position) {
        uses.add(position)
      } else {
        problems.push(Problem { span, message: "there's no meter or formula named `{name}`" })
      }
    }

    uses.end_node()
  }

  components = uses.strongly_connected_components()

  // A cycle stays within its component. Searching any further for each would take quadratic time.
  labels = components.labels
  circular_uses = uses.filter_edges((user, edge) => labels[user] == labels[edge.target])

  var order = List<Int>()
  for members in components.to_lists() {
    first = members.min() else panic("a component is empty")
    if uses.is_on_cycle(components, first) {
      problems.push(circular(definitions, circular_uses, first))
    } else if positions[definitions[first].name] == first {
      order.push(first)
    }
  }

  order
}

fn index_by_name(definitions: [Definition], edit problems: List<Problem>) -> Map<Text, Int> {
  claim (old problems).is_prefix_of(problems)
  claim if problems.is_empty() { have_distinct_names(definitions) }

  var positions = Map<Text, Int>()
  for position, definition in definitions {
    invariant every earlier in 0..position { positions.has(definitions[earlier].name) }

    if positions.get(definition.name) is some(earlier) {
      message = "`{definition.name}` is already defined, on line {definitions[earlier].span.line}"
      problems.push(Problem { span: definition.span, message })
    } else {
      positions[definition.name] = position
    }
  }

  positions
}

fn names_used(definition: Definition) -> List<(Text, Span)> {
  :formula(formula) = definition.body else return []
  formula.steps.filter_map(step => if step.action is :name(name) {
    (name, step.span)
  } else {
    none
  })
}

// Points to where the definition at `start` enters a shortest cycle back to itself.
fn circular(definitions: [Definition], uses: Graph, start: Size) -> Problem {
  cycle = uses.shortest_path(start, next => next == start) else panic("`start` is on a cycle")
  names = cycle.map(position => definitions[position].name)
  mentions = names_used(definitions[start])
  (_, span) = mentions.first_where(((name, _)) => name == names[1]) else panic("an edge is a use")
  Problem { span, message: "circular definition: {names.join(" -> ")}" }
}
