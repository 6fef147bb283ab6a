// Looks up the names that formulas use, to find who uses whom, and an order to work them out in.
import graph { Graph }
import ./problems { Problem }
import ./syntax { Definition, have_distinct_names }

// Both are by the definitions' positions in the file.
pub data Links {
  uses: List<List<Size>>,  // for each definition, those that it mentions
  order: List<Int>,  // each after all that it uses, without any that's circular or repeats a name
}

pub spec fn are_in_range(uses: [List<Size>]) -> Bool {
  every used in uses {
    every at in used { at < uses.size }
  }
}

pub spec fn are_uses(definitions: [Definition], uses: [List<Size>]) -> Bool {
  uses.size == definitions.size and are_in_range(uses) and every user in 0..uses.size {
    every used in 0..uses.size {
      uses[user].has(used) == definitions[user].mentions(definitions[used].name)
    }
  }
}

// Adds a problem for each repeated name, unknown name and cycle.
pub fn link(definitions: [Definition], edit problems: List<Problem>) -> Links {
  claim (old problems).is_prefix_of(problems)
  claim if problems.is_empty() {
    have_distinct_names(definitions) and are_uses(definitions, result.uses)
  }

  positions = index_by_name(definitions, edit problems)
  var uses = List<List<Size>>()
  for definition in definitions {
    uses.push(positions_used(definition, positions, edit problems))
  }

  order = dependency_order(definitions, positions, uses, edit problems)
  Links { uses, order }
}

fn index_by_name(definitions: [Definition], edit problems: List<Problem>) -> Map<Text, Size> {
  claim (old problems).is_prefix_of(problems)
  claim if problems.is_empty() { have_distinct_names(definitions) }
  claim every name, at in result { at < definitions.size and definitions[at].name == name }

  var positions = Map<Text, Size>()
  for position, definition in definitions {
    invariant every earlier in 0..position { positions.has(definitions[earlier].name) }

    if positions.get(definition.name) is some(earlier) {
      message = "`{definition.name}` is already defined, on line {definitions[earlier].span.line}"
      problems.push(Problem { span: definition.span, message })
    } else {
      positions[definition.name] = position
    }
  }

  positions
}

fn positions_used(
  definition: Definition,
  positions: Map<Text, Size>,
  edit problems: List<Problem>,
) -> List<Size> {
  claim (old problems).is_prefix_of(problems)
  claim every name: Text {
    if problems.is_empty() and definition.mentions(name) {
      positions.get(name) is some(at) and result.has(at)
    }
  }

  claim every at in result {
    any name, position in positions { position == at and definition.mentions(name) }
  }

  :formula(formula) = definition.body else return []
  var used = List<Size>()
  for step in formula.steps {
    :name(name) = step.action else continue
    if positions.get(name) is some(position) {
      used.push(position)
    } else {
      problems.push(Problem {
        span: step.span,
        message: "there's no meter or formula named `{name}`",
      })
    }
  }

  used
}

fn dependency_order(
  definitions: [Definition],
  positions: Map<Text, Size>,
  uses: [List<Size>],
  edit problems: List<Problem>,
) -> List<Int> {
  claim (old problems).is_prefix_of(problems)

  // The library's searches need a Graph. It makes no claims about its edges, so the plain lists are
  // what's kept, for the proof of the warnings.
  edges = Graph.of(uses, (edit graph, used) => {
    for position in used { graph.add(position) }
  })

  components = edges.strongly_connected_components()

  // A cycle stays within its component. Searching any further for each would take quadratic time.
  labels = components.labels
  circular_uses = edges.filter_edges((user, edge) => labels[user] == labels[edge.target])

  var order = List<Int>()
  for members in components.to_lists() {
    first = members.min() else panic("a component is empty")
    if edges.is_on_cycle(components, first) {
      problems.push(circular(definitions, circular_uses, first))
    } else if positions[definitions[first].name] == first {
      order.push(first)
    }
  }

  order
}

// Points to where the definition at `start` enters a shortest cycle back to itself.
fn circular(definitions: [Definition], uses: Graph, start: Size) -> Problem {
  cycle = uses.shortest_path(start, next => next == start) else panic("`start` is on a cycle")
  names = cycle.map(position => definitions[position].name)
  span = definitions[start].first_mention(names[1]) else panic("an edge is a use")
  Problem { span, message: "circular definition: {names.join(" -> ")}" }
}
