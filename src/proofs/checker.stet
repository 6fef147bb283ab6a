// Why a model is true to its file. A name keeps its meaning as later ones are added, and it's only
// added after all that it uses, which leaves no room for a cycle.
part of checker

spec fn rank(known: Known, name: Str) -> Int { known.position(name) else known.size }

spec fn is_built(definition: Definition, network: Network, known: Known) -> Bool {
  opaque
  is_honored(definition, network, known) and every name: Text {
    if definition.mentions(name) { rank(known, name) < rank(known, definition.name) }
  }
}

spec fn is_sound_so_far(definitions: [Definition], network: Network, known: Known) -> Bool {
  every definition in definitions {
    if known.has(definition.name) { is_built(definition, network, known) }
  }
}

// The network and the names, before and after one definition is tried.
spec data Growth { network: Network, known: Known, later_network: Network, later_known: Known }

spec fn Growth.keeps_all(self) -> Bool {
  are_in(@known, @network) and @later_network.extends(@network) and every name, quantity in @known {
    @later_known.get(name) == quantity and rank(@later_known, name) == rank(@known, name)
  }
}

proof fn still_running(growth: Growth, steps: [Step]) {
  require growth.keeps_all()
  claim every meter: NodeId {
    earlier = Scope { network: growth.network, known: growth.known, meter }
    later = Scope { network: growth.later_network, known: growth.later_known, meter }
    if earlier.run(steps) is :stack(_) { later.run(steps) == earlier.run(steps) }
  }
}

proof fn staying_built(definition: Definition, growth: Growth) {
  require growth.keeps_all(), is_built(definition, growth.network, growth.known)
  claim is_built(definition, growth.later_network, growth.later_known)

  if definition.body is :formula(formula) { still_running(growth, formula.steps) }
}

spec fn is_ready(definition: Definition, quantity: Quantity, growth: Growth) -> Bool {
  match definition.body {
    :meter(meter) =>
      growth.later_network.nodes.get(quantity.node) == :meter(meter) and quantity.unit == meter.unit
    :missing_reading(_) => false
    :formula(formula) => every meter: NodeId {
      Scope { network: growth.network, known: growth.known, meter }.run(formula.steps)
          is :stack(amounts)
        and Scope { network: growth.later_network, known: growth.known, meter }.amount(quantity)
          .equals(amounts.last())
    }
  }
}

proof fn becoming_built(definition: Definition, quantity: Quantity, growth: Growth) {
  require growth.keeps_all(), is_ready(definition, quantity, growth)
  require growth.later_known.get(definition.name) == quantity
  require rank(growth.later_known, definition.name) == growth.known.size
  claim is_built(definition, growth.later_network, growth.later_known)

  if definition.body is :formula(formula) {
    still_running(growth, formula.steps)
    meaning.names_are_known(
      Scope { network: growth.network, known: growth.known, meter: 0 },
      formula.steps,
    )
  }
}

proof fn growing(definitions: [Definition], position: Int, built: Quantity?, growth: Growth) {
  require 0 <= position < definitions.size, growth.keeps_all()

  spec added = definitions[position]

  require every name: Text {
    if growth.later_known.has(name) {
      growth.known.has(name) or (built is not none and name == added.name)
    }
  }

  require if built is some(quantity) {
    is_ready(added, quantity, growth)
      and growth.later_known.get(added.name) == quantity
      and rank(growth.later_known, added.name) == growth.known.size
  }

  claim if have_distinct_names(definitions)
      and is_sound_so_far(definitions, growth.network, growth.known) {
    is_sound_so_far(definitions, growth.later_network, growth.later_known)
  }

  if not have_distinct_names(definitions) { return }
  if not is_sound_so_far(definitions, growth.network, growth.known) { return }
  if built is some(quantity) { becoming_built(added, quantity, growth) }
  prove every at, definition in definitions {
    if growth.later_known.has(definition.name) {
      is_built(definition, growth.later_network, growth.later_known)
    }
  } by {
    if growth.known.has(definition.name) {
      staying_built(definition, growth)
    } else {
      prove at == position
    }
  }
}

spec fn count_known(definitions: [Definition], known: Known) -> Int {
  definitions.count(definition => known.has(definition.name))
}

proof fn counting_more(definitions: [Definition], position: Int, earlier: Known, later: Known) {
  require every name, _ in earlier { later.has(name) }
  claim count_known(definitions, earlier) <= count_known(definitions, later)
  claim if definitions.get(position) is some(added)
      and later.has(added.name)
      and not earlier.has(added.name) {
    count_known(definitions, earlier) < count_known(definitions, later)
  }

  if definitions.size > 0 {
    counting_more(definitions[..definitions.size - 1], position, earlier, later)
  }
}

proof fn ranks_fall(script: Script, network: Network, known: Known, chain: [Text]) {
  require every definition in script.definitions { is_built(definition, network, known) }
  require chain.size >= 2, every at in 1..chain.size { script.uses(chain[at - 1], chain[at]) }
  claim rank(known, chain[chain.size - 1]) < rank(known, chain[0])

  if chain.size > 2 { ranks_fall(script, network, known, chain[..chain.size - 1]) }
}

proof fn all_built(script: Script, network: Network, known: Known) {
  require is_sound_so_far(script.definitions, network, known)
  require every definition in script.definitions { known.has(definition.name) }
  claim every definition in script.definitions { is_honored(definition, network, known) }
  claim every chain: List<Text> { not script.is_cycle(chain) } by {
    if script.is_cycle(chain) { ranks_fall(script, network, known, chain) }
  }
}
