import ./parser

// Returns the names in order, and the problems.
fn ordered(lines: [Str]) -> (List<Text>, List<Text>) {
  definitions = parser.parse(lines.join("\n")).definitions
  var found = List<Problem>()
  order = link(definitions, edit found).order
  (order.map(position => definitions[position].name), problems.in_brief(found))
}

test "a name may be used before it's defined, and by two routes" {
  expect ordered(["balance a = b + c", "formula b = c", "meter c = 1 m3 ± 1%"])
    == (["c", "b", "a"], [])
}

test "each unknown name is reported" {
  expect ordered(["balance a = b - A"]).1 == [
    "1:13: there's no meter or formula named `b`",
    "1:17: there's no meter or formula named `A`",
  ]
}

test "a name is defined once" {
  expect ordered(["meter a = 1 m3 ± 1%", "formula a = 2 * a"])
    == (["a"], ["2:9: `a` is already defined, on line 1"])
}

test "each cycle is reported once, and what merely uses it isn't blamed" {
  lines = [
    "balance user = a",
    "formula a = m + b",
    "formula b = c",
    "formula c = 0 * a",
    "formula own = own - own",
    "meter m = 1 m3 ± 1%",
  ]
  expect ordered(lines).1
    == ["2:17: circular definition: a -> b -> c -> a", "5:15: circular definition: own -> own"]
}

// `uses[a][b]` says whether formula a names formula b. Returns the fewest steps from each to each.
fn distances(uses: [List<Bool>]) -> List<List<Int?>> {
  var steps: List<List<Int?>> = uses.map(row => row.map(is_used => if is_used { 1 } else { none }))
  for via in 0..uses.size {
    for from in 0..uses.size {
      for to in 0..uses.size {
        (some(there), some(onward)) = (steps[from][via], steps[via][to]) else continue
        steps[from][to] = min(there + onward, steps[from][to] else Int.max_value())
      }
    }
  }

  steps
}

fn expect_cycles_found(uses: [List<Bool>]) {
  ids = List.filled_by(uses.size, id => id)
  lines = ids.map(user => {
    mentions = ids.filter(used => uses[user][used]).map(used => " + f{used}")
    "formula f{user} = 1{mentions.join("")}"
  })

  (order, problems) = ordered(lines.map(line => line[..]))
  steps = distances(uses)

  // Formulas that all lead to each other get one error, on the first, with a shortest way round.
  blamed = ids.filter(
    id => ids.find_where(other => steps[id][other] is not none and steps[other][id] is not none)
      == id
  )
  expect problems.size == blamed.size
  for id in blamed {
    problem = problems.first_where(each => each.starts_with("{id + 1}:")) else panic("no error")
    cycle = problem.words().filter_map(word => word.strip_prefix("f")?.to_int())
    expect cycle.first() == id and cycle.last() == id and steps[id][id] == cycle.size - 1
    for at in 1..cycle.size { expect uses[cycle[at - 1]][cycle[at]] }
    plus = lines[id].find_bytes("+ f{cycle[1]}") else panic("the cycle's next name isn't used")
    expect problem.starts_with("{id + 1}:{plus + 3}: circular definition: ")
  }

  for user in ids {
    expect order.count(name => name == "f{user}") == if steps[user][user] is none { 1 } else { 0 }
    position = order.find("f{user}") else continue
    expect ids.all(used => not uses[user][used] or not order[position..].has("f{used}"))
  }
}

test "every way for three formulas to use each other is ordered, or else refused" {
  for bits in 0..512 {
    expect_cycles_found(
      List.filled_by(3, user => List.filled_by(3, used => (bits >> (3 * user + used)) % 2 == 1))
    )
  }
}

type Id = Int where 0 <= it < 8

test "cycles are found among eight formulas" (mentions: List<(Id, Id)>) {
  expect_cycles_found(
    List.filled_by(8, user => List.filled_by(8, used => mentions.has((user, used))))
  )
}
