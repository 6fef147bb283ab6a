import ./checker

const file = """
  threshold 2
  meter a = 1 m3 ± 1%
  formula f = a
  balance north = a
  balance süd = a
  balance east = a
  balance kilo = a as kL
  balance night = tap
  meter tap = 1 L/s ± 1%
  """

// Returns the members' names, or else the errors.
fn chosen(listed: Str) -> List<Text> {
  model = checker.check(file)
  found = find_members(split(listed), model) catch refusal {
    return match refusal {
      :wrong_names(messages) => messages
      :mismatch(problem) => problems.in_brief([problem])
    }
  }

  found.map(balance => balance.name)
}

test "the members are in the file's order, and spaces around a name are ignored" {
  expect chosen(each("north,east", "east,north", " east\t,\u{a0}north ")) == ["north", "east"]
  expect chosen("night") == ["night"]
}

test "a name is the same however its accent is stored, but its case matters" {
  expect chosen("su\u{308}d") == ["süd"]
  expect chosen("süd,su\u{308}d") == ["`süd` is given twice"]
  expect chosen("North") == ["there's no balance named `North`"]
}

test "only a balance can be named" {
  name = each("a", "f", "nowhere", "north east", "north+east", "(sum)")
  expect chosen("north,{name}") == ["there's no balance named `{name}`"]
}

test "no name can be empty" {
  expect chosen(each("", " ", ",", "north,", ",north", "north, ,east")) == ["a name is empty"]
}

test "each wrong name is reported once, before any units are compared" {
  expect chosen("x,east,night,east,,x,east")
    == ["there's no balance named `x`", "`east` is given twice", "a name is empty"]
}

test "balances in different units aren't added, and the later one in the file is blamed" {
  expect chosen(each("east,kilo", "kilo,east", "night,kilo,east")) == [
    "7:9: mismatched units: `--sum` can't add `kilo`, in kL, to `east`, in m3; convert its formula with `(…) as m3`",
  ]
  expect chosen("night,north") == [
    "8:9: mismatched units: `--sum` can't add `night`, in L/s, to `north`, in m3; a volume and a flow can't be combined",
  ]
}
