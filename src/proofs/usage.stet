// Why the search finds just what a balance includes. It works on positions, which stand for the
// names. All that it finds has a path to it, and it leaves no way out of what it has found.
part of usage

spec fn has_path(uses: [List<Size>], user: Int, used: Int, steps: Int) -> Bool {
  decreases steps

  if used < 0 or used >= uses.size { return false }
  user == used
    or steps > 0 and any between in 0..uses.size {
      has_path(uses, user, between, steps - 1) and uses[between].has(used)
    }
}

spec fn reaches(uses: [List<Size>], user: Int, used: Int) -> Bool {
  any steps: Steps { has_path(uses, user, used, steps.count) }
}

proof fn reaching(uses: [List<Size>], user: Int, used: Int, steps: Steps) {
  require has_path(uses, user, used, steps.count)
  claim reaches(uses, user, used)
}

proof fn same_paths(definitions: [Definition], uses: [List<Size>], steps: Int) {
  require are_uses(definitions, uses)
  decreases steps
  claim every user: Int {
    every used: Int {
      has_path(uses, user, used, steps) == leads_to(definitions, user, used, steps)
    }
  }

  if steps > 0 { same_paths(definitions, uses, steps - 1) }
}

proof fn following_names(definitions: [Definition], uses: [List<Size>]) {
  require are_uses(definitions, uses)
  claim every user: Int {
    every used: Int {
      reaches(uses, user, used) == includes(definitions, user, used)
    }
  }

  prove every steps: Steps {
    every user: Int {
      every used: Int {
        has_path(uses, user, used, steps.count) == leads_to(definitions, user, used, steps.count)
      }
    }
  } by {
    same_paths(definitions, uses, steps.count)
  }
}

proof fn one_more_step(uses: [List<Size>], root: Int, at: Int) {
  require are_in_range(uses), 0 <= at < uses.size, reaches(uses, root, at)
  claim every used in uses[at] { reaches(uses, root, used) }

  prove every steps: Steps {
    every used in uses[at] {
      if has_path(uses, root, at, steps.count) { reaches(uses, root, used) }
    }
  } by {
    prove has_path(uses, root, at, max(steps.count, 0))
    reaching(uses, root, used, Steps { count: max(steps.count, 0) + 1 })
  }
}

// Whether the definition at `at` was found from the root at `index`, or from an earlier one.
spec fn is_found_by(first: [Size?], at: Int, index: Int) -> Bool {
  0 <= at < first.size and first[at] is some(label) and label <= index
}

spec fn are_reached(uses: [List<Size>], roots: [Size], first: [Size?]) -> Bool {
  every at, label in first {
    if label is some(index) { index < roots.size and reaches(uses, roots[index], at) }
  }
}

spec fn is_closed(uses: [List<Size>], first: [Size?]) -> Bool {
  first.size == uses.size and every user, label in first {
    if label is some(index) {
      every used in uses[user] { is_found_by(first, used, index) }
    }
  }
}

proof fn finding_within(uses: [List<Size>], first: [Size?], root: Int, index: Int, steps: Int) {
  require is_closed(uses, first), is_found_by(first, root, index)
  decreases steps
  claim every at: Int {
    if has_path(uses, root, at, steps) { is_found_by(first, at, index) }
  }

  if steps > 0 { finding_within(uses, first, root, index, steps - 1) }
}

proof fn finding_all(uses: [List<Size>], first: [Size?], root: Int, index: Int) {
  require is_closed(uses, first), is_found_by(first, root, index)
  claim every at: Int {
    if reaches(uses, root, at) { is_found_by(first, at, index) }
  }

  prove every steps: Steps {
    every at: Int {
      if has_path(uses, root, at, steps.count) { is_found_by(first, at, index) }
    }
  } by {
    finding_within(uses, first, root, index, steps.count)
  }
}
