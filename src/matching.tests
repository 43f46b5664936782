type FewObjects = List<Size> where it.size <= 4
type FewCases = List<FewObjects> where it.size <= 6

test "each case gets its favorite among the objects that are left" {
  expect assign([[2, 1, 0], [2, 0, 1], []]) == [2, 0, none]
}

test "a case gives up its favorite so that another isn't empty" {
  expect assign([[0, 1], [1, 2], [0]]) == [1, 2, 0]
}

test "when there aren't enough objects, the later case goes without" {
  expect assign([[0], [0], [0, 1]]) == [0, none, 1]
}

// Tries every way to fill the cases.
fn most_filled(choices: [List<Size>], taken: [Size]) -> Int {
  first = choices.first() else return 0
  var best = most_filled(choices[1..], taken)
  for object in first {
    if not taken.has(object) {
      best = max(best, 1 + most_filled(choices[1..], taken + [object]))
    }
  }

  best
}

test "as many cases as possible get one of their choices, and none share" (cases: FewCases) {
  choices: List<List<Size>> = cases.map(objects => objects.map(object => Size(object % 5)))
  picks = assign(choices)
  for case, pick in picks {
    if pick is some(object) { expect choices[case].has(object) }
  }

  expect Set.of(picks.filter_map(pick => pick)).size == picks.count(pick => pick is not none)

  // This holds for the first few cases as well as for all, so none goes without for a later one.
  for count in 0..=choices.size {
    expect picks[..count].count(pick => pick is not none) == most_filled(choices[..count], [])
  }
}
