import random

type FewObjects = List<Size> where it.size <= 4
type FewCases = List<FewObjects> where it.size <= 6

test "each case gets its favorite among the objects that are left" {
  expect assign([[2, 1, 0], [2, 0, 1], []]) == [2, 0, none]
}

test "a case gives up its favorite so that another isn't empty" {
  expect assign([[0, 1], [1, 2], [0]]) == [1, 2, 0]
}

test "when there aren't enough objects, the later case goes without" {
  expect assign([[0], [0], [0, 1]]) == [0, none, 1]
}

// Tries every way to fill the cases.
fn most_filled(choices: [List<Size>], taken: [Size]) -> Int {
  first = choices.first() else return 0
  var best = most_filled(choices[1..], taken)
  for object in first {
    if not taken.has(object) {
      best = max(best, 1 + most_filled(choices[1..], taken + [object]))
    }
  }

  best
}

test "as many cases as possible get one of their choices, and none share" (cases: FewCases) {
  choices: List<List<Size>> = cases.map(objects => objects.map(object => Size(object % 5)))
  picks = assign(choices)
  for case, pick in picks {
    if pick is some(object) { expect choices[case].has(object) }
  }

  expect Set.of(picks.filter_map(pick => pick)).size == picks.count(pick => pick is not none)

  // This holds for the first few cases as well as for all, so none goes without for a later one.
  for count in 0..=choices.size {
    expect picks[..count].count(pick => pick is not none) == most_filled(choices[..count], [])
  }
}

// Lists every way to give each case one of its choices or none, in the order that the first case
// likes them, then the second, and so on.
fn every_way(choices: [List<Size>]) -> List<List<Size?>> {
  last = choices.last() else return [[]]
  var ways = List<List<Size?>>()
  for way in every_way(choices[..choices.size - 1]) {
    for object in last {
      if not way.has(object) { ways.push(way + [object]) }
    }

    ways.push(way + [none])
  }

  ways
}

test "no case could have an earlier choice, but at the cost of an earlier case or an empty one" (
  seed: u64,
) {
  var rng = random.new(seed)
  for _ in 0..20 {
    var choices = List<List<Size>>()
    for _ in 0..=rng.below(6) {
      var objects = List<Size>()
      for _ in 0..rng.below(5) { objects.push(rng.below(6)) }
      choices.push(objects)
    }

    // Of the ways that fill the most cases, and the earliest ones, this is the first.
    best = every_way(choices).min_by(way => {
      (way.count(pick => pick is none), way.map(pick => pick is none))
    })

    expect (choices, assign(choices)) == (choices, best else panic("all could be empty"))
  }
}
