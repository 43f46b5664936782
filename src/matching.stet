// Shares out objects among the cases that are vacant on one day.

// `choices` lists the objects that each case could take, with its favorite first. Returns an object
// or none for each case, so that as many cases as possible have one. Cases choose in order, and one
// only gives up its pick for another when that keeps a later case from standing empty.
pub fn assign(choices: [List<Size>]) -> List<Size?> {
  claim result.size == choices.size and are_chosen(result, choices)

  var picks = List<Size?>(), holders = Map<Size, Size>(), wanted_by = Map<Size, Size>()
  for case in 0..choices.size {
    invariant picks.size == case and are_chosen(picks, choices) and are_wanted(wanted_by, choices)

    picks.push(none)

    // A search that fails leaves `wanted_by` filled, so that the next skips those dead ends.
    var freed = find_free_object(case, choices, holders, edit wanted_by)
    if freed is none { continue }

    // Each case in the chain takes the object that it wants, and frees its own for the one before.
    while freed is some(object) {
      invariant picks.size == case + 1 and are_chosen(picks, choices)

      taker = wanted_by.get(object) else panic("the search reached this object")
      holders[object] = taker
      freed = replace(edit picks[taker], object)
    }

    wanted_by = Map()
  }

  picks
}

// Searches breadth-first for an object that no case holds: among this case's choices, then among
// those of the cases that hold them, and so on. Notes which case wanted each object on the way.
fn find_free_object(
  case: Size,
  choices: [List<Size>],
  holders: Map<Size, Size>,
  edit wanted_by: Map<Size, Size>,
) -> Size? {
  claim if are_wanted(old wanted_by, choices) { are_wanted(wanted_by, choices) }

  var askers = Deque<Size>()
  askers.push_back(case)
  while askers.pop_front() is some(asker) {
    for object in choices[asker] {
      if wanted_by.has(object) { continue }
      wanted_by[object] = asker
      askers.push_back(holders.get(object) else return object)
    }
  }

  none
}

pub spec fn are_chosen(picks: [Size?], choices: [List<Size>]) -> Bool {
  every case, pick in picks {
    if pick is some(object) { case < choices.size and choices[case].has(object) }
  }
}

spec fn are_wanted(wanted_by: Map<Size, Size>, choices: [List<Size>]) -> Bool {
  every object, case in wanted_by { case < choices.size and choices[case].has(object) }
}
