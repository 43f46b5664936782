// Shares out objects among the cases that are vacant on one day.
part proofs/matching

// `choices` lists the objects that each case could take, with its favorite first. Returns an object
// or none for each case, so that as many cases as possible have one. Cases choose in order, and one
// only gives up its pick for another when that keeps a later case from standing empty.
pub fn assign(choices: [List<Size>]) -> List<Size?> {
  claim result.size == choices.size and are_chosen(result, choices)

  // No two cases get the same object.
  claim every case, pick in result {
    pick is none or every earlier in 0..case { result[earlier] != pick }
  }

  // A case only passes over an object, for a later choice or for none, if another case gets it.
  claim every case, pick in result {
    every object in choices[case] { result.has(object) or is_ahead(choices[case], pick, object) }
  }

  var picks = List<Size?>(), holders = Map<Size, Size>(), wanted_by = Map<Size, Size>()
  for case in 0..choices.size {
    invariant are_held(holders, picks, none) and are_dead_ends(wanted_by, holders)
    invariant every i, pick in picks { is_best(choices[i], pick, holders) }

    picks.push(none)

    // A search that fails leaves `wanted_by` filled, so that the next skips those dead ends.
    spec dead_ends = wanted_by
    var freed = find_free_object(case, choices, holders, edit wanted_by)
    if freed is none { continue }

    // Each case in the chain takes the object that it wants, and frees its own for the one before.
    while freed is some(object) {
      invariant are_held(holders, picks, freed)
      invariant every i, pick in picks {
        is_best(choices[i], pick, holders) or i == case and freed is not none
      }

      invariant every wanted, asker in wanted_by { is_best(choices[asker], wanted, holders) }
      invariant if freed is some(next) { picks[case] is none and not dead_ends.has(next) }
      invariant every wanted, asker in wanted_by {
        dead_ends.has(wanted)
          or asker == case
          or picks.get(asker) is some(some(held)) and not dead_ends.has(held)
      }

      taker = wanted_by.get(object) else panic("the search reached this object")
      holders[object] = taker
      freed = replace(edit picks[taker], object)
    }

    wanted_by = Map()
  }

  picks
}

// Searches breadth-first for an object that no case holds: among this case's choices, then among
// those of the cases that hold them, and so on. Notes which case wanted each object on the way.
fn find_free_object(
  case: Size,
  choices: [List<Size>],
  holders: Map<Size, Size>,
  edit wanted_by: Map<Size, Size>,
) -> Size? {
  spec dead_ends = old wanted_by
  proved require are_wanted(wanted_by, choices) and are_dead_ends(wanted_by, holders)
  proved require every object, asker in wanted_by { is_best(choices[asker], object, holders) }
  claim are_wanted(wanted_by, choices) and lead_back(wanted_by, dead_ends, case, holders)
  claim every object, asker in wanted_by { is_best(choices[asker], object, holders) }
  claim match result {
    some(free) => not dead_ends.has(free) and not holders.has(free)
    none => are_dead_ends(wanted_by, holders) and is_best(choices[case], none, holders)
  }

  var askers = Deque<Size>()
  askers.push_back(case)
  while askers.pop_front() is some(asker) {
    invariant every object, _ in dead_ends { wanted_by.has(object) }
    invariant every queued in askers { is_reached(queued, case, dead_ends, holders) }
    invariant askers.items().has(case) or is_best(choices[case], none, holders)

    for at, object in choices[asker] {
      invariant every passed in choices[asker][..at] { holders.has(passed) }
      invariant are_wanted(wanted_by, choices)
        and are_dead_ends(wanted_by, holders)
        and lead_back(wanted_by, dead_ends, case, holders)
      invariant every wanted, wanter in wanted_by { is_best(choices[wanter], wanted, holders) }
      invariant every queued in askers { is_reached(queued, case, dead_ends, holders) }
      invariant asker == case or askers.items().has(case) or is_best(choices[case], none, holders)

      if wanted_by.has(object) { continue }
      wanted_by[object] = asker
      askers.push_back(holders.get(object) else return object)
    }
  }

  none
}

pub spec fn are_chosen(picks: [Size?], choices: [List<Size>]) -> Bool {
  every case, pick in picks {
    if pick is some(object) { case < choices.size and choices[case].has(object) }
  }
}

// Whether there's a pick, and the other object isn't listed before it.
pub spec fn is_ahead(objects: [Size], pick: Size?, other: Size) -> Bool {
  any at, object in objects { pick == object and not objects[..at].has(other) }
}
