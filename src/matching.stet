// Shares out objects among the cases that are vacant on one day.
part proofs/matching

type Matching {
  choices: [List<Size>],
  picks: List<Size?>,
  holders: Map<Size, Size>,
  settled: Size = 0,  // The cases before this one have made their final picks.
  needed: ProofOnly<List<Size>> = proof_only([]),  // objects that no later move can leave free
}
  claim @picks.size == @choices.size and are_chosen(@picks, @choices) and are_held(@holders, @picks)

// `choices` lists the objects that each case could take, with its favorite first. Returns an object
// or none for each case, so that as many cases as possible have one. Cases choose in order, and one
// only passes over an object that's left when taking it would make another case stand empty.
pub fn assign(choices: [List<Size>]) -> List<Size?> {
  claim result.size == choices.size and are_chosen(result, choices)

  // No two cases get the same object.
  claim every case, pick in result {
    pick is none or every earlier in 0..case { result[earlier] != pick }
  }

  // A case only passes over an object, for a later choice or for none, if another case gets it.
  claim every case, pick in result {
    every object in choices[case] { result.has(object) or is_ahead(choices[case], pick, object) }
  }

  var matching = Matching { choices, picks: List.filled(choices.size, none), holders: Map() }
  matching.fill()
  for case in 0..choices.size {
    // Each object that an earlier case passed over is held, and its holder can't leave it free.
    invariant matching.settled == case and matching.is_fair()

    matching.settle_next()
  }

  matching.picks
}

// Gives an object to each case that can have one without an earlier case going without.
fn Matching.fill(edit self) {
  proved require @settled == 0
  claim @choices == old @choices and @settled == 0 and @needed == old @needed

  // A search that fails leaves `wanted_by` filled, so that the next skips those dead ends.
  var wanted_by = Map<Size, Size>()
  for case in 0..@choices.size {
    free = @find_free_object(case, @choices[case], edit wanted_by) else continue
    @pass_along(free, wanted_by)
    wanted_by = Map()
  }
}

// Has the next case choose again, and take the first object that the later cases can do without.
fn Matching.settle_next(edit self) {
  proved require @settled < @choices.size and @is_fair()
  claim @choices == old @choices and @settled == old @settled + 1 and @is_fair()

  case = @settled
  spec held = @picks[case]
  _ = @give(case, none)

  var wanted_by = Map<Size, Size>()
  for at, object in @choices[case] {
    invariant @choices == old @choices and @settled == case and @picks[case] is none
    invariant @are_wanted(wanted_by) and @lead_to(wanted_by, case) and @are_dead_ends(wanted_by)
    invariant every wanted, asker in wanted_by { asker != case or @choices[case][..at].has(wanted) }
    invariant every passed in @choices[case][..at] { @needed.has(passed) and @holders.has(passed) }
    invariant @are_settled_fairly() and @is_needed_closed()
    invariant every other in @needed { @holders.has(other) or held == other }
    invariant if held is some(own) and @needed.has(own) {
      @needs_all(case) and @stay_needed(wanted_by)
    }

    if @find_free_object(case, [object], edit wanted_by) is some(free) {
      @pass_along(free, wanted_by)
      break
    }

    @needed = proof_only(@needed + wanted_by.keys())
  }

  @settled += 1
}

// Searches breadth-first for an object that no case holds: among `objects`, then among the choices
// of the unsettled cases that hold them, and so on. Notes which case wanted each object on the way.
fn Matching.find_free_object(
  self,
  case: Size,
  objects: [Size],
  edit wanted_by: Map<Size, Size>,
) -> Size? {
  proved require @settled <= case < @choices.size and @are_wanted(wanted_by)
  proved require every object in objects { @choices[case].has(object) }
  spec is_confined = @is_needed_closed() and @needs_all(case) and @stay_needed(old wanted_by)
  spec is_fresh = @picks[case] is none and @are_dead_ends(old wanted_by)
  claim @are_wanted(wanted_by) and @adds_to(wanted_by, old wanted_by, case, objects)
  claim if is_confined { @stay_needed(wanted_by) }
  claim match result {
    some(free) => wanted_by.has(free) and not @holders.has(free)
    none => if is_fresh { @are_dead_ends(wanted_by) and has_all(wanted_by, objects) }
  }

  var askers = Deque<Size>()
  askers.push_back(case)
  while askers.pop_front() is some(asker) {
    invariant every queued in askers { @can_ask(queued, case, is_confined) }
    invariant if is_fresh { @are_seen(wanted_by, askers.items(), case, objects) }

    wanted = if asker == case { objects } else { @choices[asker][..] }
    for at, object in wanted {
      invariant @are_wanted(wanted_by) and @adds_to(wanted_by, old wanted_by, case, objects)
      invariant if is_confined { @stay_needed(wanted_by) }
      invariant if is_fresh {
        @are_seen(wanted_by, [asker] + askers.items(), case, objects)
      }

      invariant has_all(wanted_by, wanted[..at])

      if wanted_by.has(object) { continue }
      wanted_by[object] = asker
      holder = @holders.get(object) else return object
      if holder >= @settled { askers.push_back(holder) }
    }
  }

  none
}

// Each case in the chain takes the object that it wants, and frees its own for the one before.
fn Matching.pass_along(edit self, free: Size, wanted_by: Map<Size, Size>) {
  proved require @are_wanted(wanted_by) and not @holders.has(free)
  spec was_safe = (old self).is_safe_to_take(free, wanted_by)
  claim @is_after(old self, wanted_by)
  claim if was_safe {
    @is_needed_closed() and every object in @needed { @holders.has(object) }
  }

  claim every case in 0..@picks.size {
    if (old self).lead_to(wanted_by, case) { @picks[case] is not none }
  }

  var freed: Size? = free
  while freed is some(object) {
    invariant if freed is some(next) { not @holders.has(next) }
    invariant if was_safe { @is_safe_to_take(freed, wanted_by) }

    taker = wanted_by.get(object) else panic("the search reached this object")
    freed = @give(taker, object)
  }
}

// Changes a case's pick, and returns the object that this frees.
fn Matching.give(edit self, case: Size, pick: Size?) -> Size? {
  proved require case < @choices.size
  proved require if pick is some(object) { @choices[case].has(object) and not @holders.has(object) }

  freed = replace(edit @picks[case], pick)
  if freed is some(object) { _ = @holders.swap_remove(object) }
  if pick is some(object) { @holders[object] = case }
  freed
}

pub spec fn are_chosen(picks: [Size?], choices: [List<Size>]) -> Bool {
  every case, pick in picks {
    if pick is some(object) { case < choices.size and choices[case].has(object) }
  }
}

// Whether there's a pick, and the other object isn't listed before it.
pub spec fn is_ahead(objects: [Size], pick: Size?, other: Size) -> Bool {
  any at, object in objects { pick == object and not objects[..at].has(other) }
}
