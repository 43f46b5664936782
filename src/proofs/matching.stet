// What the search knows of the objects that it has seen, and why an object that a case has passed
// over is never left free.
part of matching

// Whether the holders and the picks agree.
spec fn are_held(holders: Map<Size, Size>, picks: [Size?]) -> Bool {
  (every object, holder in holders { holder < picks.size and picks[holder] == object })
    and every case, pick in picks {
      if pick is some(object) { holders.get(object) == case }
    }
}

spec fn Matching.are_wanted(self, wanted_by: Map<Size, Size>) -> Bool {
  every object, case in wanted_by {
    @settled <= case < @choices.size and @choices[case].has(object)
  }
}

// Whether a chain from any of these objects can only stop at this case.
spec fn Matching.lead_to(self, wanted_by: Map<Size, Size>, case: Size) -> Bool {
  every _, asker in wanted_by { asker == case or @picks.get(asker) is some(some(_)) }
}

// Whether the object's holder can't move to one that the search hasn't seen.
spec fn Matching.is_dead_end(self, object: Size, wanted_by: Map<Size, Size>) -> Bool {
  @holders.get(object) is some(holder)
    and (holder < @settled or every other in @choices[holder] { wanted_by.has(other) })
}

spec fn Matching.are_dead_ends(self, wanted_by: Map<Size, Size>) -> Bool {
  every object, _ in wanted_by { @is_dead_end(object, wanted_by) }
}

spec fn Matching.needs_all(self, case: Size) -> Bool {
  case < @choices.size and every object in @choices[case] { @needed.has(object) }
}

// Whether a case that holds a needed object can only ever move to another.
spec fn Matching.is_needed_closed(self) -> Bool {
  every case, pick in @picks {
    if case >= @settled and pick is some(object) and @needed.has(object) { @needs_all(case) }
  }
}

// Whether the settled cases have only passed over needed objects.
spec fn Matching.are_settled_fairly(self) -> Bool {
  every case, pick in @picks {
    if case < @settled {
      every object in @choices[case] {
        @needed.has(object) or is_ahead(@choices[case], pick, object)
      }
    }
  }
}

spec fn Matching.is_fair(self) -> Bool {
  @are_settled_fairly() and @is_needed_closed() and every object in @needed { @holders.has(object) }
}

// Whether the search has only been through cases whose choices are all needed.
spec fn Matching.stay_needed(self, wanted_by: Map<Size, Size>) -> Bool {
  every _, asker in wanted_by { @needs_all(asker) }
}

spec fn has_all(wanted_by: Map<Size, Size>, objects: [Size]) -> Bool {
  every object in objects { wanted_by.has(object) }
}

// Whether a search has only added this case's objects, and those of cases that hold one.
spec fn Matching.adds_to(
  self,
  wanted_by: Map<Size, Size>,
  before: Map<Size, Size>,
  case: Size,
  objects: [Size],
) -> Bool {
  (every object, _ in before { wanted_by.has(object) }) and every object, asker in wanted_by {
    before.get(object) == asker
      or if asker == case { objects.has(object) } else { @picks.get(asker) is some(some(_)) }
  }
}

spec fn Matching.can_ask(self, asker: Size, case: Size, is_confined: Bool) -> Bool {
  @settled <= asker < @choices.size
    and (asker == case or @picks.get(asker) is some(some(_)))
    and (not is_confined or @needs_all(asker))
}

// Whether the search has seen all that it should have, but for what the queued cases want.
spec fn Matching.are_seen(
  self,
  wanted_by: Map<Size, Size>,
  queued: [Size],
  case: Size,
  objects: [Size],
) -> Bool {
  (queued.has(case) or has_all(wanted_by, objects)) and every object, _ in wanted_by {
    @is_dead_end(object, wanted_by) or @holders.get(object) is some(holder) and queued.has(holder)
  }
}

// Whether a chain from the free object, if there's one, will leave every needed object held.
spec fn Matching.is_safe_to_take(self, free: Size?, wanted_by: Map<Size, Size>) -> Bool {
  @is_needed_closed() and every object in @needed {
    @holders.has(object) or free == object and @stay_needed(wanted_by)
  }
}

// Whether the only change is that some cases have taken objects that they wanted.
spec fn Matching.is_after(self, before: Matching, wanted_by: Map<Size, Size>) -> Bool {
  @choices == before.choices
    and @settled == before.settled
    and @needed == before.needed
    and every case, pick in @picks {
      before.picks.get(case) == some(pick) or pick is some(object) and wanted_by.get(object) == case
    }
}
