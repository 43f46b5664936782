// What the search knows of the objects that it has seen.
part of matching

spec fn are_wanted(wanted_by: Map<Size, Size>, choices: [List<Size>]) -> Bool {
  every object, case in wanted_by { case < choices.size and choices[case].has(object) }
}

// Whether the holders and the picks agree, apart from an object that has just been given up.
spec fn are_held(holders: Map<Size, Size>, picks: [Size?], freed: Size?) -> Bool {
  (every object, holder in holders {
    freed == object or holder < picks.size and picks[holder] == object
  })
    and every case, pick in picks {
      if pick is some(object) { holders.get(object) == case and freed != object }
    }
}

spec fn are_dead_ends(wanted_by: Map<Size, Size>, holders: Map<Size, Size>) -> Bool {
  every object, _ in wanted_by { holders.has(object) }
}

// Whether no free object is listed before the pick.
spec fn is_best(objects: [Size], pick: Size?, holders: Map<Size, Size>) -> Bool {
  every object in objects { holders.has(object) or is_ahead(objects, pick, object) }
}

// Whether the asker is the case that the search began with, or holds an object that it went
// through.
spec fn is_reached(
  asker: Size,
  case: Size,
  dead_ends: Map<Size, Size>,
  holders: Map<Size, Size>,
) -> Bool {
  asker == case or any object, holder in holders { holder == asker and not dead_ends.has(object) }
}

// Whether a chain from any newly wanted object keeps out of the dead ends, and so can only stop at
// the case that the search began with.
spec fn lead_back(
  wanted_by: Map<Size, Size>,
  dead_ends: Map<Size, Size>,
  case: Size,
  holders: Map<Size, Size>,
) -> Bool {
  every object, asker in wanted_by {
    dead_ends.has(object) or is_reached(asker, case, dead_ends, holders)
  }
}
