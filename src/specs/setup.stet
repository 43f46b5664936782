// What it means for a setup to say the same as the exhibition's description.
part of setup

pub spec fn are_distinct(names: [Text]) -> Bool {
  every later in 0..names.size {
    every earlier in 0..later { names[earlier] != names[later] }
  }
}

pub spec fn names_of(exhibition: Exhibition, kind: Kind) -> [Text] {
  match kind {
    :gallery => exhibition.galleries.map(gallery => gallery.name)
    :case => exhibition.cases.map(case => case.name)
    :object => exhibition.objects.map(object => object.name)
  }
}

// Whether the case has the light, closed days and days off that the description gives it on these
// days.
pub spec fn is_lit_as(
  case: Frozen<Case>,
  exhibition: Exhibition,
  details: CaseDetails,
  days: Span,
) -> Bool {
  every day in days.first..days.last + 1 {
    case.light_on(day) == exhibition.light_on(details, day)
      and case.calendar.is_closed(day) == exhibition.is_closed(details, day)
      and case.calendar.is_off(day) == exhibition.is_off(details, day)
  }
}

// Whether this is the case that's described, with the same objects approved and already showing.
pub spec fn Slot.follows(self, exhibition: Exhibition, details: CaseDetails) -> Bool {
  objects = names_of(exhibition, :object)
  @case.name == details.name
    and exhibition.gallery_named(details.gallery) is not none
    and details.has_clear_brightness(exhibition.dates.first)
    and is_lit_as(@case, exhibition, details, exhibition.dates)
    and @approved.size == details.approved.size
    and (every at, object in @approved { objects.get(object) == details.approved[at] })
    and match (@showing, details.showing) {
      (none, none) => true
      (some(occupant), some(current)) => objects.get(occupant.object) == current.object
        and occupant.since == current.since.day_number()
        and occupant.since < exhibition.dates.first
        and is_lit_as(@case, exhibition, details, Span {
          first: occupant.since,
          last: exhibition.dates.first,
        })
      else => false
    }
}

// Whether the display has the past one's dates, all before the plan, and its light on each of them.
pub spec fn is_past(display: Display, exhibition: Exhibition, past: PastDisplay) -> Bool {
  display.days == past.dates
    and past.dates.last < exhibition.dates.first
    and (if past.case is some(name) { exhibition.case_named(name) is not none })
    and every day in past.dates.first..past.dates.last + 1 {
      display.place.light_on(day) == exhibition.past_light_on(past, day)
    }
}

// Whether the budget has the allowance, rest, loans and past displays that are described.
pub spec fn Object.follows(self, exhibition: Exhibition, details: ObjectDetails) -> Bool {
  @name == details.name
    and @budget.limits.allowance == details.allowance.lux_hours * 60
    and @budget.limits.years == details.allowance.years
    and @budget.limits.rest_days == details.rest_days
    and @budget.loans == details.loans
    and @budget.displays.size == details.past_displays.size
    and every at, display in @budget.displays {
      is_past(display, exhibition, details.past_displays[at])
    }
}

spec fn is_showing(case: CaseDetails, object: Str) -> Bool {
  case.showing is some(current) and current.object == object
}

// Whether no object is already showing in two of these cases.
pub spec fn are_shown_once(cases: [CaseDetails]) -> Bool {
  every later, case in cases {
    if case.showing is some(current) {
      every earlier in 0..later { not is_showing(cases[earlier], current.object) }
    }
  }
}

// Whether nothing is planned yet, and no object is showing in two cases.
pub spec fn Setup.is_ready(self) -> Bool {
  (every object in @objects {
    every display in object.budget.displays { display.days.last < @dates.first }
  })
    and every later, slot in @slots {
      if slot.showing is some(occupant) {
        every earlier in 0..later { @slots[earlier].showing?.object != occupant.object }
      }
    }
}

pub spec fn Setup.follows(self, exhibition: Exhibition) -> Bool {
  @dates == exhibition.dates
    and are_distinct(names_of(exhibition, :gallery))
    and are_distinct(names_of(exhibition, :case))
    and are_distinct(names_of(exhibition, :object))
    and are_shown_once(exhibition.cases)
    and @slots.size == exhibition.cases.size
    and @objects.size == exhibition.objects.size
    and (every at, slot in @slots { slot.follows(exhibition, exhibition.cases[at]) })
    and every at, object in @objects { object.follows(exhibition, exhibition.objects[at]) }
}

// Whether a case or a past display refers to a gallery, a case or an object by this name.
spec fn is_mentioned(exhibition: Exhibition, kind: Kind, name: Str) -> Bool {
  match kind {
    :gallery => any case in exhibition.cases { case.gallery == name }
    :case => any object in exhibition.objects {
      any past in object.past_displays { past.case == name }
    }
    :object => any case in exhibition.cases { case.approved.has(name) or is_showing(case, name) }
  }
}

spec fn is_repeated(names: [Text], name: Str) -> Bool {
  any later in 0..names.size { names[later] == name and names[..later].has(name) }
}

// Whether a past or current display of this object, in this case, starts before the day.
spec fn went_up_before(exhibition: Exhibition, name: Str, case: CaseDetails, day: Int) -> Bool {
  case.showing is some(current) and current.object == name and current.since.day_number() < day
    or any object in exhibition.objects {
      object.name == name
        and any past in object.past_displays { past.case == case.name and past.dates.first < day }
    }
}

// Whether the description really has this problem.
pub spec fn has_problem(exhibition: Exhibition, problem: Problem) -> Bool {
  cases = exhibition.cases
  start = exhibition.dates.first
  match problem {
    :repeated_name(kind, name) => is_repeated(names_of(exhibition, kind), name)
    :unknown_name(kind, name) =>
      is_mentioned(exhibition, kind, name) and not names_of(exhibition, kind).has(name)
    :in_two_cases(name) => any later, case in cases {
      is_showing(case, name) and any earlier in 0..later { is_showing(cases[earlier], name) }
    }
    :not_in_the_past(name) => (any case in cases {
      case.showing is some(current)
        and current.object == name
        and current.since.day_number() >= start
    })
      or any object in exhibition.objects {
        object.name == name and any past in object.past_displays { past.dates.last >= start }
      }
    :before_timetable(name, gallery, beginning) => any case in cases {
      case.gallery == gallery
        and exhibition.has_begun(case, beginning)
        and not exhibition.has_begun(case, beginning - 1)
        and went_up_before(exhibition, name, case, beginning)
    }
    :no_season(name, day) => any gallery in exhibition.galleries {
      gallery.name == name and exhibition.lacks_season(gallery, day) and every earlier: Day {
        earlier >= day or not exhibition.lacks_season(gallery, earlier)
      }
    }
    :earlier_lux_in_plan(name) => any case in cases {
      case.name == name and any entry in case.earlier_lux { entry.dates.last >= start }
    }
    :two_earlier_lux(name) => any case in cases { case.name == name and overlap(case.earlier_lux) }
    :counted_twice(name) => any object in exhibition.objects {
      object.name == name and exhibition.counts_twice(object)
    }
    :too_much_past_light(name) => any object in exhibition.objects {
      object.name == name and total_light(exhibition, object.past_displays) > max_past_light
    }
    :too_bright(found) => any gallery in exhibition.galleries {
      gallery.name == found.gallery
        and found.day <= exhibition.dates.last
        and gallery.is_too_bright(found.day)
    }
    :loan_is_over(name) => any object in exhibition.objects {
      object.name == name and any loan in object.loans { loan.dates.last < start }
    }
    :lent_twice(name) => any object in exhibition.objects {
      object.name == name and object.is_lent_twice()
    }
    :lent_while_showing(name) => any object in exhibition.objects {
      object.name == name and exhibition.is_lent_while_showing(object)
    }
  }
}

spec fn total_light(exhibition: Exhibition, displays: [PastDisplay]) -> Int {
  displays.sum(past => exhibition.past_light(past, past.dates.first, past.dates.last))
}
