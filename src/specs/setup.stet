// What it means for a setup to say the same as the exhibition's description.
part of setup

// Whether the case has the light, closed days and days off that the description gives it on these
// days.
pub spec fn is_lit_as(
  case: Frozen<Case>,
  exhibition: Exhibition,
  details: CaseDetails,
  days: Span,
) -> Bool {
  every day in days.first..days.last + 1 {
    case.light_on(day) == exhibition.light_on(details, day)
      and case.calendar.is_closed(day) == exhibition.is_closed(details, day)
      and case.calendar.is_off(day) == exhibition.is_off(details, day)
  }
}

// Whether this is the case that's described, with the same objects approved and already showing.
pub spec fn Slot.follows(self, exhibition: Exhibition, details: CaseDetails) -> Bool {
  objects = names_of(exhibition, :object)
  @case.name == details.name
    and exhibition.gallery_named(details.gallery) is not none
    and earlier_lux_is_past_and_apart(details, exhibition.dates.first)
    and is_lit_as(@case, exhibition, details, exhibition.dates)
    and @approved.size == details.approved.size
    and (every at, object in @approved { objects.get(object) == details.approved[at] })
    and match (@showing, details.showing) {
      (none, none) => true
      (some(occupant), some(current)) => objects.get(occupant.object) == current.object
        and occupant.since == current.since.day_number()
        and occupant.since < exhibition.dates.first
        and is_lit_as(@case, exhibition, details, Span {
          first: occupant.since,
          last: exhibition.dates.first,
        })
      else => false
    }
}

// Whether the display has the past one's dates, all before the plan, and its light on each of them.
pub spec fn is_past(display: Display, exhibition: Exhibition, past: PastDisplay) -> Bool {
  display.days == past.dates
    and past.dates.last < exhibition.dates.first
    and (if past.case is some(name) { exhibition.case_named(name) is not none })
    and every day in past.dates.first..past.dates.last + 1 {
      display.place.light_on(day) == exhibition.past_light_on(past, day)
    }
}

// Whether these are the object's past displays, in their order.
pub spec fn is_history(
  displays: [Display],
  exhibition: Exhibition,
  details: ObjectDetails,
) -> Bool {
  displays.size == details.past_displays.size
    and every at, display in displays { is_past(display, exhibition, details.past_displays[at]) }
}

// Whether the budget has the allowance, rest, loans and past displays that are described.
pub spec fn Object.follows(self, exhibition: Exhibition, details: ObjectDetails) -> Bool {
  @name == details.name
    and @budget.limits.allowance == details.allowance.lux_hours * 60
    and @budget.limits.years == details.allowance.years
    and @budget.limits.rest_days == details.rest_days
    and @budget.loans == details.loans
    and is_history(@budget.displays, exhibition, details)
}

// Whether nothing is planned yet, and no object is showing in two cases.
pub spec fn Setup.is_ready(self) -> Bool {
  (every object in @objects {
    every display in object.budget.displays { display.days.last < @dates.first }
  })
    and every later, slot in @slots {
      if slot.showing is some(occupant) {
        every earlier in 0..later { @slots[earlier].showing?.object != occupant.object }
      }
    }
}

pub spec fn Setup.follows(self, exhibition: Exhibition) -> Bool {
  @dates == exhibition.dates
    and are_distinct(names_of(exhibition, :gallery))
    and are_distinct(names_of(exhibition, :case))
    and are_distinct(names_of(exhibition, :object))
    and are_shown_once(exhibition.cases)
    and @slots.size == exhibition.cases.size
    and @objects.size == exhibition.objects.size
    and (every at, slot in @slots { slot.follows(exhibition, exhibition.cases[at]) })
    and every at, object in @objects { object.follows(exhibition, exhibition.objects[at]) }
}
