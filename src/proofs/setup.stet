// What each check leaves for the next, why the same light on each day comes to the same totals, and
// why no counted day is missed.
part of setup

spec fn Directory.lists(self, exhibition: Exhibition) -> Bool {
  @galleries.lists(exhibition, :gallery)
    and @cases.lists(exhibition, :case)
    and @objects.lists(exhibition, :object)
}

spec fn Names.lists(self, exhibition: Exhibition, kind: Kind) -> Bool {
  @kind == kind and @listed == names_of(exhibition, kind) and are_distinct(@listed)
}

spec fn are_beginnings_of(beginnings: [Day], exhibition: Exhibition) -> Bool {
  beginnings.size == exhibition.galleries.size and every at, gallery in exhibition.galleries {
    every day: Day { gallery.has_begun(day) == (beginnings[at] <= day) }
  }
}

spec fn CaseDisplay.is_current(self, exhibition: Exhibition) -> Bool {
  plan = exhibition.dates
  exhibition.cases.get(@case)?.showing is some(current)
    and @days.first == min(current.since.day_number(), plan.first)
    and @days.last == plan.last
}

spec fn CaseDisplay.is_from(self, exhibition: Exhibition, past: PastDisplay) -> Bool {
  exhibition.cases.get(@case) is some(case) and past.case == case.name and @days == past.dates
}

// Whether these are all of the past and current displays in the cases, and no others.
spec fn are_displays_of(displays: [CaseDisplay], exhibition: Exhibition) -> Bool {
  (every at, case in exhibition.cases {
    case.showing is none
      or any display in displays { display.case == at and display.is_current(exhibition) }
  })
    and (every object in exhibition.objects {
      every past in object.past_displays {
        past.case is none or any display in displays { display.is_from(exhibition, past) }
      }
    })
    and every display in displays {
      display.is_current(exhibition) or any object in exhibition.objects {
        any past in object.past_displays { display.is_from(exhibition, past) }
      }
    }
}

// Whether the days end with the plan, and begin no later than it or any display in a case.
spec fn reaches_every_display(days: Span, exhibition: Exhibition) -> Bool {
  days.first <= exhibition.dates.first
    and days.last == exhibition.dates.last
    and (every case in exhibition.cases {
      if case.showing is some(current) { days.first <= current.since.day_number() }
    })
    and every object in exhibition.objects {
      every past in object.past_displays {
        if past.case is not none { days.first <= past.dates.first }
      }
    }
}

spec fn are_calendars_of(
  calendars: [Frozen<Calendar>],
  exhibition: Exhibition,
  days: Span,
) -> Bool {
  calendars.size == exhibition.galleries.size
    and every at, calendar in calendars { calendar.follows(exhibition.galleries[at], days) }
}

spec fn are_slots_of(slots: [Slot], exhibition: Exhibition, days: Span) -> Bool {
  slots.size == exhibition.cases.size and every at, slot in slots {
    slot.follows(exhibition, exhibition.cases[at])
      and is_lit_as(slot.case, exhibition, exhibition.cases[at], days)
  }
}

proof fn same_light(
  display: Display,
  exhibition: Exhibition,
  past: PastDisplay,
  first: Int,
  last: Int,
) {
  require is_past(display, exhibition, past)
  claim display.exposure(first, last) == exhibition.past_light(past, first, last)
}

proof fn part_of_total(exhibition: Exhibition, displays: [PastDisplay], count: Int) {
  require 0 <= count <= displays.size
  claim total_light(exhibition, displays[..count]) <= total_light(exhibition, displays)
}

// Whether each gallery's spans have only days that are counted in one of its cases.
spec fn has_only_counted(counted: [List<Span>], exhibition: Exhibition) -> Bool {
  counted.size == exhibition.galleries.size and every at, spans in counted {
    every span in spans {
      any case in exhibition.cases {
        case.gallery == exhibition.galleries[at].name
          and every day in span.first..span.last + 1 { counts_day(exhibition, case, day) }
      }
    }
  }
}

// Whether one of the spans of the case's gallery takes in all of these days.
spec fn gallery_has(
  counted: [List<Span>],
  exhibition: Exhibition,
  case: CaseDetails,
  days: Span,
) -> Bool {
  every at, spans in counted {
    if exhibition.galleries.get(at)?.name == case.gallery {
      any span in spans { span.first <= days.first and days.last <= span.last }
    }
  }
}
