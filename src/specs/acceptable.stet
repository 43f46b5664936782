// What makes a description acceptable. `is_acceptable` is what every answer can rely on, and
// `has_problem` is what each refusal says of the description.
part of setup

// Whether every display and loan can be counted as it's described. An accepted description also has
// names and dates that fit together, as `Setup.follows` says.
pub spec fn is_acceptable(exhibition: Exhibition) -> Bool {
  has_no_display_before_timetable(exhibition)
    and covers_every_day(exhibition)
    and has_one_brightness_a_day(exhibition)
    and counts_displays_once(exhibition)
    and has_possible_loans(exhibition)
}

// Whether each past or current display in a case starts once its gallery's timetable has begun.
spec fn has_no_display_before_timetable(exhibition: Exhibition) -> Bool {
  (every case in exhibition.cases {
    if case.showing is some(current) { exhibition.has_begun(case, current.since.day_number()) }
  })
    and every object in exhibition.objects {
      every past in object.past_displays {
        if past.case is some(name) {
          exhibition.case_named(name) is some(case) and exhibition.has_begun(case, past.dates.first)
        }
      }
    }
}

// Whether, once a timetable has begun, no day is counted that lacks a season or a closure.
spec fn covers_every_day(exhibition: Exhibition) -> Bool {
  every gallery in exhibition.galleries {
    every day: Day { not lacks_season(exhibition, gallery, day) }
  }
}

// Whether one of the gallery's cases has its light counted on this day, with no season or closure
// to go by.
spec fn lacks_season(exhibition: Exhibition, gallery: Gallery, day: Int) -> Bool {
  gallery.is_uncovered(day) and any case in exhibition.cases {
    case.gallery == gallery.name and counts_day(exhibition, case, day)
  }
}

// Whether this is a day of the plan, or of a past or current display in the case.
spec fn counts_day(exhibition: Exhibition, case: CaseDetails, day: Int) -> Bool {
  plan = exhibition.dates
  plan.first <= day <= plan.last
    or case.showing is some(current) and current.since.day_number() <= day < plan.first
    or any object in exhibition.objects {
      any past in object.past_displays {
        past.case == case.name and past.dates.first <= day <= past.dates.last
      }
    }
}

// Whether no case has two brightnesses on one day, or an earlier one on a day of the plan.
spec fn has_one_brightness_a_day(exhibition: Exhibition) -> Bool {
  every case in exhibition.cases { earlier_lux_is_past_and_apart(case, exhibition.dates.first) }
}

// Whether the case's earlier brightnesses all end before this day, and no two share a day.
spec fn earlier_lux_is_past_and_apart(case: CaseDetails, start: Int) -> Bool {
  (every entry in case.earlier_lux { entry.dates.last < start })
    and not share_a_day(case.earlier_lux.map(entry => entry.dates))
}

// Whether no current display is counted again as a past one.
spec fn counts_displays_once(exhibition: Exhibition) -> Bool {
  every object in exhibition.objects { not counts_twice(exhibition, object) }
}

// Whether the object is showing in a case where one of its past displays runs on into the current
// one. The two may share the day on which it was put back up.
spec fn counts_twice(exhibition: Exhibition, object: ObjectDetails) -> Bool {
  any case in exhibition.cases {
    case.showing_since(object.name) is some(since)
      and any past in object.past_displays { past.case == case.name and past.dates.last > since }
  }
}

// Whether no loan is over before the plan starts, and no object is promised to two places at once.
pub spec fn has_possible_loans(exhibition: Exhibition) -> Bool {
  every object in exhibition.objects {
    (every loan in object.loans { loan.dates.last >= exhibition.dates.first })
      and not share_a_day(object.loans.map(loan => loan.dates))
      and not is_lent_while_showing(exhibition, object)
  }
}

// Whether the object is said to be in a case and away on loan, on the day before the plan.
spec fn is_lent_while_showing(exhibition: Exhibition, object: ObjectDetails) -> Bool {
  (any case in exhibition.cases { case.is_showing(object.name) })
    and any loan in object.loans { loan.dates.first < exhibition.dates.first }
}

// Whether the description really has this problem.
pub spec fn has_problem(exhibition: Exhibition, problem: Problem) -> Bool {
  cases = exhibition.cases
  start = exhibition.dates.first
  match problem {
    :repeated_name(kind, name) => is_repeated(names_of(exhibition, kind), name)
    :unknown_name(kind, name) =>
      is_mentioned(exhibition, kind, name) and not names_of(exhibition, kind).has(name)
    :in_two_cases(name) => any later, case in cases {
      case.is_showing(name) and any earlier in 0..later { cases[earlier].is_showing(name) }
    }
    :not_in_the_past(name) => (any case in cases {
      case.showing_since(name) is some(since) and since >= start
    })
      or any object in exhibition.objects {
        object.name == name and any past in object.past_displays { past.dates.last >= start }
      }
    :before_timetable(name, gallery, beginning) => any case in cases {
      case.gallery == gallery
        and exhibition.has_begun(case, beginning)
        and not exhibition.has_begun(case, beginning - 1)
        and went_up_before(exhibition, name, case, beginning)
    }
    :no_season(name, day) => any gallery in exhibition.galleries {
      gallery.name == name and lacks_season(exhibition, gallery, day) and every earlier: Day {
        earlier >= day or not lacks_season(exhibition, gallery, earlier)
      }
    }
    :earlier_lux_in_plan(name) => any case in cases {
      case.name == name and any entry in case.earlier_lux { entry.dates.last >= start }
    }
    :two_earlier_lux(name) => any case in cases {
      case.name == name and share_a_day(case.earlier_lux.map(entry => entry.dates))
    }
    :counted_twice(name) => any object in exhibition.objects {
      object.name == name and counts_twice(exhibition, object)
    }
    :too_much_past_light(name) => any object in exhibition.objects {
      object.name == name and total_light(exhibition, object.past_displays) > max_past_light
    }
    :too_bright(found) => any gallery in exhibition.galleries {
      gallery.name == found.gallery
        and found.day <= exhibition.dates.last
        and gallery.is_too_bright(found.day)
    }
    :loan_is_over(name) => any object in exhibition.objects {
      object.name == name and any loan in object.loans { loan.dates.last < start }
    }
    :lent_twice(name) => any object in exhibition.objects {
      object.name == name and share_a_day(object.loans.map(loan => loan.dates))
    }
    :lent_while_showing(name) => any object in exhibition.objects {
      object.name == name and is_lent_while_showing(exhibition, object)
    }
  }
}

pub spec fn names_of(exhibition: Exhibition, kind: Kind) -> [Text] {
  match kind {
    :gallery => exhibition.galleries.map(gallery => gallery.name)
    :case => exhibition.cases.map(case => case.name)
    :object => exhibition.objects.map(object => object.name)
  }
}

pub spec fn are_distinct(names: [Text]) -> Bool {
  every later in 0..names.size {
    every earlier in 0..later { names[earlier] != names[later] }
  }
}

spec fn is_repeated(names: [Text], name: Str) -> Bool {
  any later in 0..names.size { names[later] == name and names[..later].has(name) }
}

// Whether a case or a past display refers to a gallery, a case or an object by this name.
spec fn is_mentioned(exhibition: Exhibition, kind: Kind, name: Str) -> Bool {
  match kind {
    :gallery => any case in exhibition.cases { case.gallery == name }
    :case => any object in exhibition.objects {
      any past in object.past_displays { past.case == name }
    }
    :object => any case in exhibition.cases { case.approved.has(name) or case.is_showing(name) }
  }
}

// Whether no object is already showing in two of these cases.
pub spec fn are_shown_once(cases: [CaseDetails]) -> Bool {
  every later, case in cases {
    if case.showing is some(current) {
      every earlier in 0..later { not cases[earlier].is_showing(current.object) }
    }
  }
}

// Whether a past or current display of this object, in this case, starts before the day.
spec fn went_up_before(exhibition: Exhibition, name: Str, case: CaseDetails, day: Int) -> Bool {
  case.showing_since(name) is some(since) and since < day or any object in exhibition.objects {
    object.name == name
      and any past in object.past_displays { past.case == case.name and past.dates.first < day }
  }
}

spec fn total_light(exhibition: Exhibition, displays: [PastDisplay]) -> Int {
  displays.sum(past => exhibition.past_light(past, past.dates.first, past.dates.last))
}
