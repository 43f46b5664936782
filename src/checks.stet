// Every refusal of a description that has been read, in the order that `Setup.new` makes them. Each
// check goes through its list in order, and finishes with one item before it looks at the next. If
// it has to work out something that planning needs, it returns that.
part of setup

// This leaves room in an Int for all the light that a plan can add.
const max_past_light = 1_000_000_000_000_000_000

type Names { kind: Kind, positions: Map<Text, Size>, listed: ProofOnly<List<Text>> }
  claim every at, name in @listed { @positions.get(name) == at }
  claim every name, at in @positions { @listed.get(at) == name }

fn Names.new(kind: Kind, names: [Text]) -> Names {
  claim if succeeds {
    result.kind == kind and result.listed == names and are_distinct(names)
  }

  claim if fails Problem(problem) {
    problem is :repeated_name(of, name) and of == kind and is_repeated(names, name)
  }

  var positions = Map<Text, Size>()
  for at, name in names {
    invariant every known, i in positions { i < at and names[i] == known }

    if positions.has(name) { fail Problem.repeated_name(kind, name) }
    positions[name] = at
  }

  Names { kind, positions, listed: proof_only(names) }
}

// Refuses a name that isn't listed. So an unknown name is refused by the first check that needs it.
fn Names.find(self, name: Str) -> Size {
  claim if succeeds { @listed.get(result) == name and @listed.find(name) == result }
  claim if fails Problem(problem) {
    problem == :unknown_name(@kind, name) and not @listed.has(name)
  }

  @positions.get(name) else fail Problem.unknown_name(@kind, name)
}

data Directory { galleries: Names, cases: Names, objects: Names }

// Refuses a name that two galleries, two cases or two objects share.
fn check_names(exhibition: Exhibition) -> Directory {
  claim if succeeds { result.lists(exhibition) }
  claim if fails Problem(problem) { has_problem(exhibition, problem) }

  galleries = Names.new(:gallery, exhibition.galleries.map(gallery => gallery.name))
  cases = Names.new(:case, exhibition.cases.map(case => case.name))
  objects = Names.new(:object, exhibition.objects.map(object => object.name))
  Directory { galleries, cases, objects }
}

// A past or current display, with its case's position and the days on which its light is counted.
// One that's still up may stay for all of the plan.
data CaseDisplay { case: Size, days: Span }

// Refuses a past or current display whose light would be counted wrongly: as dark, because the
// days before a timetable begins pass for closed ones, or twice. Returns all of those that are in
// the exhibition's cases.
fn check_displays(exhibition: Exhibition, names: Directory) -> List<CaseDisplay> {
  proved require names.lists(exhibition)
  claim if succeeds { are_displays_of(result, exhibition) }
  claim if succeeds { has_no_display_before_timetable(exhibition) }
  claim if succeeds { counts_displays_once(exhibition) }
  claim if fails Problem(problem) { has_problem(exhibition, problem) }

  plan = exhibition.dates
  beginnings = exhibition.galleries.map(gallery => gallery.beginning())
  var displays = List<CaseDisplay>()
  for at, case in exhibition.cases {
    current = case.showing else continue
    since = current.since.day_number()
    check_begun(exhibition, names, beginnings, current.object, case, since)
    displays.push(CaseDisplay { case: at, days: Span { ..plan, first: min(since, plan.first) } })
  }

  for object in exhibition.objects {
    for past in object.past_displays {
      at = names.cases.find(past.case else continue)
      case = exhibition.cases[at]
      check_begun(exhibition, names, beginnings, object.name, case, past.dates.first)
      if case.showing is some(current)
          and current.object == object.name
          and past.dates.last > current.since.day_number() {
        fail Problem.counted_twice(object.name)
      }

      displays.push(CaseDisplay { case: at, days: past.dates })
    }
  }

  displays
}

// Refuses a display that went up before the timetable of its case's gallery begins.
fn check_begun(
  exhibition: Exhibition,
  names: Directory,
  beginnings: [Day],
  object: Str,
  case: CaseDetails,
  up: Day,
) {
  proved require names.lists(exhibition) and are_beginnings_of(beginnings, exhibition)
  proved require exhibition.cases.has(case) and went_up_before(exhibition, object, case, up + 1)
  claim succeeds == exhibition.has_begun(case, up)
  claim if fails Problem(problem) { has_problem(exhibition, problem) }

  beginning = beginnings[names.galleries.find(case.gallery)]
  if up < beginning {
    fail Problem.before_timetable(object, case.gallery, beginning)
  }
}

// The calendars have to reach back to every display that was in one of the cases.
fn days_to_know(plan: Span, displays: [CaseDisplay]) -> Span {
  claim result.first <= plan.first and result.last == plan.last
  claim every display in displays { result.first <= display.days.first }

  var first = plan.first
  for display in displays { first = min(first, display.days.first) }

  Span { ..plan, first }
}

// Refuses a day whose lights add up to more than sunlight. Returns each gallery's calendar.
fn check_galleries(exhibition: Exhibition, known_days: Span) -> List<Frozen<Calendar>> {
  proved require known_days.last == exhibition.dates.last
  claim if succeeds { are_calendars_of(result, exhibition, known_days) }
  claim if fails Problem(problem) { has_problem(exhibition, problem) }

  var calendars = List<Frozen<Calendar>>()
  for gallery in exhibition.galleries {
    calendar = Calendar.new(gallery, known_days) catch e { fail Problem.too_bright(e) }
    calendars.push(Frozen.of(calendar))
  }

  calendars
}

// Refuses an object that's showing in two cases, and whatever `check_case` does. Returns each
// case's slot.
fn check_cases(
  exhibition: Exhibition,
  names: Directory,
  calendars: [Frozen<Calendar>],
  known_days: ProofOnly<Span>,
) -> List<Slot> {
  proved require names.lists(exhibition) and reaches_every_display(known_days, exhibition)
  proved require are_calendars_of(calendars, exhibition, known_days)
  claim if succeeds {
    are_shown_once(exhibition.cases) and are_slots_of(result, exhibition, known_days)
  }

  claim if fails Problem(problem) { has_problem(exhibition, problem) }

  var slots = List<Slot>(), showing = Set<Text>()
  for at, details in exhibition.cases {
    invariant every name in showing {
      any earlier in 0..at { exhibition.cases[earlier].is_showing(name) }
    }

    invariant slots.size == at and are_shown_once(exhibition.cases[..at])
    invariant every case in exhibition.cases[..at] {
      if case.showing is some(current) { showing.has(current.object) }
    }

    if details.showing is some(current) {
      if showing.has(current.object) { fail Problem.in_two_cases(current.object) }
      showing.add(current.object)
    }

    slots.push(check_case(exhibition, details, names, calendars, known_days))
  }

  slots
}

// Refuses a case whose gallery or objects are unknown, or whose past runs on into the plan, or that
// has two brightnesses on one day.
fn check_case(
  exhibition: Exhibition,
  details: CaseDetails,
  names: Directory,
  calendars: [Frozen<Calendar>],
  known_days: ProofOnly<Span>,
) -> Slot {
  proved require exhibition.cases.has(details)
  proved require names.lists(exhibition) and reaches_every_display(known_days, exhibition)
  proved require are_calendars_of(calendars, exhibition, known_days)
  claim if succeeds {
    result.follows(exhibition, details) and is_lit_as(result.case, exhibition, details, known_days)
  }

  claim if fails Problem(problem) { has_problem(exhibition, problem) }

  calendar = calendars[names.galleries.find(details.gallery)]
  var showing: Occupant? = none
  if details.showing is some(current) {
    since = current.since.day_number()
    if since >= exhibition.dates.first { fail Problem.not_in_the_past(current.object) }
    showing = Occupant { object: names.objects.find(current.object), since }
  }

  if details.earlier_lux.any(entry => entry.dates.last >= exhibition.dates.first) {
    fail Problem.earlier_lux_in_plan(details.name)
  }

  brightness =
    Brightness.of(details.lux, details.earlier_lux) else fail Problem.two_earlier_lux(details.name)
  Slot {
    case: Frozen.of(Case { name: details.name, brightness, calendar }),
    approved: details.approved.map(name => names.objects.find(name)),
    showing,
  }
}

// Refuses whatever `check_history` does. Returns each object's past displays.
fn check_histories(
  exhibition: Exhibition,
  names: Directory,
  slots: [Slot],
  known_days: ProofOnly<Span>,
) -> List<List<Display>> {
  proved require names.lists(exhibition) and reaches_every_display(known_days, exhibition)
  proved require are_slots_of(slots, exhibition, known_days)
  claim if succeeds {
    result.size == exhibition.objects.size
      and every at, past in result { is_history(past, exhibition, exhibition.objects[at]) }
  }

  claim if fails Problem(problem) { has_problem(exhibition, problem) }

  exhibition.objects.map(details => check_history(exhibition, details, names, slots, known_days))
}

// Refuses a past display that runs on into the plan, or brings the object's light to more than can
// be counted.
fn check_history(
  exhibition: Exhibition,
  details: ObjectDetails,
  names: Directory,
  slots: [Slot],
  known_days: ProofOnly<Span>,
) -> List<Display> {
  proved require exhibition.objects.has(details)
  proved require names.lists(exhibition) and reaches_every_display(known_days, exhibition)
  proved require are_slots_of(slots, exhibition, known_days)
  claim if succeeds { is_history(result, exhibition, details) }
  claim if fails Problem(problem) { has_problem(exhibition, problem) }

  plan = exhibition.dates
  var past = List<Display>(), total = 0
  for at, entry in details.past_displays {
    invariant past.size == at and total == total_light(exhibition, details.past_displays[..at])

    if entry.dates.last >= plan.first { fail Problem.not_in_the_past(details.name) }
    display = Display { place: place_of(entry, slots, names.cases), days: entry.dates }
    proof same_light(display, exhibition, entry, entry.dates.first, entry.dates.last)
    total += display.light(display.days)
    proof part_of_total(exhibition, details.past_displays, at + 1)
    if total > max_past_light { fail Problem.too_much_past_light(details.name) }
    past.push(display)
  }

  past
}

fn place_of(past: PastDisplay, slots: [Slot], cases: Names) -> Place {
  match (past.case, past.lux, past.minutes_per_day) {
    (some(name), _, _) => :case(slots[cases.find(name)].case)
    (none, some(lux), some(minutes)) => :elsewhere(lux * minutes)
    else => panic("a past display has a case, or else lux and minutes")
  }
}

// Refuses a loan that belongs to the past, or that would have its object in two places at once.
fn check_loans(exhibition: Exhibition) {
  claim succeeds == has_possible_loans(exhibition)
  claim if fails Problem(problem) { has_problem(exhibition, problem) }

  start = exhibition.dates.first
  for object in exhibition.objects {
    for at, loan in object.loans {
      if loan.dates.last < start { fail Problem.loan_is_over(object.name) }
      if object.loans[..at].any(other => other.dates.overlap(loan.dates) is not none) {
        fail Problem.lent_twice(object.name)
      }

      if loan.dates.first < start and exhibition.cases.any(case => {
        case.showing is some(current) and current.object == object.name
      }) {
        fail Problem.lent_while_showing(object.name)
      }
    }
  }
}

// Refuses a day that would pass for closed only because the timetable says nothing of it.
fn check_seasons(exhibition: Exhibition, names: Directory, displays: [CaseDisplay]) {
  proved require names.lists(exhibition) and are_displays_of(displays, exhibition)
  claim if succeeds { covers_every_day(exhibition) }
  claim if fails Problem(problem) { has_problem(exhibition, problem) }

  counted = counted_days(exhibition, names, displays)
  for at, gallery in exhibition.galleries {
    if gallery.first_uncovered(counted[at]) is some(day) {
      fail Problem.no_season(gallery.name, day)
    }
  }
}

// Returns, for each gallery, the days on which light is counted in any of its cases.
fn counted_days(
  exhibition: Exhibition,
  names: Directory,
  displays: [CaseDisplay],
) -> List<List<Span>> {
  proved require names.lists(exhibition) and are_displays_of(displays, exhibition)
  claim if succeeds {
    result.size == exhibition.galleries.size and every at, gallery in exhibition.galleries {
      every day: Day {
        is_in(result[at], day) == any case in exhibition.cases {
          case.gallery == gallery.name and counts_day(exhibition, case, day)
        }
      }
    }
  }

  claim if fails Problem(problem) { has_problem(exhibition, problem) }

  plan = exhibition.dates
  var counted = List.filled(exhibition.galleries.size, List<Span>())
  for at, case in exhibition.cases {
    invariant has_only_counted(counted, exhibition)
    invariant every done in exhibition.cases[..at] { gallery_has(counted, exhibition, done, plan) }

    counted[names.galleries.find(case.gallery)].push(plan)
  }

  for at, display in displays {
    invariant has_only_counted(counted, exhibition)
    invariant every case in exhibition.cases { gallery_has(counted, exhibition, case, plan) }
    invariant every done in displays[..at] {
      gallery_has(counted, exhibition, exhibition.cases[done.case], done.days)
    }

    counted[names.galleries.find(exhibition.cases[display.case].gallery)].push(display.days)
  }

  counted
}
