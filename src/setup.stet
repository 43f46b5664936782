// Checks an exhibition's description, and turns it into cases and budgets that are ready to plan.
part specs/acceptable, specs/setup, proofs/setup

import ./brightness { Brightness }
import ./budget { Budget, Limits }
import ./calendar { Calendar }
import ./days { Day, Span, date_of, is_in, share_a_day }
import ./display { Case, Display, Place }
import ./exhibition { CaseDetails, Exhibition, ObjectDetails, PastDisplay }
import ./gallery { Gallery, TooBright }

// This leaves room in an Int for all the light that a plan can add.
const max_past_light = 1_000_000_000_000_000_000

// Cases and objects are in the description's order, and an object is known by its position.
pub data Setup { dates: Span, slots: List<Slot>, objects: List<Object> }
  where objects.all(object => object.budget.plan == dates)

// A case, and what can go in it.
pub data Slot { case: Frozen<Case>, approved: List<Size>, showing: Occupant? }

pub data Occupant { object: Size, since: Day }

pub data Object { name: Text, budget: Budget }

pub type Kind = gallery | case | object

pub type Problem =
  | repeated_name(Kind, name: Text)
  | unknown_name(Kind, name: Text)
  | in_two_cases(object: Text)
  | not_in_the_past(object: Text)
  | before_timetable(object: Text, gallery: Text, beginning: Day)
  | no_season(gallery: Text, day: Day)
  | earlier_lux_in_plan(case: Text)
  | two_earlier_lux(case: Text)
  | counted_twice(object: Text)
  | too_much_past_light(object: Text)
  | too_bright(TooBright)
  | loan_is_over(object: Text)
  | lent_twice(object: Text)
  | lent_while_showing(object: Text)

pub Problem is Shown {
  fn text(self) -> Text {
    match self {
      :repeated_name(kind, name) => "more than one {kind.name} is named \"{name}\""
      :unknown_name(kind, name) => "no {kind.name} is named \"{name}\""
      :in_two_cases(object) => "\"{object}\" is showing in two cases"
      :not_in_the_past(object) =>
        "a past or current display of \"{object}\" has a date that isn't before the plan starts"
      :before_timetable(object, gallery, beginning) =>
        "\"{object}\" was on display in \"{gallery}\" "
          + "before its timetable begins on {date_of(beginning)}"
      :no_season(gallery, day) =>
        "\"{gallery}\" has no opening season or closure that covers {date_of(day)}"
      :earlier_lux_in_plan(case) =>
        "an \"earlier_lux\" entry of \"{case}\" doesn't end before the plan starts"
      :two_earlier_lux(case) => "two \"earlier_lux\" entries of \"{case}\" share a day"
      :counted_twice(object) =>
        "\"{object}\" would be counted twice: a past display in its case ends after \"since\""
      :too_much_past_light(object) => "\"{object}\" has had more light than can be counted"
      :too_bright(found) =>
        "the lights in \"{found.gallery}\" add up to more than sunlight on {date_of(found.day)}"
      :loan_is_over(object) =>
        "a loan of \"{object}\" ends before the plan starts, so list it as a past display"
      :lent_twice(object) => "two loans of \"{object}\" share a day"
      :lent_while_showing(object) =>
        "\"{object}\" is showing, but has a loan that begins before the plan starts"
    }
  }
}

type Names { kind: Kind, positions: Map<Text, Size>, listed: ProofOnly<List<Text>> }
  claim every at, name in @listed { @positions.get(name) == at }
  claim every name, at in @positions { @listed.get(at) == name }

fn Names.new(kind: Kind, names: [Text]) -> Names {
  claim if succeeds {
    result.kind == kind and result.listed == names and are_distinct(names)
  }

  claim if fails Problem(problem) {
    problem is :repeated_name(of, name) and of == kind and is_repeated(names, name)
  }

  var positions = Map<Text, Size>()
  for at, name in names {
    invariant every i in 0..at { positions.get(names[i]) == i }
    invariant every known, i in positions { i < at and names[i] == known }

    if positions.has(name) { fail Problem.repeated_name(kind, name) }
    positions[name] = at
  }

  Names { kind, positions, listed: proof_only(names) }
}

fn Names.find(self, name: Str) -> Size {
  claim if succeeds { @listed.get(result) == name and @listed.find(name) == result }
  claim if fails Problem(problem) {
    problem == :unknown_name(@kind, name) and not @listed.has(name)
  }

  @positions.get(name) else fail Problem.unknown_name(@kind, name)
}

pub fn Setup.new(exhibition: Exhibition) -> Setup {
  claim if succeeds { result.follows(exhibition) and result.is_ready() }
  claim if succeeds { is_acceptable(exhibition) }
  claim if fails Problem(problem) { has_problem(exhibition, problem) }

  gallery_names = Names.new(:gallery, exhibition.galleries.map(gallery => gallery.name))
  case_names = Names.new(:case, exhibition.cases.map(case => case.name))
  object_names = Names.new(:object, exhibition.objects.map(object => object.name))
  check_displays(exhibition, gallery_names, case_names)

  known_days = days_to_know(exhibition)
  var calendars = List<Frozen<Calendar>>()
  for at, gallery in exhibition.galleries {
    invariant calendars.size == at
    invariant every i, calendar in calendars {
      calendar.follows(exhibition.galleries[i], known_days)
    }

    calendar = Calendar.new(gallery, known_days) catch e { fail Problem.too_bright(e) }
    calendars.push(Frozen.of(calendar))
  }

  var slots = List<Slot>(), showing = Set<Text>()
  for at, details in exhibition.cases {
    invariant every name in showing {
      any earlier in 0..at { exhibition.cases[earlier].is_showing(name) }
    }

    invariant slots.size == at and are_shown_once(exhibition.cases[..at])
    invariant every case in exhibition.cases[..at] {
      if case.showing is some(current) { showing.has(current.object) }
    }

    invariant every i, slot in slots {
      slot.follows(exhibition, exhibition.cases[i])
        and is_lit_as(slot.case, exhibition, exhibition.cases[i], known_days)
    }

    if details.showing is some(current) {
      if showing.has(current.object) { fail Problem.in_two_cases(current.object) }
      showing.add(current.object)
    }

    calendar = calendars[gallery_names.find(details.gallery)]
    slots.push(new_slot(exhibition, details, calendar, object_names))
  }

  objects =
    exhibition.objects.map(details => { new_object(exhibition, details, slots, case_names) })
  check_loans(exhibition)
  check_seasons(exhibition, gallery_names, case_names)
  Setup { dates: exhibition.dates, slots, objects }
}

// Refuses a past or current display whose light would be counted wrongly: as dark, because the
// days before a timetable begins pass for closed ones, or twice.
fn check_displays(exhibition: Exhibition, galleries: Names, cases: Names) {
  proved require galleries.kind == :gallery and galleries.listed == names_of(exhibition, :gallery)
  proved require cases.kind == :case and cases.listed == names_of(exhibition, :case)
  claim if succeeds { has_no_display_before_timetable(exhibition) }
  claim if succeeds { counts_displays_once(exhibition) }
  claim if fails Problem(problem) { has_problem(exhibition, problem) }

  beginnings = exhibition.galleries.map(gallery => gallery.beginning())
  for case in exhibition.cases {
    current = case.showing else continue
    beginning = beginnings[galleries.find(case.gallery)]
    if current.since.day_number() < beginning {
      fail Problem.before_timetable(current.object, case.gallery, beginning)
    }
  }

  for object in exhibition.objects {
    for past in object.past_displays {
      case = exhibition.cases[cases.find(past.case else continue)]
      beginning = beginnings[galleries.find(case.gallery)]
      if past.dates.first < beginning {
        fail Problem.before_timetable(object.name, case.gallery, beginning)
      }

      if case.showing is some(current)
          and current.object == object.name
          and past.dates.last > current.since.day_number() {
        fail Problem.counted_twice(object.name)
      }
    }
  }
}

// Refuses a loan that belongs to the past, or that would have its object in two places at once.
fn check_loans(exhibition: Exhibition) {
  claim succeeds == has_possible_loans(exhibition)
  claim if fails Problem(problem) { has_problem(exhibition, problem) }

  start = exhibition.dates.first
  for object in exhibition.objects {
    for at, loan in object.loans {
      if loan.dates.last < start { fail Problem.loan_is_over(object.name) }
      if object.loans[..at].any(other => other.dates.overlap(loan.dates) is not none) {
        fail Problem.lent_twice(object.name)
      }

      if loan.dates.first < start and exhibition.cases.any(case => {
        case.showing is some(current) and current.object == object.name
      }) {
        fail Problem.lent_while_showing(object.name)
      }
    }
  }
}

// Refuses a day that would pass for closed only because the timetable says nothing of it.
fn check_seasons(exhibition: Exhibition, galleries: Names, cases: Names) {
  proved require galleries.kind == :gallery and galleries.listed == names_of(exhibition, :gallery)
  proved require cases.kind == :case and cases.listed == names_of(exhibition, :case)
  claim if succeeds { covers_every_day(exhibition) }
  claim if fails Problem(problem) { has_problem(exhibition, problem) }

  counted = counted_days(exhibition, galleries, cases)
  for at, gallery in exhibition.galleries {
    if gallery.first_uncovered(counted[at]) is some(day) {
      fail Problem.no_season(gallery.name, day)
    }
  }
}

// Returns, for each gallery, the days on which light is counted in any of its cases.
fn counted_days(exhibition: Exhibition, galleries: Names, cases: Names) -> List<List<Span>> {
  proved require galleries.kind == :gallery and galleries.listed == names_of(exhibition, :gallery)
  proved require cases.kind == :case and cases.listed == names_of(exhibition, :case)
  claim if succeeds {
    result.size == exhibition.galleries.size and every at, gallery in exhibition.galleries {
      every day: Day {
        is_in(result[at], day) == any case in exhibition.cases {
          case.gallery == gallery.name and counts_day(exhibition, case, day)
        }
      }
    }
  }

  claim if fails Problem(problem) { has_problem(exhibition, problem) }

  plan = exhibition.dates
  var counted = List.filled(exhibition.galleries.size, List<Span>())
  for at, case in exhibition.cases {
    invariant has_only_counted(counted, exhibition)
    invariant every done in exhibition.cases[..at] { has_case(counted, exhibition, done) }

    first = min(case.showing?.since.day_number() else plan.first, plan.first)
    counted[galleries.find(case.gallery)].push(Span { ..plan, first })
  }

  for at, object in exhibition.objects {
    invariant has_only_counted(counted, exhibition)
    invariant every case in exhibition.cases { has_case(counted, exhibition, case) }
    invariant every done in exhibition.objects[..at] {
      has_past(counted, exhibition, done.past_displays)
    }

    for i, past in object.past_displays {
      invariant has_only_counted(counted, exhibition)
      invariant every case in exhibition.cases { has_case(counted, exhibition, case) }
      invariant every done in exhibition.objects[..at] {
        has_past(counted, exhibition, done.past_displays)
      }

      invariant has_past(counted, exhibition, object.past_displays[..i])

      case = exhibition.cases[cases.find(past.case else continue)]
      counted[galleries.find(case.gallery)].push(past.dates)
    }
  }

  counted
}

// The calendars have to reach back to every display that was in one of the cases.
fn days_to_know(exhibition: Exhibition) -> Span {
  claim result.first <= exhibition.dates.first and result.last == exhibition.dates.last
  claim every case in exhibition.cases {
    if case.showing is some(current) { result.first <= current.since.day_number() }
  }

  claim every object in exhibition.objects {
    every past in object.past_displays {
      if past.case is not none { result.first <= past.dates.first }
    }
  }

  var earliest = exhibition.dates.first
  for case in exhibition.cases {
    if case.showing is some(current) { earliest = min(earliest, current.since.day_number()) }
  }

  for object in exhibition.objects {
    for past in object.past_displays {
      if past.case is not none { earliest = min(earliest, past.dates.first) }
    }
  }

  Span { first: earliest, last: exhibition.dates.last }
}

fn new_slot(
  exhibition: Exhibition,
  details: CaseDetails,
  calendar: Frozen<Calendar>,
  objects: Names,
) -> Slot {
  spec known_days = days_to_know(exhibition)
  proved require exhibition.cases.has(details)
  proved require objects.kind == :object and objects.listed == names_of(exhibition, :object)
  proved require exhibition.gallery_named(details.gallery) is some(gallery)
    and calendar.follows(gallery, known_days)
  claim if succeeds {
    result.follows(exhibition, details) and is_lit_as(result.case, exhibition, details, known_days)
  }

  claim if fails Problem(problem) { has_problem(exhibition, problem) }

  var showing: Occupant? = none
  if details.showing is some(current) {
    since = current.since.day_number()
    if since >= exhibition.dates.first { fail Problem.not_in_the_past(current.object) }
    showing = Occupant { object: objects.find(current.object), since }
  }

  if details.earlier_lux.any(entry => entry.dates.last >= exhibition.dates.first) {
    fail Problem.earlier_lux_in_plan(details.name)
  }

  brightness =
    Brightness.of(details.lux, details.earlier_lux) else fail Problem.two_earlier_lux(details.name)
  Slot {
    case: Frozen.of(Case { name: details.name, brightness, calendar }),
    approved: details.approved.map(name => objects.find(name)),
    showing,
  }
}

fn new_object(
  exhibition: Exhibition,
  details: ObjectDetails,
  slots: [Slot],
  cases: Names,
) -> Object {
  spec known_days = days_to_know(exhibition)
  proved require exhibition.objects.has(details)
  proved require cases.kind == :case and cases.listed == names_of(exhibition, :case)
  proved require slots.size == exhibition.cases.size and every at, slot in slots {
    is_lit_as(slot.case, exhibition, exhibition.cases[at], known_days)
  }

  claim if succeeds {
    result.follows(exhibition, details) and result.budget.plan == exhibition.dates
  }

  claim if fails Problem(problem) { has_problem(exhibition, problem) }

  plan = exhibition.dates
  var past = List<Display>(), total = 0
  for at, entry in details.past_displays {
    invariant past.size == at and total == total_light(exhibition, details.past_displays[..at])
    invariant every i, display in past { is_past(display, exhibition, details.past_displays[i]) }

    if entry.dates.last >= plan.first { fail Problem.not_in_the_past(details.name) }
    display = Display { place: place_of(entry, slots, cases), days: entry.dates }
    proof same_light(display, exhibition, entry, entry.dates.first, entry.dates.last)
    total += display.light(display.days)
    proof part_of_total(exhibition, details.past_displays, at + 1)
    if total > max_past_light { fail Problem.too_much_past_light(details.name) }
    past.push(display)
  }

  limits = Limits {
    allowance: details.allowance.lux_hours * 60,
    years: details.allowance.years,
    rest_days: details.rest_days,
  }

  Object { name: details.name, budget: Budget.new(limits, plan, past, details.loans) }
}

fn place_of(past: PastDisplay, slots: [Slot], cases: Names) -> Place {
  match (past.case, past.lux, past.minutes_per_day) {
    (some(name), _, _) => :case(slots[cases.find(name)].case)
    (none, some(lux), some(minutes)) => :elsewhere(lux * minutes)
    else => panic("a past display has a case, or else lux and minutes")
  }
}
