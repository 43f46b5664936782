// Checks an exhibition's description, and turns it into cases and budgets that are ready to plan.
import ./budget { Budget, Limits }
import ./calendar { Calendar }
import ./days { Day, Span, date_of }
import ./display { Case, Display, Place }
import ./exhibition { CaseDetails, Exhibition, ObjectDetails, PastDisplay }
import ./gallery { TooBright }

// This leaves room in an Int for all the light that a plan can add.
const max_past_light = 1_000_000_000_000_000_000

// Cases and objects are in the description's order, and an object is known by its position.
pub data Setup { dates: Span, slots: List<Slot>, objects: List<Object> }
  where objects.all(object => object.budget.plan == dates)

// A case, and what can go in it.
pub data Slot { case: Frozen<Case>, approved: List<Size>, showing: Occupant? }

pub data Occupant { object: Size, since: Day }

pub data Object { name: Text, budget: Budget }

pub type Kind = gallery | case | object

pub type Problem =
  | repeated_name(Kind, name: Text)
  | unknown_name(Kind, name: Text)
  | in_two_cases(object: Text)
  | not_in_the_past(object: Text)
  | too_much_past_light(object: Text)
  | too_bright(TooBright)

pub Problem is Shown {
  fn text(self) -> Text {
    match self {
      :repeated_name(kind, name) => "more than one {kind.name} is named \"{name}\""
      :unknown_name(kind, name) => "no {kind.name} is named \"{name}\""
      :in_two_cases(object) => "\"{object}\" is showing in two cases"
      :not_in_the_past(object) =>
        "a past or current display of \"{object}\" has a date that isn't before the plan starts"
      :too_much_past_light(object) => "\"{object}\" has had more light than can be counted"
      :too_bright(found) =>
        "the lights in \"{found.gallery}\" add up to more than sunlight on {date_of(found.day)}"
    }
  }
}

type Names { kind: Kind, positions: Map<Text, Size> }

fn Names.new(kind: Kind, names: [Text]) -> Names {
  var positions = Map<Text, Size>()
  for at, name in names {
    if positions.has(name) { fail Problem.repeated_name(kind, name) }
    positions[name] = at
  }

  Names { kind, positions }
}

fn Names.find(self, name: Str) -> Size {
  @positions.get(name) else fail Problem.unknown_name(@kind, name)
}

pub fn Setup.new(exhibition: Exhibition) -> Setup {
  gallery_names = Names.new(:gallery, exhibition.galleries.map(gallery => gallery.name))
  case_names = Names.new(:case, exhibition.cases.map(case => case.name))
  object_names = Names.new(:object, exhibition.objects.map(object => object.name))

  known_days = Span { first: earliest_day_in_a_case(exhibition), last: exhibition.dates.last }
  var calendars = List<Frozen<Calendar>>()
  for gallery in exhibition.galleries {
    calendar = Calendar.new(gallery, known_days) catch e { fail Problem.too_bright(e) }
    calendars.push(Frozen.of(calendar))
  }

  var slots = List<Slot>(), showing = Set<Text>()
  for details in exhibition.cases {
    if details.showing is some(current) {
      if showing.has(current.object) { fail Problem.in_two_cases(current.object) }
      showing.add(current.object)
    }

    calendar = calendars[gallery_names.find(details.gallery)]
    slots.push(new_slot(details, calendar, object_names, exhibition.dates))
  }

  objects =
    exhibition.objects.map(details => { new_object(details, slots, case_names, exhibition.dates) })
  Setup { dates: exhibition.dates, slots, objects }
}

// The calendars have to reach back to every display that was in one of the cases.
fn earliest_day_in_a_case(exhibition: Exhibition) -> Day {
  var earliest = exhibition.dates.first
  for case in exhibition.cases {
    if case.showing is some(current) { earliest = min(earliest, current.since.day_number()) }
  }

  for object in exhibition.objects {
    for past in object.past_displays {
      if past.case is not none { earliest = min(earliest, past.dates.first) }
    }
  }

  earliest
}

fn new_slot(details: CaseDetails, calendar: Frozen<Calendar>, objects: Names, plan: Span) -> Slot {
  var showing: Occupant? = none
  if details.showing is some(current) {
    since = current.since.day_number()
    if since >= plan.first { fail Problem.not_in_the_past(current.object) }
    showing = Occupant { object: objects.find(current.object), since }
  }

  Slot {
    case: Frozen.of(Case { name: details.name, lux: details.lux, calendar }),
    approved: details.approved.map(name => objects.find(name)),
    showing,
  }
}

fn new_object(details: ObjectDetails, slots: [Slot], cases: Names, plan: Span) -> Object {
  var past = List<Display>(), total = 0
  for entry in details.past_displays {
    if entry.dates.last >= plan.first { fail Problem.not_in_the_past(details.name) }
    display = Display { place: place_of(entry, slots, cases), days: entry.dates }
    total += display.light(display.days)
    if total > max_past_light { fail Problem.too_much_past_light(details.name) }
    past.push(display)
  }

  limits = Limits {
    allowance: details.allowance.lux_hours * 60,
    years: details.allowance.years,
    rest_days: details.rest_days,
  }

  Object { name: details.name, budget: Budget.new(limits, plan, past) }
}

fn place_of(past: PastDisplay, slots: [Slot], cases: Names) -> Place {
  match (past.case, past.lux, past.minutes_per_day) {
    (some(name), _, _) => :case(slots[cases.find(name)].case)
    (none, some(lux), some(minutes)) => :elsewhere(lux * minutes)
    else => panic("a past display has a case, or else lux and minutes")
  }
}
