// Makes small, crowded exhibitions from a seed. Their plans take in a leap day and are longer than
// the shortest rolling period.
import format
import random { Rng }
import ./brightness { EarlierLux }
import ./days { Day, Span, date_of }
import ./exhibition { Allowance, CaseDetails, Exhibition, ObjectDetails, PastDisplay, Showing }
import ./gallery { Gallery, Lighting }
import ./helpers { day }
import ./loan { Loan }
import ./model
import ./timetable { Days, Hours, Session, Weekday }

// All of the hours are multiples of `step` minutes. With 30, sessions often meet each other, or
// midnight, exactly.
pub fn random_exhibition(seed: u64, step: Int) -> Exhibition {
  var rng = random.new(seed)
  loop {
    var draft = random_draft(edit rng, step)
    for edit gallery in draft.galleries {
      gallery.closures.append(closures_between_seasons(gallery))
    }

    if model.problems(draft).is_empty() { return draft }
  }
}

fn closures_between_seasons(gallery: Gallery) -> List<Span> {
  var closures = List<Span>()
  for shut in model.uncovered_days(gallery) {
    first = if closures.last()?.last == shut - 1 { closures.pop()?.first else shut } else { shut }
    closures.push(Span { first, last: shut })
  }

  closures
}

// Gives most of an exhibition's objects loans, which may be under way as the plan starts, follow
// each other closely, or come up to two years after it.
pub fn lending_exhibition(seed: u64, step: Int) -> Exhibition {
  var room = random_exhibition(seed, step), rng = random.new(seed +% 1)
  plan = room.dates
  showing = room.cases.filter_map(case => case.showing?.object)
  for edit object in room.objects {
    var free: Int = plan.first - if showing.has(object.name) { 0 } else { 60 }
    for at in 0..rng.below(4) {
      first = free + rng.below([3, 100, 600][rng.below(3)])
      last = max(first + rng.below(90), plan.first)
      if last > plan.last + 740 { break }
      object.loans.push(Loan {
        to: "borrower {at}",
        dates: Span { first, last },
        lux: rng.below(50),
        minutes_per_day: rng.below(500),
      })

      free = last + 1
    }

    rng.shuffle(edit object.loans)
  }

  room
}

// Gives each gallery runs of days off, which may overlap. Two of them are near the plan's ends.
pub fn with_days_off(take room: Exhibition, seed: u64) -> Exhibition {
  var rng = random.new(seed +% 2)
  plan = room.dates
  for edit gallery in room.galleries {
    for end in [plan.last, plan.first] {
      first = end - 5 + rng.below(8)
      gallery.days_off.push(Span { first, last: first + rng.below(15) })
    }

    for _ in 0..rng.below(20) {
      gallery.days_off.push(random_span(edit rng, plan.first, [1, 10, 60][rng.below(3)]))
    }
  }

  room
}

// Cuts each gallery's opening hours into seasons with closures between them, in no order. Most of
// the closures fill their gaps exactly, but some leave a day at one end.
pub fn with_scattered_seasons(take room: Exhibition, seed: u64) -> Exhibition {
  var rng = random.new(seed +% 3)
  for edit gallery in room.galleries {
    hours = gallery.opening[0].hours
    gallery.opening = [
      Session {
        on: [:dated(Span { first: model.origin, last: model.origin })],
        during: none,
        hours,
      },
    ]
    for _ in 0..rng.below(8) {
      run = random_span(edit rng, room.dates.first - rng.below(400), 200)
      other = random_span(edit rng, room.dates.first, 3)
      gallery.opening.push(
        if rng.below(2) == 0 {
          Session { on: [:dated(run)], during: run, hours }
        } else {
          Session { on: [:dated(other), :dated(run)], during: none, hours }
        }
      )
    }

    gallery.closures.clear()
    for gap in closures_between_seasons(gallery) {
      first = gap.first + Int(rng.below(4) == 0)
      last = gap.last - Int(rng.below(4) == 0)
      if first <= last { gallery.closures.push(Span { first, last }) }
    }

    rng.shuffle(edit gallery.closures)
  }

  room
}

// Gives each case earlier brightnesses, in no order. They may follow each other with no day
// between, and end on the day before the plan.
pub fn with_earlier_lux(take room: Exhibition, seed: u64) -> Exhibition {
  var rng = random.new(seed +% 4)
  for edit case in room.cases {
    var next: Int = room.dates.first
    for _ in 0..rng.below(8) {
      last = next - 1 - rng.below([1, 10, 100][rng.below(3)])
      next = last - rng.below([1, 20, 200][rng.below(3)])
      if next < model.origin { break }
      case.earlier_lux.push(EarlierLux { dates: Span { first: next, last }, lux: rng.below(160) })
    }

    rng.shuffle(edit case.earlier_lux)
  }

  room
}

// A draft may have displays or seasons that have to be refused.
pub fn random_draft(edit rng: Rng, step: Int) -> Exhibition {
  first = day("2027-01-01") + rng.below(420)
  dates = Span { first, last: first + if rng.below(4) == 0 { rng.below(20) } else { 500 } }

  var galleries = List<Gallery>(), cases = List<CaseDetails>(), objects = List<ObjectDetails>()
  for name in ["north", "south"] { galleries.push(random_gallery(edit rng, name, first, step)) }
  for at in 0..3 { cases.push(random_case(edit rng, at, first)) }
  for at in 0..5 { objects.push(random_object(edit rng, at, first)) }
  Exhibition { dates, galleries, cases, objects }
}

fn random_span(edit rng: Rng, around: Day, max_days: Int) -> Span {
  first = around - 100 + rng.below(600)
  Span { first, last: first + rng.below(max_days) }
}

fn random_session(edit rng: Rng, start: Day, step: Int, weekdays: Int) -> Session {
  var on: List<Days> = [:dated(random_span(edit rng, start, 3))]
  for _ in 0..weekdays { on.push(:weekly(Weekday.all[rng.below(7)])) }
  from = rng.below(1440 / step) * step
  to = (from + rng.below(600 / step) * step) % 1440 + step
  during: Span? = if rng.below(4) == 0 { random_span(edit rng, start, 300) } else { none }
  if during is some(season) and on[0] is :dated(run) and run.overlap(season) is none {
    on[0] = :dated(Span { ..season, last: season.first })
  }

  Session { on, during, hours: Hours { from, to } }
}

fn random_lighting(edit rng: Rng, start: Day, step: Int, weekdays: Int) -> Lighting {
  session = format.Flat(random_session(edit rng, start, step, weekdays))
  Lighting { session, lux: rng.below(100), case_lights: rng.below(2) == 0 }
}

fn random_gallery(edit rng: Rng, name: Str, start: Day, step: Int) -> Gallery {
  Gallery {
    name,
    opening: [random_session(edit rng, start, step, 8), random_session(edit rng, start, step, 3)],
    closures: [random_span(edit rng, start, 30)],
    cleaning: [random_lighting(edit rng, start, step, 2)],
    events: [random_lighting(edit rng, start, step, 0), random_lighting(edit rng, start, step, 1)],
  }
}

fn random_case(edit rng: Rng, at: Int, start: Day) -> CaseDetails {
  var approved = List<Text>()
  for _ in 0..rng.below(6) { approved.push("object {rng.below(5)}") }
  showing = Showing { object: "object {at}", since: date_of(start - 1 - rng.below(40)) }
  CaseDetails {
    name: "case {at}",
    gallery: if rng.below(2) == 0 { "north" } else { "south" },
    lux: rng.below(80),
    approved,
    showing: if rng.below(2) == 0 { showing } else { none },
  }
}

fn random_object(edit rng: Rng, at: Int, start: Day) -> ObjectDetails {
  var past_displays = List<PastDisplay>()
  for _ in 0..rng.below(3) {
    last = start - 1 - rng.below(500)
    dates = Span { first: last - rng.below(60), last }
    past_displays.push(
      if rng.below(2) == 0 {
        PastDisplay { dates, case: "case {rng.below(3)}", lux: none, minutes_per_day: none }
      } else {
        PastDisplay { dates, case: none, lux: rng.below(60), minutes_per_day: rng.below(500) }
      }
    )
  }

  ObjectDetails {
    name: "object {at}",
    allowance: Allowance { lux_hours: rng.below(40_000), years: 1 + rng.below(2) },
    rest_days: if rng.below(3) == 0 { 0 } else { rng.below(200) },
    past_displays,
  }
}
