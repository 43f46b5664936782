// Audits whole plans against the slow model, from the description and the report alone.
import json
import ./exhibition
import ./helpers { span }
import ./model { Audit, AuditedCase, Diary, number, origin }
import ./samples { lending_exhibition, random_exhibition, with_days_off, with_earlier_lux }

// Whether objects can go up in the case on this day: it's closed, or it's the plan's first and the
// case has nothing left in it from before. Either way, the crew has to be there, and the gallery
// has to open within a week.
fn is_hanging_day(audit: Audit, case: AuditedCase, displays: [DisplayReport], day: Int) -> Bool {
  is_occupied = displays.any(display => number(display.up) < day <= number(display.down))
  not case.is_off[day]
    and case.is_open[day..day + 8].has(true)
    and (not case.is_open[day] or day == audit.first and not is_occupied)
}

// Checks a display against what the object has had before it, and then records it.
fn check_display(edit audit: Audit, at: Int, display: DisplayReport) {
  case = audit.cases[at]
  diary = audit.diary(display.object)
  up = number(display.up)
  down = number(display.down)
  if up >= audit.first {
    expect case.details.approved.has(display.object) and diary.is_rested(up)
    expect case.is_open[up..down + 1].has(true)
    expect display.ending is :closed_day | :end_of_plan
  }

  audit.check_ending(case, display)
  edit written = audit.diaries.get(display.object) else panic("no such object")
  written.record(up, down, case.light)
}

// Checks that no approved object could have gone up in a case that was left vacant on this day.
fn check_vacancy(audit: Audit, case: AuditedCase, day: Int) {
  opening = day + (case.is_open[day..audit.last + 1].find(true) else return)
  down = audit.next_swap(case, opening)
  for object in case.details.approved {
    diary = audit.diary(object)
    expect not (diary.is_rested(day) and diary.can_take(case, day, down, audit.first))
  }
}

fn check_case(case: CaseReport, audited: AuditedCase, first: Int, last: Int) {
  for i in 1..case.displays.size { expect case.displays[i - 1].down <= case.displays[i].up }
  if audited.details.showing is some(showing) {
    expect case.displays[0].object == showing.object and case.displays[0].up == showing.since
  }

  for day in first..=last {
    is_filled = case.displays.any(display => number(display.up) <= day <= number(display.down))
    gaps = case.empty.count(gap => gap.dates.first <= origin + day <= gap.dates.last)
    expect gaps == if is_filled { 0 } else { 1 }
  }

  for gap in case.empty {
    days = audited.is_open[gap.dates.first - origin..gap.dates.last - origin + 1]
    expect gap.open_days == days.count(is_open => is_open)
  }
}

fn check_loans(object: ObjectReport, diary: Diary) {
  expect object.loans == diary.details.loans.sorted_by(loan => loan.dates.last).map(loan => {
    first = loan.dates.first - origin
    last = loan.dates.last - origin
    LoanReport {
      to: loan.to,
      dates: loan.dates,
      lux_minutes: (last - first + 1) * loan.lux * loan.minutes_per_day,
      peak: diary.peak(first, last),
      rest_days_short: diary.rest_days_short(first),
    }
  })
}

fn check_plan(exhibition: Exhibition) {
  report = plan(exhibition)
  var audit = Audit.new(exhibition)
  for day in 0..=audit.last {
    for at, case in report.cases {
      for display in case.displays {
        if number(display.up) != day { continue }
        expect day < audit.first or is_hanging_day(audit, audit.cases[at], case.displays, day)
        check_display(edit audit, at, display)
      }
    }

    for at, case in report.cases {
      is_filled = case.displays.any(display => {
        number(display.up) <= day and (day < number(display.down) or display.ending is :end_of_plan)
      })

      if day < audit.first or is_filled { continue }
      if is_hanging_day(audit, audit.cases[at], case.displays, day) {
        check_vacancy(audit, audit.cases[at], day)
      }
    }
  }

  for at, case in report.cases { check_case(case, audit.cases[at], audit.first, audit.last) }
  for object in report.objects {
    diary = audit.diary(object.name)
    expect object.planned == diary.light[audit.first..audit.last + 1].sum()
    expect object.peak == diary.peak(audit.first, audit.last)
    expect object.over_before_plan == audit.is_over_before_plan(diary.details)
    if object.peak > object.allowance {
      expect object.over_before_plan or object.loans.any(loan => loan.peak > object.allowance)
    }

    check_loans(object, diary)
  }
}

test "a plan keeps every rule, and leaves no case empty that it could fill" (seed: u64) {
  set_time_limit(120s)
  check_plan(random_exhibition(seed, step: each(30, 1)))
}

test "a plan gives way to its loans, and no further than it must" (seed: u64) {
  set_time_limit(120s)
  check_plan(lending_exhibition(seed, step: 30))
}

test "a plan works around days off, and gives up no more than it must" (seed: u64) {
  set_time_limit(120s)
  check_plan(with_days_off(lending_exhibition(seed, step: 30), seed))
}

test "a plan counts each day's light at the brightness that its case had then" (seed: u64) {
  set_time_limit(120s)
  check_plan(with_earlier_lux(lending_exhibition(seed, step: 30), seed))
}

test "days off may run on long after the plan" {
  check_plan(with_days_off(lending_exhibition(3232805, step: 30), 3232805))
}

// Shortens the plan, and gives each object that's up about enough to reach this many days after its
// first.
fn running_out(take room: Exhibition, days: Int) -> Exhibition {
  room.dates = Span { ..room.dates, last: min(room.dates.last, room.dates.first + 20) }
  audit = Audit.new(room)
  last_day = audit.first + days
  for case in audit.cases {
    current = case.details.showing else continue
    var diary = copy audit.diary(current.object)
    diary.record(number(current.since), last_day, case.light)
    edit object = room.objects.first_where(each => each.name == current.object) else continue
    object.allowance.lux_hours = diary.peak(last_day, last_day).ceil_div(60)
  }

  room
}

test "a case is refilled on the right day when its object runs out as the plan starts" (seed: u64) {
  set_time_limit(120s)
  check_plan(running_out(random_exhibition(seed, step: 30), days: each(-1, 0, 1)))
}

test "an object that's up comes down in time when it runs out among days off" (seed: u64) {
  set_time_limit(120s)
  check_plan(with_days_off(running_out(lending_exhibition(seed, step: 30), days: each(1, 8)), seed))
}

test "an object is flagged from the first lux-hour that its past light is over" (seed: u64) {
  set_time_limit(120s)
  var room = running_out(lending_exhibition(seed, step: 30), days: -1)
  short = each(0, 1)
  for edit object in room.objects {
    object.allowance.lux_hours = max(object.allowance.lux_hours - short, 0)
  }

  check_plan(room)
}

test "a case is filled on the right day when its gallery shuts for about a week" (seed: u64) {
  set_time_limit(120s)
  var room = random_exhibition(seed, step: 30)
  room.dates = Span { ..room.dates, last: min(room.dates.last, room.dates.first + 40) }
  first = room.dates.first + each(0, 3)
  room.galleries[0].closures.push(Span { first, last: first + each(5, 7, 14) })
  check_plan(room)
}

test "a plan of one open day fills its cases" {
  report = plan(random_exhibition(15815815334313253062, step: 30))
  expect report.dates.day_count() == 1
  expect report.cases.all(case => case.displays.size == 1 and case.empty.is_empty())
}

// Has a case at the brightest allowed, which is lit for all but a minute of every day and never
// closes. The claims say nothing of a call that panics, so these try the ends of each range.
fn extreme_room(dates: Str, lux_hours: Int, years: Int, rest_days: Int) -> Exhibition {
  exhibition.read("""
    \{
      "dates": "{dates}",
      "galleries": [\{"name": "G", "opening": [\{"on": ["0000-01-01/9999-12-31"], "hours": "00:02-00:01"}]}],
      "cases": [\{"name": "C", "gallery": "G", "lux": 200000, "approved": ["O", "O"]}],
      "objects": [
        \{"name": "O", "allowance": \{"lux_hours": {lux_hours}, "years": {years}}, "rest_days": {rest_days}}
      ]
    }
    """)
}

test "the first and last dates can be planned, with the least and the most of each limit" {
  // Nothing runs on into the first day of all, so it has a minute less.
  (dates, minutes) =
    each(("0000-01-01/0000-01-03", 3 * 1439 - 1), ("9999-12-29/9999-12-31", 3 * 1439))
  years = each(1, Int.max_value())
  rest_days = each(0, Int.max_value())

  ample = plan(extreme_room(dates, Int.max_value() / 60, years, rest_days))
  expect ample.cases[0].displays.map(shown => "{shown.up}/{shown.down}") == [dates]
  expect ample.objects[0].peak == 200_000 * minutes

  spent = plan(extreme_room(dates, 0, years, rest_days))
  expect spent.cases[0].empty.map(gap => "{gap.dates} {gap.open_days}") == ["{dates} 3"]
}

test "loans can fill the first and last dates, with the least and the most of each limit" {
  years = each(1, Int.max_value())
  (rest_days, short) = each((0, none), (Int.max_value(), some(Int.max_value())))
  var room = extreme_room("0000-01-04/0000-01-06", Int.max_value() / 60, years, rest_days)
  room.objects[0].loans = ["9999-12-31", "9999-01-01/9999-12-30", "0000-01-01/0000-01-04"].map(
    dates => Loan { to: "L", dates: span(dates), lux: 200_000, minutes_per_day: 1440 }
  )

  report = plan(room)
  last = report.objects[0].loans[2]
  expect last.peak == (if years == 1 { 365 } else { 369 }) * 200_000 * 1440
    and last.rest_days_short == short
  expect report.cases[0].displays.is_empty()
}

test "an exhibition with nothing in it has an empty plan" {
  report =
    plan(exhibition.read(`{"dates": "2027-03-01", "galleries": [], "cases": [], "objects": []}`))
  expect report.cases.is_empty() and report.objects.is_empty()
}

// Plans 20 years for a case with 400 approved objects. Each can last for 200 open days.
fn long_plan(open_dates: [Text], closures: [Text]) -> Report {
  names = List.filled_by(400, at => "object {at}")
  objects = names.map(name => """
    \{"name": "{name}", "allowance": \{"lux_hours": 70000, "years": 5}, "rest_days": 0}
    """)
  plan(exhibition.read("""
    \{
      "dates": "2027-01-01/2046-12-31",
      "galleries": [\{
        "name": "G",
        "opening": [\{"on": {json.encode(open_dates)}, "hours": "10:00-17:00"}],
        "closures": {json.encode(closures)}
      }],
      "cases": [\{"name": "C", "gallery": "G", "lux": 50, "approved": {json.encode(names)}}],
      "objects": [{objects.join(", ")}]
    }
    """))
}

test "a gallery that has closed for good is planned in good time" {
  set_time_limit(10s)
  expect long_plan(["2026-04-01/2026-10-31"], ["2026-11-01/9999-12-31"]).cases[0].displays
    .is_empty()
}

test "a gallery whose summer is too long for its objects is planned in good time" {
  set_time_limit(10s)
  summers = List.filled_by(20, at => "{2027 + at}-04-01/{2027 + at}-10-31")
  expect long_plan(summers, ["2046-11-01/2046-12-31"]).cases[0].displays.is_empty()
}
