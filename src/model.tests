// A slow model of the spec, to audit answers with. It works from the description alone, and adds up
// light from one switch to the next, with none of the library's own arithmetic.
import time { Date }
import ./days { Day, Span }
import ./exhibition { CaseDetails, Exhibition, ObjectDetails }
import ./gallery { Gallery }
import ./loan { Loan }
import ./report { DisplayReport }
import ./setup { Problem }
import ./timetable { Session }

// Every sample's displays fall in these days, which the audit numbers from 0. Loans may come later.
pub const origin = 20_240  // 2025-06-01
const day_count = 1520

pub fn number(date: Date) -> Int { date.day_number() - origin }

pub fn date_at(day: Int) -> Date { Date.from_day_number(origin + day) }

fn starts(session: Session, closures: [Span], day: Int) -> Bool {
  n = origin + day
  if closures.any(span => span.first <= n <= span.last) { return false }
  if session.during is some(span) and not (span.first <= n <= span.last) { return false }
  session.on.any(days => match days {
    :weekly(weekday) => Int(weekday) == (n + 3) % 7  // Day 0 was a Thursday.
    :dated(span) => span.first <= n <= span.last
  })
}

// The day on which the gallery's timetable begins, if it has one.
fn beginning(gallery: Gallery) -> Day? {
  var firsts = List<Day>()
  for session in gallery.opening {
    if session.during is some(season) {
      firsts.push(season.first)
      continue
    }

    for days in session.on {
      :dated(span) = days else return none
      firsts.push(span.first)
    }
  }

  firsts.min()
}

fn is_in_season(session: Session, day: Day) -> Bool {
  if session.during is some(season) { return season.first <= day <= season.last }
  var dates = List<Day>()
  for days in session.on {
    :dated(span) = days else return true
    dates.append([span.first, span.last])
  }

  dates.any(date => date <= day) and dates.any(date => date >= day)
}

// The days that have no season or closure, of those after the gallery's timetable begins.
pub fn uncovered_days(gallery: Gallery) -> List<Day> {
  var found = List<Day>()
  if gallery.opening.is_empty() { return found }
  for day in (beginning(gallery) else origin)..origin + day_count {
    if gallery.opening.any(session => is_in_season(session, day)) { continue }
    if not gallery.closures.any(span => span.first <= day <= span.last) { found.push(day) }
  }

  found
}

// Whether this is a day of the plan, or one on which something was in the case.
fn is_in_use(exhibition: Exhibition, case: CaseDetails, day: Day) -> Bool {
  if day >= exhibition.dates.first { return day <= exhibition.dates.last }
  if case.showing is some(current) and current.since.day_number() <= day { return true }
  exhibition.objects.any(object => object.past_displays.any(past => {
    past.case == case.name and past.dates.first <= day <= past.dates.last
  }))
}

// Everything that's wrong with a sample's seasons, and its past and current displays.
pub fn problems(exhibition: Exhibition) -> List<Problem> {
  var found = List<Problem>()
  for gallery in exhibition.galleries {
    cases = exhibition.cases.filter(each => each.gallery == gallery.name)
    for day in uncovered_days(gallery) {
      if cases.any(case => is_in_use(exhibition, case, day)) {
        found.push(:no_season(gallery.name, day))
        break
      }
    }

    first = beginning(gallery) else continue
    for case in cases {
      for object in exhibition.objects {
        var ups =
          object.past_displays.filter(past => past.case == case.name).map(past => past.dates.first)
        if case.showing is some(current) and current.object == object.name {
          ups.push(current.since.day_number())
        }

        if ups.any(up => up < first) {
          found.push(:before_timetable(object.name, gallery.name, first))
        }
      }
    }
  }

  for case in exhibition.cases {
    current = case.showing else continue
    object = exhibition.objects.first_where(each => each.name == current.object) else continue
    in_case = object.past_displays.filter(past => past.case == case.name)
    if in_case.any(past => past.dates.last > current.since.day_number()) {
      found.push(:counted_twice(object.name))
    }
  }

  found
}

// The times at which any of a gallery's lights can go on or off. They cut each day into pieces, and
// nothing changes within a piece.
fn switching_times(gallery: Gallery) -> List<Int> {
  lit = gallery.cleaning + gallery.events
  var times: List<Int> = [0, 1440]
  for session in gallery.opening + lit.map(lighting => lighting.session.value) {
    times.push_unique(session.hours.from)
    times.push_unique(session.hours.to)
  }

  times.sorted()
}

// Lists the pieces that a session fills, counted from the origin.
fn pieces(session: Session, closures: [Span], times: [Int]) -> List<Int> {
  per_day = times.size - 1
  var filled = List<Int>()
  for day in 0..day_count {
    if not starts(session, closures, day) { continue }
    var at = day * per_day + (times.find(session.hours.from) else panic("no such time"))
    loop {
      filled.push(at)
      if times[at % per_day + 1] == session.hours.to { break }
      at += 1
    }
  }

  filled
}

pub data AuditedCase {
  details: CaseDetails,
  light: List<Int>,
  is_open: List<Bool>,
  is_off: List<Bool>,
  can_swap: List<Bool>,  // whether it's closed and the crew is there
}

fn audited_case(details: CaseDetails, gallery: Gallery) -> AuditedCase {
  times = switching_times(gallery)
  per_day = times.size - 1
  minutes = List.filled_by(per_day, piece => times[piece + 1] - times[piece])
  var light = List.filled(day_count + 1, 0), is_lit = List.filled((day_count + 1) * per_day, false)
  for session in gallery.opening {
    for at in pieces(session, gallery.closures, times) { is_lit[at] = true }
  }

  for lighting in gallery.cleaning + gallery.events {
    for at in pieces(lighting.session.value, [], times) {
      light[at / per_day] += lighting.lux * minutes[at % per_day]
      if lighting.case_lights { is_lit[at] = true }
    }
  }

  var lux = List.filled(day_count + 1, details.lux)
  for earlier in details.earlier_lux {
    for day in earlier.dates.first..=earlier.dates.last { lux[day - origin] = earlier.lux }
  }

  for at, is_on in is_lit {
    if is_on {
      light[at / per_day] += lux[at / per_day] * minutes[at % per_day]
    }
  }

  is_open = List.filled_by(day_count, day => {
    gallery.opening.any(session => starts(session, gallery.closures, day))
  })

  is_off = List.filled_by(day_count, day => {
    gallery.days_off.any(span => span.first <= origin + day <= span.last)
  })

  can_swap = List.filled_by(day_count, day => not is_open[day] and not is_off[day])
  AuditedCase { details, light, is_open, is_off, can_swap }
}

// An object's light on each day, and the first and last day of each of its displays.
pub data Diary { details: ObjectDetails, light: List<Int>, spells: List<(Int, Int)> }

pub fn Diary.new(details: ObjectDetails, cases: [AuditedCase]) -> Diary {
  var diary = Diary { details, light: List.filled(day_count, 0), spells: [] }
  for past in details.past_displays {
    light = if cases.first_where(case => past.case == case.details.name) is some(case) {
      case.light
    } else {
      List.filled(day_count, (past.lux else 0) * (past.minutes_per_day else 0))
    }

    diary.record(past.dates.first - origin, past.dates.last - origin, light)
  }

  for loan in details.loans { diary.lend(loan) }
  diary
}

pub fn Diary.record(edit self, up: Int, down: Int, light: [Int]) {
  for day in up..=down { @light[day] += light[day] }
  @spells.push((up, down))
}

fn Diary.lend(edit self, loan: Loan) {
  @light.grow_to(loan.dates.last - origin + 1, 0)
  for day in loan.dates.first..=loan.dates.last {
    @light[day - origin] += loan.lux * loan.minutes_per_day
  }
}

// The day after the period that starts on `first`.
fn Diary.anniversary(self, first: Int) -> Int {
  date = date_at(first)
  year = date.year + @details.allowance.years
  number(Date.of(year, date.month, date.day) else Date { year, month: 3, day: 1 })
}

// The most light in any run of days that fits in a period, and ends from `from` to `to`.
pub fn Diary.peak(self, from: Int, to: Int) -> Int { @most_light(from, to, until: to) }

// The most light in any run of days that fits in a period, includes a day from `from` to `to`, and
// ends by `until`.
fn Diary.most_light(self, from: Int, to: Int, until: Int) -> Int {
  var peak = 0, before: List<Int> = [0]
  for day, light in @light { before.push(before[day] + light) }
  for first in 0..=to {
    end = min(@anniversary(first), until + 1)
    if end > from { peak = max(peak, before[end] - before[first]) }
  }

  peak
}

pub fn Diary.is_rested(self, up: Int) -> Bool {
  @spells.all(((_, down)) => up - down > @details.rest_days)
}

// The days of rest that the object missed, counting dark days back from `up` to an earlier spell or
// loan.
pub fn Diary.rest_days_short(self, up: Int) -> Int? {
  for rest in 0..@details.rest_days {
    day = up - 1 - rest
    if @spells.any(((first, last)) => first <= day <= last)
        or @details.loans.any(loan => loan.dates.first <= origin + day <= loan.dates.last) {
      return @details.rest_days - rest
    }
  }

  none
}

// Whether a loan has one of these days, or one of the days of rest on either side of them.
pub fn Diary.is_near_loan(self, up: Int, down: Int) -> Bool {
  first = origin + up - @details.rest_days
  last = origin + down + @details.rest_days
  @details.loans.any(loan => loan.dates.first <= last and first <= loan.dates.last)
}

pub fn Diary.can_take(self, case: AuditedCase, up: Int, down: Int, plan_start: Int) -> Bool {
  if @is_near_loan(up, down) { return false }
  var after = copy self
  after.record(up, down, case.light)
  after.most_light(max(up, plan_start), down, until: @light.size - 1)
    <= @details.allowance.lux_hours * 60
}

pub data Audit { first: Int, last: Int, cases: List<AuditedCase>, diaries: Map<Text, Diary> }

pub fn Audit.new(exhibition: Exhibition) -> Audit {
  cases = exhibition.cases.map(case => {
    gallery = exhibition.galleries.first_where(each => each.name == case.gallery)
    audited_case(case, gallery else panic("no such gallery"))
  })

  diaries = Map.of(exhibition.objects, details => (details.name, Diary.new(details, cases)))
  first = exhibition.dates.first - origin
  Audit { first, last: exhibition.dates.last - origin, cases, diaries }
}

pub fn Audit.diary(self, object: Str) -> read Diary {
  @diaries.get(object) else panic("no such object")
}

// Whether the object's past and current displays are over its allowance, in the period that ends on
// the plan's first day.
pub fn Audit.is_over_before_plan(self, object: ObjectDetails) -> Bool {
  var diary = Diary.new(ObjectDetails { ..object, loans: [] }, @cases)
  for case in @cases {
    if case.details.showing is some(current) and current.object == object.name {
      diary.record(number(current.since), @first - 1, case.light)
    }
  }

  diary.peak(@first, @first) > object.allowance.lux_hours * 60
}

// The first day from this one on when the crew is there, or else the plan's last.
pub fn Audit.crew_is_back(self, case: AuditedCase, from: Int) -> Int {
  from + (case.is_off[from..@last].find(false) else (@last - from))
}

// The first day from this one on when a swap can be made, or else the plan's last.
pub fn Audit.next_swap(self, case: AuditedCase, from: Int) -> Int {
  from + (case.can_swap[from..@last].find(true) else (@last - from))
}

// The next borrower, if the object could stay to a later day on which to come down, but for the
// loans that begin after it goes up.
fn Audit.early_for(self, diary: Diary, case: AuditedCase, up: Int, down: Int) -> Text? {
  to_come = diary.details.loans
    .filter(loan => loan.dates.first - origin > up)
    .sorted_by(loan => loan.dates.first)
  next = try to_come.first()
  var unpromised = copy diary
  unpromised.details.loans.retain(loan => not to_come.has(loan))
  for loan in to_come {
    for day in loan.dates.first..=loan.dates.last {
      unpromised.light[day - origin] -= loan.lux * loan.minutes_per_day
    }
  }

  // An object that has passed no swap day may come down on any day that isn't a day off.
  if down == @last { return none }
  later = if case.can_swap[max(up, @first)..down + 1].has(true) {
    @next_swap(case, down + 1)
  } else {
    @crew_is_back(case, down + 1)
  }

  if unpromised.can_take(case, up, later, @first) { next.to } else { none }
}

// Whether the object could stay for the first day that the display's ending says it can't reach.
fn Audit.is_blocked(self, diary: Diary, case: AuditedCase, display: DisplayReport) -> Bool {
  up = number(display.up)
  from = match display.ending {
    :end_of_plan => return false
    :before_start => return diary.can_take(case, up, @first, @first)
    :closed_day => number(display.down) + 1
    :open_day => max(up, @first)
  }

  case.is_open[from..@last + 1].find(false) is some(wait)
    and diary.can_take(case, up, from + wait, @first)
}

// Checks that a display has the right light, missed rest and borrower, and ends when and why the
// object's diary says that it must.
pub fn Audit.check_ending(self, case: AuditedCase, display: DisplayReport) {
  diary = @diary(display.object)
  up = number(display.up)
  down = number(display.down)
  expect display.lux_minutes == case.light[up..down + 1].sum()
  expect display.rest_days_short == diary.rest_days_short(up)
  expect display.early_for == @early_for(diary, case, up, down)
  expect display.blocked_by_days_off == @is_blocked(diary, case, display)
  last_safe = display.last_safe_day.map(number) else down
  if last_safe >= @first { expect diary.can_take(case, up, last_safe, @first) }
  if display.ending is not :end_of_plan {
    expect not diary.can_take(case, up, last_safe + 1, @first)
  }

  expect match display.ending {
    :end_of_plan => down == @last
    :closed_day => max(up, @first) <= down <= last_safe < @last
      and case.can_swap[down]
      and not case.can_swap[down + 1..last_safe + 1].has(true)
    :open_day => max(up, @first) <= down <= last_safe < @last
      and not case.is_off[down]
      and not case.is_off[down + 1..last_safe + 1].has(false)
      and not case.can_swap[max(up, @first)..last_safe + 1].has(true)
    :before_start =>
      down == @first - 1 and last_safe < @last and not case.is_off[@first..last_safe + 1].has(false)
  }
}
