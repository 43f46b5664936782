// When something happens in a gallery: on which days, and between which hours.
part proofs/timetable

import json { Json }
import time
import ./days { Day, Span, date_of, earliest_day, is_in, latest_day }

pub const minutes_per_day = 1440

// A time of day, in minutes after midnight. 1440 is the midnight that ends the day.
pub type Minute = Int where 0 <= it <= minutes_per_day

// Hours such as 10:00-17:00. If `to` is before `from`, they run into the next day.
pub data Hours { from: Minute, to: Minute } where from != to and from < minutes_per_day and to > 0

pub type Weekday = mon | tue | wed | thu | fri | sat | sun

// A weekday such as "tue", a date, or a run of dates.
pub type Days = weekly(Weekday) | dated(Span)

type SomeDays = List<Days> where not it.is_empty(), "must name a weekday or a date"

// The hours start on each day that's in `on`, as long as it's also in `during`.
pub data Session { on: SomeDays, during: Span?, hours: Hours }
  where on.all(days => days is :weekly(_) or days.falls_in(during)),
    "\"during\" must share a day with each date or run in \"on\"",
    on.any(days => days.falls_in(during)), "\"during\" must include one of the weekdays in \"on\""

pub Session is Json

// The minutes of one day from `start` up to, but not including, `end`.
pub data Stretch { start: Minute, end: Minute } where start < end

// Whether the session's days and season take in this day. Day 0 was a Thursday.
pub spec fn Session.is_due(self, day: Day) -> Bool {
  if @during is some(season) and (day < season.first or day > season.last) { return false }
  any days in @on {
    match days {
      :weekly(weekday) => (day + 3).floor_mod(7) == Int(weekday)
      :dated(span) => span.first <= day <= span.last
    }
  }
}

// Whether this day is no earlier than the session's season or, if it has none, than one of its
// dates. A weekday has no beginning.
pub spec fn Session.has_begun(self, day: Int) -> Bool {
  if @during is some(season) { return season.first <= day }
  any days in @on {
    match days {
      :weekly(_) => true
      :dated(span) => span.first <= day
    }
  }
}

// Whether this day is in the session's `during` or, if it has none, no earlier than one of its
// dates and no later than one. A weekday has no beginning and no end.
pub spec fn Session.is_in_season(self, day: Int) -> Bool {
  if @during is some(season) { return season.first <= day <= season.last }
  @has_begun(day) and any days in @on {
    match days {
      :weekly(_) => true
      :dated(span) => day <= span.last
    }
  }
}

// Whether the session takes place on this day, unless one of the closures cancels it.
pub spec fn Session.is_held(self, closures: [Span], day: Int) -> Bool {
  Day.of(day) is some(date) and @is_due(date) and not is_in(closures, day)
}

// No session vanishes: it has a day, and so does each of the dates and runs that it lists.
pub proof fn every_session_has_its_days(session: Session) {
  claim any day: Day { session.is_due(day) }
  claim every days in session.on {
    if days is :dated(run) {
      any day: Day { run.has(day) and session.is_due(day) }
    }
  }

  prove every days in session.on {
    if days.falls_in(session.during) {
      season = session.during else Span { first: earliest_day, last: latest_day }
      first = match days {
        :weekly(weekday) => season.first + (Int(weekday) - season.first - 3).floor_mod(7)
        :dated(run) => max(run.first, season.first)
      }

      Day.of(first) is some(day) and session.is_due(day)
    }
  }
}

// Whether the hours take in this minute, counted from the midnight before they start.
pub spec fn Hours.has(self, minute: Int) -> Bool {
  @from <= minute < @to + if @to < @from { minutes_per_day } else { 0 }
}

// Whether the session is under way in this minute, having started that day or the day before.
pub spec fn Session.is_on(self, closures: [Span], day: Int, minute: Int) -> Bool {
  @is_held(closures, day) and @hours.has(minute)
    or @is_held(closures, day - 1) and @hours.has(minutes_per_day + minute)
}

pub spec fn is_covered(stretches: [Stretch], minute: Int) -> Bool {
  any stretch in stretches { stretch.start <= minute < stretch.end }
}

// Returns the days that the session speaks for, whether or not it takes place on them.
pub fn Session.season(self) -> Span {
  claim every day: Day { @has_begun(day) == (result.first <= day) }
  claim every day: Day { @is_in_season(day) == result.has(day) }

  if @during is some(season) { return season }
  first = @on.map(days => days.extent().first).min() else panic("`on` isn't empty")
  last = @on.map(days => days.extent().last).max() else panic("`on` isn't empty")
  Span { first, last }
}

pub fn Session.starts_on(self, day: Day) -> Bool {
  claim result == @is_due(day)

  if @during is some(season) and not season.has(day) { return false }
  @on.any(days => days.has(day))
}

pub inline fn Session.takes_place(self, day: Day, closures: [Span]) -> Bool {
  claim result == @is_held(closures, day)

  @starts_on(day) and not closures.any(closure => closure.has(day))
}

// Returns the parts of this day in which the session is under way.
pub fn Session.stretches_on(self, day: Day, closures: [Span]) -> List<Stretch> {
  claim every minute in 0..minutes_per_day {
    is_covered(result, minute) == @is_on(closures, day, minute)
  }

  claim result.sum(stretch => stretch.end - stretch.start)
    == range_list(0, minutes_per_day).count(minute => @is_on(closures, day, minute))

  stretches = @hours.stretches_on(day, start => @takes_place(start, closures))
  proof lengths_add_up(stretches)
  stretches
}

// Returns the parts of this day that the hours fill, given the days on which they start.
pub fn Hours.stretches_on(self, day: Day, starts_on: fn(Day) -> Bool) -> List<Stretch> {
  var stretches = List<Stretch>()
  is_overnight = @to < @from
  if is_overnight and Day.of(day - 1) is some(eve) and starts_on(eve) {
    stretches.push(Stretch { start: 0, end: @to })
  }

  if starts_on(day) {
    stretches.push(Stretch { start: @from, end: if is_overnight { minutes_per_day } else { @to } })
  }

  stretches
}

// Counts the minutes that are in at least one of the stretches.
pub fn covered_minutes(stretches: [Stretch]) -> Minute {
  claim result == range_list(0, minutes_per_day).count(minute => is_covered(stretches, minute))

  in_order = stretches.sorted_by(each => each.start)
  var covered = 0, counted_to = 0
  for at, stretch in in_order {
    invariant covered == range_list(0, counted_to).count(minute => is_covered(stretches, minute))
    invariant every done in in_order[..at] { done.end <= counted_to }

    if stretch.end <= counted_to { continue }
    proof count_run(stretches, counted_to, max(stretch.start, counted_to), stretch.end)
    covered += stretch.end - max(stretch.start, counted_to)
    counted_to = stretch.end
  }

  proof count_run(stretches, counted_to, minutes_per_day, minutes_per_day)
  covered
}

fn Days.has(self, day: Day) -> Bool {
  match self {
    :weekly(weekday) => date_of(day).weekday() == Int(weekday) + 1
    :dated(span) => span.has(day)
  }
}

// Whether any of these days is in the season. With no season, they all are.
fn Days.falls_in(self, during: Span?) -> Bool {
  season = during else return true
  match self {
    :weekly(weekday) =>
      (Int(weekday) + 1 - date_of(season.first).weekday()).floor_mod(7) < season.day_count()
    :dated(span) => span.overlap(season) is not none
  }
}

fn Days.extent(self) -> Span {
  match self {
    :weekly(_) => Span { first: earliest_day, last: latest_day }
    :dated(span) => span
  }
}

pub Days is Shown {
  fn text(self) -> Text {
    match self {
      :weekly(weekday) => weekday.name
      :dated(span) => "{span}"
    }
  }
}

pub Days is FromText {
  misfit = "must be a weekday such as tue, a date, or dates such as 2027-03-01/2027-05-31"

  fn read(text: Str) -> Days? {
    if Weekday.from_name(text) is some(weekday) { return :weekly(weekday) }
    :dated(try Span.read(text))
  }
}

fn clock_text(minute: Minute) -> Text { "{(minute / 60).zero_pad(2)}:{(minute % 60).zero_pad(2)}" }

fn read_clock(text: Str) -> Minute? {
  if text == "24:00" { return minutes_per_day }
  if text.size != "HH:MM".size { return none }
  clock = try time.TimeOfDay.parse(text)
  clock.hour * 60 + clock.minute
}

pub Hours is Shown {
  fn text(self) -> Text { "{clock_text(@from)}-{clock_text(@to)}" }
}

pub Hours is FromText {
  misfit = "must be two different times such as 10:00-17:00, or 00:00-24:00 for a whole day"

  fn read(text: Str) -> Hours? {
    (from_text, to_text) = text.cut('-')
    from = try read_clock(from_text)
    to = try read_clock(try to_text)
    if from == to or from == minutes_per_day { return none }
    Hours { from, to: if to == 0 { minutes_per_day } else { to } }
  }
}
