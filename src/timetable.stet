// When something happens in a gallery: on which days, and between which hours.
import json { Json }
import time
import ./days { Day, Span, date_of }

pub const minutes_per_day = 1440

// A time of day, in minutes after midnight. 1440 is the midnight that ends the day.
pub type Minute = Int where 0 <= it <= minutes_per_day

// Hours such as 10:00-17:00. If `to` is before `from`, they run into the next day.
pub data Hours { from: Minute, to: Minute } where from != to and from < minutes_per_day and to > 0

pub type Weekday = mon | tue | wed | thu | fri | sat | sun

// A weekday such as "tue", a date, or a run of dates.
pub type Days = weekly(Weekday) | dated(Span)

type SomeDays = List<Days> where not it.is_empty(), "must name a weekday or a date"

// The hours start on each day that's in `on`, as long as it's also in `during`.
pub data Session { on: SomeDays, during: Span?, hours: Hours }

pub Session is Json

// The minutes of one day from `start` up to, but not including, `end`.
pub data Stretch { start: Minute, end: Minute } where start < end

pub fn Session.starts_on(self, day: Day) -> Bool {
  if @during is some(season) and not season.has(day) { return false }
  @on.any(days => days.has(day))
}

// Returns the parts of this day that the hours fill, given the days on which they start.
pub fn Hours.stretches_on(self, day: Day, starts_on: fn(Day) -> Bool) -> List<Stretch> {
  var stretches = List<Stretch>()
  is_overnight = @to < @from
  if is_overnight and Day.of(day - 1) is some(eve) and starts_on(eve) {
    stretches.push(Stretch { start: 0, end: @to })
  }

  if starts_on(day) {
    stretches.push(Stretch { start: @from, end: if is_overnight { minutes_per_day } else { @to } })
  }

  stretches
}

// Counts the minutes that are in at least one of the stretches.
pub fn covered_minutes(stretches: [Stretch]) -> Minute {
  var covered = 0, counted_to = 0
  for stretch in stretches.sorted_by(each => each.start) {
    if stretch.end <= counted_to { continue }
    covered += stretch.end - max(stretch.start, counted_to)
    counted_to = stretch.end
  }

  covered
}

fn Days.has(self, day: Day) -> Bool {
  match self {
    :weekly(weekday) => date_of(day).weekday() == Int(weekday) + 1
    :dated(span) => span.has(day)
  }
}

pub Days is Shown {
  fn text(self) -> Text {
    match self {
      :weekly(weekday) => weekday.name
      :dated(span) => "{span}"
    }
  }
}

pub Days is FromText {
  misfit = "must be a weekday such as tue, a date, or dates such as 2027-03-01/2027-05-31"

  fn read(text: Str) -> Days? {
    if Weekday.from_name(text) is some(weekday) { return :weekly(weekday) }
    :dated(try Span.read(text))
  }
}

fn clock_text(minute: Minute) -> Text { "{(minute / 60).zero_pad(2)}:{(minute % 60).zero_pad(2)}" }

fn read_clock(text: Str) -> Minute? {
  if text == "24:00" { return minutes_per_day }
  if text.size != "HH:MM".size { return none }
  clock = try time.TimeOfDay.parse(text)
  clock.hour * 60 + clock.minute
}

pub Hours is Shown {
  fn text(self) -> Text { "{clock_text(@from)}-{clock_text(@to)}" }
}

pub Hours is FromText {
  misfit = "must be two different times such as 10:00-17:00, or 00:00-24:00 for a whole day"

  fn read(text: Str) -> Hours? {
    (from_text, to_text) = text.cut('-')
    from = try read_clock(from_text)
    to = try read_clock(try to_text)
    if from == to or from == minutes_per_day { return none }
    Hours { from, to: if to == 0 { minutes_per_day } else { to } }
  }
}
