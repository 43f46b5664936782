// Days, runs of days, and the rolling periods that an allowance covers.
import time

// A date, as the number of days since 1970-01-01.
pub type Day = time.DayNumber

// The length of a rolling period.
pub type Years = Int where it >= 1

pub const earliest_day: Day = -719_528  // 0000-01-01
pub const latest_day: Day = 2_932_896   // 9999-12-31

// A run of days that includes both of its ends. It's written as 2027-03-01/2027-05-31, or as one
// date if it has one day.
pub data Span { first: Day, last: Day } where first <= last

pub fn date_of(day: Day) -> time.Date { time.Date.from_day_number(day) }

pub fn Span.has(self, day: Int) -> Bool { @first <= day <= @last }

pub spec fn is_in(spans: [Span], day: Int) -> Bool {
  any span in spans { span.first <= day <= span.last }
}

// Whether any two of the spans have a day in common.
pub spec fn share_a_day(spans: [Span]) -> Bool {
  any later, span in spans {
    any i in 0..later {
      max(span.first, spans[i].first) <= min(span.last, spans[i].last)
    }
  }
}

pub fn Span.day_count(self) -> Int { @last - @first + 1 }

// Returns the days that the two have in common.
pub fn Span.overlap(self, other: Span) -> Span? {
  first = max(@first, other.first)
  last = min(@last, other.last)
  if first <= last { Span { first, last } } else { none }
}

// Returns the earliest day, from `from` on, that's in a wanted span and in no covering one.
pub fn first_missing(wanted: [Span], covering: [Span], from: Day) -> Day? {
  claim if result is some(day) {
    from <= day and is_in(wanted, day) and not is_in(covering, day)
  }

  claim every day in from..(result else latest_day + 1) {
    if is_in(wanted, day) { is_in(covering, day) }
  }

  in_order = wanted.sorted_by(span => span.first)
  covers = covering.sorted_by(span => span.first)

  // No wanted day before `next` is missing, and the covers that are used all end before it.
  var next: Int = from, used = 0
  for at, span in in_order {
    invariant from <= next and 0 <= used <= covers.size
    invariant every done in in_order[..at] { done.last < next }
    invariant every cover in covers[..used] { cover.last < next }

    next = max(next, span.first)
    while covers.get(used) is some(cover) and cover.first <= next {
      next = max(next, cover.last + 1)
      used += 1
    }

    if next <= span.last { return next }
  }

  none
}

pub Span is Shown {
  fn text(self) -> Text {
    if @first == @last { "{date_of(@first)}" } else { "{date_of(@first)}/{date_of(@last)}" }
  }
}

pub Span is FromText {
  misfit = "must be a date, or a first and a last date as in 2027-03-01/2027-05-31"

  fn read(text: Str) -> Span? {
    (first_text, last_text) = text.cut('/')
    first = (try time.Date.read(first_text)).day_number()
    last = (try time.Date.read(last_text else first_text)).day_number()
    if first <= last { Span { first, last } } else { none }
  }
}

// Whether one rolling period can hold both days: `last` is before the anniversary of `first`.
pub spec fn is_one_period(first: Day, last: Day, years: Int) -> Bool {
  a = time.date_of_epoch_day(first)
  b = time.date_of_epoch_day(last)
  b.year < a.year + years
    or b.year == a.year + years and (b.month < a.month or b.month == a.month and b.day < a.day)
}

// Returns the longest rolling period that ends on this day.
pub fn period_ending(last: Day, years: Years) -> Span {
  claim result.last == last
  claim every first: Day { (result.first <= first) == is_one_period(first, last, years) }

  date = date_of(last)
  if date.year < years { return Span { first: earliest_day, last } }
  years_before = date.plus_months(-12 * years) else panic("the year is 0 or later")
  Span { first: years_before.day_number() + 1, last }
}
