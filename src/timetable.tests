import random { Rng }
import ./helpers { day }

fn session(text: Str) -> Session { json.decode_strict<Session>(text) }

test "hours and days read back from their text" (hours: Hours, days: Days) {
  expect Hours.read("{hours}") == hours
  expect Days.read("{days}") == days
}

test "hours may end at midnight, written either way" {
  expect Hours.read(each("18:30-24:00", "18:30-00:00")) == Hours { from: 1110, to: 1440 }
}

test "hours that are unclear are refused" {
  text = each("10:00", "10:00-10:00", "00:00-00:00", "24:00-01:00", "9:00-17:00", "10:00-17:00:30")
  expect Hours.read(text) is none
}

test "a session starts on its weekdays and dates, within its season" {
  summer = session(
    `{"on": ["fri", "2027-07-05"], "during": "2027-07-01/2027-08-27", "hours": "17:00-21:00"}`
  )
  expect summer.starts_on(day(each("2027-07-02", "2027-07-05", "2027-08-27")))
  expect not summer.starts_on(day(each("2027-06-25", "2027-07-12", "2027-09-03")))
}

// The claims take a weekday's number from its place in the type, so they can't check its name.
test "each weekday's name means that day of the week" {
  (name, date) =
    each(("mon", 1), ("tue", 2), ("wed", 3), ("thu", 4), ("fri", 5), ("sat", 6), ("sun", 7))
  weekly = session(`{"hours": "10:00-17:00", "on": ["` + name + `"]}`)
  for other in 1..=7 {
    expect weekly.starts_on(day("2027-03-0{other}")) == (other == date)
  }
}

test "hours are read to the minute" {
  expect Hours.read("09:07-16:59") == Hours { from: 547, to: 1019 }
  expect Hours.read("23:59-00:01") == Hours { from: 1439, to: 1 }
}

test "a session has to name a day" {
  expect session(`{"on": [], "hours": "17:00-21:00"}`) fails json.Error { path: "on", .. }
}

// A run of up to eight days, near enough to the others that they often meet or just miss.
fn short_run(edit rng: Rng) -> Span {
  first = day("2027-03-01") + rng.below(10)
  Span { first, last: first + rng.below(8) }
}

test "a session is read just if it has a day, and so does each of its dates and runs" (seed: u64) {
  var rng = random.new(seed), on = List<Days>()
  for _ in 0..=rng.below(3) {
    on.push(
      if rng.below(2) == 0 {
        :weekly(Weekday.all[rng.below(7)])
      } else {
        :dated(short_run(edit rng))
      }
    )
  }

  during = short_run(edit rng)
  season = List.filled_by(during.day_count(), at => during.first + at)
  missed = on.filter(days => not season.any(today => days.has(today)))
  text = """
    \{"on": {json.encode(on)}, "during": "{during}", "hours": "10:00-17:00"}
    """
  if missed.size < on.size and missed.all(days => days is :weekly(_)) {
    expect session(text).on == on
  } else {
    expect session(text) fails refusal and "{refusal}".contains("during")
  }
}

test "hours that run past midnight are split between two days" {
  hours = Hours { from: 1320, to: 90 }
  expect hours.stretches_on(0, day => day == 0) == [Stretch { start: 1320, end: 1440 }]
  expect hours.stretches_on(1, day => day == 0) == [Stretch { start: 0, end: 90 }]
  expect hours.stretches_on(2, day => day == 0).is_empty()
}

test "a minute is counted once, however many stretches it's in" (stretches: List<Stretch>) {
  var count = 0
  for minute in 0..1440 {
    if stretches.any(stretch => stretch.start <= minute < stretch.end) { count += 1 }
  }

  expect covered_minutes(stretches) == count
}
