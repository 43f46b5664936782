import ./helpers { day }

fn session(text: Str) -> Session { json.decode_strict<Session>(text) }

test "hours and days read back from their text" (hours: Hours, days: Days) {
  expect Hours.read("{hours}") == hours
  expect Days.read("{days}") == days
}

test "hours may end at midnight, written either way" {
  expect Hours.read(each("18:30-24:00", "18:30-00:00")) == Hours { from: 1110, to: 1440 }
}

test "hours that are unclear are refused" {
  text = each("10:00", "10:00-10:00", "00:00-00:00", "24:00-01:00", "9:00-17:00", "10:00-17:00:30")
  expect Hours.read(text) is none
}

test "a session starts on its weekdays and dates, within its season" {
  summer = session(
    `{"on": ["fri", "2027-07-05"], "during": "2027-07-01/2027-08-27", "hours": "17:00-21:00"}`
  )
  expect summer.starts_on(day(each("2027-07-02", "2027-07-05", "2027-08-27")))
  expect not summer.starts_on(day(each("2027-06-25", "2027-07-12", "2027-09-03")))
}

test "a session has to name a day" {
  expect session(`{"on": [], "hours": "17:00-21:00"}`) fails json.Error { path: "on", .. }
}

test "hours that run past midnight are split between two days" {
  hours = Hours { from: 1320, to: 90 }
  expect hours.stretches_on(0, day => day == 0) == [Stretch { start: 1320, end: 1440 }]
  expect hours.stretches_on(1, day => day == 0) == [Stretch { start: 0, end: 90 }]
  expect hours.stretches_on(2, day => day == 0).is_empty()
}

test "a minute is counted once, however many stretches it's in" (stretches: List<Stretch>) {
  var count = 0
  for minute in 0..1440 {
    if stretches.any(stretch => stretch.start <= minute < stretch.end) { count += 1 }
  }

  expect covered_minutes(stretches) == count
}
