import ./helpers { day, span }

const print_room = """
  \{
    "name": "Print Room",
    "opening": [
      \{"on": ["tue", "wed", "thu", "fri"], "hours": "10:00-17:00"},
      \{"on": ["sun"], "hours": "20:00-00:30"}
    ],
    "closures": ["2027-03-10", "2027-03-14"],
    "cleaning": [\{"on": ["mon", "wed"], "hours": "08:00-09:00", "lux": 200, "case_lights": false}],
    "events": [
      \{"on": ["2027-03-04"], "hours": "16:00-19:00", "lux": 10, "case_lights": true},
      \{"on": ["2027-03-05"], "hours": "22:00-01:00", "lux": 30, "case_lights": true}
    ]
  }
  """

// Returns whether the gallery is open, its case lights' minutes, and the room's lux-minutes.
fn light_on(date: Str) -> (Bool, Int, Int) {
  found = json.decode_strict<Gallery>(print_room).day(day(date))
  (not found.is_closed, found.case_minutes, found.room_light)
}

test "opening hours turn the case lights on" { expect light_on("2027-03-02") == (true, 420, 0) }

test "cleaning light is counted on open and closed days" {
  expect light_on("2027-03-03") == (true, 420, 12_000)
  expect light_on("2027-03-15") == (false, 0, 12_000)
}

test "a closure cancels the opening hours, but not the cleaning" {
  expect light_on("2027-03-10") == (false, 0, 12_000)
}

test "case lights aren't counted twice when an event starts before closing time" {
  expect light_on("2027-03-04") == (true, 540, 1800)
}

test "light after midnight counts on the next day, which stays closed" {
  expect light_on("2027-03-05") == (true, 540, 3600)
  expect light_on("2027-03-06") == (false, 60, 1800)
  expect light_on("2027-03-08") == (false, 30, 12_000)
}

test "lights that add up to more than sunlight are refused" {
  glare = `{"on": ["mon"], "hours": "00:00-24:00", "lux": 150000, "case_lights": false}`
  gallery = json.decode_strict<Gallery>(
    `{"name": "Hall", "opening": [], "events": [` + glare + ", " + glare + "]}"
  )
  monday = day("2027-03-01")
  expect gallery.day(monday) fails TooBright { gallery: "Hall", day: monday }
}

test "days off may overlap, in any order, and keep their light and their opening hours" {
  usual = json.decode_strict<Gallery>(print_room)
  days_off = ["2027-03-10", "2027-03-05/2027-03-08", "2027-03-04/2027-03-06"].map(span)
  date = each(1..16)
  today = day("2027-03-{date.zero_pad(2)}")
  expect Gallery { ..usual, days_off }.day(today)
    == GalleryDay { ..usual.day(today), is_off: date is 4..=8 | 10 }
}
