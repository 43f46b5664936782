import json
import random
import ./exhibition
import ./helpers { day, span }
import ./model
import ./rooms { Lighting, Past, Room, Session, Showing }
import ./samples { random_draft, random_exhibition, with_scattered_seasons }

const sample = """
  \{
    "dates": "2027-03-01/2027-06-30",
    "galleries": [\{"name": "Hall", "opening": [\{"on": ["sat", "sun"], "hours": "10:00-12:00"}]}],
    "cases": [
      \{"name": "A", "gallery": "Hall", "lux": 50, "approved": ["Quilt", "Map"]},
      \{"name": "B", "gallery": "Hall", "lux": 10, "approved": [],
        "showing": \{"object": "Map", "since": "2027-02-01"}}
    ],
    "objects": [
      \{"name": "Map", "allowance": \{"lux_hours": 1000, "years": 5}, "rest_days": 90},
      \{"name": "Quilt", "allowance": \{"lux_hours": 2000, "years": 10}, "rest_days": 365,
        "past_displays": [
          \{"dates": "2025-01-06/2025-01-19", "case": "A"},
          \{"dates": "2024-01-01/2024-01-10", "lux": 40, "minutes_per_day": 480}
        ]}
    ]
  }
  """

fn set_up(text: Str) -> Setup { Setup.new(exhibition.read(text)) }

test "names become positions, and lux-hours become lux-minutes" {
  setup = set_up(sample)
  expect setup.slots[0].approved == [1, 0]
  expect setup.slots[1].showing == Occupant { object: 0, since: day("2027-02-01") }
  expect setup.objects[0].budget.limits == Limits { allowance: 60_000, years: 5, rest_days: 90 }
}

test "a past display is lit by its case's timetable, or by the figures that are given" {
  quilt = set_up(sample).objects[1].budget
  expect quilt.light(span("2025-01-01/2025-12-31")) == 4 * 120 * 50
  expect quilt.light(span("2024-01-01/2024-12-31")) == 10 * 480 * 40
}

fn problem_after(before: Str, after: Str) -> Text {
  _ = set_up(sample.replace(before, after)) catch e { return "{e}" }
  "accepted"
}

test problem_after {
  `"name": "B"`, `"name": "A"`            => `more than one case is named "A"`
  `"name": "Quilt"`, `"name": "Map"`      => `more than one object is named "Map"`
  `"name": "Hall"`, `"name": "Attic"`     => `no gallery is named "Hall"`
  `"case": "A"`, `"case": "C"`            => `no case is named "C"`
  `"approved": []`, `"approved": ["Mop"]` => `no object is named "Mop"`
  `"object": "Map"`, `"object": "Mop"`    => `no object is named "Mop"`
}

test "an object can't be showing in two cases" {
  showing = `"lux": 50, "showing": {"object": "Map", "since": "2027-01-01"},`
  expect set_up(sample.replace(`"lux": 50,`, showing)) fails Problem.in_two_cases("Map")
}

test "past and current displays have to come before the plan" {
  expect set_up(sample.replace("2027-02-01", "2027-03-01")) fails Problem.not_in_the_past("Map")
  expect set_up(sample.replace("2025-01-19", "2027-03-01")) fails Problem.not_in_the_past("Quilt")
}

// Gives the hall these days for its opening hours, and these closures.
fn with_timetable(days: [Text], closures: [Text]) -> Text {
  sessions = days.map(each => `{"hours": "10:00-12:00", ` + each + "}").join(", ")
  problem_after(
    `[{"on": ["sat", "sun"], "hours": "10:00-12:00"}]`,
    `[` + sessions + `], "closures": ` + json.encode(closures),
  )
}

// Returns the day on which the hall's timetable begins, if that's too late for the quilt, which
// went up on 2025-01-06. The closure leaves no day uncovered.
fn late_beginning(days: [Text]) -> Text {
  with_timetable(days, closures: ["2020-01-01/2027-06-30"])
    .trim_prefix(`"Quilt" was on display in "Hall" before its timetable begins on `)
}

test late_beginning {
  [`"on": ["sat"], "during": "2025-01-06/2027-06-30"`] => "accepted"
  [`"on": ["sat"], "during": "2025-01-07/2027-06-30"`] => "2025-01-07"
  [`"on": ["2020-01-01/2025-01-07"], "during": "2025-01-07/2027-06-30"`] => "2025-01-07"
  [`"on": ["2027-03-01"], "during": "2025-01-06/2027-06-30"`] => "accepted"
  [`"on": ["2027-03-01", "2026-01-01/2026-02-01"]`] => "2026-01-01"
  [`"on": ["2027-03-01", "sat"]`]           => "accepted"
  [`"on": ["2027-03-01"]`, `"on": ["2026-01-01"]`] => "2026-01-01"
  [`"on": ["2027-03-01"]`, `"on": ["sat"]`] => "accepted"
  [`"on": ["2027-03-01"]`, `"on": ["2020-01-01"]`] => "accepted"
  []                                        => "accepted"
}

test "closures, cleaning and events don't move a timetable's beginning" {
  lights = `[{"on": ["mon"], "hours": "08:00-09:00", "lux": 1, "case_lights": true}]`
  extra =
    each(`"closures": ["2020-01-01/2026-01-01"]`, `"cleaning": ` + lights, `"events": ` + lights)
  late = sample.replace(`["sat", "sun"]`, `["2025-01-07/2027-06-30"]`)
  expect set_up(late.replace(`"opening"`, extra + `, "opening"`)) fails Problem.before_timetable(
    "Quilt",
    "Hall",
    day("2025-01-07"),
  )
}

// The quilt was up for 2025-01-06/2025-01-19, the map has been up since 2027-02-01, and the plan is
// 2027-03-01/2027-06-30.
fn uncovered_day(days: [Text], closures: [Text]) -> Text {
  with_timetable(days, closures).trim_prefix(`"Hall" has no opening season or closure that covers `)
}

test uncovered_day {
  [`"on": ["sat"], "during": "2025-01-06/2027-06-30"`], [] => "accepted"
  [`"on": ["sat"], "during": "2025-01-06/2027-06-29"`], [] => "2027-06-30"
  [`"on": ["sat"], "during": "2025-01-06/2027-06-29"`], ["2027-06-30"] => "accepted"
  [`"on": ["2025-01-06"], "during": "2025-01-06/2027-06-30"`], [] => "accepted"
  [`"on": ["2025-01-06", "sat"]`], []        => "accepted"
  [`"on": ["2027-06-30", "2025-01-06"]`], [] => "accepted"
  [`"on": ["2027-06-30"]`, `"on": ["2025-01-06"]`], [] => "2025-01-07"
  [`"on": ["2025-01-06/2025-01-18"]`], []    => "2025-01-19"
  [`"on": ["2025-01-06/2025-01-19"]`], []    => "2027-02-01"
  [`"on": ["2025-01-06/2025-01-19"]`], ["2027-02-01/2027-02-27"] => "2027-02-28"
  [`"on": ["2025-01-06/2025-01-19"]`], ["2027-03-01/9999-12-31", "2027-02-01/2027-02-28"] => "accepted"
  [], []                                     => "accepted"
}

test "cleaning, events and days off don't cover a day" {
  lights = `[{"on": ["mon"], "hours": "08:00-09:00", "lux": 1, "case_lights": true}]`
  extra = each(`"days_off": ["2027-06-30"]`, `"cleaning": ` + lights, `"events": ` + lights)
  short = sample.replace(`["sat", "sun"]`, `["2025-01-06/2027-06-29"]`)
  expect set_up(short.replace(`"opening"`, extra + `, "opening"`)) fails Problem.no_season(
    "Hall",
    day("2027-06-30"),
  )
}

test "a gallery needs no season if it has no cases, or before its timetable begins" {
  annex =
    `"galleries": [{"name": "Annex", "opening": [{"on": ["2027-04-01"], "hours": "10:00-12:00"}]}, `
  room = sample.replace(`"galleries": [`, annex)
  _ = set_up(room)

  in_annex = room.replace(
    `"cases": [`,
    `"cases": [{"name": "C", "gallery": "Annex", "lux": 1, "approved": []}, `,
  )
  expect set_up(in_annex) fails Problem.no_season("Annex", day("2027-04-02"))
}

test "opening hours, cleaning and events are all refused if `during` leaves them out" {
  (days, reason) = each(
    (`"on": ["sat", "2027-04-01"]`, `must share a day with each date or run in "on"`),
    (
      `"on": ["2027-03-02", "2027-02-01/2027-02-28"]`,
      `must share a day with each date or run in "on"`,
    ),
    (`"on": ["sun"]`, `must include one of the weekdays in "on"`),
  )
  lights = `, "lux": 1, "case_lights": true}], "opening": []`
  (list, rest) = each(("opening", "}]"), ("cleaning", lights), ("events", lights))
  session = days + `, "during": "2027-03-01/2027-03-06", "hours": "08:00-09:00"`
  annex = `"galleries": [{"name": "Annex", "` + list + `": [{` + session + rest + "}, "
  expect problem_after(`"galleries": [`, annex)
    == `"galleries[0].` + list + `[0]": "during" ` + reason
}

// Gives case A, which is at 50 lux, 80 lux on these earlier dates.
fn with_earlier_lux(dates: [Text]) -> Text {
  entries = dates.map(each => `{"dates": "` + each + `", "lux": 80}`).join(", ")
  sample.replace(`"lux": 50`, `"lux": 50, "earlier_lux": [` + entries + "]")
}

// Adds up the lux on January 11, 12, 18 and 19, when the quilt was lit in case A for two hours.
fn quilt_lux(dates: [Text]) -> Int {
  set_up(with_earlier_lux(dates)).objects[1].budget.light(span("2025-01-01/2025-12-31")) / 120
}

test quilt_lux {
  []                        => 200
  ["0000-01-01/2027-02-28"] => 320
  ["2025-01-12/2025-01-18"] => 260
  ["2025-01-19/2025-06-30", "2024-01-01/2025-01-11", "2025-01-12"] => 290
  ["2025-01-20/2025-06-30", "2024-01-01/2025-01-05"] => 200
}

test "an earlier brightness has to end before the plan" {
  dates = each("2027-02-01/2027-03-01", "2027-04-01", "2030-01-01")
  expect set_up(with_earlier_lux(["2020-01-01", dates])) fails problem
    and "{problem}" == `an "earlier_lux" entry of "A" doesn't end before the plan starts`
}

test "two earlier brightnesses can't share a day, in whatever order they're listed" {
  other =
    each("2026-03-01/2026-04-01", "2026-04-30/2026-05-05", "2026-04-10", "2026-01-01/2026-12-31")
  expect set_up(with_earlier_lux(["2026-04-01/2026-04-30", "2020-01-01", other])) fails problem
    and "{problem}" == `two "earlier_lux" entries of "A" share a day`
}

// Gives the map, which has been in case B since 2027-02-01, one past display.
fn with_past_map(dates: Str, place: Str) -> Text {
  past = `"past_displays": [{"dates": "` + dates + `", ` + place + "}]"
  problem_after(`"rest_days": 90`, `"rest_days": 90, ` + past)
}

test "a past display in an object's own case can't end after it went up" {
  dates = each("2027-01-01/2027-02-02", "2027-02-10", "2027-02-01/2027-06-30")
  expect with_past_map(dates, `"case": "B"`) == "{Problem.counted_twice("Map")}"
  expect with_past_map(each("2027-01-01/2027-02-01", "2027-02-01"), `"case": "B"`) == "accepted"
}

test "other light may overlap a current display" {
  place = each(`"case": "A"`, `"lux": 40, "minutes_per_day": 480`)
  expect with_past_map("2027-02-01/2027-02-28", place) == "accepted"
  expect problem_after(`2025-01-19", "case": "A"`, `2027-02-28", "case": "B"`) == "accepted"
}

// Lends the map, which is showing, or the quilt, which isn't. The plan starts on 2027-03-01.
fn with_loans(object: Str, dates: [Text]) -> Text {
  loans = dates.map(each => {
    `{"to": "Castle", "dates": "` + each + `", "lux": 50, "minutes_per_day": 480}`
  })

  name = `"name": "` + object + `"`
  problem_after(name, name + `, "loans": [` + loans.join(", ") + "]")
}

test "a loan can't end before the plan starts" {
  expect with_loans("Quilt", ["2030-01-01", "2027-02-01/2027-02-28"])
    == `a loan of "Quilt" ends before the plan starts, so list it as a past display`
  expect with_loans("Quilt", [each("2027-02-01/2027-03-01", "9999-12-31")]) == "accepted"
}

test "two loans of one object can't share a day, in whatever order they're listed" {
  other =
    each("2027-03-01/2027-04-01", "2027-04-30/2027-05-05", "2027-04-10", "2027-03-01/2028-01-01")
  expect with_loans("Quilt", ["2027-04-01/2027-04-30", "2030-01-01", other])
    == `two loans of "Quilt" share a day`
  expect with_loans("Quilt", ["2027-04-01/2027-04-30", "2027-05-01", "2027-03-31"]) == "accepted"
}

test "a showing object's loan can't begin before the plan starts" {
  expect with_loans("Map", ["2027-02-28/2027-03-31"])
    == `"Map" is showing, but has a loan that begins before the plan starts`
  expect with_loans("Map", ["2027-03-01/2027-03-31"]) == "accepted"
}

fn check_refusal(draft: Exhibition) {
  problems = model.problems(draft)
  if problems.is_empty() {
    _ = Setup.new(draft)
  } else {
    expect Setup.new(draft) fails Problem(problem) and problems.has(problem)
  }
}

test "displays are refused just when the slow model finds a problem with them" (seed: u64) {
  var rng = random.new(seed)
  for _ in 0..5 { check_refusal(random_draft(edit rng, step: 30)) }
}

test "scattered seasons are refused just when the slow model finds a day that they miss" (
  seed: u64,
) {
  set_time_limit(120s)
  check_refusal(with_scattered_seasons(random_exhibition(seed, step: 30), seed))
}

test "a problem with an object says which object, and what's wrong" {
  expect "{Problem.in_two_cases("Map")}" == `"Map" is showing in two cases`
  expect "{Problem.not_in_the_past("Map")}"
    == `a past or current display of "Map" has a date that isn't before the plan starts`
  expect "{Problem.too_much_past_light("Map")}" == `"Map" has had more light than can be counted`
}

test "a misspelled field, or a past display with unclear light, is refused" {
  (before, after) = each(
    ("past_displays", "past_display"),
    (`"case": "A"`, `"case": "A", "lux": 1`),
    (`"lux": 40, `, ""),
    (`"lux": 40`, `"lux": -40`),
  )
  expect set_up(sample.replace(before, after)) fails json.Error { .. }
}

test "a history that's too large to add up is refused" {
  ages = `{"dates": "0000-01-01/2026-01-01", "lux": 200000, "minutes_per_day": 1440},`
  history = sample.replace(`"past_displays": [`, `"past_displays": [` + ages.repeat(50_000))
  expect set_up(history) fails Problem.too_much_past_light("Quilt")
}

test "lights that add up to more than sunlight are refused, with the day" {
  glare = `{"on": ["2027-04-01"], "hours": "00:00-24:00", "lux": 150000, "case_lights": false}`
  expect problem_after(`"opening"`, `"events": [` + glare + ", " + glare + `], "opening"`)
    == `the lights in "Hall" add up to more than sunlight on 2027-04-01`
}

// Has nothing wrong with it. Marsh is showing in the second case.
fn sound_room() -> Room {
  showing = Showing { object: "Marsh", since: "2027-02-01" }
  Room {
    dates: "2027-03-01/2027-03-31",
    galleries: [rooms.Gallery { opening: [Session { during: "2027-01-01/2027-03-31" }] }],
    cases: [
      rooms.Case { name: "Prints", approved: ["Iris"] },
      rooms.Case { name: "Wall", approved: [], showing },
    ],
    objects: [rooms.object("Iris"), rooms.object("Marsh")],
  }
}

fn expect_problem(room: Room, expected: Problem) {
  expect set_up(json.encode(room)) fails Problem(problem) and problem == expected
}

fn loans_on(dates: [Text]) -> List<rooms.Loan> {
  dates.map(each => rooms.Loan { to: "Castle", dates: each })
}

// Each step adds a problem that's looked for sooner than all of those before it.
test "a file with several problems is refused for the one that's looked for first" {
  var room = sound_room()
  room.dates = "2027-03-01/2027-04-30"
  expect_problem(room, :no_season("Hall", day("2027-04-01")))

  room.objects[1].loans = loans_on(["2027-02-28/2027-03-01"])
  expect_problem(room, :lent_while_showing("Marsh"))
  room.objects[0].loans = loans_on(["2027-04-01", "2027-04-01"])
  expect_problem(room, :lent_twice("Iris"))
  room.objects[0].loans = loans_on(["2027-01-01", "2027-04-01", "2027-04-01"])
  expect_problem(room, :loan_is_over("Iris"))

  room.objects[1].past_displays = [Past { dates: "2027-03-01", case: "Prints" }]
  expect_problem(room, :not_in_the_past("Marsh"))

  room.cases[1].approved = ["Robe"]
  expect_problem(room, :unknown_name(:object, "Robe"))
  room.cases[1].earlier_lux = List.filled(2, rooms.EarlierLux { dates: "2027-01-01", lux: 1 })
  expect_problem(room, :two_earlier_lux("Wall"))
  room.cases[1].earlier_lux = List.filled(2, rooms.EarlierLux { dates: "2027-03-01", lux: 1 })
  expect_problem(room, :earlier_lux_in_plan("Wall"))
  room.cases[1].showing = Showing { object: "Shawl", since: "2027-02-01" }
  expect_problem(room, :unknown_name(:object, "Shawl"))
  room.cases[1].showing = Showing { object: "Iris", since: "2027-03-01" }
  expect_problem(room, :not_in_the_past("Iris"))
  room.cases[0].showing = Showing { object: "Iris", since: "2027-02-01" }
  expect_problem(room, :in_two_cases("Iris"))

  glare = Lighting { on: ["2027-03-02"], hours: "00:00-24:00", lux: 150_000, case_lights: false }
  room.galleries[0].events = [glare, glare]
  expect_problem(room, :too_bright(TooBright { gallery: "Hall", day: day("2027-03-02") }))

  room.objects[1].past_displays = [Past { dates: "2027-01-01", case: "Alcove" }]
  expect_problem(room, :unknown_name(:case, "Alcove"))
  room.objects[0].past_displays = [Past { dates: "2027-02-02", case: "Prints" }]
  expect_problem(room, :counted_twice("Iris"))
  room.objects[0].past_displays = [Past { dates: "2026-12-31/2027-02-02", case: "Prints" }]
  expect_problem(room, :before_timetable("Iris", "Hall", day("2027-01-01")))
  room.cases[1].showing = Showing { object: "Marsh", since: "2026-12-31" }
  expect_problem(room, :before_timetable("Marsh", "Hall", day("2027-01-01")))
  room.cases[0].gallery = "Annex"
  expect_problem(room, :unknown_name(:gallery, "Annex"))

  room.objects.push(rooms.object("Iris"))
  expect_problem(room, :repeated_name(:object, "Iris"))
  room.cases.push(rooms.Case { name: "Wall", approved: [] })
  expect_problem(room, :repeated_name(:case, "Wall"))
  room.galleries.push(rooms.Gallery {})
  expect_problem(room, :repeated_name(:gallery, "Hall"))
}

test "one case is checked in full before the next" {
  var room = sound_room()
  room.cases[1].showing = Showing { object: "Marsh", since: "2027-03-01" }
  room.cases[0].approved = ["Robe"]
  expect_problem(room, :unknown_name(:object, "Robe"))
}
