// The descriptions that both commands refuse, and what they say. Those about loans and days off are
// with their subjects, and src/setup.tests tries the edges of each refusal.
import server/scenarios
import ../main { refusal, run }
import ../rooms { Case, EarlierLux, Gallery, Lighting, Loan, Past, Room, Session, Showing, object }

// Runs the test once for each command.
fn run_each_command(room: Room) -> scenarios.CommandResult {
  run(each("plan -", "deadline - --object Iris --case {room.cases[0].name}"), room)
}

test "a current display from before its gallery's timetable is refused" with scenarios {
  showing = Showing { object: "Iris", since: "2026-03-02" }
  room = Room {
    dates: "2027-03-02/2027-06-28",
    galleries: [Gallery { opening: [Session { during: "2027-03-02/2027-06-28" }] }],
    cases: [Case { name: "Wall", approved: ["Iris", "Marsh"], showing }],
    objects: [object("Iris"), object("Marsh")],
  }

  expect run_each_command(room)
    == refusal(`"Iris" was on display in "Hall" before its timetable begins on 2027-03-02`)
}

test "a past display from the day before its gallery's timetable is refused" with scenarios {
  past = Past { dates: "2026-03-01/2026-03-30", case: "Wall" }
  room = Room {
    dates: "2027-03-02/2027-06-28",
    galleries: [Gallery { opening: [Session { during: "2026-03-02/2027-06-28" }] }],
    cases: [Case { name: "Wall", approved: ["Iris", "Marsh"] }],
    objects: [object("Iris"), object("Marsh", past_displays: [past])],
  }

  expect run_each_command(room)
    == refusal(`"Marsh" was on display in "Hall" before its timetable begins on 2026-03-02`)
}

test "a current display that's also listed as a past one is refused" with scenarios {
  showing = Showing { object: "Iris", since: "2027-02-01" }
  past = Past { dates: "2027-02-01/2027-03-01", case: "Wall" }
  room = Room {
    dates: "2027-03-02/2027-06-28",
    cases: [Case { name: "Wall", approved: ["Iris", "Marsh"], showing }],
    objects: [object("Iris", past_displays: [past]), object("Marsh")],
  }

  expect run_each_command(room)
    == refusal(`"Iris" would be counted twice: a past display in its case ends after "since"`)
}

test "a plan that runs past its gallery's last season is refused" with scenarios {
  room = Room {
    dates: "2027-11-01/2028-06-30",
    galleries: [Gallery { opening: [Session { during: "2027-01-01/2027-12-31" }] }],
    cases: [Case { name: "Prints", approved: ["Iris"] }],
    objects: [object("Iris", lux_hours: 20_000)],
  }

  expect run_each_command(room)
    == refusal(`"Hall" has no opening season or closure that covers 2028-01-01`)
}

test "a past display between two seasons is refused" with scenarios {
  opening = [Session { during: "2027-03-01/2027-12-31" }, Session { on: ["2025-05-15"] }]
  past = Past { dates: "2026-01-01/2026-06-30", case: "Prints" }
  room = Room {
    dates: "2027-03-01/2027-12-31",
    galleries: [Gallery { opening }],
    cases: [Case { name: "Prints", approved: ["Iris"] }],
    objects: [object("Iris", past_displays: [past])],
  }

  expect run_each_command(room)
    == refusal(`"Hall" has no opening season or closure that covers 2026-01-01`)
}

test "an event that's dated outside its own `during` is refused" with scenarios {
  gala = Lighting {
    on: ["2027-05-15"],
    during: "2026-01-01/2026-12-31",
    hours: "19:00-23:00",
    lux: 1000,
    case_lights: true,
  }

  room = Room {
    dates: "2027-03-01/2027-12-31",
    galleries: [Gallery { events: [gala] }],
    cases: [Case { name: "Prints", approved: ["Iris"] }],
    objects: [object("Iris")],
  }

  expect run_each_command(room)
    == refusal(`"galleries[0].events[0]": "during" must share a day with each date or run in "on"`)
}

test "of several problems, a case's is named before a loan's, and a loan's before a season's"
    with scenarios {
  loan = Loan { to: "Riverside", dates: "2027-01-04/2027-02-28" }
  var room = Room {
    dates: "2027-03-01/2027-12-31",
    galleries: [Gallery { opening: [Session { during: "2027-01-01/2027-11-30" }] }],
    cases: [Case { name: "Prints", approved: ["Iris"] }],
    objects: [object("Iris", loans: [loan])],
  }

  expect run_each_command(room)
    == refusal(`a loan of "Iris" ends before the plan starts, so list it as a past display`)

  room.cases[0].earlier_lux = [
    EarlierLux { dates: "2027-01-01/2027-01-31", lux: 80 },
    EarlierLux { dates: "2027-01-31/2027-02-28", lux: 60 },
  ]
  expect run_each_command(room) == refusal(`two "earlier_lux" entries of "Prints" share a day`)
}
