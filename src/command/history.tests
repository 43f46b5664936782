// What the command makes of light and rest from before the plan.
import server/scenarios { CommandResult }
import ../main { run }
import ../rooms { Case, EarlierLux, Gallery, Past, Room, Session, Showing, object }

// A spring plan for a wall on which Iris is already showing, with Marsh as its substitute.
fn iris_on_the_wall(
  since: Text,
  past_displays: List<Past>? = none,
  rest_days: Int = 365,
  season: Text? = none,
) -> Room {
  showing = Showing { object: "Iris", since }
  Room {
    dates: "2027-03-02/2027-06-28",
    galleries: [Gallery { opening: [Session { during: season }] }],
    cases: [Case { name: "Wall", approved: ["Iris", "Marsh"], showing }],
    objects: [
      object("Iris", lux_hours: 50_000, years: 5, rest_days, past_displays),
      object("Marsh", lux_hours: 50_000, years: 5, rest_days),
    ],
  }
}

test "an object that went up without its rest stays up, and is flagged" with scenarios {
  elsewhere = Past { dates: "2026-12-01/2027-01-10", lux: 50, minutes_per_day: 420 }
  room = iris_on_the_wall(since: "2027-02-01", past_displays: [elsewhere])
  expected = """
    Plan for 2027-03-02/2027-06-28. Light is in lux-minutes.

    Wall     Up          Down        Last safe day      Light
      Iris   2027-02-01  2027-05-24  2027-05-29     2,016,000
      Marsh  2027-05-24  2027-06-28  -                630,000

    Objects    Planned       Peak  Allowance  Peak period
      Iris   1,512,000  2,877,000  3,000,000  2022-05-24/2027-05-23
      Marsh    630,000    630,000  3,000,000  2022-06-28/2027-06-27

    Needs attention
      Iris went up 344 days before its rest was over.

    """
  expect run("plan -", room) == CommandResult { stdout: expected }
  expect run("deadline - --object Iris --case Wall", room).stdout
    .ends_with("lux-minutes.\nIris went up 344 days before its rest was over.\n")
}

test "a display's JSON ends with the days of rest that it missed" with scenarios {
  past = Past { dates: "2027-01-25/2027-02-01", case: "Wall" }
  room = iris_on_the_wall(since: "2027-02-01", past_displays: [past], rest_days: 30)
  expected = """
    \{
      "object": "Iris",
      "up": "2027-02-01",
      "down": "2027-06-28",
      "ending": "end_of_plan",
      "lux_minutes": 2646000,
      "rest_days_short": 30
    }

    """
  expect run("deadline - --object Iris --case Wall --json", room)
    == CommandResult { stdout: expected }
  expect run("plan - --json", room).stdout.contains("\"rest_days_short\": 30\n")
}

test "a rest that's one day short is its case's first line, ahead of an early removal"
    with scenarios {
  past = Past { dates: "2025-03-02", case: "Wall" }
  expect run("plan -", iris_on_the_wall(since: "2026-03-02", past_displays: [past])).stdout
    .contains(
      "before the plan.\n  Iris went up 1 day before its rest was over.\n  Iris can't take another day."
    )
}

test "a case whose object comes down before the plan is filled on the first day" with scenarios {
  // Iris went up on the very day that the timetable begins.
  room = iris_on_the_wall(since: "2026-03-02", season: "2026-03-02/2027-06-28")
  expected = """
    Plan for 2027-03-02/2027-06-28. Light is in lux-minutes.

    Wall     Up          Down        Last safe day      Light
      Iris   2026-03-02  2027-03-01  -              6,552,000
      Marsh  2027-03-02  2027-06-28  -              2,142,000

    Objects    Planned       Peak  Allowance  Peak period
      Iris           0  6,552,000  3,000,000  2022-03-03/2027-03-02
      Marsh  2,142,000  2,142,000  3,000,000  2022-06-28/2027-06-27

    Needs attention
      Iris is over its allowance from light that it had before the plan.
      Iris can't take another day. Take it out of Wall before the plan starts.

    """
  expect run("plan -", room) == CommandResult { stdout: expected }
}

test "dimming a case doesn't take back the light that its object has had" with scenarios {
  hall = Gallery {
    opening: [Session { during: "2026-09-01/2027-06-27" }],
    closures: ["2027-06-28"],
  }

  prints = Case {
    name: "Prints",
    lux: 25,
    earlier_lux: [EarlierLux { dates: "2026-09-01/2027-02-27", lux: 50 }],
    approved: ["Iris"],
    showing: Showing { object: "Iris", since: "2026-09-01" },
  }

  room = Room {
    dates: "2027-03-01/2027-06-28",
    galleries: [hall],
    cases: [prints],
    objects: [object("Iris", lux_hours: 60_000)],
  }

  expected = """
    Plan for 2027-03-01/2027-06-28. Light is in lux-minutes.

    Prints  Up          Down        Last safe day      Light
      Iris  2026-09-01  2027-04-05  2027-04-06     3,580,500

    Objects  Planned       Peak  Allowance  Peak period
      Iris   315,000  3,580,500  3,600,000  2024-04-05/2027-04-04

    Needs attention
      Prints stands empty from 2027-04-06 to 2027-06-28 (72 open days).

    """
  expect run("plan -", room) == CommandResult { stdout: expected }
  expect run("deadline - --object Iris --case Prints", room).stdout
    == "Iris must come down on 2027-04-05, the last closed day that it can reach.\n"
      + "From 2026-09-01 until then, it gets 3,580,500 lux-minutes.\n"
}

test "a leap day's light has left a one-year period by the next March 1" with scenarios {
  whole_allowance = Past { dates: "2028-02-29", lux: 1000, minutes_per_day: 600 }
  room = Room {
    dates: "2029-02-28/2029-03-19",
    cases: [Case { name: "Prints", approved: ["Iris"] }],
    objects: [object("Iris", lux_hours: 10_000, years: 1, past_displays: [whole_allowance])],
  }

  expected = """
    Iris can stay up until the plan ends on 2029-03-19.
    From 2029-03-01 until then, it gets 336,000 lux-minutes.

    """
  expect run("deadline - --object Iris --case Prints --up 2029-03-01", room)
    == CommandResult { stdout: expected }
}

test "a past display that's listed twice counts twice" with scenarios {
  past = Past { dates: "2026-01-01/2026-02-28", case: "Prints" }
  room = Room {
    dates: "2027-03-01/2027-12-31",
    cases: [Case { name: "Prints", approved: ["Iris"] }],
    objects: [object("Iris", lux_hours: 60_000, past_displays: [past, past])],
  }

  expected = """
    Iris must come down on 2027-05-17, the last closed day that it can reach.
    From 2027-03-01 until then, it gets 1,386,000 lux-minutes.

    """
  expect run("deadline - --object Iris --case Prints", room) == CommandResult { stdout: expected }
}
