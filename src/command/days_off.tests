// How days off move swaps and deadlines, and what the command says when they do.
import server/scenarios { CommandResult }
import ../main { refusal, run }
import ../rooms { Case, EarlierLux, Gallery, Lighting, Loan, Past, Room, Showing, object }

// Iris can last until Christmas Day, when the hall is closed.
fn christmas(days_off: Text) -> Room {
  Room {
    dates: "2027-11-01/2028-02-28",
    galleries: [Gallery { closures: ["2027-12-25"], days_off: [days_off] }],
    cases: [Case { name: "Prints", approved: ["Iris", "Marsh"] }],
    objects: [object("Iris", lux_hours: 16_100), object("Marsh")],
  }
}

test "a badly written day off is refused, as a closure is" with scenarios {
  room = christmas(days_off: each("2028-01-02/2027-12-24", "2027-02-30", "mon"))
  command = each("plan -", "deadline - --object Iris --case Prints")
  expect run(command, room) == refusal(
    `"galleries[0].days_off[0]": `
      + "must be a date, or a first and a last date as in 2027-03-01/2027-05-31"
  )
}

test "a swap moves to the closed day before the days off" with scenarios {
  expected = """
    Plan for 2027-11-01/2028-02-28. Light is in lux-minutes.

    Prints   Up          Down        Last safe day      Light
      Iris   2027-11-01  2027-12-20  2027-12-25       882,000
      Marsh  2027-12-20  2028-02-28  -              1,239,000

    Objects    Planned       Peak  Allowance  Peak period
      Iris     882,000    882,000    966,000  2024-12-20/2027-12-19
      Marsh  1,239,000  1,239,000  3,600,000  2025-02-28/2028-02-27

    No case stands empty.

    """
  expect run("plan -", christmas(days_off: "2027-12-24/2028-01-02"))
    == CommandResult { stdout: expected }
}

test "a deadline moves to the closed day before the days off" with scenarios {
  expected = """
    Iris must come down on 2027-12-20, the last closed day that it can reach that isn't a day off.
    From 2027-11-01 until then, it gets 882,000 lux-minutes.

    """
  expect run("deadline - --object Iris --case Prints", christmas(days_off: "2027-12-24/2028-01-02"))
    == CommandResult { stdout: expected }
}

test "an object may have gone up on a day off, and comes down on one as the plan ends"
    with scenarios {
  cleaning = Lighting { on: ["mon"], hours: "08:00-09:00", lux: 200, case_lights: false }
  showing = Showing { object: "Iris", since: "2027-11-01" }
  room = Room {
    dates: "2027-12-06/2027-12-31",
    galleries: [
      Gallery { cleaning: [cleaning], days_off: ["2027-12-24/9999-12-31", "2027-11-01"] },
    ],
    cases: [Case { name: "Prints", approved: ["Iris"], showing }],
    objects: [object("Iris")],
  }

  expected = """
    Plan for 2027-12-06/2027-12-31. Light is in lux-minutes.

    Prints  Up          Down        Last safe day      Light
      Iris  2027-11-01  2027-12-31  -              1,200,000

    Objects  Planned       Peak  Allowance  Peak period
      Iris   510,000  1,200,000  3,600,000  2025-01-01/2027-12-31

    No case stands empty.

    """
  expect run("plan -", room) == CommandResult { stdout: expected }
}

test "an object that's rested waits for a closed day that isn't a day off" with scenarios {
  past = Past { dates: "2027-06-01/2027-06-28", lux: 50, minutes_per_day: 420 }
  room = Room {
    dates: "2027-12-06/2028-02-28",
    galleries: [Gallery { days_off: ["2027-12-27", "2027-12-20/2027-12-27"] }],
    cases: [Case { name: "Prints", approved: ["Iris"] }],
    objects: [object("Iris", rest_days: 180, past_displays: [past])],
  }

  expected = """
    Plan for 2027-12-06/2028-02-28. Light is in lux-minutes.

    Prints  Up          Down        Last safe day      Light
      Iris  2028-01-03  2028-02-28  -              1,008,000

    Objects    Planned       Peak  Allowance  Peak period
      Iris   1,008,000  1,596,000  3,600,000  2025-02-28/2028-02-27

    Needs attention
      Prints stands empty from 2027-12-06 to 2028-01-02 (24 open days).

    """
  expect run("plan -", room) == CommandResult { stdout: expected }
}

test "a case isn't filled on a first day that's a day off, but another gallery's is"
    with scenarios {
  room = Room {
    dates: "2028-01-01/2028-01-31",
    galleries: [Gallery { days_off: ["2027-12-24/2028-01-01"] }, Gallery { name: "Annex" }],
    cases: [
      Case { name: "Prints", approved: ["Iris"] },
      Case { name: "Textiles", gallery: "Annex", approved: ["Robe"] },
    ],
    objects: [object("Iris"), object("Robe")],
  }

  expected = """
    \{
      "dates": "2028-01-01/2028-01-31",
      "cases": [
        \{
          "name": "Prints",
          "displays": [
            \{
              "object": "Iris",
              "up": "2028-01-03",
              "down": "2028-01-31",
              "ending": "end_of_plan",
              "lux_minutes": 504000
            }
          ],
          "empty": [
            \{
              "dates": "2028-01-01/2028-01-02",
              "open_days": 2
            }
          ]
        },
        \{
          "name": "Textiles",
          "displays": [
            \{
              "object": "Robe",
              "up": "2028-01-01",
              "down": "2028-01-31",
              "ending": "end_of_plan",
              "lux_minutes": 546000
            }
          ],
          "empty": []
        }
      ],
      "objects": [
        \{
          "name": "Iris",
          "allowance": 3600000,
          "planned": 504000,
          "peak": 504000,
          "peak_period": "2025-01-31/2028-01-30"
        },
        \{
          "name": "Robe",
          "allowance": 3600000,
          "planned": 546000,
          "peak": 546000,
          "peak_period": "2025-01-31/2028-01-30"
        }
      ]
    }

    """
  expect run("plan - --json", room) == CommandResult { stdout: expected }
}

test "nothing goes up on a day off, even if it's the plan's last day" with scenarios {
  room = Room {
    dates: "2027-12-28",
    galleries: [Gallery { days_off: ["2027-12-28"] }],
    cases: [Case { name: "Prints", approved: ["Iris"] }],
    objects: [object("Iris")],
  }

  expect run("plan -", room).stdout.ends_with("Prints stands empty on 2027-12-28 (1 open day).\n")
}

// The hall reopens on Thursday, 2028-01-06.
fn winter_closure(days_off: Text) -> Room {
  Room {
    dates: "2027-12-06/2028-01-31",
    galleries: [Gallery { closures: ["2027-12-01/2028-01-05"], days_off: [days_off] }],
    cases: [Case { name: "Prints", approved: ["Iris"] }],
    objects: [object("Iris")],
  }
}

test "a case is filled once the crew is back, in the week before it reopens" with scenarios {
  expected = """
    Plan for 2027-12-06/2028-01-31. Light is in lux-minutes.

    Prints  Up          Down        Last safe day    Light
      Iris  2028-01-04  2028-01-31  -              462,000

    Objects  Planned     Peak  Allowance  Peak period
      Iris   462,000  462,000  3,600,000  2025-01-31/2028-01-30

    Needs attention
      Prints stands empty from 2027-12-06 to 2028-01-03 (0 open days).

    """
  expect run("plan -", winter_closure(days_off: "2027-12-24/2028-01-03"))
    == CommandResult { stdout: expected }
}

test "a case reopens empty if the crew is off for the whole week before" with scenarios {
  expect run("plan -", winter_closure(days_off: "2027-12-30/2028-01-05")).stdout
    .ends_with("Prints stands empty from 2027-12-06 to 2028-01-09 (4 open days).\n")
}

test "a deadline can start on a day off, but doesn't end on one for a loan" with scenarios {
  loan = Loan { to: "Riverside", dates: "2027-09-04/2027-11-30" }
  room = Room {
    dates: "2027-03-01/2028-02-28",
    galleries: [Gallery { days_off: ["2027-03-29", "2027-08-02/2027-08-15"] }],
    cases: [Case { name: "Prints", approved: ["Iris"] }],
    objects: [object("Iris", lux_hours: 100_000, rest_days: 30, loans: [loan])],
  }

  expected = """
    \{
      "object": "Iris",
      "up": "2027-03-29",
      "down": "2027-07-26",
      "ending": "closed_day",
      "blocked_by_days_off": true,
      "last_safe_day": "2027-08-04",
      "lux_minutes": 2142000,
      "early_for": "Riverside"
    }

    """
  expect run("deadline - --object Iris --case Prints --up 2027-03-29 --json", room)
    == CommandResult { stdout: expected }
}

// Iris isn't up yet, and has the light for two open days.
fn two_days_of_light(days_off: List<Text>) -> Room {
  Room {
    dates: "2027-12-21/2028-01-31",
    galleries: [Gallery { days_off }],
    cases: [Case { name: "Prints", approved: ["Iris"] }],
    objects: [object("Iris", lux_hours: 700)],
  }
}

test "a deadline is refused if nobody could take the object down in time" with scenarios {
  // It's answered if Iris reaches the crew's first day back, or the plan's last.
  room = two_days_of_light(days_off: ["2027-12-24/2027-12-29", "2028-01-28/2028-01-31"])
  question = "deadline - --object Iris --case Prints"
  expect run("{question} --up 2027-12-28", room)
    == refusal("the object can't last beyond the days off, so nobody could take it down in time")
  expect run("{question} --up 2027-12-29", room).stdout
    .starts_with("Iris must come down on 2027-12-30, since it can't last until a closed day.\n")
  expect run("{question} --up 2028-01-29", room).stdout
    .starts_with("Iris can stay up until the plan ends on 2028-01-31.\n")
}

test "a closed day that's a day off counts, even if it's the day that the object goes up"
    with scenarios {
  monday = "2027-12-27"
  room = two_days_of_light(days_off: [monday])
  expect run("deadline - --object Iris --case Prints --up {monday}", room).stdout
    .contains("on 2027-12-29, since it can't last until a closed day that isn't a day off.\n")
}

// Iris has been up for a week when the plan starts on Tuesday, 2027-12-21, and can last until
// Saturday.
fn fading_iris(days_off: Text) -> Room {
  showing = Showing { object: "Iris", since: "2027-12-14" }
  Room {
    dates: "2027-12-21/2028-01-31",
    galleries: [Gallery { days_off: [days_off] }],
    cases: [Case { name: "Prints", approved: ["Iris", "Marsh"], showing }],
    objects: [object("Iris", lux_hours: 3850), object("Marsh")],
  }
}

test "an object that can't reach a swap day comes down before the days off" with scenarios {
  room = fading_iris(days_off: "2027-12-24/2028-01-02")
  printed = run("plan -", room).stdout
  expect printed.contains("  Iris   2027-12-14  2027-12-23  2027-12-25     189,000\n")
  expect printed.ends_with(
    "attention\n"
      + "  Iris can't last until a closed day. Take it out of Prints by the end of 2027-12-23.\n"
      + "  Prints stands empty from 2027-12-24 to 2028-01-02 (9 open days).\n"
  )
  expect run("deadline - --object Iris --case Prints", room).stdout
    .starts_with("Iris must come down on 2027-12-23, since it can't last until a closed day.\n")
}

test "an object that can reach only days off comes down before the plan" with scenarios {
  // The day before the plan is outside it, so it makes no difference if that's a day off too.
  room = fading_iris(days_off: each("2027-12-21/2028-01-02", "2027-12-20/2028-01-02"))
  printed = run("plan -", room).stdout
  expect printed.contains("  Iris   2027-12-14  2027-12-20  2027-12-25     126,000\n")
  expect printed.ends_with(
    "attention\n"
      + "  Iris can only reach days off. Take it out of Prints before the plan starts.\n"
      + "  Prints stands empty from 2027-12-21 to 2028-01-02 (12 open days).\n"
  )
  expect run("deadline - --object Iris --case Prints", room).stdout
    .starts_with("Iris must come down before the plan starts, since it can only reach days off.\n")
}

// Iris has been up since November, and is safe until Friday, 2027-12-31, which is a day off.
fn iris_at_new_year(dates: Text) -> Room {
  showing = Showing { object: "Iris", since: "2027-11-01" }
  Room {
    dates,
    galleries: [Gallery { days_off: ["2027-12-24/2028-01-02"] }],
    cases: [Case { name: "Prints", approved: ["Iris"], showing }],
    objects: [object("Iris", lux_hours: 18_200)],
  }
}

test "a warning says so if the only closed day in reach is a day off" with scenarios {
  room = iris_at_new_year(dates: "2027-12-21/2028-01-31")
  expected = """
    Plan for 2027-12-21/2028-01-31. Light is in lux-minutes.

    Prints  Up          Down        Last safe day    Light
      Iris  2027-11-01  2027-12-23  2027-12-31     945,000

    Objects  Planned     Peak  Allowance  Peak period
      Iris    63,000  945,000  1,092,000  2024-12-24/2027-12-23

    Needs attention
      Iris can't last until a closed day that isn't a day off. Take it out of Prints by the end of 2027-12-23.
      Prints stands empty from 2027-12-24 to 2028-01-31 (33 open days).

    """
  expect run("plan -", room) == CommandResult { stdout: expected }
  expect run("deadline - --object Iris --case Prints", room).stdout.starts_with(
    "Iris must come down on 2027-12-23, since it can't last until a closed day that isn't a day off.\n"
  )
}

test "a warning says so if an object is safe for more days, but they're all days off"
    with scenarios {
  room = iris_at_new_year(dates: "2027-12-27/2028-01-31")
  expect run("deadline - --object Iris --case Prints", room).stdout
    == "Iris must come down before the plan starts, since it can only reach days off.\n"
      + "From 2027-11-01 until then, it gets 1,008,000 lux-minutes.\n"
  expect run("plan -", room).stdout
    .contains("  Iris can only reach days off. Take it out of Prints before the plan starts.\n")
}

test "JSON marks only the display that's blocked, and the object that's over" with scenarios {
  cleaning = Lighting {
    on: ["mon"],
    during: "2026-01-01/2026-12-31",
    hours: "08:00-09:00",
    lux: 200,
    case_lights: true,
  }

  prints = Case {
    name: "Prints",
    approved: ["Iris"],
    showing: Showing { object: "Iris", since: "2027-11-01" },
    earlier_lux: [EarlierLux { dates: "2026-01-01/2026-01-31", lux: 100 }],
  }

  past = Past { dates: "2026-01-01/2026-02-28", case: "Prints" }
  room = Room {
    dates: "2027-12-27/2028-01-31",
    galleries: [Gallery { days_off: ["2027-12-24/2028-01-02"], cleaning: [cleaning] }],
    cases: [prints],
    objects: [
      object("Iris", lux_hours: 18_200),
      object("Marsh", lux_hours: 25_000, past_displays: [past]),
    ],
  }

  expected = """
    \{
      "dates": "2027-12-27/2028-01-31",
      "cases": [
        \{
          "name": "Prints",
          "displays": [
            \{
              "object": "Iris",
              "up": "2027-11-01",
              "down": "2027-12-26",
              "ending": "before_start",
              "blocked_by_days_off": true,
              "last_safe_day": "2027-12-31",
              "lux_minutes": 1008000
            }
          ],
          "empty": [
            \{
              "dates": "2027-12-27/2028-01-31",
              "open_days": 30
            }
          ]
        }
      ],
      "objects": [
        \{
          "name": "Iris",
          "allowance": 1092000,
          "planned": 0,
          "peak": 1008000,
          "peak_period": "2024-12-28/2027-12-27"
        },
        \{
          "name": "Marsh",
          "allowance": 1500000,
          "planned": 0,
          "peak": 1770000,
          "peak_period": "2024-12-28/2027-12-27",
          "over_before_plan": true
        }
      ]
    }

    """
  expect run("plan - --json", room) == CommandResult { stdout: expected }
}
