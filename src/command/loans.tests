// What the command says of loans, and of the displays that give way to them.
import json
import server/scenarios { CommandResult }
import ../main { refusal, run }
import ../rooms { Case, Loan, Past, Room, Showing, object }

test "two loans that share a day are refused" with scenarios {
  loans = [
    Loan { to: "Riverside", dates: "2027-04-01/2027-04-30" },
    Loan { to: "Castle", dates: "2027-04-30/2027-05-31" },
  ]
  room = Room {
    dates: "2027-03-01/2027-06-28",
    cases: [Case { name: "Wall", approved: ["Iris"] }],
    objects: [object("Iris", lux_hours: 90_000, rest_days: 0, loans: loans)],
  }

  command = each("plan -", "deadline - --object Iris --case Wall")
  expect run(command, room) == refusal(`two loans of "Iris" share a day`)
}

test "a loan after the plan keeps its light, and is listed after the objects" with scenarios {
  room = Room {
    dates: "2027-03-01/2027-08-30",
    cases: [Case { name: "Wall", approved: ["Iris", "Marsh"] }],
    objects: [
      object("Iris", loans: [Loan { to: "Riverside", dates: "2028-04-01/2028-06-29" }]),
      object("Marsh", lux_hours: 90_000),
    ],
  }

  expected = """
    Plan for 2027-03-01/2027-08-30. Light is in lux-minutes.

    Wall     Up          Down        Last safe day      Light
      Iris   2027-03-01  2027-05-17  2027-05-19     1,386,000
      Marsh  2027-05-17  2027-08-30  -              1,890,000

    Objects    Planned       Peak  Allowance  Peak period
      Iris   1,386,000  1,386,000  3,600,000  2024-05-17/2027-05-16
      Marsh  1,890,000  1,890,000  5,400,000  2024-08-30/2027-08-29

    Loans   To         Dates                      Light       Peak
      Iris  Riverside  2028-04-01/2028-06-29  2,160,000  3,546,000

    Needs attention
      Iris comes down early, on 2027-05-17, for its loan to Riverside.

    """
  expect run("plan -", room) == CommandResult { stdout: expected }
}

fn iris_lent_for_the_summer() -> Room {
  loan = Loan { to: "Riverside", dates: "2027-06-03/2027-07-30" }
  Room {
    dates: "2027-03-01/2027-10-25",
    cases: [Case { name: "Wall", approved: ["Iris"] }],
    objects: [object("Iris", lux_hours: 200_000, rest_days: 30, loans: [loan])],
  }
}

test "an object rests before and after a loan, and its JSON ends with its loans" with scenarios {
  expected = """
    \{
      "dates": "2027-03-01/2027-10-25",
      "cases": [
        \{
          "name": "Wall",
          "displays": [
            \{
              "object": "Iris",
              "up": "2027-03-01",
              "down": "2027-05-03",
              "ending": "closed_day",
              "last_safe_day": "2027-05-03",
              "lux_minutes": 1134000,
              "early_for": "Riverside"
            },
            \{
              "object": "Iris",
              "up": "2027-08-30",
              "down": "2027-10-25",
              "ending": "end_of_plan",
              "lux_minutes": 1008000
            }
          ],
          "empty": [
            \{
              "dates": "2027-05-04/2027-08-29",
              "open_days": 102
            }
          ]
        }
      ],
      "objects": [
        \{
          "name": "Iris",
          "allowance": 12000000,
          "planned": 3534000,
          "peak": 3534000,
          "peak_period": "2024-10-25/2027-10-24",
          "loans": [
            \{
              "to": "Riverside",
              "dates": "2027-06-03/2027-07-30",
              "lux_minutes": 1392000,
              "peak": 2526000
            }
          ]
        }
      ]
    }

    """
  expect run("plan - --json", iris_lent_for_the_summer()) == CommandResult { stdout: expected }
}

test "a deadline is refused for a day in a loan, or in the rest around it" with scenarios {
  up = each("2027-05-10", "2027-06-07", "2027-08-29")
  expect run("deadline - --object Iris --case Wall --up {up}", iris_lent_for_the_summer())
    == refusal("that day is in a loan of the object, or in its rest before or after one")
}

test "a deadline's third line says that it's early for a loan" with scenarios {
  loan = Loan { to: "Riverside", dates: "2028-04-01/2028-04-30", lux: 100, minutes_per_day: 560 }
  room = Room {
    dates: "2027-03-01/2027-12-27",
    cases: [Case { name: "Wall", approved: ["Iris"] }],
    objects: [object("Iris", lux_hours: 35_000, years: 1, rest_days: 30, loans: [loan])],
  }

  expected = """
    Iris must come down on 2027-05-24, the last closed day that it can reach.
    From 2027-03-01 until then, it gets 1,512,000 lux-minutes.
    Iris comes down early, on 2027-05-24, for its loan to Riverside.

    """
  expect run("deadline - --object Iris --case Wall", room) == CommandResult { stdout: expected }
}

test "a short rest is still last, after the loan that an object comes down for" with scenarios {
  showing = Showing { object: "Iris", since: "2027-02-01" }
  iris = object(
    "Iris",
    lux_hours: 90_000,
    rest_days: 30,
    past_displays: [Past { dates: "2027-01-02", case: "Wall" }],
    loans: [Loan { to: "Riverside", dates: "2027-04-04" }],
  )
  room = Room {
    dates: "2027-03-02/2027-06-28",
    cases: [Case { name: "Wall", approved: ["Iris"], showing }],
    objects: [iris],
  }

  early = "Iris comes down early, on 2027-03-04, for its loan to Riverside.\n"
  expect run("deadline - --object Iris --case Wall", room).stdout
    .ends_with("lux-minutes.\n{early}Iris went up 1 day before its rest was over.\n")
  expect run("deadline - --object Iris --case Wall --json", room).stdout
    .ends_with("\"early_for\": \"Riverside\",\n  \"rest_days_short\": 1\n}\n")
  expect run("plan -", room).stdout
    .contains("by the end of 2027-03-04.\n  {early}  Wall stands empty from 2027-03-05")
}

test "an object that needs no rest still isn't shown on a day of a loan" with scenarios {
  loans = [
    Loan { to: "Riverside", dates: "2027-02-01/2027-03-15" },
    Loan { to: "Castle", dates: "2027-05-17/2027-06-06" },
  ]
  room = Room {
    dates: "2027-03-01/2027-06-28",
    cases: [Case { name: "Wall", approved: ["Iris"] }],
    objects: [object("Iris", lux_hours: 90_000, rest_days: 0, loans: loans)],
  }

  expected = """
    Plan for 2027-03-01/2027-06-28. Light is in lux-minutes.

    Wall    Up          Down        Last safe day    Light
      Iris  2027-03-22  2027-05-10  2027-05-16     882,000
      Iris  2027-06-07  2027-06-28  -              378,000

    Objects    Planned       Peak  Allowance  Peak period
      Iris   2,124,000  2,796,000  5,400,000  2024-06-28/2027-06-27

    Loans   To         Dates                      Light       Peak
      Iris  Riverside  2027-02-01/2027-03-15  1,032,000  1,032,000
      Iris  Castle     2027-05-17/2027-06-06    504,000  2,418,000

    Needs attention
      Iris comes down early, on 2027-05-10, for its loan to Castle.
      Wall stands empty from 2027-03-01 to 2027-03-21 (18 open days).
      Wall stands empty from 2027-05-11 to 2027-06-06 (24 open days).

    """
  expect run("plan -", room) == CommandResult { stdout: expected }
}

test "an object with no loans has none in its JSON, and a total of 0 is still given"
    with scenarios {
  room = Room {
    dates: "2027-03-01/2027-03-01",
    cases: [Case { name: "Wall", approved: ["Iris"] }],
    objects: [object("Iris", lux_hours: 0, rest_days: 0, loans: [])],
  }

  printed = json.parse(run("plan - --json", room).stdout)
  expect printed.at("objects").item(0).json()
    == `{"name":"Iris","allowance":0,"planned":0,"peak":0,"peak_period":"2024-03-02/2027-03-01"}`
}

test "an object that's up too close to its loan comes down, and the loan is flagged"
    with scenarios {
  showing = Showing { object: "Iris", since: "2027-01-04" }
  loan = Loan { to: "Riverside", dates: "2027-08-01/2027-08-31" }
  room = Room {
    dates: "2027-03-01/2027-06-28",
    cases: [Case { name: "Wall", approved: ["Iris", "Marsh"], showing }],
    objects: [
      object("Iris", lux_hours: 90_000, rest_days: 180, loans: [loan]),
      object("Marsh", lux_hours: 90_000),
    ],
  }

  expected = """
    Plan for 2027-03-01/2027-06-28. Light is in lux-minutes.

    Wall     Up          Down        Last safe day      Light
      Iris   2027-01-04  2027-02-28  -              1,008,000
      Marsh  2027-03-01  2027-06-28  -              2,142,000

    Objects    Planned       Peak  Allowance  Peak period
      Iris           0  1,008,000  5,400,000  2024-03-02/2027-03-01
      Marsh  2,142,000  2,142,000  5,400,000  2024-06-28/2027-06-27

    Loans   To         Dates                    Light       Peak
      Iris  Riverside  2027-08-01/2027-08-31  744,000  1,752,000

    Needs attention
      Iris can't take another day. Take it out of Wall before the plan starts.
      Iris comes down early, on 2027-02-28, for its loan to Riverside.
      Iris goes to Riverside 27 days before its rest is over.

    """
  expect run("plan -", room) == CommandResult { stdout: expected }
}

test "a loan that's unsafe after another is flagged, and the plan is still given" with scenarios {
  iris = object(
    "Iris",
    lux_hours: 30_000,
    rest_days: 60,
    past_displays: [Past { dates: "2026-06-01/2026-06-30", lux: 50, minutes_per_day: 480 }],
    loans: [
      Loan { to: "Castle", dates: "2027-05-30/2027-06-28" },
      Loan { to: "Riverside", dates: "2027-04-01/2027-04-30" },
    ],
  )
  room = Room {
    dates: "2027-03-01/2027-06-28",
    cases: [Case { name: "Wall", approved: ["Iris", "Marsh"] }],
    objects: [iris, object("Marsh", lux_hours: 90_000)],
  }

  expected = """
    Plan for 2027-03-01/2027-06-28. Light is in lux-minutes.

    Wall     Up          Down        Last safe day      Light
      Marsh  2027-03-01  2027-06-28  -              2,142,000

    Objects    Planned       Peak  Allowance  Peak period
      Iris   1,440,000  2,160,000  1,800,000  2024-06-29/2027-06-28
      Marsh  2,142,000  2,142,000  5,400,000  2024-06-28/2027-06-27

    Loans   To         Dates                    Light       Peak
      Iris  Riverside  2027-04-01/2027-04-30  720,000  1,440,000
      Iris  Castle     2027-05-30/2027-06-28  720,000  2,160,000

    Needs attention
      Iris goes to Castle 31 days before its rest is over.
      Iris goes 360,000 lux-minutes over its allowance at Castle.

    """
  expect run("plan -", room) == CommandResult { stdout: expected }
}

test "a loan is flagged from one day short or one lux-minute over, and not before" with scenarios {
  (dates, minutes_per_day, ending) = each(
    ("2030-01-03", 59, "\nNo case stands empty.\n"),
    ("2030-01-02", 59, "attention\n  Iris goes to Castle 1 day before its rest is over.\n"),
    ("2030-01-03", 60, "attention\n  Iris goes 1 lux-minute over its allowance at Castle.\n"),
  )
  loans = [
    Loan { to: "Riverside", dates: "2030-01-01", lux: 1, minutes_per_day: 1 },
    Loan { to: "Castle", dates, lux: 1, minutes_per_day },
  ]
  room = Room {
    dates: "2027-03-01/2027-06-28",
    cases: [Case { name: "Wall", approved: ["Iris", "Marsh"] }],
    objects: [
      object("Iris", lux_hours: 1, years: 1, rest_days: 1, loans: loans),
      object("Marsh", lux_hours: 90_000),
    ],
  }

  expect run("plan -", room).stdout.ends_with(ending)
  expect run("plan - --json", room).stdout
      .contains("\"peak\": 60,\n          \"rest_days_short\": 1\n")
    == (dates == "2030-01-02")
}

test "an object that's over from past light is still flagged if its loan is safe" with scenarios {
  iris = object(
    "Iris",
    lux_hours: 1,
    years: 1,
    rest_days: 0,
    past_displays: [Past { dates: "2027-01-02", case: "Wall" }],
    loans: [Loan { to: "Castle", dates: "2030-01-01", lux: 1, minutes_per_day: 1 }],
  )
  room = Room {
    dates: "2027-03-01/2027-06-28",
    cases: [Case { name: "Wall", approved: ["Iris", "Marsh"] }],
    objects: [iris, object("Marsh", lux_hours: 90_000)],
  }

  expect run("plan -", room).stdout
    .ends_with("attention\n  Iris is over its allowance from light that it had before the plan.\n")
}

test "an unsafe loan doesn't hide the warning about past light" with scenarios {
  iris = object(
    "Iris",
    lux_hours: 10_000,
    past_displays: [Past { dates: "2026-01-01/2026-06-30", case: "Prints" }],
    loans: [Loan { to: "Riverside", dates: "2032-01-01/2032-03-01" }],
  )
  room = Room {
    dates: "2027-03-01/2027-12-31",
    cases: [Case { name: "Prints", approved: ["Iris"] }],
    objects: [iris],
  }

  expected = """
    Plan for 2027-03-01/2027-12-31. Light is in lux-minutes.

    Prints  Up  Down  Last safe day  Light

    Objects  Planned       Peak  Allowance  Peak period
      Iris         0  3,255,000    600,000  2024-03-02/2027-03-01

    Loans   To         Dates                      Light       Peak
      Iris  Riverside  2032-01-01/2032-03-01  1,464,000  1,464,000

    Needs attention
      Iris is over its allowance from light that it had before the plan.
      Prints stands empty from 2027-03-01 to 2027-12-31 (262 open days).
      Iris goes 864,000 lux-minutes over its allowance at Riverside.

    """
  expect run("plan -", room) == CommandResult { stdout: expected }
}
