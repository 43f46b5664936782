// When cases are filled and emptied, and which of them gets an object that several want.
import json
import server/scenarios { CommandResult }
import ../main { run, run_with }
import ../rooms { Case, Gallery, Lighting, Room, Session, Showing, object }

test "late hours, cleaning and an event past midnight all count toward a swap" with scenarios {
  late_fridays = Session { on: ["fri"], during: "2027-06-01/2027-08-31", hours: "17:00-21:00" }
  hall = Gallery {
    opening: [Session {}, late_fridays],
    cleaning: [Lighting { on: ["mon"], hours: "08:00-09:00", lux: 200, case_lights: false }],
    events: [Lighting { on: ["2027-05-16"], hours: "19:00-01:00", lux: 30, case_lights: true }],
  }

  room = Room {
    dates: "2027-05-10/2027-06-07",
    galleries: [hall],
    cases: [Case { name: "Prints", approved: ["Iris", "Marsh"] }],
    objects: [object("Iris", lux_hours: 5280), object("Marsh")],
  }

  expected = """
    Plan for 2027-05-10/2027-06-07. Light is in lux-minutes.

    Prints   Up          Down        Last safe day    Light
      Iris   2027-05-10  2027-05-24  2027-05-24     316,800
      Marsh  2027-05-24  2027-06-07  -              300,000

    Objects  Planned     Peak  Allowance  Peak period
      Iris   316,800  316,800    316,800  2024-05-25/2027-05-24
      Marsh  300,000  300,000  3,600,000  2024-06-08/2027-06-07

    No case stands empty.

    """
  expect run_with("plan room.json", files: [("room.json", json.encode(room))])
    == CommandResult { stdout: expected }
}

test "an object that can't last until Monday comes down on an open day" with scenarios {
  showing = Showing { object: "Iris", since: "2027-02-22" }
  room = Room {
    dates: "2027-03-02/2027-03-29",
    cases: [Case { name: "Prints", approved: ["Marsh"], showing }],
    objects: [object("Iris", lux_hours: 3850), object("Marsh")],
  }

  expected = """
    Plan for 2027-03-02/2027-03-29. Light is in lux-minutes.

    Prints   Up          Down        Last safe day    Light
      Iris   2027-02-22  2027-03-06  2027-03-06     231,000
      Marsh  2027-03-08  2027-03-29  -              378,000

    Objects  Planned     Peak  Allowance  Peak period
      Iris   105,000  231,000    231,000  2024-03-07/2027-03-06
      Marsh  378,000  378,000  3,600,000  2024-03-29/2027-03-28

    Needs attention
      Iris can't last until a closed day. Take it out of Prints by the end of 2027-03-06.
      Prints stands empty on 2027-03-07 (1 open day).

    """
  expect run("plan -", room) == CommandResult { stdout: expected }
}

test "a gallery that never closes shows nothing that can't last the whole plan" with scenarios {
  every_day = Session { on: ["mon", "tue", "wed", "thu", "fri", "sat", "sun"] }
  room = Room {
    dates: "2027-03-01/2027-08-19",
    galleries: [Gallery { opening: [every_day] }],
    cases: [Case { name: "Prints", approved: ["Iris"] }],
    objects: [object("Iris", lux_hours: 60_000)],
  }

  expected = """
    Plan for 2027-03-01/2027-08-19. Light is in lux-minutes.

    Prints  Up  Down  Last safe day  Light

    Objects  Planned  Peak  Allowance  Peak period
      Iris         0     0  3,600,000  2024-03-02/2027-03-01

    Needs attention
      Prints stands empty from 2027-03-01 to 2027-08-19 (172 open days).

    """
  expect run("plan -", room) == CommandResult { stdout: expected }
}

test "cases that share an object fill as many as they can, and the last goes without"
    with scenarios {
  room = Room {
    dates: "2027-03-01/2027-03-29",
    cases: [
      Case { name: "Prints", approved: ["Iris", "Marsh"] },
      Case { name: "Wall", approved: ["Iris"] },
      Case { name: "Alcove", approved: ["Iris"] },
    ],
    objects: [object("Iris"), object("Marsh")],
  }

  expected = """
    Plan for 2027-03-01/2027-03-29. Light is in lux-minutes.

    Prints   Up          Down        Last safe day    Light
      Marsh  2027-03-01  2027-03-29  -              504,000

    Wall    Up          Down        Last safe day    Light
      Iris  2027-03-01  2027-03-29  -              504,000

    Alcove  Up  Down  Last safe day  Light

    Objects  Planned     Peak  Allowance  Peak period
      Iris   504,000  504,000  3,600,000  2024-03-29/2027-03-28
      Marsh  504,000  504,000  3,600,000  2024-03-29/2027-03-28

    Needs attention
      Alcove stands empty from 2027-03-01 to 2027-03-29 (24 open days).

    """
  expect run("plan -", room) == CommandResult { stdout: expected }
}

// The hall's wall approves only Iris. It's listed after an alcove, whose gallery is shut until
// June.
fn hall_and_annex(alcove_approves: List<Text>) -> Room {
  Room {
    dates: "2027-03-02/2027-06-28",
    galleries: [Gallery { name: "Annex", closures: ["2027-03-01/2027-05-31"] }, Gallery {}],
    cases: [
      Case { name: "Alcove", gallery: "Annex", approved: alcove_approves },
      Case { name: "Wall", approved: ["Iris"] },
    ],
    objects: alcove_approves.map(name => object(name, lux_hours: 50_000, years: 5, rest_days: 365)),
  }
}

test "a case in a shut gallery waits until a week before it reopens" with scenarios {
  expected = """
    Plan for 2027-03-02/2027-06-28. Light is in lux-minutes.

    Alcove   Up          Down        Last safe day    Light
      Marsh  2027-05-25  2027-06-28  -              504,000

    Wall    Up          Down        Last safe day      Light
      Iris  2027-03-02  2027-06-28  -              2,142,000

    Objects    Planned       Peak  Allowance  Peak period
      Iris   2,142,000  2,142,000  3,000,000  2022-06-28/2027-06-27
      Marsh    504,000    504,000  3,000,000  2022-06-28/2027-06-27

    Needs attention
      Alcove stands empty from 2027-03-02 to 2027-05-24 (0 open days).

    """
  expect run("plan -", hall_and_annex(alcove_approves: ["Iris", "Marsh"]))
    == CommandResult { stdout: expected }
}

test "a shut gallery doesn't take an object that an open one needs" with scenarios {
  expected = """
    Plan for 2027-03-02/2027-06-28. Light is in lux-minutes.

    Alcove  Up  Down  Last safe day  Light

    Wall    Up          Down        Last safe day      Light
      Iris  2027-03-02  2027-06-28  -              2,142,000

    Objects    Planned       Peak  Allowance  Peak period
      Iris   2,142,000  2,142,000  3,000,000  2022-06-28/2027-06-27

    Needs attention
      Alcove stands empty from 2027-03-02 to 2027-06-28 (24 open days).

    """
  expect run("plan -", hall_and_annex(alcove_approves: ["Iris"]))
    == CommandResult { stdout: expected }
}
