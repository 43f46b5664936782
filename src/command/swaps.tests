// When cases are filled and emptied, and which of them gets an object that several want.
import server/scenarios { CommandResult }
import ../main { run }
import ../rooms { Case, Gallery, Room, object }

// The hall's wall approves only Iris. It's listed after an alcove, whose gallery is shut until
// June.
fn hall_and_annex(alcove_approves: List<Text>) -> Room {
  Room {
    dates: "2027-03-02/2027-06-28",
    galleries: [Gallery { name: "Annex", closures: ["2027-03-01/2027-05-31"] }, Gallery {}],
    cases: [
      Case { name: "Alcove", gallery: "Annex", approved: alcove_approves },
      Case { name: "Wall", approved: ["Iris"] },
    ],
    objects: alcove_approves.map(name => object(name, lux_hours: 50_000, years: 5, rest_days: 365)),
  }
}

test "a case in a shut gallery waits until a week before it reopens" with scenarios {
  expected = """
    Plan for 2027-03-02/2027-06-28. Light is in lux-minutes.

    Alcove   Up          Down        Last safe day    Light
      Marsh  2027-05-25  2027-06-28  -              504,000

    Wall    Up          Down        Last safe day      Light
      Iris  2027-03-02  2027-06-28  -              2,142,000

    Objects    Planned       Peak  Allowance  Peak period
      Iris   2,142,000  2,142,000  3,000,000  2022-06-28/2027-06-27
      Marsh    504,000    504,000  3,000,000  2022-06-28/2027-06-27

    Needs attention
      Alcove stands empty from 2027-03-02 to 2027-05-24 (0 open days).

    """
  expect run("plan -", hall_and_annex(alcove_approves: ["Iris", "Marsh"]))
    == CommandResult { stdout: expected }
}

test "a shut gallery doesn't take an object that an open one needs" with scenarios {
  expected = """
    Plan for 2027-03-02/2027-06-28. Light is in lux-minutes.

    Alcove  Up  Down  Last safe day  Light

    Wall    Up          Down        Last safe day      Light
      Iris  2027-03-02  2027-06-28  -              2,142,000

    Objects    Planned       Peak  Allowance  Peak period
      Iris   2,142,000  2,142,000  3,000,000  2022-06-28/2027-06-27

    Needs attention
      Alcove stands empty from 2027-03-02 to 2027-06-28 (24 open days).

    """
  expect run("plan -", hall_and_annex(alcove_approves: ["Iris"]))
    == CommandResult { stdout: expected }
}
