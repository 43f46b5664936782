// Runs the real main on a simulated machine. The tests here use the example that README.md shows,
// and those in src/command/ take one subject each.
import server/scenarios { CommandResult, run_command }
import ./rooms { Room }

// Runs the command on a new machine, which has only these files.
pub fn run_with(arguments: Str, input: Str = "", files: [(Str, [u8])] = []) -> CommandResult {
  var ended = CommandResult {}
  scenarios.run(main, autostart: false, files: files, scene: () => {
    ended = run_command(arguments, input)
  })

  ended
}

// Runs the command with the room's JSON as its standard input.
pub fn run(arguments: Str, room: Room) -> CommandResult {
  run_with(arguments, input: json.encode(room))
}

pub fn refusal(message: Str) -> CommandResult {
  CommandResult { exit_code: 2, stderr: "light-budget: {message}\n" }
}

const example: [u8] = embed "../examples/print-room.json"

// Runs the command with the example in room.json.
fn run_on_example(arguments: Str) -> CommandResult {
  run_with(arguments, files: [("room.json", example)])
}

fn example_room() -> Room { json.decode_strict<Room>(example) }

test "a plan is printed as tables, and then what needs attention" with scenarios {
  expected = """
    Plan for 2027-03-01/2028-02-28. Light is in lux-minutes.

    Watercolors       Up          Down        Last safe day      Light
      Harbor at Dawn  2027-01-04  2027-05-31  2027-06-02     2,938,800
      Iris Study      2027-05-31  2027-09-13  2027-09-17     2,238,000
      Salt Marsh      2027-09-13  2028-02-28  -              3,261,000

    Textiles     Up          Down        Last safe day      Light
      Silk Robe  2027-03-01  2027-07-05  2027-07-07     2,115,600
      Sampler    2027-08-09  2028-02-28  -              3,261,600

    Objects             Planned       Peak  Allowance  Peak period
      Harbor at Dawn  1,834,800  2,938,800  3,000,000  2022-06-01/2027-05-31
      Iris Study      2,238,000  4,398,000  4,500,000  2022-09-14/2027-09-13
      Salt Marsh      3,261,000  3,261,000  4,500,000  2023-03-01/2028-02-28
      Silk Robe       2,115,600  2,115,600  2,160,000  2024-07-06/2027-07-05
      Sampler         3,261,600  4,288,800  5,400,000  2025-03-01/2028-02-28

    Needs attention
      Textiles stands empty from 2027-07-06 to 2027-08-08 (30 open days).

    """
  expect run_on_example("plan room.json") == CommandResult { stdout: expected }
}

test "a plan is printed as JSON" with scenarios {
  printed = json.parse(run_on_example("plan room.json --json").stdout)
  textiles = printed.at("cases").item(1)

  // By 2027-07-04 the robe has had 18 weeks of 112,800 lux-minutes, five late Fridays of 9,600 and
  // the event's 25,200. Monday adds 12,000, and Tuesday and Wednesday 16,800 each.
  robe = textiles.at("displays").item(0)
  expect robe.at("down").text() == "2027-07-05"
  expect robe.at("last_safe_day").text() == "2027-07-07"
  expect robe.at("lux_minutes").int() == 18 * 112_800 + 5 * 9600 + 25_200 + 12_000

  // The sampler's rest ends on 2027-08-03, so it goes up on the next Monday.
  expect textiles.at("empty").item(0).at("dates").text() == "2027-07-06/2027-08-08"
  expect textiles.at("empty").item(0).at("open_days").int() == 30
}

test "a plan with nothing to flag says so" with scenarios {
  expect run("plan -", Room { ..example_room(), dates: "2027-03-01/2027-07-05" }).stdout
    .ends_with("\nNo case stands empty.\n")
  expect run("plan -", Room { ..example_room(), dates: "2027-03-01/2027-07-09" }).stdout
    .ends_with("Textiles stands empty from 2027-07-06 to 2027-07-09 (4 open days).\n")
}

test "one object's deadline is printed as text or as JSON" with scenarios {
  question = "deadline room.json --object Sampler --case Watercolors"
  expect run_on_example("{question} --up 2027-08-09").stdout
    == "Sampler can stay up until the plan ends on 2028-02-28.\n"
      + "From 2027-08-09 until then, it gets 3,987,000 lux-minutes.\n"
  expect run_on_example("{question} --up 2027-08-09 --json").stdout.contains(`"down": "2028-02-28"`)
  expect run_on_example(question) == refusal("the object hasn't had its rest by that day")
}

// The example from Tuesday, 2027-03-02, with this allowance for Harbor at Dawn. It's showing, and
// has had 18,600 lux-hours by then.
fn harbor_allowed(lux_hours: Int) -> Room {
  var room = Room { ..example_room(), dates: "2027-03-02/2028-02-28" }
  room.objects[0].allowance.lux_hours = lux_hours
  room
}

test "an object that can't wait for a closed day is flagged" with scenarios {
  short = run("plan -", harbor_allowed(lux_hours: 19_300)).stdout
  expect short.contains(
    "can't last until a closed day. Take it out of Watercolors by the end of 2027-03-03."
  )
  expect short.contains("Watercolors stands empty from 2027-03-04 to 2027-03-07 (4 open days).")

  spent = run("plan -", harbor_allowed(lux_hours: 18_600)).stdout
  expect spent.contains("Take it out of Watercolors before the plan starts.")
  expect not spent.contains("over its allowance")

  over = run("plan -", harbor_allowed(lux_hours: 18_599)).stdout
  expect over.contains("Harbor at Dawn is over its allowance from light that it had before")
}

test "a deadline says why the object comes down when it does" with scenarios {
  (lux_hours, outcome) = each(
    (50_000, "on 2027-05-31, the last closed day that it can reach."),
    (19_300, "on 2027-03-03, since it can't last until a closed day."),
    (18_600, "before the plan starts."),
  )
  question = `deadline - --object "Harbor at Dawn" --case Watercolors`
  expect run(question, harbor_allowed(lux_hours)).stdout
    .starts_with("Harbor at Dawn must come down {outcome}\n")
}

test "input that can't be used is refused, with the reason" with scenarios {
  expect run_on_example("plan gone.json") == refusal(`"gone.json": no such file or folder`)

  var negative = example_room()
  negative.cases[1].lux = -1
  expect run("plan -", negative) == refusal(`"cases[1].lux": must be 0 to 200000`)

  var unknown = example_room()
  unknown.cases[1].approved = ["Silk Robe", "Shawl"]
  expect run("plan -", unknown) == refusal(`no object is named "Shawl"`)
}
