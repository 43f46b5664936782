// These tests run the real main on a simulated machine.
import server/scenarios { CommandResult, run_command }
import ./exhibition { Exhibition }
import ./report { ObjectReport, Report }
import ./rooms { Room }
import ./samples { lending_exhibition, random_exhibition, with_days_off, with_earlier_lux }

const example: [u8] = embed "../examples/print-room.json"

fn example_text() -> Text { example.utf8_lossy() }

fn with_tool(scene: fn()) {
  scenarios.run(main, autostart: false, files: [("room.json", example_text())], scene)
}

// Runs the command with the room's JSON as its standard input.
pub fn run(arguments: Str, room: Room) -> CommandResult {
  var ended = CommandResult {}
  scenarios.run(main, autostart: false, scene: () => {
    ended = run_command(arguments, input: json.encode(room))
  })

  ended
}

pub fn refusal(message: Str) -> CommandResult {
  CommandResult { exit_code: 2, stderr: "light-budget: {message}\n" }
}

test "a plan is printed as JSON" with scenarios {
  with_tool(() => {
    printed = json.parse(run_command("plan room.json --json").stdout)
    textiles = printed.at("cases").item(1)

    // By 2027-07-04 the robe has had 18 weeks of 112,800 lux-minutes, five late Fridays of 9,600
    // and the event's 25,200. Monday adds 12,000, and Tuesday and Wednesday 16,800 each.
    robe = textiles.at("displays").item(0)
    expect robe.at("down").text() == "2027-07-05"
    expect robe.at("last_safe_day").text() == "2027-07-07"
    expect robe.at("lux_minutes").int() == 18 * 112_800 + 5 * 9600 + 25_200 + 12_000

    // The sampler's rest ends on 2027-08-03, so it goes up on the next Monday.
    expect textiles.at("empty").item(0).at("dates").text() == "2027-07-06/2027-08-08"
    expect textiles.at("empty").item(0).at("open_days").int() == 30
  })
}

test "input that can't be used is refused, with the reason" with scenarios {
  with_tool(() => {
    expect run_command("plan gone.json") == refusal(`"gone.json": no such file or folder`)
    expect run_command("plan -", input: example_text().replace(`"lux": 40`, `"lux": -1`))
      == refusal(`"cases[1].lux": must be 0 to 200000`)
    expect run_command("plan -", input: example_text().replace(`"Sampler"]`, `"Shawl"]`))
      == refusal(`no object is named "Shawl"`)
  })
}

test "a plan is printed as tables, and then what needs attention" with scenarios {
  expected = """
    Plan for 2027-03-01/2028-02-28. Light is in lux-minutes.

    Watercolors       Up          Down        Last safe day      Light
      Harbor at Dawn  2027-01-04  2027-05-31  2027-06-02     2,938,800
      Iris Study      2027-05-31  2027-09-13  2027-09-17     2,238,000
      Salt Marsh      2027-09-13  2028-02-28  -              3,261,000

    Textiles     Up          Down        Last safe day      Light
      Silk Robe  2027-03-01  2027-07-05  2027-07-07     2,115,600
      Sampler    2027-08-09  2028-02-28  -              3,261,600

    Objects             Planned       Peak  Allowance  Peak period
      Harbor at Dawn  1,834,800  2,938,800  3,000,000  2022-06-01/2027-05-31
      Iris Study      2,238,000  4,398,000  4,500,000  2022-09-14/2027-09-13
      Salt Marsh      3,261,000  3,261,000  4,500,000  2023-03-01/2028-02-28
      Silk Robe       2,115,600  2,115,600  2,160,000  2024-07-06/2027-07-05
      Sampler         3,261,600  4,288,800  5,400,000  2025-03-01/2028-02-28

    Needs attention
      Textiles stands empty from 2027-07-06 to 2027-08-08 (30 open days).

    """
  with_tool(() => expect run_command("plan room.json") == CommandResult { stdout: expected })
}

test "an object that can't wait for a closed day is flagged" with scenarios {
  // By the plan's start, which is now a Tuesday, the harbor has had 18,600 lux-hours.
  tuesday = example_text().replace("2027-03-01/", "2027-03-02/")
  with_tool(() => {
    short = run_command("plan -", input: tuesday.replace("50000", "19300")).stdout
    expect short.contains(
      "can't last until a closed day. Take it out of Watercolors by the end of 2027-03-03."
    )
    expect short.contains("Watercolors stands empty from 2027-03-04 to 2027-03-07 (4 open days).")

    spent = run_command("plan -", input: tuesday.replace("50000", "18600")).stdout
    expect spent.contains("Take it out of Watercolors before the plan starts.")
    expect not spent.contains("over its allowance")

    over = run_command("plan -", input: tuesday.replace("50000", "18599")).stdout
    expect over.contains("Harbor at Dawn is over its allowance from light that it had before")
  })
}

test "one object's deadline is printed as text or as JSON" with scenarios {
  question = "deadline room.json --object Sampler --case Watercolors"
  with_tool(() => {
    expect run_command("{question} --up 2027-08-09").stdout
      == "Sampler can stay up until the plan ends on 2028-02-28.\n"
        + "From 2027-08-09 until then, it gets 3,987,000 lux-minutes.\n"
    expect run_command("{question} --up 2027-08-09 --json").stdout.contains(`"down": "2028-02-28"`)
    expect run_command(question) == refusal("the object hasn't had its rest by that day")
  })
}

test "a deadline says why the object comes down when it does" with scenarios {
  (lux_hours, outcome) = each(
    ("50000", "on 2027-05-31, the last closed day that it can reach."),
    ("19300", "on 2027-03-03, since it can't last until a closed day."),
    ("18600", "before the plan starts."),
  )
  room = example_text().replace("2027-03-01/", "2027-03-02/").replace("Harbor at Dawn", "Harbor")
  with_tool(() => {
    question = "deadline - --object Harbor --case Watercolors"
    answer = run_command(question, input: room.replace("50000", lux_hours))
    expect answer.stdout.starts_with("Harbor must come down {outcome}\n")
  })
}

test "a plan with nothing to flag says so" with scenarios {
  spring = example_text().replace("2028-02-28", "2027-07-05")
  with_tool(() => {
    expect run_command("plan -", input: spring).stdout.ends_with("\nNo case stands empty.\n")
    expect run_command("plan -", input: spring.replace("2027-07-05", "2027-07-09")).stdout
      .ends_with("Textiles stands empty from 2027-07-06 to 2027-07-09 (4 open days).\n")
  })
}

fn sample_room(seed: u64) -> Exhibition {
  match each(0..3) {
    0 => random_exhibition(seed, step: 1)
    1 => lending_exhibition(seed, step: 30)
    else => with_earlier_lux(with_days_off(lending_exhibition(seed, step: 30), seed), seed)
  }
}

test "the JSON that's printed is the library's report of the description" (seed: u64)
    with scenarios {
  room = sample_room(seed)
  with_tool(() => {
    printed = run_command("plan - --json", input: json.encode(room)).stdout
    expect json.decode_strict<Report>(printed) == report.plan(room)
  })
}

// The lines that a report should print, without their indents and with one space between columns.
fn expected_lines(plan: Report) -> List<Text> {
  var lines: List<Text> = ["Plan for {plan.dates}. Light is in lux-minutes.", ""]
  for case in plan.cases {
    lines.push("{case.name} Up Down Last safe day Light")
    for shown in case.displays {
      last_safe = shown.last_safe_day.map(day => "{day}") else "-"
      lines.push("{shown.object} {shown.up} {shown.down} {last_safe} {shown.lux_minutes}")
    }

    lines.push("")
  }

  lines.push("Objects Planned Peak Allowance Peak period")
  for row in plan.objects {
    lines.push("{row.name} {row.planned} {row.peak} {row.allowance} {row.peak_period}")
  }

  loans = plan.objects.flat_map(row => row.loans.map(loan => {
    "{row.name} {loan.to} {loan.dates} {loan.lux_minutes} {loan.peak}"
  }))

  if not loans.is_empty() { lines.append(["", "Loans To Dates Light Peak"] + loans) }

  flags = expected_flags(plan)
  lines + ["", if flags.is_empty() { "No case stands empty." } else { "Needs attention" }] + flags
}

fn expected_flags(plan: Report) -> List<Text> {
  var flags = plan.objects.filter(row => row.over_before_plan).map(row => {
    "{row.name} is over its allowance from light that it had before the plan."
  })

  for case in plan.cases {
    for shown in case.displays {
      if shown.rest_days_short is some(days) {
        plural = if days == 1 { "" } else { "s" }
        flags.push("{shown.object} went up {days} day{plural} before its rest was over.")
      }

      take_out = "Take it out of {case.name}"
      (closed_day, reach) = if shown.blocked_by_days_off {
        ("closed day that isn't a day off", "can only reach days off")
      } else {
        ("closed day", "can't take another day")
      }

      if shown.ending is :open_day {
        flags.push(
          "{shown.object} can't last until a {closed_day}. {take_out} by the end of {shown.down}."
        )
      } else if shown.ending is :before_start {
        flags.push("{shown.object} {reach}. {take_out} before the plan starts.")
      }
    }

    for shown in case.displays {
      if shown.early_for is some(to) {
        flags.push("{shown.object} comes down early on {shown.down} for its loan to {to}.")
      }
    }

    for gap in case.empty {
      dates = "{gap.dates}"
      days = if dates.has('/') { "from " + dates.replace("/", " to ") } else { "on {dates}" }
      plural = if gap.open_days == 1 { "" } else { "s" }
      flags.push("{case.name} stands empty {days} ({gap.open_days} open day{plural}).")
    }
  }

  flags + plan.objects.flat_map(expected_loan_flags)
}

fn expected_loan_flags(row: ObjectReport) -> List<Text> {
  var flags = List<Text>()
  for loan in row.loans {
    if loan.rest_days_short is some(days) {
      plural = if days == 1 { "" } else { "s" }
      flags.push("{row.name} goes to {loan.to} {days} day{plural} before its rest is over.")
    }

    excess = loan.peak - row.allowance
    if excess > 0 {
      plural = if excess == 1 { "" } else { "s" }
      flags.push("{row.name} goes {excess} lux-minute{plural} over its allowance at {loan.to}.")
    }
  }

  flags
}

test "the text that's printed has every display, total and empty stretch" (seed: u64)
    with scenarios {
  room = sample_room(seed)
  with_tool(() => {
    printed = run_command("plan -", input: json.encode(room)).stdout.replace(",", "")
    expect printed.lines().map(line => line.words().list().join(" "))
      == expected_lines(report.plan(room))
  })
}
