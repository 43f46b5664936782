// Compares what the command prints with the library's report, on generated exhibitions.
import json
import server/scenarios
import ../exhibition { Exhibition }
import ../main { run_with }
import ../report { ObjectReport, Report }
import ../samples { lending_exhibition, random_exhibition, with_days_off, with_earlier_lux }

fn sample_room(seed: u64) -> Exhibition {
  match each(0..3) {
    0 => random_exhibition(seed, step: 1)
    1 => lending_exhibition(seed, step: 30)
    else => with_earlier_lux(with_days_off(lending_exhibition(seed, step: 30), seed), seed)
  }
}

test "the JSON that's printed is the library's report of the description" (seed: u64)
    with scenarios {
  room = sample_room(seed)
  printed = run_with("plan - --json", input: json.encode(room)).stdout
  expect json.decode_strict<Report>(printed) == report.plan(room)
}

// The lines that a report should print, without their indents and with one space between columns.
fn expected_lines(plan: Report) -> List<Text> {
  var lines: List<Text> = ["Plan for {plan.dates}. Light is in lux-minutes.", ""]
  for case in plan.cases {
    lines.push("{case.name} Up Down Last safe day Light")
    for shown in case.displays {
      last_safe = shown.last_safe_day.map(day => "{day}") else "-"
      lines.push("{shown.object} {shown.up} {shown.down} {last_safe} {shown.lux_minutes}")
    }

    lines.push("")
  }

  lines.push("Objects Planned Peak Allowance Peak period")
  for row in plan.objects {
    lines.push("{row.name} {row.planned} {row.peak} {row.allowance} {row.peak_period}")
  }

  loans = plan.objects.flat_map(row => row.loans.map(loan => {
    "{row.name} {loan.to} {loan.dates} {loan.lux_minutes} {loan.peak}"
  }))

  if not loans.is_empty() { lines.append(["", "Loans To Dates Light Peak"] + loans) }

  flags = expected_flags(plan)
  lines + ["", if flags.is_empty() { "No case stands empty." } else { "Needs attention" }] + flags
}

fn expected_flags(plan: Report) -> List<Text> {
  var flags = plan.objects.filter(row => row.over_before_plan).map(row => {
    "{row.name} is over its allowance from light that it had before the plan."
  })

  for case in plan.cases {
    for shown in case.displays {
      if shown.rest_days_short is some(days) {
        plural = if days == 1 { "" } else { "s" }
        flags.push("{shown.object} went up {days} day{plural} before its rest was over.")
      }

      take_out = "Take it out of {case.name}"
      (closed_day, reach) = if shown.blocked_by_days_off {
        ("closed day that isn't a day off", "can only reach days off")
      } else {
        ("closed day", "can't take another day")
      }

      if shown.ending is :open_day {
        flags.push(
          "{shown.object} can't last until a {closed_day}. {take_out} by the end of {shown.down}."
        )
      } else if shown.ending is :before_start {
        flags.push("{shown.object} {reach}. {take_out} before the plan starts.")
      }
    }

    for shown in case.displays {
      if shown.early_for is some(to) {
        flags.push("{shown.object} comes down early on {shown.down} for its loan to {to}.")
      }
    }

    for gap in case.empty {
      dates = "{gap.dates}"
      days = if dates.has('/') { "from " + dates.replace("/", " to ") } else { "on {dates}" }
      plural = if gap.open_days == 1 { "" } else { "s" }
      flags.push("{case.name} stands empty {days} ({gap.open_days} open day{plural}).")
    }
  }

  flags + plan.objects.flat_map(expected_loan_flags)
}

fn expected_loan_flags(row: ObjectReport) -> List<Text> {
  var flags = List<Text>()
  for loan in row.loans {
    if loan.rest_days_short is some(days) {
      plural = if days == 1 { "" } else { "s" }
      flags.push("{row.name} goes to {loan.to} {days} day{plural} before its rest is over.")
    }

    excess = loan.peak - row.allowance
    if excess > 0 {
      plural = if excess == 1 { "" } else { "s" }
      flags.push("{row.name} goes {excess} lux-minute{plural} over its allowance at {loan.to}.")
    }
  }

  flags
}

test "the text that's printed has every display, total and empty stretch" (seed: u64)
    with scenarios {
  room = sample_room(seed)
  printed = run_with("plan -", input: json.encode(room)).stdout.replace(",", "")
  expect printed.lines().map(line => line.words().list().join(" "))
    == expected_lines(report.plan(room))
}
