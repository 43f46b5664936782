// Lays out a report as plain text.
import printf
import unicode
import ./days { date_of }
import ./report { CaseReport, DisplayReport, Gap, LoanReport, ObjectReport, Report }

pub fn plan_text(report: Report) -> Text {
  var sections: List<Text> = ["Plan for {report.dates}. Light is in lux-minutes.\n"]
  for case in report.cases { sections.push(case_table(case)) }
  sections.push(object_table(report.objects))
  if report.objects.any(object => not object.loans.is_empty()) {
    sections.push(loan_table(report.objects))
  }

  sections.push(warnings(report))
  sections.join("\n")
}

pub fn deadline_text(display: DisplayReport) -> Text {
  outcome = match display.ending {
    :end_of_plan => "can stay up until the plan ends on {display.down}."
    :closed_day => "must come down on {display.down}, the last closed day that it can reach{unless_off(display)}."
    :open_day => "must come down on {display.down}, since it can't last until a closed day{unless_off(display)}."
    :before_start if display.blocked_by_days_off =>
      "must come down before the plan starts, since it can only reach days off."
    :before_start => "must come down before the plan starts."
  }

  object = printf.replace_control_chars(display.object)
  light = display.lux_minutes.with_commas()
  var answer = "{object} {outcome}\nFrom {display.up} until then, it gets {light} lux-minutes.\n"
  for warning in [early_for_loan(display), short_rest(display)] {
    if warning is some(line) { answer.add("{printf.replace_control_chars(line)}\n") }
  }

  answer
}

fn case_table(case: CaseReport) -> Text {
  var rows: List<List<Text>> = [[case.name, "Up", "Down", "Last safe day", "Light"]]
  for display in case.displays {
    rows.push([
      "  {display.object}",
      "{display.up}",
      "{display.down}",
      if display.last_safe_day is some(day) { "{day}" } else { "-" },
      display.lux_minutes.with_commas(),
    ])
  }

  unicode.format_table(rows, [:left, :left, :left, :left, :right])
}

fn object_table(objects: [ObjectReport]) -> Text {
  var rows: List<List<Text>> = [["Objects", "Planned", "Peak", "Allowance", "Peak period"]]
  for object in objects {
    rows.push([
      "  {object.name}",
      object.planned.with_commas(),
      object.peak.with_commas(),
      object.allowance.with_commas(),
      "{object.peak_period}",
    ])
  }

  unicode.format_table(rows, [:left, :right, :right, :right])
}

fn loan_table(objects: [ObjectReport]) -> Text {
  var rows: List<List<Text>> = [["Loans", "To", "Dates", "Light", "Peak"]]
  for object in objects {
    for loan in object.loans {
      rows.push([
        "  {object.name}",
        loan.to,
        "{loan.dates}",
        loan.lux_minutes.with_commas(),
        loan.peak.with_commas(),
      ])
    }
  }

  unicode.format_table(rows, [:left, :left, :left, :right, :right])
}

fn warnings(report: Report) -> Text {
  var lines = List<Text>()
  for object in report.objects {
    if object.over_before_plan {
      lines.push("{object.name} is over its allowance from light that it had before the plan.")
    }
  }

  for case in report.cases {
    lines.append(case.displays.filter_map(short_rest))
    lines.append(case.displays.filter_map(display => early_removal(case.name, display)))
    lines.append(case.displays.filter_map(early_for_loan))
    lines.append(case.empty.map(gap => empty_stretch(case.name, gap)))
  }

  for object in report.objects {
    for loan in object.loans { lines.append(loan_warnings(object, loan)) }
  }

  if lines.is_empty() { return "No case stands empty.\n" }
  "Needs attention\n" + lines.map(line => "  {printf.replace_control_chars(line)}\n").join("")
}

fn short_rest(display: DisplayReport) -> Text? {
  days = try display.rest_days_short
  "{display.object} went up {days.with_noun("day")} before its rest was over."
}

fn early_removal(case: Str, display: DisplayReport) -> Text? {
  match display.ending {
    :end_of_plan | :closed_day => none
    :open_day => "{display.object} can't last until a closed day{unless_off(display)}. "
      + "Take it out of {case} by the end of {display.down}."
    :before_start if display.blocked_by_days_off =>
      "{display.object} can only reach days off. Take it out of {case} before the plan starts."
    :before_start =>
      "{display.object} can't take another day. Take it out of {case} before the plan starts."
  }
}

// The words that follow a mention of a closed day.
fn unless_off(display: DisplayReport) -> Str {
  if display.blocked_by_days_off { " that isn't a day off" } else { "" }
}

fn early_for_loan(display: DisplayReport) -> Text? {
  borrower = try display.early_for
  "{display.object} comes down early, on {display.down}, for its loan to {borrower}."
}

fn empty_stretch(case: Str, gap: Gap) -> Text {
  open_days = gap.open_days.with_noun("open day", "open days")
  dates = if gap.dates.day_count() == 1 {
    "on {gap.dates}"
  } else {
    "from {date_of(gap.dates.first)} to {date_of(gap.dates.last)}"
  }

  "{case} stands empty {dates} ({open_days})."
}

fn loan_warnings(object: ObjectReport, loan: LoanReport) -> List<Text> {
  var lines = List<Text>()
  if loan.rest_days_short is some(days) {
    lines.push("{object.name} goes to {loan.to} {days.with_noun("day")} before its rest is over.")
  }

  if loan.peak > object.allowance {
    excess = (loan.peak - object.allowance).with_noun("lux-minute")
    lines.push("{object.name} goes {excess} over its allowance at {loan.to}.")
  }

  lines
}
