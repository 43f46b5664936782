// Why objects go up and come down on the days that they may, and why days off are flagged rightly.
part of report

proof fn case_is_kept(report: Report, exhibition: Exhibition, setup: Setup, plan: Plan, case: Int) {
  require is_made_by(report, exhibition, setup, plan) and 0 <= case < report.cases.size
  claim report.cases[case].keeps_case(exhibition, exhibition.cases[case])

  details = exhibition.cases[case]
  slot = setup.slots[case]
  turns = plan.cases[case].rotation.turns
  displays = report.cases[case].displays
  turns_are_told(report, exhibition, setup, plan, case)
  prove slot.follows(exhibition, details) and slot.case == plan.cases[case].case
  prove every i, shown in displays {
    if i > 0 or details.showing is none {
      shown.is_allowed(exhibition, details, displays[0]) and shown.is_seen_soon(exhibition, details)
    }
  } by {
    opens_during_stay(plan, slot, turns, turns[i])
  }

  prove every day: Day {
    is_filled(turns, day) == any shown in displays { shown.is_up_between(day, day) }
  }
}

// The gallery opens within a week, and the object lasts through an open day, so through that one.
proof fn opens_during_stay(plan: Plan, slot: Slot, turns: [Turn], turn: Turn) {
  require plan.is_hung(slot, turns, turn)
  require plan.objects[turn.object].budget.plan == plan.dates

  spec days = turn.stay.days
  claim any day in days.first..days.first + 8 {
    day <= days.last and not slot.case.calendar.is_closed(day)
  }
}

proof fn days_off_are_kept(
  report: Report,
  exhibition: Exhibition,
  setup: Setup,
  plan: Plan,
  case: Int,
) {
  require is_made_by(report, exhibition, setup, plan) and 0 <= case < report.cases.size
  claim report.cases[case].keeps_days_off(exhibition, exhibition.cases[case])

  turns_are_told(report, exhibition, setup, plan, case)

  // A turn that the plan starts goes up on a hanging day, and every turn ends at its deadline.
  prove every turn in plan.cases[case].rotation.turns {
    calendar = plan.cases[case].case.calendar
    days = turn.stay.days
    (days.first < plan.dates.first or not calendar.is_off(days.first))
      and (days.last < plan.dates.first
        or days.last >= plan.dates.last
        or not calendar.is_off(days.last))
  }
}

proof fn days_off_are_flagged(
  report: Report,
  exhibition: Exhibition,
  setup: Setup,
  plan: Plan,
  case: Int,
  i: Int,
) {
  require is_made_by(report, exhibition, setup, plan) and 0 <= case < report.cases.size
  require 0 <= i < report.cases[case].displays.size

  spec shown = report.cases[case].displays[i]
  claim shown.flags_days_off(exhibition, exhibition.cases[case])

  slot = setup.slots[case]
  turn = plan.cases[case].rotation.turns[i]
  object = plan.objects[turn.object]
  history = if i == 0 and slot.showing is not none {
    setup.objects[turn.object].budget.history()
  } else {
    object.budget.before(turn.stay.days.first)
  }

  same_days_off(shown, exhibition, exhibition.cases[case], slot.case, object, history, turn.stay)
}

internal proof fn same_days_off(
  shown: DisplayReport,
  exhibition: Exhibition,
  details: CaseDetails,
  case: Frozen<Case>,
  object: Object,
  history: History,
  stay: Stay,
) {
  require history.plan == exhibition.dates and is_lit_as(case, exhibition, details, history.plan)
  require history.is_longest_stay(case, stay.days.first, stay)
  require shown.tells(object, case, stay) and object.budget.plan == history.plan
  claim shown.flags_days_off(exhibition, details)
}
