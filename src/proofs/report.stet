// Why a report of a plan that keeps the rules does no harm. `no_harm_is_done` names the lemma for
// each rule in specs/harm.stet, and those are in report/, by subject. The rest of this file pairs
// the report's displays with the plan's turns, which all of them rely on.
part of report

// What most of the lemmas start from: the report tells of a plan that keeps the rules, for a setup
// that follows the description.
spec fn is_made_by(report: Report, exhibition: Exhibition, setup: Setup, plan: Plan) -> Bool {
  setup.follows(exhibition) and plan.keeps_rules(setup) and report.tells(plan)
}

proof fn no_harm_is_done(report: Report, exhibition: Exhibition, setup: Setup, plan: Plan) {
  require is_made_by(report, exhibition, setup, plan) and has_possible_loans(exhibition)
  claim report.keeps_allowances(exhibition) by {
    allowances_are_kept(report, exhibition, setup, plan)
  }

  claim every at, object in exhibition.objects { report.keeps_rest(exhibition, object) } by {
    rest_is_kept(report, exhibition, setup, plan, at)
  }

  claim every at, object in exhibition.objects { report.spares_loans(exhibition, object) } by {
    loans_are_spared(report, exhibition, setup, plan, at)
  }

  claim every at, object in exhibition.objects {
    report.lists_loans(exhibition, object, report.objects[at])
  } by {
    loans_are_listed(report, exhibition, setup, plan, at)
  }

  claim every at, object in exhibition.objects {
    report.objects[at].over_before_plan == report.is_over_before_plan(exhibition, object)
  } by {
    past_light_is_flagged(report, exhibition, setup, plan, at)
  }

  claim every at, object in exhibition.objects { report.flags_short_rests(object) } by {
    // No display comes too soon after a loan, so only a past display can leave one short of rest.
    loans_are_spared(report, exhibition, setup, plan, at)
    short_rests_are_flagged(report, exhibition, setup, plan, at)
  }

  claim every at, case in report.cases { case.keeps_case(exhibition, exhibition.cases[at]) } by {
    case_is_kept(report, exhibition, setup, plan, at)
  }

  claim every at, case in report.cases {
    case.keeps_days_off(exhibition, exhibition.cases[at])
  } by {
    days_off_are_kept(report, exhibition, setup, plan, at)
  }

  claim every at, case in report.cases {
    every i, shown in case.displays { shown.flags_days_off(exhibition, exhibition.cases[at]) }
  } by {
    days_off_are_flagged(report, exhibition, setup, plan, at, i)
  }
}

// Whether the display is this turn, in a case that's lit as described for all of the turn's days.
spec fn is_told(
  shown: DisplayReport,
  exhibition: Exhibition,
  details: CaseDetails,
  case: Frozen<Case>,
  turn: Turn,
) -> Bool {
  exhibition.objects.get(turn.object) is some(object)
    and shown.object == object.name
    and shown.runs_for(turn.stay.days)
    and is_lit_as(case, exhibition, details, turn.stay.days)
}

proof fn turns_are_told(
  report: Report,
  exhibition: Exhibition,
  setup: Setup,
  plan: Plan,
  case: Int,
) {
  require is_made_by(report, exhibition, setup, plan) and 0 <= case < report.cases.size

  spec turns = plan.cases[case].rotation.turns
  claim report.cases[case].displays.size == turns.size
    and exhibition.case_named(report.cases[case].name) == exhibition.cases[case]
  claim every i, turn in turns {
    is_told(
      report.cases[case].displays[i],
      exhibition,
      exhibition.cases[case],
      plan.cases[case].case,
      turn,
    )
  }

  slot = setup.slots[case]
  prove slot.follows(exhibition, exhibition.cases[case]) and slot.case == plan.cases[case].case
  prove every turn in turns {
    (slot.showing?.since else exhibition.dates.first) <= turn.stay.days.first
      and turn.stay.days.last <= exhibition.dates.last
  }
}

// The object's displays are just its turns, with the same days.
proof fn displays_match_turns(
  report: Report,
  exhibition: Exhibition,
  setup: Setup,
  plan: Plan,
  object: Int,
) {
  require is_made_by(report, exhibition, setup, plan) and 0 <= object < exhibition.objects.size
  claim every at, case in report.cases {
    turns = plan.cases[at].rotation.turns
    case.displays.size == turns.size and every i, shown in case.displays {
      (shown.object == exhibition.objects[object].name) == (turns[i].object == object)
        and shown.runs_for(turns[i].stay.days)
    }
  } by {
    turns_are_told(report, exhibition, setup, plan, at)
  }
}
