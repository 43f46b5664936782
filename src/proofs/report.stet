// Why a report of a plan that keeps the rules does no harm.
part of report

spec fn is_made_by(report: Report, exhibition: Exhibition, setup: Setup, plan: Plan) -> Bool {
  setup.follows(exhibition) and plan.keeps_rules(setup) and report.tells(plan)
}

proof fn same_sums<A: Exact, B: Exact>(xs: [A], ys: [B], f: fn(A) -> Int, g: fn(B) -> Int) {
  require xs.size == ys.size and every i, x in xs { f(x) == g(ys[i]) }
  claim xs.sum(f) == ys.sum(g)

  if xs.size > 0 { same_sums(xs[..xs.size - 1], ys[..ys.size - 1], f, g) }
}

// Whether the display is this turn, in a case that's lit as described for all of the turn's days.
spec fn is_told(
  shown: DisplayReport,
  exhibition: Exhibition,
  details: CaseDetails,
  case: Frozen<Case>,
  turn: Turn,
) -> Bool {
  exhibition.objects.get(turn.object) is some(object)
    and shown.object == object.name
    and shown.runs_for(turn.stay.days)
    and is_lit_as(case, exhibition, details, turn.stay.days)
}

proof fn turns_are_told(
  report: Report,
  exhibition: Exhibition,
  setup: Setup,
  plan: Plan,
  case: Int,
) {
  require is_made_by(report, exhibition, setup, plan) and 0 <= case < report.cases.size

  spec turns = plan.cases[case].rotation.turns
  claim report.cases[case].displays.size == turns.size
    and exhibition.case_named(report.cases[case].name) == exhibition.cases[case]
  claim every i, turn in turns {
    is_told(
      report.cases[case].displays[i],
      exhibition,
      exhibition.cases[case],
      plan.cases[case].case,
      turn,
    )
  }

  slot = setup.slots[case]
  prove slot.follows(exhibition, exhibition.cases[case]) and slot.case == plan.cases[case].case
  prove every turn in turns {
    (slot.showing?.since else exhibition.dates.first) <= turn.stay.days.first
      and turn.stay.days.last <= exhibition.dates.last
  }
}

proof fn same_light_in_case(
  report: Report,
  exhibition: Exhibition,
  setup: Setup,
  plan: Plan,
  object: Int,
  name: Text,
  case: Int,
  first: Day,
  last: Day,
) {
  require is_made_by(report, exhibition, setup, plan)
  require exhibition.objects.get(object)?.name == name and 0 <= case < report.cases.size
  claim report.cases[case].light(exhibition, name, first, last)
    == plan.cases[case].exposure(object, first, last)

  turns_are_told(report, exhibition, setup, plan, case)
  same_light_in_turns(
    report.cases[case].displays,
    exhibition,
    exhibition.cases[case],
    plan.cases[case],
    object,
    name,
    first,
    last,
  )
}

proof fn same_light_in_turns(
  displays: [DisplayReport],
  exhibition: Exhibition,
  details: CaseDetails,
  planned: CasePlan,
  object: Int,
  name: Text,
  first: Day,
  last: Day,
) {
  require are_distinct(names_of(exhibition, :object))
    and exhibition.objects.get(object)?.name == name
  require displays.size == planned.rotation.turns.size
  require every i, turn in planned.rotation.turns {
    is_told(displays[i], exhibition, details, planned.case, turn)
  }

  claim displays.sum(shown => if shown.object == name {
    shown.light(exhibition, details, first, last)
  } else {
    0
  }) == planned.exposure(object, first, last)

  prove every i, turn in planned.rotation.turns {
    (displays[i].object == name) == (turn.object == object)
  }

  prove every i, turn in planned.rotation.turns {
    displays[i].light(exhibition, details, first, last)
      == display_of(planned.case, turn).exposure(first, last)
  } by {
    same_light_in_stay(displays[i], exhibition, details, planned.case, turn.stay, first, last)
  }
}

internal proof fn same_light_in_stay(
  shown: DisplayReport,
  exhibition: Exhibition,
  details: CaseDetails,
  case: Frozen<Case>,
  stay: Stay,
  first: Day,
  last: Day,
) {
  require shown.runs_for(stay.days) and is_lit_as(case, exhibition, details, stay.days)
  claim shown.light(exhibition, details, first, last)
    == Display { place: :case(case), days: stay.days }.exposure(first, last)
}

internal proof fn same_past_light(
  exhibition: Exhibition,
  details: ObjectDetails,
  object: Object,
  first: Day,
  last: Day,
) {
  require object.follows(exhibition, details)
  claim exhibition.all_past_light(details, first, last)
    == exposure(object.budget.displays, first, last)
}

proof fn same_light_in_all(
  report: Report,
  exhibition: Exhibition,
  setup: Setup,
  plan: Plan,
  object: Int,
  details: ObjectDetails,
  first: Day,
  last: Day,
) {
  require is_made_by(report, exhibition, setup, plan) and exhibition.objects.get(object) == details
  claim report.light(exhibition, details, first, last)
    == plan.objects[object].budget.history().light(first, last)

  same_past_light(exhibition, details, setup.objects[object], first, last)
  prove every at, case in report.cases {
    case.light(exhibition, details.name, first, last)
      == plan.cases[at].exposure(object, first, last)
  } by {
    same_light_in_case(report, exhibition, setup, plan, object, details.name, at, first, last)
  }

  same_sums(
    report.cases,
    plan.cases,
    case => case.light(exhibition, details.name, first, last),
    planned => planned.exposure(object, first, last),
  )
}

proof fn shown_is_charged(
  report: Report,
  exhibition: Exhibition,
  setup: Setup,
  plan: Plan,
  object: Int,
  first: Int,
  last: Int,
) {
  require is_made_by(report, exhibition, setup, plan) and 0 <= object < exhibition.objects.size

  spec name = exhibition.objects[object].name
  spec displays = plan.objects[object].budget.displays
  claim if report.shows(name, first, last) { is_shown(displays, first, last) }

  prove every at, case in report.cases {
    every i, shown in case.displays {
      if shown.object == name and shown.is_up_between(first, last) {
        is_shown(displays, first, last)
      }
    }
  } by {
    turns_are_told(report, exhibition, setup, plan, at)
    prove plan.cases[at].rotation.turns[i].object == object
  }
}

proof fn allowances_are_kept(report: Report, exhibition: Exhibition, setup: Setup, plan: Plan) {
  require is_made_by(report, exhibition, setup, plan)
  claim report.keeps_allowances(exhibition)

  prove every at, object in exhibition.objects {
    every first: Day {
      every last: Day {
        if is_one_period(first, last, object.allowance.years)
            and report.shows(object.name, max(first, exhibition.dates.first), last) {
          report.light(exhibition, object, first, last) <= object.allowance.lux_hours * 60
        }
      }
    }
  } by {
    same_light_in_all(report, exhibition, setup, plan, at, object, first, last)
    shown_is_charged(report, exhibition, setup, plan, at, max(first, exhibition.dates.first), last)
  }
}

// A plan can start on the first day of all, and then no day comes before it.
proof fn no_days_no_light(
  report: Report,
  exhibition: Exhibition,
  details: ObjectDetails,
  displays: [Display],
  first: Int,
  last: Int,
) {
  require last < first
  claim exhibition.all_past_light(details, first, last) == 0
  claim exposure(displays, first, last) == 0
  claim report.cases.sum(case => case.light(exhibition, details.name, first, last)) == 0
}

proof fn past_light_is_flagged(
  report: Report,
  exhibition: Exhibition,
  setup: Setup,
  plan: Plan,
  object: Int,
) {
  require is_made_by(report, exhibition, setup, plan) and 0 <= object < exhibition.objects.size

  spec details = exhibition.objects[object]
  claim report.objects[object].over_before_plan == report.is_over_before_plan(exhibition, details)

  eve = exhibition.dates.first - 1
  prove report.objects[object].tells(plan.objects[object])
  prove every first: Day {
    exhibition.all_past_light(details, first, eve)
        + report.cases.sum(case => case.light(exhibition, details.name, first, eve))
      == exposure(plan.objects[object].budget.displays, first, eve)
  } by {
    if Day.of(eve) is some(last) {
      same_light_in_all(report, exhibition, setup, plan, object, details, first, last)
    } else {
      no_days_no_light(
        report,
        exhibition,
        details,
        plan.objects[object].budget.displays,
        first,
        eve,
      )
    }
  }
}

proof fn rest_is_kept(
  report: Report,
  exhibition: Exhibition,
  setup: Setup,
  plan: Plan,
  object: Int,
) {
  require is_made_by(report, exhibition, setup, plan) and 0 <= object < exhibition.objects.size

  spec details = exhibition.objects[object]
  claim report.keeps_rest(exhibition, details)

  prove every at, case in report.cases {
    turns = plan.cases[at].rotation.turns
    case.displays.size == turns.size and every i, shown in case.displays {
      (shown.object == details.name) == (turns[i].object == object)
        and shown.up.day_number() == turns[i].stay.days.first
        and shown.down.day_number() == turns[i].stay.days.last
    }
  } by {
    turns_are_told(report, exhibition, setup, plan, at)
  }

  prove every at, planned in plan.cases {
    every turn in planned.rotation.turns {
      if turn.object == object and turn.stay.days.first >= exhibition.dates.first {
        every past in details.past_displays {
          past.dates.last + details.rest_days < turn.stay.days.first
        }
      }
    }
  } by {
    prove plan.is_hung(setup.slots[at], planned.rotation.turns, turn)
  }
}

// Whether the turn is a full rest away from the loan, or ends before both the plan and the loan.
spec fn gives_way(turn: Turn, loan: Loan, rest_days: Int, start: Int) -> Bool {
  loan.is_apart(turn.stay.days.first, turn.stay.days.last, rest_days)
    or turn.stay.days.last < start <= loan.dates.first
}

// A turn that ends before the plan is a showing object's, whose loans are all still to come.
proof fn turn_gives_way(exhibition: Exhibition, setup: Setup, plan: Plan, case: Int, i: Int) {
  require setup.follows(exhibition) and plan.follows(setup) and has_possible_loans(exhibition)
  require 0 <= case < plan.cases.size and 0 <= i < plan.cases[case].rotation.turns.size

  spec turn = plan.cases[case].rotation.turns[i]
  claim exhibition.objects.get(turn.object) is some(object) and every loan in object.loans {
    gives_way(turn, loan, object.rest_days, exhibition.dates.first)
  }
}

proof fn loans_are_spared(
  report: Report,
  exhibition: Exhibition,
  setup: Setup,
  plan: Plan,
  object: Int,
) {
  require is_made_by(report, exhibition, setup, plan) and 0 <= object < exhibition.objects.size
  require has_possible_loans(exhibition)

  spec details = exhibition.objects[object]
  claim report.spares_loans(exhibition, details)

  prove every at, case in report.cases {
    every i, shown in case.displays {
      if shown.object == details.name {
        every loan in details.loans {
          shown.spares(loan, details.rest_days, exhibition.dates.first)
        }
      }
    }
  } by {
    turn_gives_way(exhibition, setup, plan, at, i)
  }
}

spec fn has_days(plan: Plan, object: Int, days: Span) -> Bool {
  any planned in plan.cases {
    any turn in planned.rotation.turns { turn.object == object and turn.stay.days == days }
  }
}

spec fn Report.has_days(self, object: Str, days: Span) -> Bool {
  any case in @cases {
    any shown in case.displays {
      shown.object == object
        and shown.up.day_number() == days.first
        and shown.down.day_number() == days.last
    }
  }
}

proof fn same_days_shown(
  report: Report,
  exhibition: Exhibition,
  setup: Setup,
  plan: Plan,
  object: Int,
  days: Span,
) {
  require is_made_by(report, exhibition, setup, plan) and 0 <= object < exhibition.objects.size

  spec name = exhibition.objects[object].name
  claim report.has_days(name, days) == has_days(plan, object, days)

  prove every at, case in report.cases {
    turns = plan.cases[at].rotation.turns
    case.displays.size == turns.size and every i, shown in case.displays {
      (shown.object == name) == (turns[i].object == object)
        and shown.up.day_number() == turns[i].stay.days.first
        and shown.down.day_number() == turns[i].stay.days.last
    }
  } by {
    turns_are_told(report, exhibition, setup, plan, at)
  }
}

proof fn same_days_charged(setup: Setup, plan: Plan, object: Int, days: Span) {
  require plan.follows(setup) and plan.charges_exactly(setup) and 0 <= object < plan.objects.size
  claim (any display in plan.objects[object].budget.displays { display.days == days })
    == ((any display in setup.objects[object].budget.displays { display.days == days })
      or has_days(plan, object, days))
}

// Whether these are the days of just the budget's displays and loans.
spec fn has_spells(report: Report, details: ObjectDetails, budget: Budget) -> Bool {
  every days: Span {
    report.has_spell(details, days)
      == ((any display in budget.displays { display.days == days })
        or any loan in budget.loans { loan.dates == days })
  }
}

proof fn same_spells(
  report: Report,
  exhibition: Exhibition,
  setup: Setup,
  plan: Plan,
  object: Int,
) {
  require is_made_by(report, exhibition, setup, plan) and 0 <= object < exhibition.objects.size

  spec details = exhibition.objects[object]
  spec budget = plan.objects[object].budget
  claim has_spells(report, details, budget)

  prove every days: Span {
    report.has_spell(details, days)
      == ((any display in budget.displays { display.days == days })
        or any loan in budget.loans { loan.dates == days })
  } by {
    same_days_shown(report, exhibition, setup, plan, object, days)
    same_days_charged(setup, plan, object, days)
  }
}

proof fn same_rest_before(report: Report, details: ObjectDetails, budget: Budget, row: LoanReport) {
  require has_spells(report, details, budget) and budget.limits.rest_days == details.rest_days
  require budget.history().is_short_of_rest(row.dates.first, row.rest_days_short)
  claim report.flags_rest_before(details, row)

  prove every display in budget.displays { report.has_spell(details, display.days) }
}

spec fn has_light(
  report: Report,
  exhibition: Exhibition,
  details: ObjectDetails,
  budget: Budget,
) -> Bool {
  every first: Day {
    every last: Day {
      report.light(exhibition, details, first, last) == budget.history().light(first, last)
    }
  }
}

proof fn same_peak(
  report: Report,
  exhibition: Exhibition,
  details: ObjectDetails,
  budget: Budget,
  loan: Loan,
  row: LoanReport,
) {
  require has_light(report, exhibition, details, budget)
  require budget.limits.years == details.allowance.years and row.tells(budget, loan)
  claim report.gives_peak(exhibition, details, row)
}

proof fn loans_are_listed(
  report: Report,
  exhibition: Exhibition,
  setup: Setup,
  plan: Plan,
  object: Int,
) {
  require is_made_by(report, exhibition, setup, plan) and 0 <= object < exhibition.objects.size

  spec details = exhibition.objects[object]
  claim report.lists_loans(exhibition, details, report.objects[object])

  budget = plan.objects[object].budget
  prove report.objects[object].tells(plan.objects[object])
  same_spells(report, exhibition, setup, plan, object)
  prove every first: Day {
    every last: Day {
      report.light(exhibition, details, first, last) == budget.history().light(first, last)
    }
  } by {
    same_light_in_all(report, exhibition, setup, plan, object, details, first, last)
  }

  prove every loan in details.loans {
    every row in report.objects[object].loans {
      if row.tells(budget, loan) {
        report.flags_rest_before(details, row) and report.gives_peak(exhibition, details, row)
      }
    }
  } by {
    same_rest_before(report, details, budget, row)
    same_peak(report, exhibition, details, budget, loan, row)
  }
}

proof fn short_rests_are_flagged(
  report: Report,
  exhibition: Exhibition,
  setup: Setup,
  plan: Plan,
  object: Int,
) {
  require is_made_by(report, exhibition, setup, plan) and 0 <= object < exhibition.objects.size
  require report.spares_loans(exhibition, exhibition.objects[object])
  require every loan in exhibition.objects[object].loans {
    loan.dates.last >= exhibition.dates.first
  }

  spec details = exhibition.objects[object]
  claim report.flags_short_rests(details)

  prove every at, case in report.cases {
    every i, shown in case.displays {
      if shown.object == details.name { shown.flags_short_rest(details) }
    }
  } by {
    only_the_past_is_short(plan, setup, at, i, shown.rest_days_short)
    same_short_rest(shown, exhibition, details, setup.objects[object])
  }
}

// The plan's own displays begin after one that's already showing, and a full rest before any other.
proof fn only_the_past_is_short(plan: Plan, setup: Setup, case: Int, i: Int, short: Int?) {
  require plan.keeps_rules(setup) and 0 <= case < plan.cases.size
  require 0 <= i < plan.cases[case].rotation.turns.size

  spec turn = plan.cases[case].rotation.turns[i]
  spec up = turn.stay.days.first

  require plan.objects[turn.object].budget.history().is_short_of_rest(up, short)

  claim setup.objects[turn.object].budget.history().is_short_of_rest(up, short)
}

internal proof fn same_short_rest(
  shown: DisplayReport,
  exhibition: Exhibition,
  details: ObjectDetails,
  object: Object,
) {
  require object.follows(exhibition, details)
  require object.budget.history().is_short_of_rest(shown.up.day_number(), shown.rest_days_short)
  require every loan in details.loans {
    loan.dates.last >= exhibition.dates.first
      and shown.spares(loan, details.rest_days, exhibition.dates.first)
  }

  require shown.up.day_number() <= shown.down.day_number()
  claim shown.flags_short_rest(details)
}

// The gallery opens within a week, and the object lasts through an open day, so through that one.
proof fn opens_during_stay(plan: Plan, slot: Slot, turns: [Turn], turn: Turn) {
  require plan.is_hung(slot, turns, turn)
  require plan.objects[turn.object].budget.plan == plan.dates

  spec days = turn.stay.days
  claim any day in days.first..days.first + 8 {
    day <= days.last and not slot.case.calendar.is_closed(day)
  }
}

proof fn case_is_kept(report: Report, exhibition: Exhibition, setup: Setup, plan: Plan, case: Int) {
  require is_made_by(report, exhibition, setup, plan) and 0 <= case < report.cases.size
  claim report.cases[case].keeps_case(exhibition, exhibition.cases[case])

  details = exhibition.cases[case]
  slot = setup.slots[case]
  turns = plan.cases[case].rotation.turns
  displays = report.cases[case].displays
  turns_are_told(report, exhibition, setup, plan, case)
  prove slot.follows(exhibition, details) and slot.case == plan.cases[case].case
  prove every i, shown in displays {
    if i > 0 or details.showing is none {
      shown.is_allowed(exhibition, details, displays[0]) and shown.is_seen_soon(exhibition, details)
    }
  } by {
    opens_during_stay(plan, slot, turns, turns[i])
  }

  prove every day: Day {
    is_filled(turns, day) == any shown in displays { shown.is_up_between(day, day) }
  }
}

proof fn days_off_are_kept(
  report: Report,
  exhibition: Exhibition,
  setup: Setup,
  plan: Plan,
  case: Int,
) {
  require is_made_by(report, exhibition, setup, plan) and 0 <= case < report.cases.size
  claim report.cases[case].keeps_days_off(exhibition, exhibition.cases[case])

  turns_are_told(report, exhibition, setup, plan, case)

  // A turn that the plan starts goes up on a hanging day, and every turn ends at its deadline.
  prove every turn in plan.cases[case].rotation.turns {
    calendar = plan.cases[case].case.calendar
    days = turn.stay.days
    (days.first < plan.dates.first or not calendar.is_off(days.first))
      and (days.last < plan.dates.first
        or days.last >= plan.dates.last
        or not calendar.is_off(days.last))
  }
}

internal proof fn same_days_off(
  shown: DisplayReport,
  exhibition: Exhibition,
  details: CaseDetails,
  case: Frozen<Case>,
  object: Object,
  history: History,
  stay: Stay,
) {
  require history.plan == exhibition.dates and is_lit_as(case, exhibition, details, history.plan)
  require history.is_longest_stay(case, stay.days.first, stay)
  require shown.tells(object, case, stay) and object.budget.plan == history.plan
  claim shown.flags_days_off(exhibition, details)
}

proof fn days_off_are_flagged(
  report: Report,
  exhibition: Exhibition,
  setup: Setup,
  plan: Plan,
  case: Int,
  i: Int,
) {
  require is_made_by(report, exhibition, setup, plan) and 0 <= case < report.cases.size
  require 0 <= i < report.cases[case].displays.size

  spec shown = report.cases[case].displays[i]
  claim shown.flags_days_off(exhibition, exhibition.cases[case])

  slot = setup.slots[case]
  turn = plan.cases[case].rotation.turns[i]
  object = plan.objects[turn.object]
  history = if i == 0 and slot.showing is not none {
    setup.objects[turn.object].budget.history()
  } else {
    object.budget.before(turn.stay.days.first)
  }

  same_days_off(shown, exhibition, exhibition.cases[case], slot.case, object, history, turn.stay)
}

proof fn no_harm_is_done(report: Report, exhibition: Exhibition, setup: Setup, plan: Plan) {
  require is_made_by(report, exhibition, setup, plan) and has_possible_loans(exhibition)
  claim report.keeps_allowances(exhibition) by {
    allowances_are_kept(report, exhibition, setup, plan)
  }

  claim every at, object in exhibition.objects { report.keeps_rest(exhibition, object) } by {
    rest_is_kept(report, exhibition, setup, plan, at)
  }

  claim every at, object in exhibition.objects { report.spares_loans(exhibition, object) } by {
    loans_are_spared(report, exhibition, setup, plan, at)
  }

  claim every at, object in exhibition.objects {
    report.lists_loans(exhibition, object, report.objects[at])
  } by {
    loans_are_listed(report, exhibition, setup, plan, at)
  }

  claim every at, object in exhibition.objects {
    report.objects[at].over_before_plan == report.is_over_before_plan(exhibition, object)
  } by {
    past_light_is_flagged(report, exhibition, setup, plan, at)
  }

  claim every at, object in exhibition.objects { report.flags_short_rests(object) } by {
    // No display comes too soon after a loan, so only a past display can leave one short of rest.
    loans_are_spared(report, exhibition, setup, plan, at)
    short_rests_are_flagged(report, exhibition, setup, plan, at)
  }

  claim every at, case in report.cases { case.keeps_case(exhibition, exhibition.cases[at]) } by {
    case_is_kept(report, exhibition, setup, plan, at)
  }

  claim every at, case in report.cases {
    case.keeps_days_off(exhibition, exhibition.cases[at])
  } by {
    days_off_are_kept(report, exhibition, setup, plan, at)
  }

  claim every at, case in report.cases {
    every i, shown in case.displays { shown.flags_days_off(exhibition, exhibition.cases[at]) }
  } by {
    days_off_are_flagged(report, exhibition, setup, plan, at, i)
  }
}
