// Why every display gives way to the loans, and why each loan's row has the right rest and peak.
part of report

proof fn loans_are_spared(
  report: Report,
  exhibition: Exhibition,
  setup: Setup,
  plan: Plan,
  object: Int,
) {
  require is_made_by(report, exhibition, setup, plan) and 0 <= object < exhibition.objects.size
  require has_possible_loans(exhibition)

  spec details = exhibition.objects[object]
  claim report.spares_loans(exhibition, details)

  prove every at, case in report.cases {
    every i, shown in case.displays {
      if shown.object == details.name {
        every loan in details.loans {
          shown.spares(loan, details.rest_days, exhibition.dates.first)
        }
      }
    }
  } by {
    turn_gives_way(exhibition, setup, plan, at, i)
  }
}

// Whether the turn is a full rest away from the loan, or ends before both the plan and the loan.
spec fn gives_way(turn: Turn, loan: Loan, rest_days: Int, start: Int) -> Bool {
  loan.is_apart(turn.stay.days.first, turn.stay.days.last, rest_days)
    or turn.stay.days.last < start <= loan.dates.first
}

// A turn that ends before the plan is a showing object's, whose loans are all still to come.
proof fn turn_gives_way(exhibition: Exhibition, setup: Setup, plan: Plan, case: Int, i: Int) {
  require setup.follows(exhibition) and plan.follows(setup) and has_possible_loans(exhibition)
  require 0 <= case < plan.cases.size and 0 <= i < plan.cases[case].rotation.turns.size

  spec turn = plan.cases[case].rotation.turns[i]
  claim exhibition.objects.get(turn.object) is some(object) and every loan in object.loans {
    gives_way(turn, loan, object.rest_days, exhibition.dates.first)
  }
}

proof fn loans_are_listed(
  report: Report,
  exhibition: Exhibition,
  setup: Setup,
  plan: Plan,
  object: Int,
) {
  require is_made_by(report, exhibition, setup, plan) and 0 <= object < exhibition.objects.size

  spec details = exhibition.objects[object]
  claim report.lists_loans(exhibition, details, report.objects[object])

  budget = plan.objects[object].budget
  prove report.objects[object].tells(plan.objects[object])
  same_spells(report, exhibition, setup, plan, object)
  prove every first: Day {
    every last: Day {
      report.light(exhibition, details, first, last) == budget.history().light(first, last)
    }
  } by {
    same_light_in_all(report, exhibition, setup, plan, object, details, first, last)
  }

  prove every loan in details.loans {
    every row in report.objects[object].loans {
      if row.tells(budget, loan) {
        report.flags_rest_before(details, row) and report.gives_peak(exhibition, details, row)
      }
    }
  } by {
    same_rest_before(report, details, budget, row)
    same_peak(report, exhibition, details, budget, loan, row)
  }
}

// Whether these are the days of just the budget's displays and loans.
spec fn has_spells(report: Report, details: ObjectDetails, budget: Budget) -> Bool {
  every days: Span {
    report.has_spell(details, days)
      == ((any display in budget.displays { display.days == days })
        or any loan in budget.loans { loan.dates == days })
  }
}

proof fn same_spells(
  report: Report,
  exhibition: Exhibition,
  setup: Setup,
  plan: Plan,
  object: Int,
) {
  require is_made_by(report, exhibition, setup, plan) and 0 <= object < exhibition.objects.size

  spec details = exhibition.objects[object]
  spec budget = plan.objects[object].budget
  claim has_spells(report, details, budget)

  prove every days: Span {
    report.has_spell(details, days)
      == ((any display in budget.displays { display.days == days })
        or any loan in budget.loans { loan.dates == days })
  } by {
    same_days_shown(report, exhibition, setup, plan, object, days)
    same_days_charged(setup, plan, object, days)
  }
}

// Whether the object has a turn with just these days.
spec fn has_turn_for(plan: Plan, object: Int, days: Span) -> Bool {
  any planned in plan.cases {
    any turn in planned.rotation.turns { turn.object == object and turn.stay.days == days }
  }
}

// Whether the object has a display with just these days.
spec fn Report.has_display_for(self, object: Str, days: Span) -> Bool {
  any case in @cases {
    any shown in case.displays { shown.object == object and shown.runs_for(days) }
  }
}

proof fn same_days_shown(
  report: Report,
  exhibition: Exhibition,
  setup: Setup,
  plan: Plan,
  object: Int,
  days: Span,
) {
  require is_made_by(report, exhibition, setup, plan) and 0 <= object < exhibition.objects.size

  spec name = exhibition.objects[object].name
  claim report.has_display_for(name, days) == has_turn_for(plan, object, days)

  displays_match_turns(report, exhibition, setup, plan, object)
}

proof fn same_days_charged(setup: Setup, plan: Plan, object: Int, days: Span) {
  require plan.follows(setup) and plan.charges_exactly(setup) and 0 <= object < plan.objects.size
  claim (any display in plan.objects[object].budget.displays { display.days == days })
    == ((any display in setup.objects[object].budget.displays { display.days == days })
      or has_turn_for(plan, object, days))
}

proof fn same_rest_before(report: Report, details: ObjectDetails, budget: Budget, row: LoanReport) {
  require has_spells(report, details, budget) and budget.limits.rest_days == details.rest_days
  require budget.history().is_short_of_rest(row.dates.first, row.rest_days_short)
  claim report.flags_rest_before(details, row)

  prove every display in budget.displays { report.has_spell(details, display.days) }
}

// Whether the report and the budget give the object the same light, in every run of days.
spec fn agree_on_light(
  report: Report,
  exhibition: Exhibition,
  details: ObjectDetails,
  budget: Budget,
) -> Bool {
  every first: Day {
    every last: Day {
      report.light(exhibition, details, first, last) == budget.history().light(first, last)
    }
  }
}

proof fn same_peak(
  report: Report,
  exhibition: Exhibition,
  details: ObjectDetails,
  budget: Budget,
  loan: Loan,
  row: LoanReport,
) {
  require agree_on_light(report, exhibition, details, budget)
  require budget.limits.years == details.allowance.years and row.tells(budget, loan)
  claim report.gives_peak(exhibition, details, row)
}
