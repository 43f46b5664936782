// Why no object's rest is cut short, and why one that went up too soon before the plan is flagged.
part of report

proof fn rest_is_kept(
  report: Report,
  exhibition: Exhibition,
  setup: Setup,
  plan: Plan,
  object: Int,
) {
  require is_made_by(report, exhibition, setup, plan) and 0 <= object < exhibition.objects.size

  spec details = exhibition.objects[object]
  claim report.keeps_rest(exhibition, details)

  displays_match_turns(report, exhibition, setup, plan, object)

  prove every at, planned in plan.cases {
    every turn in planned.rotation.turns {
      if turn.object == object and turn.stay.days.first >= exhibition.dates.first {
        every past in details.past_displays {
          past.dates.last + details.rest_days < turn.stay.days.first
        }
      }
    }
  } by {
    prove plan.is_hung(setup.slots[at], planned.rotation.turns, turn)
  }
}

proof fn short_rests_are_flagged(
  report: Report,
  exhibition: Exhibition,
  setup: Setup,
  plan: Plan,
  object: Int,
) {
  require is_made_by(report, exhibition, setup, plan) and 0 <= object < exhibition.objects.size
  require report.spares_loans(exhibition, exhibition.objects[object])
  require every loan in exhibition.objects[object].loans {
    loan.dates.last >= exhibition.dates.first
  }

  spec details = exhibition.objects[object]
  claim report.flags_short_rests(details)

  prove every at, case in report.cases {
    every i, shown in case.displays {
      if shown.object == details.name { shown.flags_short_rest(details) }
    }
  } by {
    only_the_past_is_short(plan, setup, at, i, shown.rest_days_short)
    same_short_rest(shown, exhibition, details, setup.objects[object])
  }
}

// The plan's own displays begin after one that's already showing, and a full rest before any other.
proof fn only_the_past_is_short(plan: Plan, setup: Setup, case: Int, i: Int, short: Int?) {
  require plan.keeps_rules(setup) and 0 <= case < plan.cases.size
  require 0 <= i < plan.cases[case].rotation.turns.size

  spec turn = plan.cases[case].rotation.turns[i]
  spec up = turn.stay.days.first

  require plan.objects[turn.object].budget.history().is_short_of_rest(up, short)

  claim setup.objects[turn.object].budget.history().is_short_of_rest(up, short)
}

internal proof fn same_short_rest(
  shown: DisplayReport,
  exhibition: Exhibition,
  details: ObjectDetails,
  object: Object,
) {
  require object.follows(exhibition, details)
  require object.budget.history().is_short_of_rest(shown.up.day_number(), shown.rest_days_short)
  require every loan in details.loans {
    loan.dates.last >= exhibition.dates.first
      and shown.spares(loan, details.rest_days, exhibition.dates.first)
  }

  require shown.up.day_number() <= shown.down.day_number()
  claim shown.flags_short_rest(details)
}
