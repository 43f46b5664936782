// Why the report and the budgets agree on each object's light. So the budgets' own claim keeps the
// allowances, and their flag for past light is right.
part of report

proof fn allowances_are_kept(report: Report, exhibition: Exhibition, setup: Setup, plan: Plan) {
  require is_made_by(report, exhibition, setup, plan)
  claim report.keeps_allowances(exhibition)

  prove every at, object in exhibition.objects {
    every first: Day {
      every last: Day {
        if is_one_period(first, last, object.allowance.years)
            and report.shows(object.name, max(first, exhibition.dates.first), last) {
          report.light(exhibition, object, first, last) <= object.allowance.lux_hours * 60
        }
      }
    }
  } by {
    same_light_in_all(report, exhibition, setup, plan, at, object, first, last)
    shown_is_charged(report, exhibition, setup, plan, at, max(first, exhibition.dates.first), last)
  }
}

proof fn past_light_is_flagged(
  report: Report,
  exhibition: Exhibition,
  setup: Setup,
  plan: Plan,
  object: Int,
) {
  require is_made_by(report, exhibition, setup, plan) and 0 <= object < exhibition.objects.size

  spec details = exhibition.objects[object]
  claim report.objects[object].over_before_plan == report.is_over_before_plan(exhibition, details)

  eve = exhibition.dates.first - 1
  prove report.objects[object].tells(plan.objects[object])
  prove every first: Day {
    exhibition.all_past_light(details, first, eve)
        + report.cases.sum(case => case.light(exhibition, details.name, first, eve))
      == exposure(plan.objects[object].budget.displays, first, eve)
  } by {
    if Day.of(eve) is some(last) {
      same_light_in_all(report, exhibition, setup, plan, object, details, first, last)
    } else {
      no_days_no_light(
        report,
        exhibition,
        details,
        plan.objects[object].budget.displays,
        first,
        eve,
      )
    }
  }
}

proof fn shown_is_charged(
  report: Report,
  exhibition: Exhibition,
  setup: Setup,
  plan: Plan,
  object: Int,
  first: Int,
  last: Int,
) {
  require is_made_by(report, exhibition, setup, plan) and 0 <= object < exhibition.objects.size

  spec name = exhibition.objects[object].name
  spec displays = plan.objects[object].budget.displays
  claim if report.shows(name, first, last) { is_shown(displays, first, last) }

  prove every at, case in report.cases {
    every i, shown in case.displays {
      if shown.object == name and shown.is_up_between(first, last) {
        is_shown(displays, first, last)
      }
    }
  } by {
    turns_are_told(report, exhibition, setup, plan, at)
    prove plan.cases[at].rotation.turns[i].object == object
  }
}

// A plan can start on the first day of all, and then no day comes before it.
proof fn no_days_no_light(
  report: Report,
  exhibition: Exhibition,
  details: ObjectDetails,
  displays: [Display],
  first: Int,
  last: Int,
) {
  require last < first
  claim exhibition.all_past_light(details, first, last) == 0
  claim exposure(displays, first, last) == 0
  claim report.cases.sum(case => case.light(exhibition, details.name, first, last)) == 0
}

proof fn same_light_in_all(
  report: Report,
  exhibition: Exhibition,
  setup: Setup,
  plan: Plan,
  object: Int,
  details: ObjectDetails,
  first: Day,
  last: Day,
) {
  require is_made_by(report, exhibition, setup, plan) and exhibition.objects.get(object) == details
  claim report.light(exhibition, details, first, last)
    == plan.objects[object].budget.history().light(first, last)

  same_past_light(exhibition, details, setup.objects[object], first, last)
  prove every at, case in report.cases {
    case.light(exhibition, details.name, first, last)
      == plan.cases[at].exposure(object, first, last)
  } by {
    same_light_in_case(report, exhibition, setup, plan, object, details.name, at, first, last)
  }

  same_sums(
    report.cases,
    plan.cases,
    case => case.light(exhibition, details.name, first, last),
    planned => planned.exposure(object, first, last),
  )
}

internal proof fn same_past_light(
  exhibition: Exhibition,
  details: ObjectDetails,
  object: Object,
  first: Day,
  last: Day,
) {
  require object.follows(exhibition, details)
  claim exhibition.all_past_light(details, first, last)
    == exposure(object.budget.displays, first, last)
}

proof fn same_light_in_case(
  report: Report,
  exhibition: Exhibition,
  setup: Setup,
  plan: Plan,
  object: Int,
  name: Text,
  case: Int,
  first: Day,
  last: Day,
) {
  require is_made_by(report, exhibition, setup, plan)
  require exhibition.objects.get(object)?.name == name and 0 <= case < report.cases.size
  claim report.cases[case].light(exhibition, name, first, last)
    == plan.cases[case].exposure(object, first, last)

  turns_are_told(report, exhibition, setup, plan, case)
  same_light_in_turns(
    report.cases[case].displays,
    exhibition,
    exhibition.cases[case],
    plan.cases[case],
    object,
    name,
    first,
    last,
  )
}

proof fn same_light_in_turns(
  displays: [DisplayReport],
  exhibition: Exhibition,
  details: CaseDetails,
  planned: CasePlan,
  object: Int,
  name: Text,
  first: Day,
  last: Day,
) {
  require are_distinct(names_of(exhibition, :object))
    and exhibition.objects.get(object)?.name == name
  require displays.size == planned.rotation.turns.size
  require every i, turn in planned.rotation.turns {
    is_told(displays[i], exhibition, details, planned.case, turn)
  }

  claim displays.sum(shown => if shown.object == name {
    shown.light(exhibition, details, first, last)
  } else {
    0
  }) == planned.exposure(object, first, last)

  prove every i, turn in planned.rotation.turns {
    (displays[i].object == name) == (turn.object == object)
  }

  prove every i, turn in planned.rotation.turns {
    displays[i].light(exhibition, details, first, last)
      == display_of(planned.case, turn).exposure(first, last)
  } by {
    same_light_in_stay(displays[i], exhibition, details, planned.case, turn.stay, first, last)
  }
}

internal proof fn same_light_in_stay(
  shown: DisplayReport,
  exhibition: Exhibition,
  details: CaseDetails,
  case: Frozen<Case>,
  stay: Stay,
  first: Day,
  last: Day,
) {
  require shown.runs_for(stay.days) and is_lit_as(case, exhibition, details, stay.days)
  claim shown.light(exhibition, details, first, last)
    == Display { place: :case(case), days: stay.days }.exposure(first, last)
}

proof fn same_sums<A: Exact, B: Exact>(xs: [A], ys: [B], f: fn(A) -> Int, g: fn(B) -> Int) {
  require xs.size == ys.size and every i, x in xs { f(x) == g(ys[i]) }
  claim xs.sum(f) == ys.sum(g)

  if xs.size > 0 { same_sums(xs[..xs.size - 1], ys[..ys.size - 1], f, g) }
}
