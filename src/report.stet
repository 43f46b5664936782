// A plan as people read it, with names, dates and totals. Light is in lux-minutes.
part specs/report, specs/harm, proofs/report
part proofs/report/light, proofs/report/rest, proofs/report/loans, proofs/report/cases

import json { Json }
import time { Date }
import ./budget { Budget, History, Stay, exposure, is_shown }
import ./days { Day, Span, date_of, is_one_period }
import ./display { Case, Display, Place }
import ./exhibition { CaseDetails, Exhibition, ObjectDetails }
import ./loan { Loan, loan_exposure }
import ./planner { CasePlan, Plan, display_of }
import ./rotation { Turn, is_filled }
import ./setup {
  Object, Problem, Setup, Slot, are_distinct, has_possible_loans, has_problem, is_acceptable,
  is_lit_as, names_of,
}

pub data Report { dates: Span, cases: List<CaseReport>, objects: List<ObjectReport> }

pub Report is Json

pub data CaseReport { name: Text, displays: List<DisplayReport>, empty: List<Gap> }

pub data DisplayReport {
  object: Text,
  up: Date,
  down: Date,
  ending: Ending,
  blocked_by_days_off: Bool = false,  // whether it could reach a better day, but for days off
  last_safe_day: Date?,  // the last day that its allowance and loans allow, if it's in the plan
  lux_minutes: Int,  // from `up` to `down`, including any days before the plan
  early_for: Text?,  // its next borrower, if it would come down later but for its loans
  rest_days_short: Int?,  // the days of rest that it missed, if it went up too soon before the plan
}

pub DisplayReport is Json { omits_defaults = true }

// When an object comes down.
pub type Ending = end_of_plan | closed_day | open_day | before_start

pub data Gap { dates: Span, open_days: Int }

pub data ObjectReport {
  name: Text,
  allowance: Int,
  planned: Int,  // on the days of the plan
  peak: Int,  // in `peak_period`
  peak_period: Span,  // the rolling period with the most light, of those that end in the plan
  over_before_plan: Bool = false,  // whether its past and current displays are over its allowance
  loans: List<LoanReport> = [],  // by date
}

pub ObjectReport is Json { omits_defaults = true }

pub data LoanReport {
  to: Text,
  dates: Span,
  lux_minutes: Int,       // on all of its days
  peak: Int,              // the most in any rolling period that ends on one of its days
  rest_days_short: Int?,  // the days of rest that it misses, after an earlier display or loan
}

// Plans an exhibition. Fails with a `setup.Problem` if its description doesn't hold together.
pub fn plan(exhibition: Exhibition) -> Report {
  // No object goes over its allowance, or has its rest cut short.
  claim if succeeds { result.keeps_allowances(exhibition) }
  claim if succeeds {
    every object in exhibition.objects { result.keeps_rest(exhibition, object) }
  }

  // No object is shown while it's on loan, or has its rest cut short before or after one.
  claim if succeeds {
    every object in exhibition.objects { result.spares_loans(exhibition, object) }
  }

  // Every loan is reported, with its peak and any days of rest that it misses.
  claim if succeeds {
    result.objects.size == exhibition.objects.size and every at, object in exhibition.objects {
      result.lists_loans(exhibition, object, result.objects[at])
    }
  }

  // An object is flagged exactly when its past light is over its allowance.
  claim if succeeds {
    result.objects.size == exhibition.objects.size and every at, object in exhibition.objects {
      result.objects[at].over_before_plan == result.is_over_before_plan(exhibition, object)
    }
  }

  // An object that's already showing is flagged exactly when its rest was short, and no other is.
  claim if succeeds {
    every object in exhibition.objects { result.flags_short_rests(object) }
  }

  // No answer is given for a description whose displays or loans would be counted wrongly.
  claim if succeeds { is_acceptable(exhibition) }

  // Cases keep what's in them, swap approved objects on closed days, take none that visitors won't
  // see within a week, and report their empty days.
  claim if succeeds {
    result.cases.size == exhibition.cases.size
      and every at, case in result.cases { case.keeps_case(exhibition, exhibition.cases[at]) }
  }

  // Nothing goes up on a day off, or comes down on one before the plan's last day.
  claim if succeeds {
    every at, case in result.cases { case.keeps_days_off(exhibition, exhibition.cases[at]) }
  }

  // A display is marked as blocked by days off exactly when it is.
  claim if succeeds {
    every at, case in result.cases {
      every shown in case.displays { shown.flags_days_off(exhibition, exhibition.cases[at]) }
    }
  }

  // The report tells of a plan that keeps every rule, for a setup that follows the description.
  claim if succeeds {
    any setup: Setup {
      any planned: Plan {
        setup.follows(exhibition) and planned.keeps_rules(setup) and result.tells(planned)
      }
    }
  }

  // A description is only refused for a problem that it has.
  claim succeeds or fails Problem(problem) and has_problem(exhibition, problem)

  setup = Setup.new(exhibition)
  planned = planner.plan(setup)
  report = Report.new(planned)
  proof no_harm_is_done(report, exhibition, setup, planned)
  report
}

pub fn Report.new(plan: Plan) -> Report {
  claim result.tells(plan)

  Report {
    dates: plan.dates,
    cases: plan.cases.map(case => case_report(case, plan)),
    objects: plan.objects.map(object_report),
  }
}

fn case_report(planned: CasePlan, plan: Plan) -> CaseReport {
  claim result.tells(planned, plan)

  case = planned.case
  CaseReport {
    name: case.name,
    displays: planned.rotation.turns.map(turn => {
      display_report(plan.objects[turn.object], case, turn.stay)
    }),
    empty: planned.rotation.gaps(plan.dates)
      .map(dates => { Gap { dates, open_days: case.calendar.open_days(dates) } }),
  }
}

internal fn display_report(object: Object, case: Frozen<Case>, stay: Stay) -> DisplayReport {
  claim result.tells(object, case, stay)

  (ending, last_safe_day): (Ending, Date?) = match stay.deadline {
    :lasts => (:end_of_plan, none)
    :swap(_, last_safe) => (:closed_day, date_of(last_safe))
    :no_swap_day(_, last_safe) => (:open_day, date_of(last_safe))
    :only_days_off(last_safe) => (:before_start, date_of(last_safe))
    :spent => (:before_start, none)
  }

  DisplayReport {
    object: object.name,
    up: date_of(stay.days.first),
    down: date_of(stay.days.last),
    ending,
    blocked_by_days_off: is_blocked_by_days_off(object.budget.plan, case, stay),
    last_safe_day,
    lux_minutes: case.brightness.light(case.calendar, stay.days),
    early_for: stay.early_for,
    rest_days_short: object.budget.rest_days_short(stay.days.first),
  }
}

// Whether the stay could reach a better day on which to end, if that weren't a day off.
fn is_blocked_by_days_off(plan: Span, case: Frozen<Case>, stay: Stay) -> Bool {
  match stay.deadline {
    :lasts | :spent => false
    :swap(down, last_safe) => case.calendar.has_closed_day(down + 1, last_safe + 1)
    :no_swap_day(_, last_safe) =>
      case.calendar.has_closed_day(max(stay.days.first, plan.first), last_safe + 1)
    :only_days_off(_) => true
  }
}

fn object_report(object: Object) -> ObjectReport {
  claim result.tells(object)

  budget = object.budget
  peak_period = budget.peak_period(budget.plan)
  ObjectReport {
    name: object.name,
    allowance: budget.limits.allowance,
    planned: budget.light(budget.plan),
    peak: budget.light(peak_period),
    peak_period,
    over_before_plan: budget.is_over_before_plan(),
    loans: budget.loans.sorted_by(loan => loan.dates.first).map(loan => loan_report(budget, loan)),
  }
}

fn loan_report(budget: Budget, loan: Loan) -> LoanReport {
  claim result.tells(budget, loan)

  LoanReport {
    to: loan.to,
    dates: loan.dates,
    lux_minutes: loan.light(loan.dates),
    peak: budget.light(budget.peak_period(loan.dates)),
    rest_days_short: budget.rest_days_short(loan.dates.first),
  }
}
