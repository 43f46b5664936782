// A plan as people read it, with names, dates and totals. Light is in lux-minutes.
import json { Json }
import time { Date }
import ./budget { Stay }
import ./days { Span, date_of }
import ./display { Case }
import ./exhibition { Exhibition }
import ./planner { CasePlan, Plan }
import ./setup { Object, Setup }

pub data Report { dates: Span, cases: List<CaseReport>, objects: List<ObjectReport> }

pub Report is Json

pub data CaseReport { name: Text, displays: List<DisplayReport>, empty: List<Gap> }

pub data DisplayReport {
  object: Text,
  up: Date,
  down: Date,
  ending: Ending,
  last_safe_day: Date?,  // the last day that its allowance covers, if that runs out in the plan
  lux_minutes: Int,      // from `up` to `down`, including any days before the plan
}

pub DisplayReport is Json

// When an object comes down.
pub type Ending = end_of_plan | closed_day | open_day | before_start

pub data Gap { dates: Span, open_days: Int }

pub data ObjectReport {
  name: Text,
  allowance: Int,
  planned: Int,       // on the days of the plan
  peak: Int,          // in `peak_period`
  peak_period: Span,  // the rolling period with the most light, of those that end in the plan
}

// Plans an exhibition. Fails with a `setup.Problem` if its description doesn't hold together.
pub fn plan(exhibition: Exhibition) -> Report { Report.new(planner.plan(Setup.new(exhibition))) }

pub fn Report.new(plan: Plan) -> Report {
  Report {
    dates: plan.dates,
    cases: plan.cases.map(case => case_report(case, plan)),
    objects: plan.objects.map(object_report),
  }
}

fn case_report(planned: CasePlan, plan: Plan) -> CaseReport {
  case = planned.case
  CaseReport {
    name: case.name,
    displays: planned.rotation.turns.map(turn => {
      display_report(plan.objects[turn.object].name, case.value, turn.stay)
    }),
    empty: planned.rotation.gaps(plan.dates)
      .map(dates => { Gap { dates, open_days: case.calendar.open_days(dates) } }),
  }
}

internal fn display_report(object: Str, case: Case, stay: Stay) -> DisplayReport {
  (ending, last_safe_day): (Ending, Date?) = match stay.deadline {
    :lasts => (:end_of_plan, none)
    :swap(_, last_safe) => (:closed_day, date_of(last_safe))
    :no_closed_day(last_safe) => (:open_day, date_of(last_safe))
    :spent => (:before_start, none)
  }

  DisplayReport {
    object,
    up: date_of(stay.days.first),
    down: date_of(stay.days.last),
    ending,
    last_safe_day,
    lux_minutes: case.calendar.light(stay.days, case.lux),
  }
}

fn object_report(object: Object) -> ObjectReport {
  budget = object.budget
  peak_period = budget.peak_period()
  ObjectReport {
    name: object.name,
    allowance: budget.limits.allowance,
    planned: budget.light(budget.plan),
    peak: budget.light(peak_period),
    peak_period,
  }
}
