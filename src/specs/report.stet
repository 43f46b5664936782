// What it means for a report to say the same as a plan.
part of report

// Whether the report has the object's stay, with its dates and light, why it ends, and any rest
// that the object missed before it.
pub spec fn DisplayReport.tells(self, object: Object, case: Frozen<Case>, stay: Stay) -> Bool {
  last_safe_day = @last_safe_day?.day_number()
  @object == object.name
    and @runs_for(stay.days)
    and @lux_minutes == Place.case(case).exposure(stay.days.first, stay.days.last)
    and @early_for == stay.early_for
    and @blocked_by_days_off == is_blocked(object.budget.plan, case, stay)
    and object.budget.history().is_short_of_rest(stay.days.first, @rest_days_short)
    and match stay.deadline {
      :lasts => @ending is :end_of_plan and last_safe_day is none
      :swap(_, last_safe) => @ending is :closed_day and last_safe_day == last_safe
      :no_swap_day(_, last_safe) => @ending is :open_day and last_safe_day == last_safe
      :only_days_off(last_safe) => @ending is :before_start and last_safe_day == last_safe
      :spent => @ending is :before_start and last_safe_day is none
    }
}

pub spec fn DisplayReport.runs_for(self, days: Span) -> Bool {
  @up.day_number() == days.first and @down.day_number() == days.last
}

// Whether days off keep the stay from a better day on which to end.
spec fn is_blocked(plan: Span, case: Frozen<Case>, stay: Stay) -> Bool {
  match stay.deadline {
    :lasts | :spent => false
    :swap(down, last_safe) => any day in down + 1..last_safe + 1 { case.calendar.is_closed(day) }
    :no_swap_day(_, last_safe) => any day in max(stay.days.first, plan.first)..last_safe + 1 {
      case.calendar.is_closed(day)
    }
    :only_days_off(_) => true
  }
}

// Whether the report has each of the case's turns, and just the days on which it has no object.
pub spec fn CaseReport.tells(self, planned: CasePlan, plan: Plan) -> Bool {
  turns = planned.rotation.turns
  @name == planned.case.name
    and @displays.size == turns.size
    and (every at, turn in turns {
      plan.objects.get(turn.object) is some(object)
        and @displays[at].tells(object, planned.case, turn.stay)
    })
    and (every day: Day {
      @is_empty_on(day) == (plan.dates.has(day) and not is_filled(turns, day))
    })
    and every gap in @empty {
      gap.open_days == range_list(gap.dates.first, gap.dates.last + 1)
        .count(day => not planned.case.calendar.is_closed(day))
    }
}

pub spec fn CaseReport.is_empty_on(self, day: Int) -> Bool {
  any gap in @empty { gap.dates.first <= day <= gap.dates.last }
}

pub spec fn ObjectReport.tells(self, object: Object) -> Bool {
  budget = object.budget
  @name == object.name
    and @allowance == budget.limits.allowance
    and @planned == budget.history().light(budget.plan.first, budget.plan.last)
    and @peak == budget.history().light(@peak_period.first, @peak_period.last)
    and budget.history().is_peak(budget.plan, @peak_period)
    and @over_before_plan == budget.history().is_over_before_plan()
    and @loans.size == budget.loans.size
    and (every loan in budget.loans {
      any row in @loans { row.tells(budget, loan) }
    })
    and every at in 1..@loans.size { @loans[at - 1].dates.first <= @loans[at].dates.first }
}

pub spec fn LoanReport.tells(self, budget: Budget, loan: Loan) -> Bool {
  @to == loan.to
    and @dates == loan.dates
    and @lux_minutes == loan.exposure(loan.dates.first, loan.dates.last)
    and budget.history().is_short_of_rest(loan.dates.first, @rest_days_short)
    and any period: Span {
      budget.history().is_peak(loan.dates, period)
        and @peak == budget.history().light(period.first, period.last)
    }
}

pub spec fn Report.tells(self, plan: Plan) -> Bool {
  @dates == plan.dates
    and @cases.size == plan.cases.size
    and @objects.size == plan.objects.size
    and (every at, case in @cases { case.tells(plan.cases[at], plan) })
    and every at, object in @objects { object.tells(plan.objects[at]) }
}
