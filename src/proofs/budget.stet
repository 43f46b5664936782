// Why a stay that fits on each of its days keeps every rolling period within the allowance.
part of budget

proof fn fewer_days_less_light(displays: [Display], first: Int, last: Int, from: Int, to: Int) {
  require first <= from and to <= last
  claim exposure(displays, from, to) <= exposure(displays, first, last)
}

proof fn dark_days_add_nothing(displays: [Display], first: Int, last: Int, later: Int) {
  require last <= later and every display in displays { display.days.last <= last }
  claim exposure(displays, first, later) == exposure(displays, first, last)
}

// A period that the stay reaches into has no more light after the stay's last day in it, and on
// that day the stay fits.
proof fn period_stays_within(
  budget: Budget,
  case: Frozen<Case>,
  days: Span,
  first: Day,
  last: Day,
) {
  spec after = budget.displays + [Display { place: :case(case), days }]

  require budget.history().lasts_until(case, days.first, days.last)
  require every display in budget.displays {
    display.days.last < max(days.first, budget.plan.first)
  }

  require is_one_period(first, last, budget.limits.years)
  require is_shown(after, max(first, budget.plan.first), last)

  claim exposure(after, first, last) <= budget.limits.allowance

  end = min(last, days.last)
  if max(max(first, budget.plan.first), days.first) <= end {
    dark_days_add_nothing(budget.displays, first, end, last)
    prove budget.history().fits(case, days.first, end)
  }
}

proof fn stays_within_allowance(budget: Budget, case: Frozen<Case>, days: Span) {
  spec after = budget.displays + [Display { place: :case(case), days }]

  require budget.history().lasts_until(case, days.first, days.last)
  require every display in budget.displays {
    display.days.last < max(days.first, budget.plan.first)
  }

  claim every first: Day {
    every last: Day {
      if is_one_period(first, last, budget.limits.years)
          and is_shown(after, max(first, budget.plan.first), last) {
        exposure(after, first, last) <= budget.limits.allowance
      }
    }
  } by {
    period_stays_within(budget, case, days, first, last)
  }
}
