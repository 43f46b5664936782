// Why a stay that fits on each of its days keeps every rolling period within the allowance.
part of budget

proof fn fewer_days_less_light(displays: [Display], first: Int, last: Int, from: Int, to: Int) {
  require first <= from and to <= last
  claim exposure(displays, from, to) <= exposure(displays, first, last)
}

proof fn fewer_days_less_lent(loans: [Loan], first: Int, last: Int, from: Int, to: Int) {
  require first <= from and to <= last
  claim loan_exposure(loans, from, to) <= loan_exposure(loans, first, last)
}

// Each rolling period that ends on one of these days lies between `start` and the last of them.
proof fn periods_have_less_light(budget: Budget, stay: Display, days: Span, start: Day) {
  require every first: Day {
    (start <= first) == is_one_period(first, days.first, budget.limits.years)
  }

  require stay.days.last == days.last
  claim every day in days.first..days.last + 1 {
    every first: Day {
      if is_one_period(first, day, budget.limits.years) {
        exposure(budget.displays, first, day) <= exposure(budget.displays, start, days.last)
          and stay.exposure(first, day) <= stay.exposure(start, days.last)
      }
    }
  } by {
    fewer_days_less_light(budget.displays, start, days.last, first, day)
  }
}

proof fn dark_days_add_nothing(displays: [Display], first: Int, last: Int, later: Int) {
  require last <= later and every display in displays { display.days.last <= last }
  claim exposure(displays, first, later) == exposure(displays, first, last)
}

// A period that the stay reaches into has no more light after the stay's last day in it, and on
// that day the stay fits.
internal proof fn period_stays_within(
  budget: Budget,
  case: Frozen<Case>,
  days: Span,
  first: Day,
  last: Day,
) {
  spec after = budget.displays + [Display { place: :case(case), days }]

  require budget.history().lasts_until(case, days.first, days.last)
  require every display in budget.displays {
    display.days.last < max(days.first, budget.plan.first)
  }

  require is_one_period(first, last, budget.limits.years)
  require is_shown(after, max(first, budget.plan.first), last)

  claim exposure(after, first, last) <= budget.limits.allowance

  end = min(last, days.last)
  if max(max(first, budget.plan.first), days.first) <= end {
    dark_days_add_nothing(budget.displays, first, end, last)
    prove budget.history().fits(case, days.first, end)
  }
}

proof fn stays_within_allowance(budget: Budget, case: Frozen<Case>, days: Span) {
  spec after = budget.displays + [Display { place: :case(case), days }]

  require budget.history().lasts_until(case, days.first, days.last)
  require every display in budget.displays {
    display.days.last < max(days.first, budget.plan.first)
  }

  claim every first: Day {
    every last: Day {
      if is_one_period(first, last, budget.limits.years)
          and is_shown(after, max(first, budget.plan.first), last) {
        exposure(after, first, last) <= budget.limits.allowance
      }
    }
  } by {
    period_stays_within(budget, case, days, first, last)
  }
}

// Whether this is a whole rolling period that ends on one of the days, and has this much light.
spec fn Budget.has_light(self, days: Span, period: Span, light: Int) -> Bool {
  days.has(period.last)
    and period == period_ending(period.last, @limits.years)
    and light == @history().light(period.first, period.last)
}

// Whether the rolling period that ends on this day has no more than this much light.
spec fn Budget.is_at_most(self, last: Day, light: Int) -> Bool {
  @history().light(period_ending(last, @limits.years).first, last) <= light
}

spec fn Budget.is_lit(self, day: Int) -> Bool {
  is_shown(@displays, day, day) or any loan in @loans { loan.dates.has(day) }
}

// A period that ends on a dark day has the same light without that day.
proof fn peak_is_on_a_lit_day(budget: Budget, days: Span, most: Int, first: Day, last: Day) {
  require budget.is_at_most(days.first, most)
  require every day: Day {
    if days.has(day) and budget.is_lit(day) { budget.is_at_most(day, most) }
  }

  decreases last - days.first
  claim if days.has(last) and is_one_period(first, last, budget.limits.years) {
    budget.history().light(first, last) <= most
  }

  if days.has(last) and is_one_period(first, last, budget.limits.years) {
    if last == days.first or budget.is_lit(last) {
      start = period_ending(last, budget.limits.years).first
      fewer_days_less_light(budget.displays, start, last, first, last)
      fewer_days_less_lent(budget.loans, start, last, first, last)
    } else {
      prove exposure(budget.displays, first, last) == exposure(budget.displays, first, last - 1)
      prove loan_exposure(budget.loans, first, last) == loan_exposure(budget.loans, first, last - 1)
      peak_is_on_a_lit_day(budget, days, most, first, last - 1)
    }
  }
}
