// Why a stay that fits on each of its days keeps every rolling period within the allowance.
part of budget

proof fn fewer_days_less_light(displays: [Display], first: Int, last: Int, from: Int, to: Int) {
  require first <= from and to <= last
  claim exposure(displays, from, to) <= exposure(displays, first, last)
}

proof fn fewer_days_less_lent(loans: [Loan], first: Int, last: Int, from: Int, to: Int) {
  require first <= from and to <= last
  claim loan_exposure(loans, from, to) <= loan_exposure(loans, first, last)
}

// A period has less light if it starts later or ends sooner, or if the stay ends sooner.
proof fn has_room_within(
  history: History,
  case: Frozen<Case>,
  stay: Span,
  periods: Span,
  day: Day,
  last: Day,
) {
  require day <= stay.last and last <= periods.last
  require every first: Day {
    if is_one_period(first, last, history.limits.years) { periods.first <= first }
  }

  require exposure(history.displays, periods.first, stay.last)
      + Display { place: :case(case), days: stay }.exposure(periods.first, stay.last)
      + loan_exposure(history.loans, periods.first, periods.last)
    <= history.limits.allowance

  claim history.has_room(case, stay.first, day, last)

  prove every first: Day {
    if first <= day and is_one_period(first, last, history.limits.years) {
      exposure(history.displays, first, day)
          + Place.case(case).exposure(max(first, stay.first), day)
          + loan_exposure(history.loans, first, last)
        <= history.limits.allowance
    }
  } by {
    fewer_days_less_light(history.displays, periods.first, stay.last, first, day)
    fewer_days_less_lent(history.loans, periods.first, periods.last, first, last)
    prove Place.case(case).exposure(max(first, stay.first), day)
      <= Place.case(case).exposure(max(periods.first, stay.first), stay.last)
  }
}

// Whether the stay has room in each period that ends on a day of a later loan.
spec fn History.has_room_for_loans(self, case: Frozen<Case>, stay: Span) -> Bool {
  every loan in @loans {
    loan.dates.last < stay.first or every last in loan.dates.first..loan.dates.last + 1 {
      @has_room(case, stay.first, stay.last, last)
    }
  }
}

// After a stay, a period can only gain light on the days of a loan.
proof fn only_loans_add_light(
  history: History,
  case: Frozen<Case>,
  stay: Span,
  day: Day,
  first: Day,
  last: Day,
) {
  require stay.has(day) and history.has_room(case, stay.first, day, day)
  require history.has_room_for_loans(case, stay)
  decreases last - day
  claim if first <= day <= last and is_one_period(first, last, history.limits.years) {
    exposure(history.displays, first, day)
        + Place.case(case).exposure(max(first, stay.first), day)
        + loan_exposure(history.loans, first, last)
      <= history.limits.allowance
  }

  if first <= day < last and is_one_period(first, last, history.limits.years) {
    if any loan in history.loans { loan.dates.has(last) } {
      prove history.has_room(case, stay.first, stay.last, last)
      fewer_days_less_light(history.displays, first, stay.last, first, day)
    } else {
      // A day with no loan adds nothing.
      prove loan_exposure(history.loans, first, last)
        == loan_exposure(history.loans, first, last - 1)
      only_loans_add_light(history, case, stay, day, first, last - 1)
    }
  }
}

proof fn fits_if_loans_have_room(history: History, case: Frozen<Case>, stay: Span, day: Day) {
  require stay.has(day) and history.has_room(case, stay.first, day, day)
  require history.is_clear_of_loans(stay.first, stay.last)
    and history.has_room_for_loans(case, stay)
  claim history.fits(case, stay.first, day)

  prove every last: Day {
    if day <= last { history.has_room(case, stay.first, day, last) }
  } by {
    prove every first: Day {
      if first <= day and is_one_period(first, last, history.limits.years) {
        exposure(history.displays, first, day)
            + Place.case(case).exposure(max(first, stay.first), day)
            + loan_exposure(history.loans, first, last)
          <= history.limits.allowance
      }
    } by {
      only_loans_add_light(history, case, stay, day, first, last)
    }
  }
}

proof fn fewer_loans_less_light(loans: [Loan], up: Day, first: Day, last: Day) {
  claim loan_exposure(loans.filter(loan => loan.dates.first <= up), first, last)
    <= loan_exposure(loans, first, last)
}

proof fn dark_days_add_nothing(displays: [Display], first: Int, last: Int, later: Int) {
  require last <= later and every display in displays { display.days.last <= last }
  claim exposure(displays, first, later) == exposure(displays, first, last)
}

// A period that the stay reaches into has no more light after the stay's last day in it, and on
// that day the stay fits.
internal proof fn period_stays_within(
  budget: Budget,
  case: Frozen<Case>,
  days: Span,
  first: Day,
  last: Day,
) {
  spec after = budget.displays + [Display { place: :case(case), days }]

  require budget.history().lasts_until(case, days.first, days.last)
  require every display in budget.displays {
    display.days.last < max(days.first, budget.plan.first)
  }

  require is_one_period(first, last, budget.limits.years)
  require is_shown(after, max(first, budget.plan.first), last)

  claim exposure(after, first, last) + loan_exposure(budget.loans, first, last)
    <= budget.limits.allowance

  end = min(last, days.last)
  if max(max(first, budget.plan.first), days.first) <= end {
    dark_days_add_nothing(budget.displays, first, end, last)
    prove budget.history().fits(case, days.first, end)
    prove budget.history().has_room(case, days.first, end, last)
  }
}

proof fn stays_within_allowance(budget: Budget, case: Frozen<Case>, days: Span) {
  spec after = budget.displays + [Display { place: :case(case), days }]

  require budget.history().lasts_until(case, days.first, days.last)
  require every display in budget.displays {
    display.days.last < max(days.first, budget.plan.first)
  }

  claim every first: Day {
    every last: Day {
      if is_one_period(first, last, budget.limits.years)
          and is_shown(after, max(first, budget.plan.first), last) {
        exposure(after, first, last) + loan_exposure(budget.loans, first, last)
          <= budget.limits.allowance
      }
    }
  } by {
    period_stays_within(budget, case, days, first, last)
  }
}

// Whether this is a whole rolling period that ends on one of the days, and has this much light.
spec fn Budget.is_period_with(self, days: Span, period: Span, light: Int) -> Bool {
  days.has(period.last)
    and period == period_ending(period.last, @limits.years)
    and light == @history().light(period.first, period.last)
}

// Whether the rolling period that ends on this day has no more than this much light.
spec fn Budget.is_at_most(self, last: Day, light: Int) -> Bool {
  @history().light(period_ending(last, @limits.years).first, last) <= light
}

spec fn Budget.is_lit(self, day: Int) -> Bool {
  is_shown(@displays, day, day) or any loan in @loans { loan.dates.has(day) }
}

// A period that ends on a dark day has the same light without that day.
proof fn peak_is_on_a_lit_day(budget: Budget, days: Span, most: Int, first: Day, last: Day) {
  require budget.is_at_most(days.first, most)
  require every day: Day {
    if days.has(day) and budget.is_lit(day) { budget.is_at_most(day, most) }
  }

  decreases last - days.first
  claim if days.has(last) and is_one_period(first, last, budget.limits.years) {
    budget.history().light(first, last) <= most
  }

  if days.has(last) and is_one_period(first, last, budget.limits.years) {
    if last == days.first or budget.is_lit(last) {
      start = period_ending(last, budget.limits.years).first
      fewer_days_less_light(budget.displays, start, last, first, last)
      fewer_days_less_lent(budget.loans, start, last, first, last)
    } else {
      prove exposure(budget.displays, first, last) == exposure(budget.displays, first, last - 1)
      prove loan_exposure(budget.loans, first, last) == loan_exposure(budget.loans, first, last - 1)
      peak_is_on_a_lit_day(budget, days, most, first, last - 1)
    }
  }
}
