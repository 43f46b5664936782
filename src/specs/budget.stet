// When an object can go up, and when it has to come down, given its loans and its displays so far.
part of budget

// An object's limits and loans, and its displays up to some point in the plan.
pub spec data History { limits: Limits, plan: Span, displays: List<Display>, loans: List<Loan> }

pub spec fn Budget.history(self) -> History {
  History { limits: @limits, plan: @plan, displays: @displays, loans: @loans }
}

// The object's history without the displays that begin on this day or later.
pub spec fn Budget.before(self, day: Int) -> History {
  opaque
  History { ..@history(), displays: @displays.filter(display => display.days.first < day) }
}

// Whether a stay from `up` to `down` leaves the object its rest before and after each loan.
pub spec fn History.is_clear_of_loans(self, up: Int, down: Int) -> Bool {
  every loan in @loans { loan.is_apart(up, down, @limits.rest_days) }
}

// The lux-minutes that the object gets from `first` to `last`, on display and on loan.
pub spec fn History.light(self, first: Int, last: Int) -> Int {
  exposure(@displays, first, last) + loan_exposure(@loans, first, last)
}

// Whether the displays before the plan are over the allowance, in a rolling period that ends on the
// plan's first day.
pub spec fn History.is_over_before_plan(self) -> Bool {
  any first: Day {
    is_one_period(first, @plan.first, @limits.years)
      and exposure(@displays, first, @plan.first - 1) > @limits.allowance
  }
}

// Whether each rolling period that includes `day` and ends on `last` is within the allowance, if
// the object is in the case from `up`, and after `day` it gets only the light of its loans.
pub spec fn History.has_room(self, case: Frozen<Case>, up: Day, day: Day, last: Day) -> Bool {
  opaque
  every first: Day {
    if first <= day and is_one_period(first, last, @limits.years) {
      exposure(@displays, first, day)
          + Place.case(case).exposure(max(first, up), day)
          + loan_exposure(@loans, first, last)
        <= @limits.allowance
    }
  }
}

// Whether a stay in the case from `up` to `day` is clear of the loans, and keeps every rolling
// period that includes `day` within the allowance.
pub spec fn History.fits(self, case: Frozen<Case>, up: Day, day: Day) -> Bool {
  opaque
  @is_clear_of_loans(up, day) and every last: Day {
    if day <= last { @has_room(case, up, day, last) }
  }
}

// Whether a stay from `up` fits on every day of the plan up to `last`.
pub spec fn History.lasts_until(self, case: Frozen<Case>, up: Day, last: Day) -> Bool {
  every day in max(up, @plan.first)..last + 1 { @fits(case, up, day) }
}

// Whether a stay from `up` fits until `last`, and not a day more.
pub spec fn History.runs_out(self, case: Frozen<Case>, up: Day, last: Day) -> Bool {
  max(up, @plan.first) <= last < @plan.last
    and @lasts_until(case, up, last)
    and not @fits(case, up, last + 1)
}

// Whether this is the right deadline for a stay from `up`.
pub spec fn History.is_deadline(self, case: Frozen<Case>, up: Day, deadline: Deadline) -> Bool {
  from = max(up, @plan.first)
  match deadline {
    :lasts => @lasts_until(case, up, @plan.last)
    :swap(down, last_safe) => @runs_out(case, up, last_safe)
      and from <= down <= last_safe
      and case.calendar.is_swap_day(down)
      and every day in down + 1..last_safe + 1 { not case.calendar.is_swap_day(day) }
    :no_swap_day(down, last_safe) => @runs_out(case, up, last_safe)
      and from <= down <= last_safe
      and not case.calendar.is_off(down)
      and (every day in down + 1..last_safe + 1 { case.calendar.is_off(day) })
      and every day in from..last_safe + 1 { not case.calendar.is_swap_day(day) }
    :only_days_off(last_safe) => @runs_out(case, up, last_safe)
      and every day in from..last_safe + 1 { case.calendar.is_off(day) }
    :spent => not @fits(case, up, from)
  }
}

// Whether a stay from `up` runs out within the plan, having reached nothing but days off.
pub spec fn History.is_stranded(self, case: Frozen<Case>, up: Day) -> Bool {
  any last_safe: Day { @is_deadline(case, up, :only_days_off(last_safe)) }
}

// The day on which a stay with this deadline ends.
pub spec fn History.last_day(self, deadline: Deadline) -> Int {
  match deadline {
    :lasts => @plan.last
    :swap(down, _) | :no_swap_day(down, _) => down
    :only_days_off(_) | :spent => @plan.first - 1
  }
}

// Whether a borrower is named just if the stay would end later without the loans that begin after
// it goes up, and is then that of the first of those.
pub spec fn History.is_early_for(self, case: Frozen<Case>, stay: Span, borrower: Text?) -> Bool {
  opaque
  up = stay.first
  if every loan in @loans { loan.dates.first <= up } { return borrower is none }
  unpromised = History { ..self, loans: @loans.filter(loan => loan.dates.first <= up) }
  (any deadline: Deadline {
    unpromised.is_deadline(case, up, deadline)
      and (@last_day(deadline) > stay.last) == (borrower is not none)
  })
    and if borrower is some(name) {
      any next in @loans {
        next.to == name and next.dates.first > up and every loan in @loans {
          loan.dates.first <= up or loan.dates.first >= next.dates.first
        }
      }
    }
}

pub spec fn History.is_longest_stay(self, case: Frozen<Case>, up: Day, stay: Stay) -> Bool {
  stay.days.first == up
    and @is_deadline(case, up, stay.deadline)
    and stay.days.last == @last_day(stay.deadline)
    and @is_early_for(case, stay.days, stay.early_for)
}

// Whether a full rest comes between each display and this day.
pub spec fn History.is_rested(self, up: Int) -> Bool {
  every display in @displays { display.days.last + @limits.rest_days < up }
}

// Whether `short` is the most days of rest that any display or loan from before `up` left it
// needing then.
pub spec fn History.is_short_of_rest(self, up: Int, short: Int?) -> Bool {
  opaque
  rest = @limits.rest_days - (short else 0)
  (every display in @displays { rests_at_least(display.days, up, rest) })
    and (every loan in @loans { rests_at_least(loan.dates, up, rest) })
    and if short is some(days) {
      days > 0
        and ((any display in @displays { rests_exactly(display.days, up, rest) })
          or any loan in @loans { rests_exactly(loan.dates, up, rest) })
    }
}

// Whether these days, if they began before `up`, leave at least this much rest before it.
pub spec fn rests_at_least(days: Span, up: Int, rest: Int) -> Bool {
  if days.first < up { max(up - days.last - 1, 0) >= rest }
}

pub spec fn rests_exactly(days: Span, up: Int, rest: Int) -> Bool {
  days.first < up and max(up - days.last - 1, 0) == rest
}

// Whether the object is rested, and some stay from `up` that's worth making fits.
pub spec fn History.can_hang(self, case: Frozen<Case>, up: Day) -> Bool {
  opaque
  @is_rested(up) and any down in up..@plan.last + 1 {
    case.is_worth_hanging(up, down, @plan.last) and @lasts_until(case, up, down)
  }
}

// Whether this is a whole rolling period that ends on one of the days, and no other such has more
// light.
pub spec fn History.is_peak(self, days: Span, period: Span) -> Bool {
  days.has(period.last)
    and (every first: Day {
      (period.first <= first) == is_one_period(first, period.last, @limits.years)
    })
    and every first: Day {
      every last: Day {
        if days.has(last) and is_one_period(first, last, @limits.years) {
          @light(first, last) <= @light(period.first, period.last)
        }
      }
    }
}
