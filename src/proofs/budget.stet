// Why a stay that fits on each of its days keeps every rolling period within the allowance.
part of budget

proof fn place_fewer_days(place: Place, first: Int, last: Int, from: Int, to: Int) {
  require first <= from and to <= last
  decreases last - first
  claim 0 <= place.exposure(from, to) <= place.exposure(first, last)

  if first <= last {
    place_fewer_days(place, first, last - 1, from, min(to, last - 1))
  }
}

proof fn fewer_days_less_light(displays: [Display], first: Int, last: Int, from: Int, to: Int) {
  require first <= from and to <= last
  claim exposure(displays, from, to) <= exposure(displays, first, last)

  prove every display in displays {
    display.exposure(from, to) <= display.exposure(first, last)
  } by {
    days = display.days
    place_fewer_days(
      display.place,
      max(first, days.first),
      min(last, days.last),
      max(from, days.first),
      min(to, days.last),
    )
  }

  sum_le(displays, display => display.exposure(from, to), display => display.exposure(first, last))
}

proof fn dark_days_add_nothing(displays: [Display], first: Int, last: Int, later: Int) {
  require last <= later and every display in displays { display.days.last <= last }
  claim exposure(displays, first, later) == exposure(displays, first, last)

  sum_same(
    displays,
    display => display.exposure(first, later),
    display => display.exposure(first, last),
  )
}

proof fn shorter_period(first: Day, day: Day, last: Day, years: Int) {
  require day <= last and is_one_period(first, last, years)
  claim is_one_period(first, day, years)
}

// A period that the stay reaches into has no more light after the stay's last day in it, and on
// that day the stay fits.
proof fn period_stays_within(
  budget: Budget,
  case: Frozen<Case>,
  days: Span,
  first: Day,
  last: Day,
) {
  spec after = budget.displays + [Display { place: :case(case), days }]

  require budget.lasts_until(case, days.first, days.last)
  require every display in budget.displays {
    display.days.last < max(days.first, budget.plan.first)
  }

  require is_one_period(first, last, budget.limits.years)
  require is_shown(after, max(first, budget.plan.first), last)

  claim exposure(after, first, last) <= budget.limits.allowance

  added = Display { place: :case(case), days }
  prove exposure(after, first, last)
    == exposure(budget.displays, first, last) + added.exposure(first, last)
  end = min(last, days.last)
  if max(max(first, budget.plan.first), days.first) <= end {
    shorter_period(first, end, last, budget.limits.years)
    dark_days_add_nothing(budget.displays, first, end, last)
    prove budget.fits(case, days.first, end)
  } else {
    prove is_shown(budget.displays, max(first, budget.plan.first), last)
    prove added.exposure(first, last) == 0
  }
}

proof fn stays_within_allowance(budget: Budget, case: Frozen<Case>, days: Span) {
  spec after = budget.displays + [Display { place: :case(case), days }]

  require budget.lasts_until(case, days.first, days.last)
  require every display in budget.displays {
    display.days.last < max(days.first, budget.plan.first)
  }

  claim every first: Day {
    every last: Day {
      if is_one_period(first, last, budget.limits.years)
          and is_shown(after, max(first, budget.plan.first), last) {
        exposure(after, first, last) <= budget.limits.allowance
      }
    }
  } by {
    period_stays_within(budget, case, days, first, last)
  }
}
