// The harm that a report must never do. These rules read only the description and the report, so a
// mistake in what comes between them can't hide in both the code and its claim.
part of report

// The lux-minutes that the display gives from `first` to `last`, by its case's timetable.
pub spec fn DisplayReport.light(
  self,
  exhibition: Exhibition,
  case: CaseDetails,
  first: Int,
  last: Int,
) -> Int {
  range_list(max(first, @up.day_number()), min(last, @down.day_number()) + 1)
    .sum(day => exhibition.light_on(case, day))
}

pub spec fn DisplayReport.is_up_between(self, first: Int, last: Int) -> Bool {
  max(first, @up.day_number()) <= min(last, @down.day_number())
}

pub spec fn CaseReport.light(
  self,
  exhibition: Exhibition,
  object: Str,
  first: Int,
  last: Int,
) -> Int {
  case = exhibition.case_named(@name) else return 0
  @displays.sum(shown => if shown.object == object {
    shown.light(exhibition, case, first, last)
  } else {
    0
  })
}

// All the light that the object gets from `first` to `last`, in the past, on loan and in every
// case.
pub spec fn Report.light(
  self,
  exhibition: Exhibition,
  object: ObjectDetails,
  first: Int,
  last: Int,
) -> Int {
  exhibition.all_past_light(object, first, last)
    + loan_exposure(object.loans, first, last)
    + @cases.sum(case => case.light(exhibition, object.name, first, last))
}

pub spec fn Report.shows(self, object: Str, first: Int, last: Int) -> Bool {
  any case in @cases {
    any shown in case.displays { shown.object == object and shown.is_up_between(first, last) }
  }
}

// Whether each object is within its allowance, in every rolling period in which the plan shows it.
pub spec fn Report.keeps_allowances(self, exhibition: Exhibition) -> Bool {
  every object in exhibition.objects {
    every first: Day {
      every last: Day {
        if is_one_period(first, last, object.allowance.years)
            and @shows(object.name, max(first, exhibition.dates.first), last) {
          @light(exhibition, object, first, last) <= object.allowance.lux_hours * 60
        }
      }
    }
  }
}

// Whether the object's past and current displays, up to the day before the plan, are over its
// allowance in a rolling period that ends on the plan's first day. No other display has begun by
// then, and loans aren't counted.
pub spec fn Report.is_over_before_plan(
  self,
  exhibition: Exhibition,
  object: ObjectDetails,
) -> Bool {
  start = exhibition.dates.first
  any first: Day {
    is_one_period(first, start, object.allowance.years)
      and exhibition.all_past_light(object, first, start - 1)
          + @cases.sum(case => case.light(exhibition, object.name, first, start - 1))
        > object.allowance.lux_hours * 60
  }
}

// Whether this many whole days come between `down` and the display.
pub spec fn DisplayReport.is_rested(self, down: Int, rest_days: Int) -> Bool {
  @up.day_number() - down - 1 >= rest_days
}

// Whether the object has its full rest between any two of its displays in the report, and between
// each past display and each one that the plan starts. So it's never in two cases at once.
pub spec fn Report.keeps_rest(self, exhibition: Exhibition, object: ObjectDetails) -> Bool {
  every a, case in @cases {
    every i, shown in case.displays {
      if shown.object == object.name {
        (shown.up.day_number() < exhibition.dates.first or every past in object.past_displays {
          shown.is_rested(past.dates.last, object.rest_days)
        })
          and every b, other_case in @cases {
            every j, other in other_case.displays {
              other.object != object.name
                or a == b and i == j
                or shown.is_rested(other.down.day_number(), object.rest_days)
                or other.is_rested(shown.down.day_number(), object.rest_days)
            }
          }
      }
    }
  }
}

// The whole days between `down` and the display, or 0 if they overlap.
pub spec fn DisplayReport.rest_after(self, down: Int) -> Int { max(@up.day_number() - down - 1, 0) }

// Whether the display is flagged just if a past one that began before it left the object too little
// rest, and then with the most days that any of them left it short.
pub spec fn DisplayReport.flags_short_rest(self, object: ObjectDetails) -> Bool {
  up = @up.day_number()
  (every past in object.past_displays {
    if past.dates.first < up {
      @rest_after(past.dates.last) + (@rest_days_short else 0) >= object.rest_days
    }
  })
    and if @rest_days_short is some(days) {
      days > 0 and any past in object.past_displays {
        past.dates.first < up and @rest_after(past.dates.last) + days == object.rest_days
      }
    }
}

pub spec fn Report.flags_short_rests(self, object: ObjectDetails) -> Bool {
  every case in @cases {
    every shown in case.displays {
      if shown.object == object.name { shown.flags_short_rest(object) }
    }
  }
}

// Whether the display has none of the loan's days, and a full rest comes between them. One that has
// to end before the plan starts can't be helped if it has already cut that rest short.
pub spec fn DisplayReport.spares(self, loan: Loan, rest_days: Int, start: Int) -> Bool {
  down = @down.day_number()
  not @is_up_between(loan.dates.first, loan.dates.last)
    and (down < start
      or loan.dates.first - down - 1 >= rest_days
      or @is_rested(loan.dates.last, rest_days))
}

pub spec fn Report.spares_loans(self, exhibition: Exhibition, object: ObjectDetails) -> Bool {
  every case in @cases {
    every shown in case.displays {
      if shown.object == object.name {
        every loan in object.loans { shown.spares(loan, object.rest_days, exhibition.dates.first) }
      }
    }
  }
}

// Whether the object has a past display, a display in the report or a loan with just these days.
pub spec fn Report.has_spell(self, object: ObjectDetails, days: Span) -> Bool {
  (any past in object.past_displays { past.dates == days })
    or (any loan in object.loans { loan.dates == days })
    or any case in @cases {
      any shown in case.displays {
        shown.object == object.name
          and shown.up.day_number() == days.first
          and shown.down.day_number() == days.last
      }
    }
}

// Whether the loan is flagged just if a display or loan that began before it leaves the object too
// little rest, and then with the most days that any of them leaves it short.
pub spec fn Report.flags_rest_before(self, object: ObjectDetails, row: LoanReport) -> Bool {
  start = row.dates.first
  (every days: Span {
    if @has_spell(object, days) and days.first < start {
      max(start - days.last - 1, 0) + (row.rest_days_short else 0) >= object.rest_days
    }
  })
    and if row.rest_days_short is some(short) {
      short > 0 and any days: Span {
        @has_spell(object, days)
          and days.first < start
          and max(start - days.last - 1, 0) + short == object.rest_days
      }
    }
}

// Whether the loan's peak is the most light in any rolling period that ends on one of its days.
pub spec fn Report.gives_peak(
  self,
  exhibition: Exhibition,
  object: ObjectDetails,
  row: LoanReport,
) -> Bool {
  (every first: Day {
    every last: Day {
      if row.dates.has(last) and is_one_period(first, last, object.allowance.years) {
        @light(exhibition, object, first, last) <= row.peak
      }
    }
  })
    and any period: Span {
      row.dates.has(period.last)
        and is_one_period(period.first, period.last, object.allowance.years)
        and @light(exhibition, object, period.first, period.last) == row.peak
    }
}

// Whether the object's row has its allowance, and each of its loans as it was promised, with the
// figures that say whether it's safe. No two loans have the same dates, so it has no others.
pub spec fn Report.lists_loans(
  self,
  exhibition: Exhibition,
  object: ObjectDetails,
  listed: ObjectReport,
) -> Bool {
  listed.name == object.name
    and listed.allowance == object.allowance.lux_hours * 60
    and listed.loans.size == object.loans.size
    and every loan in object.loans {
      any row in listed.loans {
        row.to == loan.to
          and row.dates == loan.dates
          and row.lux_minutes == loan.exposure(loan.dates.first, loan.dates.last)
          and @flags_rest_before(object, row)
          and @gives_peak(exhibition, object, row)
      }
    }
}

// Whether an approved object goes up and comes down on closed days, or as the plan ends, or as it
// starts in an empty case. `earliest` is the case's first display.
pub spec fn DisplayReport.is_allowed(
  self,
  exhibition: Exhibition,
  case: CaseDetails,
  earliest: DisplayReport,
) -> Bool {
  starts_empty = case.showing is none or earliest.down.day_number() < exhibition.dates.first
  up = @up.day_number()
  down = @down.day_number()
  case.approved.has(@object)
    and exhibition.dates.first <= up <= down <= exhibition.dates.last
    and (exhibition.is_closed(case, up) or up == exhibition.dates.first and starts_empty)
    and (exhibition.is_closed(case, down) or down == exhibition.dates.last)
}

// Whether the display goes up on a day off in the plan.
pub spec fn DisplayReport.goes_up_on_day_off(
  self,
  exhibition: Exhibition,
  case: CaseDetails,
) -> Bool {
  up = @up.day_number()
  exhibition.dates.has(up) and exhibition.is_off(case, up)
}

// Whether the display comes down on a day off in the plan, other than its last day.
pub spec fn DisplayReport.comes_down_on_day_off(
  self,
  exhibition: Exhibition,
  case: CaseDetails,
) -> Bool {
  down = @down.day_number()
  exhibition.dates.first <= down < exhibition.dates.last and exhibition.is_off(case, down)
}

pub spec fn CaseReport.keeps_days_off(self, exhibition: Exhibition, case: CaseDetails) -> Bool {
  every shown in @displays {
    not shown.goes_up_on_day_off(exhibition, case)
      and not shown.comes_down_on_day_off(exhibition, case)
  }
}

// Whether the display is marked just if it can safely reach a day that its ending would deny: a
// later closed day, any closed day of the plan, or any day of the plan. That's always a day off.
pub spec fn DisplayReport.flags_days_off(self, exhibition: Exhibition, case: CaseDetails) -> Bool {
  last_safe = @last_safe_day?.day_number() else return not @blocked_by_days_off
  from = max(@up.day_number(), exhibition.dates.first)
  is_blocked = match @ending {
    :end_of_plan => false
    :closed_day => any day in @down.day_number() + 1..last_safe + 1 {
      exhibition.is_closed(case, day)
    }
    :open_day => any day in from..last_safe + 1 { exhibition.is_closed(case, day) }
    :before_start => true
  }

  @blocked_by_days_off == is_blocked
    and if is_blocked {
      any day in from..last_safe + 1 { exhibition.is_off(case, day) }
    }
}

// Whether visitors can see the display on the day that it goes up, or on one of the next seven.
pub spec fn DisplayReport.is_seen_soon(self, exhibition: Exhibition, case: CaseDetails) -> Bool {
  up = @up.day_number()
  any day in up..up + 8 {
    @is_up_between(day, day) and not exhibition.is_closed(case, day)
  }
}

// Whether the case starts with what's already in it, goes on with allowed displays one at a time,
// and is reported empty on just the days when it has none.
pub spec fn CaseReport.keeps_case(self, exhibition: Exhibition, case: CaseDetails) -> Bool {
  @name == case.name
    and (if case.showing is some(current) {
      @displays.first() is some(shown)
        and shown.object == current.object
        and shown.up == current.since
    })
    and (every i, shown in @displays {
      (i == 0 and case.showing is not none
          or shown.is_allowed(exhibition, case, @displays[0])
            and shown.is_seen_soon(exhibition, case))
        and every j in 0..i { @displays[j].down.day_number() <= shown.up.day_number() }
    })
    and every day: Day {
      @is_empty_on(day)
        == (exhibition.dates.has(day)
          and not any shown in @displays { shown.is_up_between(day, day) })
    }
}
