// One object's limits and displays, and the day on which it has to come down.
import ./days { Day, Span, Years, is_one_period, period_ending }
import ./display { Case, Display }

pub type Count = Int where it >= 0

pub data Limits {
  allowance: Count,  // lux-minutes in any rolling period
  years: Years,
  rest_days: Count,  // whole days in the dark between two displays
}

pub type Budget {
  pub readonly limits: Limits,
  pub readonly plan: Span,
  pub readonly displays: List<Display>,
}

// How long an object can stay in a case.
pub type Deadline =
  | lasts                            // to the plan's last day
  | swap(down: Day, last_safe: Day)  // `down` is the last closed day that it can reach
  | no_closed_day(last_safe: Day)    // it runs out before it reaches one
  | spent                            // it can't take even the first day's light

pub fn Budget.new(limits: Limits, plan: Span, take past: List<Display>) -> Budget {
  require past.all(display => display.days.last < plan.first)
  claim result.limits == limits and result.plan == plan and result.displays == old past

  Budget { limits, plan, displays: past }
}

// The lux-minutes that the object gets from `first` to `last`, in all of its displays.
pub spec fn exposure(displays: [Display], first: Int, last: Int) -> Int {
  displays.sum(display => display.exposure(first, last))
}

// Returns the lux-minutes that the object gets within the period.
pub fn Budget.light(self, period: Span) -> Int {
  claim result == exposure(@displays, period.first, period.last)

  var total = 0
  for at, display in @displays {
    invariant total == exposure(@displays[..at], period.first, period.last)

    total += display.light(period)
  }

  total
}

// Whether a stay in the case from `up` to `day` would take the period that ends on `day` over the
// allowance.
pub fn Budget.is_over(self, case: Frozen<Case>, up: Day, day: Day) -> Bool {
  require up <= day

  period = period_ending(day, @limits.years)
  stay = Display { place: :case(case), days: Span { first: up, last: day } }
  @light(period) + stay.light(period) > @limits.allowance
}

// Returns the first day of the plan on which this stay would be over the allowance.
fn Budget.first_day_over(self, case: Frozen<Case>, stay: Span) -> Day? {
  for day in max(stay.first, @plan.first)..stay.last + 1 {
    if @is_over(case, stay.first, day) { return day }
  }

  none
}

// Finds when the object has to come down if it's in the case from `up`, which may be before the
// plan starts.
pub fn Budget.deadline(self, case: Frozen<Case>, up: Day) -> Deadline {
  require up <= @plan.last

  from = max(up, @plan.first)
  over = @first_day_over(case, Span { first: up, last: @plan.last }) else return :lasts
  if over == from { return :spent }
  for day in reverse from..over {
    if not case.calendar.is_open(day) { return :swap(down: day, last_safe: over - 1) }
  }

  :no_closed_day(last_safe: over - 1)
}
