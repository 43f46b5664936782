// One object's limits, displays and loans, and the day on which it has to come down.
part specs/budget, proofs/budget

import ./days { Day, Span, Years, is_in, is_one_period, period_ending }
import ./display { Case, Display, Place }
import ./loan { Loan, loan_exposure }

pub type Count = Int where it >= 0

pub data Limits {
  allowance: Count,  // lux-minutes in any rolling period
  years: Years,
  rest_days: Count,  // whole days in the dark between two displays, or a display and a loan
}

pub type Budget {
  pub readonly limits: Limits,
  pub readonly plan: Span,
  pub readonly displays: List<Display>,
  pub readonly loans: List<Loan>,
}
  // No rolling period in which the plan shows the object takes it over its allowance. Only loans,
  // and light from before the plan, can do that.
  claim every first: Day {
    every last: Day {
      if is_one_period(first, last, @limits.years)
          and is_shown(@displays, max(first, @plan.first), last) {
        exposure(@displays, first, last) + loan_exposure(@loans, first, last) <= @limits.allowance
      }
    }
  }
  // A display that the plan starts comes a full rest after each display that's listed before it.
  claim every later in 0..@displays.size {
    every earlier in 0..later {
      up = @displays[later].days.first
      if up >= @plan.first { @displays[earlier].days.last + @limits.rest_days < up }
    }
  }
  // A full rest comes between each loan and each display that has a day in the plan.
  claim every display in @displays {
    if display.days.last >= @plan.first {
      every loan in @loans {
        loan.is_apart(display.days.first, display.days.last, @limits.rest_days)
      }
    }
  }

// How long an object can stay in a case.
pub type Deadline =
  | lasts                                   // to the plan's last day
  | swap(down: Day, last_safe: Day)         // `down` is the last swap day that it can reach
  | no_swap_day(down: Day, last_safe: Day)  // `down` is the last open day that isn't a day off
  | only_days_off(last_safe: Day)           // it runs out before anyone can take it down
  | spent                                   // it can't stay for even the first day

// A planned display: the days whose light the object gets, and why it ends when it does.
pub data Stay {
  days: Span,
  deadline: Deadline,
  early_for: Text? = none,  // its next borrower, if it would end later without the loans to come
}

pub fn Budget.new(
  limits: Limits,
  plan: Span,
  take past: List<Display>,
  take loans: List<Loan> = [],
) -> Budget {
  require past.all(display => display.days.last < plan.first)
  claim result.limits == limits and result.plan == plan and result.displays == old past
  claim result.loans == old loans

  Budget { limits, plan, displays: past, loans }
}

// The lux-minutes that the object gets from `first` to `last`, in all of its displays.
pub spec fn exposure(displays: [Display], first: Int, last: Int) -> Int {
  displays.sum(display => display.exposure(first, last))
}

// Whether the object is on display on any day from `first` to `last`.
pub spec fn is_shown(displays: [Display], first: Int, last: Int) -> Bool {
  any display in displays {
    max(first, display.days.first) <= min(last, display.days.last)
  }
}

// Returns the lux-minutes that the object gets within the period, on display and on loan.
pub fn Budget.light(self, period: Span) -> Int {
  claim result == @history().light(period.first, period.last)

  @light_on_display(period) + @light_on_loan(period)
}

fn Budget.light_on_display(self, period: Span) -> Int {
  claim result == exposure(@displays, period.first, period.last)

  var total = 0
  for display in @displays { total += display.light(period) }

  total
}

fn Budget.light_on_loan(self, period: Span) -> Int {
  claim result == loan_exposure(@loans, period.first, period.last)

  var total = 0
  for loan in @loans { total += loan.light(period) }

  total
}

// Whether the displays so far have taken the object over its allowance by the time that the plan
// starts. Loans aren't counted, even one that's under way.
pub fn Budget.is_over_before_plan(self) -> Bool {
  claim result == @history().is_over_before_plan()

  first = period_ending(@plan.first, @limits.years).first
  prove every later: Day {
    if first <= later {
      exposure(@displays, later, @plan.first - 1) <= exposure(@displays, first, @plan.first - 1)
    }
  } by {
    fewer_days_less_light(@displays, first, @plan.first - 1, later, @plan.first - 1)
  }

  first < @plan.first
    and @light_on_display(Span { first, last: @plan.first - 1 }) > @limits.allowance
}

// Returns the days of each display and each loan.
fn Budget.spells(self) -> List<Span> {
  @displays.map(display => display.days) + @loans.map(loan => loan.dates)
}

// Returns the earliest rolling period with the most light, of those that end on these days. A total
// can only rise on a day of display or of a loan, so other days needn't be tried.
pub fn Budget.peak_period(self, days: Span) -> Span {
  claim @history().is_peak(days, result)

  var peak = period_ending(days.first, @limits.years), most = @light(peak)
  spells = @spells()
  for at, spell in spells {
    invariant @is_period_with(days, peak, most) and @is_at_most(days.first, most)

    lit = spell.overlap(days) else continue
    for day in lit.first..lit.last + 1 {
      invariant every done: Day {
        if lit.first <= done < day or days.has(done) and is_in(spells[..at], done) {
          @is_at_most(done, most)
        }
      }

      period = period_ending(day, @limits.years)
      light = @light(period)
      if light > most or light == most and day < peak.last {
        peak = period
        most = light
      }
    }
  }

  prove every first: Day {
    every last: Day {
      if days.has(last) and is_one_period(first, last, @limits.years) {
        @history().light(first, last) <= most
      }
    }
  } by {
    peak_is_on_a_lit_day(self, days, most, first, last)
  }

  peak
}

// Whether the stay leaves room for the loans, in each rolling period that reaches back to it from
// one of these later days. It takes the periods as one, and halves the days if that's too much
// light.
fn Budget.leaves_room(self, case: Frozen<Case>, stay: Span, ends: Span) -> Bool {
  decreases ends.last - ends.first
  claim result == every last in ends.first..ends.last + 1 {
    @history().has_room(case, stay.first, stay.last, last)
  }

  first = period_ending(ends.first, @limits.years).first
  if first > stay.last { return true }
  so_far = Span { first, last: stay.last }
  shown = @light_on_display(so_far) + Display { place: :case(case), days: stay }.light(so_far)
  periods = Span { first, last: ends.last }
  if shown + @light_on_loan(periods) <= @limits.allowance {
    prove every last in ends.first..ends.last + 1 {
      @history().has_room(case, stay.first, stay.last, last)
    } by {
      has_room_within(@history(), case, stay, periods, stay.last, last)
    }

    return true
  }

  if ends.first == ends.last { return false }

  // Light builds up through a loan, so the later half is the likelier to be over.
  middle = ends.first + (ends.last - ends.first) / 2
  @leaves_room(case, stay, Span { ..ends, first: middle + 1 })
    and @leaves_room(case, stay, Span { ..ends, last: middle })
}

// Whether a stay from `up` is sure to fit on each of these days: the rolling periods that end on
// them are within the allowance even when they're taken as one, and it leaves the loans alone.
// For a single day, that's exact.
fn Budget.surely_fits(self, case: Frozen<Case>, up: Day, days: Span) -> Bool {
  require up <= days.first
  claim if result {
    every day in days.first..days.last + 1 { @history().fits(case, up, day) }
  } else {
    days.first < days.last or not @history().fits(case, up, days.last)
  }

  periods = Span { first: period_ending(days.first, @limits.years).first, last: days.last }
  stay = Display { place: :case(case), days: Span { first: up, last: days.last } }
  if @light(periods) + stay.light(periods) > @limits.allowance { return false }
  if not @is_clear_of_loans(stay.days) { return false }
  if not @loans.all(loan => loan.dates.last < up or @leaves_room(case, stay.days, loan.dates)) {
    return false
  }

  prove every day in days.first..days.last + 1 { @history().fits(case, up, day) } by {
    has_room_within(@history(), case, stay.days, periods, day, day)
    fits_if_loans_have_room(@history(), case, stay.days, day)
  }

  true
}

// Returns the first of these days on which a stay from `up` wouldn't fit. It halves the days, and
// skips each part that surely fits, since a stay can be months or years long.
fn Budget.first_day_over(self, case: Frozen<Case>, up: Day, days: Span) -> Day? {
  require up <= days.first
  decreases days.last - days.first
  claim match result {
    some(over) => days.has(over)
      and not @history().fits(case, up, over)
      and every day in days.first..over { @history().fits(case, up, day) }
    none => every day in days.first..days.last + 1 { @history().fits(case, up, day) }
  }

  if @surely_fits(case, up, days) { return none }
  if days.first == days.last { return days.first }
  middle = days.first + (days.last - days.first) / 2
  @first_day_over(case, up, Span { ..days, last: middle })
    else @first_day_over(case, up, Span { ..days, first: middle + 1 })
}

// Finds when the object has to come down if it's in the case from `up`, which may be before the
// plan starts.
pub fn Budget.deadline(self, case: Frozen<Case>, up: Day) -> Deadline {
  require up <= @plan.last
  claim @history().is_deadline(case, up, result)

  from = max(up, @plan.first)
  over = @first_day_over(case, up, Span { first: from, last: @plan.last }) else return :lasts
  if over == from { return :spent }
  for day in reverse from..over {
    if case.calendar.day(day).is_swap_day() { return :swap(down: day, last_safe: over - 1) }
  }

  for day in reverse from..over {
    if not case.calendar.day(day).is_off { return :no_swap_day(down: day, last_safe: over - 1) }
  }

  :only_days_off(last_safe: over - 1)
}

// Returns the stay from `up` to the deadline, or none if it would have no days.
pub fn Budget.longest_stay(self, case: Frozen<Case>, up: Day) -> Stay? {
  require up <= @plan.last
  claim match result {
    some(stay) => @history().is_longest_stay(case, up, stay)
    none =>
      up >= @plan.first and (not @history().fits(case, up, up) or @history().is_stranded(case, up))
  }

  deadline = @deadline(case, up)
  down = @down_day(up, deadline)
  if down < up { return none }
  days = Span { first: up, last: down }
  Stay { days, deadline, early_for: @early_for(case, days) }
}

fn Budget.down_day(self, up: Day, deadline: Deadline) -> Int {
  match deadline {
    :lasts => @plan.last
    :swap(down, _) | :no_swap_day(down, _) => down
    :only_days_off(_) | :spent => max(up, @plan.first) - 1
  }
}

// Returns the next borrower, if the stay would end later without the loans that begin after it
// does.
fn Budget.early_for(self, case: Frozen<Case>, stay: Span) -> Text? {
  require stay.first <= @plan.last
  claim @history().is_early_for(case, stay, result)

  up = stay.first
  to_come = @loans.filter(loan => loan.dates.first > up)
  next = try to_come.min_by(loan => loan.dates.first)
  prove every first: Day {
    every last: Day {
      loan_exposure(@loans.filter(loan => loan.dates.first <= up), first, last)
        <= loan_exposure(@loans, first, last)
    }
  } by {
    fewer_loans_less_light(@loans, up, first, last)
  }

  unpromised = Budget { ..self, loans: @loans.filter(loan => loan.dates.first <= up) }
  if @down_day(up, unpromised.deadline(case, up)) > stay.last { next.to } else { none }
}

// Whether the object has had its rest since every display, by the time that it goes up on `up`.
pub fn Budget.is_rested(self, up: Day) -> Bool {
  claim result == @history().is_rested(up)

  @displays.all(display => up - display.days.last - 1 >= @limits.rest_days)
}

// Whether a full rest comes between these days and each loan.
pub fn Budget.is_clear_of_loans(self, days: Span) -> Bool {
  claim result == @history().is_clear_of_loans(days.first, days.last)

  @loans.all(loan => loan.is_clear_of(days, @limits.rest_days))
}

// Returns the days of rest that the object still needs when it goes up or on loan on `up`, if it
// needs any.
pub fn Budget.rest_days_short(self, up: Day) -> Int? {
  claim @history().is_short_of_rest(up, result)

  earlier = @spells().filter(spell => spell.first < up)
  latest = try earlier.max_by(spell => spell.last)
  rest = max(up - latest.last - 1, 0)
  if rest < @limits.rest_days { @limits.rest_days - rest } else { none }
}

// Whether the object is rested, and can stay in the case from `up` until it has been seen on an
// open day and can be taken down again.
pub fn Budget.can_hang(self, case: Frozen<Case>, up: Day) -> Bool {
  require @plan.has(up)
  claim result == @history().can_hang(case, up)

  if not @is_rested(up) { return false }
  stay = case.shortest_stay(up, @plan.last) else return false

  // Most objects that can't last are over on the stay's last day, so that's tried before a search.
  @surely_fits(case, up, Span { ..stay, first: stay.last })
    and @first_day_over(case, up, stay) is none
}

// Whether this is the other budget with one stay added, and nothing else changed.
pub spec fn Budget.is_after(self, before: Budget, case: Frozen<Case>, stay: Stay) -> Bool {
  @limits == before.limits
    and @plan == before.plan
    and @loans == before.loans
    and @displays == before.displays + [Display { place: :case(case), days: stay.days }]
}

// Puts the object in the case on `up`, for as long as its allowance and its loans let it stay.
// Returns none, and changes nothing, unless `can_hang` is true.
pub fn Budget.hang(edit self, case: Frozen<Case>, up: Day) -> Stay? {
  require @plan.has(up)
  claim (result is not none) == (old self).history().can_hang(case, up)
  claim match result {
    some(stay) => (old self).history().is_longest_stay(case, up, stay)
      and @is_after(old self, case, stay)
      and stay.deadline is :lasts | :swap(_, _)
    none => self == old self
  }

  claim if result is not none { @before(up) == (old self).history() }
  claim every day: Day {
    if day <= up { @before(day) == (old self).before(day) }
  }

  if not @can_hang(case, up) { return none }
  @show(case, up)
}

// Plans for an object that has been in the case since before the plan starts. It has to be the
// first thing that's planned for the object.
pub fn Budget.keep_up(edit self, case: Frozen<Case>, since: Day) -> Stay {
  require since < @plan.first

  // The condition is stated twice on purpose. `proved require` has the planner prove that it holds,
  // but never runs. `require` runs, and so also stops a test, whose calls aren't proved.
  require @displays.all(display => display.days.last < @plan.first)
  proved require every display in @displays { display.days.last < @plan.first }
  claim (old self).history().is_longest_stay(case, since, result)
    and @is_after(old self, case, result)

  @show(case, since)
}

fn Budget.show(edit self, case: Frozen<Case>, up: Day) -> Stay {
  proved require every display in @displays {
    if up < @plan.first {
      display.days.last < @plan.first
    } else {
      display.days.last + @limits.rest_days < up
    }
  }

  claim (old self).history().is_longest_stay(case, up, result)
  claim @is_after(old self, case, result)

  stay = @longest_stay(case, up) else panic("the object is up already, or can be hung")
  proof stays_within_allowance(self, case, stay.days)
  @displays.push(Display { place: :case(case), days: stay.days })
  stay
}
