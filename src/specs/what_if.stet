// The right answer to a question, and when there's none.
part of what_if

// The object and the case are given by their positions.
pub spec data Question { object: Int, case: Int, up: Date? }

pub spec fn question(exhibition: Exhibition, object: Str, case: Str, up: Date?) -> Question? {
  object_at = names_of(exhibition, :object).find(object) else return none
  case_at = names_of(exhibition, :case).find(case) else return none
  Question { object: object_at, case: case_at, up }
}

pub spec fn Question.first_day(self, setup: Setup) -> Day {
  if setup.slots.get(@case) is some(slot)
      and slot.showing is some(occupant)
      and occupant.object == @object {
    return occupant.since
  }

  @up?.day_number() else setup.dates.first
}

pub spec fn Question.refusal(self, setup: Setup) -> Refusal? {
  require 0 <= @object < setup.objects.size and 0 <= @case < setup.slots.size

  own = setup.slots[@case]
  if own.showing?.object == @object and @up is none { return none }
  if any slot in setup.slots { slot.showing?.object == @object } { return :already_showing }

  first = @first_day(setup)
  history = setup.objects[@object].budget.history()
  if first < setup.dates.first or first > setup.dates.last { return :outside_plan }
  if not history.is_clear_of_loans(first, first) { return :lent }
  if not history.is_rested(first) { return :still_resting }
  if history.is_stranded(own.case, first) { return :only_days_off }
  if history.fits(own.case, first, first) { return none }
  unlent = History { ..history, loans: [] }
  if unlent.fits(own.case, first, first) { :owed_to_loans } else { :nothing_left }
}

// Whether the answer is the longest stay that the object's past displays and loans leave it.
pub spec fn Question.has_answer(self, setup: Setup, answer: DisplayReport) -> Bool {
  setup.objects.get(@object) is some(object)
    and setup.slots.get(@case) is some(slot)
    and @refusal(setup) is none
    and any stay: Stay {
      object.budget.history().is_longest_stay(slot.case, @first_day(setup), stay)
        and answer.tells(object, slot.case, stay)
    }
}

// Whether following the answer would keep the object's allowance and rest, and spare its loans.
// This reads only the description and the answer.
pub spec fn is_harmless(
  answer: DisplayReport,
  exhibition: Exhibition,
  object: ObjectDetails,
  case: CaseDetails,
) -> Bool {
  start = exhibition.dates.first
  (answer.up.day_number() < start
      or every past in object.past_displays { answer.is_rested(past.dates.last, object.rest_days) })
    and (every loan in object.loans { answer.spares(loan, object.rest_days, start) })
    and every first: Day {
      every last: Day {
        if is_one_period(first, last, object.allowance.years)
            and answer.is_up_between(max(first, start), last) {
          exhibition.all_past_light(object, first, last)
              + loan_exposure(object.loans, first, last)
              + answer.light(exhibition, case, first, last)
            <= object.allowance.lux_hours * 60
        }
      }
    }
}
