// Answers how long one object could stay in one case, apart from any plan.
part specs/what_if, proofs/what_if

import time { Date }
import ./budget { Budget, History, Stay, period_stays_within }
import ./days { Day, Span, is_one_period }
import ./display { Case }
import ./exhibition { CaseDetails, Exhibition, ObjectDetails }
import ./loan { loan_exposure }
import ./report {
  DisplayReport, display_report, same_days_off, same_light_in_stay, same_past_light,
  same_short_rest,
}
import ./setup {
  Object, Problem, Setup, Slot, has_possible_loans, has_problem, is_acceptable, is_lit_as, names_of,
}

pub table Refusal | message: Str {
  outside_plan    | "that day isn't in the plan"
  already_showing | "the object is already up, so ask about its own case and leave out the day"
  lent            | "that day is in a loan of the object, or in its rest before or after one"
  still_resting   | "the object hasn't had its rest by that day"
  nothing_left    | "the object's allowance doesn't cover even that one day"
  owed_to_loans   | "the object's allowance doesn't cover that one day as well as its loans"
  only_days_off   | "the object can't last beyond the days off, so nobody could take it down in time"
}

pub Refusal is Shown {
  fn text(self) -> Text { @message }
}

// Finds when the object must come down if it goes up in the case on `up`. With no `up`, that's the
// day on which it did go up if it's showing, and otherwise the plan's first day.
pub fn deadline(exhibition: Exhibition, object: Str, case: Str, up: Date? = none) -> DisplayReport {
  spec asked = question(exhibition, object, case, up)

  // The answer is the object's deadline, and there's no reason to refuse the question.
  claim if succeeds {
    asked is some(known) and any setup: Setup {
      setup.follows(exhibition) and known.has_answer(setup, result)
    }
  }

  // Following it keeps the object's allowance and rest, counting its loans.
  claim if succeeds {
    asked is some(known)
      and is_harmless(
        result,
        exhibition,
        exhibition.objects[known.object],
        exhibition.cases[known.case],
      )
  }

  // It doesn't come down on a day off before the plan's last day.
  claim if succeeds {
    asked is some(known)
      and not result.comes_down_on_day_off(exhibition, exhibition.cases[known.case])
  }

  // It's marked as blocked by days off exactly when it is.
  claim if succeeds {
    asked is some(known) and result.flags_days_off(exhibition, exhibition.cases[known.case])
  }

  // The object is flagged exactly when its rest was short.
  claim if succeeds {
    asked is some(known) and result.flags_short_rest(exhibition.objects[known.object])
  }

  // No answer is given for a description whose displays or loans would be counted wrongly.
  claim if succeeds { is_acceptable(exhibition) }

  // It only refuses for a reason that's true, of the question or of the description.
  claim if fails Refusal(refusal) {
    asked is some(known) and any setup: Setup {
      setup.follows(exhibition) and known.refusal(setup) == refusal
    }
  } else if fails {
    fails Problem(problem)
      and (has_problem(exhibition, problem)
        or problem == :unknown_name(:object, object)
          and not names_of(exhibition, :object).has(object)
        or problem == :unknown_name(:case, case) and not names_of(exhibition, :case).has(case))
  }

  setup = Setup.new(exhibition)
  object_at = setup.objects.find_where(each => each.name == object)
    else fail Problem.unknown_name(:object, object)
  case_at = setup.slots.find_where(slot => slot.case.name == case)
    else fail Problem.unknown_name(:case, case)

  spec found = Question { object: object_at, case: case_at, up }
  prove asked == found

  chosen = setup.objects[object_at]
  place = setup.slots[case_at].case
  first = first_day_up(setup, object_at, case_at, up)
  stay = chosen.budget.longest_stay(place, first) else fail shortfall(chosen.budget, place, first)
  answer = display_report(chosen, place, stay)
  proof answer_keeps_rules(answer, exhibition, setup, found, stay)
  answer
}

// Returns the day from which the object would be up, or refuses if it can't go up then.
fn first_day_up(setup: Setup, object: Size, case: Size, up: Date?) -> Day {
  spec asked = Question { object, case, up }
  proved require setup.is_ready() and object < setup.objects.size and case < setup.slots.size

  // The only reasons that are left for a refusal are those that `shortfall` gives.
  claim if succeeds {
    result == asked.first_day(setup)
      and asked.refusal(setup) is none | some(:only_days_off | :owed_to_loans | :nothing_left)
  }

  for at, slot in setup.slots {
    if slot.showing is some(occupant) and occupant.object == object {
      if at != case or up is not none { fail Refusal.already_showing }
      return occupant.since
    }
  }

  first = up?.day_number() else setup.dates.first
  if not setup.dates.has(first) { fail Refusal.outside_plan }
  budget = setup.objects[object].budget
  if not budget.is_clear_of_loans(Span { first, last: first }) { fail Refusal.lent }
  if not budget.is_rested(first) { fail Refusal.still_resting }
  first
}

// Says why the object has no stay from this day.
fn shortfall(budget: Budget, case: Frozen<Case>, day: Day) -> Refusal {
  require budget.plan.has(day)
  claim result
    == if budget.history().fits(case, day, day) {
      Refusal.only_days_off
    } else if (History { ..budget.history(), loans: [] }).fits(case, day, day) {
      Refusal.owed_to_loans
    } else {
      Refusal.nothing_left
    }

  if budget.deadline(case, day) is not :spent { return :only_days_off }
  unlent = Budget.new(budget.limits, budget.plan, budget.displays)
  if unlent.deadline(case, day) is :spent { :nothing_left } else { :owed_to_loans }
}
