// Checks an exhibition's description, and turns it into cases and budgets that are ready to plan.
part checks, problem, specs/acceptable, specs/setup, proofs/setup

import ./brightness { Brightness }
import ./budget { Budget, Limits }
import ./calendar { Calendar }
import ./days { Day, Span, date_of, is_in, share_a_day }
import ./display { Case, Display, Place }
import ./exhibition { CaseDetails, Exhibition, ObjectDetails, PastDisplay }
import ./gallery { Gallery, TooBright }

// Cases and objects are in the description's order, and an object is known by its position. Only
// `Setup.new` can make one, since planning needs calendars that cover the plan and every display.
pub type Setup {
  pub readonly dates: Span,
  pub readonly slots: List<Slot>,
  pub readonly objects: List<Object>,
} where objects.all(object => object.budget.plan == dates)

// A case, and what can go in it.
pub data Slot { case: Frozen<Case>, approved: List<Size>, showing: Occupant? }

pub data Occupant { object: Size, since: Day }

pub data Object { name: Text, budget: Budget }

// Fails with a `Problem` if the description doesn't hold together.
pub fn Setup.new(exhibition: Exhibition) -> Setup {
  claim if succeeds { result.follows(exhibition) and result.is_ready() }
  claim if succeeds { is_acceptable(exhibition) }
  claim if fails Problem(problem) { has_problem(exhibition, problem) }

  // Only the first problem that's found is named. So moving one of these checks, or a `fail` within
  // one, changes what's said of a file that has several.
  names = check_names(exhibition)
  displays = check_displays(exhibition, names)
  known_days = days_to_know(exhibition.dates, displays)
  calendars = check_galleries(exhibition, known_days)
  slots = check_cases(exhibition, names, calendars, proof_only(known_days))
  histories = check_histories(exhibition, names, slots, proof_only(known_days))
  check_loans(exhibition)
  check_seasons(exhibition, names, displays)

  var objects = List<Object>()
  for at, past in take histories {
    invariant objects.size == at
    invariant every i, object in objects {
      object.follows(exhibition, exhibition.objects[i]) and object.budget.plan == exhibition.dates
    }

    objects.push(new_object(exhibition.objects[at], exhibition.dates, past))
  }

  Setup { dates: exhibition.dates, slots, objects }
}

fn new_object(details: ObjectDetails, plan: Span, take past: List<Display>) -> Object {
  limits = Limits {
    allowance: details.allowance.lux_hours * 60,
    years: details.allowance.years,
    rest_days: details.rest_days,
  }

  Object { name: details.name, budget: Budget.new(limits, plan, past, details.loans) }
}
