// Plans what every case shows, by going through the days in order and filling the vacant cases.
part specs/planner, proofs/planner

import ./budget { exposure }
import ./days { Day, Span }
import ./display { Case, Display }
import ./matching
import ./rotation { Rotation, Turn }
import ./setup { Object, Setup, Slot }

// An object goes up at most this many days before its gallery opens. Any sooner, and it would be
// kept unseen from cases that are open.
const max_days_unseen = 7

// Cases and objects are in the setup's order. Each object's budget includes its planned displays.
pub data Plan { dates: Span, cases: List<CasePlan>, objects: List<Object> }

pub data CasePlan { case: Frozen<Case>, rotation: Rotation }

pub fn plan(setup: Setup) -> Plan {
  proved require setup.is_ready()
  claim result.keeps_rules(setup)

  var plan = Plan {
    dates: setup.dates,
    cases: setup.slots.map(slot => CasePlan { case: slot.case, rotation: Rotation.new() }),
    objects: setup.objects,
  }

  for at in 0..setup.slots.size {
    invariant plan.is_kept_until(setup, at)

    plan.keep_occupant(setup, at)
  }

  for day in setup.dates.first..setup.dates.last + 1 {
    // Nothing begins on this day or later yet, and each earlier day is filled as far as it can be.
    invariant plan.is_before(day) and plan.fills_until(setup, day)

    plan.fill_vacant_cases(setup, day)
  }

  plan
}

fn Plan.keep_occupant(edit self, setup: Setup, case: Size) {
  proved require setup.is_ready() and @is_kept_until(setup, case)
  claim @is_kept_until(setup, case + 1)

  slot = setup.slots[case]
  occupant = slot.showing else return

  // allow(slow-guard): this reads the object's past displays once in the whole plan.
  stay = @objects[occupant.object].budget.keep_up(slot.case, occupant.since)
  @cases[case].rotation.add(Turn { object: occupant.object, stay })
}

fn is_hanging_day(slot: Slot, rotation: Rotation, day: Day, dates: Span) -> Bool {
  proved require day <= dates.last
  proved require every turn in rotation.turns { turn.stay.days.first < day }
  claim result == may_hang(slot, rotation.turns, day, dates)

  calendar = slot.case.calendar
  today = calendar.day(day)
  if today.is_off { return false }
  if not today.is_closed { return day == dates.first and rotation.is_free(day - 1) }
  calendar.first_open_day(day) <= min(day + max_days_unseen, dates.last)
}

fn Plan.fill_vacant_cases(edit self, setup: Setup, day: Day) {
  proved require @is_sound(setup) and @has_occupants(setup)
  proved require day <= @dates.last and @is_before(day) and @fills_until(setup, day)
  claim @is_sound(setup) and @has_occupants(setup)
  claim @is_before(day + 1) and @fills_until(setup, day + 1)

  var vacant = List<Size>(), choices = List<List<Size>>()
  for at, slot in setup.slots {
    invariant vacant.size == choices.size
    invariant every i, case in vacant {
      case < setup.slots.size
        and may_hang(setup.slots[case], @cases[case].rotation.turns, day, setup.dates)
        and every object in choices[i] { setup.slots[case].approved.has(object) }
    }

    invariant every i, case in vacant {
      case < at
        and (every j in 0..i { vacant[j] < case })
        and @cases[case].rotation.is_free(day)
        and every object in choices[i] { @can_hang(setup.slots[case], object, day) }
    }

    invariant every i, case in vacant { @are_choices(setup.slots[case], day, choices[i]) }
    invariant every case in 0..at {
      if may_hang(setup.slots[case], @cases[case].rotation.turns, day, @dates)
          and is_vacant(@cases[case].rotation.turns, day) {
        vacant.has(case)
      }
    }

    rotation = @cases[at].rotation
    if not is_hanging_day(slot, rotation, day, @dates) or not rotation.is_free(day) { continue }
    vacant.push(at)
    choices.push(@choices(slot, day))
  }

  picks = matching.assign(choices)
  for i, pick in picks {
    invariant every later in i..picks.size {
      @cases[vacant[later]].rotation.is_free(day)
        and if picks[later] is some(object) { @can_hang(setup.slots[vacant[later]], object, day) }
    }

    invariant every done in 0..i {
      if picks[done] is some(object) { @has_hung(vacant[done], object, day) }
    }

    if pick is some(object) { @hang(setup, vacant[i], object, day) }
  }

  proof earlier_days_stay_filled(self, old self, setup, day)
  prove every case in vacant { @fills(setup.slots[case], @cases[case].rotation.turns, day) }
}

// Returns the approved objects that could go up in the case on this day.
fn Plan.choices(self, slot: Slot, day: Day) -> List<Size> {
  proved require @is_before(day)
  claim @are_choices(slot, day, result)
    and every object in result { slot.approved.has(object) and @can_hang(slot, object, day) }

  prove every object in @objects { object.budget.before(day) == object.budget.history() }
  slot.approved.filter(object => @objects[object].budget.can_hang(slot.case, day))
}

fn Plan.hang(edit self, setup: Setup, case: Size, object: Size, day: Day) {
  proved require @is_sound(setup) and @has_occupants(setup) and case < setup.slots.size
  proved require setup.slots[case].approved.has(object)
  proved require may_hang(setup.slots[case], @cases[case].rotation.turns, day, @dates)
  proved require @cases[case].rotation.is_free(day) and @can_hang(setup.slots[case], object, day)
  claim @is_sound(setup) and @has_occupants(setup)
  claim @adds_to(old self, day) and @has_hung(case, object, day)
  claim every at, planned in @cases { at == case or planned == (old @cases)[at] }
  claim every at, other in @objects { at == object or other == (old @objects)[at] }

  slot = setup.slots[case]
  stay = @objects[object].budget.hang(slot.case, day) else panic("it was one of the choices")
  @cases[case].rotation.add(Turn { object, stay })
}
