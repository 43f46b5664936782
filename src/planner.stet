// Plans what every case shows, by going through the days in order and filling the vacant cases.
import ./days { Day, Span }
import ./display { Case, Display }
import ./matching
import ./rotation { Rotation, Turn }
import ./setup { Object, Setup, Slot }

// Cases and objects are in the setup's order. Each object's budget includes its planned displays.
pub data Plan { dates: Span, cases: List<CasePlan>, objects: List<Object> }

pub data CasePlan { case: Frozen<Case>, rotation: Rotation }

// Whether the object's budget, whose own claims cover its allowance and rest, has this turn in it.
pub spec fn is_charged(objects: [Object], case: Frozen<Case>, turn: Turn) -> Bool {
  turn.object < objects.size and objects[turn.object].budget.displays.has(Display {
    place: :case(case),
    days: turn.stay.days,
  })
}

// Objects go up on closed days. A case that starts empty is also installed on the plan's first day.
pub spec fn may_hang(slot: Slot, day: Day, dates: Span) -> Bool {
  slot.case.calendar.is_closed(day) or day == dates.first and slot.showing is none
}

// Whether the turn either began before the plan, or puts up an approved object on a hanging day,
// until a closed day or the plan's end.
pub spec fn is_allowed(slot: Slot, turn: Turn, dates: Span) -> Bool {
  up = turn.stay.days.first
  down = turn.stay.days.last
  if slot.showing is some(occupant) and occupant.object == turn.object and occupant.since == up {
    return true
  }

  slot.approved.has(turn.object)
    and may_hang(slot, up, dates)
    and (slot.case.calendar.is_closed(down) or down == dates.last)
}

// Whether every turn is allowed and charged, to a budget that has the setup's limits and history.
pub spec fn Plan.follows(self, setup: Setup) -> Bool {
  @dates == setup.dates
    and @cases.size == setup.slots.size
    and @objects.size == setup.objects.size
    and (every at, planned in @cases {
      planned.case == setup.slots[at].case and every turn in planned.rotation.turns {
        is_charged(@objects, planned.case, turn) and is_allowed(setup.slots[at], turn, @dates)
      }
    })
    and every at, object in @objects {
      given = setup.objects[at].budget
      object.budget.limits == given.limits
        and object.budget.plan == given.plan
        and given.displays.is_prefix_of(object.budget.displays)
    }
}

pub fn plan(setup: Setup) -> Plan {
  claim result.follows(setup)

  var plan = Plan {
    dates: setup.dates,
    cases: setup.slots.map(slot => CasePlan { case: slot.case, rotation: Rotation.new() }),
    objects: setup.objects,
  }

  for at in 0..setup.slots.size { plan.keep_occupant(setup, at) }
  for day in setup.dates.first..setup.dates.last + 1 { plan.fill_vacant_cases(setup, day) }

  plan
}

fn Plan.keep_occupant(edit self, setup: Setup, case: Size) {
  claim if (old self).follows(setup) { @follows(setup) }

  slot = setup.slots[case]
  occupant = slot.showing else return

  // allow(slow-guard): this reads the object's past displays once in the whole plan.
  stay = @objects[occupant.object].budget.keep_up(slot.case, occupant.since)
  @cases[case].rotation.add(Turn { object: occupant.object, stay })
}

fn is_hanging_day(slot: Slot, day: Day, dates: Span) -> Bool {
  claim result == may_hang(slot, day, dates)

  not slot.case.calendar.is_open(day) or day == dates.first and slot.showing is none
}

fn Plan.fill_vacant_cases(edit self, setup: Setup, day: Day) {
  proved require @follows(setup)
  claim @follows(setup)

  var vacant = List<Size>(), choices = List<List<Size>>()
  for at, slot in setup.slots {
    invariant vacant.size == choices.size
    invariant every i, case in vacant {
      case < setup.slots.size
        and may_hang(setup.slots[case], day, setup.dates)
        and every object in choices[i] { setup.slots[case].approved.has(object) }
    }

    if not is_hanging_day(slot, day, @dates) or not @cases[at].rotation.is_free(day) { continue }
    vacant.push(at)
    choices.push(slot.approved.filter(object => @objects[object].budget.can_hang(slot.case, day)))
  }

  for i, pick in matching.assign(choices) {
    if pick is some(object) { @hang(setup, vacant[i], object, day) }
  }
}

fn Plan.hang(edit self, setup: Setup, case: Size, object: Size, day: Day) {
  proved require @follows(setup) and case < setup.slots.size
  proved require setup.slots[case].approved.has(object)
  proved require may_hang(setup.slots[case], day, @dates)
  claim @follows(setup)

  slot = setup.slots[case]
  stay = @objects[object].budget.hang(slot.case, day) else panic("it was one of the choices")
  @cases[case].rotation.add(Turn { object, stay })
}
