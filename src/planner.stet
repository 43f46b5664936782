// Plans what every case shows, by going through the days in order and filling the vacant cases.
import ./days { Day, Span }
import ./display { Case }
import ./matching
import ./rotation { Rotation, Turn }
import ./setup { Object, Setup, Slot }

// Cases and objects are in the setup's order. Each object's budget includes its planned displays.
pub data Plan { dates: Span, cases: List<CasePlan>, objects: List<Object> }

pub data CasePlan { case: Frozen<Case>, rotation: Rotation }

pub fn plan(setup: Setup) -> Plan {
  var plan = Plan {
    dates: setup.dates,
    cases: setup.slots.map(slot => CasePlan { case: slot.case, rotation: Rotation.new() }),
    objects: setup.objects,
  }

  for at, slot in setup.slots {
    occupant = slot.showing else continue
    stay = plan.objects[occupant.object].budget.keep_up(slot.case, occupant.since)
    plan.cases[at].rotation.add(Turn { object: occupant.object, stay })
  }

  for day in setup.dates.first..setup.dates.last + 1 { plan.fill_vacant_cases(setup.slots, day) }

  plan
}

// Objects go up on closed days. A case that starts empty is also installed on the plan's first day.
fn is_hanging_day(slot: Slot, day: Day, dates: Span) -> Bool {
  not slot.case.calendar.is_open(day) or day == dates.first and slot.showing is none
}

fn Plan.fill_vacant_cases(edit self, slots: [Slot], day: Day) {
  var vacant = List<Size>(), choices = List<List<Size>>()
  for at, slot in slots {
    if not is_hanging_day(slot, day, @dates) or not @cases[at].rotation.is_free(day) { continue }
    vacant.push(at)
    choices.push(slot.approved.filter(object => @objects[object].budget.can_hang(slot.case, day)))
  }

  for i, pick in matching.assign(choices) {
    object = pick else continue
    edit vacancy = @cases[vacant[i]]
    stay = @objects[object].budget.hang(vacancy.case, day) else panic("it was one of the choices")
    vacancy.rotation.add(Turn { object, stay })
  }
}
