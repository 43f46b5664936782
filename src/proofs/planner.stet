// What's true of a plan while it's being made.
part of planner

spec fn Plan.is_sound(self, setup: Setup) -> Bool {
  @follows(setup) and @charges_exactly(setup) and @rests_objects()
}

// Whether the cases before `next` have their occupants' turns, and nothing else is planned yet.
spec fn Plan.is_kept_until(self, setup: Setup, next: Int) -> Bool {
  @is_sound(setup) and @is_before(@dates.first) and every at, slot in setup.slots {
    @cases[at].rotation.turns.size == Int(at < next and slot.showing is not none)
      and if at >= next and slot.showing is some(occupant) {
        @objects.get(occupant.object) == setup.objects.get(occupant.object)
      }
  }
}

// Whether every display so far begins before this day.
spec fn Plan.is_before(self, day: Int) -> Bool {
  every object in @objects {
    every display in object.budget.displays { display.days.first < day }
  }
}

// Whether this is the earlier plan, with nothing added but turns that begin on this day.
spec fn Plan.adds_to(self, earlier: Plan, day: Day) -> Bool {
  @dates == earlier.dates
    and @cases.size == earlier.cases.size
    and @objects.size == earlier.objects.size
    and (every at, planned in @cases {
      had = earlier.cases[at].rotation.turns
      had.is_prefix_of(planned.rotation.turns)
        and every i, turn in planned.rotation.turns { i < had.size or turn.stay.days.first == day }
    })
    and every at, object in @objects {
      had = earlier.objects[at].budget
      had.displays.is_prefix_of(object.budget.displays)
        and (every i, display in object.budget.displays {
          i < had.displays.size or display.days.first == day
        })
        and every up: Day {
          if up <= day { object.budget.before(up) == had.before(up) }
        }
    }
}

spec fn Plan.can_hang(self, slot: Slot, object: Int, day: Day) -> Bool {
  @objects.get(object) is some(found) and found.budget.history().can_hang(slot.case, day)
}

spec fn Plan.has_hung(self, case: Int, object: Int, day: Day) -> Bool {
  @objects.get(object) is some(hung)
    and goes_up(hung, day)
    and @cases.get(case) is some(planned)
    and any turn in planned.rotation.turns { turn.object == object and turn.stay.days.first == day }
}

// Whether the choices have every approved object that can go up, in the curator's order.
spec fn Plan.are_choices(self, slot: Slot, day: Day, choices: [Size]) -> Bool {
  opaque
  every approved in slot.approved {
    if @objects.get(approved) is some(object)
        and object.budget.before(day).can_hang(slot.case, day) {
      choices.has(approved) and every pick in choices {
        if matching.is_ahead(choices, pick, approved) {
          matching.is_ahead(slot.approved, pick, approved)
        }
      }
    }
  }
}

proof fn earlier_days_stay_filled(plan: Plan, earlier: Plan, setup: Setup, day: Day) {
  require plan.adds_to(earlier, day) and earlier.fills_until(setup, day)
  claim plan.fills_until(setup, day)
}
