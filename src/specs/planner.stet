// The rules that a plan has to keep, in terms of its setup.
part of planner

pub spec fn Plan.keeps_rules(self, setup: Setup) -> Bool {
  @follows(setup)
    and @has_occupants(setup)
    and @charges_exactly(setup)
    and @rests_objects()
    and @fills_until(setup, @dates.last + 1)
}

pub spec fn display_of(case: Frozen<Case>, turn: Turn) -> Display {
  Display { place: :case(case), days: turn.stay.days }
}

// Whether the object's budget, whose own claims cover its allowance and rest, has this turn in it.
pub spec fn is_charged(objects: [Object], case: Frozen<Case>, turn: Turn) -> Bool {
  turn.object < objects.size and objects[turn.object].budget.displays.has(display_of(case, turn))
}

// Whether anything that was in the case before the plan comes down before the plan starts.
pub spec fn starts_empty(turns: [Turn], dates: Span) -> Bool {
  every turn in turns {
    turn.stay.days.first >= dates.first or turn.stay.days.last < dates.first
  }
}

// Objects go up on closed days. A case that starts empty is also installed on the plan's first day.
// Either way, it can't be a day off, and the gallery has to be open on that day or one of the
// plan's next seven.
pub spec fn may_hang(slot: Slot, turns: [Turn], day: Day, dates: Span) -> Bool {
  calendar = slot.case.calendar
  (calendar.is_closed(day) or day == dates.first and starts_empty(turns, dates))
    and not calendar.is_off(day)
    and any opening in day..min(day + 7, dates.last) + 1 { not calendar.is_closed(opening) }
}

// Whether the turn is that of the object that's already showing, from the day that it went up until
// the deadline that its past displays give it.
pub spec fn is_kept_up(setup: Setup, slot: Slot, turn: Turn) -> Bool {
  slot.showing is some(occupant)
    and occupant.object == turn.object
    and occupant.since < setup.dates.first
    and setup.objects.get(turn.object) is some(object)
    and object.budget.history().is_longest_stay(slot.case, occupant.since, turn.stay)
}

// Whether the turn puts up an approved and able object on a hanging day, and keeps it there until
// the deadline that its earlier displays give it, which is a swap day or the plan's end.
pub spec fn Plan.is_hung(self, slot: Slot, turns: [Turn], turn: Turn) -> Bool {
  up = turn.stay.days.first
  slot.approved.has(turn.object)
    and @dates.has(up)
    and may_hang(slot, turns, up, @dates)
    and turn.stay.deadline is :lasts | :swap(_, _)
    and @objects.get(turn.object) is some(object)
    and object.budget.before(up).can_hang(slot.case, up)
    and object.budget.before(up).is_longest_stay(slot.case, up, turn.stay)
}

// Whether every turn is allowed and charged, to a budget that has the setup's limits and history.
pub spec fn Plan.follows(self, setup: Setup) -> Bool {
  @dates == setup.dates
    and @cases.size == setup.slots.size
    and @objects.size == setup.objects.size
    and (every at, planned in @cases {
      slot = setup.slots[at]
      planned.case == slot.case and every i, turn in planned.rotation.turns {
        is_charged(@objects, slot.case, turn)
          and if i == 0 and slot.showing is not none {
            is_kept_up(setup, slot, turn)
          } else {
            @is_hung(slot, planned.rotation.turns, turn)
          }
      }
    })
    and every at, object in @objects {
      given = setup.objects[at].budget
      object.name == setup.objects[at].name
        and object.budget.limits == given.limits
        and object.budget.plan == given.plan
        and object.budget.loans == given.loans
        and given.displays.is_prefix_of(object.budget.displays)
    }
}

// Whether each case that's already showing an object has a turn, which `follows` says is that
// one's.
pub spec fn Plan.has_occupants(self, setup: Setup) -> Bool {
  every at, slot in setup.slots {
    if slot.showing is not none {
      @cases.get(at) is some(planned) and planned.rotation.turns.size > 0
    }
  }
}

// The lux-minutes that the object's turns in this case give it from `first` to `last`.
pub spec fn CasePlan.exposure(self, object: Int, first: Int, last: Int) -> Int {
  @rotation.turns.sum(turn => if turn.object == object {
    display_of(@case, turn).exposure(first, last)
  } else {
    0
  })
}

pub spec fn Plan.has_turn(self, object: Int, display: Display) -> Bool {
  any planned in @cases {
    any turn in planned.rotation.turns {
      turn.object == object and display_of(planned.case, turn) == display
    }
  }
}

// Whether each budget has gained only its object's turns, and the light of each of them once. An
// extra display would bring a deadline forward, and a missing one would leave light uncounted.
pub spec fn Plan.charges_exactly(self, setup: Setup) -> Bool {
  opaque
  @objects.size == setup.objects.size and every at, object in @objects {
    past = setup.objects[at].budget.displays
    (every i, display in object.budget.displays { i < past.size or @has_turn(at, display) })
      and every first: Day {
        every last: Day {
          exposure(object.budget.displays, first, last)
            == exposure(past, first, last)
              + @cases.sum(planned => planned.exposure(at, first, last))
        }
      }
  }
}

pub spec fn are_apart(a: Span, b: Span, rest_days: Int) -> Bool {
  a.last + rest_days < b.first or b.last + rest_days < a.first
}

// Whether a full rest comes between any two turns of one object, in one case or in two.
pub spec fn Plan.rests_objects(self) -> Bool {
  opaque
  every a, one in @cases {
    every i, turn in one.rotation.turns {
      every b, other in @cases {
        every j, other_turn in other.rotation.turns {
          if turn.object == other_turn.object and (a != b or i != j) {
            @objects.get(turn.object) is some(object)
              and are_apart(turn.stay.days, other_turn.stay.days, object.budget.limits.rest_days)
          }
        }
      }
    }
  }
}

// Whether every object that went up in the case before this day comes down by the end of it.
pub spec fn is_vacant(turns: [Turn], day: Int) -> Bool {
  every turn in turns { turn.stay.days.first >= day or turn.stay.days.last <= day }
}

pub spec fn goes_up(object: Object, day: Int) -> Bool {
  any display in object.budget.displays { display.days.first == day }
}

// Whether the case, if it can take an object on this day, passes over none that's approved and
// able. Each of those goes up somewhere that day, unless the case takes one that's ahead of it.
pub spec fn Plan.fills(self, slot: Slot, turns: [Turn], day: Day) -> Bool {
  opaque
  if may_hang(slot, turns, day, @dates) and is_vacant(turns, day) {
    every approved in slot.approved {
      if @objects.get(approved) is some(object)
          and object.budget.before(day).can_hang(slot.case, day) {
        goes_up(object, day) or any turn in turns {
          turn.stay.days.first == day and matching.is_ahead(slot.approved, turn.object, approved)
        }
      }
    }
  }
}

// Whether that's so for every case, on each day of the plan before `end`.
pub spec fn Plan.fills_until(self, setup: Setup, end: Int) -> Bool {
  @cases.size == setup.slots.size and every day: Day {
    if @dates.first <= day < end {
      every at, slot in setup.slots { @fills(slot, @cases[at].rotation.turns, day) }
    }
  }
}
