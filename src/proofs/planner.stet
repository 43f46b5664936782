// What's true of a plan while it's being made.
part of planner

spec fn Plan.is_sound(self, setup: Setup) -> Bool {
  @follows(setup) and @charges_exactly(setup) and @rests_objects()
}

// Whether the cases before `next` have their occupants' turns, and nothing else is planned yet.
spec fn Plan.is_kept_until(self, setup: Setup, next: Int) -> Bool {
  @is_sound(setup) and every at, slot in setup.slots {
    @cases[at].rotation.turns.size == Int(at < next and slot.showing is not none)
      and if at >= next and slot.showing is some(occupant) {
        @objects.get(occupant.object) == setup.objects.get(occupant.object)
      }
  }
}
