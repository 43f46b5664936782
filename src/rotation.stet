// The objects that one case shows in turn, and the stretches when it has none.
import ./budget { Stay }
import ./days { Day, Span, is_in }

pub data Turn { object: Size, stay: Stay }

pub type Rotation { pub readonly turns: List<Turn> = [] }
  // The case holds one object at a time, though two share the day on which they're swapped.
  claim every i in 0..@turns.size {
    every j in i + 1..@turns.size { @turns[i].stay.days.last <= @turns[j].stay.days.first }
  }

pub fn Rotation.new() -> Rotation { Rotation {} }

// Whether every object so far has come down by the end of this day.
pub fn Rotation.is_free(self, day: Int) -> Bool {
  claim result == every turn in @turns { turn.stay.days.last <= day }

  latest = @turns.last() else return true
  latest.stay.days.last <= day
}

pub fn Rotation.add(edit self, turn: Turn) {
  // The condition is stated twice on purpose. `proved require` has the planner prove that it holds,
  // but never runs. `require` runs, and so also stops a test, whose calls aren't proved.
  require @is_free(turn.stay.days.first)
  proved require @is_free(turn.stay.days.first)
  claim @turns == old @turns + [turn]

  @turns.push(turn)
}

pub spec fn is_filled(turns: [Turn], day: Int) -> Bool {
  any turn in turns { turn.stay.days.first <= day <= turn.stay.days.last }
}

// Returns the runs of days in the plan on which no object is in the case.
pub fn Rotation.gaps(self, plan: Span) -> List<Span> {
  claim every day: Day {
    is_in(result, day) == (plan.has(day) and not is_filled(@turns, day))
  }

  var gaps = List<Span>(), next: Int = plan.first
  for at, turn in @turns {
    invariant next >= plan.first
    invariant every done in @turns[..at] { done.stay.days.last < next }
    invariant next == plan.first or at > 0 and next == @turns[at - 1].stay.days.last + 1
    invariant every day: Day {
      is_in(gaps, day) == (plan.has(day) and day < next and not is_filled(@turns[..at], day))
    }

    last = min(turn.stay.days.first - 1, plan.last)
    if next <= last { gaps.push(Span { first: next, last }) }
    next = max(next, turn.stay.days.last + 1)
  }

  if next <= plan.last { gaps.push(Span { first: next, last: plan.last }) }
  gaps
}
