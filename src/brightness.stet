// How bright a case's own lights are, and how bright they were before the plan.
part proofs/brightness

import ./calendar { Calendar }
import ./days { Span, share_a_day }
import ./gallery { Lux }

pub data EarlierLux { dates: Span, lux: Lux }

pub type Brightness { lux: Lux, earlier: List<EarlierLux> }
  // The earlier entries are in order, and share no day.
  claim every later, entry in @earlier {
    every i in 0..later { @earlier[i].dates.last < entry.dates.first }
  }

// The brightness on this day of a case that's at `lux` except on the earlier dates.
pub spec fn lux_on(earlier: [EarlierLux], lux: Lux, day: Int) -> Lux {
  earlier.first_where(entry => entry.dates.first <= day <= entry.dates.last)?.lux else lux
}

pub spec fn Brightness.on(self, day: Int) -> Lux { lux_on(@earlier, @lux, day) }

// Returns none if two of the entries share a day.
pub fn Brightness.of(lux: Lux, earlier: [EarlierLux]) -> Brightness? {
  claim (result is none) == share_a_day(earlier.map(entry => entry.dates))
  claim if result is some(found) {
    every day: Int { found.on(day) == lux_on(earlier, lux, day) }
  }

  in_order = earlier.sorted_by(entry => entry.dates.first)
  for at in 1..in_order.size {
    if in_order[at].dates.first <= in_order[at - 1].dates.last { return none }
  }

  Brightness { lux, earlier: in_order }
}

// Returns the lux-minutes that the case gets over these days, each at the brightness that it had.
pub fn Brightness.light(self, calendar: Calendar, days: Span) -> Int {
  require calendar.has(days.first) and calendar.has(days.last)
  claim result == range_list(days.first, days.last + 1).sum(day => calendar.light_on(day, @on(day)))

  var light = calendar.light(days, @lux)

  // Going from the latest, days in the plan cost the same however many entries there are.
  for at, entry in reverse @earlier {
    invariant light == exposure(calendar, @earlier[at..], @lux, days.first, days.last + 1)

    if entry.dates.last < days.first { break }
    proof one_more_entry(self, calendar, at, days.first, days.last + 1)
    shared = entry.dates.overlap(days) else continue
    light += calendar.light(shared, entry.lux) - calendar.light(shared, @lux)
  }

  light
}
