// One spell in the light, past or planned, and how much light it gives an object.
import ./brightness { Brightness }
import ./calendar { Calendar }
import ./days { Day, Span }
import ./gallery { DailyDose }

// A display case. It shares its calendar with the other cases in its gallery, and that calendar has
// to cover the plan and every display in the case.
pub data Case { name: Text, brightness: Brightness, calendar: Frozen<Calendar> }

pub type Place = case(Frozen<Case>) | elsewhere(DailyDose)

// The object gets all the light of each of these days, including the first and the last.
pub data Display { place: Place, days: Span }

// The lux-minutes that an object in the case gets on one day.
pub spec fn Case.light_on(self, day: Int) -> Int { @calendar.light_on(day, @brightness.on(day)) }

// A stay is worth making if it has an open day, and ends on a swap day or on `end`.
pub spec fn Case.is_worth_hanging(self, up: Int, down: Int, end: Int) -> Bool {
  (down == end or @calendar.is_swap_day(down))
    and any day in up..down + 1 { not @calendar.is_closed(day) }
}

// Returns the shortest stay from `up` that's worth making, or none if the gallery doesn't open by
// `end`.
pub fn Case.shortest_stay(self, up: Day, end: Day) -> Span? {
  require @calendar.has(end)
  claim if result is some(stay) {
    stay.first == up and stay.last <= end and @is_worth_hanging(up, stay.last, end)
  }

  claim every down in up..end + 1 {
    if @is_worth_hanging(up, down, end) { result is some(stay) and stay.last <= down }
  }

  opening = @calendar.first_open_day(up)
  if opening > end { return none }
  Span { first: up, last: min(@calendar.first_swap_day(opening), end) }
}

pub spec fn Place.light_on(self, day: Int) -> Int {
  claim result >= 0

  match self {
    :case(case) => case.light_on(day)
    :elsewhere(dose) => dose
  }
}

// The lux-minutes that this place gives from `first` to `last`, added up a day at a time.
pub spec fn Place.exposure(self, first: Int, last: Int) -> Int {
  range_list(first, last + 1).sum(day => @light_on(day))
}

pub spec fn Display.exposure(self, first: Int, last: Int) -> Int {
  @place.exposure(max(first, @days.first), min(last, @days.last))
}

// Returns the lux-minutes that this display gives within the period.
pub fn Display.light(self, period: Span) -> Int {
  claim result == @exposure(period.first, period.last)

  shared = @days.overlap(period) else return 0
  match @place {
    :case(case) => case.brightness.light(case.calendar, shared)
    :elsewhere(dose) => {
      proof sum_bounds(
        range_list(shared.first, shared.last + 1),
        day => @place.light_on(day),
        dose,
        dose,
      )
      dose * shared.day_count()
    }
  }
}
