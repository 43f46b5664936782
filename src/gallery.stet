// A gallery's opening hours and lighting, and the light that they come to on one day.
import format
import json { Json }
import ./days { Day, Span, earliest_day, first_missing, is_in }
import ./timetable { Minute, Session, Stretch, covered_minutes, is_covered, minutes_per_day }

// This is brighter than direct sunlight, so a higher figure is a mistake.
pub const max_lux = 200_000

pub type Lux = Int where 0 <= it <= max_lux

// The lux-minutes that one source of light gives in a day.
pub type DailyDose = Int where 0 <= it <= max_lux * minutes_per_day

// Light outside the opening hours, for cleaning or an event.
pub data Lighting {
  session: format.Flat<Session>,
  lux: Lux,           // what reaches the objects from the room, on top of their cases' own lights
  case_lights: Bool,  // whether the cases' own lights are on too
}

pub data Gallery {
  name: Text,
  opening: List<Session>,
  closures: List<Span> = [],  // These cancel the opening hours, but not cleaning or events.
  cleaning: List<Lighting> = [],
  events: List<Lighting> = [],
  days_off: List<Span> = [],  // Nobody is here to put an object up or take one down.
}

pub Gallery is Json

pub data GalleryDay {
  is_closed: Bool,
  is_off: Bool,
  case_minutes: Minute,   // how long the cases' own lights are on
  room_light: DailyDose,  // what every case gets from cleaning and events
}

// Swaps are made on closed days that aren't days off.
pub fn GalleryDay.is_swap_day(self) -> Bool { @is_closed and not @is_off }

// The cleaning and event lights add up to more than a whole day at `max_lux`.
pub data TooBright { gallery: Text, day: Day }

// Whether no opening hours start on this day.
pub spec fn Gallery.is_closed(self, day: Int) -> Bool {
  not any session in @opening { session.is_held(@closures, day) }
}

pub spec fn Gallery.is_off(self, day: Int) -> Bool { is_in(@days_off, day) }

// Whether the timetable reaches back to this day. With no opening hours, it has no beginning.
pub spec fn Gallery.has_begun(self, day: Int) -> Bool {
  @opening.is_empty() or any session in @opening { session.has_begun(day) }
}

// Whether the timetable has begun, but has no season or closure that says if this day is open.
pub spec fn Gallery.is_uncovered(self, day: Int) -> Bool {
  (any session in @opening { session.has_begun(day) })
    and not (any session in @opening { session.is_in_season(day) })
    and not is_in(@closures, day)
}

spec fn turns_cases_on(lightings: [Lighting], day: Int, minute: Int) -> Bool {
  any lighting in lightings {
    lighting.case_lights and lighting.session.value.is_on([], day, minute)
  }
}

spec fn Gallery.are_cases_lit(self, day: Int, minute: Int) -> Bool {
  (any session in @opening { session.is_on(@closures, day, minute) })
    or turns_cases_on(@cleaning, day, minute)
    or turns_cases_on(@events, day, minute)
}

// The number of minutes in this day when the cases' own lights are on.
pub spec fn Gallery.case_minutes(self, day: Int) -> Int {
  range_list(0, minutes_per_day).count(minute => @are_cases_lit(day, minute))
}

spec fn Lighting.room_light(self, day: Int) -> Int {
  @lux * range_list(0, minutes_per_day).count(minute => @session.value.is_on([], day, minute))
}

// The lux-minutes that cleaning and events give on this day, whether it's open or closed.
pub spec fn Gallery.room_light(self, day: Int) -> Int {
  @cleaning.sum(each => each.room_light(day)) + @events.sum(each => each.room_light(day))
}

// The lux-minutes that a case of this brightness gets on this day.
pub spec fn Gallery.light_on(self, day: Int, lux: Int) -> Int {
  claim if lux >= 0 { result >= 0 }

  lux * @case_minutes(day) + @room_light(day)
}

// Days off don't change any day's light, or which days are open.
pub proof fn days_off_are_ordinary(gallery: Gallery, days_off: List<Span>, day: Int, lux: Int) {
  spec other = Gallery { ..gallery, days_off }
  claim other.light_on(day, lux) == gallery.light_on(day, lux)
  claim other.is_closed(day) == gallery.is_closed(day)
}

pub spec fn Gallery.is_too_bright(self, day: Int) -> Bool {
  @room_light(day) > max_lux * minutes_per_day
}

pub spec fn GalleryDay.follows(self, gallery: Gallery, day: Int) -> Bool {
  @is_closed == gallery.is_closed(day)
    and @is_off == gallery.is_off(day)
    and @case_minutes == gallery.case_minutes(day)
    and @room_light == gallery.room_light(day)
}

// Returns the day on which the timetable begins, or the earliest of all if it has no beginning.
pub fn Gallery.beginning(self) -> Day {
  claim every day: Day { @has_begun(day) == (result <= day) }

  @opening.map(session => session.season().first).min() else earliest_day
}

// Returns the earliest of these days that has no season or closure, once the timetable has begun.
pub fn Gallery.first_uncovered(self, days: [Span]) -> Day? {
  claim if result is some(found) { is_in(days, found) and @is_uncovered(found) }
  claim every day: Day {
    if is_in(days, day) and @is_uncovered(day) { result is some(found) and found <= day }
  }

  if @opening.is_empty() { return none }
  first_missing(days, @opening.map(session => session.season()) + @closures, from: @beginning())
}

pub fn Gallery.day(self, day: Day) -> GalleryDay {
  claim if @is_too_bright(day) {
    fails TooBright(found) and found == TooBright { gallery: @name, day }
  } else {
    succeeds and result.follows(self, day)
  }

  var case_lights = List<Stretch>()
  for at, session in @opening {
    invariant every minute in 0..minutes_per_day {
      is_covered(case_lights, minute)
        == any done in @opening[..at] { done.is_on(@closures, day, minute) }
    }

    case_lights.append(session.stretches_on(day, @closures))
  }

  room_light =
    add_lighting(@cleaning, day, edit case_lights) + add_lighting(@events, day, edit case_lights)

  proof count_same(
    range_list(0, minutes_per_day),
    minute => is_covered(case_lights, minute),
    minute => @are_cases_lit(day, minute),
  )
  GalleryDay {
    is_closed: not @opening.any(session => session.takes_place(day, @closures)),
    is_off: @days_off.any(span => span.has(day)),
    case_minutes: covered_minutes(case_lights),
    room_light: DailyDose.of(room_light) else fail TooBright { gallery: @name, day },
  }
}

// Adds the stretches in which these turn the cases' lights on, and returns the room's lux-minutes.
fn add_lighting(lightings: [Lighting], day: Day, edit case_lights: List<Stretch>) -> Int {
  claim result == lightings.sum(each => each.room_light(day))
  claim every minute in 0..minutes_per_day {
    is_covered(case_lights, minute)
      == (is_covered(old case_lights, minute) or turns_cases_on(lightings, day, minute))
  }

  var room_light = 0
  for at, lighting in lightings {
    invariant room_light == lightings[..at].sum(each => each.room_light(day))

    stretches = lighting.session.value.stretches_on(day, closures: [])
    if stretches.is_empty() { continue }  // Most events are on other days.
    room_light += lighting.lux * stretches.sum(stretch => stretch.end - stretch.start)
    if lighting.case_lights { case_lights.append(stretches) }
  }

  room_light
}
