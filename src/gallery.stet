// A gallery's opening hours and lighting, and the light that they come to on one day.
import format
import json { Json }
import ./days { Day, Span }
import ./timetable { Minute, Session, Stretch, covered_minutes, minutes_per_day }

// This is brighter than direct sunlight, so a higher figure is a mistake.
pub const max_lux = 200_000

pub type Lux = Int where 0 <= it <= max_lux

// The lux-minutes that one source of light gives in a day.
pub type DailyDose = Int where 0 <= it <= max_lux * minutes_per_day

// Light outside the opening hours, for cleaning or an event.
pub data Lighting {
  session: format.Flat<Session>,
  lux: Lux,           // what reaches the objects from the room, on top of their cases' own lights
  case_lights: Bool,  // whether the cases' own lights are on too
}

pub data Gallery {
  name: Text,
  opening: List<Session>,
  closures: List<Span> = [],  // These cancel the opening hours, but not cleaning or events.
  cleaning: List<Lighting> = [],
  events: List<Lighting> = [],
}

pub Gallery is Json

pub data GalleryDay {
  is_open: Bool,
  case_minutes: Minute,   // how long the cases' own lights are on
  room_light: DailyDose,  // what every case gets from cleaning and events
}

// The cleaning and event lights add up to more than a whole day at `max_lux`.
pub data TooBright { gallery: Text, day: Day }

pub fn Gallery.day(self, day: Day) -> GalleryDay {
  var case_lights = List<Stretch>()
  for session in @opening {
    case_lights.append(session.hours.stretches_on(day, start => @opens_for(session, start)))
  }

  room_light =
    add_lighting(@cleaning, day, edit case_lights) + add_lighting(@events, day, edit case_lights)

  GalleryDay {
    is_open: @opening.any(session => @opens_for(session, day)),
    case_minutes: covered_minutes(case_lights),
    room_light: DailyDose.of(room_light) else fail TooBright { gallery: @name, day },
  }
}

// Adds the stretches in which these turn the cases' lights on, and returns the room's lux-minutes.
fn add_lighting(lightings: [Lighting], day: Day, edit case_lights: List<Stretch>) -> Int {
  var room_light = 0
  for lighting in lightings {
    session = lighting.session.value
    for stretch in session.hours.stretches_on(day, start => session.starts_on(start)) {
      room_light += lighting.lux * (stretch.end - stretch.start)
      if lighting.case_lights { case_lights.push(stretch) }
    }
  }

  room_light
}

fn Gallery.opens_for(self, session: Session, day: Day) -> Bool {
  session.starts_on(day) and not @closures.any(closure => closure.has(day))
}
