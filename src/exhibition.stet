// An exhibition as its curators describe it. Build one in code, or read it from JSON. The spec
// functions here say what a description means, and specs/acceptable.stet says when one is refused.
import json { Json }
import time
import ./brightness { EarlierLux, lux_on }
import ./budget { Count }
import ./days { Span, Years }
import ./gallery { Gallery, Lux }
import ./loan { Loan }
import ./timetable { Minute }

pub data Exhibition {
  dates: Span,  // the days to plan
  galleries: List<Gallery>,
  cases: List<CaseDetails>,
  objects: List<ObjectDetails>,
}

pub Exhibition is Json

pub data CaseDetails {
  name: Text,
  gallery: Text,
  lux: Lux,                            // what its own lights give an object
  approved: List<Text>,                // the objects that may go in it, with the favorite first
  showing: Showing?,                   // what's already in it when the plan starts
  earlier_lux: List<EarlierLux> = [],  // its brightness on days before the plan, in any order
}

pub data Showing { object: Text, since: time.Date }

pub data ObjectDetails {
  name: Text,
  allowance: Allowance,
  rest_days: Count,
  past_displays: List<PastDisplay> = [],
  loans: List<Loan> = [],  // in any order
}

// The limit is the most that an Int can hold in lux-minutes.
pub type LuxHours = Int where 0 <= it <= 153_722_867_280_912_930

pub data Allowance { lux_hours: LuxHours, years: Years }

// A display in one of this exhibition's cases, or one elsewhere with the same light every day.
pub data PastDisplay { dates: Span, case: Text?, lux: Lux?, minutes_per_day: Minute? }
  where (case is none) == (lux is not none) and (lux is none) == (minutes_per_day is none),
    "must have either a case, or lux and minutes_per_day"

pub spec fn Exhibition.gallery_named(self, name: Str) -> Gallery? {
  @galleries.first_where(gallery => gallery.name == name)
}

pub spec fn Exhibition.case_named(self, name: Str) -> CaseDetails? {
  @cases.first_where(case => case.name == name)
}

// The day on which the object went up, if it's the one that's already in the case.
pub spec fn CaseDetails.showing_since(self, object: Str) -> Int? {
  current = @showing else return none
  if current.object == object { current.since.day_number() } else { none }
}

pub spec fn CaseDetails.is_showing(self, object: Str) -> Bool { @showing_since(object) is not none }

// Whether no opening hours start on this day in the case's gallery.
pub spec fn Exhibition.is_closed(self, case: CaseDetails, day: Int) -> Bool {
  @gallery_named(case.gallery) is some(gallery) and gallery.is_closed(day)
}

// Whether this is a day off in the case's gallery.
pub spec fn Exhibition.is_off(self, case: CaseDetails, day: Int) -> Bool {
  @gallery_named(case.gallery) is some(gallery) and gallery.is_off(day)
}

// Whether the timetable of the case's gallery reaches back to this day.
pub spec fn Exhibition.has_begun(self, case: CaseDetails, day: Int) -> Bool {
  @gallery_named(case.gallery) is some(gallery) and gallery.has_begun(day)
}

// The lux-minutes that an object in this case gets on one day, by its gallery's timetable and at
// the brightness that the case had that day.
pub spec fn Exhibition.light_on(self, case: CaseDetails, day: Int) -> Int {
  gallery = @gallery_named(case.gallery) else return 0
  gallery.light_on(day, lux_on(case.earlier_lux, case.lux, day))
}

// The lux-minutes that a past display gave on one of its days.
pub spec fn Exhibition.past_light_on(self, past: PastDisplay, day: Int) -> Int {
  claim result >= 0

  name = past.case else return (past.lux else 0) * (past.minutes_per_day else 0)
  case = @case_named(name) else return 0
  @light_on(case, day)
}

// The lux-minutes that a past display gave from `first` to `last`.
pub spec fn Exhibition.past_light(self, past: PastDisplay, first: Int, last: Int) -> Int {
  claim result >= 0

  range_list(max(first, past.dates.first), min(last, past.dates.last) + 1)
    .sum(day => @past_light_on(past, day))
}

// The lux-minutes that all of an object's past displays gave it from `first` to `last`.
pub spec fn Exhibition.all_past_light(self, object: ObjectDetails, first: Int, last: Int) -> Int {
  object.past_displays.sum(past => @past_light(past, first, last))
}

// Reads an exhibition from JSON. An unknown field is refused, because a misspelled `events` or
// `past_displays` would leave light uncounted.
pub fn read(text: [u8]) -> Exhibition { json.decode_strict<Exhibition>(text) }
