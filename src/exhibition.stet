// An exhibition as its curators describe it. Build one in code, or read it from JSON.
import json { Json }
import time
import ./brightness { EarlierLux, lux_on, overlap }
import ./budget { Count }
import ./days { Day, Span, Years }
import ./gallery { Gallery, Lux }
import ./loan { Loan }
import ./timetable { Minute }

pub data Exhibition {
  dates: Span,  // the days to plan
  galleries: List<Gallery>,
  cases: List<CaseDetails>,
  objects: List<ObjectDetails>,
}

pub Exhibition is Json

pub data CaseDetails {
  name: Text,
  gallery: Text,
  lux: Lux,                            // what its own lights give an object
  approved: List<Text>,                // the objects that may go in it, with the favorite first
  showing: Showing?,                   // what's already in it when the plan starts
  earlier_lux: List<EarlierLux> = [],  // its brightness on days before the plan, in any order
}

pub data Showing { object: Text, since: time.Date }

pub data ObjectDetails {
  name: Text,
  allowance: Allowance,
  rest_days: Count,
  past_displays: List<PastDisplay> = [],
  loans: List<Loan> = [],  // in any order
}

// The limit is the most that an Int can hold in lux-minutes.
pub type LuxHours = Int where 0 <= it <= 153_722_867_280_912_930

pub data Allowance { lux_hours: LuxHours, years: Years }

// A display in one of this exhibition's cases, or one elsewhere with the same light every day.
pub data PastDisplay { dates: Span, case: Text?, lux: Lux?, minutes_per_day: Minute? }
  where (case is none) == (lux is not none) and (lux is none) == (minutes_per_day is none),
    "must have either a case, or lux and minutes_per_day"

pub spec fn Exhibition.gallery_named(self, name: Str) -> Gallery? {
  @galleries.first_where(gallery => gallery.name == name)
}

pub spec fn Exhibition.case_named(self, name: Str) -> CaseDetails? {
  @cases.first_where(case => case.name == name)
}

// Whether no opening hours start on this day in the case's gallery.
pub spec fn Exhibition.is_closed(self, case: CaseDetails, day: Int) -> Bool {
  @gallery_named(case.gallery) is some(gallery) and not gallery.is_open(day)
}

// Whether this is a day off in the case's gallery.
pub spec fn Exhibition.is_off(self, case: CaseDetails, day: Int) -> Bool {
  @gallery_named(case.gallery) is some(gallery) and gallery.is_off(day)
}

// Whether the timetable of the case's gallery reaches back to this day.
pub spec fn Exhibition.has_begun(self, case: CaseDetails, day: Int) -> Bool {
  @gallery_named(case.gallery) is some(gallery) and gallery.has_begun(day)
}

// Whether every past or current display in a case has a timetable to count its light by.
pub spec fn Exhibition.times_every_display(self) -> Bool {
  (every case in @cases {
    if case.showing is some(current) { @has_begun(case, current.since.day_number()) }
  })
    and every object in @objects {
      every past in object.past_displays {
        if past.case is some(name) {
          @case_named(name) is some(case) and @has_begun(case, past.dates.first)
        }
      }
    }
}

// Whether this is a day of the plan, or of a past or current display in the case.
pub spec fn Exhibition.counts_day(self, case: CaseDetails, day: Int) -> Bool {
  @dates.first <= day <= @dates.last
    or case.showing is some(current) and current.since.day_number() <= day < @dates.first
    or any object in @objects {
      any past in object.past_displays {
        past.case == case.name and past.dates.first <= day <= past.dates.last
      }
    }
}

// Whether one of the gallery's cases has its light counted on this day, with no season or closure
// to go by.
pub spec fn Exhibition.lacks_season(self, gallery: Gallery, day: Int) -> Bool {
  gallery.is_uncovered(day)
    and any case in @cases { case.gallery == gallery.name and @counts_day(case, day) }
}

pub spec fn Exhibition.covers_every_day(self) -> Bool {
  every gallery in @galleries {
    every day: Day { not @lacks_season(gallery, day) }
  }
}

// Whether the object is showing in a case where one of its past displays runs on into the current
// one. The two may share the day on which it was put back up.
pub spec fn Exhibition.counts_twice(self, object: ObjectDetails) -> Bool {
  any case in @cases {
    case.showing is some(current)
      and current.object == object.name
      and any past in object.past_displays {
        past.case == case.name and past.dates.last > current.since.day_number()
      }
  }
}

pub spec fn Exhibition.counts_displays_once(self) -> Bool {
  every object in @objects { not @counts_twice(object) }
}

// Whether the object is said to be in a case and away on loan, on the day before the plan.
pub spec fn Exhibition.is_lent_while_showing(self, object: ObjectDetails) -> Bool {
  (any case in @cases {
    case.showing is some(current) and current.object == object.name
  }) and any loan in object.loans { loan.dates.first < @dates.first }
}

// Whether the earlier brightnesses all end before this day, and no two share a day.
pub spec fn CaseDetails.has_clear_brightness(self, start: Int) -> Bool {
  (every entry in @earlier_lux { entry.dates.last < start }) and not overlap(@earlier_lux)
}

pub spec fn Exhibition.has_clear_brightness(self) -> Bool {
  every case in @cases { case.has_clear_brightness(@dates.first) }
}

// Whether two of the object's loans share a day.
pub spec fn ObjectDetails.is_lent_twice(self) -> Bool {
  any later, loan in @loans {
    any earlier in 0..later {
      other = @loans[earlier].dates
      max(loan.dates.first, other.first) <= min(loan.dates.last, other.last)
    }
  }
}

// Whether no loan is over before the plan starts, and no object is promised to two places at once.
pub spec fn Exhibition.has_possible_loans(self) -> Bool {
  every object in @objects {
    (every loan in object.loans { loan.dates.last >= @dates.first })
      and not object.is_lent_twice()
      and not @is_lent_while_showing(object)
  }
}

// The lux-minutes that an object in this case gets on one day, by its gallery's timetable and at
// the brightness that the case had that day.
pub spec fn Exhibition.light_on(self, case: CaseDetails, day: Int) -> Int {
  gallery = @gallery_named(case.gallery) else return 0
  gallery.light_on(day, lux_on(case.earlier_lux, case.lux, day))
}

// The lux-minutes that a past display gave on one of its days.
pub spec fn Exhibition.past_light_on(self, past: PastDisplay, day: Int) -> Int {
  claim result >= 0

  name = past.case else return (past.lux else 0) * (past.minutes_per_day else 0)
  case = @case_named(name) else return 0
  @light_on(case, day)
}

// The lux-minutes that a past display gave from `first` to `last`.
pub spec fn Exhibition.past_light(self, past: PastDisplay, first: Int, last: Int) -> Int {
  claim result >= 0

  range_list(max(first, past.dates.first), min(last, past.dates.last) + 1)
    .sum(day => @past_light_on(past, day))
}

// The lux-minutes that all of an object's past displays gave it from `first` to `last`.
pub spec fn Exhibition.all_past_light(self, object: ObjectDetails, first: Int, last: Int) -> Int {
  object.past_displays.sum(past => @past_light(past, first, last))
}

// Reads an exhibition from JSON. An unknown field is refused, because a misspelled `events` or
// `past_displays` would leave light uncounted.
pub fn read(text: [u8]) -> Exhibition { json.decode_strict<Exhibition>(text) }
