// An exhibition as its curators describe it. Build one in code, or read it from JSON.
import json { Json }
import time
import ./budget { Count }
import ./days { Span, Years }
import ./gallery { Gallery, Lux }
import ./timetable { Minute }

pub data Exhibition {
  dates: Span,  // the days to plan
  galleries: List<Gallery>,
  cases: List<CaseDetails>,
  objects: List<ObjectDetails>,
}

pub Exhibition is Json

pub data CaseDetails {
  name: Text,
  gallery: Text,
  lux: Lux,              // what its own lights give an object
  approved: List<Text>,  // the objects that may go in it, with the favorite first
  showing: Showing?,     // what's already in it when the plan starts
}

pub data Showing { object: Text, since: time.Date }

pub data ObjectDetails {
  name: Text,
  allowance: Allowance,
  rest_days: Count,
  past_displays: List<PastDisplay> = [],
}

// The limit is the most that an Int can hold in lux-minutes.
pub type LuxHours = Int where 0 <= it <= 153_722_867_280_912_930

pub data Allowance { lux_hours: LuxHours, years: Years }

// A display in one of this exhibition's cases, or one elsewhere with the same light every day.
pub data PastDisplay { dates: Span, case: Text?, lux: Lux?, minutes_per_day: Minute? }
  where (case is none) == (lux is not none) and (lux is none) == (minutes_per_day is none),
    "must have either a case, or lux and minutes_per_day"

// Reads an exhibition from JSON. An unknown field is refused, because a misspelled `events` or
// `past_displays` would leave light uncounted.
pub fn read(text: [u8]) -> Exhibition { json.decode_strict<Exhibition>(text) }
