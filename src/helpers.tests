// Short ways to write dates and cases in tests.
import json
import time
import ./brightness { Brightness }
import ./calendar { Calendar }
import ./days { Day, Span }
import ./display { Case }
import ./gallery { Gallery }

pub fn day(text: Str) -> Day { (time.Date.read(text) else panic("not a date")).day_number() }

pub fn span(text: Str) -> Span { Span.read(text) else panic("not a span") }

// A case that gets 21,000 lux-minutes on an open day. It's closed on Mondays, such as 2027-03-01,
// when it gets 12,000 from the cleaning. Its calendar covers only 2026 to 2028, so any plan or
// display that it's used for has to lie in those years.
pub fn print_case(days_off: List<Text> = []) -> Frozen<Case> {
  var gallery = json.decode_strict<Gallery>("""
    \{
      "name": "Print Room",
      "opening": [\{"on": ["tue", "wed", "thu", "fri", "sat", "sun"], "hours": "10:00-17:00"}],
      "cleaning": [\{"on": ["mon"], "hours": "08:00-09:00", "lux": 200, "case_lights": false}]
    }
    """) catch e {
    panic("{e}")
  }

  gallery.days_off = days_off.map(span)
  calendar = Calendar.new(gallery, span("2026-01-01/2028-12-31")) catch e { panic("{e}") }
  brightness = Brightness.of(50, []) else panic("it has no earlier entries")
  Frozen.of(Case { name: "A", brightness, calendar: Frozen.of(calendar) })
}
