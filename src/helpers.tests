// Short ways to write dates in tests.
import time
import ./days { Day, Span }

pub fn day(text: Str) -> Day { (time.Date.read(text) else panic("not a date")).day_number() }

pub fn span(text: Str) -> Span { Span.read(text) else panic("not a span") }
