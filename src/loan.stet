// A promise to lend an object. It's never moved or shortened, so our own displays give way to it.
import json { Json }
import ./days { Span }
import ./gallery { Lux }
import ./timetable { Minute }

pub data Loan {
  to: Text,  // the borrower
  dates: Span,
  lux: Lux,
  minutes_per_day: Minute,
}

pub Loan is Json
