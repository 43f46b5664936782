// A promise to lend an object. It's never moved or shortened, so our own displays give way to it.
import json { Json }
import ./days { Span }
import ./display { Display }
import ./gallery { Lux }
import ./timetable { Minute }

pub data Loan {
  to: Text,  // the borrower
  dates: Span,
  lux: Lux,
  minutes_per_day: Minute,
}

pub Loan is Json

// Whether the object is off display for the whole loan, and has its rest before or after it, if
// it's shown on these days.
pub fn Loan.is_clear_of(self, shown: Span, rest_days: Int) -> Bool {
  claim result == @is_apart(shown.first, shown.last, rest_days)

  max(shown.first - @dates.last, @dates.first - shown.last) - 1 >= rest_days
}

pub spec fn Loan.is_apart(self, up: Int, down: Int, rest_days: Int) -> Bool {
  @dates.last + rest_days < up or down + rest_days < @dates.first
}

// The lux-minutes that the loan gives from `first` to `last`, added up a day at a time.
pub spec fn Loan.exposure(self, first: Int, last: Int) -> Int {
  claim result >= 0

  range_list(max(first, @dates.first), min(last, @dates.last) + 1).sum(_ => @lux * @minutes_per_day)
}

pub spec fn loan_exposure(loans: [Loan], first: Int, last: Int) -> Int {
  loans.sum(loan => loan.exposure(first, last))
}

// Returns the lux-minutes that the loan gives within the period.
pub fn Loan.light(self, period: Span) -> Int {
  claim result == @exposure(period.first, period.last)

  Display { place: :elsewhere(@lux * @minutes_per_day), days: @dates }.light(period)
}
