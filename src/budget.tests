import ./helpers { day, print_case, span }

const week = 138_000  // the lux-minutes that the print case gets in seven days

fn budget(allowance: Count, past: List<Display> = [], rest_days: Count = 0) -> Budget {
  Budget.new(Limits { allowance, years: 1, rest_days }, span("2027-03-01/2027-12-31"), past)
}

fn elsewhere(dates: Str, dose: Int) -> Display {
  Display { place: :elsewhere(dose), days: span(dates) }
}

fn Budget.deadline_from(self, date: Str) -> Deadline { @deadline(print_case(), day(date)) }

fn swap_on(down: Str, last_safe: Str) -> Deadline { :swap(day(down), day(last_safe)) }

fn open_on(down: Str, last_safe: Str) -> Deadline { :no_swap_day(day(down), day(last_safe)) }

test "an object may use its allowance to the last lux-minute" {
  expect budget(2 * week + 12_000).deadline_from("2027-03-01")
    == swap_on("2027-03-15", "2027-03-15")
}

test "the swap is a week earlier if the closed day's cleaning would be too much" {
  expect budget(2 * week + 11_999).deadline_from("2027-03-01")
    == swap_on("2027-03-08", "2027-03-14")
}

test "an ample allowance lasts to the end of the plan" {
  expect budget(50 * week).deadline_from("2027-03-01") == :lasts
}

test "a past display counts while it's in the period" {
  expect budget(3 * week, [elsewhere("2026-12-01", week)]).deadline_from("2027-03-01")
    == swap_on("2027-03-08", "2027-03-14")
}

test "a past display stops counting on its anniversary" {
  expect budget(week, [elsewhere("2026-03-01", week)]).deadline_from("2027-03-01")
    == swap_on("2027-03-01", "2027-03-07")
  expect budget(week, [elsewhere("2026-03-02", week)]).deadline_from("2027-03-01") == :spent
}

test "an overrun ends the stay, even if old light would drop out before the next closed day" {
  expect budget(3 * week, [elsewhere("2026-03-12", 2 * week)]).deadline_from("2027-03-01")
    == swap_on("2027-03-01", "2027-03-07")
}

test "an object that's already up is charged from the day that it went up" {
  expect budget(3 * week).deadline_from("2027-02-15") == swap_on("2027-03-01", "2027-03-07")
  expect budget(2 * week).deadline_from("2027-02-15") == :spent
}

test "an object may run out before any closed day" {
  expect budget(50_000).deadline_from("2027-03-02") == open_on("2027-03-03", "2027-03-03")
}

// For an object that goes up on Tuesday, 2027-03-02, and can last until Wednesday of the next week.
fn deadline_around(days_off: Text) -> Deadline {
  budget(week + 42_000).deadline(print_case([days_off]), day("2027-03-02"))
}

test deadline_around {
  "2027-03-09/2027-03-10" => swap_on("2027-03-08", "2027-03-10")
  "2027-03-08"            => open_on("2027-03-10", "2027-03-10")
  "2027-03-08/2027-03-09" => open_on("2027-03-10", "2027-03-10")
  "2027-03-08/2027-03-10" => open_on("2027-03-07", "2027-03-10")
  "2027-03-03/2027-03-10" => open_on("2027-03-02", "2027-03-10")
  "2027-03-02/2027-03-10" => :only_days_off(day("2027-03-10"))
}

fn Budget.hang_on(edit self, date: Str) -> Span? { @hang(print_case(), day(date))?.days }

test "an object that's hung stays until its swap, and that light is spent" {
  var object = budget(2 * week + 12_000)
  expect object.hang_on("2027-03-01") == span("2027-03-01/2027-03-15")
  expect object.light(span("2027-01-01/2027-12-31")) == 2 * week + 12_000
  expect object.hang_on("2027-06-07") is none
}

test "rest is counted in whole days between one display and the next" {
  past = [elsewhere("2027-02-01/2027-02-18", 1)]
  expect budget(50 * week, past, rest_days: 10).can_hang(print_case(), day("2027-03-01"))
  expect not budget(50 * week, past, rest_days: 11).can_hang(print_case(), day("2027-03-01"))
}

test "rest runs from the latest display, in whatever order they're listed" {
  past = [elsewhere("2027-02-20", 1), elsewhere("2026-01-01", 1)]
  expect not budget(50 * week, past, rest_days: 30).is_rested(day("2027-03-01"))
}

// For an object that went up on 2027-02-01, after these other displays.
fn days_short(rest_days: Count, past: [Text]) -> Int? {
  budget(week, past.map(dates => elsewhere(dates, 1)), rest_days).rest_days_short(day("2027-02-01"))
}

test days_short {
  30, []                                      => none
  30, ["2027-01-01"]                          => none
  30, ["2027-01-02"]                          => 1
  30, ["2027-01-31"]                          => 30
  30, ["2027-01-31/2027-02-10"]               => 30
  0, ["2027-01-31/2027-02-10"]                => none
  30, ["2027-02-01/2027-02-10"]               => none
  30, ["2027-02-01/2027-02-10", "2027-01-02"] => 1
  30, ["2026-01-01/2027-01-21", "2027-01-02"] => 20
}

test "an object that needs no rest still isn't in two cases on one day" {
  var object = budget(50 * week)
  expect object.hang_on("2027-03-01") == span("2027-03-01/2027-12-31")
  expect object.hang_on(each("2027-03-01", "2027-12-31")) is none
}

test "an object isn't hung unless it can reach the next closed day" {
  expect not budget(week + 11_999).can_hang(print_case(), day("2027-03-01"))
  expect budget(week + 12_000).can_hang(print_case(), day("2027-03-01"))
}

test "an object isn't hung unless it can last past the closed days that are days off" {
  case = print_case(["2027-03-08"])
  expect not budget(2 * week + 11_999).can_hang(case, day("2027-03-01"))
  expect budget(2 * week + 12_000).can_hang(case, day("2027-03-01"))
}

test "an object that's up and has nothing left gets no light from the plan" {
  var object = budget(week)
  expect object.keep_up(print_case(), day("2027-02-01"))
    == Stay { days: span("2027-02-01/2027-02-28"), deadline: :spent }
}

// A loan that gives this many lux-minutes a day.
fn loan(dates: Str, lux: Int = 0, to: Str = "Castle") -> Loan {
  Loan { to, dates: span(dates), lux, minutes_per_day: 1 }
}

fn lent(allowance: Count, loans: List<Loan>, rest_days: Count = 0) -> Budget {
  Budget.new(Limits { allowance, years: 1, rest_days }, span("2027-03-01/2027-12-31"), [], loans)
}

// For an object with light to spare that goes up on 2027-03-01.
fn deadline_before(loan_dates: Str, rest_days: Count) -> Deadline {
  lent(99 * week, [loan(loan_dates)], rest_days).deadline_from("2027-03-01")
}

test deadline_before {
  "2027-03-16", 0               => swap_on("2027-03-15", "2027-03-15")
  "2027-03-15", 0               => swap_on("2027-03-08", "2027-03-14")
  "2027-03-26/2027-04-30", 10   => swap_on("2027-03-15", "2027-03-15")
  "2027-03-26/2027-04-30", 11   => swap_on("2027-03-08", "2027-03-14")
  "2028-01-11", 10              => :lasts
  "2028-01-10", 10              => swap_on("2027-12-27", "2027-12-30")
  "2027-03-01", 0               => :spent
  "9999-12-31", Int.max_value() => :spent
}

test "an object has its rest after a loan, and is never hung on its last day" {
  (last, rest_days) = each(("2027-03-14", 0), ("2027-03-04", 10))
  loans = [loan("2027-02-01/{last}")]
  expect lent(99 * week, loans, rest_days).can_hang(print_case(), day("2027-03-15"))
  expect not lent(99 * week, loans, rest_days + 1).can_hang(print_case(), day("2027-03-15"))
  expect not lent(99 * week, loans).can_hang(print_case(), day(last))
}

test "a loan after the plan keeps its light, to the last lux-minute" {
  loans = [loan("2028-02-01/2028-02-10", 100)]
  expect lent(2 * week + 13_000, loans).deadline_from("2027-03-01")
    == swap_on("2027-03-15", "2027-03-15")
  expect lent(2 * week + 12_999, loans).deadline_from("2027-03-01")
    == swap_on("2027-03-08", "2027-03-14")
}

test "a loan only needs light from the days that share a period with it" {
  // A period that ends on 2028-03-07 begins on 2027-03-08.
  expect lent(2 * week, [loan("2028-03-07", 200_000)]).deadline_from("2027-03-01")
    == swap_on("2027-03-08", "2027-03-11")
}

test "a period that ends in the middle of a loan can be the one that's over" {
  // The stay's days leave the period twice as fast as the loan's come in.
  loans = [loan("2028-02-27/2028-06-30", 10_000)]
  expect lent(99 * week, loans).deadline_from("2027-03-01") == :lasts
  expect lent(20 * week + 42_000, loans).deadline_from("2027-03-01")
    == swap_on("2027-07-19", "2027-07-19")
  expect lent(20 * week + 41_999, loans).deadline_from("2027-03-01")
    == swap_on("2027-07-12", "2027-07-18")
}

test "a peak counts loans, and is the earliest of the periods that tie" {
  object = Budget.new(
    Limits { allowance: 99 * week, years: 1, rest_days: 0 },
    span("2027-03-01/2028-12-31"),
    [],
    [loan("2028-10-01", 5), loan("2027-04-01", 5)],
  )
  expect object.peak_period(object.plan) == span("2026-04-02/2027-04-01")
  expect object.light(object.plan) == 10
}

// For an object that may have 10 lux-minutes in a year, and got 1 on each of these days.
fn is_over_after(dates: Str) -> Bool { budget(10, [elsewhere(dates, 1)]).is_over_before_plan() }

test is_over_after {
  "2027-02-19/2027-02-28" => false
  "2027-02-18/2027-02-28" => true
  "2026-03-02/2026-03-12" => true
  "2026-03-01/2026-03-11" => false
}

test "a loan that's under way isn't past light" {
  expect not lent(10, [loan("2027-01-01/2027-03-31", 100)]).is_over_before_plan()
}

// For an object with ten weeks of light that goes up on 2027-03-01, and so could stay until
// 2027-05-03, with 2027-05-09 as its last safe day.
fn early_for(loans: List<Loan>) -> Text? {
  lent(10 * week, loans).longest_stay(print_case(), day("2027-03-01"))?.early_for
}

test "a stay is early for a loan only if the day that it comes down is earlier" {
  expect early_for([]) is none
  expect early_for([loan("2027-05-04")]) is none
  expect early_for([loan("2027-05-03")]) == "Castle"
}

test "a stay is early for the first loan after it goes up, whichever one needs the light" {
  expect early_for([loan("2027-12-01", week), loan("2027-11-01", to: "Mill")]) == "Mill"
  expect early_for([loan("2027-02-01", week), loan("2027-11-01")]) is none
}
