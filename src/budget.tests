import ./helpers { day, print_case, span }

const week = 138_000  // the lux-minutes that the print case gets in seven days

fn budget(allowance: Count, past: List<Display> = [], rest_days: Count = 0) -> Budget {
  Budget.new(Limits { allowance, years: 1, rest_days }, span("2027-03-01/2027-12-31"), past)
}

fn loan(dates: Str, dose: Int) -> Display { Display { place: :elsewhere(dose), days: span(dates) } }

fn Budget.deadline_from(self, date: Str) -> Deadline { @deadline(print_case(), day(date)) }

fn swap_on(down: Str, last_safe: Str) -> Deadline { :swap(day(down), day(last_safe)) }

test "an object may use its allowance to the last lux-minute" {
  expect budget(2 * week + 12_000).deadline_from("2027-03-01")
    == swap_on("2027-03-15", "2027-03-15")
}

test "the swap is a week earlier if the closed day's cleaning would be too much" {
  expect budget(2 * week + 11_999).deadline_from("2027-03-01")
    == swap_on("2027-03-08", "2027-03-14")
}

test "an ample allowance lasts to the end of the plan" {
  expect budget(50 * week).deadline_from("2027-03-01") == :lasts
}

test "a past display counts while it's in the period" {
  expect budget(3 * week, [loan("2026-12-01", week)]).deadline_from("2027-03-01")
    == swap_on("2027-03-08", "2027-03-14")
}

test "a past display stops counting on its anniversary" {
  expect budget(week, [loan("2026-03-01", week)]).deadline_from("2027-03-01")
    == swap_on("2027-03-01", "2027-03-07")
  expect budget(week, [loan("2026-03-02", week)]).deadline_from("2027-03-01") == :spent
}

test "an overrun ends the stay, even if old light would drop out before the next closed day" {
  expect budget(3 * week, [loan("2026-03-12", 2 * week)]).deadline_from("2027-03-01")
    == swap_on("2027-03-01", "2027-03-07")
}

test "an object that's already up is charged from the day that it went up" {
  expect budget(3 * week).deadline_from("2027-02-15") == swap_on("2027-03-01", "2027-03-07")
  expect budget(2 * week).deadline_from("2027-02-15") == :spent
}

test "an object may run out before any closed day" {
  expect budget(50_000).deadline_from("2027-03-02") == :no_closed_day(day("2027-03-03"))
}
