import ./helpers { day, print_case, span }

fn light_at_50_lux(dates: Str) -> Int { print_case().calendar.light(span(dates), 50) }

test light_at_50_lux {
  "2027-03-01"            => 12_000
  "2027-03-31"            => 21_000
  "2027-03-02/2027-03-08" => 138_000  // six open days and a Monday
  "2027-03-01/2027-03-31" => 606_000  // 26 open days and five Mondays
}

test "a calendar knows which days are closed" {
  expect print_case().calendar.day(day("2027-03-29")).is_closed
  expect not print_case().calendar.day(day("2027-03-30")).is_closed
}

test "a calendar finds the next open day and the next swap day, or else its end" {
  calendar = print_case(["2027-03-08/2027-03-16", "2028-12-25"]).calendar
  expect calendar.first_open_day(day(each("2027-03-08", "2027-03-09"))) == day("2027-03-09")
  expect calendar.first_swap_day(day("2027-03-01")) == day("2027-03-01")
  expect calendar.first_swap_day(day("2027-03-02")) == day("2027-03-22")
  expect calendar.first_swap_day(day("2028-12-19")) == day("2029-01-01")
}
