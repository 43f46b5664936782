import ./helpers { day, print_case, span }

fn light_at_50_lux(dates: Str) -> Int { print_case().calendar.light(span(dates), 50) }

test light_at_50_lux {
  "2027-03-01"            => 12_000
  "2027-03-31"            => 21_000
  "2027-03-02/2027-03-08" => 138_000  // six open days and a Monday
  "2027-03-01/2027-03-31" => 606_000  // 26 open days and five Mondays
}

test "a calendar knows which days are closed" {
  expect not print_case().calendar.is_open(day("2027-03-29"))
  expect print_case().calendar.is_open(day("2027-03-30"))
}
