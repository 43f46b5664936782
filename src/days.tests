import ./helpers { day, span }

fn period_text(last: Str, years: Years) -> Text { "{period_ending(day(last), years)}" }

test period_text {
  "2027-06-15", 1                     => "2026-06-16/2027-06-15"
  "2027-12-31", 5                     => "2023-01-01/2027-12-31"
  "2028-02-28", 1                     => "2027-03-01/2028-02-28"
  "2028-02-29", 1                     => "2027-03-01/2028-02-29"
  "2029-02-28", 1                     => "2028-02-29/2029-02-28"
  "2032-02-29", 4                     => "2028-03-01/2032-02-29"
  "9999-12-31", 10                    => "9990-01-01/9999-12-31"
  "2027-06-15", 9_000_000_000_000_000 => "0000-01-01/2027-06-15"
}

test "a span reads back from its text" (days: Span) { expect Span.read("{days}") == days }

test "a span includes both of its ends" {
  expect span("2027-02-27/2027-03-01").day_count() == 3
  expect span("2027-02-27").day_count() == 1
}

test "a span has real dates, in order" {
  expect Span.read(each("", "2027-02-29", "2027-03-02/2027-03-01", "2027-03-01/")) is none
}
