import json
import ./helpers { day, span }

fn march() -> Calendar {
  gallery = json.decode_strict<Gallery>("""
    \{
      "name": "Print Room",
      "opening": [\{"on": ["tue", "wed", "thu", "fri", "sat", "sun"], "hours": "10:00-17:00"}],
      "cleaning": [\{"on": ["mon"], "hours": "08:00-09:00", "lux": 200, "case_lights": false}]
    }
    """)
  Calendar.new(gallery, span("2027-03-01/2027-03-31"))
}

fn light_at_50_lux(dates: Str) -> Int { march().light(span(dates), 50) }

test light_at_50_lux {
  "2027-03-01"            => 12_000
  "2027-03-31"            => 21_000
  "2027-03-02/2027-03-08" => 138_000  // six open days and a Monday
  "2027-03-01/2027-03-31" => 606_000  // 26 open days and five Mondays
}

test "a calendar knows which days are closed" {
  expect not march().is_open(day("2027-03-29"))
  expect march().is_open(day("2027-03-30"))
}
