// Exhibition files for tests. Each record has the fields of the JSON that a curator writes, with
// dates as text, so a test can also write one that has to be refused. What's left out takes the
// default that's given here, and a field that's none isn't written.
import json { Json }

pub data Room {
  dates: Text,
  galleries: List<Gallery> = [Gallery {}],
  cases: List<Case>,
  objects: List<Object>,
}

pub Room is Json

// The usual hall is open for seven hours a day, and is closed on Mondays, such as 2027-03-01.
pub data Gallery {
  name: Text = "Hall",
  opening: List<Session> = [Session {}],
  closures: List<Text>? = none,
  days_off: List<Text>? = none,
  cleaning: List<Lighting>? = none,
  events: List<Lighting>? = none,
}

pub data Session {
  on: List<Text> = ["tue", "wed", "thu", "fri", "sat", "sun"],
  during: Text? = none,
  hours: Text = "10:00-17:00",
}

pub data Lighting { on: List<Text>, during: Text? = none, hours: Text, lux: Int, case_lights: Bool }

// In the usual hall, the usual case gets 21,000 lux-minutes on an open day.
pub data Case {
  name: Text,
  gallery: Text = "Hall",
  lux: Int = 50,
  approved: List<Text>,
  showing: Showing? = none,
  earlier_lux: List<EarlierLux>? = none,
}

pub data Showing { object: Text, since: Text }

pub data EarlierLux { dates: Text, lux: Int }

pub data Object {
  name: Text,
  allowance: Allowance,
  rest_days: Int,
  past_displays: List<Past>?,
  loans: List<Loan>?,
}

pub data Allowance { lux_hours: Int, years: Int }

pub data Past { dates: Text, case: Text? = none, lux: Int? = none, minutes_per_day: Int? = none }

pub data Loan { to: Text, dates: Text, lux: Int = 50, minutes_per_day: Int = 480 }

pub fn object(
  name: Str,
  lux_hours: Int = 60_000,
  years: Int = 3,
  rest_days: Int = 180,
  past_displays: List<Past>? = none,
  loans: List<Loan>? = none,
) -> Object {
  Object { name, allowance: Allowance { lux_hours, years }, rest_days, past_displays, loans }
}
