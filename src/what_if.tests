import ./exhibition
import ./model { Audit, AuditedCase, Diary, date_at, number, origin }
import ./samples { lending_exhibition, random_exhibition, with_days_off, with_earlier_lux }

const example: [u8] = embed "../examples/print-room.json"

// Returns the day that it comes down, or the reason that it can't go up.
fn asked(object: Str, case: Str, up: Str) -> Text {
  found = deadline(exhibition.read(example), object, case, Date.read(up)) catch e { return "{e}" }
  "{found.ending.name} {found.down}"
}

test asked {
  "Harbor at Dawn", "Watercolors", "" => "closed_day 2027-05-31"
  "Silk Robe", "Textiles", ""         => "closed_day 2027-07-05"
  "Silk Robe", "Watercolors", ""      => "closed_day 2027-06-14"
  "Sampler", "Textiles", "2027-08-04" => "end_of_plan 2028-02-28"
  "Sampler", "Textiles", "2027-08-03" => "the object hasn't had its rest by that day"
  "Sampler", "Textiles", "2028-02-29" => "that day isn't in the plan"
  "Shawl", "Textiles", ""             => `no object is named "Shawl"`
  "Sampler", "Maps", ""               => `no case is named "Maps"`
}

test "an object that's up can't be asked about in another case, or from another day" {
  (case, up) = each(("Textiles", ""), ("Watercolors", "2027-03-08"))
  expect asked("Harbor at Dawn", case, up) == Refusal.already_showing.message
}

test "an object with too little allowance for one day has no deadline" {
  room = exhibition.read(example.utf8_lossy().replace("36000", "199"))
  expect deadline(room, "Silk Robe", "Textiles") fails Refusal.nothing_left
}

test "a refusal blames a loan only if the allowance would cover the day without it" {
  loan = `"loans": [{"to": "Castle", "dates": "2030-02-28", "lux": 1, "minutes_per_day": 1}]`
  (lux_hours, refusal) = each(("199", Refusal.nothing_left), ("200", Refusal.owed_to_loans))
  text = example.utf8_lossy().replace("36000", lux_hours).replace("730", "730, {loan}")
  days_off = each("[]", `["2027-03-01"]`)
  room = exhibition.read(text.replace(`"closures"`, `"days_off": ` + days_off + `, "closures"`))
  expect deadline(room, "Silk Robe", "Textiles") fails Refusal(found) and found == refusal
  expect refusal.message.contains("loan") == (refusal is :owed_to_loans)
}

// Returns the day from which the model says that the object would be up, or fails as it should.
fn first_day_by_model(audit: Audit, diary: Diary, case: AuditedCase, up: Int?) -> Int {
  for other in audit.cases {
    showing = other.details.showing else continue
    if showing.object != diary.details.name { continue }
    if other.details.name == case.details.name and up is none { return number(showing.since) }
    fail Refusal.already_showing
  }

  day = up else audit.first
  if day < audit.first or day > audit.last { fail Refusal.outside_plan }
  if diary.is_near_loan(day, day) { fail Refusal.lent }
  if not diary.is_rested(day) { fail Refusal.still_resting }
  unlent = Diary.new(ObjectDetails { ..diary.details, loans: [] }, audit.cases)
  if not unlent.can_take(case, day, day, audit.first) { fail Refusal.nothing_left }
  if not diary.can_take(case, day, day, audit.first) { fail Refusal.owed_to_loans }
  if not diary.can_take(case, day, audit.crew_is_back(case, day), audit.first) {
    fail Refusal.only_days_off
  }

  day
}

fn check_answer(room: Exhibition, audit: Audit, diary: Diary, case: AuditedCase, up: Int?) {
  object = diary.details.name
  first = first_day_by_model(audit, diary, case, up) catch refusal {
    expect deadline(room, object, case.details.name, up.map(date_at)) fails found
      and "{found}" == refusal.message
    return
  }

  display = deadline(room, object, case.details.name, up.map(date_at))
  expect display.object == object and number(display.up) == first
  audit.check_ending(case, display)
}

// Asks about each object on the days around which its answer changes, and on one other.
fn check_answers(room: Exhibition, case_at: u8, offset: u16) {
  audit = Audit.new(room)
  for _, diary in audit.diaries {
    var days: List<Int?> = [none, audit.first - 1, audit.first, audit.last, audit.last + 1]
    days.push(audit.first + Int(offset) % room.dates.day_count())
    for (_, down) in diary.spells {
      days.append([down + diary.details.rest_days, down + diary.details.rest_days + 1])
    }

    for loan in diary.details.loans {
      before = loan.dates.first - origin - diary.details.rest_days
      after = loan.dates.last - origin + diary.details.rest_days
      days.append([before - 1, before, after, after + 1])
    }

    for up in days {
      check_answer(room, audit, diary, audit.cases[case_at % 3], up)
    }
  }
}

test "every answer and refusal agrees with the slow model" (seed: u64, case_at: u8, offset: u16) {
  set_time_limit(120s)
  check_answers(random_exhibition(seed, step: 1), case_at, offset)
}

test "answers and refusals count loans as the slow model does" (
  seed: u64,
  case_at: u8,
  offset: u16,
) {
  set_time_limit(120s)
  check_answers(lending_exhibition(seed, step: 30), case_at, offset)
}

test "answers and refusals count days off as the slow model does" (
  seed: u64,
  case_at: u8,
  offset: u16,
) {
  set_time_limit(120s)
  check_answers(with_days_off(lending_exhibition(seed, step: 30), seed), case_at, offset)
}

test "an object with a few days of light is answered or refused around days off" (
  seed: u64,
  case_at: u8,
  offset: u16,
) {
  set_time_limit(120s)
  var room = with_days_off(random_exhibition(seed, step: 30), seed)
  for edit object in room.objects { object.allowance.lux_hours /= 20 }
  check_answers(room, case_at, offset)
}

test "answers and refusals count earlier brightness as the slow model does" (
  seed: u64,
  case_at: u8,
  offset: u16,
) {
  set_time_limit(120s)
  check_answers(with_earlier_lux(random_exhibition(seed, step: 30), seed), case_at, offset)
}
