# Light Budgets for Exhibits

Watercolors and textiles fade, so curators limit how much light each one may have over a number of
years, and rest it in the dark between displays. This program adds up the light that objects get
from opening hours, cleaning and evening events, and finds the day on which each must come down. It
plans swaps among approved substitutes on closed days, works around promised loans and the crew's
days off, and reports when a case would stand empty. It's a library, with a small command.

Light is brightness multiplied by time. You give an allowance in lux-hours, and all light that's
printed is in lux-minutes, so an allowance of 50,000 is printed as 3,000,000.

## Making a plan

[examples/print-room.json](examples/print-room.json) describes a gallery with two cases and five
objects. From the top of this project, build the command and plan a year for it:

    stet build
    tmp/main plan examples/print-room.json

It prints this:

    Plan for 2027-03-01/2028-02-28. Light is in lux-minutes.

    Watercolors       Up          Down        Last safe day      Light
      Harbor at Dawn  2027-01-04  2027-05-31  2027-06-02     2,938,800
      Iris Study      2027-05-31  2027-09-13  2027-09-17     2,238,000
      Salt Marsh      2027-09-13  2028-02-28  -              3,261,000

    Textiles     Up          Down        Last safe day      Light
      Silk Robe  2027-03-01  2027-07-05  2027-07-07     2,115,600
      Sampler    2027-08-09  2028-02-28  -              3,261,600

    Objects             Planned       Peak  Allowance  Peak period
      Harbor at Dawn  1,834,800  2,938,800  3,000,000  2022-06-01/2027-05-31
      Iris Study      2,238,000  4,398,000  4,500,000  2022-09-14/2027-09-13
      Salt Marsh      3,261,000  3,261,000  4,500,000  2023-03-01/2028-02-28
      Silk Robe       2,115,600  2,115,600  2,160,000  2024-07-06/2027-07-05
      Sampler         3,261,600  4,288,800  5,400,000  2025-03-01/2028-02-28

    Needs attention
      Textiles stands empty from 2027-07-06 to 2027-08-08 (30 open days).

Each case has a table of its displays, with the light that each one gives its object. Harbor at Dawn
was already up when the plan began. Its allowance would last until Wednesday, 2027-06-02, which is
its last safe day. The gallery is closed on Mondays, so it's swapped for Iris Study on the Monday
before. There's a dash for an object that lasts to the end of the plan, or that can't take even its
first day.

The next table has each object's light during the plan, and its peak. An allowance covers a *rolling
period*, such as any five years in a row, and the peak is the most light in any such period that
ends within the plan. If several periods tie, the earliest is shown. The plan ends with whatever
needs a curator's attention.

## Asking about one object

`deadline` says how long one object could stay in one case, given only its past displays and its
loans:

    tmp/main deadline examples/print-room.json --object "Silk Robe" --case Watercolors --up 2027-04-05

It prints this:

    Silk Robe must come down on 2027-07-12, the last closed day that it can reach.
    From 2027-04-05 until then, it gets 2,044,800 lux-minutes.

Without `--up`, the object goes up on the plan's first day, unless it's already showing.

Both commands take `--json`, and read standard input if the file is `-`. The exit code is 0 for an
answer, even one that needs attention, 2 for input that's refused, and 3 if output was lost.

## Describing an exhibition

Start from a copy of the example. Dates are one day, such as `2027-03-01`, or a run that includes
both ends, such as `2027-03-01/2027-05-31`. A `lux` is a brightness at the objects, and `rest_days`
is the time that an object needs in the dark between displays. Fields in brackets may be left out.

| Part | Fields |
|-|-|
| the file | `dates` to plan, `galleries`, `cases` and `objects` |
| gallery | `name`, `opening` (sessions), [`closures`] and [`days_off`] (dates), [`cleaning`] and [`events`] (lighting) |
| session | `on` (weekdays `mon` to `sun`, or dates), [`during`] (dates that limit it to a season) and `hours`, such as `10:00-17:00` or `19:00-01:00` |
| lighting | a session's fields, the `lux` that the room's lights add at the objects, and `case_lights`, which is true if the cases' own lights are on too |
| case | `name`, `gallery`, `lux`, `approved` (objects, with the favorite first), [`showing`] (`object` and `since`, if one is already up) and [`earlier_lux`] (entries with `dates` and `lux`) |
| object | `name`, `allowance` (`lux_hours` in any `years`), `rest_days`, [`past_displays`] and [`loans`] |
| past display | `dates`, and either the `case` that it was in, or its `lux` and `minutes_per_day` |
| loan | `to` (the borrower), `dates`, `lux` and `minutes_per_day` |

### Seasons

A display in a case is counted by its gallery's timetable, and a day that the timetable says nothing
of would pass for a dark one. So a file is refused if a past or current display starts before the
timetable begins, or if the timetable has a gap on a day that counts.

A timetable begins with its earliest opening session: on the first day of its `during`, or else on
the earliest date in `on`. A session with a weekday and no `during` has no beginning, and nor has a
gallery with no opening sessions. Closures, cleaning and events don't affect it. If a display starts
sooner, extend `during` back to the day that it went up, or add a session with the hours that the
gallery kept then. A past display can also give its `lux` and `minutes_per_day` in place of its
`case`.

An opening session's *season* is its `during`. Without one, it's every day if `on` has a weekday, or
else runs from the earliest date in `on` to the latest. Once a gallery's timetable has begun, each
day of the plan, and of a past or current display in its cases, needs one of its seasons or
closures. The refusal names the gallery and its earliest day that has neither. Add the hours for
those days, or a closure if it's shut. A gallery with no cases or no opening sessions is exempt.

An opening, cleaning or event session is refused if its `during` leaves it no day, or shares no day
with one of the dates or runs in its `on`. A run that's partly inside counts for that part.

### Changing a case's brightness

A case's `lux` is its brightness for the plan. When you change it, list what it was before, so that
past and current displays keep the light that they've had. This case was dimmed on 2027-02-28:

```json
{
  "name": "Prints",
  "gallery": "Hall",
  "lux": 25,
  "earlier_lux": [{"dates": "2026-09-01/2027-02-27", "lux": 50}],
  "approved": ["Iris"]
}
```

Entries may come in any order, and any other day is counted at `lux`. Two entries that share a day
are refused, and so is one that doesn't end before the plan.

### Days off

List the days when nobody is there to put objects up or take them down in a gallery. They may come
in any order, overlap, and be open or closed days. Those outside the plan have no effect.

```json
{
  "name": "Hall",
  "opening": [{"on": ["tue", "wed", "thu", "fri", "sat", "sun"], "hours": "10:00-17:00"}],
  "closures": ["2027-12-25"],
  "days_off": ["2027-12-24/2028-01-02", "2027-05-31"]
}
```

A day off doesn't close the gallery or change its light, so list it under `closures` too if the
gallery is shut.

### Loans

List an object's promised loans in any order. One may be under way when the plan starts, or lie
partly or wholly after it.

```json
{
  "name": "Iris",
  "allowance": {"lux_hours": 60000, "years": 3},
  "rest_days": 180,
  "loans": [{"to": "Riverside", "dates": "2028-04-01/2028-06-29", "lux": 50, "minutes_per_day": 480}]
}
```

A loan that ends before the plan is refused, since it belongs in `past_displays`. So are two loans
of one object that share a day, and a showing object's loan that begins before the plan.

## How swaps are planned

Swaps are made on *swap days*, which are closed days that aren't days off. An object comes down on
the last one that it can reach, and a vacant case waits for the next. A case that starts empty can
also be filled on the plan's first day, unless that's a day off. Whatever lasts until the plan's
last day comes down then, even if it's an open day or a day off.

A vacant case takes the first object on its list that's rested and can last. It passes one over only
if that keeps another case from standing empty that day. If there aren't enough objects, the case
that's listed later goes without.

An object that's already showing may not reach a swap day. It then comes down on the last open day
that it can reach and that isn't a day off, or else before the plan starts. `deadline` gives its day
in the same way. It lets an object go up on a day off, but refuses if the object would then run out
before anyone could take it down.

A loan is never moved or shortened. Our own displays give way, to leave the object its rest before
and after each loan, and the light that its loans will need. An object's Planned and Peak count its
loans up to the plan's last day. `plan` lists each whole loan after the objects:

    Loans   To         Dates                      Light       Peak
      Iris  Riverside  2028-04-01/2028-06-29  2,160,000  3,546,000

Light is the whole loan's, and Peak is the most in any rolling period that ends on one of its days.

## What needs attention

A plan is given even if it has something to warn of. These are its warnings, with what `--json`
has for each.

- **"Textiles stands empty from ... to ..."** gives each run of days on which a case has no object.
  In JSON, those are in the case's `empty`.
- **"Iris is over its allowance from light that it had before the plan."** Its past and current
  displays, counted up to the day before the plan, exceed its allowance in the rolling period that
  ends on the plan's first day. Loans don't affect that. In JSON, only such an object has
  `"over_before_plan": true`, after `peak_period`.
- **"Iris went up 344 days before its rest was over."** An object that's already showing didn't have
  its full rest. That's its case's first warning, and the last line from `deadline`. In JSON, the
  display ends with `"rest_days_short": 344`.
- **"Iris can't last until a closed day"** or **"can't take another day"** means that an object
  that's already showing can't reach a swap day, and says when to take it out. In JSON, its `ending`
  is `open_day` or `before_start`, where other displays have `closed_day` or `end_of_plan`.
- **"Iris comes down early, on 2027-05-17, for its loan to Riverside."** It would stay longer
  without the loans that begin after it goes up. The first of those is named, even if a later one is
  what needs the light. `deadline` prints that line third. In JSON, the display has `"early_for":
  "Riverside"`.
- **"Iris goes to Riverside 27 days before its rest is over"** or **"goes 360,000 lux-minutes over
  its allowance at Castle"** means that earlier light or another loan has made a promise unsafe.
  These warnings come last. In JSON, an object that has loans ends with `loans`, where the first of
  these has `"rest_days_short": 27`, and the second has a `peak` above its object's `allowance`.

A display that can't last the plan is *blocked by days off* in three cases, and the wording says so.
In JSON, `"blocked_by_days_off": true` follows its `ending`.

| It comes down | and | Wording |
|-|-|-|
| on a closed day | could safely reach a later one | "the last closed day that it can reach that isn't a day off" |
| on an open day | could safely reach a closed day of the plan | "can't last until a closed day that isn't a day off" |
| before the plan | has a last safe day | "can only reach days off" |

## Using the library

`report.plan` and `what_if.deadline` do what the two commands do, and read and print nothing. From a
module in src/:

```stet
import ./exhibition
import ./report

pub fn take_down_dates(description: Str) -> List<Text> {
  plan = report.plan(exhibition.read(description))
  plan.cases.flat_map(case => case.displays.map(shown => "{shown.object}: {shown.down}"))
}
```

A description is checked in src/checks.stet. The rules are applied in src/budget.stet (allowance,
rest, loans and deadlines), src/rotation.stet (one case) and src/planner.stet (the whole plan). Most
of what the claims mean is in src/specs/, where harm.stet is the place to start, and the lemmas are
in src/proofs/. The command's tests are in src/command/, with a file for each subject.
[NOTES.md](NOTES.md) has the finer rules.

## What's proved

A proof covers every input, where a test covers only those that it tries. In short, it's proved that
no plan takes an object over its allowance, cuts its rest short or shows it while it's on loan, and
that every day on which a case stands empty is reported. `stet prove` checks that.

The proofs run from an exhibition's description, once it has been read, to the answer that
`report.plan` or `what_if.deadline` returns. They say all of the following.

**Light**

- A day's light in a case is that of every minute of its opening hours, cleaning and events,
  including those after midnight. A day is closed exactly when no opening hours start on it.
- A session's `during` leaves it a day, and one in each of the dates and runs that it lists.
- A case's light is counted at the brightness that it had that day. No answer is given if two of its
  earlier brightnesses share a day, or one doesn't end before the plan.
- Days off don't change any day's light, or which days are open.
- Each object is planned with the allowance, rest, past displays and loans that its description
  gives.
- No answer counts a past or current display from before its gallery's timetable begins.
- Once a timetable has begun, no answer is given if a day of the plan, or of a past or current
  display in one of its cases, lacks a season or closure. The day that's named is the gallery's
  earliest.
- No answer is given if a showing object has a past display, in the same case, that ends after it
  went up.
- No answer is given if a loan ends before the plan, two of an object's loans share a day, or a
  showing object's loan begins before the plan.

**Every plan**

- An object is within its allowance in every rolling period in which the plan shows it, even one
  that ends after the plan. That counts its past displays, its displays in every case, all of its
  loans, and leap days. In other periods, past light and loans can still take it over.
- No object is put up before it has had its full rest, or while it's in another case.
- No object is shown on a day of a loan, and it has its full rest between each display and each
  loan. A showing object that's already too late for that comes down before the plan starts.
- An object that's already showing is its case's first display, and is charged from the day that it
  went up. Its allowance and its next rest count that display.
- A showing object is flagged exactly when its rest before going up was short, with the days that it
  missed. No other display is flagged for short rest.
- Within the plan, no object goes up on one of its gallery's days off, and none comes down on one
  except on the plan's last day. An object that must come down before the plan starts is dated the
  day before, even if that's a day off.
- Each display runs to its deadline. That's the last swap day that the object's allowance and loans
  let it reach, or the plan's end if it lasts that long. An object that's already showing may reach
  neither, and then comes down on the last safe day that isn't a day off, or before the plan starts.
- A display is marked as blocked by days off exactly in the three cases under "What needs
  attention".
- A display is marked as coming down early exactly when it would stay longer without the loans that
  begin after it goes up. It names the borrower of the first of those loans.
- A case holds one object at a time, and only approved objects are put up.
- Objects go up on swap days. A case that starts empty, or whose object must come down before the
  plan, can also be filled on the plan's first day, unless that's a day off. Either way, the gallery
  has to be open that day or one of the next seven.
- On a day when it can be filled, a vacant case takes the first object on its list that's rested and
  can last through an open day to a swap day or the plan's end. It only passes one over if that one
  goes up in another case that day.
- The report has every display, with its dates, light and last safe day. Its empty stretches are
  exactly the days on which a case has no object.
- The report has each object's light during the plan, and its peak. That's the most light in any
  rolling period that ends within the plan, so a later loan can have a higher peak.
- An object is flagged exactly when its past and current displays, up to the day before the plan,
  are over its allowance in the rolling period that ends on the plan's first day. Loans aren't
  counted.
- The report has every loan, by date, with its borrower, dates, light and peak. A loan is flagged
  exactly when the rest before it is short, with the days that it misses.
- A description is only refused for a problem that it has.

**Every answer to `deadline`**

- The answer is the deadline that the object's past displays and loans leave it, and it names a
  borrower as a plan does.
- Following it keeps the object's allowance and rest, counting its loans, as a plan does.
- It never has the object come down on a day off within the plan, other than its last day. It's
  marked as blocked by days off as a plan's display is.
- An object that's already showing is flagged exactly when its rest was short.
- With a description that's accepted, a question is refused exactly when a name is unknown or one of
  the reasons that NOTES.md gives for `deadline` applies.

## What's checked as it runs

The proofs are about calls that return. The program stops, and gives no answer, if a sum overflows,
or if it looks up a day or an item that isn't there. That neither happens is only tested.

## What's only tested

`stet test --scripts` runs the tests. These jobs are tested, and have no proof.

- The command reads its arguments and the JSON, with its dates, hours and weekday names. It refuses
  a session for its `during` only when that leaves something out.
- It prints an answer as text or JSON, including the list of what needs attention. So the wording of
  each warning is only tested, and so is the warning that a loan takes an object over its allowance.
- When several cases want the same objects on one day, as many as possible are filled, the later
  case goes without, and each in turn gets its best choice.
- Lights that add up to more than sunlight, and past light that's too much to count, are refused.
- A file with several problems is refused for the first, in the order that NOTES.md gives.
- The report lists each empty day only once, and gives the earliest of the periods that tie for a
  peak.

Generated plans and deadlines are audited against a slow model of the rules, with loans, with days
off, and with hours that start and end on any minute. Printed plans are compared with the library's.
A script checks a 20-year plan for 500 cases and 5,000 objects, with no loans, then with one for
every object, and then with 2,000 days off in each gallery too. Each takes a few seconds to make.
Another checks that long closures, seasons and runs of days off don't slow the planner down.

## Limits

**It counts only the light that's described.** The first two of these can give a plan that takes an
object over its allowance.

- A missing season can't be noticed if another session covers its days. If late Fridays are listed
  for every year, and the daytime hours stop in December, January counts as closed but for its
  Fridays.
- A change of brightness that isn't listed in `earlier_lux` can't be noticed.
- A past display that's listed twice counts twice, with no warning.
- Clock changes don't count, so every day has 1,440 minutes. If lights are on through the night when
  the clocks go back, enter that hour as an event.
- A rolling period is whole days, so one that starts at noon isn't considered.

**A plan isn't always the fullest one.**

- The planner doesn't look ahead. It may use a shared object now that another case will lack later,
  so a different order of `approved` objects can give fewer empty days.
- A gallery that's open every day has no swap day, so a new display lasts the whole plan or never
  goes up. Listing closures gives it some.
- A plan says nothing of the days after it. For a gallery that stays open afterward, end the plan on
  a swap day.

**`deadline` sees less than `plan` does.**

- It doesn't count the displays that `plan` gives the object, so following both can break the
  object's allowance or its rest.
- It doesn't warn of past light that's over the allowance, or of a short rest before a loan.

**Far-off dates are slow.**

- A very old display in a case slows a museum that has many events. With 20 galleries of 1,000
  events each, a display in 1925 makes a 20-year plan take about five times as long, and a mistyped
  year can make it take minutes.
- A loan's peak is found a day at a time, so each loan that runs to the year 9999 adds about a tenth
  of a second.

**The library is only for this project.** Another Stet project can't `stet add` it, and nothing is
exported to other languages.
