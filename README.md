# Light Budgets for Exhibits

A library, with a small command, that adds up the light that fragile objects get from opening
hours, cleaning and evening events. It finds the date on which each object must come down, plans
swaps among approved substitutes on closed days, and reports when a case would stand empty.

## Running it

    stet build
    tmp/main plan examples/print-room.json
    tmp/main deadline examples/print-room.json --object "Silk Robe" --case Watercolors --up 2027-04-05

`plan` prints each case's displays, each object's light, and what needs attention:

    Textiles     Up          Down        Last safe day      Light
      Silk Robe  2027-03-01  2027-07-05  2027-07-07     2,115,600
      Sampler    2027-08-09  2028-02-28  -              3,261,600
    ...
    Needs attention
      Textiles stands empty from 2027-07-06 to 2027-08-08 (30 open days).

`deadline` says how long one object could stay in one case, given only its past displays. Both take
`--json`, and `-` for standard input. All light that's printed is in lux-minutes. The exit code is 0
for an answer, even one that needs attention, 2 for input that's refused, and 3 if output was lost.

If an object that's already showing didn't have its full rest, both say so, as in "Iris went up 344
days before its rest was over." That's its case's first line under "Needs attention", and the last
line from `deadline`. In JSON, that display ends with `"rest_days_short": 344`.

## Describing an exhibition

Start from [examples/print-room.json](examples/print-room.json). Dates are one day, `2027-03-01`, or
a run that includes both ends, `2027-03-01/2027-05-31`. Fields in brackets may be left out.

| Part | Fields |
|-|-|
| the file | `dates` to plan, `galleries`, `cases` and `objects` |
| gallery | `name`, `opening` (sessions), [`closures`] (dates), [`cleaning`] and [`events`] (lighting) |
| session | `on` (weekdays `mon` to `sun`, or dates), [`during`] (dates that limit it to a season) and `hours`, such as `10:00-17:00` or `19:00-01:00` |
| lighting | a session's fields, the `lux` that the room's lights add at the objects, and `case_lights`, which is true if the cases' own lights are on too |
| case | `name`, `gallery`, `lux`, `approved` (objects, with the favorite first) and [`showing`] (`object` and `since`, if one is already up) |
| object | `name`, `allowance` (`lux_hours` in any `years`), `rest_days` and [`past_displays`] |
| past display | `dates`, and either the `case` that it was in, or its `lux` and `minutes_per_day` |

A display in a case is counted by its gallery's timetable, so both commands refuse a past or current
one that starts before the timetable begins. That's when its earliest opening session begins: on the
first day of its `during`, or else on the earliest date in `on`. A session with a weekday and no
`during` has no beginning, and nor has a gallery with no opening sessions. Closures, cleaning and
events don't affect it.

To put the file right, extend `during` back to the day that the display went up, or add a session
with the hours that the gallery kept then. A past display can give its `lux` and `minutes_per_day`
in place of its `case`. A gap between seasons still counts as closed, with no warning, so list every
season in which an object was up.

## Using the library

`report.plan` and `what_if.deadline` do what the two commands do, and read and print nothing. From a
module in src/:

```stet
import ./exhibition
import ./report

pub fn take_down_dates(description: Str) -> List<Text> {
  plan = report.plan(exhibition.read(description))
  plan.cases.flat_map(case => case.displays.map(shown => "{shown.object}: {shown.down}"))
}
```

The rules are applied in src/budget.stet (allowance, rest and deadlines), src/rotation.stet (one
case) and src/planner.stet (the whole plan). Most of what the claims mean is in src/specs/, and
src/specs/harm.stet is the place to start.

## What's proved

The proofs run from an exhibition's description, once it has been read, to the answer that
`report.plan` or `what_if.deadline` returns. They count the light that's described. Rolling periods
are whole days.

**Light**

- A day's light in a case is that of every minute of its opening hours, cleaning and events,
  including those after midnight. A day is closed exactly when no opening hours start on it.
- Each object is planned with the allowance, rest and past displays that its description gives.
- No answer counts a past or current display from before its gallery's timetable begins.
- No answer is given if a showing object has a past display, in the same case, that ends after it
  went up.

**Every plan**

- No rolling period in which the plan shows an object takes it over its allowance, counting its past
  displays, its displays in every case, and leap days.
- No object is put up before it has had its full rest, or while it's in another case.
- An object that's already showing is its case's first display, and is charged from the day that it
  went up. Its allowance and its next rest count that display.
- That display is flagged exactly when the rest before it was short, with the days that it missed.
  No other display is.
- Each display runs to its deadline. That's the last closed day that the object's allowance lets it
  reach, or the plan's end if it lasts that long. An object that's already showing may reach
  neither, and then comes down on its last safe day, or before the plan starts.
- A case holds one object at a time, and only approved objects are put up. They go up on closed
  days, or on the plan's first day in a case that starts empty, and only if the gallery is open that
  day or one of the next seven. A case also starts empty if its object must come down beforehand.
- On such a day, a vacant case takes the first object on its list that's rested and can last through
  an open day to a closed one or the plan's end. It only passes one over, for a later one or for
  none, if that one goes up in another case that day.
- The report has every display, with its dates, light and last safe day, and each object's planned
  light and peak. Its empty stretches are exactly the days on which a case has no object.
- A description is only refused for a problem that it has.

**Every answer to `deadline`**

- The answer is the deadline that the object's past displays leave it, and following it keeps the
  object's allowance and rest.
- An object that's already showing is flagged exactly when its rest was short.
- With a description that's accepted, a question is refused exactly when a name is unknown or one of
  the reasons in NOTES.md applies.

## What's checked as it runs

The proofs are about calls that return. The program stops, and gives no answer, if a sum overflows,
or if it looks up a day or an item that isn't there. That neither happens is only tested.

## What's only tested

- Reading the JSON, with its dates, hours and weekday names, and the command line.
- Printing an answer as text or JSON, including the list of what needs attention.
- How cases share objects that several want on one day: that as many as possible are filled, that
  the later case goes without, and that each in turn gets its best choice.
- That lights which add up to more than sunlight, and past light that's too much to count, are
  refused.
- That the report lists each empty day only once.

Generated plans and deadlines are audited against a slow model of the rules, with hours that start
and end on any minute, and printed plans are compared with the library's. A script checks a 20-year
plan for 500 cases and 5,000 objects, which takes a few seconds to make. Another checks that long
closures and seasons don't slow the planner down.

The planner doesn't look ahead. It may use a shared object now that another case will lack later, so
a different order of `approved` objects can give fewer empty days.
