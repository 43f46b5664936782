# Light Budgets for Exhibits

A library, with a small command, that adds up the light that fragile objects get from opening
hours, cleaning and evening events. It finds the date on which each object must come down, plans
swaps among approved substitutes on closed days, and reports when a case would stand empty.

## Running it

    stet build
    tmp/main plan examples/print-room.json
    tmp/main deadline examples/print-room.json --object "Silk Robe" --case Watercolors --up 2027-04-05

`plan` prints each case's displays, each object's light, and what needs attention:

    Textiles     Up          Down        Last safe day      Light
      Silk Robe  2027-03-01  2027-07-05  2027-07-07     2,115,600
      Sampler    2027-08-09  2028-02-28  -              3,261,600
    ...
    Needs attention
      Textiles stands empty from 2027-07-06 to 2027-08-08 (30 open days).

`deadline` says how long one object could stay in one case, given only its past displays. Both take
`--json`, and `-` for standard input. All light that's printed is in lux-minutes. The exit code is 0
for an answer, even one that needs attention, 2 for input that's refused, and 3 if output was lost.

## Describing an exhibition

Start from [examples/print-room.json](examples/print-room.json). Dates are one day, `2027-03-01`, or
a run that includes both ends, `2027-03-01/2027-05-31`. Fields in brackets may be left out.

| Part | Fields |
|-|-|
| the file | `dates` to plan, `galleries`, `cases` and `objects` |
| gallery | `name`, `opening` (sessions), [`closures`] (dates), [`cleaning`] and [`events`] (lighting) |
| session | `on` (weekdays `mon` to `sun`, or dates), [`during`] (dates that limit it to a season) and `hours`, such as `10:00-17:00` or `19:00-01:00` |
| lighting | a session's fields, the `lux` that the room's lights add at the objects, and `case_lights`, which is true if the cases' own lights are on too |
| case | `name`, `gallery`, `lux`, `approved` (objects, with the favorite first) and [`showing`] (`object` and `since`, if one is already up) |
| object | `name`, `allowance` (`lux_hours` in any `years`), `rest_days` and [`past_displays`] |
| past display | `dates`, and either the `case` that it was in, or its `lux` and `minutes_per_day` |

## Using the library

`report.plan` and `what_if.deadline` do what the two commands do, and read and print nothing. From a
module in src/:

```stet
import ./exhibition
import ./report

pub fn take_down_dates(description: Str) -> List<Text> {
  plan = report.plan(exhibition.read(description))
  plan.cases.flat_map(case => case.displays.map(shown => "{shown.object}: {shown.down}"))
}
```

The rules are in src/budget.stet (allowance, rest and deadlines), src/rotation.stet (one case) and
src/planner.stet (the whole plan).

## What's proved

These hold for every plan, given each day's light and which days are closed:

- No rolling period in which the plan shows an object takes it over its allowance, counting its past
  displays and leap days.
- No object is put up before it has had its full rest, or while it's in another case.
- An object's deadline is the last closed day that its allowance lets it reach, or the plan's end if
  it lasts that long. If it can reach neither, the deadline is its last safe day.
- Only approved objects are put up. They go up on closed days, or on the plan's first day in a case
  that starts empty, and come down on closed days or the plan's last day.
- The stretches that are found to be empty are exactly the days on which a case has no object.

That a case holds one object at a time is checked as each display is added.

## What's only tested

- Reading the description, working out each day's light and closed days from the timetable, and
  copying the plan into the report, with its totals and peaks.
- That each display in a plan runs to its object's deadline.
- That a vacant case is filled whenever an approved object is free and able, and that as many of a
  day's vacant cases are filled as can be.

Generated plans are audited against a slow model of the rules, and a script checks a 20-year plan
for 500 cases and 5,000 objects, which takes a few seconds to make.

The planner doesn't look ahead. It may use a shared object now that another case will lack later, so
a different order of `approved` objects can give fewer empty days.
