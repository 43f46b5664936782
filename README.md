# Light Budgets for Exhibits

A library, with a small command, that adds up the light that fragile objects get from opening
hours, cleaning and evening events. It finds the date on which each object must come down, plans
swaps among approved substitutes on closed days, around promised loans and the crew's days off, and
reports when a case would stand empty.

## Running it

    stet build
    tmp/main plan examples/print-room.json
    tmp/main deadline examples/print-room.json --object "Silk Robe" --case Watercolors --up 2027-04-05

`plan` prints each case's displays, each object's light, and what needs attention:

    Textiles     Up          Down        Last safe day      Light
      Silk Robe  2027-03-01  2027-07-05  2027-07-07     2,115,600
      Sampler    2027-08-09  2028-02-28  -              3,261,600
    ...
    Needs attention
      Textiles stands empty from 2027-07-06 to 2027-08-08 (30 open days).

`deadline` says how long one object could stay in one case, given only its past displays and its
loans. Both take `--json`, and `-` for standard input. All light that's printed is in lux-minutes.
The exit code is 0 for an answer, even one that needs attention, 2 for input that's refused, and 3
if output was lost.

If an object that's already showing didn't have its full rest, both say so, as in "Iris went up 344
days before its rest was over." That's its case's first line under "Needs attention", and the last
line from `deadline`. In JSON, that display ends with `"rest_days_short": 344`.

`plan` says that an object "is over its allowance from light that it had before the plan" if its
past and current displays, counted up to the day before the plan, exceed its allowance in the rolling
period that ends on the plan's first day. Loans don't affect that. In JSON, only such an object has
`"over_before_plan": true`, after `peak_period`.

## Describing an exhibition

Start from [examples/print-room.json](examples/print-room.json). Dates are one day, `2027-03-01`, or
a run that includes both ends, `2027-03-01/2027-05-31`. Fields in brackets may be left out.

| Part | Fields |
|-|-|
| the file | `dates` to plan, `galleries`, `cases` and `objects` |
| gallery | `name`, `opening` (sessions), [`closures`] and [`days_off`] (dates), [`cleaning`] and [`events`] (lighting) |
| session | `on` (weekdays `mon` to `sun`, or dates), [`during`] (dates that limit it to a season) and `hours`, such as `10:00-17:00` or `19:00-01:00` |
| lighting | a session's fields, the `lux` that the room's lights add at the objects, and `case_lights`, which is true if the cases' own lights are on too |
| case | `name`, `gallery`, `lux`, `approved` (objects, with the favorite first), [`showing`] (`object` and `since`, if one is already up) and [`earlier_lux`] (entries with `dates` and `lux`) |
| object | `name`, `allowance` (`lux_hours` in any `years`), `rest_days`, [`past_displays`] and [`loans`] |
| past display | `dates`, and either the `case` that it was in, or its `lux` and `minutes_per_day` |
| loan | `to` (the borrower), `dates`, `lux` and `minutes_per_day` |

Both commands refuse an opening, cleaning or event session whose `during` leaves it no day, or shares
no day with one of the dates or runs in its `on`. A run that's partly inside counts for that part.

A display in a case is counted by its gallery's timetable, so both commands refuse a past or current
one that starts before the timetable begins. That's when its earliest opening session begins: on the
first day of its `during`, or else on the earliest date in `on`. A session with a weekday and no
`during` has no beginning, and nor has a gallery with no opening sessions. Closures, cleaning and
events don't affect it.

To put the file right, extend `during` back to the day that the display went up, or add a session
with the hours that the gallery kept then. A past display can give its `lux` and `minutes_per_day`
in place of its `case`.

An opening session's *season* is its `during`. Without one, it's every day if `on` has a weekday,
or else runs from the earliest date in `on` to the latest. Once a gallery's timetable has begun,
each day of the plan, and of a past or current display in its cases, needs one of its seasons or
closures. Both commands refuse a file that lacks this, and name the gallery and its earliest such
day. Add the hours for those days, or a closure if it's shut. A gallery with no cases or no opening
sessions is exempt.

A missing season can't be noticed if another session covers its days. If late Fridays are listed for
every year, and the daytime hours stop in December, January counts as closed but for its Fridays.

## Changing a case's brightness

A case's `lux` is its brightness for the plan. When you change it, list what it was before, so that
past and current displays keep the light that they've had. This case was dimmed on 2027-02-28:

```json
{
  "name": "Prints",
  "gallery": "Hall",
  "lux": 25,
  "earlier_lux": [{"dates": "2026-09-01/2027-02-27", "lux": 50}],
  "approved": ["Iris"]
}
```

Entries may come in any order. Both commands refuse two that share a day, and one that doesn't end
before the plan. Any other day is counted at `lux`, so a change that isn't listed can't be noticed.

## Days off

List the days when nobody is there to put objects up or take them down in a gallery. They may come
in any order, overlap, and be open or closed days. Those outside the plan have no effect.

```json
{
  "name": "Hall",
  "opening": [{"on": ["tue", "wed", "thu", "fri", "sat", "sun"], "hours": "10:00-17:00"}],
  "closures": ["2027-12-25"],
  "days_off": ["2027-12-24/2028-01-02", "2027-05-31"]
}
```

A day off doesn't close the gallery or change its light, so list it under `closures` too if the
gallery is shut. Swaps are made on *swap days*, which are closed days that aren't days off. An
object comes down on the last one that it can reach, and an empty case waits for the next, even if
the day off is the plan's first. Whatever lasts until the plan's last day still comes down then.

An object that's already showing may not reach a swap day. It then comes down on the last open day
that it can reach and that isn't a day off, or else before the plan starts, and "Needs attention"
says so. `deadline` gives its day in the same way. It lets an object go up on a day off, but refuses
if the object would then run out before anyone could take it down.

A display that can't last the plan is *blocked by days off* in three cases, and the wording says so.
In JSON, `"blocked_by_days_off": true` follows its `ending`.

| It comes down | and | Wording |
|-|-|-|
| on a closed day | could safely reach a later one | "the last closed day that it can reach that isn't a day off" |
| on an open day | could safely reach a closed day of the plan | "can't last until a closed day that isn't a day off" |
| before the plan | has a last safe day | "can only reach days off" |

## Loans

List an object's promised loans in any order. One may be under way when the plan starts, or lie
partly or wholly after it.

```json
{
  "name": "Iris",
  "allowance": {"lux_hours": 60000, "years": 3},
  "rest_days": 180,
  "loans": [{"to": "Riverside", "dates": "2028-04-01/2028-06-29", "lux": 50, "minutes_per_day": 480}]
}
```

Both commands refuse a loan that ends before the plan, which belongs in `past_displays`, two loans
of one object that share a day, and a showing object's loan that begins before the plan.

A loan is never moved or shortened. Our own displays give way, to leave the object its rest before
and after each loan, and the light that its loans will need. An object's Planned and Peak count its
loans up to the plan's last day. `plan` lists each whole loan after the objects:

    Loans   To         Dates                      Light       Peak
      Iris  Riverside  2028-04-01/2028-06-29  2,160,000  3,546,000

    Needs attention
      Iris comes down early, on 2027-05-17, for its loan to Riverside.

Light is the whole loan's, and Peak is the most in any rolling period that ends on one of its days.
A display comes down early if it would stay longer without the loans that begin after it goes up,
and the first of those is named. `deadline` prints that line third. In JSON, the display has
`"early_for": "Riverside"`, and an object that has loans ends with `loans`.

Earlier light or another loan can make a promise unsafe. The plan is still given, and "Needs
attention" ends with lines such as these. In JSON, the first loan has `"rest_days_short": 27`, and
the second has a `peak` above its object's `allowance`.

      Iris goes to Riverside 27 days before its rest is over.
      Iris goes 360,000 lux-minutes over its allowance at Castle.

## Using the library

`report.plan` and `what_if.deadline` do what the two commands do, and read and print nothing. From a
module in src/:

```stet
import ./exhibition
import ./report

pub fn take_down_dates(description: Str) -> List<Text> {
  plan = report.plan(exhibition.read(description))
  plan.cases.flat_map(case => case.displays.map(shown => "{shown.object}: {shown.down}"))
}
```

The rules are applied in src/budget.stet (allowance, rest, loans and deadlines), src/rotation.stet
(one case) and src/planner.stet (the whole plan). Most of what the claims mean is in src/specs/, and
src/specs/harm.stet is the place to start.

## What's proved

The proofs run from an exhibition's description, once it has been read, to the answer that
`report.plan` or `what_if.deadline` returns. Rolling periods are whole days.

They count only the light that's described. So a missing season that another session covers, or a
change of brightness that isn't listed, can give a plan that takes an object over its allowance.

**Light**

- A day's light in a case is that of every minute of its opening hours, cleaning and events,
  including those after midnight. A day is closed exactly when no opening hours start on it.
- A session's `during` leaves it a day, and one in each of the dates and runs that it lists.
- A case's light is counted at the brightness that it had that day. No answer is given if two of its
  earlier brightnesses share a day, or one doesn't end before the plan.
- Days off don't change any day's light, or which days are open.
- Each object is planned with the allowance, rest, past displays and loans that its description
  gives.
- No answer counts a past or current display from before its gallery's timetable begins.
- Once a timetable has begun, no answer is given if a day of the plan, or of a past or current
  display in one of its cases, lacks a season or closure. The day that's named is the gallery's
  earliest.
- No answer is given if a showing object has a past display, in the same case, that ends after it
  went up.
- No answer is given if a loan ends before the plan, two of an object's loans share a day, or a
  showing object's loan begins before the plan.

**Every plan**

- An object is within its allowance in every rolling period in which the plan shows it, even one
  that ends after the plan. That counts its past displays, its displays in every case, all of its
  loans, and leap days. In other periods, past light and loans can still take it over.
- No object is put up before it has had its full rest, or while it's in another case.
- No object is shown on a day of a loan, and it has its full rest between each display and each
  loan. A showing object that's already too late for that comes down before the plan starts.
- An object that's already showing is its case's first display, and is charged from the day that it
  went up. Its allowance and its next rest count that display.
- A showing object is flagged exactly when its rest before going up was short, with the days that it
  missed. No other display is flagged for short rest.
- Within the plan, no object goes up on one of its gallery's days off, and none comes down on one
  except on the plan's last day. An object that must come down before the plan starts is dated the
  day before, even if that's a day off.
- Each display runs to its deadline. That's the last swap day that the object's allowance and loans
  let it reach, or the plan's end if it lasts that long. An object that's already showing may reach
  neither, and then comes down on the last safe day that isn't a day off, or before the plan starts.
- A display is marked as blocked by days off exactly in the three cases under "Days off".
- A display is marked as coming down early exactly when it would stay longer without the loans that
  begin after it goes up. It names the borrower of the first of those loans.
- A case holds one object at a time, and only approved objects are put up.
- Objects go up on swap days. A case that starts empty, or whose object must come down before the
  plan, can also be filled on the plan's first day, unless that's a day off. Either way, the gallery
  has to be open that day or one of the next seven.
- On a day when it can be filled, a vacant case takes the first object on its list that's rested and
  can last through an open day to a swap day or the plan's end. It only passes one over if that one
  goes up in another case that day.
- The report has every display, with its dates, light and last safe day. Its empty stretches are
  exactly the days on which a case has no object.
- The report has each object's light during the plan, and its peak. That's the most light in any
  rolling period that ends within the plan, so a later loan can have a higher peak.
- An object is flagged exactly when its past and current displays, up to the day before the plan, are
  over its allowance in the rolling period that ends on the plan's first day. Loans aren't counted.
- The report has every loan, by date, with its borrower, dates, light and peak. A loan is flagged
  exactly when the rest before it is short, with the days that it misses.
- A description is only refused for a problem that it has.

**Every answer to `deadline`**

- The answer is the deadline that the object's past displays and loans leave it, and it names a
  borrower as a plan does.
- Following it keeps the object's allowance and rest, counting its loans, as a plan does. It doesn't
  count the displays that `plan` gives the object, so following both can break either rule.
- It never has the object come down on a day off within the plan, other than its last day. It's
  marked as blocked by days off as a plan's display is.
- An object that's already showing is flagged exactly when its rest was short.
- With a description that's accepted, a question is refused exactly when a name is unknown or one of
  the reasons that NOTES.md gives for `deadline` applies.

## What's checked as it runs

The proofs are about calls that return. The program stops, and gives no answer, if a sum overflows,
or if it looks up a day or an item that isn't there. That neither happens is only tested.

## What's only tested

- Reading the JSON, with its dates, hours and weekday names, and the command line. That includes
  refusing a session for its `during` only when that leaves something out.
- Printing an answer as text or JSON, including the list of what needs attention. So the wording of
  each warning is only tested, and so is the warning that a loan takes an object over its allowance.
- How cases share objects that several want on one day: that as many as possible are filled, that
  the later case goes without, and that each in turn gets its best choice.
- That lights which add up to more than sunlight, and past light that's too much to count, are
  refused.
- That the report lists each empty day only once, and gives the earliest of the periods that tie for
  a peak.

Generated plans and deadlines are audited against a slow model of the rules, with loans, with days
off, and with hours that start and end on any minute. Printed plans are compared with the library's.
A script checks a 20-year plan for 500 cases and 5,000 objects, with no loans, then with one for
every object, and then with 2,000 days off in each gallery too. Each takes a few seconds to make.
Another checks that long closures, seasons and runs of days off don't slow the planner down. A
loan's peak is found a day at a time, so each loan that runs to the year 9999 adds about a tenth of
a second.

The planner doesn't look ahead. It may use a shared object now that another case will lack later, so
a different order of `approved` objects can give fewer empty days.
