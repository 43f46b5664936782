# Notes

## Open questions about the spec
None.

## Rules that must always hold
1. No plan or deadline takes an object over its allowance in any rolling period, counting its past
   displays and all of its loans, even if the period ends after the plan.
2. No plan or deadline puts an object up before it has had its full rest in the dark, and no plan
   has it in two cases at once.
3. All the light that reaches a case is counted, in whole lux-minutes and at the brightness that the
   case had that day: opening hours, cleaning and events, on open days, closed days and days off.
4. Swaps are made on swap days, which are closed days that aren't days off. An object comes down on
   the last one that its allowance and its loans let it reach. No plan puts an object up on a day
   off, and no plan or deadline takes one down on a day off within the plan, other than its last
   day.
5. A case shows one object at a time, and only objects that are approved for it are put up.
6. Every day on which a case would stand empty is reported.
7. An object that's already showing is in the plan, is charged from the day that it went up, and is
   flagged exactly when its rest was short.
8. No answer counts a past or current display from before its gallery's timetable begins, or any
   later day that lacks a season or closure.
9. No plan or deadline shows an object while it's on loan, or shortens its rest before or after one.
   A loan is never moved or shortened.
10. Every loan is reported, and is flagged exactly when its rest is short or it's over the
    allowance.
11. A plan flags an object exactly when its past light is over its allowance.

## Other rules

### Counting light
- A rolling period of N years is any run of days whose last is before the first one's Nth
  anniversary.
- Both objects in a swap are charged for the whole day, and it's a day of rest for neither.
- A closure cancels opening hours, but not cleaning or events.
- Light after midnight counts on the day that it falls in, and has that day's brightness.
- The room's lights add to the case's and to each other. A case's own lights count once where
  sessions overlap.
- `earlier_lux` is for a case's own lights, including when cleaning or an event turns them on.
- A past or current display in a case is counted by the timetable that the file gives. If that was
  different then, add the season, or give a past display's `lux` and `minutes_per_day`.
- The day before a plan or a display needs no season. If it has none, no opening hours run on from
  it past midnight.

### Rest
- Rest is the number of whole days between the day an object comes down and the day it goes up.
- An object that's already showing stays up even if its rest was short. That rest runs from the past
  display that ended last, of those that began before its `since`, and is 0 if the two overlap.
- A loan's rest is measured in the same way, from the displays and loans that began before it.

### Filling cases
- Cases choose their objects in the order that they're listed.
- The days that a vacant case waits for its gallery to reopen are reported as empty, but an object
  that's already in a case stays through a closure. If all of a closure's last seven days are days
  off, the case waits for the first swap day after the gallery reopens.
- A case is reported empty only for whole days, including closed ones.
- An object that's already showing needn't be approved for its case, but only returns if it is.
- An object that's over its allowance from past light isn't shown until enough of that light has
  left its period.
- A plan can put an object up before its gallery's timetable begins, since those days count as
  closed: in the week before the first opening, or on any day that `deadline` is asked about. A
  later file that lists that display needs a `during` that reaches back to it, and a closure for the
  days between.

### Coming down
- An object stays up as long as its allowance and its loans let it, even if a favorite becomes
  available.
- A display's last safe day is the last to which it could run, and keep both the object's rest
  before its next loan and its allowance in every rolling period that includes a day of the plan on
  which it's shown. Days off don't move it, and it's given even if they bring the object down
  before the plan.
- The closed days that a display can reach, when asking if it's blocked by days off, include the day
  that it goes up. One that comes down sooner because of open days off alone isn't blocked, unless
  that's before the plan.

### Refusing a file
- Unknown fields, repeated names and brightness above 200,000 lux, which is more than sunlight, are
  refused as mistakes. So is a day whose cleaning and event light exceeds 24 hours of that.
- Past displays have to end, and a current one has to have begun, before the plan's first day.
- A past display may overlap another, a loan that's under way, or a current display in another case,
  and their light is added together.
- A session whose `during` leaves it no day is refused even in a gallery with no cases. One whose
  days are all canceled by closures, or are all outside the plan, isn't. Nor is one whose `during`
  misses a weekday in `on`, so long as it has some day.
- Of several problems, only the first is named. Once a file has been read, it's checked for repeated
  names, displays that are before a timetable or counted twice, too much light in a day, each case,
  each object's past displays, loans, and then missing seasons. Each check goes through the
  galleries, cases or objects in the order that they're listed.

### Asking for a deadline
- `deadline` refuses a day that's outside the plan, or in a loan or the rest on either side of one.
  It refuses an object that hasn't had its rest by then, and one whose allowance doesn't cover that
  day, and blames its loans if the allowance would cover it without them. It refuses one that could
  only come down on a day off, unless it lasts to the plan's end. An object that's already showing
  can only be asked about in its own case, with no day, and comes down as it does in a plan.
- `deadline` doesn't ask whether the object is approved, the case is free, the day of going up is
  closed, or the gallery opens within a week of it.
