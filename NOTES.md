# Notes

## Open questions about the spec
None.

## Rules that must always hold
1. No plan takes an object over its allowance in any rolling period, counting its past displays
   and all of its loans, even if the period ends after the plan.
2. No plan puts an object up before it has had its full rest in the dark, or in two cases at once.
3. All the light that reaches a case is counted, in whole lux-minutes: opening hours, cleaning and
   events, on open and closed days alike.
4. Swaps are made on swap days, which are closed days that aren't days off. An object comes down on
   the last one that its allowance and its loans let it reach.
5. A case shows one object at a time, and only objects that are approved for it are put up.
6. Every day on which a case would stand empty is reported.
7. An object that's already showing is in the plan, and is charged from the day that it went up.
8. An answer from `deadline` keeps the object's allowance and rest too, counting its loans.
9. No answer counts a past or current display from before its gallery's timetable begins.
10. An object that's already showing is flagged exactly when its rest was short.
11. No plan or deadline shows an object while it's on loan, or shortens its rest before or after one.
    A loan is never moved or shortened.
12. Every loan is reported, and is flagged exactly when its rest is short or it's over the allowance.
13. No plan puts an object up on a day off. No plan or deadline takes one down on a day off within
    the plan, other than its last day.
14. Days off don't change any day's light, or which days are open.
15. No answer counts a day that lacks a season or closure, once its gallery's timetable has begun.
16. A case's light is counted at the brightness that it had that day.
17. A plan flags an object exactly when its past light is over its allowance.

## Other rules
- A rolling period is whole days: any run of days whose last is before the first one's Nth
  anniversary. One that starts at noon isn't considered.
- Both objects in a swap are charged for the whole day, and it's a day of rest for neither.
- If an object that's already up can't last until a swap day, the allowance wins. It comes down on
  the last open day it can reach that isn't a day off, or else before the plan starts, and the plan
  flags that.
- A case that starts empty may be filled on the plan's first day, even if it's open, unless it's a
  day off. Everything comes down on the last, even if it's open or a day off. For a gallery that
  stays open afterward, end the plan on a swap day.
- A case starts empty if nothing is showing in it, or its object has to come down before the plan.
- Clock changes don't count, so every day has 1,440 minutes. If lights are on through the night when
  the clocks go back, enter that hour as an event.
- A closed day is one on which no opening hours start. It may still have cleaning or an event.
- A closure cancels opening hours, but not cleaning or events.
- A session whose `during` leaves it no day is refused even in a gallery with no cases. One whose
  days are all canceled by closures, or are all outside the plan, isn't. Nor is one whose `during`
  misses a weekday in `on`, so long as it has some day.
- Light after midnight counts on the day that it falls in.
- The room's lights add to the case's and to each other. A case's own lights count once where
  sessions overlap.
- Rest is the number of whole days between the day an object comes down and the day it goes up.
- An object that's already showing stays up even if its rest was short. That rest runs from the past
  display that ended last, of those that began before its `since`, and is 0 if the two overlap.
- A vacant case isn't filled on a day, even the plan's first, unless its gallery is open on that day
  or one of the next seven. The days that it waits are reported as empty. An object that's already
  in a case stays through a closure, and `deadline` doesn't apply this rule. If all of a closure's
  last seven days are days off, the case waits for the first swap day after the gallery reopens.
- A vacant case takes the first object on its list that's rested and can last through an open day
  to the next swap day, or to the plan's end. Cases choose in the order that they're listed, and
  one passes over an object that's left only if that keeps another case from standing empty that
  day. If there aren't enough, the case that's listed later goes without.
- An object stays up as long as its allowance and its loans let it, even if a favorite becomes available.
- A case is reported empty only for whole days, including closed ones.
- An object that's already showing needn't be approved for its case, but only returns if it is.
- Past displays have to end, and a current one has to have begun, before the plan's first day.
- A past display of a showing object is refused if it's in the same case and ends after `since`, as
  it would count twice. Other light that overlaps is added together.
- A past or current display in a case is counted by the timetable that the file gives. If that was
  different then, add the season, or give a past display's `lux` and `minutes_per_day`.
- `earlier_lux` is for a case's own lights, including when cleaning or an event turns them on. Light
  after midnight has the brightness of the day that it falls in.
- A plan can put an object up before its gallery's timetable begins, since those days count as
  closed: in the week before the first opening, or on any day that `deadline` is asked about. A
  later file that lists that display needs a `during` that reaches back to it, and a closure for the
  days between.
- If several galleries have a day with no season or closure, the first that's listed is named.
- The day before a plan or a display needs no season. If it has none, no opening hours run on from
  it past midnight.
- An object that's over its allowance from past light isn't shown until enough of that light has
  left its period. Only `plan` flags it, and `deadline` doesn't.
- A loan can't end before the plan or share a day with another of its object's, and a showing
  object's can't begin before the plan. One that's under way may overlap a past display.
- A display's last safe day is the last to which it could run, and keep both the object's rest
  before its next loan and its allowance in every rolling period that includes a day of the plan on
  which it's shown. Days off don't move it, and it's given even if they bring the object down
  before the plan.
- The closed days that a display can reach, when asking if it's blocked by days off, include the day
  that it goes up. One that comes down sooner because of open days off alone isn't blocked, unless
  that's before the plan.
- A showing object that's already too late for its rest before a loan comes down before the plan,
  and the loan is flagged.
- A display comes down early for a loan if it would come down later without the loans that begin
  after it goes up. The first of those is named, even if a later one is what needs the light.
- A loan's rest is measured as a showing object's is, from the displays and loans that began before
  it. Its peak is the most light in any rolling period that ends on one of its days.
- If several periods tie for an object's peak, the earliest is reported.
- `deadline` refuses a day that's outside the plan, or in a loan or the rest on either side of one.
  It refuses an object that hasn't had its rest by then, and one whose allowance doesn't cover that
  day, and blames its loans if the allowance would cover it without them. It refuses one that could
  only come down on a day off, unless it lasts to the plan's end. An object that's already showing
  can only be asked about in its own case, with no day, and comes down as it does in a plan.
- `deadline` doesn't ask whether the object is approved, the case is free, or the day of going up is
  closed or a day off.
- Unknown fields, repeated names and brightness above 200,000 lux, which is more than sunlight, are
  refused as mistakes. So is a day whose cleaning and event light exceeds 24 hours of that.
- The library is called from modules in src/. Another Stet project can't `stet add` it, and nothing
  is exported to other languages.
