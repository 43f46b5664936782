# Notes

## Open questions about the spec
- **Does a rolling period start at midnight?** We take it to be whole days: any run of days whose
  last is before the first one's Nth anniversary. One that starts at noon isn't considered.
- **Who gets the light on a swap day?** The hour of the swap isn't known, so both objects are
  charged for the whole day, and it's a day of rest for neither.
- **What if an object that's already up can't last until a closed day?** The allowance wins. It
  comes down on an open day, or before the plan starts, and the plan flags that.
- **Do clock changes count?** No. Every day has 1,440 minutes, so lights that are on through the
  night when the clocks go back give an hour that isn't counted. Enter it as an event.

## Rules that must always hold
1. No plan takes an object over its allowance in any rolling period, counting its past displays.
2. No plan puts an object up before it has had its full rest in the dark, or in two cases at once.
3. All the light that reaches a case is counted, in whole lux-minutes: opening hours, cleaning and
   events, on open and closed days alike.
4. Swaps are made on closed days, and an object comes down on the last one that its allowance
   lets it reach.
5. A case shows one object at a time, and only objects that are approved for it are put up.
6. Every day on which a case would stand empty is reported.
