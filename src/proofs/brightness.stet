// Why correcting the total for each earlier entry counts every day at its own brightness.
part of brightness

spec fn exposure(calendar: Calendar, earlier: [EarlierLux], lux: Lux, from: Int, to: Int) -> Int {
  range_list(from, to).sum(day => calendar.light_on(day, lux_on(earlier, lux, day)))
}

proof fn one_more_entry(brightness: Brightness, calendar: Calendar, at: Int, from: Int, to: Int) {
  require 0 <= at < brightness.earlier.size
  decreases to - from

  spec entry = brightness.earlier[at]
  spec shared = range_list(max(from, entry.dates.first), min(to, entry.dates.last + 1))
  claim exposure(calendar, brightness.earlier[at..], brightness.lux, from, to)
    == exposure(calendar, brightness.earlier[at + 1..], brightness.lux, from, to)
      + shared.sum(day => calendar.light_on(day, entry.lux))
      - shared.sum(day => calendar.light_on(day, brightness.lux))

  if from < to { one_more_entry(brightness, calendar, at, from, to - 1) }
}
