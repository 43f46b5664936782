// Why the same light on each day comes to the same totals.
part of setup

proof fn same_light(
  display: Display,
  exhibition: Exhibition,
  past: PastDisplay,
  first: Int,
  last: Int,
) {
  require is_past(display, exhibition, past)
  claim display.exposure(first, last) == exhibition.past_light(past, first, last)
}

proof fn part_of_total(exhibition: Exhibition, displays: [PastDisplay], count: Int) {
  require 0 <= count <= displays.size
  claim total_light(exhibition, displays[..count]) <= total_light(exhibition, displays)
}
