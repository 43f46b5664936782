// Why adding up the lengths of stretches counts their minutes.
part of timetable

// After a dark run of minutes and then a lit one, the count has grown by the lit one's length.
proof fn count_run(stretches: [Stretch], from: Int, start: Int, end: Int) {
  require 0 <= from <= start <= end
  require every minute in from..start { not is_covered(stretches, minute) }
  require every minute in start..end { is_covered(stretches, minute) }
  decreases end
  claim range_list(0, end).count(minute => is_covered(stretches, minute))
    == range_list(0, from).count(minute => is_covered(stretches, minute)) + end - start

  if from < end { count_run(stretches, from, min(start, end - 1), end - 1) }
}

// A session has at most two stretches in a day: the end of last night's hours, and today's.
proof fn lengths_add_up(stretches: [Stretch]) {
  require stretches.size <= 1 or stretches.size == 2 and stretches[0].end <= stretches[1].start
  claim stretches.sum(stretch => stretch.end - stretch.start)
    == range_list(0, minutes_per_day).count(minute => is_covered(stretches, minute))

  if stretches.size > 0 {
    count_run(stretches, 0, stretches[0].start, stretches[0].end)
  }

  if stretches.size > 1 {
    count_run(stretches, stretches[0].end, stretches[1].start, stretches[1].end)
  }

  count_run(stretches, stretches.last()?.end else 0, minutes_per_day, minutes_per_day)
}
