// A gallery's days, worked out in advance so that any run of them adds up in one step.
import ./days { Day, Span }
import ./gallery { Gallery, GalleryDay, Lux, TooBright }

data Totals { case_minutes: Int, room_light: Int }

pub type Calendar {
  first: Day,
  days: List<GalleryDay>,
  before: List<Totals>,   // for each day and for the end, the totals of all earlier days
  next_open: List<Size>,  // for each day, the first from then on that's open
  next_swap: List<Size>,  // for each day, the first from then on that's a swap day
}
  claim @before.size == @days.size + 1
  claim every i in 0..@days.size {
    @before[i + 1].case_minutes == @before[i].case_minutes + @days[i].case_minutes
      and @before[i + 1].room_light == @before[i].room_light + @days[i].room_light
  }
  claim are_next(@next_open, @days, day => not day.is_closed)
  claim are_next(@next_swap, @days, day => day.is_swap_day())

// Whether `found` is the position of the first wanted day at or after `from`, or the end if there's
// none.
spec fn is_next(
  days: [GalleryDay],
  from: Int,
  found: Int,
  is_wanted: fn(GalleryDay) -> Bool,
) -> Bool {
  0 <= from <= found <= days.size
    and (every i in from..found { not is_wanted(days[i]) })
    and (found == days.size or is_wanted(days[found]))
}

spec fn are_next(next: [Size], days: [GalleryDay], is_wanted: fn(GalleryDay) -> Bool) -> Bool {
  next.size == days.size and every from, found in next { is_next(days, from, found, is_wanted) }
}

// Whether the calendar has the gallery's light, closed days and days off, on each of these days.
pub spec fn Calendar.follows(self, gallery: Gallery, span: Span) -> Bool {
  every day in span.first..span.last + 1 {
    @days.get(day - @first) is some(found) and found.follows(gallery, day)
  }
}

pub fn Calendar.new(gallery: Gallery, span: Span) -> Calendar {
  claim if succeeds { result.follows(gallery, span) }
  claim if fails TooBright(found) {
    found.gallery == gallery.name and span.has(found.day) and gallery.is_too_bright(found.day)
  }

  var days = List<GalleryDay>()
  for day in span.first..span.last + 1 {
    invariant days.size == day - span.first

    days.push(gallery.day(day))
  }

  Calendar.of_days(span.first, days)
}

fn Calendar.of_days(first: Day, take days: List<GalleryDay>) -> Calendar {
  var before: List<Totals> = [Totals { case_minutes: 0, room_light: 0 }]
  for i, day in days {
    before.push(Totals {
      case_minutes: before[i].case_minutes + day.case_minutes,
      room_light: before[i].room_light + day.room_light,
    })
  }

  next_open = find_each_next(days, day => not day.is_closed)
  next_swap = find_each_next(days, day => day.is_swap_day())
  Calendar { first, days, before, next_open, next_swap }
}

fn find_each_next(days: [GalleryDay], is_wanted: fn(GalleryDay) -> Bool) -> List<Size> {
  claim are_next(result, days, is_wanted)

  var next: List<Size> = List.filled(days.size, days.size), found: Size = days.size
  for i in reverse 0..days.size {
    invariant next.size == days.size and is_next(days, i, found, is_wanted)

    if is_wanted(days[i]) { found = i }
    next[i] = found
  }

  next
}

pub fn Calendar.has(self, day: Int) -> Bool { @first <= day < @first + @days.size }

pub spec fn Calendar.is_closed(self, day: Int) -> Bool {
  @days.get(day - @first) is some(found) and found.is_closed
}

pub spec fn Calendar.is_off(self, day: Int) -> Bool {
  @days.get(day - @first) is some(found) and found.is_off
}

// Swaps are made on closed days that aren't days off.
pub spec fn Calendar.is_swap_day(self, day: Int) -> Bool { @is_closed(day) and not @is_off(day) }

// Code can't call the spec functions above, so it asks the same questions of the day that this
// returns.
pub fn Calendar.day(self, day: Day) -> GalleryDay {
  require @has(day)
  claim result.is_closed == @is_closed(day) and result.is_off == @is_off(day)
  claim result.is_swap_day() == @is_swap_day(day)

  @days[day - @first]
}

// Returns the first open day from this one on, or else the day after the calendar's last.
pub fn Calendar.first_open_day(self, from: Day) -> Int {
  require @has(from)
  claim from <= result <= @first + @days.size
  claim every day in from..result { @is_closed(day) }
  claim not @has(result) or not @is_closed(result)

  @first + @next_open[from - @first]
}

// Returns the first swap day from this one on, or else the day after the calendar's last.
pub fn Calendar.first_swap_day(self, from: Day) -> Int {
  require @has(from)
  claim from <= result <= @first + @days.size
  claim every day in from..result { not @is_swap_day(day) }
  claim not @has(result) or @is_swap_day(result)

  @first + @next_swap[from - @first]
}

// Whether any day from `from` up to, but not including, `to` is closed.
pub fn Calendar.has_closed_day(self, from: Int, to: Int) -> Bool {
  require @first <= from <= to <= @first + @days.size
  claim result == any day in from..to { @is_closed(day) }

  @days[from - @first..to - @first].any(day => day.is_closed)
}

pub fn Calendar.open_days(self, span: Span) -> Int {
  require @has(span.first) and @has(span.last)
  claim result == range_list(span.first, span.last + 1).count(day => not @is_closed(day))

  @days[span.first - @first..span.last - @first + 1].count(day => not day.is_closed)
}

// The lux-minutes that a case of this brightness gets on one day.
pub spec fn Calendar.light_on(self, day: Int, lux: Int) -> Int {
  claim if lux >= 0 { result >= 0 }

  found = @days.get(day - @first) else return 0
  lux * found.case_minutes + found.room_light
}

// Returns the lux-minutes that a case of this brightness gets over these days.
pub fn Calendar.light(self, span: Span, lux: Lux) -> Int {
  require @has(span.first) and @has(span.last)
  claim result == range_list(span.first, span.last + 1).sum(day => @light_on(day, lux))

  proof totals_add_up(self, span.first, span.last + 1, lux)
  start = @before[span.first - @first]
  end = @before[span.last - @first + 1]
  lux * (end.case_minutes - start.case_minutes) + (end.room_light - start.room_light)
}

proof fn totals_add_up(calendar: Calendar, from: Int, to: Int, lux: Int) {
  require calendar.first <= from <= to <= calendar.first + calendar.days.size
  decreases to - from

  spec start = calendar.before[from - calendar.first]
  spec end = calendar.before[to - calendar.first]
  claim range_list(from, to).sum(day => calendar.light_on(day, lux))
    == lux * (end.case_minutes - start.case_minutes) + (end.room_light - start.room_light)

  if from < to { totals_add_up(calendar, from, to - 1, lux) }
}
