// The harm that a report must never do. These rules read only the description and the report, so a
// mistake in what comes between them can't hide in both the code and its claim.
part of report

// The lux-minutes that the display gives from `first` to `last`, by its case's timetable.
pub spec fn DisplayReport.light(
  self,
  exhibition: Exhibition,
  case: CaseDetails,
  first: Int,
  last: Int,
) -> Int {
  range_list(max(first, @up.day_number()), min(last, @down.day_number()) + 1)
    .sum(day => exhibition.light_on(case, day))
}

pub spec fn DisplayReport.is_up_between(self, first: Int, last: Int) -> Bool {
  max(first, @up.day_number()) <= min(last, @down.day_number())
}

pub spec fn CaseReport.light(
  self,
  exhibition: Exhibition,
  object: Str,
  first: Int,
  last: Int,
) -> Int {
  case = exhibition.case_named(@name) else return 0
  @displays.sum(shown => if shown.object == object {
    shown.light(exhibition, case, first, last)
  } else {
    0
  })
}

// All the light that the object gets from `first` to `last`, in the past and in every case.
pub spec fn Report.light(
  self,
  exhibition: Exhibition,
  object: ObjectDetails,
  first: Int,
  last: Int,
) -> Int {
  exhibition.all_past_light(object, first, last)
    + @cases.sum(case => case.light(exhibition, object.name, first, last))
}

pub spec fn Report.shows(self, object: Str, first: Int, last: Int) -> Bool {
  any case in @cases {
    any shown in case.displays { shown.object == object and shown.is_up_between(first, last) }
  }
}

// Whether each object is within its allowance, in every rolling period in which the plan shows it.
pub spec fn Report.keeps_allowances(self, exhibition: Exhibition) -> Bool {
  every object in exhibition.objects {
    every first: Day {
      every last: Day {
        if is_one_period(first, last, object.allowance.years)
            and @shows(object.name, max(first, exhibition.dates.first), last) {
          @light(exhibition, object, first, last) <= object.allowance.lux_hours * 60
        }
      }
    }
  }
}
