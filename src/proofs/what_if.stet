// Why the longest stay does an object no harm, and is flagged as it should be.
part of what_if

proof fn answer_keeps_rules(
  answer: DisplayReport,
  exhibition: Exhibition,
  setup: Setup,
  asked: Question,
  stay: Stay,
) {
  require setup.follows(exhibition) and has_possible_loans(exhibition)
  require 0 <= asked.object < setup.objects.size and 0 <= asked.case < setup.slots.size

  spec object = setup.objects[asked.object]
  spec slot = setup.slots[asked.case]
  spec details = exhibition.objects[asked.object]
  spec case = exhibition.cases[asked.case]

  require asked.refusal(setup) is none and answer.tells(object, slot.case, stay)
  require object.budget.history().is_longest_stay(slot.case, asked.first_day(setup), stay)

  claim is_harmless(answer, exhibition, details, case)
  claim answer.flags_short_rest(details) and answer.flags_days_off(exhibition, case)

  stay_is_harmless(answer, exhibition, details, case, object, slot, stay)
  same_short_rest(answer, exhibition, details, object)
  same_days_off(answer, exhibition, case, slot.case, object, object.budget.history(), stay)
}

proof fn stay_is_harmless(
  answer: DisplayReport,
  exhibition: Exhibition,
  details: ObjectDetails,
  case: CaseDetails,
  object: Object,
  slot: Slot,
  stay: Stay,
) {
  spec up = stay.days.first

  require object.follows(exhibition, details) and object.budget.plan == exhibition.dates
  require slot.follows(exhibition, case) and answer.tells(object, slot.case, stay)
  require object.budget.history().is_longest_stay(slot.case, up, stay)
  require slot.showing?.since == up
    or exhibition.dates.has(up) and object.budget.history().is_rested(up)
  require up >= exhibition.dates.first
    or every loan in details.loans { loan.dates.first >= exhibition.dates.first }

  claim is_harmless(answer, exhibition, details, case)

  prove stay.days.last < exhibition.dates.first
    or object.budget.history().fits(slot.case, up, stay.days.last)
  prove every first: Day {
    every last: Day {
      if is_one_period(first, last, details.allowance.years)
          and answer.is_up_between(max(first, exhibition.dates.first), last) {
        exhibition.all_past_light(details, first, last)
            + loan_exposure(details.loans, first, last)
            + answer.light(exhibition, case, first, last)
          <= details.allowance.lux_hours * 60
      }
    }
  } by {
    period_stays_within(object.budget, slot.case, stay.days, first, last)
    same_past_light(exhibition, details, object, first, last)
    same_light_in_stay(answer, exhibition, case, slot.case, stay, first, last)
  }
}
