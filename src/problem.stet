// The reasons for refusing a description, and their wording.
part of setup

pub type Kind = gallery | case | object

pub type Problem =
  | repeated_name(Kind, name: Text)
  | unknown_name(Kind, name: Text)
  | in_two_cases(object: Text)
  | not_in_the_past(object: Text)
  | before_timetable(object: Text, gallery: Text, beginning: Day)
  | no_season(gallery: Text, day: Day)
  | earlier_lux_in_plan(case: Text)
  | two_earlier_lux(case: Text)
  | counted_twice(object: Text)
  | too_much_past_light(object: Text)
  | too_bright(TooBright)
  | loan_is_over(object: Text)
  | lent_twice(object: Text)
  | lent_while_showing(object: Text)

pub Problem is Shown {
  fn text(self) -> Text {
    match self {
      :repeated_name(kind, name) => "more than one {kind.name} is named \"{name}\""
      :unknown_name(kind, name) => "no {kind.name} is named \"{name}\""
      :in_two_cases(object) => "\"{object}\" is showing in two cases"
      :not_in_the_past(object) =>
        "a past or current display of \"{object}\" has a date that isn't before the plan starts"
      :before_timetable(object, gallery, beginning) =>
        "\"{object}\" was on display in \"{gallery}\" "
          + "before its timetable begins on {date_of(beginning)}"
      :no_season(gallery, day) =>
        "\"{gallery}\" has no opening season or closure that covers {date_of(day)}"
      :earlier_lux_in_plan(case) =>
        "an \"earlier_lux\" entry of \"{case}\" doesn't end before the plan starts"
      :two_earlier_lux(case) => "two \"earlier_lux\" entries of \"{case}\" share a day"
      :counted_twice(object) =>
        "\"{object}\" would be counted twice: a past display in its case ends after \"since\""
      :too_much_past_light(object) => "\"{object}\" has had more light than can be counted"
      :too_bright(found) =>
        "the lights in \"{found.gallery}\" add up to more than sunlight on {date_of(found.day)}"
      :loan_is_over(object) =>
        "a loan of \"{object}\" ends before the plan starts, so list it as a past display"
      :lent_twice(object) => "two loans of \"{object}\" share a day"
      :lent_while_showing(object) =>
        "\"{object}\" is showing, but has a loan that begins before the plan starts"
    }
  }
}
