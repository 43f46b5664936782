import json
import ./exhibition
import ./rooms { Gallery, Lighting, Room, Showing }

// An object whose allowance covers this many weeks in a case, from Monday to Monday. A week is six
// open days of 350 lux-hours, and 200 from Monday's cleaning.
fn lasting(name: Str, weeks: Int, rest_days: Int = 0) -> rooms.Object {
  rooms.object(name, lux_hours: weeks * 2300 + 200, years: 1, rest_days: rest_days)
}

// A 50-lux case. `planned` names it by its position.
fn approving(approved: List<Text>, showing: Showing? = none) -> rooms.Case {
  rooms.Case { name: "", approved, showing }
}

// Plans a hall that's cleaned on Mondays, when it's closed. Returns a line for each case, with its
// displays and then its gaps. The setup comes from `Setup.new`, so any dates will do.
fn planned(dates: Str, cases: List<rooms.Case>, objects: List<rooms.Object>) -> List<Text> {
  cleaning = Lighting { on: ["mon"], hours: "08:00-09:00", lux: 200, case_lights: false }
  var room = Room { dates, galleries: [Gallery { cleaning: [cleaning] }], cases, objects }
  for at, edit case in room.cases { case.name = "case {at}" }
  made = plan(Setup.new(exhibition.read(json.encode(room))))
  made.cases.map(case => {
    shown = case.rotation.turns.map(turn => "{made.objects[turn.object].name} {turn.stay.days}")
    empty = case.rotation.gaps(made.dates).map(gap => "empty {gap}")
    (shown + empty).join(", ")
  })
}

test "substitutes take over on closed days, in the curator's order" {
  expect planned(
    "2027-03-01/2027-03-31",
    [approving(["b", "a"])],
    [lasting("a", 9), lasting("b", 2)],
  ) == ["b 2027-03-01/2027-03-15, a 2027-03-15/2027-03-31"]
}

test "a case stands empty until an object's old light has left its period" {
  expect planned("2027-03-01/2028-03-19", [approving(["a"])], [lasting("a", 2)])
    == ["a 2027-03-01/2027-03-15, a 2028-03-06/2028-03-19, empty 2027-03-16/2028-03-05"]
}

test "a case stands empty until an object has had its rest" {
  expect planned("2027-03-01/2028-04-09", [approving(["a"])], [lasting("a", 2, rest_days: 371)])
    == ["a 2027-03-01/2027-03-15, a 2028-03-27/2028-04-09, empty 2027-03-16/2028-03-26"]
}

test "an object that two cases want is only in one" {
  expect planned("2027-03-01/2027-03-31", [approving(["a"]), approving(["a"])], [lasting("a", 9)])
    == ["a 2027-03-01/2027-03-31", "empty 2027-03-01/2027-03-31"]
}

test "an empty case is installed on the plan's first day, even if that's an open day" {
  expect planned("2027-03-03/2027-03-31", [approving(["a"])], [lasting("a", 9)])
    == ["a 2027-03-03/2027-03-31"]
}

test "an object that's up comes down on an open day if it must, and its substitute waits" {
  objects = [lasting("a", 2), lasting("b", 9)]
  showing = Showing { object: "a", since: "2027-02-19" }
  expect planned("2027-03-02/2027-03-31", [approving(["b"], showing)], objects)
    == ["a 2027-02-19/2027-03-04, b 2027-03-08/2027-03-31, empty 2027-03-05/2027-03-07"]
}

test "a substitute goes up on the plan's first day only if the case is empty by then" {
  // The object's allowance runs out on the day before the plan, or on its first day.
  (since, expected) = each(
    ("2027-02-17", "a 2027-02-17/2027-03-02, b 2027-03-03/2027-03-31"),
    ("2027-02-18", "a 2027-02-18/2027-03-03, b 2027-03-08/2027-03-31, empty 2027-03-04/2027-03-07"),
  )
  cases = [approving(["b"], Showing { object: "a", since })]
  expect planned("2027-03-03/2027-03-31", cases, [lasting("a", 2), lasting("b", 9)]) == [expected]
}

test "nothing is hung for closed days alone" {
  expect planned(
    "2027-03-01/2027-03-08",
    [approving(["a", "b"])],
    [lasting("a", 1), lasting("b", 1)],
  ) == ["a 2027-03-01/2027-03-08"]
  expect planned("2027-03-01", [approving(["a"])], [lasting("a", 1)]) == ["empty 2027-03-01"]
}

test "a case takes its second choice, to leave another case its only one" {
  expect planned(
    "2027-03-01/2027-03-31",
    [approving(["a", "b"]), approving(["a"])],
    [lasting("a", 9), lasting("b", 9)],
  ) == ["b 2027-03-01/2027-03-31", "a 2027-03-01/2027-03-31"]
}

test "two cases don't get each other's favorites" {
  objects = [lasting("a", 9), lasting("b", 9), lasting("c", 9)]
  expect planned(
    "2027-03-01/2027-03-31",
    [approving(["b", "c"]), approving(["b", "a"]), approving(["a", "b"])],
    objects,
  ) == ["c 2027-03-01/2027-03-31", "b 2027-03-01/2027-03-31", "a 2027-03-01/2027-03-31"]
}

test "a case that gives up its favorite takes its second choice, if a later case can spare that" {
  objects = [lasting("a", 9), lasting("b", 9), lasting("c", 9), lasting("d", 9)]
  expect planned(
    "2027-03-01/2027-03-31",
    [approving(["a", "b", "c"]), approving(["b", "d"]), approving(["a"])],
    objects,
  ) == ["b 2027-03-01/2027-03-31", "d 2027-03-01/2027-03-31", "a 2027-03-01/2027-03-31"]
}
