import ./budget { Budget, Count, Limits }
import ./helpers { day, print_case, span }
import ./setup { Occupant }

// An object whose allowance covers this many weeks in the print case, from Monday to Monday.
fn object(name: Str, weeks: Count, rest_days: Count = 0) -> (Text, Limits) {
  (name, Limits { allowance: weeks * 138_000 + 12_000, years: 1, rest_days })
}

fn slot(approved: [Size], showing: Occupant? = none) -> Slot {
  Slot { case: print_case(), approved, showing }
}

// Returns a line for each case, with its displays and then its gaps.
fn planned(dates: Str, slots: [Slot], objects: [(Text, Limits)]) -> List<Text> {
  days = span(dates)
  budgets = objects.map(((name, limits)) => Object { name, budget: Budget.new(limits, days, []) })
  plan(Setup { dates: days, slots, objects: budgets }).cases.map(case => {
    shown = case.rotation.turns.map(turn => "{objects[turn.object].0} {turn.stay.days}")
    empty = case.rotation.gaps(days).map(gap => "empty {gap}")
    (shown + empty).join(", ")
  })
}

test "substitutes take over on closed days, in the curator's order" {
  expect planned("2027-03-01/2027-03-31", [slot([1, 0])], [object("a", 9), object("b", 2)])
    == ["b 2027-03-01/2027-03-15, a 2027-03-15/2027-03-31"]
}

test "a case stands empty until an object's old light has left its period" {
  expect planned("2027-03-01/2028-03-19", [slot([0])], [object("a", 2)])
    == ["a 2027-03-01/2027-03-15, a 2028-03-06/2028-03-19, empty 2027-03-16/2028-03-05"]
}

test "a case stands empty until an object has had its rest" {
  expect planned("2027-03-01/2028-04-09", [slot([0])], [object("a", 2, rest_days: 371)])
    == ["a 2027-03-01/2027-03-15, a 2028-03-27/2028-04-09, empty 2027-03-16/2028-03-26"]
}

test "an object that two cases want is only in one" {
  expect planned("2027-03-01/2027-03-31", [slot([0]), slot([0])], [object("a", 9)])
    == ["a 2027-03-01/2027-03-31", "empty 2027-03-01/2027-03-31"]
}

test "an empty case is installed on the plan's first day, even if that's an open day" {
  expect planned("2027-03-03/2027-03-31", [slot([0])], [object("a", 9)])
    == ["a 2027-03-03/2027-03-31"]
}

test "an object that's up comes down on an open day if it must, and its substitute waits" {
  objects = [object("a", 2), object("b", 9)]
  showing = Occupant { object: 0, since: day("2027-02-19") }
  expect planned("2027-03-02/2027-03-31", [slot([1], showing)], objects)
    == ["a 2027-02-19/2027-03-04, b 2027-03-08/2027-03-31, empty 2027-03-05/2027-03-07"]
}

test "a substitute goes up on the plan's first day only if the case is empty by then" {
  // The object's allowance runs out on the day before the plan, or on its first day.
  (since, expected) = each(
    ("2027-02-17", "a 2027-02-17/2027-03-02, b 2027-03-03/2027-03-31"),
    ("2027-02-18", "a 2027-02-18/2027-03-03, b 2027-03-08/2027-03-31, empty 2027-03-04/2027-03-07"),
  )
  slots = [slot([1], Occupant { object: 0, since: day(since) })]
  expect planned("2027-03-03/2027-03-31", slots, [object("a", 2), object("b", 9)]) == [expected]
}

test "nothing is hung for closed days alone" {
  expect planned("2027-03-01/2027-03-08", [slot([0, 1])], [object("a", 1), object("b", 1)])
    == ["a 2027-03-01/2027-03-08"]
  expect planned("2027-03-01", [slot([0])], [object("a", 1)]) == ["empty 2027-03-01"]
}

test "a case takes its second choice, to leave another case its only one" {
  expect planned(
    "2027-03-01/2027-03-31",
    [slot([0, 1]), slot([0])],
    [object("a", 9), object("b", 9)],
  ) == ["b 2027-03-01/2027-03-31", "a 2027-03-01/2027-03-31"]
}

test "two cases don't get each other's favorites" {
  objects = [object("a", 9), object("b", 9), object("c", 9)]
  expect planned("2027-03-01/2027-03-31", [slot([1, 2]), slot([1, 0]), slot([0, 1])], objects)
    == ["c 2027-03-01/2027-03-31", "b 2027-03-01/2027-03-31", "a 2027-03-01/2027-03-31"]
}

test "a case that gives up its favorite takes its second choice, if a later case can spare that" {
  objects = [object("a", 9), object("b", 9), object("c", 9), object("d", 9)]
  expect planned("2027-03-01/2027-03-31", [slot([0, 1, 2]), slot([1, 3]), slot([0])], objects)
    == ["b 2027-03-01/2027-03-31", "d 2027-03-01/2027-03-31", "a 2027-03-01/2027-03-31"]
}
