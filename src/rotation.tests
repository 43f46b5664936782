// Takes and returns pairs of a first and a last day, for a plan that runs from day 10 to day 30.
fn gaps_between(stays: [(Day, Day)]) -> List<(Day, Day)> {
  var rotation = Rotation.new()
  for (first, last) in stays {
    rotation.add(Turn { object: 0, stay: Stay { days: Span { first, last }, deadline: :lasts } })
  }

  rotation.gaps(Span { first: 10, last: 30 }).map(gap => (gap.first, gap.last))
}

test "a case with no objects is empty throughout" { expect gaps_between([]) == [(10, 30)] }

test "a swap on one day, or overnight, leaves no gap" {
  expect gaps_between([(5, 15), (15, 20), (21, 30)]).is_empty()
}

test "gaps are found at the start, in the middle and at the end" {
  expect gaps_between([(1, 9), (11, 15), (20, 29)]) == [(10, 10), (16, 19), (30, 30)]
}
