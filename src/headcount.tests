import ./samples { april, clerk, in_april }

// Starting, arrivals, departures and ending, from the 5th through the 15th.
fn figures(rows: [PositionRow]) -> List<Int> {
  hq = Department { code: "hq", span: april(1, none), name: "Head office" }
  counted = report([hq], rows, in_april(5), in_april(15))[0].tally.value
  [counted.starting, counted.arrivals, counted.departures, counted.ending]
}

expect figures([]) == [0, 0, 0, 0]
expect figures([clerk("a", none, 1, 20)]) == [0, 0, 0, 0]

// A change on the first day is already in `starting`, and one on the last is counted.
expect figures([clerk("a", 1, 1, 5), clerk("b", 2, 5, 15), clerk("c", 3, 15, 16)]) == [1, 1, 1, 1]

test "a person's rows are joined in any order, but not across a gap or to someone else's" {
  expect figures([clerk("b", 1, 9, 20), clerk("c", 2, 6, 7), clerk("a", 1, 1, 9)]) == [1, 1, 1, 1]
  expect figures([clerk("a", 1, 1, 9), clerk("a", 1, 10, 20)]) == [1, 1, 1, 1]
  expect figures([clerk("a", 1, 1, 9), clerk("a", 2, 9, 20)]) == [1, 1, 1, 1]
}
