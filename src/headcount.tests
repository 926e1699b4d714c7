import ./sketch { Position }

fn in_april(day: Int) -> Date { Date.of(2027, 4, day) else panic("April has 30 days") }

fn held(code: Code, holder: Int?, from: Int, until: Int) -> PositionRecord {
  position = Position { title: "Clerk", department: "hq", reports_to: none, holder }
  PositionRecord { code, starts_on: in_april(from), ends_on: in_april(until), position }
}

// Starting, arrivals, departures and ending, from the 5th through the 15th.
fn figures(records: [PositionRecord]) -> List<Int> {
  hq = Department { code: "hq", starts_on: in_april(1), ends_on: none, name: "Head office" }
  counted = report([hq], records, in_april(5), in_april(15))[0].tally.value
  [counted.starting, counted.arrivals, counted.departures, counted.ending]
}

expect figures([]) == [0, 0, 0, 0]
expect figures([held("a", none, 1, 20)]) == [0, 0, 0, 0]

// A change on the first day is already in `starting`, and one on the last is counted.
expect figures([held("a", 1, 1, 5), held("b", 2, 5, 15), held("c", 3, 15, 16)]) == [1, 1, 1, 1]

test "a person's records are joined in any order, but not across a gap or to someone else's" {
  expect figures([held("b", 1, 9, 20), held("c", 2, 6, 7), held("a", 1, 1, 9)]) == [1, 1, 1, 1]
  expect figures([held("a", 1, 1, 9), held("a", 1, 10, 20)]) == [1, 1, 1, 1]
  expect figures([held("a", 1, 1, 9), held("a", 2, 9, 20)]) == [1, 1, 1, 1]
}
