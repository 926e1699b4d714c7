import ./sketch { Position }

fn in_april(day: Int) -> Date { Date.of(2027, 4, day) else panic("April has 30 days") }

fn held(holder: Int?, from: Int, until: Int?) -> PositionRecord {
  position = Position { title: "Clerk", department: "hq", reports_to: none, holder }
  PositionRecord { code: "a", starts_on: in_april(from), ends_on: until.map(in_april), position }
}

expect joined([]) == []
expect last_day(held(1, 1, 2)) == in_april(1)
expect last_day(held(1, 1, none)) is none

test "records that say the same are joined in any order, but not across a gap or a change" {
  expect joined([held(1, 9, none), held(1, 1, 5), held(1, 5, 9)]) == [held(1, 1, none)]
  expect joined([held(1, 10, 20), held(1, 1, 9)]) == [held(1, 1, 9), held(1, 10, 20)]

  away_for_a_day = [held(1, 1, 9), held(none, 9, 10), held(1, 10, none)]
  expect joined(away_for_a_day) == away_for_a_day
}

test "a position's opening is found in any order, and not across a day when its code was closed" {
  records = [held(1, 10, 15), held(2, 1, 4), held(3, 16, none), held(none, 5, 10)]
  expect [1, 3, 5, 9, 10, 14, 16, 30].map(day => Int(last_opening(records, in_april(day)).day))
    == [1, 1, 5, 5, 5, 5, 16, 16]
}
