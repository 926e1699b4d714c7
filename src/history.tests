import ./problem { Reason }

fn in_april(day: Int) -> Date { Date.of(2027, 4, day) else panic("April has 30 days") }

fn clerk(
  code: Code,
  reports_to: Code?,
  holder: Int?,
  from: Int = 1,
  until: Int = 20,
) -> PositionRecord {
  position = Position { title: "Clerk", department: "hq", reports_to, holder }
  PositionRecord { code, starts_on: in_april(from), ends_on: in_april(until), position }
}

fn chart_for(records: [PositionRecord], day: Int) -> Chart {
  chart_of(Map.of_pairs([("hq", "Head office")]), records, in_april(day))
}

test "a record is in the chart from its first day until the day before its end" {
  records = [clerk("a", none, 1, 2, 4), clerk("b", none, 1, 4, 5)]
  expect [1, 2, 3, 4, 5].map(day => chart_for(records, day).position_of(1) else "none")
    == ["none", "a", "a", "b", "none"]
}

fn damage(records: [PositionRecord]) -> Reason? {
  _ = chart_for(records, 10) catch problem { return problem.reason }
  none
}

test "records that break a chart's rules give no chart" {
  expect damage([clerk("a", "b", 1), clerk("b", none, 2)]) is none
  expect damage([clerk("a", "b", 1), clerk("b", "a", 2)]) == :reporting_loop
  expect damage([clerk("a", "b", 1)]) == :superior_not_open
  expect damage([clerk("a", none, 1), clerk("b", none, 1)]) == :holds_two_positions
  expect damage([clerk("a", none, 1), clerk("a", none, 2)]) == :position_already_open
  expect chart_of(Map(), [clerk("a", none, 1)], in_april(10)) fails Problem {
    reason: :department_not_open,
    ..,
  }
}
