import ./problem { Reason }
import ./samples { clerk, in_april }

fn chart_for(rows: [PositionRow], day: Int) -> Chart {
  chart_of(Map.of_pairs([("hq", "Head office")]), rows, in_april(day))
}

test "a row is in the chart from its first day until the day before its end" {
  rows = [clerk("a", 1, 2, 4), clerk("b", 1, 4, 5)]
  expect [1, 2, 3, 4, 5].map(day => chart_for(rows, day).position_of(1) else "none")
    == ["none", "a", "a", "b", "none"]
}

fn damage(rows: [PositionRow]) -> Reason? {
  _ = chart_for(rows, 10) catch problem { return problem.reason }
  none
}

test "rows that break a chart's rules give no chart" {
  expect damage([clerk("a", 1, reports_to: "b"), clerk("b", 2)]) is none
  expect damage([clerk("a", 1, reports_to: "b"), clerk("b", 2, reports_to: "a")]) == :reporting_loop
  expect damage([clerk("a", 1, reports_to: "b")]) == :superior_not_open
  expect damage([clerk("a", 1), clerk("b", 1)]) == :holds_two_positions
  expect damage([clerk("a", 1), clerk("a", 2)]) == :position_already_open
  expect chart_of(Map(), [clerk("a", 1)], in_april(10)) fails Problem {
    reason: :department_not_open,
    ..,
  }
}
