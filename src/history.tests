import error
import ./samples { april, clerk, in_april }

fn link(code: Code, reports_to: Code?, holder: Int?, from: Int = 1, until: Int? = none) -> Link {
  Link { code, span: april(from, until), reports_to, holder }
}

// The clerk is always under the lead. This is when person 1 sees that, if today is the 10th.
fn runs_seen(above: List<Link>) -> List<(Int, Int?)> {
  row = clerk("clerk", none, until: none, reports_to: "lead")
  parts = visible_parts([row], above + [link("clerk", "lead", none)], 1, in_april(10))
  spells.of_rows(parts)
    .map(run => (Int(run.span.starts_on.day), run.span.ends_on.map(end => Int(end.day))))
}

test "a position is seen while any above it is the manager's, whatever order the links are in" {
  expect runs_seen([link("lead", none, 1, from: 10)]) == [(1, none)]
  expect runs_seen([link("lead", none, 2)]) == []
  expect runs_seen([link("lead", none, 2, from: 11), link("lead", none, 1, until: 11)]) == [(1, 11)]

  promoted_after_a_day_off = [
    link("head", none, 1, from: 16),
    link("lead", "head", none, from: 15),
    link("head", none, 2, until: 16),
    link("lead", "head", 1, until: 15),
  ]
  expect runs_seen(promoted_after_a_day_off) == [(1, 15), (16, none)]
}

test "a reporting line that loops or leads nowhere fails the read" {
  expect runs_seen([link("lead", "clerk", none)]) fails error.Error { status: 500, .. }
  expect runs_seen([link("lead", "head", none)]) fails error.Error { status: 500, .. }
  expect runs_seen([link("lead", none, 1, until: 15)]) fails error.Error { status: 500, .. }
}

test "a position's opening is found in any order, and not across a day when its code was closed" {
  rows = [
    clerk("a", 1, 10, 15),
    clerk("a", 2, 1, 4),
    clerk("a", 3, 16, none),
    clerk("a", none, 5, 10),
  ]
  expect [1, 3, 5, 9, 10, 14, 16, 30].map(day => Int(last_opening(rows, in_april(day)).day))
    == [1, 1, 5, 5, 5, 5, 16, 16]
}
