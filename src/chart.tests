import ./samples {
  bo, close, close_department, cy, ed, fill, founding, move, open, report, retitle, vacate,
}

fn company() -> Chart { Chart.empty().after(founding()) }

test "the order in which changes are listed doesn't matter" {
  expect Chart.empty().after(founding().reversed()) == company()
}

test "a reporting loop is refused, and named" {
  expect company().after([report("cto", "dev")]) fails Problem {
    reason: :reporting_loop,
    positions: ["cto", "dev", "lead"],
    ..,
  }

  expect company().after([report("ceo", "ceo")]) fails Problem { reason: :reporting_loop, .. }
  expect company().after([open("a", "hq", "b"), open("b", "hq", "a")]) fails Problem {
    reason: :reporting_loop,
    ..,
  }
}

test "changes that only work together are accepted" {
  inverted = company().after([report("lead", "dev"), report("dev", "cto")])
  expect inverted.positions()["lead"].reports_to == "dev"

  swapped =
    company().after([fill("cto", cy), fill("dev", bo), vacate("cto", bo), vacate("dev", cy)])
  expect swapped.positions()["cto"].holder == cy

  merged = company().after([close_department("hq"), move("ceo", "eng"), move("cfo", "eng")])
  expect merged.departments().keys() == ["eng"]
}

test "no position is left in a closed department, or under a closed position" {
  expect company().after([close_department("eng")]) fails Problem {
    reason: :department_not_open,
    ..,
  }

  expect company().after([move("dev", "ops")]) fails Problem { reason: :department_not_open, .. }
  expect company().after([report("dev", "coo")]) fails Problem { reason: :superior_not_open, .. }
  expect company().after([close("lead")]) fails Problem {
    reason: :superior_not_open,
    positions: ["dev", "lead"],
    ..,
  }
}

test "one change can't undo another on the same day" {
  pairs = [
    [report("dev", "cfo"), report("dev", "cto")],
    [vacate("dev", cy), fill("dev", cy)],
    [open("coo", "hq", "ceo"), close("coo")],
  ]
  for pair in pairs {
    expect company().after(pair) fails Problem { reason: :contradiction, .. }
  }
}

test "a position can be amended and filled on the day that it opens" {
  chart = company().after([retitle("coo", "Chief"), fill("coo", ed), open("coo", "hq", "ceo")])
  expect chart.positions()["coo"]
    == Position { title: "Chief", department: "hq", reports_to: "ceo", holder: ed }
}
