import ./problem { Reason }
import ./samples {
  bo, close, close_department, cy, ed, fill, founding, move, open, open_department, rename, report,
  retitle, vacate,
}

fn company_after(changes: [Change]) -> Sketch {
  var sketch = Sketch()
  for change in founding() + changes { sketch.apply(change) }
  sketch
}

test "each change alters what it names" {
  sketch = company_after([
    rename("eng", "Product"),
    retitle("dev", "Analyst"),
    move("dev", "hq"),
    report("dev", "cfo"),
    vacate("dev", cy),
    fill("dev", ed),
    close("lead"),
  ])
  expect sketch.departments["eng"] == "Product"
  expect sketch.positions["dev"]
    == Position { title: "Analyst", department: "hq", reports_to: "cfo", holder: ed }
  expect sketch.seats[ed] == "dev" and not sketch.seats.has(cy)
  expect not sketch.positions.has("lead")
}

fn refusal(change: Change) -> Reason? {
  _ = company_after([change]) catch problem { return problem.reason }
  none
}

test "a change is refused if the chart isn't as it assumes" {
  expect refusal(open_department("eng")) == :department_already_open
  expect refusal(rename("ops", "Ops")) == :department_not_open
  expect refusal(close_department("ops")) == :department_not_open
  expect refusal(open("dev", "eng", none)) == :position_already_open
  expect refusal(report("coo", "ceo")) == :position_not_open
  expect refusal(fill("dev", ed)) == :position_filled
  expect refusal(close("dev")) == :position_filled
  expect refusal(vacate("dev", bo)) == :not_the_holder
  expect refusal(fill("lead", cy)) == :holds_two_positions
}
