// Headcounts, also of departments that have had one code.
import json
import keys { KeyChecks }
import server/scenarios { TestClient }
import ../change { Change }
import ../main { fake_keys, with_server }
import ../samples { close_department, cy, ed, fill, move, open_department, rename, vacate }
import ./clients { account, close_sales, found_company, replan }
import ./replies { accepted_replan, tallies }

with scenarios
with Keys, KeyChecks = fake_keys()

// The same, with each department's name.
fn named_tallies(headcount: Str) -> List<Text> {
  names = json.parse(headcount).at("departments").items().map(line => line.at("name").text())
  counts = tallies(headcount)
  List.filled_by(names.size, at => "{counts[at]} {names[at]}")
}

test "headcount counts moves between departments and brief stays, but not moves within one" {
  with_server(() => {
    hana = found_company()
    steps: List<(Text, List<Change>)> = [
      ("2027-04-01", [vacate("dev", cy), fill("lead", cy)]),
      ("2027-05-01", [fill("dev", ed)]),
      ("2027-06-01", [open_department("lab"), move("dev", "lab")]),
      ("2027-07-01", [close_department("lab"), move("dev", "hq")]),
    ]
    _ = clients.record_all(hana, steps)

    counts = hana.get("/headcount?from=2027-01-01&to=2027-07-01")
    expect counts.json_at("departments.0")
      == `{"code":"eng","name":"ENG","starting":2,"arrivals":1,"departures":1,"ending":2}`
    expect counts.json_at("departments.1")
      == `{"code":"hq","name":"HQ","starting":2,"arrivals":1,"departures":0,"ending":3}`
    expect counts.json_at("departments.2")
      == `{"code":"lab","name":"LAB","starting":0,"arrivals":1,"departures":1,"ending":0}`
    expect hana.get("/headcount?from=2027-07-01&to=2027-01-01").status() == 400
  })
}

test "a department that opens under a closed one's code has its own headcount" {
  with_server(() => {
    hana = close_sales([("2023-01-01", [open_department("x"), rename("x", "Legal")])])
    expect named_tallies(hana.get("/headcount?from=2021-01-01&to=2024-01-01").body)
      == ["eng 2 0 0 2 ENG", "hq 1 0 0 1 HQ", "x 1 0 1 0 Sales", "x 0 0 0 0 Legal"]
    expect named_tallies(hana.get("/headcount?from=2022-01-01&to=2024-01-01").body)[2..]
      == ["x 0 0 0 0 Legal"]
  })
}

test "a check's headcount has a line for each department of a code, and one for a renamed one" {
  with_server(() => {
    hana = close_sales([
      ("2023-01-01", [open_department("x"), rename("x", "Legal")]),
      ("2021-06-01", [rename("x", "Field sales")]),
    ])
    period = "from=2021-01-01&to=2024-01-01"
    body =
      replan(record: [("2023-06-01", [samples.open("counsel", "x", "ceo"), fill("counsel", ed)])])
    foretold = account("paul", :planner).post("/replans/check?{period}", body).json_at("headcount")
    expect named_tallies(foretold)[2..] == ["x 1 0 1 0 Field sales", "x 0 1 0 1 Legal"]

    _ = accepted_replan(hana, body)
    expect hana.get("/headcount?{period}").body == foretold
  })
}

test "a department's headcount is its own, even if the next day's has its code, name and staff" {
  with_server(() => {
    hana = close_sales([
      (
        "2022-01-02",
        [
          open_department("x"),
          rename("x", "Sales"),
          samples.open("rep", "x", "ceo"),
          fill("rep", ed),
        ],
      ),
    ])
    expect named_tallies(hana.get("/headcount?from=2021-01-01&to=2024-01-01").body)[2..]
      == ["x 1 0 1 0 Sales", "x 0 1 0 1 Sales"]
  })
}
