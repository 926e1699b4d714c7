// Reads and checks the replies that several files of scenes look at.
import json
import server/scenarios { Reply, TestClient }
import ./stored { timeline_rows }

pub fn statuses_of(staff: TestClient, ids: [Int]) -> List<Text> {
  ids.map(id => staff.get("/bundles/{id}").text_at("status"))
}

// The ids on each page of a list. `path` has a query already.
pub fn pages(caller: TestClient, path: Str) -> List<List<Int>> {
  var found = List<List<Int>>(), after = ""
  loop {
    page = json.parse(caller.get("{path}{after}").body)
    found.push(page.at("items").items().map(item => item.at("id").int()))
    next = page.at("next").opt_text() else return found
    after = "&after={next}"
  }
}

// Who holds a position on that day.
pub fn holder_on(staff: TestClient, on: Str, code: Str) -> Text {
  chart = json.parse(staff.get("/chart?on={on}").body)
  for position in chart.at("positions").items() {
    if position.at("code").text() == code {
      return position.at("holder").at("name").opt_text() else "vacant"
    }
  }

  "not open"
}

// Each department's starting headcount, arrivals, departures and ending headcount.
pub fn tallies(headcount: Str) -> List<Text> {
  json.parse(headcount).at("departments").items().map(line => {
    counts = ["starting", "arrivals", "departures", "ending"].map(name => "{line.at(name).int()}")
    "{line.at("code").text()} {counts.join(" ")}"
  })
}

// Sends a replan that has to be refused, and so to change nothing. A check has to foretell that.
pub fn refused_replan(staff: TestClient, body: Str) -> Reply {
  before = timeline_rows()
  verdict = staff.post("/replans/check", body)
  reply = staff.post("/replans", body)
  expect reply.status() >= 400 and timeline_rows() == before
  if reply.body.contains(`"conflict":`) {
    expect verdict.status() == 200
    expect verdict.body == `{"fits":false,"conflict":` + reply.json_at("conflict") + `}`
  } else {
    expect verdict.status() == reply.status() and verdict.body == reply.body
  }

  reply
}

pub fn accepted_replan(staff: TestClient, body: Str) -> Reply {
  before = timeline_rows()
  expect staff.post("/replans/check", body).body == `{"fits":true}` and timeline_rows() == before
  reply = staff.post("/replans", body)
  expect reply.status() == 200
  reply
}
