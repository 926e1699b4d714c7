// The callers that the tests of the server use.
import json
import tasks
import server/scenarios { Reply, TestClient, as_user }
import ../access { Role }
import ../change { Change }
import ../samples {
  ada, bo, close, close_department, cy, di, ed, fill, open, open_department, rename, retitle,
  vacate,
}

pub const admin_token: Str = "the admin's token for tests"

pub fn with_token(name: Str, token: Str) -> TestClient {
  as_user(name).with_header("authorization", "Bearer {token}")
}

pub fn admin() -> TestClient { with_token("admin", admin_token) }

pub fn account(name: Str, role: Role, person: Int? = none) -> TestClient {
  body = json.object().put("name", name).put("role", role).put("person", person).finish()
  id = admin().post("/accounts", body).int_at("id")
  with_token(name, admin().post("/accounts/{id}/token", "").text_at("token"))
}

pub fn proposal(on: Str, changes: List<Change>) -> Text {
  json.object().put("title", "A plan").put("effective_on", on).put("changes", changes).finish()
}

pub fn record(staff: TestClient, on: Str, changes: List<Change>) -> Reply {
  staff.post("/records", proposal(on, changes))
}

pub fn draft(planner: TestClient, on: Str, changes: List<Change>) -> Int {
  planner.post("/bundles", proposal(on, changes)).int_at("id")
}

// The body of an edit to a draft.
pub fn edit_of(revision: Int, on: Str, changes: List<Change>) -> Text {
  json.object()
    .put("title", "A plan")
    .put("effective_on", on)
    .put("changes", changes)
    .put("revision", revision)
    .finish()
}

pub fn approve(staff: TestClient, id: Int, revision: Int = 1) -> Reply {
  staff.post("/bundles/{id}/approve", json.object().put("revision", revision).finish())
}

pub fn withdraw(staff: TestClient, id: Int) -> Reply { staff.post("/bundles/{id}/withdraw", "") }

// The body of a replan. It approves each draft at its first revision.
pub fn replan(
  withdraw: List<Int> = [],
  move: List<(Int, Text)> = [],
  approve: List<Int> = [],
  record: List<(Text, List<Change>)> = [],
) -> Text {
  json.object()
    .put("withdraw", withdraw)
    .put("move", move.map(((id, on)) => Move { id, effective_on: on }))
    .put("approve", approve.map(id => Approval { id, revision: 1 }))
    .put("record", record.map(((on, changes)) => Record {
      title: "A plan",
      effective_on: on,
      changes,
    }))
    .finish()
}

data Move is json.Json { id: Int, effective_on: Text }
data Approval is json.Json { id: Int, revision: Int }
data Record is json.Json { title: Text, effective_on: Text, changes: List<Change> }

// Sends two requests at once, and returns their statuses. Each of the server's statements is held
// up in turn. Left to chance, one request nearly always finishes before the other has read
// anything, and a missing lock wouldn't show.
pub fn race(first: concurrent fn() -> Reply, second: concurrent fn() -> Reply) -> List<Int> {
  replies =
    simulate(only: [:slow], () => tasks.map_index(2, i => if i == 0 { first() } else { second() }))
  replies.map(reply => reply.status())
}

// ## Companies to start from

// Each has to be accepted. Returns their ids.
pub fn record_all(staff: TestClient, records: [(Text, List<Change>)]) -> List<Int> {
  records.map(((on, changes)) => {
    reply = record(staff, on, changes)
    expect reply.status() == 201
    reply.int_at("id")
  })
}

// Enters five people and these records, whose ids run from 1. Returns the member of personnel staff
// who did.
fn company_of(records: [(Text, List<Change>)]) -> TestClient {
  hana = account("hana", :personnel)
  for name in ["Ada", "Bo", "Cy", "Di", "Ed"] {
    expect hana.post("/people", json.object().put("name", name).finish()).status() == 201
  }

  expect record_all(hana, records) == List.filled_by(records.size, at => at + 1)
  hana
}

// The sample company, as of 2027-01-01.
pub fn found_company() -> TestClient { company_of([("2027-01-01", samples.founding())]) }

// A smaller company, with no lead, and with cfo vacant.
fn small_founding() -> List<Change> {
  [
    open_department("hq"),
    open_department("eng"),
    open("ceo", "hq", none),
    open("cfo", "hq", "ceo"),
    open("cto", "eng", "ceo"),
    open("dev", "eng", "cto"),
    fill("ceo", ada),
    fill("cto", bo),
    fill("dev", cy),
  ]
}

// The smaller company as of 2020-01-01, and then these records.
pub fn small_company_with(records: [(Text, List<Change>)]) -> TestClient {
  founding: List<(Text, List<Change>)> = [("2020-01-01", small_founding())]
  company_of(founding + records)
}

// That company, with three plans that each rely on the one before. They're bundles 2, 3 and 4.
pub fn plan_promotion() -> TestClient {
  small_company_with([
    ("2099-04-01", [open("vp", "hq", "ceo")]),
    ("2099-06-01", [vacate("dev", cy), fill("vp", cy)]),
    ("2099-07-01", [fill("dev", di)]),
  ])
}

// The same company, where dev has been retitled, and will pass from Cy to Di after a month's gap.
pub fn plan_succession() -> TestClient {
  company_of([
    ("2020-01-01", small_founding() + [retitle("dev", "Developer")]),
    ("2024-03-01", [retitle("dev", "Senior developer")]),
    ("2099-06-01", [vacate("dev", cy)]),
    ("2099-07-01", [fill("dev", di)]),
  ])
}

// Sales has the code x until it closes on 2022-01-01, and Ed works in it. Then these follow.
pub fn close_sales(later: [(Text, List<Change>)]) -> TestClient {
  sales: List<(Text, List<Change>)> = [
    (
      "2020-06-01",
      [open_department("x"), rename("x", "Sales"), open("rep", "x", "ceo"), fill("rep", ed)],
    ),
    ("2022-01-01", [vacate("rep", ed), close("rep"), close_department("x")]),
  ]
  small_company_with(sales + later)
}

// The method, the path and the body of a good request for each route that saves.
pub fn every_write(hana: TestClient) -> List<(Text, Text, Text)> {
  id = draft(hana, "2027-04-01", [fill("lead", ed)])
  plan = proposal("2027-04-01", [retitle("lead", "Chief")])
  [
    ("POST", "/accounts", `{"name":"Eve","role":"admin"}`),
    ("POST", "/accounts/2/token", `{    }`),
    ("DELETE", "/accounts/2/token", `{    }`),
    ("POST", "/people", `{"name":"Eve"}`),
    ("PUT", "/people/1", `{"name":"Eve"}`),
    ("POST", "/records", plan),
    ("POST", "/bundles", plan),
    ("PUT", "/bundles/{id}", edit_of(1, "2027-04-01", [retitle("lead", "Chief")])),
    ("DELETE", "/bundles/{id}", `{    }`),
    ("POST", "/bundles/{id}/approve", `{"revision":1}`),
    ("POST", "/bundles/1/withdraw", `{    }`),
    ("POST", "/replans", replan(approve: [id])),
  ]
}
