// The callers that the tests of the server use.
import json
import server/scenarios { Reply, TestClient, as_user }
import ./access { Role }
import ./change { Change }
import ./samples

pub const admin_token: Str = "the admin's token for tests"

fn with_token(name: Str, token: Str) -> TestClient {
  as_user(name).with_header("authorization", "Bearer {token}")
}

pub fn admin() -> TestClient { with_token("admin", admin_token) }

pub fn account(name: Str, role: Role, person: Int? = none) -> TestClient {
  body = json.object().put("name", name).put("role", role).put("person", person).finish()
  id = admin().post("/accounts", body).int_at("id")
  with_token(name, admin().post("/accounts/{id}/token", "").text_at("token"))
}

pub fn proposal(on: Str, changes: List<Change>) -> Text {
  json.object().put("title", "A plan").put("effective_on", on).put("changes", changes).finish()
}

pub fn record(staff: TestClient, on: Str, changes: List<Change>) -> Reply {
  staff.post("/records", proposal(on, changes))
}

pub fn draft(planner: TestClient, on: Str, changes: List<Change>) -> Int {
  planner.post("/bundles", proposal(on, changes)).int_at("id")
}

pub fn approve(staff: TestClient, id: Int, revision: Int = 1) -> Reply {
  staff.post("/bundles/{id}/approve", json.object().put("revision", revision).finish())
}

pub fn withdraw(staff: TestClient, id: Int) -> Reply { staff.post("/bundles/{id}/withdraw", "") }

// Enters the sample company as of 2027-01-01, and returns the member of personnel staff who did.
pub fn found_company() -> TestClient {
  hana = account("hana", :personnel)
  for name in ["Ada", "Bo", "Cy", "Di", "Ed"] {
    expect hana.post("/people", json.object().put("name", name).finish()).status() == 201
  }

  expect record(hana, "2027-01-01", samples.founding()).status() == 201
  hana
}
