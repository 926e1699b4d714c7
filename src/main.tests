// These tests run the real server beside an empty database, on a simulated network and clock. The
// clock starts on 2027-03-01.
import keys { FakeKeys }
import server/db { Schema }
import server/scenarios { anonymous }
import server/test_db
import ./clients { account, admin, draft, found_company, proposal, record }
import ./samples { cy, ed, fill, report, retitle, vacate }

with scenarios

// The test database accepts any client, so its password is empty.
with Keys, KeyChecks =
  FakeKeys.with_keys([("DATABASE_URL", "".bytes), ("ADMIN_TOKEN", clients.admin_token.bytes)])

fn with_server(scene: fn()) { test_db.run(main, database.Migrations.steps, scene) }

// ## Accounts and people

test "only an admin hands out tokens, and one that's replaced or revoked stops working" {
  with_server(() => {
    (hana, paul) = (account("hana", :personnel), account("paul", :planner))
    expect anonymous().get("/accounts").status() == 401
    expect hana.post("/accounts/2/token", "").status() == 403
    expect admin().get("/accounts").text_at("items.2.role") == "planner"

    expect admin().post("/accounts/2/token", "").status() == 201
    expect admin().delete("/accounts/3/token").status() == 204
    expect hana.get("/accounts").status() == 401 and paul.get("/accounts").status() == 401
  })
}

test "personnel staff add and rename people, and planners list them" {
  with_server(() => {
    (hana, paul) = (account("hana", :personnel), account("paul", :planner))
    expect hana.post("/people", `{"name":"Ada"}`).int_at("id") == 1
    expect hana.put("/people/1", `{"name":"Ada King"}`).status() == 200
    expect paul.get("/people").json_at("items") == `[{"id":1,"name":"Ada King"}]`

    expect hana.put("/people/2", `{"name":"Bo"}`).status() == 404
    expect hana.post("/people", `{"name":" "}`).status() == 400
    expect paul.post("/people", `{"name":"Bo"}`).status() == 403
  })
}

// ## Dated records

test "a record shows from its date on, and not a day sooner" {
  with_server(() => {
    hana = found_company()
    expect record(hana, "2027-02-01", [vacate("dev", cy)]).status() == 201
    expect hana.get("/chart?on=2026-12-31").int_at("positions.size") == 0
    expect hana.get("/chart?on=2027-01-31").json_at("positions.3")
      == `{"code":"dev","title":"DEV","department":"eng","reports_to":"lead","holder":{"id":3,"name":"Cy"}}`
    expect hana.get("/chart?on=2027-02-01").json_at("positions.3.holder") == "null"
    expect hana.get("/chart").text_at("on") == "2027-03-01"
  })
}

test "a back-dated record carries through the later ones" {
  with_server(() => {
    hana = found_company()
    expect record(hana, "2027-06-01", [report("dev", "cfo")]).status() == 201
    expect record(hana, "2027-02-01", [retitle("dev", "Analyst")]).status() == 201
    last = hana.get("/chart?on=9999-12-31")
    expect last.text_at("positions.3.title") == "Analyst"
    expect last.text_at("positions.3.reports_to") == "cfo"
  })
}

test "a record that would make a loop on the last of all dates is refused whole" {
  with_server(() => {
    hana = found_company()
    expect record(hana, "9999-12-31", [report("cto", "cfo")]).int_at("id") == 2
    before = hana.get("/chart").body

    refused = record(hana, "2027-02-01", [fill("lead", ed), report("cfo", "cto")])
    expect refused.status() == 409 and refused.text_at("code") == "reporting_loop"
    expect refused.json_at("conflict")
      == `{"on":"9999-12-31","problem":{"reason":"reporting_loop","positions":["cto","cfo"]},"bundles":[2]}`
    expect hana.get("/chart").body == before
    expect test_db.rows("select id from bundle").size == 2
  })
}

test "a record with bad input gets 400" {
  with_server(() => {
    hana = found_company()
    expect record(hana, "2027-02-01", [fill("lead", 99)]).text_at("code") == "unknown_person"
    expect record(hana, "2027-02-01", []).status() == 400
    for day in ["2027-02-30", "0000-06-01", "0001-01-01"] {
      expect record(hana, day, [fill("lead", ed)]).status() == 400
    }

    body = proposal("2027-02-01", [fill("lead", ed)])
    expect hana.post("/records", body.replace("lead", "Le ad")).status() == 400
    expect hana.post("/records", body.replace("fill_position", "hire")).status() == 400
  })
}

// ## Bundles

test "a planner drafts, edits and discards a bundle, and the chart doesn't change" {
  with_server(() => {
    (hana, paul) = (found_company(), account("paul", :planner))
    before = hana.get("/chart?on=2028-01-01").body
    id = draft(paul, "2027-04-01", [report("dev", "cfo")])
    edited = paul.put("/bundles/{id}", proposal("2027-05-01", [fill("lead", ed)]))
    expect edited.int_at("revision") == 2 and edited.text_at("effective_on") == "2027-05-01"
    expect paul.get("/bundles/{id}").json_at("changes")
      == `[{"type":"fill_position","position":"lead","person":5}]`
    expect paul.get("/bundles").int_at("items.size") == 2
    expect paul.get("/bundles?status=draft").int_at("items.0.id") == id
    expect paul.get("/bundles?from=2027-05-01").int_at("items.0.id") == id
    expect hana.get("/chart?on=2028-01-01").body == before

    expect paul.delete("/bundles/{id}").status() == 204
    expect paul.delete("/bundles/{id}").status() == 404
  })
}

test "a planner can't touch an approved bundle, or draft for the past" {
  with_server(() => {
    (_, paul) = (found_company(), account("paul", :planner))
    hire = proposal("2027-03-01", [fill("lead", ed)])
    expect paul.put("/bundles/1", hire).text_at("code") == "wrong_status"
    expect paul.delete("/bundles/1").text_at("code") == "wrong_status"
    expect paul.post("/records", hire).status() == 403
    expect paul.post("/bundles", hire.replace("03-01", "02-28")).text_at("code") == "date_passed"
    expect paul.post("/bundles", hire).status() == 201
  })
}
