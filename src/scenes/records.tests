// Records, which personnel staff enter and approve in one step, on any date.
import keys { KeyChecks }
import server/scenarios
import server/test_db
import ../main { fake_keys, with_server }
import ../samples { cy, ed, fill, rename, report, retitle, vacate }
import ./clients { found_company, proposal, record, small_company_with, withdraw }

with scenarios
with Keys, KeyChecks = fake_keys()

// How many statements wrote the records of eng and dev. A row's `xmin` and `cmin` say which one
// did.
fn count_writers() -> Int {
  test_db.rows("""
    select xmin::text, cmin::text from department_record where code = 'eng'
    union select xmin::text, cmin::text from position_record where code = 'dev'
    """).size
}

test "a record shows from its date on, and not a day sooner" {
  with_server(() => {
    hana = found_company()
    expect record(hana, "2027-02-01", [vacate("dev", cy)]).status() == 201
    expect hana.get("/chart?on=2026-12-31").int_at("positions.size") == 0
    expect hana.get("/chart?on=2027-01-31").json_at("positions.3")
      == `{"code":"dev","title":"DEV","department":"eng","reports_to":"lead","holder":{"id":3,"name":"Cy"}}`
    expect hana.get("/chart?on=2027-02-01").json_at("positions.3.holder") == "null"
    expect hana.get("/chart").text_at("on") == "2027-03-01"
  })
}

test "a back-dated record carries through the later ones" {
  with_server(() => {
    hana = found_company()
    expect record(hana, "2027-06-01", [report("dev", "cfo")]).status() == 201
    expect record(hana, "2027-02-01", [retitle("dev", "Analyst")]).status() == 201
    last = hana.get("/chart?on=9999-12-31")
    expect last.text_at("positions.3.title") == "Analyst"
    expect last.text_at("positions.3.reports_to") == "cfo"
  })
}

test "a bundle is saved or taken back by two statements a table, however many dates follow it" {
  later_dates = each(1, 11)
  with_server(() => {
    hana = found_company()
    for n in 10..10 + later_dates {
      changes = [rename("eng", "Unit {n}"), retitle("dev", "Grade {n}")]
      expect record(hana, "2027-02-{n}", changes).status() == 201
    }

    id = record(hana, "2027-02-01", [rename("eng", "Product"), report("dev", "cfo")]).int_at("id")
    expect count_writers() == 4
    expect withdraw(hana, id).status() == 200 and count_writers() == 4
  })
}

test "a record that would make a loop on the last of all dates is refused whole" {
  with_server(() => {
    hana = found_company()
    expect record(hana, "9999-12-31", [report("cto", "cfo")]).int_at("id") == 2
    before = hana.get("/chart").body

    refused = record(hana, "2027-02-01", [fill("lead", ed), report("cfo", "cto")])
    expect refused.status() == 409 and refused.text_at("code") == "reporting_loop"
    expect refused.json_at("conflict")
      == `{"on":"9999-12-31","problem":{"reason":"reporting_loop","positions":["cto","cfo"]},"bundles":[2]}`
    expect hana.get("/chart").body == before
    expect test_db.rows("select id from bundle").size == 2
  })
}

test "a loop can't be made in two halves, on one day or on two days running" {
  (first, second) = each(
    ("2027-04-01", "2027-04-01"),
    ("2027-04-01", "2027-04-02"),
    ("2027-04-02", "2027-04-01"),
    ("2027-12-31", "2028-01-01"),
    ("2028-02-29", "2028-03-01"),
  )
  with_server(() => {
    hana = found_company()
    expect record(hana, first, [report("cto", "cfo")]).status() == 201
    refused = record(hana, second, [report("cfo", "cto")])
    expect refused.status() == 409 and refused.text_at("code") == "reporting_loop"
  })
}

test "a record with bad input gets 400" {
  with_server(() => {
    hana = found_company()
    expect record(hana, "2027-02-01", [fill("lead", 99)]).text_at("code") == "unknown_person"
    expect record(hana, "2027-02-01", []).status() == 400
    for on in ["2027-02-30", "0000-06-01", "0001-01-01"] {
      expect record(hana, on, [fill("lead", ed)]).status() == 400
    }

    body = proposal("2027-02-01", [fill("lead", ed)])
    expect hana.post("/records", body.replace("lead", "Le ad")).status() == 400
    expect hana.post("/records", body.replace("fill_position", "hire")).status() == 400
  })
}

test "a record that's refused gives the same conflict when it's sent again" {
  with_server(() => {
    hana = found_company()
    expect record(hana, "2027-04-01", [report("cto", "cfo")]).int_at("id") == 2
    replies = [1, 2].map(_ => record(hana, "2027-04-01", [report("cfo", "cto")]))
    expect replies[0].json_at("conflict") == replies[1].json_at("conflict")
    expect replies[0].json_at("conflict.bundles") == "[2]"
  })
}

test "of the positions that a closure leaves adrift one is named, and the record uses up no id" {
  with_server(() => {
    hana = small_company_with([])
    refused = record(hana, "2099-01-01", [samples.close_department("eng")])
    expect refused.status() == 409
    expect refused.json_at("conflict")
      == `{"on":"2099-01-01","problem":{"reason":"department_not_open","department":"eng","positions":["cto"]},"bundles":[]}`
    expect record(hana, "2099-01-01", [retitle("dev", "Analyst")]).int_at("id") == 2
  })
}

test "a record can correct what a position opened with in the past" {
  with_server(() => {
    hana = found_company()
    expect record(hana, "2027-01-01", [retitle("dev", "Analyst")]).status() == 201
    expect hana.get("/chart?on=2027-01-01").text_at("positions.3.title") == "Analyst"
  })
}
