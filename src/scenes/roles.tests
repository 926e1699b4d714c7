// What each role may do.
import json
import keys { KeyChecks }
import sql
import server/access_test { Customer }
import server/scenarios
import server/test_db
import ../change { Change }
import ../main { fake_keys, with_server }
import ../samples { bo, fill, open_department, retitle }
import ./clients {
  account, approve, draft, edit_of, every_write, found_company, record, replan, withdraw,
}
import ./stored { saved_rows }

with scenarios
with Keys, KeyChecks = fake_keys()

// What only personnel staff may change.
const for_staff_only: List<Sql> = [
  "select * from bundle where status <> 'draft'",
  "select * from department_record",
  "select * from position_record",
  "select * from person",
]

fn set_up_roles(name: Str) -> Customer {
  staff = account("{name}-staff", :personnel)
  person = staff.post("/people", json.object().put("name", name).finish()).int_at("id")
  planner = account("{name}-planner", :planner)
  manager = account("{name}-manager", :manager, person)

  code = "unit{person}"
  opening: List<Change> = [
    open_department(code),
    samples.open(code, code, none),
    fill(code, person),
  ]

  // The test repeats the first record and the first replan, so neither may open anything.
  expect approve(staff, draft(planner, "2027-03-01", opening)).status() == 200
  id = draft(planner, "2027-04-01", [retitle(code, "A secret title")])
  expect approve(staff, id).status() == 200 and withdraw(staff, id).status() == 200

  // An edit only works once for a revision. If the edited draft is left open, the test takes its
  // edit for one that can be repeated, and builds other requests on that. It then gets 409, and
  // can't try those. So this draft is approved, and the one that's kept has never been edited.
  edited = draft(planner, "2027-04-01", [retitle(code, "A first thought")])
  second_thought = edit_of(1, "2027-05-01", [retitle(code, "A second thought")])
  expect planner.put("/bundles/{edited}", second_thought).status() == 200
  expect approve(staff, edited, revision: 2).status() == 200
  kept = draft(planner, "2027-04-01", [retitle(code, "A secret title")])
  expect planner.get("/bundles/{kept}/check").status() == 200

  expect record(staff, "2027-06-01", [retitle(code, "Head")]).status() == 201
  retitling = replan(record: [("2027-06-02", [retitle(code, "Chief")])])
  expect planner.post("/replans/check", retitling).status() == 200
  expect staff.post("/replans", retitling).status() == 200
  expect manager.get("/positions/{code}/approver").status() == 200
  expect manager.get("/positions/{code}/history").status() == 200

  Customer {
    people: [account("{name}-admin", :admin, person), staff, planner, manager],
    refused: [
      (staff, "/accounts/*"),
      (planner, "/accounts/*"),
      (planner, "POST /bundles/:id/*"),
      (planner, "POST /records"),
      (planner, "POST /replans"),
      (planner, "POST PUT /people/*"),
      (manager, "/* except /team/* /positions/:code/approver /positions/:code/history /healthz"),
    ],
    never_changes: for_staff_only.map(query => ([planner, manager], query)),
    never_sees: [([manager], "select changes -> 0 ->> 'title' from bundle where status = 'draft'")],
  }
}

// This finds each route by itself, including any that's added later.
test "each route keeps to the roles" {
  set_time_limit(10m)
  access_test.run(with_server, set_up_roles, [:shared("/*")], read_rows: test_db.rows)
}

// An approval and an edit only work once, so the test above sees who is refused them, but can't run
// its queries around them. The next two do that.
test "each write is refused to the roles below its own, and they save nothing" {
  with_server(() => {
    hana = found_company()
    writes = every_write(hana)
    (manager, paul) = (account("bo", :manager, bo), account("paul", :planner))
    before = saved_rows()
    for (method, path, body) in writes {
      is_drafting = path is "/bundles" | "/bundles/2"
      refused = manager.call(method, path, body)
      expect refused.status() == 403 and not refused.contains("lead")  // The draft names lead.
      if not is_drafting { expect paul.call(method, path, body).status() == 403 }
      if path.starts_with("/accounts") { expect hana.call(method, path, body).status() == 403 }
    }

    expect saved_rows() == before
  })
}

test "a planner's edit changes nothing but a draft" {
  with_server(() => {
    (hana, paul) = (found_company(), account("paul", :planner))
    ids = [1, 2, 3].map(_ => draft(paul, "2027-04-01", [retitle("dev", "Analyst")]))
    expect approve(hana, ids[0]).status() == 200 and withdraw(hana, ids[0]).status() == 200
    expect approve(hana, ids[1]).status() == 200

    before = for_staff_only.map(query => test_db.rows(query))
    edit_body = edit_of(1, "2027-05-01", [retitle("dev", "Clerk")])
    expect ids.map(id => paul.put("/bundles/{id}", edit_body).status()) == [409, 409, 200]
    expect for_staff_only.map(query => test_db.rows(query)) == before
  })
}

test "the list of writes, which these tests and those of tokens send, leaves out no route" {
  with_server(() => {
    sent = every_write(found_company()).map(((method, path, _)) => {
      parts = path.split('/').map(part => if part.to_int() is none { part } else { ":id" })
      (method, parts.join("/"))
    })

    writing = scenarios.served_routes()
      .filter(((method, path)) => { method != "GET" and path != "/replans/check" })

    expect sent.sorted() == writing.sorted()
  })
}
