// What each role may do.
import json
import keys { KeyChecks }
import server/access_test { Customer }
import server/scenarios
import server/test_db
import ../change { Change }
import ../main { fake_keys, with_server }
import ../samples { bo, fill, open_department, retitle }
import ./clients {
  account, approve, draft, edit_of, every_write, found_company, record, replan, withdraw,
}
import ./stored { saved_rows }

with scenarios
with Keys, KeyChecks = fake_keys()

fn set_up_roles(name: Str) -> Customer {
  staff = account("{name}-staff", :personnel)
  person = staff.post("/people", json.object().put("name", name).finish()).int_at("id")
  planner = account("{name}-planner", :planner)
  manager = account("{name}-manager", :manager, person)

  code = "unit{person}"
  opening: List<Change> = [
    open_department(code),
    samples.open(code, code, none),
    fill(code, person),
  ]
  expect record(staff, "2027-01-01", opening).status() == 201
  id = draft(planner, "2027-04-01", [retitle(code, "A secret title")])
  expect approve(staff, id).status() == 200 and withdraw(staff, id).status() == 200
  kept = draft(planner, "2027-04-01", [retitle(code, "A first thought")])
  secret = edit_of(1, "2027-04-01", [retitle(code, "A secret title")])
  expect planner.put("/bundles/{kept}", secret).status() == 200
  expect planner.get("/bundles/{kept}/check").status() == 200
  expect record(staff, "2027-02-01", [retitle(code, "Head")]).status() == 201
  correction = replan(record: [("2027-02-02", [retitle(code, "Chief")])])
  expect planner.post("/replans/check", correction).status() == 200
  expect staff.post("/replans", correction).status() == 200
  expect manager.get("/positions/{code}/approver").status() == 200
  expect manager.get("/positions/{code}/history").status() == 200

  Customer {
    people: [account("{name}-admin", :admin, person), staff, planner, manager],
    refused: [
      (staff, "/accounts/*"),
      (planner, "/accounts/*"),
      (planner, "POST /bundles/:id/*"),
      (planner, "POST /records"),
      (planner, "POST /replans"),
      (manager, "/* except /team/* /positions/:code/approver /positions/:code/history /healthz"),
    ],
    never_changes: [
      ([planner, manager], "select * from bundle where status <> 'draft'"),
      ([planner, manager], "select * from department_record"),
      ([planner, manager], "select * from position_record"),
      ([planner, manager], "select * from person"),
    ],
    never_sees: [([manager], "select changes -> 0 ->> 'title' from bundle where status = 'draft'")],
  }
}

// This finds each route by itself, including any that's added later.
test "each route keeps to the roles" {
  set_time_limit(10m)
  access_test.run(with_server, set_up_roles, [:shared("/*")], read_rows: test_db.rows)
}

// The test above can't try them all, since some of these only work once.
test "each write is refused to the roles below its own, and they save nothing" {
  with_server(() => {
    hana = found_company()
    writes = every_write(hana)
    (manager, paul) = (account("bo", :manager, bo), account("paul", :planner))
    before = saved_rows()
    for (method, path, body) in writes {
      is_drafting = path is "/bundles" | "/bundles/2"
      expect manager.call(method, path, body).status() == 403
      if not is_drafting { expect paul.call(method, path, body).status() == 403 }
      if path.starts_with("/accounts") { expect hana.call(method, path, body).status() == 403 }
    }

    expect saved_rows() == before
  })
}
