// These tests run the real server beside an empty database, on a simulated network and clock. The
// clock starts on 2027-03-01.
import json
import keys { FakeKeys }
import sql
import server/access_test { Customer }
import server/db { Schema }
import server/scenarios
import server/test_db
import server/two_worlds
import ./change { Change }
import ./samples { bo, cy, di, ed, fill, move, open_department, rename, report, retitle, vacate }
import ./scenes/clients {
  account, approve, draft, edit_of, every_write, found_company, record, replan, withdraw,
}
import ./scenes/stored { saved_rows }
import ./scenes/trial { Trial }

with scenarios
with Keys, KeyChecks = fake_keys()

// The test database accepts any client, so its password is empty.
pub fn fake_keys() -> FakeKeys {
  FakeKeys.with_keys([("DATABASE_URL", "".bytes), ("ADMIN_TOKEN", clients.admin_token.bytes)])
}

pub fn with_server(scene: fn()) { test_db.run(main, database.Migrations.steps, scene) }

// It starts on a database that has had only so many of the migrations, and then these inserts.
pub fn with_upgraded_server(migrations: Int, inserts: [Sql], scene: fn()) {
  test_db.run(main, database.Migrations.steps[..migrations], inserts: inserts, scene)
}

// ## Accounts and people

test "personnel staff add and rename people, and planners list them" {
  with_server(() => {
    (hana, paul) = (account("hana", :personnel), account("paul", :planner))
    expect hana.post("/people", `{"name":"Ada"}`).int_at("id") == 1
    expect hana.put("/people/1", `{"name":"Ada King"}`).status() == 200
    expect paul.get("/people").json_at("items") == `[{"id":1,"name":"Ada King"}]`

    expect hana.put("/people/2", `{"name":"Bo"}`).status() == 404
    expect hana.post("/people", `{"name":" "}`).status() == 400
    expect paul.post("/people", `{"name":"Bo"}`).status() == 403
  })
}

fn set_up_roles(name: Str) -> Customer {
  staff = account("{name}-staff", :personnel)
  person = staff.post("/people", json.object().put("name", name).finish()).int_at("id")
  planner = account("{name}-planner", :planner)
  manager = account("{name}-manager", :manager, person)

  code = "unit{person}"
  opening: List<Change> = [
    open_department(code),
    samples.open(code, code, none),
    fill(code, person),
  ]
  expect record(staff, "2027-01-01", opening).status() == 201
  id = draft(planner, "2027-04-01", [retitle(code, "A secret title")])
  expect approve(staff, id).status() == 200 and withdraw(staff, id).status() == 200
  kept = draft(planner, "2027-04-01", [retitle(code, "A first thought")])
  secret = edit_of(1, "2027-04-01", [retitle(code, "A secret title")])
  expect planner.put("/bundles/{kept}", secret).status() == 200
  expect planner.get("/bundles/{kept}/check").status() == 200
  expect record(staff, "2027-02-01", [retitle(code, "Head")]).status() == 201
  correction = replan(record: [("2027-02-02", [retitle(code, "Chief")])])
  expect planner.post("/replans/check", correction).status() == 200
  expect staff.post("/replans", correction).status() == 200
  expect manager.get("/positions/{code}/approver").status() == 200
  expect manager.get("/positions/{code}/history").status() == 200

  Customer {
    people: [account("{name}-admin", :admin, person), staff, planner, manager],
    refused: [
      (staff, "/accounts/*"),
      (planner, "/accounts/*"),
      (planner, "POST /bundles/:id/*"),
      (planner, "POST /records"),
      (planner, "POST /replans"),
      (manager, "/* except /team/* /positions/:code/approver /positions/:code/history /healthz"),
    ],
    never_changes: [
      ([planner, manager], "select * from bundle where status <> 'draft'"),
      ([planner, manager], "select * from department_record"),
      ([planner, manager], "select * from position_record"),
      ([planner, manager], "select * from person"),
    ],
    never_sees: [([manager], "select changes -> 0 ->> 'title' from bundle where status = 'draft'")],
  }
}

// This finds each route by itself, including any that's added later.
test "each route keeps to the roles" {
  set_time_limit(10m)
  access_test.run(with_server, set_up_roles, [:shared("/*")], read_rows: test_db.rows)
}

// The test above can't try them all, since some of these only work once.
test "each write is refused to the roles below its own, and they save nothing" {
  with_server(() => {
    hana = found_company()
    writes = every_write(hana)
    (manager, paul) = (account("bo", :manager, bo), account("paul", :planner))
    before = saved_rows()
    for (method, path, body) in writes {
      is_drafting = path is "/bundles" | "/bundles/2"
      expect manager.call(method, path, body).status() == 403
      if not is_drafting { expect paul.call(method, path, body).status() == 403 }
      if path.starts_with("/accounts") { expect hana.call(method, path, body).status() == 403 }
    }

    expect saved_rows() == before
  })
}

// ## What a manager can't tell

// `two_worlds` plays this with the secret and without it. It compares the manager's replies here,
// and then to every route, including any that's added later.
test "a manager can't tell that there's a draft, or what's approved for other teams" {
  set_time_limit(10m)
  two_worlds.run(with_server, worlds => {
    hana = found_company()
    manager = account("bo", :manager, bo)

    // Bo may know that dev leaves his team, but not what becomes of it.
    expect record(hana, "2027-03-03", [report("dev", "ceo")]).status() == 201
    _ = worlds.secretly(owner: hana, outsiders: [manager], () => {
      _ = draft(hana, "2027-03-02", [vacate("cto", bo), report("dev", "cfo")])
      expect record(hana, "2027-03-03", [retitle("dev", "Aide"), vacate("dev", cy)]).status() == 201
      record(hana, "2027-03-02", [
        rename("hq", "Head office"),
        samples.open("coo", "hq", "ceo"),
        fill("coo", ed),
        vacate("cfo", di),
        samples.close("cfo"),
        samples.open("chair", "hq", none),
        report("ceo", "chair"),
        retitle("ceo", "Adviser"),
        move("ceo", "eng"),
      ])
    })

    _ = approve(manager, 3)  // That's the draft's id.

    // Both are for tomorrow, the first day that's hidden.
    for whose in ["", "&person={di}"] {
      _ = manager.get("/team?on=2027-03-02{whose}")
      _ = manager.get("/team/compare?from=2027-03-01&to=2027-03-02{whose}")
    }

    for code in ["ceo", "cfo", "chair", "coo", "cto", "dev", "lead"] {
      _ = manager.get("/positions/{code}/approver?on=2027-03-02")
      _ = manager.get("/positions/{code}/history")
    }
  })
}

// ## Against the model

// Changes a month apart can't show that a date is off by a day, so the second list has days
// running. They cross the end of a month, and today.
const calendars: List<List<Text>> = [
  ["2027-01-01", "2027-02-01", "2027-03-01", "2027-04-01", "2027-05-01", "2027-06-01"],
  ["2027-01-01", "2027-02-28", "2027-03-01", "2027-03-02", "2027-03-03", "2027-03-04"],
]

test "the server agrees with the model on what fits, on each chart, headcount and history" {
  set_time_limit(5m)
  (seed, dates) = (each(1, 2, 3, 4), each(calendars))
  with_server(() => {
    var trial = Trial(dates, seed)
    for _ in 0..5 {
      for _ in 0..150 { trial.act() }
      trial.compare_reports()
    }

    // Agreeing would show little if nearly everything had been refused.
    expect trial.approved.size > 25 and trial.drafts_approved > 2 and trial.histories_cut > 0
  })
}

test "the server agrees with the model on replans, and a check foretells each" {
  set_time_limit(5m)
  (seed, dates) = (each(1, 2, 3, 4), each(calendars))
  with_server(() => {
    var trial = Trial(dates, seed)
    for _ in 0..5 {
      for _ in 0..25 {
        for _ in 0..4 { trial.act() }
        trial.replan()
      }

      trial.compare_reports()
    }

    expect trial.replanned.size == 4 and trial.replanned.all((_, entries) => entries > 0)
    expect trial.replanned["moved"] > 15
  })
}

test "the server agrees with the model when codes close and are used again" {
  set_time_limit(5m)
  seed = each(1..7)
  with_server(() => {
    // These are days running, on both sides of today.
    dates: List<Text> = ["2027-01-01"]
      + List.filled_by(12, n => "2027-02-{17 + n}")
      + List.filled_by(4, n => "2027-03-0{1 + n}")
    var trial = Trial(dates, seed)
    trial.reuse_codes()
    trial.compare_reports()
  })
}
