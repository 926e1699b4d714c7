// These tests run the real server beside an empty database, on a simulated network and clock. The
// clock starts on 2027-03-01.
import json
import keys { FakeKeys }
import sql
import tasks
import server/access_test { Customer }
import server/db { Schema }
import server/scenarios { Reply, TestClient, anonymous }
import server/test_db
import server/two_worlds
import ./change { Change }
import ./samples {
  ada, bo, close_department, cy, di, ed, fill, move, open_department, rename, report, retitle,
  vacate,
}
import ./scenes/clients {
  account, admin, approve, draft, edit_of, every_write, found_company, plan_succession, record,
  replan, small_company_with, withdraw,
}
import ./scenes/replies { accepted_replan, tallies }
import ./scenes/stored { saved_rows }
import ./scenes/trial { Trial }

with scenarios
with Keys, KeyChecks = fake_keys()

// The test database accepts any client, so its password is empty.
pub fn fake_keys() -> FakeKeys {
  FakeKeys.with_keys([("DATABASE_URL", "".bytes), ("ADMIN_TOKEN", clients.admin_token.bytes)])
}

pub fn with_server(scene: fn()) { test_db.run(main, database.Migrations.steps, scene) }

// It starts on a database that has had only so many of the migrations, and then these inserts.
pub fn with_upgraded_server(migrations: Int, inserts: [Sql], scene: fn()) {
  test_db.run(main, database.Migrations.steps[..migrations], inserts: inserts, scene)
}

// ## Accounts and people

test "personnel staff add and rename people, and planners list them" {
  with_server(() => {
    (hana, paul) = (account("hana", :personnel), account("paul", :planner))
    expect hana.post("/people", `{"name":"Ada"}`).int_at("id") == 1
    expect hana.put("/people/1", `{"name":"Ada King"}`).status() == 200
    expect paul.get("/people").json_at("items") == `[{"id":1,"name":"Ada King"}]`

    expect hana.put("/people/2", `{"name":"Bo"}`).status() == 404
    expect hana.post("/people", `{"name":" "}`).status() == 400
    expect paul.post("/people", `{"name":"Bo"}`).status() == 403
  })
}

fn set_up_roles(name: Str) -> Customer {
  staff = account("{name}-staff", :personnel)
  person = staff.post("/people", json.object().put("name", name).finish()).int_at("id")
  planner = account("{name}-planner", :planner)
  manager = account("{name}-manager", :manager, person)

  code = "unit{person}"
  opening: List<Change> = [
    open_department(code),
    samples.open(code, code, none),
    fill(code, person),
  ]
  expect record(staff, "2027-01-01", opening).status() == 201
  id = draft(planner, "2027-04-01", [retitle(code, "A secret title")])
  expect approve(staff, id).status() == 200 and withdraw(staff, id).status() == 200
  kept = draft(planner, "2027-04-01", [retitle(code, "A first thought")])
  secret = edit_of(1, "2027-04-01", [retitle(code, "A secret title")])
  expect planner.put("/bundles/{kept}", secret).status() == 200
  expect planner.get("/bundles/{kept}/check").status() == 200
  expect record(staff, "2027-02-01", [retitle(code, "Head")]).status() == 201
  correction = replan(record: [("2027-02-02", [retitle(code, "Chief")])])
  expect planner.post("/replans/check", correction).status() == 200
  expect staff.post("/replans", correction).status() == 200
  expect manager.get("/positions/{code}/approver").status() == 200
  expect manager.get("/positions/{code}/history").status() == 200

  Customer {
    people: [account("{name}-admin", :admin, person), staff, planner, manager],
    refused: [
      (staff, "/accounts/*"),
      (planner, "/accounts/*"),
      (planner, "POST /bundles/:id/*"),
      (planner, "POST /records"),
      (planner, "POST /replans"),
      (manager, "/* except /team/* /positions/:code/approver /positions/:code/history /healthz"),
    ],
    never_changes: [
      ([planner, manager], "select * from bundle where status <> 'draft'"),
      ([planner, manager], "select * from department_record"),
      ([planner, manager], "select * from position_record"),
      ([planner, manager], "select * from person"),
    ],
    never_sees: [([manager], "select changes -> 0 ->> 'title' from bundle where status = 'draft'")],
  }
}

// This finds each route by itself, including any that's added later.
test "each route keeps to the roles" {
  set_time_limit(10m)
  access_test.run(with_server, set_up_roles, [:shared("/*")], read_rows: test_db.rows)
}

// The test above can't try them all, since some of these only work once.
test "each write is refused to the roles below its own, and they save nothing" {
  with_server(() => {
    hana = found_company()
    writes = every_write(hana)
    (manager, paul) = (account("bo", :manager, bo), account("paul", :planner))
    before = saved_rows()
    for (method, path, body) in writes {
      is_drafting = path is "/bundles" | "/bundles/2"
      expect manager.call(method, path, body).status() == 403
      if not is_drafting { expect paul.call(method, path, body).status() == 403 }
      if path.starts_with("/accounts") { expect hana.call(method, path, body).status() == 403 }
    }

    expect saved_rows() == before
  })
}

// ## Reports

fn codes(reply: Reply) -> List<Text> {
  json.parse(reply.body).at("positions").items().map(item => item.at("code").text())
}

test "a manager sees the team that's theirs on each day, and nobody else's" {
  with_server(() => {
    hana = found_company()
    manager = account("bo", :manager, bo)
    expect record(hana, "2027-04-01", [report("dev", "cfo")]).status() == 201
    expect record(hana, "2027-05-01", [vacate("cto", bo)]).status() == 201
    expect codes(manager.get("/team")) == ["cto", "dev", "lead"]
    expect codes(manager.get("/team?on=2027-04-01")) == ["cto", "lead"]
    expect manager.get("/team?on=2027-05-01").body
      == `{"on":"2027-05-01","person":2,"head":null,"positions":[]}`

    expect manager.get("/team?person={ada}").status() == 403
    expect codes(hana.get("/team?person={ada}")).size == 5
    expect hana.get("/team").text_at("code") == "no_person"
    expect hana.get("/team?person=99").text_at("code") == "unknown_person"
    expect admin().post("/accounts", `{"name":"x","role":"manager"}`).text_at("code") == "no_person"
  })
}

test "a manager can name themselves but nobody else, to see a team or to compare it" {
  path = each("/team?on=2027-04-01", "/team/compare?from=2026-01-01&to=2027-04-01")
  with_server(() => {
    (_, paul) = (found_company(), account("paul", :planner))
    manager = account("bo", :manager, bo)
    expect codes(manager.get("{path}&person={bo}")) == ["cto", "dev", "lead"]

    // These are their boss, a peer, their own report, someone with no position, and nobody.
    for other in [ada, di, cy, ed, 99] {
      expect manager.get("{path}&person={other}").status() == 403
    }

    expect codes(paul.get("{path}&person={di}")) == ["cfo"]
  })
}

test "a manager finds who approves for a vacant position, but not other teams' plans" {
  with_server(() => {
    hana = found_company()
    (top, other) = (account("ada", :manager, ada), account("di", :manager, di))
    expect record(hana, "2027-04-01", [vacate("cto", bo)]).status() == 201

    now = other.get("/positions/lead/approver")
    expect now.json_at("is_vacant") == "true" and now.text_at("approver.holder.name") == "Bo"

    later = top.get("/positions/lead/approver?on=2027-04-01")
    expect later.text_at("approver.holder.name") == "Ada" and later.json_at("skipped") == `["cto"]`
    expect top.get("/positions/ceo/approver").json_at("approver") == "null"

    hidden = other.get("/positions/lead/approver?on=2027-03-02")
    expect hidden.status() == 404
    expect hidden.body == other.get("/positions/coo/approver?on=2027-03-02").body
  })
}

test "a manager learns who will approve for their team, but not what's planned for that person" {
  with_server(() => {
    hana = found_company()
    manager = account("bo", :manager, bo)
    takeover = [
      samples.open("buyer", "hq", none),
      report("ceo", "buyer"),
      retitle("ceo", "Adviser"),
    ]
    expect record(hana, "2027-03-02", takeover).status() == 201

    path = "/positions/cto/approver?on=2027-03-02"
    expect manager.get(path).json_at("approver") == `{"code":"ceo","holder":{"id":1,"name":"Ada"}}`
    expect hana.get(path).text_at("approver.reports_to") == "buyer"

    // They see the whole position today, and on any date if it's in their team.
    expect manager.get("/positions/cto/approver").json_at("approver")
      == `{"code":"ceo","title":"CEO","department":"hq","reports_to":null,"holder":{"id":1,"name":"Ada"}}`
    expect manager.get("/positions/dev/approver?on=2027-03-02").text_at("approver.title") == "CTO"
  })
}

test "comparing two dates shows what changed in a team, or in the whole chart" {
  with_server(() => {
    hana = found_company()
    manager = account("bo", :manager, bo)
    changes = [
      report("dev", "cfo"),
      fill("lead", ed),
      retitle("cfo", "Treasurer"),
      rename("hq", "Head office"),
    ]
    expect record(hana, "2027-04-01", changes).status() == 201

    team = manager.get("/team/compare?from=2027-03-31&to=2027-04-01")
    expect codes(team) == ["dev", "lead"]
    expect team.text_at("positions.0.before.reports_to") == "lead"
    expect team.json_at("positions.0.after") == "null"
    expect team.text_at("positions.1.after.holder.name") == "Ed"

    whole = hana.get("/chart/compare?from=2027-03-31&to=2027-04-01")
    expect codes(whole) == ["cfo", "dev", "lead"]
    expect whole.text_at("positions.1.after.reports_to") == "cfo"
    expect whole.int_at("departments.size") == 1
    expect whole.text_at("departments.0.after.name") == "Head office"

    expect codes(hana.get("/chart/compare?from=2027-04-01&to=2027-04-01")) == []
    expect hana.get("/chart/compare?from=2027-04-02&to=2027-04-01").status() == 400
  })
}

test "headcount counts moves between departments and brief stays, but not moves within one" {
  with_server(() => {
    hana = found_company()
    steps: List<(Text, List<Change>)> = [
      ("2027-04-01", [vacate("dev", cy), fill("lead", cy)]),
      ("2027-05-01", [fill("dev", ed)]),
      ("2027-06-01", [open_department("lab"), move("dev", "lab")]),
      ("2027-07-01", [close_department("lab"), move("dev", "hq")]),
    ]
    _ = clients.record_all(hana, steps)

    counts = hana.get("/headcount?from=2027-01-01&to=2027-07-01")
    expect counts.json_at("departments.0")
      == `{"code":"eng","name":"ENG","starting":2,"arrivals":1,"departures":1,"ending":2}`
    expect counts.json_at("departments.1")
      == `{"code":"hq","name":"HQ","starting":2,"arrivals":1,"departures":0,"ending":3}`
    expect counts.json_at("departments.2")
      == `{"code":"lab","name":"LAB","starting":0,"arrivals":1,"departures":1,"ending":0}`
    expect hana.get("/headcount?from=2027-07-01&to=2027-01-01").status() == 400
  })
}

// The same, with each department's name.
fn named_tallies(headcount: Str) -> List<Text> {
  names = json.parse(headcount).at("departments").items().map(line => line.at("name").text())
  counts = tallies(headcount)
  List.filled_by(names.size, at => "{counts[at]} {names[at]}")
}

// Sales has the code x until it closes on 2022-01-01, and Ed works in it. Then these follow.
fn close_sales(later: [(Text, List<Change>)]) -> TestClient {
  sales: List<(Text, List<Change>)> = [
    (
      "2020-06-01",
      [
        open_department("x"),
        rename("x", "Sales"),
        samples.open("rep", "x", "ceo"),
        fill("rep", ed),
      ],
    ),
    ("2022-01-01", [vacate("rep", ed), samples.close("rep"), close_department("x")]),
  ]
  small_company_with(sales + later)
}

test "a department that opens under a closed one's code has its own headcount" {
  with_server(() => {
    hana = close_sales([("2023-01-01", [open_department("x"), rename("x", "Legal")])])
    expect named_tallies(hana.get("/headcount?from=2021-01-01&to=2024-01-01").body)
      == ["eng 2 0 0 2 ENG", "hq 1 0 0 1 HQ", "x 1 0 1 0 Sales", "x 0 0 0 0 Legal"]
    expect named_tallies(hana.get("/headcount?from=2022-01-01&to=2024-01-01").body)[2..]
      == ["x 0 0 0 0 Legal"]
  })
}

test "a check's headcount has a line for each department of a code, and one for a renamed one" {
  with_server(() => {
    hana = close_sales([
      ("2023-01-01", [open_department("x"), rename("x", "Legal")]),
      ("2021-06-01", [rename("x", "Field sales")]),
    ])
    period = "from=2021-01-01&to=2024-01-01"
    body =
      replan(record: [("2023-06-01", [samples.open("counsel", "x", "ceo"), fill("counsel", ed)])])
    foretold = account("paul", :planner).post("/replans/check?{period}", body).json_at("headcount")
    expect named_tallies(foretold)[2..] == ["x 1 0 1 0 Field sales", "x 0 1 0 1 Legal"]

    _ = accepted_replan(hana, body)
    expect hana.get("/headcount?{period}").body == foretold
  })
}

test "a department's headcount is its own, even if the next day's has its code, name and staff" {
  with_server(() => {
    hana = close_sales([
      (
        "2022-01-02",
        [
          open_department("x"),
          rename("x", "Sales"),
          samples.open("rep", "x", "ceo"),
          fill("rep", ed),
        ],
      ),
    ])
    expect named_tallies(hana.get("/headcount?from=2021-01-01&to=2024-01-01").body)[2..]
      == ["x 1 0 1 0 Sales", "x 0 1 0 1 Sales"]
  })
}

// ## Histories

fn spells_seen(caller: TestClient, code: Str) -> List<Text> {
  reply = caller.get("/positions/{code}/history")
  expect reply.status() == 200 and reply.text_at("code") == code
  json.parse(reply.body).at("spells").items().map(spell => {
    parts = ["from", "through", "title", "department", "reports_to"].map(name => {
      spell.at(name).opt_text() else "-"
    })

    "{parts.join(" ")} {spell.at("holder").at("name").opt_text() else "vacant"}"
  })
}

const dev_spells: List<Text> = [
  "2020-01-01 2024-02-29 Developer eng cto Cy",
  "2024-03-01 2099-05-31 Senior developer eng cto Cy",
  "2099-06-01 2099-06-30 Senior developer eng cto vacant",
  "2099-07-01 - Senior developer eng cto Di",
]

test "a history has a position's past and its approved future" {
  with_server(() => {
    (_, paul) = (plan_succession(), account("paul", :planner))
    expect spells_seen(paul, "dev") == dev_spells
    expect paul.get("/positions/dev/history").json_at("spells.2.holder") == "null"
    expect paul.get("/positions/ceo/history").body
      == `{"code":"ceo","spells":[{"from":"2020-01-01","through":null,"title":"CEO","department":"hq","reports_to":null,"holder":{"id":1,"name":"Ada"}}]}`

    expect ["nope", "DEV"].all(code => paul.get("/positions/{code}/history").status() == 404)
    expect anonymous().get("/positions/dev/history").status() == 401
  })
}

test "no spell starts with a restatement, or with a department's or a holder's new name" {
  with_server(() => {
    (hana, paul) = (plan_succession(), account("paul", :planner))
    changes = [
      retitle("dev", "Senior developer"),
      retitle("cto", "Head of engineering"),
      rename("eng", "Product"),
    ]
    expect record(hana, "2025-01-01", changes).status() == 201
    expect spells_seen(paul, "dev") == dev_spells

    expect hana.put("/people/{cy}", `{"name":"Cyd"}`).status() == 200
    expect spells_seen(paul, "dev") == dev_spells.map(spell => spell.replace("Cy", "Cyd"))
  })
}

test "a draft is only in a history once it's approved, and until it's withdrawn" {
  with_server(() => {
    (hana, paul) = (plan_succession(), account("paul", :planner))
    id = draft(paul, "2099-08-01", [retitle("dev", "Lead")])
    expect spells_seen(paul, "dev") == dev_spells

    expect approve(hana, id).status() == 200
    expect spells_seen(paul, "dev")
      == dev_spells[..3]
        + ["2099-07-01 2099-07-31 Senior developer eng cto Di", "2099-08-01 - Lead eng cto Di"]

    expect withdraw(hana, id).status() == 200
    expect spells_seen(paul, "dev") == dev_spells
  })
}

test "a history has no trace of what a replan withdrew or moved" {
  with_server(() => {
    (hana, paul) = (plan_succession(), account("paul", :planner))
    _ = accepted_replan(hana, replan(withdraw: [2], move: [(4, "2099-06-01")]))
    expect spells_seen(paul, "dev")
      == ["2020-01-01 2099-05-31 Developer eng cto Cy", "2099-06-01 - Developer eng cto Di"]
  })
}

test "a code that's used again has one history, without the days when it was closed" {
  with_server(() => {
    (hana, paul) = (plan_succession(), account("paul", :planner))
    expect record(hana, "2022-01-01", [samples.close("cfo")]).status() == 201
    expect record(hana, "2023-01-01", [samples.open("cfo", "hq", "ceo")]).status() == 201
    expect spells_seen(paul, "cfo")
      == ["2020-01-01 2021-12-31 CFO hq ceo vacant", "2023-01-01 - CFO hq ceo vacant"]
  })
}

test "a position that's only planned has a history until its plans are withdrawn" {
  with_server(() => {
    (hana, paul) = (plan_succession(), account("paul", :planner))
    opening = record(hana, "2099-04-01", [samples.open("vp", "hq", "ceo")]).int_at("id")
    closing = record(hana, "2099-04-02", [samples.close("vp")]).int_at("id")
    expect spells_seen(paul, "vp") == ["2099-04-01 2099-04-01 VP hq ceo vacant"]

    expect [closing, opening].all(id => withdraw(hana, id).status() == 200)
    expect paul.get("/positions/vp/history").status() == 404
  })
}

test "a history reaches the first and the last of all dates" {
  with_server(() => {
    hana = plan_succession()
    opening = [open_department("lab"), samples.open("aide", "lab", none)]
    expect record(hana, "0002-01-01", opening).status() == 201
    expect record(hana, "0002-01-02", [retitle("aide", "Clerk")]).status() == 201
    expect record(hana, "9999-12-31", [move("aide", "hq")]).status() == 201
    expect spells_seen(hana, "aide") == [
      "0002-01-01 0002-01-01 AIDE lab - vacant",
      "0002-01-02 9999-12-30 Clerk lab - vacant",
      "9999-12-31 - Clerk hq - vacant",
    ]
  })
}

test "a manager gets the history of a position that's in their team today, and of no other" {
  with_server(() => {
    hana = plan_succession()
    manager = account("bo", :manager, bo)
    expect spells_seen(manager, "dev") == dev_spells
    expect spells_seen(manager, "cto") == ["2020-01-01 - CTO eng ceo Bo"]

    // cfo was in Bo's team until yesterday, and is again from tomorrow, when aide opens in it.
    steps: List<(Text, List<Change>)> = [
      ("2026-01-01", [report("cfo", "cto")]),
      ("2027-03-01", [report("cfo", "ceo")]),
      ("2027-03-02", [report("cfo", "cto"), samples.open("aide", "eng", "cto")]),
    ]
    unknown = hana.get("/positions/nope/history")
    expect unknown.status() == 404 and manager.get("/positions/cfo/history").status() == 404
    _ = clients.record_all(hana, steps)
    for code in ["cfo", "aide", "ceo", "nope"] {
      refused = manager.get("/positions/{code}/history")
      expect refused.status() == 404 and refused.body == unknown.body
    }

    // Di has no position yet.
    expect account("di", :manager, di).get("/positions/dev/history").status() == 404
  })
}

test "a manager sees who held a position before it was theirs, or in their team" {
  with_server(() => {
    hana = plan_succession()
    takeover = [vacate("cto", bo), fill("cto", di), report("cfo", "cto")]
    expect withdraw(hana, 4).status() == 200
    expect record(hana, "2027-03-01", takeover).status() == 201

    manager = account("di", :manager, di)
    expect spells_seen(manager, "cto")
      == ["2020-01-01 2027-02-28 CTO eng ceo Bo", "2027-03-01 - CTO eng ceo Di"]
    expect spells_seen(manager, "cfo")
      == ["2020-01-01 2027-02-28 CFO hq ceo vacant", "2027-03-01 - CFO hq cto vacant"]
    expect account("bo", :manager, bo).get("/positions/cto/history").status() == 404
  })
}

test "a manager's history leaves out the later days on which the position isn't in their team" {
  // dev moves to another team, or Bo is away, which changes none of dev's own records.
  (leaving, returning) =
    each((report("dev", "cfo"), report("dev", "cto")), (vacate("cto", bo), fill("cto", bo)))
  with_server(() => {
    hana = plan_succession()
    manager = account("bo", :manager, bo)
    expect record(hana, "2027-03-02", [leaving]).status() == 201
    before = dev_spells[..1] + ["2024-03-01 2027-03-01 Senior developer eng cto Cy"]
    expect spells_seen(manager, "dev") == before

    expect record(hana, "2099-06-15", [returning]).status() == 201
    expect spells_seen(manager, "dev")
      == before + ["2099-06-15 2099-06-30 Senior developer eng cto vacant", dev_spells[3]]

    // Both stay in Ada's team throughout.
    top = account("ada", :manager, ada)
    expect ["dev", "cto"].all(code => spells_seen(top, code) == spells_seen(hana, code))
  })
}

test "a manager isn't shown another team's use of a code that has closed in theirs" {
  with_server(() => {
    hana = plan_succession()
    expect record(hana, "2099-08-01", [vacate("dev", di), samples.close("dev")]).status() == 201
    expect record(hana, "2099-08-02", [samples.open("dev", "hq", "cfo")]).status() == 201

    ours = dev_spells[..3] + ["2099-07-01 2099-07-31 Senior developer eng cto Di"]
    expect spells_seen(account("bo", :manager, bo), "dev") == ours
    expect spells_seen(hana, "dev") == ours + ["2099-08-02 - DEV hq cfo vacant"]
  })
}

test "a manager isn't shown an earlier position that had the same code" {
  (boss, reopened) = each(("cfo", "2023-01-01"), ("cto", "2022-01-02"))
  with_server(() => {
    _ = small_company_with([
      ("2021-01-01", [samples.open("x", "hq", boss), retitle("x", "Secret"), fill("x", ed)]),
      ("2022-01-01", [vacate("x", ed), samples.close("x")]),
      (reopened, [samples.open("x", "eng", "cto"), retitle("x", "Tester")]),
    ])
    current = "{reopened} - Tester eng cto vacant"
    expect spells_seen(account("bo", :manager, bo), "x") == [current]
    expect spells_seen(account("paul", :planner), "x")
      == ["2021-01-01 2021-12-31 Secret hq {boss} Ed", current]
  })
}

test "a manager is shown the past that today's position had in another team" {
  with_server(() => {
    _ = small_company_with([
      ("2021-01-01", [samples.open("y", "hq", "cfo"), fill("y", ed)]),
      ("2023-01-01", [report("y", "cto")]),
    ])
    expect spells_seen(account("bo", :manager, bo), "y")
      == ["2021-01-01 2022-12-31 Y hq cfo Ed", "2023-01-01 - Y hq cto Ed"]
  })
}

test "a manager's history has all of a replan or none of it" {
  set_time_limit(5m)
  with_server(() => {
    hana = plan_succession()
    manager = account("bo", :manager, bo)
    secret = [vacate("cto", bo), retitle("dev", "A secret title")]
    id = record(hana, "2099-08-01", secret).int_at("id")

    // Bo would see that title if dev's old records were read with the new reporting lines.
    path = "/positions/dev/history"
    before = manager.get(path).body
    replies = simulate(only: [:slow], () => {
      tasks.map_index(2, i => {
        if i == 0 { hana.post("/replans", replan([id])) } else { manager.get(path) }
      })
    })

    expect replies[0].status() == 200 and not replies[1].contains("secret")
    expect replies[1].body == before or replies[1].body == manager.get(path).body
  })
}

// ## What a manager can't tell

// `two_worlds` plays this with the secret and without it. It compares the manager's replies here,
// and then to every route, including any that's added later.
test "a manager can't tell that there's a draft, or what's approved for other teams" {
  set_time_limit(10m)
  two_worlds.run(with_server, worlds => {
    hana = found_company()
    manager = account("bo", :manager, bo)

    // Bo may know that dev leaves his team, but not what becomes of it.
    expect record(hana, "2027-03-03", [report("dev", "ceo")]).status() == 201
    _ = worlds.secretly(owner: hana, outsiders: [manager], () => {
      _ = draft(hana, "2027-03-02", [vacate("cto", bo), report("dev", "cfo")])
      expect record(hana, "2027-03-03", [retitle("dev", "Aide"), vacate("dev", cy)]).status() == 201
      record(hana, "2027-03-02", [
        rename("hq", "Head office"),
        samples.open("coo", "hq", "ceo"),
        fill("coo", ed),
        vacate("cfo", di),
        samples.close("cfo"),
        samples.open("chair", "hq", none),
        report("ceo", "chair"),
        retitle("ceo", "Adviser"),
        move("ceo", "eng"),
      ])
    })

    _ = approve(manager, 3)  // That's the draft's id.

    // Both are for tomorrow, the first day that's hidden.
    for whose in ["", "&person={di}"] {
      _ = manager.get("/team?on=2027-03-02{whose}")
      _ = manager.get("/team/compare?from=2027-03-01&to=2027-03-02{whose}")
    }

    for code in ["ceo", "cfo", "chair", "coo", "cto", "dev", "lead"] {
      _ = manager.get("/positions/{code}/approver?on=2027-03-02")
      _ = manager.get("/positions/{code}/history")
    }
  })
}

// ## Against the model

// Changes a month apart can't show that a date is off by a day, so the second list has days
// running. They cross the end of a month, and today.
const calendars: List<List<Text>> = [
  ["2027-01-01", "2027-02-01", "2027-03-01", "2027-04-01", "2027-05-01", "2027-06-01"],
  ["2027-01-01", "2027-02-28", "2027-03-01", "2027-03-02", "2027-03-03", "2027-03-04"],
]

test "the server agrees with the model on what fits, on each chart, headcount and history" {
  set_time_limit(5m)
  (seed, dates) = (each(1, 2, 3, 4), each(calendars))
  with_server(() => {
    var trial = Trial(dates, seed)
    for _ in 0..5 {
      for _ in 0..150 { trial.act() }
      trial.compare_reports()
    }

    // Agreeing would show little if nearly everything had been refused.
    expect trial.approved.size > 25 and trial.drafts_approved > 2 and trial.histories_cut > 0
  })
}

test "the server agrees with the model on replans, and a check foretells each" {
  set_time_limit(5m)
  (seed, dates) = (each(1, 2, 3, 4), each(calendars))
  with_server(() => {
    var trial = Trial(dates, seed)
    for _ in 0..5 {
      for _ in 0..25 {
        for _ in 0..4 { trial.act() }
        trial.replan()
      }

      trial.compare_reports()
    }

    expect trial.replanned.size == 4 and trial.replanned.all((_, entries) => entries > 0)
    expect trial.replanned["moved"] > 15
  })
}

test "the server agrees with the model when codes close and are used again" {
  set_time_limit(5m)
  seed = each(1..7)
  with_server(() => {
    // These are days running, on both sides of today.
    dates: List<Text> = ["2027-01-01"]
      + List.filled_by(12, n => "2027-02-{17 + n}")
      + List.filled_by(4, n => "2027-03-0{1 + n}")
    var trial = Trial(dates, seed)
    trial.reuse_codes()
    trial.compare_reports()
  })
}
