// The history of a position.
import json
import keys { KeyChecks }
import tasks
import server/scenarios { TestClient, anonymous }
import ../change { Change }
import ../main { fake_keys, with_server }
import ../samples {
  ada, bo, cy, di, ed, fill, move, open_department, rename, report, retitle, vacate,
}
import ./clients {
  account, approve, draft, plan_succession, record, replan, small_company_with, withdraw,
}
import ./replies { accepted_replan }

with scenarios
with Keys, KeyChecks = fake_keys()

fn spells_seen(caller: TestClient, code: Str) -> List<Text> {
  reply = caller.get("/positions/{code}/history")
  expect reply.status() == 200 and reply.text_at("code") == code
  json.parse(reply.body).at("spells").items().map(spell => {
    parts = ["from", "through", "title", "department", "reports_to"].map(name => {
      spell.at(name).opt_text() else "-"
    })

    "{parts.join(" ")} {spell.at("holder").at("name").opt_text() else "vacant"}"
  })
}

const dev_spells: List<Text> = [
  "2020-01-01 2024-02-29 Developer eng cto Cy",
  "2024-03-01 2099-05-31 Senior developer eng cto Cy",
  "2099-06-01 2099-06-30 Senior developer eng cto vacant",
  "2099-07-01 - Senior developer eng cto Di",
]

test "a history has a position's past and its approved future" {
  with_server(() => {
    (_, paul) = (plan_succession(), account("paul", :planner))
    expect spells_seen(paul, "dev") == dev_spells
    expect paul.get("/positions/dev/history").json_at("spells.2.holder") == "null"
    expect paul.get("/positions/ceo/history").body
      == `{"code":"ceo","spells":[{"from":"2020-01-01","through":null,"title":"CEO","department":"hq","reports_to":null,"holder":{"id":1,"name":"Ada"}}]}`

    expect ["nope", "DEV"].all(code => paul.get("/positions/{code}/history").status() == 404)
    expect anonymous().get("/positions/dev/history").status() == 401
  })
}

test "no spell starts with a restatement, or with a department's or a holder's new name" {
  with_server(() => {
    (hana, paul) = (plan_succession(), account("paul", :planner))
    changes = [
      retitle("dev", "Senior developer"),
      retitle("cto", "Head of engineering"),
      rename("eng", "Product"),
    ]
    expect record(hana, "2025-01-01", changes).status() == 201
    expect spells_seen(paul, "dev") == dev_spells

    expect hana.put("/people/{cy}", `{"name":"Cyd"}`).status() == 200
    expect spells_seen(paul, "dev") == dev_spells.map(spell => spell.replace("Cy", "Cyd"))
  })
}

test "a draft is only in a history once it's approved, and until it's withdrawn" {
  with_server(() => {
    (hana, paul) = (plan_succession(), account("paul", :planner))
    id = draft(paul, "2099-08-01", [retitle("dev", "Lead")])
    expect spells_seen(paul, "dev") == dev_spells

    expect approve(hana, id).status() == 200
    expect spells_seen(paul, "dev")
      == dev_spells[..3]
        + ["2099-07-01 2099-07-31 Senior developer eng cto Di", "2099-08-01 - Lead eng cto Di"]

    expect withdraw(hana, id).status() == 200
    expect spells_seen(paul, "dev") == dev_spells
  })
}

test "a history has no trace of what a replan withdrew or moved" {
  with_server(() => {
    (hana, paul) = (plan_succession(), account("paul", :planner))
    _ = accepted_replan(hana, replan(withdraw: [2], move: [(4, "2099-06-01")]))
    expect spells_seen(paul, "dev")
      == ["2020-01-01 2099-05-31 Developer eng cto Cy", "2099-06-01 - Developer eng cto Di"]
  })
}

test "a code that's used again has one history, without the days when it was closed" {
  with_server(() => {
    (hana, paul) = (plan_succession(), account("paul", :planner))
    expect record(hana, "2022-01-01", [samples.close("cfo")]).status() == 201
    expect record(hana, "2023-01-01", [samples.open("cfo", "hq", "ceo")]).status() == 201
    expect spells_seen(paul, "cfo")
      == ["2020-01-01 2021-12-31 CFO hq ceo vacant", "2023-01-01 - CFO hq ceo vacant"]
  })
}

test "a position that's only planned has a history until its plans are withdrawn" {
  with_server(() => {
    (hana, paul) = (plan_succession(), account("paul", :planner))
    opening = record(hana, "2099-04-01", [samples.open("vp", "hq", "ceo")]).int_at("id")
    closing = record(hana, "2099-04-02", [samples.close("vp")]).int_at("id")
    expect spells_seen(paul, "vp") == ["2099-04-01 2099-04-01 VP hq ceo vacant"]

    expect [closing, opening].all(id => withdraw(hana, id).status() == 200)
    expect paul.get("/positions/vp/history").status() == 404
  })
}

test "a history reaches the first and the last of all dates" {
  with_server(() => {
    hana = plan_succession()
    opening = [open_department("lab"), samples.open("aide", "lab", none)]
    expect record(hana, "0002-01-01", opening).status() == 201
    expect record(hana, "0002-01-02", [retitle("aide", "Clerk")]).status() == 201
    expect record(hana, "9999-12-31", [move("aide", "hq")]).status() == 201
    expect spells_seen(hana, "aide") == [
      "0002-01-01 0002-01-01 AIDE lab - vacant",
      "0002-01-02 9999-12-30 Clerk lab - vacant",
      "9999-12-31 - Clerk hq - vacant",
    ]
  })
}

// ## What a manager is shown

test "a manager gets the history of a position that's in their team today, and of no other" {
  with_server(() => {
    hana = plan_succession()
    manager = account("bo", :manager, bo)
    expect spells_seen(manager, "dev") == dev_spells
    expect spells_seen(manager, "cto") == ["2020-01-01 - CTO eng ceo Bo"]

    // cfo was in Bo's team until yesterday, and is again from tomorrow, when aide opens in it.
    steps: List<(Text, List<Change>)> = [
      ("2026-01-01", [report("cfo", "cto")]),
      ("2027-03-01", [report("cfo", "ceo")]),
      ("2027-03-02", [report("cfo", "cto"), samples.open("aide", "eng", "cto")]),
    ]
    unknown = hana.get("/positions/nope/history")
    expect unknown.status() == 404 and manager.get("/positions/cfo/history").status() == 404
    _ = clients.record_all(hana, steps)
    for code in ["cfo", "aide", "ceo", "nope"] {
      refused = manager.get("/positions/{code}/history")
      expect refused.status() == 404 and refused.body == unknown.body
    }

    // Di has no position yet.
    expect account("di", :manager, di).get("/positions/dev/history").status() == 404
  })
}

test "a manager sees who held a position before it was theirs, or in their team" {
  with_server(() => {
    hana = plan_succession()
    takeover = [vacate("cto", bo), fill("cto", di), report("cfo", "cto")]
    expect withdraw(hana, 4).status() == 200
    expect record(hana, "2027-03-01", takeover).status() == 201

    manager = account("di", :manager, di)
    expect spells_seen(manager, "cto")
      == ["2020-01-01 2027-02-28 CTO eng ceo Bo", "2027-03-01 - CTO eng ceo Di"]
    expect spells_seen(manager, "cfo")
      == ["2020-01-01 2027-02-28 CFO hq ceo vacant", "2027-03-01 - CFO hq cto vacant"]
    expect account("bo", :manager, bo).get("/positions/cto/history").status() == 404
  })
}

test "a manager's history leaves out the later days on which the position isn't in their team" {
  // dev moves to another team, or Bo is away, which changes none of dev's own rows.
  (leaving, returning) =
    each((report("dev", "cfo"), report("dev", "cto")), (vacate("cto", bo), fill("cto", bo)))
  with_server(() => {
    hana = plan_succession()
    manager = account("bo", :manager, bo)
    expect record(hana, "2027-03-02", [leaving]).status() == 201
    before = dev_spells[..1] + ["2024-03-01 2027-03-01 Senior developer eng cto Cy"]
    expect spells_seen(manager, "dev") == before

    expect record(hana, "2099-06-15", [returning]).status() == 201
    expect spells_seen(manager, "dev")
      == before + ["2099-06-15 2099-06-30 Senior developer eng cto vacant", dev_spells[3]]

    // Both stay in Ada's team throughout.
    top = account("ada", :manager, ada)
    expect ["dev", "cto"].all(code => spells_seen(top, code) == spells_seen(hana, code))
  })
}

test "a manager isn't shown another team's use of a code that has closed in theirs" {
  with_server(() => {
    hana = plan_succession()
    expect record(hana, "2099-08-01", [vacate("dev", di), samples.close("dev")]).status() == 201
    expect record(hana, "2099-08-02", [samples.open("dev", "hq", "cfo")]).status() == 201

    ours = dev_spells[..3] + ["2099-07-01 2099-07-31 Senior developer eng cto Di"]
    expect spells_seen(account("bo", :manager, bo), "dev") == ours
    expect spells_seen(hana, "dev") == ours + ["2099-08-02 - DEV hq cfo vacant"]
  })
}

test "a manager is shown a later position that has the same code, if it's in their team" {
  with_server(() => {
    _ = small_company_with([
      ("2099-01-01", [vacate("dev", cy), samples.close("dev")]),
      ("2099-03-01", [samples.open("dev", "eng", "cto"), retitle("dev", "Tester")]),
    ])
    for caller in [account("bo", :manager, bo), account("paul", :planner)] {
      expect spells_seen(caller, "dev")
        == ["2020-01-01 2098-12-31 DEV eng cto Cy", "2099-03-01 - Tester eng cto vacant"]
    }
  })
}

test "a manager isn't shown an earlier position that had the same code" {
  (boss, reopened) = each(("cfo", "2023-01-01"), ("cto", "2022-01-02"))
  with_server(() => {
    _ = small_company_with([
      ("2021-01-01", [samples.open("x", "hq", boss), retitle("x", "Secret"), fill("x", ed)]),
      ("2022-01-01", [vacate("x", ed), samples.close("x")]),
      (reopened, [samples.open("x", "eng", "cto"), retitle("x", "Tester")]),
    ])
    current = "{reopened} - Tester eng cto vacant"
    expect spells_seen(account("bo", :manager, bo), "x") == [current]
    expect spells_seen(account("paul", :planner), "x")
      == ["2021-01-01 2021-12-31 Secret hq {boss} Ed", current]
  })
}

test "a manager is shown the past that today's position had in another team" {
  with_server(() => {
    _ = small_company_with([
      ("2021-01-01", [samples.open("y", "hq", "cfo"), fill("y", ed)]),
      ("2023-01-01", [report("y", "cto")]),
    ])
    expect spells_seen(account("bo", :manager, bo), "y")
      == ["2021-01-01 2022-12-31 Y hq cfo Ed", "2023-01-01 - Y hq cto Ed"]
  })
}

test "a manager's history has all of a replan or none of it" {
  set_time_limit(5m)
  with_server(() => {
    hana = plan_succession()
    manager = account("bo", :manager, bo)
    secret = [vacate("cto", bo), retitle("dev", "A secret title")]
    id = record(hana, "2099-08-01", secret).int_at("id")

    // Bo would see that title if dev's old rows were read with the new reporting lines.
    path = "/positions/dev/history"
    before = manager.get(path).body
    replies = simulate(only: [:slow], () => {
      tasks.map_index(2, i => {
        if i == 0 { hana.post("/replans", replan([id])) } else { manager.get(path) }
      })
    })

    expect replies[0].status() == 200 and not replies[1].contains("secret")
    expect replies[1].body == before or replies[1].body == manager.get(path).body
  })
}
