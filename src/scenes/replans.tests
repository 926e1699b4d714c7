// Replans, and their checks.
import json
import keys { KeyChecks }
import tasks
import server/scenarios { TestClient, day, kill, start, wait }
import server/test_db
import ../change { Change }
import ../main { fake_keys, with_server }
import ../samples {
  bo, close_department, cy, di, ed, fill, move, open_department, rename, report, retitle, vacate,
}
import ./clients {
  account, admin, approve, draft, found_company, plan_promotion, race, record, replan, withdraw,
}
import ./replies { accepted_replan, holder_on, refused_replan, statuses_of, tallies }
import ./stored { timeline_rows }

with scenarios
with Keys, KeyChecks = fake_keys()

fn replan_conflict(staff: TestClient, body: Str) -> Text {
  reply = refused_replan(staff, body)
  expect reply.status() == 409
  "{reply.text_at("code")} on {reply.text_at("conflict.on")} with {reply.json_at("conflict.bundles")}"
}

fn bad_entry(staff: TestClient, body: Str) -> Text {
  reply = refused_replan(staff, body)
  code = json.parse(reply.body).at("code").opt_text() else "-"
  "{reply.status()} {code} {reply.text_at("entry")}"
}

const slip: List<(Int, Text)> = [(2, "2099-08-01"), (3, "2099-09-01"), (4, "2099-09-01")]

test "a plan slips only along with those that rely on it" {
  with_server(() => {
    hana = plan_promotion()
    expect replan_conflict(hana, replan(move: slip[..1]))
      == "position_not_open on 2099-06-01 with [3]"
    expect replan_conflict(hana, replan(move: slip[..2]))
      == "position_filled on 2099-07-01 with [4]"

    retrying = hana.with_header("idempotency-key", "k")
    done = accepted_replan(retrying, replan(move: slip))
    expect ["withdrawn", "moved", "approved", "recorded"].map(list => done.int_at("{list}.size"))
      == [0, 3, 0, 0]
    for at, (id, on) in slip {
      expect done.int_at("moved.{at}.replaces") == id
      expect done.text_at("moved.{at}.status") == "approved"
      expect done.text_at("moved.{at}.effective_on") == on
      expect hana.get("/bundles/{id}").int_at("replaced_by") == done.int_at("moved.{at}.id")
    }

    expect statuses_of(hana, [2, 3, 4]) == ["withdrawn", "withdrawn", "withdrawn"]
    expect ["vp", "dev"].map(code => holder_on(hana, "2099-07-31", code)) == ["not open", "Cy"]
    expect ["vp", "dev"].map(code => holder_on(hana, "2099-09-01", code)) == ["Cy", "Di"]
    expect bad_entry(hana, replan(move: slip)) == "409 wrong_status move[0]"
    expect retrying.post("/replans", replan(move: slip)).body == done.body
  })
}

test "a moved bundle is recorded by its mover, is linked to the old one, and can be moved again" {
  with_server(() => {
    hana = plan_promotion()
    _ = accepted_replan(admin(), replan(move: [(4, "2099-08-01")]))
    (was, now) = (hana.get("/bundles/4"), hana.get("/bundles/5"))
    expect ["title", "changes"].all(field => now.json_at(field) == was.json_at(field))
    expect ["drafted_by", "approved_by", "withdrawn_by"].map(by => was.int_at(by)) == [2, 2, 1]
    expect ["drafted_by", "approved_by", "revision"].map(field => now.int_at(field)) == [1, 1, 1]
    expect not was.body.contains("replaces") and not now.body.contains("replaced_by")

    _ = accepted_replan(hana, replan(move: [(5, "2099-07-01")]))
    listed = json.parse(hana.get("/bundles?from=2099-06-01").body)
    links = listed.at("items").items().map(item => {
      (item.at("id").int(), item.at("replaces").opt_int(), item.at("replaced_by").opt_int())
    })

    expect links == [(3, none, none), (4, none, 5), (6, 5, none), (5, 4, 6)]
    expect withdraw(hana, 6).int_at("replaces") == 5
    expect holder_on(hana, "2099-12-31", "dev") == "vacant"
  })
}

test "a bundle moves earlier, even into the past and out again, but only where it fits" {
  with_server(() => {
    hana = plan_promotion()
    expect replan_conflict(hana, replan(move: [(3, "2099-03-01")]))
      == "position_not_open on 2099-03-01 with [3]"
    expect record(hana, "2099-05-01", [retitle("vp", "Chief")]).int_at("id") == 5
    expect replan_conflict(hana, replan(move: [(5, "2099-04-01")]))
      == "contradiction on 2099-04-01 with [2,5]"
    expect replan_conflict(hana, replan(move: [(2, "2099-05-01")]))
      == "contradiction on 2099-05-01 with [2,5]"

    _ = accepted_replan(hana, replan(move: [(2, "2026-12-01")]))
    expect holder_on(hana, "2027-03-01", "vp") == "vacant"
    _ = accepted_replan(hana, replan(move: [(6, "2027-03-02")]))
    expect holder_on(hana, "2027-03-01", "vp") == "not open"
  })
}

test "someone with a planned promotion can resign, if it's withdrawn in the same step" {
  with_server(() => {
    hana = plan_promotion()
    leaving: List<(Text, List<Change>)> = [("2026-12-31", [vacate("dev", cy)])]
    expect replan_conflict(hana, replan(record: leaving)) == "not_the_holder on 2099-06-01 with [3]"

    done = accepted_replan(hana, replan(withdraw: [3], record: leaving))
    expect done.int_at("withdrawn.0.id") == 3 and done.int_at("recorded.0.id") == 5
    expect statuses_of(hana, [3, 5]) == ["withdrawn", "approved"]
    expect not done.body.contains("changes")
    expect tallies(hana.get("/headcount?from=2026-01-01&to=2099-12-31").body)
      == ["eng 2 1 1 2", "hq 1 0 0 1"]
  })
}

test "a draft replaces a bundle that later ones rely on" {
  with_server(() => {
    hana = plan_promotion()
    id = draft(hana, "2099-04-01", [samples.open("vp", "eng", "cto")])
    expect approve(hana, id).status() == 409 and withdraw(hana, 2).status() == 409

    expect accepted_replan(hana, replan(withdraw: [2], approve: [id])).int_at("approved.0.id") == id
    expect statuses_of(hana, [2, 3, 4, id]) == ["withdrawn", "approved", "approved", "approved"]
    expect tallies(hana.get("/headcount?from=2099-01-01&to=2099-12-31").body)
      == ["eng 2 1 0 3", "hq 1 0 0 1"]
  })
}

test "two drafts that each fit are refused if together they make a loop" {
  with_server(() => {
    hana = plan_promotion()
    ids: List<Int> = [
      draft(hana, "2099-08-01", [report("cfo", "cto")]),
      draft(hana, "2099-09-01", [report("cto", "cfo")]),
    ]
    expect ids.all(id => hana.get("/bundles/{id}/check").json_at("fits") == "true")
    expect replan_conflict(hana, replan(approve: ids)) == "reporting_loop on 2099-09-01 with [6]"
    expect statuses_of(hana, ids) == ["draft", "draft"]
    expect hana.post("/replans/check?from=2099-01-01&to=2099-07-31", replan(approve: ids)).body
      == hana.post("/replans/check", replan(approve: ids)).body
  })
}

test "two bundles that rely on each other are withdrawn together" {
  with_server(() => {
    hana = plan_promotion()
    expect record(hana, "2021-01-01", [open_department("ops")]).int_at("id") == 5
    expect record(hana, "2021-02-01", [samples.open("aide", "ops", "ceo")]).int_at("id") == 6
    expect record(hana, "2021-02-01", [move("aide", "hq")]).int_at("id") == 7
    expect [5, 6, 7].map(id => withdraw(hana, id).status()) == [200, 409, 409]

    _ = accepted_replan(hana, `{"withdraw":[6,7]}`)
    expect not hana.get("/chart?on=2021-02-01").contains("aide")
    expect test_db.rows("select code from position_record where code = 'aide'").is_empty()
  })
}

test "a replan can't override an opening, unless that's in the past or is withdrawn" {
  with_server(() => {
    hana = plan_promotion()
    (opening, amendment) = (samples.open("coo", "hq", "ceo"), retitle("coo", "Chief"))
    today = replan(record: [("2027-03-01", [opening]), ("2027-03-01", [amendment])])
    expect replan_conflict(hana, today) == "contradiction on 2027-03-01 with []"
    _ = accepted_replan(hana, today.replace("2027-03-01", "2027-02-28"))

    id = draft(hana, "2099-04-01", [move("vp", "eng")])
    expect replan_conflict(hana, replan(approve: [id])) == "contradiction on 2099-04-01 with [2,7]"
    reopening = samples.open("vp", "eng", "ceo")
    _ = accepted_replan(hana, replan([2], approve: [id], record: [("2099-04-01", [reopening])]))
  })
}

test "a replan's conflict is the earliest, whether or not it's over an opening" {
  with_server(() => {
    hana = plan_promotion()
    body = replan(record: [
      ("2099-04-01", [retitle("vp", "Chief")]),
      ("2099-03-31", [report("ceo", "dev")]),
    ])
    expect replan_conflict(hana, body) == "reporting_loop on 2099-03-31 with []"
    expect replan_conflict(hana, body.replace("03-31", "04-02"))
      == "contradiction on 2099-04-01 with [2]"
  })
}

test "a replan has 1 to 100 entries, and names no bundle twice" {
  with_server(() => {
    hana = plan_promotion()
    titles: List<(Text, List<Change>)> = List.filled(100, ("2030-01-01", [retitle("dev", "Clerk")]))
    for body in [
      `{}`,
      replan(),
      replan(withdraw: [99], record: titles),
      replan(withdraw: [4, 4]),
      replan(withdraw: [4], move: [(4, "2099-09-01")]),
      replan(withdraw: [99], approve: [99]),
      replan(withdraw: [99], record: [("2030-01-01", [])]),
    ] {
      reply = refused_replan(hana, body)
      expect reply.status() == 400 and not reply.body.contains(`"entry"`)
    }

    expect accepted_replan(hana, replan(record: titles)).int_at("recorded.99.id") == 104
  })
}

test "a replan's first entry that's wrong in itself is refused as its own route would" {
  with_server(() => {
    hana = plan_promotion()
    stale = draft(hana, "2027-03-01", [retitle("dev", "Clerk")])
    stranger: List<(Text, List<Change>)> = [
      ("2030-01-01", [report("ceo", "dev")]),
      ("2030-01-01", [fill("cfo", 99)]),
    ]
    expect bad_entry(hana, replan(withdraw: [4, 99])) == "404 - withdraw[1]"
    expect bad_entry(hana, replan([stale, 99], approve: [98])) == "409 wrong_status withdraw[0]"
    expect bad_entry(hana, replan(approve: [stale, 99], record: stranger)) == "404 - approve[1]"
    expect bad_entry(hana, replan(approve: [4])) == "409 wrong_status approve[0]"
    expect bad_entry(hana, replan([2], record: stranger)) == "400 unknown_person record[1]"
    expect bad_entry(hana, replan([99], move: [(98, "2099-07-01")])) == "404 - withdraw[0]"
    expect bad_entry(hana, replan(move: [(99, "2099-07-01")], approve: [4])) == "404 - move[0]"
    expect bad_entry(hana, replan(move: [(4, "2099-07-01")])) == "400 same_date move[0]"
    expect bad_entry(hana, replan(move: [(stale, "2027-03-01")])) == "409 wrong_status move[0]"
    unseen = `{"approve":[{"id":5,"revision":2}]}`
    expect bad_entry(hana, unseen) == "409 wrong_revision approve[0]"
    expect refused_replan(hana, replan(withdraw: [99])).body
      == withdraw(hana, 99).body.replace(`}`, `,"entry":"withdraw[0]"}`)

    kill()
    wait(day)
    start([])
    expect bad_entry(hana, unseen) == "409 date_passed approve[0]"
  })
}

// ## Checks

test "a check shows the headcount and the chart that a replan would leave" {
  with_server(() => {
    (_, paul) = (plan_promotion(), account("paul", :planner))
    period = "from=2099-01-01&to=2099-07-31"
    verdict = paul.post("/replans/check?{period}", replan(move: slip))
    expect verdict.json_at("fits") == "true"
    expect tallies(verdict.json_at("headcount")) == ["eng 2 0 0 2", "hq 1 0 0 1"]
    expect tallies(paul.get("/headcount?{period}").body) == ["eng 2 1 1 2", "hq 1 1 0 2"]

    expect verdict.json_at("differences.departments") == "[]"
    expect verdict.int_at("differences.positions.size") == 2
    paths = [
      "0.code", "0.before.holder.name", "0.after.holder.name", "1.code", "1.before.holder.name",
    ]
    expect paths.map(path => verdict.text_at("differences.positions.{path}"))
      == ["dev", "Di", "Cy", "vp", "Cy"]
    expect verdict.json_at("differences.positions.1.after") == "null"
  })
}

test "a check sees what would last into its period, once an earlier closure is withdrawn" {
  with_server(() => {
    hana = found_company()
    opening = [open_department("lab"), samples.open("aide", "lab", none), fill("aide", ed)]
    closing = [vacate("aide", ed), samples.close("aide"), close_department("lab")]
    expect record(hana, "2027-01-02", opening).status() == 201
    expect record(hana, "2028-01-01", closing).int_at("id") == 3

    body = replan([3], record: [
      ("2029-06-01", [rename("lab", "Research")]),
      ("2030-01-02", [rename("lab", "Too late")]),
    ])
    period = "from=2029-01-01&to=2030-01-01"
    verdict = hana.post("/replans/check?{period}", body)
    expect verdict.json_at("headcount.departments.2")
      == `{"code":"lab","name":"Research","starting":1,"arrivals":0,"departures":0,"ending":1}`
    expect verdict.json_at("differences.departments")
      == `[{"code":"lab","before":null,"after":{"code":"lab","name":"Research"}}]`

    _ = accepted_replan(hana, body)
    expect hana.get("/headcount?{period}").body == verdict.json_at("headcount")
  })
}

test "a check's period has both of its dates, in order" {
  with_server(() => {
    hana = plan_promotion()
    for period in [
      "to=2099-07-31", "from=2099-01-01", "from=&to=", "from=2099-01-02&to=2099-01-01",
    ] {
      // These would fit, conflict and get 404.
      for id in [4, 2, 99] {
        expect hana.post("/replans/check?{period}", replan([id])).status() == 400
      }
    }
  })
}

test "a planner may only check a replan, and a manager not even that" {
  with_server(() => {
    (_, paul, manager) = (plan_promotion(), account("paul", :planner), account("bo", :manager, bo))
    (body, before) = (replan(move: slip), timeline_rows())
    expect [paul, manager].map(caller => caller.post("/replans", body).status()) == [403, 403]
    expect [paul, manager].map(caller => caller.post("/replans/check", body).status()) == [200, 403]
    expect timeline_rows() == before
  })
}

// ## At once, and with failures

test "whatever fails during a replan, it takes effect whole or not at all, and only once" {
  set_time_limit(5m)
  with_server(() => {
    hana = plan_promotion()
    id = draft(hana, "2099-05-01", [rename("eng", "Product")])
    body = replan([4], slip[..2], [id], [("2026-12-31", [fill("cfo", di)])])
    (before, retrying) = (timeline_rows(), hana.with_header("idempotency-key", "k"))
    first = simulate(() => retrying.post("/replans", body))
    between = timeline_rows()

    expect retrying.post("/replans", body).status() == 200
    expect between == timeline_rows() or (between == before and first.end is not :status(200))
    expect hana.get("/bundles?status=approved").int_at("items.size") == 5
    expect ["vp", "dev", "cfo"].map(code => holder_on(hana, "2099-07-31", code))
      == ["not open", "Cy", "Di"]
    expect holder_on(hana, "2099-09-01", "vp") == "Cy"
    expect hana.get("/chart?on=2099-05-01").contains("Product")
  })
}

test "a bundle that's moved while it's also moved or withdrawn is neither doubled nor lost" {
  set_time_limit(5m)
  is_rival_a_move = each(true, false)
  with_server(() => {
    hana = found_company()

    // This would fit on any number of dates, so only its lock can stop a second move.
    id = record(hana, "2027-04-01", [retitle("dev", "Analyst")]).int_at("id")
    statuses = race(
      () => hana.post("/replans", replan(move: [(id, "2027-05-01")])),
      () => {
        if not is_rival_a_move { return withdraw(hana, id) }
        hana.post("/replans", replan(move: [(id, "2027-06-01")]))
      },
    )

    expect statuses.sorted() == [200, 409]
    is_moved = statuses[0] == 200 or is_rival_a_move
    expect hana.get("/bundles?status=approved").int_at("items.size") == if is_moved { 2 } else { 1 }
    expect ["04", "05", "06"].map(
      month => hana.get("/chart?on=2027-{month}-01").contains("Analyst")
    ) == [false, statuses[0] == 200, is_moved]
  })
}

test "of a replan and an approval at once that together make a loop, just one succeeds" {
  set_time_limit(5m)
  with_server(() => {
    hana = found_company()
    lift = record(hana, "2027-04-01", [report("dev", "ceo")]).int_at("id")
    invert = draft(hana, "2027-06-01", [report("cto", "dev")])
    delay = replan(move: [(lift, "2027-06-02")])
    statuses = race(() => hana.post("/replans", delay), () => approve(hana, invert))
    expect statuses.sorted() == [200, 409]
    expect statuses_of(hana, [lift, invert])
      == if statuses[0] == 200 { ["withdrawn", "draft"] } else { ["approved", "approved"] }
    expect hana.get("/chart?on=2027-06-01").status() == 200
  })
}

test "a reader sees all of a replan or none of it" {
  set_time_limit(5m)
  with_server(() => {
    hana = found_company()
    id = record(hana, "2027-04-01", [rename("eng", "Product"), fill("lead", ed)]).int_at("id")
    body = replan(move: [(id, "2027-05-01")], record: [("2027-05-01", [retitle("dev", "Analyst")])])

    // This reads both tables twice, so a replan has several gaps to fall in.
    path = "/chart/compare?from=2027-04-01&to=2027-05-01"
    before = hana.get(path).body
    replies = simulate(only: [:slow], () => {
      tasks.map_index(2, i => if i == 0 { hana.post("/replans", body) } else { hana.get(path) })
    })

    expect replies[0].status() == 200
    expect replies[1].body == before or replies[1].body == hana.get(path).body
  })
}
