// Checking, approving and withdrawing one bundle.
import keys { KeyChecks }
import tasks
import server/scenarios { TestClient }
import ../change { Change }
import ../main { fake_keys, with_server }
import ../samples { close_department, ed, fill, move, open_department, rename, report, retitle }
import ./clients { account, admin, approve, draft, found_company, race, record, replan, withdraw }
import ./replies { refused_replan }
import ./stored { can_commit }

with scenarios
with Keys, KeyChecks = fake_keys()

test "a draft that fitted is refused once a bundle that it clashes with is approved" {
  with_server(() => {
    (hana, paul) = (found_company(), account("paul", :planner))
    april = draft(paul, "2027-04-01", [report("cfo", "cto")])
    june = draft(paul, "2027-06-01", [report("cto", "cfo")])
    expect paul.get("/bundles/{april}/check").body == `{"revision":1,"fits":true}`
    expect approve(paul, june).status() == 403
    expect approve(hana, june).text_at("status") == "approved"
    expect approve(hana, june).text_at("code") == "wrong_status"

    verdict = paul.get("/bundles/{april}/check")
    expect verdict.json_at("fits") == "false" and verdict.text_at("conflict.on") == "2027-06-01"
    expect approve(hana, april).json_at("conflict") == verdict.json_at("conflict")
    expect paul.get("/bundles/{april}").text_at("status") == "draft"

    expect withdraw(hana, june).text_at("status") == "withdrawn"
    withdrawn = paul.get("/bundles/{june}")
    expect ["drafted_by", "approved_by", "withdrawn_by"].map(by => withdrawn.int_at(by))
      == [3, 2, 2]
    expect approve(hana, april).status() == 200
  })
}

test "a check counts the bundles that are approved for the draft's own date" {
  with_server(() => {
    (hana, paul) = (found_company(), account("paul", :planner))
    changes = [report("cto", "cfo"), open_department("lab")]
    expect record(hana, "2027-04-01", changes).status() == 201

    clashing = draft(paul, "2027-04-01", [report("cfo", "cto")])
    verdict = paul.get("/bundles/{clashing}/check")
    expect verdict.text_at("conflict.problem.reason") == "reporting_loop"
    expect approve(hana, clashing).json_at("conflict") == verdict.json_at("conflict")

    relying = draft(paul, "2027-04-01", [move("dev", "lab")])
    expect paul.get("/bundles/{relying}/check").json_at("fits") == "true"
    expect approve(hana, relying).status() == 200
  })
}

// Saving a row again puts it last in its table, as a scan that's shared with other readers may.
fn read_last(code: Str) {
  expect can_commit(["update position_record set title = title where code = {code}"])
}

test "a check and its approval give one conflict, whatever order the rows are read in" {
  with_server(() => {
    hana = admin()
    var founding: List<Change> = [open_department("hq"), open_department("ops")]
    founding.push(samples.open("boss", "hq", none))
    for n in 0..8 {
      founding.push(
        if n % 2 == 1 {
          samples.open("p{n}", "ops", none)
        } else {
          samples.open("p{n}", "hq", "boss")
        }
      )
    }

    expect record(hana, "2020-01-01", founding).status() == 201
    id = draft(hana, "2037-06-01", [close_department("ops"), samples.close("boss")])
    first = hana.get("/bundles/{id}/check")
    expect first.text_at("conflict.on") == "2037-06-01"
    for n in 0..8 {
      read_last("p{n}")
      replies = [
        hana.get("/bundles/{id}/check"),
        approve(hana, id),
        refused_replan(hana, replan(approve: [id])),
      ]
      for reply in replies {
        expect reply.json_at("conflict") == first.json_at("conflict")
      }
    }
  })
}

test "a bundle can't be withdrawn if that would leave a loop" {
  with_server(() => {
    hana = found_company()
    lift = record(hana, "2027-04-01", [report("dev", "ceo")]).int_at("id")
    invert = record(hana, "2027-06-01", [report("cto", "dev")]).int_at("id")
    expect withdraw(hana, lift).text_at("code") == "reporting_loop"
    expect withdraw(hana, invert).status() == 200 and withdraw(hana, lift).status() == 200
    expect withdraw(hana, lift).text_at("code") == "wrong_status"
    expect hana.get("/chart?on=2028-01-01").json_at("positions")
      == hana.get("/chart").json_at("positions")
  })
}

// ## Openings

test "a bundle can't override what another of its date opens a position with" {
  with_server(() => {
    hana = found_company()
    opening = draft(hana, "2027-04-01", [samples.open("coo", "hq", "ceo")])
    rival = draft(hana, "2027-04-01", [report("coo", "cfo")])
    expect approve(hana, opening).status() == 200

    refused = approve(hana, rival)
    expect refused.status() == 409
    expect refused.json_at("conflict")
      == `{"on":"2027-04-01","problem":{"reason":"contradiction","positions":["coo"]},"bundles":[2,3]}`
    expect hana.get("/bundles/{rival}/check").json_at("conflict") == refused.json_at("conflict")
    expect hana.get("/chart?on=2027-04-01").text_at("positions.2.reports_to") == "ceo"
  })
}

// The department and the position that the test below opens.
fn new_parts(staff: TestClient) -> List<Text> {
  chart = staff.get("/chart?on=2027-03-01")
  [chart.json_at("departments.2"), chart.json_at("positions.2")]
}

test "what a bundle opens is as it would be alone, whatever else is approved for that date" {
  amendments: List<Change> = [
    rename("lab", "Research"),
    retitle("coo", "Chief"),
    move("coo", "eng"),
    report("coo", "cfo"),
  ]
  restatements: List<Change> = [
    rename("lab", "LAB"),
    retitle("coo", "COO"),
    move("coo", "hq"),
    report("coo", "ceo"),
  ]
  (own, is_drafted) = (each(0, 2, 4), each(false, true))
  with_server(() => {
    hana = found_company()
    opening = amendments[..own] + [open_department("lab"), samples.open("coo", "hq", "ceo")]
    expect record(hana, "2027-03-01", opening).status() == 201
    alone = new_parts(hana)

    var accepted = List<Change>()
    for rival in amendments + restatements + [report("coo", none)] {
      reply = if is_drafted {
        approve(hana, draft(hana, "2027-03-01", [rival]))
      } else {
        record(hana, "2027-03-01", [rival])
      }

      expect new_parts(hana) == alone
      if reply.status() < 300 { accepted.push(rival) }
    }

    expect accepted == amendments[..own] + restatements[own..]
  })
}

// ## At once, and with failures

test "of three approvals at once that together make a loop, just two succeed" {
  with_server(() => {
    hana = found_company()
    ids = [
      draft(hana, "2027-04-01", [report("cfo", "cto")]),
      draft(hana, "2027-05-01", [report("cto", "dev"), report("lead", "ceo")]),
      draft(hana, "2027-06-01", [report("dev", "cfo")]),
    ]
    statuses = tasks.map_index(3, i => approve(hana, ids[i]).status())
    expect statuses.sorted() == [200, 200, 409]
    expect hana.get("/chart?on=2027-06-01").status() == 200
  })
}

test "of a withdrawal and an approval that relies on it, at once, just one succeeds" {
  set_time_limit(5m)
  with_server(() => {
    hana = found_company()
    lift = record(hana, "2027-04-01", [report("dev", "ceo")]).int_at("id")
    invert = draft(hana, "2027-06-01", [report("cto", "dev")])
    statuses = race(() => withdraw(hana, lift), () => approve(hana, invert))
    expect statuses.sorted() == [200, 409]

    // The bundles and the chart are as the winner left them.
    saved = [lift, invert].map(id => hana.get("/bundles/{id}").text_at("status"))
    chart = hana.get("/chart?on=2027-06-01")
    bosses = [chart.text_at("positions.2.reports_to"), chart.text_at("positions.3.reports_to")]
    if statuses[0] == 200 {
      expect saved == ["withdrawn", "draft"] and bosses == ["ceo", "lead"]
    } else {
      expect saved == ["approved", "approved"] and bosses == ["dev", "ceo"]
    }
  })
}

test "of two withdrawals at once that together leave a loop, just one succeeds" {
  set_time_limit(5m)
  with_server(() => {
    hana = found_company()

    // Either of these takes dev out from under cto.
    first = record(hana, "2027-04-01", [report("dev", "ceo")]).int_at("id")
    second = record(hana, "2027-05-01", [report("lead", "ceo")]).int_at("id")
    expect record(hana, "2027-06-01", [report("cto", "dev")]).status() == 201
    expect race(() => withdraw(hana, first), () => withdraw(hana, second)).sorted() == [200, 409]
    expect hana.get("/chart?on=2027-06-01").status() == 200
  })
}

test "whatever fails during an approval, the bundle takes effect whole or not at all" {
  set_time_limit(5m)
  with_server(() => {
    hana = found_company()
    id = draft(hana, "2027-03-01", [rename("eng", "Product"), fill("lead", ed)])
    retrying = hana.with_header("idempotency-key", "k")
    _ = simulate(() => approve(retrying, id))

    is_approved = hana.get("/bundles/{id}").text_at("status") == "approved"
    chart = hana.get("/chart")
    expect chart.body.contains("Product") == is_approved
    expect chart.body.contains(`"Ed"`) == is_approved

    expect approve(retrying, id).status() == 200
    expect hana.get("/chart").text_at("positions.4.holder.name") == "Ed"
  })
}

test "whatever fails during a withdrawal, the bundle is taken back whole or not at all" {
  set_time_limit(5m)
  with_server(() => {
    hana = found_company()
    id = record(hana, "2027-03-01", [rename("eng", "Product"), fill("lead", ed)]).int_at("id")
    retrying = hana.with_header("idempotency-key", "k")
    _ = simulate(() => withdraw(retrying, id))

    is_approved = hana.get("/bundles/{id}").text_at("status") == "approved"
    chart = hana.get("/chart")
    expect chart.body.contains("Product") == is_approved
    expect chart.body.contains(`"Ed"`) == is_approved

    expect withdraw(retrying, id).status() == 200
    expect hana.get("/chart").json_at("positions.4.holder") == "null"
  })
}
