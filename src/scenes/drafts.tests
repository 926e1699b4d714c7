// Saving, editing and discarding drafts.
import json
import keys { KeyChecks }
import random
import tasks
import server/scenarios { TestClient, day, kill, start, wait }
import ../change { Change }
import ../main { fake_keys, with_server }
import ../samples { cy, ed, fill, report, retitle, vacate }
import ./clients {
  account, admin, approve, draft, edit_of, found_company, proposal, race, replan,
  small_company_with, withdraw,
}
import ./replies { holder_on, pages }

with scenarios
with Keys, KeyChecks = fake_keys()

fn draft_is(planner: TestClient, id: Int, revision: Int, changes: List<Change>) -> Bool {
  saved = planner.get("/bundles/{id}")
  saved.int_at("revision") == revision and saved.json_at("changes") == json.encode(changes)
}

test "a planner drafts, edits and discards a bundle, and the chart doesn't change" {
  with_server(() => {
    (hana, paul) = (found_company(), account("paul", :planner))
    before = hana.get("/chart?on=2028-01-01").body
    id = draft(paul, "2027-04-01", [report("dev", "cfo")])
    edited = paul.put("/bundles/{id}", edit_of(1, "2027-05-01", [fill("lead", ed)]))
    expect edited.int_at("revision") == 2 and edited.text_at("effective_on") == "2027-05-01"
    expect paul.get("/bundles/{id}").json_at("changes")
      == `[{"type":"fill_position","position":"lead","person":5}]`
    expect paul.get("/bundles").int_at("items.size") == 2
    expect paul.get("/bundles?status=draft").int_at("items.0.id") == id
    expect paul.get("/bundles?from=2027-05-01").int_at("items.0.id") == id
    expect hana.get("/chart?on=2028-01-01").body == before

    expect paul.delete("/bundles/{id}").status() == 204
    expect paul.delete("/bundles/{id}").status() == 404
  })
}

test "a planner can't touch an approved bundle, or draft for the past" {
  with_server(() => {
    (_, paul) = (found_company(), account("paul", :planner))
    hire = proposal("2027-03-01", [fill("lead", ed)])
    expect paul.put("/bundles/1", hire).text_at("code") == "wrong_status"
    expect paul.delete("/bundles/1").text_at("code") == "wrong_status"
    expect withdraw(paul, 1).status() == 403
    expect paul.post("/records", hire).status() == 403
    expect paul.post("/bundles", hire.replace("03-01", "02-28")).text_at("code") == "date_passed"
    expect paul.post("/bundles", hire).status() == 201
  })
}

test "bundles are listed in pages of 1 to 100, by date and then by id" {
  with_server(() => {
    hana = small_company_with([])
    dates = ["2099-02-01", "2099-02-01", "2099-01-01"]
    expect dates.map(on => draft(hana, on, [retitle("dev", "Analyst")])) == [2, 3, 4]
    expect pages(hana, "/bundles?status=draft&limit=2") == [[4, 2], [3]]
    expect [100, 0, 101].map(limit => hana.get("/bundles?limit={limit}").status())
      == [200, 400, 400]
  })
}

// ## Revisions

test "an edit is only saved over the revision that it names" {
  with_server(() => {
    (hana, paul, on) = (small_company_with([]), account("paul", :planner), "2099-02-01")
    (ceo, cfo, cto) =
      (retitle("ceo", "Chief"), retitle("cfo", "Treasurer"), retitle("cto", "Maker"))
    id = draft(paul, on, [ceo])
    path = "/bundles/{id}"
    expect paul.put(path, proposal(on, [ceo, cto])).status() == 400
    expect paul.put(path, edit_of(1, on, [ceo, cfo])).int_at("revision") == 2

    late = hana.put(path, edit_of(1, on, [ceo, cto]))
    expect late.status() == 409 and late.text_at("code") == "wrong_revision"
    expect hana.put(path, proposal(on, [ceo, cto])).status() == 400
    expect draft_is(paul, id, 2, [ceo, cfo])

    statuses = tasks.map_index(8, i => {
      paul.put(path, edit_of(2, on, [retitle("dev", "Grade {i}")])).status()
    })

    expect statuses.sorted() == [200] + List.filled(7, 409)
    expect draft_is(paul, id, 3, [retitle("dev", "Grade {statuses.find(200) else -1}")])

    expect approve(hana, id, revision: 3).status() == 200
    expect paul.put(path, edit_of(1, on, [ceo])).text_at("code") == "wrong_status"
    for other in ["/bundles", "/records"] {
      expect hana.post(other, edit_of(1, on, [cto])).status() == 400
    }
  })
}

test "an edit's other refusals come before a wrong or a missing revision" {
  revision = each(`"revision":7,`, "")
  with_server(() => {
    hana = found_company()
    id = draft(hana, "2027-04-01", [fill("lead", ed)])
    body = proposal("2027-04-01", [fill("lead", ed)]).replace(`"title"`, revision + `"title"`)
    expect hana.put("/bundles/99", body).status() == 404
    expect hana.put("/bundles/99", body.replace(`"title"`, `"typo":1,"title"`)).status() == 400
    expect hana.put("/bundles/1", body).text_at("code") == "wrong_status"
    expect hana.put("/bundles/{id}", body.replace("04-01", "02-28")).text_at("code")
      == "date_passed"
    expect hana.put("/bundles/{id}", body.replace(":5", ":99")).text_at("code") == "unknown_person"
  })
}

test "whoever edits a draft, from whichever revision, it keeps every change that was accepted" {
  seed = each(1..4)
  with_server(() => {
    planners = [found_company(), account("paul", :planner), admin()]
    var rng = random.new(seed), kept: List<Change> = [retitle("dev", "Grade 0")]
    id = draft(planners[0], "2027-04-01", kept)
    for n in 1..40 {
      // Each revision has one more change than the last. This may name one that's still to come.
      base = kept.size + 1 - rng.below(4)
      changes = kept.first_items(max(base, 0)) + [retitle("dev", "Grade {n}")]
      is_named = rng.below(4) > 0
      body = if is_named {
        edit_of(base, "2027-04-01", changes)
      } else {
        proposal("2027-04-01", changes)
      }

      status = planners[rng.below(3)].put("/bundles/{id}", body).status()
      expect status == if not is_named { 400 } else if base == kept.size { 200 } else { 409 }
      if status == 200 { kept.push(retitle("dev", "Grade {n}")) }
      expect draft_is(planners[0], id, kept.size, kept)
    }
  })
}

test "a draft isn't approved if it was edited unseen, or its date has passed" {
  with_server(() => {
    hana = found_company()
    id = draft(hana, "2027-03-01", [fill("lead", ed)])
    expect hana.put("/bundles/{id}", edit_of(1, "2027-03-01", [vacate("dev", cy)])).status() == 200
    expect approve(hana, id, revision: 1).text_at("code") == "wrong_revision"

    kill()
    wait(day)
    start([])
    expect approve(hana, id, revision: 2).text_at("code") == "date_passed"
  })
}

test "discarding a draft needs no revision, even after another planner's edit" {
  with_server(() => {
    _ = small_company_with([])
    (paul, pia) = (account("paul", :planner), account("pia", :planner))
    id = draft(paul, "2099-02-01", [retitle("dev", "Analyst")])
    edited = pia.put("/bundles/{id}", edit_of(1, "2099-02-01", [retitle("dev", "Clerk")]))
    expect edited.int_at("revision") == 2
    expect paul.delete("/bundles/{id}").status() == 204
    expect paul.get("/bundles/{id}").status() == 404
  })
}

// ## At once

test "of two edits of one revision at once, just one is saved" {
  set_time_limit(5m)
  with_server(() => {
    (hana, paul) = (found_company(), account("paul", :planner))
    id = draft(paul, "2027-04-01", [fill("lead", ed)])
    titles = [retitle("lead", "Chief"), retitle("dev", "Analyst")]
    statuses = race(
      () => hana.put("/bundles/{id}", edit_of(1, "2027-04-01", [titles[0]])),
      () => paul.put("/bundles/{id}", edit_of(1, "2027-04-01", [titles[1]])),
    )
    expect statuses.sorted() == [200, 409]
    expect draft_is(paul, id, 2, [titles[if statuses[0] == 200 { 0 } else { 1 }]])
  })
}

// The edit is harmless, so nothing but the draft's lock can keep it from being approved.
test "of an edit and an approval at once, just one succeeds, so nothing is approved unseen" {
  set_time_limit(5m)
  with_server(() => {
    (hana, paul) = (found_company(), account("paul", :planner))
    id = draft(paul, "2027-04-01", [fill("lead", ed)])
    edited = edit_of(1, "2027-04-01", [retitle("lead", "Chief")])
    statuses = race(() => approve(hana, id), () => paul.put("/bundles/{id}", edited))
    expect statuses.sorted() == [200, 409]

    chart = hana.get("/chart?on=2027-04-01").body
    expect chart.contains(`"Ed"`) == (statuses[0] == 200) and not chart.contains("Chief")
  })
}

test "a replan never approves an edit that's made at the same time" {
  set_time_limit(5m)
  with_server(() => {
    hana = found_company()
    id = draft(hana, "2027-04-01", [fill("lead", ed)])
    edited = edit_of(1, "2027-04-01", [retitle("lead", "Chief")])
    statuses = race(
      () => hana.post("/replans", replan(approve: [id])),
      () => hana.put("/bundles/{id}", edited),
    )
    expect statuses.sorted() == [200, 409]
    expect (holder_on(hana, "2027-04-01", "lead") == "Ed") == (statuses[0] == 200)
  })
}
