// Teams, approvers and comparisons of two dates.
import json
import keys { KeyChecks }
import server/scenarios { Reply }
import ../main { fake_keys, with_server }
import ../samples { ada, bo, cy, di, ed, fill, rename, report, retitle, vacate }
import ./clients { account, admin, close_sales, found_company, record, small_company_with }

with scenarios
with Keys, KeyChecks = fake_keys()

fn codes(reply: Reply) -> List<Text> {
  json.parse(reply.body).at("positions").items().map(item => item.at("code").text())
}

test "a manager sees the team that's theirs on each day, and nobody else's" {
  with_server(() => {
    hana = found_company()
    manager = account("bo", :manager, bo)
    expect record(hana, "2027-04-01", [report("dev", "cfo")]).status() == 201
    expect record(hana, "2027-05-01", [vacate("cto", bo)]).status() == 201
    expect codes(manager.get("/team")) == ["cto", "dev", "lead"]
    expect codes(manager.get("/team?on=2027-04-01")) == ["cto", "lead"]
    expect manager.get("/team?on=2027-05-01").body
      == `{"on":"2027-05-01","person":2,"head":null,"positions":[]}`

    expect manager.get("/team?person={ada}").status() == 403
    expect codes(hana.get("/team?person={ada}")).size == 5
    expect hana.get("/team").text_at("code") == "no_person"
    expect hana.get("/team?person=99").text_at("code") == "unknown_person"
    expect admin().post("/accounts", `{"name":"x","role":"manager"}`).text_at("code") == "no_person"
  })
}

test "a manager can name themselves but nobody else, to see a team or to compare it" {
  path = each("/team?on=2027-04-01", "/team/compare?from=2026-01-01&to=2027-04-01")
  with_server(() => {
    (_, paul) = (found_company(), account("paul", :planner))
    manager = account("bo", :manager, bo)
    expect codes(manager.get("{path}&person={bo}")) == ["cto", "dev", "lead"]

    // These are their boss, a peer, their own report, someone with no position, and nobody.
    for other in [ada, di, cy, ed, 99] {
      expect manager.get("{path}&person={other}").status() == 403
    }

    expect codes(paul.get("{path}&person={di}")) == ["cfo"]
  })
}

test "a manager finds who approves for a vacant position, but not other teams' plans" {
  with_server(() => {
    hana = found_company()
    (top, other) = (account("ada", :manager, ada), account("di", :manager, di))
    expect record(hana, "2027-04-01", [vacate("cto", bo)]).status() == 201

    now = other.get("/positions/lead/approver")
    expect now.json_at("is_vacant") == "true" and now.text_at("approver.holder.name") == "Bo"

    later = top.get("/positions/lead/approver?on=2027-04-01")
    expect later.text_at("approver.holder.name") == "Ada" and later.json_at("skipped") == `["cto"]`
    expect top.get("/positions/ceo/approver").json_at("approver") == "null"

    hidden = other.get("/positions/lead/approver?on=2027-03-02")
    expect hidden.status() == 404
    expect hidden.body == other.get("/positions/coo/approver?on=2027-03-02").body
  })
}

test "a manager learns who will approve for their team, but not what's planned for that person" {
  with_server(() => {
    hana = found_company()
    manager = account("bo", :manager, bo)
    takeover = [
      samples.open("buyer", "hq", none),
      report("ceo", "buyer"),
      retitle("ceo", "Adviser"),
    ]
    expect record(hana, "2027-03-02", takeover).status() == 201

    path = "/positions/cto/approver?on=2027-03-02"
    expect manager.get(path).json_at("approver") == `{"code":"ceo","holder":{"id":1,"name":"Ada"}}`
    expect hana.get(path).text_at("approver.reports_to") == "buyer"

    // They see the whole position today, and on any date if it's in their team.
    expect manager.get("/positions/cto/approver").json_at("approver")
      == `{"code":"ceo","title":"CEO","department":"hq","reports_to":null,"holder":{"id":1,"name":"Ada"}}`
    expect manager.get("/positions/dev/approver?on=2027-03-02").text_at("approver.title") == "CTO"
  })
}

test "a manager who has left has no team, but can still find today's approvers" {
  with_server(() => {
    _ = small_company_with([("2025-01-01", [vacate("cto", bo)])])
    manager = account("bo", :manager, bo)
    expect manager.get("/team").body == `{"on":"2027-03-01","person":2,"head":null,"positions":[]}`

    today = manager.get("/positions/dev/approver")
    expect today.json_at("skipped") == `["cto"]`
    expect ["code", "title", "holder.name"].map(field => today.text_at("approver.{field}"))
      == ["ceo", "CEO", "Ada"]
    expect manager.get("/positions/dev/history").status() == 404
    expect manager.get("/positions/dev/approver?on=2099-01-01").status() == 404
  })
}

test "a manager learns the codes of the vacant positions that are planned above them" {
  with_server(() => {
    layers = [
      samples.open("unit", "hq", "ceo"),
      samples.open("vp", "hq", "unit"),
      report("cto", "vp"),
    ]
    _ = small_company_with([("2099-01-01", layers)])
    manager = account("bo", :manager, bo)
    found = manager.get("/positions/cto/approver?on=2099-01-01")
    expect found.json_at("skipped") == `["vp","unit"]`
    expect found.json_at("approver") == `{"code":"ceo","holder":{"id":1,"name":"Ada"}}`
    expect manager.get("/positions/vp/approver?on=2099-01-01").status() == 404
  })
}

test "comparing two dates shows what changed in a team, or in the whole chart" {
  with_server(() => {
    hana = found_company()
    manager = account("bo", :manager, bo)
    changes = [
      report("dev", "cfo"),
      fill("lead", ed),
      retitle("cfo", "Treasurer"),
      rename("hq", "Head office"),
    ]
    expect record(hana, "2027-04-01", changes).status() == 201

    team = manager.get("/team/compare?from=2027-03-31&to=2027-04-01")
    expect codes(team) == ["dev", "lead"]
    expect team.text_at("positions.0.before.reports_to") == "lead"
    expect team.json_at("positions.0.after") == "null"
    expect team.text_at("positions.1.after.holder.name") == "Ed"

    whole = hana.get("/chart/compare?from=2027-03-31&to=2027-04-01")
    expect codes(whole) == ["cfo", "dev", "lead"]
    expect whole.text_at("positions.1.after.reports_to") == "cfo"
    expect whole.int_at("departments.size") == 1
    expect whole.text_at("departments.0.after.name") == "Head office"

    expect codes(hana.get("/chart/compare?from=2027-04-01&to=2027-04-01")) == []
    expect hana.get("/chart/compare?from=2027-04-02&to=2027-04-01").status() == 400
  })
}

test "a comparison goes by code, even if another department has it by then" {
  with_server(() => {
    hana = close_sales([("2023-01-01", [samples.open_department("x"), rename("x", "Legal")])])
    compared = hana.get("/chart/compare?from=2021-01-01&to=2024-01-01")
    expect compared.json_at("departments")
      == `[{"code":"x","before":{"code":"x","name":"Sales"},"after":{"code":"x","name":"Legal"}}]`
    expect codes(compared) == ["rep"] and compared.json_at("positions.0.after") == "null"
  })
}
