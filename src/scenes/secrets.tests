// What a manager can't tell.
import keys { KeyChecks }
import server/scenarios
import server/two_worlds
import ../main { fake_keys, with_server }
import ../samples { bo, cy, di, ed, fill, move, rename, report, retitle, vacate }
import ./clients { account, approve, draft, edit_of, found_company, record }

with scenarios
with Keys, KeyChecks = fake_keys()

// `two_worlds` plays this with the secret and without it. It compares the manager's replies here,
// and then to every route, including any that's added later.
test "a manager can't tell that there's a draft, or what's approved for other teams" {
  set_time_limit(20m)
  two_worlds.run(with_server, worlds => {
    hana = found_company()
    manager = account("bo", :manager, bo)

    // Bo may know that dev leaves his team, but not what becomes of it.
    expect record(hana, "2027-03-03", [report("dev", "ceo")]).status() == 201
    _ = worlds.secretly(owner: hana, outsiders: [manager], () => {
      _ = draft(hana, "2027-03-02", [vacate("cto", bo), report("dev", "cfo")])
      expect record(hana, "2027-03-03", [retitle("dev", "Aide"), vacate("dev", cy)]).status() == 201
      record(hana, "2027-03-02", [
        rename("hq", "Head office"),
        samples.open("coo", "hq", "ceo"),
        fill("coo", ed),
        vacate("cfo", di),
        samples.close("cfo"),
        samples.open("chair", "hq", none),
        report("ceo", "chair"),
        retitle("ceo", "Adviser"),
        move("ceo", "eng"),
      ])
    })

    // The draft's id is 3.
    _ = approve(manager, 3)
    _ = manager.put("/bundles/3", edit_of(1, "2027-03-02", [retitle("dev", "Aide")]))

    // Both are for tomorrow, the first day that's hidden.
    for whose in ["", "&person={di}"] {
      _ = manager.get("/team?on=2027-03-02{whose}")
      _ = manager.get("/team/compare?from=2027-03-01&to=2027-03-02{whose}")
    }

    for code in ["ceo", "cfo", "chair", "coo", "cto", "dev", "lead"] {
      _ = manager.get("/positions/{code}/approver?on=2027-03-02")
      _ = manager.get("/positions/{code}/history")
    }
  })
}
