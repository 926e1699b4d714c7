// Entering and listing people, and what any request may contain.
import keys { KeyChecks }
import server/scenarios
import ../main { fake_keys, with_server }
import ./clients { account, small_company_with }
import ./replies { pages }

with scenarios
with Keys, KeyChecks = fake_keys()

test "personnel staff add and rename people, and planners list them" {
  with_server(() => {
    (hana, paul) = (account("hana", :personnel), account("paul", :planner))
    expect hana.post("/people", `{"name":"Ada"}`).int_at("id") == 1
    expect hana.put("/people/1", `{"name":"Ada King"}`).status() == 200
    expect paul.get("/people").json_at("items") == `[{"id":1,"name":"Ada King"}]`

    expect hana.put("/people/2", `{"name":"Bo"}`).status() == 404
    expect hana.post("/people", `{"name":" "}`).status() == 400
    expect paul.post("/people", `{"name":"Bo"}`).status() == 403
  })
}

test "people are listed in pages, by id" {
  with_server(() => {
    expect pages(small_company_with([]), "/people?limit=2") == [[1, 2], [3, 4], [5]]
  })
}

test "an unknown name is refused in a body, but ignored in a query" {
  with_server(() => {
    hana = small_company_with([])
    expect hana.post("/people", `{"name": "Flo", "nmae": "Flo"}`).status() == 400
    expect hana.get("/chart?date=2019-01-01").body == hana.get("/chart").body
    expect hana.get("/chart?on=2019-01-01").body
      == `{"on":"2019-01-01","departments":[],"positions":[]}`
  })
}
