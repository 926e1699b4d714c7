// These tests run the real server beside an empty database, on a simulated network and clock. The
// clock starts on 2027-03-01.
import keys { FakeKeys }
import server/db { Schema }
import server/scenarios { anonymous }
import server/test_db
import ./clients { account, admin }

with scenarios

// The test database accepts any client, so its password is empty.
with Keys, KeyChecks =
  FakeKeys.with_keys([("DATABASE_URL", "".bytes), ("ADMIN_TOKEN", clients.admin_token.bytes)])

fn with_server(scene: fn()) { test_db.run(main, database.Migrations.steps, scene) }

// ## Accounts and people

test "only an admin hands out tokens, and one that's replaced or revoked stops working" {
  with_server(() => {
    (hana, paul) = (account("hana", :personnel), account("paul", :planner))
    expect anonymous().get("/accounts").status() == 401
    expect hana.post("/accounts/2/token", "").status() == 403
    expect admin().get("/accounts").text_at("items.2.role") == "planner"

    expect admin().post("/accounts/2/token", "").status() == 201
    expect admin().delete("/accounts/3/token").status() == 204
    expect hana.get("/accounts").status() == 401 and paul.get("/accounts").status() == 401
  })
}

test "personnel staff add and rename people, and planners list them" {
  with_server(() => {
    (hana, paul) = (account("hana", :personnel), account("paul", :planner))
    expect hana.post("/people", `{"name":"Ada"}`).int_at("id") == 1
    expect hana.put("/people/1", `{"name":"Ada King"}`).status() == 200
    expect paul.get("/people").json_at("items") == `[{"id":1,"name":"Ada King"}]`

    expect hana.put("/people/2", `{"name":"Bo"}`).status() == 404
    expect hana.post("/people", `{"name":" "}`).status() == 400
    expect paul.post("/people", `{"name":"Bo"}`).status() == 403
  })
}
