// Handing out tokens and ending them, even while their holders are writing.
import keys { KeyChecks }
import sql
import tasks
import server/scenarios { anonymous, wait }
import server/test_db
import ../main { fake_keys, with_server }
import ../samples { retitle }
import ./clients { account, admin, every_write, found_company, proposal, record }
import ./stored { hold_up, saved_rows }

with scenarios
with Keys, KeyChecks = fake_keys()

test "only an admin hands out tokens, and one that's replaced or revoked stops working" {
  with_server(() => {
    (hana, paul) = (account("hana", :personnel), account("paul", :planner))
    expect anonymous().get("/accounts").status() == 401
    expect hana.post("/accounts/2/token", "").status() == 403
    expect admin().get("/accounts").text_at("items.2.role") == "planner"

    expect admin().post("/accounts/2/token", "").status() == 201
    expect admin().delete("/accounts/3/token").status() == 204
    expect hana.get("/accounts").status() == 401 and paul.get("/accounts").status() == 401
  })
}

test "a revocation that's sent again under its key leaves a newer token alone" {
  with_server(() => {
    _ = account("hana", :personnel)
    retrying = admin().with_header("idempotency-key", "k")
    expect retrying.delete("/accounts/2/token").status() == 204
    expect admin().post("/accounts/2/token", "").status() == 201
    expect retrying.delete("/accounts/2/token").status() == 204
    expect test_db.rows("select id from account where token_hash is not null").size == 1
    expect ["99", "x"].all(id => admin().delete("/accounts/{id}/token").status() == 404)
  })
}

test "an admin can replace and revoke their own token" {
  with_server(() => {
    eve = account("eve", :admin)
    renewed = clients.with_token("eve", eve.post("/accounts/2/token", "").text_at("token"))
    expect eve.get("/accounts").status() == 401
    expect renewed.delete("/accounts/2/token").status() == 204
    expect renewed.get("/accounts").status() == 401
  })
}

test "ADMIN_TOKEN is never said to be revoked or replaced, since it goes on working" {
  with_server(() => {
    for reply in [admin().delete("/accounts/1/token"), admin().post("/accounts/1/token", "")] {
      expect reply.status() == 409 and reply.text_at("code") == "token_is_a_setting"
    }
  })
}

// ## Ending a token that's in use

// Sends these while `lock` is held, and then ends their token, which has to take under a second.
// Returns their statuses.
fn end_token_behind(lock: Sql, requests: [(Text, Text, Text)], ending: Str) -> List<Int> {
  eve = account("eve", :admin)
  before = saved_rows()
  statuses = tasks.map_index(requests.size + 2, i => {
    if requests.get(i) is some((method, path, body)) {
      wait(1s)
      return eve.call(method, path, body).status()
    }

    if i == requests.size {
      hold_up(lock)
      return 0
    }

    wait(2s)
    admin().with_timeout(1s).call(ending, "/accounts/3/token", "").status()
  })

  expect statuses.last() == if ending == "POST" { 201 } else { 204 }
  expect saved_rows() == before
  copy statuses[..requests.size]
}

test "an admin can't get a new token by a request that they began before theirs was revoked" {
  with_server(() => {
    eve = account("eve", :admin)
    statuses = tasks.map_index(2, i => {
      if i == 0 {
        return eve.with_slow_body(400ms).post("/accounts/2/token", `{    }`).status()
      }

      wait(100ms)
      admin().delete("/accounts/2/token").status()
    })

    expect statuses == [401, 204]
  })
}

test "no write is carried out after its token has been revoked or replaced" {
  ending = each("DELETE", "POST")
  with_server(() => {
    hana = found_company()
    writes = every_write(hana)
    eve = account("eve", :admin).with_slow_body(900ms)
    statuses = tasks.map_index(writes.size + 1, i => {
      if writes.get(i) is some((method, path, body)) {
        return eve.call(method, path, body).status()
      }

      wait(300ms)
      admin().call(ending, "/accounts/3/token", "").status()
    })

    expect statuses == writes.map(_ => 401) + [if ending == "POST" { 201 } else { 204 }]
  })
}

test "a token is revoked at once, though hundreds of its records are waiting their turn" {
  with_server(() => {
    _ = found_company()
    spam = proposal("2027-02-01", [retitle("dev", "Spam")])
    flood: List<(Text, Text, Text)> = List.filled(200, ("POST", "/records", spam))
    expect end_token_behind("select from timeline_lock for update", flood, "DELETE")
      == flood.map(_ => 401)
  })
}

test "whatever writes a token has waiting, it's ended at once and none of them is saved" {
  set_time_limit(5m)

  // The most is more than the server has connections or slots for.
  (ending, crowd) = each(("DELETE", 1), ("POST", 3), ("POST", 20), ("DELETE", 70))
  with_server(() => {
    // A lock that held up a write to the accounts would hold up the revocation too.
    writes = every_write(found_company()).filter(write => not write.1.starts_with("/accounts"))
    flood = List.filled_by(crowd * writes.size, i => writes[i % writes.size])
    lock: Sql = "lock table person, bundle in exclusive mode"
    expect end_token_behind(lock, flood, ending) == flood.map(_ => 401)
  })
}

test "reads that have all of the connections don't put off their token's end" {
  ending = each("DELETE", "POST")
  with_server(() => {
    _ = found_company()
    flood: List<(Text, Text, Text)> = List.filled(40, ("GET", "/chart", ""))
    _ = end_token_behind("lock table position_record", flood, ending)
  })
}

test "a write that races its token's revocation is saved before that's answered, or not at all" {
  set_time_limit(5m)
  with_server(() => {
    hana = found_company()
    seen = simulate(only: [:slow], () => tasks.map_index(2, i => {
      if i == 0 {
        return "{record(hana, "2027-02-01", [retitle("dev", "Spam")]).status()}"
      }

      expect admin().delete("/accounts/2/token").status() == 204
      "{test_db.rows("select id from bundle").size}"
    }))

    expect seen == ["201", "2"] or seen == ["401", "1"]
    expect seen[1] == "{test_db.rows("select id from bundle").size}"
  })
}
