// Looks at the database, and writes to it, behind the server's back.
import json
import sql
import server/db
import server/scenarios { wait }
import server/test_db

// All that a replan may write.
pub fn timeline_rows() -> Text {
  json.encode([
    test_db.rows("select * from bundle order by id"),
    test_db.rows("select * from department_record order by code, starts_on"),
    test_db.rows("select * from position_record order by code, starts_on"),
  ])
}

// All but account 3, whose token is the one that's ended.
pub fn saved_rows() -> Text {
  timeline_rows() + json.encode([
    test_db.rows("select * from person order by id"),
    test_db.rows("select id, token_hash::text from account where id <> 3 order by id"),
  ])
}

// Whether these statements can be committed together, by a route with a bug or by another program.
pub fn can_commit(statements: [Sql], by_foreign_key: Bool = false) -> Bool {
  with db.Pool = db.new_pool(), db.Db = test_db.of_scene() {
    db.transaction(tx => {
      for statement in statements { tx.execute(db.unchecked(statement)) }
    }) catch e {
      if by_foreign_key {
        expect e.cause is :foreign_key(_)
      } else {
        expect e.cause is :constraint(_) | :rejected  // a trigger of ours, or a rule of db_rules
      }

      return false
    }
  }

  true
}

// Keeps a lock for 10 s, as someone else's long write would.
pub fn hold_up(lock: Sql) {
  var other = test_db.of_scene()
  other.idle_transaction_timeout = none
  with db.Pool = db.new_pool(), db.Db = other {
    db.transaction_no_retry(tx => {
      _ = tx.execute_and_count(db.unchecked(lock))
      wait(10s)
    })
  }
}
