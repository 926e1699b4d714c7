// The tests in scenes/ use these to run the real server beside a database of its own, on a
// simulated network and clock. The clock starts on 2027-03-01.
import keys { FakeKeys }
import sql
import server/db { Schema }
import server/test_db
import ./scenes/clients

// The test database accepts any client, so its password is empty.
pub fn fake_keys() -> FakeKeys {
  FakeKeys.with_keys([("DATABASE_URL", "".bytes), ("ADMIN_TOKEN", clients.admin_token.bytes)])
}

pub fn with_server(scene: fn()) { test_db.run(main, database.Migrations.steps, scene) }

// It starts on a database that has had only so many of the migrations, and then these inserts.
pub fn with_upgraded_server(migrations: Int, inserts: [Sql], scene: fn()) {
  test_db.run(main, database.Migrations.steps[..migrations], inserts: inserts, scene)
}
