// Runs the real server beside an empty database, on a simulated network and clock. A file of scenes
// says `with main` to get these providers. A scene begins on Monday 2027-03-01, at 11:00 in
// Estonia.
import keys { FakeKeys }
import sql
import server/db { Schema }
import server/scenarios { start }
import server/test_db

with scenarios

pub const admin_token: Str = "the admin's token for tests"

// The test database accepts any client, so its password is empty.
with Keys, KeyChecks =
  FakeKeys.with_keys([("DATABASE_URL", "".bytes), ("ADMIN_TOKEN", admin_token.bytes)])

pub fn with_server(scene: fn()) { test_db.run(main, database.Migrations.steps, scene) }

// How many migrations come before the one with each of these names, in src/database.stet.
pub table Upgrade           | earlier_steps: Size {
  admin_has_no_stored_token | 9
  add_field_id              | 14
}

// The database begins as it was just before that migration, with these rows. The server upgrades it
// as it starts.
pub fn with_upgrade(upgrade: Upgrade, rows: [Sql], scene: fn()) {
  test_db.run(main, database.Migrations.steps[..upgrade.earlier_steps], inserts: rows, scene)
}

// Changes or unsets ADMIN_TOKEN for the servers that start from now on.
pub fn set_admin_token(token: Str?) {
  match token {
    some(text) => Keys.put("ADMIN_TOKEN", text)
    none => _ = Keys.known.swap_remove("ADMIN_TOKEN")
  }
}

pub fn restart_with_admin_token(token: Str) {
  set_admin_token(token)
  start([])
}
