// Starts the real server beside an empty database, on a simulated network and clock. A file of
// scenes says `with main` to get these fakes.
import keys { FakeKeys }
import sql
import server/db { Schema }
import server/scenarios { kill, start }
import server/test_db

with scenarios

// The test database accepts any client, so its password is empty.
with Keys, KeyChecks = FakeKeys.with_keys([("DATABASE_URL", "".bytes)])

pub fn with_server(scene: fn()) { with_first_owner("owner", password_of("owner"), scene) }

pub fn with_first_owner(name: Str, password: Str, scene: fn()) {
  test_db.run(main, database.Migrations.steps, settings: owner_settings(name, password), scene)
}

// Starts the server on a database that has had only its first `steps` migrations, and has `rows`.
pub fn with_earlier_database(steps: Size, rows: [Sql], scene: fn()) {
  settings = owner_settings("owner", password_of("owner"))
  test_db.run(main, database.Migrations.steps[..steps], settings: settings, inserts: rows, scene)
}

pub fn owner_settings(name: Str, password: Str) -> List<Text> {
  ["OWNER_NAME={name}", "OWNER_PASSWORD={password}"]
}

pub fn password_of(name: Str) -> Text { "a password for {name}" }

pub fn restart() {
  kill()
  start([])
}

pub fn restart_with_owner(name: Str) { start(owner_settings(name, password_of(name))) }
