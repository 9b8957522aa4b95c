// Runs the real server for a test, beside a database of its own, on a simulated network and clock.
// A file of such tests says `with main`.
import keys { FakeKeys }
import sql
import server/db { Schema }
import server/scenarios
import server/test_db

with scenarios

pub const admin_token: Str = "the admin's token for tests"

// The test database accepts any client, so its password is empty.
with Keys, KeyChecks =
  FakeKeys.with_keys([("DATABASE_URL", "".bytes), ("ADMIN_TOKEN", admin_token.bytes)])

pub fn with_server(scene: fn()) { test_db.run(main, database.Migrations.steps, scene) }

// Starts the server on a database that an earlier build left, with these migrations and rows.
pub fn with_upgrade(earlier_steps: [db.Step], inserts: [Sql], scene: fn()) {
  test_db.run(main, earlier_steps, inserts: inserts, scene)
}

// A fast server is ten minutes ahead of the database, whose own now() is hidden by this one.
pub fn with_clocks(is_server_fast: Bool, scene: fn()) {
  if not is_server_fast { return with_server(scene) }

  slow_now: Sql = """
    create or replace function public.now() returns timestamptz language sql stable
    as $$ select pg_catalog.now() - interval '10 minutes' $$
    """
  url = "{test_db.url}&options=-c%20search_path%3Dpublic,pg_catalog"
  test_db.run(
    main,
    database.Migrations.steps,
    settings: ["DATABASE_URL={url}"],
    inserts: [slow_now],
    scene,
  )
}
