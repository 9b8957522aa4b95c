// These tests run the real server beside an empty database, on a simulated network and clock.
import json
import keys { FakeKeys }
import server/db { Schema }
import server/scenarios { Reply, TestClient, anonymous, as_user }
import server/test_db

with scenarios

const admin_token: Str = "the admin's token for tests"

// The test database accepts any client, so its password is empty.
with Keys, KeyChecks =
  FakeKeys.with_keys([("DATABASE_URL", "".bytes), ("ADMIN_TOKEN", admin_token.bytes)])

fn with_server(scene: fn()) { test_db.run(main, database.Migrations.steps, scene) }

// ## Accounts

fn with_token(name: Str, token: Str) -> TestClient {
  as_user(name).with_header("authorization", "Bearer {token}")
}

fn admin() -> TestClient { with_token("admin", admin_token) }

fn add_account(by: TestClient, name: Str, role: Str) -> Reply {
  by.post("/accounts", json.object().text("name", name).text("role", role).finish())
}

// Exchanges the invitation in the admin's reply for a token.
fn accept(name: Str, invited: Reply) -> TestClient {
  exchanged = with_token(name, invited.text_at("invitation")).post("/token", "")
  with_token(name, exchanged.text_at("token"))
}

fn supplier(name: Str) -> TestClient { accept(name, add_account(admin(), name, "supplier")) }

fn id_of(client: TestClient) -> Int { client.get("/me").int_at("id") }

test "only the admin adds accounts" {
  with_server(() => {
    added = add_account(admin(), "ann", "buyer")
    expect added.status() == 201 and added.text_at("role") == "buyer"
    expect add_account(accept("ann", added), "bo", "buyer").status() == 403
    expect add_account(anonymous(), "bo", "buyer").status() == 401
    expect add_account(admin(), "bo", "admin").status() == 400
  })
}

test "an invitation is only good for one token" {
  with_server(() => {
    added = add_account(admin(), "sam", "supplier")
    invited = with_token("sam", added.text_at("invitation"))
    expect invited.get("/me").status() == 403
    expect accept("sam", added).get("/me").text_at("name") == "sam"
    expect invited.post("/token", "").status() == 401
    expect admin().post("/token", "").status() == 403
  })
}

test "a new invitation ends the account's token" {
  with_server(() => {
    sam = supplier("sam")
    path = "/accounts/{id_of(sam)}/invitation"
    expect sam.post(path, "").status() == 403
    invited = admin().post(path, "")
    expect sam.get("/me").status() == 401
    expect accept("sam", invited).get("/me").text_at("name") == "sam"
    expect admin().post("/accounts/99/invitation", "").status() == 404
  })
}
