// The admin, buyers and suppliers, as clients of the server.
import json
import server/scenarios { Reply, TestClient, as_user }
import /src/main { admin_token }

pub fn with_token(name: Str, token: Str) -> TestClient {
  as_user(name).with_header("authorization", "Bearer {token}")
}

pub fn with_key(client: TestClient, key: Str = "k") -> TestClient {
  client.with_header("idempotency-key", key)
}

pub fn admin() -> TestClient { with_token("admin", admin_token) }

pub fn add_account(by: TestClient, name: Str, role: Str) -> Reply {
  by.post("/accounts", json.object().text("name", name).text("role", role).finish())
}

pub fn post_invitation(id: Int, by: TestClient = admin()) -> Reply {
  by.post("/accounts/{id}/invitation", "")
}

// Whoever holds the invitation or the token that's in the reply.
pub fn holder_of(reply: Reply, field: Str, name: Str = "holder") -> TestClient {
  expect reply.status() == 201
  with_token(name, reply.text_at(field))
}

// Ends the account's token, and returns whoever holds its new invitation.
pub fn invite_again(id: Int) -> TestClient { holder_of(post_invitation(id), "invitation") }

// Returns the client with the token that it gets for its invitation, or for its earlier token.
pub fn exchange(client: TestClient) -> TestClient {
  holder_of(client.post("/token", ""), "token", client.name)
}

fn sign_up(name: Str, role: Str) -> TestClient {
  exchange(holder_of(add_account(admin(), name, role), "invitation", name))
}

pub fn buyer(name: Str) -> TestClient { sign_up(name, "buyer") }

pub fn supplier(name: Str) -> TestClient { sign_up(name, "supplier") }

pub fn id_of(client: TestClient) -> Int { client.get("/me").int_at("id") }
