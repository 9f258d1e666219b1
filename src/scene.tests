// Helpers for the tests that run the real server beside an empty database, on a simulated network
// and clock. Each scene starts on 2027-03-01, just after 09:00 UTC.
import json
import server/db { Schema }
import server/scenarios { Reply, TestClient, as_user }
import server/test_db
import ./database
import ./main

const admin_token: Str = "the admin's token for tests"

pub fn with_server(scene: fn()) {
  test_db.run(main.main, database.Migrations.steps, settings: ["ADMIN_TOKEN={admin_token}"], scene)
}

pub fn with_token(name: Str, token: Str) -> TestClient {
  as_user(name).with_header("authorization", "Bearer {token}")
}

pub fn admin() -> TestClient { with_token("admin", admin_token) }

pub data User { id: Int, client: TestClient }

pub fn new_user(name: Str, role: Str = "researcher") -> User {
  body = json.object().text("name", name).text("role", role).finish()
  id = admin().post("/people", body).int_at("id")
  User { id, client: with_token(name, admin().post("/people/{id}/token", "").text_at("token")) }
}

// Returns a reply's status, followed by its error's code if it has one.
pub fn outcome(reply: Reply) -> Text {
  if not reply.body.contains(`"code":`) { return "{reply.status()}" }
  "{reply.status()} {reply.text_at("code")}"
}

pub fn new_instrument(name: Str) -> Int {
  admin().post("/instruments", json.object().text("name", name).finish()).int_at("id")
}

pub fn new_mode(instrument: Int, name: Str) -> Int {
  body = json.object().text("name", name).finish()
  admin().post("/instruments/{instrument}/modes", body).int_at("id")
}

pub fn new_grant(holder: User, hours: Int) -> Int {
  body = json.object()
    .text("name", "{holder.client.name}'s grant")
    .int("holder_id", holder.id)
    .int("budget_hours", hours)
  admin().post("/grants", body.finish()).int_at("id")
}
