// Helpers for tests that run the real server beside an empty database, on a simulated network and
// clock. The clock starts on 2027-03-01, just after 09:00 UTC.
import json
import keys { FakeKeys }
import server/db { Schema }
import server/scenarios { Reply, TestClient, as_user }
import server/test_db
import ./database
import ./main

const skipper_token: Str = "the skipper's token for tests"

// The test database accepts any client, so its password is empty.
pub fn fake_keys() -> FakeKeys {
  FakeKeys.with_keys([("DATABASE_URL", "".bytes), ("SKIPPER_TOKEN", skipper_token.bytes)])
}

pub fn with_server(scene: fn()) { test_db.run(main.main, database.Migrations.steps, scene) }

fn with_token(name: Str, token: Str) -> TestClient {
  as_user(name).with_header("authorization", "Bearer {token}")
}

pub fn skipper() -> TestClient { with_token("skipper", skipper_token) }

pub fn sign_on(name: Str, role: Str) -> TestClient {
  id = skipper()
    .post("/accounts", json.object().put("name", name).put("role", role).finish())
    .int_at("id")
  with_token(name, skipper().post("/accounts/{id}/token", "").text_at("token"))
}

pub fn new_locker(name: Str) -> Int {
  skipper().post("/lockers", json.object().put("name", name).finish()).int_at("id")
}

pub fn is_refused(reply: Reply, code: Str) -> Bool {
  reply.status() == 409 and reply.text_at("code") == code
}
