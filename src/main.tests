// These tests run the real server beside an empty database, on a simulated network and clock.
import json
import keys { FakeKeys }
import server/db { Schema }
import server/scenarios { Reply, TestClient, anonymous, as_user }
import server/test_db

with scenarios

const admin_token: Str = "the admin's token for tests"

// The test database accepts any client, so its password is empty.
with Keys, KeyChecks =
  FakeKeys.with_keys([("DATABASE_URL", "".bytes), ("ADMIN_TOKEN", admin_token.bytes)])

fn with_server(scene: fn()) { test_db.run(main, database.Migrations.steps, scene) }

fn with_token(name: Str, token: Str) -> TestClient {
  as_user(name).with_header("authorization", "Bearer {token}")
}

fn admin() -> TestClient { with_token("admin", admin_token) }

fn is_conflict(reply: Reply, code: Str) -> Bool {
  reply.status() == 409 and reply.text_at("code") == code
}

// ## Agencies

fn add_agency(code: Str) -> Reply {
  admin().post("/agencies", json.object().put("code", code).put("name", "Agency {code}").finish())
}

test "each agency has a code of its own" {
  with_server(() => {
    expect add_agency("tax").status() == 201
    expect is_conflict(add_agency("tax"), "code_taken")
    for code in ["", "Tax", "t/x", "täx"] { expect add_agency(code).status() == 400 }
    expect admin().get("/agencies").json_at("items") == `[{"code":"tax","name":"Agency tax"}]`
    expect anonymous().get("/agencies").status() == 401
  })
}
