// These tests run the real server beside an empty database, on a simulated network and clock.
import json
import keys { FakeKeys }
import server/db { Schema }
import server/scenarios { Reply, TestClient, anonymous, as_user }
import server/test_db

with scenarios

const admin_token: Str = "the admin's token for tests"

// The test database accepts any client, so its password is empty.
with Keys, KeyChecks =
  FakeKeys.with_keys([("DATABASE_URL", "".bytes), ("ADMIN_TOKEN", admin_token.bytes)])

fn with_server(scene: fn()) { test_db.run(main, database.Migrations.steps, scene) }

fn with_token(name: Str, token: Str) -> TestClient {
  as_user(name).with_header("authorization", "Bearer {token}")
}

fn admin() -> TestClient { with_token("admin", admin_token) }

fn is_conflict(reply: Reply, code: Str) -> Bool {
  reply.status() == 409 and reply.text_at("code") == code
}

// ## Agencies

fn add_agency(code: Str) -> Reply {
  admin().post("/agencies", json.object().put("code", code).put("name", "Agency {code}").finish())
}

test "each agency has a code of its own" {
  with_server(() => {
    expect add_agency("tax").status() == 201
    expect is_conflict(add_agency("tax"), "code_taken")
    for code in ["", "Tax", "t/x", "täx"] { expect add_agency(code).status() == 400 }
    expect admin().get("/agencies").json_at("items") == `[{"code":"tax","name":"Agency tax"}]`
    expect anonymous().get("/agencies").status() == 401
  })
}

// ## Accounts

fn add_steward(agency: Str, name: Str) -> TestClient {
  body = json.object().put("name", name).put("role", "steward").put("agency", agency).finish()
  id = admin().post("/accounts", body).int_at("id")
  with_token(name, admin().post("/accounts/{id}/token", "").text_at("token"))
}

// Adds an agency, and returns its steward.
fn join(agency: Str) -> TestClient {
  expect add_agency(agency).status() == 201
  add_steward(agency, agency)
}

test "only coordinators hand out tokens, and a replaced or revoked token stops working" {
  with_server(() => {
    tax = join("tax")
    expect tax.get("/agencies").status() == 200
    expect tax.post("/accounts/2/token", "").status() == 403
    expect tax.post("/accounts", `{"name":"Mari","role":"coordinator"}`).status() == 403
    expect admin().get("/accounts").text_at("items.1.agency") == "tax"

    again = with_token("again", admin().post("/accounts/2/token", "").text_at("token"))
    expect tax.get("/agencies").status() == 401 and again.get("/agencies").status() == 200
    expect admin().delete("/accounts/2/token").status() == 204
    expect again.get("/agencies").status() == 401
  })
}

test "a steward belongs to an agency, and a coordinator to none" {
  with_server(() => {
    _ = add_agency("tax")
    for (body, status) in [
      (`{"name":"Mari","role":"steward"}`, 400),
      (`{"name":"Mari","role":"steward","agency":"navy"}`, 404),
      (`{"name":"Mari","role":"coordinator","agency":"tax"}`, 400),
      (`{"name":"Mari","role":"coordinator"}`, 201),
    ] {
      expect admin().post("/accounts", body).status() == status
    }
  })
}
