// These tests run the real server beside an empty database, on a simulated network and clock.
import json
import keys { FakeKeys }
import tasks
import server/db { Schema }
import server/scenarios { Reply, TestClient, anonymous, as_user }
import server/test_db

with scenarios

const admin_token: Str = "the admin's token for tests"

// The test database accepts any client, so its password is empty.
with Keys, KeyChecks =
  FakeKeys.with_keys([("DATABASE_URL", "".bytes), ("ADMIN_TOKEN", admin_token.bytes)])

fn with_server(scene: fn()) { test_db.run(main, database.Migrations.steps, scene) }

fn with_token(name: Str, token: Str) -> TestClient {
  as_user(name).with_header("authorization", "Bearer {token}")
}

fn admin() -> TestClient { with_token("admin", admin_token) }

fn is_conflict(reply: Reply, code: Str) -> Bool {
  reply.status() == 409 and reply.text_at("code") == code
}

// ## Agencies

fn add_agency(code: Str) -> Reply {
  admin().post("/agencies", json.object().put("code", code).put("name", "Agency {code}").finish())
}

test "each agency has a code of its own" {
  with_server(() => {
    expect add_agency("tax").status() == 201
    expect is_conflict(add_agency("tax"), "code_taken")
    for code in ["", "Tax", "t/x", "täx"] { expect add_agency(code).status() == 400 }
    expect admin().get("/agencies").json_at("items") == `[{"code":"tax","name":"Agency tax"}]`
    expect anonymous().get("/agencies").status() == 401
  })
}

// ## Accounts

fn add_steward(agency: Str, name: Str) -> TestClient {
  body = json.object().put("name", name).put("role", "steward").put("agency", agency).finish()
  id = admin().post("/accounts", body).int_at("id")
  with_token(name, admin().post("/accounts/{id}/token", "").text_at("token"))
}

// Adds an agency, and returns its steward.
fn join(agency: Str) -> TestClient {
  expect add_agency(agency).status() == 201
  add_steward(agency, agency)
}

test "only coordinators hand out tokens, and a replaced or revoked token stops working" {
  with_server(() => {
    tax = join("tax")
    expect tax.get("/agencies").status() == 200
    expect tax.post("/accounts/2/token", "").status() == 403
    expect tax.post("/accounts", `{"name":"Mari","role":"coordinator"}`).status() == 403
    expect admin().get("/accounts").text_at("items.1.agency") == "tax"

    again = with_token("again", admin().post("/accounts/2/token", "").text_at("token"))
    expect tax.get("/agencies").status() == 401 and again.get("/agencies").status() == 200
    expect admin().delete("/accounts/2/token").status() == 204
    expect again.get("/agencies").status() == 401
  })
}

test "a steward belongs to an agency, and a coordinator to none" {
  with_server(() => {
    _ = add_agency("tax")
    for (body, status) in [
      (`{"name":"Mari","role":"steward"}`, 400),
      (`{"name":"Mari","role":"steward","agency":"navy"}`, 404),
      (`{"name":"Mari","role":"coordinator","agency":"tax"}`, 400),
      (`{"name":"Mari","role":"coordinator"}`, 201),
    ] {
      expect admin().post("/accounts", body).status() == status
    }
  })
}

// ## Fields

fn add_field(steward: TestClient, source: Str, code: Str = "address") -> Reply {
  body = json.object().put("code", code).put("name", "Business address").put("source", source)
  steward.post("/fields", body.finish())
}

test "only an agency's steward or a coordinator registers it as a source, or removes its field" {
  with_server(() => {
    (business, tax) = (join("business"), join("tax"))
    expect add_field(tax, "business").status() == 403
    expect add_field(admin(), "navy").status() == 404
    expect add_field(business, "business").status() == 201
    expect add_field(admin(), "tax", "debt").status() == 201
    expect tax.get("/fields/address").text_at("source") == "business"

    expect tax.delete("/fields/address").status() == 403
    expect business.delete("/fields/address").status() == 204
    expect tax.get("/fields/address").status() == 404
    expect tax.get("/fields").int_at("items.size") == 1
  })
}

test "when two agencies claim a field at once, only one becomes its source" {
  with_server(() => {
    codes: List<Text> = ["business", "tax"]
    stewards = codes.map(code => join(code))
    statuses = tasks.map_index(2, i => add_field(stewards[i], codes[i]).status())
    expect statuses.sorted() == [201, 409]
  })
}

// ## Copies

fn put_copy(steward: TestClient, agency: Str, target: Int = 1440) -> Reply {
  steward.put(
    "/fields/address/copies/{agency}",
    json.object().put("target_minutes", target).finish(),
  )
}

// Adds the agency "business" as the source of "address", and returns its steward.
fn join_as_source() -> TestClient {
  business = join("business")
  expect add_field(business, "business").status() == 201
  business
}

test "a steward says how fresh their own copy must be, and nobody else's" {
  with_server(() => {
    (business, tax) = (join_as_source(), join("tax"))
    expect put_copy(business, "tax").status() == 403
    for target in [0, 52 * 7 * 1440 + 1] { expect put_copy(tax, "tax", target).status() == 400 }
    expect put_copy(tax, "tax", 60).status() == 200
    expect put_copy(tax, "tax", 90).int_at("target_minutes") == 90
    expect business.get("/fields/address/copies").int_at("items.0.target_minutes") == 90

    expect business.delete("/fields/address/copies/tax").status() == 403
    expect tax.delete("/fields/address/copies/tax").status() == 204
    expect tax.delete("/fields/address/copies/tax").status() == 404
  })
}

test "a source holds no copy, and stays while it has copies" {
  with_server(() => {
    (business, tax) = (join_as_source(), join("tax"))
    expect is_conflict(put_copy(business, "business"), "writes_to_source")
    _ = put_copy(tax, "tax")
    expect is_conflict(business.delete("/fields/address"), "still_copied")
  })
}
