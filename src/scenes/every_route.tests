// These tests find the routes by themselves, including any that are added later.
import server/access_test { Customer }
import server/request_search
import server/scenarios { TestClient }
import server/test_db
import /src/main { with_server }
import ./helpers/bodies { daily, rescheduling, timing_body, transfer_body }
import ./helpers/clients { admin }
import ./helpers/requests { add_agency, add_field, hand_over }
import ./helpers/setups { join }

with main

// An agency that is the source of one field and holds a copy of another, with a partner.
fn set_up_agency(name: Str) -> Customer {
  (own, partner) = (name.lower_ascii(), "{name.lower_ascii()}-partner")
  (steward, other) = (join(own), join(partner))
  for spare in ["spare", "gone"] { _ = add_field(steward, own, "{own}-{spare}") }
  expect steward.delete("/fields/{own}-gone").status() == 204

  for (source, holder, of_source, of_holder) in [
    (own, partner, steward, other),
    (partner, own, other, steward),
  ] {
    expect add_field(of_source, source, source).status() == 201
    expect of_holder.put("/fields/{source}/copies/{holder}", `{"target_minutes":60}`).status()
      == 200
    body = transfer_body(source, holder, ["mon 12:00"], 5)
    for _ in 0..3 {
      expect of_holder.post("/fields/{source}/transfers", body).status() == 201
    }

    id = of_holder.post("/fields/{source}/transfers", body).int_at("id")
    timing = timing_body(["tue 12:00"], 9)
    expect of_holder.put("/fields/{source}/transfers/{id}", timing).status() == 200
    expect admin().put("/fields/{source}/copies/{holder}/approval", "").status() == 204
  }

  expect add_agency("{own}-third").status() == 201
  for source in ["{own}-third", own] { expect hand_over(admin(), source, own).status() == 200 }

  // The test only tries a second page, or a coordinator's account, if it has been shown one.
  _ = admin().put("/fields/{own}/copies/{own}-third", `{"target_minutes":60}`)
  next = steward.get("/fields/{own}/copies?limit=1").text_at("next")
  expect steward.get("/fields/{own}/copies?after={next}").int_at("items.size") == 1

  // These come after the fields' other changes, which would outdate them. The steward's is agreed
  // in the partner's field, and isn't in their own. The partner's is agreed, but isn't the
  // steward's to apply.
  ready = add_agreed_proposal(steward, steward, partner, own)
  for method in ["DELETE", "PUT"] {
    expect steward.call(method, "{ready}/consents/{own}", "").status() == 204
  }

  withdrawn = add_agreed_proposal(steward, other, own, partner)
  expect other.delete("{withdrawn}/consents/{partner}").status() == 204
  _ = add_agreed_proposal(other, other, own, partner)

  field = "/fields/{own}"
  for list in ["/agencies", "/fields", "/proposals", "{field}/transfers", "{field}/proposals"] {
    after = admin().get("{list}?limit=1").text_at("next")
    expect steward.get("{list}?after={after}").status() == 200
  }

  expect admin().post("/accounts", `{"name":"Mari","role":"coordinator"}`).status() == 201

  Customer {
    people: [steward],
    staff: [admin()],
    never_changes: [
      ([steward], "select * from agency"),
      ([steward], "select id, role, agency, token_hash::text from account"),
      ([steward], "select * from field where source <> {own}"),
      ([steward], "select * from field_copy where agency <> {own}"),
      ([steward], "select * from transfer where receiver <> {own}"),
      ([steward], "select proposal, agency, account from consent where agency <> {own}"),
      (
        [steward],
        "select id, title, changes from proposal where author not in (select id from account where agency = {own})",
      ),
    ],
    refused: [
      (steward, "/accounts/*"),
      (steward, "GET /findings"),
      (steward, "POST /agencies"),
      (steward, "PUT /fields/:field/source"),
      (steward, "/fields/:field/copies/:agency/approval"),
    ],
  }
}

// Proposes each kind of change to the source's field, and returns the proposal's path.
fn add_agreed_proposal(
  author: TestClient,
  of_holder: TestClient,
  source: Str,
  holder: Str,
) -> Text {
  id = author.get("/fields/{source}/transfers").int_at("items.0.id")
  moves = "{rescheduling(id, daily("01:00"), 5)},{rescheduling(id + 1, daily("02:00"), 5)}"
  lists = "\"add\":[{transfer_body(source, holder)}],\"reschedule\":[{moves}],\"remove\":[{id + 2},{id + 3}]"
  made = author.post("/fields/{source}/proposals", "\{\"title\":\"For {holder}\",{lists}}")
  path = "/fields/{source}/proposals/{made.int_at("id")}"
  expect of_holder.put("{path}/consents/{holder}", "").status() == 204
  path
}

// Everyone who is signed in may read the whole register, so only the rules above apply.
test "no route lets a steward change what isn't their agency's" {
  set_time_limit(5m)
  access_test.run(with_server, set_up_agency, [:shared("/*")], read_rows: test_db.rows)
}

test "no request breaks a rule of the database, or panics" (seed: request_search.Seed) {
  set_time_limit(5m)
  request_search.run(with_server, seed, set_up_agency)
}
