// Adding agencies and accounts.
import server/scenarios { anonymous }
import /src/main { with_server }
import ./helpers/clients { admin, is_conflict }
import ./helpers/requests { add_agency }

with main

test "each agency has a code of its own" {
  with_server(() => {
    expect add_agency("tax").status() == 201
    expect is_conflict(add_agency("tax"), "code_taken")
    for code in ["", "Tax", "t/x", "täx"] { expect add_agency(code).status() == 400 }
    expect admin().get("/agencies").json_at("items") == `[{"code":"tax","name":"Agency tax"}]`
    expect anonymous().get("/agencies").status() == 401
  })
}

test "a steward belongs to an agency, and a coordinator to none" {
  with_server(() => {
    _ = add_agency("tax")
    for (body, status) in [
      (`{"name":"Mari","role":"steward"}`, 400),
      (`{"name":"Mari","role":"steward","agency":"navy"}`, 404),
      (`{"name":"Mari","role":"coordinator","agency":"tax"}`, 400),
      (`{"name":"Mari","role":"coordinator"}`, 201),
    ] {
      expect admin().post("/accounts", body).status() == status
    }
  })
}
