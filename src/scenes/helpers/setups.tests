// The agencies, fields and proposals that scenes begin with.
import server/scenarios { Reply, TestClient }
import ./bodies { daily, rescheduling }
import ./clients { admin }
import ./requests { add_agency, add_field, add_steward, add_transfer, approve, propose, put_copy }
import ./saved { run_sql }

// Adds an agency, and returns its steward.
pub fn join(agency: Str) -> TestClient {
  expect add_agency(agency).status() == 201
  add_steward(agency, agency)
}

// Adds the agency "business" as the source of "address", and returns its steward.
pub fn join_as_source() -> TestClient {
  business = join("business")
  expect add_field(business, "business").status() == 201
  business
}

// Adds an agency that holds a copy of "address", and returns its steward.
pub fn join_with_copy(agency: Str, target: Int = 1440) -> TestClient {
  steward = join(agency)
  expect put_copy(steward, agency, target).status() == 200
  steward
}

// Makes the agency the source of 9,999 fields, with the codes "f1", "f2" and so on.
pub fn leave_room_for_one_field(agency: Str) {
  _ = run_sql(
    "insert into field select 'f' || n, 'A field', {agency}::text from generate_series(1, 9999) n"
  )
}

// Adds a transfer, approves the copy that it fills, and returns the transfer's id.
pub fn connect(
  sender: Str,
  receiver: Str,
  schedule: [Text] = ["mon 12:00"],
  duration: Int = 30,
) -> Int {
  id = add_transfer(admin(), sender, receiver, schedule, duration).int_at("id")
  expect approve(receiver).status() == 204
  id
}

pub data Stewards { tax: TestClient, health: TestClient, police: TestClient }

// Transfer 1 fills tax from the source, and transfer 2 fills health from tax a quarter of an hour
// too early. Police have no copy.
pub fn add_late_health() -> Stewards {
  _ = join_as_source()
  (tax, health) = (join_with_copy("tax", 1600), join_with_copy("health", 1700))
  _ = connect("business", "tax", daily("02:00"), 30)
  _ = connect("tax", "health", daily("02:15"), 20)
  Stewards { tax, health, police: join("police") }
}

// Proposes the cure for `add_late_health`: transfer 1 moves to 01:30, so that it fills tax before
// health reads from it. That needs tax's consent.
pub fn propose_earlier(author: TestClient) -> Reply {
  propose(author, reschedule: rescheduling(1, daily("01:30"), 30))
}
