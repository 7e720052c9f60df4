// The agencies, fields and proposals that scenes begin with.
import server/scenarios { Reply, TestClient }
import ./clients { admin }
import ./requests {
  add_agency, add_field, add_steward, add_transfer, approve, daily, moving, propose, put_copy,
}

// Adds an agency, and returns its steward.
pub fn join(agency: Str) -> TestClient {
  expect add_agency(agency).status() == 201
  add_steward(agency, agency)
}

// Adds the agency "business" as the source of "address", and returns its steward.
pub fn join_as_source() -> TestClient {
  business = join("business")
  expect add_field(business, "business").status() == 201
  business
}

// Adds an agency that holds a copy of "address", and returns its steward.
pub fn join_with_copy(agency: Str, target: Int = 1440) -> TestClient {
  steward = join(agency)
  expect put_copy(steward, agency, target).status() == 200
  steward
}

// Adds a transfer, approves the copy that it fills, and returns the transfer's id.
pub fn connect(
  sender: Str,
  receiver: Str,
  schedule: [Str] = ["mon 12:00"],
  duration: Int = 30,
) -> Int {
  id = add_transfer(admin(), sender, receiver, schedule, duration).int_at("id")
  expect approve(receiver).status() == 204
  id
}

pub data Stewards { tax: TestClient, health: TestClient, police: TestClient }

// Health copies the address from tax a quarter of an hour too early. Police have no copy. Their
// accounts are 3, 4 and 5.
pub fn add_late_health() -> Stewards {
  _ = join_as_source()
  (tax, health) = (join_with_copy("tax", 1600), join_with_copy("health", 1700))
  _ = connect("business", "tax", daily("02:00").map(due => due[..]), 30)
  _ = connect("tax", "health", daily("02:15").map(due => due[..]), 20)
  Stewards { tax, health, police: join("police") }
}

// The ticket's proposal P, which fills tax before health reads from it.
pub fn propose_earlier(author: TestClient) -> Reply {
  propose(author, reschedule: moving(1, "01:30", 30))
}
