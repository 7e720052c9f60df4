// A request to each route that writes, for the rules that all of them have to keep.
import server/scenarios
import ./bodies { rescheduling, timing_body, transfer_body }

// A test that gives it an account of its own uses a steward of that agency, or else a coordinator.
pub data Write { method: Str, path: Str, body: Str = "\{}", steward_of: Str? = none }

// At least one for each route that writes. Each works after those before it, in a scene that begins
// with `join("tax")`, whose steward is account 2.
pub const writes: List<Write> = [
  Write { method: "POST", path: "/agencies", body: `{"code":"roads","name":"Roads"}` },
  Write { method: "POST", path: "/accounts", body: `{"name":"Jaan","role":"coordinator"}` },
  Write { method: "POST", path: "/accounts/2/token" },
  Write { method: "DELETE", path: "/accounts/2/token" },
  Write {
    method: "POST",
    path: "/fields",
    body: `{"code":"debt","name":"Debt","source":"tax"}`,
    steward_of: "tax",
  },
  Write { method: "PUT", path: "/fields/debt/source", body: `{"agency":"roads"}` },
  Write { method: "PUT", path: "/fields/debt/source", body: `{"agency":"tax"}` },
  Write {
    method: "PUT",
    path: "/fields/debt/copies/roads",
    body: `{"target_minutes":60}`,
    steward_of: "roads",
  },
  Write {
    method: "POST",
    path: "/fields/debt/transfers",
    body: transfer_body("tax", "roads", ["mon 12:00"], 5),
    steward_of: "roads",
  },
  Write {
    method: "PUT",
    path: "/fields/debt/transfers/1",
    body: timing_body(["tue 12:00"], 5),
    steward_of: "roads",
  },
  Write { method: "PUT", path: "/fields/debt/copies/roads/approval" },
  Write { method: "DELETE", path: "/fields/debt/copies/roads/approval" },
  Write {
    method: "POST",
    path: "/fields/debt/proposals",
    body: `{"title":"Stop","remove":[1]}`,
    steward_of: "tax",
  },
  Write { method: "PUT", path: "/fields/debt/proposals/1/consents/roads", steward_of: "roads" },
  Write { method: "DELETE", path: "/fields/debt/proposals/1/consents/roads", steward_of: "roads" },
  Write { method: "DELETE", path: "/fields/debt/proposals/1" },
  Write {
    method: "POST",
    path: "/fields/debt/proposals",
    body: `{"title":"Later","reschedule":[` + rescheduling(1, ["wed 12:00"], 5) + "]}",
  },
  Write { method: "PUT", path: "/fields/debt/proposals/2/consents/roads" },
  Write { method: "POST", path: "/fields/debt/proposals/2/apply" },
  Write { method: "DELETE", path: "/fields/debt/transfers/1", steward_of: "roads" },
  Write { method: "DELETE", path: "/fields/debt/copies/roads", steward_of: "roads" },
  Write { method: "DELETE", path: "/fields/debt", steward_of: "tax" },
]

pub fn expect_a_write_for_each_route() {
  for (method, route) in scenarios.served_routes() {
    expect method == "GET"
      or writes.any(write => write.method == method and fits(write.path, route))
  }
}

fn fits(path: Str, route: Str) -> Bool {
  (given, wanted) = (path.split('/').list(), route.split('/').list())
  given.size == wanted.size
    and List
      .filled_by(given.size, at => wanted[at].starts_with(":") or wanted[at] == given[at])
      .all(fit => fit)
}
