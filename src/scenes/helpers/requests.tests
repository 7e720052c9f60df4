// A helper for each request that several files make. They're about the field "address", and are
// sent by the admin, unless they're told otherwise.
import json
import server/scenarios { Reply, TestClient }
import ./bodies { timing_body, transfer_body }
import ./clients { admin, with_token }
import ./saved { account_named }

// ## Agencies and accounts

pub fn add_agency(code: Str) -> Reply {
  admin().post("/agencies", json.object().put("code", code).put("name", "Agency {code}").finish())
}

// Adds that agency's steward, or else a coordinator, and returns the account's id.
pub fn add_account(name: Str, agency: Str?) -> Int {
  named = json.object().put("name", name)
  body = match agency {
    some(own) => named.put("role", "steward").put("agency", own)
    none => named.put("role", "coordinator")
  }

  admin().post("/accounts", body.finish()).int_at("id")
}

pub fn token_path(name: Str) -> Text { "/accounts/{account_named(name)}/token" }

pub fn with_new_token(name: Str, id: Int) -> TestClient {
  with_token(name, admin().post("/accounts/{id}/token", "").text_at("token"))
}

pub fn add_steward(agency: Str, name: Str) -> TestClient {
  with_new_token(name, add_account(name, agency))
}

// ## Fields

pub fn add_field(steward: TestClient, source: Str, code: Str = "address") -> Reply {
  body = json.object().put("code", code).put("name", "Business address").put("source", source)
  steward.post("/fields", body.finish())
}

pub fn hand_over(caller: TestClient, agency: Str = "registry", field: Str = "address") -> Reply {
  caller.put("/fields/{field}/source", json.object().put("agency", agency).finish())
}

pub fn source_of(field: Str) -> Text { admin().get("/fields/{field}").text_at("source") }

// ## Copies

pub fn put_copy(steward: TestClient, agency: Str, target: Int = 1440) -> Reply {
  steward.put(
    "/fields/address/copies/{agency}",
    json.object().put("target_minutes", target).finish(),
  )
}

pub fn approve(agency: Str) -> Reply { admin().put("/fields/address/copies/{agency}/approval", "") }

pub fn withdraw_approval(agency: Str) -> Reply {
  admin().delete("/fields/address/copies/{agency}/approval")
}

pub fn copies_listed() -> Text { admin().get("/fields/address/copies").json_at("items") }

// ## Transfers

pub fn add_transfer(
  steward: TestClient,
  sender: Str,
  receiver: Str,
  schedule: [Text] = ["mon 12:00"],
  duration: Int = 30,
) -> Reply {
  steward.post("/fields/address/transfers", transfer_body(sender, receiver, schedule, duration))
}

pub fn put_timing(id: Int, schedule: [Text], minutes: Int) -> Reply {
  admin().put("/fields/address/transfers/{id}", timing_body(schedule, minutes))
}

pub fn remove_transfer(id: Int) -> Reply { admin().delete("/fields/address/transfers/{id}") }
pub fn transfers_listed() -> Reply { admin().get("/fields/address/transfers") }

// ## Proposals

// Each list is given as the JSON between its brackets, and is left out if that's empty.
pub fn propose(author: TestClient, add: Str = "", reschedule: Str = "", remove: Str = "") -> Reply {
  var body = `{"title":"A cure"`
  for (name, entries) in [("add", add), ("reschedule", reschedule), ("remove", remove)] {
    if not entries.is_empty() { body.add(",\"{name}\":[{entries}]") }
  }

  author.post("/fields/address/proposals", body + "}")
}

pub fn path_of(proposal: Reply) -> Text { "/fields/address/proposals/{proposal.int_at("id")}" }
pub fn status_of(proposal: Reply) -> Text { admin().get(path_of(proposal)).text_at("status") }
pub fn proposals_listed() -> Reply { admin().get("/fields/address/proposals") }

pub fn consent(caller: TestClient, proposal: Reply, agency: Str) -> Reply {
  caller.put("{path_of(proposal)}/consents/{agency}", "")
}

pub fn withdraw_consent(caller: TestClient, proposal: Reply, agency: Str) -> Reply {
  caller.delete("{path_of(proposal)}/consents/{agency}")
}

pub fn waiting_for(proposal: Reply) -> Text {
  admin().get(path_of(proposal)).json_at("waiting_for")
}

// Returns the ids in the caller's `GET /proposals`.
pub fn waiting_on(caller: TestClient) -> List<Int> {
  listed = caller.get("/proposals")
  List.filled_by(listed.int_at("items.size"), at => listed.int_at("items.{at}.id"))
}

pub fn apply(caller: TestClient, proposal: Reply) -> Reply {
  caller.post("{path_of(proposal)}/apply", "")
}

// ## Forecasts, findings and impacts

pub fn forecast(corrected_at: Str) -> Reply {
  admin().get("/fields/address/forecast?corrected_at={corrected_at.percent_encode()}")
}

// Each takes the path of a field or of a proposal.
pub fn forecast_under(path: Str) -> Reply {
  admin().get("{path}/forecast?corrected_at=2027-01-12T10:00:00Z")
}

pub fn findings_under(path: Str) -> Reply {
  admin().get("{path}/findings?from=2027-01-11T00:00:00Z&weeks=4")
}

pub fn impact_of(proposal: Reply) -> Reply {
  admin().get("{path_of(proposal)}/impact?from=2027-01-11T00:00:00Z&weeks=4")
}

// Returns the JSON that's expected for one side of an impact.
pub fn side(delay: Str, meets_target: Bool, overwritten_by: Str = "") -> Text {
  "\{\"worst_delay_minutes\":{delay},\"meets_target\":{meets_target},\"overwritten_by\":[{overwritten_by}]}"
}

// Returns the JSON that's expected for one of an impact's copies.
pub fn difference(agency: Str, before: Str, after: Str) -> Text {
  "\{\"agency\":\"{agency}\",\"before\":{before},\"after\":{after}}"
}
