// Names and bodies that a route doesn't take (rule 14).
import server/scenarios { Reply, anonymous }
import /src/main { with_server }
import ./helpers/clients { admin, is_conflict, with_key }
import ./helpers/requests {
  apply, consent, copies_listed, path_of, put_copy, status_of, waiting_for, withdraw_approval,
}
import ./helpers/saved { everything_saved }
import ./helpers/setups { add_late_health, join, propose_earlier }
import ./helpers/writes { expect_a_write_for_each_route, writes }

with main

fn is_unknown_name(reply: Reply, name: Str) -> Bool {
  reply.status() == 400
    and reply.text_at("code") == "unknown_name"
    and reply.text_at("field") == name
}

test "a body that says no neither consents nor approves" {
  with_server(() => {
    tax = add_late_health().tax
    (proposal, retrying) = (propose_earlier(tax), with_key(tax, "A"))
    path = "{path_of(proposal)}/consents/tax"
    expect is_unknown_name(retrying.put(path, `{"consent": false}`), "consent")
    expect retrying.put(path, "false").status() == 400
    expect waiting_for(proposal) == `["tax"]` and is_conflict(apply(tax, proposal), "not_agreed")
    expect retrying.put(path, "").status() == 204 and waiting_for(proposal) == "[]"

    _ = withdraw_approval("health")
    (approval, unapproved) = ("/fields/address/copies/health/approval", copies_listed())
    expect is_unknown_name(admin().put(approval, `{"is_approved": false}`), "is_approved")
    expect copies_listed() == unapproved
    expect admin().put(approval, `{}`).status() == 204 and copies_listed() != unapproved
  })
}

test "a write that asks for a dry run isn't made" {
  with_server(() => {
    tax = add_late_health().tax
    proposal = propose_earlier(tax)
    _ = consent(tax, proposal, "tax")

    path = "{path_of(proposal)}/apply"
    expect is_unknown_name(tax.post("{path}?dry_run=1", ""), "dry_run")
    expect anonymous().post("{path}?dry_run=1", "").status() == 401
    expect is_unknown_name(tax.post(path, `{"dry_run": true}`), "dry_run")
    expect is_unknown_name(admin().delete("/fields/address/transfers/2?dry_run=1"), "dry_run")
    expect status_of(proposal) == "open" and apply(tax, proposal).status() == 200
  })
}

test "a forecast or findings with a misspelled query isn't answered for another time" {
  with_server(() => {
    (tax, field) = (add_late_health().tax, "/fields/address")
    for name in ["correctedAt", "from"] {
      expect is_unknown_name(tax.get("{field}/forecast?{name}=2027-01-12T10:00:00Z"), name)
    }

    expect is_unknown_name(tax.get("{field}/findings?week=4"), "week")
    for name in ["corrected_at", "corrected%5Fat", "&corrected_at"] {
      expect tax.get("{field}/forecast?{name}=2027-01-12T10:00:00Z").text_at("copies.1.settles_at")
        == "2027-01-13T02:30:00+02:00"
    }

    expect admin().get("/findings?from=2027-01-11T00:00:00Z&weeks=4&limit=1").status() == 200
    expect anonymous().get("/healthz?probe=1").status() == 200
  })
}

test "an unknown name is refused after a coordinator's route's 403, and before any other refusal" {
  with_server(() => {
    tax = add_late_health().tax
    (retrying, copies, target) =
      (with_key(tax, "A"), "/fields/address/copies", `{"target_minutes":91}`)
    expect put_copy(retrying, "tax", 90).status() == 200

    expect tax.put("{copies}/tax/approval?x=1", "").status() == 403
    expect is_unknown_name(tax.put("{copies}/health?x=1", target), "x")
    expect is_unknown_name(tax.get("/fields/nothing?x=1"), "x")
    expect is_unknown_name(retrying.put("{copies}/tax?x=1", target), "x")
    expect is_conflict(retrying.put("{copies}/tax", target), "key_reused")
  })
}

// Returns the names that README.md gives for the route's query.
fn query_names_of(method: Str, path: Str) -> List<Text> {
  if method != "GET" { return [] }
  if path == "/findings" { return ["from", "weeks", "limit", "after"] }
  match path.cut_last('/').1 else "" {
    "forecast" => ["corrected_at"]
    "findings" | "impact" => ["from", "weeks"]
    "agencies" | "accounts" | "fields" | "copies" | "transfers" | "proposals" => ["limit", "after"]
    else => []
  }
}

// Spoils a valid request in each way, and then sends it as it is, all with one key.
fn expect_takes_no_more(method: Str, path: Str, body: Str, key: Str) {
  (caller, saved) = (with_key(admin(), key), everything_saved())
  for name in [
    "corrected_at", "from", "weeks", "limit", "after", "field", "id", "agency", "Limit",
  ] {
    if not query_names_of(method, path).has(name) {
      expect is_unknown_name(caller.call(method, "{path}?{name}=1", body), name)
    }
  }

  taken = query_names_of(method, path).map(name => match name {
    "weeks" | "limit" => "{name}=1&"
    else => "{name}=&"
  })

  target = "{path}?{taken.join("")}"
  expect is_unknown_name(caller.call(method, "{target}dry%20run", body), "dry run")

  spoiled = if body == `{}` { `{"limit":1}` } else { `{"limit":1,` + body[1..] }
  for sender in [caller, caller.with_slow_body(1s)] {
    expect is_unknown_name(sender.call(method, path, spoiled), "limit")
  }

  for other in ["false", "null", "[]", `""`, " ", `{}{}`] {
    expect caller.call(method, path, other).status() == 400
  }

  expect caller.call(method, path, "consent=false", :form).status() == 400
  expect anonymous().call(method, "{path}?dry_run=1", spoiled).status() == 401
  expect everything_saved() == saved
  expect caller.call(method, target, body).status() < 300
}

test "no write succeeds with a name or a body that its route doesn't take, or uses up its key" {
  set_time_limit(120s)
  with_server(() => {
    _ = join("tax")
    expect_a_write_for_each_route()
    for at, write in writes {
      expect_takes_no_more(write.method, write.path, write.body, "{at}")
    }
  })
}

test "no read succeeds with a name or a body that its route doesn't take" {
  set_time_limit(120s)
  with_server(() => {
    _ = propose_earlier(add_late_health().tax)
    for (method, route) in scenarios.served_routes() {
      if method != "GET" or route == "/healthz" { continue }
      path = route.replace(":field", "address").replace(":id", "1")
      expect_takes_no_more(method, path, `{}`, "A")
    }
  })
}
