// Making and deleting proposals, and what outdates one.
import tasks
import /src/main { with_server }
import ./helpers/bodies { daily, rescheduling, transfer_body }
import ./helpers/clients { admin, is_conflict }
import ./helpers/requests {
  add_field, add_steward, add_transfer, approve, path_of, proposals_listed, propose, put_copy,
  put_timing, remove_transfer, status_of, withdraw_approval,
}
import ./helpers/saved { account_named, run_sql, saved_rows }
import ./helpers/setups {
  Stewards, add_late_health, join, join_as_source, join_with_copy, propose_earlier,
}

with main

test "anyone may propose and read a change to any transfer, and only its author deletes it" {
  with_server(() => {
    Stewards { tax, health, police } = add_late_health()
    saved = saved_rows()
    first =
      propose(police, transfer_body("business", "health"), rescheduling(1, daily("01:30"), 30), "2")
    expect first.status() == 201 and saved_rows() == saved
    expect (first.text_at("title"), first.int_at("author")) == ("A cure", account_named("police"))
    expect first.json_at("add") == `[{"id":3,` + transfer_body("business", "health")[1..] + "]"
    expect first.json_at("reschedule") == "[{rescheduling(1, daily("01:30"), 30)}]"
    expect first.json_at("remove") == "[2]" and first.text_at("status") == "open"
    expect tax.get(path_of(first)).body == first.body

    second = propose_earlier(health)
    expect second.json_at("add") == "[]" and second.json_at("remove") == "[]"
    page = tax.get("/fields/address/proposals?limit=1")
    expect page.json_at("items") == "[{first.body}]"
    expect tax.get("/fields/address/proposals?after={page.text_at("next")}").json_at("items")
      == "[{second.body}]"

    for other in [tax, add_steward("police", "Mari")] {
      expect other.delete(path_of(first)).status() == 403
    }

    expect police.delete(path_of(first)).status() == 204
    expect police.get(path_of(first)).status() == 404
    expect admin().delete(path_of(second)).status() == 204
  })
}

test "a proposal belongs to one field, and goes when that is removed" {
  with_server(() => {
    (business, tax) = (join_as_source(), join_with_copy("tax"))
    expect propose(tax, transfer_body("business", "tax")).status() == 201
    expect tax.get("/fields/debt/proposals").status() == 404
    _ = add_field(tax, "tax", "debt")
    expect tax.get("/fields/debt/proposals").json_at("items") == "[]"
    expect tax.get("/fields/debt/proposals/1").status() == 404
    expect tax.delete("/fields/debt/proposals/1").status() == 404

    _ = tax.delete("/fields/address/copies/tax")
    expect business.delete("/fields/address").status() == 204
    _ = add_field(business, "business")
    expect proposals_listed().json_at("items") == "[]"
  })
}

test "a proposal is judged by its result alone, and one that's refused isn't listed" {
  with_server(() => {
    health = add_late_health().health
    _ = join_with_copy("roads")
    move = rescheduling(2, daily("03:00"), 20)
    for refused in [
      propose(health),
      propose(health, reschedule: move, remove: "2"),
      propose(health, reschedule: "{move},{move}"),
      propose(health, remove: "2,2"),
      propose(health, transfer_body("tax", "tax")),
      propose(health, transfer_body("tax", "health", [])),
      propose(health, List.filled(50, transfer_body("tax", "health")).join(","), move),
      health.post("/fields/address/proposals", `{"title":"","remove":[2]}`),
    ] {
      expect refused.status() == 400
    }

    expect propose(health, remove: "999999").status() == 404
    expect propose(health, reschedule: rescheduling(999_999, daily("03:00"), 20)).status() == 404
    expect is_conflict(propose(health, remove: "2"), "untraced_copy")
    expect is_conflict(
      propose(health, transfer_body("health", "tax"), remove: "1"),
      "untraced_copy",
    )
    expect is_conflict(propose(health, transfer_body("health", "business")), "writes_to_source")
    expect is_conflict(propose(health, transfer_body("tax", "police")), "no_copy")
    expect is_conflict(propose(health, transfer_body("roads", "tax")), "unapproved_sender")
    expect proposals_listed().json_at("items") == "[]"

    expect propose(health, List.filled(49, transfer_body("tax", "health")).join(","), remove: "2")
        .status()
      == 201
  })
}

test "an account may have 20 unapplied proposals on a field, even if they come at once" {
  with_server(() => {
    Stewards { tax, health, police: _ } = add_late_health()
    for _ in 0..18 { expect propose_earlier(health).status() == 201 }
    expect tasks.map_index(3, _ => propose_earlier(health).status()).sorted() == [201, 201, 409]
    expect is_conflict(propose_earlier(health), "over_quota")
    expect propose_earlier(tax).status() == 201

    _ = health.delete("/fields/address/proposals/1")
    expect propose_earlier(health).status() == 201
  })
}

test "each kind of change to a field makes its open proposals outdated for good" {
  with_server(() => {
    health = add_late_health().health
    for change in 0..10 {
      proposal = propose_earlier(health)
      expect status_of(proposal) == "open"
      reply = match change {
        0 => put_copy(health, "health", 1800)
        1 => put_copy(health, "health", 1700)
        2 => put_copy(admin(), "police")
        3 => admin().delete("/fields/address/copies/police")
        4 => withdraw_approval("health")
        5 => approve("health")
        6 => add_transfer(health, "business", "health")
        7 => put_timing(2, daily("02:16"), 20)
        8 => put_timing(2, daily("02:16"), 21)
        else => remove_transfer(2)
      }

      expect reply.status() < 300 and not proposals_listed().contains(`"open"`)
      expect status_of(proposal) == "outdated"
    }

    // They still count toward the quota.
    for _ in 0..10 { expect propose_earlier(health).status() == 201 }
    expect is_conflict(propose_earlier(health), "over_quota")
  })
}

test "a write that's refused, changes nothing or is to another field leaves a proposal open" {
  with_server(() => {
    Stewards { tax, health, police: _ } = add_late_health()
    _ = put_copy(admin(), "police")
    proposal = propose_earlier(health)

    expect is_conflict(remove_transfer(2), "untraced_copy")
    expect is_conflict(withdraw_approval("tax"), "unapproved_sender")
    for reply in [
      put_copy(health, "health", 1700),
      approve("health"),
      withdraw_approval("police"),
      put_timing(1, daily("02:00"), 30),
      put_timing(1, daily("02:00").reversed(), 30),
      add_field(tax, "tax", "debt"),
      health.put("/fields/debt/copies/health", `{"target_minutes":60}`),
      tax.delete(path_of(propose_earlier(tax))),
    ] {
      expect reply.status() < 300
    }

    expect status_of(proposal) == "open"
  })
}

test "a change that's made without this server outdates a proposal too" {
  with_server(() => {
    proposal = propose_earlier(add_late_health().health)
    expect run_sql("update transfer set sender = 'business' where id = 2") == 1
    expect status_of(proposal) == "outdated"
  })
}

test "a new source outdates a proposal, even if no transfer read from the old one" {
  with_server(() => {
    (_, tax, _) = (join_as_source(), join_with_copy("tax"), join("registry"))
    proposal = propose(tax, transfer_body("business", "tax"))
    for (source, status) in [("business", "open"), ("registry", "outdated")] {
      expect run_sql("update field set source = {source}") == 1
      expect status_of(proposal) == status
    }
  })
}
