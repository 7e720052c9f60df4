// Applying a proposal (rules 11 and 12).
import json
import tasks
import server/scenarios { start }
import /src/main { restart_with_admin_token, with_server }
import ./helpers/bodies { daily, rescheduling, transfer_body }
import ./helpers/clients { admin, is_conflict, with_key }
import ./helpers/requests {
  add_transfer, apply, consent, difference, findings_under, forecast_under, impact_of, path_of,
  propose, put_copy, side, status_of, transfers_listed, waiting_for, waiting_on, with_new_token,
  withdraw_consent,
}
import ./helpers/saved { account_named, saved_rows }
import ./helpers/setups { Stewards, add_late_health, propose_earlier }

with main

test "an agreed proposal takes effect once, and just as it showed" {
  with_server(() => {
    Stewards { tax, health, police } = add_late_health()
    proposal = propose_earlier(health)
    expect proposal.json_at("waiting_for") == `["tax"]`
    expect (waiting_on(tax), waiting_on(admin()), waiting_on(health)) == ([1], [1], [])
    expect is_conflict(apply(health, proposal), "not_agreed")
    expect consent(health, proposal, "tax").status() == 403
    expect consent(health, proposal, "health").status() == 404
    expect consent(tax, proposal, "tax").status() == 204 and waiting_on(tax) == []

    path = path_of(proposal)
    for other in [police, tax] {
      expect apply(other, proposal).status() == 403 and other.delete(path).status() == 403
    }

    shown = (forecast_under(path).body, findings_under(path).body)
    applied = apply(with_key(health, "A"), proposal)
    expect applied.status() == 200 and applied.text_at("status") == "applied"
    expect (forecast_under("/fields/address").body, findings_under("/fields/address").body) == shown
    expect apply(with_key(health, "A"), proposal).body == applied.body

    for reply in [
      apply(health, proposal),
      health.delete(path),
      admin().delete(path),
      forecast_under(path),
      findings_under(path),
      impact_of(proposal),
      consent(tax, proposal, "tax"),
      withdraw_consent(tax, proposal, "tax"),
    ] {
      expect is_conflict(reply, "already_applied")
    }

    // It stays as a record, which doesn't count toward the quota.
    _ = (put_copy(health, "health", 1800), with_new_token("again", account_named("tax")))
    expect police.get(path).body == applied.body and waiting_on(admin()) == []
    for _ in 0..20 { expect propose_earlier(health).status() == 201 }
  })
}

test "a copy's only transfer can be replaced, and the new one keeps the id that it was given" {
  with_server(() => {
    health = add_late_health().health
    (retrying, direct) = (with_key(health, "A"), transfer_body("business", "health"))
    proposal = propose(retrying, direct, remove: "2")
    expect proposal.json_at("waiting_for") == `["health"]`
    expect propose(retrying, direct, remove: "2").body == proposal.body
    expect impact_of(proposal).json_at("copies")
      == "[{difference("health", side("2915", false), side("1450", true))}]"

    _ = propose(health, transfer_body("business", "tax"))  // This takes the next id.
    _ = consent(health, proposal, "health")
    applied = apply(with_key(admin(), "B"), proposal)
    expect applied.status() == 200 and apply(with_key(admin(), "B"), proposal).body == applied.body

    listed = transfers_listed()
    expect listed.int_at("items.size") == 2 and listed.int_at("items.0.id") == 1
    expect listed.json_at("items.1") == proposal.json_at("add.0")
    expect add_transfer(health, "tax", "health").int_at("id") == 5
  })
}

test "an outdated proposal can't be applied, even once the field is as it was" {
  with_server(() => {
    Stewards { tax, health, police: _ } = add_late_health()
    proposal = propose_earlier(health)
    _ = (consent(tax, proposal, "tax"), put_copy(health, "health", 1700))
    expect status_of(proposal) == "open"

    _ = (put_copy(health, "health", 1800), put_copy(health, "health", 1700))
    expect status_of(proposal) == "outdated"
    for reply in [impact_of(proposal), consent(tax, proposal, "tax"), apply(health, proposal)] {
      expect is_conflict(reply, "outdated")
    }

    expect transfers_listed().text_at("items.0.schedule.0") == "mon 02:00"
    expect health.delete(path_of(proposal)).status() == 204
  })
}

test "a proposal that changes nothing still needs consent, and leaves the others open" {
  with_server(() => {
    tax = add_late_health().tax
    first = propose_earlier(tax)
    same = propose(tax, reschedule: rescheduling(1, daily("02:00"), 30))
    expect waiting_for(same) == `["tax"]` and consent(tax, same, "tax").status() == 204
    expect apply(tax, same).text_at("status") == "applied" and status_of(first) == "open"
  })
}

test "of two proposals that are applied at once, one takes effect whole" {
  first = each(0, 1)
  with_server(() => {
    Stewards { tax, health, police: _ } = add_late_health()
    earlier = propose_earlier(health)
    later = propose(
      health,
      reschedule: "{rescheduling(1, daily("04:00"), 30)},{rescheduling(2, daily("04:45"), 20)}",
    )
    _ = (consent(tax, earlier, "tax"), consent(tax, later, "tax"))

    // Tax's part isn't made without health's.
    saved = saved_rows()
    expect is_conflict(apply(health, later), "not_agreed") and saved_rows() == saved
    _ = consent(health, later, "health")

    both = [(earlier, "01:30", "02:15"), (later, "04:00", "04:45")]
    replies = tasks.map_index(2, i => apply(health, both[(first + i) % 2].0))
    won = replies.find_where(reply => reply.status() == 200) else panic("one is applied")
    expect is_conflict(replies[1 - won], "outdated")

    (_, into_tax, into_health) = both[(first + won) % 2]
    expect transfers_listed().json_at("items.0.schedule") == json.encode(daily(into_tax))
    expect transfers_listed().json_at("items.1.schedule") == json.encode(daily(into_health))
    _ = put_copy(health, "health", 1)
    expect findings_under("/fields/address").int_at("missed_targets.0.worst_delay_minutes") == 1505
  })
}

test "a proposal isn't applied by a consent that has lapsed" {
  with_server(() => {
    Stewards { tax, health, police: _ } = add_late_health()
    proposal = propose_earlier(health)
    _ = consent(tax, proposal, "tax")
    again = with_new_token("again", account_named("tax"))
    expect waiting_for(proposal) == `["tax"]` and is_conflict(apply(health, proposal), "not_agreed")

    _ = consent(admin(), proposal, "tax")
    restart_with_admin_token("another token for the admin")
    expect is_conflict(apply(health, proposal), "not_agreed")

    expect consent(again, proposal, "tax").status() == 204
    start([])
    expect apply(health, proposal).status() == 200
  })
}
