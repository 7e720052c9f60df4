// Handing a field over to a new source (rule 13).
import tasks
import server/scenarios { kill, start }
import /src/main { with_server }
import ./helpers/bodies { daily, transfer_body }
import ./helpers/clients { admin, is_conflict, with_key }
import ./helpers/requests {
  add_agency, add_field, add_steward, add_transfer, apply, consent, copies_listed, findings_under,
  forecast_under, hand_over, path_of, propose, put_copy, source_of, status_of, transfers_listed,
}
import ./helpers/saved { everything_saved, run_sql, saved_rows }
import ./helpers/setups {
  add_late_health, join, join_as_source, leave_room_for_one_field, propose_earlier,
}

with main

test "a handover renames the source and its transfers' sender, and moves no arrival" {
  with_server(() => {
    _ = (add_late_health(), join("registry"))
    (held, running) = (copies_listed(), transfers_listed().body)
    reply = hand_over(admin())
    expect reply.status() == 200
    expect reply.body == `{"code":"address","name":"Business address","source":"registry"}`

    for _ in 0..2 {
      expect admin().get("/fields/address").body == reply.body and copies_listed() == held
      expect transfers_listed().body == running.replace("business", "registry")

      foreseen = forecast_under("/fields/address")
      expect foreseen.int_at("copies.1.first_arrival.transfer") == 1
      expect foreseen.text_at("copies.1.first_arrival.sender") == "registry"
      expect foreseen.text_at("copies.1.settles_at") == "2027-01-13T02:30:00+02:00"
      expect foreseen.text_at("copies.0.settles_at") == "2027-01-14T02:35:00+02:00"

      found = findings_under("/fields/address")
      expect found.int_at("missed_targets.size") == 1
      expect found.text_at("missed_targets.0.agency") == "health"
      expect found.int_at("missed_targets.0.worst_delay_minutes") == 2915
      kill()
      start([])
    }
  })
}

test "only a coordinator hands a field over, and a handover that's refused changes nothing" {
  with_server(() => {
    _ = propose_earlier(add_late_health().health)
    stewards = [add_steward("business", "Mari"), join("registry")]
    saved = everything_saved()
    for steward in stewards {
      for agency in ["registry", "business"] { expect hand_over(steward, agency).status() == 403 }
    }

    expect hand_over(admin(), "nobody").status() == 404
    expect hand_over(admin(), field: "nothing").status() == 404
    for body in [`{}`, `{"agency":null}`, `{"agency":"Registry"}`] {
      expect admin().put("/fields/address/source", body).status() == 400
    }

    expect everything_saved() == saved
  })
}

test "a field isn't handed over to an agency while it holds a copy, even one that nothing fills" {
  with_server(() => {
    police = add_late_health().police
    _ = (put_copy(police, "police"), propose_earlier(police))
    saved = everything_saved()
    for holder in ["tax", "health", "police"] {
      expect is_conflict(hand_over(admin(), holder), "writes_to_source")
    }

    expect everything_saved() == saved
    _ = police.delete("/fields/address/copies/police")
    expect hand_over(admin(), "police").status() == 200
  })
}

test "after a handover the field is the new source's, and the old one is like any agency" {
  with_server(() => {
    tax = add_late_health().tax
    (business, registry) = (add_steward("business", "Mari"), join("registry"))
    _ = hand_over(admin())
    expect business.delete("/fields/address").status() == 403
    expect is_conflict(registry.delete("/fields/address"), "still_copied")
    expect is_conflict(add_transfer(tax, "business", "tax"), "no_copy")
    expect is_conflict(put_copy(registry, "registry"), "writes_to_source")

    expect put_copy(business, "business", 1500).status() == 200
    expect add_transfer(business, "registry", "business", daily("03:00"), 10).status() == 201
    expect forecast_under("/fields/address").text_at("copies.0.settles_at")
      == "2027-01-13T03:10:00+02:00"
  })
}

test "a handover leaves the old source's other fields, and their proposals, as they were" {
  with_server(() => {
    (tax, filling) = (add_late_health().tax, transfer_body("business", "tax"))
    _ = (join("registry"), add_field(admin(), "business", "phone"))
    _ = tax.put("/fields/phone/copies/tax", `{"target_minutes":60}`)
    _ = tax.post("/fields/phone/transfers", filling)
    _ = tax.post("/fields/phone/proposals", `{"title":"Twice","add":[` + filling + "]}")

    expect hand_over(admin()).status() == 200 and source_of("phone") == "business"
    expect tax.get("/fields/phone/transfers").text_at("items.0.sender") == "business"
    expect tax.get("/fields/phone/proposals/1").text_at("status") == "open"
  })
}

test "a handover leaves an applied proposal as written, and outdates an open one for good" {
  with_server(() => {
    (health, _) = (add_late_health().health, join("registry"))
    direct = propose(health, transfer_body("business", "health"), remove: "2")
    _ = consent(health, direct, "health")
    applied = apply(health, direct)
    agreed = propose_earlier(health)
    _ = consent(admin(), agreed, "tax")

    _ = hand_over(admin())
    for at in 0..2 {
      expect transfers_listed().text_at("items.{at}.sender") == "registry"
    }

    expect health.get(path_of(direct)).body == applied.body
    expect (applied.text_at("status"), applied.text_at("add.0.sender")) == ("applied", "business")
    expect status_of(agreed) == "outdated"

    expect hand_over(admin(), "business").status() == 200
    expect is_conflict(apply(health, agreed), "outdated")
  })
}

test "naming the present source changes nothing, and leaves a proposal open" {
  with_server(() => {
    proposal = propose_earlier(add_late_health().health)
    saved = everything_saved()
    reply = hand_over(admin(), "business")
    expect reply.status() == 200 and reply.body == admin().get("/fields/address").body
    expect everything_saved() == saved and status_of(proposal) == "open"
  })
}

test "a late retry of a handover doesn't undo a newer one" {
  with_server(() => {
    _ = (add_late_health(), join("registry"))
    first = hand_over(with_key(admin(), "A"))
    expect hand_over(with_key(admin(), "B"), "business").status() == 200

    late = hand_over(with_key(admin(), "A"))
    expect late.status() == 200 and late.body == first.body
    expect is_conflict(hand_over(with_key(admin(), "A"), "business"), "key_reused")
    expect source_of("address") == "business"
  })
}

test "a handover is saved whole or not at all, whatever fails" {
  set_time_limit(120s)
  with_server(() => {
    _ = (propose_earlier(add_late_health().health), add_agency("registry"))
    (before, retrying) = (everything_saved(), with_key(admin(), "A"))
    reply = simulate(() => hand_over(retrying))
    left = everything_saved()

    start([])
    expect hand_over(retrying).status() == 200
    expect saved_rows() == before.0.map(row => row.replace("business", "registry"))
    expect left == everything_saved() or (left == before and reply.end is not :status(200))
  })
}

test "a handover that's only refused once it has written is undone" {
  with_server(() => {
    health = add_late_health().health
    expect run_sql("insert into field_copy values ('address', 'police', 60, true)") == 1
    expect propose(health, transfer_body("business", "police")).status() == 201
    _ = add_agency("registry")
    saved = everything_saved()
    expect is_conflict(hand_over(admin()), "untraced_copy") and everything_saved() == saved
  })
}

test "a field counts toward its new source's quota, even if others come at once" {
  first = each(0..3)
  with_server(() => {
    (business, registry) = (join_as_source(), join("registry"))
    for code in ["phone", "spare"] { _ = add_field(business, "business", code) }
    leave_room_for_one_field("registry")
    replies = tasks.map_index(3, i => match (first + i) % 3 {
      0 => hand_over(admin())
      1 => hand_over(admin(), field: "phone")
      else => add_field(registry, "registry", "debt")
    })

    expect replies.count(reply => reply.status() < 300) == 1
    expect replies.count(reply => is_conflict(reply, "over_quota")) == 2
    expect is_conflict(hand_over(admin(), field: "spare"), "over_quota")
    expect source_of("spare") == "business"

    // A full agency may be named for a field that it has, and handing one on makes room.
    expect hand_over(admin(), "registry", "f1").status() == 200
    expect hand_over(admin(), "business", "f1").status() == 200
    expect hand_over(admin(), field: "spare").status() == 200
  })
}
