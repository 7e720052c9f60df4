// These tests run the real server beside an empty database, on a simulated network and clock.
import json
import net
import sql
import tasks
import server/access_test { Customer }
import server/db { Db }
import server/request_search
import server/scenarios { Reply, TestClient, anonymous, kill, start, wait }
import server/test_db
import ./docket { Call, Docket, Move }
import ./model
import ./register { Agency, Register, Request, Step }
import ./scenes/helpers/clients { admin, is_conflict, with_key, with_token }
import ./scenes/helpers/requests {
  add_account, add_agency, add_field, add_steward, add_transfer, adding, apply, approve, consent,
  copies_listed, daily, difference, findings_under, forecast, forecast_under, hand_over, impact_of,
  moving, path_of, proposals_listed, propose, put_copy, put_timing, remove_transfer, side,
  source_of, status_of, transfers_listed, waiting_for, waiting_on, with_new_token, withdraw,
  withdraw_consent,
}
import ./scenes/helpers/saved { everything_saved, expect_lineage_holds, saved_rows }
import ./scenes/helpers/setups {
  Stewards, add_late_health, add_loop, add_two_routes, connect, join, join_as_source,
  join_with_copy, propose_earlier,
}
import ./scenes/helpers/writes { Write, expect_a_write_for_each_route, writes }

with main

// ## Agencies

test "each agency has a code of its own" {
  with_server(() => {
    expect add_agency("tax").status() == 201
    expect is_conflict(add_agency("tax"), "code_taken")
    for code in ["", "Tax", "t/x", "täx"] { expect add_agency(code).status() == 400 }
    expect admin().get("/agencies").json_at("items") == `[{"code":"tax","name":"Agency tax"}]`
    expect anonymous().get("/agencies").status() == 401
  })
}

// ## Accounts

test "only coordinators hand out tokens, and a replaced or revoked token stops working" {
  with_server(() => {
    tax = join("tax")
    expect tax.get("/agencies").status() == 200
    expect tax.post("/accounts/2/token", "").status() == 403
    expect tax.post("/accounts", `{"name":"Mari","role":"coordinator"}`).status() == 403
    expect admin().get("/accounts").text_at("items.1.agency") == "tax"

    again = with_token("again", admin().post("/accounts/2/token", "").text_at("token"))
    expect tax.get("/agencies").status() == 401 and again.get("/agencies").status() == 200
    expect admin().delete("/accounts/2/token").status() == 204
    expect again.get("/agencies").status() == 401
  })
}

test "a coordinator can't outlast their token by asking for a new one as it's revoked" {
  with_server(() => {
    id = add_account("Mari", none)
    mari = with_new_token("Mari", id)
    (_, reply) = tasks.all(
      () => {
        wait(200ms)
        expect admin().delete("/accounts/{id}/token").status() == 204
        expect mari.get("/agencies").status() == 401
      },
      // It's signed in at once, but only runs when its body has come.
      () => mari.with_slow_body(1s).post("/accounts/{id}/token", "\{}"),
    )

    expect reply.status() == 401
    expect test_db.rows("select id from account where token_hash is not null") == []
  })
}

test "the admin's token can't be revoked or replaced, since it's a setting" {
  with_server(() => {
    (tax, mari) = (join("tax"), with_new_token("Mari", add_account("Mari", none)))
    saved = everything_saved()
    for method in ["DELETE", "POST"] {
      for coordinator in [admin(), mari] {
        reply = coordinator.call(method, "/accounts/1/token", "")
        expect is_conflict(reply, "token_is_setting")
        expect reply.contains("change ADMIN_TOKEN") and not reply.body.contains(`"token"`)
      }

      expect tax.call(method, "/accounts/1/token", "").status() == 403
    }

    expect everything_saved() == saved
    expect admin().get("/accounts").int_at("items.size") == 3

    // Any other coordinator's can.
    expect admin().delete("/accounts/3/token").status() == 204
    expect mari.get("/accounts").status() == 401
  })
}

test "a second token that the admin's account was once given ends with the upgrade" {
  rows: List<Sql> = [
    "update account set token_hash = sha256('the-second-token-of-the-admin') where id = 1",
    "insert into agency values ('tax', 'Tax')",
    "insert into account values (2, 'Mari', 'steward', 'tax', sha256('the-token-of-a-steward'))",
  ]

  with_upgrade(:admin_has_no_stored_token, rows, () => {
    expect with_token("Mari", "the-token-of-a-steward").get("/agencies").status() == 200
    expect admin().get("/accounts").status() == 200
    expect with_token("thief", "the-second-token-of-the-admin").get("/agencies").status() == 401

    // Nor can an older server that's still running give it another.
    with db.Pool = db.new_pool(), Db = test_db.of_scene() {
      expect db.execute("update account set token_hash = sha256('another') where id = 1") fails _
      expect db.execute("update account set token_hash = sha256('another') where id = 2") == 1
    }
  })
}

test "a steward belongs to an agency, and a coordinator to none" {
  with_server(() => {
    _ = add_agency("tax")
    for (body, status) in [
      (`{"name":"Mari","role":"steward"}`, 400),
      (`{"name":"Mari","role":"steward","agency":"navy"}`, 404),
      (`{"name":"Mari","role":"coordinator","agency":"tax"}`, 400),
      (`{"name":"Mari","role":"coordinator"}`, 201),
    ] {
      expect admin().post("/accounts", body).status() == status
    }
  })
}

// ## Fields

test "only an agency's steward or a coordinator registers it as a source, or removes its field" {
  with_server(() => {
    (business, tax) = (join("business"), join("tax"))
    expect add_field(tax, "business").status() == 403
    expect add_field(admin(), "navy").status() == 404
    expect add_field(business, "business").status() == 201
    expect add_field(admin(), "tax", "debt").status() == 201
    expect tax.get("/fields/address").text_at("source") == "business"

    expect tax.delete("/fields/address").status() == 403
    expect business.delete("/fields/address").status() == 204
    expect tax.get("/fields/address").status() == 404
    expect tax.get("/fields").int_at("items.size") == 1
  })
}

test "when two agencies claim a field at once, only one becomes its source" {
  with_server(() => {
    codes: List<Text> = ["business", "tax"]
    stewards = codes.map(code => join(code))
    statuses = tasks.map_index(2, i => add_field(stewards[i], codes[i]).status())
    expect statuses.sorted() == [201, 409]
  })
}

test "an agency may be the source of 10,000 fields, and no more" {
  with_server(() => {
    (business, tax) = (join("business"), join("tax"))
    with db.Pool = db.new_pool(), Db = test_db.of_scene() {
      _ = db.execute(
        "insert into field select 'f' || n, 'A field', 'business' from generate_series(1, 9999) n"
      )
    }

    expect add_field(business, "business").status() == 201
    expect is_conflict(add_field(business, "business", "debt"), "over_quota")
    expect add_field(tax, "tax", "debt").status() == 201
  })
}

// ## Copies

test "a steward says how fresh their own copy must be, and nobody else's" {
  with_server(() => {
    (business, tax) = (join_as_source(), join("tax"))
    expect put_copy(business, "tax").status() == 403
    for target in [0, 52 * 7 * 1440 + 1] { expect put_copy(tax, "tax", target).status() == 400 }
    expect put_copy(tax, "tax", 60).status() == 200
    expect put_copy(tax, "tax", 90).int_at("target_minutes") == 90
    expect business.get("/fields/address/copies").int_at("items.0.target_minutes") == 90

    expect business.delete("/fields/address/copies/tax").status() == 403
    expect tax.delete("/fields/address/copies/tax").status() == 204
    expect tax.delete("/fields/address/copies/tax").status() == 404
  })
}

test "a source holds no copy, and stays while it has copies" {
  with_server(() => {
    (business, tax) = (join_as_source(), join("tax"))
    expect is_conflict(put_copy(business, "business"), "writes_to_source")
    _ = put_copy(tax, "tax")
    expect is_conflict(business.delete("/fields/address"), "still_copied")
  })
}

// ## Transfers

test "only the receiver's steward adds, reschedules and removes a transfer" {
  with_server(() => {
    (business, tax) = (join_as_source(), join_with_copy("tax"))
    expect add_transfer(business, "business", "tax").status() == 403
    id = add_transfer(tax, "business", "tax").int_at("id")
    path = "/fields/address/transfers/{id}"

    timing = `{"schedule":["tue 01:00","fri 23:59"],"duration_minutes":5}`
    expect business.put(path, timing).status() == 403
    expect tax.put(path, timing).status() == 200
    listed = business.get("/fields/address/transfers")
    expect listed.json_at("items.0.schedule") == `["tue 01:00","fri 23:59"]`
    expect listed.int_at("items.0.duration_minutes") == 5

    expect business.delete(path).status() == 403
    expect tax.delete("/fields/debt/transfers/{id}").status() == 404
    expect tax.delete(path).status() == 204
  })
}

test "a transfer needs a schedule, a duration and two holders of the field" {
  with_server(() => {
    (_, tax, police) = (join_as_source(), join_with_copy("tax"), join("police"))
    expect add_transfer(tax, "business", "tax", []).status() == 400
    expect add_transfer(tax, "business", "tax", ["mon 24:00"]).status() == 400
    expect add_transfer(tax, "business", "tax", ["mon 01:00", "mon 01:00"]).status() == 400
    expect add_transfer(tax, "business", "tax", duration: 0).status() == 400
    expect add_transfer(tax, "tax", "tax").status() == 400
    expect is_conflict(add_transfer(tax, "police", "tax"), "no_copy")
    expect is_conflict(add_transfer(police, "business", "police"), "no_copy")
  })
}

test "no transfer writes over the source, whoever asks" {
  with_server(() => {
    (business, _) = (join_as_source(), join_with_copy("tax"))
    for caller in [business, admin()] {
      expect is_conflict(add_transfer(caller, "tax", "business"), "writes_to_source")
    }

    // The database refuses too, with or without a copy to write to.
    with db.Pool = db.new_pool(), Db = test_db.of_scene() {
      expect db.execute("insert into field_copy values ('address', 'business', 60)") fails _
      expect db.execute(
        "insert into transfer values (9, 'address', 'tax', 'business', '\{}', 1)"
      ) fails _
      expect db.execute("update field set source = 'tax'") fails _
      expect db.execute("insert into transfer values (9, 'address', 'business', 'tax', '\{}', 1)")
        == 1
    }
  })
}

test "a retry doesn't add a transfer twice, even if a reply is lost" {
  with_server(() => {
    (_, tax) = (join_as_source(), join_with_copy("tax").with_header("idempotency-key", "k"))
    _ = simulate(only: [:lost_reply], () => add_transfer(tax, "business", "tax"))
    expect add_transfer(tax, "business", "tax").status() == 201
    expect tax.get("/fields/address/transfers").int_at("items.size") == 1
  })
}

// ## Approval

test "a coordinator approves a copy once it traces back, and only then may it be copied" {
  with_server(() => {
    (_, tax, police) = (join_as_source(), join_with_copy("tax"), join_with_copy("police"))
    expect is_conflict(approve("tax"), "untraced_copy")
    expect approve("navy").status() == 404

    _ = add_transfer(tax, "business", "tax")
    expect is_conflict(add_transfer(police, "tax", "police"), "unapproved_sender")
    expect tax.put("/fields/address/copies/tax/approval", "").status() == 403
    expect tax.put("/fields/address/copies/tax", `{"target_minutes":5,"is_approved":true}`).status()
      == 400

    expect approve("tax").status() == 204
    expect add_transfer(police, "tax", "police").status() == 201
    expect put_copy(tax, "tax", 5).json_at("is_approved") == "true"
  })
}

test "a change to an unknown field's copy says that it's the field that is missing" {
  with_server(() => {
    for reply in [approve("tax"), withdraw("tax"), admin().delete("/fields/address/copies/tax")] {
      expect reply.status() == 404 and reply.contains("no field has that code")
    }
  })
}

test "nothing can be removed that an approved copy depends on" {
  with_server(() => {
    (_, tax, police) = (join_as_source(), join_with_copy("tax"), join_with_copy("police"))
    from_source = connect("business", "tax")
    _ = connect("tax", "police")
    back = connect("police", "tax")

    // This would leave two copies that only fill each other.
    expect is_conflict(remove_transfer(from_source), "untraced_copy")
    expect is_conflict(withdraw("tax"), "unapproved_sender")
    expect is_conflict(tax.delete("/fields/address/copies/tax"), "unapproved_sender")

    expect remove_transfer(back).status() == 204
    expect police.delete("/fields/address/copies/police").status() == 204
    expect withdraw("tax").status() == 204
    expect remove_transfer(from_source).status() == 204
    expect tax.get("/fields/address/transfers").int_at("items.size") == 0
  })
}

test "when a copy's two transfers are removed at once, one stays" {
  with_server(() => {
    _ = (join_as_source(), join_with_copy("tax"))
    ids = [connect("business", "tax"), connect("business", "tax")]
    expect tasks.map_index(2, i => remove_transfer(ids[i]).status()).sorted() == [204, 409]
  })
}

test "a copy isn't approved while its last transfer is removed, or copied while it's withdrawn" {
  with_server(() => {
    (_, tax, police) = (join_as_source(), join_with_copy("tax"), join_with_copy("police"))
    id = add_transfer(tax, "business", "tax").int_at("id")
    first = tasks.map_index(2, i => if i == 0 { approve("tax") } else { remove_transfer(id) })
    expect first.map(reply => reply.status()).sorted() == [204, 409]

    _ = connect("business", "tax")
    second = tasks.map_index(2, i => {
      if i == 0 { withdraw("tax") } else { add_transfer(police, "tax", "police") }
    })

    expect second.count(reply => is_conflict(reply, "unapproved_sender")) == 1
  })
}

// ## Forecasts
// A scene begins on Monday 2027-03-01, at 11:00 in Estonia.

test "a correction waits for each transfer in turn, to the minute" {
  with_server(() => {
    _ = (join_as_source(), join_with_copy("police", 91), join_with_copy("tax", 89))
    _ = connect("business", "tax", ["mon 12:00"], 30)
    _ = connect("tax", "police", ["mon 12:30", "mon 12:31"], 5)
    kill()
    start([])

    now = admin().get("/fields/address/forecast")
    expect now.text_at("corrected_at") == "2027-03-01T11:00:00+02:00"
    expect now.text_at("copies.1.settles_at") == "2027-03-01T12:30:00+02:00"
    expect now.text_at("copies.0.first_arrival.begins_at") == "2027-03-01T12:31:00+02:00"
    expect now.int_at("copies.0.delay_minutes") == 96

    expect forecast("2027-03-01T11:00:59+02:00").json_at("copies.1.meets_target") == "false"
    expect forecast("2027-03-01T11:01:00+02:00").json_at("copies.1.meets_target") == "true"
    expect forecast("2027-03-01T09:59:59Z").int_at("copies.1.delay_minutes") == 31
    expect forecast("2027-03-01T10:00:00Z").int_at("copies.1.delay_minutes") == 7 * 1440 + 30
    expect forecast("2027-03-22T10:00:00Z").text_at("copies.1.settles_at")
      == "2027-03-29T12:30:00+03:00"
    expect forecast("tomorrow").status() == 400
    expect admin().get("/fields/debt/forecast").status() == 404
  })
}

test "a forecast shows where a slower route brings the old value back" {
  with_server(() => {
    add_two_routes()
    reply = forecast("2027-03-01T11:00:00+02:00")
    expect reply.text_at("copies.0.first_arrival.lands_at") == "2027-03-01T12:10:00+02:00"
    expect reply.int_at("copies.0.overwrites.size") == 1
    expect reply.json_at("copies.0.overwrites.0.old_value")
      == `{"transfer":3,"sender":"tax","begins_at":"2027-03-01T22:00:00+02:00","lands_at":"2027-03-02T02:00:00+02:00"}`
    expect reply.int_at("copies.0.overwrites.0.new_value.transfer") == 1
    expect reply.text_at("copies.0.settles_at") == "2027-03-03T12:10:00+02:00"
    expect reply.int_at("copies.1.overwrites.size") == 0
  })
}

test "a correction never settles if the old value goes round a loop, or if nothing fills the copy" {
  with_server(() => {
    add_loop()
    _ = join_with_copy("unfilled")

    // A year on from this, tax happens to hold the correction.
    reply = forecast("2027-03-02T10:00:00+02:00")
    expect reply.text_at("copies.1.first_arrival.lands_at") == "2027-03-08T10:30:00+02:00"
    for at in [0, 2] { expect reply.json_at("copies.{at}.first_arrival") == "null" }
    for at in 0..3 {
      expect reply.json_at("copies.{at}.settles_at") == "null"
      expect reply.json_at("copies.{at}.meets_target") == "false"
    }
  })
}

// ## Findings

test "a target that's only missed as the clocks go back is found" {
  with_server(() => {
    (_, tax) = (join_as_source(), join_with_copy("tax", 7 * 1440 + 30))
    _ = connect("business", "tax", ["mon 12:00"], 30)
    expect tax.get("/fields/address/findings?weeks=30").json_at("missed_targets") == "[]"

    missed = tax.get("/fields/address/findings")
    expect missed.int_at("missed_targets.0.worst_delay_minutes") == 7 * 1440 + 90
    expect missed.text_at("missed_targets.0.corrected_at") == "2027-10-25T12:00:00+03:00"
    expect forecast("2027-10-25T12:00:00+03:00").int_at("copies.0.delay_minutes") == 7 * 1440 + 90

    _ = put_copy(tax, "tax", 7 * 1440 + 90)
    expect tax.get("/fields/address/findings").json_at("missed_targets") == "[]"
    for weeks in [0, 54] {
      expect tax.get("/fields/address/findings?weeks={weeks}").status() == 400
    }
  })
}

test "an overwrite is found with a correction that shows it, until its transfer is removed" {
  with_server(() => {
    add_two_routes()
    found = admin().get("/fields/address/findings?from=2027-06-02T09:00:00Z&weeks=4")
    expect found.text_at("until") == "2027-06-30T12:00:00+03:00"
    expect found.int_at("overwrites.size") == 1 and found.text_at("overwrites.0.agency") == "police"
    expect found.int_at("overwrites.0.runs") == 5

    shown = forecast(found.text_at("overwrites.0.corrected_at"))
    expect shown.json_at("copies.0.overwrites.0.old_value")
      == found.json_at("overwrites.0.old_value")

    // The source's own transfers are never 7,300 minutes apart, so the slow route is to blame.
    expect found.text_at("missed_targets.0.agency") == "police"
    _ = remove_transfer(found.int_at("overwrites.0.old_value.transfer"))
    mended = admin().get("/fields/address/findings")
    expect mended.json_at("overwrites") == "[]" and mended.json_at("missed_targets") == "[]"
  })
}

test "coordinators page through the findings of every field" {
  with_server(() => {
    add_loop()
    _ = add_field(admin(), "tax", "debt")
    expect add_steward("tax", "Mari").get("/findings").status() == 403

    first = admin().get("/findings?limit=1&weeks=1")
    expect first.int_at("items.0.missed_targets.size") == 2
    expect first.json_at("items.0.missed_targets.1.worst_delay_minutes") == "null"
    expect first.text_at("items.0.overwrites.0.old_value.sender") == "police"

    second = admin().get("/findings?after={first.text_at("next")}")
    expect second.int_at("items.size") == 1 and second.text_at("items.0.field") == "debt"
    expect second.json_at("items.0.missed_targets") == "[]"
  })
}

// ## Proposals

test "anyone may propose and read a change to any transfer, and only its author deletes it" {
  with_server(() => {
    Stewards { tax, health, police } = add_late_health()
    saved = saved_rows()
    first = propose(police, adding("business", "health"), moving(1, "01:30", 30), "2")
    expect first.status() == 201 and saved_rows() == saved
    expect (first.text_at("title"), first.int_at("author")) == ("A cure", 5)
    expect first.json_at("add") == `[{"id":3,` + adding("business", "health")[1..] + "]"
    expect first.json_at("reschedule") == "[{moving(1, "01:30", 30)}]"
    expect first.json_at("remove") == "[2]" and first.text_at("status") == "open"
    expect tax.get(path_of(first)).body == first.body

    second = propose_earlier(health)
    expect second.json_at("add") == "[]" and second.json_at("remove") == "[]"
    page = tax.get("/fields/address/proposals?limit=1")
    expect page.json_at("items") == "[{first.body}]"
    expect tax.get("/fields/address/proposals?after={page.text_at("next")}").json_at("items")
      == "[{second.body}]"

    for other in [tax, add_steward("police", "Mari")] {
      expect other.delete(path_of(first)).status() == 403
    }

    expect police.delete(path_of(first)).status() == 204
    expect police.get(path_of(first)).status() == 404
    expect admin().delete(path_of(second)).status() == 204
  })
}

test "a proposal belongs to one field, and goes when that is removed" {
  with_server(() => {
    (business, tax) = (join_as_source(), join_with_copy("tax"))
    expect propose(tax, adding("business", "tax")).status() == 201
    expect tax.get("/fields/debt/proposals").status() == 404
    _ = add_field(tax, "tax", "debt")
    expect tax.get("/fields/debt/proposals").json_at("items") == "[]"
    expect tax.get("/fields/debt/proposals/1").status() == 404
    expect tax.delete("/fields/debt/proposals/1").status() == 404

    _ = tax.delete("/fields/address/copies/tax")
    expect business.delete("/fields/address").status() == 204
    _ = add_field(business, "business")
    expect proposals_listed().json_at("items") == "[]"
  })
}

test "a proposal is judged by its result alone, and one that's refused isn't listed" {
  with_server(() => {
    health = add_late_health().health
    _ = join_with_copy("roads")
    move = moving(2, "03:00", 20)
    for refused in [
      propose(health),
      propose(health, reschedule: move, remove: "2"),
      propose(health, reschedule: "{move},{move}"),
      propose(health, remove: "2,2"),
      propose(health, adding("tax", "tax")),
      propose(health, adding("tax", "health", [])),
      propose(health, List.filled(50, adding("tax", "health")).join(","), move),
      health.post("/fields/address/proposals", `{"title":"","remove":[2]}`),
    ] {
      expect refused.status() == 400
    }

    expect propose(health, remove: "999999").status() == 404
    expect propose(health, reschedule: moving(999_999, "03:00", 20)).status() == 404
    expect is_conflict(propose(health, remove: "2"), "untraced_copy")
    expect is_conflict(propose(health, adding("health", "tax"), remove: "1"), "untraced_copy")
    expect is_conflict(propose(health, adding("health", "business")), "writes_to_source")
    expect is_conflict(propose(health, adding("tax", "police")), "no_copy")
    expect is_conflict(propose(health, adding("roads", "tax")), "unapproved_sender")
    expect proposals_listed().json_at("items") == "[]"

    expect propose(health, List.filled(49, adding("tax", "health")).join(","), remove: "2").status()
      == 201
  })
}

test "an account may have 20 unapplied proposals on a field, even if they come at once" {
  with_server(() => {
    Stewards { tax, health, police: _ } = add_late_health()
    for _ in 0..18 { expect propose_earlier(health).status() == 201 }
    expect tasks.map_index(3, _ => propose_earlier(health).status()).sorted() == [201, 201, 409]
    expect is_conflict(propose_earlier(health), "over_quota")
    expect propose_earlier(tax).status() == 201

    _ = health.delete("/fields/address/proposals/1")
    expect propose_earlier(health).status() == 201
  })
}

test "each kind of change to a field makes its open proposals outdated for good" {
  with_server(() => {
    health = add_late_health().health
    for change in 0..10 {
      proposal = propose_earlier(health)
      expect status_of(proposal) == "open"
      reply = match change {
        0 => put_copy(health, "health", 1800)
        1 => put_copy(health, "health", 1700)
        2 => put_copy(admin(), "police")
        3 => admin().delete("/fields/address/copies/police")
        4 => withdraw("health")
        5 => approve("health")
        6 => add_transfer(health, "business", "health")
        7 => put_timing(2, daily("02:16"), 20)
        8 => put_timing(2, daily("02:16"), 21)
        else => remove_transfer(2)
      }

      expect reply.status() < 300 and not proposals_listed().contains(`"open"`)
      expect status_of(proposal) == "outdated"
    }

    // They still count toward the quota.
    for _ in 0..10 { expect propose_earlier(health).status() == 201 }
    expect is_conflict(propose_earlier(health), "over_quota")
  })
}

test "a write that's refused, changes nothing or is to another field leaves a proposal open" {
  with_server(() => {
    Stewards { tax, health, police: _ } = add_late_health()
    _ = put_copy(admin(), "police")
    proposal = propose_earlier(health)

    expect is_conflict(remove_transfer(2), "untraced_copy")
    expect is_conflict(withdraw("tax"), "unapproved_sender")
    for reply in [
      put_copy(health, "health", 1700),
      approve("health"),
      withdraw("police"),
      put_timing(1, daily("02:00"), 30),
      put_timing(1, daily("02:00").reversed(), 30),
      add_field(tax, "tax", "debt"),
      health.put("/fields/debt/copies/health", `{"target_minutes":60}`),
      tax.delete(path_of(propose_earlier(tax))),
    ] {
      expect reply.status() < 300
    }

    expect status_of(proposal) == "open"
  })
}

test "a change that's made without this server outdates a proposal too" {
  with_server(() => {
    proposal = propose_earlier(add_late_health().health)
    with db.Pool = db.new_pool(), Db = test_db.of_scene() {
      expect db.execute("update transfer set sender = 'business' where id = 2") == 1
    }

    expect status_of(proposal) == "outdated"
  })
}

test "a new source outdates a proposal, even if no transfer read from the old one" {
  with_server(() => {
    (_, tax, _) = (join_as_source(), join_with_copy("tax"), join("registry"))
    proposal = propose(tax, adding("business", "tax"))
    for (source, status) in [("business", "open"), ("registry", "outdated")] {
      with db.Pool = db.new_pool(), Db = test_db.of_scene() {
        expect db.execute("update field set source = {source}") == 1
      }

      expect status_of(proposal) == status
    }
  })
}

// ## Previews

test "a proposal shows its cure, and the field's own forecast stays as it was" {
  with_server(() => {
    Stewards { tax: _, health, police } = add_late_health()
    proposal = propose_earlier(health)
    expect impact_of(proposal).json_at("copies")
      == "[{difference("health", side("2915", false), side("1505", true))}]"

    path = path_of(proposal)
    expect forecast_under(path).text_at("copies.0.settles_at") == "2027-01-13T02:35:00+02:00"
    expect findings_under(path).json_at("missed_targets") == "[]"
    expect forecast_under("/fields/address").text_at("copies.0.settles_at")
      == "2027-01-14T02:35:00+02:00"

    too_late = propose(health, reschedule: moving(1, "01:45", 30))
    expect impact_of(too_late).json_at("copies.0.after") == side("2930", false)

    // The queries have the field's own defaults and bounds.
    expect police.get("{path}/forecast").text_at("corrected_at") == "2027-03-01T11:00:00+02:00"
    for name in ["findings", "impact"] {
      expect police.get("{path}/{name}").text_at("until") == "2028-03-06T11:00:00+02:00"
      expect police.get("{path}/{name}?weeks=54").status() == 400
    }
  })
}

test "an impact shows a new loop by its transfer's id, and a delay that's still within its target" {
  with_server(() => {
    tax = add_late_health().tax
    looping = propose(tax, adding("health", "tax"))
    expect impact_of(looping).json_at("copies")
      == "["
        + [
          difference("health", side("2915", false), side("null", false)),
          difference("tax", side("1470", true), side("null", false, looping.json_at("add.0.id"))),
        ].join(",")
        + "]"

    expect tax.get("/fields/address/transfers").int_at("items.size") == 2
    expect tax.delete(path_of(looping)).status() == 204
    expect tax.get(path_of(looping)).status() == 404 and impact_of(looping).status() == 404

    slower = propose(tax, reschedule: moving(1, "02:00", 40))
    expect impact_of(slower).json_at("copies")
      == "[{difference("tax", side("1470", true), side("1480", true))}]"

    _ = put_copy(tax, "tax", 5)
    path = path_of(slower)
    for reply in [forecast_under(path), findings_under(path), impact_of(slower)] {
      expect is_conflict(reply, "outdated")
    }
  })
}

// ## Consents

test "a proposal waits for each receiver, whose steward or a coordinator consents" {
  with_server(() => {
    Stewards { tax, health, police } = add_late_health()
    both = propose(tax, reschedule: "{moving(1, "04:00", 30)},{moving(2, "04:45", 20)}")
    expect both.json_at("waiting_for") == `["health","tax"]`

    expect consent(health, both, "tax").status() == 403
    expect consent(police, both, "police").status() == 404
    expect withdraw_consent(admin(), both, "business").status() == 404
    for _ in 0..2 { expect consent(tax, both, "tax").status() == 204 }
    expect waiting_for(both) == `["health"]`
    expect propose_earlier(tax).json_at("waiting_for") == `["tax"]`
    expect consent(admin(), both, "health").status() == 204 and waiting_for(both) == "[]"

    expect withdraw_consent(tax, both, "health").status() == 403
    for _ in 0..2 {
      expect withdraw_consent(health, both, "health").status() == 204
    }

    expect waiting_for(both) == `["health"]`

    _ = put_copy(health, "health", 1800)
    expect waiting_for(both) == "[]"
    expect is_conflict(consent(health, both, "health"), "outdated")
    expect is_conflict(withdraw_consent(tax, both, "tax"), "outdated")
    expect tax.delete(path_of(both)).status() == 204
  })
}

test "a consent lapses with the token that last gave it, and a retry doesn't renew it" {
  ending = each("DELETE", "POST")
  with_server(() => {
    Stewards { tax, health, police: _ } = add_late_health()
    (proposal, mari) = (propose_earlier(health), add_steward("tax", "Mari"))
    _ = (consent(mari, proposal, "tax"), consent(with_key(tax, "A"), proposal, "tax"))
    _ = admin().call(ending, "/accounts/6/token", "")
    expect waiting_for(proposal) == "[]"

    _ = admin().call(ending, "/accounts/3/token", "")
    expect waiting_for(proposal) == `["tax"]`

    again = with_new_token("again", 3)
    expect consent(with_key(again, "A"), proposal, "tax").status() == 204
    expect waiting_for(proposal) == `["tax"]`
    expect consent(again, proposal, "tax").status() == 204 and waiting_for(proposal) == "[]"
  })
}

test "a steward finds the proposals that wait for their agency, and a coordinator each open one" {
  with_server(() => {
    Stewards { tax, health, police: _ } = add_late_health()
    first = propose_earlier(health)
    _ = (
      add_field(health, "health", "debt"),
      tax.put("/fields/debt/copies/tax", `{"target_minutes":60}`),
    )
    _ = tax.post(
      "/fields/debt/proposals",
      `{"title":"Fill","add":[` + adding("health", "tax") + "]}",
    )
    _ = propose(tax, adding("business", "health"))
    expect (waiting_on(tax), waiting_on(health), waiting_on(admin())) == ([1, 2], [3], [1, 2, 3])

    page = tax.get("/proposals?limit=1")
    expect page.json_at("items") == `[{"field":"address",` + first.body[1..] + "]"
    expect tax.get("/proposals?after={page.text_at("next")}").text_at("items.0.field") == "debt"

    _ = consent(tax, first, "tax")
    expect waiting_on(tax) == [2] and waiting_on(admin()) == [1, 2, 3]
    again = with_new_token("again", 3)
    expect waiting_on(again) == [1, 2]

    _ = put_copy(health, "health", 1800)
    expect (waiting_on(again), waiting_on(health), waiting_on(admin())) == ([2], [], [2])
  })
}

test "a consent by the admin outlasts a restart, and lapses for good when ADMIN_TOKEN changes" {
  with_server(() => {
    Stewards { tax, health, police: _ } = add_late_health()
    (by_admin, by_steward) = (propose_earlier(health), propose_earlier(health))
    _ = (consent(admin(), by_admin, "tax"), consent(tax, by_steward, "tax"))
    kill()
    start([])
    expect waiting_for(by_admin) == "[]" and waiting_for(by_steward) == "[]"

    restart_with_admin_token("another token for the admin")
    expect tax.get(path_of(by_admin)).json_at("waiting_for") == `["tax"]`
    restart_with_admin_token(admin_token)
    expect waiting_for(by_admin) == `["tax"]` and waiting_for(by_steward) == "[]"

    // Nor does one count that a server with another setting saves after this one has started.
    _ = consent(admin(), by_admin, "tax")
    with db.Pool = db.new_pool(), Db = test_db.of_scene() {
      expect db.execute("update consent set token_hash = sha256('another') where account = 1") == 1
    }

    expect waiting_for(by_admin) == `["tax"]`
  })
}

// ## Applying

test "an agreed proposal takes effect once, and just as it showed" {
  with_server(() => {
    Stewards { tax, health, police } = add_late_health()
    proposal = propose_earlier(health)
    expect proposal.json_at("waiting_for") == `["tax"]`
    expect (waiting_on(tax), waiting_on(admin()), waiting_on(health)) == ([1], [1], [])
    expect is_conflict(apply(health, proposal), "not_agreed")
    expect consent(health, proposal, "tax").status() == 403
    expect consent(health, proposal, "health").status() == 404
    expect consent(tax, proposal, "tax").status() == 204 and waiting_on(tax) == []

    path = path_of(proposal)
    for other in [police, tax] {
      expect apply(other, proposal).status() == 403 and other.delete(path).status() == 403
    }

    shown = (forecast_under(path).body, findings_under(path).body)
    applied = apply(with_key(health, "A"), proposal)
    expect applied.status() == 200 and applied.text_at("status") == "applied"
    expect (forecast_under("/fields/address").body, findings_under("/fields/address").body) == shown
    expect apply(with_key(health, "A"), proposal).body == applied.body

    for reply in [
      apply(health, proposal),
      health.delete(path),
      admin().delete(path),
      forecast_under(path),
      findings_under(path),
      impact_of(proposal),
      consent(tax, proposal, "tax"),
      withdraw_consent(tax, proposal, "tax"),
    ] {
      expect is_conflict(reply, "already_applied")
    }

    // It stays as a record, which doesn't count toward the quota.
    _ = (put_copy(health, "health", 1800), with_new_token("again", 3))
    expect police.get(path).body == applied.body and waiting_on(admin()) == []
    for _ in 0..20 { expect propose_earlier(health).status() == 201 }
  })
}

test "a copy's only transfer can be replaced, and the new one keeps the id that it was given" {
  with_server(() => {
    health = add_late_health().health
    (retrying, direct) = (with_key(health, "A"), adding("business", "health"))
    proposal = propose(retrying, direct, remove: "2")
    expect proposal.json_at("waiting_for") == `["health"]`
    expect propose(retrying, direct, remove: "2").body == proposal.body
    expect impact_of(proposal).json_at("copies")
      == "[{difference("health", side("2915", false), side("1450", true))}]"

    _ = propose(health, adding("business", "tax"))  // This takes the next id.
    _ = consent(health, proposal, "health")
    applied = apply(with_key(admin(), "B"), proposal)
    expect applied.status() == 200 and apply(with_key(admin(), "B"), proposal).body == applied.body

    listed = transfers_listed()
    expect listed.int_at("items.size") == 2 and listed.int_at("items.0.id") == 1
    expect listed.json_at("items.1") == proposal.json_at("add.0")
    expect add_transfer(health, "tax", "health").int_at("id") == 5
  })
}

test "an outdated proposal can't be applied, even once the field is as it was" {
  with_server(() => {
    Stewards { tax, health, police: _ } = add_late_health()
    proposal = propose_earlier(health)
    _ = (consent(tax, proposal, "tax"), put_copy(health, "health", 1700))
    expect status_of(proposal) == "open"

    _ = (put_copy(health, "health", 1800), put_copy(health, "health", 1700))
    expect status_of(proposal) == "outdated"
    for reply in [impact_of(proposal), consent(tax, proposal, "tax"), apply(health, proposal)] {
      expect is_conflict(reply, "outdated")
    }

    expect transfers_listed().text_at("items.0.schedule.0") == "mon 02:00"
    expect health.delete(path_of(proposal)).status() == 204
  })
}

test "of two proposals that are applied at once, one takes effect whole" {
  first = each(0, 1)
  with_server(() => {
    Stewards { tax, health, police: _ } = add_late_health()
    earlier = propose_earlier(health)
    later = propose(health, reschedule: "{moving(1, "04:00", 30)},{moving(2, "04:45", 20)}")
    _ = (consent(tax, earlier, "tax"), consent(tax, later, "tax"))

    // Tax's part isn't made without health's.
    saved = saved_rows()
    expect is_conflict(apply(health, later), "not_agreed") and saved_rows() == saved
    _ = consent(health, later, "health")

    both = [(earlier, "01:30", "02:15"), (later, "04:00", "04:45")]
    replies = tasks.map_index(2, i => apply(health, both[(first + i) % 2].0))
    won = replies.find_where(reply => reply.status() == 200) else panic("one is applied")
    expect is_conflict(replies[1 - won], "outdated")

    (_, into_tax, into_health) = both[(first + won) % 2]
    expect transfers_listed().json_at("items.0.schedule") == json.encode(daily(into_tax))
    expect transfers_listed().json_at("items.1.schedule") == json.encode(daily(into_health))
    _ = put_copy(health, "health", 1)
    expect findings_under("/fields/address").int_at("missed_targets.0.worst_delay_minutes") == 1505
  })
}

test "a proposal isn't applied by a consent that has lapsed" {
  with_server(() => {
    Stewards { tax, health, police: _ } = add_late_health()
    proposal = propose_earlier(health)
    _ = consent(tax, proposal, "tax")
    again = with_new_token("again", 3)
    expect waiting_for(proposal) == `["tax"]` and is_conflict(apply(health, proposal), "not_agreed")

    _ = consent(admin(), proposal, "tax")
    restart_with_admin_token("another token for the admin")
    expect is_conflict(apply(health, proposal), "not_agreed")

    expect consent(again, proposal, "tax").status() == 204
    start([])
    expect apply(health, proposal).status() == 200
  })
}

// ## Servers with different settings

data Server { process: scenarios.HostProcess, port: net.Port, setting: Text }

// Starts another server on the same database. It exits if the port is taken.
fn start_server(port: net.Port, setting: Str) -> Server {
  set_admin_token(setting)
  process = scenarios.start_command("PORT={port}")
  wait(1s)
  Server { process, port, setting }
}

fn Server.admin(self) -> TestClient { with_token("admin", @setting).with_port(@port) }

fn Server.stop(self) {
  @process.signal(:kill)
  expect @process.wait_for_exit(10s) is not none
}

test "a consent that's sent to the old server of a rolling change doesn't come back with its token" {
  with_server(() => {
    tax = add_late_health().tax
    (proposal, at_second) = (propose_earlier(tax), tax.with_port(9001))
    kill()
    first = start_server(9000, admin_token)
    var second = start_server(9001, "another token for the admin")
    expect is_conflict(consent(first.admin(), proposal, "tax"), "old_setting")
    first.stop()
    expect is_conflict(apply(at_second, proposal), "not_agreed")

    second.stop()
    second = start_server(9001, admin_token)
    expect at_second.get(path_of(proposal)).json_at("waiting_for") == `["tax"]`
    expect is_conflict(apply(at_second, proposal), "not_agreed")

    expect consent(second.admin(), proposal, "tax").status() == 204
    second.stop()
    _ = start_server(9001, admin_token)
    expect apply(at_second, proposal).status() == 200
  })
}

test "a consent that a failed start has ended can be given again, and then outlasts a restart" {
  with_server(() => {
    tax = add_late_health().tax
    proposal = propose_earlier(tax)
    _ = consent(admin(), proposal, "tax")
    expect start_server(scenarios.port, "another token for the admin").process.wait_for_exit(1m)
      == 1
    expect waiting_for(proposal) == `["tax"]`

    expect consent(admin(), proposal, "tax").status() == 204
    restart_with_admin_token(admin_token)
    expect apply(tax, proposal).status() == 200
  })
}

test "a consent by the admin outlasts the first start that's recorded, if that has its setting" {
  setting = each(admin_token, "another token for the admin")
  with_server(() => {
    proposal = propose_earlier(add_late_health().tax)
    _ = consent(admin(), proposal, "tax")
    with db.Pool = db.new_pool(), Db = test_db.of_scene() {
      expect db.execute("update admin_setting set number = 0, mark = null") == 1
    }

    for token in [setting, admin_token] { restart_with_admin_token(token) }
    expect waiting_for(proposal) == if setting == admin_token { "[]" } else { `["tax"]` }
  })
}

type Slot = Int where 0 <= it <= 1
type AdminToken = a | b

// A server that's running in the slot is restarted, or has its port asked for by another.
type Operation = consent(Slot) | restart(Slot, AdminToken) | stop(Slot) | clash(Slot, AdminToken)

fn AdminToken.setting(self) -> Text { "{admin_token} {@name}" }

test "whatever servers start and stop, a consent that any has called lapsed stays so" (
  operations: [Operation; 12],
) {
  set_time_limit(120s)
  with_server(() => {
    proposal = propose_earlier(add_late_health().tax)
    kill()
    var servers = Map<Slot, Server>(), latest = AdminToken.b.setting()
    servers[0] = start_server(9000, AdminToken.a.setting())
    servers[1] = start_server(9001, latest)

    var giver: Text = "", has_lapsed = true, may_lapse = true
    for operation in operations {
      match operation {
        :consent(slot) => if servers.get(slot) is some(server) {
          status = consent(server.admin(), proposal, "tax").status()
          expect status == 204 or (status == 409 and server.setting != latest)
          if status == 204 {
            (giver, has_lapsed, may_lapse) = (server.setting, false, false)
          }
        }
        :restart(slot, token) => {
          if servers.get(slot) is some(server) { server.stop() }
          latest = token.setting()
          servers[slot] = start_server(if slot == 0 { 9000 } else { 9001 }, latest)
          if latest != giver { may_lapse = true }
        }
        :stop(slot) => if servers.swap_remove(slot) is some(server) { server.stop() }
        :clash(slot, token) => if servers.get(slot) is some(server) {
          expect start_server(server.port, token.setting()).process.wait_for_exit(1m) == 1
          if token.setting() != giver { may_lapse = true }
        }
      }

      views = servers.map((_, server) => server.admin().get(path_of(proposal)))
      if views.any(view => view.json_at("waiting_for") != "[]") { has_lapsed = true }
      if has_lapsed {
        expect may_lapse and views.all(view => view.json_at("waiting_for") == `["tax"]`)
      }
    }

    for _, server in servers {
      is_applied = apply(server.admin(), proposal).status() == 200
      expect is_applied == (not has_lapsed and server.setting == giver)
      if is_applied { break }
    }
  })
}

// ## Handovers

test "a handover renames the source and its transfers' sender, and moves no arrival" {
  with_server(() => {
    _ = (add_late_health(), join("registry"))
    (held, running) = (copies_listed(), transfers_listed().body)
    reply = hand_over(admin())
    expect reply.status() == 200
    expect reply.body == `{"code":"address","name":"Business address","source":"registry"}`

    for _ in 0..2 {
      expect admin().get("/fields/address").body == reply.body and copies_listed() == held
      expect transfers_listed().body == running.replace("business", "registry")

      foreseen = forecast_under("/fields/address")
      expect foreseen.int_at("copies.1.first_arrival.transfer") == 1
      expect foreseen.text_at("copies.1.first_arrival.sender") == "registry"
      expect foreseen.text_at("copies.1.settles_at") == "2027-01-13T02:30:00+02:00"
      expect foreseen.text_at("copies.0.settles_at") == "2027-01-14T02:35:00+02:00"

      found = findings_under("/fields/address")
      expect found.int_at("missed_targets.size") == 1
      expect found.text_at("missed_targets.0.agency") == "health"
      expect found.int_at("missed_targets.0.worst_delay_minutes") == 2915
      kill()
      start([])
    }
  })
}

test "only a coordinator hands a field over, and a handover that's refused changes nothing" {
  with_server(() => {
    _ = propose_earlier(add_late_health().health)
    stewards = [add_steward("business", "Mari"), join("registry")]
    saved = everything_saved()
    for steward in stewards {
      for agency in ["registry", "business"] { expect hand_over(steward, agency).status() == 403 }
    }

    expect hand_over(admin(), "nobody").status() == 404
    expect hand_over(admin(), field: "nothing").status() == 404
    for body in [`{}`, `{"agency":null}`, `{"agency":"Registry"}`] {
      expect admin().put("/fields/address/source", body).status() == 400
    }

    expect everything_saved() == saved
  })
}

test "a field isn't handed over to an agency while it holds a copy, even one that nothing fills" {
  with_server(() => {
    police = add_late_health().police
    _ = (put_copy(police, "police"), propose_earlier(police))
    saved = everything_saved()
    for holder in ["tax", "health", "police"] {
      expect is_conflict(hand_over(admin(), holder), "writes_to_source")
    }

    expect everything_saved() == saved
    _ = police.delete("/fields/address/copies/police")
    expect hand_over(admin(), "police").status() == 200
  })
}

test "after a handover the field is the new source's, and the old one is like any agency" {
  with_server(() => {
    tax = add_late_health().tax
    (business, registry) = (add_steward("business", "Mari"), join("registry"))
    _ = hand_over(admin())
    expect business.delete("/fields/address").status() == 403
    expect is_conflict(registry.delete("/fields/address"), "still_copied")
    expect is_conflict(add_transfer(tax, "business", "tax"), "no_copy")
    expect is_conflict(put_copy(registry, "registry"), "writes_to_source")

    expect put_copy(business, "business", 1500).status() == 200
    nightly = daily("03:00")
    expect add_transfer(business, "registry", "business", nightly.map(due => due[..]), 10).status()
      == 201
    expect forecast_under("/fields/address").text_at("copies.0.settles_at")
      == "2027-01-13T03:10:00+02:00"
  })
}

test "a handover leaves the old source's other fields, and their proposals, as they were" {
  with_server(() => {
    (tax, filling) = (add_late_health().tax, adding("business", "tax"))
    _ = (join("registry"), add_field(admin(), "business", "phone"))
    _ = tax.put("/fields/phone/copies/tax", `{"target_minutes":60}`)
    _ = tax.post("/fields/phone/transfers", filling)
    _ = tax.post("/fields/phone/proposals", `{"title":"Twice","add":[` + filling + "]}")

    expect hand_over(admin()).status() == 200 and source_of("phone") == "business"
    expect tax.get("/fields/phone/transfers").text_at("items.0.sender") == "business"
    expect tax.get("/fields/phone/proposals/1").text_at("status") == "open"
  })
}

test "a handover leaves an applied proposal as written, and outdates an open one for good" {
  with_server(() => {
    (health, _) = (add_late_health().health, join("registry"))
    direct = propose(health, adding("business", "health"), remove: "2")
    _ = consent(health, direct, "health")
    applied = apply(health, direct)
    agreed = propose_earlier(health)
    _ = consent(admin(), agreed, "tax")

    _ = hand_over(admin())
    for at in 0..2 {
      expect transfers_listed().text_at("items.{at}.sender") == "registry"
    }

    expect health.get(path_of(direct)).body == applied.body
    expect (applied.text_at("status"), applied.text_at("add.0.sender")) == ("applied", "business")
    expect status_of(agreed) == "outdated"

    expect hand_over(admin(), "business").status() == 200
    expect is_conflict(apply(health, agreed), "outdated")
  })
}

test "naming the present source changes nothing, and leaves a proposal open" {
  with_server(() => {
    proposal = propose_earlier(add_late_health().health)
    saved = everything_saved()
    reply = hand_over(admin(), "business")
    expect reply.status() == 200 and reply.body == admin().get("/fields/address").body
    expect everything_saved() == saved and status_of(proposal) == "open"
  })
}

test "a late retry of a handover doesn't undo a newer one" {
  with_server(() => {
    _ = (add_late_health(), join("registry"))
    first = hand_over(with_key(admin(), "A"))
    expect hand_over(with_key(admin(), "B"), "business").status() == 200

    late = hand_over(with_key(admin(), "A"))
    expect late.status() == 200 and late.body == first.body
    expect is_conflict(hand_over(with_key(admin(), "A"), "business"), "key_reused")
    expect source_of("address") == "business"
  })
}

test "a handover is saved whole or not at all, whatever fails" {
  set_time_limit(120s)
  with_server(() => {
    _ = (propose_earlier(add_late_health().health), add_agency("registry"))
    (before, retrying) = (everything_saved(), with_key(admin(), "A"))
    reply = simulate(() => hand_over(retrying))
    left = everything_saved()

    start([])
    expect hand_over(retrying).status() == 200
    expect saved_rows() == before.0.map(row => row.replace("business", "registry"))
    expect left == everything_saved() or (left == before and reply.end is not :status(200))
  })
}

test "a handover that's only refused once it has written is undone" {
  with_server(() => {
    health = add_late_health().health
    with db.Pool = db.new_pool(), Db = test_db.of_scene() {
      expect db.execute("insert into field_copy values ('address', 'police', 60, true)") == 1
    }

    expect propose(health, adding("business", "police")).status() == 201
    _ = add_agency("registry")
    saved = everything_saved()
    expect is_conflict(hand_over(admin()), "untraced_copy") and everything_saved() == saved
  })
}

test "a field counts toward its new source's quota, even if others come at once" {
  first = each(0..3)
  with_server(() => {
    (business, registry) = (join_as_source(), join("registry"))
    for code in ["phone", "spare"] { _ = add_field(business, "business", code) }
    with db.Pool = db.new_pool(), Db = test_db.of_scene() {
      _ = db.execute(
        "insert into field select 'f' || n, 'A field', 'registry' from generate_series(1, 9999) n"
      )
    }

    replies = tasks.map_index(3, i => match (first + i) % 3 {
      0 => hand_over(admin())
      1 => hand_over(admin(), field: "phone")
      else => add_field(registry, "registry", "debt")
    })

    expect replies.count(reply => reply.status() < 300) == 1
    expect replies.count(reply => is_conflict(reply, "over_quota")) == 2
    expect is_conflict(hand_over(admin(), field: "spare"), "over_quota")
    expect source_of("spare") == "business"

    // A full agency may be named for a field that it has, and handing one on makes room.
    expect hand_over(admin(), "registry", "f1").status() == 200
    expect hand_over(admin(), "business", "f1").status() == 200
    expect hand_over(admin(), field: "spare").status() == 200
  })
}

// ## Drawn changes

data Trial { stewards: List<TestClient>, expected: Register }

// Without these, most drawn steps would name a row that isn't there.
const first_steps: List<Step> = [
  Step { change: :add_field(:business) },
  Step { change: :put_copy(:tax, :a_day) },
  Step { change: :put_copy(:police, :a_month) },
  Step { change: :put_copy(:roads, :a_month) },
  Step { change: :add_transfer(:business, :tax, :quick) },
  Step { change: :approve(:tax) },
  Step { change: :add_transfer(:tax, :police, :overnight) },
  Step { change: :approve(:police) },
  Step { change: :add_transfer(:police, :tax, :slow) },
  Step { change: :add_field(:tax), field: :debt },
  Step { change: :put_copy(:police, :a_day), field: :debt },
  Step { change: :add_transfer(:tax, :police, :quick), field: :debt },
]

fn Trial.after(steps: [Step]) -> Trial {
  var trial = Trial { stewards: Agency.all.map(agency => join(agency.name)), expected: Register {} }
  for step in first_steps + steps {
    request = trial.expected.request(step)
    reply = if step.change is :hand_over(_) {
      without_moving_arrivals(step.field.name, () => trial.send(request))
    } else {
      trial.send(request)
    }

    expect trial.expected.agrees(request, reply)
    expect saved_rows() == trial.expected.rows()
    expect_lineage_holds()
  }

  trial
}

fn Trial.send(self, request: Request) -> Reply {
  request.send(if request.agency() is some(agency) { @stewards[Int(agency)] } else { admin() })
}

// Rule 13, asked of the replies without the model.
fn without_moving_arrivals(field: Str, handover: fn() -> Reply) -> Reply {
  path = "/fields/{field}"
  before = [forecast_under(path), findings_under(path)]
  reply = handover()
  for at, after in [forecast_under(path), findings_under(path)] {
    was = before[at]
    if reply.status() == 200 {
      expect after.body == was.body.replace(was.json_at("source"), reply.json_at("source"))
    } else {
      expect after.body == was.body
    }
  }

  reply
}

test "every valid change is accepted and saved, and no other is" (steps: [Step; 40]) {
  set_time_limit(120s)
  with_server(() => {
    trial = Trial.after(steps)

    // What's saved is also what's forecast.
    from = model.change_of_clocks(2027, 3) - 3000
    for name, field in trial.expected.fields {
      get = "/fields/{name.name}"
      findings = admin().get("{get}/findings?from={model.moment(from)}&weeks=2").body
      model.check_findings(field, from, 2, findings)
      model.check_forecast(
        field,
        from,
        admin().get("{get}/forecast?corrected_at={model.moment(from)}").body,
      )
    }
  })
}

test "a drawn field is handed to each agency that has no copy, and no arrival moves" (
  steps: [Step; 10],
) {
  set_time_limit(120s)
  handovers = Agency.all.reversed().map(agency => Step { change: :hand_over(agency) })
  with_server(() => _ = Trial.after(copy steps[..] + handovers))
}

// Makes the changes at once. The answers and the rows have to be those of some order of them.
fn race(trial: Trial, steps: [Step]) {
  requests = steps.map(step => trial.expected.request(step))
  replies = tasks.map(requests, request => trial.send(request))
  expect_lineage_holds()
  expect is_explained(trial.expected, requests, replies, saved_rows())
}

fn is_explained(before: Register, requests: [Request], replies: [Reply], rows: [Text]) -> Bool {
  if requests.is_empty() { return before.rows() == rows }

  for first in 0..requests.size {
    var after = copy before, later_requests = copy requests, later_replies = copy replies
    if after.agrees(later_requests.remove(first), later_replies.remove(first))
        and is_explained(after, later_requests, later_replies, rows) {
      return true
    }
  }

  false
}

// After `before_rivals`, each of these is valid alone, and rules out at least one of the others.
const rivals: List<Step> = [
  Step { change: :remove_transfer(1) },
  Step { change: :remove_transfer(2) },
  Step { change: :remove_transfer(3) },
  Step { change: :approve(:roads) },
  Step { change: :withdraw(:police) },
  Step { change: :remove_copy(:police) },
  Step { change: :add_transfer(:police, :roads, :quick) },
  Step { change: :remove_field, field: :debt },
  Step { change: :put_copy(:roads, :a_day), field: :debt },
  Step { change: :hand_over(:roads), field: :debt },
  Step { change: :remove_field, field: :debt, caller: :steward },
  Step { change: :hand_over(:registry) },
  Step { change: :add_transfer(:business, :roads, :quick) },
]

// Tax fills the police twice, and roads once. Nobody copies "debt".
const before_rivals: List<Step> = [
  Step { change: :remove_transfer(2) },
  Step { change: :add_transfer(:tax, :police, :slow) },
  Step { change: :add_transfer(:tax, :roads, :quick) },
  Step { change: :remove_copy(:police), field: :debt },
]

test "any two rival changes at once end as if one came first" {
  set_time_limit(120s)
  first = each(0..rivals.size)
  second = each(first..rivals.size)
  with_server(() => race(Trial.after(before_rivals), [rivals[first], rivals[second]]))
}

test "two handovers and a transfer from the old source at once end as some order of them does" {
  first = each(0..3)
  together: [register.Change; 3] = [
    :hand_over(:roads),
    :hand_over(:registry),
    :add_transfer(:tax, :police, :slow),
  ]
  steps = List.filled_by(3, at => Step { change: together[(first + at) % 3], field: :debt })
  with_server(() => race(Trial.after([]), steps))
}

test "three drawn changes at once end as some order of them does" (
  steps: [Step; 4],
  together: [Step; 3],
) {
  set_time_limit(120s)
  with_server(() => race(Trial.after(steps), together))
}

// ## Drawn proposals

data Hearing { stewards: List<TestClient>, expected: Docket }

// These leave two agreed proposals, and one that waits for the police.
const first_moves: List<Move> = [
  :propose(:roads, :reschedule(0, :slow), none),
  :consent(0, 0, :steward),
  :propose(:tax, :remove(1), :add(0, :police, :quick)),
  :propose(:police, :remove(2), :add(0, :roads, :quick)),
  :consent(0, 0, :coordinator),
  :consent(0, 1, :steward),
]

fn Hearing.after(moves: [Move]) -> Hearing {
  trial = Trial.after([])
  var hearing = Hearing { stewards: trial.stewards, expected: Docket { register: trial.expected } }
  for move in first_moves + moves { hearing.make(move) }
  hearing
}

fn Hearing.make(edit self, move: Move) {
  call = @expected.call(move)
  before = views_of("/fields/address")
  shown = if move is :apply(..) { views_of(call.path()) } else { before }

  reply = @send(call)
  expect @expected.agrees(call, reply)
  expect saved_rows() == @expected.register.rows() and proposal_lines() == @expected.lines()
  expect_lineage_holds()

  // Rule 11, asked of the replies without the model.
  is_applied = move is :apply(..) and reply.status() == 200
  if move is not :direct(_) {
    expect views_of("/fields/address") == if is_applied { shown } else { before }
  }

  if move is :replace_token(agency) {
    @stewards[Int(agency)] = with_token(agency.name, reply.text_at("token"))
  }

  expect waiting_on(@stewards[Int(call.agency)]) == @expected.waiting_on(call.agency)
}

fn Hearing.send(self, call: Call) -> Reply {
  call.send(if call.by is some(agency) { @stewards[Int(agency)] } else { admin() })
}

fn views_of(path: Str) -> (Text, Text) { (forecast_under(path).body, findings_under(path).body) }

fn proposal_lines() -> List<Text> {
  listed = proposals_listed()
  if listed.status() == 404 { return [] }
  List.filled_by(listed.int_at("items.size"), at => {
    ["id", "status", "waiting_for"].map(name => listed.text_at("items.{at}.{name}")).join(" ")
  })
}

test "proposals go as the model says, and change nothing until they do just what they showed" (
  moves: [Move; 25],
) {
  set_time_limit(120s)
  with_server(() => _ = Hearing.after(moves))
}

// Makes the moves at once. The answers and what's saved have to be those of some order of them.
fn Hearing.race(self, moves: [Move]) {
  calls = moves.map(move => @expected.call(move))
  replies = tasks.map(calls, call => @send(call))
  expect_lineage_holds()
  expect is_heard(@expected, calls, replies, (saved_rows(), proposal_lines()))
}

fn is_heard(
  before: Docket,
  calls: [Call],
  replies: [Reply],
  saved: (List<Text>, List<Text>),
) -> Bool {
  if calls.is_empty() { return (before.register.rows(), before.lines()) == saved }

  for first in 0..calls.size {
    var after = copy before, later_calls = copy calls, later_replies = copy replies
    if after.agrees(later_calls.remove(first), later_replies.remove(first))
        and is_heard(after, later_calls, later_replies, saved) {
      return true
    }
  }

  false
}

// After `first_moves`, each of these is valid alone, and bears on at least one of the others.
const rival_moves: List<Move> = [
  :apply(0, :steward),
  :apply(2, :coordinator),
  :delete(0, :steward),
  :withdraw(0, 1, :steward),
  :replace_token(:tax),
  :consent(1, 0, :steward),
  :propose(:tax, :reschedule(2, :quick), none),
  :direct(Step { change: :remove_transfer(2) }),
  :direct(Step { change: :put_copy(:tax, :a_month) }),
  :direct(Step { change: :hand_over(:registry) }),
  :propose(:tax, :add(0, :roads, :slow), none),
]

test "any two rival moves at once end as if one came first" {
  set_time_limit(120s)
  first = each(0..rival_moves.size)
  second = each(first..rival_moves.size)
  with_server(() => Hearing.after([]).race([rival_moves[first], rival_moves[second]]))
}

test "three drawn moves at once end as some order of them does" (together: [Move; 3]) {
  set_time_limit(120s)
  with_server(() => Hearing.after([]).race(together))
}

// ## Tokens that end

// Account 1 is the admin's, 2 another coordinator's, and 3 a steward's.
type AccountId = Int where 1 <= it <= 3
type TokenChange = replace(AccountId) | revoke(AccountId) | change_setting

data Issued { account: AccountId, token: Text, has_ended: Bool = false }

// It goes by what the caller is told, and not by which accounts the server ought to refuse.
test "a token signs in until it's said to be revoked or replaced, and never after" (
  changes: [TokenChange; 8],
) {
  with_server(() => {
    _ = (add_agency("tax"), add_account("Mari", none), add_account("Jaan", "tax"))
    var setting: Text = admin_token
    var issued: List<Issued> = [Issued { account: 1, token: setting }]
    for at, change in changes {
      caller = with_token("admin", setting)
      (account, is_done, token): (AccountId, Bool, Text?) = match change {
        :replace(id) => {
          reply = caller.post("/accounts/{id}/token", "")
          (
            id,
            reply.status() == 201,
            if reply.status() == 201 { reply.text_at("token") } else { none },
          )
        }
        :revoke(id) => (id, caller.delete("/accounts/{id}/token").status() == 204, none)
        :change_setting => {
          setting = "{admin_token} {at}"
          restart_with_admin_token(setting)
          (1, true, setting)
        }
      }

      expect is_done or account == 1
      for edit earlier in issued {
        if is_done and earlier.account == account { earlier.has_ended = true }
      }

      if token is some(new) { issued.push(Issued { account, token: new }) }
      for one in issued {
        status = with_token("holder", one.token).get("/agencies").status()
        expect status == if one.has_ended { 401 } else { 200 }
      }
    }
  })
}

test "no route saves a request that was under way when its token was revoked or replaced" {
  ending = each("DELETE", "POST")
  with_server(() => {
    _ = join("tax")
    expect_a_write_for_each_route()

    for write in writes {
      id = add_account("Mari", write.steward_of)
      slow = with_new_token("Mari", id).with_slow_body(1s)
      (saved, reply) = tasks.all(
        () => {
          wait(200ms)
          expect admin().call(ending, "/accounts/{id}/token", "").status() < 300
          everything_saved()
        },
        () => slow.call(write.method, write.path, write.body),
      )

      expect reply.status() == 401 and everything_saved() == saved

      // Only the token was wrong with it.
      again = with_new_token("Mari", id).with_slow_body(1s)
      expect again.call(write.method, write.path, write.body).status() < 300
    }
  })
}

// A write's transaction has begun at both of these, but has only checked its token at the second.
type Stage = beginning | committing

// Holds up each write that has a key for a second, and any write to account 2.
fn hold_up_writes(stage: Stage) {
  with db.Pool = db.new_pool(), Db = test_db.of_scene() {
    db.transaction_no_retry(tx => {
      if stage is :beginning {
        _ = tx.execute_and_count("lock table acted_once in share mode")
      }

      _ = tx.all<Int>("select id from account where id = 2 for no key update")
      wait(1s)
    })
  }
}

// Has each write that saves a key wait for account 2 as it commits.
fn add_commit_trap() {
  with db.Pool = db.new_pool(), Db = test_db.of_scene() {
    _ = db.execute("""
      create function trap() returns trigger language plpgsql as $$
      begin perform from account where id = 2 for share; return null; end $$
      """)
    _ = db.execute("""
      create constraint trigger trap after insert on acted_once initially deferred
      for each row execute function trap()
      """)
  }
}

fn while_held_up<R: Copy + Owned>(
  stage: Stage,
  write: scenarios.Call,
  meanwhile: concurrent fn() -> R,
) -> (Reply, R) {
  (_, reply, result) = tasks.all(
    () => hold_up_writes(stage),
    () => after_waiting(200ms, () => write.send()),
    () => after_waiting(400ms, meanwhile),
  )

  (reply, result)
}

fn after_waiting<R>(time: Duration, step: fn() -> R) -> R {
  wait(time)
  step()
}

test "no route's write is saved after the end of its token is answered, even if it's held up" {
  set_time_limit(120s)
  (ending, stage) = (each("DELETE", "POST"), each(Stage.all))
  with_server(() => {
    _ = join("tax")
    add_commit_trap()
    expect_a_write_for_each_route()

    for write in writes {
      id = add_account("Mari", write.steward_of)
      mari = with_key(with_new_token("Mari", id), "A")
      request = mari.new_request(write.method, write.path, write.body)
      (reply, saved) = while_held_up(stage, request, () => {
        expect admin().call(ending, "/accounts/{id}/token", "").status() < 300
        everything_saved()
      })

      expect everything_saved() == saved
      expect reply.status() < 300 or (reply.status() == 401 and stage is :beginning)

      // The later writes need this one, and a consent has just lapsed with its token.
      if reply.status() == 401 or write.path.contains("/consents/") {
        expect with_new_token("Mari", id).call(write.method, write.path, write.body).status() < 300
      }
    }
  })
}

test "a token's later writes can't keep its revocation waiting" {
  with_server(() => {
    (_, tax) = (join_as_source(), join_with_copy("tax"))
    add_commit_trap()
    request = with_key(tax, "A").new_request("DELETE", "/fields/address/copies/tax", "")
    (first, (revoked, later)) = while_held_up(
      :committing,
      request,
      () => tasks.all(
        () => admin().delete("/accounts/3/token"),
        () => after_waiting(200ms, () => add_field(tax, "tax", "debt")),
      ),
    )

    expect (first.status(), revoked.status(), later.status()) == (204, 204, 401)
  })
}

test "of two coordinators who revoke each other's tokens at once, one gets 401 and revokes nothing" {
  first = each(0, 1)
  with_server(() => {
    ids = [add_account("Mari", none), add_account("Jaan", none)]
    both = [ids[first], ids[1 - first]].map(id => (id, with_new_token("{id}", id)))
    statuses =
      tasks.map_index(2, i => { both[i].1.delete("/accounts/{both[1 - i].0}/token").status() })

    expect statuses.sorted() == [204, 401]
    for i, status in statuses {
      expect both[i].1.get("/agencies").status() == if status == 204 { 200 } else { 401 }
    }
  })
}

// ## Retries

test "a late retry doesn't undo a newer target, or bring a removed copy back" {
  with_server(() => {
    (_, tax) = (join_as_source(), join("tax"))
    first = put_copy(with_key(tax, "A"), "tax", 1440)
    expect first.int_at("target_minutes") == 1440
    expect add_transfer(tax, "business", "tax", ["tue 02:00"], 30).status() == 201
    expect put_copy(with_key(tax, "B"), "tax", 60).status() == 200

    late = put_copy(with_key(tax, "A"), "tax", 1440)
    expect late.status() == 200 and late.body == first.body
    expect copies_listed() == `[{"agency":"tax","target_minutes":60,"is_approved":false}]`
    foreseen = forecast("2027-03-01T09:00:00Z")
    expect foreseen.int_at("copies.0.delay_minutes") == 930
    expect foreseen.json_at("copies.0.meets_target") == "false"

    expect is_conflict(put_copy(with_key(tax, "A"), "tax", 5), "key_reused")
    expect copies_listed() == `[{"agency":"tax","target_minutes":60,"is_approved":false}]`

    expect tax.delete("/fields/address/copies/tax").status() == 204
    later = put_copy(with_key(tax, "A"), "tax", 1440)
    expect later.status() == 200 and later.body == first.body
    expect copies_listed() == "[]"

    // With no key, each one takes effect.
    for target in [1440, 60, 1440] { expect put_copy(tax, "tax", target).status() == 200 }
    expect copies_listed() == `[{"agency":"tax","target_minutes":1440,"is_approved":false}]`
  })
}

test "a retry isn't shown a removed field, whoever has registered its code since" {
  heir = each("police", "tax")
  with_server(() => {
    (tax, _, _) = (with_key(join("tax"), "A"), join("police"), join("registry"))
    coordinator = with_key(admin(), "B")
    expect add_field(tax, "tax", "phone").status() == 201
    expect hand_over(coordinator, field: "phone").status() == 200
    expect admin().delete("/fields/phone").status() == 204
    expect add_field(with_key(add_steward(heir, "Mari"), "C"), heir, "phone").status() == 201

    expect is_conflict(add_field(tax, "tax", "phone"), "already_done")
    expect is_conflict(hand_over(coordinator, field: "phone"), "already_done")
    expect source_of("phone") == heir
  })
}

test "a field from before fields had ids is told from a later one with its code" {
  rows: List<Sql> = [
    "insert into agency values ('tax', 'Tax'), ('registry', 'Registry')",
    "insert into field values ('address', 'Address', 'tax')",
  ]

  with_upgrade(:add_field_id, rows, () => {
    retrying = with_key(admin(), "A")
    for _ in 0..2 { expect hand_over(retrying).status() == 200 }
    expect test_db.rows("select code from field where id <> code") == []

    expect admin().delete("/fields/address").status() == 204
    expect add_field(admin(), "registry").status() == 201
    expect is_conflict(hand_over(retrying), "already_done")
  })
}

test "a repeated revocation gets its first 204, and doesn't end a token handed out since" {
  with_server(() => {
    (tax, revoking) = (join("tax"), with_key(admin(), "K"))
    expect revoking.delete("/accounts/2/token").status() == 204
    again = with_new_token("again", 2)

    expect revoking.delete("/accounts/2/token").status() == 204
    expect tax.get("/agencies").status() == 401 and again.get("/agencies").status() == 200
  })
}

// Each write is repeated after every later one, and those include the ones that undo it.
test "no route takes a repeat as a new write, except to hand out a token" {
  with_server(() => {
    _ = join("tax")
    expect_a_write_for_each_route()

    var firsts = List<Reply>()
    for latest in writes {
      firsts.push(latest.send_with_key("key-{firsts.size}"))
      for at, first in firsts {
        (write, saved) = (writes[at], everything_saved())
        again = write.send_with_key("key-{at}")
        expect first.status() < 300
        if write.method == "POST" and write.path.ends_with("/token") {
          expect again.text_at("token") != first.text_at("token")
          continue
        }

        if write.shows_removed_row(first) {
          expect is_conflict(again, "already_done")
        } else {
          expect (again.status(), again.body) == (first.status(), first.body)
        }

        different = Write { ..write, body: "{write.body} " }
        expect is_conflict(different.send_with_key("key-{at}"), "key_reused")
        expect everything_saved() == saved
      }
    }
  })
}

test "no route's repeat takes a new row for a removed one that had the same names" {
  with_server(() => {
    _ = join("tax")
    expect_a_write_for_each_route()
    firsts = List.filled_by(writes.size, at => writes[at].send_with_key("key-{at}"))
    is_gone = List.filled_by(writes.size, at => writes[at].shows_removed_row(firsts[at]))

    // The field is made again, and gets transfer 2 and proposals 3 and 4.
    for write in writes.filter(one => one.path.starts_with("/fields")) {
      path = write.path
        .replace("transfers/1", "transfers/2")
        .replace("proposals/1", "proposals/3")
        .replace("proposals/2", "proposals/4")
      body = write.body.replace("[1]", "[2]").replace(`"id":1`, `"id":2`)
      expect admin().call(write.method, path, body).status() < 300
      for at, earlier in writes {
        if is_gone[at] {
          expect is_conflict(earlier.send_with_key("key-{at}"), "already_done")
        }
      }
    }
  })
}

fn Write.send_with_key(self, key: Str) -> Reply {
  with_key(admin(), key).call(@method, @path, @body)
}

// Whether its reply had a field, a transfer or a proposal that isn't there any more.
fn Write.shows_removed_row(self, reply: Reply) -> Bool {
  if @path == "/fields" or @path.ends_with("/source") {
    return test_db.rows("select code from field") == []
  }

  if @method == "POST" and @path.contains("/proposals") {
    return test_db.rows("select id from proposal where id = {reply.int_at("id")}") == []
  }

  @method != "DELETE"
    and @path.contains("/transfers")
    and test_db.rows("select id from transfer") == []
}

test "a copy's key lasts for a day as a transfer's does, through a restart and repeats at once" {
  with_server(() => {
    (_, tax) = (join_as_source(), join_with_copy("tax"))
    _ = add_transfer(tax, "business", "tax")
    (path, older, newer) = each(
      ("/fields/address/copies/tax", `{"target_minutes":90}`, `{"target_minutes":60}`),
      (
        "/fields/address/transfers/1",
        `{"schedule":["tue 12:00"],"duration_minutes":90}`,
        `{"schedule":["tue 12:00"],"duration_minutes":60}`,
      ),
    )

    retrying = with_key(tax, "A")
    twins = tasks.map_index(3, _ => retrying.put(path, older))
    expect twins.all(twin => twin.status() == 200 and twin.body == twins[0].body)
    with_older = saved_rows()
    expect tax.put(path, newer).status() == 200
    with_newer = saved_rows()

    kill()
    start([])
    scenarios.move_clock(24h - 1m)
    expect retrying.put(path, older).body == twins[0].body and saved_rows() == with_newer

    scenarios.move_clock(2m)
    expect retrying.put(path, older).status() == 200 and saved_rows() == with_older
  })
}

// ## What a route doesn't take

fn is_unknown_name(reply: Reply, name: Str) -> Bool {
  reply.status() == 400
    and reply.text_at("code") == "unknown_name"
    and reply.text_at("field") == name
}

test "a body that says no neither consents nor approves" {
  with_server(() => {
    tax = add_late_health().tax
    (proposal, retrying) = (propose_earlier(tax), with_key(tax, "A"))
    path = "{path_of(proposal)}/consents/tax"
    expect is_unknown_name(retrying.put(path, `{"consent": false}`), "consent")
    expect retrying.put(path, "false").status() == 400
    expect waiting_for(proposal) == `["tax"]` and is_conflict(apply(tax, proposal), "not_agreed")
    expect retrying.put(path, "").status() == 204 and waiting_for(proposal) == "[]"

    _ = withdraw("health")
    (approval, unapproved) = ("/fields/address/copies/health/approval", copies_listed())
    expect is_unknown_name(admin().put(approval, `{"is_approved": false}`), "is_approved")
    expect copies_listed() == unapproved
    expect admin().put(approval, `{}`).status() == 204 and copies_listed() != unapproved
  })
}

test "a write that asks for a dry run isn't made" {
  with_server(() => {
    tax = add_late_health().tax
    proposal = propose_earlier(tax)
    _ = consent(tax, proposal, "tax")

    path = "{path_of(proposal)}/apply"
    expect is_unknown_name(tax.post("{path}?dry_run=1", ""), "dry_run")
    expect anonymous().post("{path}?dry_run=1", "").status() == 401
    expect is_unknown_name(tax.post(path, `{"dry_run": true}`), "dry_run")
    expect is_unknown_name(admin().delete("/fields/address/transfers/2?dry_run=1"), "dry_run")
    expect status_of(proposal) == "open" and apply(tax, proposal).status() == 200
  })
}

test "a forecast or findings with a misspelled query isn't answered for another time" {
  with_server(() => {
    (tax, field) = (add_late_health().tax, "/fields/address")
    for name in ["correctedAt", "from"] {
      expect is_unknown_name(tax.get("{field}/forecast?{name}=2027-01-12T10:00:00Z"), name)
    }

    expect is_unknown_name(tax.get("{field}/findings?week=4"), "week")
    for name in ["corrected_at", "corrected%5Fat", "&corrected_at"] {
      expect tax.get("{field}/forecast?{name}=2027-01-12T10:00:00Z").text_at("copies.1.settles_at")
        == "2027-01-13T02:30:00+02:00"
    }

    expect admin().get("/findings?from=2027-01-11T00:00:00Z&weeks=4&limit=1").status() == 200
    expect anonymous().get("/healthz?probe=1").status() == 200
  })
}

// Returns the names that README.md gives for the route's query.
fn query_names_of(method: Str, path: Str) -> List<Text> {
  if method != "GET" { return [] }
  if path == "/findings" { return ["from", "weeks", "limit", "after"] }
  match path.cut_last('/').1 else "" {
    "forecast" => ["corrected_at"]
    "findings" | "impact" => ["from", "weeks"]
    "agencies" | "accounts" | "fields" | "copies" | "transfers" | "proposals" => ["limit", "after"]
    else => []
  }
}

// Spoils a valid request in each way, and then sends it as it is, all with one key.
fn expect_takes_no_more(method: Str, path: Str, body: Str, key: Str) {
  (caller, saved) = (with_key(admin(), key), everything_saved())
  for name in [
    "corrected_at", "from", "weeks", "limit", "after", "field", "id", "agency", "Limit",
  ] {
    if not query_names_of(method, path).has(name) {
      expect is_unknown_name(caller.call(method, "{path}?{name}=1", body), name)
    }
  }

  taken = query_names_of(method, path).map(name => match name {
    "weeks" | "limit" => "{name}=1&"
    else => "{name}=&"
  })

  target = "{path}?{taken.join("")}"
  expect is_unknown_name(caller.call(method, "{target}dry%20run", body), "dry run")

  spoiled = if body == `{}` { `{"limit":1}` } else { `{"limit":1,` + body[1..] }
  for sender in [caller, caller.with_slow_body(1s)] {
    expect is_unknown_name(sender.call(method, path, spoiled), "limit")
  }

  for other in ["false", "null", "[]", `""`, " ", `{}{}`] {
    expect caller.call(method, path, other).status() == 400
  }

  expect caller.call(method, path, "consent=false", :form).status() == 400
  expect anonymous().call(method, "{path}?dry_run=1", spoiled).status() == 401
  expect everything_saved() == saved
  expect caller.call(method, target, body).status() < 300
}

test "no write succeeds with a name or a body that its route doesn't take, or uses up its key" {
  set_time_limit(120s)
  with_server(() => {
    _ = join("tax")
    expect_a_write_for_each_route()
    for at, write in writes {
      expect_takes_no_more(write.method, write.path, write.body, "{at}")
    }
  })
}

test "no read succeeds with a name or a body that its route doesn't take" {
  set_time_limit(120s)
  with_server(() => {
    _ = propose_earlier(add_late_health().tax)
    for (method, route) in scenarios.served_routes() {
      if method != "GET" or route == "/healthz" { continue }
      path = route.replace(":field", "address").replace(":id", "1")
      expect_takes_no_more(method, path, `{}`, "A")
    }
  })
}

// ## Every route
// These find the routes by themselves, including any that are added later.

// An agency that is the source of one field and holds a copy of another, with a partner.
fn set_up_agency(name: Str) -> Customer {
  (own, partner) = (name.lower_ascii(), "{name.lower_ascii()}-partner")
  (steward, other) = (join(own), join(partner))
  for spare in ["spare", "gone"] { _ = add_field(steward, own, "{own}-{spare}") }
  expect steward.delete("/fields/{own}-gone").status() == 204

  for (source, holder, of_source, of_holder) in [
    (own, partner, steward, other),
    (partner, own, other, steward),
  ] {
    expect add_field(of_source, source, source).status() == 201
    expect of_holder.put("/fields/{source}/copies/{holder}", `{"target_minutes":60}`).status()
      == 200
    body = json.object()
      .put("sender", source)
      .put("receiver", holder)
      .put("duration_minutes", 5)
      .put("schedule", ["mon 12:00"].map(due => "{due}"))
      .finish()
    for _ in 0..3 {
      expect of_holder.post("/fields/{source}/transfers", body).status() == 201
    }

    id = of_holder.post("/fields/{source}/transfers", body).int_at("id")
    timing = `{"schedule":["tue 12:00"],"duration_minutes":9}`
    expect of_holder.put("/fields/{source}/transfers/{id}", timing).status() == 200
    expect admin().put("/fields/{source}/copies/{holder}/approval", "").status() == 204
  }

  expect add_agency("{own}-third").status() == 201
  for source in ["{own}-third", own] { expect hand_over(admin(), source, own).status() == 200 }

  // The test only tries a second page, or a coordinator's account, if it has been shown one.
  _ = admin().put("/fields/{own}/copies/{own}-third", `{"target_minutes":60}`)
  next = steward.get("/fields/{own}/copies?limit=1").text_at("next")
  expect steward.get("/fields/{own}/copies?after={next}").int_at("items.size") == 1

  // These come after the fields' other changes, which would outdate them. The steward's is agreed
  // in the partner's field, and isn't in their own. The partner's is agreed, but isn't the
  // steward's to apply.
  ready = add_agreed_proposal(steward, steward, partner, own)
  for method in ["DELETE", "PUT"] {
    expect steward.call(method, "{ready}/consents/{own}", "").status() == 204
  }

  withdrawn = add_agreed_proposal(steward, other, own, partner)
  expect other.delete("{withdrawn}/consents/{partner}").status() == 204
  _ = add_agreed_proposal(other, other, own, partner)

  field = "/fields/{own}"
  for list in ["/agencies", "/fields", "/proposals", "{field}/transfers", "{field}/proposals"] {
    after = admin().get("{list}?limit=1").text_at("next")
    expect steward.get("{list}?after={after}").status() == 200
  }

  expect admin().post("/accounts", `{"name":"Mari","role":"coordinator"}`).status() == 201

  Customer {
    people: [steward],
    staff: [admin()],
    never_changes: [
      ([steward], "select * from agency"),
      ([steward], "select id, role, agency, token_hash::text from account"),
      ([steward], "select * from field where source <> {own}"),
      ([steward], "select * from field_copy where agency <> {own}"),
      ([steward], "select * from transfer where receiver <> {own}"),
      ([steward], "select proposal, agency, account from consent where agency <> {own}"),
      (
        [steward],
        "select id, title, changes from proposal where author not in (select id from account where agency = {own})",
      ),
    ],
    refused: [
      (steward, "/accounts/*"),
      (steward, "GET /findings"),
      (steward, "POST /agencies"),
      (steward, "PUT /fields/:field/source"),
      (steward, "/fields/:field/copies/:agency/approval"),
    ],
  }
}

// Proposes each kind of change to the source's field, and returns the proposal's path.
fn add_agreed_proposal(
  author: TestClient,
  of_holder: TestClient,
  source: Str,
  holder: Str,
) -> Text {
  id = author.get("/fields/{source}/transfers").int_at("items.0.id")
  moves = "{moving(id, "01:00", 5)},{moving(id + 1, "02:00", 5)}"
  lists =
    "\"add\":[{adding(source, holder)}],\"reschedule\":[{moves}],\"remove\":[{id + 2},{id + 3}]"
  made = author.post("/fields/{source}/proposals", "\{\"title\":\"For {holder}\",{lists}}")
  path = "/fields/{source}/proposals/{made.int_at("id")}"
  expect of_holder.put("{path}/consents/{holder}", "").status() == 204
  path
}

// Everyone who is signed in may read the whole register, so only the rules above apply.
test "no route lets a steward change what isn't their agency's" {
  set_time_limit(5m)
  access_test.run(with_server, set_up_agency, [:shared("/*")], read_rows: test_db.rows)
}

test "no request breaks a rule of the database, or panics" (seed: request_search.Seed) {
  set_time_limit(5m)
  request_search.run(with_server, seed, set_up_agency)
}
