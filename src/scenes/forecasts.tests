// A field's forecast and findings. A scene begins on Monday 2027-03-01, at 11:00 in Estonia.
import server/scenarios { kill, start }
import /src/main { with_server }
import ./helpers/clients { admin }
import ./helpers/requests { add_field, add_steward, forecast, put_copy, remove_transfer }
import ./helpers/setups { add_late_health, connect, join_as_source, join_with_copy }

with main

// ## Forecasts

// Police get the address from the source on Mondays and Wednesdays, and slowly by way of tax.
fn add_two_routes() {
  _ = (join_as_source(), join_with_copy("police", 7300), join_with_copy("tax", 11_000))
  _ = connect("business", "police", ["mon 12:00", "wed 12:00"], 10)
  _ = connect("business", "tax", ["tue 02:00"], 30)
  _ = connect("tax", "police", ["mon 22:00"], 240)
}

// Each week tax gets the correction, loses it to the police's copy, and hands that back to them.
fn add_loop() {
  _ = (join_as_source(), join_with_copy("police"), join_with_copy("tax"))
  _ = connect("business", "tax", ["mon 10:00"])
  _ = connect("tax", "police", ["sun 12:00"])
  _ = connect("police", "tax", ["sat 12:00"])
}

test "a correction waits for each transfer in turn, to the minute" {
  with_server(() => {
    _ = (join_as_source(), join_with_copy("police", 91), join_with_copy("tax", 89))
    _ = connect("business", "tax", ["mon 12:00"], 30)
    _ = connect("tax", "police", ["mon 12:30", "mon 12:31"], 5)
    kill()
    start([])

    now = admin().get("/fields/address/forecast")
    expect now.text_at("corrected_at") == "2027-03-01T11:00:00+02:00"
    expect now.text_at("copies.1.settles_at") == "2027-03-01T12:30:00+02:00"
    expect now.text_at("copies.0.first_arrival.begins_at") == "2027-03-01T12:31:00+02:00"
    expect now.int_at("copies.0.delay_minutes") == 96

    expect forecast("2027-03-01T11:00:59+02:00").json_at("copies.1.meets_target") == "false"
    expect forecast("2027-03-01T11:01:00+02:00").json_at("copies.1.meets_target") == "true"
    expect forecast("2027-03-01T09:59:59Z").int_at("copies.1.delay_minutes") == 31
    expect forecast("2027-03-01T10:00:00Z").int_at("copies.1.delay_minutes") == 7 * 1440 + 30
    expect forecast("2027-03-22T10:00:00Z").text_at("copies.1.settles_at")
      == "2027-03-29T12:30:00+03:00"
    expect forecast("tomorrow").status() == 400
    expect admin().get("/fields/debt/forecast").status() == 404
  })
}

test "a forecast shows where a slower route brings the old value back" {
  with_server(() => {
    add_two_routes()
    reply = forecast("2027-03-01T11:00:00+02:00")
    expect reply.text_at("copies.0.first_arrival.lands_at") == "2027-03-01T12:10:00+02:00"
    expect reply.int_at("copies.0.overwrites.size") == 1
    expect reply.json_at("copies.0.overwrites.0.old_value")
      == `{"transfer":3,"sender":"tax","begins_at":"2027-03-01T22:00:00+02:00","lands_at":"2027-03-02T02:00:00+02:00"}`
    expect reply.int_at("copies.0.overwrites.0.new_value.transfer") == 1
    expect reply.text_at("copies.0.settles_at") == "2027-03-03T12:10:00+02:00"
    expect reply.int_at("copies.1.overwrites.size") == 0
  })
}

test "two of a transfer's times that the clocks put in one minute are two runs" {
  with_server(() => {
    _ = add_late_health()
    expect connect("business", "tax", ["sun 03:30", "sun 04:30"], 1440) == 3

    merged = forecast("2027-03-28T05:00:00+03:00")
    expect merged.text_at("copies.1.agency") == "tax"
    expect merged.int_at("copies.1.overwrites.size") == 1
    expect merged.int_at("copies.1.overwrites.0.runs") == 2
    expect merged.text_at("copies.1.overwrites.0.old_value.lands_at") == "2027-03-29T04:30:00+03:00"
    expect merged.text_at("copies.1.settles_at") == "2027-03-30T02:30:00+03:00"

    apart = forecast("2027-03-21T04:00:00+02:00")
    expect apart.int_at("copies.1.overwrites.0.runs") == 1
    expect apart.text_at("copies.1.settles_at") == "2027-03-22T04:30:00+02:00"
  })
}

test "a correction never settles if the old value goes round a loop, or if nothing fills the copy" {
  with_server(() => {
    add_loop()
    _ = join_with_copy("unfilled")

    // A year on from this, tax happens to hold the correction.
    reply = forecast("2027-03-02T10:00:00+02:00")
    expect reply.text_at("copies.1.first_arrival.lands_at") == "2027-03-08T10:30:00+02:00"
    for at in [0, 2] { expect reply.json_at("copies.{at}.first_arrival") == "null" }
    for at in 0..3 {
      expect reply.json_at("copies.{at}.settles_at") == "null"
      expect reply.json_at("copies.{at}.meets_target") == "false"
    }
  })
}

// ## Findings

test "a target that's only missed as the clocks go back is found" {
  with_server(() => {
    (_, tax) = (join_as_source(), join_with_copy("tax", 7 * 1440 + 30))
    _ = connect("business", "tax", ["mon 12:00"], 30)
    expect tax.get("/fields/address/findings?weeks=30").json_at("missed_targets") == "[]"

    missed = tax.get("/fields/address/findings")
    expect missed.int_at("missed_targets.0.worst_delay_minutes") == 7 * 1440 + 90
    expect missed.text_at("missed_targets.0.corrected_at") == "2027-10-25T12:00:00+03:00"
    expect forecast("2027-10-25T12:00:00+03:00").int_at("copies.0.delay_minutes") == 7 * 1440 + 90

    _ = put_copy(tax, "tax", 7 * 1440 + 90)
    expect tax.get("/fields/address/findings").json_at("missed_targets") == "[]"
    for weeks in [0, 54] {
      expect tax.get("/fields/address/findings?weeks={weeks}").status() == 400
    }
  })
}

test "an overwrite is found with a correction that shows it, until its transfer is removed" {
  with_server(() => {
    add_two_routes()
    found = admin().get("/fields/address/findings?from=2027-06-02T09:00:00Z&weeks=4")
    expect found.text_at("until") == "2027-06-30T12:00:00+03:00"
    expect found.int_at("overwrites.size") == 1 and found.text_at("overwrites.0.agency") == "police"
    expect found.int_at("overwrites.0.runs") == 5

    shown = forecast(found.text_at("overwrites.0.corrected_at"))
    expect shown.json_at("copies.0.overwrites.0.old_value")
      == found.json_at("overwrites.0.old_value")

    // The source's own transfers are never 7,300 minutes apart, so the slow route is to blame.
    expect found.text_at("missed_targets.0.agency") == "police"
    _ = remove_transfer(found.int_at("overwrites.0.old_value.transfer"))
    mended = admin().get("/fields/address/findings")
    expect mended.json_at("overwrites") == "[]" and mended.json_at("missed_targets") == "[]"
  })
}

test "coordinators page through the findings of every field" {
  with_server(() => {
    add_loop()
    _ = add_field(admin(), "tax", "debt")
    expect add_steward("tax", "Mari").get("/findings").status() == 403

    first = admin().get("/findings?limit=1&weeks=1")
    expect first.int_at("items.0.missed_targets.size") == 2
    expect first.json_at("items.0.missed_targets.1.worst_delay_minutes") == "null"
    expect first.text_at("items.0.overwrites.0.old_value.sender") == "police"

    second = admin().get("/findings?after={first.text_at("next")}")
    expect second.int_at("items.size") == 1 and second.text_at("items.0.field") == "debt"
    expect second.json_at("items.0.missed_targets") == "[]"
  })
}
