// A proposal's forecast, findings and impact.
import /src/main { with_server }
import ./helpers/bodies { daily, rescheduling, transfer_body }
import ./helpers/clients { is_conflict }
import ./helpers/requests {
  difference, findings_under, forecast_under, impact_of, path_of, propose, put_copy, side,
}
import ./helpers/setups { Stewards, add_late_health, propose_earlier }

with main

test "a proposal shows its cure, and the field's own forecast stays as it was" {
  with_server(() => {
    Stewards { tax: _, health, police } = add_late_health()
    proposal = propose_earlier(health)
    expect impact_of(proposal).json_at("copies")
      == "[{difference("health", side("2915", false), side("1505", true))}]"

    path = path_of(proposal)
    expect forecast_under(path).text_at("copies.0.settles_at") == "2027-01-13T02:35:00+02:00"
    expect findings_under(path).json_at("missed_targets") == "[]"
    expect forecast_under("/fields/address").text_at("copies.0.settles_at")
      == "2027-01-14T02:35:00+02:00"

    too_late = propose(health, reschedule: rescheduling(1, daily("01:45"), 30))
    expect impact_of(too_late).json_at("copies.0.after") == side("2930", false)

    // The queries have the field's own defaults and bounds.
    expect police.get("{path}/forecast").text_at("corrected_at") == "2027-03-01T11:00:00+02:00"
    for name in ["findings", "impact"] {
      expect police.get("{path}/{name}").text_at("until") == "2028-03-06T11:00:00+02:00"
      expect police.get("{path}/{name}?weeks=54").status() == 400
    }
  })
}

test "an impact shows a new loop by its transfer's id, and a delay that's still within its target" {
  with_server(() => {
    tax = add_late_health().tax
    looping = propose(tax, transfer_body("health", "tax"))
    expect impact_of(looping).json_at("copies")
      == "["
        + [
          difference("health", side("2915", false), side("null", false)),
          difference("tax", side("1470", true), side("null", false, looping.json_at("add.0.id"))),
        ].join(",")
        + "]"

    expect tax.get("/fields/address/transfers").int_at("items.size") == 2
    expect tax.delete(path_of(looping)).status() == 204
    expect tax.get(path_of(looping)).status() == 404 and impact_of(looping).status() == 404

    slower = propose(tax, reschedule: rescheduling(1, daily("02:00"), 40))
    expect impact_of(slower).json_at("copies")
      == "[{difference("tax", side("1470", true), side("1480", true))}]"

    _ = put_copy(tax, "tax", 5)
    path = path_of(slower)
    for reply in [forecast_under(path), findings_under(path), impact_of(slower)] {
      expect is_conflict(reply, "outdated")
    }
  })
}
