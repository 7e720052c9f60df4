// Giving and withdrawing consents, and whom a proposal waits for.
import /src/main { with_server }
import ./helpers/bodies { daily, rescheduling, transfer_body }
import ./helpers/clients { admin, is_conflict, with_key }
import ./helpers/requests {
  add_field, add_steward, consent, path_of, propose, put_copy, token_path, waiting_for, waiting_on,
  with_new_token, withdraw_consent,
}
import ./helpers/saved { account_named }
import ./helpers/setups { Stewards, add_late_health, propose_earlier }

with main

test "a proposal waits for each receiver, whose steward or a coordinator consents" {
  with_server(() => {
    Stewards { tax, health, police } = add_late_health()
    both = propose(
      tax,
      reschedule: "{rescheduling(1, daily("04:00"), 30)},{rescheduling(2, daily("04:45"), 20)}",
    )
    expect both.json_at("waiting_for") == `["health","tax"]`

    expect consent(health, both, "tax").status() == 403
    expect consent(police, both, "police").status() == 404
    expect withdraw_consent(admin(), both, "business").status() == 404
    for _ in 0..2 { expect consent(tax, both, "tax").status() == 204 }
    expect waiting_for(both) == `["health"]`
    expect propose_earlier(tax).json_at("waiting_for") == `["tax"]`
    expect consent(admin(), both, "health").status() == 204 and waiting_for(both) == "[]"

    expect withdraw_consent(tax, both, "health").status() == 403
    for _ in 0..2 {
      expect withdraw_consent(health, both, "health").status() == 204
    }

    expect waiting_for(both) == `["health"]`

    _ = put_copy(health, "health", 1800)
    expect waiting_for(both) == "[]"
    expect is_conflict(consent(health, both, "health"), "outdated")
    expect is_conflict(withdraw_consent(tax, both, "tax"), "outdated")
    expect tax.delete(path_of(both)).status() == 204
  })
}

test "a consent lapses with the token that last gave it, and a retry doesn't renew it" {
  ending = each("DELETE", "POST")
  with_server(() => {
    Stewards { tax, health, police: _ } = add_late_health()
    (proposal, mari) = (propose_earlier(health), add_steward("tax", "Mari"))
    _ = (consent(mari, proposal, "tax"), consent(with_key(tax, "A"), proposal, "tax"))
    _ = admin().call(ending, token_path("Mari"), "")
    expect waiting_for(proposal) == "[]"

    _ = admin().call(ending, token_path("tax"), "")
    expect waiting_for(proposal) == `["tax"]`

    again = with_new_token("again", account_named("tax"))
    expect consent(with_key(again, "A"), proposal, "tax").status() == 204
    expect waiting_for(proposal) == `["tax"]`
    expect consent(again, proposal, "tax").status() == 204 and waiting_for(proposal) == "[]"
  })
}

test "a steward finds the proposals that wait for their agency, and a coordinator each open one" {
  with_server(() => {
    Stewards { tax, health, police: _ } = add_late_health()
    first = propose_earlier(health)
    _ = (
      add_field(health, "health", "debt"),
      tax.put("/fields/debt/copies/tax", `{"target_minutes":60}`),
    )
    _ = tax.post(
      "/fields/debt/proposals",
      `{"title":"Fill","add":[` + transfer_body("health", "tax") + "]}",
    )
    _ = propose(tax, transfer_body("business", "health"))
    expect (waiting_on(tax), waiting_on(health), waiting_on(admin())) == ([1, 2], [3], [1, 2, 3])

    page = tax.get("/proposals?limit=1")
    expect page.json_at("items") == `[{"field":"address",` + first.body[1..] + "]"
    expect tax.get("/proposals?after={page.text_at("next")}").text_at("items.0.field") == "debt"

    _ = consent(tax, first, "tax")
    expect waiting_on(tax) == [2] and waiting_on(admin()) == [1, 2, 3]
    again = with_new_token("again", account_named("tax"))
    expect waiting_on(again) == [1, 2]

    _ = put_copy(health, "health", 1800)
    expect (waiting_on(again), waiting_on(health), waiting_on(admin())) == ([2], [], [2])
  })
}
