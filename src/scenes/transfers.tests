// Adding, rescheduling and removing transfers.
import /src/main { with_server }
import ./helpers/bodies { timing_body }
import ./helpers/clients { admin, is_conflict }
import ./helpers/requests { add_transfer }
import ./helpers/saved { run_sql }
import ./helpers/setups { join, join_as_source, join_with_copy }

with main

test "only the receiver's steward adds, reschedules and removes a transfer" {
  with_server(() => {
    (business, tax) = (join_as_source(), join_with_copy("tax"))
    expect add_transfer(business, "business", "tax").status() == 403
    id = add_transfer(tax, "business", "tax").int_at("id")
    path = "/fields/address/transfers/{id}"

    timing = timing_body(["tue 01:00", "fri 23:59"], 5)
    expect business.put(path, timing).status() == 403
    expect tax.put(path, timing).status() == 200
    listed = business.get("/fields/address/transfers")
    expect listed.json_at("items.0.schedule") == `["tue 01:00","fri 23:59"]`
    expect listed.int_at("items.0.duration_minutes") == 5

    expect business.delete(path).status() == 403
    expect tax.delete("/fields/debt/transfers/{id}").status() == 404
    expect tax.delete(path).status() == 204
  })
}

test "a transfer needs a schedule, a duration and two holders of the field" {
  with_server(() => {
    (_, tax, police) = (join_as_source(), join_with_copy("tax"), join("police"))
    expect add_transfer(tax, "business", "tax", []).status() == 400
    expect add_transfer(tax, "business", "tax", ["mon 24:00"]).status() == 400
    expect add_transfer(tax, "business", "tax", ["mon 01:00", "mon 01:00"]).status() == 400
    expect add_transfer(tax, "business", "tax", duration: 0).status() == 400
    expect add_transfer(tax, "tax", "tax").status() == 400
    expect is_conflict(add_transfer(tax, "police", "tax"), "no_copy")
    expect is_conflict(add_transfer(police, "business", "police"), "no_copy")
  })
}

test "no transfer writes over the source, whoever asks" {
  with_server(() => {
    (business, _) = (join_as_source(), join_with_copy("tax"))
    for caller in [business, admin()] {
      expect is_conflict(add_transfer(caller, "tax", "business"), "writes_to_source")
    }

    // The database refuses too, with or without a copy to write to.
    expect run_sql("insert into field_copy values ('address', 'business', 60)") fails _
    expect run_sql(
      "insert into transfer values (9, 'address', 'tax', 'business', '\{}', 1)"
    ) fails _
    expect run_sql("update field set source = 'tax'") fails _
    expect run_sql("insert into transfer values (9, 'address', 'business', 'tax', '\{}', 1)") == 1
  })
}
