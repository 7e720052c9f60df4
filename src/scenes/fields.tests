// Registering and removing fields.
import tasks
import /src/main { with_server }
import ./helpers/clients { admin, is_conflict }
import ./helpers/requests { add_field }
import ./helpers/setups { join, leave_room_for_one_field }

with main

test "only an agency's steward or a coordinator registers it as a source, or removes its field" {
  with_server(() => {
    (business, tax) = (join("business"), join("tax"))
    expect add_field(tax, "business").status() == 403
    expect add_field(admin(), "navy").status() == 404
    expect add_field(business, "business").status() == 201
    expect add_field(admin(), "tax", "debt").status() == 201
    expect tax.get("/fields/address").text_at("source") == "business"

    expect tax.delete("/fields/address").status() == 403
    expect business.delete("/fields/address").status() == 204
    expect tax.get("/fields/address").status() == 404
    expect tax.get("/fields").int_at("items.size") == 1
  })
}

test "when two agencies claim a field at once, only one becomes its source" {
  with_server(() => {
    codes: List<Text> = ["business", "tax"]
    stewards = codes.map(code => join(code))
    statuses = tasks.map_index(2, i => add_field(stewards[i], codes[i]).status())
    expect statuses.sorted() == [201, 409]
  })
}

test "an agency may be the source of 10,000 fields, and no more" {
  with_server(() => {
    (business, tax) = (join("business"), join("tax"))
    leave_room_for_one_field("business")
    expect add_field(business, "business").status() == 201
    expect is_conflict(add_field(business, "business", "debt"), "over_quota")
    expect add_field(tax, "tax", "debt").status() == 201
  })
}
