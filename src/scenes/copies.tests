// Registering copies, and approving them.
import tasks
import /src/main { with_server }
import ./helpers/clients { admin, is_conflict }
import ./helpers/requests { add_transfer, approve, put_copy, remove_transfer, withdraw_approval }
import ./helpers/setups { connect, join, join_as_source, join_with_copy }

with main

test "a steward says how fresh their own copy must be, and nobody else's" {
  with_server(() => {
    (business, tax) = (join_as_source(), join("tax"))
    expect put_copy(business, "tax").status() == 403
    for target in [0, 52 * 7 * 1440 + 1] { expect put_copy(tax, "tax", target).status() == 400 }
    expect put_copy(tax, "tax", 60).status() == 200
    expect put_copy(tax, "tax", 90).int_at("target_minutes") == 90
    expect business.get("/fields/address/copies").int_at("items.0.target_minutes") == 90

    expect business.delete("/fields/address/copies/tax").status() == 403
    expect tax.delete("/fields/address/copies/tax").status() == 204
    expect tax.delete("/fields/address/copies/tax").status() == 404
  })
}

test "a source holds no copy, and stays while it has copies" {
  with_server(() => {
    (business, tax) = (join_as_source(), join("tax"))
    expect is_conflict(put_copy(business, "business"), "writes_to_source")
    _ = put_copy(tax, "tax")
    expect is_conflict(business.delete("/fields/address"), "still_copied")
  })
}

// ## Approval

test "a coordinator approves a copy once it traces back, and only then may it be copied" {
  with_server(() => {
    (_, tax, police) = (join_as_source(), join_with_copy("tax"), join_with_copy("police"))
    expect is_conflict(approve("tax"), "untraced_copy")
    expect approve("navy").status() == 404

    _ = add_transfer(tax, "business", "tax")
    expect is_conflict(add_transfer(police, "tax", "police"), "unapproved_sender")
    expect tax.put("/fields/address/copies/tax/approval", "").status() == 403
    expect tax.put("/fields/address/copies/tax", `{"target_minutes":5,"is_approved":true}`).status()
      == 400

    expect approve("tax").status() == 204
    expect add_transfer(police, "tax", "police").status() == 201
    expect put_copy(tax, "tax", 5).json_at("is_approved") == "true"
  })
}

test "a change to an unknown field's copy says that it's the field that is missing" {
  with_server(() => {
    for reply in [
      approve("tax"),
      withdraw_approval("tax"),
      admin().delete("/fields/address/copies/tax"),
    ] {
      expect reply.status() == 404 and reply.contains("no field has that code")
    }
  })
}

test "nothing can be removed that an approved copy depends on" {
  with_server(() => {
    (_, tax, police) = (join_as_source(), join_with_copy("tax"), join_with_copy("police"))
    from_source = connect("business", "tax")
    _ = connect("tax", "police")
    back = connect("police", "tax")

    // This would leave two copies that only fill each other.
    expect is_conflict(remove_transfer(from_source), "untraced_copy")
    expect is_conflict(withdraw_approval("tax"), "unapproved_sender")
    expect is_conflict(tax.delete("/fields/address/copies/tax"), "unapproved_sender")

    expect remove_transfer(back).status() == 204
    expect police.delete("/fields/address/copies/police").status() == 204
    expect withdraw_approval("tax").status() == 204
    expect remove_transfer(from_source).status() == 204
    expect tax.get("/fields/address/transfers").int_at("items.size") == 0
  })
}

test "when a copy's two transfers are removed at once, one stays" {
  with_server(() => {
    _ = (join_as_source(), join_with_copy("tax"))
    ids = [connect("business", "tax"), connect("business", "tax")]
    expect tasks.map_index(2, i => remove_transfer(ids[i]).status()).sorted() == [204, 409]
  })
}

test "a copy isn't approved while its last transfer is removed, or copied while it's withdrawn" {
  with_server(() => {
    (_, tax, police) = (join_as_source(), join_with_copy("tax"), join_with_copy("police"))
    id = add_transfer(tax, "business", "tax").int_at("id")
    first = tasks.map_index(2, i => if i == 0 { approve("tax") } else { remove_transfer(id) })
    expect first.map(reply => reply.status()).sorted() == [204, 409]

    _ = connect("business", "tax")
    second = tasks.map_index(2, i => {
      if i == 0 { withdraw_approval("tax") } else { add_transfer(police, "tax", "police") }
    })

    expect second.count(reply => is_conflict(reply, "unapproved_sender")) == 1
  })
}
