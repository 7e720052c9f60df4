import ./model
import ./samples { DrawnField, DrawnMinute }

test "the impact lists the copies that differ in the model, and no other" (
  drawn: DrawnField,
  other: DrawnField,
  from: DrawnMinute,
) {
  set_time_limit(120s)

  // Most of the transfers are the same in both, so that some copies are too.
  before = drawn.field()
  var after = copy before
  _ = after.transfers.remove(2)
  after.transfers[5] = other.field().transfers[6]

  reply =
    json.encode(impact(Preview { before, after }, Period.of(Time { minute: from.minute() }, 2)))
  model.check_impact(before, after, from.minute(), 2, reply)
}
