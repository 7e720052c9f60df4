import ./samples { Line }

fn transfer(id: Int, line: Line) -> Transfer {
  Transfer { ..samples.field_of([], [line]).transfers[0], id: Id<Transfers>(id) }
}

test "the changes are made together, and need each receiver's consent and no sender's" {
  before = [
    transfer(1, ("source", "tax", "mon 02:00", 30)),
    transfer(2, ("tax", "police", "mon 03:00", 30)),
    transfer(3, ("tax", "roads", "mon 04:00", 30)),
  ]

  later = transfer(3, ("tax", "roads", "tue 05:00,fri 05:00", 10))
  added = transfer(7, ("tax", "border", "mon 06:00", 5))
  changes = Changes {
    add: [added],
    reschedule: [Rescheduling { id: later.id, schedule: later.schedule, duration_minutes: 10 }],
    remove: [before[1].id],
  }

  expect changes.applied_to(before) == [before[0], later, added]
  expect changes.receivers(before).keys().sorted() == ["border", "police", "roads"]
}
