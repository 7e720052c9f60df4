// One field's copies and transfers, taken together.
import error
import server/db { Tx }
import server/marks
import ./access
import ./changes { Changes }
import ./copies { FieldCopy }
import ./fields
import ./inputs { Code }
import ./lineage { Breach, Link }
import ./spread { Route }
import ./timetable { Service }
import ./transfers { Transfer }

pub data Network { field: Text, source: Text, copies: List<FieldCopy>, transfers: List<Transfer> }

pub fn load(edit tx: Tx, field: Code) -> Network {
  Network {
    field,
    source: fields.find(edit tx, field).source,
    copies: tx.all<FieldCopy>("select * from {access.copies(field)} order by agency"),
    transfers: tx.all<Transfer>("select * from {access.transfers(field)} order by id"),
  }
}

// Returns the field as it would be once the changes were made.
pub fn Network.after(self, proposed: Changes) -> Network {
  Network { ..self, transfers: proposed.applied_to(@transfers) }
}

// Returns the transfers in the same order, with each copy given by its position.
pub fn Network.services(self) -> List<Service> {
  claim result.size == @transfers.size
  claim every at, transfer in @transfers { @is_served_by(transfer, result[at]) }

  var positions = Map<Text, Size>()
  for at, held in @copies {
    invariant every agency, found in positions {
      found < @copies.size and @copies[found].agency == agency
    }

    positions[held.agency] = at
  }

  @transfers.map(transfer => Service {
    route: Route {
      sender: if transfer.sender == @source { none } else { position(positions, transfer.sender) },
      receiver: position(positions, transfer.receiver),
    },
    schedule: transfer.schedule,
    duration: transfer.duration_minutes,
  })
}

spec fn Network.is_served_by(self, transfer: Transfer, service: Service) -> Bool {
  service.schedule == transfer.schedule
    and service.duration == transfer.duration_minutes
    and @copies.get(service.route.receiver)?.agency == transfer.receiver
    and match service.route.sender {
      none => transfer.sender == @source
      some(sender) => transfer.sender != @source and @copies.get(sender)?.agency == transfer.sender
    }
}

fn position(positions: Map<Text, Size>, agency: Str) -> Size {
  positions.get(agency) else panic("each end of a transfer is the source or a copy")
}

// It's given the transaction, and the one field whose rows it may write.
pub type Change<R: Any> = pure fn(edit Tx, Code) -> R fails error.Error allowing marks.InTx

// Makes a change to a field's source, copies or transfers. It fails, and so undoes the transaction,
// if that has broken a rule of lineage. Transactions are serializable, so two can't break one
// between them.
pub fn change<R: Owned>(edit tx: Tx, field: Code, make: Change<R>) -> R {
  // The check passes on this field's source and rows, and they're read once the change has been
  // made.
  claim before source_of(_, _) { write_rows returned _ }
  claim before check_lineage(_, checked, source) {
    checked == field
      and (any source_of(_, of) returned found { of == field and found == source })
      and write_rows returned _
  }

  claim write_rows.calls.size <= 1
  claim if succeeds { check_lineage returned _ }

  fields.check_exists(edit tx, field)
  made = write_rows(edit tx, field, make)
  source = source_of(edit tx, field)
  check_lineage(edit tx, field, source)
  made
}

// These are functions so that claims can name them.
fn write_rows<R: Owned>(edit tx: Tx, field: Code, make: Change<R>) -> R { make(edit tx, field) }
fn source_of(edit tx: Tx, field: Code) -> Code { fields.find(edit tx, field).source }

fn approved_copies(edit tx: Tx, field: Code) -> List<Text> {
  tx.all<Text>("select agency from {access.copies(field)} where is_approved")
}

fn links_of(edit tx: Tx, field: Code) -> List<Link> {
  tx.all<Link>("select sender, receiver from {access.transfers(field)}")
}

fn check_lineage(edit tx: Tx, field: Code, source: Code) {
  claim before lineage.find_breach(root, approved, links) {
    root == source
      and (any approved_copies(_, of) returned rows { of == field and rows == approved })
      and (any links_of(_, of) returned rows { of == field and rows == links })
  }

  claim succeeds == (lineage.find_breach returned none)

  approved = approved_copies(edit tx, field)
  links = links_of(edit tx, field)
  refuse_breach(source, approved, links)
}

// Gives the refusal that `change` would, for copies and transfers that are only in memory, such as
// those that a proposal would leave.
pub fn Network.check_lineage(self) {
  approved = @copies.filter(held => held.is_approved).map(held => "{held.agency}")
  links = @transfers.map(transfer => Link { sender: transfer.sender, receiver: transfer.receiver })
  refuse_breach(@source, approved, links)
}

fn refuse_breach(source: Str, approved: [Text], links: [Link]) {
  if lineage.find_breach(source, approved, links) is some(breach) { fail refusal(breach) }
}

fn refusal(breach: Breach) -> error.Error {
  match breach {
    :writes_to_source => writes_to_source()
    :unapproved_sender => error.conflict(
      "a transfer would read from neither the source nor an approved copy",
      code: "unapproved_sender",
    )
    :untraced_copy => error.conflict(
      "an approved copy would have no chain of transfers from the source",
      code: "untraced_copy",
    )
  }
}

pub fn writes_to_source() -> error.Error {
  error.conflict("no copied value may be written over a field's source", code: "writes_to_source")
}
