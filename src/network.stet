// One field's copies and transfers, taken together.
import error
import server/db { Tx }
import ./access
import ./fields
import ./inputs { Code }
import ./lineage { Link }

// Fails, and so undoes the transaction, if its changes have broken a rule of lineage. Call it after
// each change to a field's approvals, or to which transfers it has.
pub fn check_lineage(edit tx: Tx, field: Code) {
  source = fields.find(edit tx, field).source
  approved = tx.all<Text>("select agency from {access.copies(field)} where is_approved")
  links = tx.all<Link>("select sender, receiver from {access.transfers(field)}")

  breach = lineage.find_breach(source, approved, links) else return
  fail match breach {
    :writes_to_source => writes_to_source()
    :unapproved_sender => error.conflict(
      "a transfer would read from neither the source nor an approved copy",
      code: "unapproved_sender",
    )
    :untraced_copy => error.conflict(
      "an approved copy would have no chain of transfers from the source",
      code: "untraced_copy",
    )
  }
}

pub fn writes_to_source() -> error.Error {
  error.conflict("no copied value may be written over a field's source", code: "writes_to_source")
}
