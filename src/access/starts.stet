// The record of servers' starts. Servers that share the database can have different settings. The
// admin's consents go by that of the last one to start, so that all of them agree on which stand.
part of access

type AdminSetting {}
AdminSetting is tables.Shared { name = "admin_setting" }

// The table's one row. It has no mark until a start has been recorded.
data LastStart is Row { number: Int, mark: List<u8>? }

// This server's start, with the mark that it replaced.
pub type Start { number: Int, replaced: List<u8>? }

pub fn record_start(edit tx: Tx, own: AdminMark) -> Start {
  last = row.required(tx.one<LastStart>("select * from {AdminSetting.rows()} for no key update"))
  start = Start { number: last.number + 1, replaced: last.mark }
  tx.execute("update {AdminSetting.rows()} set number = {start.number}, mark = {own.bytes}")

  // A consent by the admin is kept only if it stood before this start, and stands after it. The
  // first test keeps a lapsed one from coming back with its setting, as one that was saved by a
  // failed start would, or by an older build, which doesn't look at the last start. The second ends
  // the old setting's for good. If no start is on record, only the second applies.
  stood_by = last.mark else own.bytes
  tx.execute("""
    delete from {Consents.rows()}
    where account = {admin_account} and not (token_hash = {stood_by} and token_hash = {own.bytes})
    """)

  start
}

// Puts the earlier mark back, so that the servers that are running can take the admin's consents
// again. If another server has started since, the row has that one's number, and is left alone.
pub fn record_failed_start(edit tx: Tx, start: Start) {
  tx.execute(
    "update {AdminSetting.rows()} set mark = {start.replaced} where number = {start.number}"
  )
}

// Keeps any server from starting until the transaction ends. It fails if this one's setting is old.
fn hold_admin_mark(edit tx: Tx) -> AdminMark {
  own = settings.Given<AdminMark>.get()
  if tx.one<Int>("select number from {AdminSetting.rows()} where mark = {own.bytes} for update")
      is none {
    fail error.conflict(
      "a server has since started with another ADMIN_TOKEN, so use that one or restart this one",
      code: "old_setting",
    )
  }

  own
}
