// The record of servers' starts. Servers that share the database can have different settings. The
// admin's consents go by that of the last one to start, so that all of them agree on which stand.
part of access

type AdminSetting {}
AdminSetting is tables.Shared { name = "admin_setting" }

// The table's one row.
pub data LastStart is Row { number: Int, mark: List<u8>? }

// Returns the start before this one. If that had another setting, the admin's consents end for
// good.
pub fn record_start(edit tx: Tx, own: AdminMark) -> LastStart {
  before = row.required(tx.one<LastStart>("select * from {AdminSetting.rows()} for no key update"))
  tx.execute("update {AdminSetting.rows()} set number = number + 1, mark = {own.hash}")

  // An older build doesn't record its start, and saves a consent whatever its setting is.
  is_changed = before.mark is some(mark) and mark != own.hash
  tx.execute("""
    delete from {Consents.rows()}
    where account = {admin.account} and ({is_changed} or token_hash <> {own.hash})
    """)

  before
}

// Lets the servers that are running take the admin's consents again, unless another has started
// since.
pub fn record_failed_start(edit tx: Tx, before: LastStart) {
  tx.execute(
    "update {AdminSetting.rows()} set mark = {before.mark} where number = {before.number + 1}"
  )
}

// Keeps any server from starting until the transaction ends. It fails if this one's setting is old.
fn hold_admin_mark(edit tx: Tx) -> AdminMark {
  own = settings.Given<AdminMark>.get()
  if tx.one<Int>("select number from {AdminSetting.rows()} where mark = {own.hash} for update")
      is none {
    fail error.conflict(
      "a server has since started with another ADMIN_TOKEN, so use that one or restart this one",
      code: "old_setting",
    )
  }

  own
}
