// Keeps a write from being saved after the end of its token is answered (rule 8 in NOTES.md). A
// write holds each token that it relies on, and a revocation or a replacement waits to seize it.
part of access

data Seen is Row { account: Account, is_read_only: Bool }

// Holds the caller's token until the transaction ends, and returns their account. A token can end
// between a request's sign-in and its transaction, so this looks again, and fails if it has.
fn Login.hold_token(self, edit tx: Tx) -> Account {
  // ADMIN_TOKEN can't end while this server runs, so there's nothing to hold.
  :stored(hash) = @token else return row.required(tx.find<Account>(Accounts.rows(), @account))

  seen = tx.one<Seen>("""
    select *, current_setting('transaction_read_only') = 'on' as is_read_only
    from {Accounts.rows()} where token_hash = {hash}
    """)
    else fail error.new(401, "that token has been revoked or replaced")

  // A snapshot can't save or lock anything.
  if not seen.is_read_only { hold_tokens(edit tx, [@account]) }
  seen.account
}

// Keeps these accounts' tokens from ending until the transaction does. If one has ended since that
// began, the lock on its row has the transaction start again. A stream of those locks could keep a
// revocation waiting for ever, so each follows an advisory lock, which is granted in turn.
fn hold_tokens(edit tx: Tx, relied_on: [Int]) {
  _ = tx.all<Text>("""
    select pg_advisory_xact_lock_shared(id)::text
    from {Accounts.rows()} where id = any({relied_on}) order by id for share
    """)
}

// Holds the caller's token, and seizes the one that they want to end. The lower account comes
// first, so that two who end each other's tokens don't deadlock.
fn Login.hold_token_and_seize(self, edit tx: Tx, ending: Int) {
  if ending <= @account { seize_token(edit tx, ending) }
  _ = @hold_token(edit tx)
  if ending > @account { seize_token(edit tx, ending) }
}

// Waits for each transaction that holds the account's token, and keeps later ones waiting.
fn seize_token(edit tx: Tx, account: Int) {
  _ = tx.one<Text>(
    "select pg_advisory_xact_lock(id)::text from {Accounts.rows()} where id = {account}"
  )
}
