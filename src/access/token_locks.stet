// Keeps a write from being saved after the end of its token is answered (rule 8 in NOTES.md). A
// write holds each token that it relies on, and a revocation or a replacement waits to seize it.
part of access

data Seen is Row { account: Account, is_read_only: Bool }

// A token can end between a request's sign-in and its change, so the change's transaction looks
// again, and holds the token until it commits. A snapshot can't save or lock anything.
fn Login.current_account(self, edit tx: Tx) -> Account {
  hash = @token_hash else return row.required(tx.find<Account>(Accounts.rows(), @account))
  seen = tx.one<Seen>("""
    select *, current_setting('transaction_read_only') = 'on' as is_read_only
    from {Accounts.rows()} where token_hash = {hash}
    """)
    else fail error.new(401, "that token has been revoked or replaced")

  if not seen.is_read_only { hold_tokens(edit tx, [@account]) }
  seen.account
}

// Keeps these accounts' tokens from ending until the transaction does. If one has ended since that
// began, the lock on its row has the transaction start again. A stream of those locks could keep a
// revocation waiting for ever, so each follows an advisory lock, which is granted in turn.
fn hold_tokens(edit tx: Tx, relied_on: [Int]) {
  _ = tx.all<Text>("""
    select pg_advisory_xact_lock_shared(id)::text
    from {Accounts.rows()} where id = any({relied_on}) order by id for share
    """)
}

// Waits for each transaction that holds the account's token, and keeps later ones waiting.
fn seize_token(edit tx: Tx, account: Int) {
  _ = tx.one<Text>(
    "select pg_advisory_xact_lock(id)::text from {Accounts.rows()} where id = {account}"
  )
}
