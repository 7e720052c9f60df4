// Who is calling, and which rows they may reach. A statement takes each table from one of these
// functions, so a handler can't forget the rule.

import error
import json { Json }
import keys
import settings
import sql { Row }
import server/auth
import server/config
import server/db { Tx }
import server/http { SignedIn, Staff }
import server/row
import server/row_ids
import server/tables
import server/verbs

// ## Callers

// In order of rank, since the library knows a role by its number.
pub type Role = steward | coordinator
pub Role is Json
pub Role is Row

// The account that a request signed in to, and by which token. The admin's has no hash.
pub type Login { account: Int, token_hash: [u8; 32]? }

fn account_id(login: Login) -> Text { "{login.account}" }

// The first coordinator, whom a migration adds.
const admin = Login { account: 1, token_hash: none }

// What a consent has in place of a token's hash, if it was given with ADMIN_TOKEN.
pub type AdminMark { hash: List<u8> }

pub fn AdminMark.of(admin_token: keys.Key) -> AdminMark {
  if Keys.derive(admin_token, "consents") is :ok(key) and Keys.sign(key, "admin") is :ok(hash) {
    return AdminMark { hash }
  }

  fail config.invalid("ADMIN_TOKEN", "no key could be derived from it")
}

data Account is Row { id: Int, role: Role, agency: Text? }

// The admin's token is a setting. Every other is stored, as its hash.
pub fn sign_in(request: http.SignInRequest, admin_token: keys.Key) -> auth.SignIn<Login> {
  proof = auth.verify_key("ADMIN_TOKEN", request.bearer(), admin_token) catch e {
    return auth.key_unavailable(e)
  }

  if proof is not none {
    return auth.by_proof_lookup_with_id(
      proof,
      _ => :found(admin, Int(Role.coordinator)),
      account_id,
    )
  }

  auth.by_hash_with_id(request.bearer(), hash => {
    owner = Accounts.whole().find_by_token<Account>("token_hash", hash) else return :unknown
    :found(Login { account: owner.id, token_hash: hash }, Int(owner.role))
  }, account_id)
}

data Seen is Row { account: Account, is_read_only: Bool }

// A token can end between a request's sign-in and its change, so the change's transaction looks
// again, and holds the token until it commits. A snapshot can't save or lock anything.
fn Login.current_account(self, edit tx: Tx) -> Account {
  hash = @token_hash else return row.required(tx.find<Account>(Accounts.rows(), @account))
  seen = tx.one<Seen>("""
    select *, current_setting('transaction_read_only') = 'on' as is_read_only
    from {Accounts.rows()} where token_hash = {hash}
    """)
    else fail error.new(401, "that token has been revoked or replaced")

  if not seen.is_read_only { hold_tokens(edit tx, [@account]) }
  seen.account
}

// Keeps these accounts' tokens from ending until the transaction does. If one has ended since that
// began, the lock on its row has the transaction start again. A stream of those locks could keep a
// revocation waiting for ever, so each follows an advisory lock, which is granted in turn.
fn hold_tokens(edit tx: Tx, relied_on: [Int]) {
  _ = tx.all<Text>("""
    select pg_advisory_xact_lock_shared(id)::text
    from {Accounts.rows()} where id = any({relied_on}) order by id for share
    """)
}

// Waits for each transaction that holds the account's token, and keeps later ones waiting.
fn seize_token(edit tx: Tx, account: Int) {
  _ = tx.one<Text>(
    "select pg_advisory_xact_lock(id)::text from {Accounts.rows()} where id = {account}"
  )
}

pub check Coordinator {}

pub Coordinator is verbs.Caller<Login> {
  checks = ["account"]
  fn admit(take by: Staff<Login>, _given: (), edit tx: Tx) -> Coordinator {
    _ = by.id.current_account(edit tx)
    Coordinator {}
  }
}

// A coordinator who may replace or revoke the token of the account in the path.
pub check TokenKeeper { account: Int }

data AccountInPath { id: Int }

// It refuses here, and not in a handler, so that no idempotency key can get an earlier reply.
pub TokenKeeper is verbs.Caller<Login> {
  checks = ["account"]
  fn admit(take by: Staff<Login>, given: AccountInPath, edit tx: Tx) -> TokenKeeper {
    // The lower account comes first, so that two who end each other's tokens don't deadlock.
    if given.id <= by.id.account { seize_token(edit tx, given.id) }
    _ = by.id.current_account(edit tx)
    if given.id > by.id.account { seize_token(edit tx, given.id) }

    if given.id == admin.account {
      fail error.conflict(
        "that account's token is a setting, so change ADMIN_TOKEN and restart every server",
        code: "token_is_setting",
      )
    }

    TokenKeeper { account: given.id }
  }
}

// A caller who wants to change an agency's entries, or to deal with proposals. A coordinator has no
// agency.
pub check Editor { login: Login, role: Role, pub readonly agency: Text? }

pub Editor is verbs.Caller<Login> {
  checks = ["account"]
  fn admit(take by: SignedIn<Login>, _given: (), edit tx: Tx) -> Editor {
    account = by.id.current_account(edit tx)
    Editor { login: by.id, role: account.role, agency: account.agency }
  }
}

pub data Signer { account: Int, token_hash: List<u8> }

pub fn Editor.signer(self, edit tx: Tx) -> Signer {
  Signer {
    account: @login.account,
    token_hash: if @login.token_hash is some(hash) {
      copy hash[..]
    } else {
      hold_admin_mark(edit tx).hash
    },
  }
}

// Permission to change one agency's entries.
pub check Mandate { agency: Text }

pub fn Editor.act_for(self, agency: Str) -> Mandate {
  claim succeeds == (@role is :coordinator or (@agency is some(own) and own == agency))
  claim if succeeds { result.agency == agency }

  is_allowed = match @role {
    :coordinator => true
    :steward => @agency is some(own) and own == agency
  }

  if not is_allowed { fail error.forbidden("that belongs to another agency") }
  Mandate { agency }
}

// The agencies whose consent to one proposal stands.
pub check Agreement { agencies: List<Text> }

pub spec fn Agreement.covers(self, mandate: Mandate) -> Bool { @agencies.has(mandate.agency) }

pub fn Agreement.act_for(self, agency: Str) -> Mandate {
  claim succeeds == @agencies.has(agency)
  claim if succeeds { result.agency == agency }

  if not @agencies.has(agency) {
    fail error.conflict("an agency's consent is missing", code: "not_agreed")
  }

  Mandate { agency }
}

// Permission to make, apply and delete one account's proposals.
pub check Authorship { pub readonly account: Int }

pub fn Editor.as_author(self) -> Authorship { Authorship { account: @login.account } }

pub fn Editor.act_as(self, author: Int) -> Authorship {
  claim succeeds == (@role is :coordinator or @login.account == author)
  claim if succeeds { result.account == author }

  if @role is :steward and @login.account != author {
    fail error.forbidden("that is another account's proposal")
  }

  Authorship { account: author }
}

// ## Tables
// Anyone who is signed in may read everything but the accounts.

pub type Accounts {}

Accounts is tables.Shared {
  name = "account"
  fixed = ["role", "agency"]
}

pub fn accounts(_: Coordinator) -> sql.Writable<Accounts, sql.Everyone> { Accounts.rows() }

pub fn account_of(keeper: TokenKeeper) -> sql.Writable<Accounts, sql.Everyone> {
  Accounts.rows().restrict_to("id = {keeper.account}")
}

pub type Agencies {}

Agencies is tables.Shared {
  name = "agency"
  fixed = ["code"]
}

pub Agencies is row_ids.Table {
  fn column() -> row_ids.Column { Agencies.whole().ids_in("code") }
}

pub fn agencies() -> sql.Rows<Agencies> { Agencies.rows().read_only() }

pub fn agencies_to_manage(_: Coordinator) -> sql.Writable<Agencies, sql.Everyone> {
  Agencies.rows()
}

pub type Fields {}

Fields is tables.Shared {
  name = "field"
  fixed = ["id", "code"]
}

pub Fields is row_ids.Table {
  fn column() -> row_ids.Column { Fields.whole().ids_in("id") }
}

pub fn fields() -> sql.Rows<Fields> { Fields.rows().read_only() }

pub fn fields_of(mandate: Mandate) -> sql.Writable<Fields, sql.Everyone> {
  Fields.rows().restrict_to("source = {mandate.agency}")
}

pub fn field_to_hand_over(_: Coordinator, field: Str) -> sql.Writable<Fields, sql.Everyone> {
  Fields.rows().restrict_to("code = {field}")
}

pub type Copies {}

Copies is tables.Shared {
  name = "field_copy"
  fixed = ["field", "agency"]
}

pub fn copies(field: Str) -> sql.Rows<Copies> { Copies.rows().where("field = {field}").read_only() }

pub fn copies_of(mandate: Mandate, field: Str) -> sql.Writable<Copies, sql.Everyone> {
  Copies.rows().restrict_to("field = {field} and agency = {mandate.agency}")
}

pub fn copies_to_approve(_: Coordinator, field: Str) -> sql.Writable<Copies, sql.Everyone> {
  Copies.rows().restrict_to("field = {field}")
}

pub type Transfers {}

Transfers is tables.Shared {
  name = "transfer"
  fixed = ["field", "receiver"]
}

pub Transfers is row_ids.Table {
  Key = Int
  fn column() -> row_ids.Column { Transfers.whole().ids_in("id") }
}

pub fn transfers(field: Str) -> sql.Rows<Transfers> {
  Transfers.rows().where("field = {field}").read_only()
}

pub fn transfers_to(mandate: Mandate, field: Str) -> sql.Writable<Transfers, sql.Everyone> {
  Transfers.rows().restrict_to("field = {field} and receiver = {mandate.agency}")
}

pub fn transfers_to_hand_over(_: Coordinator, field: Str) -> sql.Writable<Transfers, sql.Everyone> {
  Transfers.rows().restrict_to("field = {field}")
}

pub type Proposals {}

Proposals is tables.Shared {
  name = "proposal"
  fixed = ["field", "author", "title", "changes", "needs"]
}

pub Proposals is row_ids.Table {
  Key = Int
  fn column() -> row_ids.Column { Proposals.whole().ids_in("id") }
}

pub fn proposals() -> sql.Rows<Proposals> { Proposals.rows().read_only() }

pub fn proposals_of(author: Authorship, field: Str) -> sql.Writable<Proposals, sql.Everyone> {
  Proposals.rows().restrict_to("field = {field} and author = {author.account}")
}

pub type Consents {}

Consents is tables.Shared {
  name = "consent"
  fixed = ["proposal", "agency"]
}

// Leaves out those whose token has been revoked or replaced.
pub fn standing_consents() -> sql.Rows<Consents> {
  Consents.rows()
    .where("""
      (consent.account = {admin.account} and consent.token_hash in (select setting.mark from {AdminSetting.rows()} setting))
      or exists (select 1 from {Accounts.rows()} signer where signer.token_hash = consent.token_hash)
      """)
    .read_only()
}

data Given is Row { agency: Text, account: Int }

pub fn Editor.find_agreement(self, edit tx: Tx, proposal: Int) -> Agreement {
  given = tx.all<Given>("select * from {standing_consents()} where proposal = {proposal}")
  hold_tokens(edit tx, given.map(consent => consent.account))
  if given.any(consent => consent.account == admin.account) { _ = hold_admin_mark(edit tx) }
  Agreement { agencies: given.map(consent => consent.agency) }
}

pub fn consents_of(mandate: Mandate) -> sql.Writable<Consents, sql.Everyone> {
  Consents.rows().restrict_to("agency = {mandate.agency}")
}

// ## The admin's setting
// Servers that share the database can have different settings. The admin's consents go by that of
// the last one to start, so that all of them agree on which stand.

type AdminSetting {}
AdminSetting is tables.Shared { name = "admin_setting" }

// The table's one row.
pub data LastStart is Row { number: Int, mark: List<u8>? }

// Returns the start before this one. If that had another setting, the admin's consents end for
// good.
pub fn record_start(edit tx: Tx, own: AdminMark) -> LastStart {
  before = row.required(tx.one<LastStart>("select * from {AdminSetting.rows()} for no key update"))
  tx.execute("update {AdminSetting.rows()} set number = number + 1, mark = {own.hash}")

  // An older build doesn't record its start, and saves a consent whatever its setting is.
  is_changed = before.mark is some(mark) and mark != own.hash
  tx.execute("""
    delete from {Consents.rows()}
    where account = {admin.account} and ({is_changed} or token_hash <> {own.hash})
    """)

  before
}

// Lets the servers that are running take the admin's consents again, unless another has started
// since.
pub fn record_failed_start(edit tx: Tx, before: LastStart) {
  tx.execute(
    "update {AdminSetting.rows()} set mark = {before.mark} where number = {before.number + 1}"
  )
}

// Keeps any server from starting until the transaction ends. It fails if this one's setting is old.
fn hold_admin_mark(edit tx: Tx) -> AdminMark {
  own = settings.Given<AdminMark>.get()
  if tx.one<Int>("select number from {AdminSetting.rows()} where mark = {own.hash} for update")
      is none {
    fail error.conflict(
      "a server has since started with another ADMIN_TOKEN, so use that one or restart this one",
      code: "old_setting",
    )
  }

  own
}
