// Who is calling, and which rows they may reach. A statement takes each table from one of these
// functions, so a handler can't forget the rule.

import error
import json { Json }
import keys
import sql { Row }
import server/auth
import server/db { Tx }
import server/http { SignedIn, Staff }
import server/row_ids
import server/tables
import server/verbs

// ## Callers

// In order of rank, since the library knows a role by its number.
pub type Role = steward | coordinator
pub Role is Json
pub Role is Row

pub type Coordinator = Staff<Text>

// The first coordinator, whom a migration adds.
const admin_id: Str = "1"

data TokenOwner is Row { id: Int, role: Role }

// The admin's token is a setting. Every other is stored, as its hash.
pub fn sign_in(request: http.SignInRequest, admin_token: keys.Key) -> auth.SignIn<Text> {
  proof = auth.verify_key("ADMIN_TOKEN", request.bearer(), admin_token) catch e {
    return auth.key_unavailable(e)
  }

  if proof is not none {
    return auth.by_proof_lookup(proof, _ => :found(copy admin_id, Int(Role.coordinator)))
  }

  auth.by_hash(request.bearer(), hash => {
    owner = Accounts.whole().find_by_token<TokenOwner>("token_hash", hash) else return :unknown
    :found("{owner.id}", Int(owner.role))
  })
}

// A caller who wants to change an agency's entries.
pub check Editor { role: Role, agency: Text? }

data Account is Row { id: Int, role: Role, agency: Text? }

pub Editor is verbs.Caller<Text> {
  checks = ["account"]
  fn admit(take by: SignedIn<Text>, _given: (), edit tx: Tx) -> Editor {
    id = by.id.to_int() else panic("sign_in only gives numbers as ids")
    account = tx.find<Account>(Accounts.rows(), id) else fail error.forbidden()
    Editor { role: account.role, agency: account.agency }
  }
}

// Permission to change one agency's entries.
pub check Mandate { agency: Text }

pub fn Editor.act_for(self, agency: Str) -> Mandate {
  claim succeeds == (@role is :coordinator or (@agency is some(own) and own == agency))
  claim if succeeds { result.agency == agency }

  is_allowed = match @role {
    :coordinator => true
    :steward => @agency is some(own) and own == agency
  }

  if not is_allowed { fail error.forbidden("that belongs to another agency") }
  Mandate { agency }
}

// ## Tables
// Anyone who is signed in may read everything but the accounts.

pub type Accounts {}

Accounts is tables.Shared {
  name = "account"
  fixed = ["role", "agency"]
}

pub fn accounts(_: Coordinator) -> sql.Writable<Accounts, sql.Everyone> { Accounts.rows() }

pub type Agencies {}

Agencies is tables.Shared {
  name = "agency"
  fixed = ["code"]
}

pub Agencies is row_ids.Table {
  fn column() -> row_ids.Column { Agencies.whole().ids_in("code") }
}

pub fn agencies() -> sql.Rows<Agencies> { Agencies.rows().read_only() }

pub fn agencies_to_manage(_: Coordinator) -> sql.Writable<Agencies, sql.Everyone> {
  Agencies.rows()
}

pub type Fields {}

Fields is tables.Shared {
  name = "field"
  fixed = ["code", "source"]
}

pub Fields is row_ids.Table {
  fn column() -> row_ids.Column { Fields.whole().ids_in("code") }
}

pub fn fields() -> sql.Rows<Fields> { Fields.rows().read_only() }

pub fn fields_of(mandate: Mandate) -> sql.Writable<Fields, sql.Everyone> {
  Fields.rows().restrict_to("source = {mandate.agency}")
}

pub type Copies {}

Copies is tables.Shared {
  name = "field_copy"
  fixed = ["field", "agency"]
}

pub fn copies(field: Str) -> sql.Rows<Copies> { Copies.rows().where("field = {field}").read_only() }

pub fn copies_of(mandate: Mandate, field: Str) -> sql.Writable<Copies, sql.Everyone> {
  Copies.rows().restrict_to("field = {field} and agency = {mandate.agency}")
}

pub fn copies_to_approve(_: Coordinator, field: Str) -> sql.Writable<Copies, sql.Everyone> {
  Copies.rows().restrict_to("field = {field}")
}

pub type Transfers {}

Transfers is tables.Shared {
  name = "transfer"
  fixed = ["field", "sender", "receiver"]
}

pub Transfers is row_ids.Table {
  Key = Int
  fn column() -> row_ids.Column { Transfers.whole().ids_in("id") }
}

pub fn transfers(field: Str) -> sql.Rows<Transfers> {
  Transfers.rows().where("field = {field}").read_only()
}

pub fn transfers_to(mandate: Mandate, field: Str) -> sql.Writable<Transfers, sql.Everyone> {
  Transfers.rows().restrict_to("field = {field} and receiver = {mandate.agency}")
}
