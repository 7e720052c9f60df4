// Each table, and the rows of it that a permission reaches. Anyone who is signed in may read
// everything but the accounts.
part of access

pub type Accounts {}

Accounts is tables.Shared {
  name = "account"
  fixed = ["role", "agency"]
}

pub fn accounts(_: Coordinator) -> sql.Writable<Accounts, sql.Everyone> { Accounts.rows() }

pub fn account_of(keeper: TokenKeeper) -> sql.Writable<Accounts, sql.Everyone> {
  Accounts.rows().restrict_to("id = {keeper.account}")
}

pub type Agencies {}

Agencies is tables.Shared {
  name = "agency"
  fixed = ["code"]
}

pub Agencies is row_ids.Table {
  fn column() -> row_ids.Column { Agencies.whole().ids_in("code") }
}

pub fn agencies() -> sql.Rows<Agencies> { Agencies.rows().read_only() }

pub fn agencies_to_manage(_: Coordinator) -> sql.Writable<Agencies, sql.Everyone> {
  Agencies.rows()
}

pub type Fields {}

Fields is tables.Shared {
  name = "field"
  fixed = ["id", "code"]
}

pub Fields is row_ids.Table {
  fn column() -> row_ids.Column { Fields.whole().ids_in("id") }
}

pub fn fields() -> sql.Rows<Fields> { Fields.rows().read_only() }

pub fn fields_of(mandate: Mandate) -> sql.Writable<Fields, sql.Everyone> {
  Fields.rows().restrict_to("source = {mandate.agency}")
}

pub fn field_to_hand_over(_: Coordinator, field: Str) -> sql.Writable<Fields, sql.Everyone> {
  Fields.rows().restrict_to("code = {field}")
}

pub type Copies {}

Copies is tables.Shared {
  name = "field_copy"
  fixed = ["field", "agency"]
}

pub fn copies(field: Str) -> sql.Rows<Copies> { Copies.rows().where("field = {field}").read_only() }

pub fn copies_of(mandate: Mandate, field: Str) -> sql.Writable<Copies, sql.Everyone> {
  Copies.rows().restrict_to("field = {field} and agency = {mandate.agency}")
}

pub fn copies_to_approve(_: Coordinator, field: Str) -> sql.Writable<Copies, sql.Everyone> {
  Copies.rows().restrict_to("field = {field}")
}

pub type Transfers {}

Transfers is tables.Shared {
  name = "transfer"
  fixed = ["field", "receiver"]
}

pub Transfers is row_ids.Table {
  Key = Int
  fn column() -> row_ids.Column { Transfers.whole().ids_in("id") }
}

pub fn transfers(field: Str) -> sql.Rows<Transfers> {
  Transfers.rows().where("field = {field}").read_only()
}

pub fn transfers_to(mandate: Mandate, field: Str) -> sql.Writable<Transfers, sql.Everyone> {
  Transfers.rows().restrict_to("field = {field} and receiver = {mandate.agency}")
}

pub fn transfers_to_hand_over(_: Coordinator, field: Str) -> sql.Writable<Transfers, sql.Everyone> {
  Transfers.rows().restrict_to("field = {field}")
}

pub type Proposals {}

Proposals is tables.Shared {
  name = "proposal"
  fixed = ["field", "author", "title", "changes", "needs"]
}

pub Proposals is row_ids.Table {
  Key = Int
  fn column() -> row_ids.Column { Proposals.whole().ids_in("id") }
}

pub fn proposals() -> sql.Rows<Proposals> { Proposals.rows().read_only() }

pub fn proposals_of(author: Authorship, field: Str) -> sql.Writable<Proposals, sql.Everyone> {
  Proposals.rows().restrict_to("field = {field} and author = {author.account}")
}

pub type Consents {}

Consents is tables.Shared {
  name = "consent"
  fixed = ["proposal", "agency"]
}

pub fn consents_of(mandate: Mandate) -> sql.Writable<Consents, sql.Everyone> {
  Consents.rows().restrict_to("agency = {mandate.agency}")
}
