// Coordinators add accounts, and hand out and revoke their tokens.
import error
import json { Json }
import sql { Row }
import server/auth
import server/db { Page, Tx }
import server/http { Created }
import server/row
import ./access { Coordinator, Login, Role, TokenKeeper }
import ./agencies
import ./inputs { Code, Name, Paging }
import ./strict_verbs { StrictVerbs }

pub fn add_routes(edit router: http.Router<Login>) {
  router.read("GET /accounts", list_accounts)
  router.change("POST /accounts", add_account)

  // A token is never stored, so a retry can't be sent the same one. It gets a new one.
  router.change("POST /accounts/:id/token", replace_token, key: :ignored)
  router.change("DELETE /accounts/:id/token", revoke_token)
}

data Account is Json, Row { id: Int, name: Text, role: Role, agency: Text? }

fn list_accounts(coordinator: Coordinator, paging: Paging) -> Page<Account> {
  db.page<Account>(access.accounts(coordinator), "id", paging.page())
}

data NewAccount is Json { name: Name, role: Role, agency: Code? = none }
data Added is Json, Row { id: Int }

fn add_account(coordinator: Coordinator, edit tx: Tx, new: NewAccount) -> Created<Added> {
  error.check(
    (new.role is :steward) == (new.agency is not none),
    "a steward has an agency, and a coordinator has none",
  )
  if new.agency is some(agency) { agencies.check_exists(edit tx, agency) }

  Created(row.required(tx.execute_one<Added>("""
    insert into {access.accounts(coordinator)} (name, role, agency)
    values ({new.name}, {new.role}, {new.agency}) returning *
    """)))
}

// The account's last token stops working.
fn replace_token(keeper: TokenKeeper, edit tx: Tx, id: Int) -> http.Response {
  token = auth.new_token()
  tx.must_change("update {access.account_of(keeper)} set token_hash = {token.hash} where id = {id}")
  http.json_with_token(201, "token", token)
}

fn revoke_token(keeper: TokenKeeper, edit tx: Tx, id: Int) {
  tx.must_change("update {access.account_of(keeper)} set token_hash = null where id = {id}")
}
