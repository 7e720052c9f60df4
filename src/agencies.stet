// The agencies on the exchange, which coordinators add.
import error
import json { Json }
import sql { Row }
import server/db { Page, Tx }
import server/http { Created, SignedIn }
import server/row_ids { Id }
import ./access { Agencies, Coordinator, Login }
import ./inputs { Code, Name, Paging }
import ./strict_verbs { StrictVerbs }

pub fn add_routes(edit router: http.Router<Login>) {
  router.read("GET /agencies", list_agencies)
  router.change("POST /agencies", add_agency)
}

data Agency is Json, Row { code: Id<Agencies>, name: Text }

fn list_agencies(_: SignedIn<Login>, paging: Paging) -> Page<Agency> {
  db.page<Agency>(access.agencies(), "code", paging.page())
}

data NewAgency is Json { code: Code, name: Name }

fn add_agency(coordinator: Coordinator, edit tx: Tx, new: NewAgency) -> Created<Agency> {
  added = tx.execute_one<Agency>("""
    insert into {access.agencies_to_manage(coordinator)} (code, name)
    values ({new.code}, {new.name})
    on conflict (code) do nothing returning *
    """)

  Created(added else fail error.conflict("another agency has that code", code: "code_taken"))
}

pub fn check_exists(edit tx: Tx, code: Code) {
  if tx.one<Text>("select code from {access.agencies()} where code = {code}") is none {
    fail error.not_found("no agency has that code")
  }
}
