// The fields that agencies share, each with the one agency that is its authoritative source.
import error
import json { Json }
import sql { Row }
import server/db { Page, Tx }
import server/http { Created, SignedIn }
import server/row
import server/row_ids { Id }
import server/verbs { Verbs }
import ./access { Editor, Fields, Login }
import ./agencies
import ./inputs { Code, Name, Paging }

pub fn add_routes(edit router: http.Router<Login>) {
  router.read("GET /fields", list_fields)
  router.query("GET /fields/:field", show_field)
  router.change("POST /fields", add_field)
  router.change("DELETE /fields/:field", remove_field)
}

const max_fields_per_source = 10_000

pub data Field is Json, Row { code: Id<Fields>, name: Text, source: Code }

pub fn find(edit tx: Tx, code: Code) -> Field {
  tx.one<Field>("select * from {access.fields()} where code = {code}")
    else fail error.not_found("no field has that code")
}

fn list_fields(_: SignedIn<Login>, paging: Paging) -> Page<Field> {
  db.page<Field>(access.fields(), "code", paging.page())
}

fn show_field(_: SignedIn<Login>, edit tx: Tx, field: Code) -> Field { find(edit tx, field) }

data NewField is Json { code: Code, name: Name, source: Code }

fn add_field(editor: Editor, edit tx: Tx, new: NewField) -> Created<Field> {
  own = access.fields_of(editor.act_for(new.source))
  agencies.check_exists(edit tx, new.source)
  if row.required(tx.one<Int>("select count(*) from {own}")) >= max_fields_per_source {
    fail error.conflict("an agency may have {max_fields_per_source} fields", code: "over_quota")
  }

  added = tx.execute_one<Field>("""
    insert into {own} (code, name, source) values ({new.code}, {new.name}, {new.source})
    on conflict (code) do nothing returning *
    """)

  Created(added else fail error.conflict("that field already has a source", code: "code_taken"))
}

fn remove_field(editor: Editor, edit tx: Tx, field: Code) {
  own = access.fields_of(editor.act_for(find(edit tx, field).source))
  if tx.one<Text>("select agency from {access.copies(field)} limit 1") is not none {
    fail error.conflict("agencies still hold copies of that field", code: "still_copied")
  }

  tx.must_change("delete from {own} where code = {field}")
}
