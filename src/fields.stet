// The fields that agencies share, each with the one agency that is its authoritative source.
import error
import json { Json }
import sql { Row }
import server/db { Page, Tx }
import server/http { Created, SignedIn }
import server/row
import server/row_ids { Id }
import ./access { Coordinator, Editor, Fields, Login }
import ./agencies
import ./copies
import ./inputs { Code, Name, Paging }
import ./network
import ./strict_verbs { StrictVerbs }

pub fn add_routes(edit router: http.Router<Login>) {
  router.read("GET /fields", list_fields)
  router.query("GET /fields/:field", show_field)
  router.change("POST /fields", add_field)
  router.change("DELETE /fields/:field", remove_field)
  router.change("PUT /fields/:field/source", hand_over)
}

const max_fields_per_source = 10_000

// Replies leave a field's id out, and Json can only skip what has a default to read it back with.
// No Field is read from JSON, and a row always has its own id, so none ever gets this one.
const unused_id = Id<Fields>("")

// A removed field's code can be registered again, so a reply that's kept for a retry goes by its
// id.
pub data Field is Row, row_ids.Searchable {
  id: Id<Fields> = unused_id,
  code: Code,
  name: Text,
  source: Code,
}

pub Field is Json { skip id }

pub fn find(edit tx: Tx, code: Code) -> Field {
  tx.one<Field>("select * from {access.fields()} where code = {code}")
    else fail error.not_found("no field has that code")
}

pub fn check_exists(edit tx: Tx, code: Code) { _ = find(edit tx, code) }

fn list_fields(_: SignedIn<Login>, paging: Paging) -> Page<Field> {
  db.page<Field>(access.fields(), "code", paging.page())
}

fn show_field(_: SignedIn<Login>, edit tx: Tx, field: Code) -> Field { find(edit tx, field) }

data NewField is Json { code: Code, name: Name, source: Code }

fn add_field(editor: Editor, edit tx: Tx, new: NewField) -> Created<Field> {
  own = access.fields_of(editor.act_for(new.source))
  agencies.check_exists(edit tx, new.source)
  check_has_room(edit tx, new.source)

  added = tx.execute_one<Field>("""
    insert into {own} (code, name, source) values ({new.code}, {new.name}, {new.source})
    on conflict (code) do nothing returning *
    """)

  Created(added else fail error.conflict("that field already has a source", code: "code_taken"))
}

fn check_has_room(edit tx: Tx, agency: Code) {
  held = tx.one<Int>("select count(*) from {access.fields()} where source = {agency}")
  if row.required(held) >= max_fields_per_source {
    fail error.conflict("an agency may have {max_fields_per_source} fields", code: "over_quota")
  }
}

fn remove_field(editor: Editor, edit tx: Tx, field: Code) {
  own = access.fields_of(editor.act_for(find(edit tx, field).source))
  if tx.one<Text>("select agency from {access.copies(field)} limit 1") is not none {
    fail error.conflict("agencies still hold copies of that field", code: "still_copied")
  }

  tx.must_change("delete from {own} where code = {field}")
}

data NewSource is Json { agency: Code }

fn hand_over(coordinator: Coordinator, edit tx: Tx, field: Code, new: NewSource) -> Field {
  before = find(edit tx, field)
  if new.agency == before.source { return before }

  agencies.check_exists(edit tx, new.agency)

  // Its copy's transfers would write over the source, and dropping them would move arrivals.
  if copies.is_held_by(edit tx, field, new.agency) {
    fail error.conflict("that agency's copy has to be removed first", code: "writes_to_source")
  }

  check_has_room(edit tx, new.agency)
  network.change(edit tx, field, (same, changing) => {
    same.execute("""
      update {access.transfers_to_hand_over(coordinator, changing)}
      set sender = {new.agency} where sender = {before.source}
      """)

    row.required(same.execute_one<Field>("""
      update {access.field_to_hand_over(coordinator, changing)}
      set source = {new.agency} where code = {field} returning *
      """))
  })
}
