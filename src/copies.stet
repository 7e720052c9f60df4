// Each agency's copy of a field, how fresh it has to be, and whether it's approved.
import error
import json { Json }
import sql { Row }
import server/db { Page, Tx }
import server/http { SignedIn }
import server/row
import server/row_ids
import ./access { Coordinator, Editor, Login }
import ./agencies
import ./fields
import ./inputs { Code, Paging }
import ./network
import ./outlook { TargetMinutes }
import ./strict_verbs { StrictVerbs }

pub fn add_routes(edit router: http.Router<Login>) {
  router.query("GET /fields/:field/copies", list_copies)
  router.change("PUT /fields/:field/copies/:agency", put_copy)
  router.change("DELETE /fields/:field/copies/:agency", remove_copy)
  router.change("PUT /fields/:field/copies/:agency/approval", approve)
  router.change("DELETE /fields/:field/copies/:agency/approval", withdraw_approval)
}

const max_copies_per_field = 1000

pub data FieldCopy is Json, Row { agency: Code, target_minutes: TargetMinutes, is_approved: Bool }
pub FieldCopy is row_ids.Searchable { skip agency }  // A reply only repeats it from the path.

pub fn is_held_by(edit tx: Tx, field: Code, agency: Code) -> Bool {
  tx.one<Text>("select agency from {access.copies(field)} where agency = {agency}") is not none
}

fn list_copies(_: SignedIn<Login>, edit tx: Tx, field: Code, paging: Paging) -> Page<FieldCopy> {
  fields.check_exists(edit tx, field)
  tx.page<FieldCopy>(access.copies(field), "agency", paging.page())
}

data Target is Json { target_minutes: TargetMinutes }

// Registers the copy, or changes its target.
fn put_copy(editor: Editor, edit tx: Tx, field: Code, agency: Code, target: Target) -> FieldCopy {
  mandate = editor.act_for(agency)
  agencies.check_exists(edit tx, agency)
  if fields.find(edit tx, field).source == agency { fail network.writes_to_source() }

  others = tx.one<Int>("select count(*) from {access.copies(field)} where agency <> {agency}")
  if row.required(others) >= max_copies_per_field {
    fail error.conflict("a field may have {max_copies_per_field} copies", code: "over_quota")
  }

  network.change(edit tx, field, (same, changing) => {
    row.required(same.execute_one<FieldCopy>("""
      insert into {access.copies_of(mandate, changing)} (field, agency, target_minutes)
      values ({field}, {agency}, {target.target_minutes})
      on conflict (field, agency) do update set target_minutes = excluded.target_minutes
      returning *
      """))
  })
}

// The transfers that fill it go too.
fn remove_copy(editor: Editor, edit tx: Tx, field: Code, agency: Code) {
  mandate = editor.act_for(agency)
  network.change(edit tx, field, (same, changing) => {
    same.must_change("delete from {access.copies_of(mandate, changing)} where field = {field}")
  })
}

fn approve(coordinator: Coordinator, edit tx: Tx, field: Code, agency: Code) {
  set_approval(coordinator, edit tx, field, agency, true)
}

fn withdraw_approval(coordinator: Coordinator, edit tx: Tx, field: Code, agency: Code) {
  set_approval(coordinator, edit tx, field, agency, false)
}

fn set_approval(
  coordinator: Coordinator,
  edit tx: Tx,
  field: Code,
  agency: Code,
  is_approved: Bool,
) {
  network.change(edit tx, field, (same, changing) => {
    same.must_change("""
      update {access.copies_to_approve(coordinator, changing)} set is_approved = {is_approved}
      where agency = {agency}
      """)
  })
}
