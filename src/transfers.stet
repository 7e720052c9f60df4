// The scheduled transfers that fill each copy. A transfer belongs to the agency that receives it.
import error
import json { Json }
import sql { Row }
import server/db { Page, Tx }
import server/http { Created, SignedIn }
import server/row
import server/row_ids { Id }
import ./access { Editor, Login, Transfers }
import ./calendar { WeeklyTime }
import ./fields
import ./inputs { Code, Paging }
import ./network
import ./routes { StrictVerbs }
import ./timetable { DurationMinutes }

pub fn add_routes(edit router: http.Router<Login>) {
  router.query("GET /fields/:field/transfers", list_transfers)
  router.change("POST /fields/:field/transfers", add_transfer)
  router.change("PUT /fields/:field/transfers/:id", reschedule)
  router.change("DELETE /fields/:field/transfers/:id", remove_transfer)
}

// These bound the work of following one field for a year.
const max_transfers_per_field = 2000
const max_weekly_runs_per_field = 25_000

pub type Schedule = List<WeeklyTime>
  where not it.is_empty() and Set.of(it).size == it.size, "must have a time, and none twice"

pub data Transfer is Json, Row {
  id: Id<Transfers>,
  sender: Code,
  receiver: Code,
  schedule: List<WeeklyTime>,
  duration_minutes: DurationMinutes,
}

fn list_transfers(_: SignedIn<Login>, edit tx: Tx, field: Code, paging: Paging) -> Page<Transfer> {
  _ = fields.find(edit tx, field)
  tx.page<Transfer>(access.transfers(field), "id", paging.page())
}

pub data NewTransfer is Json {
  sender: Code,
  receiver: Code,
  schedule: Schedule,
  duration_minutes: DurationMinutes,
}

fn add_transfer(editor: Editor, edit tx: Tx, field: Code, new: NewTransfer) -> Created<Transfer> {
  mandate = editor.act_for(new.receiver)
  check_ends(edit tx, field, new)
  added = network.change(edit tx, field, (same, changing) => {
    row.required(same.execute_one<Transfer>("""
      insert into {access.transfers_to(mandate, changing)} (field, sender, receiver, schedule, duration_minutes)
      values ({field}, {new.sender}, {new.receiver}, {new.schedule}::text[], {new.duration_minutes})
      returning *
      """))
  })

  check_quotas(edit tx, field)
  Created(added)
}

data Timing is Json { schedule: Schedule, duration_minutes: DurationMinutes }

fn reschedule(editor: Editor, edit tx: Tx, field: Code, id: Int, timing: Timing) -> Transfer {
  mandate = editor.act_for(receiver_of(edit tx, field, id))
  changed = network.change(edit tx, field, (same, changing) => {
    row.required(same.execute_one<Transfer>("""
      update {access.transfers_to(mandate, changing)}
      set schedule = {timing.schedule}::text[], duration_minutes = {timing.duration_minutes}
      where id = {id} returning *
      """))
  })

  check_quotas(edit tx, field)
  changed
}

fn remove_transfer(editor: Editor, edit tx: Tx, field: Code, id: Int) {
  mandate = editor.act_for(receiver_of(edit tx, field, id))
  network.change(edit tx, field, (same, changing) => {
    same.must_change("delete from {access.transfers_to(mandate, changing)} where id = {id}")
  })
}

pub fn receiver_of(edit tx: Tx, field: Code, id: Int) -> Text {
  error.found(tx.one<Text>("select receiver from {access.transfers(field)} where id = {id}"))
}

pub fn check_ends(edit tx: Tx, field: Code, new: NewTransfer) {
  source = fields.find(edit tx, field).source
  if new.receiver == source { fail network.writes_to_source() }

  error.check(new.sender != new.receiver, "a copy can't be filled from itself")
  check_has_copy(edit tx, field, new.receiver)
  if new.sender != source { check_has_copy(edit tx, field, new.sender) }
}

fn check_has_copy(edit tx: Tx, field: Code, agency: Code) {
  if tx.one<Text>("select agency from {access.copies(field)} where agency = {agency}") is none {
    fail error.conflict("the sender or the receiver has no copy of that field", code: "no_copy")
  }
}

pub data Usage is Row { transfers: Int, weekly_runs: Int }

fn check_quotas(edit tx: Tx, field: Code) {
  usage = row.required(tx.one<Usage>("""
    select count(*) as transfers, coalesce(sum(cardinality(schedule)), 0) as weekly_runs
    from {access.transfers(field)}
    """))

  usage.check_quotas()
}

pub fn Usage.check_quotas(self) {
  if @transfers > max_transfers_per_field or @weekly_runs > max_weekly_runs_per_field {
    fail error.conflict(
      "a field may have {max_transfers_per_field} transfers, and {max_weekly_runs_per_field} runs a week",
      code: "over_quota",
    )
  }
}
