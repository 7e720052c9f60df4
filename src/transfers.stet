// The scheduled transfers that fill each copy. A transfer belongs to the agency that receives it.
import error
import json { Json }
import sql { Row }
import server/db { Page, Tx }
import server/http { Created, SignedIn }
import server/row
import server/row_ids { Id }
import ./access { Editor, Login, Mandate, Transfers }
import ./calendar { WeeklyTime }
import ./copies
import ./fields
import ./inputs { Code, Paging }
import ./lineage { Link }
import ./network
import ./strict_verbs { StrictVerbs }
import ./timetable { DurationMinutes }

pub fn add_routes(edit router: http.Router<Login>) {
  router.query("GET /fields/:field/transfers", list_transfers)
  router.change("POST /fields/:field/transfers", add_transfer)
  router.change("PUT /fields/:field/transfers/:id", reschedule)
  router.change("DELETE /fields/:field/transfers/:id", remove_transfer)
}

// These bound the work of following one field for a year.
const max_transfers_per_field = 2000
const max_weekly_runs_per_field = 25_000

pub type Schedule = List<WeeklyTime>
  where not it.is_empty() and Set.of(it).size == it.size, "must have a time, and none twice"

pub data Transfer is Json, Row {
  id: Id<Transfers>,
  sender: Code,
  receiver: Code,
  schedule: List<WeeklyTime>,
  duration_minutes: DurationMinutes,
}

fn list_transfers(_: SignedIn<Login>, edit tx: Tx, field: Code, paging: Paging) -> Page<Transfer> {
  fields.check_exists(edit tx, field)
  tx.page<Transfer>(access.transfers(field), "id", paging.page())
}

pub data NewTransfer is Json {
  sender: Code,
  receiver: Code,
  schedule: Schedule,
  duration_minutes: DurationMinutes,
}

fn add_transfer(editor: Editor, edit tx: Tx, field: Code, new: NewTransfer) -> Created<Transfer> {
  mandate = editor.act_for(new.receiver)
  check_ends(edit tx, field, new)
  NewTransfer { sender, receiver, schedule, duration_minutes } = new
  ends = Link { sender, receiver }
  id = network.change(edit tx, field, (same, changing) => {
    statement = insertion<sql.Returning<Id<Transfers>>>(
      mandate, changing, none, ends, schedule, duration_minutes,
    )
    row.required(same.execute_one(statement))
  })

  check_quotas(edit tx, field)
  Created(Transfer { id, sender, receiver, schedule, duration_minutes })
}

data Timing is Json { schedule: Schedule, duration_minutes: DurationMinutes }

fn reschedule(editor: Editor, edit tx: Tx, field: Code, id: Int, timing: Timing) -> Transfer {
  Link { sender, receiver } = ends_of(edit tx, field, id)
  Timing { schedule, duration_minutes } = timing
  mandate = editor.act_for(receiver)
  network.change(edit tx, field, (same, changing) => {
    update(edit same, mandate, changing, id, schedule, duration_minutes)
  })

  check_quotas(edit tx, field)
  Transfer { id: Id<Transfers>(id), sender, receiver, schedule, duration_minutes }
}

fn remove_transfer(editor: Editor, edit tx: Tx, field: Code, id: Int) {
  mandate = editor.act_for(ends_of(edit tx, field, id).receiver)
  network.change(edit tx, field, (same, changing) => delete(edit same, mandate, changing, id))
}

// ## Rows
// The handlers above share these with proposals. Each write has to be inside `network.change`.

pub fn ends_of(edit tx: Tx, field: Code, id: Int) -> Link {
  error.found(
    tx.one<Link>("select sender, receiver from {access.transfers(field)} where id = {id}")
  )
}

// A proposed transfer already has its id, and any other gets the next. This returns the statement,
// so that a caller who doesn't need the row back can queue it and not wait.
pub fn insertion<R: Row>(
  mandate: Mandate,
  field: Code,
  id: Id<Transfers>?,
  ends: Link,
  schedule: [WeeklyTime],
  duration_minutes: DurationMinutes,
) -> sql.Statement<R> {
  """
    insert into {access.transfers_to(mandate, field)} (id, field, sender, receiver, schedule, duration_minutes)
    values (coalesce({id}, nextval('transfer_id_seq')), {field}, {ends.sender}, {ends.receiver}, {schedule}::text[], {duration_minutes})
    returning id
    """
}

pub fn update(
  edit tx: Tx,
  mandate: Mandate,
  field: Code,
  id: Int,
  schedule: Schedule,
  duration_minutes: DurationMinutes,
) {
  tx.must_change("""
    update {access.transfers_to(mandate, field)}
    set schedule = {schedule}::text[], duration_minutes = {duration_minutes}
    where id = {id}
    """)
}

pub fn delete(edit tx: Tx, mandate: Mandate, field: Code, id: Int) {
  tx.must_change("delete from {access.transfers_to(mandate, field)} where id = {id}")
}

// ## Checks

pub fn check_ends(edit tx: Tx, field: Code, new: NewTransfer) {
  source = fields.find(edit tx, field).source
  if new.receiver == source { fail network.writes_to_source() }

  error.check(new.sender != new.receiver, "a copy can't be filled from itself")
  check_has_copy(edit tx, field, new.receiver)
  if new.sender != source { check_has_copy(edit tx, field, new.sender) }
}

fn check_has_copy(edit tx: Tx, field: Code, agency: Code) {
  if not copies.is_held_by(edit tx, field, agency) {
    fail error.conflict("the sender or the receiver has no copy of that field", code: "no_copy")
  }
}

data Usage is Row { transfers: Int, weekly_runs: Int }

fn check_quotas(edit tx: Tx, field: Code) {
  usage = row.required(tx.one<Usage>("""
    select count(*) as transfers, coalesce(sum(cardinality(schedule)), 0) as weekly_runs
    from {access.transfers(field)}
    """))

  usage.check_quotas()
}

// Does the same for a field's transfers that are only proposed.
pub fn check_quotas_of(proposed: [Transfer]) {
  weekly_runs = proposed.sum(transfer => transfer.schedule.size)
  Usage { transfers: proposed.size, weekly_runs }.check_quotas()
}

fn Usage.check_quotas(self) {
  if @transfers > max_transfers_per_field or @weekly_runs > max_weekly_runs_per_field {
    fail error.conflict(
      "a field may have {max_transfers_per_field} transfers, and {max_weekly_runs_per_field} runs a week",
      code: "over_quota",
    )
  }
}
