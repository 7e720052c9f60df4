// A plain model of the register: which changes are accepted, and the rows that they leave. It's
// written from SPEC.md, NOTES.md and README.md, and shares no rule with the server.
import json
import server/row_ids { Id }
import server/scenarios { Reply, TestClient }
import ./access { Transfers }
import ./calendar { WeeklyTime }
import ./copies { FieldCopy }
import ./network { Network }
import ./scenes/helpers/bodies { timing_body, transfer_body }
import ./transfers { Transfer }

pub type Agency = business | police | roads | tax | registry
pub type FieldName = address | debt

// A steward is of the agency that the change is about, and a stranger is of another.
pub type Caller = coordinator | steward | stranger

pub table Timing | due: Str    | minutes: Int {
  quick          | "mon 12:00" | 10
  overnight      | "sun 02:30" | 600
  slow           | "thu 09:15" | 20_000
}

pub table Target | minutes: Int {
  a_day          | 1440
  a_month        | 43_200
}

// A transfer is named by its place among its field's, counting round.
pub type Nth = Int where 0 <= it <= 5

pub type Change =
  | add_transfer(sender: Agency, receiver: Agency, timing: Timing)
  | remove_transfer(Nth)
  | approve(Agency)
  | withdraw_approval(Agency)
  | put_copy(Agency, Target)
  | remove_copy(Agency)
  | reschedule(Nth, Timing)
  | add_field(Agency)
  | remove_field
  | hand_over(Agency)

pub data Step { change: Change, field: FieldName = :address, caller: Caller = :coordinator }

// A step, with the agency and the id that it was found to be about.
pub data Request { step: Step, owner: Agency, id: Id<Transfers> }

// A status, and a conflict's code.
pub type Answer = (Int, Text)

pub data Register { fields: Map<FieldName, Network> = Map() }

const no_id = Id<Transfers>(0)

pub fn agency_named(name: Str) -> Agency { Agency.from_name(name) else panic("the model named it") }

pub fn Register.request(self, step: Step) -> Request {
  field = @fields.get(step.field)
  (owner, id) = match step.change {
    :add_transfer(_, agency, _)
      | :approve(agency)
      | :withdraw_approval(agency)
      | :put_copy(agency, _)
      | :remove_copy(agency)
      | :add_field(agency)
      | :hand_over(agency) => (agency, no_id)
    :remove_field => (agency_named(field?.source else "business"), no_id)
    :remove_transfer(nth) | :reschedule(nth, _) => if field is some(found)
        and not found.transfers.is_empty() {
      transfer = found.transfers[nth % found.transfers.size]
      (agency_named(transfer.receiver), transfer.id)
    } else {
      (Agency.business, no_id)
    }
  }

  Request { step, owner, id }
}

// Returns the steward's agency, or none for a coordinator.
pub fn Request.agency(self) -> Agency? {
  match @step.caller {
    :coordinator => none
    :steward => @owner
    :stranger => Agency.all[(Int(@owner) + 1) % Agency.all.size]
  }
}

// ## The server's answer

pub fn Request.send(self, client: TestClient) -> Reply {
  (field, owner) = ("/fields/{@step.field.name}", @owner.name)
  match @step.change {
    :add_transfer(sender, _, timing) => client.post(
      "{field}/transfers",
      transfer_body(sender.name, owner, [timing.due], timing.minutes),
    )
    :remove_transfer(_) => client.delete("{field}/transfers/{@id}")
    :reschedule(_, timing) =>
      client.put("{field}/transfers/{@id}", timing_body([timing.due], timing.minutes))
    :approve(_) => client.put("{field}/copies/{owner}/approval", "")
    :withdraw_approval(_) => client.delete("{field}/copies/{owner}/approval")
    :put_copy(_, target) => client.put(
      "{field}/copies/{owner}",
      json.object().put("target_minutes", target.minutes).finish(),
    )
    :remove_copy(_) => client.delete("{field}/copies/{owner}")
    :add_field(_) => client.post(
      "/fields",
      json.object()
        .put("code", @step.field.name)
        .put("name", "A field")
        .put("source", owner)
        .finish(),
    )
    :remove_field => client.delete(field)
    :hand_over(_) => client.put("{field}/source", json.object().put("agency", owner).finish())
  }
}

fn Timing.schedule(self) -> List<WeeklyTime> { [WeeklyTime.read(@due) else panic("a valid time")] }

// ## The model's answer

// Whether the model gives the same answer. It takes only a new transfer's id from the reply.
pub fn Register.agrees(edit self, request: Request, reply: Reply) -> Bool {
  is_added = request.step.change is :add_transfer(..) and reply.status() == 201
  code = if reply.status() == 409 { reply.text_at("code") } else { "" }
  @answer(request, if is_added { reply.int_at("id") } else { 0 }) == (reply.status(), code)
}

fn Register.answer(edit self, request: Request, new_id: Int) -> Answer {
  Step { change, field: name, caller } = request.step
  if change is :approve(_) | :withdraw_approval(_) | :hand_over(_) and caller is not :coordinator {
    return (403, "")
  }

  // Some changes only say whose they are by way of a row, which has to be there.
  var owner = request.owner
  if change is :remove_field | :remove_transfer(_) | :reschedule(..) {
    field = @fields.get(name) else return (404, "")
    if change is :remove_field {
      owner = agency_named(field.source)
    } else if not field.transfers.any(transfer => transfer.id == request.id) {
      return (404, "")
    }
  }

  if request.agency() is some(agency) and agency != owner { return (403, "") }

  if change is :add_field(_) {
    if @fields.has(name) { return (409, "code_taken") }
    @fields[name] = Network { field: name.name, source: owner.name, copies: [], transfers: [] }
    return (201, "")
  }

  var field = copy @fields.get(name) else return (404, "")
  if change is :remove_field {
    if not field.copies.is_empty() { return (409, "still_copied") }
    _ = @fields.swap_remove(name)
    return (204, "")
  }

  answer = make(edit field, request, new_id)
  if answer.0 >= 400 { return answer }
  if broken_rule(field) is some(code) { return (409, code) }
  @fields[name] = field
  answer
}

// Makes the change, whatever that does to the field's lineage.
pub fn make(edit field: Network, request: Request, new_id: Int) -> Answer {
  owner = request.owner.name
  place = field.copies.find_where(held => held.agency == owner)
  match request.step.change {
    :put_copy(_, target) => {
      if owner == field.source { return (409, "writes_to_source") }
      is_approved = place is some(at) and field.copies[at].is_approved
      field.copies.retain(held => held.agency != owner)
      field.copies.push(FieldCopy { agency: owner, target_minutes: target.minutes, is_approved })
      field.copies.sort_by(held => held.agency[..])
      return (200, "")
    }
    :remove_copy(_) => {
      _ = field.copies.remove(place else return (404, ""))
      field.transfers.retain(transfer => transfer.receiver != owner)
    }
    :approve(_) => field.copies[place else return (404, "")].is_approved = true
    :withdraw_approval(_) => field.copies[place else return (404, "")].is_approved = false
    :add_transfer(sender, _, timing) => {
      if owner == field.source { return (409, "writes_to_source") }
      if sender.name == owner { return (400, "") }
      can_send = sender.name == field.source or field.copies.any(held => held.agency == sender.name)
      if place is none or not can_send { return (409, "no_copy") }
      field.transfers.push(Transfer {
        id: Id<Transfers>(new_id),
        sender: sender.name,
        receiver: owner,
        schedule: timing.schedule(),
        duration_minutes: timing.minutes,
      })

      field.transfers.sort_by(transfer => transfer.id)
      return (201, "")
    }
    :reschedule(_, timing) => {
      for edit transfer in field.transfers {
        if transfer.id != request.id { continue }
        transfer.schedule = timing.schedule()
        transfer.duration_minutes = timing.minutes
      }

      return (200, "")
    }
    :remove_transfer(_) => field.transfers.retain(transfer => transfer.id != request.id)
    :hand_over(_) => {
      if place is not none { return (409, "writes_to_source") }
      for edit transfer in field.transfers {
        if transfer.sender == field.source { transfer.sender = owner }
      }

      field.source = owner
      return (200, "")
    }
    :add_field(_) | :remove_field => panic("those aren't changes within a field")
  }

  (204, "")
}

pub fn broken_rule(field: Network) -> Text? {
  approved = field.copies.filter(held => held.is_approved).map(held => "{held.agency}")
  if field.transfers.any(
    transfer => transfer.sender != field.source and not approved.has(transfer.sender)
  ) {
    return "unapproved_sender"
  }

  if approved.all(agency => traces_back(field, agency, field.copies.size)) {
    none
  } else {
    "untraced_copy"
  }
}

fn traces_back(field: Network, agency: Str, hops: Int) -> Bool {
  agency == field.source
    or (hops > 0 and field.transfers.any(transfer => {
      transfer.receiver == agency and traces_back(field, transfer.sender, hops - 1)
    }))
}

// Returns a line for each row that the database should have, in order.
pub fn Register.rows(self) -> List<Text> {
  var rows = List<Text>()
  for name, field in @fields {
    rows.push("{name.name} from {field.source}")
    for held in field.copies {
      rows.push("{name.name} at {held.agency} {held.target_minutes} {held.is_approved}")
    }

    for transfer in field.transfers {
      Transfer { id: _, sender, receiver, schedule, duration_minutes } = transfer
      rows.push("{name.name} by {transfer.id} {sender} {receiver} {schedule[0]} {duration_minutes}")
    }
  }

  rows.sorted()
}
