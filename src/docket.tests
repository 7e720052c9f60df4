// A plain model of the proposals on the field "address". It's written from NOTES.md and
// README.md, and shares no rule with the server. It keeps the whole field that each would leave.
import json
import server/row_ids { Id }
import server/scenarios { Reply, TestClient }
import ./access { Transfers }
import ./network { Network }
import ./register { Agency, Answer, Caller, Nth, Register, Request, Step, Timing }
import ./scenes/helpers/bodies { rescheduling, transfer_body }

// The sender is given by its place among the source and the copies.
pub type Entry = add(sender: Nth, receiver: Agency, Timing) | reschedule(Nth, Timing) | remove(Nth)

// A proposal is named by its place, counting round from the newest, and an agency by its place
// among those that are needed. A `steward` is that agency's or the author, and a `stranger` is
// another.
pub type Move =
  | consent(proposal: Recent, agency: Nth, Caller)
  | apply(Recent, Caller)
  | propose(author: Agency, first: Entry, second: Entry?)
  | withdraw_consent(proposal: Recent, agency: Nth, Caller)
  | delete(Recent, Caller)
  | replace_token(Agency)
  | direct(Step)

type Recent = Int where 0 <= it <= 2

// A move, with all that it was found to be about. It's `by` a steward, or else the admin.
pub data Call {
  move: Move,
  by: Agency? = none,
  token: Int = 0,  // How many times that steward's token had been replaced.
  proposal: Int = 0,
  agency: Agency = :business,
  entries: List<Named> = [],
  direct: Request? = none,
}

pub type Named =
  | add(Text, Agency, Timing)
  | reschedule(Id<Transfers>, Timing)
  | remove(Id<Transfers>)

data Proposed {
  id: Int,
  author: Agency,
  after: Network,
  needs: List<Agency>,
  givers: Map<Agency, Agency?> = Map(),
  status: Text = "open",
}

pub data Docket { register: Register, proposals: List<Proposed> = [], tokens: [Int; 5] = [0; 5] }

fn stand_in(caller: Caller, owner: Agency) -> Agency? {
  match caller {
    :coordinator => none
    :steward => owner
    :stranger => Agency.all[(Int(owner) + 1) % Agency.all.size]
  }
}

pub fn Docket.call(self, move: Move) -> Call {
  var call = Call { move }
  match move {
    :propose(author, first, second) => {
      call.by = author
      call.entries.push(@name(first))
      if second is some(entry) { call.entries.push(@name(entry)) }
    }
    :consent(back, nth, caller) | :withdraw_consent(back, nth, caller) => {
      if @recent(back) is some(found) {
        call.proposal = found.id
        if nth < 5 { call.agency = found.needs[nth % found.needs.size] }
      }

      call.by = stand_in(caller, call.agency)
    }
    :apply(back, caller) | :delete(back, caller) => if @recent(back) is some(found) {
      call.proposal = found.id
      call.by = stand_in(caller, found.author)
    }
    :replace_token(agency) => call.agency = agency
    :direct(step) => {
      request = @register.request(step)
      call.by = request.agency()
      call.direct = request
    }
  }

  if call.by is some(agency) { call.token = @tokens[Int(agency)] }
  call
}

fn Docket.recent(self, back: Recent) -> read Proposed? {
  if @proposals.is_empty() { return none }
  @proposals[@proposals.size - 1 - back % @proposals.size]
}

fn Docket.name(self, entry: Entry) -> Named {
  match entry {
    :add(nth, receiver, timing) => {
      var senders: List<Text> = ["business"]
      if @register.fields.get(:address) is some(field) {
        senders[0] = field.source
        senders.extend(field.copies.map(held => "{held.agency}"))
      }

      :add(senders[nth % senders.size], receiver, timing)
    }
    :reschedule(nth, timing) => :reschedule(@id_at(nth), timing)
    :remove(nth) => :remove(@id_at(nth))
  }
}

fn Docket.id_at(self, nth: Nth) -> Id<Transfers> {
  @register.request(Step { change: :remove_transfer(nth) }).id
}

// ## The server's answer

pub fn Call.path(self) -> Text { "/fields/address/proposals/{@proposal}" }

pub fn Call.send(self, client: TestClient) -> Reply {
  match @move {
    :propose(..) => client.post("/fields/address/proposals", body_of(@entries))
    :consent(..) => client.put("{@path()}/consents/{@agency.name}", "")
    :withdraw_consent(..) => client.delete("{@path()}/consents/{@agency.name}")
    :apply(..) => client.post("{@path()}/apply", "")
    :delete(..) => client.delete(@path())
    :replace_token(_) => client.post("/accounts/{Int(@agency) + 2}/token", "")
    :direct(_) => (@direct else panic("it has a request")).send(client)
  }
}

fn body_of(entries: [Named]) -> Text {
  var add = List<Text>(), reschedule = List<Text>(), remove = List<Text>()
  for entry in entries {
    match entry {
      :add(sender, receiver, timing) =>
        add.push(transfer_body(sender, receiver.name, [timing.due], timing.minutes))
      :reschedule(id, timing) =>
        reschedule.push(rescheduling(id.value, [timing.due], timing.minutes))
      :remove(id) => remove.push("{id}")
    }
  }

  `{"title":"Drawn","add":[`
    + add.join(",")
    + `],"reschedule":[`
    + reschedule.join(",")
    + `],"remove":[`
    + remove.join(",")
    + "]}"
}

// ## The model's answer

// Whether the model gives the same answer. It takes only new ids from the reply.
pub fn Docket.agrees(edit self, call: Call, reply: Reply) -> Bool {
  if call.by is some(agency) and call.token != @tokens[Int(agency)] { return reply.status() == 401 }

  before = copy @register.fields.get(:address)
  is_same = if call.direct is some(request) {
    @register.agrees(request, reply)
  } else {
    code = if reply.status() == 409 { reply.text_at("code") } else { "" }
    @answer(call, reply) == (reply.status(), code)
  }

  if not @register.fields.has(:address) { @proposals.clear() }
  if @register.fields.get(:address) != before {
    for edit other in @proposals {
      if other.status == "open" { other.status = "outdated" }
    }
  }

  is_same
}

fn Docket.answer(edit self, call: Call, reply: Reply) -> Answer {
  if call.move is :propose(author, _, _) { return @propose(author, call.entries, reply) }
  if call.move is :replace_token(agency) {
    @tokens[Int(agency)] += 1
    for edit proposed in @proposals { proposed.givers.retain((_, giver) => giver != agency) }
    return (201, "")
  }

  is_about_consent = call.move is :consent(..) | :withdraw_consent(..)
  if is_about_consent and call.by is some(own) and own != call.agency { return (403, "") }

  at = @proposals.find_where(proposed => proposed.id == call.proposal) else return (404, "")
  edit found = @proposals[at]
  if is_about_consent and not found.needs.has(call.agency) { return (404, "") }
  if not is_about_consent and call.by is some(own) and own != found.author { return (403, "") }
  if found.status == "applied" { return (409, "already_applied") }
  if found.status == "outdated" and call.move is not :delete(..) { return (409, "outdated") }

  match call.move {
    :consent(..) => found.givers[call.agency] = call.by
    :withdraw_consent(..) => _ = found.givers.swap_remove(call.agency)
    :delete(..) => _ = @proposals.remove(at)
    else => {
      if not found.waiting_for().is_empty() { return (409, "not_agreed") }
      found.status = "applied"
      @register.fields[:address] = found.after
      return (200, "")
    }
  }

  (204, "")
}

fn Docket.propose(edit self, author: Agency, entries: [Named], reply: Reply) -> Answer {
  ids = entries.filter_map(entry => match entry {
    :add(..) => none
    :reschedule(id, _) | :remove(id) => some(id)
  })

  if ids.size == 2 and ids[0] == ids[1] { return (400, "") }
  var after = copy @register.fields.get(:address) else return (404, "")
  if not ids.all(id => after.transfers.any(transfer => transfer.id == id)) { return (404, "") }

  // Each entry is made as today's route would make it, and only the result has to keep the rules.
  var needs = Set<Agency>(), added = 0
  for entry in entries {
    var new_id = 0
    request = match entry {
      :add(sender, receiver, timing) => {
        if reply.status() == 201 { new_id = reply.int_at("add.{added}.id") }
        added += 1
        change = register.Change.add_transfer(register.agency_named(sender), receiver, timing)
        Request { step: Step { change }, owner: receiver, id: Id<Transfers>(0) }
      }
      :reschedule(id, timing) => about(after, id, :reschedule(0, timing))
      :remove(id) => about(after, id, :remove_transfer(0))
    }

    answer = register.make(edit after, request, new_id)
    if answer.0 >= 400 { return answer }
    needs.add(request.owner)
  }

  if register.broken_rule(after) is some(code) { return (409, code) }
  if @proposals.count(other => other.author == author and other.status != "applied") == 20 {
    return (409, "over_quota")
  }

  id = if reply.status() == 201 { reply.int_at("id") } else { 0 }
  @proposals.push(Proposed {
    id,
    author,
    after,
    needs: needs.keys().sorted_by(agency => agency.name),
  })

  @proposals.sort_by(proposed => proposed.id)
  (201, "")
}

fn about(field: Network, id: Id<Transfers>, change: register.Change) -> Request {
  transfer = field.transfers.first_where(transfer => transfer.id == id) else panic("it was found")
  Request { step: Step { change }, owner: register.agency_named(transfer.receiver), id }
}

fn Proposed.waiting_for(self) -> List<Agency> {
  @needs.filter(agency => @status == "open" and not @givers.has(agency))
}

// Returns a line for each proposal, in order, with its id, its status and whom it waits for.
pub fn Docket.lines(self) -> List<Text> {
  @proposals.map(proposed => {
    waiting = proposed.waiting_for().map(agency => "{agency.name}")
    "{proposed.id} {proposed.status} {json.encode(waiting)}"
  })
}

// Returns the ids in a steward's `GET /proposals`.
pub fn Docket.waiting_on(self, agency: Agency) -> List<Int> {
  @proposals.filter(proposed => proposed.waiting_for().has(agency)).map(proposed => proposed.id)
}
