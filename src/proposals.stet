// Changes to a field's transfers, which anyone may propose.
import error
import format
import json { Json }
import sql { Row }
import server/db { Page, Tx }
import server/http { Created, SignedIn }
import server/row
import server/row_ids { Id }
import ./access { Editor, Login, Proposals, Transfers }
import ./changes { Changes, Rescheduling }
import ./fields
import ./inputs { Code, Paging }
import ./network
import ./strict_verbs { StrictVerbs }
import ./transfers { NewTransfer, Transfer }

pub fn add_routes(edit router: http.Router<Login>) {
  // A page of the largest proposals takes about a second to read and write.
  router.with(http.Options { cpu: 10s }, group => {
    group.query("GET /proposals", list_waiting)
    group.query("GET /fields/:field/proposals", list_proposals)
  })

  router.query("GET /fields/:field/proposals/:id", show_proposal)
  router.change("DELETE /fields/:field/proposals/:id", remove_proposal)

  // A body has room for all of the runs that a field may have.
  router.with(http.Options { max_body: 655_360 }, group => {
    group.change("POST /fields/:field/proposals", add_proposal)
  })
}

const max_entries = 50
const max_unapplied_per_author = 20

pub type Status = open | outdated | applied
pub Status is Json
pub Status is Row

pub data Proposal is Row {
  id: Id<Proposals>,
  field: Code,
  title: Text,
  author: Int,
  changes: json.AsText<Changes>,
  status: Status,
  needs: List<Text>,  // The agencies that have to consent.
  waiting_for: List<Text>,
}

pub data ProposalView is Json {
  id: Id<Proposals>,
  title: Text,
  author: Int,
  changes: format.Flat<Changes>,
  status: Status,
  waiting_for: List<Text>,
}

// The changes are part of the proposal's row. The transfers that they name needn't be there.
pub ProposalView is row_ids.Searchable { skip changes }

pub fn Proposal.view(self) -> ProposalView {
  ProposalView {
    id: @id,
    title: @title,
    author: @author,
    changes: format.Flat(@changes.value),
    status: @status,
    waiting_for: @waiting_for,
  }
}

pub fn Proposal.check_open(self) {
  match @status {
    :open => {}
    :outdated =>
      fail error.conflict("the field has changed since that was proposed", code: "outdated")
    :applied => fail already_applied()
  }
}

fn already_applied() -> error.Error {
  error.conflict("that proposal has been applied", code: "already_applied")
}

fn every_proposal() -> sql.Rows<Proposal> {
  """
    select proposal.*, array(
      select needed.agency from unnest(proposal.needs) needed (agency)
      where proposal.status = 'open' and not exists (
        select 1 from {access.standing_consents()} given
        where given.proposal = proposal.id and given.agency = needed.agency)
      order by needed.agency) as waiting_for
    from {access.proposals()}
    """
}

fn of_field(field: Code) -> sql.Rows<Proposal> { every_proposal().where("field = {field}") }

pub fn find(edit tx: Tx, field: Code, id: Int) -> Proposal {
  tx.find<Proposal>(of_field(field), id)
    else fail error.not_found("that field has no such proposal")
}

fn list_proposals(
  _: SignedIn<Login>,
  edit tx: Tx,
  field: Code,
  paging: Paging,
) -> Page<ProposalView> {
  fields.check_exists(edit tx, field)
  page = tx.page<Proposal>(of_field(field), "id", paging.page())
  Page { items: page.items.map(proposal => proposal.view()), next: page.next }
}

data InField is Json { field: Code, proposal: format.Flat<ProposalView> }

fn list_waiting(editor: Editor, edit tx: Tx, paging: Paging) -> Page<InField> {
  var rows = every_proposal().where("status = 'open'")
  if editor.agency is some(own) { rows = rows.where("{own} = any(waiting_for)") }

  page = tx.page<Proposal>(rows, "id", paging.page())
  Page {
    items: page.items.map(found => InField {
      field: found.field,
      proposal: format.Flat(found.view()),
    }),
    next: page.next,
  }
}

fn show_proposal(_: SignedIn<Login>, edit tx: Tx, field: Code, id: Int) -> ProposalView {
  find(edit tx, field, id).view()
}

type Title = Text where not it.is_empty(), "can't be empty"

data NewProposal is Json {
  title: Title,
  add: List<NewTransfer> = [],
  reschedule: List<Rescheduling> = [],
  remove: List<Id<Transfers>> = [],
}

fn add_proposal(
  editor: Editor,
  edit tx: Tx,
  field: Code,
  new: NewProposal,
) -> Created<ProposalView> {
  (proposed, needs) = judge(edit tx, field, new)

  author = editor.as_author()
  own = access.proposals_of(author, field)
  unapplied = row.required(tx.one<Int>("select count(*) from {own} where status <> 'applied'"))
  if unapplied >= max_unapplied_per_author {
    fail error.conflict(
      "an account may have {max_unapplied_per_author} unapplied proposals on a field",
      code: "over_quota",
    )
  }

  id = row.required(tx.execute_one<Int>("""
    insert into {own} (field, author, title, changes, needs)
    values ({field}, {author.account}, {new.title}, {json.AsText(proposed)}, {needs}::text[])
    returning id
    """))

  Created(find(edit tx, field, id).view())
}

// Returns the entries as changes, and the agencies that have to consent to them. It fails if the
// field that they'd leave breaks a rule.
fn judge(edit tx: Tx, field: Code, new: NewProposal) -> (Changes, List<Text>) {
  named = new.reschedule.map(entry => entry.id) + new.remove
  error.check(
    1 <= new.add.size + named.size <= max_entries,
    "a proposal has 1 to {max_entries} entries in all",
  )
  error.check(Set.of(named).size == named.size, "a transfer is named twice")

  before = network.load(edit tx, field)
  if not named.all(id => before.transfers.any(transfer => transfer.id == id)) {
    fail error.not_found("that field has no such transfer")
  }

  for entry in new.add { transfers.check_ends(edit tx, field, entry) }
  proposed = Changes {
    add: new.add.map(entry => with_new_id(edit tx, entry)),
    reschedule: new.reschedule,
    remove: new.remove,
  }

  after = before.after(proposed)
  after.check_lineage()
  transfers.check_quotas_of(after.transfers)
  (proposed, proposed.receivers(before.transfers).keys())
}

// The id is taken from the transfers' own sequence, so that no other transfer gets it.
fn with_new_id(edit tx: Tx, new: NewTransfer) -> Transfer {
  Transfer {
    id: row.required(tx.execute_one<Id<Transfers>>("select nextval('transfer_id_seq')")),
    sender: new.sender,
    receiver: new.receiver,
    schedule: new.schedule,
    duration_minutes: new.duration_minutes,
  }
}

fn remove_proposal(editor: Editor, edit tx: Tx, field: Code, id: Int) {
  proposal = find(edit tx, field, id)
  own = access.proposals_of(editor.act_as(proposal.author), field)
  if proposal.status is :applied { fail already_applied() }
  tx.must_change("delete from {own} where id = {id}")
}
