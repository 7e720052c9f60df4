// Makes a proposal's changes, once the agencies have agreed to them.
import server/db { Tx }
import server/http
import ./access { Agreement, Editor, Login }
import ./changes { Changes }
import ./inputs { Code }
import ./lineage { Link }
import ./network
import ./proposals { ProposalView }
import ./strict_verbs { StrictVerbs }
import ./transfers { Transfer }

pub fn add_routes(edit router: http.Router<Login>) {
  router.change("POST /fields/:field/proposals/:id/apply", apply)
}

fn apply(editor: Editor, edit tx: Tx, field: Code, id: Int) -> ProposalView {
  // The changes are those of the open proposal in the path, and so are the consents.
  claim before make(_, _, proposed, agreed) {
    (any proposals.find(_, of, named) returned found {
      of == field and named == id and found.status is :open and found.changes.value == proposed
    }) and any Editor.find_agreement(_, _, named) returned given { named == id and given == agreed }
  }

  proposal = proposals.find(edit tx, field, id)
  author = editor.act_as(proposal.author)
  proposal.check_open()

  // The quotas needn't be checked again. They were when this was proposed, and it wouldn't be open
  // if the field had changed since.
  agreement = editor.find_agreement(edit tx, id)
  network.change(edit tx, field, (same, changing) => {
    make(edit same, changing, proposal.changes.value, agreement)
  })

  // This comes last, since a trigger has just outdated every proposal that was open.
  tx.must_change(
    "update {access.proposals_of(author, field)} set status = 'applied' where id = {id}"
  )
  proposals.find(edit tx, field, id).view()
}

// Each write is made by its receiver's consent, and fails the transaction if that's missing.
fn make(edit tx: Tx, field: Code, proposed: Changes, agreement: Agreement) {
  claim before access.transfers_to(mandate, _) { agreement.covers(mandate) }

  for id in proposed.remove {
    mandate = agreement.act_for(transfers.ends_of(edit tx, field, id.value).receiver)
    transfers.delete(edit tx, mandate, field, id.value)
  }

  for entry in proposed.reschedule {
    id = entry.id.value
    mandate = agreement.act_for(transfers.ends_of(edit tx, field, id).receiver)
    transfers.update(edit tx, mandate, field, id, entry.schedule, entry.duration_minutes)
  }

  for new in proposed.add {
    Transfer { id, sender, receiver, schedule, duration_minutes } = new
    (mandate, ends) = (agreement.act_for(receiver), Link { sender, receiver })
    tx.execute(transfers.insertion(mandate, field, id, ends, schedule, duration_minutes))
  }
}
