// Each agency's consent to a proposal that would change its transfers.
import error
import server/db { Tx }
import server/http
import ./access { Editor, Login }
import ./inputs { Code }
import ./proposals
import ./strict_verbs { StrictVerbs }

pub fn add_routes(edit router: http.Router<Login>) {
  router.change("PUT /fields/:field/proposals/:id/consents/:agency", give)
  router.change("DELETE /fields/:field/proposals/:id/consents/:agency", withdraw)
}

fn give(editor: Editor, edit tx: Tx, field: Code, id: Int, agency: Code) {
  own = access.consents_of(editor.act_for(agency))
  check_is_asked(edit tx, field, id, agency)

  signer = editor.signer(edit tx)
  tx.execute("""
    insert into {own} (proposal, agency, account, token_hash)
    values ({id}, {agency}, {signer.account}, {signer.fingerprint})
    on conflict (proposal, agency) do update
    set account = excluded.account, token_hash = excluded.token_hash
    """)
}

fn withdraw(editor: Editor, edit tx: Tx, field: Code, id: Int, agency: Code) {
  own = access.consents_of(editor.act_for(agency))
  check_is_asked(edit tx, field, id, agency)
  tx.execute("delete from {own} where proposal = {id}")
}

fn check_is_asked(edit tx: Tx, field: Code, id: Int, agency: Code) {
  proposal = proposals.find(edit tx, field, id)
  if not proposal.needs.has(agency) { fail error.not_found("that agency's consent isn't needed") }
  proposal.check_open()
}
