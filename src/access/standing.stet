// Which consents stand, and what they permit (rule 12 in NOTES.md).
part of access

pub data Signer { account: Int, token_hash: List<u8> }

pub fn Editor.signer(self, edit tx: Tx) -> Signer {
  Signer {
    account: @login.account,
    token_hash: if @login.token_hash is some(hash) {
      copy hash[..]
    } else {
      hold_admin_mark(edit tx).hash
    },
  }
}

// Leaves out those whose token has been revoked or replaced.
pub fn standing_consents() -> sql.Rows<Consents> {
  Consents.rows()
    .where("""
      (consent.account = {admin.account} and consent.token_hash in (select setting.mark from {AdminSetting.rows()} setting))
      or exists (select 1 from {Accounts.rows()} signer where signer.token_hash = consent.token_hash)
      """)
    .read_only()
}

data Given is Row { agency: Text, account: Int }

pub fn Editor.find_agreement(self, edit tx: Tx, proposal: Int) -> Agreement {
  given = tx.all<Given>("select * from {standing_consents()} where proposal = {proposal}")
  hold_tokens(edit tx, given.map(consent => consent.account))
  if given.any(consent => consent.account == admin.account) { _ = hold_admin_mark(edit tx) }
  Agreement { agencies: given.map(consent => consent.agency) }
}

// The agencies whose consent to one proposal stands.
pub check Agreement { agencies: List<Text> }

pub spec fn Agreement.covers(self, mandate: Mandate) -> Bool { @agencies.has(mandate.agency) }

pub fn Agreement.act_for(self, agency: Str) -> Mandate {
  claim succeeds == @agencies.has(agency)
  claim if succeeds { result.agency == agency }

  if not @agencies.has(agency) {
    fail error.conflict("an agency's consent is missing", code: "not_agreed")
  }

  Mandate { agency }
}
