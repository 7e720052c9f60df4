// Which consents stand, and what they permit (rule 12 in NOTES.md).
part of access

// What a consent records of its giver. The fingerprint goes in the column `token_hash`, and is a
// stored token's hash or the admin's mark.
pub data Signer { account: Int, fingerprint: List<u8> }

pub fn Editor.signer(self, edit tx: Tx) -> Signer {
  fingerprint = match @login.token {
    :stored(hash) => copy hash[..]
    :admin_setting => hold_admin_mark(edit tx).bytes
  }

  Signer { account: @login.account, fingerprint }
}

// A consent stands while its fingerprint is the last start's mark, or the hash of an account's
// token.
pub fn standing_consents() -> sql.Rows<Consents> {
  Consents.rows()
    .where("""
      (consent.account = {admin_account} and consent.token_hash in (select setting.mark from {AdminSetting.rows()} setting))
      or exists (select 1 from {Accounts.rows()} signer where signer.token_hash = consent.token_hash)
      """)
    .read_only()
}

data Given is Row { agency: Text, account: Int }

// It holds the tokens that gave those consents, so none can lapse until the transaction ends.
pub fn Editor.find_agreement(self, edit tx: Tx, proposal: Int) -> Agreement {
  given = tx.all<Given>("select * from {standing_consents()} where proposal = {proposal}")
  hold_tokens(edit tx, given.map(consent => consent.account))
  if given.any(consent => consent.account == admin_account) { _ = hold_admin_mark(edit tx) }
  Agreement { agencies: given.map(consent => consent.agency) }
}

// The agencies whose consent to one proposal stands.
pub check Agreement { agencies: List<Text> }

pub spec fn Agreement.covers(self, mandate: Mandate) -> Bool { @agencies.has(mandate.agency) }

pub fn Agreement.act_for(self, agency: Str) -> Mandate {
  claim succeeds == @agencies.has(agency)
  claim if succeeds { result.agency == agency }

  if not @agencies.has(agency) {
    fail error.conflict("an agency's consent is missing", code: "not_agreed")
  }

  Mandate { agency }
}
