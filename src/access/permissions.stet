// The callers that a handler can ask for, and what each may do. Only this module can make these
// values, so having one shows that its check has passed.
part of access

// ## Callers

pub check Coordinator {}

pub Coordinator is verbs.Caller<Login> {
  checks = ["account"]
  fn admit(take by: Staff<Login>, _given: (), edit tx: Tx) -> Coordinator {
    _ = by.id.hold_token(edit tx)
    Coordinator {}
  }
}

// A coordinator who may replace or revoke the token of the account in the path.
pub check TokenKeeper { account: Int }

data AccountInPath { id: Int }

// It refuses here, and not in a handler, so that no idempotency key can get an earlier reply.
pub TokenKeeper is verbs.Caller<Login> {
  checks = ["account"]
  fn admit(take by: Staff<Login>, given: AccountInPath, edit tx: Tx) -> TokenKeeper {
    by.id.hold_token_and_seize(edit tx, given.id)
    check_token_is_stored(given.id)
    TokenKeeper { account: given.id }
  }
}

// A caller who wants to change an agency's entries, or to deal with proposals. A coordinator has no
// agency.
pub check Editor { login: Login, role: Role, pub readonly agency: Text? }

pub Editor is verbs.Caller<Login> {
  checks = ["account"]
  fn admit(take by: SignedIn<Login>, _given: (), edit tx: Tx) -> Editor {
    account = by.id.hold_token(edit tx)
    Editor { login: by.id, role: account.role, agency: account.agency }
  }
}

// ## What an editor may do

// Permission to change one agency's entries.
pub check Mandate { agency: Text }

pub fn Editor.act_for(self, agency: Str) -> Mandate {
  claim succeeds == (@role is :coordinator or (@agency is some(own) and own == agency))
  claim if succeeds { result.agency == agency }

  is_allowed = match @role {
    :coordinator => true
    :steward => @agency is some(own) and own == agency
  }

  if not is_allowed { fail error.forbidden("that belongs to another agency") }
  Mandate { agency }
}

// Permission to make, apply and delete one account's proposals.
pub check Authorship { pub readonly account: Int }

pub fn Editor.as_author(self) -> Authorship { Authorship { account: @login.account } }

pub fn Editor.act_as(self, author: Int) -> Authorship {
  claim succeeds == (@role is :coordinator or @login.account == author)
  claim if succeeds { result.account == author }

  if @role is :steward and @login.account != author {
    fail error.forbidden("that is another account's proposal")
  }

  Authorship { account: author }
}
