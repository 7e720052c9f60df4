// Which account a request's token belongs to.
part of access

// In order of rank, since the library knows a role by its number.
pub type Role = steward | coordinator
pub Role is Json
pub Role is Row

// The account that a request signed in to, and by which token.
pub type Login { account: Int, token: Token }

type Token = admin_setting | stored(hash: [u8; 32])

fn account_id(login: Login) -> Text { "{login.account}" }

data Account is Row { id: Int, role: Role, agency: Text? }

pub fn sign_in(request: http.SignInRequest, admin_token: AdminToken) -> auth.SignIn<Login> {
  proof = auth.verify_key("ADMIN_TOKEN", request.bearer(), admin_token.key) catch e {
    return auth.key_unavailable(e)
  }

  if proof is not none {
    admin = Login { account: admin_account, token: :admin_setting }
    return auth.by_proof_lookup_with_id(
      proof,
      _ => :found(admin, Int(Role.coordinator)),
      account_id,
    )
  }

  auth.by_hash_with_id(request.bearer(), hash => {
    owner = Accounts.whole().find_by_token<Account>("token_hash", hash) else return :unknown
    :found(Login { account: owner.id, token: :stored(hash) }, Int(owner.role))
  }, account_id)
}
