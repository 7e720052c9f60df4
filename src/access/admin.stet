// The first coordinator, whose token is the setting ADMIN_TOKEN and is never stored.
part of access

// The first coordinator, whom a migration adds.
const admin = Login { account: 1, token_hash: none }

// What a consent has in place of a token's hash, if it was given with ADMIN_TOKEN.
pub type AdminMark { hash: List<u8> }

pub fn AdminMark.of(admin_token: keys.Key) -> AdminMark {
  if Keys.derive(admin_token, "consents") is :ok(key) and Keys.sign(key, "admin") is :ok(hash) {
    return AdminMark { hash }
  }

  fail config.invalid("ADMIN_TOKEN", "no key could be derived from it")
}
