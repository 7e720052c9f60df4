// The first coordinator, whose token is the setting ADMIN_TOKEN and is never stored.
part of access

// A migration adds this account.
const admin_account = 1

// This server's ADMIN_TOKEN.
pub type AdminToken { key: keys.Key, pub readonly mark: AdminMark }

// Tells one ADMIN_TOKEN from another in the database, as a hash does for a stored token.
pub type AdminMark { bytes: List<u8> }

pub fn AdminToken.from_settings() -> AdminToken {
  key = Keys.get("ADMIN_TOKEN") else fail config.invalid("ADMIN_TOKEN", "it isn't set")
  if not keys.has_min_size(key, 16) {
    fail config.invalid("ADMIN_TOKEN", "it's under 16 bytes, so it could be guessed")
  }

  AdminToken { key, mark: AdminMark.of(key) }
}

fn AdminMark.of(token: keys.Key) -> AdminMark {
  if Keys.derive(token, "consents") is :ok(key) and Keys.sign(key, "admin") is :ok(bytes) {
    return AdminMark { bytes }
  }

  fail config.invalid("ADMIN_TOKEN", "no key could be derived from it")
}

// No request can revoke or replace a setting.
fn check_token_is_stored(account: Int) {
  if account == admin_account {
    fail error.conflict(
      "that account's token is a setting, so change ADMIN_TOKEN and restart every server",
      code: "token_is_setting",
    )
  }
}
