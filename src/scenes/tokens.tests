// Handing out tokens, and what a token can still do once it has ended (rules 8 and 9).
import sql
import tasks
import server/db { Db }
import server/scenarios { Reply, wait }
import server/test_db
import /src/main { admin_token, restart_with_admin_token, with_server, with_upgrade }
import ./helpers/clients { admin, is_conflict, with_key, with_token }
import ./helpers/requests { add_account, add_agency, add_field, token_path, with_new_token }
import ./helpers/saved { account_named, everything_saved, run_sql }
import ./helpers/setups { join, join_as_source, join_with_copy }
import ./helpers/writes { expect_a_write_for_each_route, writes }

with main

test "only coordinators hand out tokens, and a replaced or revoked token stops working" {
  with_server(() => {
    tax = join("tax")
    expect tax.get("/agencies").status() == 200
    expect tax.post(token_path("tax"), "").status() == 403
    expect tax.post("/accounts", `{"name":"Mari","role":"coordinator"}`).status() == 403
    expect admin().get("/accounts").text_at("items.1.agency") == "tax"

    again = with_new_token("again", account_named("tax"))
    expect tax.get("/agencies").status() == 401 and again.get("/agencies").status() == 200
    expect admin().delete(token_path("tax")).status() == 204
    expect again.get("/agencies").status() == 401
  })
}

test "a coordinator can't outlast their token by asking for a new one as it's revoked" {
  with_server(() => {
    id = add_account("Mari", none)
    mari = with_new_token("Mari", id)
    (_, reply) = tasks.all(
      () => {
        wait(200ms)
        expect admin().delete("/accounts/{id}/token").status() == 204
        expect mari.get("/agencies").status() == 401
      },
      // It's signed in at once, but only runs when its body has come.
      () => mari.with_slow_body(1s).post("/accounts/{id}/token", "\{}"),
    )

    expect reply.status() == 401
    expect test_db.rows("select id from account where token_hash is not null") == []
  })
}

test "the admin's token can't be revoked or replaced, since it's a setting" {
  with_server(() => {
    (tax, mari) = (join("tax"), with_new_token("Mari", add_account("Mari", none)))
    saved = everything_saved()
    for method in ["DELETE", "POST"] {
      for coordinator in [admin(), mari] {
        reply = coordinator.call(method, "/accounts/1/token", "")
        expect is_conflict(reply, "token_is_setting")
        expect reply.contains("change ADMIN_TOKEN") and not reply.body.contains(`"token"`)
      }

      expect tax.call(method, "/accounts/1/token", "").status() == 403
    }

    expect everything_saved() == saved
    expect admin().get("/accounts").int_at("items.size") == 3

    // Any other coordinator's can.
    expect admin().delete(token_path("Mari")).status() == 204
    expect mari.get("/accounts").status() == 401
  })
}

test "a second token that the admin's account was once given ends with the upgrade" {
  rows: List<Sql> = [
    "update account set token_hash = sha256('the-second-token-of-the-admin') where id = 1",
    "insert into agency values ('tax', 'Tax')",
    "insert into account values (2, 'Mari', 'steward', 'tax', sha256('the-token-of-a-steward'))",
  ]

  with_upgrade(:admin_has_no_stored_token, rows, () => {
    expect with_token("Mari", "the-token-of-a-steward").get("/agencies").status() == 200
    expect admin().get("/accounts").status() == 200
    expect with_token("thief", "the-second-token-of-the-admin").get("/agencies").status() == 401

    // Nor can an older server that's still running give it another.
    expect run_sql("update account set token_hash = sha256('another') where id = 1") fails _
    expect run_sql("update account set token_hash = sha256('another') where id = 2") == 1
  })
}

// ## Tokens that end

// Account 1 is the admin's, 2 another coordinator's, and 3 a steward's.
type AccountId = Int where 1 <= it <= 3
type TokenChange = replace(AccountId) | revoke(AccountId) | change_setting

data Issued { account: AccountId, token: Text, has_ended: Bool = false }

// It goes by what the caller is told, and not by which accounts the server ought to refuse.
test "a token signs in until it's said to be revoked or replaced, and never after" (
  changes: [TokenChange; 8],
) {
  with_server(() => {
    _ = (add_agency("tax"), add_account("Mari", none), add_account("Jaan", "tax"))
    var setting: Text = admin_token
    var issued: List<Issued> = [Issued { account: 1, token: setting }]
    for at, change in changes {
      caller = with_token("admin", setting)
      (account, is_done, token): (AccountId, Bool, Text?) = match change {
        :replace(id) => {
          reply = caller.post("/accounts/{id}/token", "")
          (
            id,
            reply.status() == 201,
            if reply.status() == 201 { reply.text_at("token") } else { none },
          )
        }
        :revoke(id) => (id, caller.delete("/accounts/{id}/token").status() == 204, none)
        :change_setting => {
          setting = "{admin_token} {at}"
          restart_with_admin_token(setting)
          (1, true, setting)
        }
      }

      expect is_done or account == 1
      for edit earlier in issued {
        if is_done and earlier.account == account { earlier.has_ended = true }
      }

      if token is some(new) { issued.push(Issued { account, token: new }) }
      for one in issued {
        status = with_token("holder", one.token).get("/agencies").status()
        expect status == if one.has_ended { 401 } else { 200 }
      }
    }
  })
}

test "no route saves a request that was under way when its token was revoked or replaced" {
  ending = each("DELETE", "POST")
  with_server(() => {
    _ = join("tax")
    expect_a_write_for_each_route()

    for write in writes {
      id = add_account("Mari", write.steward_of)
      slow = with_new_token("Mari", id).with_slow_body(1s)
      (saved, reply) = tasks.all(
        () => {
          wait(200ms)
          expect admin().call(ending, "/accounts/{id}/token", "").status() < 300
          everything_saved()
        },
        () => slow.call(write.method, write.path, write.body),
      )

      expect reply.status() == 401 and everything_saved() == saved

      // Only the token was wrong with it.
      again = with_new_token("Mari", id).with_slow_body(1s)
      expect again.call(write.method, write.path, write.body).status() < 300
    }
  })
}

// A write's transaction has begun at both of these, but has only checked its token at the second.
type Stage = beginning | committing

// Holds up each write that has a key for a second, and any write to account 2, which is the one
// that `writes` changes.
fn hold_up_writes(stage: Stage) {
  // This can't use `run_sql`, since its transaction has to stay open.
  with db.Pool = db.new_pool(), Db = test_db.of_scene() {
    db.transaction_no_retry(tx => {
      if stage is :beginning {
        _ = tx.execute_and_count("lock table acted_once in share mode")
      }

      _ = tx.all<Int>("select id from account where id = 2 for no key update")
      wait(1s)
    })
  }
}

// Has each write that saves a key wait for account 2 as it commits.
fn add_commit_trap() {
  _ = run_sql("""
    create function trap() returns trigger language plpgsql as $$
    begin perform from account where id = 2 for share; return null; end $$
    """)
  _ = run_sql("""
    create constraint trigger trap after insert on acted_once initially deferred
    for each row execute function trap()
    """)
}

fn while_held_up<R: Copy + Owned>(
  stage: Stage,
  write: scenarios.Call,
  meanwhile: concurrent fn() -> R,
) -> (Reply, R) {
  (_, reply, result) = tasks.all(
    () => hold_up_writes(stage),
    () => after_waiting(200ms, () => write.send()),
    () => after_waiting(400ms, meanwhile),
  )

  (reply, result)
}

fn after_waiting<R>(time: Duration, step: fn() -> R) -> R {
  wait(time)
  step()
}

test "no route's write is saved after the end of its token is answered, even if it's held up" {
  set_time_limit(120s)
  (ending, stage) = (each("DELETE", "POST"), each(Stage.all))
  with_server(() => {
    _ = join("tax")
    add_commit_trap()
    expect_a_write_for_each_route()

    for write in writes {
      id = add_account("Mari", write.steward_of)
      mari = with_key(with_new_token("Mari", id), "A")
      request = mari.new_request(write.method, write.path, write.body)
      (reply, saved) = while_held_up(stage, request, () => {
        expect admin().call(ending, "/accounts/{id}/token", "").status() < 300
        everything_saved()
      })

      expect everything_saved() == saved
      expect reply.status() < 300 or (reply.status() == 401 and stage is :beginning)

      // The later writes need this one, and a consent has just lapsed with its token.
      if reply.status() == 401 or write.path.contains("/consents/") {
        expect with_new_token("Mari", id).call(write.method, write.path, write.body).status() < 300
      }
    }
  })
}

test "a token's later writes can't keep its revocation waiting" {
  with_server(() => {
    (_, tax) = (join_as_source(), join_with_copy("tax"))
    add_commit_trap()
    request = with_key(tax, "A").new_request("DELETE", "/fields/address/copies/tax", "")
    (first, (revoked, later)) = while_held_up(
      :committing,
      request,
      () => tasks.all(
        () => admin().delete(token_path("tax")),
        () => after_waiting(200ms, () => add_field(tax, "tax", "debt")),
      ),
    )

    expect (first.status(), revoked.status(), later.status()) == (204, 204, 401)
  })
}

test "of two coordinators who revoke each other's tokens at once, one gets 401 and revokes nothing" {
  first = each(0, 1)
  with_server(() => {
    ids = [add_account("Mari", none), add_account("Jaan", none)]
    both = [ids[first], ids[1 - first]].map(id => (id, with_new_token("{id}", id)))
    statuses =
      tasks.map_index(2, i => { both[i].1.delete("/accounts/{both[1 - i].0}/token").status() })

    expect statuses.sorted() == [204, 401]
    for i, status in statuses {
      expect both[i].1.get("/agencies").status() == if status == 204 { 200 } else { 401 }
    }
  })
}
