// The setting ADMIN_TOKEN, and what becomes of the admin's consents when it changes.
import net
import server/scenarios { TestClient, kill, start, wait }
import /src/main { admin_token, restart_with_admin_token, set_admin_token, with_server }
import ./helpers/clients { admin, is_conflict, with_token }
import ./helpers/requests { apply, consent, path_of, waiting_for }
import ./helpers/saved { run_sql }
import ./helpers/setups { Stewards, add_late_health, propose_earlier }

with main

test "the server only starts with an ADMIN_TOKEN of 16 bytes or more" {
  with_server(() => {
    kill()
    set_admin_token(each(none, some("only 15 letters")))
    refused = scenarios.start_command("")
    expect refused.wait_for_exit(1m) == 2 and refused.stderr().contains("ADMIN_TOKEN")

    restart_with_admin_token("a".repeat(16))
    expect with_token("admin", "a".repeat(16)).get("/accounts").status() == 200
  })
}

test "a consent by the admin outlasts a restart, and lapses for good when ADMIN_TOKEN changes" {
  with_server(() => {
    Stewards { tax, health, police: _ } = add_late_health()
    (by_admin, by_steward) = (propose_earlier(health), propose_earlier(health))
    _ = (consent(admin(), by_admin, "tax"), consent(tax, by_steward, "tax"))
    kill()
    start([])
    expect waiting_for(by_admin) == "[]" and waiting_for(by_steward) == "[]"

    restart_with_admin_token("another token for the admin")
    expect tax.get(path_of(by_admin)).json_at("waiting_for") == `["tax"]`
    restart_with_admin_token(admin_token)
    expect waiting_for(by_admin) == `["tax"]` and waiting_for(by_steward) == "[]"

    // Nor does one count that a server with another setting saves after this one has started.
    _ = consent(admin(), by_admin, "tax")
    expect run_sql("update consent set token_hash = sha256('another') where account = 1") == 1
    expect waiting_for(by_admin) == `["tax"]`
  })
}

// ## Servers with different settings

data Server { process: scenarios.HostProcess, port: net.Port, setting: Text }

// Starts another server on the same database. It exits if the port is taken.
fn start_server(port: net.Port, setting: Str) -> Server {
  set_admin_token(setting)
  process = scenarios.start_command("PORT={port}")
  wait(1s)
  Server { process, port, setting }
}

fn Server.admin(self) -> TestClient { with_token("admin", @setting).with_port(@port) }

fn Server.stop(self) {
  @process.signal(:kill)
  expect @process.wait_for_exit(10s) is not none
}

test "a consent that's sent to the old server of a rolling change doesn't come back with its token" {
  with_server(() => {
    tax = add_late_health().tax
    (proposal, at_second) = (propose_earlier(tax), tax.with_port(9001))
    kill()
    first = start_server(9000, admin_token)
    var second = start_server(9001, "another token for the admin")
    expect is_conflict(consent(first.admin(), proposal, "tax"), "old_setting")
    first.stop()
    expect is_conflict(apply(at_second, proposal), "not_agreed")

    second.stop()
    second = start_server(9001, admin_token)
    expect at_second.get(path_of(proposal)).json_at("waiting_for") == `["tax"]`
    expect is_conflict(apply(at_second, proposal), "not_agreed")

    expect consent(second.admin(), proposal, "tax").status() == 204
    second.stop()
    _ = start_server(9001, admin_token)
    expect apply(at_second, proposal).status() == 200
  })
}

test "if a change is called off, the new token's consent stands until the old server restarts" {
  with_server(() => {
    tax = add_late_health().tax
    proposal = propose_earlier(tax)
    second = start_server(9001, "another token for the admin")
    expect consent(second.admin(), proposal, "tax").status() == 204
    second.stop()

    expect waiting_for(proposal) == "[]" and is_conflict(apply(tax, proposal), "old_setting")
    expect is_conflict(consent(admin(), proposal, "tax"), "old_setting")

    restart_with_admin_token(admin_token)
    expect waiting_for(proposal) == `["tax"]` and is_conflict(apply(tax, proposal), "not_agreed")
  })
}

test "a consent that a failed start has ended can be given again, and then outlasts a restart" {
  with_server(() => {
    tax = add_late_health().tax
    proposal = propose_earlier(tax)
    _ = consent(admin(), proposal, "tax")
    expect start_server(scenarios.port, "another token for the admin").process.wait_for_exit(1m)
      == 1
    expect waiting_for(proposal) == `["tax"]`

    expect consent(admin(), proposal, "tax").status() == 204
    restart_with_admin_token(admin_token)
    expect apply(tax, proposal).status() == 200
  })
}

test "a consent by the admin outlasts the first start that's recorded, if that has its setting" {
  setting = each(admin_token, "another token for the admin")
  with_server(() => {
    proposal = propose_earlier(add_late_health().tax)
    _ = consent(admin(), proposal, "tax")
    expect run_sql("update admin_setting set number = 0, mark = null") == 1
    for token in [setting, admin_token] { restart_with_admin_token(token) }
    expect waiting_for(proposal) == if setting == admin_token { "[]" } else { `["tax"]` }
  })
}

type Slot = Int where 0 <= it <= 1
type AdminToken = a | b

// A server that's running in the slot is restarted, or has its port asked for by another.
type Operation = consent(Slot) | restart(Slot, AdminToken) | stop(Slot) | clash(Slot, AdminToken)

fn AdminToken.setting(self) -> Text { "{admin_token} {@name}" }

test "whatever servers start and stop, a consent that any has called lapsed stays so" (
  operations: [Operation; 12],
) {
  set_time_limit(120s)
  with_server(() => {
    proposal = propose_earlier(add_late_health().tax)
    kill()
    var servers = Map<Slot, Server>(), latest = AdminToken.b.setting()
    servers[0] = start_server(9000, AdminToken.a.setting())
    servers[1] = start_server(9001, latest)

    var giver: Text = "", has_lapsed = true, may_lapse = true
    for operation in operations {
      match operation {
        :consent(slot) => if servers.get(slot) is some(server) {
          status = consent(server.admin(), proposal, "tax").status()
          expect status == 204 or (status == 409 and server.setting != latest)
          if status == 204 {
            (giver, has_lapsed, may_lapse) = (server.setting, false, false)
          }
        }
        :restart(slot, token) => {
          if servers.get(slot) is some(server) { server.stop() }
          latest = token.setting()
          servers[slot] = start_server(if slot == 0 { 9000 } else { 9001 }, latest)
          if latest != giver { may_lapse = true }
        }
        :stop(slot) => if servers.swap_remove(slot) is some(server) { server.stop() }
        :clash(slot, token) => if servers.get(slot) is some(server) {
          expect start_server(server.port, token.setting()).process.wait_for_exit(1m) == 1
          if token.setting() != giver { may_lapse = true }
        }
      }

      views = servers.map((_, server) => server.admin().get(path_of(proposal)))
      if views.any(view => view.json_at("waiting_for") != "[]") { has_lapsed = true }
      if has_lapsed {
        expect may_lapse and views.all(view => view.json_at("waiting_for") == `["tax"]`)
      }
    }

    for _, server in servers {
      is_applied = apply(server.admin(), proposal).status() == 200
      expect is_applied == (not has_lapsed and server.setting == giver)
      if is_applied { break }
    }
  })
}
