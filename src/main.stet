// Follows the scheduled copies between government registers, to predict when a correction reaches
// each agency. Any number of servers can share the database. NOTES.md lists the rules that must
// always hold, and README.md says what checks each one.

import cores
import settings
import system
import server/config
import server/db { Db, Tx }
import server/http
import ./access { AdminToken, Login, Role }
import ./accounts
import ./agencies
import ./applying
import ./consents
import ./copies
import ./database
import ./fields
import ./findings
import ./forecasts
import ./network
import ./previews
import ./proposals
import ./transfers

// A field's source, copies and transfers only change by way of the function that checks its
// lineage.
claim before access.copies_of(_, field) inside network.change { is_being_changed(field) }
claim before access.copies_to_approve(_, field) inside network.change { is_being_changed(field) }
claim before access.transfers_to(_, field) inside network.change { is_being_changed(field) }
claim before access.field_to_hand_over(_, field) inside network.change { is_being_changed(field) }

claim before access.transfers_to_hand_over(_, field) inside network.change {
  is_being_changed(field)
}

// `network.change` has looked for this field and no other, and has yet to check its lineage.
spec fn is_being_changed(field: Str) -> Bool {
  fields.check_exists(code: field) returned _
    and fields.check_exists.calls.size == 1
    and network.source_of never called
    and network.check_lineage never called
}

fn add_routes(edit router: http.Router<Login>) {
  agencies.add_routes(edit router)
  accounts.add_routes(edit router)
  fields.add_routes(edit router)
  copies.add_routes(edit router)
  transfers.add_routes(edit router)
  proposals.add_routes(edit router)
  consents.add_routes(edit router)
  applying.add_routes(edit router)

  // Following a large field can take seconds, so these give way to other requests. They have a time
  // limit, since with `slow` one whose work ends just at the CPU limit can get a 500.
  router.with(http.Options { time_limit: 30s }, group => {
    forecasts.add_routes(edit group)
    findings.add_routes(edit group)
    previews.add_routes(edit group)
  })

  router.health("/healthz", () => true)
}

// HOSTS lists the names that the server answers to, and DATABASE_URL names the database.
fn main() {
  system.private_file_modes()  // so that this machine's other users can't read what it saves
  host = settings.host("HOST") else "127.0.0.1"
  port = settings.port("PORT") else 8080
  admin_token = AdminToken.from_settings()

  // A body has room for a schedule that names every minute of the week.
  http_config = http.Config { max_body: 262_144, staff_role: Int(Role.coordinator) }

  // Check the settings first, since a migration can't be undone.
  http_config.validate(host)

  // Transactions behave as if they ran one at a time, across all copies of the server. So what a
  // handler has checked is still true when it commits.
  var opened = db.open_from_settings(db.all_serializable())
  opened.migrate<database.Migrations>()
  start = with Db = opened {
    db.transaction(tx => access.record_start(edit tx, admin_token.mark))
  }

  // Up to four cores serve requests. They share what's created above, and the database's
  // connections. Each has its own copy of anything that's created inside this call
  // (`stet doc SERVICE.cores`).
  cores.each(config.core_count(port), _ => {
    with Db = opened, settings.Given = settings.give(admin_token.mark) {
      http.serve(
        host,
        port,
        http_config,
        request => access.sign_in(request, admin_token),
        http.json_errors,
        add_routes,
      )
    }
  }) catch e {
    with Db = opened {
      db.transaction(tx => access.record_failed_start(edit tx, start))
    }

    fail e
  }
}
