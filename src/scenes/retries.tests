// Writes that are repeated with their idempotency key (rule 10).
import sql
import tasks
import server/scenarios { Reply, kill, start }
import server/test_db
import /src/main { with_server, with_upgrade }
import ./helpers/bodies { timing_body }
import ./helpers/clients { admin, is_conflict, with_key }
import ./helpers/requests {
  add_field, add_steward, add_transfer, copies_listed, forecast, hand_over, put_copy, source_of,
  token_path, with_new_token,
}
import ./helpers/saved { account_named, everything_saved, saved_rows }
import ./helpers/setups { add_late_health, join, join_as_source, join_with_copy }
import ./helpers/writes { Write, expect_a_write_for_each_route, writes }

with main

test "a retry doesn't add a transfer twice, even if a reply is lost" {
  with_server(() => {
    (_, tax) = (join_as_source(), join_with_copy("tax").with_header("idempotency-key", "k"))
    _ = simulate(only: [:lost_reply], () => add_transfer(tax, "business", "tax"))
    expect add_transfer(tax, "business", "tax").status() == 201
    expect tax.get("/fields/address/transfers").int_at("items.size") == 1
  })
}

test "only a repeat is marked as already done" {
  with_server(() => {
    tax = with_key(add_late_health().tax, "A")
    (first, again) = (put_copy(tax, "tax", 90), put_copy(tax, "tax", 90))
    expect first.status() == 200 and not first.contains("x-already-done")
    expect again.status() == 200 and again.body == first.body and again.contains("x-already-done")
  })
}

test "a late retry doesn't undo a newer target, or bring a removed copy back" {
  with_server(() => {
    (_, tax) = (join_as_source(), join("tax"))
    first = put_copy(with_key(tax, "A"), "tax", 1440)
    expect first.int_at("target_minutes") == 1440
    expect add_transfer(tax, "business", "tax", ["tue 02:00"], 30).status() == 201
    expect put_copy(with_key(tax, "B"), "tax", 60).status() == 200

    late = put_copy(with_key(tax, "A"), "tax", 1440)
    expect late.status() == 200 and late.body == first.body
    expect copies_listed() == `[{"agency":"tax","target_minutes":60,"is_approved":false}]`
    foreseen = forecast("2027-03-01T09:00:00Z")
    expect foreseen.int_at("copies.0.delay_minutes") == 930
    expect foreseen.json_at("copies.0.meets_target") == "false"

    expect is_conflict(put_copy(with_key(tax, "A"), "tax", 5), "key_reused")
    expect copies_listed() == `[{"agency":"tax","target_minutes":60,"is_approved":false}]`

    expect tax.delete("/fields/address/copies/tax").status() == 204
    later = put_copy(with_key(tax, "A"), "tax", 1440)
    expect later.status() == 200 and later.body == first.body
    expect copies_listed() == "[]"

    // With no key, each one takes effect.
    for target in [1440, 60, 1440] { expect put_copy(tax, "tax", target).status() == 200 }
    expect copies_listed() == `[{"agency":"tax","target_minutes":1440,"is_approved":false}]`
  })
}

test "a retry isn't shown a removed field, whoever has registered its code since" {
  heir = each("police", "tax")
  with_server(() => {
    (tax, _, _) = (with_key(join("tax"), "A"), join("police"), join("registry"))
    coordinator = with_key(admin(), "B")
    expect add_field(tax, "tax", "phone").status() == 201
    expect hand_over(coordinator, field: "phone").status() == 200
    expect admin().delete("/fields/phone").status() == 204
    expect add_field(with_key(add_steward(heir, "Mari"), "C"), heir, "phone").status() == 201

    expect is_conflict(add_field(tax, "tax", "phone"), "already_done")
    expect is_conflict(hand_over(coordinator, field: "phone"), "already_done")
    expect source_of("phone") == heir
  })
}

test "a field from before fields had ids is told from a later one with its code" {
  rows: List<Sql> = [
    "insert into agency values ('tax', 'Tax'), ('registry', 'Registry')",
    "insert into field values ('address', 'Address', 'tax')",
  ]

  with_upgrade(:add_field_id, rows, () => {
    retrying = with_key(admin(), "A")
    for _ in 0..2 { expect hand_over(retrying).status() == 200 }
    expect test_db.rows("select code from field where id <> code") == []

    expect admin().delete("/fields/address").status() == 204
    expect add_field(admin(), "registry").status() == 201
    expect is_conflict(hand_over(retrying), "already_done")
  })
}

test "a repeated revocation gets its first 204, and doesn't end a token handed out since" {
  with_server(() => {
    (tax, revoking) = (join("tax"), with_key(admin(), "K"))
    expect revoking.delete(token_path("tax")).status() == 204
    again = with_new_token("again", account_named("tax"))

    expect revoking.delete(token_path("tax")).status() == 204
    expect tax.get("/agencies").status() == 401 and again.get("/agencies").status() == 200
  })
}

// Each write is repeated after every later one, and those include the ones that undo it.
test "no route takes a repeat as a new write, except to hand out a token" {
  with_server(() => {
    _ = join("tax")
    expect_a_write_for_each_route()

    var firsts = List<Reply>()
    for latest in writes {
      firsts.push(latest.send_with_key("key-{firsts.size}"))
      for at, first in firsts {
        (write, saved) = (writes[at], everything_saved())
        again = write.send_with_key("key-{at}")
        expect first.status() < 300
        if write.method == "POST" and write.path.ends_with("/token") {
          expect again.text_at("token") != first.text_at("token")
          continue
        }

        if write.shows_removed_row(first) {
          expect is_conflict(again, "already_done")
        } else {
          expect (again.status(), again.body) == (first.status(), first.body)
        }

        different = Write { ..write, body: "{write.body} " }
        expect is_conflict(different.send_with_key("key-{at}"), "key_reused")
        expect everything_saved() == saved
      }
    }
  })
}

test "no route's repeat takes a new row for a removed one that had the same names" {
  with_server(() => {
    _ = join("tax")
    expect_a_write_for_each_route()
    firsts = List.filled_by(writes.size, at => writes[at].send_with_key("key-{at}"))
    is_gone = List.filled_by(writes.size, at => writes[at].shows_removed_row(firsts[at]))

    // The field is made again, and gets transfer 2 and proposals 3 and 4.
    for write in writes.filter(one => one.path.starts_with("/fields")) {
      path = write.path
        .replace("transfers/1", "transfers/2")
        .replace("proposals/1", "proposals/3")
        .replace("proposals/2", "proposals/4")
      body = write.body.replace("[1]", "[2]").replace(`"id":1`, `"id":2`)
      expect admin().call(write.method, path, body).status() < 300
      for at, earlier in writes {
        if is_gone[at] {
          expect is_conflict(earlier.send_with_key("key-{at}"), "already_done")
        }
      }
    }
  })
}

fn Write.send_with_key(self, key: Str) -> Reply {
  with_key(admin(), key).call(@method, @path, @body)
}

// Whether its reply had a field, a transfer or a proposal that isn't there any more.
fn Write.shows_removed_row(self, reply: Reply) -> Bool {
  if @path == "/fields" or @path.ends_with("/source") {
    return test_db.rows("select code from field") == []
  }

  if @method == "POST" and @path.contains("/proposals") {
    return test_db.rows("select id from proposal where id = {reply.int_at("id")}") == []
  }

  @method != "DELETE"
    and @path.contains("/transfers")
    and test_db.rows("select id from transfer") == []
}

test "a copy's key lasts for a day as a transfer's does, through a restart and repeats at once" {
  with_server(() => {
    (_, tax) = (join_as_source(), join_with_copy("tax"))
    _ = add_transfer(tax, "business", "tax")
    (path, older, newer) = each(
      ("/fields/address/copies/tax", `{"target_minutes":90}`, `{"target_minutes":60}`),
      (
        "/fields/address/transfers/1",
        timing_body(["tue 12:00"], 90),
        timing_body(["tue 12:00"], 60),
      ),
    )

    retrying = with_key(tax, "A")
    twins = tasks.map_index(3, _ => retrying.put(path, older))
    expect twins.all(twin => twin.status() == 200 and twin.body == twins[0].body)
    with_older = saved_rows()
    expect tax.put(path, newer).status() == 200
    with_newer = saved_rows()

    kill()
    start([])
    scenarios.move_clock(24h - 1m)
    expect retrying.put(path, older).body == twins[0].body and saved_rows() == with_newer

    scenarios.move_clock(2m)
    expect retrying.put(path, older).status() == 200 and saved_rows() == with_older
  })
}
