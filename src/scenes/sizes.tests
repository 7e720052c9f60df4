// How large a code, a name, a duration and a page may be. Each quota is tried with its own subject,
// or by a script in test/.
import json
import /src/main { with_server }
import ./helpers/bodies { daily }
import ./helpers/clients { admin }
import ./helpers/requests { add_agency, add_field, put_timing }
import ./helpers/saved { run_sql }
import ./helpers/setups { add_late_health }

with main

test "a code may have 64 letters, a name 200 characters and a duration 4 weeks" {
  with_server(() => {
    _ = add_late_health()
    for (extra, status) in [(0, 201), (1, 400)] {
      expect add_agency("a".repeat(64 + extra)).status() == status
      named = json.object().put("code", "named-{extra}").put("name", "õ".repeat(200 + extra))
      expect admin().post("/agencies", named.finish()).status() == status
    }

    expect put_timing(1, daily("02:00"), 40_320).status() == 200
    expect put_timing(1, daily("02:00"), 40_321).status() == 400
  })
}

test "a page has at most 100 items, or the findings of 10 fields" {
  with_server(() => {
    _ = add_late_health()
    _ = run_sql("insert into agency select 'a' || n, 'An agency' from generate_series(1, 100) n")
    for n in 0..10 { expect add_field(admin(), "tax", "f{n}").status() == 201 }

    for (list, size) in [("/agencies", 100), ("/findings", 10)] {
      page = admin().get(list)
      expect page.int_at("items.size") == size and page.json_at("next") != "null"
      expect admin().get("{list}?limit={size + 1}").status() == 400
    }

    expect admin().get("/fields/address/findings?weeks=4&weeks=5").status() == 400
  })
}
