// Reads and writes the scene's database directly, and not by way of the server.
import sql
import server/db { Db }
import server/test_db

// Returns how many rows the statement wrote.
pub fn run_sql(statement: sql.Statement) -> Int {
  with db.Pool = db.new_pool(), Db = test_db.of_scene() { db.execute(statement) }
}

// An agency's first steward has its code as their name.
pub fn account_named(name: Str) -> Int {
  [[id]] =
    test_db.rows("select id from account where name = {name}") else panic("one has that name")
  id?.to_int() else panic("an id is a number")
}

// Returns a line for each field, copy and transfer, as `Register.rows` does for the model.
pub fn saved_rows() -> List<Text> {
  rows = test_db.rows("""
    select concat_ws(' ', code, 'from', source) from field
    union all select concat_ws(' ', field, 'at', agency, target_minutes, is_approved::text) from field_copy
    union all select concat_ws(' ', field, 'by', id, sender, receiver, array_to_string(schedule, ','), duration_minutes) from transfer
    """)

  rows.map(row => row[0] else panic("concat_ws gives no null")).sorted()
}

// Returns those lines, and the rows of the agencies, accounts, proposals and consents.
pub fn everything_saved() -> (List<Text>, List<List<Text?>>) {
  (
    saved_rows(),
    test_db.rows("""
      select a::text from account a union select g::text from agency g
      union select p::text from proposal p union select c::text from consent c order by 1
      """),
  )
}

// Rules 3 and 4, asked of the saved rows without the server or the model.
pub fn expect_lineage_holds() {
  expect test_db.rows("""
    with recursive traced (field, agency) as (
      select code, source from field
      union select t.field, t.receiver from transfer t join traced on (traced.field, traced.agency) = (t.field, t.sender))
    (select field, agency from field_copy where is_approved union select field, sender from transfer)
    except select field, agency from traced
    union select field, receiver from transfer join field on (code, source) = (field, receiver)
    """)
    == []
}
