// Starts the real server beside a database, for the tests in other files.
import sql
import server/db { Schema }
import server/test_db
import ./harness

with harness

pub fn with_server(scene: fn()) { test_db.run(main, database.Migrations.steps, scene) }

// The scene starts the server itself, on a database that has these rows.
pub fn with_stopped_server(inserts: [Sql], scene: fn()) {
  test_db.run(main, database.Migrations.steps, autostart: false, inserts: inserts, scene)
}

// A step doesn't show its name, so this says where each is in the list.
pub table Migration        | position: Int {
  rematch_named_lines      | 17
  rematch_large_lumps      | 18
  add_last_credit_note     | 19
  rematch_waiting_lines    | 21
  settle_credited_invoices | 22
  add_deducts_on           | 23
  add_support_use          | 25
}

// The rows are saved by the last build without this migration, and the server then starts on them.
pub fn with_books_saved_before(migration: Migration, inserts: [Sql], scene: fn()) {
  test_db.run(main, database.Migrations.steps[..migration.position], inserts: inserts, scene)
}

test "each migration is at the position that's given for it" {
  (migration, is_included) = (each(Migration.all), each(false, true))
  steps = database.Migrations.steps[..migration.position + if is_included { 1 } else { 0 }]
  test_db.run(main, steps, autostart: false, () => {
    has_run = test_db.rows("select name from st_step").any(row => row[0] == migration.name)
    expect has_run == is_included
  })
}
