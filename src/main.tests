// Starts the server for the tests in src/scenes/.
import sql
import server/db { Schema }
import server/test_db

// Runs the real server beside an empty database. Its clock starts on 2027-03-01.
pub fn with_server(scene: fn()) { test_db.run(main, database.Migrations.steps, scene) }

// Each of these had run so many of the migrations in src/database.stet, and stored a row for each
// day's use. The comments name the first migration that it lacks.
pub table EarlierBuild  | migrations: Size {
  before_answer_numbers | 11  // add_contract_is_deleted, just before add_decision_answer_number
  before_leave_days     | 14  // add_review_leave_days
  before_seat_lists     | 15  // add_contract_has_seat_list
}

// Starts today's server on the database of an earlier build, which had stored `rows`.
pub fn after_upgrade(build: EarlierBuild, rows: Sql, scene: fn()) {
  test_db.run(main, database.Migrations.steps[..build.migrations], inserts: [rows], scene)
}
