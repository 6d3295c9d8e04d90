// Runs the real service beside an empty database, on a simulated network and clock, and looks at
// what it has saved.
import server/db { Schema }
import server/scenarios { Reply }
import server/test_db
import /src/database
import /src/main
import ./requests { admin_token }

pub fn with_service(scene: fn()) {
  test_db.run(main.main, database.Migrations.steps, settings: ["ADMIN_TOKEN={admin_token}"], scene)
}

// Every row of the register's tables. A request "changes nothing" if these are the same after it.
pub fn all_rows(but_strip: Int = 0) -> List<List<Text?>> {
  test_db.rows("""
    select account::text from account union all select supply::text from supply
    union all select rack::text from rack
    union all select strip::text from strip where id <> {but_strip}
    union all select outlet::text from outlet
    union all select server::text from server union all select cord::text from cord
    union all select work_order::text from work_order union all select work_step::text from work_step
    order by 1
    """)
}

// Expects a 409 that changes nothing.
pub fn expect_refused(code: Str, request: fn() -> Reply) {
  rows = all_rows()
  reply = request()
  expect reply.status() == 409 and reply.text_at("code") == code
  expect all_rows() == rows
}
