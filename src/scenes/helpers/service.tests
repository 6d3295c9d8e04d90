// Runs the real service beside an empty database, on a simulated network and clock. It also has the
// checks that scenes of every subject share.
import tasks
import server/db { Schema }
import server/scenarios { Reply, set_peer, wait }
import server/test_db
import /src/database
import /src/main
import ./requests { admin_token }

pub fn with_service(scene: fn()) {
  test_db.run(main.main, database.Migrations.steps, settings: ["ADMIN_TOKEN={admin_token}"], scene)
}

// Every row of the register's tables. A request "changes nothing" if these are the same after it.
pub fn all_rows(but_strip: Int = 0) -> List<List<Text?>> {
  test_db.rows("""
    select account::text from account union all select supply::text from supply
    union all select rack::text from rack
    union all select strip::text from strip where id <> {but_strip}
    union all select outlet::text from outlet
    union all select server::text from server union all select cord::text from cord
    union all select work_order::text from work_order union all select work_step::text from work_step
    order by 1
    """)
}

// Expects a 409 that changes nothing.
pub fn expect_refused(code: Str, request: fn() -> Reply) {
  rows = all_rows()
  reply = request()
  expect reply.status() == 409 and reply.text_at("code") == code
  expect all_rows() == rows
}

// `message` is the whole `error`. Without a `code`, the reply mustn't have one.
pub fn expect_error(reply: Reply, status: Int, message: Str, code: Str? = none) {
  expect reply.status() == status and reply.text_at("error") == message
  sent = if reply.contains(`"code":`) { reply.text_at("code") } else { none }
  expect sent == code
}

// Sends two requests together, and returns their replies in the order given. The test runs once
// with a fast database. It runs again with a slow one, so that the two transactions overlap, for
// each of several head starts.
pub fn at_once(first: concurrent fn() -> Reply, second: concurrent fn() -> Reply) -> List<Reply> {
  var starts = [0ms, 0ms]
  if each(false, true) {
    set_peer("sql", :slow(10ms))
    head_start = each(0ms, 15ms, 25ms, 45ms, 65ms)
    if head_start > 0ms { starts[each(0, 1)] = head_start }
  }

  tasks.map_index(2, at => {
    wait(starts[at])
    if at == 0 { first() } else { second() }
  })
}

// The `code` of each reply that's a 409, and the status of any other that wasn't accepted.
pub fn refusals(replies: [Reply]) -> List<Text> {
  replies
    .filter(reply => reply.status() is not 200 | 201 | 204)
    .map(reply => if reply.status() == 409 { reply.text_at("code") } else { "{reply.status()}" })
}

// Expects one of the two to have been accepted, and the other to have got 409.
pub fn expect_one_accepted(replies: [Reply]) {
  expect replies.map(reply => reply.status()).sorted() is [200 | 201, 409]
}
