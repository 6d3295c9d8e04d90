// Scenes about what main.stet itself sets up. Those about each other subject are in scenes/.
import tasks
import server/scenarios { PeerResponse, Reply, anonymous, becomes_true, set_peer, wait }
import ./scenes/helpers/requests { add_account }
import ./scenes/helpers/service { with_service }

with scenarios

// ## The size of a request

test "a technician can send the largest body, and gets 413 for a larger one" {
  with_service(() => {
    tom = add_account("tom", "technician").client
    expect tom.post("/racks", `{"name":"R1"}`.pad_end(65_536)).status() == 201
    expect tom.post("/racks", `{"name":"R2"}`.pad_end(65_537)).status() == 413
  })
}

// ## Health

test "the health check fails while the database is cut off, and passes once it's back" {
  with_service(() => {
    expect anonymous().get("/healthz").body == "ok"
    set_peer("sql", :down)
    wait(2s)
    expect anonymous().get("/healthz").status() == 503

    set_peer("sql", :ok)
    expect becomes_true(10s, () => anonymous().get("/healthz").status() == 200)
  })
}

// Three monitors ask at once, and each has to be answered within ten seconds.
fn health() -> List<Reply> {
  began = Clock.monotonic()
  replies = tasks.map_index(3, _ => anonymous().get("/healthz"))
  expect Clock.monotonic() - began < 10s
  replies
}

test "the health check says whether customers can be answered, however the database is lost" {
  fault: PeerResponse = each(:down, :stall, :drop, :slow(1m))
  (lasts, was_busy) = (each(2s, 1m), each(true, false))
  with_service(() => {
    ann = add_account("ann").client
    for _ in 0..2 {
      if was_busy { _ = tasks.map_index(32, _ => ann.get("/blackout")) }
      expect health().all(reply => reply.status() == 200 and reply.body == "ok")

      set_peer("sql", fault)
      wait(lasts)
      for reply in health() {
        expect reply.status() == 503 and reply.body == `{"error":"it can't be done now"}`
      }

      expect ann.get("/blackout").status() >= 500
      set_peer("sql", :ok)
      back_at = Clock.monotonic()
      expect becomes_true(10s, () => health().all(reply => reply.status() == 200))
      expect Clock.monotonic() - back_at < 10s and ann.get("/blackout").status() == 200
      wait(1s)  // While a core asks again, it gives other callers its answer from the last second.
    }
  })
}
