// Scenes in which callers ask which servers an outage or a blackout would stop.
import server/scenarios { TestClient }
import ./helpers/requests {
  Account, add_account, add_rack, add_supply, admin, names_in, post_server, post_strip,
}
import ./helpers/service { with_service }
import ./helpers/sites { add_mixed_site, strip_a1, strip_a2, strip_b1, supply_a, supply_b }

with scenarios

test "a server stops when every one of its cords loses power" {
  with_service(() => {
    (site, bo) = (add_mixed_site(), add_account("bo"))
    _ = site.post_server("on a", [(strip_a1, 1)])
    _ = site.post_server("twice on a", [(strip_a1, 2), (strip_a2, 1)])
    _ = site.post_server("on both", [(strip_a1, 3), (strip_b1, 1)])
    _ = site.post_server("on b", [(strip_b1, 2)])
    _ = post_server("bo's", bo.id, site.rack, [(strip_b1, 3)])

    ann = site.ann.client
    expect names_in(ann.get("/supplies/{supply_a}/outage")) == ["on a", "twice on a"]
    expect names_in(ann.get("/supplies/{supply_b}/outage")) == ["on b"]
    expect names_in(ann.get("/supplies/{add_supply("C")}/outage")).is_empty()
    expect ann.get("/supplies/99/outage").status() == 404
    expect names_in(bo.client.get("/supplies/{supply_a}/outage")).is_empty()
    expect names_in(admin().get("/supplies/{supply_b}/outage")) == ["on b", "bo's"]

    next = ann.get("/supplies/{supply_a}/outage?limit=1").text_at("next")
    expect names_in(ann.get("/supplies/{supply_a}/outage?after={next}")) == ["twice on a"]

    expect names_in(ann.get("/blackout")) == ["on b"]
    _ = admin().patch("/supplies/{supply_a}", `{"has_generator":false}`)
    expect names_in(ann.get("/blackout")) == ["on a", "twice on a", "on both", "on b"]
  })
}

// Follows a list to its last page.
fn all_names(client: TestClient, path: Str, limit: Int) -> List<Text> {
  var names = List<Text>(), after = ""
  loop {
    page = client.get("{path}?limit={limit}&after={after}")
    names.append(names_in(page))
    if not page.contains(`"next"`) { return names }
    after = page.text_at("next")
  }
}

// `feeds` has the position of each cord's supply.
data Wired { name: Text, customer_id: Int, feeds: List<Int> }

// Every way to share up to four cords among three supplies, and some ways to share all eight.
fn every_wiring() -> List<List<Int>> {
  var wirings: List<List<Int>> = [[0; 8], [0, 0, 0, 0, 0, 0, 0, 1], [1, 0, 0, 0, 0, 0, 0, 0]]
  for code in 1..125 {
    counts = [code % 5, code / 5 % 5, code / 25]
    if counts.sum() <= 4 {
      wirings.push([0, 1, 2].flat_map(at => List.filled(counts[at], at)))
    }
  }

  wirings
}

// Gives each customer a server of each wiring. The racks are used in turn, and have two strips on
// each supply.
fn add_every_wiring(customers: [Account], supplies: [Int]) -> List<Wired> {
  racks = ["R1", "R2"].map(name => add_rack(name))
  outlets = `[{"plug":"c14","count":128}]`
  strips = racks.map(
    rack => List.filled_by(
      6,
      at => post_strip("s{at}", rack, supplies[at / 2], 100_000, outlets).int_at("id"),
    )
  )

  var wired = List<Wired>(), used = Map<Int, Int>()
  for feeds in every_wiring() {
    for customer in customers {
      (name, rack) = ("server {wired.size}", wired.size % 2)
      var cords = List<(Int, Int)>()
      for at, feed in feeds {
        strip = strips[rack][2 * feed + at % 2]
        used.increment(strip)
        cords.push((strip, used[strip]))
      }

      expect post_server(name, customer.id, racks[rack], cords).status() == 201
      wired.push(Wired { name, customer_id: customer.id, feeds })
    }
  }

  wired
}

test "each caller is told just which servers would stop, for every small wiring and every page" {
  set_time_limit(5m)
  with_service(() => {
    customers = [add_account("ann"), add_account("bo"), add_account("cy")]
    supplies = [add_supply("A"), add_supply("B"), add_supply("C")]
    wired = add_every_wiring(customers, supplies)
    expect wired.size > 100
    views = [(admin(), 100, wired)] + customers.map(
      customer => (customer.client, 3, wired.filter(server => server.customer_id == customer.id))
    )

    // Bit n says whether supply n has a generator.
    for generators in 0..8 {
      for at, supply in supplies {
        body = "\{\"has_generator\":{(generators >> at) & 1 == 1}}"
        expect admin().patch("/supplies/{supply}", body).status() == 200
      }

      for (client, limit, own) in views {
        dark = own.filter(server => server.feeds.all(at => (generators >> at) & 1 == 0))
        expect all_names(client, "/blackout", limit) == dark.map(server => server.name)
        for failed, supply in supplies {
          stopped = own.filter(server => server.feeds.all(at => at == failed))
          expect all_names(client, "/supplies/{supply}/outage", limit)
            == stopped.map(server => server.name)
        }
      }
    }
  })
}
