// The two racks that scenes start from. A scene begins with an empty database, so their ids are
// always the same.
import server/scenarios { Reply }
import ./requests { Account, add_account, add_rack, add_supply, names_in, post_server, post_strip }
import ./service { with_service }

// A rack, and the customer whose servers go in it.
pub data Site { ann: Account, rack: Int }

pub const supply_a = 1
pub const supply_b = 2
pub const supply_e = 3

// Each cord is a strip's id and an outlet.
pub fn Site.post_server(
  self,
  name: Str,
  cords: [(Int, Int)],
  watts: Int = 100,
  needs_two_supplies: Bool = false,
) -> Reply {
  post_server(name, @ann.id, @rack, cords, watts, needs_two_supplies)
}

// The servers that Ann is told would stop if that supply failed.
pub fn Site.stopped_by(self, supply_id: Int) -> List<Text> {
  names_in(@ann.client.get("/supplies/{supply_id}/outage"))
}

// ## The usual rack
// Supplies A, B and E have generators, and feed the strips a, b and c. Every outlet takes a c14.

pub const strip_a = 1
pub const strip_b = 2
pub const strip_c = 3

// There's a strip for each rating, so give two to leave out c.
pub fn with_site(ratings: [Int] = [3000, 3000, 1000], outlet_count: Int = 8, scene: fn(Site)) {
  with_service(() => {
    expect ["A", "B", "E"].map(name => add_supply(name, true)) == [supply_a, supply_b, supply_e]
    site = Site { ann: add_account("ann"), rack: add_rack("R1") }
    expect site.add_strips(ratings, outlet_count) == [strip_a, strip_b, strip_c][..ratings.size]
    scene(site)
  })
}

// Adds a, b and c, as far as there are ratings, and returns their ids.
pub fn Site.add_strips(self, ratings: [Int], outlet_count: Int) -> List<Int> {
  (names, supplies) = (["a", "b", "c"], [supply_a, supply_b, supply_e])
  List.filled_by(ratings.size, at => @add_strip(names[at], supplies[at], ratings[at], outlet_count))
}

pub fn Site.add_strip(
  self,
  name: Str,
  supply_id: Int,
  rated_watts: Int = 3000,
  outlet_count: Int = 8,
) -> Int {
  outlets = "[\{\"plug\":\"c14\",\"count\":{outlet_count}}]"
  post_strip(name, @rack, supply_id, rated_watts, outlets).int_at("id")
}

// It draws 400 W, and has to be accepted.
pub fn Site.add_server(self, name: Str, cords: [(Int, Int)], is_promised: Bool = false) {
  expect @post_server(name, cords, 400, is_promised).status() == 201
}

// The ids of the servers and cords that `wire_as_usual` adds.
pub const web_server = 1
pub const db_server = 2
pub const web_on_a = 1
pub const web_on_b = 2
pub const db_on_a = 3

pub fn Site.wire_as_usual(self) {
  @add_server("web", [(strip_a, 1), (strip_b, 1)], is_promised: true)
  @add_server("db", [(strip_a, 2)])
}

// ## The mixed rack
// Supply A has a generator, and feeds the strips a1 and a2. Supply B has none, and feeds b1. Each
// strip has 1,000 W, three outlets that take a c14, and a fourth that takes a c20.

pub const strip_a1 = 1
pub const strip_a2 = 2
pub const strip_b1 = 3

pub fn add_mixed_site() -> Site {
  expect [add_supply("A", has_generator: true), add_supply("B")] == [supply_a, supply_b]
  site = Site { ann: add_account("ann"), rack: add_rack("R1") }
  expect post_strip("a1", site.rack, supply_a).int_at("id") == strip_a1
  expect post_strip("a2", site.rack, supply_a).int_at("id") == strip_a2
  expect post_strip("b1", site.rack, supply_b).int_at("id") == strip_b1
  site
}
