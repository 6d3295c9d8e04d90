import ./samples { cord, strip }

// Strips 1 and 2 are on supply 10, and strip 3 is on supply 20, which has a generator.
fn empty_rack() -> Rack {
  Rack {
    strips: Map.of_pairs([(1, strip(10)), (2, strip(10)), (3, strip(20, has_generator: true))]),
    cords: Map(),
  }
}

test "a cord needs a free outlet that takes its plug" {
  var rack = empty_rack()
  rack.connect(1, cord(1, 1, 1))
  expect rack.connect(2, cord(2, 1, 1)) fails Refusal { cord_id: 2, obstacle: :outlet_taken }
  expect rack.connect(2, cord(2, 1, 3)) fails Refusal { obstacle: :wrong_plug, .. }
  expect rack.connect(2, cord(2, 4, 1)) fails Refusal { obstacle: :no_such_outlet, .. }

  outlet = each(Int.min_value(), 0, 4)
  expect rack.connect(2, cord(2, 1, outlet)) fails Refusal { obstacle: :no_such_outlet, .. }
}

test "a strip can be loaded to its rating, and not a watt more" {
  var rack = empty_rack()
  rack.connect(1, cord(1, 1, 1, watts: 600))
  expect rack.connect(2, cord(2, 1, 2, watts: 401)) fails Refusal { obstacle: :overload, .. }
  rack.connect(2, cord(2, 1, 2, watts: 400))
  expect rack.load(1) == 1000 and rack.load(2) == 0
}

test "a cord isn't in its own way" {
  var rack = empty_rack()
  rack.connect(1, cord(1, 1, each(1, 2), watts: 1000, needs_two_supplies: true))
  rack.connect(1, cord(1, 1, 1, watts: 1000, needs_two_supplies: true))
  expect rack.load(1) == 1000
}

test "two strips on one supply don't keep a promise of two supplies" {
  var rack = empty_rack()
  rack.connect(1, cord(1, 1, 1, needs_two_supplies: true))
  expect rack.connect(2, cord(1, 2, 1, needs_two_supplies: true)) fails Refusal {
    obstacle: :same_supply,
    ..,
  }

  rack.connect(2, cord(1, 3, 1, needs_two_supplies: true))

  // A server with no promise may use one supply twice.
  rack.connect(3, cord(2, 2, 1))
  rack.connect(4, cord(2, 2, 2))
}

test "a cord leaves a generator only if that's allowed" {
  var rack = empty_rack()
  rack.connect(1, cord(1, 1, 1))
  rack.move(Move { cord_id: 1, strip_id: 3, outlet: 2 })
  expect rack.cords[1] == cord(1, 3, 2)

  back = Move { cord_id: 1, strip_id: 1, outlet: 1 }
  expect rack.move(back) fails Refusal { obstacle: :loses_generator, .. }
  expect rack.move(Move { ..back, strip_id: 4 }) fails Refusal { obstacle: :no_such_outlet, .. }
  rack.move(back, may_lose_generator: true)
  expect rack.cords[1] == cord(1, 1, 1)
}

// ## Correcting a strip

fn correction(supply_id: Int, rated_watts: Watts = 1000) -> Correction {
  Correction { supply_id, has_generator: false, rated_watts }
}

test "a strip can be rated at its load, and not a watt less" {
  var rack = empty_rack()
  rack.connect(1, cord(1, 1, 1, watts: 300))
  rack.connect(2, cord(1, 1, 2, watts: 300))
  expect rack.correct(1, correction(10, 599)) fails :overload
  rack.correct(1, correction(10, 600))
  rack.correct(2, correction(10, 1))
  expect rack.strips.values() == [strip(10, 600), strip(10, 1), strip(20, has_generator: true)]
}

test "a strip can't take the other supply of a promised server, whatever its rating" {
  var rack = empty_rack()
  rack.connect(1, cord(1, 1, 1, needs_two_supplies: true))
  rack.connect(2, cord(1, 3, 1, needs_two_supplies: true))
  rated_watts = each(1000, 1)
  expect rack.correct(1, correction(20, rated_watts)) fails :same_supply([1])
  expect rack.correct(3, correction(10, rated_watts)) fails :same_supply([1])

  // It can keep its own, and a strip that the server doesn't use can take either.
  rack.correct(1, correction(10))
  rack.correct(2, correction(20))
}

test "a refused correction gives its servers in rising order, whatever order their cords are in" {
  var rack = empty_rack()
  for (id, server_id, outlet) in [(1, 8, 1), (3, 5, 2)] {
    rack.connect(id, cord(server_id, 1, outlet, needs_two_supplies: true))
    rack.connect(id + 1, cord(server_id, 3, outlet, needs_two_supplies: true))
  }

  expect rack.correct(1, correction(20)) fails :same_supply([5, 8])
}

test "a correction may leave a server with no promise on one supply, and with no generator" {
  var rack = empty_rack()
  rack.connect(1, cord(1, 1, 1))
  rack.connect(2, cord(1, 3, 1))
  rack.correct(3, correction(10))
  expect rack.strips[3] == strip(10)
}
