import ./samples { cord, empty_rack, strip }

fn correction(supply_id: Int, rated_watts: Watts = 1000) -> Correction {
  Correction { supply_id, has_generator: false, rated_watts }
}

test "a strip can be rated at its load, and not a watt less" {
  var rack = empty_rack()
  rack.connect(1, cord(1, 1, 1, watts: 300))
  rack.connect(2, cord(1, 1, 2, watts: 300))
  expect correct(edit rack, 1, correction(10, 599)) fails :overload
  correct(edit rack, 1, correction(10, 600))
  correct(edit rack, 2, correction(10, 1))
  expect rack.strips.values() == [strip(10, 600), strip(10, 1), strip(20, has_generator: true)]
}

test "a strip can't take the other supply of a promised server, whatever its rating" {
  var rack = empty_rack()
  rack.connect(1, cord(1, 1, 1, needs_two_supplies: true))
  rack.connect(2, cord(1, 3, 1, needs_two_supplies: true))
  rated_watts = each(1000, 1)
  expect correct(edit rack, 1, correction(20, rated_watts)) fails :same_supply([1])
  expect correct(edit rack, 3, correction(10, rated_watts)) fails :same_supply([1])

  // It can keep its own, and a strip that the server doesn't use can take either.
  correct(edit rack, 1, correction(10))
  correct(edit rack, 2, correction(20))
}

test "a refused correction gives its servers in rising order, whatever order their cords are in" {
  var rack = empty_rack()
  for (id, server_id, outlet) in [(1, 8, 1), (3, 5, 2)] {
    rack.connect(id, cord(server_id, 1, outlet, needs_two_supplies: true))
    rack.connect(id + 1, cord(server_id, 3, outlet, needs_two_supplies: true))
  }

  expect correct(edit rack, 1, correction(20)) fails :same_supply([5, 8])
}

test "a correction may leave a server with no promise on one supply, and with no generator" {
  var rack = empty_rack()
  rack.connect(1, cord(1, 1, 1))
  rack.connect(2, cord(1, 3, 1))
  correct(edit rack, 3, correction(10))
  expect rack.strips[3] == strip(10)
}
