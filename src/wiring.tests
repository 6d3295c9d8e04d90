import ./samples { cord, empty_rack }

test "a cord needs a free outlet that takes its plug" {
  var rack = empty_rack()
  rack.connect(1, cord(1, 1, 1))
  expect rack.connect(2, cord(2, 1, 1)) fails Refusal { cord_id: 2, obstacle: :outlet_taken }
  expect rack.connect(2, cord(2, 1, 3)) fails Refusal { obstacle: :wrong_plug, .. }
  expect rack.connect(2, cord(2, 4, 1)) fails Refusal { obstacle: :no_such_outlet, .. }

  outlet = each(Int.min_value(), 0, 4)
  expect rack.connect(2, cord(2, 1, outlet)) fails Refusal { obstacle: :no_such_outlet, .. }
}

test "a strip can be loaded to its rating, and not a watt more" {
  var rack = empty_rack()
  rack.connect(1, cord(1, 1, 1, watts: 600))
  expect rack.connect(2, cord(2, 1, 2, watts: 401)) fails Refusal { obstacle: :overload, .. }
  rack.connect(2, cord(2, 1, 2, watts: 400))
  expect rack.load(1) == 1000 and rack.load(2) == 0
}

test "a cord isn't in its own way" {
  var rack = empty_rack()
  rack.connect(1, cord(1, 1, each(1, 2), watts: 1000, needs_two_supplies: true))
  rack.connect(1, cord(1, 1, 1, watts: 1000, needs_two_supplies: true))
  expect rack.load(1) == 1000
}

test "two strips on one supply don't keep a promise of two supplies" {
  var rack = empty_rack()
  rack.connect(1, cord(1, 1, 1, needs_two_supplies: true))
  expect rack.connect(2, cord(1, 2, 1, needs_two_supplies: true)) fails Refusal {
    obstacle: :same_supply,
    ..,
  }

  rack.connect(2, cord(1, 3, 1, needs_two_supplies: true))

  // A server with no promise may use one supply twice.
  rack.connect(3, cord(2, 2, 1))
  rack.connect(4, cord(2, 2, 2))
}

test "a cord leaves a generator only if that's allowed" {
  var rack = empty_rack()
  rack.connect(1, cord(1, 1, 1))
  rack.move(Move { cord_id: 1, strip_id: 3, outlet: 2 })
  expect rack.cords[1] == cord(1, 3, 2)

  back = Move { cord_id: 1, strip_id: 1, outlet: 1 }
  expect rack.move(back) fails Refusal { obstacle: :loses_generator, .. }
  expect rack.move(Move { ..back, strip_id: 4 }) fails Refusal { obstacle: :no_such_outlet, .. }
  rack.move(back, may_lose_generator: true)
  expect rack.cords[1] == cord(1, 1, 1)
}
