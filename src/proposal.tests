import random
import ./samples { cord, strip }

test "a cord stays on its own supply if there's room, and takes the first free outlet" {
  rack = Rack {
    strips: Map.of_pairs([(1, strip(10)), (2, strip(20, 5000)), (3, strip(10))]),
    cords: Map.of_pairs([(1, cord(1, 1, 3, plug: :c20)), (2, cord(2, 1, 1)), (3, cord(3, 3, 1))]),
  }

  expect propose(rack, 1, [2, 3]).moves
    == [Move { cord_id: 2, strip_id: 3, outlet: 2 }, Move { cord_id: 1, strip_id: 3, outlet: 3 }]
}

test "a cord that can't be placed is named, with what's wrong with each strip" {
  rack = Rack {
    strips: Map.of_pairs([
      (1, strip(10, has_generator: true)),
      (2, strip(20, has_generator: true)),
      (3, strip(30)),
      (4, strip(10, 99, has_generator: true)),
      (5, strip(10, outlets: [:c20], has_generator: true)),
    ]),
    cords: Map.of_pairs([
      (1, cord(7, 1, 1, needs_two_supplies: true)),
      (2, cord(7, 2, 1, needs_two_supplies: true)),
    ]),
  }

  proposal = propose(rack, 1, [2, 3, 4, 5])
  [left] = proposal.unplaced else panic("one cord is left")
  expect proposal.moves.is_empty() and proposal.is_best and (left.cord_id, left.server_id) == (1, 7)
  expect left.strips.map(blocked => (blocked.strip_id, blocked.reason))
    == [(2, :same_supply), (3, :loses_generator), (4, :overload), (5, :no_free_outlet)]
}

test "a backup stays barred after one of the server's cords has gone to a third supply" {
  rack = Rack {
    strips: Map.of_pairs([(1, strip(10)), (2, strip(20)), (3, strip(30, outlets: [:c14]))]),
    cords: Map.of_pairs([(1, cord(7, 1, 1)), (2, cord(7, 1, 2)), (3, cord(7, 2, 1))]),
  }

  proposal = propose(rack, 1, [2, 3])
  [left] = proposal.unplaced else panic("one cord is left")
  expect proposal.moves == [Move { cord_id: 1, strip_id: 3, outlet: 1 }] and proposal.is_best
  expect left.strips.map(blocked => blocked.reason) == [:loses_backup, :no_free_outlet]
}

// Strips 0 to 3 are on three supplies, and strip 0 gets the most cords.
fn random_rack(edit rng: random.Rng, most_cords: Int) -> Rack {
  generators = List.filled_by(3, _ => rng.chance(0.6))
  var rack = Rack { strips: Map(), cords: Map() }
  for id in 0..4 {
    supply = rng.below(3)
    outlets = List.filled_by(if id == 0 { 5 } else { 3 }, _ => if rng.chance(0.85) {
      Plug.c14
    } else {
      :c20
    })

    rack.strips[id] =
      strip(supply, if id == 0 { 30 } else { 4 + rng.below(9) }, outlets, generators[supply])
  }

  for server_id in 0..6 {
    (watts, is_promised) = (1 + rng.below(5), rng.chance(0.5))
    var tried = copy rack
    for at in 0..if is_promised { 2 } else { 1 + rng.below(most_cords) } {
      strip_id = if at == 0 { 0 } else { rng.below(4) }
      outlet = rng.below(rack.strips[strip_id].outlets.size)
      plug = rack.strips[strip_id].outlets[outlet]
      tried.connect(
        most_cords * server_id + at,
        cord(server_id, strip_id, outlet + 1, watts, plug, is_promised),
      ) catch _ {
        tried = rack
        break
      }
    }

    rack = tried
  }

  rack
}

fn supplies_of(rack: Rack, server_id: Int, leaving_out: Int? = none) -> Set<Int> {
  cords =
    rack.cords.values().filter(each => each.server_id == server_id and each.strip_id != leaving_out)
  Set.of(cords.map(each => rack.strips[each.strip_id].supply_id))
}

// Whether this strip is on the backup of a cord's server, when strip 0 is removed.
fn is_on_backup(rack: Rack, cord_id: Int, strip_id: Int) -> Bool {
  supply_id = rack.strips[strip_id].supply_id
  supplies_of(rack, rack.cords[cord_id].server_id, leaving_out: 0).keys() == [supply_id]
    and supply_id != rack.strips[0].supply_id
}

// Tries every outlet for every cord, with no packing and no shortcuts.
fn most_moves(before: Rack, rack: Rack, cord_ids: [Int]) -> Int {
  cord_id = cord_ids.first() else return 0
  var most = most_moves(before, rack, cord_ids[1..])
  for strip_id in 1..4 {
    if is_on_backup(before, cord_id, strip_id) { continue }
    for outlet in 1..=3 {
      var after = copy rack
      after.move(Move { cord_id, strip_id, outlet }) catch _ { continue }
      most = max(most, 1 + most_moves(before, after, cord_ids[1..]))
    }
  }

  most
}

test "it places as many cords as any choice of outlets could" (seed: Int) {
  var rng = random.new(seed)
  rack = random_rack(edit rng, most_cords: each(2, 4))
  proposal = propose(rack, 0, [1, 2, 3])
  expect proposal.is_best
    and proposal.moves.size == most_moves(rack, rack, removal.cords_on(rack, 0))
  if proposal.unplaced.is_empty() { _ = removal.remove_strip(rack, 0, proposal.moves) }
}

test "no server with two supplies is left with one by a proposal's moves" (seed: Int) {
  var rng = random.new(seed)
  rack = random_rack(edit rng, most_cords: each(2, 4))
  after = removal.after_moves(rack, 0, propose(rack, 0, [1, 2, 3]).moves)
  for _, each in rack.cords {
    expect supplies_of(after, each.server_id).size >= min(supplies_of(rack, each.server_id).size, 2)
  }
}
