import ./samples { cord, strip }

// Cords 1 and 2 are on strip 1, and cord 3 is on strip 2. Only strip 3 has no generator.
fn sample() -> Rack {
  Rack {
    strips: Map.of_pairs([
      (1, strip(10, has_generator: true)),
      (2, strip(20, outlets: [:c14, :c14, :c14], has_generator: true)),
      (3, strip(30)),
    ]),
    cords: Map.of_pairs([(1, cord(1, 1, 1)), (2, cord(2, 1, 2)), (3, cord(3, 2, 1))]),
  }
}

fn to(cord_id: Int, strip_id: Int, outlet: Int) -> Move { Move { cord_id, strip_id, outlet } }

test "a strip is removed once each of its cords has been moved" {
  after = remove_strip(sample(), 1, [to(2, 2, 2), to(1, 2, 3)])
  expect after.strips.keys().sorted() == [2, 3]
  expect after.cords[1] == cord(1, 2, 3) and after.cords[2] == cord(2, 2, 2)
  expect remove_strip(sample(), 3, []).cords == sample().cords
}

test "a cord that's left out, or moved along the same strip, stops the removal" {
  expect remove_strip(sample(), 1, []) fails RemovalError.cords_left([1, 2])
  expect remove_strip(sample(), 1, [to(1, 2, 2), to(2, 1, 1)]) fails RemovalError.cords_left([2])
}

test "a removal moves only the strip's own cords" {
  expect remove_strip(sample(), 1, [to(3, 2, 2)]) fails RemovalError.not_on_strip(3)
  expect remove_strip(sample(), 1, [to(9, 2, 2)]) fails RemovalError.not_on_strip(9)
  expect remove_strip(sample(), 1, [to(1, 2, 2), to(1, 2, 3)]) fails RemovalError.not_on_strip(1)
}

test "each move is judged after the ones before it, and keeps its generator" {
  expect remove_strip(sample(), 1, [to(1, 2, 2), to(2, 2, 2)]) fails RemovalError.refused(Refusal {
    cord_id: 2,
    obstacle: :outlet_taken,
  })

  expect remove_strip(sample(), 1, [to(1, 2, 2), to(2, 3, 1)]) fails RemovalError.refused(Refusal {
    cord_id: 2,
    obstacle: :loses_generator,
  })
}

// Server 7 has cords 1 and 2 on strip 1. Strip 4 is on that strip's supply, and 5 is on strip 2's.
fn with_other_cords_on(strip_ids: [Int]) -> Rack {
  var rack = Rack {
    strips: Map.of(
      [(1, 10), (2, 20), (3, 30), (4, 10), (5, 20)],
      ((id, supply)) => (id, strip(supply, outlets: [:c14; 3])),
    ),
    cords: Map.of_pairs([(1, cord(7, 1, 1)), (2, cord(7, 1, 2))]),
  }

  for at, strip_id in strip_ids { rack.connect(3 + at, cord(7, strip_id, 3)) }
  rack
}

test "a backup is the one supply of a server's other cords, unless it's the strip's own" {
  expect backup_of(with_other_cords_on([2]), 1, 7) == 20
  expect backup_of(with_other_cords_on([2, 5]), 1, 7) == 20
  expect backup_of(with_other_cords_on([]), 1, 7) is none
  expect backup_of(with_other_cords_on([4]), 1, 7) is none
  expect backup_of(with_other_cords_on([2, 3]), 1, 7) is none
  expect backup_of(with_other_cords_on([2, 4]), 1, 7) is none
}

test "no cord may go to any strip of the backup, even if another has gone to a third supply" {
  (to_backup, to_third) = (to(1, each(2, 5), 1), to(2, 3, 1))
  moves: List<Move> = each([to_backup, to_third], [to_third, to_backup])
  expect remove_strip(with_other_cords_on([2]), 1, moves) fails RemovalError.refused(Refusal {
    cord_id: 1,
    obstacle: :loses_backup,
  })
}
