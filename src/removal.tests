import ./samples { cord, strip }

// Cords 1 and 2 are on strip 1, and cord 3 is on strip 2. Only strip 3 has no generator.
fn sample() -> Rack {
  Rack {
    strips: Map.of_pairs([
      (1, strip(10, has_generator: true)),
      (2, strip(20, outlets: [:c14, :c14, :c14], has_generator: true)),
      (3, strip(30)),
    ]),
    cords: Map.of_pairs([(1, cord(1, 1, 1)), (2, cord(2, 1, 2)), (3, cord(3, 2, 1))]),
  }
}

fn to(cord_id: Int, strip_id: Int, outlet: Int) -> Move { Move { cord_id, strip_id, outlet } }

test "a strip is removed once each of its cords has been moved" {
  after = remove_strip(sample(), 1, [to(2, 2, 2), to(1, 2, 3)])
  expect after.strips.keys().sorted() == [2, 3]
  expect after.cords[1] == cord(1, 2, 3) and after.cords[2] == cord(2, 2, 2)
  expect remove_strip(sample(), 3, []).cords == sample().cords
}

test "a cord that's left out, or moved along the same strip, stops the removal" {
  expect remove_strip(sample(), 1, []) fails RemovalError.cords_left([1, 2])
  expect remove_strip(sample(), 1, [to(1, 2, 2), to(2, 1, 1)]) fails RemovalError.cords_left([2])
}

test "a removal moves only the strip's own cords" {
  expect remove_strip(sample(), 1, [to(3, 2, 2)]) fails RemovalError.not_on_strip(3)
  expect remove_strip(sample(), 1, [to(9, 2, 2)]) fails RemovalError.not_on_strip(9)
  expect remove_strip(sample(), 1, [to(1, 2, 2), to(1, 2, 3)]) fails RemovalError.not_on_strip(1)
}

test "each move is judged after the ones before it, and keeps its generator" {
  expect remove_strip(sample(), 1, [to(1, 2, 2), to(2, 2, 2)]) fails RemovalError.refused(Refusal {
    cord_id: 2,
    obstacle: :outlet_taken,
  })

  expect remove_strip(sample(), 1, [to(1, 2, 2), to(2, 3, 1)]) fails RemovalError.refused(Refusal {
    cord_id: 2,
    obstacle: :loses_generator,
  })
}
