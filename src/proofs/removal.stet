// Lemmas about a removal's moves.
part of removal

// Of two cords on different supplies, one is off the strip, and stays where it is. If its supply is
// the backup, the other cord keeps clear of it. If not, a third cord is on another, and stays too.
proof fn removal_keeps_two_supplies(
  before: Rack,
  after: Rack,
  strip_id: Int,
  stays: Int,
  other: Int,
) {
  require before.cords.has(stays) and before.cords.has(other)

  spec (a, b) = (before.cords[stays], before.cords[other])

  require a.server_id == b.server_id and supply_of(before, a) != supply_of(before, b)
  require a.strip_id != strip_id and before.strips.has(a.strip_id)
  require cords_are_kept(before, after, strip_id) and backups_are_kept(before, after, strip_id)
  require every _, cord in after.cords { supply_of(after, cord) == supply_of(before, cord) }

  claim has_two_supplies(after, a.server_id)
}

// This is what a removal relies on at each move: one that has no reason against it keeps the rules,
// and in a safe rack, no other does.
proof fn no_reason_keeps_rules(before: Rack, now: Rack, strip_id: Int, move: Move) {
  require is_partway(before, now, strip_id)

  spec next = with_move(now, move)
  spec is_on_strip = now.cords.get(move.cord_id)?.strip_id == strip_id
  spec has_no_reason = reason_in_removal(before, now, strip_id, move) is none
  claim if is_on_strip and has_no_reason { is_partway(before, next, strip_id) }
  claim if is_on_strip and is_safe(now) {
    has_no_reason == (is_safe(next) and is_partway(before, next, strip_id))
  }

  if is_on_strip {
    spec cord = Cord { ..now.cords[move.cord_id], strip_id: move.strip_id, outlet: move.outlet }
    prove next.cords.get(move.cord_id) == cord

    // The reason judges a generator by the cord as it is now, and `is_partway` by the cord as it
    // began. Both are on the strip, so they agree.
    prove before.cords.get(move.cord_id)?.strip_id == strip_id
    prove if cords_are_kept(before, next, strip_id)
        and is_on_generator(now, now.cords[move.cord_id]) {
      is_on_generator(now, cord)
    }

    prove if is_safe(now) {
      (wiring.reason_against(now, move.cord_id, cord) is none) == is_safe(next)
    }
  }
}

pub proof fn good_moves_leave_it_safe(rack: Rack, strip_id: Int, moves: [Move]) {
  require is_safe(rack) and moves_keep_rules(rack, strip_id, moves)
  claim is_safe(rewired(rack, moves)) and is_partway(rack, rewired(rack, moves), strip_id)
}

pub proof fn one_more_move(rack: Rack, strip_id: Int, moves: [Move], move: Move) {
  require is_safe(rack)

  spec now = rewired(rack, moves)
  claim identical(rewired(rack, moves + [move]), with_move(now, move))
  claim moves_keep_rules(rack, strip_id, moves + [move])
    == (moves_keep_rules(rack, strip_id, moves)
      and now.cords.get(move.cord_id)?.strip_id == strip_id
      and reason_in_removal(rack, now, strip_id, move) is none)

  if moves_keep_rules(rack, strip_id, moves) and now.cords.get(move.cord_id)?.strip_id == strip_id {
    good_moves_leave_it_safe(rack, strip_id, moves)
    no_reason_keeps_rules(rack, now, strip_id, move)
  }
}
