// The rules for taking a strip out of its rack.
part proofs/removal

import error
import ./wiring { Cord, Move, Obstacle, Rack, Refusal, is_on_generator, is_safe, with_move }

pub type RemovalError = not_on_strip(Int) | refused(Refusal) | cords_left(List<Int>)

pub fn RemovalError.as_error(self) -> error.Error {
  match self {
    :not_on_strip(id) => error.conflict("Cord {id} isn't on this strip.", code: "not_on_strip")
    :refused(refusal) => error.conflict(
      "Cord {refusal.cord_id} can't go there: {refusal.obstacle.explanation}.",
      code: "{refusal.obstacle}",
    )
    :cords_left(ids) => error.conflict(
      "Every cord has to be placed, and {ids.size} would be left on the strip.",
      code: "cords_left",
    )
  }
}

// ## What a removal has to keep
// Only claims use these, and they share no code with the checks below.

// No cord is lost, added or altered, only those on the strip move, and none loses its generator.
pub spec fn cords_are_kept(before: Rack, after: Rack, strip_id: Int) -> Bool {
  (every id, _ in after.cords { before.cords.has(id) }) and every id, was in before.cords {
    after.cords.get(id) is some(now)
      and now == Cord { ..was, strip_id: now.strip_id, outlet: now.outlet }
      and (was.strip_id == strip_id or now == was)
      and (not is_on_generator(before, was) or is_on_generator(after, now))
  }
}

pub spec fn supply_of(rack: Rack, cord: Cord) -> Int? { rack.strips.get(cord.strip_id)?.supply_id }

// The server has cords off the strip, they're all on this supply, and it isn't the strip's own.
pub spec fn is_backup(rack: Rack, strip_id: Int, server_id: Int, supply_id: Int) -> Bool {
  rack.strips.get(strip_id)?.supply_id != supply_id
    and (any _, cord in rack.cords { cord.server_id == server_id and cord.strip_id != strip_id })
    and every _, cord in rack.cords {
      if cord.server_id == server_id and cord.strip_id != strip_id {
        supply_of(rack, cord) == supply_id
      }
    }
}

pub spec fn goes_to_backup(rack: Rack, strip_id: Int, move: Move) -> Bool {
  rack.cords.get(move.cord_id) is some(cord)
    and rack.strips.get(move.strip_id) is some(strip)
    and is_backup(rack, strip_id, cord.server_id, strip.supply_id)
}

// No cord that was on the strip has gone to its server's backup.
spec fn backups_are_kept(before: Rack, after: Rack, strip_id: Int) -> Bool {
  every id, was in before.cords {
    if was.strip_id == strip_id
        and after.cords.get(id) is some(now)
        and supply_of(before, now) is some(supply_id) {
      not is_backup(before, strip_id, was.server_id, supply_id)
    }
  }
}

// A removal's moves could have turned `before` into `now`.
pub spec fn is_partway(before: Rack, now: Rack, strip_id: Int) -> Bool {
  identical(now.strips, before.strips)
    and cords_are_kept(before, now, strip_id)
    and backups_are_kept(before, now, strip_id)
}

pub spec fn has_two_supplies(rack: Rack, server_id: Int) -> Bool {
  any _, a in rack.cords {
    a.server_id == server_id and any _, b in rack.cords {
      b.server_id == server_id and supply_of(rack, a) != supply_of(rack, b)
    }
  }
}

// The rack after these moves, whether or not the rules allow them.
pub spec fn rewired(rack: Rack, moves: [Move]) -> Rack {
  move = moves.last() else return rack
  with_move(rewired(rack, moves[..moves.size - 1]), move)
}

// The last of these moves takes a cord from the strip, leaves the rack safe, and keeps the cord's
// generator and its server's backup.
spec fn last_move_keeps_rules(rack: Rack, strip_id: Int, moves: [Move]) -> Bool {
  move = moves.last() else return true
  after = rewired(rack, moves)
  rewired(rack, moves[..moves.size - 1]).cords.get(move.cord_id)?.strip_id == strip_id
    and is_safe(after)
    and cords_are_kept(rack, after, strip_id)
    and backups_are_kept(rack, after, strip_id)
}

pub spec fn moves_keep_rules(rack: Rack, strip_id: Int, moves: [Move]) -> Bool {
  every count in 1..=moves.size { last_move_keeps_rules(rack, strip_id, moves[..count]) }
}

// Why this move can't be made, if backups are judged on `before` and the rack is as it is `now`.
// It's the backup only if the move breaks no other rule.
spec fn reason_against_step(
  before: Rack,
  now: Rack,
  strip_id: Int,
  move: Move,
  may_lose_generator: Bool,
) -> Obstacle? {
  if wiring.reason_against_move(now, move, may_lose_generator) is some(reason) { return reason }
  if goes_to_backup(before, strip_id, move) { :loses_backup } else { none }
}

// Why a removal can't make this move, once its earlier ones have turned `before` into `now`.
pub spec fn reason_in_removal(before: Rack, now: Rack, strip_id: Int, move: Move) -> Obstacle? {
  reason_against_step(before, now, strip_id, move, false)
}

// The error names this move's cord, and says what's wrong with the move.
spec fn explains(
  problem: RemovalError,
  before: Rack,
  now: Rack,
  strip_id: Int,
  move: Move,
  may_lose_generator: Bool,
) -> Bool {
  opaque

  is_on_strip = now.cords.get(move.cord_id)?.strip_id == strip_id
  match problem {
    :not_on_strip(id) => id == move.cord_id and not is_on_strip
    :refused(refusal) => is_on_strip
      and refusal.cord_id == move.cord_id
      and refusal.obstacle == reason_against_step(before, now, strip_id, move, may_lose_generator)
    :cords_left(_) => false
  }
}

// The error is about the first move that breaks a rule.
spec fn explains_first(problem: RemovalError, rack: Rack, strip_id: Int, moves: [Move]) -> Bool {
  any at, move in moves {
    moves_keep_rules(rack, strip_id, moves[..at])
      and explains(problem, rack, rewired(rack, moves[..at]), strip_id, move, false)
  }
}

// ## Judging a removal

pub fn cords_on(rack: Rack, strip_id: Int) -> List<Int> {
  claim every id: Int { result.has(id) == (rack.cords.get(id)?.strip_id == strip_id) }
  claim result.all_distinct(id => id)

  rack.cords.keys().filter(id => rack.cords[id].strip_id == strip_id)
}

// Returns the supply that a server's cords may not go to when this strip is removed. `rack` has to
// be as it was before the first move, since moving a cord can change the answer.
pub fn backup_of(rack: Rack, strip_id: Int, server_id: Int) -> Int? {
  claim every supply_id: Int {
    (result == supply_id) == is_backup(rack, strip_id, server_id, supply_id)
  }

  others =
    rack.cords.values().filter(cord => cord.server_id == server_id and cord.strip_id != strip_id)
  supply_id = rack.strips[(try others.first()).strip_id].supply_id
  is_only_one = others.all(cord => rack.strips[cord.strip_id].supply_id == supply_id)
  if is_only_one and supply_id != rack.strips[strip_id].supply_id { supply_id } else { none }
}

// Makes one move of a removal, or one step of a work order. Backups are judged on `before`, and the
// other rules on `rack`, which is what the moves so far have left.
pub fn make_move(
  before: Rack,
  edit rack: Rack,
  strip_id: Int,
  move: Move,
  may_lose_generator: Bool = false,
) {
  // It's made exactly when its cord is on the strip, and there's no reason against it.
  spec is_on_strip = (old rack).cords.get(move.cord_id)?.strip_id == strip_id
  spec reason = reason_against_step(before, old rack, strip_id, move, may_lose_generator)
  claim succeeds == (is_on_strip and reason is none)
  claim if succeeds { identical(rack, with_move(old rack, move)) }
  claim if fails problem {
    explains(problem, before, old rack, strip_id, move, may_lose_generator)
  }

  if rack.cords.get(move.cord_id)?.strip_id != strip_id {
    fail RemovalError.not_on_strip(move.cord_id)
  }

  rack.move(move, may_lose_generator) catch refusal { fail RemovalError.refused(refusal) }

  // This comes last, so that a move that breaks another rule too is given that reason.
  backup = backup_of(before, strip_id, before.cords[move.cord_id].server_id)
  if before.strips[move.strip_id].supply_id == backup {
    fail RemovalError.refused(Refusal { cord_id: move.cord_id, obstacle: :loses_backup })
  }
}

// Returns the rack after these moves of the strip's cords. They're made one at a time, as a
// technician would make them, so the rack is safe in between too.
pub fn after_moves(rack: Rack, strip_id: Int, moves: [Move]) -> Rack {
  claim if succeeds and is_safe(rack) { is_safe(result) }
  claim if succeeds {
    identical(result.strips, rack.strips) and cords_are_kept(rack, result, strip_id)
  }

  claim if succeeds { backups_are_kept(rack, result, strip_id) }
  claim if succeeds { identical(result, rewired(rack, moves)) }
  claim if is_safe(rack) { succeeds == moves_keep_rules(rack, strip_id, moves) }
  claim if is_safe(rack) and fails problem { explains_first(problem, rack, strip_id, moves) }

  var after = copy rack
  for at, move in moves {
    invariant identical(after, rewired(rack, moves[..at]))

    // Each move starts from a rack that the ones before it have left in order.
    invariant is_partway(rack, after, strip_id) and if is_safe(rack) { is_safe(after) }
    invariant if is_safe(rack) {
      every count in 1..=at { last_move_keeps_rules(rack, strip_id, moves[..count]) }
    }

    prove identical(rewired(rack, moves[..at + 1]), with_move(after, move))

    // `make_move` accepts just the moves that have no reason against them, and those keep the
    // rules.
    proof no_reason_keeps_rules(rack, after, strip_id, move)
    make_move(rack, edit after, strip_id, move)
  }

  after
}

// Returns the rack after the moves, and without the strip.
pub fn remove_strip(rack: Rack, strip_id: Int, moves: [Move]) -> Rack {
  claim if succeeds and is_safe(rack) { is_safe(result) }
  claim if succeeds {
    not result.strips.has(strip_id) and cords_are_kept(rack, result, strip_id)
  }

  claim if succeeds {
    every _, cord in result.cords { cord.strip_id != strip_id }
  }

  claim if succeeds { backups_are_kept(rack, result, strip_id) }

  // A server that could outlast the failure of any one supply still can, promised or not.
  claim every server_id: Int {
    if succeeds and is_safe(rack) and has_two_supplies(rack, server_id) {
      has_two_supplies(result, server_id)
    }
  }

  claim every other: Int {
    if succeeds and other != strip_id { result.strips.get(other) == rack.strips.get(other) }
  }

  // It's accepted exactly when its moves keep the rules, and leave no cord on the strip.
  claim if is_safe(rack) {
    succeeds
      == (moves_keep_rules(rack, strip_id, moves)
        and every _, cord in rewired(rack, moves).cords { cord.strip_id != strip_id })
  }

  // A refusal is about the first bad move, or if there's none, names just the cords that are left.
  claim if is_safe(rack) and fails problem {
    if moves_keep_rules(rack, strip_id, moves) {
      problem is :cords_left(ids) and every id: Int {
        ids.has(id) == (rewired(rack, moves).cords.get(id)?.strip_id == strip_id)
      }
    } else {
      explains_first(problem, rack, strip_id, moves)
    }
  }

  // Once the moves have been accepted, only a cord that's left can stop it.
  claim if fails {
    not after_moves returned _ or any after_moves(_, _, _) returned moved {
      any _, cord in moved.cords { cord.strip_id == strip_id }
    }
  }

  var after = after_moves(rack, strip_id, moves)
  left = cords_on(after, strip_id)
  if not left.is_empty() { fail RemovalError.cords_left(left) }
  after.strips.swap_remove(strip_id)
  prove every stays, a in rack.cords {
    every other, b in rack.cords {
      if is_safe(rack)
          and a.server_id == b.server_id
          and a.strip_id != strip_id
          and supply_of(rack, a) != supply_of(rack, b) {
        has_two_supplies(after, a.server_id)
      }
    }
  } by {
    removal_keeps_two_supplies(rack, after, strip_id, stays, other)
  }

  after
}
