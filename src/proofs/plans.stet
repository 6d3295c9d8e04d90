// Lemmas about a work order's remaining steps.
part of plans

spec fn rewound_cord(rack: Rack, strip_id: Int, done: [Int], id: Int) -> Cord? {
  cord = try rack.cords.get(id)
  if done.has(id) { Cord { ..cord, strip_id } } else { cord }
}

proof fn same_backups(plan: Plan, rack: Rack, before: Rack, move: Move) {
  require identical(before.strips, rack.strips)
  require every id: Int {
    before.cords.get(id) == rewound_cord(rack, plan.strip_id, plan.done, id)
  }

  claim if rack.cords.get(move.cord_id)?.strip_id == plan.strip_id
      and rack.strips.has(move.strip_id) {
    keeps_backup(plan, rack, move) == not removal.goes_to_backup(before, plan.strip_id, move)
  }

  if rack.cords.get(move.cord_id) is some(cord) and rack.strips.get(move.strip_id) is some(strip) {
    prove every id, now in rack.cords {
      before.cords.has(id)
        and before.cords[id].server_id == now.server_id
        and (before.cords[id].strip_id != plan.strip_id) == is_off_strip(plan, id, now)
        and if is_off_strip(plan, id, now) { before.cords[id] == now }
    }

    prove every id, _ in before.cords { rack.cords.has(id) }
    prove is_backup(plan, rack, cord.server_id, strip.supply_id)
      == removal.is_backup(before, plan.strip_id, cord.server_id, strip.supply_id)
  }
}

spec fn moved(rack: Rack, move: Move) -> Cord? {
  Cord { ..try rack.cords.get(move.cord_id), strip_id: move.strip_id, outlet: move.outlet }
}

// Moves of different cords each put their own cord in place, and change nothing else.
proof fn each_cord_moves_once(rack: Rack, moves: [Move]) {
  require moves.all_distinct(move => move.cord_id)

  spec after = rewired(rack, moves)
  claim identical(after.strips, rack.strips)
  claim every move in moves { after.cords.get(move.cord_id) == moved(rack, move) }
  claim every id: Int {
    after.cords.get(id) == rack.cords.get(id) or any move in moves { move.cord_id == id }
  }

  if moves.size > 0 { each_cord_moves_once(rack, moves[..moves.size - 1]) }
}

proof fn part_weighs_less(some_ids: [Int], ids: [Int], weight: fn(Int) -> Int) {
  require some_ids.all_distinct(id => id)
  require every id in some_ids { weight(id) == 0 or ids.has(id) }
  require every id in ids { weight(id) >= 0 }
  claim some_ids.sum(weight) <= ids.sum(weight)

  if some_ids.last() is some(last) {
    spec rest = some_ids[..some_ids.size - 1]
    if ids.find_where(id => id == last) is some(at) {
      part_weighs_less(rest, ids.without(at), weight)
    } else {
      part_weighs_less(rest, ids, weight)
    }
  }
}

spec fn watts_of(rack: Rack, strip_id: Int, id: Int) -> Int {
  if rack.cords.get(id) is some(cord) and cord.strip_id == strip_id { Int(cord.watts) } else { 0 }
}

proof fn watts_by_id(rack: Rack, strip_id: Int) {
  claim watts_on(rack, strip_id) == rack.cords.keys().sum(id => watts_of(rack, strip_id, id))
}

proof fn fewer_cords_draw_less(rack: Rack, fuller: Rack, strip_id: Int) {
  require every id, cord in rack.cords {
    if cord.strip_id == strip_id { fuller.cords.get(id) == cord }
  }

  claim watts_on(rack, strip_id) <= watts_on(fuller, strip_id)

  watts_by_id(fuller, strip_id)
  part_weighs_less(rack.cords.keys(), fuller.cords.keys(), id => watts_of(rack, strip_id, id))
}

// The strip's cords have all left it, and the others are as they were.
spec fn is_emptied(before: Rack, after: Rack, strip_id: Int) -> Bool {
  (every id, _ in after.cords { before.cords.has(id) }) and every id, was in before.cords {
    after.cords.get(id) is some(now)
      and now == Cord { ..was, strip_id: now.strip_id, outlet: now.outlet }
      and now.strip_id != strip_id
      and (was.strip_id == strip_id or now == was)
  }
}

// This is why steps can be done in any order. A cord that has moved only meets what it meets at
// the end, since a promised server can't have had two cords on the strip.
proof fn safe_in_between(before: Rack, now: Rack, after: Rack, strip_id: Int) {
  require is_safe(before) and is_safe(after) and is_emptied(before, after, strip_id)
  require identical(now.strips, before.strips) and identical(after.strips, before.strips)
  require every id, cord in now.cords {
    before.cords.get(id) == cord or after.cords.get(id) == cord
  }

  claim is_safe(now)

  prove every id, cord in now.cords {
    if cord.strip_id == strip_id {
      before.cords.get(id) == cord
    } else {
      after.cords.get(id) == cord
    }
  }

  prove every id, strip in now.strips { watts_on(now, id) <= strip.rated_watts } by {
    fewer_cords_draw_less(now, if id == strip_id { before } else { after }, id)
  }
}

proof fn ends_emptied(plan: Plan, rack: Rack) {
  require can_finish(plan, rack)
  claim is_emptied(rack, rewired(rack, plan.remaining), plan.strip_id)

  each_cord_moves_once(rack, plan.remaining)
}

// A move is safe exactly when there's no reason against it.
proof fn no_reason_means_safe(rack: Rack, move: Move) {
  require is_safe(rack) and rack.cords.has(move.cord_id)
  claim (wiring.reason_against_move(rack, move, true) is none) == is_safe(with_move(rack, move))

  spec cord = Cord { ..rack.cords[move.cord_id], strip_id: move.strip_id, outlet: move.outlet }
  prove with_move(rack, move).cords.get(move.cord_id) == cord
  prove (wiring.reason_against(rack, move.cord_id, cord) is none) == is_safe(with_move(rack, move))
}

proof fn next_step(plan: Plan, rack: Rack, at: Int) {
  require 0 <= at < plan.remaining.size

  spec move = plan.remaining[at]
  spec now = rewired(rack, plan.remaining[..at])
  spec next = rewired(rack, plan.remaining[..at + 1])
  claim if is_well_formed(plan) {
    identical(now.strips, rack.strips)
      and now.cords.get(move.cord_id) == rack.cords.get(move.cord_id)
  }

  claim if can_finish(plan, rack) { is_safe(next) }
  claim if is_safe(now) and now.cords.has(move.cord_id) {
    (wiring.reason_against_move(now, move, true) is none) == is_safe(with_move(now, move))
  }

  if is_safe(now) and now.cords.has(move.cord_id) { no_reason_means_safe(now, move) }
  if can_finish(plan, rack) {
    each_cord_moves_once(rack, plan.remaining[..at + 1])
    each_cord_moves_once(rack, plan.remaining)
    ends_emptied(plan, rack)
    safe_in_between(rack, next, rewired(rack, plan.remaining), plan.strip_id)
  }
}

proof fn any_step_is_safe(plan: Plan, rack: Rack, move: Move) {
  require plan.remaining.has(move)
  claim if can_finish(plan, rack) {
    is_safe(with_move(rack, move)) and wiring.reason_against_move(rack, move, true) is none
  }

  if can_finish(plan, rack) {
    each_cord_moves_once(rack, plan.remaining)
    ends_emptied(plan, rack)
    safe_in_between(rack, with_move(rack, move), rewired(rack, plan.remaining), plan.strip_id)
    no_reason_means_safe(rack, move)
  }
}

proof fn backup_stays(plan: Plan, rack: Rack, next: Plan, now: Rack, move: Move) {
  require keeps_backup(plan, rack, move)
    and now.cords.get(move.cord_id) == rack.cords.get(move.cord_id)
  require next.strip_id == plan.strip_id and identical(now.strips, rack.strips)

  spec server_id = rack.cords[move.cord_id].server_id

  require every id, cord in rack.cords {
    if cord.server_id == server_id and is_off_strip(plan, id, cord) {
      now.cords.get(id) == cord and is_off_strip(next, id, cord)
    }
  }

  require every id, cord in now.cords {
    if is_off_strip(next, id, cord) { rack.cords.get(id) == cord and is_off_strip(plan, id, cord) }
  }

  claim keeps_backup(next, now, move)
}

// Each cord that's left ends up where it would have, so the rack is safe now and at the end.
proof fn ends_the_same(plan: Plan, rack: Rack, next: Plan, now: Rack) {
  require can_finish(plan, rack) and is_well_formed(next) and identical(now.strips, rack.strips)
  require every move in next.remaining {
    plan.remaining.has(move) and now.cords.get(move.cord_id) == rack.cords.get(move.cord_id)
  }

  require every id, cord in now.cords {
    rack.cords.get(id) == cord
      or any move in plan.remaining { move.cord_id == id and moved(rack, move) == cord }
  }

  require every move in plan.remaining {
    next.remaining.has(move)
      or not now.cords.has(move.cord_id)
      or now.cords.get(move.cord_id) == moved(rack, move)
  }

  spec (planned, after) = (rewired(rack, plan.remaining), rewired(now, next.remaining))
  claim is_safe(now) and is_safe(after)
  claim every _, cord in after.cords { cord.strip_id != plan.strip_id }

  each_cord_moves_once(rack, plan.remaining)
  each_cord_moves_once(now, next.remaining)
  ends_emptied(plan, rack)
  prove every id, cord in after.cords { planned.cords.get(id) == cord }
  safe_in_between(rack, now, planned, plan.strip_id)
  safe_in_between(rack, after, planned, plan.strip_id)
}

proof fn same_cords_end_the_same(rack: Rack, now: Rack, moves: [Move]) {
  require identical(now.cords, rack.cords)
  claim identical(rewired(now, moves).cords, rewired(rack, moves).cords)

  if moves.size > 0 { same_cords_end_the_same(rack, now, moves[..moves.size - 1]) }
}

proof fn safe_on_kept_strips(rack: Rack, now: Rack) {
  require is_safe(rack) and identical(now.cords, rack.cords) and keeps_strips(rack, now)
  claim is_safe(now)
}

proof fn removal_can_finish(plan: Plan, rack: Rack) {
  require is_safe(rack) and is_well_formed(plan) and plan.done.is_empty()
  require removal.moves_keep_rules(rack, plan.strip_id, plan.remaining)
  require every _, cord in rewired(rack, plan.remaining).cords { cord.strip_id != plan.strip_id }
  claim can_finish(plan, rack) and every move in plan.remaining { not is_blocked(rack, move) }

  removal.good_moves_leave_it_safe(rack, plan.strip_id, plan.remaining)
  each_cord_moves_once(rack, plan.remaining)
  prove every at in 0..plan.remaining.size {
    rack.cords.get(plan.remaining[at].cord_id)?.strip_id == plan.strip_id
  } by {
    next_step(plan, rack, at)
  }

  prove every move in plan.remaining { keeps_backup(plan, rack, move) } by {
    same_backups(plan, rack, rack, move)
  }
}

proof fn steps_are_a_removal(plan: Plan, rack: Rack, count: Int) {
  require can_finish(plan, rack) and plan.done.is_empty() and 0 <= count <= plan.remaining.size
  require every move in plan.remaining { not is_blocked(rack, move) }
  claim removal.moves_keep_rules(rack, plan.strip_id, plan.remaining[..count])

  if count > 0 {
    spec (earlier, move) = (plan.remaining[..count - 1], plan.remaining[count - 1])
    steps_are_a_removal(plan, rack, count - 1)
    removal.good_moves_leave_it_safe(rack, plan.strip_id, earlier)
    removal.one_more_move(rack, plan.strip_id, earlier, move)
    next_step(plan, rack, count - 1)
    same_backups(plan, rack, rack, move)
  }
}

// If the step goes to the supply of the cord that stays, that isn't the backup, so a third cord is
// on another.
proof fn step_keeps_two_supplies(plan: Plan, rack: Rack, step: Move, stays: Int) {
  require keeps_backup(plan, rack, step) and rack.cords.has(stays)

  spec (cord, now) = (rack.cords[stays], with_move(rack, step))

  require cord.server_id == rack.cords[step.cord_id].server_id and is_off_strip(plan, stays, cord)
  require removal.supply_of(rack, cord) != rack.strips.get(plan.strip_id)?.supply_id

  claim removal.has_two_supplies(now, cord.server_id)

  prove any _, other in now.cords {
    other.server_id == cord.server_id
      and removal.supply_of(now, other) != removal.supply_of(now, cord)
  }
}
