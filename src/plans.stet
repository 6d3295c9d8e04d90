// The rules for an open work order, which is a removal that's partly done.
part proofs/plans

import error
import ./removal { RemovalError, rewired }
import ./wiring { Cord, Move, Rack, Strip, is_blocked, is_safe, watts_on, with_move }

// `done` has the ids of the cords that have been moved, some of which may since have been deleted.
pub data Plan { strip_id: Int, remaining: List<Move>, done: List<Int> }

pub type StepError = no_such_step | refused(RemovalError)

pub fn StepError.as_error(self) -> error.Error {
  match self {
    :no_such_step => error.conflict("The order has no step for that cord.", code: "no_such_step")
    :refused(problem) => problem.as_error()
  }
}

// ## What an open order has to keep
// Only claims use these, and they share no code with the checks below.

// No cord has two steps.
pub spec fn is_well_formed(plan: Plan) -> Bool {
  plan.remaining.all_distinct(move => move.cord_id)
    and every move in plan.remaining { not plan.done.has(move.cord_id) }
}

spec fn is_off_strip(plan: Plan, id: Int, cord: Cord) -> Bool {
  cord.strip_id != plan.strip_id and not plan.done.has(id)
}

// As for a removal, except that a cord whose step is done counts as still on the strip.
spec fn is_backup(plan: Plan, rack: Rack, server_id: Int, supply_id: Int) -> Bool {
  rack.strips.get(plan.strip_id)?.supply_id != supply_id
    and (any id, cord in rack.cords {
      cord.server_id == server_id and is_off_strip(plan, id, cord)
    })
    and every id, cord in rack.cords {
      if cord.server_id == server_id and is_off_strip(plan, id, cord) {
        removal.supply_of(rack, cord) == supply_id
      }
    }
}

// The move takes a cord from the strip to another, which isn't on its server's backup.
spec fn keeps_backup(plan: Plan, rack: Rack, move: Move) -> Bool {
  rack.cords.get(move.cord_id) is some(cord)
    and cord.strip_id == plan.strip_id
    and rack.strips.get(move.strip_id) is some(strip)
    and not is_backup(plan, rack, cord.server_id, strip.supply_id)
}

// The rack is safe, and the remaining steps would empty the strip, keep every backup, and leave
// the rack safe.
pub spec fn can_finish(plan: Plan, rack: Rack) -> Bool {
  after = rewired(rack, plan.remaining)
  is_well_formed(plan)
    and is_safe(rack)
    and is_safe(after)
    and (every _, cord in after.cords { cord.strip_id != plan.strip_id })
    and every move in plan.remaining { keeps_backup(plan, rack, move) }
}

// Every strip is as it was, generators aside, and there may be new ones.
spec fn keeps_strips(before: Rack, now: Rack) -> Bool {
  every id, was in before.strips {
    now.strips.get(id) is some(strip)
      and (strip.supply_id, strip.rated_watts) == (was.supply_id, was.rated_watts)
      and strip.outlets == was.outlets
  }
}

// ## Judging changes and steps

// The rack that backups are judged on, in which a cord that has been moved is still on the strip.
fn Plan.rewound(self, rack: Rack) -> Rack {
  claim identical(result.strips, rack.strips)
  claim every id: Int {
    result.cords.get(id) == rewound_cord(rack, @strip_id, @done, id)
  }

  var before = copy rack
  for at, id in @done {
    invariant every other: Int {
      before.cords.get(other) == rewound_cord(rack, @strip_id, @done[..at], other)
    }

    if edit before.cords.get(id) is some(cord) { cord.strip_id = @strip_id }
  }

  before
}

// Whether the remaining steps would be accepted as a removal, generators aside.
pub fn Plan.fits(self, rack: Rack) -> Bool {
  claim if is_well_formed(self) and is_safe(rack) { result == can_finish(self, rack) }

  before = @rewound(rack)
  var after = copy rack
  for at, move in @remaining {
    invariant identical(after, rewired(rack, @remaining[..at]))
    invariant if is_well_formed(self) and is_safe(rack) {
      is_safe(after) and every i in 0..at { keeps_backup(self, rack, @remaining[i]) }
    }

    prove identical(rewired(rack, @remaining[..at + 1]), with_move(after, move))
    proof same_backups(self, rack, before, move)
    proof next_step(self, rack, at)
    removal.make_move(before, edit after, @strip_id, move, may_lose_generator: true) catch _ {
      return false
    }
  }

  removal.cords_on(after, @strip_id).is_empty()
}

// `changed` is the rack as a change that keeps every other rule would leave it.
pub fn Plan.check_change(self, changed: Rack) {
  claim if is_well_formed(self) and is_safe(changed) { succeeds == can_finish(self, changed) }

  if not @fits(changed) {
    fail error.conflict("The rack's open work order could no longer be finished.", code: "reserved")
  }
}

// The same, for a change that's a single move of this cord.
pub fn Plan.check_move(self, changed: Rack, cord_id: Int) {
  spec has_step = @done.has(cord_id) or any move in @remaining { move.cord_id == cord_id }
  claim if is_well_formed(self) and is_safe(changed) {
    succeeds == (can_finish(self, changed) and not has_step)
  }

  if @done.has(cord_id) or @remaining.any(move => move.cord_id == cord_id) {
    fail error.conflict("That cord has a step in an open work order.", code: "reserved")
  }

  @check_change(changed)
}

// Returns the move to save for this cord, or none if its step has been done already.
pub fn Plan.judge_step(self, rack: Rack, cord_id: Int) -> Move? {
  claim if @done.has(cord_id) { succeeds and result is none }
  claim if not @done.has(cord_id) and every step in @remaining { step.cord_id != cord_id } {
    fails problem and problem is :no_such_step
  }

  // A remaining step is accepted as it was planned, unless it's blocked.
  claim every step in @remaining {
    if can_finish(self, rack) and step.cord_id == cord_id {
      if is_blocked(rack, step) {
        fails problem
          and problem is :refused(:refused(refusal))
          and refusal.obstacle == :loses_generator
      } else {
        succeeds and result == step
      }
    }
  }

  if @done.has(cord_id) { return none }
  move = @remaining.first_where(step => step.cord_id == cord_id) else fail StepError.no_such_step

  before = @rewound(rack)
  proof same_backups(self, rack, before, move)
  proof any_step_is_safe(self, rack, move)
  var after = copy rack
  removal.make_move(before, edit after, @strip_id, move) catch problem {
    fail StepError.refused(problem)
  }

  move
}

// ## An open order can always be finished
// `can_finish` holds from the opening on. A new server, a single move, a change to a server and a
// correction to a strip are refused unless it still does, and these cover every other change.

// An order opens if its removal would be accepted, and so `can_finish` says what a removal's rules
// do, generators aside.
pub proof fn opens_as_a_removal(plan: Plan, rack: Rack) {
  require is_safe(rack) and is_well_formed(plan) and plan.done.is_empty()

  spec is_accepted = removal.moves_keep_rules(rack, plan.strip_id, plan.remaining)
    and every _, cord in rewired(rack, plan.remaining).cords { cord.strip_id != plan.strip_id }
  claim is_accepted
    == (can_finish(plan, rack) and every move in plan.remaining { not is_blocked(rack, move) })

  if is_accepted { removal_can_finish(plan, rack) }
  if can_finish(plan, rack) and every move in plan.remaining { not is_blocked(rack, move) } {
    steps_are_a_removal(plan, rack, plan.remaining.size)
  }
}

// Any remaining step may be the next.
pub proof fn outlasts_a_step(plan: Plan, rack: Rack, step: Move, next: Plan) {
  require can_finish(plan, rack) and plan.remaining.has(step)
  require next.strip_id == plan.strip_id and is_well_formed(next)
  require every move: Move {
    next.remaining.has(move) == (plan.remaining.has(move) and move != step)
  }

  require every id: Int {
    next.done.has(id) == (plan.done.has(id) or id == step.cord_id)
  }

  spec now = with_move(rack, step)
  claim can_finish(next, now)

  // The step doesn't leave its server on one supply, if a cord with no step was on another than
  // the strip's.
  spec server_id = rack.cords[step.cord_id].server_id
  claim every id, cord in rack.cords {
    if cord.server_id == server_id
        and is_off_strip(plan, id, cord)
        and removal.supply_of(rack, cord) != rack.strips.get(plan.strip_id)?.supply_id {
      removal.has_two_supplies(now, server_id)
    }
  }

  any_step_is_safe(plan, rack, step)
  prove every id, cord in rack.cords {
    if is_off_strip(plan, id, cord) { now.cords.get(id) == cord }
  }

  prove now.cords.get(step.cord_id) == moved(rack, step)
  prove every id, cord in rack.cords {
    if cord.server_id == server_id
        and is_off_strip(plan, id, cord)
        and removal.supply_of(rack, cord) != rack.strips.get(plan.strip_id)?.supply_id {
      removal.has_two_supplies(now, server_id)
    }
  } by {
    step_keeps_two_supplies(plan, rack, step, id)
  }

  prove every move in next.remaining { plan.remaining.has(move) and move.cord_id != step.cord_id }
  prove every move in next.remaining { keeps_backup(next, now, move) } by {
    backup_stays(plan, rack, next, now, move)
  }

  ends_the_same(plan, rack, next, now)
}

pub proof fn outlasts_a_deletion(plan: Plan, rack: Rack, server_id: Int, next: Plan, now: Rack) {
  require can_finish(plan, rack) and identical(now.strips, rack.strips)
  require every id: Int {
    now.cords.get(id)
      == if rack.cords.get(id)?.server_id == server_id { none } else { rack.cords.get(id) }
  }

  require next.strip_id == plan.strip_id and next.done == plan.done and is_well_formed(next)
  require every move: Move {
    next.remaining.has(move) == (plan.remaining.has(move) and now.cords.has(move.cord_id))
  }

  claim can_finish(next, now)

  prove every move in next.remaining { plan.remaining.has(move) and now.cords.has(move.cord_id) }
  prove every move in next.remaining { keeps_backup(next, now, move) } by {
    backup_stays(plan, rack, next, now, move)
  }

  ends_the_same(plan, rack, next, now)
}

pub proof fn outlasts_new_strips_and_generators(plan: Plan, rack: Rack, now: Rack) {
  require can_finish(plan, rack) and identical(now.cords, rack.cords) and keeps_strips(rack, now)
  claim can_finish(plan, now)

  each_cord_moves_once(rack, plan.remaining)
  each_cord_moves_once(now, plan.remaining)
  same_cords_end_the_same(rack, now, plan.remaining)
  safe_on_kept_strips(rack, now)
  safe_on_kept_strips(rewired(rack, plan.remaining), rewired(now, plan.remaining))
  prove every _, cord in rack.cords {
    removal.supply_of(now, cord) == removal.supply_of(rack, cord)
  }

  prove every move in plan.remaining { keeps_backup(plan, now, move) }
}

// Finishing is a removal with no moves, which is accepted exactly when the strip is empty.
pub proof fn strip_empties_with_the_last_step(plan: Plan, rack: Rack) {
  require can_finish(plan, rack)
  claim plan.remaining.is_empty() == every _, cord in rack.cords { cord.strip_id != plan.strip_id }
}
