// The rules for an open work order, which is a removal that's partly done.
import error
import ./removal { RemovalError }
import ./wiring { Move, Rack }

// `done` has the ids of the cords that have been moved, some of which may since have been deleted.
pub data Plan { strip_id: Int, remaining: List<Move>, done: List<Int> }

pub type StepError = no_such_step | refused(RemovalError)

pub fn StepError.as_error(self) -> error.Error {
  match self {
    :no_such_step => error.conflict("The order has no step for that cord.", code: "no_such_step")
    :refused(problem) => problem.as_error()
  }
}

// The rack that backups are judged on, in which a cord that has been moved is still on the strip.
fn Plan.rewound(self, rack: Rack) -> Rack {
  var before = copy rack
  for id in @done {
    if edit before.cords.get(id) is some(cord) { cord.strip_id = @strip_id }
  }

  before
}

// Whether the remaining steps would be accepted as a removal, generators aside.
fn Plan.fits(self, rack: Rack) -> Bool {
  before = @rewound(rack)
  var after = copy rack
  for move in @remaining {
    removal.make_move(before, edit after, @strip_id, move, may_lose_generator: true) catch _ {
      return false
    }
  }

  removal.cords_on(after, @strip_id).is_empty()
}

// `changed` is the rack as a change that keeps every other rule would leave it.
pub fn Plan.check_change(self, changed: Rack) {
  if not @fits(changed) {
    fail error.conflict("The rack's open work order could no longer be finished.", code: "reserved")
  }
}

// The same, for a change that's a single move of this cord.
pub fn Plan.check_move(self, changed: Rack, cord_id: Int) {
  if @done.has(cord_id) or @remaining.any(move => move.cord_id == cord_id) {
    fail error.conflict("That cord has a step in an open work order.", code: "reserved")
  }

  @check_change(changed)
}

// Returns the move to save for this cord, or none if its step has been done already.
pub fn Plan.judge_step(self, rack: Rack, cord_id: Int) -> Move? {
  if @done.has(cord_id) { return none }
  move = @remaining.first_where(step => step.cord_id == cord_id) else fail StepError.no_such_step

  var after = copy rack
  removal.make_move(@rewound(rack), edit after, @strip_id, move) catch problem {
    fail StepError.refused(problem)
  }

  move
}
