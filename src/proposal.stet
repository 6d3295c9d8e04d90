// Proposes new outlets for the cords of a strip that's to be removed.
part proofs/proposal

import json { Json }
import ./packing { Bin, Item, Resource }
import ./removal { is_partway, moves_keep_rules, reason_in_removal, rewired }
import ./wiring { Cord, Move, Obstacle, Plug, Rack, is_safe, with_move }

pub data Blocked is Json { strip_id: Int, reason: Obstacle }

// `strips` says why each strip can't take the cord, once the proposed moves have been made.
pub data Unplaced is Json { cord_id: Int, server_id: Int, strips: List<Blocked> }

// If `is_best` is false, the search ran out of steps, and there may be a way to place more.
pub data Proposal is Json { moves: List<Move>, unplaced: List<Unplaced>, is_best: Bool }

// ## What a proposal has to say
// Only claims use these.

spec fn is_free(rack: Rack, strip_id: Int, outlet: Int, plug: Plug) -> Bool {
  rack.strips.get(strip_id) is some(strip)
    and 1 <= outlet <= strip.outlets.size
    and strip.outlets[outlet - 1] == plug
    and every _, cord in rack.cords { cord.strip_id != strip_id or cord.outlet != outlet }
}

// A removal that had got as far as `now` would be refused for this reason, whichever of the strip's
// free outlets for the cord's plug it tried. If there's no such outlet, that's the reason.
spec fn is_reason(reason: Obstacle?, before: Rack, now: Rack, cord_id: Int, strip_id: Int) -> Bool {
  cord = now.cords.get(cord_id) else return false
  if not any outlet: Int { is_free(now, strip_id, outlet, cord.plug) } {
    return reason == :no_free_outlet
  }

  every outlet: Int {
    if is_free(now, strip_id, outlet, cord.plug) {
      reason == reason_in_removal(before, now, cord.strip_id, Move { cord_id, strip_id, outlet })
    }
  }
}

// It names the cord's server, and gives the reason for each strip of `onto` in turn.
spec fn is_explained(left: Unplaced, before: Rack, after: Rack, onto: [Int]) -> Bool {
  before.cords.get(left.cord_id)?.server_id == left.server_id
    and left.strips.size == onto.size
    and every at, blocked in left.strips {
      blocked.strip_id == onto[at]
        and is_reason(blocked.reason, before, after, left.cord_id, onto[at])
    }
}

spec fn are_other_strips(onto: [Int], rack: Rack, strip_id: Int) -> Bool {
  onto.all_distinct(id => id) and every id in onto { id != strip_id and rack.strips.has(id) }
}

spec fn empties(rack: Rack, strip_id: Int, moves: [Move]) -> Bool {
  every _, cord in rewired(rack, moves).cords { cord.strip_id != strip_id }
}

spec fn go_onto(moves: [Move], onto: [Int]) -> Bool {
  every move in moves { onto.has(move.strip_id) }
}

// Any other moves that a proposal's might be compared with. As a spec type, it can be of any size.
spec data Alternative { moves: List<Move> }

// No removal could move more than `count` of the strip's cords onto those strips.
spec fn is_the_most(count: Int, rack: Rack, strip_id: Int, onto: [Int]) -> Bool {
  every other: Alternative {
    if moves_keep_rules(rack, strip_id, other.moves) and go_onto(other.moves, onto) {
      other.moves.size <= count
    }
  }
}

// ## Finding the moves

// `propose` claims that this never happens to a rack that's safe.
fn search_went_wrong(how: Literal) -> never { panic(how) }

// A strip that may take cords, with the numbers of its free outlets for each plug, lowest first.
data Target { id: Int, free_outlets: List<List<Int>> }

fn Target.new(rack: Rack, id: Int) -> Target {
  claim result.id == id and result.describes(rack)

  taken =
    Set.of(rack.cords.filter_map((_, cord) => if cord.strip_id == id { cord.outlet } else { none }))
  prove every outlet: Int {
    taken.has(outlet) == any _, cord in rack.cords { cord.strip_id == id and cord.outlet == outlet }
  }

  var free_outlets = List.filled(Plug.all.size, List<Int>())
  for at, plug in rack.strips[id].outlets {
    invariant every each: Plug { lists_free(free_outlets[Int(each)], rack, id, each, at) }

    if not taken.has(at + 1) { free_outlets[Int(plug)].push(at + 1) }
  }

  Target { id, free_outlets }
}

// Outlets that take the same plug are alike, so the first free one stands for them all.
fn Target.obstacle(self, rack: Rack, cord_id: Int, backup: Int?) -> Obstacle? {
  claim every before: Rack {
    if @describes(rack)
        and is_backup_for(backup, before, rack, cord_id)
        and is_safe(before)
        and rack.cords.get(cord_id) is some(cord)
        and cord.strip_id != @id
        and is_partway(before, rack, cord.strip_id) {
      (result is none) == can_take(before, rack, cord_id, @id)
    }
  } by {
    if rack.cords.get(cord_id) is some(cord) {
      no_reason_means_room(result, before, rack, cord.strip_id, cord_id, @id)
    }
  }

  claim every before: Rack {
    if @describes(rack) and is_backup_for(backup, before, rack, cord_id) {
      is_reason(result, before, rack, cord_id, @id)
    }
  }

  proof if rack.cords.get(cord_id) is some(cord) { some_outlet_is_free(rack, @id, cord.plug) }

  outlet = @free_outlets[Int(rack.cords[cord_id].plug)].first() else return :no_free_outlet
  proof if @describes(rack) {
    free_outlets_are_alike(rack, Move { cord_id, strip_id: @id, outlet })
  }

  rack.obstacle_to(Move { cord_id, strip_id: @id, outlet })
    else if rack.strips[@id].supply_id == backup { :loses_backup } else { none }
}

fn Target.take_outlet(edit self, plug: Plug) -> Int {
  claim @has_given(old self, plug, result)

  edit numbers = @free_outlets[Int(plug)]
  if numbers.is_empty() { search_went_wrong("the search ran a strip out of outlets") }
  numbers.remove(0)
}

fn Target.as_bin(self, rack: Rack) -> Bin {
  claim if @describes(rack) {
    result.free_outlets.size == Plug.all.size
      and every resource: Resource { packing.spare(result, resource) == room(rack, @id, resource) }
  }

  Bin {
    spare_watts: Int(rack.strips[@id].rated_watts - rack.load(@id)),
    free_outlets: @free_outlets.map(numbers => numbers.size),
  }
}

// Each cord can be judged by itself, as a promised server has at most one on any strip, and a
// backup is settled before the first move. One that stays on its own supply changes nothing for the
// customer, so it prefers those strips.
fn as_item(rack: Rack, cord_id: Int, targets: [Target]) -> Item {
  spec onto = targets.map(target => target.id)
  claim if is_safe(rack)
      and (every target in targets {
        target.describes(rack) and rack.cords.get(cord_id)?.strip_id != target.id
      }) {
    is_item_for(result, rack, cord_id, onto)
  }

  cord = rack.cords[cord_id]
  supply_id = rack.strips[cord.strip_id].supply_id
  backup = removal.backup_of(rack, cord.strip_id, cord.server_id)
  prove is_backup_for(backup, rack, rack, cord_id)
  allowed = List
    .filled_by(targets.size, at => at)
    .filter(at => targets[at].obstacle(rack, cord_id, backup) is none)
  preferred = allowed.filter(at => rack.strips[targets[at].id].supply_id == supply_id)
  Item { watts: cord.watts, plug: cord.plug, allowed, preferred }
}

// Returns the moves, and whether they're known to be the most that there can be.
fn find_moves(rack: Rack, strip_id: Int, onto: [Int]) -> (List<Move>, Bool) {
  proved require are_other_strips(onto, rack, strip_id)
  claim go_onto(result.0, onto)
  claim if is_safe(rack) {
    moves_keep_rules(rack, strip_id, result.0)
      and leaves_none_that_fits(rack, strip_id, onto, result.0)
  }

  claim if is_safe(rack) and result.1 { is_the_most(result.0.size, rack, strip_id, onto) }
  claim if is_safe(rack) and empties(rack, strip_id, result.0) { result.1 }
  claim before search_went_wrong(_) { not is_safe(rack) }

  var targets = onto.map(id => Target.new(rack, id))
  cord_ids = removal.cords_on(rack, strip_id).sorted_by(id => rack.cords[id].outlet)
  items = cord_ids.map(id => as_item(rack, id, targets))
  bins = targets.map(target => target.as_bin(rack))
  packed = packing.pack(items, bins)

  // The proof follows the rack and the packing side by side, one move at a time.
  spec model = Model { rack, strip_id, onto, cord_ids, items, bins }
  prove identical(targets.map(target => target.id), onto)
  prove if is_safe(rack) { model.is_faithful() }
  proof if is_safe(rack) { tracks_no_moves(model, first_places(packed.places, 0)) }

  var moves = List<Move>()
  for at, cord_id in cord_ids {
    invariant targets.size == onto.size and every bin, target in targets { target.id == onto[bin] }

    // The moves so far are those of the packing's first places, so the two have the same room left.
    invariant if is_safe(rack) { model.tracks(moves, first_places(packed.places, at)) }
    invariant if is_safe(rack) {
      every target in targets { target.describes(rewired(rack, moves)) }
    }

    proof if is_safe(rack) { next_place_is_open(model, moves, packed.places, at) }
    bin = packed.places[at] else continue
    spec (now, was) = (rewired(rack, moves), targets)
    move = Move {
      cord_id,
      strip_id: targets[bin].id,
      outlet: targets[bin].take_outlet(items[at].plug),
    }

    proof if is_safe(rack) {
      tracks_next_move(model, moves, first_places(packed.places, at), move, at, bin)
      prove every other, target in targets { target.describes(with_move(now, move)) } by {
        target_follows_move(was[other], target, now, move)
      }
    }

    moves.push(move)
  }

  proof if is_safe(rack) {
    full_packing_leaves_none(model, moves, packed.places)
    best_packing_moves_most(model, moves, packed.places)
  }

  (moves, packed.is_best)
}

fn explain(before: Rack, after: Rack, cord_id: Int, targets: [Target]) -> Unplaced {
  spec onto = targets.map(target => target.id)
  spec is_left = before.cords.get(cord_id) is some(cord)
    and after.cords.get(cord_id)?.strip_id == cord.strip_id
    and is_partway(before, after, cord.strip_id)
    and every target in targets { target.describes(after) and target.id != cord.strip_id }
  claim result.cord_id == cord_id
  claim if is_left { is_explained(result, before, after, onto) }
  claim before search_went_wrong(_) {
    not (is_left and is_safe(before)) or any id in onto { can_take(before, after, cord_id, id) }
  }

  cord = before.cords[cord_id]
  backup = removal.backup_of(before, cord.strip_id, cord.server_id)
  prove if is_left { is_backup_for(backup, before, after, cord_id) }
  strips = targets.map(target => Blocked {
    strip_id: target.id,
    reason: target.obstacle(after, cord_id, backup)
      else search_went_wrong("a cord is left only if no strip can take it"),
  })

  Unplaced { cord_id, server_id: cord.server_id, strips }
}

// `onto` has the strips that may take its cords.
pub fn propose(rack: Rack, strip_id: Int, onto: [Int]) -> Proposal {
  require onto.all(id => id != strip_id and rack.strips.has(id))
  proved require onto.all_distinct(id => id)

  // The rules accept the moves, and the cords that it names are just those that they leave behind.
  claim any removal.after_moves(before, emptied, moves) returned after {
    identical(before, rack) and emptied == strip_id and moves == result.moves and every id: Int {
      result.unplaced.any(cord => cord.cord_id == id) == (after.cords.get(id)?.strip_id == strip_id)
    }
  }

  claim go_onto(result.moves, onto)
  claim every left in result.unplaced {
    is_explained(left, rack, rewired(rack, result.moves), onto)
  }

  // If it says that it's the best then it is, and it says so whenever it has placed every cord.
  claim if is_safe(rack) and result.is_best { is_the_most(result.moves.size, rack, strip_id, onto) }
  claim if is_safe(rack) and result.unplaced.is_empty() { result.is_best }

  // One that names no unplaced cord can be carried out as it stands.
  claim if is_safe(rack) and result.unplaced.is_empty() {
    removal.remove_strip(rack, strip_id, result.moves) succeeds
  }

  // The search never breaks a rule, or leaves out a cord that still fits.
  claim before search_went_wrong(_) { not is_safe(rack) }

  (moves, is_best) = find_moves(rack, strip_id, onto)
  after = removal.after_moves(rack, strip_id, moves) catch _ {
    search_went_wrong("the search broke a rule")
  }

  targets = onto.map(id => Target.new(after, id))
  prove identical(targets.map(target => target.id), onto)
  prove is_partway(rack, after, strip_id)
  unplaced =
    removal.cords_on(after, strip_id).map(cord_id => explain(rack, after, cord_id, targets))
  Proposal { moves, unplaced, is_best }
}
