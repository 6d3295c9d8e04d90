// Proposes new outlets for the cords of a strip that's to be removed.
import json { Json }
import ./packing { Bin, Item }
import ./removal
import ./wiring { Move, Obstacle, Plug, Rack }

pub data Blocked is Json { strip_id: Int, reason: Obstacle }

// `strips` says why each strip can't take the cord, once the proposed moves have been made.
pub data Unplaced is Json { cord_id: Int, server_id: Int, strips: List<Blocked> }

// If `is_best` is false, the search ran out of steps, and there may be a way to place more.
pub data Proposal is Json { moves: List<Move>, unplaced: List<Unplaced>, is_best: Bool }

// A strip that may take cords, with the numbers of its free outlets for each plug, lowest first.
data Target { id: Int, free_outlets: List<List<Int>> }

fn Target.new(rack: Rack, id: Int) -> Target {
  taken =
    Set.of(rack.cords.filter_map((_, cord) => if cord.strip_id == id { cord.outlet } else { none }))
  var free_outlets = List.filled(Plug.all.size, List<Int>())
  for at, plug in rack.strips[id].outlets {
    if not taken.has(at + 1) { free_outlets[Int(plug)].push(at + 1) }
  }

  Target { id, free_outlets }
}

// Outlets that take the same plug are alike, so the first free one stands for them all.
fn Target.obstacle(self, rack: Rack, cord_id: Int, backup: Int?) -> Obstacle? {
  outlet = @free_outlets[Int(rack.cords[cord_id].plug)].first() else return :no_free_outlet
  rack.obstacle_to(Move { cord_id, strip_id: @id, outlet })
    else if rack.strips[@id].supply_id == backup { :loses_backup } else { none }
}

fn Target.as_bin(self, rack: Rack) -> Bin {
  Bin {
    spare_watts: Int(rack.strips[@id].rated_watts - rack.load(@id)),
    free_outlets: @free_outlets.map(numbers => numbers.size),
  }
}

// Each cord can be judged by itself, as a promised server has at most one on any strip, and a
// backup is settled before the first move. One that stays on its own supply changes nothing for the
// customer, so it prefers those strips.
fn as_item(rack: Rack, cord_id: Int, targets: [Target]) -> Item {
  cord = rack.cords[cord_id]
  supply_id = rack.strips[cord.strip_id].supply_id
  backup = removal.backup_of(rack, cord.strip_id, cord.server_id)
  allowed = List
    .filled_by(targets.size, at => at)
    .filter(at => targets[at].obstacle(rack, cord_id, backup) is none)
  preferred = allowed.filter(at => rack.strips[targets[at].id].supply_id == supply_id)
  Item { watts: cord.watts, plug: cord.plug, allowed, preferred }
}

// Returns the moves, and whether they're known to be the most that there can be.
fn find_moves(rack: Rack, strip_id: Int, onto: [Int]) -> (List<Move>, Bool) {
  var targets = onto.map(id => Target.new(rack, id))
  cord_ids = removal.cords_on(rack, strip_id).sorted_by(id => rack.cords[id].outlet)
  items = cord_ids.map(id => as_item(rack, id, targets))
  packed = packing.pack(items, targets.map(target => target.as_bin(rack)))

  var moves = List<Move>()
  for at, cord_id in cord_ids {
    edit target = targets[packed.places[at] else continue]
    outlet = target.free_outlets[Int(items[at].plug)].remove(0)
    moves.push(Move { cord_id, strip_id: target.id, outlet })
  }

  (moves, packed.is_best)
}

fn explain(before: Rack, after: Rack, cord_id: Int, targets: [Target]) -> List<Blocked> {
  cord = before.cords[cord_id]
  backup = removal.backup_of(before, cord.strip_id, cord.server_id)
  targets.map(target => Blocked {
    strip_id: target.id,
    reason: target.obstacle(after, cord_id, backup)
      else panic("a cord is left only if no strip can take it"),
  })
}

// `onto` has the strips that may take its cords, each once.
pub fn propose(rack: Rack, strip_id: Int, onto: [Int]) -> Proposal {
  require onto.all(id => id != strip_id and rack.strips.has(id))

  // The rules accept the moves, and the cords that it names are just those that they leave behind.
  claim any removal.after_moves(before, emptied, moves) returned after {
    identical(before, rack) and emptied == strip_id and moves == result.moves and every id: Int {
      result.unplaced.any(cord => cord.cord_id == id) == (after.cords.get(id)?.strip_id == strip_id)
    }
  }

  (moves, is_best) = find_moves(rack, strip_id, onto)
  after = removal.after_moves(rack, strip_id, moves) catch _ { panic("the search broke a rule") }

  targets = onto.map(id => Target.new(after, id))
  unplaced = removal.cords_on(after, strip_id).map(cord_id => Unplaced {
    cord_id,
    server_id: after.cords[cord_id].server_id,
    strips: explain(rack, after, cord_id, targets),
  })

  Proposal { moves, unplaced, is_best }
}
