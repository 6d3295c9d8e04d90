// One rack's strips and cords, and the rules for plugging a cord in or moving it. A cord only
// reaches the strips of its server's rack, so each rule can be decided from that rack alone.
import error
import json { Json }
import maps
import sql { Row }

pub type Watts = Int where 1 <= it <= 1_000_000

// An outlet goes by the plug that it takes, so an IEC C13 outlet is recorded as c14.
pub type Plug = c14 | c20 | nema_5_15 | nema_5_20 | nema_l6_20 | nema_l6_30 | schuko | bs_1363
pub Plug is Json
pub Plug is Row

// Outlets are numbered from 1, as they are on the strip itself.
pub data Strip { supply_id: Int, has_generator: Bool, rated_watts: Watts, outlets: List<Plug> }

pub data Cord {
  server_id: Int,
  needs_two_supplies: Bool,
  watts: Watts,  // This is all that the server draws, since one cord may be left to carry it.
  plug: Plug,
  strip_id: Int,
  outlet: Int,
}

// Both maps are by id.
pub data Rack { strips: Map<Int, Strip>, cords: Map<Int, Cord> }

pub data Move is Json { cord_id: Int, strip_id: Int, outlet: Int }

pub table Obstacle | explanation: Literal {
  no_such_outlet   | "its rack has no such outlet"
  wrong_plug       | "the outlet takes another plug"
  outlet_taken     | "the outlet holds another cord"
  same_supply      | "its server was promised two supplies, and would have only one"
  overload         | "the strip would be beyond its rated watts"
  loses_generator  | "it has a generator, and that strip has none"
  loses_backup     | "that strip is on its server's backup supply"
  no_free_outlet   | "the strip has no free outlet for its plug"
}

pub Obstacle is Json

pub fn Obstacle.as_error(self) -> error.Error {
  error.conflict("The cord can't go there: {@explanation}.", code: "{self}")
}

pub data Refusal { cord_id: Int, obstacle: Obstacle }

// ## What a safe rack is, and why a cord is refused
// Only claims use these, and they share no code with the checks below.

spec fn fits_outlet(rack: Rack, cord: Cord) -> Bool {
  rack.strips.get(cord.strip_id) is some(strip)
    and 1 <= cord.outlet <= strip.outlets.size
    and strip.outlets[cord.outlet - 1] == cord.plug
}

spec fn share_outlet(a: Cord, b: Cord) -> Bool { a.strip_id == b.strip_id and a.outlet == b.outlet }

pub spec fn break_promise(rack: Rack, a: Cord, b: Cord) -> Bool {
  a.server_id == b.server_id
    and (a.needs_two_supplies or b.needs_two_supplies)
    and rack.strips.get(a.strip_id)?.supply_id == rack.strips.get(b.strip_id)?.supply_id
}

pub spec fn watts_on(rack: Rack, strip_id: Int) -> Int {
  rack.cords.values().sum(cord => if cord.strip_id == strip_id { Int(cord.watts) } else { 0 })
}

spec fn is_within_ratings(rack: Rack) -> Bool {
  every id, strip in rack.strips { watts_on(rack, id) <= strip.rated_watts }
}

pub spec fn has_no_clash(rack: Rack) -> Bool {
  every id, cord in rack.cords {
    every other_id, other in rack.cords {
      if id != other_id {
        not share_outlet(cord, other) and not break_promise(rack, cord, other)
      }
    }
  }
}

pub spec fn is_safe(rack: Rack) -> Bool {
  (every _, cord in rack.cords { fits_outlet(rack, cord) })
    and has_no_clash(rack)
    and is_within_ratings(rack)
}

// Why the rack can't have `cord`, in place of any that has this id. If several reasons are true,
// it's the first of them.
pub spec fn reason_against(rack: Rack, id: Int, cord: Cord) -> Obstacle? {
  strip = rack.strips.get(cord.strip_id) else return :no_such_outlet
  if cord.outlet < 1 or cord.outlet > strip.outlets.size { return :no_such_outlet }
  if not fits_outlet(rack, cord) { return :wrong_plug }
  if any other_id, other in rack.cords { other_id != id and share_outlet(cord, other) } {
    return :outlet_taken
  }

  if any other_id, other in rack.cords { other_id != id and break_promise(rack, cord, other) } {
    return :same_supply
  }

  // A cord that's on the strip already isn't counted twice.
  var watts = watts_on(rack, cord.strip_id) + cord.watts
  if rack.cords.get(id) is some(was) and was.strip_id == cord.strip_id { watts -= was.watts }
  if watts > strip.rated_watts { :overload } else { none }
}

pub spec fn is_on_generator(rack: Rack, cord: Cord) -> Bool {
  rack.strips.get(cord.strip_id) is some(strip) and strip.has_generator
}

// The move would take its cord off a generator.
pub spec fn is_blocked(rack: Rack, move: Move) -> Bool {
  rack.cords.get(move.cord_id) is some(cord)
    and is_on_generator(rack, cord)
    and rack.strips.get(move.strip_id) is some(strip)
    and not strip.has_generator
}

// A lost generator comes before any other reason, if the move names one of the rack's strips.
pub spec fn reason_against_move(rack: Rack, move: Move, may_lose_generator: Bool) -> Obstacle? {
  was = try rack.cords.get(move.cord_id)
  now = Cord { ..was, strip_id: move.strip_id, outlet: move.outlet }
  loses_generator = is_on_generator(rack, was) and not is_on_generator(rack, now)
  if loses_generator and not may_lose_generator and rack.strips.has(move.strip_id) {
    return :loses_generator
  }

  reason_against(rack, move.cord_id, now)
}

// ## The rack that a change would leave, whether or not the rules allow it
// Only claims use these too. They would be spec functions if one could edit a Map.

fn with_cord(rack: Rack, id: Int, cord: Cord) -> Rack {
  var changed = rack
  changed.cords[id] = cord
  changed
}

pub fn with_move(rack: Rack, move: Move) -> Rack {
  var changed = rack
  if edit changed.cords.get(move.cord_id) is some(cord) {
    cord = Cord { ..cord, strip_id: move.strip_id, outlet: move.outlet }
  }

  changed
}

// ## Plugging a cord in

pub fn Rack.load(self, strip_id: Int) -> i128 {
  claim result == watts_on(self, strip_id)

  maps.sum(@cords, cord => if cord.strip_id == strip_id { Int(cord.watts) } else { 0 })
}

pub fn Rack.would_share_supply(self, id: Int, cord: Cord, supply_id: Int) -> Bool {
  @cords.any(
    (other_id, other) => other_id != id
      and other.server_id == cord.server_id
      and (cord.needs_two_supplies or other.needs_two_supplies)
      and @strips.get(other.strip_id)?.supply_id == supply_id
  )
}

// Returns what keeps the rack from having `cord`, in place of any that has this id.
fn Rack.obstacle(self, id: Int, cord: Cord) -> Obstacle? {
  claim result == reason_against(self, id, cord)

  strip = @strips.get(cord.strip_id) else return :no_such_outlet
  if not (1 <= cord.outlet <= strip.outlets.size) { return :no_such_outlet }
  if strip.outlets[cord.outlet - 1] != cord.plug { return :wrong_plug }

  is_taken = @cords.any(
    (other_id, other) => other_id != id
      and other.strip_id == cord.strip_id
      and other.outlet == cord.outlet
  )
  if is_taken { return :outlet_taken }
  if @would_share_supply(id, cord, strip.supply_id) { return :same_supply }

  freed = if @cords.get(id) is some(was) and was.strip_id == cord.strip_id {
    Int(was.watts)
  } else {
    0
  }

  if @load(cord.strip_id) - freed + cord.watts > strip.rated_watts { return :overload }
  none
}

// Adds a cord, or replaces the one that has this id.
pub fn Rack.connect(edit self, id: Int, cord: Cord) {
  // It's refused exactly when the rack would no longer be safe.
  claim if is_safe(old self) { succeeds == is_safe(with_cord(old self, id, cord)) }
  claim identical(self, if succeeds { with_cord(old self, id, cord) } else { old self })
  claim if fails refusal {
    refusal.cord_id == id and refusal.obstacle == reason_against(old self, id, cord)
  }

  if @obstacle(id, cord) is some(obstacle) { fail Refusal { cord_id: id, obstacle } }
  @cords[id] = cord
}

// ## Moving a cord

fn Rack.has_generator(self, strip_id: Int) -> Bool? { @strips.get(strip_id)?.has_generator }

pub fn Rack.loses_generator(self, move: Move) -> Bool {
  claim result == is_blocked(self, move)

  @has_generator(@cords[move.cord_id].strip_id) == true and @has_generator(move.strip_id) == false
}

fn Rack.moved_cord(self, move: Move) -> Cord {
  Cord { ..@cords[move.cord_id], strip_id: move.strip_id, outlet: move.outlet }
}

pub fn Rack.obstacle_to(self, move: Move, may_lose_generator: Bool = false) -> Obstacle? {
  claim result == reason_against_move(self, move, may_lose_generator)

  if @loses_generator(move) and not may_lose_generator { return :loses_generator }
  @obstacle(move.cord_id, @moved_cord(move))
}

pub fn Rack.move(edit self, move: Move, may_lose_generator: Bool = false) {
  require @cords.has(move.cord_id)

  spec was = (old @cords)[move.cord_id]
  spec now = Cord { ..was, strip_id: move.strip_id, outlet: move.outlet }
  spec wanted = with_move(old self, move)
  spec keeps_generator = if is_on_generator(old self, was) { is_on_generator(old self, now) }
  claim identical(self, if succeeds { wanted } else { old self })
  claim if is_safe(old self) {
    succeeds == (is_safe(wanted) and (keeps_generator or may_lose_generator))
  }

  spec reason = reason_against_move(old self, move, may_lose_generator)
  claim succeeds == (reason is none)
  claim if fails refusal {
    refusal.cord_id == move.cord_id and refusal.obstacle == reason
  }

  if @obstacle_to(move, may_lose_generator) is some(obstacle) {
    fail Refusal { cord_id: move.cord_id, obstacle }
  }

  moved = @moved_cord(move)
  edit cord = @cords[move.cord_id]
  cord = moved
}
