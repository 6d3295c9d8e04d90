// The rules for correcting a strip's supply and rating, and the words of each refusal.
import error { Sentence }
import ./wiring { Cord, Rack, Strip, Watts, break_promise, has_no_clash, is_safe }

// `has_generator` is the supply's.
pub data Correction { supply_id: Int, has_generator: Bool, rated_watts: Watts }

pub type CorrectionError = same_supply(server_ids: List<Int>) | overload

// ## What a correction has to keep
// Only claims use these, and they share no code with the checks below.

// `now` is `before` with this strip's supply and rating corrected, and nothing else changed.
spec fn is_corrected(before: Rack, now: Rack, id: Int, correction: Correction) -> Bool {
  identical(now.cords, before.cords)
    and (every other: Int {
      if other != id { now.strips.get(other) == before.strips.get(other) }
    })
    and before.strips.get(id) is some(was)
    and now.strips.get(id) is some(strip)
    and strip.outlets == was.outlets
    and (strip.supply_id, strip.has_generator, strip.rated_watts)
      == (correction.supply_id, correction.has_generator, correction.rated_watts)
}

// Like `wiring.with_cord`, this would be a spec function if one could edit a Map.
fn with_correction(rack: Rack, id: Int, correction: Correction) -> Rack {
  var changed = rack
  if edit changed.strips.get(id) is some(strip) {
    strip = Strip {
      supply_id: correction.supply_id,
      has_generator: correction.has_generator,
      rated_watts: correction.rated_watts,
      outlets: strip.outlets,
    }
  }

  changed
}

// Two of this server's cords are on one supply, though it was promised two.
spec fn has_broken_promise(rack: Rack, server_id: Int) -> Bool {
  any id, cord in rack.cords {
    cord.server_id == server_id
      and any other_id, other in rack.cords { id != other_id and break_promise(rack, cord, other) }
  }
}

// ## Judging a correction

// For the claims just below: the cord is on this strip, and its server has a promise and another
// cord on that supply.
spec fn is_at_risk(rack: Rack, id: Int, cord: Cord, strip_id: Int, supply_id: Int) -> Bool {
  cord.strip_id == strip_id and rack.would_share_supply(id, cord, supply_id)
}

// The ids of the promised servers that would have one supply if this strip were on that one.
fn promises_broken_by(rack: Rack, strip_id: Int, supply_id: Int) -> List<Int> {
  claim every id, cord in rack.cords {
    if is_at_risk(rack, id, cord, strip_id, supply_id) { result.has(cord.server_id) }
  }

  claim every server_id in result {
    any id, cord in rack.cords {
      cord.server_id == server_id and is_at_risk(rack, id, cord, strip_id, supply_id)
    }
  }

  claim every at in 1..result.size { result[at - 1] < result[at] }

  var server_ids = rack.cords.filter_map((id, cord) => {
    is_broken = cord.strip_id == strip_id and rack.would_share_supply(id, cord, supply_id)
    if is_broken { cord.server_id } else { none }
  })

  server_ids.sort()
  server_ids.dedup()
  server_ids
}

// Unlike a move, this may take cords off a generator, since it records how they're really fed.
pub fn correct(edit rack: Rack, id: Int, correction: Correction) {
  require rack.strips.has(id)

  // It's refused exactly when the rack would no longer be safe, and a promise comes before watts.
  spec wanted = with_correction(old rack, id, correction)
  claim if is_safe(old rack) { succeeds == is_safe(wanted) }
  claim if is_safe(old rack) and fails problem {
    (problem is :same_supply(_)) == not has_no_clash(wanted)
  }

  // A refusal lists just the servers whose promises it would break, once each and in rising order.
  claim if is_safe(old rack) and fails problem and problem is :same_supply(listed) {
    (every server_id: Int {
      listed.has(server_id) == has_broken_promise(wanted, server_id)
    }) and every at in 1..listed.size { listed[at - 1] < listed[at] }
  }

  claim identical(rack, if succeeds { wanted } else { old rack })

  // Whatever is accepted does no harm, and changes that strip alone.
  claim if is_safe(old rack) { is_safe(rack) }
  claim if succeeds { is_corrected(old rack, rack, id, correction) }

  at_risk = promises_broken_by(rack, id, correction.supply_id)
  if not at_risk.is_empty() { fail CorrectionError.same_supply(at_risk) }
  if rack.load(id) > correction.rated_watts { fail CorrectionError.overload }

  edit strip = rack.strips[id]
  strip.supply_id = correction.supply_id
  strip.has_generator = correction.has_generator
  strip.rated_watts = correction.rated_watts
}

// ## Saying why a correction is refused

const max_named_servers = 10

// Counts the servers, and names the first few.
fn left_on_one_supply(server_ids: [Int]) -> Sentence {
  var named: Sentence = "{server_ids[0]}"
  if server_ids.size == 1 {
    return "1 promised server would be left on one supply (id {named})"
  }

  for id in server_ids.first_items(max_named_servers)[1..] { named = "{named}, {id}" }
  if server_ids.size > max_named_servers { named = "{named} and more" }
  "{server_ids.size} promised servers would be left on one supply (ids {named})"
}

pub fn CorrectionError.as_error(self) -> error.Error {
  (code, explanation): (Sentence, Sentence) = match self {
    :same_supply(server_ids) => ("same_supply", left_on_one_supply(server_ids))
    :overload => ("overload", "its load would be beyond its rated watts")
  }

  error.conflict("The strip can't be corrected: {explanation}.", code: code)
}

// If the correction is true, the order's steps were judged on a wrong record, and may do harm.
pub fn kept_out_by(order_id: Int) -> error.Error {
  advice: Sentence =
    "move no more of that order's cords, cancel the order, and send the correction again"
  error.conflict(
    "Work order {order_id} could no longer be finished. If the correction is true, {advice}.",
    code: "reserved",
  )
}
