// Shows that a strip's removal is the packing problem that's made from it.
part of proposal

// ## A strip's room

// How many of a strip's first few outlets are free for this plug.
spec fn free_among(rack: Rack, strip_id: Int, plug: Plug, count: Int) -> Int {
  range_list(0, count).count(at => is_free(rack, strip_id, at + 1, plug))
}

spec fn room(rack: Rack, strip_id: Int, resource: Resource) -> Int {
  opaque

  strip = rack.strips.get(strip_id) else return 0
  match resource {
    :watts => strip.rated_watts - wiring.watts_on(rack, strip_id)
    :outlets(plug) => free_among(rack, strip_id, plug, strip.outlets.size)
  }
}

// `numbers` has the free outlets among a strip's first few, lowest first.
spec fn lists_free(numbers: [Int], rack: Rack, strip_id: Int, plug: Plug, count: Int) -> Bool {
  numbers.size == free_among(rack, strip_id, plug, count)
    and (every outlet in numbers { outlet <= count and is_free(rack, strip_id, outlet, plug) })
    and every j in 0..numbers.size {
      every i in 0..j { numbers[i] < numbers[j] }
    }
}

spec fn Target.describes(self, rack: Rack) -> Bool {
  @free_outlets.size == Plug.all.size and rack.strips.get(@id) is some(strip) and every plug: Plug {
    lists_free(@free_outlets[Int(plug)], rack, @id, plug, strip.outlets.size)
  }
}

spec fn is_backup_for(backup: Int?, before: Rack, now: Rack, cord_id: Int) -> Bool {
  identical(before.strips, now.strips)
    and now.cords.get(cord_id) is some(cord)
    and before.cords.get(cord_id)?.server_id == cord.server_id
    and every supply_id: Int {
      (backup == supply_id) == removal.is_backup(before, cord.strip_id, cord.server_id, supply_id)
    }
}

proof fn some_outlet_is_free(rack: Rack, strip_id: Int, plug: Plug) {
  claim room(rack, strip_id, :outlets(plug)) >= 0
  claim (room(rack, strip_id, :outlets(plug)) > 0)
    == any outlet: Int { is_free(rack, strip_id, outlet, plug) }

  if rack.strips.get(strip_id) is some(strip) {
    prove every outlet in 1..=strip.outlets.size {
      range_list(0, strip.outlets.size)[outlet - 1] + 1 == outlet
    }
  }
}

proof fn free_outlets_are_alike(rack: Rack, move: Move) {
  require rack.cords.get(move.cord_id) is some(cord)
    and is_free(rack, move.strip_id, move.outlet, cord.plug)
  claim every outlet: Int {
    if is_free(rack, move.strip_id, outlet, rack.cords[move.cord_id].plug) {
      wiring.reason_against_move(rack, Move { ..move, outlet }, false)
        == wiring.reason_against_move(rack, move, false)
    }
  }
}

// What a cord uses up on its strip.
spec fn draw(cord: Cord, resource: Resource) -> Int {
  match resource {
    :watts => cord.watts
    :outlets(plug) => if cord.plug == plug { 1 } else { 0 }
  }
}

proof fn move_takes_outlet(rack: Rack, move: Move, strip_id: Int, plug: Plug) {
  require rack.cords.get(move.cord_id) is some(cord) and cord.strip_id != strip_id
  claim every outlet: Int {
    is_free(with_move(rack, move), strip_id, outlet, plug)
      == (is_free(rack, strip_id, outlet, plug)
        and (strip_id != move.strip_id or outlet != move.outlet))
  }
}

proof fn move_takes_room(rack: Rack, move: Move, strip_id: Int, resource: Resource) {
  require rack.cords.has(move.cord_id)

  spec cord = rack.cords[move.cord_id]
  spec next = with_move(rack, move)

  require cord.strip_id != strip_id and is_free(rack, move.strip_id, move.outlet, cord.plug)

  claim room(next, strip_id, resource)
    == room(rack, strip_id, resource)
      - if strip_id == move.strip_id { draw(cord, resource) } else { 0 }

  if resource is :outlets(plug) and rack.strips.get(strip_id) is some(strip) {
    move_takes_outlet(rack, move, strip_id, plug)
    spec all = range_list(0, strip.outlets.size)
    if strip_id == move.strip_id {
      count_differs_at(
        all,
        move.outlet - 1,
        at => is_free(rack, strip_id, at + 1, plug),
        at => is_free(next, strip_id, at + 1, plug),
      )
    }
  }
}

// This is `was` without its first free outlet for the plug.
spec fn Target.has_given(self, was: Target, plug: Plug, outlet: Int) -> Bool {
  @id == was.id
    and was.free_outlets.get(Int(plug)) is some(numbers)
    and numbers.first() == outlet
    and identical(@free_outlets, was.free_outlets.with_item_at(Int(plug), numbers[1..]))
}

proof fn target_follows_move(was: Target, target: Target, rack: Rack, move: Move) {
  require was.describes(rack) and rack.cords.has(move.cord_id)

  spec (cord, next) = (rack.cords[move.cord_id], with_move(rack, move))

  require cord.strip_id != was.id and is_free(rack, move.strip_id, move.outlet, cord.plug)
  require if was.id == move.strip_id {
    target.has_given(was, cord.plug, move.outlet)
  } else {
    identical(target, was)
  }

  claim target.describes(next)

  prove every plug: Plug {
    lists_free(target.free_outlets[Int(plug)], next, was.id, plug, rack.strips[was.id].outlets.size)
  } by {
    move_takes_room(rack, move, was.id, :outlets(plug))
  }
}

// ## Judging each cord by itself

// The rules that don't depend on where the removed strip's other cords go.
spec fn suits(rack: Rack, cord_id: Int, strip_id: Int) -> Bool {
  opaque

  was = rack.cords.get(cord_id) else return false
  strip = rack.strips.get(strip_id) else return false
  (strip.has_generator or not wiring.is_on_generator(rack, was))
    and not removal.is_backup(rack, was.strip_id, was.server_id, strip.supply_id)
    and every id, other in rack.cords {
      id == cord_id or not wiring.break_promise(rack, Cord { ..was, strip_id }, other)
    }
}

// A promised server has at most one cord on the strip, so no move changes what a promise allows.
proof fn moves_are_independent(before: Rack, now: Rack, strip_id: Int, move: Move) {
  require is_safe(before) and is_partway(before, now, strip_id) and move.strip_id != strip_id
  require now.cords.get(move.cord_id)?.strip_id == strip_id

  spec cord = now.cords[move.cord_id]
  claim (reason_in_removal(before, now, strip_id, move) is none)
    == (is_free(now, move.strip_id, move.outlet, cord.plug)
      and room(now, move.strip_id, :watts) >= cord.watts
      and suits(before, move.cord_id, move.strip_id))

  unfold room(now, move.strip_id, :watts)
  unfold suits(before, move.cord_id, move.strip_id)
  prove before.cords.get(move.cord_id)?.strip_id == strip_id
  spec was = before.cords[move.cord_id]
  spec moved = Cord { ..cord, strip_id: move.strip_id, outlet: move.outlet }
  prove every id, other in before.cords {
    if id != move.cord_id {
      now.cords.get(id) is some(later)
        and wiring.break_promise(now, moved, later)
          == wiring.break_promise(before, Cord { ..was, strip_id: move.strip_id }, other)
    }
  }
}

spec fn can_take(before: Rack, now: Rack, cord_id: Int, strip_id: Int) -> Bool {
  now.cords.get(cord_id) is some(cord)
    and room(now, strip_id, :outlets(cord.plug)) > 0
    and room(now, strip_id, :watts) >= cord.watts
    and suits(before, cord_id, strip_id)
}

proof fn no_reason_means_room(
  reason: Obstacle?,
  before: Rack,
  now: Rack,
  emptied: Int,
  cord_id: Int,
  strip_id: Int,
) {
  require is_safe(before) and is_partway(before, now, emptied) and strip_id != emptied
  require now.cords.get(cord_id)?.strip_id == emptied
  require is_reason(reason, before, now, cord_id, strip_id)
  claim (reason is none) == can_take(before, now, cord_id, strip_id)

  spec cord = now.cords[cord_id]
  some_outlet_is_free(now, strip_id, cord.plug)
  prove every outlet: Int {
    if is_free(now, strip_id, outlet, cord.plug) {
      (reason is none) == can_take(before, now, cord_id, strip_id)
    }
  } by {
    moves_are_independent(before, now, emptied, Move { cord_id, strip_id, outlet })
  }
}

// ## The packing problem

spec fn is_item_for(item: Item, rack: Rack, cord_id: Int, onto: [Int]) -> Bool {
  rack.cords.get(cord_id) is some(cord)
    and item.watts == cord.watts
    and item.plug == cord.plug
    and (every bin in item.allowed { 0 <= bin < onto.size })
    and (every bin, id in onto { item.allowed.has(bin) == can_take(rack, rack, cord_id, id) })
    and every bin in item.preferred { item.allowed.has(bin) }
}

// The items stand for `cord_ids`, and the bins for `onto`.
spec data Model {
  rack: Rack,
  strip_id: Int,
  onto: List<Int>,
  cord_ids: List<Int>,
  items: List<Item>,
  bins: List<Bin>,
}

spec fn Model.is_faithful(self) -> Bool {
  is_safe(@rack)
    and are_other_strips(@onto, @rack, @strip_id)
    and @cord_ids.all_distinct(id => id)
    and (every id: Int {
      @cord_ids.has(id) == (@rack.cords.get(id)?.strip_id == @strip_id)
    })
    and @items.size == @cord_ids.size
    and (every at, item in @items { is_item_for(item, @rack, @cord_ids[at], @onto) })
    and @bins.size == @onto.size
    and every at, bin in @bins {
      bin.free_outlets.size == Plug.all.size and every resource: Resource {
        packing.spare(bin, resource) == room(@rack, @onto[at], resource)
      }
    }
}

// The moves keep the rules, and put the cords where `places` has their items.
spec fn Model.tracks(self, moves: [Move], places: [Int?]) -> Bool {
  opaque

  now = rewired(@rack, moves)
  moves_keep_rules(@rack, @strip_id, moves)
    and go_onto(moves, @onto)
    and packing.fits(@items, @bins, places)
    and moves.size == places.size - places.count(place => place is none)
    and (every at, id in @cord_ids {
      (now.cords.get(id)?.strip_id == @strip_id) == (places.get(at) == some(none))
    })
    and every bin, id in @onto {
      every resource: Resource {
        room(now, id, resource)
          == room(@rack, id, resource) - packing.used(@items, places, bin, resource)
      }
    }
}

// The places of the items before `count`, with the rest left out.
spec fn first_places(places: [Int?], count: Int) -> [Int?] {
  claim result.size == places.size
  claim every at, place in result {
    place == if at < count { places[at] } else { none }
  }

  range_list(0, places.size).map(at => if at < count { places[at] } else { none })
}

proof fn tracks_no_moves(model: Model, places: [Int?]) {
  require model.is_faithful()
  require places.size == model.items.size and every place in places { place is none }
  claim packing.is_problem(model.items, model.bins) and model.tracks([], places)
}

// A strip can take a cord that's still to be moved exactly when its bin can take the item.
proof fn room_agrees(model: Model, moves: [Move], places: [Int?], at: Int, bin: Int) {
  require model.is_faithful() and model.tracks(moves, places)
  require 0 <= at < model.items.size and places.get(at) == some(none) and 0 <= bin < model.onto.size

  spec (now, item) = (rewired(model.rack, moves), model.items[at])
  claim now.cords.get(model.cord_ids[at]) is some(cord)
    and cord.strip_id == model.strip_id
    and cord.plug == item.plug
    and cord.watts == item.watts
  claim can_take(model.rack, now, model.cord_ids[at], model.onto[bin])
    == (item.allowed.has(bin) and packing.has_room_for(item, model.items, model.bins, places, bin))

  unfold model.tracks(moves, places)
  packing.use_is_not_negative(model.items, places, bin, :watts)
}

proof fn tracks_next_move(
  model: Model,
  moves: [Move],
  places: [Int?],
  move: Move,
  at: Int,
  bin: Int,
) {
  require model.is_faithful() and model.tracks(moves, places)
  require 0 <= at < model.items.size and places.get(at) == some(none) and 0 <= bin < model.onto.size
  require move.cord_id == model.cord_ids[at] and move.strip_id == model.onto[bin]

  spec now = rewired(model.rack, moves)

  require is_free(now, move.strip_id, move.outlet, model.items[at].plug)
  require can_take(model.rack, now, move.cord_id, move.strip_id)

  claim model.tracks(moves + [move], places.with_item_at(at, some(bin)))
  claim identical(rewired(model.rack, moves + [move]), with_move(now, move))

  spec (next, placed) = (with_move(now, move), places.with_item_at(at, some(bin)))
  unfold model.tracks(moves, places)
  unfold model.tracks(moves + [move], placed)
  room_agrees(model, moves, places, at, bin)
  removal.good_moves_leave_it_safe(model.rack, model.strip_id, moves)
  moves_are_independent(model.rack, now, model.strip_id, move)
  removal.one_more_move(model.rack, model.strip_id, moves, move)
  prove moves_keep_rules(model.rack, model.strip_id, moves + [move])
  packing.one_more_fits(model.items, model.bins, places, at, bin)
  prove every other, id in model.onto {
    every resource: Resource {
      room(next, id, resource)
        == room(model.rack, id, resource) - packing.used(model.items, placed, other, resource)
    }
  } by {
    move_takes_room(now, move, id, resource)
    packing.one_item_moves(model.items, places, placed, at, other, resource)
  }

  prove every other, id in model.cord_ids {
    (next.cords.get(id)?.strip_id == model.strip_id) == (placed.get(other) == some(none))
  }
}

// The strip that a packing gives the next cord can take it, after the moves for the ones before.
proof fn next_place_is_open(model: Model, moves: [Move], places: [Int?], at: Int) {
  require model.is_faithful() and packing.is_problem(model.items, model.bins)
  require packing.fits(model.items, model.bins, places) and 0 <= at < places.size

  spec (now, placed) = (rewired(model.rack, moves), first_places(places, at))

  require model.tracks(moves, placed)

  claim identical(first_places(places, at + 1), placed.with_item_at(at, places[at]))
  claim if places[at] is some(bin) {
    model.onto.get(bin) is some(id)
      and can_take(model.rack, now, model.cord_ids[at], id)
      and now.cords.get(model.cord_ids[at]) is some(cord)
      and cord.strip_id == model.strip_id
      and cord.plug == model.items[at].plug
  }

  if places[at] is some(bin) {
    packing.next_item_has_room(model.items, model.bins, placed, places, at, bin)
    room_agrees(model, moves, placed, at, bin)
  }
}

// No strip of `onto` can take a cord that the moves leave.
spec fn leaves_none_that_fits(rack: Rack, strip_id: Int, onto: [Int], moves: [Move]) -> Bool {
  after = rewired(rack, moves)
  every cord_id, cord in after.cords {
    if cord.strip_id == strip_id {
      every id in onto { not can_take(rack, after, cord_id, id) }
    }
  }
}

proof fn full_packing_leaves_none(model: Model, moves: [Move], places: [Int?]) {
  require model.is_faithful() and model.tracks(moves, places)
  require packing.is_full(model.items, model.bins, places)
  claim moves_keep_rules(model.rack, model.strip_id, moves)
  claim leaves_none_that_fits(model.rack, model.strip_id, model.onto, moves)

  spec after = rewired(model.rack, moves)
  unfold model.tracks(moves, places)
  removal.good_moves_leave_it_safe(model.rack, model.strip_id, moves)
  prove every at, cord_id in model.cord_ids {
    every bin, id in model.onto {
      if after.cords.get(cord_id)?.strip_id == model.strip_id {
        not can_take(model.rack, after, cord_id, id)
      }
    }
  } by {
    room_agrees(model, moves, places, at, bin)
  }

  prove every cord_id, cord in after.cords {
    if cord.strip_id == model.strip_id { model.cord_ids.has(cord_id) }
  }
}

// ## Any good moves are a packing

spec fn Model.places_of(self, moves: [Move]) -> [Int?] {
  claim result.size == @cord_ids.size

  move = moves.last() else return @cord_ids.map(_ => none)
  places = @places_of(moves[..moves.size - 1])
  at = @cord_ids.find(move.cord_id) else return places
  places.with_item_at(at, @onto.find(move.strip_id))
}

proof fn tracks_any_moves(model: Model, moves: [Move]) {
  require model.is_faithful()
  require moves_keep_rules(model.rack, model.strip_id, moves) and go_onto(moves, model.onto)
  decreases moves.size
  claim model.tracks(moves, model.places_of(moves))

  if moves.last() is some(move) {
    spec earlier = moves[..moves.size - 1]
    spec (now, places) = (rewired(model.rack, earlier), model.places_of(earlier))
    prove identical(earlier + [move], moves)
    removal.one_more_move(model.rack, model.strip_id, earlier, move)
    tracks_any_moves(model, earlier)
    removal.good_moves_leave_it_safe(model.rack, model.strip_id, earlier)
    prove model.cord_ids.has(move.cord_id) and model.onto.has(move.strip_id)
    if model.cord_ids.find(move.cord_id) is some(at)
        and model.onto.find(move.strip_id) is some(bin) {
      moves_are_independent(model.rack, now, model.strip_id, move)
      some_outlet_is_free(now, move.strip_id, model.items[at].plug)
      tracks_next_move(model, earlier, places, move, at, bin)
    }
  } else {
    // The induction starts from the packing that leaves everything out.
    tracks_no_moves(model, model.places_of(moves))
  }
}

proof fn best_packing_moves_most(model: Model, moves: [Move], places: [Int?]) {
  require model.is_faithful() and model.tracks(moves, places)
  claim if packing.cannot_be_beaten(model.items, model.bins, places) {
    is_the_most(moves.size, model.rack, model.strip_id, model.onto)
  }

  claim if empties(model.rack, model.strip_id, moves) { packing.count_left_out(places) == 0 }

  prove every other: Alternative {
    if packing.cannot_be_beaten(model.items, model.bins, places)
        and moves_keep_rules(model.rack, model.strip_id, other.moves)
        and go_onto(other.moves, model.onto) {
      other.moves.size <= moves.size
    }
  } by {
    tracks_any_moves(model, other.moves)
  }

  prove every at, place in places {
    if place is none {
      rewired(model.rack, moves).cords.get(model.cord_ids[at])?.strip_id == model.strip_id
    }
  }
}
