// Shares cords out among strips, so that as few as possible are left over. That's a kind of bin
// packing, so the cords are items here, and the strips are bins. Nothing depends on this being
// right for safety, since removal.stet judges each move that comes of it.
part annealing, exhaustive, proofs/equal_items, proofs/packing, proofs/shortfall

import random
import ./wiring { Plug, Watts }

// `allowed` has the positions of the bins that the item may go in, and `preferred` has some of
// them.
pub data Item { watts: Watts, plug: Plug, allowed: List<Int>, preferred: List<Int> = [] }

// `free_outlets` has a count for each plug, in the order of `Plug.all`.
pub data Bin { spare_watts: Int, free_outlets: List<Int> }

// `places` has each item's bin. `is_best` is true if no other packing leaves fewer items out, and
// false if the search ran out of steps before it could tell.
pub data Packing { places: List<Int?>, is_best: Bool }

// ## What a good packing is
// Only claims use these.

// What an item uses up in its bin.
pub type Resource = watts | outlets(Plug)

pub spec fn need(item: Item, resource: Resource) -> Int {
  match resource {
    :watts => item.watts
    :outlets(plug) => if item.plug == plug { 1 } else { 0 }
  }
}

pub spec fn spare(bin: Bin, resource: Resource) -> Int {
  match resource {
    :watts => bin.spare_watts
    :outlets(plug) => bin.free_outlets.get(Int(plug)) else 0
  }
}

pub spec fn used(items: [Item], places: [Int?], bin: Int, resource: Resource) -> Int {
  opaque

  range_list(0, items.size)
    .sum(at => if places.get(at) == some(some(bin)) { need(items[at], resource) } else { 0 })
}

// Items name only bins that there are, and prefer only those they're allowed. No bin is over yet.
pub spec fn is_problem(items: [Item], bins: [Bin]) -> Bool {
  (every item in items {
    (every bin in item.allowed { 0 <= bin < bins.size })
      and every bin in item.preferred { item.allowed.has(bin) }
  })
    and every bin in bins {
      bin.free_outlets.size == Plug.all.size
        and every resource: Resource { spare(bin, resource) >= 0 }
    }
}

pub spec fn are_allowed(items: [Item], places: [Int?]) -> Bool {
  places.size == items.size and every at, place in places {
    if place is some(bin) { items[at].allowed.has(bin) }
  }
}

// Each item that's placed is in a bin that it's allowed, and no bin runs out of anything.
pub spec fn fits(items: [Item], bins: [Bin], places: [Int?]) -> Bool {
  are_allowed(items, places) and every at, bin in bins {
    every resource: Resource { used(items, places, at, resource) <= spare(bin, resource) }
  }
}

pub spec fn has_room_for(item: Item, items: [Item], bins: [Bin], places: [Int?], at: Int) -> Bool {
  bins.get(at) is some(bin)
    and used(items, places, at, :watts) + item.watts <= spare(bin, :watts)
    and used(items, places, at, :outlets(item.plug)) < spare(bin, :outlets(item.plug))
}

// No item that's left out would fit beside the others.
pub spec fn is_full(items: [Item], bins: [Bin], places: [Int?]) -> Bool {
  every at, item in items {
    if places.get(at) == some(none) {
      every bin in item.allowed { not has_room_for(item, items, bins, places, bin) }
    }
  }
}

pub spec fn count_left_out(places: [Int?]) -> Int { places.count(place => place is none) }

// Any other packing that a result might be compared with. As a spec type, it can be of any size.
pub spec data Rival { places: List<Int?> }

pub spec fn cannot_be_beaten(items: [Item], bins: [Bin], places: [Int?]) -> Bool {
  every rival: Rival {
    if fits(items, bins, rival.places) { count_left_out(rival.places) >= count_left_out(places) }
  }
}

// ## Layouts

// The bins have the room that's left beside the items that are in them.
type Layout {
  items: List<Item>,
  bins: List<Bin>,
  places: List<Int?>,
  empty_bins: ProofOnly<List<Bin>>,
}
  claim @places.size == @items.size and @empty_bins.size == @bins.size
  claim every at, bin in @bins { bin.free_outlets.size == @empty_bins[at].free_outlets.size }
  claim every at, bin in @bins {
    every resource: Resource {
      spare(bin, resource) == spare(@empty_bins[at], resource) - used(@items, @places, at, resource)
    }
  }

spec fn Layout.is_for(self, items: [Item], bins: [Bin]) -> Bool {
  identical(@items, items) and identical(@empty_bins, bins)
}

spec fn Layout.is_like(self, other: Layout) -> Bool { @is_for(other.items, other.empty_bins) }

spec fn Layout.is_valid(self) -> Bool {
  is_problem(@items, @empty_bins) and fits(@items, @empty_bins, @places)
}

fn Layout.empty(take items: List<Item>, bins: [Bin]) -> Layout {
  claim result.is_for(items, bins) and every place in result.places { place is none }
  claim if is_problem(items, bins) { result.is_valid() }

  places: List<Int?> = List.filled(items.size, none)
  Layout { items, bins: copy bins, places, empty_bins: proof_only(bins) }
}

fn Layout.left_out(self) -> Int { @places.count(place => place is none) }

fn Layout.has_room(self, item: Int, bin: Int) -> Bool {
  claim result == has_room_for(@items[item], @items, @empty_bins, @places, bin)

  @bins[bin].free_outlets[Int(@items[item].plug)] > 0
    and @bins[bin].spare_watts >= @items[item].watts
}

// Puts an item in a bin whether or not there's room, or with none leaves it out.
fn Layout.put(edit self, item: Int, place: Int?) {
  claim @is_like(old self) and identical(@places, (old @places).with_item_at(item, place))

  spec before = @places
  (plug, watts) = (Int(@items[item].plug), @items[item].watts)
  if @places[item] is some(bin) {
    @bins[bin].free_outlets[plug] += 1
    @bins[bin].spare_watts += watts
  }

  if place is some(bin) {
    @bins[bin].free_outlets[plug] -= 1
    @bins[bin].spare_watts -= watts
  }

  @places[item] = place
  prove every bin in 0..@bins.size {
    every resource: Resource {
      used(@items, @places, bin, resource)
        == used(@items, before, bin, resource)
          + share(@items[item], place, bin, resource)
          - share(@items[item], before[item], bin, resource)
    }
  } by {
    one_item_moves(@items, before, @places, item, bin, resource)
  }
}

fn Layout.roomiest(self, item: Int, bins: [Int]) -> Int? {
  bins.filter(bin => @has_room(item, bin)).max_by(bin => @bins[bin].spare_watts)
}

// Returns a bin with room that would suit the item better than where it is.
fn Layout.better_place(self, item: Int) -> Int? {
  Item { allowed, preferred, .. } = @items[item]
  bin = @places[item] else return @roomiest(item, preferred) else @roomiest(item, allowed)
  if preferred.has(bin) { none } else { @roomiest(item, preferred) }
}

// Moves items one at a time until none has a better place. Each moves at most twice.
fn Layout.settle(edit self) {
  claim @is_like(old self) and count_left_out(@places) <= count_left_out(old @places)
  claim if (old self).is_valid() { @is_valid() }
  claim is_full(@items, @empty_bins, @places)

  var has_moved = true
  while has_moved {
    has_moved = false
    for item in 0..@items.size {
      invariant @is_like(old self) and if (old self).is_valid() { @is_valid() }
      invariant has_moved or every at in 0..item {
        if @places[at] is none {
          every bin in @items[at].allowed {
            not has_room_for(@items[at], @items, @empty_bins, @places, bin)
          }
        }
      }

      bin = @better_place(item) else continue
      @put(item, bin)
      has_moved = true
    }
  }
}

// The search is limited by steps and not by time, so the same question always has the same answer.
pub fn pack(items: [Item], bins: [Bin], max_steps: Int = 50_000_000) -> Packing {
  claim result.places.size == items.size
  claim if is_problem(items, bins) {
    fits(items, bins, result.places) and is_full(items, bins, result.places)
  }

  claim if is_problem(items, bins) and result.is_best {
    cannot_be_beaten(items, bins, result.places)
  }

  claim if count_left_out(result.places) == 0 { result.is_best }

  // Heavy items are the hardest to fit, so they go first. Equal items end up side by side.
  var order = List.filled_by(items.size, at => at)
  order.sort_by(at => (-items[at].watts, Int(items[at].plug), items[at].allowed[..]))
  prove is_order(order, items.size)
  empty = Layout.empty(order.map(at => items[at]), bins)
  prove is_heaviest_first(empty.items)

  var best = copy empty
  best.settle()

  // A step of annealing costs about as much as ten of the exhaustive search's.
  var search = Exhaustive.new(empty, max_steps)
  annealing_steps = min(2000 * items.size * items.size, max_steps / 10)
  anneal(edit best, search.fewest_left_out(0), annealing_steps)
  is_finished = search.improve(edit best)
  best.settle()
  is_best = is_finished or best.left_out() == 0
  prove every rival: Rival {
    if is_problem(items, bins) and is_best and fits(best.items, bins, rival.places) {
      count_left_out(rival.places) >= count_left_out(best.places)
    }
  } by {
    if is_finished {
      orderly_is_enough(best.items, bins, rival, count_left_out(best.places))
    }
  }

  var places: List<Int?> = List.filled(items.size, none)
  for position, at in order { places[at] = best.places[position] }

  proof order_is_ignored(items, places, best.items, best.places, order, bins)
  prove every rival: Rival {
    if is_problem(items, bins) and is_best and fits(items, bins, rival.places) {
      count_left_out(rival.places) >= count_left_out(places)
    }
  } by {
    spec sorted = Rival { places: order.map(at => rival.places.get(at) else none) }
    order_is_ignored(items, rival.places, best.items, sorted.places, order, bins)
  }

  Packing { places, is_best }
}
