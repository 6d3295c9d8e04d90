// Shares cords out among strips, so that as few as possible are left over. That's a kind of bin
// packing, so the cords are items here, and the strips are bins. Nothing depends on this being
// right for safety, since removal.stet judges each move that comes of it.
part annealing, exhaustive

import random
import ./wiring { Plug, Watts }

// `allowed` has the positions of the bins that the item may go in, and `preferred` has some of
// them.
pub data Item { watts: Watts, plug: Plug, allowed: List<Int>, preferred: List<Int> = [] }

// `free_outlets` has a count for each plug, in the order of `Plug.all`.
pub data Bin { spare_watts: Int, free_outlets: List<Int> }

// `places` has each item's bin. `is_best` is true if no other packing leaves fewer items out, and
// false if the search ran out of steps before it could tell.
pub data Packing { places: List<Int?>, is_best: Bool }

// The bins have the room that's left beside the items that are in them.
type Layout { items: List<Item>, bins: List<Bin>, places: List<Int?> }

fn Layout.left_out(self) -> Int { @places.count(place => place is none) }

fn Layout.has_room(self, item: Int, bin: Int) -> Bool {
  @bins[bin].free_outlets[Int(@items[item].plug)] > 0
    and @bins[bin].spare_watts >= @items[item].watts
}

// Puts an item in a bin whether or not there's room, or with none leaves it out.
fn Layout.put(edit self, item: Int, place: Int?) {
  (plug, watts) = (Int(@items[item].plug), @items[item].watts)
  if @places[item] is some(bin) {
    @bins[bin].free_outlets[plug] += 1
    @bins[bin].spare_watts += watts
  }

  if place is some(bin) {
    @bins[bin].free_outlets[plug] -= 1
    @bins[bin].spare_watts -= watts
  }

  @places[item] = place
}

fn Layout.roomiest(self, item: Int, bins: [Int]) -> Int? {
  bins.filter(bin => @has_room(item, bin)).max_by(bin => @bins[bin].spare_watts)
}

// Returns a bin with room that would suit the item better than where it is.
fn Layout.better_place(self, item: Int) -> Int? {
  Item { allowed, preferred, .. } = @items[item]
  bin = @places[item] else return @roomiest(item, preferred) else @roomiest(item, allowed)
  if preferred.has(bin) { none } else { @roomiest(item, preferred) }
}

// Moves items one at a time until none has a better place. Each moves at most twice.
fn Layout.settle(edit self) {
  var has_moved = true
  while has_moved {
    has_moved = false
    for item in 0..@items.size {
      bin = @better_place(item) else continue
      @put(item, bin)
      has_moved = true
    }
  }
}

// The search is limited by steps and not by time, so the same question always has the same answer.
pub fn pack(items: [Item], bins: [Bin], max_steps: Int = 50_000_000) -> Packing {
  // Heavy items are the hardest to fit, so they go first. Equal items end up side by side.
  var order = List.filled_by(items.size, at => at)
  order.sort_by(at => (-items[at].watts, Int(items[at].plug), items[at].allowed[..]))
  empty = Layout {
    items: order.map(at => items[at]),
    bins: copy bins,
    places: List.filled(items.size, none),
  }

  var best = copy empty
  best.settle()

  // A step of annealing costs about as much as ten of the exhaustive search's.
  var search = Exhaustive.new(empty, max_steps)
  annealing_steps = min(2000 * items.size * items.size, max_steps / 10)
  anneal(edit best, search.fewest_left_out(0), annealing_steps)
  is_best = search.improve(edit best)
  best.settle()

  var places: List<Int?> = List.filled(items.size, none)
  for position, at in order { places[at] = best.places[position] }
  Packing { places, is_best }
}
