// Tries every layout, apart from those that a bound shows can't beat the best so far.
part of packing

// Some bins, and the items that may go nowhere else, lightest first.
data Group { bins: List<Int>, items: List<Int> }

type Exhaustive { layout: Layout, groups: List<Group>, steps_left: Int }

fn Exhaustive.new(empty: Layout, max_steps: Int) -> Exhaustive {
  claim identical(result.layout, empty)

  var bin_sets: List<List<Int>> = [List.filled_by(empty.bins.size, bin => bin)]
  for item in empty.items { bin_sets.push_unique(item.allowed) }

  lightest_first = List.filled_by(empty.items.size, item => item).reversed()
  groups = bin_sets.map(bins => Group {
    bins,
    items: lightest_first.filter(item => empty.items[item].allowed.all(bin => bins.has(bin))),
  })

  Exhaustive { layout: empty, groups, steps_left: max_steps }
}

// Returns how many of a group's items, from `first` on, have to be left out. It's generous about
// what fits, as if the group's bins could pool their watts and their outlets.
fn Layout.shortfall(self, group: Group, first: Int) -> Int {
  items = group.items[..group.items.partition_point(item => item >= first)]
  lightest = @items[items.first() else return 0].watts

  var watts = 0, most_items = 0, outlets = List.filled(Plug.all.size, 0)
  for at in group.bins {
    bin = @bins[at]
    room = min(bin.free_outlets.sum(), bin.spare_watts / lightest)
    if room == 0 { continue }
    most_items += room
    watts += bin.spare_watts
    for plug, free in bin.free_outlets { outlets[plug] += free }
  }

  var placed = 0
  for at in items {
    item = @items[at]
    if placed == most_items or item.watts > watts { break }
    if outlets[Int(item.plug)] == 0 { continue }
    outlets[Int(item.plug)] -= 1
    watts -= item.watts
    placed += 1
  }

  items.size - placed
}

// However the items from `first` on are placed, at least this many of them are left out.
fn Exhaustive.fewest_left_out(edit self, first: Int) -> Int {
  var fewest = 0
  for group in @groups {
    fewest = max(fewest, @layout.shortfall(group, first))
    @steps_left -= group.items.size + group.bins.size * Plug.all.size
  }

  fewest
}

// Swapping two equal items changes nothing, so they're only tried in the order of their bins, and
// the second is left out if the first is.
fn Layout.is_in_order(self, item: Int, bin: Int) -> Bool {
  if item == 0 or @items[item] != @items[item - 1] { return true }
  @places[item - 1] is some(earlier) and earlier <= bin
}

// Looks for a layout that beats `best`, with the items before `first` where they are now. Returns
// false if it ran out of steps.
// allow(may-not-terminate): each call is for the next item, and a strip has at most 128 cords.
fn Exhaustive.improve(edit self, edit best: Layout, first: Int = 0, left_out: Int = 0) -> Bool {
  proved require best.is_like(@layout)
  proved require 0 <= first
    and every at in first..@layout.places.size { @layout.places[at] is none }
  claim @layout.is_like(old @layout) and identical(@layout.places, old @layout.places)
  claim best.is_like(old best)
  claim if (old @layout).is_valid() and (old best).is_valid() { best.is_valid() }

  fewest = left_out + @fewest_left_out(first)
  if fewest >= best.left_out() { return true }
  if first == @layout.items.size {
    best = copy @layout
    return true
  }

  if @steps_left <= 0 { return false }
  for at in 0..@layout.items[first].allowed.size {
    invariant @layout.is_like(old @layout) and identical(@layout.places, old @layout.places)
    invariant best.is_like(old best)
    invariant if (old @layout).is_valid() and (old best).is_valid() { best.is_valid() }

    bin = @layout.items[first].allowed[at]
    if not (@layout.has_room(first, bin) and @layout.is_in_order(first, bin)) { continue }

    @layout.put(first, bin)
    is_finished = @improve(edit best, first + 1, left_out)
    @layout.put(first, none)
    if fewest >= best.left_out() { return true }
    if not is_finished { return false }
  }

  @improve(edit best, first + 1, left_out + 1)
}
