// Tries every layout, apart from those that a bound shows can't beat the best so far.
part of packing

// Some bins, and the items that may go nowhere else, lightest first.
data Group { bins: List<Int>, items: List<Int> }

type Exhaustive { layout: Layout, groups: List<Group>, steps_left: Int }

fn Exhaustive.new(empty: Layout, max_steps: Int) -> Exhaustive {
  claim identical(result.layout, empty)
  claim every group in result.groups { group.is_of(empty.items) }

  var bin_sets: List<List<Int>> = [List.filled_by(empty.bins.size, bin => bin)]
  for item in empty.items { bin_sets.push_unique(item.allowed) }

  lightest_first = List.filled_by(empty.items.size, item => item).reversed()
  prove is_falling(lightest_first)
  groups = bin_sets.map(bins => Group {
    bins,
    items: lightest_first.filter(item => empty.items[item].allowed.all(bin => bins.has(bin))),
  })

  Exhaustive { layout: empty, groups, steps_left: max_steps }
}

// Returns how many of a group's items, from `first` on, have to be left out. It's generous about
// what fits, as if the group's bins could pool their watts and their outlets.
fn Layout.shortfall(self, group: Group, first: Int) -> Int {
  claim if is_problem(@items, @empty_bins) and is_heaviest_first(@items) and group.is_of(@items) {
    @must_leave_out(first, result)
  }

  items = group.items[..group.items.partition_point(item => item >= first)]
  lightest = @items[items.first() else return 0].watts

  var watts = 0, most_items = 0, outlets = List.filled(Plug.all.size, 0)
  for done, at in group.bins {
    invariant watts == pooled(@bins, group.bins[..done], lightest, some(:watts))
    invariant most_items == pooled(@bins, group.bins[..done], lightest, none)
    invariant outlets.size == Plug.all.size
    invariant every plug: Plug {
      outlets[Int(plug)] == pooled(@bins, group.bins[..done], lightest, some(:outlets(plug)))
    }

    bin = @bins[at]
    room = min(bin.free_outlets.sum(), bin.spare_watts / lightest)
    if room == 0 { continue }
    most_items += room
    watts += bin.spare_watts
    spec before = outlets
    for plug, free in bin.free_outlets {
      invariant outlets.size == before.size and every each, count in outlets {
        count == before[each] + if each < plug { bin.free_outlets[each] } else { 0 }
      }

      outlets[plug] += free
    }
  }

  spec candidates = pick(@items, items)
  spec most = greedy(candidates, watts, outlets, most_items)
  prove every rival: Rival {
    if is_problem(@items, @empty_bins)
        and is_heaviest_first(@items)
        and group.is_of(@items)
        and completes(@items, @empty_bins, @places, first, rival.places) {
      count_left_out(rival.places[first..]) >= items.size - most
    }
  } by {
    pool_is_generous(self, first, Group { bins: group.bins, items }, outlets, rival.places)
  }

  var placed = 0
  for done, at in items {
    invariant outlets.size == Plug.all.size
    invariant placed + greedy(candidates[done..], watts, outlets, most_items - placed) == most

    item = @items[at]
    if placed == most_items or item.watts > watts { break }
    if outlets[Int(item.plug)] == 0 { continue }
    outlets[Int(item.plug)] -= 1
    watts -= item.watts
    placed += 1
  }

  items.size - placed
}

// However the items from `first` on are placed, at least this many of them are left out.
fn Exhaustive.fewest_left_out(edit self, first: Int) -> Int {
  claim identical(@layout, old @layout) and identical(@groups, old @groups)
  claim result >= 0 and if @is_sound() { @layout.must_leave_out(first, result) }

  var fewest = 0
  for group in @groups {
    fewest = max(fewest, @layout.shortfall(group, first))
    @steps_left -= group.items.size + group.bins.size * Plug.all.size
  }

  fewest
}

// Swapping two equal items changes nothing, so they're only tried in the order of their bins, and
// the second is left out if the first is.
fn Layout.is_in_order(self, item: Int, bin: Int) -> Bool {
  if item == 0 or @items[item] != @items[item - 1] { return true }
  @places[item - 1] is some(earlier) and earlier <= bin
}

// Looks for a layout that beats `best`, with the items before `first` where they are now. Returns
// false if it ran out of steps.
// allow(may-not-terminate): each call is for the next item, and a strip has at most 128 cords.
fn Exhaustive.improve(edit self, edit best: Layout, first: Int = 0, left_out: Int = 0) -> Bool {
  proved require best.is_like(@layout)
  proved require 0 <= first <= @layout.places.size
    and every at in first..@layout.places.size { @layout.places[at] is none }

  proved require left_out == count_left_out(@layout.places[..first])
  claim @layout.is_like(old @layout) and identical(@layout.places, old @layout.places)
  claim identical(@groups, old @groups)
  claim best.is_like(old best) and count_left_out(best.places) <= count_left_out(old best.places)
  claim if (old @layout).is_valid() and (old best).is_valid() { best.is_valid() }
  claim every rival: Rival {
    if result and (old self).is_sound() and is_candidate(old @layout, first, rival) {
      count_left_out(rival.places) >= count_left_out(best.places)
    }
  }

  spec (start, is_sound) = (@layout, @is_sound())
  fewest = left_out + @fewest_left_out(first)
  if fewest >= best.left_out() { return true }
  if first == @layout.items.size {
    best = copy @layout
    return true
  }

  if @steps_left <= 0 { return false }
  spec allowed = start.items[first].allowed
  for at in 0..@layout.items[first].allowed.size {
    invariant @layout.is_like(old @layout) and identical(@layout.places, old @layout.places)
    invariant best.is_like(old best)
      and count_left_out(best.places) <= count_left_out(old best.places)
    invariant if (old @layout).is_valid() and (old best).is_valid() { best.is_valid() }
    invariant every rival: Rival {
      if is_sound
          and is_candidate(start, first, rival)
          and any tried in 0..at { rival.places[first] == allowed[tried] } {
        count_left_out(rival.places) >= count_left_out(best.places)
      }
    }

    bin = @layout.items[first].allowed[at]
    prove every rival: Rival {
      if is_sound and is_candidate(start, first, rival) and rival.places[first] == bin {
        has_room_for(start.items[first], start.items, start.empty_bins, start.places, bin)
          and keeps_order(start.items, rival.places, first)
      }
    } by {
      next_item_has_room(start.items, start.empty_bins, start.places, rival.places, first, bin)
    }

    if not (@layout.has_room(first, bin) and @layout.is_in_order(first, bin)) { continue }

    @layout.put(first, bin)
    prove identical(@layout.places[..first + 1], start.places[..first] + [some(bin)])

    is_finished = @improve(edit best, first + 1, left_out)
    @layout.put(first, none)
    if fewest >= best.left_out() { return true }
    if not is_finished { return false }
  }

  @improve(edit best, first + 1, left_out + 1)
}
