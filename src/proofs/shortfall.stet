// Shows that `shortfall` never overstates. Whatever a packing puts in a group's bins fits in their
// pool, and nothing gets more items into a pool than taking the lightest first.
part of packing

// ## What the search relies on

spec fn is_heaviest_first(items: [Item]) -> Bool {
  every later in 0..items.size {
    every earlier in 0..later { items[earlier].watts >= items[later].watts }
  }
}

spec fn is_falling(numbers: [Int]) -> Bool {
  every later in 0..numbers.size {
    every earlier in 0..later { numbers[earlier] > numbers[later] }
  }
}

spec fn Group.is_of(self, items: [Item]) -> Bool {
  is_falling(@items) and every at in @items {
    items.get(at) is some(item) and every bin in item.allowed { @bins.has(bin) }
  }
}

// `rival` is a way to finish a layout that has placed only the items before `first`.
spec fn completes(items: [Item], bins: [Bin], places: [Int?], first: Int, rival: [Int?]) -> Bool {
  0 <= first <= items.size
    and places.size == items.size
    and fits(items, bins, rival)
    and every at, place in places {
      place == if at < first { rival[at] } else { none }
    }
}

// However the items from `first` on are placed, at least `count` of them are left out.
spec fn Layout.must_leave_out(self, first: Int, count: Int) -> Bool {
  every rival: Rival {
    if completes(@items, @empty_bins, @places, first, rival.places) {
      count_left_out(rival.places[first..]) >= count
    }
  }
}

spec fn Exhaustive.is_sound(self) -> Bool {
  is_problem(@layout.items, @layout.empty_bins)
    and is_heaviest_first(@layout.items)
    and every group in @groups { group.is_of(@layout.items) }
}

// ## Lightest first is best

// What's being added up: one of the resources, or with none the items themselves.
type Measure = Resource?

spec fn weight(item: Item, measure: Measure) -> Int {
  claim result >= 0

  if measure is some(resource) { need(item, resource) } else { 1 }
}

// How many items a pool takes, if it takes each in turn that it has an outlet for.
spec fn greedy(items: [Item], watts: Int, outlets: [Int], slots: Int) -> Int {
  claim result >= 0

  item = items.first() else return 0
  if slots == 0 or item.watts > watts { return 0 }
  free = outlets.get(Int(item.plug)) else return 0
  if free == 0 { return greedy(items[1..], watts, outlets, slots) }
  1 + greedy(
    items[1..],
    watts - item.watts,
    outlets.with_item_at(Int(item.plug), free - 1),
    slots - 1,
  )
}

spec data Choice { item: Item, is_taken: Bool }

spec fn total(choices: [Choice], measure: Measure) -> Int {
  claim result >= 0

  choices.sum(choice => if choice.is_taken { weight(choice.item, measure) } else { 0 })
}

spec fn fits_pool(choices: [Choice], watts: Int, outlets: [Int], slots: Int) -> Bool {
  total(choices, none) <= slots
    and total(choices, some(:watts)) <= watts
    and outlets.size == Plug.all.size
    and every plug: Plug { total(choices, some(:outlets(plug))) <= outlets[Int(plug)] }
}

proof fn total_without(choices: [Choice], at: Int) {
  require 0 <= at < choices.size and choices[at].is_taken
  claim every measure: Measure {
    total(choices.with_item_at(at, Choice { ..choices[at], is_taken: false }), measure)
      == total(choices, measure) - weight(choices[at].item, measure)
  }
}

proof fn total_of_rest(choices: [Choice]) {
  require choices.size > 0
  claim every measure: Measure {
    total(choices[1..], measure)
      == total(choices, measure)
        - if choices[0].is_taken { weight(choices[0].item, measure) } else { 0 }
  }
}

// If the lightest item wasn't chosen, it can stand in for one that was: one with its plug, or if
// there's none, any.
proof fn greedy_is_best(items: [Item], choices: [Choice], watts: Int, outlets: [Int], slots: Int) {
  require every later in 0..items.size {
    every earlier in 0..later { items[earlier].watts <= items[later].watts }
  }

  require choices.size == items.size
    and every at, choice in choices { identical(choice.item, items[at]) }
  require fits_pool(choices, watts, outlets, slots)
  decreases items.size
  claim total(choices, none) <= greedy(items, watts, outlets, slots)

  if choices.find_where(choice => choice.is_taken) is some(taken) {
    spec (item, plug) = (items[0], Int(items[0].plug))
    if outlets[plug] == 0 {
      total_of_rest(choices)
      prove total(choices[1..], some(:outlets(item.plug))) >= 0
      greedy_is_best(items[1..], choices[1..], watts, outlets, slots)
    } else {
      spec at =
        choices.find_where(choice => choice.is_taken and choice.item.plug == item.plug) else taken
      spec others = choices.with_item_at(at, Choice { ..choices[at], is_taken: false })
      spec fewer = outlets.with_item_at(plug, outlets[plug] - 1)
      total_without(choices, at)
      total_of_rest(others)
      prove if choices[at].item.plug != item.plug { total(choices, some(:outlets(item.plug))) == 0 }
      greedy_is_best(items[1..], others[1..], watts - item.watts, fewer, slots - 1)
    }
  }
}

// ## One bin

// How many items a bin could take if none were lighter than `lightest`.
spec fn slots_in(bin: Bin, lightest: Watts) -> Int {
  min(bin.free_outlets.sum(), bin.spare_watts / lightest)
}

spec fn contribution(bin: Bin, lightest: Watts, measure: Measure) -> Int {
  resource = measure else return slots_in(bin, lightest)
  if slots_in(bin, lightest) == 0 { 0 } else { spare(bin, resource) }
}

proof fn count_is_within_outlets(choices: [Choice], outlets: [Int]) {
  require outlets.size == Plug.all.size and every free in outlets { free >= 0 }
  require every plug: Plug { total(choices, some(:outlets(plug))) <= outlets[Int(plug)] }
  decreases choices.size
  claim total(choices, none) <= outlets.sum()

  if choices.first() is some(choice) {
    spec plug = Int(choice.item.plug)
    count_is_within_outlets(
      choices[1..],
      outlets.with_item_at(plug, outlets[plug] - Int(choice.is_taken)),
    )
  }
}

proof fn count_is_within_watts(choices: [Choice], lightest: Watts) {
  require every choice in choices { choice.item.watts >= lightest }
  decreases choices.size
  claim total(choices, none) * lightest <= total(choices, some(:watts))

  if choices.size > 0 { count_is_within_watts(choices[1..], lightest) }
}

proof fn bin_is_generous(choices: [Choice], bin: Bin, lightest: Watts, measure: Measure) {
  require every choice in choices { choice.item.watts >= lightest }
  require bin.free_outlets.size == Plug.all.size
  require every resource: Resource { total(choices, some(resource)) <= spare(bin, resource) }
  claim total(choices, measure) <= contribution(bin, lightest, measure)

  prove every plug: Plug {
    total(choices, some(:outlets(plug))) <= bin.free_outlets[Int(plug)]
  }

  count_is_within_outlets(choices, bin.free_outlets)
  count_is_within_watts(choices, lightest)

  // So a bin that has no slots holds none of them, and its watts and outlets needn't be pooled.
  prove total(choices, none) <= slots_in(bin, lightest)
}

// ## A group

proof fn part_of_sum(positions: [Int], from: Int, to: Int, term: fn(Int) -> Int) {
  require is_falling(positions) and every at in positions { from <= at < to }
  require every at in from..to { term(at) >= 0 }
  decreases to - from
  claim positions.sum(term) <= range_list(from, to).sum(term)

  if from < to {
    part_of_sum(
      if positions.first() == to - 1 { positions[1..] } else { positions },
      from,
      to - 1,
      term,
    )
  }
}

spec fn pooled(bins: [Bin], positions: [Int], lightest: Watts, measure: Measure) -> Int {
  positions.sum(at => if bins.get(at) is some(bin) {
    contribution(bin, lightest, measure)
  } else {
    0
  })
}

spec fn item_at(items: [Item], at: Int) -> Item {
  items.get(at) else Item { watts: 1, plug: :c14, allowed: [] }
}

spec fn pick(items: [Item], positions: [Int]) -> [Item] { positions.map(at => item_at(items, at)) }

// Of the items at these positions, those that `rival` has in one of `bins` are taken.
spec fn choices_of(items: [Item], positions: [Int], rival: [Int?], bins: [Int]) -> [Choice] {
  positions.map(at => Choice {
    item: item_at(items, at),
    is_taken: rival.get(at) is some(some(bin)) and bins.has(bin),
  })
}

spec fn is_undecided(positions: [Int], first: Int, size: Int) -> Bool {
  is_falling(positions) and every at in positions { first <= at < size }
}

proof fn rival_fits_bin(
  layout: Layout,
  first: Int,
  positions: [Int],
  rival: [Int?],
  bin: Int,
  resource: Resource,
) {
  require completes(layout.items, layout.empty_bins, layout.places, first, rival)
  require is_undecided(positions, first, rival.size) and 0 <= bin < layout.bins.size
  claim total(choices_of(layout.items, positions, rival, [bin]), some(resource))
    <= spare(layout.bins[bin], resource)

  spec items = layout.items
  unfold used(items, rival, bin, resource)
  unfold used(items, layout.places, bin, resource)
  part_of_sum(
    positions,
    first,
    items.size,
    at => share(item_at(items, at), rival.get(at) else none, bin, resource),
  )
  spec later = range_list(first, items.size)
    .sum(at => share(item_at(items, at), rival.get(at) else none, bin, resource))
  prove total(choices_of(items, positions, rival, [bin]), some(resource)) <= later
  spec earlier = range_list(0, first)
    .sum(at => share(item_at(items, at), rival.get(at) else none, bin, resource))
  spec all = range_list(0, items.size)
    .sum(at => share(item_at(items, at), rival.get(at) else none, bin, resource))
  spec placed = range_list(0, first)
    .sum(at => share(item_at(items, at), layout.places.get(at) else none, bin, resource))
  spec unplaced = range_list(first, items.size)
    .sum(at => share(item_at(items, at), layout.places.get(at) else none, bin, resource))
  prove all == earlier + later and used(items, rival, bin, resource) == all
  prove used(items, layout.places, bin, resource) == range_list(0, items.size)
    .sum(at => share(item_at(items, at), layout.places.get(at) else none, bin, resource))
  prove unplaced == 0 and placed == earlier
  prove used(items, layout.places, bin, resource) == earlier
}

proof fn rival_fits_pool(
  layout: Layout,
  first: Int,
  positions: [Int],
  rival: [Int?],
  bins: [Int],
  lightest: Watts,
  measure: Measure,
) {
  require is_problem(layout.items, layout.empty_bins)
  require completes(layout.items, layout.empty_bins, layout.places, first, rival)
  require is_undecided(positions, first, rival.size)
  require every at in positions { layout.items[at].watts >= lightest }
  decreases bins.size
  claim total(choices_of(layout.items, positions, rival, bins), measure)
    <= pooled(layout.bins, bins, lightest, measure)

  if bins.last() is some(bin) {
    spec (others, in_bin) =
      (bins[..bins.size - 1], choices_of(layout.items, positions, rival, [bin]))
    rival_fits_pool(layout, first, positions, rival, others, lightest, measure)
    prove total(choices_of(layout.items, positions, rival, bins), measure)
      <= total(choices_of(layout.items, positions, rival, others), measure) + total(in_bin, measure)
    if 0 <= bin < layout.bins.size {
      prove every resource: Resource {
        total(in_bin, some(resource)) <= spare(layout.bins[bin], resource)
      } by {
        rival_fits_bin(layout, first, positions, rival, bin, resource)
      }

      bin_is_generous(in_bin, layout.bins[bin], lightest, measure)
    } else {
      prove every choice in in_bin { not choice.is_taken }
    }
  }
}

proof fn pool_is_generous(layout: Layout, first: Int, group: Group, outlets: [Int], rival: [Int?]) {
  require is_problem(layout.items, layout.empty_bins) and is_heaviest_first(layout.items)
  require completes(layout.items, layout.empty_bins, layout.places, first, rival)
  require group.is_of(layout.items)
    and group.items.size > 0
    and every at in group.items { at >= first }

  spec lightest = item_at(layout.items, group.items[0]).watts
  spec watts = pooled(layout.bins, group.bins, lightest, some(:watts))
  spec slots = pooled(layout.bins, group.bins, lightest, none)

  require outlets.size == Plug.all.size and every plug: Plug {
    outlets[Int(plug)] == pooled(layout.bins, group.bins, lightest, some(:outlets(plug)))
  }

  claim count_left_out(rival[first..])
    >= group.items.size - greedy(pick(layout.items, group.items), watts, outlets, slots)

  spec choices = choices_of(layout.items, group.items, rival, group.bins)
  prove every measure: Measure {
    total(choices, measure) <= pooled(layout.bins, group.bins, lightest, measure)
  } by {
    rival_fits_pool(layout, first, group.items, rival, group.bins, lightest, measure)
  }

  greedy_is_best(pick(layout.items, group.items), choices, watts, outlets, slots)
  part_of_sum(group.items, first, rival.size, at => Int(rival.get(at) == some(none)))
  prove range_list(first, rival.size).sum(at => Int(rival.get(at) == some(none)))
    == count_left_out(rival[first..])
  prove every at, choice in choices {
    choice.is_taken == (rival.get(group.items[at]) != some(none))
  }

  prove total(choices, none) + group.items.sum(at => Int(rival.get(at) == some(none)))
    == group.items.size
}
