// Shows that nothing is lost by trying equal items only in the order of their bins.
part of packing

// What `is_in_order` asks of one item.
spec fn keeps_order(items: [Item], places: [Int?], at: Int) -> Bool {
  if 0 < at < items.size and items[at] == items[at - 1] and places.get(at) is some(some(bin)) {
    places.get(at - 1) is some(some(earlier)) and earlier <= bin
  }
}

spec fn is_orderly(items: [Item], places: [Int?]) -> Bool {
  every at in 0..items.size { keeps_order(items, places, at) }
}

// Whether `rival` is one of the layouts that a search from `first` on has to consider.
spec fn is_candidate(layout: Layout, first: Int, rival: Rival) -> Bool {
  completes(layout.items, layout.empty_bins, layout.places, first, rival.places)
    and is_orderly(layout.items, rival.places)
}

// Being left out comes after every bin.
spec fn rank(places: [Int?], at: Int, bin_count: Int) -> Int {
  claim result >= 0

  max((places.get(at) else none) else bin_count, 0)
}

// This falls each time that a higher rank is swapped behind a lower one.
spec fn disorder(places: [Int?], bin_count: Int) -> Int {
  claim result >= 0

  range_list(0, places.size).sum(at => (places.size - at) * rank(places, at, bin_count))
}

spec fn swapped(places: [Int?], at: Int) -> [Int?] {
  require 0 < at < places.size

  places.with_item_at(at - 1, places[at]).with_item_at(at, places[at - 1])
}

proof fn swap_lowers_disorder(places: [Int?], at: Int, bin_count: Int) {
  require 0 < at < places.size and rank(places, at - 1, bin_count) > rank(places, at, bin_count)
  claim disorder(swapped(places, at), bin_count) < disorder(places, bin_count)

  spec (halfway, after) = (places.with_item_at(at - 1, places[at]), swapped(places, at))
  sum_differs_at(
    range_list(0, places.size),
    at - 1,
    each => (places.size - each) * rank(places, each, bin_count),
    each => (places.size - each) * rank(halfway, each, bin_count),
  )
  sum_differs_at(
    range_list(0, places.size),
    at,
    each => (places.size - each) * rank(halfway, each, bin_count),
    each => (places.size - each) * rank(after, each, bin_count),
  )
}

proof fn swap_still_fits(items: [Item], bins: [Bin], places: [Int?], at: Int) {
  require fits(items, bins, places) and 0 < at < items.size and items[at] == items[at - 1]
  claim fits(items, bins, swapped(places, at))
  claim count_left_out(swapped(places, at)) == count_left_out(places)

  spec (halfway, after) = (places.with_item_at(at - 1, places[at]), swapped(places, at))
  prove every bin in 0..bins.size {
    every resource: Resource {
      used(items, after, bin, resource) == used(items, places, bin, resource)
    }
  } by {
    one_item_moves(items, places, halfway, at - 1, bin, resource)
    one_item_moves(items, halfway, after, at, bin, resource)
  }
}

// Swapping neighbors makes any packing orderly, and leaves as many out.
proof fn orderly_is_enough(items: [Item], bins: [Bin], rival: Rival, count: Int) {
  require is_problem(items, bins) and fits(items, bins, rival.places)
  require every other: Rival {
    if fits(items, bins, other.places) and is_orderly(items, other.places) {
      count_left_out(other.places) >= count
    }
  }

  decreases disorder(rival.places, bins.size)
  claim count_left_out(rival.places) >= count

  if range_list(0, items.size).find_where(at => not keeps_order(items, rival.places, at))
      is some(at) {
    swap_still_fits(items, bins, rival.places, at)
    swap_lowers_disorder(rival.places, at, bins.size)
    orderly_is_enough(items, bins, Rival { places: swapped(rival.places, at) }, count)
  }
}
