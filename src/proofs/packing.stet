// Lemmas about what the items in a bin use.
part of packing

// What an item in this place uses of a bin.
pub spec fn share(item: Item, place: Int?, bin: Int, resource: Resource) -> Int {
  if place == bin { need(item, resource) } else { 0 }
}

pub proof fn nothing_is_used(items: [Item], places: [Int?], bin: Int, resource: Resource) {
  require every place in places { place is none }
  claim used(items, places, bin, resource) == 0
}

pub proof fn one_item_moves(
  items: [Item],
  before: [Int?],
  after: [Int?],
  item: Int,
  bin: Int,
  resource: Resource,
) {
  require before.size == items.size and after.size == items.size and 0 <= item < items.size
  require every at in 0..items.size { at == item or before[at] == after[at] }
  claim used(items, after, bin, resource)
    == used(items, before, bin, resource)
      + share(items[item], after[item], bin, resource)
      - share(items[item], before[item], bin, resource)
}

pub proof fn use_is_not_negative(items: [Item], places: [Int?], bin: Int, resource: Resource) {
  claim used(items, places, bin, resource) >= 0
}

pub proof fn one_more_fits(items: [Item], bins: [Bin], places: [Int?], item: Int, bin: Int) {
  require fits(items, bins, places) and 0 <= item < items.size and places[item] is none
  require items[item].allowed.has(bin) and has_room_for(items[item], items, bins, places, bin)
  claim fits(items, bins, places.with_item_at(item, some(bin)))

  spec after = places.with_item_at(item, some(bin))
  prove every at in 0..bins.size {
    every resource: Resource {
      used(items, after, at, resource) <= spare(bins[at], resource)
    }
  } by {
    one_item_moves(items, places, after, item, at, resource)
  }
}

// An item of a packing has room beside any of the others.
pub proof fn next_item_has_room(
  items: [Item],
  bins: [Bin],
  few: [Int?],
  all: [Int?],
  at: Int,
  bin: Int,
) {
  require is_problem(items, bins) and fits(items, bins, all)
  require few.size == all.size and every each, place in few { place is none or place == all[each] }
  require 0 <= at < all.size and all[at] == bin and few[at] is none
  claim items[at].allowed.has(bin) and has_room_for(items[at], items, bins, few, bin)

  spec more = few.with_item_at(at, some(bin))
  prove every resource: Resource {
    used(items, few, bin, resource) + need(items[at], resource) <= used(items, all, bin, resource)
  } by {
    one_item_moves(items, few, more, at, bin, resource)
  }
}

// `order` has each position below `size` once.
spec fn is_order(order: [Int], size: Int) -> Bool {
  is_permutation(order, range_list(0, size))
    and order.size == size
    and (every at in order { 0 <= at < size })
    and (every at in 0..size { order.has(at) })
    and every j in 0..size {
      every i in 0..j { order[i] != order[j] }
    }
}

spec fn is_reordered(
  items: [Item],
  places: [Int?],
  sorted_items: [Item],
  sorted_places: [Int?],
  order: [Int],
) -> Bool {
  is_order(order, items.size)
    and places.size == items.size
    and sorted_items.size == items.size
    and sorted_places.size == items.size
    and every position, at in order {
      identical(sorted_items[position], items[at]) and sorted_places[position] == places[at]
    }
}

proof fn order_keeps_use(
  items: [Item],
  places: [Int?],
  sorted_items: [Item],
  sorted_places: [Int?],
  order: [Int],
  bin: Int,
  resource: Resource,
) {
  require is_reordered(items, places, sorted_items, sorted_places, order)
  claim used(items, places, bin, resource) == used(sorted_items, sorted_places, bin, resource)

  unfold used(items, places, bin, resource)
  unfold used(sorted_items, sorted_places, bin, resource)
  permutation_sum(
    order,
    range_list(0, items.size),
    at => if places.get(at) == some(some(bin)) and 0 <= at < items.size {
      need(items[at], resource)
    } else {
      0
    },
  )
}

proof fn order_is_ignored(
  items: [Item],
  places: [Int?],
  sorted_items: [Item],
  sorted_places: [Int?],
  order: [Int],
  bins: [Bin],
) {
  require is_reordered(items, places, sorted_items, sorted_places, order)
  claim fits(items, bins, places) == fits(sorted_items, bins, sorted_places)
  claim if is_full(sorted_items, bins, sorted_places) { is_full(items, bins, places) }
  claim count_left_out(places) == count_left_out(sorted_places)

  permutation_sum(order, range_list(0, items.size), at => Int(places.get(at) == some(none)))
  prove count_left_out(sorted_places) == order.sum(at => Int(places.get(at) == some(none)))
  prove every bin in 0..bins.size {
    every resource: Resource {
      used(items, places, bin, resource) == used(sorted_items, sorted_places, bin, resource)
    }
  } by {
    order_keeps_use(items, places, sorted_items, sorted_places, order, bin, resource)
  }
}
