import random

fn bin(spare_watts: Int, c14: Int, c20: Int = 0) -> Bin {
  var free_outlets = List.filled(Plug.all.size, 0)
  free_outlets[Int(Plug.c14)] = c14
  free_outlets[Int(Plug.c20)] = c20
  Bin { spare_watts, free_outlets }
}

fn item(watts: Watts, allowed: [Int] = [0, 1], preferred: [Int] = []) -> Item {
  Item { watts, plug: :c14, allowed: copy allowed, preferred: copy preferred }
}

fn left_out(packing: Packing) -> Int { packing.places.count(place => place is none) }

// `places` may be for just the first few items.
fn is_valid(items: [Item], bins: [Bin], places: [Int?]) -> Bool {
  var room = copy bins
  for at, place in places {
    chosen = place else continue
    if not items[at].allowed.has(chosen) { return false }
    room[chosen].spare_watts -= items[at].watts
    room[chosen].free_outlets[Int(items[at].plug)] -= 1
  }

  room.all(each => each.spare_watts >= 0 and each.free_outlets.all(free => free >= 0))
}

fn fewest_by_brute_force(items: [Item], bins: [Bin], take places: List<Int?> = []) -> Int {
  if not is_valid(items, bins, places) { return items.size }
  if places.size == items.size { return places.count(place => place is none) }

  var fewest = fewest_by_brute_force(items, bins, places + [none])
  for at in 0..bins.size {
    fewest = min(fewest, fewest_by_brute_force(items, bins, places + [some(at)]))
  }

  fewest
}

test "it finds a tight fit that taking the heaviest first would miss" {
  items = [item(300), item(300), item(200), item(200), item(200)]
  expect left_out(pack(items, [bin(600, 5), bin(600, 5)])) == 0
}

test "an item that can go anywhere gives way to one that can't" {
  packing = pack([item(200, preferred: [0]), item(100, allowed: [0])], [bin(900, 1), bin(500, 1)])
  expect packing == Packing { places: [1, 0], is_best: true }
}

test "an item goes to a bin that it prefers, and otherwise to the one with the most watts" {
  bins = [bin(500, 1), bin(900, 1)]
  expect pack([item(100, preferred: [0])], bins).places == [0]
  expect pack([item(100)], bins).places == [1]
}

test "one heavy item is left out, and not two light ones" {
  packing = pack([item(100, [0]), item(200, [0]), item(100, [0])], [bin(200, 3)])
  expect packing == Packing { places: [0, none, 0], is_best: true }
}

test "there may be no items, or no bins" {
  expect pack([], [bin(100, 1)]) == Packing { places: [], is_best: true }
  expect pack([item(1, [])], []) == Packing { places: [none], is_best: true }
}

test "a search that runs out of steps says so" {
  (items, bins) = ([item(400), item(400), item(400), item(100)], [bin(700, 4), bin(700, 4)])
  cut_short = pack(items, bins, max_steps: 0)
  expect not cut_short.is_best and is_valid(items, bins, cut_short.places)
  expect pack(items, bins).is_best
}

test "a search that runs out of steps is still the best if the last item then fits" {
  items = [
    item(366, [0]),
    item(672),
    Item { ..item(299), plug: :c20 },
    item(669),
    Item { ..item(147), plug: :c20 },
  ]
  packing = pack(items, [bin(1581, 2, 2), bin(772, 1)], max_steps: 20)
  expect left_out(packing) == 0 and packing.is_best
}

test "it leaves out as few as brute force does" (seed: Int) {
  var rng = random.new(seed)
  for _ in 0..10 {
    bins = List.filled_by(1 + rng.below(3), _ => bin(rng.below(13), rng.below(5), rng.below(2)))
    items = List.filled_by(rng.below(8), _ => {
      allowed = List.filled_by(bins.size, at => at).filter(_ => rng.chance(0.85))
      Item {
        watts: 1 + rng.below(6),
        plug: if rng.chance(0.85) { :c14 } else { :c20 },
        preferred: allowed.filter(at => at == 1),
        allowed,
      }
    })

    packing = pack(items, bins)
    expect packing.is_best and is_valid(items, bins, packing.places)
    fewest = fewest_by_brute_force(items, bins)
    expect left_out(packing) == fewest

    // Annealing finds most of these first, so the exhaustive search is tried by itself too.
    empty = Layout.empty(items.sorted_by(each => -each.watts), bins)
    var search = Exhaustive.new(empty, 1_000_000), best = copy empty
    expect search.improve(edit best) and best.left_out() == fewest
  }
}

// Deals items out to bins, and gives each bin just the outlets and the watts that its share needs,
// plus `slack` watts. So every item can be placed.
fn planted(seed: Int, item_count: Int, bin_count: Int, slack: Int) -> (List<Item>, List<Bin>) {
  var rng = random.new(seed), bins = List.filled(bin_count, bin(slack, 0)), items = List<Item>()
  for _ in 0..item_count {
    (home, other_supply) = (rng.below(bin_count), rng.below(8))
    added = Item {
      watts: 80 + rng.below(700),
      plug: if rng.chance(0.8) { :c14 } else { :c20 },
      allowed: List
        .filled_by(bin_count, at => at)
        .filter(at => at == home or at % 4 != other_supply),
    }

    bins[home].spare_watts += added.watts
    bins[home].free_outlets[Int(added.plug)] += 1
    items.push(added)
  }

  (items, bins)
}

test "it fills every outlet of a large rack, with few watts to spare" {
  (item_count, bin_count) = each((24, 3), (48, 6), (128, 8), (128, 31))
  (items, bins) = planted(each(0..5), item_count, bin_count, slack: 20)
  packing = pack(items, bins)
  expect left_out(packing) == 0 and packing.is_best and is_valid(items, bins, packing.places)
}
