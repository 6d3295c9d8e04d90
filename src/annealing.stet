// Finds tight fits among more items than an exhaustive search can cover. It forces one more item
// in, which may overload a bin, and then moves items at random until no bin is overloaded.
part of packing

// `overload` is the watts by which all the bins are over. No bin is ever short of outlets.
type Annealing { layout: Layout, overload: Int = 0, rng: random.Rng }

// The layout would be valid, but for the watts that `overload` counts.
spec fn Annealing.is_sound(self) -> Bool {
  is_problem(@layout.items, @layout.empty_bins)
    and are_allowed(@layout.items, @layout.places)
    and (every bin in @layout.bins {
      every plug: Plug { spare(bin, :outlets(plug)) >= 0 }
    })
    and (@overload != 0 or every bin in @layout.bins { bin.spare_watts >= 0 })
}

fn Layout.overload(self) -> Int {
  claim result != 0 or every bin in @bins { bin.spare_watts >= 0 }

  @bins.sum(bin => max(-bin.spare_watts, 0))
}

fn Layout.may_stay(self, item: Int) -> Bool {
  bin = @places[item] else return true
  @bins[bin].free_outlets[Int(@items[item].plug)] >= 0 and @items[item].allowed.has(bin)
}

// Puts `item` in `bin`, and `other` where `item` was. That's undone if it breaks any rule but the
// bins' watts, or adds more than `tolerance` to the overload.
fn Annealing.try_move(edit self, item: Int, bin: Int, other: Int?, tolerance: Int) {
  proved require other != item
  claim @layout.is_like(old @layout)
  claim if (old self).is_sound() { @is_sound() }

  (was, other_was) = (@layout.places[item], other.map(at => @layout.places[at]))
  @layout.put(item, bin)
  if other is some(at) { @layout.put(at, was) }

  if @layout.may_stay(item) and @layout.may_stay(other else item) {
    overload = @layout.overload()
    if overload - @overload <= tolerance {
      @overload = overload
      return
    }
  }

  @layout.put(item, was)
  if other is some(at) and other_was is some(place) { @layout.put(at, place) }
}

fn Annealing.step(edit self, tolerance: Int) {
  claim @layout.is_like(old @layout)
  claim if (old self).is_sound() { @is_sound() }

  (item, other) = (@rng.below(@layout.items.size), @rng.below(@layout.items.size))
  bin = @rng.choice(@layout.items[item].allowed) else return
  if @rng.below(4) > 0 {
    other_bin = @layout.places[other] else return
    if item == other { return }

    // An item that's left out can also come in to one bin as the other leaves another.
    is_swap = @layout.places[item] is not none or @rng.chance(0.5)
    @try_move(item, if is_swap { other_bin } else { bin }, other, tolerance)
  } else if @layout.places[item] is not none {
    @try_move(item, bin, none, tolerance)
  } else if @overload == 0 {
    @try_move(item, bin, none, @layout.items[item].watts)
  }
}

// Stops early if `best` comes down to `fewest` items left out.
fn anneal(edit best: Layout, fewest: Int, steps: Int) {
  claim best.is_like(old best)
  claim if (old best).is_valid() { best.is_valid() }

  var annealing = Annealing { layout: best, rng: random.new(0) }, to_beat = best.left_out()
  if to_beat == fewest { return }
  prove if best.is_valid() {
    every bin in best.bins { spare(bin, :watts) >= 0 }
  }

  // A step may make things a little worse, which is how it gets out of a dead end. The tolerance
  // for that starts at a fortieth of an average item and falls to nothing, eight times over.
  highest = best.items.sum(item => Int(item.watts)) / best.items.size / 40
  period = steps / 8 + 1
  for step in 0..steps {
    invariant if (old best).is_valid() { best.is_valid() and annealing.is_sound() }

    annealing.step(annealing.rng.below(1 + highest * (period - step % period) / period))
    if annealing.overload == 0 and annealing.layout.left_out() < to_beat {
      prove if annealing.is_sound() {
        every bin in annealing.layout.bins {
          every resource: Resource { spare(bin, resource) >= 0 }
        }
      }

      best = copy annealing.layout
      to_beat = best.left_out()
      if to_beat == fewest { return }
    }
  }
}
