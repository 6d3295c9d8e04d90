// Short ways for tests to write a rack's strips and cords.
import ./wiring { Cord, Plug, Rack, Strip, Watts }

pub fn strip(
  supply_id: Int,
  rated_watts: Watts = 1000,
  outlets: [Plug] = [:c14, :c14, :c20],
  has_generator: Bool = false,
) -> Strip {
  Strip { supply_id, has_generator, rated_watts, outlets: copy outlets }
}

pub fn cord(
  server_id: Int,
  strip_id: Int,
  outlet: Int,
  watts: Watts = 100,
  plug: Plug = :c14,
  needs_two_supplies: Bool = false,
) -> Cord {
  Cord { server_id, needs_two_supplies, watts, plug, strip_id, outlet }
}

// Strips 1 and 2 are on supply 10, and strip 3 is on supply 20, which has a generator.
pub fn empty_rack() -> Rack {
  Rack {
    strips: Map.of_pairs([(1, strip(10)), (2, strip(10)), (3, strip(20, has_generator: true))]),
    cords: Map(),
  }
}
