// A plain model of one rack, written from SPEC.md and NOTES.md, that sends each change to the
// server too. A change has to be accepted exactly when the rules would still hold after it.
import random
import server/scenarios { Reply }
import ./requests {
  Site, accept_proposal, add_site, add_supply, admin, move_cord, names_in, post_strip, remove_strip,
}

// Every strip has 1000 watts, and four outlets, of which the first three take a c14.
data Strip { id: Int, supply: Int }
data Cord { id: Int, strip: Int, outlet: Int }
data Server { id: Int, name: Text, watts: Int, is_promised: Bool, cords: List<Cord> }
data Records { strips: List<Strip>, servers: List<Server> = [] }

fn Records.supply_of(self, cord: Cord) -> Int? {
  @strips.first_where(strip => strip.id == cord.strip)?.supply
}

fn Records.keeps_rules(self) -> Bool {
  cords = @servers.flat_map(server => server.cords)
  cords.all(cord => @supply_of(cord) is not none and cord.outlet <= 3)
    and Set.of(cords.map(cord => (cord.strip, cord.outlet))).size == cords.size
    and @strips.all(
      strip => @servers.sum(
        server => server.watts * server.cords.count(cord => cord.strip == strip.id)
      ) <= 1000
    )
    and @servers.all(
      server => not server.is_promised
        or Set.of(server.cords.filter_map(cord => @supply_of(cord))).size == 2
    )
}

// The backup of the server that has this cord, if the cord's strip were to be removed.
fn Records.backup_of(self, cord: Cord) -> Int? {
  server = try @servers.first_where(server => server.cords.has(cord))
  others = server.cords.filter(other => other.strip != cord.strip)
  [supply] = Set.of(others.filter_map(other => @supply_of(other))).keys() else return none
  if supply == @supply_of(cord) { none } else { supply }
}

pub type Model { site: Site, supplies: List<Int>, records: Records, rng: random.Rng, turn: Int = 0 }

pub fn Model.new(seed: Int) -> Model {
  site = add_site()
  strips = [(site.a1, site.a), (site.a2, site.a), (site.b1, site.b)].map(((id, supply)) => Strip {
    id,
    supply,
  })

  Model {
    supplies: [site.a, site.b, add_supply("C")],
    records: Records { strips },
    rng: random.new(seed),
    site,
  }
}

// Only supply A has a generator.
fn Model.has_generator(self, cord: Cord) -> Bool { @records.supply_of(cord) == @site.a }

fn Model.any_outlet(edit self, id: Int) -> Cord {
  strip = @rng.choice(@records.strips)?.id else 0
  Cord { id, strip, outlet: if @rng.chance(0.05) { 4 } else { 1 + @rng.below(3) } }
}

// Returns whether the change was accepted.
fn Model.expect_verdict(
  edit self,
  reply: Reply,
  take after: Records,
  is_allowed: Bool = true,
) -> Bool {
  is_accepted = is_allowed and after.keeps_rules()
  expect if is_accepted { reply.status() is 200 | 201 | 204 } else { reply.status() == 409 }
  if is_accepted { @records = after }
  is_accepted
}

fn Model.add_server(edit self) {
  (name, watts, is_promised) = ("s{@turn}", 100 * (1 + @rng.below(5)), @rng.chance(0.5))
  cords = List.filled_by(if is_promised { 2 } else { 1 + @rng.below(2) }, _ => @any_outlet(0))
  reply = @site.post_server(name, cords.map(cord => (cord.strip, cord.outlet)), watts, is_promised)

  var server = Server { id: 0, name, watts, is_promised, cords }
  if reply.status() == 201 {
    server.id = reply.int_at("id")
    shown = admin().get("/servers/{server.id}")
    for at, edit cord in server.cords { cord.id = shown.int_at("cords.{at}.id") }
  }

  _ = @expect_verdict(reply, Records { ..@records, servers: @records.servers + [server] })
}

fn Model.change_server(edit self) {
  if @records.servers.is_empty() { return }
  var after = copy @records
  at = @rng.below(after.servers.size)
  path = "/servers/{after.servers[at].id}"
  if @rng.chance(0.2) {
    after.servers.remove(at)
    _ = @expect_verdict(admin().delete(path), after)
    return
  }

  (watts, is_promised) = (100 * (1 + @rng.below(9)), @rng.chance(0.4))
  after.servers[at] = Server { ..after.servers[at], watts, is_promised }
  body = "\{\"watts\":{watts},\"needs_two_supplies\":{is_promised}}"
  _ = @expect_verdict(admin().patch(path, body), after)
}

fn Records.replace_cord(edit self, moved: Cord) {
  for edit server in @servers {
    for edit cord in server.cords {
      if cord.id == moved.id { cord = copy moved }
    }
  }
}

fn Model.move_cord(edit self) {
  was = @rng.choice(@records.servers.flat_map(server => server.cords)) else return
  (moved, may_lose_generator) = (@any_outlet(was.id), @rng.chance(0.3))
  var after = copy @records
  after.replace_cord(moved)
  is_allowed = may_lose_generator or @has_generator(moved) or not @has_generator(was)
  _ = @expect_verdict(
    move_cord(was.id, moved.strip, moved.outlet, may_lose_generator),
    after,
    is_allowed,
  )
}

fn Model.add_strip(edit self) {
  supply = @supplies[@rng.below(@supplies.size)]
  @records.strips.push(Strip {
    id: post_strip("p{@turn}", @site.rack, supply).int_at("id"),
    supply,
  })
}

fn Model.may_move_in_removal(self, was: Cord, moved: Cord) -> Bool {
  (@has_generator(moved) or not @has_generator(was))
    and @records.supply_of(moved) != @records.backup_of(was)
}

// Sends each of a strip's cords to an outlet that's chosen at random, with no proposal.
fn Model.remove_by_hand(edit self) {
  cords = @records.servers.flat_map(server => server.cords)
  strip = @rng.choice(cords)?.strip else return
  var after = copy @records, moves = List<(Int, Int, Int)>(), is_allowed = true
  for was in cords.filter(cord => cord.strip == strip) {
    moved = @any_outlet(was.id)
    after.replace_cord(moved)
    moves.push((moved.id, moved.strip, moved.outlet))
    if not @may_move_in_removal(was, moved) { is_allowed = false }
  }

  after.strips.retain(each => each.id != strip)
  _ = @expect_verdict(remove_strip(strip, moves), after, is_allowed)
}

fn Model.retire_strip(edit self) {
  strip = @rng.choice(@records.strips) else return
  proposal = admin().get("/strips/{strip.id}/proposal")
  var after = copy @records
  var left =
    @records.servers.flat_map(server => server.cords).filter(cord => cord.strip == strip.id)
  for at in 0..proposal.int_at("moves.size") {
    moved = Cord {
      id: proposal.int_at("moves.{at}.cord_id"),
      strip: proposal.int_at("moves.{at}.strip_id"),
      outlet: proposal.int_at("moves.{at}.outlet"),
    }

    was = left.remove(
      left.find_where(cord => cord.id == moved.id) else panic("it isn't on the strip")
    )
    after.replace_cord(moved)
    expect after.keeps_rules() and @may_move_in_removal(was, moved)
  }

  named =
    List.filled_by(proposal.int_at("unplaced.size"), at => proposal.int_at("unplaced.{at}.cord_id"))
  expect named.sorted() == left.map(cord => cord.id).sorted()
  after.strips.retain(each => each.id != strip.id)
  expect @expect_verdict(accept_proposal(strip.id, proposal), after) == left.is_empty()
}

pub fn Model.take_turn(edit self) {
  @turn += 1
  match @rng.below(14) {
    0..=4 => @add_server()
    5..=6 => @change_server()
    7..=8 => @move_cord()
    9 => @add_strip()
    10..=11 => @remove_by_hand()
    else => @retire_strip()
  }
}

fn Model.stopped(self, is_dead: fn(Cord) -> Bool) -> List<Text> {
  @records.servers.filter(server => server.cords.all(is_dead)).map(server => server.name)
}

pub fn Model.expect_same_answers(self) {
  ann = @site.ann.client
  expect names_in(ann.get("/servers")) == @records.servers.map(server => server.name)
  expect names_in(ann.get("/blackout")) == @stopped(cord => not @has_generator(cord))
  for supply in @supplies {
    expect names_in(ann.get("/supplies/{supply}/outage"))
      == @stopped(cord => @records.supply_of(cord) == supply)
  }
}
