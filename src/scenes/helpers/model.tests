// A plain model of one rack, written from SPEC.md and NOTES.md, that sends each change to the
// service too. A change has to be accepted exactly when the rules would still hold after it.
import json
import random
import server/scenarios { Reply }
import ./requests {
  accept_proposal, add_supply, admin, move_cord, names_in, patch_strip, post_cancel, post_done,
  post_finish, post_order, post_strip, remove_strip,
}
import ./sites { Site, add_mixed_site, strip_a1, strip_a2, strip_b1, supply_a, supply_b }

// Every strip has four outlets, of which the first three take a c14.
data Strip { id: Int, name: Text, supply: Int, rated_watts: Int = 1000 }
data Cord { id: Int, strip: Int, outlet: Int }
data Server { id: Int, name: Text, watts: Int, is_promised: Bool, cords: List<Cord> }
data Step { from: Cord, to: Cord, is_done: Bool = false }
data Order { id: Int, strip: Int, steps: List<Step> }

// `generators` has the supplies that have one, and `order` is the one that's open.
data Records {
  strips: List<Strip>,
  generators: Set<Int>,
  servers: List<Server> = [],
  order: Order? = none,
}

fn Records.supply_of(self, cord: Cord) -> Int? {
  @strips.first_where(strip => strip.id == cord.strip)?.supply
}

fn Records.load_on(self, strip: Strip) -> Int {
  @servers.sum(server => server.watts * server.cords.count(cord => cord.strip == strip.id))
}

fn Records.keeps_promise(self, server: Server) -> Bool {
  not server.is_promised or Set.of(server.cords.filter_map(cord => @supply_of(cord))).size == 2
}

fn Records.keeps_promises(self) -> Bool { @servers.all(server => @keeps_promise(server)) }

fn Records.keeps_rules(self) -> Bool {
  cords = @servers.flat_map(server => server.cords)
  cords.all(cord => @supply_of(cord) is not none and cord.outlet <= 3)
    and Set.of(cords.map(cord => (cord.strip, cord.outlet))).size == cords.size
    and @strips.all(strip => @load_on(strip) <= strip.rated_watts)
    and @keeps_promises()
}

fn Records.has_step(self, cord: Cord) -> Bool {
  @order is some(order) and order.steps.any(step => step.from.id == cord.id)
}

// The backup of the server that has this cord, if the cord's strip were to be removed. A cord that
// an open order has moved counts as still on it.
fn Records.backup_of(self, cord: Cord) -> Int? {
  server = try @servers.first_where(server => server.cords.has(cord))
  others = server.cords.filter(other => other.strip != cord.strip and not @has_step(other))
  [supply] = Set.of(others.filter_map(other => @supply_of(other))).keys() else return none
  if supply == @supply_of(cord) { none } else { supply }
}

// Whether the remaining steps would be accepted as a removal, generators aside.
fn Records.leaves_room(self) -> Bool {
  order = @order else return true
  remaining = order.steps.filter(step => not step.is_done)
  var after = copy self
  for step in remaining { after.replace_cord(step.to) }
  after.strips.retain(strip => strip.id != order.strip)
  after.keeps_rules() and remaining.all(step => @supply_of(step.to) != @backup_of(step.from))
}

pub type Model { site: Site, supplies: List<Int>, records: Records, rng: random.Rng, turn: Int = 0 }

pub fn Model.new(seed: Int) -> Model {
  site = add_mixed_site()
  strips: List<Strip> = [
    Strip { id: strip_a1, name: "a1", supply: supply_a },
    Strip { id: strip_a2, name: "a2", supply: supply_a },
    Strip { id: strip_b1, name: "b1", supply: supply_b },
  ]

  Model {
    supplies: [supply_a, supply_b, add_supply("C")],
    records: Records { strips, generators: Set.of([supply_a]) },
    rng: random.new(seed),
    site,
  }
}

fn Model.has_generator(self, cord: Cord) -> Bool {
  @records.supply_of(cord) is some(supply) and @records.generators.has(supply)
}

fn Model.any_outlet(edit self, id: Int) -> Cord {
  strip = @rng.choice(@records.strips)?.id else 0
  Cord { id, strip, outlet: if @rng.chance(0.05) { 4 } else { 1 + @rng.below(3) } }
}

// Returns whether the change was accepted.
fn Model.expect_verdict(
  edit self,
  reply: Reply,
  take after: Records,
  is_allowed: Bool = true,
  has_step: Bool = false,
) -> Bool {
  is_fine_without_order = is_allowed and after.keeps_rules()
  is_accepted = is_fine_without_order and after.leaves_room() and not has_step
  expect reply.contains(`"reserved"`) == (is_fine_without_order and not is_accepted)
  expect if is_accepted { reply.status() is 200 | 201 | 204 } else { reply.status() == 409 }
  if is_accepted { @records = after }
  is_accepted
}

fn Model.add_server(edit self) {
  (name, watts, is_promised) = ("s{@turn}", 100 * (1 + @rng.below(5)), @rng.chance(0.5))
  cords = List.filled_by(if is_promised { 2 } else { 1 + @rng.below(2) }, _ => @any_outlet(0))
  reply = @site.post_server(name, cords.map(cord => (cord.strip, cord.outlet)), watts, is_promised)

  var server = Server { id: 0, name, watts, is_promised, cords }
  if reply.status() == 201 {
    server.id = reply.int_at("id")
    shown = admin().get("/servers/{server.id}")
    for at, edit cord in server.cords { cord.id = shown.int_at("cords.{at}.id") }
  }

  _ = @expect_verdict(reply, Records { ..@records, servers: @records.servers + [server] })
}

fn Model.change_server(edit self) {
  if @records.servers.is_empty() { return }
  var after = copy @records
  at = @rng.below(after.servers.size)
  path = "/servers/{after.servers[at].id}"
  if @rng.chance(0.2) {
    deleted = after.servers.remove(at)
    if edit after.order is some(order) {
      order.steps.retain(step => step.is_done or not deleted.cords.has(step.from))
    }

    expect @expect_verdict(admin().delete(path), after)
    return
  }

  (watts, is_promised) = (100 * (1 + @rng.below(9)), @rng.chance(0.4))
  after.servers[at] = Server { ..after.servers[at], watts, is_promised }
  body = "\{\"watts\":{watts},\"needs_two_supplies\":{is_promised}}"
  _ = @expect_verdict(admin().patch(path, body), after)
}

fn Records.replace_cord(edit self, moved: Cord) {
  for edit server in @servers {
    for edit cord in server.cords {
      if cord.id == moved.id { cord = copy moved }
    }
  }
}

fn Model.move_cord(edit self) {
  was = @rng.choice(@records.servers.flat_map(server => server.cords)) else return
  (moved, may_lose_generator) = (@any_outlet(was.id), @rng.chance(0.3))
  var after = copy @records
  after.replace_cord(moved)
  is_allowed = may_lose_generator or @has_generator(moved) or not @has_generator(was)
  _ = @expect_verdict(
    move_cord(was.id, moved.strip, moved.outlet, may_lose_generator),
    after,
    is_allowed,
    has_step: @records.has_step(was),
  )
}

fn Model.add_strip(edit self) {
  (name, supply) = ("p{@turn}", @supplies[@rng.below(@supplies.size)])
  @records.strips.push(Strip {
    id: post_strip(name, @site.rack, supply).int_at("id"),
    name,
    supply,
  })
}

fn Model.may_move_in_removal(self, was: Cord, moved: Cord) -> Bool {
  (@has_generator(moved) or not @has_generator(was))
    and @records.supply_of(moved) != @records.backup_of(was)
}

// Sends each of a strip's cords to an outlet that's chosen at random, with no proposal.
fn Model.remove_by_hand(edit self) {
  cords = @records.servers.flat_map(server => server.cords)
  strip = @rng.choice(cords)?.strip else return
  var after = copy @records, moves = List<(Int, Int, Int)>(), is_allowed = true
  for was in cords.filter(cord => cord.strip == strip) {
    moved = @any_outlet(was.id)
    after.replace_cord(moved)
    moves.push((moved.id, moved.strip, moved.outlet))
    if not @may_move_in_removal(was, moved) { is_allowed = false }
  }

  after.strips.retain(each => each.id != strip)
  _ = @expect_verdict(remove_strip(strip, moves), after, is_allowed)
}

fn Model.retire_strip(edit self) {
  strip = @rng.choice(@records.strips) else return
  proposal = admin().get("/strips/{strip.id}/proposal")
  var after = copy @records
  var left =
    @records.servers.flat_map(server => server.cords).filter(cord => cord.strip == strip.id)
  for at in 0..proposal.int_at("moves.size") {
    moved = Cord {
      id: proposal.int_at("moves.{at}.cord_id"),
      strip: proposal.int_at("moves.{at}.strip_id"),
      outlet: proposal.int_at("moves.{at}.outlet"),
    }

    was = left.remove(
      left.find_where(cord => cord.id == moved.id) else panic("it isn't on the strip")
    )
    after.replace_cord(moved)
    expect after.keeps_rules() and @may_move_in_removal(was, moved)
  }

  named =
    List.filled_by(proposal.int_at("unplaced.size"), at => proposal.int_at("unplaced.{at}.cord_id"))
  expect named.sorted() == left.map(cord => cord.id).sorted()
  after.strips.retain(each => each.id != strip.id)
  expect @expect_verdict(accept_proposal(strip.id, proposal), after) == left.is_empty()
}

pub fn Model.take_turn(edit self) {
  @turn += 1
  match @rng.below(14) {
    0..=4 => @add_server()
    5..=6 => @change_server()
    7..=8 => @move_cord()
    9 => @add_strip()
    10..=11 => @remove_by_hand()
    else => @retire_strip()
  }
}

// ## Work orders

fn Model.switch_generator(edit self) {
  supply = @supplies[@rng.below(@supplies.size)]
  has_one = not @records.generators.has(supply)
  expect admin().patch("/supplies/{supply}", "\{\"has_generator\":{has_one}}").status() == 200
  if has_one { @records.generators.add(supply) } else { @records.generators.swap_remove(supply) }
}

// Sends each of a strip's cords to a free outlet that's chosen at random.
fn Model.open_order(edit self) {
  cords = @records.servers.flat_map(server => server.cords)
  strip = @rng.choice(cords)?.strip else return
  var free = @records.strips
    .flat_map(each => [1, 2, 3].map(outlet => (each.id, outlet)))
    .filter(place => place.0 != strip and not cords.any(cord => (cord.strip, cord.outlet) == place))
  @rng.shuffle(edit free)

  var steps = List<Step>()
  for from in cords.filter(cord => cord.strip == strip) {
    (to, outlet) = free.pop() else break
    steps.push(Step { from, to: Cord { id: from.id, strip: to, outlet } })
  }

  reply = post_order(strip, steps.map(step => (step.to.id, step.to.strip, step.to.outlet)))
  id = if reply.status() == 201 { reply.int_at("id") } else { 0 }
  after = Records { ..@records, order: Order { id, strip, steps } }
  is_allowed = after.leaves_room() and not steps.any(step => @is_blocked(step))
  _ = @expect_verdict(reply, after, is_allowed)
}

fn Model.is_blocked(self, step: Step) -> Bool {
  not step.is_done and @has_generator(step.from) and not @has_generator(step.to)
}

// Only a blocked step may be refused, whatever has happened since the order was opened.
fn Model.do_step(edit self, order: Order) {
  if order.steps.is_empty() { return }
  at = @rng.below(order.steps.size)
  step = order.steps[at]
  var after = copy @records
  after.replace_cord(step.to)
  if edit after.order is some(changed) { changed.steps[at].is_done = true }
  is_free = not @is_blocked(step)
  expect @expect_verdict(post_done(order.id, step.to.id), after, is_free) == is_free
}

fn Model.finish_order(edit self, order: Order) {
  strips = @records.strips.filter(strip => strip.id != order.strip)
  expect @expect_verdict(post_finish(order.id), Records { ..@records, strips, order: none })
    == order.steps.all(step => step.is_done)
}

pub fn Model.take_turn_with_orders(edit self) {
  @turn += 1
  if @records.strips.size < 5 { return @add_strip() }
  order = copy @records.order
  match @rng.below(20) {
    0..=3 => @add_server()
    4..=6 => @change_server()
    7..=11 => @move_cord()
    12 => @switch_generator()
    _ if order is none => @open_order()
    13..=16 => @do_step(order else return)
    17..=18 => @finish_order(order else return)
    else => expect @expect_verdict(post_cancel(order?.id else return), Records {
      ..@records,
      order: none,
    })
  }
}

pub fn Model.expect_same_order(self) {
  order = @records.order else return
  shown = admin().get("/work-orders/{order.id}")
  expect shown.int_at("steps.size") == order.steps.size
  for at, step in order.steps {
    expect shown.int_at("steps.{at}.cord_id") == step.from.id
    expect shown.json_at("steps.{at}.done") == "{step.is_done}"
    expect shown.json_at("steps.{at}.blocked") == "{@is_blocked(step)}"
  }

  for strip in @records.strips {
    coming = order.steps.filter(step => not step.is_done and step.to.strip == strip.id)
    expect admin().get("/strips/{strip.id}").int_at("reserved_watts") == @records.servers.sum(
      server => server.watts * coming.count(step => server.cords.has(step.from))
    )
  }
}

// ## Corrections

const punctuation = ascii_set(".,:()")

fn numbers_in_error(reply: Reply) -> List<Int> {
  reply.text_at("error").words().filter_map(word => word.trim_chars(punctuation).to_int())
}

// Sends any of the three fields. Ratings are often just enough for a load, or a watt short of it.
pub fn Model.correct_strip(edit self) {
  if @records.strips.is_empty() { return }
  at = @rng.below(@records.strips.size)
  var strip = copy @records.strips[at], body = json.object()
  if @rng.chance(0.4) {
    strip.name = "name {@rng.below(4)}"
    body = body.put("name", strip.name)
  }

  if @rng.chance(0.6) {
    strip.supply = @supplies[@rng.below(@supplies.size)]
    body = body.put("supply_id", strip.supply)
  }

  if @rng.chance(0.5) {
    strip.rated_watts = 100 * (1 + @rng.below(12)) - @rng.below(2)
    body = body.put("rated_watts", strip.rated_watts)
  }

  var after = copy @records
  after.strips[at] = strip
  is_name_free = after.strips.count(each => each.name == strip.name) == 1
  sent = body.finish()
  var reply = patch_strip(strip.id, sent)
  if not is_name_free {
    expect reply.text_at("code") == "name_taken"
  } else if not after.keeps_promises() {
    expect reply.text_at("code") == "same_supply"
    at_risk = after.servers.filter(server => not after.keeps_promise(server)).map(each => each.id)
    expect numbers_in_error(reply) == [at_risk.size] + at_risk.sorted().first_items(10)
  } else if after.load_on(strip) > strip.rated_watts {
    expect reply.text_at("code") == "overload"
  } else if not after.leaves_room() {
    expect reply.text_at("code") == "reserved"
    named = numbers_in_error(reply)
    expect named.size == 1 and named[0] == @records.order?.id
    for advice in ["If the correction is true", "move no more", "cancel the order", "again"] {
      expect reply.text_at("error").contains(advice)
    }

    // Following that advice gets the correction accepted.
    if @rng.chance(0.5) {
      expect @expect_verdict(post_cancel(named[0]), Records { ..@records, order: none })
      after.order = none
      reply = patch_strip(strip.id, sent)
    }
  }

  _ = @expect_verdict(reply, after, is_name_free)
}

pub fn Model.expect_same_strips(self) {
  listed = admin().get("/strips")
  expect @records.strips == List.filled_by(listed.int_at("items.size"), at => Strip {
    id: listed.int_at("items.{at}.id"),
    name: listed.text_at("items.{at}.name"),
    supply: listed.int_at("items.{at}.supply_id"),
    rated_watts: listed.int_at("items.{at}.rated_watts"),
  })
}

// ## Comparing the answers

fn Model.stopped(self, is_dead: fn(Cord) -> Bool) -> List<Text> {
  @records.servers.filter(server => server.cords.all(is_dead)).map(server => server.name)
}

pub fn Model.expect_same_answers(self) {
  ann = @site.ann.client
  expect names_in(ann.get("/servers")) == @records.servers.map(server => server.name)
  expect names_in(ann.get("/blackout")) == @stopped(cord => not @has_generator(cord))
  for supply in @supplies {
    expect names_in(ann.get("/supplies/{supply}/outage"))
      == @stopped(cord => @records.supply_of(cord) == supply)
  }
}
