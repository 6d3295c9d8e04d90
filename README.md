# Power register

An HTTP service, on Postgres, that records how a data center's servers are wired through cords and outlets to power strips, and those to supplies. Before a technician removes a strip, it proposes a new outlet for each cord, or names the cords that it couldn't place. A work order then holds those outlets while the cords are moved by hand. Customers can ask which of their servers a failed supply would stop. NOTES.md lists its rules.

## Running it

    stet build
    export ADMIN_TOKEN=$(openssl rand -hex 16)
    kit/bin/with-database tmp/main &

That serves http://127.0.0.1:8080 on a development database, and needs Postgres 14 or later to be installed. To use a database of your own, set DATABASE_URL and run `tmp/main` by itself. HOST and PORT change the address. ADMIN_TOKEN is the token of account 1, the first technician. To replace it, change it and restart.

Once it's listening, this wires a server to two supplies, and then replaces the strip on supply A:

    api() { curl -s -w '\n' -H "Authorization: Bearer $ADMIN_TOKEN" "127.0.0.1:8080$@"; }
    api /accounts --json '{"name":"Ann","role":"customer"}'
    api /supplies --json '{"name":"A","has_generator":true}'
    api /supplies --json '{"name":"B","has_generator":false}'
    api /racks --json '{"name":"R1"}'
    api /strips --json '{"name":"left","rack_id":1,"supply_id":1,"rated_watts":3600,"outlets":[{"plug":"c14","count":8}]}'
    api /strips --json '{"name":"right","rack_id":1,"supply_id":2,"rated_watts":3600,"outlets":[{"plug":"c14","count":8}]}'
    api /servers --json '{"name":"web","customer_id":2,"rack_id":1,"watts":400,"needs_two_supplies":true,
      "cords":[{"plug":"c14","strip_id":1,"outlet":1},{"plug":"c14","strip_id":2,"outlet":1}]}'

    api /strips/1/proposal    # Cord 1 is unplaced, since the other strip has no generator.
    api /strips --json '{"name":"new left","rack_id":1,"supply_id":1,"rated_watts":7200,"outlets":[{"plug":"c14","count":24}]}'
    api /strips/1/proposal    # {"moves":[{"cord_id":1,"strip_id":3,"outlet":1}],"unplaced":[],"is_best":true}
    api /strips/1/removal --json '{"moves":[{"cord_id":1,"strip_id":3,"outlet":1}]}'
    api /supplies/1/outage    # {"items":[]}, since the server still has supply B.

If the cords won't be moved until later, open a work order in place of that removal:

    api /strips/1/work-order --json '{"moves":[{"cord_id":1,"strip_id":3,"outlet":1}]}'
    api /work-orders/1/done --json '{"cord_id":1}'
    api /work-orders/1/finish -X POST

The replacement can then take the old strip's name. A mistyped rating or supply is corrected in the same way:

    api /strips/3 -X PATCH --json '{"name":"left"}'

A build from before work orders doesn't hold their room, so stop any such copy before opening one.

## Routes

| For anyone who's signed in | A customer sees only their own servers |
|-|-|
| `GET /supplies` | The supplies |
| `GET /servers`, `GET /servers/:id` | The servers, or one with its cords and their supplies |
| `GET /supplies/:id/outage` | The servers that would stop if that supply failed |
| `GET /blackout` | The servers that would stop if only the generators ran |

| For technicians | |
|-|-|
| `GET /strips/:id/proposal` | `moves` for its cords, and the `unplaced` ones, with why each strip can't take them. `?onto=3&onto=4` uses only those strips. `is_best` is false if the search gave up before it knew that no more could be placed |
| `POST /strips/:id/removal` | Makes the `moves`, which needn't be the proposed ones, and removes the strip |
| `POST /strips/:id/work-order` | Judges the `moves` as that removal, and holds their room without moving anything. Naming a cord twice gets 400 |
| `POST /work-orders/:id/done` | Moves the cord with that `cord_id` as planned. Steps can be done in any order, and repeated |
| `POST /work-orders/:id/finish`, `POST /work-orders/:id/cancel` | The first removes the strip, once no step remains. The second releases the room, and keeps the moves that were done |
| `GET /work-orders`, `GET /work-orders/:id` | The list takes `rack_id` and `state` (`open`, `finished` or `cancelled`). One order comes with its `steps`, and whether each is `done` or `blocked` |
| `POST /cords/:id/move` | Moves a cord to a `strip_id` and an `outlet`. To take it off a generator, add `"may_lose_generator":true` |
| `POST /strips`, `GET /strips`, `GET /strips/:id` | The list takes `rack_id` and `supply_id`. One strip comes with its outlets, cords and load, and what an open order holds as `reserved_for` and `reserved_watts` |
| `PATCH /strips/:id` | Corrects any of `name`, `rated_watts` and `supply_id` together, and moves no cord. Its 409 is the first of `name_taken`, `same_supply`, `overload` and `reserved`, which means that the rack's open order could no longer be finished |
| `POST /servers`, `PATCH` and `DELETE /servers/:id` | `name`, `watts` and `needs_two_supplies` can be changed |
| `POST /supplies`, `PATCH` and `DELETE /supplies/:id` | `name` and `has_generator` can be changed |
| `POST /racks`, `GET /racks` | |
| `POST /accounts`, `GET /accounts` | A `role` is `customer` or `technician` |
| `POST /accounts/:id/token` | Makes the account's bearer token, and ends its last one. It's refused for account 1 |

A list has up to 100 `items`, and if there are more, a `next` to send as `?after=`. A write that's repeated with the same `idempotency-key` header within a day is done once, unless it makes a token. A change that would break a rule gets 409, with the reason in `error`. If it's about placing a cord, `code` is one of `no_such_outlet`, `wrong_plug`, `outlet_taken`, `same_supply`, `overload`, `loses_generator`, `loses_backup`, `not_on_strip` and `cords_left`. If it's about a work order, it's `order_open`, `reserved`, `no_such_step` or `order_closed`.

## How sure it is

A rack is *safe* if each cord is alone in an outlet that takes its plug, no strip is beyond its rating, and no promised server has both cords on one supply.

**Proved,** of the code that decides on a rack once it has been loaded, and given that the rack was safe:
- Plugging in or moving a cord is refused exactly when the rack would no longer be safe, or when a move would take the cord off a generator without permission.
- A correction to a strip's supply or rating is refused exactly when the rack would no longer be safe, and gets `same_supply` if it would break a promise, or else `overload`. An accepted one changes that strip alone, and a refused one changes nothing.
- An accepted removal leaves the rack safe, with no cord on the removed strip. No cord is lost or loses its generator, and no other strip's cords move.
- An accepted removal moves no cord to its server's backup, as NOTES.md defines it. A server that had two or more supplies still has two or more, promised or not.
- A removal is accepted exactly when it leaves no cord on the strip, and each move in turn takes a cord from that strip, leaves the rack safe, and keeps the cord's generator and its server's backup.
- A refusal's reason is true, and is the first in NOTES.md's order. A removal's is about its first bad move, and it's `cords_left` only if no move is bad.
- A proposal's moves keep a removal's rules, and go only to the strips in `onto`. `unplaced` names just the cords that they leave, and if there are none, that removal is accepted on the same rack.
- None of those strips could still take an unplaced cord, and the reason given for each is the one that a removal would get at any of its free outlets for that plug. It's `no_free_outlet` if it has none.
- If `is_best` is true, no moves that keep the rules place more cords on those strips. It's true whenever every cord is placed.
- So the panics for a search that breaks a rule, or leaves out a cord that fits, can't be reached.

**Proved of work orders,** in the same way, and given that no cord has two steps. An order *can be finished* if its remaining steps would empty the strip, leave the rack safe and keep every backup.
- Moves are accepted as a removal exactly when their order could be finished and none of them is blocked.
- A new server, a single move, a change to a server or a correction to a strip is refused by the order exactly when it could then no longer be finished, or the move is of a cord that has a step.
- It can still be finished after any one of its steps, after a server is deleted with its remaining steps, and after strips are added or generators come and go.
- While it can, each remaining step is accepted as planned, unless it would take its cord off a generator, and then it gets `loses_generator`. The strip is empty exactly when no step remains.
- A step leaves the rack safe. Its server is left with two supplies or more, if it has a cord with no step on another supply than the strip's.

**Proved of the routes.** These proofs stop at the functions that send SQL. They show what each is given and when, but not which rows it reads or changes.
- A removal, a move and a new server are judged as they were sent, on the rack that was looked up for that strip, cord or server, and loaded after its lock was taken. A proposal is made for the rack that was loaded for its strip.
- Only what was accepted is saved, and all of it is. A removal saves its moves in order, and deletes the strip after the last.
- A proposal, a removal and a new order go ahead only after their rack was found to have no open order. A new server, a single move and a change to a server succeed only if the open order that was found allowed them. That a changed server is judged as it was changed is only tested.
- A new order is judged as the removal that was sent. A step's cord is moved only once its open order has accepted it, and is then marked done. Finishing deletes the strip only once that's accepted as a removal with no moves.
- A correction is judged on its strip's rack, loaded after its lock was taken. It's saved only once its name was found to be free, and the rack's rules and any open order have accepted the same supply and rating. That those are the values that were sent, and that nothing else refuses it, is only tested.
- Once its caller is let in, a removal, a move, a step or a finish fails only if the rules refuse it, or reading its rack or order does. The database can still refuse its writes.
- No other route can write to cords or servers, or correct or delete a strip, except that deleting a server takes its cords with it. The functions that add a strip and save a correction are trusted to do only that.
- Only a technician can call a route that writes. Anyone else is refused by all but the five in the first table, and `GET /healthz`. Signing in, which decides who's a technician, is only tested.

**Checked on every call:**
- Postgres refuses any commit that would leave a rack unsafe or delete a strip that has a cord, whoever sends it. That's also what refuses a bad change to a server's watts or promise. It doesn't check generators or backups, so a write from psql can break those two rules.
- Postgres also refuses a second open order in a rack, two steps for one cord, and any update to a closed order or any update or deletion of its steps.
- Each server that's shown to a customer is checked to be theirs, and the request fails if it isn't. It's proved that the four routes that show servers can't answer without that.
- A proposal's moves still go through the same rules as a removal's before they're shown.

**Only tested:**
- Which servers an outage or a blackout would stop, since SQL works that out. It's tried for every way to share up to four cords among three supplies, with every choice of generators, for three customers and a technician, through every page.
- That a customer learns nothing else of another's servers. Every route has to send them the same bytes whether or not another's server exists, and whatever its name, watts and wiring. Gaps in ids are the exception (see NOTES.md).
- Loading and saving racks, and that a valid new server is accepted, against a plain model. Turning a reason into the reply's `code` and words is only tested too.
- Loading and saving orders, dropping a deleted server's steps, and what replies show of steps and reservations, by examples and against the same model. So is that an older rule's refusal comes before `reserved`.
- Which names count as taken, that saving a correction writes just that strip's row, the order of its refusals apart from `same_supply` and `overload`, and that outages, blackouts, cords and proposals follow it. Those are tried by examples, and most against the model too.
- How many cords a proposal places when `is_best` is false, how often that happens, and that it prefers a cord's own supply. The search is tried on large racks that are known to fit. It gives up after about a second, and can miss a fit even if every strip has a tenth of its watts to spare (see NOTES.md).
- That an account has one token that works, and that nothing is saved under one that has been replaced. The compiler does see that every write goes through that check.
- That the search ends, and that no index or sum in it goes out of range.
- That a removal, a correction, and opening, doing a step of or finishing an order, are each all or nothing through crashes and lost replies, and that technicians who act at once keep the rules, even through two copies of the server.
