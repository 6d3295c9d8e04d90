# Power register

This is an HTTP service for a data center that often has to rearrange its power equipment. It records, in Postgres, how customers' servers are wired through cords and outlets to power strips, and those to supplies with or without a generator.

Before a technician removes a strip, the service proposes a new outlet for each cord, or names the cords that it couldn't place. A work order can then hold those outlets while the cords are moved by hand. Customers can ask which of their servers would stop if a supply failed. NOTES.md lists the rules in full.

## Running it

You need Stet, Postgres 14 or later, and curl. From this folder, these commands start the service on a development database, and wait until it answers:

    stet build
    export ADMIN_TOKEN=$(openssl rand -hex 16)
    kit/bin/with-database tmp/main &
    curl -s -w '\n' --retry 30 --retry-delay 1 --retry-connrefused 127.0.0.1:8080/healthz

To use a database of your own, set DATABASE_URL and run `tmp/main` by itself. HOST and PORT change the address. ADMIN_TOKEN is the token of account 1, the first technician, and needs at least 16 bytes. To replace it, change it and restart.

## An example

Run this in the same shell, from top to bottom. Its ids are those that an empty register gives. First, record a customer, two supplies and a rack with a strip on each. Ann's server web is promised both supplies, and her server db has only supply A:

    api() { curl -s -w '\n' -H "Authorization: Bearer $ADMIN_TOKEN" "127.0.0.1:8080$@"; }
    api /accounts --json '{"name":"Ann","role":"customer"}'
    api /supplies --json '{"name":"A","has_generator":true}'
    api /supplies --json '{"name":"B","has_generator":false}'
    api /racks --json '{"name":"R1"}'
    api /strips --json '{"name":"left","rack_id":1,"supply_id":1,"rated_watts":3600,"outlets":[{"plug":"c14","count":8}]}'
    api /strips --json '{"name":"right","rack_id":1,"supply_id":2,"rated_watts":3600,"outlets":[{"plug":"c14","count":8}]}'
    api /servers --json '{"name":"web","customer_id":2,"rack_id":1,"watts":400,"needs_two_supplies":true,
      "cords":[{"plug":"c14","strip_id":1,"outlet":1},{"plug":"c14","strip_id":2,"outlet":1}]}'
    api /servers --json '{"name":"db","customer_id":2,"rack_id":1,"watts":400,"needs_two_supplies":false,
      "cords":[{"plug":"c14","strip_id":1,"outlet":2}]}'

Now retire the left strip. The first proposal can't place cords 1 and 3, since the only other strip has no generator. Once there's a new strip on supply A, the second places both, and the removal makes its moves:

    api /strips/1/proposal
    api /strips --json '{"name":"new left","rack_id":1,"supply_id":1,"rated_watts":7200,"outlets":[{"plug":"c14","count":24}]}'
    api /strips/1/proposal
    api /strips/1/removal --json '{"moves":[{"cord_id":1,"strip_id":3,"outlet":1},{"cord_id":3,"strip_id":3,"outlet":2}]}'

The replacement can then take the old strip's name. A mistyped rating or supply is corrected in the same way:

    api /strips/3 -X PATCH --json '{"name":"left"}'

A removal records all of its moves at once. If the cords won't be moved until later, open a work order, and report each cord as it's moved. This replaces the right strip in that way:

    api /strips --json '{"name":"new right","rack_id":1,"supply_id":2,"rated_watts":7200,"outlets":[{"plug":"c14","count":24}]}'
    api /strips/2/work-order --json '{"moves":[{"cord_id":2,"strip_id":4,"outlet":1}]}'
    api /work-orders/1/done --json '{"cord_id":2}'
    api /work-orders/1/finish -X POST

Last, make Ann a token. She uses it to ask which of her servers would stop if supply A failed. The answer lists only db, since web still has supply B:

    ANN_TOKEN=$(api /accounts/2/token -X POST | cut -d '"' -f 4)
    curl -s -w '\n' -H "Authorization: Bearer $ANN_TOKEN" 127.0.0.1:8080/supplies/1/outage

## When a true correction is refused

Until it's accepted, the register goes on showing the wrong supply or rating, and outages and proposals go by that.

**`reserved`** means that the rack's open order could no longer be finished, and the `error` gives its id. Move no more of that order's cords, though the service would still accept its steps. Cancel it, send the correction again, and then ask for a new proposal.

**`same_supply`** means that promised servers would be left on one supply. The `error` says how many, and gives their ids in rising order, up to the first ten. If they really are on one supply, their customers are at risk now. To record that:

1. Find each one's `customer_id` by `GET /servers/:id`, so that you can tell them.
2. Withdraw its promise, by `PATCH /servers/:id` with `{"needs_two_supplies":false}`.
3. Send the correction again. If there were more than ten, it names the next ones.
4. Once a server has a cord on another supply again, promise it two by the same route.

If two strips' supplies were only recorded the wrong way round, each correction gets `same_supply` by itself, but no promise has to be withdrawn. Swap them by way of a third supply, which feeds nothing. After the example above, this swaps those of strips 3 and 4:

    api /supplies --json '{"name":"spare","has_generator":false}'
    api /strips/3 -X PATCH --json '{"supply_id":3}'    # to the spare
    api /strips/4 -X PATCH --json '{"supply_id":1}'    # to the first strip's old supply
    api /strips/3 -X PATCH --json '{"supply_id":2}'    # to the second strip's old supply
    api /supplies/3 -X DELETE

Do that while the rack has no open order, which could refuse one partway. Send them one straight after another, since outages and blackouts are wrong until the last correction.

## Backing up

This needs Postgres's own tools, and DATABASE_URL. It can run while the service does. The development database is the exception: stop the service, and use the shell that `kit/bin/with-database sh` opens, which has DATABASE_URL set.

    pg_dump --format=custom --file=register.dump "$DATABASE_URL"

## Restoring

Stop every copy of the service, and run this in the same way. It replaces the register in DATABASE_URL, which may also be a new, empty database, with the one in register.dump. If it fails, it changes nothing.

    pg_restore --clean --if-exists --no-owner --no-privileges --file=register.sql register.dump &&
      psql --quiet --single-transaction --set=ON_ERROR_STOP=1 --output=/dev/null --dbname="$DATABASE_URL" \
        --file=register.sql --command='update public.account set token_hash = null' &&
      rm register.sql

Then start the service with the current ADMIN_TOKEN, and not one that has been replaced. That's now the only token that works, so make each account a new one by `POST /accounts/:id/token`. The register is otherwise as it was backed up.

The limit is that a restore that skips these steps can bring back tokens that were replaced, since a backup has the tokens of its time. So after any other kind of restore, such as from a disk's snapshot, run that `update` before starting the service. A restart ends no token.

## After a token leaks

- **A customer's:** replace it, by `POST /accounts/:id/token`.
- **A technician's:** replace it using ADMIN_TOKEN, since the holder may have swapped it for a new one of their own. They can then no longer write, though what they've written stays. Then replace the token of each customer that they may have made one for.
- **ADMIN_TOKEN:** change it, and restart every copy. Then replace the token of every other account in `GET /accounts`, technicians first, including any that you don't know.

The limit is that a customer's token that the holder made, or any token that was made with a leaked ADMIN_TOKEN, works until it's replaced too. The register doesn't say who made a token, so if in doubt, replace them all.

## If you've run an earlier build

- A build from before work orders doesn't hold their room. Stop any such copy before opening an order, and never start one while an order is open.
- A backup of an earlier build can be restored by the steps above, though one from before work orders needs an empty database.
- Earlier builds let any technician add technicians and make their tokens, and an upgrade ends no token. So if a technician's token leaked while such a build was running, replace every technician's too.

## Routes

| For anyone who's signed in | A customer sees only their own servers |
|-|-|
| `GET /supplies` | The supplies |
| `GET /servers`, `GET /servers/:id` | The servers, or one with its cords and their supplies |
| `GET /supplies/:id/outage` | The servers that would stop if that supply failed |
| `GET /blackout` | The servers that would stop if only the generators ran |

| For technicians | |
|-|-|
| `GET /strips/:id/proposal` | `moves` for its cords, and the `unplaced` ones, with why each strip can't take them. `?onto=3&onto=4` uses only those strips. `is_best` is false if the search gave up before it knew that no more could be placed |
| `POST /strips/:id/removal` | Makes the `moves`, which needn't be the proposed ones, and removes the strip |
| `POST /strips/:id/work-order` | Judges the `moves` as that removal, and holds their room without moving anything. Naming a cord twice gets 400 |
| `POST /work-orders/:id/done` | Moves the cord with that `cord_id` as planned. Steps can be done in any order, and repeated |
| `POST /work-orders/:id/finish`, `POST /work-orders/:id/cancel` | The first removes the strip, once no step remains. The second releases the room, and keeps the moves that were done |
| `GET /work-orders`, `GET /work-orders/:id` | The list takes `rack_id` and `state` (`open`, `finished` or `cancelled`). One order comes with its `steps`, and whether each is `done` or `blocked` |
| `POST /cords/:id/move` | Moves a cord to a `strip_id` and an `outlet`. To take it off a generator, add `"may_lose_generator":true` |
| `POST /strips`, `GET /strips`, `GET /strips/:id` | The list takes `rack_id` and `supply_id`. One strip comes with its outlets, cords and load, and what an open order holds as `reserved_for` and `reserved_watts` |
| `PATCH /strips/:id` | Corrects any of `name`, `rated_watts` and `supply_id` together, and moves no cord. A null gets 400. Its refusal is the first of 404, 400, `name_taken`, `same_supply`, `overload` and `reserved`. See "When a true correction is refused", above |
| `POST /servers`, `PATCH` and `DELETE /servers/:id` | `name`, `watts` and `needs_two_supplies` can be changed |
| `POST /supplies`, `PATCH` and `DELETE /supplies/:id` | `name` and `has_generator` can be changed. A supply can be deleted only once it feeds no strip |
| `POST /racks`, `GET /racks` | A rack has only a `name` |
| `POST /accounts`, `GET /accounts` | A `role` is `customer` or `technician`. Only account 1 can add a technician, and others get 403 |
| `POST /accounts/:id/token` | Makes the account's bearer token, and ends its last one. Only account 1 can make another technician's, and others get 403. Account 1's own gets 409 `token_is_a_setting` |

`GET /healthz` needs no token. It answers 200 and `ok` if the database answers within two seconds, and otherwise 503. It recovers with the database, and needs no restart.

A list has up to 100 `items`, and if there are more, a `next` to send as `?after=`. A write that's repeated with the same `idempotency-key` header within a day is done once, unless it makes a token.

A change that would break a rule gets 409, with the reason in `error`. Most also have a `code`:

| `code` | What it's about |
|-|-|
| `no_such_outlet`, `wrong_plug`, `outlet_taken`, `same_supply`, `overload`, `loses_generator`, `loses_backup` | A cord can't go where it was sent. A correction can get `same_supply` or `overload` too |
| `not_on_strip`, `cords_left` | A removal or an order moves another strip's cord, or would leave a cord behind |
| `order_open`, `reserved` | The rack's open work order is in the way |
| `no_such_step`, `order_closed` | The order has no step for that cord, or has been finished or cancelled |
| `name_taken` | Something else already has that name |
| `in_use` | The supply can't be deleted, since it still feeds a strip |
| `key_reused` | That `idempotency-key` was sent with a different request |
| `already_done` | The write was done under that key, but what its reply showed has since been deleted |
| `token_is_a_setting` | Account 1's token is ADMIN_TOKEN |

A refused change to a server's name, watts or promise can come with no `code`. Renaming a supply to another's name, and adding a strip to a full rack, get none either.

## How sure it is

The spec's own rules stand as follows:
- **An outlet holds one cord, no strip goes beyond its rated watts, and a promised server never has both cords on one supply.** That's proved of the code that judges a new server, a move, a removal, an order's step and a correction. Postgres also checks it at every commit, and that's what refuses a bad change to a server's watts or promise.
- **A strip is removed only when every cord has been placed.** That's proved, and Postgres checks it too.
- **A proposal's outlets suit each plug, rack and load, and it names the cords that it couldn't place.** That's proved. Its search gives up after about a second, and can then miss a fit, even with a tenth of each strip's watts to spare.
- **A customer is told which of their servers would stop.** That's only tested, since SQL works it out. The tests try every way to share up to four cords among three supplies.

The proofs assume that the rack was *safe*, which means that it kept the first of those rules, with each cord in an outlet that takes its plug. They stop at the functions that read and write the database, and don't rule out a panic, which would fail a request with 500.

**Also proved:**
- The rack's rules refuse a new cord, a move or a correction only if the rack would no longer be safe, or a move would lose a generator without permission. They accept a removal exactly when it empties the strip, and each move takes one of its cords, leaves the rack safe, and keeps the cord's generator and its server's backup (see NOTES.md).
- A removal loses no cord and moves no other strip's. A server that had two or more supplies still has two or more, promised or not.
- The reason for refusing a cord, or leaving it unplaced, is true, and is the first in NOTES.md's order. A correction that would break promises finds just those servers.
- A proposal that places every cord is accepted as a removal, as long as the rack hasn't changed. If `is_best` is true, no moves that keep the rules place more cords on the chosen strips.
- An open order can still be finished after any of its steps, any change that it allows, a deleted server or a new strip. Each remaining step is accepted unless it's `blocked`. This assumes that no cord has two steps.
- A removal, a new order, a move and a new server are judged as they were sent, on their own locked rack, and what's saved is what was accepted. A correction is saved only once it's accepted. A new server, a move, a correction and a change to a server each need any open order's consent.
- Only a technician can call a route that writes, or any route but those in the first table and `GET /healthz`.

**Checked on every call:**
- Postgres refuses a second open order in a rack, two steps for one cord, and any update to a closed order or its steps. It doesn't check generators or backups, so a write from psql can break those two rules.
- Each server that's shown to a customer is checked to be theirs.

**Only tested:**
- The right rows are loaded and saved, a refused request changes nothing, and a valid new server is accepted. Random changes are compared with a plain model for this.
- Taken names, open orders and closed orders are found. A correction, or a change to a server, is judged on the values that were sent.
- Replies have the right `code` and words, and show the right steps and reservations. Refusals come in the stated order, beyond a cord's reasons.
- The search ends, prefers a cord's own supply, and places every cord in large racks that are known to fit.
- A customer learns nothing else of another's servers, apart from gaps in ids.
- Signing in works, and so do the rules about tokens, including after a leak or a restore.
- A removal, a correction, and opening, doing a step of or finishing an order are each all or nothing through crashes and lost replies. Technicians who act at once keep the rules, even through two copies of the service.
- `GET /healthz` follows the database within ten seconds.

To check all of this, run `stet prove --thorough`, and then `stet test --thorough --scripts`.
