# Reviews

## 2027-01-09, at 4187675

**No bug found.**

Tried on the running service:
- README.md's example with a work order, odd names, numbers, ids and query strings, a stranger's and a customer's requests, and repeats under one idempotency key.
- 85,000 random requests on 400 racks, against a model written for this review. It mixed servers, moves, corrections, generators, removals and orders, and checked refusals, loads, reservations, blocked steps, outages and blackouts, and each proposal against brute force.
- Up to 48 technicians at once through two copies, with one copy killed every second in one run. No strip was overloaded, no promise was broken, and every order could be finished. With database connections cut, each retried write was saved once.
- Proposals for 1,220 racks that were known to fit. One in a rack of 32 x 128 outlets gave up after 0.7 s, and 24 of those at once didn't delay a customer.
- Over 100,000 servers. A page of an outage took under 0.2 s, a change under 20 ms, and a blackout's pages listed each server once.

### For the owner to decide
These aren't bugs, since the tickets or NOTES.md allow them, but each could hurt a user. The worst is first.

1. **An open order keeps a true correction out, and its steps go on** (the open question in NOTES.md). A server with no promise is on strips a (supply A) and b (B), and an order moves its cord from a to c. Strip c is recorded on E, but is really on B. Correcting c gets `reserved`, and leaves no mark on the order, so the step and finishing are both accepted. The server is then really on B alone, and B's outage doesn't list it until someone sends the correction again. A true rating that's too low for the steps is kept out in the same way. Should the correction be accepted, and block those steps?
2. **The worst wrong supply can't be recorded as it stands.** If a promised server's two strips are really both on B, the correction gets `same_supply`, and B's outage goes on saying that the server would survive. The reply doesn't say which server it is, and its promise has to be withdrawn first. Two strips whose supplies were recorded the wrong way round each get `same_supply` too. Correcting one to a third supply for a moment gets around that.
3. **Replacing a leaked token may not shut its holder out.** With a technician's token, I added a second technician and made a token for it. That one could still write after the first was replaced. No account can be removed, and `GET /accounts` doesn't say who added one.

These gaps are as described, and you've already settled them:
- A proposal can miss a fit. It did in 19 of 100 racks with no watts to spare, each time with `is_best` false, and in none of 1,120 with 3% or more.
- Cancelling a blocked order can leave a cord with no proposed outlet. A server on a1 and a2 had its first cord moved to b, and its second blocked. After cancelling, b counted as its backup, so the second cord got `loses_backup` there.
- A rack with 32 strips can't take a replacement, gaps in ids count other customers' servers and cords, and psql can take a cord off its generator.

## 2027-01-09, a second look, at d82cc84

**No bug found.**

Tried on the running service, where the review above didn't look:
- 4,577 proposals in 1,000 racks with mixed plugs and up to 8 cords to a server. Each move, each unplaced cord's reasons and the choice of a cord's own supply agreed with a model written for this review. 1,248 were carried out, as removals or as orders, and no server lost its second supply or its generator.
- Proposals for 128 cords among 31 supplies, which took under 0.4 s. 150 of them from callers who hung up didn't delay anyone else's reads or writes.
- 25 crashes of Postgres itself during removals and orders of 128 cords, with the longest names. Each retried write was saved once. A frozen copy held up its rack for 3 s at most, and a customer never saw half of a removal.
- 25 technicians writing at once, each in their own rack. None was refused, and the longest wait was 4 s. A first import of 15,000 servers took 70 s.
- Upgrading from the build before work orders, and restoring a `pg_dump` with an order half done. Both kept the data, and the database's rules still held after the restore.
- Page limits and wrong cursors, HEAD, 64-bit ids, malformed patches, one idempotency key from several accounts, and odd values of ADMIN_TOKEN. No token was in the log.

### For the owner to decide
These come of running the service in ways that the spec doesn't cover, so they aren't bugs. The worst is first, and the three above are still open.

1. **Restoring a backup brings back a replaced token.** I took a dump, replaced a technician's token, and restored the dump. The old token could write again, and the new one got 401. README.md doesn't say to replace tokens after a restore. Should it, or should a restore end them all?
2. **Going back to a build from before work orders can spoil an open order.** README.md says to stop such a copy before opening one, but that build (7df98df) also starts while an order is open, with only a line in its log. I deleted a server that had a step through it. Back on today's build, showing the order and doing its other step both panicked with 500, and a new server in that rack got `reserved`. Taking a reserved outlet, or removing either strip, also left an order that couldn't be finished. Cancelling freed the rack each time. Should the older build refuse to start?
3. **`GET /healthz` says `ok` without a database.** With Postgres out of reach, it answered 200 while customers' outage and blackout questions got 503. A monitor wouldn't notice, and a load balancer would go on using that copy. Should it ask the database?

Also noticed: a change to a server that would overload a strip or break a promise gets 409 with no `code`, where a correction to a strip gets `overload` or `same_supply`.
