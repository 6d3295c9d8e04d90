# Reviews

## 2027-01-09, at 4187675

**No bug found.**

Tried on the running service:
- README.md's example with a work order, odd names, numbers, ids and query strings, a stranger's and a customer's requests, and repeats under one idempotency key.
- 85,000 random requests on 400 racks, against a model written for this review. It mixed servers, moves, corrections, generators, removals and orders, and checked refusals, loads, reservations, blocked steps, outages and blackouts, and each proposal against brute force.
- Up to 48 technicians at once through two copies, with one copy killed every second in one run. No strip was overloaded, no promise was broken, and every order could be finished. With database connections cut, each retried write was saved once.
- Proposals for 1,220 racks that were known to fit. One in a rack of 32 x 128 outlets gave up after 0.7 s, and 24 of those at once didn't delay a customer.
- Over 100,000 servers. A page of an outage took under 0.2 s, a change under 20 ms, and a blackout's pages listed each server once.

### For the owner to decide
These aren't bugs, since the tickets or NOTES.md allow them, but each could hurt a user. The worst is first.

1. **An open order keeps a true correction out, and its steps go on** (the open question in NOTES.md). A server with no promise is on strips a (supply A) and b (B), and an order moves its cord from a to c. Strip c is recorded on E, but is really on B. Correcting c gets `reserved`, and leaves no mark on the order, so the step and finishing are both accepted. The server is then really on B alone, and B's outage doesn't list it until someone sends the correction again. A true rating that's too low for the steps is kept out in the same way. Should the correction be accepted, and block those steps?
2. **The worst wrong supply can't be recorded as it stands.** If a promised server's two strips are really both on B, the correction gets `same_supply`, and B's outage goes on saying that the server would survive. The reply doesn't say which server it is, and its promise has to be withdrawn first. Two strips whose supplies were recorded the wrong way round each get `same_supply` too. Correcting one to a third supply for a moment gets around that.
3. **Replacing a leaked token may not shut its holder out.** With a technician's token, I added a second technician and made a token for it. That one could still write after the first was replaced. No account can be removed, and `GET /accounts` doesn't say who added one.

These gaps are as described, and you've already settled them:
- A proposal can miss a fit. It did in 19 of 100 racks with no watts to spare, each time with `is_best` false, and in none of 1,120 with 3% or more.
- Cancelling a blocked order can leave a cord with no proposed outlet. A server on a1 and a2 had its first cord moved to b, and its second blocked. After cancelling, b counted as its backup, so the second cord got `loses_backup` there.
- A rack with 32 strips can't take a replacement, gaps in ids count other customers' servers and cords, and psql can take a cord off its generator.
