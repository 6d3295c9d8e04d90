# Notes

## Open questions about the spec
- **May a customer tell how many servers others have added?** Servers and cords each take their ids from one counter, so a customer whose servers are 4 and 9 can tell that four ids went to someone else's, or to refused requests. The gap in their cords' ids tells how many cords those have, though not whose they are or where they're plugged in. We've taken rule 6 to allow that. Hiding it would take random ids, and lists in another order.
- **Is it enough that a proposal says when it may have missed a fit?** Its search can give up and name a cord as unplaced, with `is_best` false, even though every strip has 10% of its watts to spare. In generated racks that were known to fit with 3% to 20% to spare, that happened about once in 200. We've taken the spec's "names the cords it could not place" to allow that. Tuning the search made it about six times rarer in a trial, but no quick search can rule it out.
- **Should a strip be replaceable in a rack that has 32?** The new strip has to be added before the old is removed, so there it's refused until another strip has been emptied and removed. For the same reason it can't take the old one's name, and a strip can't be renamed. The alternative is one request that adds the new strip and removes the old.
- **Will anything but this service write to the database?** We've assumed not. Postgres keeps rules 1 to 4 for every writer, but a write from psql can take a cord off its generator or put it on its backup. Deleting one of a strip's outlets there also makes the service misnumber the rest.

## Rules that must always hold
1. An outlet holds one cord, whose plug it takes and whose server is in the same rack.
2. No accepted change takes a strip beyond its rated watts.
3. A server that was promised two supplies never has both cords on one.
4. A strip is removed only when every cord on it has been placed. A removal that's refused moves nothing.
5. Removing a strip never takes a cord off a generator.
6. A customer is told exactly which of their servers would stop, and never sees anyone else's.
7. A server that had two or more supplies before a removal has two or more after it, promised or not.
8. A removal never moves a cord to its server's *backup*. Take the server's cords that aren't on the strip, as wired before the first move. If there are some, and they're all on one supply, and that isn't the strip's own, then it's the backup.
9. A removal that keeps these rules is accepted.
10. An account has at most one token that works, and the admin's is ADMIN_TOKEN.
11. Once a token has been replaced, nothing more is saved under it, even by a request that had already been sent.

## Other rules
The owner has decided these readings of the spec:
- A supply that fails gives no power at all, even if it has a generator. A blackout, in which the generators run, is a separate question that customers can ask.
- Each cord is counted at its server's full watts, since any one may be left to carry it. That's so even for two cords on one strip.
- Only outlets in a server's own rack suit it.
- Two supplies are independent whenever they're two records. Nothing upstream of a supply is recorded.
- A promise of two supplies takes exactly two cords.

And besides those:
- Moving a single cord doesn't keep a backup. That's how a technician deliberately puts a server with no promise on one supply.
- If a cord can't go somewhere for several reasons, the one given is the first of `not_on_strip`, `loses_generator`, `no_such_outlet`, `wrong_plug`, `outlet_taken`, `same_supply`, `overload` and `loses_backup`. A strip that isn't in the rack is `no_such_outlet`, with or without a generator. A proposal's reason for a strip follows the same order, after `no_free_outlet`.
- A removal's moves are judged in the order sent, and the first that's refused gives the reason.
- A proposal reserves nothing, and a removal is judged against the rack as it then is. So record the removal first, and then move the cords.
- A proposal and a removal move only that strip's cords. To make room elsewhere, move other cords first.
- A proposal places as many cords as its search can, whatever their watts. It keeps a cord on its own supply if a strip there still has room.
- A strip is replaced by adding the new one and removing the old. Its supply, rating and outlets can't be changed.
- A supply can be deleted only once it feeds no strip. Recording that it has lost its generator is never refused.
- A server is recorded with all of its cords plugged in, and deleting it frees their outlets. It belongs to a customer, and never to a technician.
- An outlet takes one kind of plug, and goes by that plug's name: c14, c20, nema_5_15, nema_5_20, nema_l6_20, nema_l6_30, schuko or bs_1363. Outlets are numbered from 1, in the order that they were listed.
- A strip may be loaded to exactly its rating.
- Supplies and racks have unique names, as do a rack's strips and a customer's servers. Names are compared exactly.
- A rack holds up to 32 strips, a strip up to 128 outlets, and a server up to 8 cords. Watts are whole numbers from 1 to 1,000,000, and a name has 1 to 100 characters.
- A technician's writes take turns, and replacing their token waits for the one that's running. A read that had already been let in is still answered.
- Removed strips and earlier wiring aren't kept.
