# Notes

## Rules that must always hold
Of every change:

1. An outlet holds one cord, whose plug it takes and whose server is in the same rack.
2. No accepted change takes a strip beyond its rated watts.
3. A server that was promised two supplies never has both cords on one.
4. A refused request changes nothing.

Of removals and corrections:

5. A strip is removed only when every cord on it has been placed.
6. Removing a strip never takes a cord off a generator.
7. A removal never moves a cord to its server's *backup*, so a server that had two or more supplies still has two or more, promised or not. To find the backup, take the server's cords that aren't on the strip, as wired before the first move. If there are some, and they're all on one supply, and that isn't the strip's own, then it's the backup.
8. A removal that keeps these rules is accepted, unless its rack has an open work order.
9. A correction to a strip changes that strip alone.

Of work orders:

10. An open order can be finished, whatever else has been accepted since it was opened. Each step that isn't blocked is accepted, in any order, and once all are done, so is finishing.
11. An order keeps a removal's rules on generators and backups at every step. For its backups, a cord whose step is done counts as still on the strip.
12. The register shows just the steps that have been done.
13. A rack has at most one open order. While it has one, none of its strips gets a proposal or a removal.
14. A closed order never changes, and never stops anything being deleted.

Of accounts:

15. A customer is told exactly which of their servers would stop, and never sees anyone else's.
16. An account has at most one token that works, and the admin's is ADMIN_TOKEN. A restart or an upgrade ends no token.
17. A token that was replaced never works again, even after a restore by README.md's steps. Nothing more is saved under it, even by a request that had already been sent.
18. Only account 1 adds a technician, or makes another technician's token. So once a technician's leaked token has been replaced, by anyone but its holder, nothing that was done with it lets that holder write.

## Other rules

### Equipment and servers
- A supply that fails gives no power at all, even if it has a generator. Recording that it has lost its generator is never refused.
- Two supplies are independent whenever they're two records. Nothing upstream of a supply is recorded.
- A promise of two supplies takes exactly two cords.
- Each cord is counted at its server's full watts, since any one may be left to carry it. That's so even for two cords on one strip. A strip may be loaded to exactly its rating.
- An outlet takes one kind of plug, and goes by that plug's name: c14, c20, nema_5_15, nema_5_20, nema_l6_20, nema_l6_30, schuko or bs_1363. Outlets are numbered from 1, in the order that they were listed.
- A strip's rack and outlets can't be changed.
- A correction records how a strip is really fed, so it may take cords off a generator, or leave a server with no promise on one supply.
- A server is recorded with all of its cords plugged in, and deleting it frees their outlets. It belongs to a customer, and never to a technician.
- Supplies and racks have unique names, as do a rack's strips and a customer's servers. Names are compared exactly.
- A rack holds up to 32 strips, so a full one can't take a replacement. A strip has up to 128 outlets, and a server up to 8 cords. Watts are whole numbers from 1 to 1,000,000, and a name has 1 to 100 characters.
- Removed strips and earlier wiring aren't kept, except as a work order's steps show them.
- Nothing but this service writes to the database.

### Moves, proposals and removals
- Moving a single cord doesn't keep a backup. That's how a technician deliberately puts a server with no promise on one supply.
- If a cord can't go somewhere for several reasons, the one given is the first of `not_on_strip`, `loses_generator`, `no_such_outlet`, `wrong_plug`, `outlet_taken`, `same_supply`, `overload` and `loses_backup`. A strip that isn't in the rack is `no_such_outlet`, with or without a generator. A proposal's reason for a strip follows the same order, after `no_free_outlet`.
- A removal's moves are judged in the order sent, against the rack as it then is, since a proposal reserves nothing.
- A proposal and a removal move only that strip's cords. To make room elsewhere, move other cords first.
- A proposal places as many cords as its search can, whatever their watts. It keeps a cord on its own supply if a strip there still has room.

### Work orders
- A new order that names a cord twice gets 400 before any other refusal. `order_open` comes before anything else that's wrong with the moves, or with a proposal's `onto`.
- While an order is open, a new server, a single move, a change to a server or a correction to a strip gets `reserved` if the remaining steps would then no longer be accepted as a removal, generators aside. So does a single move of a cord that has a step, done or not. Any other refusal comes first.
- Deleting a server drops its remaining steps from an open order. Its steps that are done stay, and repeating one is still answered with 200.
- A remaining step is blocked while its strip has a generator and its destination has none, whichever of them changed, and even if that was by a correction. A step that's done is never blocked.
- A blocked step keeps its room, and can't take another outlet. If its generator stays broken, cancel the order and open another, which judges backups from the wiring as it then is.
- An order shows names as they were when it was opened, even if a strip has since been renamed.
- `order_closed` comes before `no_such_step`, and is also the answer to repeating a step of a closed order.
- `reserved_watts` counts each server at its watts as they now are. An outlet that isn't reserved has no `reserved_for`.

### Accounts
- Gaps in ids may show a customer how many servers and cords others have added.
- A new technician whose name is invalid gets 400 before 403. A request for a token gets 404 or `token_is_a_setting` before 403, if it's from a technician.
- A technician's writes take turns, and replacing their token waits for the one that's running. A read that had already been let in is still answered.
