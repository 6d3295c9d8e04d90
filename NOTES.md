# Notes

## Open questions about the spec
- **Should an upgrade end the tokens that technicians made for each other under earlier builds?** Rule 18 can't cover those, since nothing recorded who made a token, and rule 19 says that an upgrade ends none. So they still work, and README.md says to replace every technician's token after a leak from that time.

## Rules that must always hold
1. An outlet holds one cord, whose plug it takes and whose server is in the same rack.
2. No accepted change takes a strip beyond its rated watts.
3. A server that was promised two supplies never has both cords on one.
4. A strip is removed only when every cord on it has been placed. A removal that's refused moves nothing.
5. Removing a strip never takes a cord off a generator.
6. A customer is told exactly which of their servers would stop, and never sees anyone else's.
7. A server that had two or more supplies before a removal has two or more after it, promised or not.
8. A removal never moves a cord to its server's *backup*. Take the server's cords that aren't on the strip, as wired before the first move. If there are some, and they're all on one supply, and that isn't the strip's own, then it's the backup.
9. A removal that keeps these rules is accepted, unless its rack has an open work order.
10. An account has at most one token that works, and the admin's is ADMIN_TOKEN.
11. Once a token has been replaced, nothing more is saved under it, even by a request that had already been sent.
12. An open work order can be finished, whatever else has been accepted since it was opened. Each step that isn't blocked is accepted, in any order, and once all are done, so is finishing.
13. An order keeps a removal's rules on outlets, watts, promises, generators and backups, at every step. For its backups, a cord whose step is done counts as still on the strip.
14. The register shows just the steps that have been done, and a refused request changes nothing.
15. A rack has at most one open order. While it has one, none of its strips gets a proposal or a removal.
16. A closed order never changes, and never stops anything being deleted.
17. A correction to a strip changes that strip alone, and a refused one changes nothing. It keeps rules 2, 3 and 12, like any other change.
18. Only account 1 adds a technician, or makes another technician's token. So once a technician's leaked token has been replaced, by anyone but its holder, nothing that was done with it lets that holder write.
19. A token that was replaced never works again, even after a restore by README.md's steps. A restart or an upgrade ends no token.

## Other rules
The owner has decided these readings of the spec:
- A supply that fails gives no power at all, even if it has a generator. A blackout, in which the generators run, is a separate question that customers can ask.
- Each cord is counted at its server's full watts, since any one may be left to carry it. That's so even for two cords on one strip.
- Only outlets in a server's own rack suit it.
- Two supplies are independent whenever they're two records. Nothing upstream of a supply is recorded.
- A promise of two supplies takes exactly two cords.
- Gaps in ids may show a customer how many servers and cords others have added.
- A proposal may miss a fit, if its `is_best` is false.
- A rack's limit of 32 strips stays, though a full rack then can't take a replacement strip.
- Nothing but this service writes to the database.
- A blocked step can't take another outlet. If its generator stays broken, cancel the order and open another, which judges backups from the wiring as it then is.
- A correction that would keep an open order from being finished gets `reserved`, even if it's true. It leaves the order as it was, so its steps are still accepted.

And besides those:
- Moving a single cord doesn't keep a backup. That's how a technician deliberately puts a server with no promise on one supply.
- If a cord can't go somewhere for several reasons, the one given is the first of `not_on_strip`, `loses_generator`, `no_such_outlet`, `wrong_plug`, `outlet_taken`, `same_supply`, `overload` and `loses_backup`. A strip that isn't in the rack is `no_such_outlet`, with or without a generator. A proposal's reason for a strip follows the same order, after `no_free_outlet`.
- A removal's moves are judged in the order sent, and the first that's refused gives the reason.
- A proposal reserves nothing, and a removal is judged against the rack as it then is. To hold the room until the cords are moved, open a work order.
- A proposal and a removal move only that strip's cords. To make room elsewhere, move other cords first.
- A proposal places as many cords as its search can, whatever their watts. It keeps a cord on its own supply if a strip there still has room.
- A strip is replaced by adding the new one and removing the old. Its rack and outlets can't be changed.
- A strip's name, rating and supply can be corrected, and are judged and saved together. The refusal given is the first of 404, 400, `name_taken`, `same_supply`, `overload` and `reserved`. A null gets 400.
- A correction records how a strip is really fed, so it may take cords off a generator, or leave a server with no promise on one supply.
- A supply can be deleted only once it feeds no strip. Recording that it has lost its generator is never refused.
- A server is recorded with all of its cords plugged in, and deleting it frees their outlets. It belongs to a customer, and never to a technician.
- An outlet takes one kind of plug, and goes by that plug's name: c14, c20, nema_5_15, nema_5_20, nema_l6_20, nema_l6_30, schuko or bs_1363. Outlets are numbered from 1, in the order that they were listed.
- A strip may be loaded to exactly its rating.
- Supplies and racks have unique names, as do a rack's strips and a customer's servers. Names are compared exactly.
- A rack holds up to 32 strips, a strip up to 128 outlets, and a server up to 8 cords. Watts are whole numbers from 1 to 1,000,000, and a name has 1 to 100 characters.
- A new technician whose name is invalid gets 400 before 403. A request for a token gets 404 or `token_is_a_setting` before 403, if it's from a technician.
- A technician's writes take turns, and replacing their token waits for the one that's running. A read that had already been let in is still answered.
- Removed strips and earlier wiring aren't kept, except as a work order's steps show them.

And of work orders:
- An order is opened only if its moves would be accepted as a removal, generators included. Naming a cord twice gets 400 before any other refusal, and `order_open` comes before anything that's wrong with the moves or with a proposal's `onto`.
- While it's open, a new server, a single move, a change to a server or a correction to a strip gets `reserved` if the remaining steps would then no longer be accepted as a removal, generators aside. So does a single move of a cord that has a step, done or not. Any other refusal comes first.
- Deleting a server drops its remaining steps from an open order. Its steps that are done stay, and repeating one is still answered with 200.
- A remaining step is blocked while its strip has a generator and its destination has none, whichever of them changed, and even if that was by a correction. It keeps its room. A step that's done is never blocked.
- An order shows names as they were when it was opened, even if a strip has since been renamed.
- `order_closed` comes before `no_such_step`, and is also the answer to repeating a step of a closed order.
- `reserved_watts` counts each server at its watts as they now are. An outlet that isn't reserved has no `reserved_for`.
