# Notes

## Open questions about the spec
- **What is a server's "backup supply"?** It could be its second supply or its generator, so both are kept. A promised server keeps two supplies, and a cord that has a generator keeps one. A server with no promise may end up with all of its cords on one supply.
- **Does a supply that "fails" still have its generator?** Here it doesn't: a failed supply gives no power at all. A blackout, in which the generators run, is a separate question that customers can ask.
- **How much does each cord of a server draw?** Each is counted at the server's full watts, since any one may be left to carry it. That's so even for two cords on one strip.
- **Which outlets suit a rack?** Only those in the server's own rack.
- **When are two supplies independent?** Whenever they're two records. Nothing upstream of a supply is recorded.

## Rules that must always hold
1. An outlet holds one cord, whose plug it takes and whose server is in the same rack.
2. No accepted change takes a strip beyond its rated watts.
3. A server that was promised two supplies never has both cords on one.
4. A strip is removed only when every cord on it has been placed. A removal that's refused moves nothing.
5. Removing a strip never takes a cord off a generator.
6. A customer is told exactly which of their servers would stop, and never sees anyone else's.
