# Notes

## Open questions
- **How much of the tree has to be loaded?** Few operators have the root and com. So a lookup starts
  at the highest loaded zone that holds the name, and says that it takes the handoffs above that on
  trust. Once a loaded zone hands off to one that wasn't loaded, the answer is unknown. If a deeper
  zone was loaded, what that would answer is shown too, as a condition.
- **Which servers' addresses count as missing?** Those of name servers, since they stop a name from
  resolving. The targets of MX and SRV records aren't checked.

## Rules that must always hold
1. A wildcard never answers for a name that exists, even one that exists only because names lie
   beneath it.
2. I'm told that a name is missing only if it is. If it's there without the type that I asked for,
   I'm told that instead.
3. If the way to an answer leads into a zone that I didn't load, the answer is unknown. What a parent
   holds beneath a handoff is never passed off as the answer.
4. Every lookup ends, and I'm told of an alias loop only if a name really comes round again.
5. The filters list every fault of their kind, and never blame a zone that I didn't load.
6. A zone file is used whole or not at all, so a line that couldn't be read never makes a name look
   missing.
