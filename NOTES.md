# Notes

## Open questions
- **What should the reserve be when survivors crowd the heap?** SPEC.md wants it to reflect the survival seen, but once about 40% of the heap is live, such a reserve would leave the program almost no room between collections. The reserve is then held to a share of the free space, and collections fall back until survival drops. Giving it up altogether would be up to about twice as fast there, but it would no longer follow survival. `Policy.max_share_percent` sets the share.
- **Should another heap's Ref be refused?** SPEC.md doesn't say, and it isn't checked, so such a Ref can break every rule about objects. A check would need an id for each heap, which a package can only get from its caller or a port.

## Rules that must always hold
1. Nothing that I can reach is lost or changed by a collection, wherever the reserve runs out.
2. No object becomes two. Links that shared an object still share it, even in a cycle that was half copied.
3. My allocation fails only if my live data and the request can't fit in the heap together.
4. After a fallback, the reserve covers the survivors that were really seen, as far as there's room.
5. The reserve never takes more than half of my heap, and shrinks when little survives.
6. Every collection has a report, with what was predicted and whether it fell back.
7. A collection needs no memory beyond what the heap took when it was made.

## Other rules
- A survival rate is measured against all the space that the program was given, so collecting early doesn't inflate the reserve.
- Copies may use any room that's free, so an early `collect()` can copy more than the reserve without falling back.
- A failed allocation always collects first, even if the request is larger than the heap. So it makes every Ref stale, and has a report.
- No call collects more than once.
- If `allocate_from` has to collect for an object with more than 256 links, it slides every survivor and copies none, since holding that many links would take memory (rule 7). That's reported as a fallback.
