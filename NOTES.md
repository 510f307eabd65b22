# Notes

## Open questions
- **What should the reserve be when survivors crowd the heap?** SPEC.md wants it to reflect the survival seen, but once about 40% of the heap is live, such a reserve would leave the program almost no room between collections. The reserve is then held to a share of the free space, and collections fall back until survival drops. With 41% live, that's every collection, though a reserve that held the survivors would still leave the program 18% of the heap. A larger share would move that edge toward 50%, but collect more often beyond it. Giving the reserve up altogether would be two to three times as fast there, but it would no longer follow survival. `Policy.max_share_percent` sets the share, which is what "room" means in rule 4.
- **Should another heap's Ref be refused?** SPEC.md doesn't say, and it isn't checked, so such a Ref can break every rule about objects. If a terminal makes a new heap for each patron, a Ref that's kept from the last one silently reads the new patron's objects. A check would need an id for each heap, which a package can only get from its caller or a port.
- **Should `allocate_from` slide for more than 256 links, when the reserve was large enough?** SPEC.md slides only when the guess was wrong. It's about as fast, but a program that mostly makes such objects sees every collection reported as a fallback, whatever its policy. Copying there would take a word of memory for each link, against rule 7. `allocate` and `set_link` avoid it.

## Rules that must always hold
1. Nothing that I can reach is lost or changed by a collection, wherever the reserve runs out.
2. No object becomes two. Links that shared an object still share it, even in a cycle that was half copied.
3. My allocation fails only if my live data and the request can't fit in the heap together.
4. After a fallback, the reserve covers the survivors that were really seen, as far as there's room.
5. The reserve never takes more than half of my heap, and shrinks when little survives.
6. Every collection has a report, with what was predicted and whether it fell back.
7. A collection needs no memory beyond what the heap took when it was made.
8. Whatever my policy, a collection leaves me at least a hundredth of the free space to work in.

## Other rules
- A survival rate is measured against all the space that the program was given, so collecting early doesn't inflate the reserve.
- Copies may use any room that's free, so an early `collect()` can copy more than the reserve without falling back.
- A failed allocation always collects first, even if the request is larger than the heap. So it makes every Ref stale, and has a report.
- No call collects more than once.
- If `allocate_from` has to collect for an object with more than 256 links, it slides every survivor and copies none, since holding that many links would take memory (rule 7). That's reported as a fallback.
