# Notes

## Rules that must always hold
1. Nothing that I can reach from a root or a strong handle is lost or changed by a collection, wherever the reserve runs out.
2. No object becomes two. Links that shared an object still share it, even in a cycle that was half copied.
3. My allocation fails only if my live data and the request can't fit in the heap together. Live means reached from a root, from a strong handle, or from the links given to that allocation.
4. After any collection, the reserve holds everything that just survived, unless that's more than its room. Then there's no reserve at all. The room is `max_share_percent` (100 counts as 99) of the words that the survivors and any granted request leave free, rounded down.
5. The reserve never takes more than half of my heap, and shrinks when little survives, down to my least reserve.
6. Every collection has a report, with what was predicted and whether it fell back.
7. Once my heap, roots and handles are made, all of their memory is resident, and no allocation or collection needs any more.
8. Whatever my policy, a collection leaves me at least a hundredth of the free space to work in.
9. A Ref from a heap with another id never reads or changes anything in mine, and is never stored in it.
10. After any collection, copied or fallen back, a weak handle gives the same object as before if that's live, and is cleared if it isn't. It never leads to another object.
11. A released handle, or one from a heap with another id, never reads or changes anything in mine.
12. In a new heap, and after any collection, the reserve is at least my least reserve, as far as its room and half of the heap allow, unless rule 4 leaves none. So going idle, for however long, doesn't cost me the least reserve that I had, so long as no more survives and the heap is left no fuller.
13. My least reserve is never added to the prediction and its margin. When they reach it, it changes no reserve or report, for the same survival rates.
14. No comparison ever tells me that one object is two, or that two are one. Comparing a stale Ref, or one from a heap with another id, panics or doesn't build.

## Other rules
- A survival rate is measured against all the space that the program was given, so collecting early doesn't inflate the reserve.
- Copies may use any room that's free, so an early `collect()` can copy more than the reserve without falling back.
- `is_same` refuses a stale Ref even against itself or none. A `RefSet` is stale after a collection even if it's empty, and its `size()` still gives what it had.
- No call collects more than once.
- If `allocate_from` has to collect for an object with more than 256 links, it slides every survivor and copies none, since holding that many links would take memory (rule 7). That's reported as a fallback if anything survives. With nothing live, it isn't one.
- A report whose collection cleared handles prints with that at its end, as in "all copied, cleared 2 handles".
- Turning a cleared handle strong or weak does nothing, so it's still taken just once.
