# Notes

## Rules that must always hold
1. **Objects.** Nothing that I can reach from a root or a strong handle is lost or changed by a collection, wherever the reserve runs out, and no object becomes two. Links that shared an object still share it, even in a cycle that was half copied.
2. **Allocation.** My allocation fails only if my live data and the request can't fit in the heap together. Live means reached from a root, from a strong handle, or from the links given to that allocation.
3. **The reserve.** Its room is `max_share_percent` (100 counts as 99) of the words that the survivors and any granted request leave free, rounded down. If the survivors are more than the room, there's no reserve at all. Otherwise, in a new heap and after any collection, it holds everything that just survived, and is at least my least reserve, as far as the room and half of the heap allow. So going idle, for however long, doesn't cost me the least reserve that I had, so long as no more survives and the heap is left no fuller.

   It shrinks when little survives, down to my least reserve. That's never added to the prediction and its margin, and when they reach it, it changes no reserve or report, for the same survival rates. Whatever my policy, the reserve never takes more than half of my heap, and a collection leaves me at least a hundredth of the free space to work in.
4. **Reports.** Every collection has a report, with what was predicted and whether it fell back.
5. **Memory.** Once my heap, roots and handles are made, all of their memory is resident, and no allocation or collection needs any more.
6. **Weak handles.** After any collection, copied or fallen back, a weak handle gives the same object as before if that's live, and is cleared if it isn't. It never leads to another object.
7. **Refs and handles that aren't valid here.** A Ref or a handle from a heap with another id never reads or changes anything in mine, and nor does a released handle. Such a Ref is never stored in my heap. Comparing it, or a stale Ref, panics or doesn't build, so no comparison ever tells me that one object is two, or that two are one.

## Other rules
- No call collects more than once.
- A `RefSet` is stale after a collection even if it's empty, and its `size()` still gives what it had.
- If `allocate_from` has to collect for an object with more than 256 links, it copies nothing, since holding that many links would take memory (rule 5).
