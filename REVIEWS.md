# Reviews

## 2027-01-09, at ed12bf9
**No bug found.** Four gaps that README.md or NOTES.md already names could hurt a user, and are listed below.

### What was tried
- 20,000 random programs against a new plain model, built in a project that imports the package. They had heaps of 0 to 30,000 words, varied policies and ids, both kinds of handle, data that looks like links, and objects on both sides of 256 links. That made 13 million collections, 7 million fallbacks and 10 million refusals. Every object, handle and refusal matched. Each reserve was within its limits, and each prediction after a heap's first was within about 3 words of the rule.
- Heaps of 0 to 3 words, a request of 2^57 words, no reports kept, and report numbers out of range.
- test/large.stet with 2^32 - 1 words. Its ring survived six fallbacks.
- Six shapes that strain the fallback's mark stack, in heaps of 4 to 64 million words. Time grew roughly with size, and the slowest, a random graph, took 5.5 s.
- The README's costs. The tables took 5.5%, a handle took about 41 bytes, and bench/main.stet gave the table's collection counts.

### For the owner to decide
Each uses the default policy, apart from the settings that it names.

1. **Should two heaps be able to share an id by default?** Make two with `Collector.new(1000)`, with an object that holds 111 in `a`, and one that holds 222 in `b`. Given b's Ref, `a.is_current` is true, `a.data` reads 111, and a write changes a's object. Their first handles are equal, so releasing b's in `a` releases a's own, and its object is collected. Nothing panics.
2. **Should going idle be able to cost the least reserve, when that or the survivors only just fit the room?** The ticket says that it mustn't, and NOTES.md asks this too. Both heaps here have 1000 words.
   - *Lost:* the least reserve is 400, and one rooted object has 400 words. After five calls of `collect()`, the reserve is 402. Make unrooted objects of 10 words for 20 collections. The reserve goes to 0 and stays there, and the last 19 fall back, though no more is live. Rule 4 requires that, so it and the ticket disagree here. A least reserve of 100 is lost in the same way, though it's well inside the room, which NOTES.md's question doesn't say.
   - *Cut:* the least reserve is 460, and one rooted object has 300 words. After six idle collections for objects of 10 words, the reserve is 460. One for an object of 50 words cuts it to 435. A search that then holds 150 more words falls back, though 450 is within the least reserve. Without the larger objects, it's all copied.
   - The ticket's own heap is far from this. An idle object of 800,000 words cut its reserve to 132,660, and the next search was still copied.
3. **Should `allocate_from` fall back for more than 256 links, even when the reserve is ample?** In the ticket's heap, with 2,000 words live and a least reserve of 160,000, make unrooted objects with it for 100 collections. With 256 links none falls back, and with 257 they all do. Nothing is lost.
4. **Should a high `max_share_percent` be allowed to be this slow?** With 497,000 of 1,000,000 words live, making 5 million objects of 10 words takes 99 collections and 0.04 s by default. With a share of 100, it takes 9,869 collections and 4 s.

### What's called proved
README.md said more than the claims in two places, and is corrected. NOTES.md wasn't changed, and its rule 13 can be misread as the second was.
- "Going idle doesn't cost the least reserve" is proved only if the heap is left no fuller, which counts the object that caused the collection. See 2 above.
- That a least reserve which is already reached changes nothing is proved only for the same survival rates. In the ticket's case 4, a least reserve of 200 gives reserves of 238, where with 0 they're 204. The ticket asks for 238, so the code is right.
