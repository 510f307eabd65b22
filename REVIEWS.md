# Reviews

## 2027-01-09, at ed12bf9
**No bug found.** Four gaps that README.md or NOTES.md already names could hurt a user, and are listed below.

### What was tried
- 20,000 random programs against a new plain model, built in a project that imports the package. They had heaps of 0 to 30,000 words, varied policies and ids, both kinds of handle, data that looks like links, and objects on both sides of 256 links. That made 13 million collections, 7 million fallbacks and 10 million refusals. Every object, handle and refusal matched. Each reserve was within its limits, and each prediction after a heap's first was within about 3 words of the rule.
- Heaps of 0 to 3 words, a request of 2^57 words, no reports kept, and report numbers out of range.
- test/large.stet with 2^32 - 1 words. Its ring survived six fallbacks.
- Six shapes that strain the fallback's mark stack, in heaps of 4 to 64 million words. Time grew roughly with size, and the slowest, a random graph, took 5.5 s.
- The README's costs. The tables took 5.5%, a handle took about 41 bytes, and bench/main.stet gave the table's collection counts.

### For the owner to decide
Each uses the default policy, apart from the settings that it names.

1. **Should two heaps be able to share an id by default?** Make two with `Collector.new(1000)`, with an object that holds 111 in `a`, and one that holds 222 in `b`. Given b's Ref, `a.is_current` is true, `a.data` reads 111, and a write changes a's object. Their first handles are equal, so releasing b's in `a` releases a's own, and its object is collected. Nothing panics.
2. **Should going idle be able to cost the least reserve, when that or the survivors only just fit the room?** The ticket says that it mustn't, and NOTES.md asks this too. Both heaps here have 1000 words.
   - *Lost:* the least reserve is 400, and one rooted object has 400 words. After five calls of `collect()`, the reserve is 402. Make unrooted objects of 10 words for 20 collections. The reserve goes to 0 and stays there, and the last 19 fall back, though no more is live. Rule 4 requires that, so it and the ticket disagree here. A least reserve of 100 is lost in the same way, though it's well inside the room, which NOTES.md's question doesn't say.
   - *Cut:* the least reserve is 460, and one rooted object has 300 words. After six idle collections for objects of 10 words, the reserve is 460. One for an object of 50 words cuts it to 435. A search that then holds 150 more words falls back, though 450 is within the least reserve. Without the larger objects, it's all copied.
   - The ticket's own heap is far from this. An idle object of 800,000 words cut its reserve to 132,660, and the next search was still copied.
3. **Should `allocate_from` fall back for more than 256 links, even when the reserve is ample?** In the ticket's heap, with 2,000 words live and a least reserve of 160,000, make unrooted objects with it for 100 collections. With 256 links none falls back, and with 257 they all do. Nothing is lost.
4. **Should a high `max_share_percent` be allowed to be this slow?** With 497,000 of 1,000,000 words live, making 5 million objects of 10 words takes 99 collections and 0.04 s by default. With a share of 100, it takes 9,869 collections and 4 s.

### What's called proved
README.md said more than the claims in two places, and is corrected. NOTES.md wasn't changed, and its rule 13 can be misread as the second was.
- "Going idle doesn't cost the least reserve" is proved only if the heap is left no fuller, which counts the object that caused the collection. See 2 above.
- That a least reserve which is already reached changes nothing is proved only for the same survival rates. In the ticket's case 4, a least reserve of 200 gives reserves of 238, where with 0 they're 204. The ticket asks for 238, so the code is right.

## 2027-01-09, at db12ac3
**No bug found.** This review looked where the one above didn't. That one's four questions are still open, and three more are listed below.

### What was tried
- Misuse in optimized code, since the tests that expect a panic can't run optimized. There were 38 wrong calls, in a plain build and in a release. They had Refs made stale by a copy, a fallback, a slide or a refusal, another id's Refs and handles, released handles, and indexes and settings out of range. Each panicked, and each returned when it was given good arguments.
- Getting round the checks from an importing project: holding `data` across a collection, collecting in the middle of a write to it, copying a heap, forging a Ref and setting `used`. The compiler refused them all.
- Other builds. The tests that can run optimized, as Wasm and as JavaScript pass. bench/day.stet prints the same digests with `--no-avx512` and `--min`, and a tenth of it does with `--dev`. An importing project can be released with no grant to the package, and `stet prove deps` passes there.
- A heap of 2^32 - 1 words with id 255, an object of 2.2 billion words, and 3,000 handles to objects above that. Four collections by `allocate_from`, with 200 or 1,000 links, kept every link and handle right.
- A new heap's plan, under 441,168 pairings of capacity and policy. Each reserve was exact, and each prediction was within 2 words of the rule.
- Steady programs with 1 to 66% live, and objects from 10 words to a third of the heap. Once settled, they fell back only where rule 4 leaves no reserve.
- A heap for each patron, 2,000 of them in tasks and 100,000 in turn. The tasks' lists were intact, and the process stayed under 4 MB. Two million handles work as a map's keys in half a second.

### For the owner to decide
Each uses the default policy.

1. **Should a new heap really take its memory, so that a collection can't run short?** Rule 7 says that a collection needs none beyond what the heap took when it was made. That's true of address space, but Linux only supplies a page when it's first written. `Collector.new(10_000_000)` is 40 MB, and adds 0.3 MB to what's resident. Fill it up to its reserve with a rooted list of 10-word objects, and 32 MB is resident. `collect()` then takes that to 41 MB. So a terminal with too little memory would start well, and run short in a patron's first large search. Only the growth was seen, since no shortage was set up.
2. **Should comparing a stale Ref give a wrong answer without a panic?** README.md names this gap. In a heap of 1000 words, root a ring of 10 objects, and note `start = heap.root(0)`. At each step, make an unrooted object, move the root to the next in the ring, and stop when it equals `start`. With objects of 10 words, that takes 10 steps. With 100 words, a collection comes first, and the walk never ends: it was stopped after a million steps. A `Set<Ref>` of visited objects also compiles, and forgets them at a collection. Every call that takes a stale Ref would have caught the mistake.
3. **Should a request that's larger than the whole heap collect before it's refused?** NOTES.md says that it does. In a heap of 1000 words, root an object, and catch the refusal of a request for 5,000. Reading the object by its Ref then panics, and a weak handle to an unrooted object has been cleared. So `allocate_from([record], too_much) catch _ { heap.allocate_from([record], []) }` always panics. In a heap of 10 million words with 90% live, each such refusal takes 17 ms.

## The owner's answers
All seven questions above are settled. A new heap now takes its memory, and a stale Ref can't be compared. The other five stay as README.md gives them.
