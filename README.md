# thinreserve
A copying garbage collector that reserves only the room it expects survivors to need, where an ordinary one leaves half of the heap empty. If the reserve fills partway through a collection, it marks the remaining survivors in place, and slides them together with the copies.

Add it with `stet add DIR local/thinreserve`, where DIR is this folder.

```stet
import local/thinreserve { Collector }

fn main() {
  var heap = Collector.new(10_000)  // Sizes are in 32-bit words.

  // Keep a list of every 100th number. Each cell has one link and one word of data.
  list = heap.push_root(none)
  for number in 0..5000 {
    cell = heap.allocate_from([heap.root(list)], [u32(number)])
    if number % 100 == 0 { heap.set_root(list, cell) }
  }

  Console.print("{heap.collect()}")
  if heap.root(list) is some(cell) { Console.print("the last is {heap.data(cell)[0]}") }
}
```

**A `Ref` lasts until the next collection, and any allocation may collect.** Keep what you need in a root or a [handle](#handles), and read it back afterward.

**A refusal makes every Ref stale.** An allocation always collects before it fails with `OutOfMemory`, even if the request is larger than the whole heap. That collection has a report, and clears weak handles, like any other. So after you catch one, read your Refs back from roots or handles before you try again.

**Give each heap its own `id`, from 0 to 255.** A heap treats a Ref from a heap with another id as stale, and its handles as invalid, even after that heap is gone. Heaps with the same id aren't told apart, not even by `is_current`, `is_same` or `is_valid`, and the default id is 0. Their Refs can read and damage each other's objects, and their handles can be equal. A terminal with a heap for each patron can number them in turn:

```stet
fn heap_for(patrons_served: Size) -> Collector { Collector.new(10_000, id: patrons_served % 256) }
```

An id then comes round again after 256 patrons, so by then the heap that had it, and all its Refs and handles, have to be gone. If one heap lasts all day, keep an id for it alone.

**A heap takes all of its memory when it's made.** `Collector.new` writes to the program's space, the reserve, the fallback's tables and the room for reports, so they're all resident. Allocating and collecting add nothing to that, and roots and handles take theirs when they're made. So making a heap takes time in proportion to its size: on one x86-64 virtual machine, usually 0.2 ms for each MB, or 8 ms for 10 million words, and at worst five times that. A system can still swap that memory out, or compress it, since the heap doesn't lock it in.

demo/main.stet is a library terminal that prints its reports as survival rises and falls. Build it with `stet build demo/main.stet -o tmp/demo`.

| Call | What it does |
|-|-|
| `Collector.new(capacity, policy, reports_kept, id)` | Makes a heap of up to 2^32 - 1 words, which lasts until its collections have covered about 2^55 words. The last three arguments are optional. The fallback's tables take 5.5% more memory, padding and spare roots take 2 KiB, the 64 reports take 4.5 KiB, and each root takes a word. |
| `allocate(links, data)` | Makes a blank object with that many links and data words, plus a header of two words. It may fail with `OutOfMemory`. |
| `allocate_from(links, data)` | Makes an object from its contents, and keeps the links' targets alive while it does. |
| `link`, `set_link`, `link_count`, `data` | Read and change an object. |
| `push_root`, `pop_root`, `root`, `set_root`, `root_count`, `truncate_roots` | Manage the stack of roots. Only what they or strong handles reach survives. |
| `is_current(object)` | Says whether a Ref can still be used. |
| `is_same(first, second)` | Says whether two Refs lead to the same object, in constant time. Either may be none. |
| `RefSet.new(heap)`, `add(heap, object)`, `has(heap, object)`, `size()` | Keep a set of objects until the next collection. `add` says whether the object was new to it. |
| `collect()` | Collects now, and returns the report. |
| `report(number)` | Gives a collection's prediction, reserve and survivors, how many handles it `cleared`, and whether it `fell_back()`. The latest 64 are kept by default. |
| `used`, `reserve()`, `collections`, `fallbacks` | Say how the heap is doing. |

## Comparing objects
Only a heap can tell whether a Ref is stale, so ask it: `heap.is_same(a, b)` says whether two Refs lead to the same object, and panics if either is stale or another heap's. `link is none` says whether a link is none. Both take constant time, and never collect. `a == b` doesn't build, for Refs or anything that holds one, and a Ref can't be the key of a Set or a Map. Handles have `==`, and can be keys.

```stet
import local/thinreserve { Collector, RefSet }

fn main() {
  var heap = Collector.new(1000)
  last = heap.allocate(links: 1, data: 7)
  at = heap.push_root(last)
  for _ in 1..10 { heap.set_root(at, heap.allocate_from([heap.root(at)], [0; 7])) }
  heap.set_link(last, 0, heap.root(at))

  // This walk round the ring allocates, so it keeps its start in a root, and reads that back.
  start = heap.push_root(heap.root(at))
  var steps = 0
  while heap.root(at) is some(object) {
    heap.set_root(at, heap.link(object, 0))
    _ = heap.allocate(links: 0, data: 98)
    steps += 1
    if heap.is_same(heap.root(at), heap.root(start)) { break }
  }

  // This one doesn't, so it can keep a set of the objects that it has visited.
  var visited = RefSet.new(heap), next = heap.root(start)
  while next is some(object) and visited.add(heap, object) { next = heap.link(object, 0) }
  Console.print("{steps} steps, {visited.size()} objects")
}
```

A `RefSet` lasts until the next collection, as a Ref does. After that, `add` and `has` panic, so make a new one. It keeps nothing alive, and takes its memory from the system as it grows, like any Set.

## Handles
A `Handle` follows one object across collections, until you release it. A *strong* one keeps its object alive, as a root does, but is no part of the stack of roots. A *weak* one keeps nothing alive, and is *cleared* by the first collection at which its object isn't live. Live means reached from a root, from a strong handle, or from the links given to the allocation that caused the collection, even if that allocation fails. Until then, a weak handle gives its object intact, and you may root it again.

This index lets screens share one copy of each record, and forgets the records that no screen holds:

```stet
import local/thinreserve { Collector, Handle, Ref }

fn look_up(edit heap: Collector, edit index: Map<u32, Handle>, number: u32) -> Ref {
  // Drop the dead records' entries first, so that an old handle's tag can't drop a new entry.
  while heap.take_cleared() is some(handle) {
    _ = index.swap_remove(heap.tag(handle))
    heap.release(handle)
  }

  if index.get(number) is some(handle) and heap.target(handle) is some(record) { return record }

  record = heap.allocate_from([], [number; 48])
  index[number] = heap.make_handle(record, :weak, tag: number)
  record
}

fn main() {
  var heap = Collector.new(1_000_000), index = Map<u32, Handle>()
  screen = heap.push_root(look_up(edit heap, edit index, 7))
  for number in 0..1_000_000 { _ = look_up(edit heap, edit index, u32(number % 100_000)) }

  Console.print("{heap.collect()}")
  record = look_up(edit heap, edit index, 7)
  is_shared = heap.is_same(record, heap.root(screen))
  Console.print("{index.size} record is left, and the screen shares it: {is_shared}")
}
```

| Call | What it does |
|-|-|
| `make_handle(object, strength, tag)` | Makes a `:strong` or `:weak` handle, with any `u32` as its tag. Each handle equals only itself, even if another has the same object, and can be a map's key. |
| `target(handle)` | Gives a current Ref to the object, or none once the handle has been cleared. |
| `tag(handle)` | Gives the tag, cleared or not. |
| `set_strength(handle, strength)` | Turns a handle strong or weak. A cleared one stays cleared. |
| `take_cleared()` | Gives a cleared handle that it hasn't given before, in any order, or none. They wait through any number of collections. Taking one doesn't release it, and a released one is never given. |
| `release(handle)` | Makes a handle invalid for good, cleared or not. |
| `is_valid(handle)` | Says whether a handle is from a heap with this id, and isn't released. Every other call on an invalid handle panics. |
| `handle_count()` | Says how many handles are unreleased. |

**Memory.** A `Handle` is a value of 16 bytes. Until it's released, even if it's cleared, it also takes 40 bytes from the system, and none of the heap's capacity. Those bytes are in lists that grow as needed and never shrink, and a released handle's are used again. A heap can make 2^55 handles in its life, and panics at the next.

**Time.** No call on handles collects, and each takes constant time on average. In each collection, a strong handle costs what a root does, plus copying one word twice. A weak one costs a look at its object's header, and after a fallback, at its mark too. Cleared and released handles cost a collection nothing. In bench/handles.stet, with 100,000 to 10 million handles, a strong or weak one adds 1 to 4 ns to a collection. Making one takes 15 to 55 ns, and taking and releasing it 12 ns. Its handles are in address order, so expect a cache miss for each when they're scattered over a large heap.

## How the reserve is sized
The prediction applies the highest survival rate of the last four collections to the program's space, and is never less than what just survived. The reserve is that plus a margin, or else the *least reserve* if that's more. Either goes only up to half of the heap, and up to its *room*: `max_share_percent` of the words that the survivors and any new object leave free, rounded down.

If the survivors are larger than the room, there's no reserve, and the program gets all of the free space. By default, that's once just over 40% of the heap is live. Each collection decides afresh, so the reserve returns at the first one whose survivors fit.

`Policy` has four settings:

| Setting | Default | Meaning |
|-|-:|-|
| `first_guess_percent` | 25 | The survival rate that's assumed before the first collection. |
| `margin_percent` | 25 | How much is added to the prediction. |
| `max_share_percent` | 67 | The most of the free space that the reserve may take. With 0, a full heap is always collected by sliding. 100 counts as 99, so that the program always has some space. A larger share keeps the reserve in a fuller heap, which can be slow: with 49% live, 99 collects about 70 times as often as the default. |
| `least_reserve` | 0 | The words that are set aside when the prediction and its margin come to less, from 0 to 2^32 - 1. It isn't added to them, gets no margin, and doesn't raise the prediction. |

### Choosing a least reserve
After four quiet collections the reserve has shrunk to almost nothing, so the next burst of work falls back. If you know how large a burst is, set `least_reserve` to all that's live at its peak, headers included, and a little more. In test/patrons.stet, a heap of 1,000,000 words has 2,000 live while it's idle, and each search holds 150,000 more. With `Policy { least_reserve: 160_000 }` none of its 100 searches falls back, and with 0 they all do. A burst that outgrows the least reserve just falls back, and loses nothing.

**It costs collections, and no more memory.** The program does without those words even while it's idle, so it collects more often. That heap has 838,000 words to fill between idle collections, in place of about 995,000, so it collects 19% more often. With half of the heap reserved, it's twice as often.

**It gives way to the limits above,** so no allocation fails because of it. It's cut to half of the heap and to the room, and there's no reserve while the survivors are larger than the room. So a large allocation that collects can cut it until the next collection, and with `max_share_percent: 0` it does nothing. `reserve()` and the reports give what's really set aside. Keep it well inside the room: by default, a burst of more than about 40% of the heap needs a larger heap.

## Speed
bench/main.stet keeps 4 MiB of trees alive while it allocates 800 MiB of 20-byte nodes. These are medians of seven runs on one x86-64 machine, with the number of collections in parentheses. All three columns are this collector, under different policies.

| Heap | Half reserved | Thin reserve (the default) | No reserve |
|-|-:|-:|-:|
| 32 MiB | 257 ms (66) | 230 ms (34) | 256 ms (28) |
| 20 MiB | 295 ms (133) | 251 ms (72) | 289 ms (49) |
| 16 MiB | 341 ms (199) | 280 ms (114) | 316 ms (66) |
| 12 MiB | 486 ms (400) | 389 ms (266) | 366 ms (99) |
| 6 MiB | doesn't fit | 842 ms (400) | 838 ms (400) |

So a thin reserve in 20 MiB keeps up with a half reserve in 32 MiB. A crowded heap doesn't need `max_share_percent: 0`, since past 40% live the default gives up its reserve and is just as fast. Here 0 only helps from about a third to 40% live, where it saves up to 15% of the time.

bench/day.stet is a terminal's long day: 6 MiB stays live while it makes 50 million small objects. It takes 1.4, 1.6, 2.4 and 2.9 s in heaps of 40, 20, 14 and 10 MiB.

## What's proved
The proofs are of the code that runs, at every capacity. Those about objects suppose that a heap is never given a Ref from another heap with the same id. Nothing checks that, and such a Ref can damage objects silently, or make a later call panic.

- **Nothing is lost, changed or duplicated.** After a collection, the heap has each object that the roots reached, exactly once, and no others. Its data is the same, and its links and the roots lead to the same objects as before. That holds wherever the reserve runs out, and if the mark stack fills. Strong handles, and the links that are passed to `allocate_from`, count as roots.
- **An allocation fails exactly when the live objects and the request together exceed the heap,** and the live objects survive that too. Otherwise it makes just the object that was asked for. It collects only if that would reach into the reserve.
- **Setting a link, a root or a word of data changes nothing else,** and reading one gives what's stored there.
- **Collecting and allocating always end, and never ask for more memory.** They panic only for a Ref that's stale or another heap's, or once the heap's collections have covered about 2^55 words between them. That the heap's own memory is already resident is only tested.
- **A collection makes every Ref stale, and a stale Ref is never stored** in a link or a root, or used to read or write an object. The call panics instead.
- **A Ref from a heap with another id is refused** in the same way, however often either heap has collected. `is_current` is false for it. Each Ref that a call returns is current in its own heap.
- **`is_same` never says that one object is two, or that two are one.** It's true just for the same object, or for two nones, and Refs that are read back after a collection get the same answer as before. It panics just if either Ref is stale or from a heap with another id.
- **A `RefSet` has just the objects that were added to it,** each counted once. `add` and `has` can't return after a collection, with a heap that has another id, or for a Ref that isn't current.
- **A handle follows its object.** After any collection, copied or slid, a strong handle gives the same object as before. So does a weak one if that's live, and otherwise it's cleared, and counted in the report. A cleared handle stays cleared, and every handle keeps its tag.
- **A call on handles changes just the handle that it's about,** as the table above says, and no object or root. It never collects. Each handle that's made differs from all that the heap made before. `take_cleared` gives only a cleared handle that's unreleased and hasn't been given, and gives none only if there's no such handle. `handle_count` goes up by one for each handle made, and down by one for each released.
- **A released handle is never valid again, and one from a heap with another id never is.** A call that's given one can't return, apart from `is_valid`. Calls on handles panic only for that, for making one from a Ref that isn't to one of the heap's objects, or at the limit of 2^55.
- **The prediction** is the highest of the last four survival rates, applied to the program's space, up to rounding. If more than that just survived, it's that amount instead. A rate is what really survived a collection, copied or slid, out of all the space that the program had been given. A new heap uses the first guess.
- **The reserve** is the prediction plus its margin, or the least reserve if that's larger. It's cut to half of the heap and to its [room](#how-the-reserve-is-sized), and it's 0 if the survivors are larger than the room. So after any collection, it holds everything that just survived or there's none at all, and the program gets at least a hundredth of the free space. Only a collection changes it.
- **Going idle keeps the least reserve, except at the edge of the room.** A collection leaves as much of it as any earlier one did, if it finds no more live and leaves the heap no fuller. The object that caused the collection counts toward that. So even an idle allocation can cut a least reserve that only just fits the room, or leave no reserve if the survivors only just fit.
- **A least reserve that's already reached changes neither the reserve nor the prediction,** given the same survival rates. But while it applies, the program has less space, so the same survivors make a higher rate. The next few reserves can then be larger than they'd have been without it.
- **Each collection has a report,** which is kept until `reports_kept` later ones replace it. It has the prediction and reserve that were in force, and the true size of the survivors.
- **A collection falls back exactly when the survivors don't fit** in the reserve and the space that the program hadn't used yet. The exception is when `allocate_from` collects for an object with more than 256 links. That falls back if anything survives, however large the reserve is.

## What's only tested
- How much a fallback copied before it stopped, the numbers in `OutOfMemory`, and how reports and errors print.
- A new heap's memory is resident, and allocating and collecting add nothing to it. test/memory.sh checks that on Linux, to within 1 MB, with drawn heaps and programs.
- The language's own ways of comparing don't answer for a Ref. test/comparing.sh tries 14 of them.
- The id changes no reserve, report or capacity.
- A released handle's memory is used again. What handles cost in bytes and time is only measured.
- `Collector.new`, and the calls on links, data, roots, reports and a `RefSet`, don't panic when they're used properly.

The tests also compare the heap with a plain one in which nothing moves, on generated programs, and on rings and random graphs with the reserve running out at every word. The programs and random graphs are run with handles too.

## What's checked as it runs
Using a stale Ref or `RefSet`, one from a heap with another id, an invalid handle, or an index outside an object or the roots, is checked on every call, and panics. The compiler lets one `==` through, of two stored functions that hold Refs as arguments, and that panics even if they're current.

A collection panics if it notices the damage from a Ref of another heap with the same id, but it often won't notice.

## Reading the proofs
`stet doc FILE --code` prints a file without its proofs. Parameters and fields of type `ProofOnly` hold nothing at run time.

| Where | What it has |
|-|-|
| internal/model.stet | What a sound heap is, and which objects are live. |
| internal/collection.stet | `is_collection`, which is what a collection has to do. |
| internal/handles.stet | `Entry`, which is all that there is to know of a handle, and what a collection makes of it. |
| thinreserve.stet | The claims on each call. |
| proved.stet | Rules about several calls, such as that no path of links leads to anything else after a collection. |
| internal/placement.stet, internal/proofs/ | How each phase keeps track of the survivors. Only someone who changes a phase needs these. |

A phase can't require a sound heap, since a caller may have damaged it. So each names what it needs as `is_fair`, and claims its result, and that it never calls `damaged()`, if that holds.

## Where the tests are
The files in tests/ and the other .tests files are Stet tests, which `stet test` runs in a sandbox. test/ has scripts, which only run with `--scripts`, for what only a built program shows. test/memory.sh runs the programs in tests/memory/.
