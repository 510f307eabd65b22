# thinreserve
This package gives a Stet program a heap of linked objects, and frees the ones that it no longer uses. It's a copying garbage collector for machines that are short of memory. An ordinary one leaves half of the heap empty to copy into, but this one reserves only the room that it expects the survivors to need. If that reserve fills partway through a collection, it *falls back*: it marks the remaining survivors in place, and slides them together with the copies.

## Running it
In a new folder, make a project and add the package, where DIR is this folder:

```sh
stet new . tool empty
stet add DIR local/thinreserve
```

Save this as src/main.stet, and run it with `stet run src/main.stet`. Any allocation may collect, which moves the objects. So the program keeps its list in a *root*, and reads it back from there each time.

```stet
import local/thinreserve { Collector }

fn main() {
  var heap = Collector.new(10_000)  // Sizes are in 32-bit words.

  // Keep a list of every 100th number. Each cell has one link and one word of data.
  list = heap.push_root(none)
  for number in 0..5000 {
    cell = heap.allocate_from([heap.root(list)], [u32(number)])
    if number % 100 == 0 { heap.set_root(list, cell) }
  }

  Console.print("{heap.collect()}")
  if heap.root(list) is some(cell) { Console.print("the last is {heap.data(cell)[0]}") }
}
```

It prints the report on its last collection, and then the number at the head of the list:

```text
#3: predicted 176, reserved 220, 200 of 2768 survived, all copied
the last is 4900
```

This was the heap's third collection, since allocating had already caused two. The collector expected 176 words to survive, and had set aside 220 for them. Objects took up 2768 words, and 200 of those survived: 50 cells, each with a link, a number and a header of two words. "All copied" means that there was room to copy them all. After a fallback, a report says something like "fell back after copying 100" instead, and the rest were slid. If the collection cleared any weak [handles](#handles), the report ends by saying how many.

To watch the reserve follow survival as it rises and falls, run `stet run demo/main.stet` in this folder.

## What's proved and what's tested
It's proved that a collection never loses, changes or duplicates a live object, wherever the reserve runs out. It's also proved that an allocation fails exactly when the live objects and the request together exceed the heap. The proofs about objects suppose that a heap is never given a Ref from [another heap with the same id](#using-several-heaps), which nothing checks. That a heap's memory is resident, and how reports and errors print, are only tested. [The other checks](#the-other-checks) are listed below.

In this folder, `stet prove --thorough` checks the proofs, and `stet test --thorough --scripts` runs the tests.

## The calls
Every size is in 32-bit words. A `Ref` refers to an object. An object is *live* if it can be reached from a root, from a strong handle, or from the links given to the allocation that's collecting, even if that allocation fails. An index outside an object or the roots is checked on every call, and panics.

| Call | What it does |
|-|-|
| `Collector.new(capacity, policy, reports_kept, id)` | Makes a heap, whose capacity includes the reserve. The last three arguments are optional. |
| `allocate(links, data)` | Makes a blank object with that many links and data words. It may fail with `OutOfMemory`. |
| `allocate_from(links, data)` | Makes an object from its contents, and keeps the links' targets alive while it does. It may fail in the same way. |
| `object_size(links, data)` | Gives the room that such an object takes, which includes a header of two words. It's a function, and not a method. |
| `link`, `set_link`, `link_count`, `data` | Read and change an object. |
| `push_root`, `pop_root`, `root`, `set_root`, `root_count`, `truncate_roots` | Manage the stack of roots. |
| `is_current(object)` | Says whether a Ref can still be used. |
| `is_same(first, second)` | Says whether two Refs lead to the same object. Either may be none. |
| `RefSet.new(heap)`, `add(heap, object)`, `has(heap, object)`, `size()` | Keep a set of objects. `add` says whether the object was new to it. |
| `collect()` | Collects now, and returns the report. |
| `report(number)` | Gives a collection's prediction, reserve and survivors, how many handles it `cleared`, and whether it `fell_back()`. The latest `reports_kept` are kept, which is 64 by default. |
| `capacity()`, `used`, `reserve()`, `collections`, `fallbacks` | Say how the heap is doing. |

## Using Refs
A Ref lasts until the next collection. After that it's *stale*, which is checked whenever it's used, and panics. Keep what you need in a root or a handle, and read it back after each allocation.

That goes for a refused allocation too. It always collects before it fails with `OutOfMemory`, even if the request is larger than the whole heap. That collection has a report, and clears weak handles, like any other.

### Comparing objects
Only a heap can tell whether a Ref is stale, so compare Refs with `heap.is_same(a, b)`, which panics if either isn't current. `link is none` says whether a link is none. Both take constant time, and never collect. `a == b` doesn't build, for Refs or anything that holds one. The compiler lets just one `==` through, of two stored functions that hold Refs as arguments, and that panics even if they're current.

This program walks round a ring twice:

```stet
import local/thinreserve { Collector, RefSet }

fn main() {
  var heap = Collector.new(1000)
  last = heap.allocate(links: 1, data: 7)
  at = heap.push_root(last)
  for _ in 1..10 { heap.set_root(at, heap.allocate_from([heap.root(at)], [0; 7])) }
  heap.set_link(last, 0, heap.root(at))

  // This walk round the ring allocates, so it keeps its start in a root, and reads that back.
  start = heap.push_root(heap.root(at))
  var steps = 0
  while heap.root(at) is some(object) {
    heap.set_root(at, heap.link(object, 0))
    _ = heap.allocate(links: 0, data: 98)
    steps += 1
    if heap.is_same(heap.root(at), heap.root(start)) { break }
  }

  // This one doesn't, so it can keep a set of the objects that it has visited.
  var visited = RefSet.new(heap), next = heap.root(start)
  while next is some(object) and visited.add(heap, object) { next = heap.link(object, 0) }
  Console.print("{steps} steps, {visited.size()} objects")
}
```

```text
10 steps, 10 objects
```

A `RefSet` lasts until the next collection, as a Ref does. After that, `add` and `has` panic, so make a new one. It keeps nothing alive, and takes its memory from the system as it grows, like any Set.

There is no map keyed by objects, and there won't be. A Ref can't be the key of a Map or a Set. A handle can, but it stands for itself and not for its object.

### Using several heaps
Give each heap its own `id`, from 0 to 255. A heap treats a Ref or a `RefSet` from a heap with another id as stale, and its handles as invalid, even after that heap is gone.

The default id is 0, and heaps with the same id aren't told apart, not even by `is_current`, `is_same` or `is_valid`. Their handles can be equal, and their Refs can read and damage each other's objects. A later call panics if it notices the damage, but it often won't notice. A terminal with a heap for each patron can number them in turn:

```stet
fn heap_for(patrons_served: Size) -> Collector { Collector.new(10_000, id: patrons_served % 256) }
```

An id then comes round again after 256 patrons, so by then the heap that had it, and all its Refs and handles, have to be gone. If one heap lasts all day, keep an id for it alone.

## Handles
A `Handle` follows one object across collections, until you release it. A *strong* one keeps its object alive, as a root does, but is no part of the stack of roots. A *weak* one keeps nothing alive, and is *cleared* by the first collection at which its object isn't live. Until then, a weak handle gives its object intact, and you may root it again.

This index lets screens share one copy of each record, and forgets the records that no screen holds:

```stet
import local/thinreserve { Collector, Handle, Ref }

fn look_up(edit heap: Collector, edit index: Map<u32, Handle>, number: u32) -> Ref {
  // Drop the dead records' entries first, so that an old handle's tag can't drop a new entry.
  while heap.take_cleared() is some(handle) {
    _ = index.swap_remove(heap.tag(handle))
    heap.release(handle)
  }

  if index.get(number) is some(handle) and heap.target(handle) is some(record) { return record }

  record = heap.allocate_from([], [number; 48])
  index[number] = heap.make_handle(record, :weak, tag: number)
  record
}

fn main() {
  var heap = Collector.new(1_000_000), index = Map<u32, Handle>()
  screen = heap.push_root(look_up(edit heap, edit index, 7))
  for number in 0..1_000_000 { _ = look_up(edit heap, edit index, u32(number % 100_000)) }

  Console.print("{heap.collect()}")
  record = look_up(edit heap, edit index, 7)
  is_shared = heap.is_same(record, heap.root(screen))
  Console.print("{index.size} record is left, and the screen shares it: {is_shared}")
}
```

```text
#51: predicted 50, reserved 63, 50 of 245050 survived, all copied, cleared 4900 handles
1 record is left, and the screen shares it: true
```

| Call | What it does |
|-|-|
| `make_handle(object, strength, tag)` | Makes a `:strong` or `:weak` handle, with any `u32` as its tag. Each handle equals only itself, even if another has the same object. |
| `target(handle)` | Gives a current Ref to the object, or none once the handle has been cleared. |
| `tag(handle)` | Gives the tag, which no collection changes, even one that clears the handle. |
| `set_strength(handle, strength)` | Turns a handle strong or weak. A cleared one stays cleared. |
| `take_cleared()` | Gives a cleared handle that it hasn't given before, in any order, or none. They wait through any number of collections. Taking one doesn't release it, and a released one is never given. |
| `release(handle)` | Makes a handle invalid for good, cleared or not. |
| `is_valid(handle)` | Says whether a handle is from a heap with this id, and isn't released. Every other call on an invalid handle panics. |
| `handle_count()` | Says how many handles are unreleased. |

## How the reserve is sized
A survival rate is what survived a collection, copied or slid, out of all the space that the program had been given. So collecting early doesn't inflate it. The prediction applies the highest of the last four rates to the program's space, up to rounding, and is never less than what just survived.

The reserve is the prediction plus a margin, or else the *least reserve* if that's more. Either goes only up to half of the heap, and up to its *room*: `max_share_percent` of the words that the survivors and any new object leave free, rounded down. If the survivors are larger than the room, there's no reserve, and the program gets all of the free space. By default, that's once just over 40% of the heap is live. Each collection decides afresh, so the reserve returns at the first one whose survivors fit.

An allocation collects just if it would reach into the reserve. The collection falls back just if the survivors don't fit in the reserve and the space that the program hadn't used yet. The exception is when `allocate_from` collects for an object with more than 256 links. That falls back if anything survives, however large the reserve is.

`Policy` has four settings:

| Setting | Default | Meaning |
|-|-:|-|
| `first_guess_percent` | 25 | The survival rate that's assumed before the first collection. |
| `margin_percent` | 25 | How much is added to the prediction. |
| `max_share_percent` | 67 | The most of the free space that the reserve may take. With 0, a full heap is always collected by sliding. 100 counts as 99, so that the program always has some space. A larger share keeps the reserve in a fuller heap, which can be slow: with 49% live, 99 collects about 70 times as often as the default. |
| `least_reserve` | 0 | The fewest words to set aside, from 0 to 2^32 - 1. It isn't added to the prediction, doesn't raise it, and gets no margin. |

### Choosing a least reserve
After four quiet collections the reserve has shrunk to almost nothing, so the next burst of work falls back. If you know how large a burst is, set `least_reserve` to all that's live at its peak, headers included, and a little more. In test/patrons.stet, a heap of 1,000,000 words has 2,000 live while it's idle, and each search holds 150,000 more. With `Policy { least_reserve: 160_000 }` none of its 100 searches falls back, and with 0 they all do.

It costs collections, and no more memory. The program does without those words even while it's idle, so that heap has 838,000 words to fill between idle collections, in place of about 995,000, and collects 19% more often. With half of the heap reserved, it's twice as often. The smaller space also turns the same survivors into a higher rate, so the next few reserves can be larger than they'd have been without it.

It gives way to the limits above, so no allocation fails because of it, and with `max_share_percent: 0` it does nothing. An allocation that collects counts against the room, even while the program is idle. So a large one can cut the least reserve until the next collection, and a small one can cut one that only just fits, or leave no reserve if the survivors only just fit. `reserve()` and the reports give what's really set aside. Keep it well inside the room: by default, a burst of more than about 40% of the heap needs a larger heap.

## Memory and limits
A heap has up to 2^32 - 1 words. The fallback's tables take 5.5% more memory, padding and spare roots take 2 KiB, and 64 reports take 4.5 KiB. `Collector.new` writes to all of that, so it's resident from the start, and allocating and collecting add nothing to it. A system can still swap that memory out, or compress it, since the heap doesn't lock it in.

Roots and handles take their memory when they're made, and each root takes a word. A `Handle` is a value of 16 bytes. Until it's released, even if it's cleared, it also takes 40 bytes from the system, and none of the heap's capacity. Those bytes are in lists that grow as needed and never shrink, and a released handle's are used again.

A heap lasts until its collections have covered about 2^55 words between them, and can make 2^55 handles in its life. Past either limit, it panics.

## Speed
These times are from one noisy x86-64 virtual machine, and each benchmark's is the best of eleven runs.

bench/main.stet keeps 4 MiB of trees alive while it allocates 800 MiB of 20-byte nodes. All three columns are this collector, under different policies, with the number of collections in parentheses.

| Heap | Half reserved | Thin reserve (the default) | No reserve |
|-|-:|-:|-:|
| 32 MiB | 276 ms (66) | 241 ms (34) | 262 ms (28) |
| 20 MiB | 338 ms (133) | 280 ms (72) | 306 ms (49) |
| 16 MiB | 414 ms (199) | 329 ms (114) | 345 ms (66) |
| 12 MiB | 610 ms (400) | 479 ms (266) | 411 ms (99) |
| 6 MiB | doesn't fit | 997 ms (400) | 973 ms (400) |

So a thin reserve in 20 MiB keeps up with a half reserve in 32 MiB. A crowded heap doesn't need `max_share_percent: 0`, since past 40% live the default is just as fast. Here 0 only helps from about 30% to 40% live, where it saves up to a quarter of the time.

bench/day.stet is a terminal's long day: 6 MiB stays live while it makes 50 million small objects. It takes 1.3, 1.7, 2.2 and 2.9 s in heaps of 40, 20, 14 and 10 MiB.

Making a heap takes time in proportion to its size. That's usually under 0.2 ms for each MB, or 8 ms for 10 million words, and at worst five times that.

No call on handles collects, and each takes constant time on average. In each collection, a strong handle costs what a root does, plus copying one word twice. A weak one costs a look at its object's header, and after a fallback, at its mark too. Cleared and released handles cost a collection nothing. In bench/handles.stet, with 100,000 to 10 million handles, a strong or weak one adds 1 to 7 ns to a collection. Making one takes 25 to 80 ns, and taking and releasing it 18 ns. Its handles are in address order, so expect a cache miss for each when they're scattered over a large heap.

## The other checks
These are proved too, of the code that runs, at every capacity:

- A collection keeps just the live objects, even if the fallback's mark stack fills. An allocation makes just the object that was asked for, and a refusal loses nothing live.
- Setting a link, a root or a word of data changes nothing else, and reading one gives what's stored there.
- Collecting and allocating always end, and never ask for more memory. They panic only for a Ref that isn't current, or at the limit of 2^55 words.
- A collection makes every Ref and `RefSet` stale, and each Ref that a call returns is current. One that's stale or another id's is never stored, or used to read, write or search.
- `is_same` is true just for the same object, or for two nones, and panics only for a Ref that isn't current. A `RefSet` has just the objects that were added, each counted once.
- Handles follow their objects, and are cleared and counted, [as described](#handles). Each call does what its row says, and changes no object, root or other handle. It panics only for an invalid handle, a Ref that isn't to one of the heap's objects, or at the limit of 2^55.
- The prediction, the reserve, and when a heap collects and falls back, follow [their rules](#how-the-reserve-is-sized). Only a collection changes the reserve, and it leaves the program at least a hundredth of the free space.
- A collection leaves as much of the least reserve as any earlier one did, if it finds no more live and leaves the heap no fuller. A least reserve that's already reached changes neither the reserve nor the prediction, given the same survival rates.
- Each collection has a report, which is kept as the table of calls says. It has the prediction and reserve that were in force, and the true size of the survivors.

These are only tested:

- A fallback's count of what it copied is right, and so are the numbers in `OutOfMemory`.
- A heap's resident memory doesn't grow, to within 1 MB on Linux, and a released handle's is used again. What handles cost is only measured.
- None of 14 ways of comparing in the language answers for a Ref.
- The id changes no reserve, report or capacity.
- `Collector.new`, and the calls on links, data, roots, reports and a `RefSet`, don't panic when they're used properly.

The tests also compare the heap with a plain one in which nothing moves, on generated programs, and on rings and random graphs with the reserve running out at every word.

## Finding your way in the code
`stet doc FILE --code` prints a file without its proofs. A `ProofOnly` value holds nothing at run time.

| Where | What it has |
|-|-|
| thinreserve.stet, parts/ | The public calls and their claims, and the rest of that module. |
| internal/ | The phases of a collection. model.stet says what a sound heap is, and collection.stet what a collection has to do. Only someone who changes a phase needs placement.stet and proofs/. |
| proved.stet | Rules about several calls. |
| tests/, other .tests files | The tests that `stet test` runs in its sandbox. |
| test/ | The scripts that `--scripts` adds, for what only a built program shows. memory.sh runs the programs in tests/memory/. |

A phase can't require a sound heap, since a caller may have damaged it. So each names what it needs as `is_fair`, and claims its result, and that it never calls `damaged()`, if that holds.
