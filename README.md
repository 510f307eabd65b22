# thinreserve
A copying garbage collector that reserves only the room it expects survivors to need, where an ordinary one leaves half of the heap empty. If the reserve fills partway through a collection, it marks the remaining survivors in place, and slides them together with the copies.

Add it with `stet add DIR local/thinreserve`, where DIR is this folder.

```stet
import local/thinreserve { Collector }

fn main() {
  var heap = Collector.new(10_000)  // Sizes are in 32-bit words.

  // Keep a list of every 100th number. Each cell has one link and one word of data.
  list = heap.push_root(none)
  for number in 0..5000 {
    cell = heap.allocate_from([heap.root(list)], [u32(number)])
    if number % 100 == 0 { heap.set_root(list, cell) }
  }

  Console.print("{heap.collect()}")
  if heap.root(list) is some(cell) { Console.print("the last is {heap.data(cell)[0]}") }
}
```

**A `Ref` lasts until the next collection, and any allocation may collect.** Keep what you need in a root, and read it back afterward. Use a Ref only with the heap that it came from, which isn't checked.

demo/main.stet is a library terminal that prints its reports as survival rises and falls. Build it with `stet build demo/main.stet -o tmp/demo`.

| Call | What it does |
|-|-|
| `Collector.new(capacity, policy, reports_kept)` | Makes a heap of up to 2^32 - 1 words. The last two arguments are optional. The fallback's tables take 5.5% more memory, padding and spare roots take 2 KiB, and each root takes a word. |
| `allocate(links, data)` | Makes a blank object with that many links and data words, plus a header of two words. It may fail with `OutOfMemory`. |
| `allocate_from(links, data)` | Makes an object from its contents, and keeps the links' targets alive while it does. |
| `link`, `set_link`, `link_count`, `data` | Read and change an object. |
| `push_root`, `pop_root`, `root`, `set_root`, `root_count`, `truncate_roots` | Manage the stack of roots. Only what they reach survives. |
| `collect()` | Collects now, and returns the report. |
| `report(number)` | Gives a collection's prediction, reserve and survivors, and whether it `fell_back()`. The latest 64 are kept by default. |
| `used`, `reserve()`, `collections`, `fallbacks` | Say how the heap is doing. |

## How the reserve is sized
The prediction applies the highest survival rate of the last four collections to the program's space, and is never less than what just survived. The reserve is that plus a margin, up to half of the heap. `Policy` has three settings:

| Setting | Default | Meaning |
|-|-:|-|
| `first_guess_percent` | 25 | The survival rate that's assumed before the first collection. |
| `margin_percent` | 25 | How much is added to the prediction. |
| `max_share_percent` | 67 | The most of the free space that the reserve may take. With 0, a full heap is always collected by sliding. |

## Speed
bench/main.stet keeps 4 MiB of trees alive while it allocates 800 MiB of 20-byte nodes. These are from one run on one x86-64 machine, with the number of collections in parentheses. All three columns are this collector, under different policies.

| Heap | Half reserved | Thin reserve (the default) | No reserve |
|-|-:|-:|-:|
| 32 MiB | 222 ms (66) | 199 ms (34) | 234 ms (28) |
| 20 MiB | 247 ms (133) | 207 ms (72) | 226 ms (49) |
| 16 MiB | 279 ms (199) | 233 ms (114) | 246 ms (66) |
| 12 MiB | 403 ms (400) | 327 ms (266) | 283 ms (99) |
| 6 MiB | doesn't fit | 1463 ms (1212) | 653 ms (400) |

So a thin reserve in 20 MiB keeps up with a half reserve in 32 MiB. If a third or more of your heap stays live, `max_share_percent: 0` is faster.

bench/day.stet is a terminal's long day: 6 MiB stays live while it makes 50 million small objects. It takes 1.1, 1.2, 1.6 and 2.5 s in heaps of 40, 20, 14 and 10 MiB.

## What's proved
These hold for calls that don't panic.
- An allocation fails only after a fresh collection, and only if its survivors and the request together exceed the heap. That the survivors are exactly the live objects is only tested.
- The reserve is never more than half of the heap, or more than the prediction plus its margin.
- After a collection, the reserve holds everything that just survived, unless that's more than `max_share_percent` of the space left after the request. Then it's at least that share. This leaves out a collection whose request is refused.
- Neither a collection nor an allocation takes memory from the system.

## What's only tested
- No object is lost, changed or duplicated. The tests compare the heap with a plain one in which nothing moves, on generated programs, and on rings and random graphs with the reserve running out at every word.
- Reports are accurate, and the reserve follows the survival rate up and down.
- Collections end, and don't panic.

Using a stale Ref, or an index outside an object or the roots, is checked on every call, and panics.
