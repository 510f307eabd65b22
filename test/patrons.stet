// A terminal sits idle between 100 patrons, each of whose searches holds 150,000 words. With a
// least reserve none of them falls back, and without one they all do.
import thinreserve { Collector, Policy, Words }

data Broken { what: Text }

fn churn(edit heap: Collector, collections: Int) {
  last = heap.collections + collections
  while heap.collections < last { _ = heap.allocate(links: 0, data: 8) }
}

fn count_fallbacks(least_reserve: Words) -> Int {
  var heap = Collector.new(1_000_000, Policy { least_reserve })
  heap.push_root(heap.allocate(links: 0, data: 1998))
  for patron in 0..100 {
    churn(edit heap, collections: 6)
    if least_reserve > 0 and heap.reserve() != least_reserve {
      fail Broken { what: "patron {patron} found a reserve of {heap.reserve()}" }
    }

    list = heap.push_root(none)
    for _ in 0..15_000 {
      heap.set_root(list, heap.allocate_from([heap.root(list)], [0; 7]))
    }

    churn(edit heap, collections: 1)
    heap.pop_root()
  }

  heap.fallbacks
}

fn main() {
  for (least_reserve, expected) in [(160_000, 0), (0, 100)] {
    fallbacks = count_fallbacks(least_reserve)
    outcome = "{fallbacks} fallbacks with a least reserve of {least_reserve}"
    if fallbacks != expected { fail Broken { what: outcome } }
    Console.print(outcome)
  }
}
