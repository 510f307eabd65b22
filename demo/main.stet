// A library terminal. Drawing its screen makes short-lived garbage, and now and then a patron's
// search keeps a large ring of results alive. It prints the report on each collection.
import thinreserve { Collector, Ref }

// A result has a link to the next one, and its book's number as data.
const next = 0

// Adds a result to the ring that a root holds.
fn add_result(edit heap: Collector, ring: Size, book: u32) {
  // Allocating may move every object, so the ring is read from its root afterward.
  added = heap.allocate_from([none], [book])
  if heap.root(ring) is some(last) {
    heap.set_link(added, next, heap.link(last, next))
    heap.set_link(last, next, added)
  } else {
    heap.set_link(added, next, added)
  }

  heap.set_root(ring, added)
}

fn count_results(heap: Collector, ring: Size) -> Int {
  last = heap.root(ring) else return 0
  var count = 1, at: Ref = last

  // allow(may-not-terminate): the links form a ring, so they lead back to last.
  while heap.link(at, next) is some(following) and not heap.is_same(following, last) {
    count += 1
    at = following
  }

  count
}

// Replaces the ring with the results of a new search, and then shows them for a while.
fn serve_patron(edit heap: Collector, ring: Size, results: u32, screens: Int) {
  Console.print("A search finds {results} books.")
  reported = heap.collections
  heap.set_root(ring, none)
  for book in 0..results { add_result(edit heap, ring, book) }
  for _ in 0..screens { _ = heap.allocate(links: 0, data: 498) }

  for number in reported + 1..=heap.collections {
    if heap.report(number) is some(report) { Console.print("  {report}") }
  }

  Console.print("  The ring still has {count_results(heap, ring)}.")
}

fn main() {
  var heap = Collector.new(100_000)
  ring = heap.push_root(none)
  serve_patron(edit heap, ring, results: 500, screens: 500)
  serve_patron(edit heap, ring, results: 6000, screens: 300)
  serve_patron(edit heap, ring, results: 200, screens: 900)
}
