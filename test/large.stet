// Fills a heap with one ring, to its last word, and checks the ring. The survivors outgrow every
// reserve on the way. Its argument is the heap's size in words, which is 64 MiB if it's left out.
import thinreserve { Collector, Words }

data Broken { what: Text }

// A cell has links to the next cell and to the first, and its number as data.
fn fill(edit heap: Collector, cells: Int, padding: Size) {
  first = heap.push_root(heap.allocate(links: 2, data: 1 + padding))
  last = heap.push_root(heap.root(first))
  for number in 1..cells {
    _ = heap.allocate(links: 0, data: 1)
    cell = heap.allocate(links: 2, data: 1 + padding)
    heap.data(cell)[0] = u32(number)
    heap.set_link(cell, 0, heap.root(first))
    heap.set_link(cell, 1, heap.root(first))
    heap.set_link(heap.root(last) else fail Broken { what: "a root" }, 0, cell)
    heap.set_root(last, cell)
  }
}

fn check_ring(heap: Collector, cells: Int) {
  var at = heap.root(0)
  for number in 0..cells {
    cell = at else fail Broken { what: "the link to cell {number}" }
    links_to_first = number == 0 or heap.is_same(heap.link(cell, 1), heap.root(0))
    if heap.data(cell)[0] != number or not links_to_first { fail Broken { what: "cell {number}" } }

    at = heap.link(cell, 0)
  }

  if not heap.is_same(at, heap.root(0)) { fail Broken { what: "the link that closes the ring" } }
}

fn main() {
  argument = if Env.args().first() is some(text) { text.to_int() } else { 1 << 24 }
  capacity = Words.of(argument else -1) else fail Broken { what: "the argument" }

  // A larger heap gets larger cells, so that the run stays short.
  padding = capacity >> 24
  cells = (capacity - 2) / (5 + padding)
  var heap = Collector.new(capacity)
  fill(edit heap, cells, padding)

  // One more object takes what's left, and then not even an empty one fits.
  rest = capacity - cells * (5 + padding)
  heap.push_root(heap.allocate(links: 0, data: rest - 2))
  is_full = {
    _ = heap.allocate(links: 0, data: 0)
    false
  } catch error {
    error.live == capacity
  }

  if not is_full { fail Broken { what: "the refusal" } }

  check_ring(heap, cells)
  Console.print(
    "{cells} cells survived {heap.collections} collections, {heap.fallbacks} by fallback"
  )
}
