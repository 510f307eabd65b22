// A least reserve takes the place of a prediction and margin that come to less.
import thinreserve { Collector, OutOfMemory, Policy, Report, Words }
import ./helpers { churn_until_collected, make_object, root_list }

fn new_heap(least_reserve: Words, capacity: Words = 1000) -> Collector {
  Collector.new(capacity, Policy { least_reserve })
}

// Collects this many times, and returns the reserve after each.
fn reserves_after(edit heap: Collector, collections: Int) -> ignorable List<Words> {
  var reserves = List<Words>()
  for _ in 0..collections {
    heap.collect()
    reserves.push(heap.reserve())
  }

  reserves
}

// A heap that has collected five times with just 20 words live.
fn idle_heap(least_reserve: Words) -> Collector {
  var heap = new_heap(least_reserve)
  heap.push_root(make_object(edit heap, 20))
  reserves = reserves_after(edit heap, 5)
  if least_reserve > 0 { expect reserves.all(reserve => reserve == least_reserve) }
  heap
}

test "a new heap has its least reserve, and predicts for the space that's left" {
  var heap = new_heap(400)
  expect heap.reserve() == 400
  for _ in 0..60 { _ = heap.allocate(links: 0, data: 8) }
  expect heap.collections == 0

  _ = heap.allocate(links: 0, data: 8)
  expect "{try heap.report(1)}" == "#1: predicted 150, reserved 400, 0 of 600 survived, all copied"
  expect heap.reserve() == 400
  expect heap.collect() is Report { predicted: 0, reserve: 400, .. }
}

test "a larger prediction is left alone, and the reserve shrinks to the least" {
  var heap = new_heap(100)
  expect heap.reserve() == 238
  expect heap.collect() is Report { predicted: 190, reserve: 238, next_reserve: 100, .. }
  expect reserves_after(edit heap, 10) == List.filled(10, 100)
  expect new_heap(239).reserve() == 239
}

test "a search that fits the least reserve is copied, and the reserve then rises and falls" {
  var heap = idle_heap(200)
  root_list(edit heap, 18)
  expect "{churn_until_collected(edit heap)}"
    == "#6: predicted 20, reserved 200, 200 of 800 survived, all copied"
  expect heap.reserve() == 250

  heap.pop_root()
  expect reserves_after(edit heap, 4) == [238, 238, 238, 200]
}

test "with no least reserve, the same search falls back" {
  var heap = idle_heap(0)
  root_list(edit heap, 18)
  report = churn_until_collected(edit heap)
  expect report.number == 6 and report.reserve == 25 and report.fell_back()
}

test "a search that outgrows the least reserve falls back, and survives intact" {
  var heap = idle_heap(200)
  heap.data(try heap.root(0)).fill(99)
  root_list(edit heap, 30)
  report = churn_until_collected(edit heap)
  expect report.number == 6 and report.fell_back() and report.survived == 320
  expect heap.reserve() == 400

  expect heap.data(try heap.root(0)) == [99; 18]
  var next = heap.root(1)
  for number in reverse 0..30 {
    cell = try next
    expect heap.data(cell) == [u32(number); 7]
    next = heap.link(cell, 0)
  }

  expect next is none
}

test "the least reserve stops at half of the heap, and the prediction is for the other half" {
  var heap = new_heap(each(500, 501, 1000, 0xffff_ffff))
  expect heap.reserve() == 500
  expect churn_until_collected(edit heap) is Report { predicted: 125, reserve: 500, .. }
  expect reserves_after(edit heap, 6) == List.filled(6, 500)
}

test "the least reserve stops at its share of the free space" {
  (max_share_percent, first, later) = each((30, 300, 270), (0, 0, 0))
  var heap = Collector.new(1000, Policy { max_share_percent, least_reserve: 400 })
  expect heap.reserve() == first
  heap.push_root(make_object(edit heap, 100))
  expect heap.collect().next_reserve == later
}

test "the least reserve gives way to a request, and returns at the next collection" {
  (request, reserve) = each((300, 400), (600, 201), (750, 100), (751, 0), (900, 0))
  var heap = new_heap(400)
  heap.push_root(make_object(edit heap, 100))
  _ = heap.allocate(links: 0, data: 498)
  _ = heap.allocate(links: 0, data: request - 2)
  expect heap.collections == 1 and heap.reserve() == reserve
  expect heap.collect().next_reserve == 400
}

test "a crowded heap has no reserve, and gets the least back once its survivors fit" {
  var heap = new_heap(450)
  heap.push_root(make_object(edit heap, 402))
  expect heap.collect().next_reserve == 0

  // For three more collections, the forecast remembers that 402 of 550 words survived.
  heap.pop_root()
  expect reserves_after(edit heap, 5) == [477, 477, 477, 450, 450]
}

test "the least reserve is set aside after a refused request, or a slide for many links" {
  var heap = idle_heap(200)
  expect heap.allocate(links: 0, data: 979) fails OutOfMemory { live: 20, .. }
  expect heap.collections == 6 and heap.reserve() == 200

  _ = heap.allocate(links: 0, data: 698)
  _ = heap.allocate_from(List.filled(257, heap.root(0)), [])
  expect heap.report(7) is some(Report { survived: 20, copied: 0, next_reserve: 200, .. })
}

test "a long idle spell doesn't wear the least reserve down" {
  var heap = idle_heap(400)
  for _ in 0..2000 {
    expect churn_until_collected(edit heap).next_reserve == 400
    expect heap.collect().next_reserve == 400
  }
}
