// A reserve that can't hold the survivors is given up, until they fit again.
import thinreserve { Collector, OutOfMemory }
import ./helpers { make_object, refusal_of }

fn heap_with_root(size: Size) -> Collector {
  var heap = Collector.new(1000)
  heap.push_root(make_object(edit heap, size))
  heap
}

test "survivors that just fit in the reserve's room get all of it" {
  var heap = heap_with_root(401)
  expect heap.collect().next_reserve == 401 and heap.reserve() == 401
}

test "with one more word there's no reserve, but survival is measured and copies use free room" {
  var heap = heap_with_root(402)
  expect heap.collect().next_reserve == 0 and heap.reserve() == 0

  report = heap.collect()
  expect report.predicted == 527 and report.reserve == 0
  expect report.survived == 402 and report.copied == 402 and not report.fell_back()
}

test "a crowded heap collects only when it's full" {
  var heap = heap_with_root(600)
  for _ in 0..1000 { make_object(edit heap, 10) }
  expect heap.collections == 25 and heap.fallbacks == 25 and heap.reserve() == 0
}

test "the reserve returns at the first collection whose survivors fit" {
  var heap = heap_with_root(600)
  heap.collect()
  expect heap.reserve() == 0

  heap.set_root(0, make_object(edit heap, 100))
  expect heap.collect().copied == 100 and heap.reserve() == 495
}

test "a request that's granted takes from the reserve's room" {
  (request, reserve) = each((750, 100), (751, 0), (900, 0))
  var heap = heap_with_root(100)
  make_object(edit heap, 600)
  make_object(edit heap, request)
  expect heap.collections == 1 and heap.reserve() == reserve
}

test "a request that's refused takes nothing from the reserve's room" {
  var heap = heap_with_root(100)
  make_object(edit heap, 600)
  expect make_object(edit heap, 901) fails OutOfMemory { live: 100, .. }
  expect heap.collections == 1 and heap.reserve() == 140
}

test "a heap that's smaller than a header refuses even an empty object" {
  capacity = each(0, 1)
  var heap = Collector.new(capacity)
  expect refusal_of(edit heap, 2) == "no room for 2 words: 0 of the heap's {capacity} are live"
  expect "{try heap.report(1)}" == "#1: predicted 0, reserved 0, 0 of 0 survived, all copied"
}

test "a heap of two words holds just one empty object" {
  var heap = Collector.new(2)
  heap.push_root(heap.allocate(links: 0, data: 0))
  expect refusal_of(edit heap, 2) == "no room for 2 words: 2 of the heap's 2 are live"
  expect "{try heap.report(1)}"
    == "#1: predicted 0, reserved 0, 2 of 2 survived, fell back after copying 0"
}
