import sim
import tasks

test "a new object has no links set, and its data is zero" {
  var heap = Collector.new(100)
  object = heap.allocate(links: 2, data: 3)
  expect heap.link_count(object) == 2
  expect heap.link(object, 0) is none and heap.link(object, 1) is none
  expect heap.data(object) == [0, 0, 0]
  expect heap.used == 7
}

test "links and data are kept apart" {
  var heap = Collector.new(100)
  first = heap.allocate(links: 1, data: 2)
  second = heap.allocate(links: 1, data: 1)
  heap.set_link(first, 0, second)
  heap.data(first).fill(7)
  heap.data(second)[0] = 9
  expect heap.is_same(heap.link(first, 0), second) and heap.link(second, 0) is none
  expect heap.data(first) == [7, 7] and heap.data(second) == [9]
}

test "the roots are a stack" {
  var heap = Collector.new(100)
  object = heap.allocate(links: 0, data: 0)
  expect heap.push_root(none) == 0
  expect heap.push_root(object) == 1
  heap.set_root(0, object)
  expect heap.is_same(heap.pop_root(), object)
  expect heap.root_count() == 1 and heap.is_same(heap.root(0), object)
  heap.truncate_roots(0)
  expect heap.root_count() == 0
}

test "one object can fill the whole heap" {
  var heap = Collector.new(100)
  heap.push_root(heap.allocate(links: 8, data: 90))
  expect heap.allocate(links: 0, data: 0) fails OutOfMemory {
    requested: 2,
    live: 100,
    capacity: 100,
  }
}

test "a collection keeps a cycle that a root reaches, and frees one that none does" {
  var heap = Collector.new(100)
  garbage = heap.allocate(links: 1, data: 5)
  heap.set_link(garbage, 0, garbage)
  kept = heap.allocate(links: 1, data: 1)
  heap.set_link(kept, 0, kept)
  heap.data(kept)[0] = 42
  heap.push_root(kept)

  heap.collect()

  moved = heap.root(0) else panic("the root was set")
  expect heap.used == 4 and heap.is_same(heap.link(moved, 0), moved) and heap.data(moved) == [42]
  expect heap.is_current(moved) and not heap.is_current(kept)
}

test "an object in reused memory is blank" {
  var heap = Collector.new(100)
  for _ in 0..100 {
    object = heap.allocate(links: 1, data: 2)
    expect heap.link(object, 0) is none and heap.data(object) == [0, 0]
    heap.set_link(object, 0, object)
    heap.data(object).fill(9)
  }
}

test "an object's links survive the collection that makes room for it" {
  var heap = Collector.new(20)
  _ = heap.allocate(links: 0, data: 8)
  item = heap.allocate_from([], [7])
  pair = heap.allocate_from([item, none], [1, 2])

  expect heap.collections == 1 and heap.root_count() == 0
  expect heap.data(try heap.link(pair, 0)) == [7] and heap.link(pair, 1) is none
  expect heap.data(pair) == [1, 2]
}

test "a request of any size is refused without harm" {
  var heap = Collector.new(20)
  heap.push_root(heap.allocate_from([], [7]))
  size = each(16, 1 << 32, 1 << 55)
  expect heap.allocate(links: size, data: size) fails OutOfMemory { live: 3, .. }
  expect heap.data(try heap.root(0)) == [7]
  expect heap.allocate(links: 0, data: 15) succeeds
}

test "a refusal makes every Ref stale, even if the request is larger than the heap" {
  var heap = Collector.new(20)
  object = heap.allocate_from([], [7])
  heap.push_root(object)
  expect heap.allocate(links: 0, data: each(16, 5000)) fails OutOfMemory { .. }
  expect heap.collections == 1 and not heap.is_current(object)
}

expect "{OutOfMemory { requested: 9, live: 95, capacity: 100 }}"
  == "no room for 9 words: 95 of the heap's 100 are live"

test "an object of any shape is written exactly, even at the very end of a dirty heap" {
  link_count = each(0..7)
  data = List.filled_by(each(0..36), index => u32(100 + index))
  var heap = Collector.new(6 + object_size(link_count, data.size), Policy { max_share_percent: 0 })
  heap.data(heap.allocate(0, heap.capacity() - 2)).fill(9)
  heap.collect()
  for label in 0..2 { heap.push_root(heap.allocate_from([], [u32(label)])) }
  heap.push_root(none)

  links = List.filled_by(link_count, index => heap.root(index % 3))
  full = heap.allocate_from(links, data)
  expect heap.link_count(full) == link_count
  for index, target in links { expect heap.is_same(heap.link(full, index), target) }
  expect heap.data(full) == data and heap.data(try heap.root(1)) == [1]

  blank = heap.allocate(link_count, data.size)
  for index in 0..link_count { expect heap.link(blank, index) is none }
  expect heap.data(blank) == List.filled(data.size, u32(0))
}

// Makes a heap whose collections have already covered this many words, and collects 10 more.
fn collect_when_old(id: HeapId, covered: Int) -> (Collector, Ref) {
  var heap = Collector.new(100, id: id)
  heap.origin += covered
  heap.push_root(heap.allocate(links: 0, data: 6) catch _ { panic("the object fits") })
  heap.collect()
  object = heap.root(0) else panic("the root was set")
  (heap, object)
}

test "a heap lasts for about 2^55 words, and then panics before it reaches the next id's Refs" {
  sim.allow_panics(1)
  id = each(0, 3, 254, 255)
  lifetime = (1 << 55) - (1 << 32)
  (oldest, last) = collect_when_old(id, lifetime - 10)
  var next = Collector.new(100, id: (id + 1) % 256)
  first = next.allocate(links: 0, data: 6)

  expect oldest.is_current(last) and oldest.data(last).size == 6
  expect not oldest.is_current(first) and not next.is_current(last)
  expect tasks.isolated(() => collect_when_old(id, lifetime - 9).1) fails tasks.StopReport {
    reason: :panic,
    ..,
  }
}
