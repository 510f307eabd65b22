// A heap has to refuse the Refs of a heap with another id, as it does its own stale ones.
import sim
import tasks
import thinreserve { Collector, HeapId, Policy, Ref, Words }
import ./helpers { allocate_with_links, id_pairs }

test "one heap doesn't read another's Ref" {
  sim.allow_panics(2)
  var first = Collector.new(100, id: 1), second = Collector.new(100, id: 2)
  mine = first.allocate_from([], [111])
  theirs = second.allocate_from([], [222])

  expect tasks.isolated(() => first.is_same(mine, theirs)) fails tasks.StopReport { .. }
  expect first.is_current(mine) and not first.is_current(theirs)
  expect second.is_current(theirs) and not second.is_current(mine)
  expect tasks.isolated(() => first.data(mine)[0]) returns 111
  expect tasks.isolated(() => first.data(theirs)[0]) fails tasks.StopReport { .. }
}

// Any two of these hold the same object at the same address, so only the id tells their Refs apart.
fn heap_with_object(id: HeapId, collections: Int) -> (Collector, Ref) {
  var heap = Collector.new(1000, id: id)
  heap.push_root(heap.allocate_from([none], [7]) catch _ { panic("the object fits") })
  for _ in 0..collections { heap.collect() }
  object = heap.root(0) else panic("the root was set")
  (heap, object)
}

type Use =
  | link
  | link_count
  | data
  | push_root
  | set_root
  | link_from
  | link_to
  | same_first
  | same_second

fn use_ref(id: HeapId, collections: Int, use: Use, given: Ref) {
  (built, own) = heap_with_object(id, collections)
  var heap = built
  match use {
    :link => _ = heap.link(given, 0)
    :link_count => _ = heap.link_count(given)
    :data => _ = heap.data(given)[0]
    :push_root => heap.push_root(given)
    :set_root => heap.set_root(0, given)
    :link_from => heap.set_link(given, 0, own)
    :link_to => heap.set_link(own, 0, given)
    :same_first => _ = heap.is_same(given, own)
    :same_second => _ = heap.is_same(own, given)
  }
}

test "every call refuses a Ref from a heap with another id, even one that's gone" {
  sim.allow_panics(1)
  (id, other_id) = each(id_pairs)
  collections = each(0, 1)
  use = each(Use.all)
  (heap, mine) = heap_with_object(id, collections)
  theirs = heap_with_object(other_id, collections: each(0, 1)).1

  expect heap.is_current(mine) and not heap.is_current(theirs)
  expect tasks.isolated(() => use_ref(id, collections, use, mine)) succeeds
  expect tasks.isolated(() => use_ref(id, collections, use, theirs)) fails tasks.StopReport {
    reason: :panic,
    ..,
  }
}

fn allocate_in_heap(id: HeapId, collections: Int, must_collect: Bool, links: [Ref?]) {
  var heap = heap_with_object(id, collections).0
  allocate_with_links(edit heap, links, must_collect)
}

test "allocate_from refuses another id's Ref at any place among any number of links" {
  set_time_limit(120s)
  (id, other_id) = each(id_pairs)
  collections = each(0, 1)
  count = each(1, 3, 4, 300)
  must_collect = each(false, true)
  mine = heap_with_object(id, collections).1
  theirs = heap_with_object(other_id, collections: each(0, 1)).1

  links = List.filled(count, some(mine))
  expect tasks.isolated(() => allocate_in_heap(id, collections, must_collect, links)) succeeds
  sim.allow_panics(count)
  for at in 0..count {
    mixed = List.filled_by(count, index => some(if index == at { theirs } else { mine }))
    expect tasks.isolated(
      () => allocate_in_heap(id, collections, must_collect, mixed)
    ) fails tasks.StopReport { reason: :panic, .. }
  }
}

test "the id changes no reserve, report or capacity" (id: HeapId, policy: Policy, sizes: List<u8>) {
  var plain = Collector.new(1000, policy), numbered = Collector.new(1000, policy, id: id)
  for size in sizes {
    expect keep_latest(edit plain, size) == keep_latest(edit numbered, size)
    expect plain.reserve() == numbered.reserve() and plain.capacity() == numbered.capacity()
    expect plain.report(plain.collections) == numbered.report(numbered.collections)
  }
}

// Roots a new object in place of the last one, and returns how much of the heap is used.
fn keep_latest(edit heap: Collector, size: Size) -> Words {
  object = heap.allocate(links: 0, data: size)
  heap.truncate_roots(0)
  heap.push_root(object)
  heap.used
}
