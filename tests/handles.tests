// What a program sees of its handles. Unless a test says otherwise, its heap has 1000 words.
import sim
import tasks
import thinreserve { Collector, Handle, HeapId, Ref }

// An object of this size, whose data is all one label.
fn Collector.labeled(edit self, size: Size, label: u32, links: Size = 0) -> Ref {
  object = @allocate(links, size - 2 - links) catch _ { panic("the object fits") }
  @data(object).fill(label)
  object
}

// The label of a handle's object, if it has one and that's intact.
fn Collector.label(self, handle: Handle) -> u32? {
  data = @data(try @target(handle))
  if data.all(word => word == data[0]) { data[0] } else { none }
}

type Use = read | read_tag | release

fn Collector.use_handle(edit self, handle: Handle, use: Use) {
  match use {
    :read => _ = @target(handle)
    :read_tag => _ = @tag(handle)
    :release => @release(handle)
  }
}

// Makes three strong handles and releases the second. After a collection, it makes and releases
// this many more. If there were any, it makes one more and keeps it.
fn release_second(more: Int) -> (Collector, List<Handle>) {
  var heap = Collector.new(1000), made = List<Handle>()
  for label in u32(1)..=3 {
    made.push(heap.make_handle(heap.labeled(100, label), tag: label))
  }

  expect heap.root_count() == 0

  heap.release(made[1])
  heap.truncate_roots(0)
  report = heap.collect()
  expect report.survived == 200 and heap.handle_count() == 2

  object = heap.target(made[0]) else panic("a strong handle lost its object")
  for _ in 0..more { heap.release(heap.make_handle(object, tag: 2)) }
  if more > 0 { _ = heap.make_handle(object, tag: 2) }
  (heap, made)
}

fn use_after_release(more: Int, which: Int, use: Use) {
  var (heap, made) = release_second(more)
  heap.use_handle(made[which], use)
}

test "strong handles keep their objects with no roots, and a released one stays invalid" {
  more = each(0, 1_000_000)
  (heap, made) = release_second(more)
  expect made.map(handle => heap.is_valid(handle)) == [true, false, true]
  expect heap.label(made[0]) == 1 and heap.label(made[2]) == 3 and heap.tag(made[2]) == 3
  expect heap.handle_count() == 2 + Int(more > 0) and heap.collections == 1
}

test "every call on a released handle panics, however many have been made since" {
  set_time_limit(120s)
  sim.allow_panics(1)
  (more, use) = (each(0, 1_000_000), each(Use.all))
  expect tasks.isolated(() => use_after_release(min(more, 1), which: 0, use)) succeeds
  expect tasks.isolated(() => use_after_release(more, which: 1, use)) fails tasks.StopReport {
    reason: :panic,
    ..,
  }
}

test "each handle is a new one, and can be a map's key" {
  var heap = Collector.new(1000), numbers = Map<Handle, Int>()
  object = heap.labeled(10, 1)
  for number in 0..5 {
    numbers[heap.make_handle(object, tag: u32.max_value())] = number
  }

  expect heap.used == 10 and heap.capacity() == 1000 and numbers.size == 5

  expect heap.collect().survived == 10
  first = numbers.keys()[0]
  for handle, number in numbers {
    expect (handle == first) == (number == 0) and heap.target(handle) == heap.target(first)
    expect heap.tag(handle) == u32.max_value()
  }
}

test "the stack of roots never touches a strong handle" {
  var heap = Collector.new(1000)
  heap.push_root(heap.labeled(10, 1))
  handle = heap.make_handle(heap.labeled(10, 2), tag: 0)
  expect heap.push_root(heap.labeled(10, 3)) == 1

  expect heap.collect().survived == 30 and heap.root_count() == 2
  expect heap.data(try heap.pop_root())[0] == 3 and heap.data(try heap.pop_root())[0] == 1
  expect heap.collect().survived == 10 and heap.label(handle) == 2
}

test "many strong handles and roots outlast a collection for any number of links" {
  count = each(0, 256, 257)
  var heap = Collector.new(4000), made = List<Handle>()
  for label in u32(0)..300 {
    made.push(heap.make_handle(heap.labeled(3, label), tag: label))
    heap.push_root(heap.labeled(3, 1000 + label))
  }

  item = heap.labeled(heap.capacity() - heap.reserve() - heap.used - 1000, 7)
  _ = heap.labeled(1000, 0)
  wide = heap.allocate_from(List.filled(count, some(item)), [])
  expect heap.collections == 1
  for index in 0..count { expect heap.data(try heap.link(wide, index))[0] == 7 }
  for label, handle in made {
    expect heap.label(handle) == u32(label) and heap.data(try heap.root(label))[0] == 1000 + label
  }
}

// Any two of these differ only by their id.
fn heap_with_handle(id: HeapId) -> (Collector, Ref, Handle) {
  var heap = Collector.new(1000, id: id)
  object = heap.labeled(10, 1)
  handle = heap.make_handle(object, tag: 7)
  (heap, object, handle)
}

fn use_in_heap(id: HeapId, handle: Handle, use: Use) {
  var heap = heap_with_handle(id).0
  heap.use_handle(handle, use)
}

const id_pairs: List<(HeapId, HeapId)> = [(1, 2), (2, 1), (0, 255), (255, 0)]

test "every call refuses a handle from a heap with another id" {
  sim.allow_panics(1)
  (id, other_id) = each(id_pairs)
  use = each(Use.all)
  (heap, _, mine) = heap_with_handle(id)
  theirs = heap_with_handle(other_id).2

  expect mine != theirs and heap.is_valid(mine) and not heap.is_valid(theirs)
  expect not Collector.new(1000, id: id).is_valid(theirs)
  expect tasks.isolated(() => use_in_heap(id, mine, use)) succeeds
  expect tasks.isolated(() => use_in_heap(id, theirs, use)) fails tasks.StopReport {
    reason: :panic,
    ..,
  }
}

fn make_in_heap(id: HeapId, collections: Int, object: Ref) {
  var heap = heap_with_handle(id).0
  for _ in 0..collections { heap.collect() }
  _ = heap.make_handle(object, tag: 7)
}

test "making a handle from a stale Ref, or another id's, panics" {
  sim.allow_panics(2)
  (id, other_id) = each(id_pairs)
  (mine, theirs) = (heap_with_handle(id).1, heap_with_handle(other_id).1)

  expect tasks.isolated(() => make_in_heap(id, collections: 0, mine)) succeeds
  for (collections, object) in [(0, theirs), (1, mine)] {
    expect tasks.isolated(() => make_in_heap(id, collections, object)) fails tasks.StopReport {
      reason: :panic,
      ..,
    }
  }
}
