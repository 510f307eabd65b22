// What a program sees of its handles. Unless a test says otherwise, its heap has 1000 words.
import random
import sim
import tasks
import thinreserve { Collector, Handle, HeapId, OutOfMemory, Ref }
import ./helpers { id_pairs, make_object }

// The label of a handle's object, if it has one and that's intact.
fn Collector.label(self, handle: Handle) -> u32? {
  data = @data(try @target(handle))
  if data.all(word => word == data[0]) { data[0] } else { none }
}

// Takes all the cleared handles, and returns their tags in order.
fn Collector.take_tags(edit self) -> List<u32> {
  var tags = List<u32>()
  while @take_cleared() is some(handle) { tags.push(@tag(handle)) }
  tags.sorted()
}

type Use = read | read_tag | turn_strong | turn_weak | release

fn Collector.use_handle(edit self, handle: Handle, use: Use) {
  match use {
    :read => _ = @target(handle)
    :read_tag => _ = @tag(handle)
    :turn_strong => @set_strength(handle, :strong)
    :turn_weak => @set_strength(handle, :weak)
    :release => @release(handle)
  }
}

// Makes three strong handles and releases the second. After a collection, it makes and releases
// this many more. If there were any, it makes one more and keeps it.
fn release_second(more: Int) -> (Collector, List<Handle>) {
  var heap = Collector.new(1000), made = List<Handle>()
  for label in u32(1)..=3 {
    made.push(heap.make_handle(make_object(edit heap, 100, label), :strong, tag: label))
  }

  expect heap.root_count() == 0

  heap.release(made[1])
  heap.truncate_roots(0)
  report = heap.collect()
  expect report.survived == 200 and report.cleared == 0 and heap.handle_count() == 2

  object = heap.target(made[0]) else panic("a strong handle lost its object")
  for _ in 0..more { heap.release(heap.make_handle(object, :strong, tag: 2)) }
  if more > 0 { _ = heap.make_handle(object, :strong, tag: 2) }
  (heap, made)
}

fn use_after_release(more: Int, which: Int, use: Use) {
  var (heap, made) = release_second(more)
  heap.use_handle(made[which], use)
}

test "strong handles keep their objects with no roots, and a released one stays invalid" {
  more = each(0, 1_000_000)
  (heap, made) = release_second(more)
  expect made.map(handle => heap.is_valid(handle)) == [true, false, true]
  expect heap.label(made[0]) == 1 and heap.label(made[2]) == 3 and heap.tag(made[2]) == 3
  expect heap.handle_count() == 2 + Int(more > 0) and heap.collections == 1
}

test "every call on a released handle panics, however many have been made since" {
  set_time_limit(120s)
  sim.allow_panics(1)
  (more, use) = (each(0, 1_000_000), each(Use.all))
  expect tasks.isolated(() => use_after_release(min(more, 1), which: 0, use)) succeeds
  expect tasks.isolated(() => use_after_release(more, which: 1, use)) fails tasks.StopReport {
    reason: :panic,
    ..,
  }
}

test "each handle is a new one, and can be a map's key" {
  var heap = Collector.new(1000), numbers = Map<Handle, Int>()
  object = make_object(edit heap, 10, 1)
  for number in 0..5 {
    numbers[heap.make_handle(object, :strong, tag: u32.max_value())] = number
  }

  expect heap.used == 10 and heap.capacity() == 1000 and numbers.size == 5

  expect heap.collect().survived == 10
  first = numbers.keys()[0]
  for handle, number in numbers {
    expect (handle == first) == (number == 0)
    expect heap.is_same(heap.target(handle), heap.target(first))
    expect heap.tag(handle) == u32.max_value()
  }
}

test "the stack of roots never touches a strong handle" {
  var heap = Collector.new(1000)
  heap.push_root(make_object(edit heap, 10, 1))
  handle = heap.make_handle(make_object(edit heap, 10, 2), :strong, tag: 0)
  expect heap.push_root(make_object(edit heap, 10, 3)) == 1

  expect heap.collect().survived == 30 and heap.root_count() == 2
  expect heap.data(try heap.pop_root())[0] == 3 and heap.data(try heap.pop_root())[0] == 1
  expect heap.collect().survived == 10 and heap.label(handle) == 2
}

test "many strong handles and roots outlast a collection for any number of links" {
  count = each(0, 256, 257)
  var heap = Collector.new(4000), made = List<Handle>()
  for label in u32(0)..300 {
    made.push(heap.make_handle(make_object(edit heap, 3, label), :strong, tag: label))
    heap.push_root(make_object(edit heap, 3, 1000 + label))
  }

  item = make_object(edit heap, heap.capacity() - heap.reserve() - heap.used - 1000, 7)
  make_object(edit heap, 1000, 0)
  wide = heap.allocate_from(List.filled(count, some(item)), [])
  expect heap.collections == 1
  for index in 0..count { expect heap.data(try heap.link(wide, index))[0] == 7 }
  for label, handle in made {
    expect heap.label(handle) == u32(label) and heap.data(try heap.root(label))[0] == 1000 + label
  }
}

test "a weak handle is cleared by the first collection that its object doesn't survive" {
  var heap = Collector.new(1000)
  objects = List.filled_by(4, index => make_object(edit heap, 10, u32(index), links: 2))
  made = List.filled_by(4, index => heap.make_handle(objects[index], :weak, tag: u32(index + 1)))
  heap.push_root(objects[0])
  for (from, index, to) in [(0, 0, 1), (2, 0, 3), (3, 0, 2), (2, 1, 0)] {
    heap.set_link(objects[from], index, objects[to])
  }

  first = heap.collect()
  root = try heap.root(0)
  expect first.survived == 20 and first.cleared == 2
  for index, target in [root, heap.link(root, 0), none, none] {
    expect heap.is_same(heap.target(made[index]), target)
  }

  expect "{first}"
    == "#1: predicted 190, reserved 238, 20 of 40 survived, all copied, cleared 2 handles"
  expect heap.take_tags() == [3, 4]

  heap.pop_root()
  expect heap.collect().cleared == 2
  expect heap.collect().cleared == 0
  heap.release(made[0])
  expect heap.take_tags() == [2] and heap.handle_count() == 3
}

test "weak handles follow a ring that's half copied, and those among it are cleared" {
  var heap = Collector.new(1000), ring = List<Handle>(), others = List<Handle>()
  for label in u32(0)..70 {
    handle = heap.make_handle(make_object(edit heap, 10, label, links: 1), :weak, tag: label)
    if label % 7 == 3 { others.push(handle) } else { ring.push(handle) }
  }

  for index, handle in ring {
    heap.set_link(try heap.target(handle), 0, heap.target(ring[(index + 1) % 60]))
  }

  start = each(0, 45)
  object = try heap.target(ring[start])
  strong = if each(false, true) { some(heap.make_handle(object, :strong, tag: 0)) } else { none }
  if strong is none { heap.push_root(object) }

  report = heap.collect()
  expect report.fell_back() and report.copied == 300
  expect report.survived == 600 and report.cleared == 10
  expect others.all(handle => heap.target(handle) is none)

  var at = if strong is some(handle) { heap.target(handle) } else { heap.root(0) }
  for step in 0..=60 {
    handle = ring[(start + step) % 60]
    expect heap.is_same(heap.target(handle), at) and heap.label(handle) == heap.tag(handle)
    at = heap.link(try at, 0)
  }
}

test "turning a handle weak frees its object's room, and a cleared handle stays cleared" {
  var heap = Collector.new(1000)
  handle = heap.make_handle(make_object(edit heap, 600, 1), :strong, tag: 0)
  expect heap.allocate(links: 0, data: 498) fails OutOfMemory { requested: 500, live: 600, .. }

  heap.set_strength(handle, :weak)
  expect heap.label(handle) == 1
  expect heap.allocate(links: 0, data: 498) succeeds
  report = try heap.report(2)
  expect report.cleared == 1 and "{report}".ends_with("all copied, cleared 1 handle")

  heap.set_strength(handle, :strong)
  expect heap.target(handle) is none
  expect heap.collect().cleared == 0 and heap.target(handle) is none
  expect heap.take_cleared() == handle
  expect heap.take_cleared() is none

  heap.set_strength(handle, :weak)
  expect heap.collect().cleared == 0 and heap.take_cleared() is none and heap.is_valid(handle)
}

test "until it's cleared, a weak handle's object can be kept again, with all that it links to" {
  var heap = Collector.new(1000)
  x = make_object(edit heap, 10, 1, links: 1)
  heap.set_link(x, 0, make_object(edit heap, 10, 2))
  handle = heap.make_handle(x, :weak, tag: 0)
  if each(false, true) {
    heap.set_strength(handle, :strong)
  } else {
    heap.push_root(heap.target(handle))
  }

  report = heap.collect()
  expect report.survived == 20 and report.cleared == 0 and heap.label(handle) == 1
  expect heap.data(try heap.link(try heap.target(handle), 0)) == List.filled(8, u32(2))
}

// Makes objects of 10 and 740 words, which have only weak handles.
fn small_and_large() -> (Collector, Handle, Handle) {
  var heap = Collector.new(1000)
  small = heap.make_handle(make_object(edit heap, 10, 1), :weak, tag: 0)
  large = heap.make_handle(make_object(edit heap, 740, 2), :weak, tag: 0)
  (heap, small, large)
}

test "a new object's links keep a weak handle's object through the collection that they cause" {
  count = each(20, 300)
  var (heap, small, large) = small_and_large()
  wide = heap.allocate_from(List.filled(count, heap.target(small)), [])

  report = try heap.report(1)
  expect report.survived == 10 and report.cleared == 1 and report.fell_back() == (count == 300)
  expect heap.target(large) is none and heap.label(small) == 1
  for index in 0..count {
    expect heap.is_same(heap.link(wide, index), heap.target(small))
  }
}

test "they keep it even if the allocation fails, but only for that collection" {
  count = each(20, 300)
  var (heap, small, large) = small_and_large()
  (links, data) = (List.filled(count, heap.target(small)), List.filled(989 - count, u32(0)))
  expect heap.allocate_from(links, data) fails OutOfMemory { requested: 991, live: 10, .. }
  expect heap.target(large) is none and heap.label(small) == 1

  expect heap.collect().cleared == 1 and heap.target(small) is none
}

// An index from record number to record, which keeps no record alive.
type Index { heap: Collector, handles: Map<u32, Handle> = Map() }

fn Index.look_up(edit self, number: u32) -> Ref {
  if @handles.get(number) is some(handle) {
    return @heap.target(handle) else panic("the cleared handles were dropped")
  }

  record = make_object(edit @heap, 50, number)
  @handles[number] = @heap.make_handle(record, :weak, tag: number)
  record
}

fn Index.drop_cleared(edit self) {
  while @heap.take_cleared() is some(handle) {
    expect @handles.swap_remove(@heap.tag(handle)) == handle
    @heap.release(handle)
  }
}

test "an index of weak handles serves a million lookups, and keeps just the rooted records" {
  set_time_limit(120s)
  var index = Index { heap: Collector.new(1_000_000) }, rng = random.new(1), latest = [u32(0); 20]
  for _ in latest { index.heap.push_root(none) }
  for lookup in 0..1_000_000 {
    number = u32(rng.below(100_000))
    record = index.look_up(number)
    expect index.heap.data(record) == [number; 48]
    index.heap.set_root(lookup % 20, record)
    latest[lookup % 20] = number
    index.drop_cleared()
  }

  index.heap.collect()
  index.drop_cleared()
  expect Set.of(index.handles.keys()) == Set.of(latest)
  expect index.heap.handle_count() == index.handles.size
  for root, number in latest {
    record = index.look_up(number)
    expect index.heap.is_same(index.heap.root(root), record)
  }
}

// Any two of these differ only by their id.
fn heap_with_handle(id: HeapId) -> (Collector, Ref, Handle) {
  var heap = Collector.new(1000, id: id)
  object = make_object(edit heap, 10, 1)
  handle = heap.make_handle(object, :strong, tag: 7)
  (heap, object, handle)
}

fn use_in_heap(id: HeapId, handle: Handle, use: Use) {
  var heap = heap_with_handle(id).0
  heap.use_handle(handle, use)
}

test "every call refuses a handle from a heap with another id" {
  sim.allow_panics(1)
  (id, other_id) = each(id_pairs)
  use = each(Use.all)
  (heap, _, mine) = heap_with_handle(id)
  theirs = heap_with_handle(other_id).2

  expect mine != theirs and heap.is_valid(mine) and not heap.is_valid(theirs)
  expect not Collector.new(1000, id: id).is_valid(theirs)
  expect tasks.isolated(() => use_in_heap(id, mine, use)) succeeds
  expect tasks.isolated(() => use_in_heap(id, theirs, use)) fails tasks.StopReport {
    reason: :panic,
    ..,
  }
}

fn make_in_heap(id: HeapId, collections: Int, object: Ref) {
  var heap = heap_with_handle(id).0
  for _ in 0..collections { heap.collect() }
  _ = heap.make_handle(object, :strong, tag: 7)
}

test "making a handle from a stale Ref, or another id's, panics" {
  sim.allow_panics(2)
  (id, other_id) = each(id_pairs)
  (mine, theirs) = (heap_with_handle(id).1, heap_with_handle(other_id).1)

  expect tasks.isolated(() => make_in_heap(id, collections: 0, mine)) succeeds
  for (collections, object) in [(0, theirs), (1, mine)] {
    expect tasks.isolated(() => make_in_heap(id, collections, object)) fails tasks.StopReport {
      reason: :panic,
      ..,
    }
  }
}

test "a collection for 256 links copies and one for 257 slides, and both keep the same objects" {
  (count, how, used) = each((256, "all copied", 288), (257, "fell back after copying 0", 289))
  var heap = Collector.new(1000)
  make_object(edit heap, 700)
  root = heap.push_root(make_object(edit heap, 10, 1))
  strong = heap.make_handle(make_object(edit heap, 10, 2), :strong, tag: 0)
  linked = heap.make_handle(make_object(edit heap, 10, 3), :weak, tag: 0)
  dead = heap.make_handle(make_object(edit heap, 10, 4), :weak, tag: 0)
  wide = heap.allocate_from(List.filled(count, heap.target(linked)), [])

  expect "{try heap.report(1)}"
    == "#1: predicted 190, reserved 238, 30 of 740 survived, {how}, cleared 1 handle"
  expect heap.used == used and heap.data(try heap.root(root)) == [1; 8]
  expect heap.label(strong) == 2 and heap.label(linked) == 3
  for index in 0..count {
    expect heap.is_same(heap.link(wide, index), heap.target(linked))
  }

  expect heap.take_cleared() == dead
  expect heap.take_cleared() is none
}
