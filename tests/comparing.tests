// No comparison may say that one object is two, or that two are one. test/comparing.sh has the ways
// of comparing that don't build.
import sim
import tasks
import thinreserve { Collector, Ref, RefSet }
import ./helpers { make_object, refusal_of }

// Root 0 has a ring of 10 objects of 10 words. Each links to the next, and then to the one before.
fn heap_with_ring() -> Collector {
  var heap = Collector.new(1000)
  ring = List.filled_by(10, _ => heap.allocate(links: 2, data: 6) catch _ { panic("it fits") })
  for index, object in ring {
    heap.set_link(object, 0, ring[(index + 1) % 10])
    heap.set_link(object, 1, ring[(index + 9) % 10])
  }

  heap.push_root(ring[0])
  heap
}

// Where a walk keeps the object that it began with.
type Keeper = plain_ref | root | strong_handle | weak_handle

// Makes an unrooted object at each step. Returns the first step that's back at the start, if any,
// and the number of collections.
fn walk(steps: Int, garbage: Size, keeper: Keeper, is_start_first: Bool) -> (Int?, Int) {
  var heap = heap_with_ring()
  first = heap.root(0) else panic("the root was set")
  root = heap.push_root(if keeper is :root { first } else { none })
  handle = heap.make_handle(first, if keeper is :strong_handle { :strong } else { :weak }, tag: 0)
  for step in 1..=steps {
    _ = heap.allocate(links: 0, data: garbage - 2)
    at = heap.link(heap.root(0) else panic("the root was set"), 0)
    heap.set_root(0, at)
    start: Ref? = match keeper {
      :plain_ref => first
      :root => heap.root(root)
      :strong_handle | :weak_handle => heap.target(handle)
    }

    is_back = if is_start_first { heap.is_same(start, at) } else { heap.is_same(at, start) }
    if is_back { return (step, heap.collections) }
  }

  (none, heap.collections)
}

test "a walk round a ring gets back to its first Ref, if nothing collects" {
  expect walk(20, garbage: 10, :plain_ref, each(false, true)) == (10, 0)
}

test "a walk's first comparison after a collection panics, if it kept its start as a Ref" {
  sim.allow_panics(1)
  is_start_first = each(false, true)
  expect walk(6, garbage: 100, :plain_ref, is_start_first) == (none, 0)
  expect walk(7, garbage: 100, :root, is_start_first) == (none, 1)
  expect tasks.isolated(
    () => walk(7, garbage: 100, :plain_ref, is_start_first)
  ) fails tasks.StopReport { reason: :panic, .. }
}

test "a walk gets back to a start that's kept in a root or a handle, across a collection" {
  keeper = each(Keeper.root, :strong_handle, :weak_handle)
  expect walk(20, garbage: 100, keeper, each(false, true)) == (10, 1)
}

test "objects with the same contents are told apart, and another heap's is refused" {
  sim.allow_panics(2)
  var heap = Collector.new(1000, id: 1), other = Collector.new(1000, id: 2)
  mine = heap.allocate_from([], [111])
  theirs = other.allocate_from([], [111])
  (first, second) = each((mine, theirs), (theirs, mine))
  expect tasks.isolated(() => heap.is_same(first, second)) fails tasks.StopReport { .. }
  expect tasks.isolated(() => other.is_same(first, second)) fails tasks.StopReport { .. }

  twin = heap.allocate_from([], [111])
  expect not heap.is_same(mine, twin) and not heap.is_same(twin, mine)
  for object in [mine, twin] {
    root = heap.push_root(object)
    expect heap.is_same(object, heap.root(root))
    expect not heap.is_same(object, none) and not heap.is_same(none, object)
  }

  expect heap.is_same(none, none) and heap.collections == 0
}

// Follows every link from root 0.
fn visit_all(heap: Collector) -> RefSet {
  var visited = RefSet.new(heap), waiting: List<Ref?> = [heap.root(0)]
  while waiting.pop() is some(link) {
    object = link else continue
    if not visited.add(heap, object) { continue }
    for index in 0..heap.link_count(object) { waiting.push(heap.link(object, index)) }
  }

  visited
}

test "a set of visited objects has each of a ring's once, and so does a new one after collecting" {
  var heap = heap_with_ring()
  expect visit_all(heap).size() == 10
  heap.collect()
  visited = visit_all(heap)
  expect visited.size() == 10 and visited.has(heap, try heap.root(0))

  unvisited = heap.allocate(links: 2, data: 6)
  expect not visited.has(heap, unvisited) and heap.collections == 1
}

type SetMistake = stale_set | stale_object | foreign_set | foreign_object

// The root's object has the same address in both heaps, before and after collecting.
fn use_set(mistake: SetMistake?, is_adding: Bool) {
  var heap = heap_with_ring(), other = Collector.new(1000, id: 1)
  foreign = other.allocate(links: 2, data: 6)
  stale = heap.root(0) else panic("the root was set")
  stale_set = visit_all(heap)
  heap.collect()

  var set = match mistake {
    some(:stale_set) => stale_set
    some(:foreign_set) => RefSet.new(other)
    else => visit_all(heap)
  }

  object = match mistake {
    some(:stale_object) => stale
    some(:foreign_object) => foreign
    else => heap.root(0) else panic("the root was set")
  }

  _ = if is_adding { set.add(heap, object) } else { set.has(heap, object) }
}

test "a set panics if it or the object is from before a collection, or from another heap" {
  sim.allow_panics(1)
  mistake = each(SetMistake.all)
  is_adding = each(false, true)
  expect tasks.isolated(() => use_set(none, is_adding)) succeeds
  expect tasks.isolated(() => use_set(mistake, is_adding)) fails tasks.StopReport {
    reason: :panic,
    ..,
  }
}

fn add_to(take set: RefSet, heap: Collector, object: Ref) -> Bool { set.add(heap, object) }

test "a set keeps nothing alive, and a collection leaves it its size but stale, even if it's empty" {
  sim.allow_panics(2)
  var heap = Collector.new(1000)
  var filled = RefSet.new(heap)
  empty = RefSet.new(heap)
  for _ in 0..3 {
    garbage = make_object(edit heap, 10)
    filled.add(heap, garbage)
  }

  expect "{heap.collect()}" == "#1: predicted 190, reserved 238, 0 of 30 survived, all copied"
  expect filled.size() == 3

  object = make_object(edit heap, 10)
  expect tasks.isolated(() => add_to(RefSet.new(heap), heap, object)) returns true
  expect tasks.isolated(() => filled.has(heap, object)) fails tasks.StopReport {
    reason: :panic,
    ..,
  }

  expect tasks.isolated(() => add_to(empty, heap, object)) fails tasks.StopReport {
    reason: :panic,
    ..,
  }
}

test "a refusal makes a set stale" {
  sim.allow_panics(1)
  var heap = Collector.new(1000)
  var stale = RefSet.new(heap)
  heap.push_root(make_object(edit heap, 10))
  stale.add(heap, try heap.root(0))
  expect refusal_of(edit heap, 5000) == "no room for 5000 words: 10 of the heap's 1000 are live"

  object = try heap.root(0)
  expect tasks.isolated(() => stale.has(heap, object)) fails tasks.StopReport { reason: :panic, .. }
  var fresh = RefSet.new(heap)
  expect fresh.add(heap, object)
  expect not fresh.add(heap, object)
  expect fresh.size() == 1
}
