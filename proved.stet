// Rules about several calls, each as a function that makes them. This file is only here for its
// proofs, and the package's users can't import it.
import ./internal/collection { is_collection }
import ./internal/forecast { Forecast, Percent, whole }
import ./internal/handles
import ./internal/layout { header_size, null }
import ./internal/model { Snapshot }
import ./internal/placement { Placement }
import ./thinreserve { Collector, Handle, Policy, Ref, RefSet, Words }

pub type Start = root(Size) | handle(Handle)

// Where to start, and which link to follow from each object on the way.
pub data Path { start: Start, links: List<Size> }

// What a program can see at the end of a path, and whether another path ends there too.
data View { link_count: Size, data: List<u32>, is_shared: Bool }

// Rules 1 and 6, by the calls that a program makes: no path leads to anything else afterward,
// and two paths share an object just if they did before. That leaves out only a path from a weak
// handle whose object isn't live, which the next rule covers.
pub fn collecting_changes_no_path(edit heap: Collector, path: Path, other: Path) -> Bool {
  spec before = (old heap).rooted()
  spec from = start_of(old heap, path)
  spec other_from = start_of(old heap, other)
  spec is_fair =
    (old heap).is_sound() and not starts_dead(old heap, path) and not starts_dead(old heap, other)

  claim if is_fair { result }

  seen = view(heap, path, other)
  heap.collect()
  proof if is_fair {
    start_moves(old heap, heap, path)
    start_moves(old heap, heap, other)
    walk_moves(before, heap.snapshot(), heap.placement(), from, path.links)
    walk_moves(before, heap.snapshot(), heap.placement(), other_from, other.links)
    contents_move(before, heap.snapshot(), heap.placement(), walk(before.words, from, path.links))
  }

  view(heap, path, other) == seen
}

// Rule 6: a handle that gave an object gives none afterward just if it's weak and that isn't live.
// One that gave none still does.
pub fn collecting_clears_just_the_dead(edit heap: Collector, handle: Handle) -> (Ref?, Ref?) {
  claim if (old heap).is_sound() {
    (result.1 is none) == (result.0 is none or is_dying(old heap, handle))
  }

  seen = heap.target(handle)
  heap.collect()
  proof if (old heap).is_sound() { handle_moves(old heap, heap, handle) }
  (seen, heap.target(handle))
}

// What's live is reached from the stack of roots and from the strong handles, and from nothing
// else.
pub proof fn strong_handles_are_roots(heap: Collector, link: u32) {
  claim heap.rooted().roots.has(link)
    == (heap.snapshot().roots.has(link) or any handle: Handle {
      heap.entry(handle) is some(entry) and entry.state is :strong and entry.link == link
    })

  handles.about_strong_links(heap.handles, link)
}

fn view(heap: Collector, path: Path, other: Path) -> View? {
  spec objects = heap.snapshot()
  spec address = end_of(heap, path)

  claim if heap.is_sound() {
    if result is some(seen) {
      address != null
        and seen.link_count == objects.word(address + 1)
        and seen.data == data_of(objects, address)
        and seen.is_shared == (address == end_of(heap, other))
    } else {
      address == null
    }
  }

  object = try follow(heap, path)
  View {
    link_count: heap.link_count(object),
    data: copy heap.data(object),
    is_shared: heap.is_same(follow(heap, other), object),
  }
}

fn follow(heap: Collector, path: Path) -> Ref? {
  claim if heap.is_sound() {
    heap.holds(result) and heap.address(result) == end_of(heap, path)
  }

  var at = match path.start {
    :root(index) => if index < heap.root_count() { heap.root(index) } else { none }
    :handle(handle) => if heap.is_valid(handle) { heap.target(handle) } else { none }
  }

  for index in path.links {
    at = if at is some(object) and index < heap.link_count(object) {
      heap.link(object, index)
    } else {
      none
    }
  }

  at
}

// Writing an object's data changes that one word, and leaves the heap sound.
pub fn write_data(edit heap: Collector, object: Ref, index: Size, word: u32) {
  spec before = (old heap).snapshot()
  spec is_fair = (old heap).is_sound() and (old heap).holds(object)

  claim (old heap).is_current(object)
  claim if is_fair {
    heap.is_sound()
      and heap.snapshot() == before.with_word(before.links_end(heap.address(object)) + index, word)
  }

  heap.data(object)[index] = word
}

// An object's data can only be reached by a Ref that the heap accepts.
pub fn read_data(heap: Collector, object: Ref) -> [u32] {
  claim heap.is_fresh(object)

  heap.data(object)
}

// Rule 7. Here other is a heap as it was when it returned theirs, and heap is in any state at all,
// so it doesn't matter how often either has collected, or whether other still exists.
pub proof fn other_heaps_ref_is_refused(heap: Collector, other: Collector, theirs: Ref) {
  require heap.id != other.id, other.is_fresh(theirs)
  claim not heap.is_fresh(theirs) and not heap.is_current(theirs)
}

// Rule 7. Here other is a heap as it was when it made theirs, and heap is in any state at all.
pub proof fn other_heaps_handle_is_refused(
  heap: Collector,
  mine: Handle,
  other: Collector,
  theirs: Handle,
) {
  require heap.id != other.id, other.has_made(theirs)
  claim heap.entry(theirs) is none and not heap.is_valid(theirs)
  claim if heap.has_made(mine) { mine != theirs }
}

// A collection makes a Ref to any of the heap's objects stale, and a stale Ref is never fresh.
pub fn collecting_makes_stale(edit heap: Collector, object: Ref) -> Bool {
  claim if (old heap).holds(object) { result and not heap.is_fresh(object) }

  heap.collect()
  not heap.is_current(object)
}

// A collection makes a RefSet stale too.
pub fn collecting_makes_set_stale(edit heap: Collector, set: RefSet) {
  claim if set.is_fresh(old heap) { not set.is_fresh(heap) }

  heap.collect()
}

// Here other is a heap as it was when the set was made for it, and heap is in any state at all.
pub proof fn other_heaps_set_is_refused(heap: Collector, other: Collector, theirs: RefSet) {
  require heap.id != other.id, theirs.is_fresh(other)
  claim not theirs.is_fresh(heap)
}

// A set never takes one object for another: it has just the objects that were added.
pub fn set_finds_just_its_objects(heap: Collector, added: [Ref], sought: Ref) -> Bool {
  claim result == added.any(object => heap.address(object) == heap.address(sought))

  var set = RefSet.new(heap)
  for index, object in added {
    invariant set.has_address(heap.address(sought))
      == added[..index].any(done => heap.address(done) == heap.address(sought))

    set.add(heap, object)
  }

  set.has(heap, sought)
}

// Once four collections in a row have found that little survives, the prediction is as low,
// whatever came before.
pub fn forecast_falls(
  edit rates: Forecast,
  survived: [Words; 4],
  capacity: Words,
  percent: Percent,
) -> Words {
  require every size in survived { 100 * size <= percent * capacity }
  claim 100 * result <= percent * capacity

  for size in survived { rates.observe(size, space: capacity) }
  prove 100 * rates.rate() <= percent * whole
  rates.plan(capacity, live: 0, request: 0).predicted
}

// Once four collections in a row have found nothing live, no more than the least reserve is left.
pub fn reserve_falls(edit rates: Forecast, capacity: Words) -> Words {
  claim result <= rates.policy.least_reserve

  _ = forecast_falls(edit rates, [0; 4], capacity, percent: 0)
  rates.plan(capacity, live: 0, request: 0).reserve
}

// Rule 3. Here busy is a heap that's new or has just collected, and idle is that heap just after
// any later collection, however many came between. If that one found no more live, and left the
// heap no fuller, it has all of the least reserve that it had.
pub proof fn idling_keeps_least_reserve(busy: Collector, idle: Collector) {
  require busy.has_planned(busy.used), idle.has_planned(idle.used)
  require idle.policy() == busy.policy(), idle.capacity() == busy.capacity()
  require idle.survived() <= busy.survived(), idle.used <= busy.used
  claim idle.reserve() >= min(busy.policy().least_reserve, busy.reserve())
}

// Rule 3. Here plain has no least reserve, and raised differs from it only in that.
pub proof fn reached_least_reserve_changes_nothing(
  plain: Forecast,
  raised: Forecast,
  capacity: Words,
  live: Words,
  request: Words,
) {
  require plain.policy == Policy { ..raised.policy, least_reserve: 0 },
    plain.rate() == raised.rate()
  require live + request <= capacity
  claim if raised.policy.least_reserve <= plain.plan(capacity, live, request).reserve {
    raised.plan(capacity, live, request) == plain.plan(capacity, live, request)
  }
}

spec fn start_of(heap: Collector, path: Path) -> Int {
  match path.start {
    :root(index) => heap.snapshot().roots.get(index) else null
    :handle(handle) => heap.entry(handle)?.link else null
  }
}

// Whether the handle is weak, and no root or strong handle reaches its object.
spec fn is_dying(heap: Collector, handle: Handle) -> Bool {
  heap.entry(handle) is some(entry)
    and entry.state is :weak
    and not heap.rooted().reaches(entry.link)
}

spec fn starts_dead(heap: Collector, path: Path) -> Bool {
  path.start is :handle(handle) and is_dying(heap, handle)
}

spec fn end_of(heap: Collector, path: Path) -> Int {
  walk(heap.snapshot().words, start_of(heap, path), path.links)
}

spec fn walk(words: [u32], start: Int, links: [Size]) -> Int {
  index = links.last() else return start
  from = walk(words, start, links[..links.size - 1])
  if from != null and index < (words.get(from + 1) else 0) {
    words.get(from + header_size + index) else null
  } else {
    null
  }
}

spec fn data_of(heap: Snapshot, address: Int) -> [u32] {
  (start, end) = (heap.links_end(address), heap.object_end(address))
  if 0 <= start <= end <= heap.end() { heap.words[start..end] } else { [] }
}

proof fn contents_move(before: Snapshot, after: Snapshot, moves: Placement, address: Int) {
  to = moves.target(address)

  require before.is_sound(), is_collection(before, after, moves), before.is_live(address)

  claim if address != null {
    to != null
      and moves.source(to) == address
      and after.word(to + 1) == before.word(address + 1)
      and data_of(after, to) == data_of(before, address)
      and collection.has_survived(before, after, moves, address)
  }
}

// What collect claims.
spec fn is_collected(earlier: Collector, heap: Collector) -> Bool {
  earlier.is_sound()
    and is_collection(earlier.rooted(), heap.snapshot(), heap.placement())
    and heap.root_count() == earlier.root_count()
    and heap.handles.has_same_handles(earlier.handles)
    and heap.has_moved_handles(earlier)
}

proof fn handle_moves(earlier: Collector, heap: Collector, handle: Handle) {
  link = earlier.entry(handle)?.link else null

  require is_collected(earlier, heap)

  claim (heap.entry(handle)?.link else null) == heap.placement().target(link)
  claim earlier.rooted().is_live(link) == not is_dying(earlier, handle)
  claim heap.placement().has(link) == (link != null and not is_dying(earlier, handle))
}

proof fn start_moves(earlier: Collector, heap: Collector, path: Path) {
  require is_collected(earlier, heap), not starts_dead(earlier, path)
  claim earlier.rooted().is_sound() and earlier.rooted().is_live(start_of(earlier, path))
  claim start_of(heap, path) == heap.placement().target(start_of(earlier, path))

  model.new_roots_are_sound(earlier.snapshot(), earlier.rooted().roots)
  match path.start {
    :root(index) => model.root_is_live(earlier.rooted(), index)
    :handle(handle) => handle_moves(earlier, heap, handle)
  }
}

proof fn walk_moves(
  before: Snapshot,
  after: Snapshot,
  moves: Placement,
  start: Int,
  links: [Size],
) {
  require before.is_sound(), is_collection(before, after, moves), before.is_live(start)
  claim before.is_live(walk(before.words, start, links))
  claim walk(after.words, moves.target(start), links)
    == moves.target(walk(before.words, start, links))

  if links.last() is some(index) {
    walk_moves(before, after, moves, start, links[..links.size - 1])
  }
}
