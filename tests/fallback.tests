// Makes the reserve run out at chosen points of chosen graphs.
import random
import thinreserve { Collector, Policy, Ref, Report, Strength }
import ./plain { PlainHandle, PlainHeap, PlainObject }

// Builds the graph in a heap with exactly this much room for copies. Also returns each id's Ref.
fn build(plain: PlainHeap, room: Size) -> (Collector, List<Ref>) {
  total = plain.objects.sum(object => 2 + object.links.size + object.data.size)
  var heap = Collector.new(total + room, Policy { max_share_percent: 0 }, reports_kept: 1)
  var refs = List<Ref>()
  for object in plain.objects {
    refs.push(heap.allocate(object.links.size, object.data.size))
  }

  for id, object in plain.objects {
    heap.data(refs[id]).copy_from(object.data)
    for index, link in object.links { heap.set_link(refs[id], index, link.map(to => refs[to])) }
  }

  for root in plain.roots { heap.push_root(root.map(to => refs[to])) }
  (heap, refs)
}

fn collect_with_room(plain: PlainHeap, room: Size) -> ignorable Report {
  var heap = build(plain, room).0
  report = heap.collect()
  live = plain.live_words()
  expect plain.matches(heap) and heap.used == live
  expect report.fell_back() == (room < live)
  expect report.copied == plain.copied_words(room)

  // What a fallback leaves behind mustn't mislead the next collection.
  heap.collect()
  expect plain.matches(heap) and heap.used == live
  report
}

fn check_every_room(plain: PlainHeap) {
  for room in 0..=plain.live_words() { collect_with_room(plain, room) }
}

fn node(id: Int, take links: List<Int?>) -> PlainObject { PlainObject { links, data: [u32(id)] } }

test "a ring that's half copied is still one ring" {
  // Each node takes 5 words, and links to both of its neighbors.
  ring = PlainHeap {
    objects: List.filled_by(10, id => node(id, [(id + 1) % 10, (id + 9) % 10])),
    roots: [3],
  }

  report = collect_with_room(ring, 25)
  expect report.copied == 25 and report.survived == 50
  check_every_room(ring)
}

test "every graph of three nodes with two links each survives, however many are copied" {
  set_time_limit(120s)
  targets: List<Int?> = [none, 0, 1, 2]
  for code in 0..4096 {
    links = List.filled_by(6, digit => targets[(code >> (2 * digit)) & 3])
    objects = List.filled_by(3, id => node(id, copy links[2 * id..2 * id + 2]))
    for copies in 0..=3 {
      collect_with_room(PlainHeap { objects, roots: [1] }, 5 * copies)
    }
  }
}

test "roots that share an object still do when the reserve runs out between them" {
  objects = [node(0, []), node(1, [0]), node(2, [1])]
  check_every_room(PlainHeap { objects: objects.list(), roots: [0, none, 1, 0, 2, 1, 0] })
}

test "an empty object just below the reserve isn't taken for a copy" {
  empty = PlainObject { links: [], data: [] }
  check_every_room(PlainHeap { objects: [empty, node(1, [3, 2, 3]), empty, empty], roots: [1] })
}

fn random_link(edit rng: random.Rng, count: Int) -> Int? {
  if rng.below(5) == 0 { none } else { rng.below(count) }
}

// Its data looks like addresses, and a few objects span several blocks of marks.
fn random_graph(edit rng: random.Rng, count: Int) -> PlainHeap {
  var plain = PlainHeap {}
  for _ in 0..count {
    data_size = rng.below(if rng.below(20) == 0 { 150 } else { 3 })
    plain.objects.push(PlainObject {
      links: List.filled_by(rng.below(5), _ => random_link(edit rng, count)),
      data: List.filled_by(data_size, _ => u32(rng.below(5 * count))),
    })
  }

  plain.roots = List.filled_by(1 + rng.below(4), _ => random_link(edit rng, count))
  plain
}

test "a small graph survives wherever the reserve runs out" (seed: u32) {
  var rng = random.new(seed)
  check_every_room(random_graph(edit rng, 1 + rng.below(16)))
}

test "a large graph survives a fallback" (seed: u32) {
  var rng = random.new(seed)
  plain = random_graph(edit rng, 400)
  collect_with_room(plain, rng.below(plain.live_words() + 1))
}

// Gives every object a handle, and then collects. If there are links, that's for an object which
// has them and is too large for the heap.
fn collect_with_handles(graph: PlainHeap, room: Size, strong: [Int?], links: [Int?]) {
  var (heap, refs) = build(graph, room)
  var plain = copy graph
  for id, object in refs {
    strength: Strength = if strong.has(id) { :strong } else { :weak }
    handle = heap.make_handle(object, strength, tag: u32(id))
    plain.handles[handle] = PlainHandle { object: id, strength, tag: u32(id) }
  }

  held = PlainHeap { ..plain, roots: plain.roots + links }
  if links.is_empty() {
    heap.collect()
  } else {
    data = List.filled(heap.capacity(), u32(0))
    expect heap.allocate_from(links.map(link => link.map(to => refs[to])), data) fails _
  }

  report = heap.report(1) else panic("a collection wasn't reported")
  expect report.cleared == plain.clear_handles(held.live_ids())
  expect plain.matches(heap) and heap.used == held.live_words()

  expect heap.collect().cleared == plain.clear_handles(plain.live_ids())
  expect plain.matches(heap) and heap.used == plain.live_words()
}

test "handles follow a small graph wherever the reserve runs out" (seed: u32) {
  var rng = random.new(seed)
  graph = random_graph(edit rng, 1 + rng.below(16))
  strong = List.filled_by(rng.below(4), _ => random_link(edit rng, graph.objects.size))
  links = List.filled_by(rng.below(3), _ => random_link(edit rng, graph.objects.size))
  for room in 0..=build(graph, 0).0.used { collect_with_handles(graph, room, strong, links) }
}

test "handles follow a large graph, with any number of links held" (seed: u32) {
  var rng = random.new(seed)
  graph = random_graph(edit rng, 400)
  strong = List.filled_by(rng.below(300), _ => random_link(edit rng, 400))
  for count in [0, 256, 257] {
    links = List.filled_by(count, _ => random_link(edit rng, 400))
    collect_with_handles(graph, rng.below(graph.live_words() + 1), strong, links)
  }
}

test "an object with more children than the mark stack holds keeps its grandchildren" {
  count = 500
  leaves = List.filled_by(count, id => node(id, []))
  children = List.filled_by(count, id => node(count + id, [id]))
  parent = node(2 * count, List.filled_by(count, id => some(count + id)))
  plain = PlainHeap { objects: leaves + children + [parent], roots: [2 * count] }
  collect_with_room(plain, each(0, 503, 700))
}

test "a list that fills the mark stack over and over is kept whole" {
  // Each cell leaves its item on the stack, and leads to an earlier address.
  var plain = PlainHeap { objects: [node(0, [])], roots: [2000] }
  for id in 1..2000 by 2 {
    plain.objects.push(node(id, [none]))
    plain.objects.push(node(id + 1, [id, id - 1]))
  }

  collect_with_room(plain, each(0, 100))
}

// Makes an object that can't fit without a collection, and whose links are all that keep some of
// their targets alive. The heap is left with slack words free, so it's refused if that's negative.
fn allocate_after_collecting(graph: PlainHeap, links: List<Int?>, slack: Int) {
  var before = copy graph
  live = PlainHeap { ..graph, roots: graph.roots + links }.live_words()
  dead = graph.objects.sum(object => 2 + object.links.size + object.data.size) - live
  size = 2 + links.size + 1

  // Garbage fills the heap, or else what's dead already leaves more than the slack.
  filler = max(size + slack - dead, 2)
  before.objects.push(PlainObject { links: [], data: List.filled(filler - 2, u32(9)) })
  (built, refs) = build(before, 0)
  var heap = built
  data = List.filled(dead + filler - slack - 2 - links.size, u32(7))

  object = heap.allocate_from(links.map(link => link.map(to => refs[to])), data) catch error {
    expect slack < 0 and error.live == live and before.matches(heap)
    heap.collect()
    expect before.matches(heap) and heap.used == before.live_words()
    return
  }

  report = heap.report(1) else panic("a collection wasn't reported")
  expect report.survived == live and heap.fallbacks == Int(report.fell_back())
  expect heap.used == heap.capacity() - slack

  heap.push_root(object)
  after = PlainHeap {
    objects: before.objects + [PlainObject { links, data }],
    roots: before.roots + [before.objects.size],
  }

  expect after.matches(heap)
  heap.collect()
  expect after.matches(heap) and heap.used == after.live_words()
}

test "any number of links outlast the collection that makes room for them" (seed: u32) {
  var rng = random.new(seed)
  graph = random_graph(edit rng, 1 + rng.below(300))
  for count in [0, 3, 256, 257, 1000] {
    links = List.filled_by(count, _ => random_link(edit rng, graph.objects.size))
    for slack in [-1, 0, 5] { allocate_after_collecting(graph, links, slack) }
  }
}

test "an object with more than 256 links gets its room by sliding, even if copies would fit" {
  count = each(256, 257)
  var heap = Collector.new(1000)
  _ = heap.allocate(links: 0, data: heap.capacity() - heap.reserve() - 10)
  item = heap.allocate_from([], [7])
  wide = heap.allocate_from(List.filled(count, some(item)), [])
  expect heap.collections == 1 and heap.fallbacks == Int(count > 256)
  expect heap.data(try heap.link(wide, count - 1)) == [7]
}

test "with nothing live, making room for more than 256 links isn't a fallback" {
  var heap = Collector.new(1000)
  _ = heap.allocate(links: 0, data: heap.capacity() - heap.reserve() - 10)
  _ = heap.allocate_from(List<Ref?>.filled(257, none), [])
  report = try heap.report(1)
  expect report.survived == 0 and not report.fell_back() and heap.fallbacks == 0
}
