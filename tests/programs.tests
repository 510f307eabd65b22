// Runs generated programs on both the collector and the plain heap.
import random
import thinreserve { Collector, Handle, Policy, Ref, Strength, Words }
import ./plain { PlainHandle, PlainHeap, PlainObject }

const root_count = 4

// With so few roots, steps often share objects and close cycles.
type Root = Int where 0 <= it < root_count
type Count = Int where 0 <= it <= 12

type Step =
  | allocate(Root, Count, Count)
  | pair(Root, Root)
  | link(Root, Count, Root)
  | follow(Root, Count, Root)
  | forget(Root)
  | collect
  | make_handle(Root, Strength, u32)
  | root_handle(u8, Root)
  | set_strength(u8, Strength)
  | release(u8)
  | take_cleared

type Twins {
  heap: Collector,
  policy: Policy,
  plain: PlainHeap = PlainHeap {},
  released: List<Handle> = [],
}

fn Twins.new(capacity: Words, drawn: Policy) -> Twins {
  // A least reserve that's drawn often dwarfs these heaps, and then they'd seldom fall back.
  least_reserve = each(0, drawn.least_reserve % (capacity / 2 + 1), drawn.least_reserve)
  policy = Policy { ..drawn, least_reserve }
  var twins = Twins { heap: Collector.new(capacity, policy), policy }
  for _ in 0..root_count {
    twins.heap.push_root(none)
    twins.plain.roots.push(none)
  }

  twins
}

// The new object's first link is whatever the root held, so that chains grow.
fn Twins.allocate(edit self, root: Root, links: Count, data: Count) {
  live = @plain.live_words()
  fits = live + 2 + links + data <= @heap.capacity()
  object = @heap.allocate(links, data) catch error {
    expect not fits and error.live == live
    return
  }

  expect fits
  id = @plain.objects.size
  var plain = PlainObject {
    links: List.filled(links, none),
    data: List.filled_by(data, index => u32.max_value() - u32(id * index)),
  }

  @heap.data(object).copy_from(plain.data)
  if links > 0 {
    @heap.set_link(object, 0, @heap.root(root))
    plain.links[0] = @plain.roots[root]
  }

  @heap.set_root(root, object)
  @plain.roots[root] = id
  @plain.objects.push(plain)
}

// Replaces a root by a pair of its object and another root's. While the pair is being made, the
// first object may have no root at all.
fn Twins.pair(edit self, root: Root, other: Root) {
  live = @plain.live_words()
  fits = live + 5 <= @heap.capacity()
  id = @plain.objects.size
  plain = PlainObject { links: [@plain.roots[root], @plain.roots[other]], data: [u32(id)] }
  links = [@heap.root(root), @heap.root(other)]
  @heap.set_root(root, none)
  @plain.roots[root] = none
  object = @heap.allocate_from(links, plain.data) catch error {
    expect not fits and error.live == live
    return
  }

  expect fits
  @heap.set_root(root, object)
  @plain.roots[root] = id
  @plain.objects.push(plain)
}

// Returns the id of a root's object, and the index of one of its links.
fn Twins.pick_link(self, root: Root, pick: Count) -> (Int, Int)? {
  id = try @plain.roots[root]
  links = @plain.objects[id].links.size
  if links == 0 { none } else { (id, pick % links) }
}

fn Twins.object_at(self, root: Root) -> Ref {
  @heap.root(root) else panic("a root lost its object")
}

fn Twins.pick_handle(self, pick: u8) -> Handle? {
  if @plain.handles.is_empty() { none } else { @plain.handles.keys()[pick % @plain.handles.size] }
}

fn Twins.make_handle(edit self, root: Root, strength: Strength, tag: u32) {
  object = @plain.roots[root] else return
  handle = @heap.make_handle(@object_at(root), strength, tag)
  expect not @plain.handles.has(handle) and not @released.has(handle)
  @plain.handles[handle] = PlainHandle { object, strength, tag }
}

fn Twins.take_cleared(edit self) {
  if @heap.take_cleared() is some(handle) {
    expect @plain.handles.get(handle) is some(PlainHandle { object: none, is_taken: false, .. })
    @plain.handles[handle].is_taken = true
  } else {
    expect @plain.handles.all((_, handle) => handle.object is not none or handle.is_taken)
  }
}

fn Twins.run(edit self, step: Step) {
  collections = @heap.collections
  fallbacks = @heap.fallbacks
  occupied = @heap.used
  reserve = @heap.reserve()
  live = @plain.live_words()
  live_ids = @plain.live_ids()
  match step {
    :allocate(root, links, data) => @allocate(root, links, data)
    :pair(root, other) => @pair(root, other)
    :link(from, pick, to) => if @pick_link(from, pick) is some((id, index)) {
      @plain.objects[id].links[index] = @plain.roots[to]
      @heap.set_link(@object_at(from), index, @heap.root(to))
    }
    :follow(from, pick, to) => if @pick_link(from, pick) is some((id, index)) {
      @plain.roots[to] = @plain.objects[id].links[index]
      @heap.set_root(to, @heap.link(@object_at(from), index))
    }
    :forget(root) => {
      @plain.roots[root] = none
      @heap.set_root(root, none)
    }
    :collect => {
      @heap.collect()
      expect @heap.used == @plain.live_words()
    }
    :make_handle(root, strength, tag) => @make_handle(root, strength, tag)
    :root_handle(pick, root) => if @pick_handle(pick) is some(handle) {
      @plain.roots[root] = @plain.handles[handle].object
      @heap.set_root(root, @heap.target(handle))
    }
    :set_strength(pick, strength) => if @pick_handle(pick) is some(handle) {
      @plain.handles[handle].strength = strength
      @heap.set_strength(handle, strength)
    }
    :release(pick) => if @pick_handle(pick) is some(handle) {
      _ = @plain.handles.swap_remove(handle)
      @heap.release(handle)
      @released.push(handle)
    }
    :take_cleared => @take_cleared()
  }

  if @heap.collections == collections { return }
  cleared = @plain.clear_handles(live_ids)
  expect step is :allocate(_, _, _) | :pair(_, _) | :collect
  expect @plain.matches(@heap) and not @released.any(handle => @heap.is_valid(handle))

  report = @heap.report(collections + 1) else panic("a collection wasn't reported")
  expect report.cleared == cleared
  expect @heap.collections == collections + 1
  expect report.occupied == occupied and report.survived == live
  expect report.reserve == reserve and report.next_reserve == @heap.reserve()
  expect report.fell_back() == (live > @heap.capacity() - occupied)
  expect @heap.fallbacks == fallbacks + Int(report.fell_back())

  // By now, what's used is the survivors and any request that was granted.
  room = (@heap.capacity() - @heap.used) * min(@policy.max_share_percent, 99) / 100
  expect if live <= room { live <= @heap.reserve() <= room } else { @heap.reserve() == 0 }

  half = @heap.capacity() / 2
  expect @heap.reserve() <= half
  if live <= room {
    expect @heap.reserve() >= min(@policy.least_reserve, min(room, half))
  }
}

test "any short program sees the same objects as in the plain heap" (
  capacity: u8,
  policy: Policy,
  steps: List<Step>,
) {
  var twins = Twins.new(capacity, policy)
  for step in steps { twins.run(step) }
  twins.run(:collect)
}

fn random_step(edit rng: random.Rng) -> Step {
  root = rng.below(root_count)
  match rng.below(100) {
    0..=29 => :allocate(root, rng.below(5), rng.below(5))
    30..=44 => :pair(root, rng.below(root_count))
    45..=49 => :allocate(root, rng.below(13), rng.below(13))
    50..=84 => :link(root, rng.below(13), rng.below(root_count))
    85..=94 => :follow(root, rng.below(13), rng.below(root_count))
    95..=98 => :forget(root)
    else => :collect
  }
}

test "a long program sees the same objects as in the plain heap" (seed: u32, policy: Policy) {
  var rng = random.new(seed)
  var twins = Twins.new(20 + rng.below(600), policy)
  for _ in 0..600 { twins.run(random_step(edit rng)) }
  twins.run(:collect)
}

fn random_handle_step(edit rng: random.Rng) -> Step {
  (root, pick) = (rng.below(root_count), u8(rng.below(256)))
  strength: Strength = if rng.below(5) == 0 { :strong } else { :weak }
  match rng.below(100) {
    0..=39 => :make_handle(root, strength, u32(rng.below(1 << 32)))
    40..=49 => :root_handle(pick, root)
    50..=59 => :set_strength(pick, strength)
    60..=84 => :release(pick)
    else => :take_cleared
  }
}

test "a long program sees the same handles as in the plain heap" (seed: u32, policy: Policy) {
  var rng = random.new(seed)
  var twins = Twins.new(20 + rng.below(600), policy)
  for _ in 0..400 {
    twins.run(random_step(edit rng))
    twins.run(random_handle_step(edit rng))
    expect twins.plain.matches(twins.heap)
  }

  twins.run(:collect)
  for _ in 0..=twins.plain.handles.size { twins.run(:take_cleared) }
}
