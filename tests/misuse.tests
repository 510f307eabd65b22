// A caller's mistake has to panic, since carrying on would damage other objects.
import sim
import tasks
import thinreserve { Collector, Policy }
import ./helpers { allocate_with_links }

type Mistake =
  | read_stale
  | count_stale
  | data_of_stale
  | link_from_stale
  | link_to_stale
  | root_stale
  | push_stale
  | allocate_from_stale
  | stale_among_others
  | stale_against_itself
  | stale_against_none
  | link_past_end
  | link_before_start
  | read_past_end
  | data_past_end
  | read_missing_root
  | set_missing_root
  | pop_missing_root

fn run(mistake: Mistake?) {
  var heap = Collector.new(100)
  stale = heap.allocate(links: 1, data: 1)
  heap.push_root(stale)
  heap.collect()
  current = heap.root(0) else return

  match mistake else return {
    :read_stale => _ = heap.link(stale, 0)
    :count_stale => _ = heap.link_count(stale)
    :data_of_stale => heap.data(stale)[0] = 0
    :link_from_stale => heap.set_link(stale, 0, current)
    :link_to_stale => heap.set_link(current, 0, stale)
    :root_stale => heap.set_root(0, stale)
    :push_stale => heap.push_root(stale)
    :allocate_from_stale => _ = heap.allocate_from([stale], [])
    :stale_among_others => _ = heap.allocate_from([current, stale, none], [])
    :stale_against_itself => _ = heap.is_same(stale, stale)
    :stale_against_none => _ = heap.is_same(stale, none)
    :link_past_end => heap.set_link(current, 1, none)
    :link_before_start => heap.set_link(current, -1, none)
    :read_past_end => _ = heap.link(current, 1)
    :data_past_end => heap.data(current)[1] = 0
    :read_missing_root => _ = heap.root(1)
    :set_missing_root => heap.set_root(1, current)
    :pop_missing_root => for _ in 0..2 { heap.pop_root() }
  }
}

test "a stale Ref, or an index outside its object or the roots, panics" {
  sim.allow_panics(1)
  mistake = each(Mistake.all)
  expect tasks.isolated(() => run(none)) succeeds
  expect tasks.isolated(() => run(mistake)) fails tasks.StopReport { .. }
}

// Makes an object whose link at stale_at is stale. The others are current or none.
fn allocate_with_stale(count: Size, stale_at: Int?, must_collect: Bool) {
  var heap = Collector.new(1000)
  stale = heap.allocate(links: 0, data: 1)
  heap.push_root(stale)
  heap.collect()

  var links = List.filled_by(count, index => if index % 3 == 2 { none } else { heap.root(0) })
  if stale_at is some(index) { links[index] = stale }
  allocate_with_links(edit heap, links, must_collect)
}

test "a stale Ref panics at any place among any number of links" {
  sim.allow_panics(1)
  count = each(1, 2, 3, 4, 5, 9, 300)
  stale_at = each(0, 1, count / 2, count - 1) % count
  must_collect = each(false, true)
  expect tasks.isolated(() => allocate_with_stale(count, none, must_collect)) succeeds
  expect tasks.isolated(
    () => allocate_with_stale(count, stale_at, must_collect)
  ) fails tasks.StopReport { .. }
}

// Roots a Ref from another heap with the same id. Here it leads to these two words of data.
fn collect_with_false_header(header: [u32], room: Size) {
  var other = Collector.new(100)
  _ = other.allocate(links: 0, data: 0)
  foreign = other.allocate(links: 0, data: 0)

  var heap = Collector.new(10 + room, Policy { max_share_percent: 0 })
  heap.push_root(heap.allocate_from([], header + [0, 0, 0, 0, 0, 0]) catch _ { return })
  heap.set_root(0, foreign)
  heap.collect()
}

test "a collection that meets a header which makes no sense panics" {
  sim.allow_panics(1)
  (size, links) = each((u32(1), u32(0)), (3, 2), (4, 1000), (1000, 0))
  room = each(2, 50)
  expect tasks.isolated(() => collect_with_false_header([2, 0], room) catch _ {}) succeeds
  expect tasks.isolated(
    () => collect_with_false_header([size, links], room) catch _ {}
  ) fails tasks.StopReport { .. }
}
