// A caller's mistake has to panic, since carrying on would damage other objects.
import sim
import tasks
import thinreserve { Collector }

type Mistake =
  | read_stale
  | link_to_stale
  | root_stale
  | allocate_from_stale
  | stale_among_others
  | link_past_end
  | link_before_start
  | data_past_end

fn run(mistake: Mistake?) {
  var heap = Collector.new(100)
  stale = heap.allocate(links: 1, data: 1)
  heap.push_root(stale)
  heap.collect()
  current = heap.root(0) else return

  match mistake else return {
    :read_stale => _ = heap.link(stale, 0)
    :link_to_stale => heap.set_link(current, 0, stale)
    :root_stale => heap.set_root(0, stale)
    :allocate_from_stale => _ = heap.allocate_from([stale], [])
    :stale_among_others => _ = heap.allocate_from([current, stale, none], [])
    :link_past_end => heap.set_link(current, 1, none)
    :link_before_start => heap.set_link(current, -1, none)
    :data_past_end => heap.data(current)[1] = 0
  }
}

test "a stale Ref, or an index outside its object, panics" {
  sim.allow_panics(1)
  mistake = each(Mistake.all)
  expect tasks.isolated(() => run(none)) succeeds
  expect tasks.isolated(() => run(mistake)) fails tasks.StopReport { .. }
}
