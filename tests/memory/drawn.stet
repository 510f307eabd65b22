// Draws a heap and a program from the seed that's its argument. All of the memory that the README
// gives as the heap's cost has to be resident once it's made, and the program mustn't add to that.
// test/memory.sh builds and runs it.
import random
import thinreserve { Collector, Policy, Strength }
import ./resident { Broken, expect_no_growth }

const root_count = 4

// Between them, these write to the whole of the heap, the marks, the mark stack and the reports.
type Step = grow_list | grow_fan | make_garbage | many_links | refusal | idle

fn draw_policy(edit rng: random.Rng, capacity: Size) -> Policy {
  Policy {
    first_guess_percent: rng.below(101),
    margin_percent: u16(rng.below(200)),
    max_share_percent: [0, 67, rng.below(91)][rng.below(3)],
    least_reserve: [0, rng.below(capacity + 1)][rng.below(2)],
  }
}

fn run(edit heap: Collector, edit rng: random.Rng, step: Step, reports_kept: Size) {
  root = rng.below(root_count)
  words = rng.below(heap.capacity() / 2 + 1)
  match step {
    :grow_list => for _ in 0..words / 10 {
      heap.set_root(root, heap.allocate_from([heap.root(root)], [0; 7]))
    }
    :grow_fan => {
      heap.set_root(root, heap.allocate(links: words / 32, data: 0))
      for index in 0..words / 32 {
        blade = heap.allocate_from([heap.root(root)], [])
        if heap.root(root) is some(fan) { heap.set_link(fan, index, blade) }
      }
    }
    :make_garbage => for _ in 0..heap.capacity() / 100 { _ = heap.allocate(links: 8, data: 90) }
    :many_links => for _ in 0..heap.capacity() / 300 {
      _ = heap.allocate_from([heap.root(root); 300], [])
    }
    :refusal => _ = heap.allocate(links: 0, data: heap.capacity())
    :idle => {
      drop_all(edit heap)
      for _ in 0..=reports_kept { heap.collect() }
    }
  }
}

fn drop_all(edit heap: Collector) {
  for root in 0..root_count { heap.set_root(root, none) }
}

fn main() {
  [argument] = Env.args() else fail Broken { what: "the arguments" }
  var rng = random.new(argument.to_int() else fail Broken { what: "the seed" })
  capacity = 1000 + rng.below([100_000, 10_000_000, 100_000_000][rng.below(3)])
  reports_kept = [0, 64, rng.below(300_000)][rng.below(3)]
  policy = draw_policy(edit rng, capacity)

  before = resident.now()
  var heap = Collector.new(capacity, policy, reports_kept)
  taken = resident.now() - before
  cost = 4 * capacity * 1054 / 1000 + 72 * reports_kept
  if taken <= cost - 1_000_000 {
    fail Broken { what: "the heap took {taken} of {cost} bytes" }
  }

  for _ in 0..root_count { heap.push_root(none) }
  for tag in 0..rng.below(100) {
    _ = heap.make_handle(heap.allocate(links: 0, data: 0), Strength.all[tag % 2], u32(tag))
  }

  var steps = Step.all.list() + Step.all.list()
  rng.shuffle(edit steps)
  peak = resident.peak()
  for step in steps {
    run(edit heap, edit rng, step, reports_kept) catch _ { drop_all(edit heap) }
  }

  expect_no_growth(peak)
}
