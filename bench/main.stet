// Times a program that keeps some trees alive and replaces them as it makes garbage, under several
// policies and heap sizes. It checks every tree at the end, and exits with 1 if one is damaged.
//
// Its argument is the size of the live data in MiB, which is 4 if it's left out.
import thinreserve { Collector, Policy, Ref }

const words_per_mib = 1 << 18
const depth = 7
const tree_nodes = (1 << depth) - 1
const tree_words = tree_nodes * 5

// The program allocates this many times its live data.
const turnover = 200

// An ordinary copying collector's reserve, which is always half.
const half = Policy { first_guess_percent: 100, margin_percent: 65_535, max_share_percent: 100 }

// With no reserve, every collection slides.
const no_reserve = Policy { max_share_percent: 0 }

// allow(deep-input): levels starts at the constant depth.
fn grow_tree(edit heap: Collector, levels: Int, label: u32) -> Ref {
  decreases levels

  if levels <= 1 { return heap.allocate_from([none, none], [label]) }
  heap.push_root(grow_tree(edit heap, levels - 1, label))
  right = grow_tree(edit heap, levels - 1, label)
  left = heap.pop_root()
  heap.allocate_from([left, right], [label])
}

// allow(deep-input): levels starts at the constant depth.
fn count_labeled(heap: Collector, tree: Ref?, levels: Int, label: u32) -> Int {
  decreases levels

  node = tree else return 0
  if levels <= 0 { return 0 }
  left = count_labeled(heap, heap.link(node, 0), levels - 1, label)
  right = count_labeled(heap, heap.link(node, 1), levels - 1, label)
  left + right + Int(heap.data(node)[0] == label)
}

data DamagedTree { root: Int }

fn run(name: Str, policy: Policy, trees: Int, heap_percent: Int) {
  var heap = Collector.new(trees * tree_words * heap_percent / 100, policy)
  start = Clock.monotonic()
  for root in 0..trees { heap.push_root(grow_tree(edit heap, depth, u32(root))) }
  for round in 0..trees * turnover {
    root = (round / 10) % trees
    tree = grow_tree(edit heap, depth, u32(root))
    if round % 10 == 0 { heap.set_root(root, tree) }
  }

  elapsed = Clock.monotonic() - start
  for root in 0..trees {
    if count_labeled(heap, heap.root(root), depth, u32(root)) != tree_nodes {
      fail DamagedTree { root }
    }
  }

  setup = "heap {heap_percent}% of live, {name}".pad_end(34)
  counts = "{heap.collections} collections, {heap.fallbacks} fallbacks"
  Console.print("{setup}{"{elapsed.ms()} ms".pad_start(9)}  {counts}")
}

fn main() -> u8 {
  live_mib = (if Env.args().first() is some(argument) { argument.to_int() } else { 4 }) else 0
  if not 1 <= live_mib <= 2000 {
    Log.line("usage: bench [MiB of live data, from 1 to 2000]")
    return 2
  }

  trees = live_mib * words_per_mib / tree_words
  for heap_percent in [800, 500, 400, 300, 150] {
    if heap_percent > 200 { run("half reserve", half, trees, heap_percent) }
    run("thin reserve", Policy {}, trees, heap_percent)
    run("no reserve", no_reserve, trees, heap_percent)
  }

  0
}
