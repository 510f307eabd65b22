// Times the calls on handles, and what each handle adds to a collection, as there are more of them.
// Each object has three words and one handle. It exits with 1 if a handle gives the wrong object.
//
// Its argument is the most handles to try, which is 10 million if it's left out.
import thinreserve { Collector, Handle, Policy, Strength }

data Broken { what: Text }

fn each_of(count: Int, start: MonotonicTime) -> Text {
  "{(F64((Clock.monotonic() - start).micros()) * 1000.0 / F64(count)).to_fixed(1)} ns"
}

// The first collection warms the caches, so this times the second.
fn time_collection(edit heap: Collector, count: Int) -> Text {
  heap.collect()
  start = Clock.monotonic()
  heap.collect()
  each_of(count, start)
}

fn check_targets(heap: Collector, handles: [Handle]) {
  for handle in handles {
    object = heap.target(handle) else fail Broken { what: "a handle was cleared" }
    if heap.data(object)[0] != heap.tag(handle) { fail Broken { what: "a handle's object" } }
  }
}

fn run(count: u32, must_slide: Bool) {
  var heap = Collector.new(Int(count) * if must_slide { 3 } else { 8 }, Policy {})
  for number in 0..count { heap.push_root(heap.allocate_from([], [number])) }
  how = if must_slide { "slid" } else { "copied" }
  Console.print("{count} objects, {how}: collecting takes {time_collection(edit heap, count)} each")

  var handles = List<Handle>(), start = Clock.monotonic()
  for number in 0..count {
    object = heap.root(number) else fail Broken { what: "a root" }
    handles.push(heap.make_handle(object, :weak, tag: number))
  }

  Console.print("  making a handle: {each_of(count, start)}")
  for strength in Strength.all {
    for handle in handles { heap.set_strength(handle, strength) }
    Console.print("  collecting with {strength.name} handles: {time_collection(edit heap, count)}")
    check_targets(heap, handles)
  }

  heap.truncate_roots(0)
  start = Clock.monotonic()
  if heap.collect().cleared != count { fail Broken { what: "the number cleared" } }
  Console.print("  clearing: {each_of(count, start)}")
  Console.print("  collecting with cleared handles: {time_collection(edit heap, count)}")

  start = Clock.monotonic()
  while heap.take_cleared() is some(handle) { heap.release(handle) }
  Console.print("  taking and releasing: {each_of(count, start)}")
  if heap.handle_count() != 0 { fail Broken { what: "the number taken" } }
}

fn main() -> u8 {
  most = (if Env.args().first() is some(argument) { argument.to_int() } else { 10_000_000 }) else 0
  if not 100 <= most <= 500_000_000 {
    Log.line("usage: handles [the most handles, from 100 to 500000000]")
    return 2
  }

  for count in [most / 100, most / 10, most] {
    for must_slide in [false, true] { run(u32(count), must_slide) }
  }

  0
}
