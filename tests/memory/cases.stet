// Each case checks that a heap takes no more memory once it's made. The argument names one, since
// each needs a new process.
// test/memory.sh builds and runs it.
import thinreserve { Collector, Policy }
import ./resident { Broken, expect_no_growth }

type Case = fallback | copy_all | wide_object | many_reports

// Roots a list of objects of 10 words, and collects it.
fn collect_list(edit heap: Collector, cells: Int, expected: Str) {
  list = heap.push_root(none)
  for _ in 0..cells {
    heap.set_root(list, heap.allocate_from([heap.root(list)], [0; 7]))
  }

  report = "{heap.collect()}"
  if report != expected { fail Broken { what: report } }
}

fn fallback() {
  var heap = Collector.new(10_000_000)
  if resident.now() < 40_000_000 { fail Broken { what: "{resident.now()} bytes are resident" } }
  expected = "#1: predicted 1904761, reserved 2380952, 7619040 of 7619040 survived, "
    + "fell back after copying 2380960"
  peak = resident.peak()
  collect_list(edit heap, 761_904, expected)
  expect_no_growth(peak)
}

fn copy_all() {
  var heap = Collector.new(10_000_000, Policy { least_reserve: 5_000_000 })
  expected = "#1: predicted 1250000, reserved 5000000, 5000000 of 5000000 survived, all copied"
  peak = resident.peak()
  collect_list(edit heap, 500_000, expected)
  expect_no_growth(peak)
}

// The wide object's targets fill the fallback's mark stack.
fn wide_object() {
  var heap = Collector.new(100_000_000, Policy { max_share_percent: 0 })
  peak = resident.peak()
  wide = heap.allocate(links: 1_000_000, data: 0)
  heap.push_root(wide)
  for index in 0..1_000_000 { heap.set_link(wide, index, heap.allocate_from([wide], [1])) }
  while heap.used + 10 <= heap.capacity() { _ = heap.allocate(links: 0, data: 8) }
  report = heap.collect()
  if not report.fell_back() or (report.survived, report.occupied) != (5_000_002, 99_999_992) {
    fail Broken { what: "{report}" }
  }

  expect_no_growth(peak)
}

fn many_reports() {
  var heap = Collector.new(1000, reports_kept: 1_000_000)
  peak = resident.peak()
  for _ in 0..1_000_000 { heap.collect() }
  if heap.report(1) is none { fail Broken { what: "the first report is gone" } }
  expect_no_growth(peak)
}

fn main() {
  [name] = Env.args() else fail Broken { what: "the arguments" }
  match Case.from_name(name.utf8_lossy()) else fail Broken { what: "the case's name" } {
    :fallback => fallback()
    :copy_all => copy_all()
    :wide_object => wide_object()
    :many_reports => many_reports()
  }
}
