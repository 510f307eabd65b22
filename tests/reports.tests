import thinreserve { Collector, Policy, Report, object_size }
import ./helpers { churn_until_collected, make_object, root_list, root_objects }

test "a wrong guess is reported, and the next reserve holds what really survived" {
  var heap = Collector.new(1100, Policy { first_guess_percent: 8 })
  root_objects(edit heap, 30, size: 10)

  first = churn_until_collected(edit heap)
  expect first == Report {
    number: 1,
    occupied: 1000,
    predicted: 80,
    reserve: 100,
    survived: 300,
    copied: 100,
    next_reserve: 375,
  }

  expect "{first}"
    == "#1: predicted 80, reserved 100, 300 of 1000 survived, fell back after copying 100"

  second = churn_until_collected(edit heap)
  expect "{second}" == "#2: predicted 300, reserved 375, 300 of 720 survived, all copied"
  expect heap.fallbacks == 1
}

test "a steady program falls back only once, with up to 40% of the heap live" {
  var heap = Collector.new(10_000, Policy { first_guess_percent: 0 })
  root_objects(edit heap, each(1, 50, 200, 333, 400), size: 10)
  for _ in 0..12 { churn_until_collected(edit heap) }
  expect heap.fallbacks == 1
}

test "the program gets the reserve back once its objects stop surviving" {
  var heap = Collector.new(10_000)
  root_objects(edit heap, 300, size: 10)
  expect churn_until_collected(edit heap).next_reserve >= 3000

  heap.truncate_roots(10)
  for _ in 0..8 { churn_until_collected(edit heap) }
  expect 100 <= heap.reserve() < 140
}

test "collecting early doesn't inflate the reserve" {
  var heap = Collector.new(10_000)
  root_objects(edit heap, 10, size: 10)
  heap.collect()
  expect heap.collect().next_reserve < 200
}

test "only the latest reports are kept" {
  kept = each(0, 1, 3)
  var heap = Collector.new(100, reports_kept: kept)
  for _ in 0..5 { heap.collect() }
  for number in -1..8 {
    expect heap.report(number)?.number == if 5 - kept < number <= 5 { some(number) } else { none }
  }
}

test "a crowded heap doesn't collect on every allocation, even if the reserve may take it all" {
  var heap = Collector.new(20_000, Policy { max_share_percent: 100 })
  root_objects(edit heap, each(990, 1000, 1200), size: 10)
  earlier = heap.collect().number

  // At least 8000 words are free, so even a hundredth of them holds 40 of these objects.
  for _ in 0..400 { _ = heap.allocate(links: 0, data: 0) }
  expect heap.collections - earlier <= 10
}

test "the prediction is for the space that the program gets, when the reserve is held back" {
  var sliding = Collector.new(100_000, Policy { max_share_percent: 0 })
  expect churn_until_collected(edit sliding).predicted == 25_000

  var halved = Collector.new(100_000, Policy { first_guess_percent: 100, margin_percent: 65_535 })
  expect churn_until_collected(edit halved).predicted == 50_000
}

test "a spike in survival is predicted in full, though the reserve stops at half" {
  var heap = Collector.new(100_000, Policy { first_guess_percent: 0 })
  root_objects(edit heap, 9000, size: 10)
  expect churn_until_collected(edit heap).survived == 90_000

  heap.truncate_roots(0)
  heap.collect()
  report = churn_until_collected(edit heap)
  expect report.occupied == 50_000 and report.predicted == 45_000
}

test "a report mentions handles only if it cleared some" {
  (count, ending) = each((0, ""), (1, ", cleared 1 handle"), (1200, ", cleared 1200 handles"))
  var heap = Collector.new(1000)
  object = heap.allocate(links: 0, data: 8)
  for _ in 0..count { _ = heap.make_handle(object, :weak, tag: 0) }
  expect "{heap.collect()}"
    == "#1: predicted 190, reserved 238, 0 of 10 survived, all copied{ending}"
}

test "truncating the roots never adds any, and the next report counts just those that are left" {
  expect object_size(links: 3, data: 5) == 10
  var heap = Collector.new(1000)
  for _ in 0..3 { heap.push_root(heap.allocate(links: 3, data: 5)) }
  expect heap.used == 30

  heap.truncate_roots(5)
  expect heap.root_count() == 3
  heap.truncate_roots(1)
  expect "{heap.collect()}" == "#1: predicted 190, reserved 238, 10 of 30 survived, all copied"
  expect heap.push_root(none) == 1
}

test "a report can mention both a fallback and cleared handles" {
  var heap = Collector.new(1000)
  root_list(edit heap, 60)
  for _ in 0..10 {
    _ = heap.make_handle(make_object(edit heap, 10), :weak, tag: 0)
  }

  expect "{heap.collect()}"
    == "#1: predicted 190, reserved 238, 600 of 700 survived, fell back after copying 300, "
      + "cleared 10 handles"
}

test "a heap that keeps no reports still returns one from collect" {
  var heap = Collector.new(1000, reports_kept: 0)
  expect "{heap.collect()}" == "#1: predicted 190, reserved 238, 0 of 0 survived, all copied"
  expect heap.report(1) is none and heap.collections == 1
}
