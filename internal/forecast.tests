const capacity = 90_000

fn after_rates(percents: [Percent]) -> Forecast {
  var forecast = Forecast.new(Policy {})
  for percent in percents { forecast.observe(percent, 100) }
  forecast
}

test "the reserve is the predicted share of the program's space, plus the margin" {
  // The program gets 80,000 words, and a tenth of them survive.
  expect after_rates([10]).plan(capacity, 0, 0) == Plan { predicted: 8000, reserve: 10_000 }
}

test "the first guess is used until a rate has been measured" {
  guessing = Forecast.new(Policy { first_guess_percent: 10 })
  expect guessing.plan(capacity, 0, 0).reserve == 10_000
  expect after_rates([0]).plan(capacity, 0, 0).reserve == 0
}

test "a spike counts at once, and is forgotten after four quiet collections" {
  expect after_rates([10, 10, 40]).plan(capacity, 0, 0).reserve == 30_000
  expect after_rates([40, 10, 10, 10]).plan(capacity, 0, 0).reserve == 30_000
  expect after_rates([40, 10, 10, 10, 10]).plan(capacity, 0, 0).reserve == 10_000
}

test "the survivors of the last collection are expected to survive again" {
  expect after_rates([10]).plan(capacity, 9000, 0) == Plan { predicted: 9000, reserve: 11_250 }
}

test "the reserve stops at half of the heap" {
  expect after_rates([100]).plan(capacity, 0, 0).reserve == 45_000
}

test "beside a reserve, the program keeps its request and a third of the rest" {
  expect after_rates([90]).plan(capacity, 6700, 73_300).reserve == 6700
}

test "in a crowded heap, the program gets all of the free space" {
  expect after_rates([90]).plan(capacity, 70_000, 10_000) == Plan { predicted: 81_000, reserve: 0 }
  expect after_rates([90]).plan(capacity, 70_000, 20_000).reserve == 0
}

test "the smallest and largest heaps can be planned" {
  var forecast = Forecast.new(Policy { margin_percent: 65_535 })
  forecast.observe(0, 0)
  expect forecast.plan(0, 0, 0) == Plan { predicted: 0, reserve: 0 }
  forecast.observe(0xffff_ffff, 0xffff_ffff)
  expect forecast.plan(0xffff_ffff, 0, 0).reserve > 0x7fff_0000
}
