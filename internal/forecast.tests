const capacity = 90_000

fn after_rates(percents: [Percent], policy: Policy = Policy {}) -> Forecast {
  var forecast = Forecast.new(policy)
  for percent in percents { forecast.observe(percent, 100) }
  forecast
}

test "the reserve is the predicted share of the program's space, plus the margin" {
  // The program gets 80,000 words, and a tenth of them survive.
  expect after_rates([10]).plan(capacity, 0, 0) == Plan { predicted: 8000, reserve: 10_000 }
}

test "the first guess is used until a rate has been measured" {
  guessing = Forecast.new(Policy { first_guess_percent: 10 })
  expect guessing.plan(capacity, 0, 0).reserve == 10_000
  expect after_rates([0]).plan(capacity, 0, 0).reserve == 0
}

test "a spike counts at once, and is forgotten after four quiet collections" {
  expect after_rates([10, 10, 40]).plan(capacity, 0, 0).reserve == 30_000
  expect after_rates([40, 10, 10, 10]).plan(capacity, 0, 0).reserve == 30_000
  expect after_rates([40, 10, 10, 10, 10]).plan(capacity, 0, 0).reserve == 10_000
}

test "the survivors of the last collection are expected to survive again" {
  expect after_rates([10]).plan(capacity, 9000, 0) == Plan { predicted: 9000, reserve: 11_250 }
}

test "the reserve stops at half of the heap" {
  expect after_rates([100]).plan(capacity, 0, 0).reserve == 45_000
}

test "beside a reserve, the program keeps its request and a third of the rest" {
  expect after_rates([90]).plan(capacity, 6700, 73_300).reserve == 6700
}

test "in a crowded heap, the program gets all of the free space" {
  expect after_rates([90]).plan(capacity, 70_000, 10_000) == Plan { predicted: 81_000, reserve: 0 }
  expect after_rates([90]).plan(capacity, 70_000, 20_000).reserve == 0
}

test "the smallest and largest heaps can be planned" {
  var forecast = Forecast.new(Policy { margin_percent: 65_535 })
  forecast.observe(0, 0)
  expect forecast.plan(0, 0, 0) == Plan { predicted: 0, reserve: 0 }
  forecast.observe(0xffff_ffff, 0xffff_ffff)
  expect forecast.plan(0xffff_ffff, 0, 0).reserve > 0x7fff_0000
}

test "a least reserve changes nothing until it's more than the reserve would be" (
  policy: Policy,
  percents: List<Percent>,
  size: Words,
  live_percent: Percent,
  request_percent: Percent,
) {
  live = size * live_percent / 200
  request = (size - live) * request_percent / 100
  room = (size - live - request) * min(policy.max_share_percent, 99) / 100
  limit = if live > room { 0 } else { min(room, size / 2) }
  plain = after_rates(percents, Policy { ..policy, least_reserve: 0 }).plan(size, live, request)

  least_reserve = each(plain.reserve, plain.reserve + 1, policy.least_reserve)
  forecast = after_rates(percents, Policy { ..policy, least_reserve })
  plan = forecast.plan(size, live, request)
  if min(least_reserve, limit) <= plain.reserve {
    expect plan == plain
  } else {
    expect plan.reserve == min(least_reserve, limit)
    expect 100 * plan.reserve > plan.predicted * (100 + Int(policy.margin_percent))

    // The plain prediction was rounded down, and a wide margin magnifies that.
    exact = max((size - plan.reserve) * forecast.rate() / whole, live)
    expect max(exact - 2, live) <= plan.predicted <= exact
  }
}

test "rounding doesn't take the prediction and its margin past a least reserve that replaced them" {
  (least_reserve, reserve) = each((0, 395_780), (395_781, 395_781))
  var forecast = Forecast.new(Policy { margin_percent: 65_535, least_reserve })
  forecast.observe(1, 1000)

  // A thousandth of the space is 604, which would come to 396,436 with its margin.
  expect forecast.plan(1_000_000, 0, 0) == Plan { predicted: 603, reserve }
}
