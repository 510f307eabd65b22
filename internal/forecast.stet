// Predicts how much will survive the next collection, and sizes the reserve to match.

import ./layout { Words }

pub type Percent = Int where 0 <= it <= 100

pub data Policy {
  // The survival rate that's assumed until a collection has measured one.
  first_guess_percent: Percent = 25,
  // How much larger than the predicted survivors the reserve is.
  margin_percent: u16 = 25,
  // The most of the free space that the reserve may take. If the survivors need more, there's no
  // reserve. 100 counts as 99, or a half-full heap could leave the program no room, and collect on
  // every allocation.
  max_share_percent: Percent = 67,
  // What's set aside when the prediction and its margin come to less. Like them, it gives way to
  // max_share_percent, and stops at half of the heap.
  least_reserve: Words = 0,
}

pub data Plan { predicted: Words, reserve: Words }

// A survival rate, in millionths.
pub const whole = 1_000_000
pub type Rate = Int where 0 <= it <= whole

// The forecast goes by the highest of this many rates, since a reserve that's too small costs more
// than one that's too large. So it rises at once, and falls only when survival has stayed low.
const window = 4

// rates has the latest first, and is none until there has been a collection.
pub type Forecast { pub readonly policy: Policy, rates: [Rate; window]? = none }

pub fn Forecast.new(policy: Policy) -> Forecast { Forecast { policy } }

// The latest rate is survived out of space, rounded up, and only the oldest made way for it.
pub spec fn Forecast.has_observed(self, earlier: Forecast, survived: Int, space: Int) -> Bool {
  opaque

  claim if result { @policy == earlier.policy }

  @policy == earlier.policy
    and @rates is some(rates)
    and rates[1..] == (earlier.rates else [0; window])[..window - 1]
    and if space == 0 { rates[0] == 0 } else { 0 <= rates[0] * space - survived * whole < space }
}

// Records that survived words were live, out of a space of this size.
pub fn Forecast.observe(edit self, survived: Words, space: Words) {
  require survived <= space
  claim @has_observed(old self, survived, space)

  rate: Rate = if space == 0 { 0 } else { (survived * whole).ceil_div(space) }
  earlier = @rates else [0; window]
  @rates = [rate, earlier[0], earlier[1], earlier[2]]
}

// The highest of the latest rates, or the first guess if there are none.
pub fn Forecast.rate(self) -> Rate {
  claim if @rates is some(rates) {
    rates.has(result) and rates.all(rate => rate <= result)
  } else {
    100 * result == @policy.first_guess_percent * whole
  }

  [a, b, c, d] = @rates else return @policy.first_guess_percent * (whole / 100)
  max(max(a, b), max(c, d))
}

// The prediction is the rate's part of the program's space, or else what's live, if that's more.
// That's true up to rounding, where one more word of prediction takes its margin from the space
// too.
pub spec fn Forecast.predicts(self, predicted: Int, live: Int, space: Int) -> Bool {
  opaque
  predicted >= live
    and 100 * whole * (predicted + 1) > @rate() * (100 * (space - 1) - @policy.margin_percent)
    and (predicted == live or (whole - 1) * predicted <= @rate() * (space + 1))
}

// The reserve's room is its share of the free space, and there's no reserve if what's live exceeds
// that. Otherwise it has the prediction and the margin, and is no less than the least reserve,
// unless it has filled its room or half of the heap.
pub spec fn Forecast.allots(self, plan: Plan, capacity: Int, live: Int, free: Int) -> Bool {
  opaque
  room = free * min(@policy.max_share_percent, 99) / 100
  if live > room { return plan.reserve == 0 }
  plan.reserve <= room
    and plan.reserve >= min(@policy.least_reserve, min(room, capacity / 2))
    and (100 * plan.reserve >= plan.predicted * (100 + @policy.margin_percent)
      or plan.reserve == min(room, capacity / 2))
}

// Plans the next collection of a heap that has live words of survivors, and is about to give
// request words to the program.
pub fn Forecast.plan(self, capacity: Words, live: Words, request: Words) -> Plan {
  spec share = min(@policy.max_share_percent, 99)

  require live + request <= capacity

  claim @predicts(result.predicted, live, space: capacity - result.reserve)
  claim result.predicted == live or whole * result.predicted <= @rate() * capacity
  claim @allots(result, capacity, live, free: capacity - live - request)

  // The reserve never costs the program its request, or more than half of the heap.
  claim live + request + result.reserve <= capacity
  claim 2 * result.reserve <= capacity

  // The program gets on with its work: any policy leaves it a hundredth of the free space.
  claim 100 * (capacity - live - request - result.reserve) >= capacity - live - request

  // It holds all that's live, unless that would take more than its share of the free space. Then
  // there's none.
  claim if 100 * live <= (capacity - live - request) * share {
    result.reserve >= live
  } else {
    result.reserve == 0
  }

  // It's never more than the prediction and the margin, rounded up, or else the least reserve.
  claim 100 * (result.reserve - 1) < result.predicted * (100 + @policy.margin_percent)
    or result.reserve <= @policy.least_reserve

  // A reserve that can't hold what's live would fall back anyway, and only make collections more
  // frequent. No more than half is ever needed, since the survivors all come from the rest.
  room = (capacity - live - request) * min(@policy.max_share_percent, 99) / 100
  limit = if live > room { 0 } else { min(capacity / 2, room) }
  scale = 100 + Int(@policy.margin_percent)

  // The rate applies to the program's space, which is whatever the reserve leaves. This solves
  // predicted = rate * (capacity - predicted * scale / 100).
  rate = @rate()
  by_rate = capacity * rate / (whole + rate * scale / 100)

  // If the reserve stops at its limit, that space is larger, and so more of it survives.
  at_limit = (capacity - limit) * rate / whole

  // A larger reserve shrinks that space, but long-lived objects don't shrink with it.
  predicted = max(max(by_rate, at_limit), live)
  reserve = min((predicted * scale).ceil_div(100), limit)
  prove (predicted + 1) * (100 * whole + rate * scale) > 100 * capacity * rate
  least = min(@policy.least_reserve, limit)
  if reserve >= least { return Plan { predicted, reserve } }

  // The least reserve leaves a smaller space, so less of it survives. Rounding mustn't raise the
  // prediction, or its margin could take it past the reserve.
  at_least = (capacity - least) * rate / whole
  Plan { predicted: max(min(at_least, predicted), live), reserve: least }
}
