// A heap has to refuse the Refs of a heap with another id, as it does its own stale ones.
import sim
import tasks
import thinreserve { Collector }

test "one heap doesn't read another's Ref" {
  sim.allow_panics(1)
  var first = Collector.new(100, id: 1), second = Collector.new(100, id: 2)
  mine = first.allocate_from([], [111])
  theirs = second.allocate_from([], [222])

  expect mine != theirs
  expect first.is_current(mine) and not first.is_current(theirs)
  expect second.is_current(theirs) and not second.is_current(mine)
  expect tasks.isolated(() => first.data(mine)[0]) returns 111
  expect tasks.isolated(() => first.data(theirs)[0]) fails tasks.StopReport { .. }
}
