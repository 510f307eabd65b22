import sim
import tasks

test "handles are released in any order, and the others keep their links and tags" (
  steps: List<(u8, Bool)>,
) {
  var table = Table.new(0), made = List<Handle>(), kept = Set<Handle>(), most = 0
  for (pick, is_strong) in steps {
    if pick % 3 == 0
        and made.get(pick / 3 % max(made.size, 1)) is some(handle)
        and kept.has(handle) {
      table.release(handle)
      _ = kept.swap_remove(handle)
    } else {
      strength: Strength = if is_strong { :strong } else { :weak }
      handle = table.add(u32(100 + made.size), strength, tag: u32(made.size))
      expect not made.has(handle)
      made.push(handle)
      kept.add(handle)
    }

    for number, handle in made {
      expect table.has(handle) == kept.has(handle)
      if kept.has(handle) {
        expect table.link(handle) == 100 + number and table.tag(handle) == number
      }
    }

    // A released handle's memory is used again.
    most = max(most, kept.size)
    expect table.count() == kept.size and table.slots.size == most
  }
}

fn add_when_old(id: u8, made: Size) -> Handle {
  var table = Table { ..Table.new(id), made }
  table.add(2, :strong, tag: 0)
}

test "a table makes 2^55 handles, and then panics before it reaches the next id's" {
  sim.allow_panics(1)
  id = each(u8(0), 3, 254, 255)
  expect add_when_old(id, (1 << 55) - 1) != add_when_old(id +% 1, 0)
  expect add_when_old(id, each(1 << 32, 1 << 40, 1 << 54)) != add_when_old(id, 0)
  expect tasks.isolated(() => add_when_old(id, 1 << 55)) fails tasks.StopReport {
    reason: :panic,
    ..,
  }
}
