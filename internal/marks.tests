// Four whole blocks, so that a range can end exactly at the end of the heap.
const capacity = 256

test "marks agree with a list of Bools" (ranges: List<(u8, u8)>) {
  var marks = Marks.new(capacity), plain = List.filled(capacity, false)
  for (one, other) in ranges {
    start = Int(min(one, other))
    end = Int(max(one, other)) + 1
    marks.add(start, end - start)
    plain[start..end].fill(true)
  }

  expect marks.tally(capacity) == plain.count(is_marked => is_marked)
  for at in 0..=capacity {
    expect marks.has(at) == (plain.get(at) == true)
    expect marks.count_before(at) == plain[..at].count(is_marked => is_marked)
    expect marks.next(at, capacity) == plain[at..].find(true).map(offset => at + offset)
    expect marks.next_gap(at) == at + (plain[at..].find(false) else (capacity - at))
  }

  marks.clear(capacity)
  expect marks.next(0, capacity) is none
}

test "a range is marked exactly, wherever it meets a block's edge" {
  start = each(0, 1, 63, 64, 65)
  end = each(66, 127, 128, 129, 255, 256)
  var marks = Marks.new(capacity)
  marks.add(start, end - start)
  for at in 0..=capacity { expect marks.has(at) == (start <= at < end) }
}
