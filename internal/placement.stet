// Where a collection puts the survivors, for claims to speak of. None of this is built.

import ./layout { first_address, header_size, null }
import ./model { Snapshot }

// targets has each old word's new address, or null. sources has each new word's old address.
pub spec data Placement { targets: List<Int>, sources: List<Int> }

pub spec fn Placement.end(self) -> Int { @sources.size }

pub spec fn Placement.target(self, at: Int) -> Int {
  if first_address <= at < @targets.size { @targets[at] } else { null }
}

pub spec fn Placement.source(self, to: Int) -> Int {
  if 0 <= to < @sources.size { @sources[to] } else { null }
}

pub spec fn Placement.has(self, at: Int) -> Bool { @target(at) != null }

// What a word should hold once it has moved. A link follows its target, and the rest don't change.
pub spec fn Placement.moved_word(self, heap: Snapshot, at: Int) -> Int {
  if heap.is_link(at) { @target(heap.word(at)) } else { heap.word(at) }
}

// The word moves if its object does, and stays at its place in it. Only live objects move.
pub spec fn Placement.fits_word(self, heap: Snapshot, at: Int) -> Bool {
  object = heap.owner(at)
  if @has(object) {
    @target(at) == @target(object) + at - object
      and first_address <= @target(at) < @end()
      and @source(@target(at)) == at
      and heap.reaches(object)
  } else {
    not @has(at)
  }
}

// Some of a sound heap's live objects are placed, each once, with no gaps between them.
pub spec fn Placement.fits(self, heap: Snapshot) -> Bool {
  opaque

  claim if result {
    heap.is_sound() and @targets.size == heap.end() and first_address <= @end() <= heap.end()
  }

  heap.is_sound()
    and @targets.size == heap.end()
    and @end() == first_address + @targets[first_address..].count(to => to != null)
    and (every at in first_address..heap.end() { @fits_word(heap, at) })
    and every to in first_address..@end() { @target(@source(to)) == to }
}

// Whether a placed object starts here, or the next one will.
pub spec fn Placement.is_boundary(self, heap: Snapshot, to: Int) -> Bool {
  to == @end() or first_address <= to < @end() and heap.is_object(@source(to))
}

// All that was placed earlier is still where it was.
pub spec fn Placement.extends(self, heap: Snapshot, earlier: Placement) -> Bool {
  earlier.end() <= @end()
    and @is_boundary(heap, earlier.end())
    and (every to in 0..earlier.end() { @source(to) == earlier.source(to) })
    and every at in 0..earlier.targets.size {
      if earlier.has(at) { @target(at) == earlier.target(at) }
    }
}

// No root or placed object leads to one that was left behind.
pub spec fn Placement.is_closed(self, heap: Snapshot) -> Bool {
  opaque
  (every root in heap.roots { root == null or @has(root) }) and every to in first_address..@end() {
    link = heap.word(@source(to))
    if heap.is_link(@source(to)) { link == null or @has(link) }
  }
}

// The words that belong at from..end are right, and lie offset words above that.
pub spec fn Placement.fills(
  self,
  heap: Snapshot,
  words: [u32],
  from: Int,
  end: Int,
  offset: Int,
) -> Bool {
  every to in from..end {
    0 <= to + offset < words.size and words[to + offset] == @moved_word(heap, @source(to))
  }
}

pub spec fn Placement.has_moved_roots(self, heap: Snapshot, roots: [u32]) -> Bool {
  roots.size <= heap.roots.size
    and every at in 0..roots.size { roots[at] == @target(heap.roots[at]) }
}

// Each link leads to wherever its target went, and is null if that was left behind.
pub spec fn Placement.has_moved(self, before: [u32], links: [u32]) -> Bool {
  links.size == before.size and every at in 0..links.size { links[at] == @target(before[at]) }
}

pub spec fn empty(heap: Snapshot) -> Placement {
  opaque

  claim result.end() == first_address and result.targets.size == heap.end()
  claim every at in 0..heap.end() { result.targets[at] == null }

  Placement { targets: range_list(0, heap.end()).map(_ => 0), sources: [0, 0] }
}

// Places one more object, after the others.
pub spec fn Placement.with_object(self, heap: Snapshot, address: Int) -> Placement {
  opaque
  end = heap.object_end(address)
  if not 0 <= address <= end <= @targets.size { return self }
  Placement {
    targets: @targets[..address] + range_list(@end(), @end() + end - address) + @targets[end..],
    sources: @sources + range_list(address, end),
  }
}

pub proof fn empty_fits(heap: Snapshot) {
  claim if heap.is_sound() { empty(heap).fits(heap) }
}

pub proof fn about_target(heap: Snapshot, moves: Placement, at: Int) {
  claim if moves.fits(heap) and first_address <= at < heap.end() {
    moves.fits_word(heap, at) and heap.is_sound_word(at) and heap.is_sound_object(heap.owner(at))
  }
}

pub proof fn about_source(heap: Snapshot, moves: Placement, to: Int) {
  at = moves.source(to)
  claim if moves.fits(heap) and first_address <= to < moves.end() {
    first_address <= at < heap.end()
      and moves.target(at) == to
      and moves.fits_word(heap, at)
      and heap.is_sound_word(at)
  }
}

// A placed object's words lie side by side, up to the next boundary.
pub proof fn about_placed(heap: Snapshot, moves: Placement, to: Int) {
  address = moves.source(to)
  size = heap.word(address)

  require moves.fits(heap), first_address <= to < moves.end(), heap.is_object(address)

  claim heap.is_sound_object(address) and moves.is_boundary(heap, to + size)
  claim every word in to..to + size { moves.source(word) == address + word - to }

  prove every word in to..to + size {
    moves.source(word) == address + word - to and word < moves.end()
  } by {
    about_target(heap, moves, address + word - to)
  }

  if to + size < moves.end() {
    next = moves.source(to + size)
    if heap.owner(next) != next { prove heap.owner(next - 1) == heap.owner(next) }
  }
}

pub proof fn one_more_fits(heap: Snapshot, moves: Placement, address: Int) {
  after = moves.with_object(heap, address)
  end = heap.object_end(address)

  require moves.fits(heap), heap.is_object(address), heap.reaches(address), not moves.has(address)

  claim after.fits(heap)
    and after.extends(heap, moves)
    and after.end() == moves.end() + end - address
  claim every at in 0..heap.end() {
    after.target(at)
      == if address <= at < end { moves.end() + at - address } else { moves.target(at) }
  }

  claim every to in moves.end()..after.end() { after.source(to) == address + to - moves.end() }
  claim every at in address..end { not moves.has(at) }

  model.about_object(heap, address)
  prove every at in address..end { moves.targets[at] == null }

  prove every at in first_address..heap.end() { after.fits_word(heap, at) }

  prove after.end() == first_address + after.targets[first_address..].count(to => to != null) by {
    (front, back) = (moves.targets[first_address..address], moves.targets[end..])
    prove moves.targets[first_address..] == front + moves.targets[address..end] + back
    prove after.targets[first_address..] == front + range_list(moves.end(), after.end()) + back
    prove range_list(moves.end(), after.end()).count(to => to != null) == end - address
  }
}
