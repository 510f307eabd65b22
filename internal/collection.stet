// What a collection has to do, and why the steps add up to that. None of this is built.

import ./copying { Progress }
import ./layout { first_address, null }
import ./model { Snapshot }
import ./placement { Placement }

// The heap afterward has each object that the roots reached, once, and nothing else.
pub spec fn is_collection(before: Snapshot, after: Snapshot, moves: Placement) -> Bool {
  opaque

  claim if result {
    after.is_sound() and after.end() == first_address + before.live_words()
  }

  after.is_sound()
    and after.end() == first_address + before.live_words()
    and moves.has_moved_roots(before, after.roots)
    and (every address in first_address..before.end() {
      if before.reaches(address) { has_survived(before, after, moves, address) }
    })
    and (every address in first_address..before.end() {
      if before.is_object(address) and moves.has(address) { before.reaches(address) }
    })
    and every to in first_address..after.end() {
      if after.is_object(to) {
        before.reaches(moves.source(to)) and moves.target(moves.source(to)) == to
      }
    }
}

// The object has a new address to itself, with the same header and data, and its links lead to
// wherever their targets went.
pub spec fn has_survived(
  before: Snapshot,
  after: Snapshot,
  moves: Placement,
  address: Int,
) -> Bool {
  to = moves.target(address)
  after.is_object(to)
    and moves.source(to) == address
    and every at in address..before.object_end(address) {
      after.word(to + at - address) == moves.moved_word(before, at)
    }
}

pub spec fn new_owners(heap: Snapshot, moves: Placement) -> [Int] {
  opaque

  claim result.size == moves.end()
  claim every to in 0..moves.end() { result[to] == moves.target(heap.owner(moves.source(to))) }

  range_list(0, moves.end()).map(to => moves.target(heap.owner(moves.source(to))))
}

// The heap afterward has the placed objects, and they're all that any root or link leads to.
pub spec fn is_arranged(before: Snapshot, after: Snapshot, moves: Placement) -> Bool {
  moves.fits(before)
    and moves.is_closed(before)
    and after.end() == moves.end()
    and after.owners == new_owners(before, moves)
    and moves.has_moved_roots(before, after.roots)
    and moves.fills(before, after.words, first_address, moves.end(), 0)
}

pub proof fn arranged_is_collected(before: Snapshot, after: Snapshot, moves: Placement) {
  require is_arranged(before, after, moves)
  claim is_collection(before, after, moves)

  arranged_is_sound(before, after, moves)
  prove every at in first_address..before.end() {
    moves.has(at) == before.reaches(before.owner(at))
  } by {
    live_is_placed(before, moves, before.owner(at))
  }

  placed_are_live(before, moves)
  prove every address in first_address..before.end() {
    if before.reaches(address) { has_survived(before, after, moves, address) }
  } by {
    about_survivor(before, after, moves, address)
  }

  // Each object afterward came from one live object, so nothing was duplicated.
  prove every to in first_address..after.end() {
    if after.is_object(to) {
      before.reaches(moves.source(to)) and moves.target(moves.source(to)) == to
    }
  }
}

proof fn about_survivor(before: Snapshot, after: Snapshot, moves: Placement, address: Int) {
  to = moves.target(address)

  require is_arranged(before, after, moves), before.is_object(address), moves.has(address)

  claim has_survived(before, after, moves, address) and after.is_sound_object(to)
  claim after.word(to) == before.word(address) and after.word(to + 1) == before.word(address + 1)

  placement.about_placed(before, moves, to)
}

proof fn arranged_is_sound(before: Snapshot, after: Snapshot, moves: Placement) {
  require is_arranged(before, after, moves)
  claim after.is_sound()

  prove every to in first_address..after.end() {
    after.is_sound_word(to) and after.is_sound_object(after.owner(to))
  } by {
    at = moves.source(to)
    about_survivor(before, after, moves, before.owner(at))
  }
}

// The placed objects are a closed set, so they include all that the roots reach.
pub proof fn live_is_placed(heap: Snapshot, moves: Placement, address: Int) {
  require moves.fits(heap), moves.is_closed(heap)
  claim if heap.reaches(address) { moves.has(address) }

  placed = range_list(0, heap.end()).map(at => moves.has(at))
  unfold moves.is_closed(heap)
  prove every at in first_address..heap.end() {
    if heap.is_link(at) and moves.has(heap.owner(at)) {
      heap.word(at) == null or moves.has(heap.word(at))
    }
  } by {
    placement.about_target(heap, moves, at)
  }

  prove heap.is_closed(placed)
  unfold heap.reaches(address)
}

// What's placed is no larger than what's live, and the same size if nothing live is left out.
proof fn placed_are_live(heap: Snapshot, moves: Placement) {
  require moves.fits(heap)
  claim moves.end() <= first_address + heap.live_words()
  claim if every at in first_address..heap.end() { moves.has(at) == heap.reaches(heap.owner(at)) } {
    moves.end() == first_address + heap.live_words()
  }

  count_placed(heap, moves, heap.end())
}

proof fn count_placed(heap: Snapshot, moves: Placement, end: Int) {
  placed = moves.targets[first_address..end].count(to => to != null)
  live = range_list(first_address, end).count(at => heap.reaches(heap.owner(at)))

  require moves.fits(heap), first_address <= end <= heap.end()
  decreases end

  claim placed <= live
  claim if every at in first_address..end { moves.has(at) == heap.reaches(heap.owner(at)) } {
    placed == live
  }

  if end > first_address {
    count_placed(heap, moves, end - 1)
    placement.about_target(heap, moves, end - 1)
  }
}

// If copying was completed, it left nothing behind.
pub proof fn all_are_copied(
  heap: Snapshot,
  copies: Placement,
  progress: Progress,
  words: [u32],
  roots: [u32],
) {
  require progress.left(heap, copies, words, roots), progress.finished() >= progress.free
  require progress.roots_done == heap.roots.size
  claim copies.is_closed(heap) and copies.has_moved_roots(heap, roots)
  claim copies.fills(heap, words, first_address, copies.end(), copying.shift(heap))
}

// If it wasn't, the live objects couldn't all have been copied.
pub proof fn too_much_is_live(heap: Snapshot, copies: Placement, room: Int) {
  require copies.fits(heap), copying.has_no_room(heap, copies, room)
  claim first_address + heap.live_words() > copies.end() + room

  prove every address in first_address..heap.end() {
    if heap.reaches(address) and not copies.has(address) {
      copies.end() + heap.word(address) <= first_address + heap.live_words()
    }
  } by {
    placement.one_more_fits(heap, copies, address)
    placed_are_live(heap, copies.with_object(heap, address))
  }
}

pub proof fn root_survives(before: Snapshot, after: Snapshot, moves: Placement, index: Int) {
  require before.is_sound(), is_collection(before, after, moves), 0 <= index < before.roots.size
  claim after.is_target(moves.target(before.roots[index]))
}
