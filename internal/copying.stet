// The fast path: Cheney's breadth-first copy of the survivors into the reserve.
//
//     | objects, live and dead | copies |  room  |
//     first_address            base     free     words.size - padding
//
// The copies move to the start of the heap in one block when the collection ends, which leaves the
// free space in one piece. Links are given those final addresses from the start, so that the move
// needn't look at them.

part proofs/copying

import ./blocks
import ./layout { Words, damaged, first_address, header_size, null, padding }
import ./model { Snapshot }
import ./placement { Placement }

// How far the copying got. A link is finished once it holds its target's final address. The
// unfinished ones are in roots[roots_done..], in words[next_link..links_end], which is part of the
// copy that was being scanned, and in the copies from scan to free.
pub data Progress {
  base: Size,
  free: Size,
  roots_done: Size,
  next_link: Size = 0,
  links_end: Size = 0,
  scan: Size,
  is_complete: Bool = false,
}

pub fn Progress.copied(self) -> Words { @free - @base }

pub spec fn Progress.is_within(self, words: [u32]) -> Bool {
  first_address <= @base <= @free and layout.is_padded(words, @free) and @links_end <= @free
}

// The links of the copies before this word are finished, and no later one is.
pub spec fn Progress.finished(self) -> Int {
  if @next_link < @links_end { @next_link } else { @scan }
}

// Whether this is a true account of copies that were made from the heap.
pub spec fn Progress.describes(self, heap: Snapshot, copies: Placement) -> Bool {
  copies.fits(heap)
    and @base == heap.end()
    and @free == copies.end() + shift(heap)
    and @base <= @finished() <= @scan <= @free
    and copies.is_boundary(heap, @scan - shift(heap))
    and are_last_links(heap, copies, @finished(), @links_end, @scan)
}

// A copy lies this far above its final address.
pub spec fn shift(heap: Snapshot) -> Int { heap.end() - first_address }

// Of the copied words in from..end, just those before links_end are links.
pub spec fn are_last_links(
  heap: Snapshot,
  copies: Placement,
  from: Int,
  links_end: Int,
  end: Int,
) -> Bool {
  links_end <= end and every at in from - shift(heap)..end - shift(heap) {
    heap.is_link(copies.source(at)) == (at + shift(heap) < links_end)
  }
}

// What a fallback makes of an unfinished link. It leads to the copy in the reserve, if there is
// one.
pub spec fn resolved(heap: Snapshot, copies: Placement, link: Int) -> Int {
  if copies.has(link) { copies.target(link) + shift(heap) } else { link }
}

// An object that was copied has a forwarding address, and the others are as they were.
pub spec fn originals_hold(heap: Snapshot, copies: Placement, words: [u32]) -> Bool {
  opaque
  heap.end() <= words.size and every at in first_address..heap.end() {
    if copies.has(at) { is_forwarded(heap, copies, words, at) } else { words[at] == heap.word(at) }
  }
}

pub spec fn is_forwarded(heap: Snapshot, copies: Placement, words: [u32], at: Int) -> Bool {
  not heap.is_object(at)
    or at + 1 < words.size and words[at] == 0 and words[at + 1] == copies.target(at)
}

// What a link holds, if it's at this position among links that are finished up to one point, and
// resolved up to another.
pub spec fn link_holds(
  heap: Snapshot,
  copies: Placement,
  link: Int,
  now: Int,
  at: Int,
  finished: Int,
  resolved_end: Int,
) -> Bool {
  if at < finished {
    (link == null or copies.has(link)) and now == copies.target(link)
  } else {
    now == if at < resolved_end { resolved(heap, copies, link) } else { link }
  }
}

// Each copy in the reserve is the same as its original, apart from the links that have been
// updated.
pub spec fn copies_hold(
  heap: Snapshot,
  copies: Placement,
  words: [u32],
  finished: Int,
  resolved_end: Int,
) -> Bool {
  opaque
  copies.end() + shift(heap) <= words.size
    and 0 <= shift(heap)
    and every to in first_address..copies.end() {
      copy_holds(heap, copies, to, words[to + shift(heap)], finished, resolved_end)
    }
}

pub spec fn copy_holds(
  heap: Snapshot,
  copies: Placement,
  to: Int,
  now: Int,
  finished: Int,
  resolved_end: Int,
) -> Bool {
  word = heap.word(copies.source(to))
  if heap.is_link(copies.source(to)) {
    link_holds(heap, copies, word, now, to + shift(heap), finished, resolved_end)
  } else {
    now == word
  }
}

pub spec fn roots_hold(
  heap: Snapshot,
  copies: Placement,
  roots: [u32],
  finished: Int,
  resolved_end: Int,
) -> Bool {
  roots.size <= heap.roots.size and every at in 0..roots.size {
    link_holds(heap, copies, heap.roots[at], roots[at], at, finished, resolved_end)
  }
}

// Some live object that hasn't been copied is larger than the room.
pub spec fn has_no_room(heap: Snapshot, copies: Placement, room: Int) -> Bool {
  any address in first_address..heap.end() {
    heap.reaches(address) and not copies.has(address) and heap.word(address) > room
  }
}

// The state that copying leaves, whether or not it ran out of room.
pub spec fn Progress.left(
  self,
  heap: Snapshot,
  copies: Placement,
  words: [u32],
  roots: [u32],
) -> Bool {
  @describes(heap, copies)
    and originals_hold(heap, copies, words)
    and copies_hold(heap, copies, words, @finished(), @finished())
    and roots_hold(heap, copies, roots, @roots_done, @roots_done)
    and @roots_done <= roots.size
}

// Copies what the roots reach into words[base..], until that's done or an object doesn't fit.
pub simd fn copy_survivors(
  edit words: [u32],
  edit roots: [u32],
  base: Size,
  heap: ProofOnly<Snapshot>,
  edit copies: ProofOnly<Placement>,
) -> Progress {
  require first_address <= base <= words.size - padding,
    words.size <= 0xffff_ffff + first_address + padding
  proved require heap.words == words[..base] and heap.roots == roots
  claim terminates
  claim never panics except [damaged]
  claim before damaged() { not heap.is_sound() }
  claim result.is_within(words) and result.base == base
  claim if heap.is_sound() { result.left(heap, copies, words, roots) }

  // It stops early only at a live object that doesn't fit.
  claim if result.is_complete {
    result.roots_done == roots.size and result.finished() >= result.free
  } else {
    not heap.is_sound() or has_no_room(heap, copies, words.size - padding - result.free)
  }

  copies = proof_only(placement.empty(heap))
  var free: Size = base
  for index in 0..roots.size {
    invariant if heap.is_sound() {
      is_copying(heap, copies, words, free, base)
        and roots_hold(heap, copies, roots, index, index)
        and copies.is_boundary(heap, first_address)
    }

    proof model.root_is_live(heap, index)
    roots[index] = evacuate(
      edit words,
      roots[index],
      base,
      edit free,
      heap,
      edit copies,
      proof_only(base),
    ) else return Progress { base, free, roots_done: index, scan: base }
  }

  var scan: Size = base
  while scan < free {
    invariant if heap.is_sound() {
      is_copying(heap, copies, words, free, scan)
        and roots_hold(heap, copies, roots, roots.size, roots.size)
        and base <= scan
        and copies.is_boundary(heap, scan - shift(heap))
    }

    decreases words.size - scan

    proof enter_copy(heap, copies, words, scan, scan, scan)
    links = scan + header_size
    (links_end, end) = layout.extent(words, scan, free)
    ahead = layout.look_ahead_distance(layout.size_at(words, scan))
    scan = end
    for at in links..links_end {
      invariant base <= free and scan <= free <= words.size - padding
      invariant if heap.is_sound() {
        is_copying(heap, copies, words, free, at)
          and roots_hold(heap, copies, roots, roots.size, roots.size)
          and copies.is_boundary(heap, scan - shift(heap))
          and are_last_links(heap, copies, at, links_end, scan)
      }

      layout.prefetch_target(words, at + ahead)
      proof read_copied_link(heap, copies, words, at, at)
      spec earlier = copies
      moved = evacuate(edit words, words[at], base, edit free, heap, edit copies, proof_only(at))
        else return Progress { base, free, roots_done: roots.size, next_link: at, links_end, scan }
      proof finish_link(heap, copies, words, at, moved)
      words[at] = moved
    }

    proof skip_copied_data(heap, copies, words, links_end, scan)
  }

  Progress { base, free, roots_done: roots.size, scan, is_complete: true }
}

// Returns the final address of a link's target, and copies it if this is the first link to it.
// Returns none, having changed nothing, if there's no room for the copy.
inline fn evacuate(
  edit words: [u32],
  link: u32,
  base: Size,
  edit free: Size,
  heap: ProofOnly<Snapshot>,
  edit copies: ProofOnly<Placement>,
  finished: ProofOnly<Int>,
) -> u32? {
  spec is_fair = is_copying(heap, old copies, old words, old free, finished) and heap.is_live(link)

  proved require base == heap.end() and base <= free <= words.size - padding
  claim before damaged() { not is_fair }
  claim old free <= free <= words.size - padding
  claim if result is none {
    words == old words and free == old free and copies == old copies
  }

  claim if is_fair {
    if result is some(moved) {
      is_copying(heap, copies, words, free, finished)
        and copies.extends(heap, old copies)
        and (link == null or copies.has(link))
        and moved == copies.target(link)
    } else {
      has_no_room(heap, copies, words.size - padding - free)
    }
  }

  if link == null { return null }
  layout.check_address(link, base)

  // An object that was already copied has size 0, so the same steps serve for it with no branch.
  size = layout.size_at(words, link)
  earlier_address = layout.forwarding_address(words, link)
  if free + size > words.size - padding { return none }

  blocks.copy_to_free(edit words, link, free, size)
  final_address = u32.of(
    if size == 0 { Int(earlier_address) } else { free - (base - first_address) }
  ) else damaged()
  layout.forward(edit words, link, final_address)
  proof if is_fair {
    if size == 0 {
      nothing_copied(heap, copies, old words, words, finished)
    } else {
      one_more_copied(heap, copies, old words, words, link, finished)
    }
  }

  copies = proof_only(if size == 0 { copies } else { copies.with_object(heap, link) })
  free += size
  final_address
}

// Moves the copies to their final place, at the start of the heap.
pub fn move_copies_home(edit words: [u32], progress: Progress) {
  proved require progress.is_within(words)
  claim never panics
  claim blocks.agree(words, old words, first_address + progress.copied(), words.size)
  claim every to in first_address..first_address + progress.copied() {
    words[to] == (old words)[to - first_address + progress.base]
  }

  words.copy_items(progress.base, first_address, progress.copied())
}

// Once copying is complete, gives each weak link its target's final address, or null if that wasn't
// copied. The copies mustn't have been moved home yet.
pub fn update_weak(
  edit links: [u32],
  words: [u32],
  progress: Progress,
  heap: ProofOnly<Snapshot>,
  copies: ProofOnly<Placement>,
) {
  spec is_fair = progress.describes(heap, copies)
    and originals_hold(heap, copies, words)
    and heap.are_objects(old links)

  proved require progress.is_within(words)
  claim never panics except [damaged]
  claim before damaged() { not is_fair }
  claim if is_fair { copies.has_moved(old links, links) }

  for at in 0..links.size {
    invariant blocks.agree(links, old links, at, links.size)

    link = links[at]
    layout.check_address(link, progress.base)
    links[at] = if layout.is_forwarded(words, link) {
      layout.forwarding_address(words, link)
    } else {
      null
    }
  }
}

pub spec fn are_resolved(heap: Snapshot, copies: Placement, before: [u32], links: [u32]) -> Bool {
  links.size == before.size
    and every at in 0..links.size { links[at] == resolved(heap, copies, before[at]) }
}

// If copying stopped early, points each weak link whose target was copied at the copy in the
// reserve. That has to be done before sliding overwrites the forwarding addresses.
pub fn resolve_weak(
  edit links: [u32],
  words: [u32],
  progress: Progress,
  heap: ProofOnly<Snapshot>,
  copies: ProofOnly<Placement>,
) {
  spec is_fair = progress.describes(heap, copies)
    and originals_hold(heap, copies, words)
    and heap.are_objects(old links)

  proved require progress.is_within(words)
  claim never panics except [damaged]
  claim before damaged() { not is_fair }
  claim if is_fair { are_resolved(heap, copies, old links, links) }

  for at in 0..links.size {
    invariant blocks.agree(links, old links, at, links.size)
    invariant if is_fair {
      every done in 0..at { links[done] == resolved(heap, copies, (old links)[done]) }
    }

    link = links[at]
    proof if is_fair { read_original(heap, copies, words, link) }
    layout.check_address(link, progress.base)
    if layout.is_forwarded(words, link) {
      copy_address = progress.base - first_address + layout.forwarding_address(words, link)
      links[at] = u32.of(copy_address) else damaged()
    }
  }
}
