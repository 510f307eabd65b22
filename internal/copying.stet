// The fast path: Cheney's breadth-first copy of the survivors into the reserve.
//
//     | objects, live and dead | copies |  room  |
//     first_address            base     free     words.size - padding
//
// The copies move to the start of the heap in one block when the collection ends, which leaves the
// free space in one piece. Links are given those final addresses from the start, so that the move
// needn't look at them.

import ./blocks
import ./layout { Words, first_address, header_size, null, padding }

// How far the copying got. A link is finished once it holds its target's final address. The
// unfinished ones are in roots[roots_done..], in words[next_link..links_end], which is part of the
// copy that was being scanned, and in the copies from scan to free.
pub data Progress {
  base: Size,
  free: Size,
  roots_done: Size,
  next_link: Size = 0,
  links_end: Size = 0,
  scan: Size,
  is_complete: Bool = false,
}

pub fn Progress.copied(self) -> Words { @free - @base }

// Replaces each unfinished link, in the roots and in the copies, with what update returns for it.
pub inline fn Progress.update_unfinished(
  self,
  edit words: [u32],
  edit roots: [u32],
  reads_targets: Bool,
  update: fn(edit [u32], u32) -> u32,
) {
  require @free + padding <= words.size

  for index in @roots_done..roots.size { roots[index] = update(edit words, roots[index]) }
  for at in @next_link..@links_end {
    if reads_targets { layout.prefetch_target(words, at + padding) }
    words[at] = update(edit words, words[at])
  }

  var scan = @scan
  while scan < @free {
    links = scan + header_size
    links_end = links + layout.link_count(words, scan)
    ahead = layout.look_ahead_distance(layout.object_size(words, scan))
    scan += layout.object_size(words, scan)
    for at in links..links_end {
      if reads_targets { layout.prefetch_target(words, at + ahead) }
      words[at] = update(edit words, words[at])
    }
  }
}

// Copies what the roots reach into words[base..], until that's done or an object doesn't fit.
pub simd fn copy_survivors(edit words: [u32], edit roots: [u32], base: Size) -> Progress {
  require first_address <= base <= words.size - padding,
    words.size <= 0xffff_ffff + first_address + padding

  var free: Size = base
  for index in 0..roots.size {
    roots[index] = evacuate(edit words, roots[index], base, edit free)
      else return Progress { base, free, roots_done: index, scan: base }
  }

  var scan: Size = base
  while scan < free {
    links = scan + header_size
    links_end = links + layout.link_count(words, scan)
    ahead = layout.look_ahead_distance(layout.object_size(words, scan))
    scan += layout.object_size(words, scan)
    for at in links..links_end {
      layout.prefetch_target(words, at + ahead)
      words[at] = evacuate(edit words, words[at], base, edit free)
        else return Progress { base, free, roots_done: roots.size, next_link: at, links_end, scan }
    }
  }

  Progress { base, free, roots_done: roots.size, scan, is_complete: true }
}

// Returns the final address of a link's target, and copies it if this is the first link to it.
// Returns none, having changed nothing, if there's no room for the copy.
inline fn evacuate(edit words: [u32], link: u32, base: Size, edit free: Size) -> u32? {
  if link == null { return null }
  layout.check_address(words, link)

  // An object that was already copied has size 0, so the same steps serve for it with no branch.
  size = layout.object_size(words, link)
  earlier_address = layout.forwarding_address(words, link)
  if free + size > words.size - padding { return none }

  blocks.copy_to_free(edit words, link, free, size)
  final_address = u32(if size == 0 { Int(earlier_address) } else { free - (base - first_address) })
  layout.forward(edit words, link, final_address)
  free += size
  final_address
}

// Moves the copies to their final place, at the start of the heap.
pub fn move_copies_home(edit words: [u32], progress: Progress) {
  words.copy_items(progress.base, first_address, progress.copied())
}
