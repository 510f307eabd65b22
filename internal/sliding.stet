// The fallback's second half: slides the marked objects together, next to where the copies will go.
//
//     | marked, dead and forwarded objects | copies |      before
//     | room for the copies | marked |     | copies |      after
//
// The copies go first, so that the links which copying finished stay right. The marked objects
// can't reach the reserve, since every copy left an original of the same size below it.

import ./copying { Progress }
import ./layout { Words, first_address, header_size, null, padding }
import ./marks { Marks }

// Gives every remaining link its final address, and moves the marked objects. Returns their size.
pub fn slide_marked(
  edit words: [u32],
  edit roots: [u32],
  edit marks: Marks,
  progress: Progress,
) -> Words {
  marked = marks.tally(progress.base)
  moves = Moves.of(progress)
  update_copies(edit words, edit roots, marks, progress, moves)
  slide_runs(edit words, marks, moves)
  marked
}

// Where slide_marked put a link's target. The marks mustn't have been cleared yet.
pub fn address_after(link: u32, marks: Marks, progress: Progress) -> u32 {
  final_address(link, marks, Moves.of(progress))
}

// The copies move down by shift, and the marked objects go after that many copied words.
data Moves { shift: Words, copied: Words }

fn Moves.of(progress: Progress) -> Moves {
  Moves { shift: progress.base - first_address, copied: progress.copied() }
}

simd fn update_copies(
  edit words: [u32],
  edit roots: [u32],
  marks: Marks,
  progress: Progress,
  moves: Moves,
) {
  require progress.free + padding <= words.size

  update_links(edit roots, progress.roots_done, roots.size, marks, moves)
  update_links(edit words, progress.next_link, progress.links_end, marks, moves)
  var scan = progress.scan
  while scan < progress.free {
    links = scan + header_size
    links_end = links + layout.link_count(words, scan)
    scan += layout.object_size(words, scan)
    update_links(edit words, links, links_end, marks, moves)
  }
}

// Moves each run of marked objects that lie side by side as one block.
//
// That's only safe downward. The runs that belong higher up all come before the others, so they
// gather at the start of the heap, and then move up together.
simd fn slide_runs(edit words: [u32], marks: Marks, moves: Moves) {
  var end: Size = 0, to: Size = first_address, gathered: Size = 0
  while marks.next(end, first_address + moves.shift) is some(start) {
    end = marks.next_gap(start)
    update_run(edit words[start..end], marks, moves)
    if to + moves.copied <= start {
      words.copy_items(start, to + moves.copied, end - start)
    } else {
      words.copy_items(start, to, end - start)
      gathered += end - start
    }

    to += end - start
  }

  words.copy_items(first_address, first_address + moves.copied, gathered)
}

inline fn update_run(edit run: [u32], marks: Marks, moves: Moves) {
  var at = 0
  while at + header_size < run.size {
    run.prefetch(at + 256)
    links = at + header_size
    links_end = links + layout.link_count(run, at)
    at += layout.object_size(run, at)
    update_links(edit run, links, links_end, marks, moves)
  }
}

inline fn update_links(edit words: [u32], from: Size, end: Size, marks: Marks, moves: Moves) {
  for at in from..end { words[at] = final_address(words[at], marks, moves) }
}

// This doesn't read the link's target, which may have been overwritten by now. It works out both
// answers, since which one applies is hard to predict.
inline fn final_address(link: u32, marks: Marks, moves: Moves) -> u32 {
  if link == null { return null }

  if_copied = link - moves.shift
  if_marked = first_address + moves.copied + marks.count_before(link)
  u32(if if_copied >= first_address { if_copied } else { if_marked })
}
