// The fallback's second half: slides the marked objects together, next to where the copies will go.
//
//     | marked, dead and forwarded objects | copies |      before
//     | room for the copies | marked |     | copies |      after
//
// The copies go first, so that the links which copying finished stay right. The marked objects
// can't reach the reserve, since every copy left an original of the same size below it.

part proofs/sliding

import ./blocks
import ./copying { Progress, resolved }
import ./layout { Words, damaged, first_address, header_size, null, padding }
import ./marking { has_marked, is_kept, marked_hold, marks_fit }
import ./marks { Marks, count_to, is_marked }
import ./model { Snapshot }
import ./placement { Placement }

// Gives every remaining link its final address, and moves the marked objects. Returns their size.
// moves starts with just the copies, and the marked objects are added to it.
pub fn slide_marked(
  edit words: [u32],
  edit roots: [u32],
  edit bitmap: Marks,
  progress: Progress,
  heap: ProofOnly<Snapshot>,
  edit moves: ProofOnly<Placement>,
) -> Words {
  spec marked = (old bitmap).list()
  spec is_fair = has_marked(heap, old moves, progress, marked, old words, old roots)
    and progress.roots_done <= (old roots).size
  spec copies_end = (old moves).end()

  proved require progress.is_within(words) and progress.free < bitmap.list().size
  claim terminates
  claim never panics except [damaged]
  claim before damaged() { not is_fair }
  claim bitmap.list() == marked and bitmap.is_tallied(progress.base)
  claim if is_fair {
    is_sliding(heap, old moves, moves, marked)
      and moves.end() == copies_end + result
      and moves.has_moved_roots(heap, roots)
      and moves.fills(heap, words, first_address, copies_end, copying.shift(heap))
      and moves.fills(heap, words, copies_end, moves.end(), 0)
  }

  copies = moves
  moves = proof_only(with_marked(heap, copies, marked, first_address))
  proof if is_fair { start_sliding(heap, copies, marked) }

  proof if is_fair { marks.count_over_gap(marked, heap.end(), marked.size) }
  size = bitmap.tally(progress.base)
  slide = Slide.of(progress)
  update_copies(edit words, edit roots, bitmap, progress, slide, heap, copies, moves)
  slide_runs(edit words, bitmap, slide, heap, copies, moves)
  size
}

// Where slide_marked put a link's target. The marks mustn't have been cleared yet.
pub fn address_after(
  link: u32,
  bitmap: Marks,
  progress: Progress,
  heap: ProofOnly<Snapshot>,
  copies: ProofOnly<Placement>,
  moves: ProofOnly<Placement>,
) -> u32 {
  spec is_fair = is_sliding(heap, copies, moves, bitmap.list())
    and bitmap.is_tallied(progress.base)
    and progress.describes(heap, copies)
    and not copies.has(link)
    and is_kept(copies, bitmap.list(), link)
    and heap.is_target(link)
    and progress.free < bitmap.list().size

  proved require first_address <= progress.base <= progress.free <= first_address + 0xffff_ffff
  claim never panics except [damaged]
  claim before damaged() { not is_fair }
  claim if is_fair { result == moves.target(link) }

  slide = Slide.of(progress)
  proof if is_fair {
    destination_is_right(heap, copies, moves, bitmap.list(), slide, link)
  }

  final_address(link, bitmap, slide)
}

// Gives each weak link its target's final address, or null if that was neither copied nor marked.
// Links to copies have to be resolved already, and the marks mustn't have been cleared yet.
pub simd fn update_weak(
  edit links: [u32],
  bitmap: Marks,
  progress: Progress,
  heap: ProofOnly<Snapshot>,
  copies: ProofOnly<Placement>,
  moves: ProofOnly<Placement>,
  unresolved: ProofOnly<List<u32>>,
) {
  spec is_fair = is_sliding(heap, copies, moves, bitmap.list())
    and bitmap.is_tallied(progress.base)
    and progress.describes(heap, copies)
    and heap.are_objects(unresolved)
    and copying.are_resolved(heap, copies, unresolved, old links)

  proved require first_address <= progress.base <= progress.free <= first_address + 0xffff_ffff
  proved require progress.free < bitmap.list().size
  claim never panics except [damaged]
  claim before damaged() { not is_fair }
  claim if is_fair { moves.has_moved(unresolved, links) }

  slide = Slide.of(progress)
  for at in 0..links.size {
    invariant if is_fair {
      every done in 0..at { links[done] == moves.target(unresolved[done]) }
    }

    proof if is_fair {
      destination_is_right(heap, copies, moves, bitmap.list(), slide, unresolved[at])
    }

    link = links[at]
    has_survived = link >= progress.base or bitmap.has(link)
    links[at] = if has_survived { final_address(link, bitmap, slide) } else { null }
  }
}

// The copies move down by shift, and the marked objects go after that many copied words.
data Slide { shift: Words, copied: Words }

fn Slide.of(progress: Progress) -> Slide {
  Slide { shift: progress.base - first_address, copied: progress.copied() }
}

simd fn update_copies(
  edit words: [u32],
  edit roots: [u32],
  bitmap: Marks,
  progress: Progress,
  slide: Slide,
  heap: ProofOnly<Snapshot>,
  copies: ProofOnly<Placement>,
  moves: ProofOnly<Placement>,
) {
  spec marked = bitmap.list()
  spec is_fair = has_marked(heap, copies, progress, marked, old words, old roots)
    and progress.roots_done <= (old roots).size
    and is_ready(heap, copies, moves, bitmap, slide)

  require progress.free + padding <= words.size
  proved require progress.is_within(words)
  claim terminates
  claim never panics except [damaged]
  claim before damaged() { not is_fair }
  claim if is_fair {
    blocks.agree(words, old words, 0, heap.end())
      and moves.has_moved_roots(heap, roots)
      and moves.fills(heap, words, first_address, copies.end(), slide.shift)
  }

  proof if is_fair {
    prove every at in progress.roots_done..roots.size { can_move(roots[at], marked, slide) } by {
      destination_is_right(heap, copies, moves, marked, slide, heap.roots[at])
    }
  }

  update_links(edit roots, progress.roots_done, roots.size, bitmap, slide)
  prove if is_fair {
    every at in 0..roots.size { roots[at] == moves.target(heap.roots[at]) }
  }

  proof if is_fair {
    start_updating(heap, copies, moves, marked, words, progress.finished(), progress.free)
    copy_can_move(
      heap,
      copies,
      moves,
      marked,
      slide,
      words,
      progress.finished(),
      progress.finished(),
      progress.links_end,
      progress.scan,
    )
  }

  update_links(edit words, progress.next_link, progress.links_end, bitmap, slide)

  var scan = progress.scan
  while scan < progress.free {
    invariant if is_fair {
      copies_are_updated(heap, copies, moves, words, scan)
        and blocks.agree(words, old words, 0, heap.end())
        and heap.end() <= scan
        and copies.is_boundary(heap, scan - slide.shift)
    }

    spec (start, before) = (scan, words)
    proof if is_fair { enter_copy(heap, copies, moves, words, scan) }
    links = scan + header_size
    (links_end, end) = layout.extent(words, scan, progress.free)
    scan = end
    proof if is_fair {
      copy_can_move(heap, copies, moves, marked, slide, words, start, links, links_end, scan)
    }

    update_links(edit words, links, links_end, bitmap, slide)
    proof if is_fair {
      copy_is_updated(
        heap, copies, moves, marked, slide, before, words, start, links, links_end, scan,
      )
    }
  }
}

// Moves each run of marked objects that lie side by side as one block.
//
// That's only safe downward. The runs that belong higher up all come before the others, so they
// gather at the start of the heap, and then move up together.
simd fn slide_runs(
  edit words: [u32],
  bitmap: Marks,
  slide: Slide,
  heap: ProofOnly<Snapshot>,
  copies: ProofOnly<Placement>,
  moves: ProofOnly<Placement>,
) {
  spec marked = bitmap.list()
  spec is_fair = is_ready(heap, copies, moves, bitmap, slide)
    and marked_hold(heap, copies, marked, old words, 0)
    and marking.marked_are_closed(heap, copies, marked)

  require first_address + slide.shift + slide.copied + padding <= words.size
  proved require first_address + slide.shift < bitmap.list().size
  proved require layout.is_padded(words, first_address + slide.shift)
  claim terminates
  claim never panics except [damaged]
  claim before damaged() { not is_fair }
  claim if is_fair {
    blocks.agree(words, old words, heap.end(), words.size)
      and moves.fills(heap, words, copies.end(), moves.end(), 0)
  }

  proof if is_fair {
    marking.about_mark(heap, copies, marked, 0)
    start_sliding(heap, copies, marked)
    prove not marked[heap.end()]
  }

  var end: Size = 0, to: Size = first_address, gathered: Size = 0
  while bitmap.next(end, first_address + slide.shift) is some(start) {
    invariant end <= first_address + slide.shift and gathered <= end and to <= first_address + end
    invariant if is_fair {
      blocks.agree(words, old words, end, words.size)
        and end <= heap.end()
        and not is_marked(marked, end)
        and to == first_address + count_to(marked, end)
        and to <= max(end, first_address)
        and (first_address + gathered == to
          or first_address + gathered < to and to + slide.copied <= end)
        and have_slid(heap, moves, words, slide.copied, gathered, to)
    }

    spec last_end = end
    end = bitmap.next_gap(start)
    proof if is_fair { about_run(heap, copies, moves, marked, last_end, start, end) }

    if end > first_address + slide.shift { damaged() }
    update_run(edit words[start..end], bitmap, slide, heap, copies, moves, proof_only(start))
    proof if is_fair {
      prove every at in start..end { words[at] == moves.moved_word(heap, at) } by {
        prove words[start..end][at - start] == words[at]
      }
    }

    // Even in a damaged heap, the moves stay in bounds.
    prove start <= end and gathered <= start and to <= first_address + start
    if to + slide.copied <= start {
      words.copy_items(start, to + slide.copied, end - start)
    } else {
      words.copy_items(start, to, end - start)
      gathered += end - start
    }

    to += end - start
    prove if is_fair { have_slid(heap, moves, words, slide.copied, gathered, to) }
  }

  proof if is_fair { marks.count_over_gap(marked, end, heap.end()) }
  words.copy_items(first_address, first_address + slide.copied, gathered)
}

// update_run steps from header to header, so it starts to load the words this far ahead. A prefetch
// may be past the end of the run, so this doesn't depend on the heap's padding.
const prefetch_distance = 256

// The run starts at this address in the heap.
inline fn update_run(
  edit run: [u32],
  bitmap: Marks,
  slide: Slide,
  heap: ProofOnly<Snapshot>,
  copies: ProofOnly<Placement>,
  moves: ProofOnly<Placement>,
  start: ProofOnly<Size>,
) {
  spec marked = bitmap.list()
  spec is_fair = is_ready(heap, copies, moves, bitmap, slide)
    and marking.marked_are_closed(heap, copies, marked)
    and is_run(heap, marked, start, start + (old run).size)
    and every at, word in old run { word == marking.marked_word(heap, copies, start + at) }

  claim before damaged() { not is_fair }
  claim if is_fair {
    every at, word in run { word == moves.moved_word(heap, start + at) }
  }

  var at: Size = 0
  while at + header_size < run.size {
    invariant if is_fair {
      at <= run.size
        and (at == run.size or heap.is_object(start + at))
        and blocks.agree(run, old run, at, run.size)
        and every done in 0..at { run[done] == moves.moved_word(heap, start + done) }
    }

    spec object = at
    proof if is_fair {
      object_is_in_run(heap, copies, marked, start + at, start + run.size)
    }

    run.prefetch(at + prefetch_distance)
    links = at + header_size
    (links_end, end) = layout.extent(run, at, run.size)
    at = end
    prove if is_fair {
      links_end == heap.links_end(start + object) - start
        and at == heap.object_end(start + object) - start
    }

    proof if is_fair {
      prove every word in links..links_end { can_move(run[word], marked, slide) } by {
        model.about_word(heap, start + word)
        destination_is_right(heap, copies, moves, marked, slide, heap.word(start + word))
      }
    }

    update_links(edit run, links, links_end, bitmap, slide)
    proof if is_fair {
      prove every word in object..at { run[word] == moves.moved_word(heap, start + word) } by {
        destination_is_right(heap, copies, moves, marked, slide, heap.word(start + word))
      }
    }
  }

  proof if is_fair and at < run.size {
    object_is_in_run(heap, copies, marked, start + at, start + run.size)
  }
}

inline fn update_links(edit words: [u32], from: Size, end: Size, bitmap: Marks, slide: Slide) {
  claim before damaged() {
    not (slide.can_use(bitmap) and can_all_move(old words, from, end, bitmap.list(), slide))
  }

  claim if slide.can_use(bitmap) {
    are_updated(old words, words, from, end, bitmap.list(), slide)
  }

  for at in from..end { words[at] = final_address(words[at], bitmap, slide) }
}

// This doesn't read the link's target, which may have been overwritten by now. It works out both
// answers, since which one applies is hard to predict.
inline fn final_address(link: u32, bitmap: Marks, slide: Slide) -> u32 {
  claim before damaged() {
    not (slide.can_use(bitmap) and can_move(link, bitmap.list(), slide))
  }

  claim if slide.can_use(bitmap) { result == destination(link, bitmap.list(), slide) }

  if link == null { return null }

  if_copied = link - slide.shift
  if_marked = first_address + slide.copied + bitmap.count_before(link)
  u32.of(if if_copied >= first_address { if_copied } else { if_marked }) else damaged()
}
