part of sliding

// Places each marked object from this address on, in order.
spec fn with_marked(heap: Snapshot, placed: Placement, marked: [Bool], address: Int) -> Placement {
  opaque

  decreases heap.end() - address

  if address >= heap.end() or heap.word(address) == 0 { return placed }
  next = if is_marked(marked, address) { placed.with_object(heap, address) } else { placed }
  with_marked(heap, next, marked, heap.object_end(address))
}

// The survivors are the copies, and then the marked objects that lie before end.
spec fn has_placed(
  heap: Snapshot,
  copies: Placement,
  moves: Placement,
  marked: [Bool],
  end: Int,
) -> Bool {
  opaque

  claim if result {
    moves.fits(heap) and moves.end() == copies.end() + count_to(marked, end)
  }

  moves.fits(heap)
    and moves.end() == copies.end() + count_to(marked, end)
    and (every to in 0..copies.end() { moves.source(to) == copies.source(to) })
    and every at in 0..heap.end() {
      moves.target(at)
        == if at < end and is_marked(marked, at) {
          copies.end() + count_to(marked, at)
        } else {
          copies.target(at)
        }
    }
}

pub spec fn is_sliding(
  heap: Snapshot,
  copies: Placement,
  moves: Placement,
  marked: [Bool],
) -> Bool {
  copies.fits(heap)
    and marks_fit(heap, copies, marked)
    and has_placed(heap, copies, moves, marked, heap.end())
}

spec fn Slide.can_use(self, bitmap: Marks) -> Bool { bitmap.is_tallied(first_address + @shift) }

spec fn Slide.fits(self, heap: Snapshot, copies: Placement) -> Bool {
  @shift == copying.shift(heap) and first_address + @copied == copies.end()
}

spec fn is_ready(
  heap: Snapshot,
  copies: Placement,
  moves: Placement,
  bitmap: Marks,
  slide: Slide,
) -> Bool {
  is_sliding(heap, copies, moves, bitmap.list())
    and slide.fits(heap, copies)
    and slide.can_use(bitmap)
    and copies.end() + slide.shift < bitmap.list().size
}

spec fn destination(link: Int, marked: [Bool], slide: Slide) -> Int {
  if link == null { return null }
  if link - slide.shift >= first_address {
    link - slide.shift
  } else {
    first_address + slide.copied + count_to(marked, link)
  }
}

spec fn can_move(link: Int, marked: [Bool], slide: Slide) -> Bool {
  link < marked.size and destination(link, marked, slide) <= 0xffff_ffff
}

spec fn can_all_move(words: [u32], from: Size, end: Int, marked: [Bool], slide: Slide) -> Bool {
  every at in from..min(end, words.size) { can_move(words[at], marked, slide) }
}

spec fn are_updated(
  before: [u32],
  words: [u32],
  from: Int,
  end: Int,
  marked: [Bool],
  slide: Slide,
) -> Bool {
  words.size == before.size and every at in 0..words.size {
    words[at] == if from <= at < end { destination(before[at], marked, slide) } else { before[at] }
  }
}

// The copies are right up to end, and their links are resolved from there on.
spec fn copies_are_updated(
  heap: Snapshot,
  copies: Placement,
  moves: Placement,
  words: [u32],
  end: Int,
) -> Bool {
  opaque
  shift = copying.shift(heap)
  0 <= shift and copies.end() + shift <= words.size and every to in first_address..copies.end() {
    words[to + shift]
      == if to + shift < end {
        moves.moved_word(heap, moves.source(to))
      } else {
        marking.marked_word(heap, copies, copies.source(to))
      }
  }
}

// The marked words up to this many have been gathered, and the rest up to end are where they
// belong.
spec fn have_slid(
  heap: Snapshot,
  moves: Placement,
  words: [u32],
  copied: Int,
  gathered: Int,
  end: Int,
) -> Bool {
  moves.fills(heap, words, first_address + copied, first_address + copied + gathered, -copied)
    and moves.fills(heap, words, first_address + copied + gathered, copied + end, 0)
}

spec fn is_run(heap: Snapshot, marked: [Bool], start: Int, end: Int) -> Bool {
  heap.is_object(start)
    and not is_marked(marked, end)
    and every at in start..end { is_marked(marked, at) }
}

proof fn rest_are_placed(
  heap: Snapshot,
  copies: Placement,
  placed: Placement,
  marked: [Bool],
  address: Int,
) {
  require copies.fits(heap),
    marks_fit(heap, copies, marked),
    has_placed(heap, copies, placed, marked, address)
  require address == heap.end() or heap.is_object(address)
  decreases heap.end() - address
  claim has_placed(heap, copies, with_marked(heap, placed, marked, address), marked, heap.end())

  if address < heap.end() {
    end = heap.object_end(address)
    next = if is_marked(marked, address) { placed.with_object(heap, address) } else { placed }
    model.about_object(heap, address)

    if is_marked(marked, address) {
      placement.one_more_fits(heap, placed, address)
      prove every at in address..end + 1 {
        count_to(marked, at) == count_to(marked, address) + at - address
      }
    }

    rest_are_placed(heap, copies, next, marked, end)
  }
}

proof fn start_sliding(heap: Snapshot, copies: Placement, marked: [Bool]) {
  require copies.fits(heap), marks_fit(heap, copies, marked)
  claim is_sliding(heap, copies, with_marked(heap, copies, marked, first_address), marked)
  claim marks.none_from(marked, heap.end())

  rest_are_placed(heap, copies, copies, marked, first_address)
}

proof fn about_survivor(
  heap: Snapshot,
  copies: Placement,
  moves: Placement,
  marked: [Bool],
  at: Int,
) {
  require is_sliding(heap, copies, moves, marked)
  claim moves.target(at)
    == if is_marked(marked, at) { copies.end() + count_to(marked, at) } else { copies.target(at) }
  claim if copies.has(at) {
    not is_marked(marked, at) and first_address <= copies.target(at) < copies.end()
  }

  claim if is_marked(marked, at) {
    first_address <= at < heap.end() and moves.source(moves.target(at)) == at
  }

  claim if 0 <= at < copies.end() { moves.source(at) == copies.source(at) }
}

proof fn destination_is_right(
  heap: Snapshot,
  copies: Placement,
  moves: Placement,
  marked: [Bool],
  slide: Slide,
  link: Int,
) {
  require is_sliding(heap, copies, moves, marked), slide.fits(heap, copies)
  claim if is_kept(copies, marked, link) {
    destination(resolved(heap, copies, link), marked, slide) == moves.target(link)
  }

  claim if link == null or copies.has(link) { moves.target(link) == copies.target(link) }
  claim if is_kept(copies, marked, link)
      and heap.is_target(link)
      and copies.end() + slide.shift < marked.size {
    can_move(resolved(heap, copies, link), marked, slide)
  }

  model.about_object(heap, link)
}

proof fn start_updating(
  heap: Snapshot,
  copies: Placement,
  moves: Placement,
  marked: [Bool],
  words: [u32],
  finished: Int,
  free: Int,
) {
  shift = copying.shift(heap)

  require is_sliding(heap, copies, moves, marked),
    copying.copies_hold(heap, copies, words, finished, free),
    free == copies.end() + shift

  claim copies_are_updated(heap, copies, moves, words, finished)
}

proof fn enter_copy(heap: Snapshot, copies: Placement, moves: Placement, words: [u32], at: Int) {
  to = at - copying.shift(heap)

  require copies.fits(heap), copies_are_updated(heap, copies, moves, words, at)
  require first_address <= to < copies.end(), copies.is_boundary(heap, to)

  claim 0 <= at < words.size - 1
    and copying.is_copy_header(heap, copies, at, words[at], words[at + 1])

  copying.about_copy(heap, copies, at)
}

proof fn copy_can_move(
  heap: Snapshot,
  copies: Placement,
  moves: Placement,
  marked: [Bool],
  slide: Slide,
  words: [u32],
  start: Int,
  links: Size,
  links_end: Int,
  end: Int,
) {
  free = copies.end() + slide.shift

  require is_sliding(heap, copies, moves, marked),
    slide.fits(heap, copies),
    marking.copies_are_closed(heap, copies, marked, free)
  require copies_are_updated(heap, copies, moves, words, start),
    copying.are_last_links(heap, copies, links, links_end, end)
  require heap.end() <= start <= links, end <= free < marked.size

  claim can_all_move(words, links, links_end, marked, slide)

  prove every at in links..links_end { can_move(words[at], marked, slide) } by {
    destination_is_right(
      heap,
      copies,
      moves,
      marked,
      slide,
      heap.word(copies.source(at - slide.shift)),
    )
  }
}

// Updating the links of the copy at start..end makes all of it right.
proof fn copy_is_updated(
  heap: Snapshot,
  copies: Placement,
  moves: Placement,
  marked: [Bool],
  slide: Slide,
  before: [u32],
  words: [u32],
  start: Int,
  links: Int,
  links_end: Int,
  end: Int,
) {
  shift = copying.shift(heap)
  free = copies.end() + shift

  require is_sliding(heap, copies, moves, marked),
    slide.fits(heap, copies),
    marking.copies_are_closed(heap, copies, marked, free)
  require copies_are_updated(heap, copies, moves, before, start),
    are_updated(before, words, links, links_end, marked, slide)
  require copying.has_no_links(heap, copies, start, links),
    copying.are_last_links(heap, copies, links, links_end, end),
    links <= end

  claim copies_are_updated(heap, copies, moves, words, end)
}

// The next run after a gap is made of whole objects, which belong side by side.
proof fn about_run(
  heap: Snapshot,
  copies: Placement,
  moves: Placement,
  marked: [Bool],
  gap: Int,
  start: Int,
  end: Int,
) {
  first = copies.end() + count_to(marked, gap)

  require is_sliding(heap, copies, moves, marked),
    gap <= start <= end,
    not is_marked(marked, gap),
    not is_marked(marked, end)
  require is_marked(marked, start),
    every at in gap..start { not is_marked(marked, at) },
    every at in start..end { is_marked(marked, at) }

  claim is_run(heap, marked, start, end) and end <= heap.end()
  claim count_to(marked, end) == count_to(marked, gap) + end - start
  claim every to in first..first + end - start { moves.source(to) == start + to - first }

  marking.first_mark_is_object(heap, copies, marked, gap, start)
  marks.count_over_gap(marked, gap, start)
  prove every to in first..first + end - start { moves.source(to) == start + to - first } by {
    about_survivor(heap, copies, moves, marked, start + to - first)
  }
}

proof fn object_is_in_run(
  heap: Snapshot,
  copies: Placement,
  marked: [Bool],
  address: Int,
  run_end: Int,
) {
  end = heap.object_end(address)

  require copies.fits(heap),
    marks_fit(heap, copies, marked),
    is_run(heap, marked, address, run_end),
    address < run_end

  claim heap.is_sound_object(address) and (end == run_end or end < run_end and heap.is_object(end))
}

// Marking left no link to an object that isn't kept, so none is left behind.
pub proof fn survivors_are_closed(
  heap: Snapshot,
  copies: Placement,
  moves: Placement,
  marked: [Bool],
) {
  free = copies.end() + copying.shift(heap)

  require is_sliding(heap, copies, moves, marked),
    marking.roots_are_kept(heap, copies, marked, heap.roots.size)
  require marking.copies_are_closed(heap, copies, marked, free),
    marking.marked_are_closed(heap, copies, marked)

  claim moves.is_closed(heap) and marks.none_from(marked, heap.end())
}
