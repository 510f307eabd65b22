part of marking

// A Marker as plain values.
pub spec data Work { marked: List<Bool>, stack: List<u32>, overflow: Span? }

pub spec fn Marker.work(self) -> Work {
  Work { marked: @marks.list(), stack: @stack.first_items(@depth), overflow: @overflow }
}

spec fn Work.is_stacked(self, address: Int) -> Bool {
  any entry in @stack { entry == address }
}

spec fn Work.has_overflowed(self, address: Int) -> Bool {
  @overflow is some(span) and span.first <= address <= span.last
}

// The address has been added to the stack, or else to the span.
spec fn Work.has_queued(self, earlier: Work, address: u32) -> Bool {
  span = earlier.overflow else Span { first: address, last: address }
  @stack == earlier.stack + [address] and @overflow == earlier.overflow
    or @stack == earlier.stack
      and @overflow == Span { first: min(span.first, address), last: max(span.last, address) }
}

// Nothing makes this larger, and each object or span that's taken up makes it smaller.
spec fn Work.left(self) -> Int {
  @marked.size - marks.count_to(@marked, @marked.size) + @stack.size + Int(@overflow is not none)
}

pub spec fn has_grown(earlier: [Bool], marked: [Bool]) -> Bool {
  marked.size == earlier.size and every at in 0..earlier.size {
    if earlier[at] { marked[at] }
  }
}

spec fn Work.follows(self, earlier: Work) -> Bool {
  has_grown(earlier.marked, @marked) and @left() <= earlier.left()
}

spec fn only_new_are_stacked(earlier: Work, work: Work) -> Bool {
  every entry in work.stack {
    earlier.is_stacked(entry) or not is_marked(earlier.marked, entry)
  }
}

spec fn is_marked_object(heap: Snapshot, work: Work, address: Int) -> Bool {
  heap.is_object(address) and is_marked(work.marked, address)
}

// The stack has marked objects, and none twice.
spec fn stack_fits(heap: Snapshot, work: Work) -> Bool {
  opaque
  (every entry in work.stack { is_marked_object(heap, work, entry) })
    and every later in 0..work.stack.size {
      every at in 0..later { work.stack[at] != work.stack[later] }
    }
}

// Marking changes nothing below the reserve but the links of objects that have left the stack.
spec fn word_holds(heap: Snapshot, copies: Placement, work: Work, words: [u32], at: Int) -> Bool {
  if copies.has(at) { return copying.is_forwarded(heap, copies, words, at) }
  0 <= at < words.size
    and (words[at] == heap.word(at)
      or is_marked(work.marked, at)
        and is_followed(heap, copies, work, words, at)
        and not work.is_stacked(heap.owner(at)))
}

spec fn words_hold(heap: Snapshot, copies: Placement, work: Work, words: [u32]) -> Bool {
  opaque

  claim if result { heap.end() <= words.size }

  heap.end() <= words.size
    and every at in first_address..heap.end() { word_holds(heap, copies, work, words, at) }
}

spec fn is_followed(heap: Snapshot, copies: Placement, work: Work, words: [u32], at: Int) -> Bool {
  heap.is_link(at)
    and at < words.size
    and words[at] == resolved(heap, copies, heap.word(at))
    and is_kept(copies, work.marked, heap.word(at))
}

spec fn is_marking(heap: Snapshot, copies: Placement, work: Work, words: [u32]) -> Bool {
  copies.fits(heap)
    and copies.end() + copying.shift(heap) <= first_address + 0xffff_ffff
    and marks_fit(heap, copies, work.marked)
    and stack_fits(heap, work)
    and words_hold(heap, copies, work, words)
    and (work.overflow is not some(span)
      or is_marked_object(heap, work, span.first) and is_marked_object(heap, work, span.last))
}

// A marked object's link that hasn't been followed, and that neither the stack nor the span will
// lead back to. Only a loop that's on its way to such a link can make one.
spec fn is_missed(heap: Snapshot, copies: Placement, work: Work, words: [u32], at: Int) -> Bool {
  opaque

  claim if result { heap.is_link(at) and is_marked(work.marked, at) }

  heap.is_link(at)
    and is_marked(work.marked, at)
    and not is_followed(heap, copies, work, words, at)
    and not work.is_stacked(heap.owner(at))
    and not work.has_overflowed(heap.owner(at))
}

// Marking has gone on without touching the reserve, and has missed no link outside from..end.
spec fn has_advanced_except(
  heap: Snapshot,
  copies: Placement,
  earlier: Work,
  before: [u32],
  work: Work,
  words: [u32],
  from: Int,
  end: Int,
) -> Bool {
  is_marking(heap, copies, work, words)
    and blocks.agree(words, before, heap.end(), words.size)
    and every at in first_address..heap.end() {
      if is_missed(heap, copies, work, words, at) {
        from <= at < end or is_missed(heap, copies, earlier, before, at)
      }
    }
}

spec fn has_advanced(
  heap: Snapshot,
  copies: Placement,
  earlier: Work,
  before: [u32],
  work: Work,
  words: [u32],
) -> Bool {
  has_advanced_except(heap, copies, earlier, before, work, words, 0, 0)
}

// The copies' links are resolved up to end, and no link has been missed.
pub spec fn is_resolving(
  heap: Snapshot,
  copies: Placement,
  work: Work,
  words: [u32],
  finished: Int,
  end: Int,
) -> Bool {
  is_marking(heap, copies, work, words)
    and (every at in first_address..heap.end() { not is_missed(heap, copies, work, words, at) })
    and copies_hold(heap, copies, words, finished, end)
    and copies_are_closed(heap, copies, work.marked, end)
}

pub proof fn start_marking(
  heap: Snapshot,
  copies: Placement,
  marker: Marker,
  words: [u32],
  finished: Int,
) {
  work = marker.work()

  require copies.fits(heap),
    marker.is_idle(),
    finished <= copies.end() + copying.shift(heap) <= first_address + 0xffff_ffff
  require copying.originals_hold(heap, copies, words),
    copies_hold(heap, copies, words, finished, finished)

  claim is_resolving(heap, copies, work, words, finished, finished)
}

proof fn more_marks_count_more(earlier: [Bool], marked: [Bool], at: Int, end: Int) {
  require has_grown(earlier, marked), is_marked(marked, at), not is_marked(earlier, at)
  decreases end
  claim marks.count_to(marked, end) >= marks.count_to(earlier, end) + Int(at < end)

  if end > 0 { more_marks_count_more(earlier, marked, at, end - 1) }
}

pub proof fn about_mark(heap: Snapshot, copies: Placement, marked: [Bool], at: Int) {
  require copies.fits(heap), marks_fit(heap, copies, marked)
  claim if is_marked(marked, at) {
    first_address <= at < heap.end() and not copies.has(at) and heap.reaches(heap.owner(at))
  }

  claim if first_address <= at < heap.end() {
    is_marked(marked, at) == is_marked(marked, heap.owner(at))
      and heap.is_sound_word(at)
      and heap.is_sound_object(heap.owner(at))
  }
}

proof fn read_header(heap: Snapshot, copies: Placement, work: Work, words: [u32], address: Int) {
  require is_marking(heap, copies, work, words)
  claim if heap.is_object(address) {
    heap.is_sound_object(address)
      and if copies.has(address) {
        words[address] == 0
          and words[address + 1] == copies.target(address)
          and copies.target(address) + header_size <= copies.end()
      } else {
        words[address] == heap.word(address) and words[address + 1] == heap.word(address + 1)
      }
  }
}

// A marked object's link is as it was, unless it leads to a copy in the reserve.
proof fn read_marked(heap: Snapshot, copies: Placement, work: Work, words: [u32], at: Int) {
  require is_marking(heap, copies, work, words),
    heap.is_link(at),
    is_marked(work.marked, at) or is_marked(work.marked, heap.owner(at))
  claim heap.is_live(heap.word(at))
    and is_marked(work.marked, at)
    and is_marked(work.marked, heap.owner(at))
  claim if words[at] < heap.end() {
    words[at] == heap.word(at)
  } else {
    not is_missed(heap, copies, work, words, at)
  }
}

proof fn one_more_marked(
  heap: Snapshot,
  copies: Placement,
  earlier: Work,
  work: Work,
  words: [u32],
  address: u32,
) {
  end = heap.object_end(address)

  require is_marking(heap, copies, earlier, words)
  require heap.is_object(address),
    heap.reaches(address),
    not is_kept(copies, earlier.marked, address)
  require work.marked.size == earlier.marked.size, end <= work.marked.size
  require every at in 0..work.marked.size {
    work.marked[at] == (earlier.marked[at] or address <= at < end)
  }

  require work.has_queued(earlier, address)
    or heap.word(address + 1) == 0
      and work.stack == earlier.stack
      and work.overflow == earlier.overflow

  claim has_advanced(heap, copies, earlier, words, work, words)
    and only_new_are_stacked(earlier, work)
}

proof fn one_more_followed(
  heap: Snapshot,
  copies: Placement,
  work: Work,
  before: [u32],
  at: Int,
  link: u32,
) {
  words = before.with_item_at(at, link)

  require is_marking(heap, copies, work, before),
    heap.is_link(at),
    is_marked(work.marked, at),
    not work.is_stacked(heap.owner(at))
  require link == resolved(heap, copies, heap.word(at)), is_kept(copies, work.marked, heap.word(at))

  claim has_advanced(heap, copies, work, before, work, words)
    and not is_missed(heap, copies, work, words, at)
}

proof fn one_is_popped(
  heap: Snapshot,
  copies: Placement,
  earlier: Work,
  work: Work,
  words: [u32],
  address: Int,
) {
  links_end = heap.links_end(address)

  require is_marking(heap, copies, earlier, words),
    work.marked == earlier.marked,
    work.overflow == earlier.overflow
  require earlier.stack.size > 0,
    work.stack == earlier.stack[..earlier.stack.size - 1],
    earlier.stack[work.stack.size] == address

  claim has_advanced_except(
    heap,
    copies,
    earlier,
    words,
    work,
    words,
    address + header_size,
    links_end,
  )
  claim is_marked_object(heap, work, address)
    and not work.is_stacked(address)
    and heap.is_sound_object(address)
  claim words[address] == heap.word(address) and words[address + 1] == heap.word(address + 1)
  claim every at in address + header_size..links_end {
    words[at] == heap.word(at) and is_marked(work.marked, at) and heap.is_link(at)
  }
}

proof fn span_is_taken(heap: Snapshot, copies: Placement, earlier: Work, work: Work, words: [u32]) {
  span = earlier.overflow else Span { first: 0, last: 0 }
  end = heap.object_end(span.last)

  require is_marking(heap, copies, earlier, words),
    earlier.overflow is not none,
    work == Work { ..earlier, overflow: none }

  claim has_advanced_except(heap, copies, earlier, words, work, words, span.first, end)
}

// The first mark at or after an object's start is the start of a marked object.
pub proof fn first_mark_is_object(
  heap: Snapshot,
  copies: Placement,
  marked: [Bool],
  from: Int,
  address: Int,
) {
  require copies.fits(heap),
    marks_fit(heap, copies, marked),
    from <= address,
    is_marked(marked, address)
  require from == 0 or from == heap.end() or heap.is_object(from) or not is_marked(marked, from)
  require every at in from..address { not is_marked(marked, at) }
  claim heap.is_object(address)
}

proof fn enter_marked(
  heap: Snapshot,
  copies: Placement,
  work: Work,
  words: [u32],
  from: Int,
  address: Int,
) {
  end = heap.object_end(address)

  require is_marking(heap, copies, work, words),
    heap.is_object(from),
    from <= address,
    is_marked(work.marked, address)
  require every at in from..address { not is_marked(work.marked, at) }

  claim heap.is_object(address)
    and heap.is_sound_object(address)
    and (end == heap.end() or heap.is_object(end))
  claim words[address] == heap.word(address) and words[address + 1] == heap.word(address + 1)
}

proof fn still_resolving(
  heap: Snapshot,
  copies: Placement,
  earlier: Work,
  before: [u32],
  work: Work,
  words: [u32],
  finished: Int,
  end: Int,
) {
  claim if is_resolving(heap, copies, earlier, before, finished, end)
      and has_advanced(heap, copies, earlier, before, work, words)
      and has_grown(earlier.marked, work.marked) {
    is_resolving(heap, copies, work, words, finished, end)
  }
}

proof fn skip_data(
  heap: Snapshot,
  copies: Placement,
  work: Work,
  words: [u32],
  finished: Int,
  from: Int,
  end: Int,
) {
  claim if is_resolving(heap, copies, work, words, finished, from)
      and copying.has_no_links(heap, copies, from, end) {
    is_resolving(heap, copies, work, words, finished, end)
  }
}

proof fn one_more_resolved(
  heap: Snapshot,
  copies: Placement,
  work: Work,
  before: [u32],
  finished: Int,
  at: Int,
  link: u32,
) {
  words = before.with_item_at(at, link)
  source = copies.source(at - copying.shift(heap))

  require is_resolving(heap, copies, work, before, finished, at),
    heap.end() <= finished <= at < before.size,
    heap.is_link(source)
  require link == resolved(heap, copies, heap.word(source)),
    is_kept(copies, work.marked, heap.word(source))

  claim is_resolving(heap, copies, work, words, finished, at + 1)
}

proof fn all_are_marked(heap: Snapshot, copies: Placement, work: Work, words: [u32]) {
  require is_marking(heap, copies, work, words), work.stack.size == 0, work.overflow is none
  require every at in first_address..heap.end() { not is_missed(heap, copies, work, words, at) }
  claim marked_hold(heap, copies, work.marked, words, 0)
    and marked_are_closed(heap, copies, work.marked)
}
