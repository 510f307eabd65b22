// The fallback's first half: marks, where they lie, the survivors that weren't copied.
//
// It carries on from the links that copying left unfinished. One that leads to an object that was
// already copied is pointed at the copy in the reserve, so the original is never marked, and only
// one of the two survives. Afterward each unfinished link, and each link of a marked object, is
// null, or leads to a marked object, or is at least base and leads to a copy.

part proofs/marking

import ./blocks
import ./copying { Progress, copies_hold, resolved, roots_hold }
import ./layout { Words, damaged, first_address, header_size, null, padding }
import ./marks { Marks, is_marked }
import ./model { Snapshot }
import ./placement { Placement }
import ./resident

// The stack has one entry for this many words of heap. An object that doesn't fit on it is found
// again by a pass over the marks. Each pass follows a full stack of newly marked objects, which
// have three words or more, so there are at most 43 passes however large the heap is.
const words_per_stack_entry = 128

// The addresses of the first and last objects that didn't fit on the stack.
data Span { first: u32, last: u32 }

// stack[..depth] has marked objects whose links are still to be followed.
pub type Marker { pub marks: Marks, stack: List<u32>, depth: Size = 0, overflow: Span? = none }
  claim @depth <= @stack.size

// Whether it's ready for a collection, with nothing left over from the last one.
pub spec fn Marker.is_idle(self) -> Bool { @has_finished() and marks.none_from(@marks.list(), 0) }

pub spec fn Marker.has_finished(self) -> Bool { @depth == 0 and @overflow is none }

// The marks cover the objects before end, with a block to spare, and the padding follows them.
pub spec fn Marker.covers(self, words: [u32], end: Int) -> Bool {
  layout.is_padded(words, end) and end + marks.block_size < @marks.list().size
}

// Whether a link is null, or its target has been copied or marked.
pub spec fn is_kept(copies: Placement, marked: [Bool], link: Int) -> Bool {
  link == null or copies.has(link) or is_marked(marked, link)
}

// Only whole objects are marked, and only live ones that weren't copied.
pub spec fn marks_fit(heap: Snapshot, copies: Placement, marked: [Bool]) -> Bool {
  opaque
  (every at in 0..marked.size {
    if marked[at] {
      first_address <= at < heap.end() and not copies.has(at) and heap.reaches(heap.owner(at))
    }
  })
    and every at in first_address..heap.end() {
      is_marked(marked, at) == is_marked(marked, heap.owner(at))
    }
}

// What a word of a marked object holds, once marking is over.
pub spec fn marked_word(heap: Snapshot, copies: Placement, at: Int) -> Int {
  if heap.is_link(at) { resolved(heap, copies, heap.word(at)) } else { heap.word(at) }
}

// The state that marking leaves. No root or survivor leads to an object that isn't kept.
pub spec fn has_marked(
  heap: Snapshot,
  copies: Placement,
  progress: Progress,
  marked: [Bool],
  words: [u32],
  roots: [u32],
) -> Bool {
  progress.describes(heap, copies)
    and marks_fit(heap, copies, marked)
    and copies_hold(heap, copies, words, progress.finished(), progress.free)
    and roots_hold(heap, copies, roots, progress.roots_done, roots.size)
    and marked_hold(heap, copies, marked, words, 0)
    and roots_are_kept(heap, copies, marked, roots.size)
    and copies_are_closed(heap, copies, marked, progress.free)
    and marked_are_closed(heap, copies, marked)
}

pub spec fn marked_hold(
  heap: Snapshot,
  copies: Placement,
  marked: [Bool],
  words: [u32],
  from: Int,
) -> Bool {
  heap.end() <= words.size and every at in max(from, 0)..heap.end() {
    if is_marked(marked, at) { words[at] == marked_word(heap, copies, at) }
  }
}

pub spec fn roots_are_kept(heap: Snapshot, copies: Placement, marked: [Bool], count: Int) -> Bool {
  every at in 0..min(count, heap.roots.size) { is_kept(copies, marked, heap.roots[at]) }
}

pub spec fn copies_are_closed(heap: Snapshot, copies: Placement, marked: [Bool], end: Int) -> Bool {
  opaque
  every to in first_address..end - copying.shift(heap) {
    if heap.is_link(copies.source(to)) { is_kept(copies, marked, heap.word(copies.source(to))) }
  }
}

pub spec fn marked_are_closed(heap: Snapshot, copies: Placement, marked: [Bool]) -> Bool {
  opaque
  every at in first_address..heap.end() {
    if is_marked(marked, at) and heap.is_link(at) { is_kept(copies, marked, heap.word(at)) }
  }
}

pub fn Marker.new(capacity: Words) -> Marker {
  claim result.is_idle() and result.marks.list().size > first_address + capacity + marks.block_size

  Marker {
    marks: Marks.new(first_address + capacity),
    stack: resident.filled(capacity / words_per_stack_entry + 1, null),
  }
}

// Objects wait on the stack until there are this many, so that their loads can overlap.
const batch = 64

pub simd fn Marker.mark_uncopied(
  edit self,
  edit words: [u32],
  edit roots: [u32],
  progress: Progress,
  heap: ProofOnly<Snapshot>,
  copies: ProofOnly<Placement>,
) {
  spec first = (old self).work()
  spec finished = progress.finished()
  spec is_fair = progress.describes(heap, copies)
    and is_resolving(heap, copies, first, old words, finished, finished)
    and roots_hold(heap, copies, old roots, progress.roots_done, progress.roots_done)
    and progress.roots_done <= (old roots).size

  require progress.base <= progress.free,
    progress.free + padding <= words.size,
    progress.base + marks.block_size < @marks.size()
  proved require progress.is_within(words) and @covers(words, progress.base)
  claim terminates
  claim never panics except [damaged]
  claim before damaged() { not is_fair }
  claim @has_finished() and has_grown(first.marked, @marks.list())
  claim if is_fair {
    has_marked(heap, copies, progress, @marks.list(), words, roots)
  }

  shift: Words = progress.base - first_address
  enough = min(batch, @stack.size)
  for index in progress.roots_done..roots.size {
    invariant has_grown(first.marked, @marks.list())
    invariant if is_fair {
      is_resolving(heap, copies, @work(), words, finished, finished)
        and roots_hold(heap, copies, roots, progress.roots_done, index)
        and roots_are_kept(heap, copies, @marks.list(), index)
    }

    proof model.root_is_live(heap, index)
    roots[index] = @resolve(
      edit words,
      roots[index],
      shift,
      enough,
      heap,
      copies,
      proof_only((finished, finished)),
    )
  }

  spec after_roots = @marks.list()
  prove if is_fair { roots_are_kept(heap, copies, after_roots, roots.size) }
  @resolve_links(
    edit words,
    progress.next_link,
    progress.links_end,
    ahead: padding,
    shift,
    enough,
    heap,
    copies,
    proof_only(finished),
  )
  proof skip_data(
    heap,
    copies,
    @work(),
    words,
    finished,
    max(finished, if progress.next_link < progress.links_end { progress.links_end } else { 0 }),
    progress.scan,
  )
  var scan = progress.scan
  while scan < progress.free {
    invariant has_grown(first.marked, after_roots) and has_grown(after_roots, @marks.list())
    invariant if is_fair {
      is_resolving(heap, copies, @work(), words, finished, scan)
        and finished <= scan
        and copies.is_boundary(heap, scan - shift)
    }

    proof copying.enter_copy(heap, copies, words, scan, finished, scan)
    links = scan + header_size
    (links_end, end) = layout.extent(words, scan, progress.free)
    ahead = layout.look_ahead_distance(layout.size_at(words, scan))
    proof skip_data(heap, copies, @work(), words, finished, scan, links)
    scan = end
    @resolve_links(
      edit words,
      links,
      links_end,
      ahead,
      shift,
      enough,
      heap,
      copies,
      proof_only(finished),
    )
    proof skip_data(heap, copies, @work(), words, finished, links_end, scan)
  }

  @drain(edit words, shift, heap, copies)
  while @overflow is some(span) {
    invariant @depth == 0 and has_grown(after_roots, @marks.list())
    invariant if is_fair {
      is_resolving(heap, copies, @work(), words, finished, progress.free)
    }

    decreases @work().left()

    @revisit(edit words, span, shift, heap, copies)
  }

  proof if is_fair { all_are_marked(heap, copies, @work(), words) }
}

// Resolves some of a copy's links.
inline fn Marker.resolve_links(
  edit self,
  edit words: [u32],
  from: Size,
  end: Size,
  ahead: Size,
  shift: Words,
  enough: Size,
  heap: ProofOnly<Snapshot>,
  copies: ProofOnly<Placement>,
  finished: ProofOnly<Int>,
) {
  spec first = (old self).work()
  spec is_fair = is_resolving(heap, copies, first, old words, finished, from)
    and shift == copying.shift(heap)
    and heap.end() <= finished <= from <= end <= copies.end() + shift
    and copying.are_last_links(heap, copies, from, end, end)

  proved require @covers(words, first_address + shift)
  claim before damaged() { from < end and not is_fair }
  claim has_grown(first.marked, @marks.list())
  claim if from >= end { @work() == first and words == old words }
  claim if is_fair { is_resolving(heap, copies, @work(), words, finished, end) }

  for at in from..end {
    invariant has_grown(first.marked, @marks.list())
    invariant if is_fair { is_resolving(heap, copies, @work(), words, finished, at) }

    layout.prefetch_target(words, at + ahead)
    proof copying.read_copied_link(heap, copies, words, at, finished)
    link = @resolve(edit words, words[at], shift, enough, heap, copies, proof_only((finished, at)))
    proof if is_fair {
      one_more_resolved(heap, copies, @work(), words, finished, at, link)
    }

    words[at] = link
  }
}

// Visits a link that copying left unfinished, and empties the stack if enough objects are waiting.
inline fn Marker.resolve(
  edit self,
  edit words: [u32],
  link: u32,
  shift: Words,
  enough: Size,
  heap: ProofOnly<Snapshot>,
  copies: ProofOnly<Placement>,
  ends: ProofOnly<(Int, Int)>,
) -> u32 {
  spec first = (old self).work()
  spec is_fair = is_resolving(heap, copies, first, old words, ends.0, ends.1)
    and shift == copying.shift(heap)
    and heap.is_live(link)

  proved require @covers(words, first_address + shift)
  claim before damaged() { not is_fair }
  claim has_grown(first.marked, @marks.list())
  claim if is_fair {
    is_resolving(heap, copies, @work(), words, ends.0, ends.1)
      and result == resolved(heap, copies, link)
      and is_kept(copies, @marks.list(), link)
  }

  new_link = @visit(words, link, shift, heap, copies)
  if @depth >= enough { @drain(edit words, shift, heap, copies) }
  proof still_resolving(heap, copies, first, old words, @work(), words, ends.0, ends.1)
  new_link
}

// Starts from a link that's in neither the roots nor the heap. mark_uncopied has to follow.
pub fn Marker.mark_from(
  edit self,
  edit words: [u32],
  link: u32,
  shift: Words,
  heap: ProofOnly<Snapshot>,
  copies: ProofOnly<Placement>,
) {
  spec first = (old self).work()
  spec base = heap.end()
  spec is_fair = is_resolving(heap, copies, first, old words, base, base)
    and shift == copying.shift(heap)
    and heap.is_live(link)

  proved require @covers(words, first_address + shift)
  claim terminates
  claim never panics except [damaged]
  claim before damaged() { not is_fair }
  claim has_grown(first.marked, @marks.list())
  claim if is_fair {
    is_resolving(heap, copies, @work(), words, base, base) and is_kept(copies, @marks.list(), link)
  }

  ends: ProofOnly<(Int, Int)> = proof_only((first_address + shift, first_address + shift))
  _ = @resolve(edit words, link, shift, enough: 1, heap, copies, ends)
}

// Marks a link's target if it's new, and returns what the link should now hold. A copy lies shift
// words above its final address.
inline fn Marker.visit(
  edit self,
  words: [u32],
  link: u32,
  shift: Words,
  heap: ProofOnly<Snapshot>,
  copies: ProofOnly<Placement>,
) -> u32 {
  spec first = (old self).work()
  spec is_fair =
    is_marking(heap, copies, first, words) and shift == copying.shift(heap) and heap.is_live(link)

  claim before damaged() { not is_fair }
  claim @work().follows(first)
  claim if is_fair {
    has_advanced(heap, copies, first, words, @work(), words)
      and result == resolved(heap, copies, link)
      and is_kept(copies, @marks.list(), link)
      and only_new_are_stacked(first, @work())
  }

  proof if is_fair { read_header(heap, copies, first, words, link) }
  if link == null { return null }
  layout.check_address(link, first_address + shift)
  if layout.is_forwarded(words, link) {
    return u32.of(shift + layout.forwarding_address(words, link)) else damaged()
  }

  if @marks.has(link) { return link }

  if link + layout.size_at(words, link) > first_address + shift { damaged() }
  @marks.add(link, layout.size_at(words, link))
  if layout.link_count(words, link) > 0 {
    layout.prefetch_target(words, header_size + Int(link))
    @push(link)
  }

  proof more_marks_count_more(first.marked, @marks.list(), link, first.marked.size)
  proof if is_fair { one_more_marked(heap, copies, first, @work(), words, link) }
  link
}

inline fn Marker.push(edit self, address: u32) {
  claim @work().has_queued((old self).work(), address) and @marks.list() == (old @marks).list()

  if @depth < @stack.size {
    @stack[@depth] = address
    @depth += 1
  } else {
    span = @overflow else Span { first: address, last: address }
    @overflow = Span { first: min(span.first, address), last: max(span.last, address) }
  }
}

// Visits one link of a marked object, and updates it.
inline fn Marker.follow(
  edit self,
  edit words: [u32],
  at: Size,
  shift: Words,
  heap: ProofOnly<Snapshot>,
  copies: ProofOnly<Placement>,
) {
  spec first = (old self).work()
  spec is_fair = is_marking(heap, copies, first, old words)
    and shift == copying.shift(heap)
    and is_marked(first.marked, at)
    and heap.is_link(at)
    and not first.is_stacked(heap.owner(at))
    and at < (old words).size
    and (old words)[at] == heap.word(at)

  claim before damaged() { not is_fair }
  claim @work().follows(first)
  claim blocks.agree(words, old words, at + 1, words.size)
  claim if is_fair {
    has_advanced(heap, copies, first, old words, @work(), words)
      and not is_missed(heap, copies, @work(), words, at)
      and not @work().is_stacked(heap.owner(at))
  }

  proof if is_fair { read_marked(heap, copies, first, words, at) }
  link = @visit(words, words[at], shift, heap, copies)
  proof if is_fair { one_more_followed(heap, copies, @work(), words, at, link) }
  words[at] = link
}

// Follows links until the stack is empty.
simd fn Marker.drain(
  edit self,
  edit words: [u32],
  shift: Words,
  heap: ProofOnly<Snapshot>,
  copies: ProofOnly<Placement>,
) {
  spec first = (old self).work()
  spec is_fair = is_marking(heap, copies, first, old words) and shift == copying.shift(heap)

  // Testing these once lets the loop do without guards on its indexes.
  require first_address + shift + padding <= words.size,
    first_address + shift + marks.block_size < @marks.size()
  proved require @covers(words, first_address + shift)
  claim terminates
  claim never panics except [damaged]
  claim before damaged() { not is_fair }
  claim @depth == 0 and @work().follows(first)
  claim if is_fair { has_advanced(heap, copies, first, old words, @work(), words) }

  while @depth > 0 {
    invariant @work().follows(first)
    invariant if is_fair { has_advanced(heap, copies, first, old words, @work(), words) }
    decreases @work().left()

    spec unpopped = @work()
    @depth -= 1
    address = Int(@stack[@depth])
    proof if is_fair {
      one_is_popped(heap, copies, unpopped, @work(), words, address)
    }

    layout.check_address(address, first_address + shift)
    links = address + header_size
    (links_end, _) = layout.extent(words, address, first_address + shift)
    for at in links..links_end {
      invariant @work().follows(unpopped) and @work().left() < unpopped.left()
      invariant if is_fair {
        has_advanced_except(heap, copies, first, old words, @work(), words, at, links_end)
          and not @work().is_stacked(address)
          and every later in at..links_end {
            words.get(later) is some(link) and link == heap.word(later)
          }
      }

      @follow(edit words, at, shift, heap, copies)
    }
  }
}

// Follows the links of every marked object in the span that overflowed, apart from those that
// already lead to copies.
fn Marker.revisit(
  edit self,
  edit words: [u32],
  span: Span,
  shift: Words,
  heap: ProofOnly<Snapshot>,
  copies: ProofOnly<Placement>,
) {
  spec first = (old self).work()
  spec is_fair = is_marking(heap, copies, first, old words) and shift == copying.shift(heap)
  spec end = heap.object_end(span.last)

  proved require @depth == 0 and @overflow == span and @covers(words, first_address + shift)
  claim terminates
  claim never panics except [damaged]
  claim before damaged() { not is_fair }
  claim @depth == 0 and @work().follows(first) and @work().left() < first.left()
  claim if is_fair { has_advanced(heap, copies, first, old words, @work(), words) }

  @overflow = none
  proof if is_fair { span_is_taken(heap, copies, first, @work(), words) }
  var from = Int(span.first)
  while from <= span.last {
    invariant @depth == 0 and @work().follows(first) and @work().left() < first.left()
    invariant if is_fair {
      has_advanced_except(heap, copies, first, old words, @work(), words, from, end)
        and (from == heap.end() or heap.is_object(from))
    }

    decreases span.last - from

    layout.check_address(from, first_address + shift)
    address = @marks.next(from, first_address + shift) else damaged()
    proof if is_fair { enter_marked(heap, copies, @work(), words, from, address) }
    layout.check_address(address, first_address + shift)
    links = address + header_size
    (links_end, object_end) = layout.extent(words, address, first_address + shift)
    for at in links..links_end {
      invariant @depth == 0 and @work().follows(first) and @work().left() < first.left()
      invariant if is_fair {
        has_advanced_except(heap, copies, first, old words, @work(), words, at, end)
          and is_marked(@marks.list(), address)
      }

      proof if is_fair { read_marked(heap, copies, @work(), words, at) }
      if words[at] < first_address + shift { @follow(edit words, at, shift, heap, copies) }
      if @depth > 0 { @drain(edit words, shift, heap, copies) }
    }

    from = object_end
  }

  proof if is_fair { model.about_object(heap, span.last) }
}
