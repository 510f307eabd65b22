// The fallback's first half: marks, where they lie, the survivors that weren't copied.
//
// It carries on from the links that copying left unfinished. One that leads to an object that was
// already copied is pointed at the copy in the reserve, so the original is never marked, and only
// one of the two survives. Afterward each unfinished link, and each link of a marked object, is
// null, or leads to a marked object, or is at least base and leads to a copy.

import ./copying { Progress }
import ./layout { Words, first_address, header_size, null, padding }
import ./marks { Marks }

// The stack has one entry for this many words of heap. An object that doesn't fit on it is found
// again by a pass over the marks. Each pass follows a full stack of newly marked objects, which
// have three words or more, so there are at most 43 passes however large the heap is.
const words_per_stack_entry = 128

// The addresses of the first and last objects that didn't fit on the stack.
data Span { first: u32, last: u32 }

// stack[..depth] has marked objects whose links are still to be followed.
pub type Marker { pub marks: Marks, stack: List<u32>, depth: Size = 0, overflow: Span? = none }

pub fn Marker.new(capacity: Words) -> Marker {
  Marker {
    marks: Marks.new(first_address + capacity),
    stack: List.filled(capacity / words_per_stack_entry + 1, null),
  }
}

// Objects wait on the stack until there are this many, so that their loads can overlap.
const batch = 64

pub simd fn Marker.mark_uncopied(
  edit self,
  edit words: [u32],
  edit roots: [u32],
  progress: Progress,
) {
  require progress.free + padding <= words.size

  shift: Words = progress.base - first_address
  enough = min(batch, @stack.size)
  for index in progress.roots_done..roots.size {
    roots[index] = @resolve(edit words, roots[index], shift, enough)
  }

  @resolve_links(edit words, progress.next_link, progress.links_end, ahead: padding, shift, enough)
  var scan = progress.scan
  while scan < progress.free {
    links = scan + header_size
    links_end = links + layout.link_count(words, scan)
    ahead = layout.look_ahead_distance(layout.object_size(words, scan))
    scan += layout.object_size(words, scan)
    @resolve_links(edit words, links, links_end, ahead, shift, enough)
  }

  @drain(edit words, shift)
  while @overflow.take() is some(span) { @revisit(edit words, span, shift) }
}

// Resolves some of a copy's links.
inline fn Marker.resolve_links(
  edit self,
  edit words: [u32],
  from: Size,
  end: Size,
  ahead: Size,
  shift: Words,
  enough: Size,
) {
  for at in from..end {
    layout.prefetch_target(words, at + ahead)
    words[at] = @resolve(edit words, words[at], shift, enough)
  }
}

// Visits a link that copying left unfinished, and empties the stack if enough objects are waiting.
inline fn Marker.resolve(
  edit self,
  edit words: [u32],
  link: u32,
  shift: Words,
  enough: Size,
) -> u32 {
  resolved = @visit(words, link, shift)
  if @depth >= enough { @drain(edit words, shift) }
  resolved
}

// Starts from a link that's in neither the roots nor the heap. mark_uncopied has to follow.
pub fn Marker.mark_from(edit self, edit words: [u32], link: u32, shift: Words) {
  _ = @visit(words, link, shift)
  @drain(edit words, shift)
}

// Marks a link's target if it's new, and returns what the link should now hold. A copy lies shift
// words above its final address.
inline fn Marker.visit(edit self, words: [u32], link: u32, shift: Words) -> u32 {
  if link == null { return null }
  layout.check_address(words, link)
  if layout.is_forwarded(words, link) { return u32(shift + layout.forwarding_address(words, link)) }
  if @marks.has(link) { return link }

  @marks.add(link, layout.object_size(words, link))
  if layout.link_count(words, link) > 0 {
    layout.prefetch_target(words, header_size + Int(link))
    @push(link)
  }

  link
}

inline fn Marker.push(edit self, address: u32) {
  if @depth < @stack.size {
    @stack[@depth] = address
    @depth += 1
  } else {
    span = @overflow else Span { first: address, last: address }
    @overflow = Span { first: min(span.first, address), last: max(span.last, address) }
  }
}

// Follows links until the stack is empty.
simd fn Marker.drain(edit self, edit words: [u32], shift: Words) {
  while @depth > 0 {
    @depth -= 1
    address = Int(@stack[@depth])
    links = address + header_size
    for at in links..links + layout.link_count(words, address) {
      words[at] = @visit(words, words[at], shift)
    }
  }
}

// Follows the links of every marked object in the span, apart from those that already lead to
// copies.
fn Marker.revisit(edit self, edit words: [u32], span: Span, shift: Words) {
  var from = Int(span.first)
  while from <= span.last {
    address =
      @marks.next(from, first_address + shift) else panic("the span ends at a marked object")
    links = address + header_size
    for at in links..links + layout.link_count(words, address) {
      if words[at] < first_address + shift { words[at] = @visit(words, words[at], shift) }
      if @depth > 0 { @drain(edit words, shift) }
    }

    from = address + layout.object_size(words, address)
  }
}
