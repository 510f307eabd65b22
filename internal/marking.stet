// The fallback's first half: marks, where they lie, the survivors that weren't copied.
//
// It carries on from the links that copying left unfinished. One that leads to an object that was
// already copied is pointed at the copy in the reserve, so the original is never marked, and only
// one of the two survives. Afterward each unfinished link, and each link of a marked object, is
// null, or leads to a marked object, or is at least base and leads to a copy.

import ./copying { Progress }
import ./layout { Words, first_address, header_size, null }
import ./marks { Marks }

// The stack has one entry for this many words of heap. An object that doesn't fit on it is found
// again by a pass over the marks. Each pass follows a full stack of newly marked objects, which
// have three words or more, so there are at most 43 passes however large the heap is.
const words_per_stack_entry = 128

// The addresses of the first and last objects that didn't fit on the stack.
data Span { first: u32, last: u32 }

// stack[..depth] has marked objects whose links are still to be followed.
pub type Marker { pub marks: Marks, stack: List<u32>, depth: Size = 0, overflow: Span? = none }

pub fn Marker.new(capacity: Words) -> Marker {
  Marker {
    marks: Marks.new(first_address + capacity),
    stack: List.filled(capacity / words_per_stack_entry + 1, null),
  }
}

pub fn Marker.mark_uncopied(edit self, edit words: [u32], edit roots: [u32], progress: Progress) {
  base = progress.base
  @marks.clear()
  progress.update_unfinished(edit words, edit roots, (edit heap, link) => {
    resolved = @visit(heap, link, base)
    @drain(edit heap, base)
    resolved
  })

  while @overflow.take() is some(span) { @revisit(edit words, span, base) }
}

// Marks a link's target if it's new, and returns what the link should now hold.
inline fn Marker.visit(edit self, words: [u32], link: u32, base: Size) -> u32 {
  if link == null or link >= base { return link }
  if @marks.has(link) { return link }
  if layout.is_forwarded(words, link) {
    return u32(base - first_address + layout.forwarding_address(words, link))
  }

  @marks.add(link, link + layout.object_size(words, link))
  if layout.link_count(words, link) > 0 { @push(link) }
  link
}

inline fn Marker.push(edit self, address: u32) {
  if @depth < @stack.size {
    @stack[@depth] = address
    @depth += 1
  } else {
    span = @overflow else Span { first: address, last: address }
    @overflow = Span { first: min(span.first, address), last: max(span.last, address) }
  }
}

// Follows links until the stack is empty.
fn Marker.drain(edit self, edit words: [u32], base: Size) {
  while @depth > 0 {
    @depth -= 1
    address = Int(@stack[@depth])
    links = address + header_size
    for at in links..links + layout.link_count(words, address) {
      words[at] = @visit(words, words[at], base)
    }
  }
}

// Follows the links of every marked object in the span. Doing that twice to one does no harm.
fn Marker.revisit(edit self, edit words: [u32], span: Span, base: Size) {
  var from = Int(span.first)
  while from <= span.last {
    address = @marks.next(from) else panic("the span ends at a marked object")
    @push(u32(address))
    @drain(edit words, base)
    from = address + layout.object_size(words, address)
  }
}
