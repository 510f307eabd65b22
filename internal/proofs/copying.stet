part of copying

spec fn is_copying(
  heap: Snapshot,
  copies: Placement,
  words: [u32],
  free: Int,
  finished: Int,
) -> Bool {
  copies.fits(heap)
    and finished <= free
    and free == copies.end() + shift(heap)
    and originals_hold(heap, copies, words)
    and copies_hold(heap, copies, words, finished, finished)
}

pub proof fn start_copying(heap: Snapshot, words: [u32]) {
  none_yet = placement.empty(heap)

  require heap.words.is_prefix_of(words)

  claim if heap.is_sound() {
    none_yet.fits(heap)
      and originals_hold(heap, none_yet, words)
      and copies_hold(heap, none_yet, words, heap.end(), heap.end())
  }
}

proof fn nothing_copied(
  heap: Snapshot,
  copies: Placement,
  before: [u32],
  words: [u32],
  finished: Int,
) {
  free = copies.end() + shift(heap)

  require is_copying(heap, copies, before, free, finished), blocks.agree(words, before, 0, free)

  claim is_copying(heap, copies, words, free, finished)
}

proof fn one_more_copied(
  heap: Snapshot,
  copies: Placement,
  before: [u32],
  words: [u32],
  link: Int,
  finished: Int,
) {
  free = copies.end() + shift(heap)
  size = heap.word(link)
  after = copies.with_object(heap, link)

  require is_copying(heap, copies, before, free, finished)
  require heap.is_object(link), heap.reaches(link), not copies.has(link)
  require free + size <= words.size, link + size <= free, size >= header_size
  require blocks.agree(words, before, 0, link),
    blocks.agree(words, before, link + header_size, free)
  require words[link] == 0, words[link + 1] == copies.end()
  require every at in free..free + size { words[at] == before[at - free + link] }

  claim is_copying(heap, after, words, free + size, finished) and after.extends(heap, copies)
  claim after.target(link) == copies.end()

  placement.one_more_fits(heap, copies, link)

  prove every to in first_address..after.end() {
    copy_holds(heap, after, to, words[to + shift(heap)], finished, finished)
  }
}

pub proof fn read_copy(
  heap: Snapshot,
  copies: Placement,
  words: [u32],
  to: Int,
  finished: Int,
  resolved_end: Int,
) {
  claim if copies_hold(heap, copies, words, finished, resolved_end)
      and first_address <= to < copies.end() {
    0 <= to + shift(heap) < words.size
      and copy_holds(heap, copies, to, words[to + shift(heap)], finished, resolved_end)
  }
}

// What a scan learns from the header of the copy at this address.
pub spec fn is_copy_header(
  heap: Snapshot,
  copies: Placement,
  at: Int,
  size: Int,
  links: Int,
) -> Bool {
  header_size + links <= size
    and copies.is_boundary(heap, at + size - shift(heap))
    and not heap.is_link(copies.source(at - shift(heap)))
    and not heap.is_link(copies.source(at + 1 - shift(heap)))
    and are_last_links(heap, copies, at + header_size, at + header_size + links, at + size)
}

pub proof fn about_copy(heap: Snapshot, copies: Placement, at: Int) {
  to = at - shift(heap)
  address = copies.source(to)

  require copies.fits(heap), first_address <= to < copies.end(), copies.is_boundary(heap, to)

  claim is_copy_header(heap, copies, at, heap.word(address), heap.word(address + 1))
  claim copies.source(to + 1) == address + 1

  placement.about_placed(heap, copies, to)
}

pub proof fn enter_copy(
  heap: Snapshot,
  copies: Placement,
  words: [u32],
  at: Int,
  finished: Int,
  resolved_end: Int,
) {
  to = at - shift(heap)
  is_fair = copies.fits(heap)
    and copies_hold(heap, copies, words, finished, resolved_end)
    and first_address <= to < copies.end()
    and copies.is_boundary(heap, to)

  claim if is_fair {
    0 <= at < words.size - 1 and is_copy_header(heap, copies, at, words[at], words[at + 1])
  }

  if is_fair { about_copy(heap, copies, at) }
}

pub spec fn has_no_links(heap: Snapshot, copies: Placement, from: Int, end: Int) -> Bool {
  from <= end
    and every to in from - shift(heap)..end - shift(heap) { not heap.is_link(copies.source(to)) }
}

proof fn skip_copied_data(heap: Snapshot, copies: Placement, words: [u32], from: Int, end: Int) {
  claim if copies_hold(heap, copies, words, from, from) and has_no_links(heap, copies, from, end) {
    copies_hold(heap, copies, words, end, end)
  }
}

// A link that hasn't been updated still leads to a live object.
pub proof fn read_copied_link(
  heap: Snapshot,
  copies: Placement,
  words: [u32],
  at: Int,
  finished: Int,
) {
  to = at - shift(heap)

  claim if copies.fits(heap)
      and copies_hold(heap, copies, words, finished, at)
      and finished <= at
      and first_address <= to < copies.end()
      and heap.is_link(copies.source(to)) {
    0 <= at < words.size and words[at] == heap.word(copies.source(to)) and heap.is_live(words[at])
  }
}

proof fn finish_link(heap: Snapshot, copies: Placement, words: [u32], at: Int, moved: u32) {
  free = copies.end() + shift(heap)
  source = copies.source(at - shift(heap))
  link = heap.word(source)
  is_fair = is_copying(heap, copies, words, free, at)
    and heap.end() <= at < min(free, words.size)
    and heap.is_link(source)
    and (link == null or copies.has(link))
    and moved == copies.target(link)

  claim if is_fair {
    is_copying(heap, copies, words.with_item_at(at, moved), free, at + 1)
  }
}

// An object's old header says whether it was copied, and where to.
proof fn read_original(heap: Snapshot, copies: Placement, words: [u32], address: Int) {
  require copies.fits(heap), originals_hold(heap, copies, words), heap.is_object(address)
  claim address + 1 < words.size and (words[address] == 0) == copies.has(address)
  claim if copies.has(address) { words[address + 1] == copies.target(address) < copies.end() }
}
