// How objects are laid out in the heap's 32-bit words.
//
//     | size | link count | links ... | data ... |
//     ^ the object's address
//
// Once an object is copied, its old header holds a size of 0 and then its new address.

// A link is one word, so it can't address a larger heap than this.
pub type Words = Int where 0 <= it <= 0xffff_ffff

pub const header_size = 2

// The heap starts with a header of zeros that no object uses, so a link of 0 means "no object".
pub const null: u32 = 0
pub const first_address = header_size

// Small objects are moved in whole blocks, and scans look ahead, so this many spare words follow
// the heap.
pub const padding = 256

// How far ahead of a link to look for another. Neighbors often have the same shape, so 16 objects
// later there's likely to be one. In a large object, it's likely to be in the object itself.
pub inline fn look_ahead_distance(size: Words) -> Size { min(16 * size, padding) }

// Starts to load an object that a scan will reach later. The word that it goes by may not be a
// link at all, but a wasted prefetch costs less than finding out.
pub inline fn prefetch_target(words: [u32], at: Int) { words.prefetch(words[at]) }

// Only a Ref from another heap with the same id can damage a heap. The claims that begin
// `before damaged()` show that a collection never gets here if the heap is sound.
pub fn damaged() -> never {
  panic("the heap is damaged: it may have been given another heap's Ref")
}

// Whether objects can lie before end, with the padding after them.
pub spec fn is_padded(words: [u32], end: Int) -> Bool {
  first_address <= end <= words.size - padding <= first_address + 0xffff_ffff
}

// The padding follows end, so one test covers an object's header and the block that follows it.
pub inline fn check_address(address: Int, end: Size) {
  if address >= end { damaged() }
}

// Returns where an object's links end, and where it ends, which can't be past end.
pub inline fn extent(words: [u32], address: Size, end: Size) -> (Size, Size) {
  links_end = address + header_size + link_count(words, address)
  object_end = address + size_at(words, address)
  if links_end > object_end or object_end > end { damaged() }
  (links_end, object_end)
}

// Reads an object's size from its header.
pub inline fn size_at(words: [u32], address: Int) -> Words { words[address] }

pub inline fn link_count(words: [u32], address: Int) -> Words { words[address + 1] }

pub inline fn is_forwarded(words: [u32], address: Int) -> Bool { words[address] == 0 }

pub inline fn forwarding_address(words: [u32], address: Int) -> u32 { words[address + 1] }

pub inline fn write_header(edit words: [u32], address: Int, size: Words, links: Words) {
  words[address] = u32(size)
  words[address + 1] = u32(links)
}

pub inline fn forward(edit words: [u32], address: Int, to: u32) {
  words[address] = 0
  words[address + 1] = to
}
