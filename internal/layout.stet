// How objects are laid out in the heap's 32-bit words.
//
//     | size | link count | links ... | data ... |
//     ^ the object's address
//
// Once an object is copied, its old header holds a size of 0 and then its new address.

// A link is one word, so it can't address a larger heap than this.
pub type Words = Int where 0 <= it <= 0xffff_ffff

pub const header_size = 2

// The heap starts with a header of zeros, which a null link points to. It reads as an object that
// was already copied to null, so a collection needn't treat null links specially.
pub const null: u32 = 0
pub const first_address = header_size

// Small objects are written in whole blocks, which may run this far past the end of the heap.
pub const padding = 32

pub inline fn object_size(words: [u32], address: Int) -> Words { words[address] }

pub inline fn link_count(words: [u32], address: Int) -> Words { words[address + 1] }

pub inline fn is_forwarded(words: [u32], address: Int) -> Bool { words[address] == 0 }

pub inline fn forwarding_address(words: [u32], address: Int) -> u32 { words[address + 1] }

pub inline fn write_header(edit words: [u32], address: Int, size: Words, links: Words) {
  words[address] = u32(size)
  words[address + 1] = u32(links)
}

pub inline fn forward(edit words: [u32], address: Int, to: u32) {
  words[address] = 0
  words[address + 1] = to
}
