// How objects are laid out in the heap's 32-bit words.
//
//     | link count | data size | links ... | data ... |
//                              ^ the object's address
//
// An address points just past the header, so 0 is never one and can mean "no object".

// A link is one word, so it can't address a larger heap than this.
pub type Words = Int where 0 <= it <= 0xffff_ffff

pub const header_size = 2
pub const null: u32 = 0

pub fn link_count(words: [u32], address: Int) -> u32 { words[address - 2] }

pub fn data_size(words: [u32], address: Int) -> u32 { words[address - 1] }

pub fn write_header(edit words: [u32], address: Int, links: Size, data: Size) {
  words[address - 2] = u32(links)
  words[address - 1] = u32(data)
}

pub fn object_size(words: [u32], address: Int) -> Int {
  header_size + Int(link_count(words, address)) + Int(data_size(words, address))
}

// Once an object is copied, its old header holds this and then its new address. No object has room
// for so many links.
const forwarded: u32 = 0xffff_ffff

pub fn is_forwarded(words: [u32], address: Int) -> Bool { words[address - 2] == forwarded }

pub fn forwarding_address(words: [u32], address: Int) -> u32 { words[address - 1] }

pub fn forward(edit words: [u32], address: Int, to: u32) {
  words[address - 2] = forwarded
  words[address - 1] = to
}
