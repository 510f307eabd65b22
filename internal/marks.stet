// One bit for each word of the heap, which is set if that word is part of a marked object. The
// number of bits before a word says where it slides to, so objects need no room for a new address.

import ./layout { Words }

const block_size = 64
const all_bits = u64.max_value()

// marked_before has the number of marks before each block, as of the last call of tally.
pub type Marks { blocks: List<u64>, marked_before: List<u32> }

// There's always a block for the position just past the heap, so that a search can start there.
pub fn Marks.new(capacity: Size) -> Marks {
  blocks = capacity / block_size + 1
  Marks { blocks: List.filled(blocks, u64(0)), marked_before: List.filled(blocks, u32(0)) }
}

pub fn Marks.clear(edit self) { @blocks.fill(0) }

pub fn Marks.has(self, at: Size) -> Bool {
  ((@blocks[at / block_size] >> (at % block_size)) & 1) != 0
}

// Marks the words in start..end.
pub inline fn Marks.add(edit self, start: Size, end: Size) {
  require start < end

  first = start / block_size
  last = end / block_size
  if first == last {
    @blocks[first] |= bits_from(start) & ~bits_from(end)
    return
  }

  @blocks[first] |= bits_from(start)
  @blocks[first + 1..last].fill(all_bits)
  @blocks[last] |= ~bits_from(end)
}

// The first marked word at or after from.
pub fn Marks.next(self, from: Size) -> Size? {
  var block = from / block_size
  var bits = @blocks[block] & bits_from(from)
  while bits == 0 {
    block += 1
    bits = try @blocks.get(block)
  }

  block * block_size + bits.trailing_zeros()
}

// Prepares for count_before, and returns the number of marked words.
pub fn Marks.tally(edit self) -> Words {
  var total: Words = 0
  for block, bits in @blocks {
    @marked_before[block] = u32(total)
    total += bits.count_ones()
  }

  total
}

// The number of marked words before this one.
pub inline fn Marks.count_before(self, at: Size) -> Int {
  block = at / block_size
  Int(@marked_before[block]) + (@blocks[block] & ~bits_from(at)).count_ones()
}

// The bits of a word's block that stand for it and the words after it.
fn bits_from(at: Size) -> u64 { all_bits <<% (at % block_size) }
