// One bit for each word of the heap, which is set if that word is part of a marked object. The
// number of bits before a word says where it slides to, so objects need no room for a new address.

import ./layout { Words }

const block_size = 64
const all_bits = u64.max_value()

// marked_before is the number of marks in earlier blocks, as of the last call of tally.
data Block { bits: u64 = 0, marked_before: u32 = 0 }

pub type Marks { blocks: List<Block> }

// A spare block at the end lets add touch two blocks every time, and ends every run of marks.
pub fn Marks.new(capacity: Size) -> Marks {
  Marks { blocks: List.filled(capacity / block_size + 2, Block {}) }
}

// Clears the marks, which must all lie before end.
pub fn Marks.clear(edit self, end: Size) {
  for edit block in @blocks[..end / block_size + 1] { block.bits = 0 }
}

pub inline fn Marks.has(self, at: Size) -> Bool {
  ((@blocks[at / block_size].bits >> (at % block_size)) & 1) != 0
}

// Marks size words from start.
pub inline fn Marks.add(edit self, start: Size, size: Size) {
  first = start / block_size
  if size < block_size {
    // The second block gets no bits if the words end in the first, so this needs no branch.
    bits = ~(all_bits <<% size)
    @blocks[first + 1].bits |= (bits >> 1) >> (block_size - 1 - start % block_size)
    @blocks[first].bits |= bits <<% (start % block_size)
    return
  }

  last = (start + size) / block_size
  @blocks[first].bits |= bits_from(start)
  for edit block in @blocks[first + 1..last] { block.bits = all_bits }
  @blocks[last].bits |= ~bits_from(start + size)
}

// The first marked word in from..end, if no mark lies past end.
pub inline fn Marks.next(self, from: Size, end: Size) -> Size? {
  var block = from / block_size
  var bits = @blocks[block].bits & bits_from(from)
  while bits == 0 {
    block += 1
    if block > end / block_size { return none }
    bits = @blocks[block].bits
  }

  block * block_size + bits.trailing_zeros()
}

// The first word at or after from that isn't marked.
pub inline fn Marks.next_gap(self, from: Size) -> Size {
  var block = from / block_size
  var bits = ~@blocks[block].bits & bits_from(from)
  while bits == 0 {
    block += 1
    bits = ~@blocks[block].bits
  }

  block * block_size + bits.trailing_zeros()
}

// Prepares for count_before, and returns the number of marks, which must all lie before end.
pub simd fn Marks.tally(edit self, end: Size) -> Words {
  var total: u32 = 0
  for edit block in @blocks[..end / block_size + 1] {
    block.marked_before = total
    total += u32(block.bits.count_ones())
  }

  total
}

// The number of marked words before this one, up to the end that was tallied.
pub inline fn Marks.count_before(self, at: Size) -> Int {
  block = @blocks[at / block_size]
  Int(block.marked_before) + (block.bits & ~bits_from(at)).count_ones()
}

// The bits of a word's block that stand for it and the words after it.
inline fn bits_from(at: Size) -> u64 { all_bits <<% (at % block_size) }
