// One bit for each word of the heap, which is set if that word is part of a marked object. The
// number of bits before a word says where it slides to, so objects need no room for a new address.

part proofs/marks

import ./layout { Words, damaged }
import ./resident

// The number of words whose marks share a block.
pub const block_size = 64
const all_bits = u64.max_value()

// marked_before is the number of marks in earlier blocks, as of the last call of tally.
data Block { bits: u64 = 0, marked_before: u32 = 0 }

pub type Marks { blocks: List<Block> }

// The marks as a plain list, which is all that the claims speak of.
pub spec fn Marks.list(self) -> [Bool] {
  opaque

  claim result.size == block_size * @blocks.size
  claim every at in 0..result.size {
    result[at] == has_bit(@blocks[at / block_size].bits, at % block_size)
  }

  range_list(0, block_size * @blocks.size)
    .map(at => has_bit(@blocks[at / block_size].bits, at % block_size))
}

pub spec fn is_marked(marks: [Bool], at: Int) -> Bool { 0 <= at < marks.size and marks[at] }

pub spec fn none_from(marks: [Bool], end: Int) -> Bool {
  every at in max(end, 0)..marks.size { not marks[at] }
}

// The number of marks before end.
pub spec fn count_to(marks: [Bool], end: Int) -> Int {
  decreases end
  claim 0 <= result <= max(end, 0)

  if end <= 0 { 0 } else { count_to(marks, end - 1) + Int(is_marked(marks, end - 1)) }
}

pub spec fn Marks.is_tallied(self, end: Int) -> Bool {
  opaque
  every block in 0..min(end / block_size + 1, @blocks.size) {
    @blocks[block].marked_before == count_to(@list(), block_size * block)
  }
}

// A spare block at the end lets add touch two blocks every time, and ends every run of marks.
pub fn Marks.new(capacity: Size) -> Marks {
  claim result.list().size > capacity + block_size and none_from(result.list(), 0)

  Marks { blocks: resident.filled(capacity / block_size + 2, Block {}) }
}

// The number of words that it has bits for.
pub inline fn Marks.size(self) -> Int { block_size * @blocks.size }

// Clears the marks, which must all lie before end.
pub fn Marks.clear(edit self, end: Size) {
  proved require end < @list().size
  claim never panics
  claim @list().size == (old self).list().size
  claim if none_from((old self).list(), end) { none_from(@list(), 0) }

  for edit block in @blocks[..end / block_size + 1] { block.bits = 0 }
}

pub inline fn Marks.has(self, at: Size) -> Bool {
  claim result == is_marked(@list(), at)

  ((@blocks[at / block_size].bits >> (at % block_size)) & 1) != 0
}

// Marks size words from start.
pub inline fn Marks.add(edit self, start: Size, size: Size) {
  claim @list().size == (old self).list().size and start + size <= @list().size
  claim every at in 0..@list().size {
    @list()[at] == ((old self).list()[at] or start <= at < start + size)
  }

  first = start / block_size
  if size < block_size {
    // The second block gets no bits if the words end in the first, so this needs no branch.
    bits = ~(all_bits <<% size)
    @blocks[first + 1].bits |= (bits >> 1) >> (block_size - 1 - start % block_size)
    @blocks[first].bits |= bits <<% (start % block_size)
    return
  }

  last = (start + size) / block_size
  @blocks[first].bits |= bits_from(start)
  for edit block in @blocks[first + 1..last] { block.bits = all_bits }
  @blocks[last].bits |= ~bits_from(start + size)
}

// The first marked word in from..end, if no mark lies past end.
pub inline fn Marks.next(self, from: Size, end: Size) -> Size? {
  claim if result is some(found) { found >= from }
  claim if result is some(found) { is_marked(@list(), found) }
  claim every at in from..(result else end) { not is_marked(@list(), at) }

  var block = from / block_size
  var bits = @blocks[block].bits & bits_from(from)
  while bits == 0 {
    block += 1
    if block > end / block_size { return none }
    bits = @blocks[block].bits
  }

  block * block_size + bits.trailing_zeros()
}

// The first word at or after from that isn't marked.
pub inline fn Marks.next_gap(self, from: Size) -> Size {
  claim before damaged() {
    every at in from..@list().size { is_marked(@list(), at) }
  }

  claim result >= from
  claim not is_marked(@list(), result)
  claim every at in from..result { is_marked(@list(), at) }

  var block = from / block_size
  var bits = ~@blocks[block].bits & bits_from(from)
  while bits == 0 {
    invariant every at in from..block_size * block { is_marked(@list(), at) }
    invariant every at in max(from, block_size * block)..block_size * (block + 1) {
      is_marked(@list(), at) == not has_bit(bits, at % block_size)
    }

    block += 1
    bits = ~(@blocks.get(block) else damaged()).bits
  }

  block * block_size + bits.trailing_zeros()
}

// Prepares for count_before, and returns the number of marks, which must all lie before end.
pub simd fn Marks.tally(edit self, end: Size) -> Words {
  proved require end < @list().size
  claim never panics except [damaged]
  claim before damaged() {
    count_to((old self).list(), (old self).list().size) > 0xffff_ffff
  }

  claim @list() == (old self).list() and @is_tallied(end)
  claim if none_from(@list(), end) { result == count_to(@list(), end) }

  var total: u32 = 0
  spec marks = @list()
  for index, edit block in @blocks[..end / block_size + 1] {
    invariant every done in 0..index {
      @blocks[done].marked_before == count_to(marks, block_size * done)
    }

    invariant total == count_to(marks, block_size * index)

    proof count_whole_block(marks, index, block.bits)
    block.marked_before = total
    proof count_grows(marks, block_size * (index + 1), marks.size)
    total = total.checked_add(u32(block.bits.count_ones())) else damaged()
  }

  prove @list() == marks
  proof if none_from(marks, end) {
    count_over_gap(marks, end, block_size * (end / block_size + 1))
  }

  total
}

// The number of marked words before this one, up to the end that was tallied.
pub inline fn Marks.count_before(self, at: Size) -> Int {
  claim before damaged() { at >= @list().size }
  claim every end: Size {
    if at <= end and @is_tallied(end) { result == count_to(@list(), at) }
  }

  block = @blocks.get(at / block_size) else damaged()
  proof count_in_block(@list(), at / block_size, block.bits, at % block_size)
  Int(block.marked_before) + (block.bits & ~bits_from(at)).count_ones()
}

// The bits of a word's block that stand for it and the words after it.
inline fn bits_from(at: Size) -> u64 { all_bits <<% (at % block_size) }
