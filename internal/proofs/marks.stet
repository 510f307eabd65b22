part of marks

// Counting the first bits of a block is the same as counting its marks one by one.
proof fn count_in_block(marks: [Bool], block: Int, bits: u64, count: Int) {
  require 0 <= block, 0 <= count < 64
  require every bit in 0..64 { is_marked(marks, 64 * block + bit) == has_bit(bits, bit) }
  decreases count
  claim count_to(marks, 64 * block + count)
    == count_to(marks, 64 * block) + (bits & ~bits_from(count)).count_ones()

  if count > 0 {
    count_in_block(marks, block, bits, count - 1)
    one_more_bit(bits, count - 1)
  }
}

proof fn one_more_bit(bits: u64, count: Int) {
  require 0 <= count < 64
  claim (bits & ~bits_from(count)).count_ones() + Int(has_bit(bits, count))
    == (if count == 63 { bits } else { bits & ~bits_from(count + 1) }).count_ones()
}

proof fn count_whole_block(marks: [Bool], block: Int, bits: u64) {
  require 0 <= block
  require every bit in 0..64 { is_marked(marks, 64 * block + bit) == has_bit(bits, bit) }
  claim count_to(marks, 64 * (block + 1)) == count_to(marks, 64 * block) + bits.count_ones()

  count_in_block(marks, block, bits, 63)
  one_more_bit(bits, 63)
}

pub proof fn count_over_gap(marks: [Bool], from: Int, to: Int) {
  require from <= to, every at in from..to { not is_marked(marks, at) }
  decreases to - from
  claim count_to(marks, to) == count_to(marks, from)

  if from < to { count_over_gap(marks, from, to - 1) }
}

pub proof fn count_over_run(marks: [Bool], from: Int, to: Int) {
  require from <= to, every at in from..to { is_marked(marks, at) }
  decreases to - from
  claim count_to(marks, to) == count_to(marks, from) + to - from

  if from < to { count_over_run(marks, from, to - 1) }
}

pub proof fn count_grows(marks: [Bool], from: Int, to: Int) {
  require from <= to
  decreases to - from
  claim count_to(marks, from) <= count_to(marks, to) <= count_to(marks, from) + to - from

  if from < to { count_grows(marks, from, to - 1) }
}
