// Writes short runs of words without branching on their length, which a processor can't predict.
// Each function may overwrite a whole block, so the words after the run have to be free.

const block_size = 16

// What's read in place of a run that's too short to read from.
const filler = [u32(0); 4]

// Whether the two have the same size, and the same words in from..to.
pub spec fn agree(words: [u32], others: [u32], from: Int, to: Int) -> Bool {
  words.size == others.size
    and every at in max(from, 0)..min(to, words.size) { words[at] == others[at] }
}

pub inline fn clear(edit words: [u32], at: Size, count: Size) {
  require at + count + block_size <= words.size
  claim agree(words, old words, 0, at)
  claim every index in at..at + count { words[index] == 0 }

  words[at..at + block_size].fill(0)
  if count > block_size { words[at..at + count].fill(0) }
}

pub inline fn write(edit words: [u32], at: Size, run: [u32]) {
  require at + run.size + block_size <= words.size
  claim agree(words, old words, 0, at)
  claim words[at..at + run.size] == run

  if run.size > block_size {
    words[at..at + run.size].copy_from(run)
    return
  }

  // Four groups of four words, which may overlap, cover a run of 4 to 16.
  groups = if run.size >= 4 { run } else { filler[..] }
  last = groups.size - 4
  step = (groups.size >> 3) << 2
  for start in [0, step, last - step, last] {
    words[at + start..at + start + 4].copy_from(groups[start..start + 4])
  }

  // Three single words cover a shorter one.
  singles = if run.size >= 1 { run } else { filler[..] }
  for index in [0, singles.size >> 1, singles.size - 1] { words[at + index] = singles[index] }
}

// Copies a run to a later place. It may overwrite up to 32 words there.
pub inline fn copy_to_free(edit words: [u32], from: Size, to: Size, count: Size) {
  claim agree(words, old words, 0, to)
  claim if from + count <= to {
    every index in to..to + count { words[index] == (old words)[index - to + from] }
  }

  words.copy_items(from, to, 8)
  if count <= 8 { return }

  if count <= 32 {
    for group in 1..4 { words.copy_items(from + 8 * group, to + 8 * group, 8) }
  } else {
    words.copy_items(from, to, count)
  }
}
