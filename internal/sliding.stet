// The fallback's second half: slides the marked objects together, next to where the copies will go.
//
//     | marked, dead and forwarded objects | copies |      before
//     | room for the copies | marked |     | copies |      after
//
// The copies go first, so that the links which copying finished stay right. The marked objects
// can't reach the reserve, since every copy left an original of the same size below it.

import ./copying { Progress }
import ./layout { Words, first_address, header_size, null }
import ./marks { Marks }

// Gives every remaining link its final address, and moves the marked objects. Returns their size.
pub fn slide_marked(
  edit words: [u32],
  edit roots: [u32],
  edit marks: Marks,
  progress: Progress,
) -> Words {
  marked = marks.tally()
  progress.update_unfinished(
    edit words,
    edit roots,
    (edit _, link) => final_address(link, marks, progress),
  )

  // Sliding is only safe downward, so the objects gather low and then move up as one block.
  var from = 0, to = first_address
  while marks.next(from) is some(start) {
    from = update_run(edit words, start, marks, progress)
    words.copy_items(start, to, from - start)
    to += from - start
  }

  words.copy_items(first_address, first_address + progress.copied(), marked)
  marked
}

// Updates the links of the marked objects that lie side by side from start, and returns their end.
inline fn update_run(edit words: [u32], start: Size, marks: Marks, progress: Progress) -> Size {
  var end = start
  while marks.has(end) {
    links = end + header_size
    for at in links..links + layout.link_count(words, end) {
      words[at] = final_address(words[at], marks, progress)
    }

    end += layout.object_size(words, end)
  }

  end
}

// This doesn't read the link's target, which may have been overwritten by now.
inline fn final_address(link: u32, marks: Marks, progress: Progress) -> u32 {
  if link == null { return null }
  if link >= progress.base { return u32(link - progress.base + first_address) }
  u32(first_address + progress.copied() + marks.count_before(link))
}
