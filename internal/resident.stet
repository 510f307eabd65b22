// A heap takes all of its memory when it's made, so that a collection can't run short (rule 5).

// Makes a list whose memory is resident. The system only supplies a page when it's first written,
// and List.filled doesn't write zeros. test/memory.sh checks that the optimizer keeps these writes.
pub inline fn filled<T: Plain>(count: Size, item: T) -> List<T> { List.filled_by(count, _ => item) }
