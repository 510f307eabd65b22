// What several of the test files need. Each size is in words, and includes the object's header.
import thinreserve { Collector, HeapId, Ref, Report }

// Ids that have to be told apart: neighbors, and the two ends of the range, in both orders.
pub const id_pairs: List<(HeapId, HeapId)> = [(0, 255), (255, 0), (1, 2), (2, 1), (3, 4), (4, 3)]

// Makes an object of this size, whose data is all one label.
pub fn make_object(
  edit heap: Collector,
  size: Size,
  label: u32 = 0,
  links: Size = 0,
) -> ignorable Ref {
  object = heap.allocate(links, size - 2 - links)
  heap.data(object).fill(label)
  object
}

pub fn root_objects(edit heap: Collector, count: Int, size: Size) {
  for _ in 0..count { heap.push_root(make_object(edit heap, size)) }
}

// Roots a list of objects of 10 words, each of which is filled with its number.
pub fn root_list(edit heap: Collector, count: Int) {
  list = heap.push_root(none)
  for number in 0..count {
    heap.set_root(list, heap.allocate_from([heap.root(list)], [u32(number); 7]))
  }
}

// Makes garbage until that causes a collection.
pub fn churn_until_collected(edit heap: Collector) -> ignorable Report {
  number = heap.collections + 1
  while heap.collections < number { make_object(edit heap, 10) }
  heap.report(number) else panic("the latest report is kept")
}

// Makes an object with these links. If it must collect, garbage first fills the program's space.
pub fn allocate_with_links(edit heap: Collector, links: [Ref?], must_collect: Bool) {
  collections = heap.collections
  if must_collect {
    make_object(edit heap, heap.capacity() - heap.reserve() - heap.used)
  }

  _ = heap.allocate_from(links, [])
  expect heap.collections == collections + Int(must_collect)
}

// Asks for an object of this size, and returns how its refusal prints, or none if it fits.
pub fn refusal_of(edit heap: Collector, size: Size) -> Text? {
  make_object(edit heap, size) catch error { return "{error}" }
  none
}
