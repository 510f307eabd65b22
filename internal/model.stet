// What a heap means, for claims to speak of. None of this is built.

import ./layout { first_address, header_size, null }

// A heap's words up to the end of its last object, and its roots. owners has, for each word, the
// address of the object that it's part of.
pub spec data Snapshot { words: List<u32>, roots: List<u32>, owners: List<Int> }

pub spec fn Snapshot.end(self) -> Int { @words.size }

pub spec fn Snapshot.word(self, at: Int) -> Int {
  if 0 <= at < @words.size { @words[at] } else { 0 }
}

pub spec fn Snapshot.owner(self, at: Int) -> Int {
  if 0 <= at < @owners.size { @owners[at] } else { 0 }
}

pub spec fn Snapshot.is_object(self, address: Int) -> Bool {
  first_address <= address < @end() and @owner(address) == address
}

pub spec fn Snapshot.object_end(self, address: Int) -> Int { address + @word(address) }

pub spec fn Snapshot.links_end(self, address: Int) -> Int {
  address + header_size + @word(address + 1)
}

// Whether this word is one of its object's links.
pub spec fn Snapshot.is_link(self, at: Int) -> Bool {
  first_address <= at < @end() and @owner(at) + header_size <= at < @links_end(@owner(at))
}

pub spec fn Snapshot.is_target(self, link: Int) -> Bool { link == null or @is_object(link) }

pub spec fn Snapshot.are_objects(self, links: [u32]) -> Bool {
  every link in links { @is_object(link) }
}

// The word lies in an object, and if it's a link, it doesn't dangle.
pub spec fn Snapshot.is_sound_word(self, at: Int) -> Bool {
  @is_object(@owner(at))
    and @owner(at) <= at < @object_end(@owner(at))
    and (not @is_link(at) or @is_target(@word(at)))
}

// The object's header is right, and no other object overlaps it.
pub spec fn Snapshot.is_sound_object(self, address: Int) -> Bool {
  @links_end(address) <= @object_end(address) <= @end()
    and every at in address..@object_end(address) { @owner(at) == address }
}

// Objects fill the heap from end to end, and each link and root is null or leads to one of them.
pub spec fn Snapshot.is_sound(self) -> Bool {
  opaque

  claim if result {
    @owners.size == @end() and first_address <= @end() <= first_address + 0xffff_ffff
  }

  @owners.size == @end()
    and first_address <= @end() <= first_address + 0xffff_ffff
    and (every at in first_address..@end() { @is_sound_word(at) })
    and (every at in first_address..@end() { not @is_object(at) or @is_sound_object(at) })
    and every root in @roots { @is_target(root) }
}

pub spec fn has(set: [Bool], at: Int) -> Bool { 0 <= at < set.size and set[at] }

// The set has each root's target, and no link leads out of it.
pub spec fn Snapshot.is_closed(self, set: [Bool]) -> Bool {
  (every root in @roots { root == null or has(set, root) }) and every at in first_address..@end() {
    if @is_link(at) and has(set, @owner(at)) { @word(at) == null or has(set, @word(at)) }
  }
}

// The roots reach just the objects that no closed set can leave out.
pub spec fn Snapshot.reaches(self, address: Int) -> Bool {
  opaque
  @is_object(address) and every set: List<Bool> {
    if @is_closed(set) { has(set, address) }
  }
}

pub spec fn Snapshot.is_live(self, link: Int) -> Bool {
  link == null or @is_object(link) and @reaches(link)
}

// The size of the objects that the roots reach.
pub spec fn Snapshot.live_words(self) -> Int {
  range_list(first_address, @end()).count(at => @reaches(@owner(at)))
}

pub spec fn Snapshot.with_roots(self, roots: [u32]) -> Snapshot { Snapshot { ..self, roots } }

pub spec fn Snapshot.with_word(self, at: Int, word: Int) -> Snapshot {
  if not (0 <= at < @end() and 0 <= word <= 0xffff_ffff) { return self }
  Snapshot { ..self, words: @words.with_item_at(at, u32(word)) }
}

// The part of the heap that lies before this address.
pub spec fn Snapshot.up_to(self, end: Int) -> Snapshot {
  Snapshot {
    words: @words.first_items(max(end, 0)),
    roots: @roots,
    owners: @owners.first_items(max(end, 0)),
  }
}

// The same heap with one more object at its end.
pub spec fn Snapshot.with_object(self, links: [u32], data: [u32]) -> Snapshot {
  size = header_size + links.size + data.size
  if size > 0xffff_ffff { return self }
  Snapshot {
    words: @words + [u32(size), u32(links.size)] + links + data,
    roots: @roots,
    owners: @owners + range_list(0, size).map(_ => @end()),
  }
}

pub proof fn about_word(heap: Snapshot, at: Int) {
  claim if heap.is_sound() and first_address <= at < heap.end() {
    heap.is_sound_word(at) and heap.is_sound_object(heap.owner(at))
  }
}

pub proof fn about_object(heap: Snapshot, address: Int) {
  claim if heap.is_sound() and heap.is_object(address) {
    heap.is_sound_object(address)
      and (heap.object_end(address) == heap.end() or heap.is_object(heap.object_end(address)))
  }
}

pub proof fn about_roots(heap: Snapshot) {
  claim if heap.is_sound() {
    every root in heap.roots { heap.is_target(root) }
  }
}

pub proof fn root_is_live(heap: Snapshot, index: Int) {
  claim if heap.is_sound() and 0 <= index < heap.roots.size { heap.is_live(heap.roots[index]) }
}

pub proof fn link_is_live(heap: Snapshot, at: Int) {
  claim if heap.is_sound() and heap.is_link(at) and heap.reaches(heap.owner(at)) {
    heap.is_live(heap.word(at))
  }
}

pub proof fn new_roots_are_sound(heap: Snapshot, roots: [u32]) {
  claim if heap.is_sound()
      and (every root in roots { heap.roots.has(root) or heap.is_target(root) }) {
    heap.with_roots(roots).is_sound()
  }
}

// Anything may be written in an object's data, and any target in one of its links.
pub proof fn write_is_sound(heap: Snapshot, after: Snapshot) {
  require heap.is_sound()
  require after.end() == heap.end(), after.owners == heap.owners, after.roots == heap.roots
  require every at in first_address..heap.end() {
    after.word(at) == heap.word(at)
      or at >= heap.links_end(heap.owner(at))
      or heap.is_link(at) and heap.is_target(after.word(at))
  }

  claim after.is_sound()
}

pub proof fn is_added(heap: Snapshot, after: Snapshot, links: [u32], data: [u32]) {
  address = heap.end()
  size = header_size + links.size + data.size

  require heap.is_sound(), every link in links { heap.is_target(link) }
  require after.end() == address + size <= first_address + 0xffff_ffff, after.roots == heap.roots
  require after.owners == heap.owners + range_list(0, size).map(_ => address)
  require every at in 0..address { after.words[at] == heap.words[at] }
  require after.word(address) == size, after.word(address + 1) == links.size
  require every index, link in links { after.words[address + header_size + index] == link }
  require every index, word in data {
    after.words[address + header_size + links.size + index] == word
  }

  claim after == heap.with_object(links, data) and after.up_to(address) == heap
  claim after.is_sound() and after.is_object(address)
}
