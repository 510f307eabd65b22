// A plain version of the heap, in which nothing moves and nothing is freed.
import thinreserve { Collector, Handle, Ref, RefSet, Strength }

pub data PlainObject { links: List<Int?>, data: List<u32> }

// Its object is none once it has been cleared.
pub data PlainHandle { object: Int?, strength: Strength, tag: u32, is_taken: Bool = false }

// An object's id is its position in objects. handles has those that haven't been released.
pub data PlainHeap {
  objects: List<PlainObject> = [],
  roots: List<Int?> = [],
  handles: Map<Handle, PlainHandle> = Map(),
}

pub fn PlainHeap.live_ids(self) -> Set<Int> {
  var seen = Set<Int>(), waiting = copy @roots
  for _, handle in @handles {
    if handle.strength is :strong { waiting.push(handle.object) }
  }

  while waiting.pop() is some(link) {
    id = link else continue
    if seen.has(id) { continue }
    seen.add(id)
    waiting.extend(@objects[id].links)
  }

  seen
}

pub fn PlainHeap.live_words(self) -> Int {
  @live_ids().keys().sum(id => 2 + @objects[id].links.size + @objects[id].data.size)
}

// Clears each handle whose object isn't among these, and returns how many there were.
pub fn PlainHeap.clear_handles(edit self, live: Set<Int>) -> Int {
  dead = @handles.keys().filter(handle => @handles[handle].object is some(id) and not live.has(id))
  for handle in dead { @handles[handle].object = none }
  dead.size
}

// How much a breadth-first copy moves before it meets an object that doesn't fit in the room.
pub fn PlainHeap.copied_words(self, room: Int) -> Int {
  var seen = Set<Int>(), queue = copy @roots, next = 0, total = 0
  while next < queue.size {
    link = queue[next]
    next += 1
    id = link else continue
    if seen.has(id) { continue }
    seen.add(id)
    size = 2 + @objects[id].links.size + @objects[id].data.size
    if total + size > room { break }
    total += size
    queue.extend(@objects[id].links)
  }

  total
}

// Whether the roots and handles reach the same graph in both heaps. Objects have to pair off one to
// one, so this is false if one was duplicated or two were merged, even if their contents are alike.
pub fn PlainHeap.matches(self, heap: Collector) -> Bool {
  if heap.root_count() != @roots.size or heap.handle_count() != @handles.size { return false }

  var partners = Map<Int, Ref>(), paired = RefSet.new(heap)
  var waiting = List.filled_by(@roots.size, index => (@roots[index], heap.root(index)))
  for handle, plain in @handles {
    if not heap.is_valid(handle) or heap.tag(handle) != plain.tag { return false }
    waiting.push((plain.object, heap.target(handle)))
  }

  while waiting.pop() is some((plain_link, link)) {
    if plain_link is none and link is none { continue }
    id = plain_link else return false
    object = link else return false
    if partners.get(id) is some(partner) {
      if not heap.is_same(partner, object) { return false }
      continue
    }

    if paired.has(heap, object) { return false }
    partners[id] = object
    paired.add(heap, object)

    plain = @objects[id]
    if heap.data(object) != plain.data or heap.link_count(object) != plain.links.size {
      return false
    }

    for index, target in plain.links { waiting.push((target, heap.link(object, index))) }
  }

  true
}
