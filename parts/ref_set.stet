// RefSet, and all of its calls.

part of thinreserve

// A set of one heap's objects, such as those that a walk has visited. Like a Ref, it lasts until
// the next collection. Adding to it or searching it then panics, as it does with another id's heap.
pub type RefSet {
  no_equals: Incomparable = Incomparable.new(),
  origin: Origin,
  links: Set<u32> = Set(),
}

pub fn RefSet.new(heap: Collector) -> RefSet {
  claim result.is_fresh(heap) and result.size() == 0
  claim every address: Int { not result.has_address(address) }

  RefSet { origin: heap.origin }
}

// Returns true if the object wasn't already in the set.
pub fn RefSet.add(edit self, heap: Collector, object: Ref) -> ignorable Bool {
  claim before refuse_stale_set() { not (old self).is_fresh(heap) }
  claim before refuse_stale() { not heap.is_fresh(object) }
  claim (old self).is_fresh(heap) and @is_fresh(heap) and heap.is_fresh(object)
  claim result == not (old self).has_address(heap.address(object))
  claim @size() == (old self).size() + Int(result)
  claim every address: Int {
    @has_address(address) == ((old self).has_address(address) or address == heap.address(object))
  }

  @links.add(@link_to(heap, object))
}

pub fn RefSet.has(self, heap: Collector, object: Ref) -> Bool {
  claim before refuse_stale_set() { not @is_fresh(heap) }
  claim before refuse_stale() { not heap.is_fresh(object) }
  claim @is_fresh(heap) and heap.is_fresh(object) and result == @has_address(heap.address(object))

  @links.has(@link_to(heap, object))
}

pub fn RefSet.size(self) -> Size { @links.size }

fn RefSet.link_to(self, heap: Collector, object: Ref) -> u32 {
  if @origin != heap.origin { refuse_stale_set() }
  heap.to_link(object)
}

fn refuse_stale_set() -> never {
  panic("a RefSet was kept across a collection: make a new one. Or it is another heap's")
}

// Whether it was made for a heap with this id, and nothing has been collected since.
internal spec fn RefSet.is_fresh(self, heap: Collector) -> Bool { @origin == heap.origin }

internal spec fn RefSet.has_address(self, address: Int) -> Bool {
  0 <= address <= 0xffff_ffff and @links.has(u32(address))
}
