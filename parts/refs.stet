// A Ref, and how it's encoded so that a heap can tell when it's stale or another heap's.

part of thinreserve

// Refers to an object until the next collection, which moves the objects. Any allocation may
// collect, so keep what you need in a root or a handle, and read it back. Using a stale Ref panics.
//
// A heap with another id treats it as stale. Heaps with the same id aren't told apart.
//
// Only its heap can tell whether it's stale, so it has no `==`, and can't be a key. Use is_same, or
// a RefSet.
pub type Ref { no_equals: Incomparable = Incomparable.new(), position: Position }

// An object's address plus the heap's origin. Each collection moves the origin past every position
// so far, and each id has its own range of positions. So a single comparison shows that a Ref is
// current, is this heap's, and lies inside it.
type Position = Int where it >= 0

type Origin = Int where 0 <= it <= 0x7fff_ffff_0000_0000  // Any address can be added to it.

const positions_per_id = 1 << 55

fn first_origin(id: HeapId) -> Origin { id * positions_per_id }

// Any address can be added to this without reaching the next id's positions.
fn last_origin(id: HeapId) -> Origin { first_origin(id) + (positions_per_id - (1 << 32)) }

// The origin after a collection, which is past the position of every object that it began with.
fn next_origin(id: HeapId, origin: Origin, occupied: Words) -> Origin {
  claim before worn_out() { origin - first_origin(id) > (1 << 55) - (1 << 34) }

  if origin > last_origin(id) - first_address - occupied { worn_out() }
  origin + first_address + occupied
}

inline fn Collector.ref_at(self, address: Size) -> Ref { Ref { position: @origin + address } }

// The target's address. For a stale Ref or another id's, it's more than any address, since a
// position below the origin wraps around.
inline fn Collector.offset(self, target: Ref?) -> u64 {
  // Treating none as a Ref to address 0 leaves no branch on whether there's a target.
  object = target else @ref_at(null)
  u64.wrap(object.position - @origin)
}

inline fn Collector.address_of(self, object: Ref) -> Size {
  // Objects end at first_address + used, and each has a header, so none starts later than this.
  last_address = first_address + @used - header_size
  address = @offset(object)
  if address > u64(last_address) { refuse_stale() }
  Int(address)
}

inline fn Collector.to_link(self, target: Ref?) -> u32 {
  u32.of(@offset(target)) else refuse_stale()
}

inline fn Collector.to_ref(self, link: u32) -> Ref? {
  if link == null { none } else { @ref_at(link) }
}

fn refuse_stale() -> never {
  panic("a Ref was kept across a collection: keep it in a root. Or it is another heap's")
}

fn worn_out() -> never {
  panic("the heap is worn out: its collections have covered about 2^55 words")
}
