// A garbage-collected heap of objects, each of which has links to other objects and words of data.
// All sizes are in 32-bit words.
//
// This file has a Collector's public calls, and their claims. The rest of the module is in parts/:
//
//     refs         Ref, and how it's encoded
//     ref_set      RefSet, and its calls
//     allocating   the steps behind allocate and allocate_from
//     collecting   a collection from start to end
//     specs        the terms that the claims use

pub module

part parts/allocating, parts/collecting, parts/ref_set, parts/refs, parts/specs

import ./internal/blocks
import ./internal/collection { is_collection }
import ./internal/copying { Progress }
import ./internal/forecast { Forecast, Plan }
import ./internal/handles { Entry, Table, out_of_handles, refuse_invalid, state_of }
import ./internal/incomparable { Incomparable }
import ./internal/layout { damaged, first_address, header_size, null, padding }
import ./internal/marking { Marker }
import ./internal/marks
import ./internal/model { Snapshot }
import ./internal/placement { Placement }
import ./internal/reports { History }
import ./internal/resident
import ./internal/sliding

pub type Words = layout.Words
pub type Percent = forecast.Percent
pub type Policy = forecast.Policy
pub type Report = reports.Report

// Follows one object across collections, until it's released. It equals only itself, and can be a
// map's key. Using one that's released, or from a heap with another id, panics.
pub type Handle = handles.Handle

// A strong handle keeps its object alive, as a root does. A weak one keeps nothing alive, and is
// cleared by the first collection that its object doesn't survive.
pub type Strength = handles.Strength

// Tells heaps apart. The caller chooses it, since a package can't make one up without a permission.
pub type HeapId = Int where 0 <= it <= 255

pub data OutOfMemory { requested: Int, live: Words, capacity: Words }

OutOfMemory is Shown {
  fn text(self) -> Text {
    "no room for {@requested} words: {@live} of the heap's {@capacity} are live"
  }
}

// Objects fill the start of words, and new ones are added after them, up to the reserve at the end.
pub unique type Collector {
  internal readonly id: HeapId,
  words: List<u32>,
  marker: Marker,
  forecast: Forecast,
  plan: Plan,
  space: Words,  // What the reserve leaves for objects.
  history: History,
  roots: List<u32>,
  roots_used: Size = 0,
  internal readonly handles: Table,
  origin: Origin,
  pub readonly used: Words = 0,
  pub readonly collections: Int = 0,
  pub readonly fallbacks: Int = 0,
  owners: ProofOnly<Owners> = proof_only(Owners { list: [0, 0] }),
  moves: ProofOnly<Placement> = proof_only(Placement { targets: [], sources: [] }),
  last_report: ProofOnly<Report?> = proof_only(none),
}
  where used <= space,
    first_address + space + padding <= words.size,
    roots_used + spare_roots <= roots.size
  claim @marker.covers(@words, @words.size - padding)
  claim @handles.id == @id and @roots_used + @handles.count() + spare_roots <= @roots.size
  claim 0 <= @fallbacks <= @collections <= @origin
  claim first_origin(@id) <= @origin <= last_origin(@id)
  claim 2 * @plan.reserve <= @capacity()
  claim @space + @plan.reserve == @capacity()
  claim 100 * (@plan.reserve - 1) < @plan.predicted * (100 + @forecast.policy.margin_percent)
    or @plan.reserve <= @forecast.policy.least_reserve
  // Each of the latest collections has a report.
  claim every number in max(@collections - @history.size(), 0) + 1..@collections + 1 {
    @history.entry(number) is not none
  }
  claim every pub method except [data] {
    @id == old @id
      and @capacity() == (old self).capacity()
      and @forecast.policy == old @forecast.policy
  }
  // No call collects more than once. A collection makes every Ref stale, and nothing else does.
  claim every pub method except [data] {
    if @collections == old @collections {
      @origin == old @origin
        and @fallbacks == old @fallbacks
        and @forecast == old @forecast
        and @plan == old @plan
        and @history == old @history
    } else {
      @collections == old @collections + 1
        and @origin >= old @origin + (old self).snapshot().end()
        and @has_reported(old self)
        and @has_planned(@used)
    }
  }
  // Only a collection, or a call on handles, changes any handle.
  claim every pub method except [data, make_handle, set_strength, take_cleared, release] {
    if @collections == old @collections {
      @handles == old @handles
    } else {
      @handles.has_same_handles(old @handles)
    }
  }
  // A released handle never becomes valid again.
  claim every pub method except [data] {
    every handle: Handle {
      if (old self).has_released(handle) { @has_released(handle) }
    }
  }

// ## Making a heap

// The capacity is for objects and the reserve together. The fallback's tables take 5.5% more.
// It writes to all of that memory, so that it's resident, which takes time in proportion.
// The heap refuses the Refs of any heap with a different id.
pub fn Collector.new(
  capacity: Words,
  policy: Policy = Policy {},
  reports_kept: Size = 64,
  id: HeapId = 0,
) -> Collector {
  claim result.is_sound() and result.used == 0 and result.root_count() == 0
  claim result.handle_count() == 0 and every handle: Handle { result.entry(handle) is none }
  claim result.id == id and result.capacity() == capacity and result.history.size() == reports_kept
  claim result.collections == 0 and result.fallbacks == 0 and result.forecast.policy == policy
  claim result.forecast == Forecast.new(policy) and result.origin == first_origin(id)
  claim result.survived() == 0 and result.has_planned(0)
  claim result.forecast.predicts(result.plan.predicted, 0, result.space)

  first_forecast = Forecast.new(policy)
  plan = first_forecast.plan(capacity, live: 0, request: 0)
  Collector {
    id,
    words: resident.filled(first_address + capacity + padding, u32(0)),
    marker: Marker.new(capacity),
    forecast: first_forecast,
    plan,
    space: capacity - plan.reserve,
    history: History.new(reports_kept),
    roots: resident.filled(spare_roots, null),
    handles: Table.new(u8(id)),
    origin: first_origin(id),
  }
}

pub fn Collector.capacity(self) -> Words { @words.size - first_address - padding }

// The room that's kept from the program, for the next collection's copies.
pub fn Collector.reserve(self) -> Words { @plan.reserve }

// ## Allocating

// The room that an object takes in the heap.
pub inline fn object_size(links: Size, data: Size) -> Int { header_size + links + data }

// Makes an object whose links are none and whose data is zero. It collects first if the object
// would reach into the reserve.
pub inline fn Collector.allocate(edit self, links: Size, data: Size) -> Ref fails OutOfMemory {
  spec live = (old self).rooted().live_words()

  claim never allocates
  claim terminates
  claim never panics except [damaged, worn_out]
  claim before damaged() { not (old self).is_sound() }
  claim if succeeds { @is_fresh(result) }
  claim if (old self).is_sound() {
    fails == (live + 2 + links + data > @capacity())
      and if succeeds {
        @has_kept(old self, [], @address(result)) and @ends_with(result, zeros(links), zeros(data))
      } else {
        @has_kept(old self, [], @snapshot().end()) and @used == live
      }
  }

  // It collects just if the object would reach into the reserve.
  claim (@collections > old @collections)
    == (old @used + 2 + links + data > @capacity() - (old self).reserve())

  // It fails only if what survived a fresh collection leaves too little room, even with no reserve.
  claim if fails {
    @collections == old @collections + 1 and @used + 2 + links + data > @capacity()
  }

  size = object_size(links, data)
  if not @has_room(size) {
    @collect_for(size, held: 0)
    @check_room(size)
  }

  spec kept = @snapshot()
  address = @place(links, data)
  blocks.clear(edit @words, address + header_size, links + data)
  proof if (old self).is_sound() { model.is_added(kept, @snapshot(), zeros(links), zeros(data)) }
  @ref_at(address)
}

// Makes an object with these links and data. The links' targets needn't be in roots, since they
// survive any collection that this causes.
pub inline fn Collector.allocate_from(edit self, links: [Ref?], data: [u32]) -> Ref
    fails OutOfMemory {
  spec is_fair = (old self).is_sound() and links.all(target => (old self).holds(target))
  spec live = (old self).snapshot_with(links).live_words()

  claim never allocates
  claim terminates
  claim never panics except [damaged, worn_out, refuse_stale]
  claim before damaged() { not is_fair }
  claim before refuse_stale() { links.any(target => not (old self).is_fresh(target)) }
  claim links.all(target => (old self).is_fresh(target))
  claim if succeeds { @is_fresh(result) }
  claim if is_fair {
    fails == (live + 2 + links.size + data.size > @capacity())
      and if succeeds {
        @has_kept(old self, links, @address(result))
          and @ends_with(result, links.map(target => @moved(old self, target)), data)
      } else {
        @has_kept(old self, links, @snapshot().end()) and @used == live
      }
  }

  claim (@collections > old @collections)
    == (old @used + 2 + links.size + data.size > @capacity() - (old self).reserve())
  claim if fails {
    @collections == old @collections + 1 and @used + 2 + links.size + data.size > @capacity()
  }

  if not @has_room(object_size(links.size, data.size)) { return @collect_and_allocate(links, data) }

  address = @place(links.size, data.size)
  @write_links(address + header_size, links)
  blocks.write(edit @words, address + header_size + links.size, data)
  proof if is_fair {
    model.is_added(
      (old self).snapshot(),
      @snapshot(),
      links.map(target => @moved(old self, target)),
      data,
    )
  }

  @ref_at(address)
}

// ## Collecting

// Frees every object that no root or strong handle reaches.
pub fn Collector.collect(edit self) -> ignorable Report {
  spec before = (old self).rooted()

  claim never allocates
  claim terminates
  claim never panics except [damaged, worn_out]
  claim before damaged() { not (old self).is_sound() }
  claim @collections == old @collections + 1 and @root_count() == (old self).root_count()
  claim @last_report == result and result.survived == @used
  claim if (old self).is_sound() { @is_sound() and is_collection(before, @snapshot(), @moves) }
  claim if (old self).is_sound() { @has_moved_handles(old self) }
  claim if (old self).is_sound() {
    result.fell_back() == (before.live_words() > @capacity() - old @used)
  }

  @collect_for(0, held: 0)
}

// The report on a collection, numbered from 1 to collections. It's none once reports_kept later
// ones have replaced it. No call collects more than once.
pub fn Collector.report(self, number: Int) -> Report? {
  claim result == @history.entry(number)

  @history.get(number)
}

// ## Reading and changing objects

// Whether a Ref can still be used: it's from a heap with this id, and nothing has been collected
// since it was made.
pub fn Collector.is_current(self, object: Ref) -> Bool {
  claim result == @is_fresh(object)

  @offset(object) <= u32.max_value()
}

// Whether both lead to the same object, or both are none. It panics if either isn't current.
pub inline fn Collector.is_same(self, first: Ref?, second: Ref?) -> Bool {
  claim never panics except [refuse_stale]
  claim before refuse_stale() { not (@is_fresh(first) and @is_fresh(second)) }
  claim @is_fresh(first) and @is_fresh(second) and result == (@address(first) == @address(second))
  claim if @is_sound() and @holds(first) and @holds(second) and result {
    (first is none) == (second is none)
  }

  @to_link(first) == @to_link(second)
}

pub inline fn Collector.link_count(self, object: Ref) -> Size {
  claim @is_fresh(object) and result == @snapshot().word(@address(object) + 1)

  layout.link_count(@words, @address_of(object))
}

pub inline fn Collector.link(self, object: Ref, index: Int) -> Ref? {
  require 0 <= index < @link_count(object)
  claim @is_fresh(object) and @is_fresh(result)
  claim if @is_sound() and @holds(object) {
    @holds(result) and @address(result) == @snapshot().word(@address(object) + header_size + index)
  }

  @to_ref(@words[@address_of(object) + header_size + index])
}

pub inline fn Collector.set_link(edit self, object: Ref, index: Int, target: Ref?) {
  spec before = (old self).snapshot()
  spec is_fair = (old self).is_sound() and (old self).holds(object) and (old self).holds(target)

  require 0 <= index < @link_count(object)
  claim @is_fresh(object) and @is_fresh(target)
  claim if is_fair {
    @is_sound()
      and @snapshot() == before.with_word(@address(object) + header_size + index, @address(target))
  }

  @words[@address_of(object) + header_size + index] = @to_link(target)
  proof if is_fair { model.write_is_sound(before, @snapshot()) }
}

// The object's data, which can be changed in place. The collector never looks inside it.
pub inline fn Collector.data(self, object: Ref) -> edit [u32] {
  address = @address_of(object)
  start = address + header_size + layout.link_count(@words, address)
  @words[start..address + layout.size_at(@words, address)]
}

// ## Roots

// The roots are a stack of links that the program holds. Returns the new root's index.
pub fn Collector.push_root(edit self, target: Ref?) -> ignorable Size {
  spec before = (old self).snapshot()

  claim @is_fresh(target) and result == before.roots.size
  claim @snapshot() == before.with_roots(before.roots + [u32(@address(target))])
  claim if (old self).is_sound() and @holds(target) { @is_sound() }

  @make_spare_root()
  @roots[@roots_used] = @to_link(target)
  @roots_used += 1
  @roots_used - 1
}

pub fn Collector.pop_root(edit self) -> ignorable Ref? {
  spec before = (old self).snapshot()

  require @root_count() > 0
  claim @snapshot() == before.with_roots(before.roots[..before.roots.size - 1])
  claim @is_fresh(result) and @address(result) == before.roots[before.roots.size - 1]
  claim if (old self).is_sound() { @is_sound() and @holds(result) }

  @roots_used -= 1
  @to_ref(@roots[@roots_used])
}

// Drops all but the first count roots, as when a failure unwinds the program's own stack.
pub fn Collector.truncate_roots(edit self, count: Size) {
  spec before = (old self).snapshot()

  claim @snapshot() == before.with_roots(before.roots.first_items(count))
  claim if (old self).is_sound() { @is_sound() }

  @roots_used = min(@roots_used, count)
}

pub fn Collector.root_count(self) -> Size { @roots_used }

pub fn Collector.root(self, index: Int) -> Ref? {
  require 0 <= index < @root_count()
  claim @is_fresh(result) and @address(result) == @snapshot().roots[index]
  claim if @is_sound() { @holds(result) }

  @to_ref(@roots[index])
}

pub fn Collector.set_root(edit self, index: Int, target: Ref?) {
  spec before = (old self).snapshot()

  require 0 <= index < @root_count()
  claim @is_fresh(target)
  claim @snapshot() == before.with_roots(before.roots.with_item_at(index, u32(@address(target))))
  claim if (old self).is_sound() and @holds(target) { @is_sound() }

  @roots[index] = @to_link(target)
}

// ## Handles

// Makes a new handle, even if the object already has one. The tag is the caller's, to read back.
pub fn Collector.make_handle(edit self, object: Ref, strength: Strength, tag: u32) -> Handle {
  claim never panics except [refuse_stale, out_of_handles]
  claim before refuse_stale() { not ((old self).is_sound() and (old self).holds(object)) }
  claim @is_fresh(object) and @has_made(result) and not (old self).has_made(result)
  claim @entry(result) == Entry { state: state_of(strength), link: @address(object), tag }
  claim @changed_only(old self, result) and @handle_count() == (old self).handle_count() + 1
  claim if (old self).is_sound() and @holds(object) { @is_sound() }

  link = u32(@address_of(object))
  @make_spare_root()
  handle = @handles.add(link, strength, tag)
  proof handles.still_leads_into(old @handles, @handles, handle, @snapshot())
  handle
}

// The handle's object, or none once the handle has been cleared.
pub fn Collector.target(self, handle: Handle) -> Ref? {
  claim never panics except [refuse_invalid]
  claim before refuse_invalid() { @entry(handle) is none }
  claim @entry(handle) is some(entry) and @address(result) == entry.link and @is_fresh(result)
  claim if @is_sound() {
    @holds(result) and @entry(handle) is some(entry) and (result is none) == entry.is_cleared()
  }

  @to_ref(@handles.link(handle))
}

pub fn Collector.tag(self, handle: Handle) -> u32 {
  claim never panics except [refuse_invalid]
  claim before refuse_invalid() { @entry(handle) is none }
  claim @entry(handle) is some(entry) and result == entry.tag

  @handles.tag(handle)
}

// A cleared handle stays cleared.
pub fn Collector.set_strength(edit self, handle: Handle, strength: Strength) {
  claim never panics except [refuse_invalid]
  claim before refuse_invalid() { (old self).entry(handle) is none }
  claim (old self).entry(handle) is some(entry)
    and @entry(handle)
      == if entry.is_cleared() { entry } else { Entry { ..entry, state: state_of(strength) } }
  claim @changed_only(old self, handle) and @handle_count() == (old self).handle_count()
  claim if (old self).is_sound() { @is_sound() }

  @handles.set_strength(handle, strength)
  proof handles.still_leads_into(old @handles, @handles, handle, @snapshot())
}

// Gives a cleared handle that it hasn't given before, in no particular order, or none if there's no
// such handle. The handle keeps its tag, and still has to be released.
pub fn Collector.take_cleared(edit self) -> Handle? {
  claim never panics
  claim if result is some(handle) {
    (old self).entry(handle) is some(entry)
      and entry.state is :waiting
      and @entry(handle) == Entry { ..entry, state: :taken }
      and @changed_only(old self, handle)
  } else {
    identical(self, old self)
      and every handle: Handle { @entry(handle)?.state != handles.State.waiting }
  }

  claim @handle_count() == (old self).handle_count()
  claim if (old self).is_sound() { @is_sound() }

  taken = @handles.take_cleared()
  proof if taken is some(handle) {
    handles.still_leads_into(old @handles, @handles, handle, @snapshot())
  }

  taken
}

// Makes the handle invalid for good, whether or not it has been cleared.
pub fn Collector.release(edit self, handle: Handle) {
  claim never panics except [refuse_invalid]
  claim before refuse_invalid() { (old self).entry(handle) is none }
  claim (old self).entry(handle) is not none and @has_released(handle)
  claim @changed_only(old self, handle) and @handle_count() == (old self).handle_count() - 1
  claim if (old self).is_sound() { @is_sound() }

  @handles.release(handle)
  proof handles.still_leads_into(old @handles, @handles, handle, @snapshot())
}

// Whether a handle can still be used: it's from a heap with this id, and hasn't been released.
pub fn Collector.is_valid(self, handle: Handle) -> Bool {
  claim never panics
  claim result == (@entry(handle) is not none)

  @handles.has(handle)
}

// The number of handles that haven't been released.
pub fn Collector.handle_count(self) -> Size {
  claim never panics

  @handles.count()
}
