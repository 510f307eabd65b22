// The terms that the claims on a Collector use. None of this is built.

part of thinreserve

// ## The heap and its objects

// For each word that's in use, the address of its object.
spec data Owners { list: List<Int> }

internal spec fn Collector.snapshot(self) -> Snapshot {
  Snapshot {
    words: @words[..first_address + @used],
    roots: @roots[..@roots_used],
    owners: @owners.list,
  }
}

// A heap stays sound unless it's given a Ref from another heap with the same id, so the claims
// about objects start here.
internal spec fn Collector.is_sound(self) -> Bool {
  @snapshot().is_sound() and @marker.is_idle() and @handles.leads_into(@snapshot())
}

// A snapshot in which the strong handles are roots too. What it reaches is what's live.
internal spec fn Collector.rooted(self) -> Snapshot {
  @snapshot().with_roots(@snapshot().roots + @handles.strong_links())
}

// The same, with a new object's links as more roots.
internal spec fn Collector.snapshot_with(self, links: [Ref?]) -> Snapshot {
  @snapshot().with_roots(@rooted().roots + links.map(target => as_link(@address(target))))
}

// The heap ends with this object, which has these contents.
internal spec fn Collector.ends_with(self, object: Ref, links: [u32], data: [u32]) -> Bool {
  @holds(object) and @snapshot() == @snapshot().up_to(@address(object)).with_object(links, data)
}

spec fn zeros(count: Int) -> [u32] { range_list(0, count).map(_ => u32(0)) }

spec fn as_link(address: Int) -> u32 {
  if 0 <= address <= 0xffff_ffff { u32(address) } else { null }
}

// ## Refs

internal spec fn Collector.address(self, target: Ref?) -> Int {
  if target is some(object) { object.position - @origin } else { null }
}

// Whether the heap accepts this Ref. A call claims it of each Ref that it returns, and of each that
// it takes, so it can't return if one of those is stale or from a heap with another id.
internal spec fn Collector.is_fresh(self, target: Ref?) -> Bool {
  0 <= @address(target) <= 0xffff_ffff
}

// Whether this is none, or one of the heap's objects. Each Ref that a sound heap returns is one.
internal spec fn Collector.holds(self, target: Ref?) -> Bool {
  target is none or @snapshot().is_object(@address(target))
}

// ## Handles

// A handle's state, link and tag, or none if it isn't valid. Each call on a handle claims that it
// has an entry, so it can't return if the handle is released or from a heap with another id.
internal spec fn Collector.entry(self, handle: Handle) -> Entry? { @handles.entry(handle) }

internal spec fn Collector.has_made(self, handle: Handle) -> Bool { @handles.has_made(handle) }

internal spec fn Collector.has_released(self, handle: Handle) -> Bool {
  @handles.has_released(handle)
}

// Nothing was collected, and no object, root or other handle changed.
spec fn Collector.changed_only(self, earlier: Collector, handle: Handle) -> Bool {
  @collections == earlier.collections
    and @snapshot() == earlier.snapshot()
    and @handles.changed_only(earlier.handles, handle)
}

// ## What a collection does to objects and handles

// Where the latest collection put the survivors.
internal spec fn Collector.placement(self) -> Placement { @moves }

// Where an earlier state's object is now. There has been one collection since, or none.
internal spec fn Collector.moved(self, earlier: Collector, target: Ref?) -> u32 {
  address = earlier.address(target)
  as_link(if @collections == earlier.collections { address } else { @moves.target(address) })
}

// The latest collection moved each handle with its object, or cleared it, and counted those.
internal spec fn Collector.has_moved_handles(self, earlier: Collector) -> Bool {
  @handles.has_followed(earlier.handles, @moves, @cleared())
}

// What an allocation makes of the objects that were there, which now lie before end. It leaves them
// alone, or else collects them with the new object's links as more roots.
internal spec fn Collector.has_kept(self, earlier: Collector, links: [Ref?], end: Int) -> Bool {
  kept = @snapshot().up_to(end)
  @is_sound()
    and @roots_used == earlier.roots_used
    and if @collections == earlier.collections {
      kept == earlier.snapshot()
    } else {
      is_collection(earlier.snapshot_with(links), kept, @moves)
        and @has_moved_handles(earlier)
        and @survived() == earlier.snapshot_with(links).live_words()
        and (@fallbacks > earlier.fallbacks)
          == (@survived() > if links.size > spare_roots { 0 } else { @capacity() - earlier.used })
    }
}

// One collection has left room for the request if that can fit at all.
spec fn Collector.has_collected(self, earlier: Collector, request: Int) -> Bool {
  @collections == earlier.collections + 1
    and @origin == earlier.origin + earlier.snapshot().end()
    and @capacity() == earlier.capacity()
    and @roots_used == earlier.roots_used
    and @handles.has_same_handles(earlier.handles)
    and (@used + request <= @capacity()) == (request <= @space - @used)
    and @has_reported(earlier)
    and @survived() == @used
    and @has_planned(if request <= @space - @used { @used + request } else { @used })
}

// ## Its report, and the next reserve

// The latest collection's report is in the history, and agrees with the heap before and after. The
// forecast was told what survived of the program's space, and the next prediction follows it.
spec fn Collector.has_reported(self, earlier: Collector) -> Bool {
  @last_report is some(report)
    and @history.size() == earlier.history.size()
    and (@history.size() == 0 or @history.entry(@collections) == report)
    and (every number in @collections - @history.size() + 1..@collections {
      @history.entry(number) == earlier.history.entry(number)
    })
    and report.number == @collections
    and report.occupied == earlier.used
    and report.predicted == earlier.plan.predicted
    and report.reserve == earlier.plan.reserve
    and report.next_reserve == @plan.reserve
    and @fallbacks == earlier.fallbacks + Int(report.copied < report.survived)
    and @forecast.has_observed(earlier.forecast, report.survived, earlier.space)
    and @forecast.predicts(@plan.predicted, report.survived, @space)
}

internal spec fn Collector.survived(self) -> Int {
  if @last_report is some(report) { report.survived } else { 0 }
}

internal spec fn Collector.cleared(self) -> Int {
  if @last_report is some(report) { report.cleared } else { 0 }
}

internal spec fn Collector.policy(self) -> Policy { @forecast.policy }

// What a collection makes of the reserve, once the program has used this much.
internal spec fn Collector.has_planned(self, used: Int) -> Bool {
  @forecast.allots(@plan, @capacity(), live: @survived(), free: @capacity() - used)
    and @reserve_holds_survivors(used)
    and @leaves_room(used)
}

// Rule 3: the reserve holds all that just survived, or else that's more than its room, and it's 0.
spec fn Collector.reserve_holds_survivors(self, used: Int) -> Bool {
  room = (@capacity() - used) * min(@forecast.policy.max_share_percent, 99) / 100
  if @survived() <= room { @plan.reserve >= @survived() } else { @plan.reserve == 0 }
}

// Whatever the policy, the program can use a hundredth of the free space before it collects again.
spec fn Collector.leaves_room(self, used: Int) -> Bool {
  100 * (@space - used) >= @capacity() - used
}

// ## Partway through a collection
// In each of these, heap and earlier are the objects and the handles that it began with.

// The strong handles' links follow the stack of roots, and no handle dangles.
spec fn Collector.has_rooted_handles(self, heap: Snapshot, earlier: Table) -> Bool {
  earlier.leads_into(heap)
    and @roots_used + earlier.strong_links().size <= heap.roots.size
    and every at, link in earlier.strong_links() { heap.roots[@roots_used + at] == link }
}

// Any copying has stopped, and the weak links are resolved. The roots before end are in their
// slots, and the others' targets have been marked.
spec fn Collector.is_ready_to_mark(
  self,
  progress: Progress,
  end: Int,
  heap: Snapshot,
  earlier: Table,
) -> Bool {
  (finished, roots_done) = (progress.finished(), progress.roots_done)
  not progress.is_complete
    and progress.base == first_address + @used
    and progress.describes(heap, @moves)
    and marking.is_resolving(heap, @moves, @marker.work(), @words, finished, finished)
    and roots_done <= end <= @roots.size
    and copying.roots_hold(heap, @moves, @roots[..end], roots_done, roots_done)
    and (every at in end..heap.roots.size {
      marking.is_kept(@moves, @marker.marks.list(), heap.roots[at])
    })
    and heap.are_objects(earlier.weak_links())
    and copying.are_resolved(heap, @moves, earlier.weak_links(), @handles.weak_links())
}

// Every root and link has its final address, and so does each object that was slid. The copies are
// still in the reserve.
spec fn Collector.has_placed_survivors(
  self,
  progress: Progress,
  slid: Int,
  heap: Snapshot,
  earlier: Table,
) -> Bool {
  copies_end = first_address + progress.free - progress.base
  heap.end() == progress.base
    and progress.base == first_address + @used
    and @moves.fits(heap)
    and @moves.is_closed(heap)
    and @moves.end() == copies_end + slid
    and @moves.fills(heap, @words, first_address, copies_end, copying.shift(heap))
    and @moves.fills(heap, @words, copies_end, @moves.end(), 0)
    and @moves.has_moved_roots(heap, @roots[..@strong_end()])
    and @moves.has_moved(earlier.weak_links(), @handles.weak_links())
    and @marker.has_finished()
    and marks.none_from(@marker.marks.list(), if progress.is_complete { 0 } else { progress.base })
}
