// A collection from start to end. Its phases are in internal/.
//
// collect_for copies the survivors, and calls mark_and_slide for any that don't fit. slide_for is
// for a new object with more than spare_roots links, and calls it for them all. Both begin with
// root_strong_handles, and finish with end_collection.

part of thinreserve

// This many slots always follow the roots, and one more for each handle. During a collection they
// hold the strong handles' links, and then a new object's.
const spare_roots = 256

// Makes room for one more root or handle.
inline fn Collector.make_spare_root(edit self) {
  if @roots_used + @handles.count() + spare_roots >= @roots.size { @roots.push(null) }
}

// Where the strong handles' links end, while a collection has them after the roots.
fn Collector.strong_end(self) -> Size { @roots_used + @handles.strong_links().size }

// Collects, with held more roots in the spare slots from strong_end on.
fn Collector.collect_for(edit self, request: Int, held: Size) -> ignorable Report {
  spec held_at = (old self).strong_end()
  spec before = (old self).snapshot()
    .with_roots((old self).rooted().roots + (old @roots)[held_at..held_at + held])
  spec is_fair = (old self).is_sound() and before.is_sound()

  require request >= 0, held <= spare_roots
  claim never panics except [damaged, worn_out]
  claim before damaged() { not is_fair }
  claim @has_collected(old self, request) and @last_report == result
  claim if is_fair {
    @is_sound()
      and is_collection(before, @snapshot(), @moves)
      and @moves.has_moved_roots(before, @roots[..held_at + held])
      and @has_moved_handles(old self)
  }

  // It falls back only if the live objects don't fit in the space that's free.
  claim if is_fair {
    result.fell_back() == (before.live_words() > @capacity() - old @used)
  }

  heap: ProofOnly<Snapshot> = proof_only(before)
  earlier: ProofOnly<Table> = proof_only(@handles)
  @root_strong_handles()
  prove if is_fair { before.are_objects(earlier.weak_links()) }
  edit roots = @roots[..@strong_end() + held]
  progress =
    copying.copy_survivors(edit @words, edit roots, first_address + @used, heap, edit @moves)
  var slid: Words = 0
  if progress.is_complete {
    proof if is_fair {
      collection.all_are_copied(heap, @moves, progress, @words, roots)
    }

    copying.update_weak(edit @handles.weak_links(), @words, progress, heap, @moves)
  } else {
    proof if is_fair {
      collection.too_much_is_live(heap, @moves, @words.size - padding - progress.free)
      marking.start_marking(heap, @moves, @marker, @words, progress.finished())
    }

    copying.resolve_weak(edit @handles.weak_links(), @words, progress, heap, @moves)
    slid = @mark_and_slide(progress, held, heap, earlier)
  }

  prove if is_fair { @has_placed_survivors(progress, slid, heap, earlier) }
  @end_collection(request, progress, slid, heap, earlier)
}

// Collects for an object that has too many links for the spare slots. Nothing is copied, so the
// marks alone say where each target went. If the object fits, this writes its links.
fn Collector.slide_for(edit self, request: Int, links: [Ref?]) {
  spec before = (old self).snapshot_with(links)
  spec is_fair = (old self).is_sound() and before.is_sound()
  spec links_at = (old self).strong_end()

  require request >= header_size + links.size
  claim never panics except [damaged, worn_out, refuse_stale]
  claim before damaged() { not is_fair }
  claim @has_collected(old self, request) and links.all(target => (old self).is_fresh(target))
  claim (@fallbacks > old @fallbacks) == (@survived() > 0)
  claim if is_fair {
    @is_sound() and is_collection(before, @snapshot(), @moves) and @has_moved_handles(old self)
  }

  claim if is_fair and @has_room(request) {
    every index, target in links {
      @words[first_address + @used + header_size + index]
        == @moves.target((old self).address(target))
    }
  }

  base = first_address + @used
  progress = Progress { base, free: base, roots_done: 0, scan: base }
  heap: ProofOnly<Snapshot> = proof_only(before)
  copies: ProofOnly<Placement> = proof_only(placement.empty(heap))
  earlier: ProofOnly<Table> = proof_only(@handles)
  @root_strong_handles()
  proof if is_fair {
    copying.start_copying(heap, @words)
    marking.start_marking(heap, copies, @marker, @words, base)
  }

  // The links have no slots among the roots, so their targets are marked first.
  for index, target in links {
    invariant @marker.marks.list().size == (old @marker).marks.list().size
    invariant every done in 0..index { @is_fresh(links[done]) }
    invariant if is_fair {
      marking.is_resolving(heap, copies, @marker.work(), @words, base, base)
        and every at in links_at..links_at + index {
          marking.is_kept(copies, @marker.marks.list(), heap.roots[at])
        }
    }

    proof model.root_is_live(heap, links_at + index)
    @marker.mark_from(edit @words, @to_link(target), @used, heap, copies)
  }

  @moves = copies
  slid = @mark_and_slide(progress, held: 0, heap, earlier)

  // This has to come before end_collection, which clears the marks.
  if request <= @capacity() - slid {
    at = first_address + slid + header_size
    spec slid_words = @words
    for index, target in links {
      invariant blocks.agree(@words, slid_words, 0, at)
      invariant if is_fair {
        every done in 0..index { @words[at + done] == @moves.target(@address(links[done])) }
      }

      prove heap.roots[links_at + index] == @address(target)
      @words[at + index] =
        sliding.address_after(@to_link(target), @marker.marks, progress, heap, copies, @moves)
    }
  }

  prove if is_fair { @has_placed_survivors(progress, slid, heap, earlier) }
  @end_collection(request, progress, slid, heap, earlier)
}

// A collection updates the copies along with the roots, and then hands them back to the table.
fn Collector.root_strong_handles(edit self) {
  claim never panics
  claim identical(self, Collector { ..old self, roots: @roots })
  claim @roots[..@strong_end()] == (old self).rooted().roots
    and @snapshot() == (old self).snapshot()
  claim blocks.agree(@roots, old @roots, @strong_end(), @roots.size)

  @roots[@roots_used..@strong_end()].copy_from(@handles.strong_links())
}

// Marks the survivors that weren't copied, slides them together, and returns their size. It updates
// the roots, held more after strong_end, and the weak links. The marks are left set.
fn Collector.mark_and_slide(
  edit self,
  progress: Progress,
  held: Size,
  heap: ProofOnly<Snapshot>,
  earlier: ProofOnly<Table>,
) -> Words {
  spec end = (old self).strong_end() + held
  spec is_fair = (old self).is_ready_to_mark(progress, end, heap, earlier)

  proved require held <= spare_roots and progress.is_within(@words)
  claim never panics except [damaged]
  claim before damaged() { not is_fair }
  claim @handles.differs_only_in_links(old @handles) and @roots.size == (old @roots).size
  claim @capacity() == (old self).capacity() and @marker.marks.is_tallied(progress.base)
  claim marking.has_grown((old @marker).marks.list(), @marker.marks.list())
  claim if is_fair {
    @has_placed_survivors(progress, result, heap, earlier)
      and @moves.has_moved_roots(heap, @roots[..end])
      and sliding.is_sliding(heap, old @moves, @moves, @marker.marks.list())
  }

  copies = @moves
  edit roots = @roots[..@strong_end() + held]
  @marker.mark_uncopied(edit @words, edit roots, progress, heap, copies)
  slid =
    sliding.slide_marked(edit @words, edit roots, edit @marker.marks, progress, heap, edit @moves)
  proof if is_fair {
    sliding.survivors_are_closed(heap, copies, @moves, @marker.marks.list())
  }

  sliding.update_weak(
    edit @handles.weak_links(),
    @marker.marks,
    progress,
    heap,
    copies,
    @moves,
    proof_only(earlier.weak_links()),
  )
  slid
}

// Once every link has its final address, clears any marks, moves the copies home, hands the strong
// links back to their handles, and reports.
fn Collector.end_collection(
  edit self,
  request: Int,
  progress: Progress,
  slid: Words,
  heap: ProofOnly<Snapshot>,
  earlier: ProofOnly<Table>,
) -> ignorable Report {
  spec is_fair = (old self).has_placed_survivors(progress, slid, heap, earlier)
    and (old self).has_rooted_handles(heap, earlier)

  proved require request >= 0 and progress.is_within(@words)
  proved require @handles.differs_only_in_links(earlier)
  claim never panics except [damaged, worn_out]
  claim before damaged() { not is_fair }
  claim @has_collected(old self, request) and @used == progress.copied() + slid
  claim @last_report == result and result.copied == progress.copied()
  claim @roots == old @roots and @moves == old @moves
  claim blocks.agree(@words, old @words, first_address + progress.copied(), @words.size)
  claim if is_fair {
    @is_sound()
      and is_collection(heap, @snapshot(), @moves)
      and @handles.has_followed(earlier, @moves, @cleared())
  }

  if not progress.is_complete { @marker.marks.clear(progress.base) }
  copying.move_copies_home(edit @words, progress)

  // By any path, every survivor is now at its final address, with its links mended.
  prove if is_fair { @moves.fills(heap, @words, first_address, @moves.end(), 0) }
  prove if is_fair {
    @moves.has_moved(earlier.strong_links(), @roots[@roots_used..@strong_end()])
  }

  cleared = @handles.follow_survivors(@roots[@roots_used..@strong_end()], earlier, @moves)
  report = @report_and_plan(request, copied: progress.copied(), slid, cleared, heap)
  proof if is_fair {
    handles.handles_survive(earlier, @handles, heap, @snapshot(), @moves, cleared, @roots_used)
  }

  report
}

// Reports on a collection, and sets a reserve that leaves room for the request, if that can fit.
fn Collector.report_and_plan(
  edit self,
  request: Int,
  copied: Words,
  slid: Words,
  cleared: Size,
  heap: ProofOnly<Snapshot>,
) -> ignorable Report {
  spec is_fair = (old @moves).fits(heap)
    and heap.end() == first_address + old @used
    and (old @moves).is_closed(heap)
    and (old @moves).end() == first_address + copied + slid
    and (old @moves).has_moved_roots(heap, (old self).snapshot().roots)
    and (old @moves).fills(heap, old @words, first_address, (old @moves).end(), 0)

  require request >= 0
  claim never panics except [damaged, worn_out]
  claim before damaged() { not is_fair }
  claim @has_collected(old self, request) and @used == copied + slid
  claim @last_report == result and result.copied == copied and result.cleared == cleared
  claim @words == old @words
    and @roots == old @roots
    and @handles == old @handles
    and @marker == old @marker
    and @moves == old @moves
  claim if is_fair { is_collection(heap, @snapshot(), @moves) }

  occupied = @used
  if copied + slid > occupied { damaged() }
  Plan { predicted, reserve } = @plan
  @used = copied + slid
  @origin = next_origin(@id, @origin, occupied)

  // The rate is of all the space that the program was given, even if it wasn't full. Otherwise two
  // collections in a row would measure 100%.
  @forecast.observe(@used, space: @space)
  granted = if request <= @capacity() - @used { request } else { 0 }
  plan = @forecast.plan(@capacity(), live: @used, request: granted)
  (@plan, @space) = (plan, @capacity() - plan.reserve)

  report = Report {
    number: @collections + 1,
    occupied,
    predicted,
    reserve,
    survived: @used,
    copied,
    next_reserve: @reserve(),
    cleared,
  }

  @history.add(report)
  @collections += 1
  if slid > 0 { @fallbacks += 1 }
  @last_report = proof_only(report)
  @owners = proof_only(Owners { list: collection.new_owners(heap, @moves) })
  proof if is_fair { collection.arranged_is_collected(heap, @snapshot(), @moves) }
  report
}
