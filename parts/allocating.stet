// The steps behind allocate and allocate_from.

part of thinreserve

inline fn Collector.has_room(self, size: Int) -> Bool { size <= @space - @used }

inline fn Collector.check_room(self, size: Int) fails OutOfMemory {
  if not @has_room(size) {
    fail OutOfMemory { requested: size, live: @used, capacity: @capacity() }
  }
}

// Adds an object's header, and returns its address. The caller has to fill in the rest.
inline fn Collector.place(edit self, links: Size, data: Size) -> Size {
  address = first_address + @used
  layout.write_header(edit @words, address, object_size(links, data), links)
  @used += object_size(links, data)
  @owners = proof_only(
    Owners { list: @owners.list + range_list(0, header_size + links + data).map(_ => address) }
  )
  address
}

inline fn Collector.write_links(edit self, at: Size, links: [Ref?]) {
  proved require at + links.size <= @words.size
  claim never panics except [refuse_stale]
  claim before refuse_stale() { links.any(target => not (old self).is_fresh(target)) }
  claim identical(self, Collector { ..old self, words: @words })
    and blocks.agree(@words, old @words, 0, at)
  claim every index, target in links {
    @words.get(at + index) is some(link) and link == @address(target)
  }

  if links.size > 3 {
    for index, target in links { @words[at + index] = @to_link(target) }
  } else if links.size > 0 {
    // The first, middle and last cover up to three links, with no branch on how many there are.
    middle = links.size >> 1
    last = links.size - 1
    (a, b, c) = (@offset(links[0]), @offset(links[middle]), @offset(links[last]))
    if (a | b | c) > u32.max_value() { refuse_stale() }
    @words[at] = u32(a)
    @words[at + middle] = u32(b)
    @words[at + last] = u32(c)
  }
}

// Keeps the links' targets alive while the objects move.
//
// It's simd for two reasons. slide_for is inlined here, and its loops over the marks are about 5%
// faster with the newer bit instructions. And a simd function is never inlined itself, which would
// cost the callers of allocate_from registers even when nothing collects.
simd fn Collector.collect_and_allocate(edit self, links: [Ref?], data: [u32]) -> Ref
    fails OutOfMemory {
  spec before = (old self).snapshot_with(links)
  spec is_fair = (old self).is_sound() and links.all(target => (old self).holds(target))

  claim never panics except [damaged, worn_out, refuse_stale]
  claim before damaged() { not is_fair }
  claim links.all(target => (old self).is_fresh(target))
  claim if succeeds { @is_fresh(result) }
  claim @has_reported(old self) and @has_planned(@used)
  claim if is_fair {
    fails == (before.live_words() + 2 + links.size + data.size > @capacity())
      and if succeeds {
        @has_kept(old self, links, @address(result))
          and @ends_with(result, links.map(target => @moved(old self, target)), data)
      } else {
        @has_kept(old self, links, @snapshot().end()) and @used == before.live_words()
      }
  }

  proof model.new_roots_are_sound(@snapshot(), before.roots)
  prove if is_fair { before.is_sound() }
  size = object_size(links.size, data.size)
  if links.size <= spare_roots {
    held_at = @strong_end()
    for index, target in links {
      invariant every done in 0..index { @roots[held_at + done] == @address(links[done]) }

      @roots[held_at + index] = @to_link(target)
    }

    prove @snapshot() == (old self).snapshot()
      and @rooted().roots + @roots[held_at..held_at + links.size] == before.roots
    @collect_for(size, held: links.size)
    @check_room(size)
    at = first_address + @used + header_size
    @words[at..at + links.size].copy_from(@roots[held_at..held_at + links.size])
  } else {
    @slide_for(size, links)
    @check_room(size)
  }

  spec kept = @snapshot()
  spec moved = links.map(target => @moved(old self, target))
  prove if is_fair { is_collection(before, kept, @moves) }
  proof if is_fair {
    prove every index in 0..links.size {
      @words[kept.end() + header_size + index] == moved[index] and kept.is_target(moved[index])
    } by {
      prove before.roots[@strong_end() + index] == (old self).address(links[index])
      collection.root_survives(before, kept, @moves, @strong_end() + index)
    }
  }

  address = @place(links.size, data.size)
  blocks.write(edit @words, address + header_size + links.size, data)
  proof if is_fair { model.is_added(kept, @snapshot(), moved, data) }
  @ref_at(address)
}
