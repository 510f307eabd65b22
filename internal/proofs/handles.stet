part of handles

pub spec fn Table.differs_only_in_links(self, earlier: Table) -> Bool {
  @id == earlier.id
    and @made == earlier.made
    and @slots == earlier.slots
    and @order == earlier.order
    and @ends == earlier.ends
}

// Of the weak links from this place on, just those that are null have been cleared.
spec fn Table.has_cleared(self, earlier: Table, from: Int) -> Bool {
  @has_same_slots(earlier)
    and @ends[0] == earlier.ends[0]
    and from <= @ends[1] <= earlier.ends[1]
    and @ends[2] == earlier.ends[2]
    and @ends[3] == earlier.ends[3]
    and every index, slot in @slots {
      place = earlier.slots[index].place
      if from <= place < earlier.ends[1] {
        from <= slot.place < earlier.ends[1]
          and (slot.place >= @ends[1]) == (earlier.link_at(place) == null)
      } else {
        slot.place == place
      }
    }
}

spec fn Table.handle_at(self, place: Int) -> Handle {
  slot = @order.get(place) else return Handle { slot: 0, serial: -1 }
  Handle { slot, serial: @slots[slot].serial }
}

// A collection that starts from the strong links leaves no handle dangling.
pub proof fn handles_survive(
  earlier: Table,
  table: Table,
  before: Snapshot,
  after: Snapshot,
  moves: Placement,
  cleared: Int,
  strong_at: Int,
) {
  require before.is_sound(), is_collection(before, after, moves), earlier.leads_into(before)
  require table.has_same_handles(earlier), table.has_followed(earlier, moves, cleared)
  require 0 <= strong_at, strong_at + earlier.strong_links().size <= before.roots.size
  require every at, link in earlier.strong_links() { before.roots[strong_at + at] == link }
  claim table.leads_into(after)

  prove every place in 0..table.ends[1] { after.is_object(table.link_at(place)) } by {
    handle = table.handle_at(place)
    was_at = earlier.slots[handle.slot].place
    model.root_is_live(before, strong_at + was_at)
  }
}

// If one handle changes, and is then cleared, released or leads to an object, none dangles.
pub proof fn still_leads_into(earlier: Table, table: Table, handle: Handle, heap: Snapshot) {
  is_fair = earlier.leads_into(heap)
    and table.changed_only(earlier, handle)
    and (table.entry(handle) is not some(entry) or entry.is_cleared() or heap.is_object(entry.link))

  claim if is_fair { table.leads_into(heap) }

  if is_fair {
    prove every place in 0..table.ends[1] { heap.is_object(table.link_at(place)) } by {
      other = table.handle_at(place)
      prove table.entry(other) is some(entry)
        and entry.link == table.link_at(place)
        and not entry.is_cleared()
    }
  }
}

pub proof fn about_strong_links(table: Table, link: u32) {
  claim table.strong_links().has(link) == any handle: Handle {
    table.entry(handle) is some(entry) and entry.state is :strong and entry.link == link
  }

  if table.strong_links().find(link) is some(place) {
    prove table.entry(table.handle_at(place)) is some(entry)
      and entry.state is :strong
      and entry.link == link
  }
}
