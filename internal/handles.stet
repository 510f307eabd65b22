// The table behind a heap's handles.
//
// A handle names a slot, which says where the handle's link is. The links are grouped by state:
//
//     | strong | weak | waiting | taken | released |
//     0        ends[0] ...              ends[3]
//
// So a collection finds the links that it needs side by side, and never looks at the rest. A handle
// changes its state by one swap at each boundary that it crosses.

part proofs/handles

import ./collection { is_collection }
import ./layout { null }
import ./model { Snapshot }
import ./placement { Placement }

// No two of a table's handles have the same serial, and each heap id has its own range of them. So
// a handle doesn't become valid again when its slot is reused.
pub type Handle { slot: Size, serial: Int }

pub Handle is Equal

const serials_per_id = 1 << 55

pub type Strength = strong | weak

// A cleared handle is waiting until it has been taken.
pub type State = strong | weak | waiting | taken | released

pub table state_of(strength: Strength) -> State {
  :strong => :strong
  :weak   => :weak
}

// The serial and tag are those of the latest handle that had this slot.
data Slot { serial: Int, place: Size, tag: u32 }

pub type Table {
  pub readonly id: u8,
  pub readonly made: Size = 0,
  slots: List<Slot> = [],
  links: List<u32> = [],
  order: List<Size> = [],  // The slot that each link belongs to.
  ends: [Size; 4] = [0; 4],
}
  claim @links.size == @slots.size and @order.size == @slots.size and @made <= serials_per_id
  claim @ends[0] <= @ends[1] <= @ends[2] <= @ends[3] <= @slots.size
  claim every place, slot in @order { slot < @slots.size and @slots[slot].place == place }
  claim every index, slot in @slots { slot.place < @order.size and @order[slot.place] == index }
  claim every slot in @slots { 0 <= slot.serial - Int(@id) * serials_per_id < @made }

// All that there is to know of a valid handle. Its link is null if it has been cleared.
pub spec data Entry { state: State, link: Int, tag: u32 }

pub spec fn Entry.is_cleared(self) -> Bool { @state is :waiting | :taken }

// A handle's entry, or none if it isn't valid.
pub spec fn Table.entry(self, handle: Handle) -> Entry? {
  slot = @slots.get(handle.slot) else return none
  state = @state_at(slot.place)
  if slot.serial != handle.serial or state is :released { return none }
  Entry {
    state,
    link: if state is :strong | :weak { @link_at(slot.place) } else { null },
    tag: slot.tag,
  }
}

spec fn Table.state_at(self, place: Int) -> State {
  if place < @ends[0] { return :strong }
  if place < @ends[1] { return :weak }
  if place < @ends[2] { return :waiting }
  if place < @ends[3] { :taken } else { :released }
}

spec fn Table.link_at(self, place: Int) -> Int {
  if 0 <= place < @links.size { @links[place] } else { null }
}

// Whether the handle's serial is one that this table has given out.
pub spec fn Table.has_made(self, handle: Handle) -> Bool {
  0 <= handle.serial - Int(@id) * serials_per_id < @made
}

pub spec fn Table.has_released(self, handle: Handle) -> Bool {
  @has_made(handle) and @entry(handle) is none
}

// No other handle has changed.
pub spec fn Table.changed_only(self, earlier: Table, handle: Handle) -> Bool {
  @id == earlier.id
    and every other: Handle { other == handle or @entry(other) == earlier.entry(other) }
}

// The same handles are valid, and as many of them are strong.
pub spec fn Table.has_same_handles(self, earlier: Table) -> Bool {
  @id == earlier.id
    and @made == earlier.made
    and @count() == earlier.count()
    and @strong_links().size == earlier.strong_links().size
    and every handle: Handle { (@entry(handle) is none) == (earlier.entry(handle) is none) }
}

// What a collection makes of an entry. Its link follows its object, and a weak one whose object was
// left behind is cleared.
pub spec fn Entry.moved(self, moves: Placement) -> Entry {
  state = if @state is :weak and not moves.has(@link) { State.waiting } else { @state }
  Entry { state, link: moves.target(@link), tag: @tag }
}

pub spec fn Table.has_followed(self, earlier: Table, moves: Placement, cleared: Int) -> Bool {
  opaque
  cleared == earlier.weak_links().count(link => not moves.has(link)) and every handle: Handle {
    if earlier.entry(handle) is some(entry) { @entry(handle) == entry.moved(moves) }
  }
}

// Each handle that hasn't been cleared leads to one of the heap's objects.
pub spec fn Table.leads_into(self, heap: Snapshot) -> Bool {
  every place in 0..@ends[1] { heap.is_object(@link_at(place)) }
}

pub fn Table.new(id: u8) -> Table {
  claim result.id == id and result.made == 0 and result.count() == 0

  Table { id }
}

// The number of handles that haven't been released.
pub fn Table.count(self) -> Size { @end(:taken) }

pub fn Table.has(self, handle: Handle) -> Bool {
  claim never panics
  claim result == (@entry(handle) is not none)
  claim if result { @has_made(handle) }

  @slots.get(handle.slot) is some(slot) and slot.serial == handle.serial and slot.place < @count()
}

// The address of the handle's object, or null once it has been cleared.
pub fn Table.link(self, handle: Handle) -> u32 {
  claim @entry(handle) is some(entry) and result == entry.link

  place = @slot(handle).place
  if place < @end(:weak) { @links[place] } else { null }
}

pub fn Table.tag(self, handle: Handle) -> u32 {
  claim @entry(handle) is some(entry) and result == entry.tag

  @slot(handle).tag
}

pub fn Table.add(edit self, link: u32, strength: Strength, tag: u32) -> Handle {
  claim before out_of_handles() { old @made == 1 << 55 }
  claim @entry(result) == Entry { state: state_of(strength), link, tag }
  claim @has_made(result) and not (old self).has_made(result)
  claim @changed_only(old self, result) and @count() == (old self).count() + 1
  claim @made == old @made + 1

  if @made >= serials_per_id { out_of_handles() }
  serial = Int(@id) * serials_per_id + @made
  place = @count()
  if place == @slots.size {
    @slots.push(Slot { serial, place, tag })
    @links.push(link)
    @order.push(place)
  }

  slot = @order[place]
  @slots[slot] = Slot { serial, place, tag }
  @links[place] = link
  @made += 1
  @move(slot, state_of(strength))
  Handle { slot, serial }
}

pub fn Table.set_strength(edit self, handle: Handle, strength: Strength) {
  claim (old self).entry(handle) is some(entry)
    and @entry(handle)
      == if entry.is_cleared() { entry } else { Entry { ..entry, state: state_of(strength) } }
  claim @changed_only(old self, handle) and @count() == (old self).count() and @made == old @made

  if @slot(handle).place < @end(:weak) { @move(handle.slot, state_of(strength)) }
}

pub fn Table.take_cleared(edit self) -> Handle? {
  claim if result is some(handle) {
    (old self).entry(handle) is some(entry)
      and entry.state is :waiting
      and @entry(handle) == Entry { ..entry, state: :taken }
      and @changed_only(old self, handle)
  } else {
    self == old self and every handle: Handle { @entry(handle)?.state != State.waiting }
  }

  claim @count() == (old self).count() and @made == old @made

  if @end(:waiting) == @end(:weak) { return none }
  slot = @order[@end(:waiting) - 1]
  @move(slot, :taken)
  Handle { slot, serial: @slots[slot].serial }
}

pub fn Table.release(edit self, handle: Handle) {
  claim (old self).entry(handle) is not none and @has_released(handle)
  claim @changed_only(old self, handle)
    and @count() == (old self).count() - 1
    and @made == old @made

  @check(handle)
  @move(handle.slot, :released)
}

pub fn Table.strong_links(self) -> [u32] { @links[..@end(:strong)] }

// A collection gives each of these its target's new address, or null if that didn't survive.
pub fn Table.weak_links(self) -> edit [u32] { @links[@end(:strong)..@end(:weak)] }

// Ends a collection, which has moved the strong handles' objects to these addresses, and updated
// the weak links. Clears the handles that it left null, and returns how many there were.
pub fn Table.follow_survivors(
  edit self,
  strong: [u32],
  earlier: ProofOnly<Table>,
  moves: ProofOnly<Placement>,
) -> Size {
  proved require strong.size == @strong_links().size and @differs_only_in_links(earlier)
  claim never panics
  claim @has_same_handles(earlier)
  claim if moves.has_moved(earlier.strong_links(), strong)
      and moves.has_moved(earlier.weak_links(), (old self).weak_links()) {
    @has_followed(earlier, moves, result)
  }

  @links[..@end(:strong)].copy_from(strong)
  @clear_nulls()
}

fn Table.clear_nulls(edit self) -> Size {
  claim never panics
  claim @has_cleared(old self, from: old @ends[0])
  claim result == (old self).weak_links().count(link => link == null)

  // Each is swapped with the last weak link, which the loop has already passed.
  weak_end = @end(:weak)
  for place in reverse @end(:strong)..weak_end {
    invariant @has_cleared(old self, from: place)
    invariant weak_end - @ends[1] == (old @links)[place..weak_end].count(link => link == null)

    if @links[place] == null {
      @ends[Int(State.weak)] -= 1
      @swap(place, @end(:weak))
    }
  }

  weak_end - @end(:weak)
}

// Where the links in this state end.
fn Table.end(self, state: State) -> Size {
  if state is :released { @links.size } else { @ends[Int(state)] }
}

fn Table.slot(self, handle: Handle) -> Slot {
  @check(handle)
  @slots[handle.slot]
}

fn Table.check(self, handle: Handle) {
  if not @has(handle) { refuse_invalid() }
}

// Each slot has the same serial, tag and link, wherever that link is now.
spec fn Table.has_same_slots(self, earlier: Table) -> Bool {
  @id == earlier.id
    and @made == earlier.made
    and @slots.size == earlier.slots.size
    and every index, slot in @slots {
      slot.serial == earlier.slots[index].serial
        and slot.tag == earlier.slots[index].tag
        and @link_at(slot.place) == earlier.link_at(earlier.slots[index].place)
    }
}

spec fn Table.moved_only(self, earlier: Table, moved: Int) -> Bool {
  @has_same_slots(earlier) and every index, slot in @slots {
    index == moved or @state_at(slot.place) == earlier.state_at(earlier.slots[index].place)
  }
}

// Changes one slot's state. Only one of the loops has anything to do.
fn Table.move(edit self, slot: Size, state: State) {
  spec was_counted = (old @slots)[slot].place < (old self).count()

  proved require slot < @slots.size
  claim never panics
  claim @moved_only(old self, slot) and @state_at(@slots[slot].place) == state
  claim @count() == (old self).count() - Int(was_counted) + Int(state is not :released)

  for boundary in 0..Int(state) {
    invariant @moved_only(old self, slot) and Int(@state_at(@slots[slot].place)) >= boundary
    invariant @count() - Int(@slots[slot].place < @count()) == (old self).count() - Int(was_counted)

    if @slots[slot].place < @ends[boundary] {
      @ends[boundary] -= 1
      @swap(@slots[slot].place, @ends[boundary])
    }
  }

  for boundary in reverse Int(state)..@ends.size {
    invariant @moved_only(old self, slot)
      and Int(state) <= Int(@state_at(@slots[slot].place)) <= boundary
    invariant @count() - Int(@slots[slot].place < @count()) == (old self).count() - Int(was_counted)

    if @slots[slot].place >= @ends[boundary] {
      @swap(@slots[slot].place, @ends[boundary])
      @ends[boundary] += 1
    }
  }
}

fn Table.swap(edit self, place: Size, other: Size) {
  proved require place < @slots.size and other < @slots.size
  claim never panics
  claim @has_same_slots(old self) and @ends == old @ends
  claim every index, slot in old @slots {
    @slots[index].place
      == if slot.place == place { other } else if slot.place == other { place } else { slot.place }
  }

  @links.swap(place, other)
  @order.swap(place, other)
  @slots[@order[place]].place = place
  @slots[@order[other]].place = other
}

pub fn refuse_invalid() -> never {
  panic("a handle was used after its release, or is another heap's")
}

pub fn out_of_handles() -> never {
  panic("the heap has made 2^55 handles, and can't make another")
}
