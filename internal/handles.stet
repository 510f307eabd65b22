// The table behind a heap's handles.
//
// A handle names a slot, which says where the handle's link is. The links are grouped by state:
//
//     | strong | weak | waiting | taken | released |
//     0        ends[0] ...              ends[3]
//
// So a collection finds the links that it needs side by side, and never looks at the rest. A handle
// changes its state by one swap at each boundary that it crosses.

import ./layout { null }

// No two of a table's handles have the same serial, and each heap id has its own range of them. So
// a handle doesn't become valid again when its slot is reused.
pub type Handle { slot: Size, serial: Int }

pub Handle is Equal

const serials_per_id = 1 << 55

pub type Strength = strong | weak

// A cleared handle is waiting until it has been taken.
pub type State = strong | weak | waiting | taken | released

table state_of(strength: Strength) -> State {
  :strong => :strong
  :weak   => :weak
}

// The serial and tag are those of the latest handle that had this slot.
data Slot { serial: Int, place: Size, tag: u32 }

pub type Table {
  id: u8,
  made: Size = 0,
  slots: List<Slot> = [],
  links: List<u32> = [],
  order: List<Size> = [],  // The slot that each link belongs to.
  ends: [Size; 4] = [0; 4],
}

pub fn Table.new(id: u8) -> Table { Table { id } }

// The number of handles that haven't been released.
pub fn Table.count(self) -> Size { @end(:taken) }

pub fn Table.has(self, handle: Handle) -> Bool {
  @slots.get(handle.slot) is some(slot) and slot.serial == handle.serial and slot.place < @count()
}

// The address of the handle's object, or null once it has been cleared.
pub fn Table.link(self, handle: Handle) -> u32 {
  place = @slot(handle).place
  if place < @end(:weak) { @links[place] } else { null }
}

pub fn Table.tag(self, handle: Handle) -> u32 { @slot(handle).tag }

pub fn Table.add(edit self, link: u32, strength: Strength, tag: u32) -> Handle {
  if @made >= serials_per_id { out_of_handles() }
  serial = Int(@id) * serials_per_id + @made
  place = @count()
  if place == @slots.size {
    @slots.push(Slot { serial, place, tag })
    @links.push(link)
    @order.push(place)
  }

  slot = @order[place]
  @slots[slot] = Slot { serial, place, tag }
  @links[place] = link
  @made += 1
  @move(slot, state_of(strength))
  Handle { slot, serial }
}

pub fn Table.set_strength(edit self, handle: Handle, strength: Strength) {
  if @slot(handle).place < @end(:weak) { @move(handle.slot, state_of(strength)) }
}

pub fn Table.take_cleared(edit self) -> Handle? {
  if @end(:waiting) == @end(:weak) { return none }
  slot = @order[@end(:waiting) - 1]
  @move(slot, :taken)
  Handle { slot, serial: @slots[slot].serial }
}

pub fn Table.release(edit self, handle: Handle) {
  @check(handle)
  @move(handle.slot, :released)
}

pub fn Table.strong_links(self) -> [u32] { @links[..@end(:strong)] }

// A collection gives each of these its target's new address, or null if that didn't survive.
pub fn Table.weak_links(self) -> edit [u32] { @links[@end(:strong)..@end(:weak)] }

// Ends a collection, which has moved the strong handles' objects to these addresses, and updated
// the weak links. Clears the handles that it left null, and returns how many there were.
pub fn Table.finish_collection(edit self, strong: [u32]) -> Size {
  @links[..@end(:strong)].copy_from(strong)

  // Clearing a handle swaps it with the last weak one, which the loop has already passed.
  weak_end = @end(:weak)
  for place in reverse @end(:strong)..weak_end {
    if @links[place] == null { @move(@order[place], :waiting) }
  }

  weak_end - @end(:weak)
}

// Where the links in this state end.
fn Table.end(self, state: State) -> Size { @ends[Int(state)] }

fn Table.slot(self, handle: Handle) -> Slot {
  @check(handle)
  @slots[handle.slot]
}

fn Table.check(self, handle: Handle) {
  if not @has(handle) { refuse_invalid() }
}

// Changes one slot's state. Only one of the loops has anything to do.
fn Table.move(edit self, slot: Size, state: State) {
  for boundary in 0..Int(state) {
    if @slots[slot].place < @ends[boundary] {
      @ends[boundary] -= 1
      @swap(@slots[slot].place, @ends[boundary])
    }
  }

  for boundary in reverse Int(state)..@ends.size {
    if @slots[slot].place >= @ends[boundary] {
      @swap(@slots[slot].place, @ends[boundary])
      @ends[boundary] += 1
    }
  }
}

fn Table.swap(edit self, place: Size, other: Size) {
  @links.swap(place, other)
  @order.swap(place, other)
  @slots[@order[place]].place = place
  @slots[@order[other]].place = other
}

pub fn refuse_invalid() -> never {
  panic("a handle was used after its release, or is another heap's")
}

pub fn out_of_handles() -> never {
  panic("the heap has made 2^55 handles, and can't make another")
}
