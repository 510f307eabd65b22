// A library terminal's long day. About 6 MiB stays live, while the program makes short-lived
// objects, replaces records, and now and then keeps a search's ring alive for a few collections.
//
// It prints a digest of all that it read and of every report, so two builds can be compared. The
// times go to standard error.
import random
import thinreserve { Collector, Ref }

const words_per_mib = 1 << 18

const records = 40_000
const objects_per_replacement = 40
const objects_per_search = 1_000_000
const collections_per_search = 3

// These roots always exist. Short-lived objects are pushed above them.
const catalogue = 0
const search = 1
const latest = 2

// A record's links.
const title = 0
const see_also = 1

type Terminal { heap: Collector, rng: random.Rng, digest: u64 = 0 }

fn Terminal.note(edit self, number: Int) { @digest = @digest *% 31 +% u64.wrap(number) }

fn Terminal.object_at(self, root: Int) -> Ref { @heap.root(root) else panic("a root was lost") }

fn Terminal.replace_record(edit self, number: Int) {
  name = @heap.allocate(links: 0, data: 8 + @rng.below(17))
  @heap.data(name).fill(u32(number))
  other = @heap.link(@object_at(catalogue), @rng.below(records))
  record = @heap.allocate_from([name, other], [u32(number), 0, 0, 0])

  // Others may still link to the withdrawn record, but it mustn't keep a chain of older ones alive.
  shelf = @object_at(catalogue)
  if @heap.link(shelf, number) is some(withdrawn) { @heap.set_link(withdrawn, see_also, none) }
  @heap.set_link(shelf, number, record)
}

// Leaves a list in a root. Each node takes 8 words.
fn Terminal.grow_list(edit self, root: Int, nodes: Int) {
  for number in 0..nodes {
    @heap.set_root(root, @heap.allocate_from([@heap.root(root)], [u32(number), 1, 2, 3, 4]))
  }
}

fn Terminal.grow_ring(edit self, root: Int, nodes: Int) {
  @heap.set_root(root, none)
  @grow_list(root, 1)
  @heap.push_root(@heap.root(root))
  @grow_list(root, nodes - 1)
  if @heap.pop_root() is some(last) { @heap.set_link(last, 0, @heap.root(root)) }
}

// allow(deep-input): levels starts at a constant.
fn Terminal.grow_tree(edit self, levels: Int) -> Ref {
  decreases levels

  if levels <= 1 { return @heap.allocate_from([none, none], [1]) }
  @heap.push_root(@grow_tree(levels - 1))
  right = @grow_tree(levels - 1)
  left = @heap.pop_root()
  @heap.allocate_from([left, right], [u32(levels)])
}

// Makes what stays live all day.
fn Terminal.open(edit self) {
  @heap.push_root(@heap.allocate(links: records, data: 0))
  @heap.push_root(none)
  @heap.push_root(none)
  for number in 0..records { @replace_record(number) }
  for _ in 0..4 {
    @grow_list(@heap.push_root(none), 300)
    @grow_ring(@heap.push_root(none), 300)
    @heap.push_root(@grow_tree(9))
  }
}

// Makes an object of 2 to 16 words, with up to three links, in either of the two ways. Then uses
// it.
fn Terminal.make_short_lived(edit self, text: [u32]) {
  body = @rng.below(15)
  choices = @rng.below(8)
  links = min(choices / 2, body)
  data = body - links

  object = if choices % 2 == 0 {
    @heap.allocate(links, data)
  } else {
    @heap.allocate_from([@heap.root(latest), none, @heap.root(catalogue)][..links], text[..data])
  }

  if data > 0 {
    @heap.data(object)[0] += u32(body)
    @note(@heap.data(object)[data - 1])
  }

  if links > 0 {
    if @heap.link(object, 0) is some(target) { @note(@heap.data(target).size) }
    @heap.set_link(object, 0, object)
  }

  @heap.set_root(latest, object)
  @heap.push_root(object)
}

// Draws one screen, whose objects stay on the stack of roots until it's done.
fn Terminal.draw(edit self, text: [u32]) {
  for _ in 0..objects_per_replacement { @make_short_lived(text) }
  for _ in 0..objects_per_replacement {
    if @heap.pop_root() is some(object) { @note(@heap.link_count(object)) }
  }
}

fn Terminal.note_report(edit self, number: Int) {
  report = @heap.report(number) else panic("a recent report was lost")
  for size in [report.occupied, report.predicted, report.reserve, report.survived, report.copied] {
    @note(size)
  }
}

fn Terminal.note_record(edit self, record: Ref) {
  @note(@heap.data(record)[0])
  name = @heap.link(record, title) else panic("a title was lost")
  @note(@heap.data(name).sum(word => Int(word)))
}

fn Terminal.note_catalogue(edit self) {
  for number in 0..records {
    record = @heap.link(@object_at(catalogue), number) else panic("a record was lost")
    @note_record(record)
    if @heap.link(record, see_also) is some(other) { @note_record(other) }
  }
}

fn Terminal.serve(edit self, objects: Int) {
  text = List.filled_by(14, index => u32(index))
  var reported = 0, next_search = objects_per_search / 2, search_ends = 0
  for made in 0..objects by objects_per_replacement {
    @draw(text)
    @replace_record(@rng.below(records))
    if made >= next_search {
      @grow_ring(search, (words_per_mib + @rng.below(words_per_mib)) / 8)
      search_ends = @heap.collections + collections_per_search
      next_search += objects_per_search / 2 + @rng.below(objects_per_search)
    }

    while reported < @heap.collections {
      reported += 1
      @note_report(reported)
      if reported == search_ends { @heap.set_root(search, none) }
    }
  }

  @note_catalogue()
}

// Returns a summary of the day.
fn run_day(objects: Int, heap_mib: Int) -> Text {
  var terminal = Terminal { heap: Collector.new(heap_mib * words_per_mib), rng: random.new(1) }
  terminal.open()
  terminal.serve(objects)
  counts = "{terminal.heap.collections} collections, {terminal.heap.fallbacks} fallbacks"
  terminal.heap.set_root(search, none)
  live = terminal.heap.collect().survived
  "{heap_mib} MiB: {counts}, {live} words live, digest {terminal.digest.hex(16)}"
}

fn main() -> u8 {
  var numbers = Env.args().map(argument => argument.to_int() else 0)
  if numbers.is_empty() { numbers.push(50_000_000) }
  if numbers.size == 1 { numbers.extend([40, 20, 14, 10]) }
  if numbers[0] <= 0 or numbers[1..].any(mib => not 10 <= mib < 16_384) {
    Log.line("usage: day [short-lived objects [heap sizes in MiB, from 10 to 16383 ...]]")
    return 2
  }

  for heap_mib in numbers[1..] {
    start = Clock.monotonic()
    Console.print(run_day(numbers[0], heap_mib))
    Log.line("{heap_mib} MiB took {(Clock.monotonic() - start).ms()} ms")
  }

  0
}
