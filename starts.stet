// Where each of a frame's records starts. They're packed downward from the frame's end, and usually
// have one size, so most can be found by multiplying, with no list to keep or read.
//
// A removed record keeps its index, and so an entry in the list, but has no bytes in the frame.

import ./link { Offset }

type Count = Int where 0 <= it <= 1 << 16

// A removed record's entry is this, which no offset reaches, plus where its links would be.
pub const removed = link.max_buffer_bytes

pub type Starts {
  // The first `even_count` records are `stride` bytes apart, going down from `first`.
  pub readonly first: Offset = 0,
  pub readonly stride: Offset = 0,
  pub readonly even_count: Count = 0,

  // The others' entries, divided by 8.
  rest: List<u32> = [],
}
  claim @first % 8 == 0 and @stride % 8 == 0
  claim (@even_count - 1) * @stride <= @first
  claim @even_count != 1 or @rest.is_empty()
  claim @even_count + @rest.size <= 1 << 16

pub fn Starts.new() -> Starts { Starts {} }

pub inline fn Starts.size(self) -> Int { @even_count + @rest.size }

// This is so once a record has been removed or moved, or if there are none.
pub inline fn Starts.is_all_listed(self) -> Bool { @even_count == 0 }

// The entry for this index, which is where its record starts unless that's been removed.
pub spec fn Starts.at(self, index: Int) -> Int {
  if index < @even_count { return @first - index * @stride }
  8 * Int(@rest.get(index - @even_count) else 0)
}

pub inline fn Starts.get(self, index: u16) -> Size? {
  claim never panics
  claim (result is not none) == (index < @size() and @at(index) < removed)
  claim if result is some(at) { at == @at(index) }

  if index < @even_count { return @first - Int(index) * @stride }
  entry = 8 * Int(try @rest.get(Int(index) - @even_count))
  if entry < removed { entry } else { none }
}

// Where a record's links would be, if it's been removed.
pub inline fn Starts.links_of_removed(self, index: u16) -> Size? {
  claim never panics
  claim (result is not none) == (index < @size() and @at(index) >= removed)
  claim if result is some(links) { removed + links == @at(index) }

  Size.of(8 * Int(try @rest.get(Int(index) - @even_count)) - removed)
}

// For an offset in the buffer, this is `get(index) == at`, with fewer checks.
pub inline fn Starts.has(self, index: u16, at: Size) -> Bool {
  claim result == (index < @size() and at == @at(index))

  if index < @even_count { return at + Int(index) * @stride == @first }
  @rest.get(Int(index) - @even_count) is some(word) and at == 8 * Int(word)
}

// Adds a record that starts below all the others.
pub inline fn Starts.push(edit self, at: Offset) {
  require at % 8 == 0, @size() < 1 << 16, @even_count == 0 or at <= @first
  claim never panics
  claim @size() == (old self).size() + 1 and @at((old self).size()) == at
  claim every index in 0..(old self).size() { @at(index) == (old self).at(index) }

  if @even_count == 0 { @first = at }
  if @even_count == 1 { @stride = @first - at }
  if @rest.is_empty() and at == @first - @even_count * @stride {
    @even_count += 1
  } else {
    @rest.push(u32(at / 8))
  }
}

// Adds `count` records that are `stride` bytes apart, going down from `at`.
pub inline fn Starts.push_run(edit self, at: Offset, stride: Size, count: Count) {
  spec size = (old self).size()

  require at % 8 == 0, stride % 8 == 0, (count - 1) * stride <= at
  require @size() + count <= 1 << 16, @even_count == 0 or at <= @first
  claim never panics
  claim @size() == size + count
  claim every index in 0..size { @at(index) == (old self).at(index) }
  claim every index in size..size + count { @at(index) == at - (index - size) * stride }

  if @size() == 0 and count > 1 {
    (@first, @stride, @even_count) = (at, stride, count)
  } else {
    for i in 0..count {
      invariant @size() == size + i

      // The next invariant only stays to shorten the search in a caller's release.
      invariant every index in size..size + i { @at(index) == at - (index - size) * stride }

      @push(at - i * stride)
    }
  }
}

// Adds `count` removed records, whose links would be at `links`.
pub fn Starts.push_removed(edit self, links: Offset, count: Count) {
  spec size = (old self).size()

  require links % 8 == 0, @size() + count <= 1 << 16
  claim never panics
  claim @size() == size + count
  claim every index in 0..size { @at(index) == (old self).at(index) }
  claim every index in size..size + count { @at(index) == removed + links }

  @list_all()
  @rest.grow_by(count, u32((removed + links) / 8))
}

// Moves the records after `index`, and the places of the removed ones' links.
pub fn Starts.move_after(edit self, index: u16, records_by: Int, links_by: Int) {
  require index < @size(), records_by % 8 == 0, links_by % 8 == 0
  claim @size() == (old self).size()
  claim every n in 0..@size() {
    was = (old self).at(n)
    @at(n) == was + if n <= index { 0 } else if was < removed { records_by } else { links_by }
  }

  @list_all()
  for edit word in @rest[Int(index) + 1..] {
    word = u32(word + (if word < removed / 8 { records_by } else { links_by }) / 8)
  }
}

pub fn Starts.set(edit self, index: u16, entry: Size) {
  require index < @size(), entry % 8 == 0
  claim @size() == (old self).size()
  claim every n in 0..@size() {
    @at(n) == if n == index { entry } else { (old self).at(n) }
  }

  @list_all()
  @rest[index] = u32(entry / 8)
}

// Puts every entry in the list. If only some were, a walk's lookups would often be mispredicted.
fn Starts.list_all(edit self) {
  claim never panics
  claim @even_count == 0 and @size() == (old self).size()
  claim every index in 0..@size() { @at(index) == (old self).at(index) }

  if @even_count == 0 { return }
  @rest = List.filled_by(@even_count, index => u32((@first - index * @stride) / 8)) + @rest
  @even_count = 0
}
