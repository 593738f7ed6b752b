// Where each of a frame's records starts. They're packed downward from the frame's end, and usually
// have one size, so most can be found by multiplying, with no list to keep or read.

import ./link { Offset }

type Count = Int where 0 <= it <= 1 << 16

pub type Starts {
  // The first `even_count` records are `stride` bytes apart, going down from `first`.
  pub readonly first: Offset = 0,
  pub readonly stride: Offset = 0,
  pub readonly even_count: Count = 0,

  // Where the others start, divided by 8.
  rest: List<u32> = [],
}
  claim @first % 8 == 0 and @stride % 8 == 0
  claim (@even_count - 1) * @stride <= @first
  claim @even_count >= 2 or @rest.is_empty()
  claim @even_count + @rest.size <= 1 << 16

pub fn Starts.new() -> Starts { Starts {} }

pub inline fn Starts.size(self) -> Int { @even_count + @rest.size }

// Where the record with this index starts.
pub spec fn Starts.at(self, index: Int) -> Int {
  if index < @even_count { return @first - index * @stride }
  8 * Int(@rest.get(index - @even_count) else 0)
}

pub inline fn Starts.get(self, index: u16) -> Size? {
  claim never panics
  claim if result is some(at) { index < @size() and at == @at(index) } else { index >= @size() }

  if index < @even_count { return @first - Int(index) * @stride }
  8 * Int(try @rest.get(Int(index) - @even_count))
}

// This is `get(index) == at`, with fewer checks.
pub inline fn Starts.has(self, index: u16, at: Size) -> Bool {
  claim result == (index < @size() and at == @at(index))

  if index < @even_count { return at + Int(index) * @stride == @first }
  @rest.get(Int(index) - @even_count) is some(word) and at == 8 * Int(word)
}

// Adds a record that starts below all the others.
pub inline fn Starts.push(edit self, at: Offset) {
  require at % 8 == 0, @size() < 1 << 16, @even_count == 0 or at <= @first
  claim never panics
  claim @size() == (old self).size() + 1 and @at((old self).size()) == at
  claim every index in 0..(old self).size() { @at(index) == (old self).at(index) }

  if @even_count == 0 { @first = at }
  if @even_count == 1 { @stride = @first - at }
  if @rest.is_empty() and at == @first - @even_count * @stride {
    @even_count += 1
  } else {
    @rest.push(u32(at / 8))
  }
}

// Adds `count` records that are `stride` bytes apart, going down from `at`.
pub inline fn Starts.push_run(edit self, at: Offset, stride: Size, count: Count) {
  spec size = (old self).size()

  require at % 8 == 0, stride % 8 == 0, (count - 1) * stride <= at
  require @size() + count <= 1 << 16, @even_count == 0 or at <= @first
  claim never panics
  claim @size() == size + count
  claim every index in 0..size { @at(index) == (old self).at(index) }
  claim every index in size..size + count { @at(index) == at - (index - size) * stride }

  if @even_count == 0 and count > 1 {
    (@first, @stride, @even_count) = (at, stride, count)
  } else {
    for i in 0..count {
      invariant @size() == size + i
      invariant every index in size..size + i { @at(index) == at - (index - size) * stride }

      @push(at - i * stride)
    }
  }
}
