// Where each of a frame's records starts. They're packed downward from the frame's end, and usually
// have one size, so most can be found by multiplying, with no list to keep or read.

import ./link { Offset }

type Count = Int where 0 <= it <= 1 << 16

pub type Starts {
  // The first `even_count` records are `stride` bytes apart, going down from `first`.
  pub readonly first: Offset = 0,
  pub readonly stride: Offset = 0,
  pub readonly even_count: Count = 0,

  // Where the others start, divided by 8.
  rest: List<u32> = [],
}

pub fn Starts.new() -> Starts { Starts {} }

pub inline fn Starts.size(self) -> Int { @even_count + @rest.size }

pub inline fn Starts.get(self, index: u16) -> Size? {
  if index < @even_count { return @first - Int(index) * @stride }
  8 * Int(try @rest.get(Int(index) - @even_count))
}

// Adds a record that starts below all the others.
pub inline fn Starts.push(edit self, at: Offset) {
  if @even_count == 0 { @first = at }
  if @even_count == 1 { @stride = @first - at }
  if @rest.is_empty() and at == @first - @even_count * @stride {
    @even_count += 1
  } else {
    @rest.push(u32(at / 8))
  }
}

// Adds `count` records that are `stride` bytes apart, going down from `at`.
pub inline fn Starts.push_run(edit self, at: Offset, stride: Size, count: Count) {
  if @even_count == 0 and count > 1 {
    (@first, @stride, @even_count) = (at, stride, count)
  } else {
    for i in 0..count { @push(at - i * stride) }
  }
}
