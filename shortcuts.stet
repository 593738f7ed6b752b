// Finds a record from its identifier with one read of a small table, for segments that are loaded.
// A segment's entry may be pushed out by another's at any time, so a miss means nothing.

import ./link { RecordId }
import ./starts { Starts }

// Where a segment's evenly spaced records are. Offsets and strides are divided by 8, so that four
// entries fit in a cache line. With a count of 0, `first` is only a guess at the segment's frame.
data Shortcut { segment: u32 = 0, count: u32 = 0, first: u32 = 0, stride: u32 = 0 }

pub type Shortcuts { slots: List<Shortcut>, shift: Int where 0 <= it <= 32 }
  claim @slots.size == 1 << (32 - @shift)
  claim every slot in @slots { (slot.count - 1) * slot.stride <= slot.first }

// It has at least four slots for each frame, so few segments share one.
pub fn Shortcuts.new(frames: Size) -> Shortcuts {
  claim every id: RecordId { result.answer(id) is none }

  bits = u64(max(4 * frames - 1, 0)).bit_width()
  Shortcuts { slots: List.filled(1 << bits, Shortcut {}), shift: 32 - bits }
}

// The offset that the table gives for a record.
pub spec fn Shortcuts.answer(self, id: RecordId) -> Int? {
  opaque

  slot = try @slots.get(@slot_for(id.segment))
  if slot.segment != id.segment or id.index >= slot.count { return none }
  8 * (Int(slot.first) - Int(id.index) * Int(slot.stride))
}

pub inline fn Shortcuts.offset_of(self, segment: u32, index: u16) -> Size? {
  claim never panics
  claim @answer(RecordId { segment, index }) == result

  slot = @slots[@slot_for(segment)]
  if slot.segment != segment or index >= slot.count { return none }
  8 * Int(slot.first - u32(index) * slot.stride)
}

// An offset that's probably in a segment's frame, even if its records aren't evenly spaced.
pub inline fn Shortcuts.guess_offset_in(self, segment: u32) -> Size? {
  claim never panics

  slot = @slots[@slot_for(segment)]
  if slot.segment == segment { 8 * Int(slot.first) } else { none }
}

pub inline fn Shortcuts.set(edit self, segment: u32, starts: Starts) {
  claim never panics

  // This segment's answers are right, and no other gets a new one.
  claim every id: RecordId {
    if @answer(id) is some(at) {
      if id.segment == segment {
        id.index < starts.size() and at == starts.at(id.index)
      } else {
        (old self).answer(id) == at
      }
    }
  }

  @slots[@slot_for(segment)] = Shortcut {
    segment,
    count: u32(starts.even_count),
    first: u32(starts.first >> 3),
    stride: u32(starts.stride >> 3),
  }
}

pub fn Shortcuts.remove(edit self, segment: u32) {
  claim every id: RecordId {
    if @answer(id) is some(at) { id.segment != segment and (old self).answer(id) == at }
  }

  edit slot = @slots[@slot_for(segment)]
  if slot.segment == segment { slot.count = 0 }
}

// Fibonacci hashing, which spreads a run of numbers evenly.
inline fn Shortcuts.slot_for(self, segment: u32) -> Int {
  claim 0 <= result < @slots.size

  Int(segment *% 0x9e37_79b9) >> @shift
}
