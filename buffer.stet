// The working buffer: one block of memory, divided into equal frames that each hold one segment.
// Nothing here reads or writes a store.

import ./image
import ./link { Link, Offset, RecordId, Threshold }
import ./record
import ./tracker { Tracker }

// A power of two, so that a shift finds the frame that an offset is in.
pub type FrameBytes = Int where record.header_bytes <= it <= 1 << 32 and it.is_power_of_two()

pub type Frame {
  pub readonly segment: u32? = none,

  // Whether the segment differs from what the store has.
  pub readonly is_changed: Bool = false,
  pub readonly pins: Size = 0,

  // Whether the segment has been used since the clock's hand last passed it.
  is_recent: Bool = false,
  used_bytes: Size = 0,

  // Where each record starts, counted from the start of the frame.
  starts: List<u32> = [],

  // The rewritten links that lead into this frame, from anywhere in the buffer.
  incoming: Tracker = Tracker.new(),
}

pub unique type Buffer {
  pub readonly bytes: List<u8>,
  pub readonly frames: List<Frame>,
  pub readonly threshold: Threshold,
  frame_shift: Int where 0 <= it <= 32,
  frame_by_segment: Map<u32, Size>,
  vacant: List<Size>,

  // The next frame that `victim` will look at.
  hand: Size = 0,
}
  // The directory and the frames agree on where each segment is.
  claim every segment, frame in @frame_by_segment {
    frame < @frames.size and @frames[frame].segment == segment
  }
  claim every index, frame in @frames {
    if frame.segment is some(segment) { @frame_by_segment.get(segment) == index }
  }
  // A frame that's listed as vacant is, and is listed once.
  claim every frame in @vacant { frame < @frames.size and @frames[frame].segment is none }
  claim every j in 0..@vacant.size {
    every i in 0..j { @vacant[i] != @vacant[j] }
  }

pub fn Buffer.new(frame_count: Size, frame_bytes: FrameBytes, threshold: Threshold) -> Buffer {
  Buffer {
    bytes: List.filled(frame_count * frame_bytes, u8(0)),
    frames: List.filled(frame_count, Frame {}),
    threshold,
    frame_shift: u64(frame_bytes).trailing_zeros(),
    frame_by_segment: Map(),
    vacant: List.filled_by(frame_count, i => frame_count - 1 - i),
  }
}

pub fn Buffer.frame_bytes(self) -> Size { 1 << @frame_shift }

fn Buffer.start_of(self, frame: Size) -> Offset { frame << @frame_shift }

pub inline fn Buffer.frame_at(self, at: Offset) -> Size { at >> @frame_shift }

pub fn Buffer.frame_of(self, segment: u32) -> Size? { try @frame_by_segment.get(segment) }

pub fn Buffer.is_full(self) -> Bool { @vacant.is_empty() }

// Gives a vacant frame to a segment that isn't loaded, and returns that frame.
pub fn Buffer.load(edit self, segment: u32, take checked: image.Checked) -> Size {
  require checked.records.size <= @frame_bytes()
  proved require @frame_of(segment) is none

  frame = @vacant.pop() else panic("the caller has made room")
  start = @start_of(frame)
  used_bytes = checked.records.size
  @bytes[start..start + used_bytes].copy_from(checked.records)
  @frames[frame] = Frame { segment, is_recent: true, used_bytes, starts: checked.starts }
  @frame_by_segment[segment] = frame
  frame
}

// The same, for a new segment with no records.
pub fn Buffer.create(edit self, segment: u32) {
  proved require @frame_of(segment) is none

  frame = @vacant.pop() else panic("the caller has made room")
  @frames[frame] = Frame { segment, is_changed: true, is_recent: true }
  @frame_by_segment[segment] = frame
}

// Empties a frame that isn't pinned, and restores the identifier in each link that leads into it.
// Its changes have to be saved first.
pub fn Buffer.release(edit self, frame: Size) {
  proved require frame < @frames.size and not @frames[frame].is_changed and @frames[frame].pins == 0
  claim @keeps_pins_of(old self)

  for position in 0..@frames[frame].incoming.size() {
    place = @frames[frame].incoming.place(position)
    @bytes.store_le64(place, link.permanent(@target(place)))
  }

  // Other frames have to forget this one's links, or they'd later write over what takes its place.
  for index in 0..@frames[frame].starts.size {
    at = @start_of(frame) + @frames[frame].starts[index]
    for number in 0..record.link_count(@bytes, at) { @untrack(record.link_at(at, number)) }
  }

  @frame_by_segment.swap_remove(@segment_in(frame))
  @frames[frame] = Frame {}
  @vacant.push(frame)
}

pub spec fn Buffer.pins_of(self, segment: u32) -> Int {
  if @frame_of(segment) is some(frame) { @frames[frame].pins } else { 0 }
}

// Each segment that was pinned is in the same frame, and has lost none of its pins.
pub spec fn Buffer.keeps_pins_of(self, before: Buffer) -> Bool {
  every segment: u32 {
    if before.pins_of(segment) > 0 {
      @frame_of(segment) == before.frame_of(segment)
        and @pins_of(segment) >= before.pins_of(segment)
    }
  }
}

pub fn Buffer.pin(edit self, frame: Size) { @frames[frame].pins += 1 }

pub fn Buffer.unpin(edit self, frame: Size) { @frames[frame].pins -= 1 }

pub inline fn Buffer.mark_used(edit self, frame: Size) { @frames[frame].is_recent = true }

// Chooses a frame of a full buffer to release, by the clock algorithm, or returns none if they're
// all pinned. The hand's first turn may only clear the marks of recent use, so it can take two.
pub fn Buffer.victim(edit self) -> Size? {
  claim if result is some(frame) { frame < @frames.size and @frames[frame].pins == 0 }
  claim @keeps_pins_of(old self)

  for _ in 0..2 * @frames.size {
    frame = @hand
    @hand = (frame + 1) % @frames.size
    if @frames[frame].pins > 0 { continue }
    if not @frames[frame].is_recent { return frame }
    @frames[frame].is_recent = false
  }

  none
}

pub fn Buffer.segment_in(self, frame: Size) -> u32 {
  @frames[frame].segment else panic("the frame is in use")
}

// A frame's segment, as it should be saved. The links are restored in a copy, so those in the
// buffer stay fast.
pub fn Buffer.image_of(self, frame: Size) -> List<u8> {
  start = @start_of(frame)
  var records = copy @bytes[start..start + @frames[frame].used_bytes]
  for at in @frames[frame].starts {
    for number in 0..record.link_count(records, at) {
      place = record.link_at(at, number)
      records.store_le64(place, link.permanent(@target(start + place)))
    }
  }

  image.encode(@segment_in(frame), records)
}

pub fn Buffer.mark_saved(edit self, frame: Size) { @frames[frame].is_changed = false }

// Adds a record to a frame's segment and returns its offset, or none if it doesn't fit.
pub fn Buffer.add(edit self, frame: Size, link_count: u32, data: [u8]) -> Offset? {
  claim @keeps_pins_of(old self)

  used_bytes = @frames[frame].used_bytes
  size = record.size(link_count, try u32.of(data.size))
  index = try u16.of(@frames[frame].starts.size)
  if size > @frame_bytes() - used_bytes { return none }

  at = @start_of(frame) + used_bytes
  id = RecordId { segment: @segment_in(frame), index }
  record.write(edit @bytes[at..at + size], id, link_count, data)
  @frames[frame].starts.push(u32(used_bytes))
  @frames[frame].used_bytes += size
  @frames[frame].is_changed = true
  at
}

pub fn Buffer.offset_of(self, frame: Size, index: u16) -> Offset? {
  @start_of(frame) + try @frames[frame].starts.get(index)
}

// Whether a record that was once at an offset is there now. The identifier alone can't tell, since
// another segment's data might spell it. A segment's records never move within it.
pub inline fn Buffer.holds(self, at: Offset, id: RecordId) -> Bool {
  @frames.get(@frame_at(at))?.segment == id.segment and record.has_id(@bytes, at, id)
}

pub inline fn Buffer.data(self, at: Offset) -> [u8] {
  start = record.link_at(at, record.link_count(@bytes, at))
  @bytes[start..start + record.data_size(@bytes, at)]
}

pub fn Buffer.edit_data(edit self, at: Offset) -> edit [u8] {
  @frames[@frame_at(at)].is_changed = true
  start = record.link_at(at, record.link_count(@bytes, at))
  @bytes[start..start + record.data_size(@bytes, at)]
}

// The place of a record's link, if it has one of that number.
pub inline fn Buffer.link_place(self, at: Offset, number: Int) -> Offset? {
  if 0 <= number < record.link_count(@bytes, at) { record.link_at(at, u32(number)) } else { none }
}

pub inline fn Buffer.link(self, place: Offset) -> Link { link.unpack(@bytes.load_le64(place)) }

// The record that a link leads to.
pub fn Buffer.target(self, place: Offset) -> RecordId? {
  match @link(place) {
    :empty => none
    :stored(id, _) => id
    :rewritten(at, _) => record.id(@bytes, at)
  }
}

pub fn Buffer.set_link(edit self, place: Offset, target: RecordId?) {
  @untrack(place)
  @bytes.store_le64(place, link.permanent(target))
  @frames[@frame_at(place)].is_changed = true
}

// Counts a use of a stored link, whose target is at `target`, and rewrites the link if that brings
// it to the threshold.
pub fn Buffer.count_use(edit self, place: Offset, target: Offset) {
  claim (old self).link(place) is :stored(id, uses)
    and if uses + 1 < @threshold {
      @link(place) is :stored(same, more) and same == id and more == uses + 1
    } else {
      @link(place) is :rewritten(at, _) and if target % 8 == 0 { at == target }
    }

  :stored(id, uses) = @link(place) else panic("only a stored link is counted")
  if uses + 1 < @threshold {
    @put_link(place, :stored(id, uses + 1))
  } else {
    position = @frames[@frame_at(target)].incoming.add(place)
    @put_link(place, :rewritten(target, position))
  }
}

pub fn Buffer.rewritten_count(self) -> Int { @frames.sum(frame => frame.incoming.size()) }

// If a link is rewritten, stops tracking it. The caller then overwrites or discards it.
inline fn Buffer.untrack(edit self, place: Offset) {
  :rewritten(target, position) = @link(place) else return
  moved = @frames[@frame_at(target)].incoming.swap_remove(position) else return
  :rewritten(moved_target, _) = @link(moved) else panic("a tracked link is rewritten")
  @put_link(moved, :rewritten(moved_target, position))
}

inline fn Buffer.put_link(edit self, place: Offset, value: Link) {
  @bytes.store_le64(place, link.pack(value))
}
