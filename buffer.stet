// The working buffer: one block of memory, divided into equal frames that each hold one segment.
// Nothing here reads or writes a store.
//
// A frame's links are packed from its start, in order, and its records from its end.
//
//   links of record 0 | links of record 1 | … free … | record 1 | record 0

part buffer_frames, buffer_images, buffer_links, buffer_prefetch

import ./image
import ./image_v1
import ./image_v2
import ./link { Link, RecordId, Threshold }
import ./record { Run }
import ./shortcuts { Shortcuts }
import ./spec/layout as layouts { Layout, Placed }
import ./spec/raw { same_outside, word_at }
import ./spec/saved
import ./starts { Starts }
import ./tracker { Tracker }

// A power of two, so that a shift finds the frame that an offset is in.
pub type FrameBytes = Int where record.header_bytes <= it <= 1 << 32 and it.is_power_of_two()

type FrameShift = Int where 0 <= it <= 32

// No segment has this number.
const not_recent = -1

// No record has this key.
const no_key: u64 = 1 << 48

pub unique type Buffer {
  pub readonly bytes: List<u8>,
  pub readonly frames: List<Frame>,
  pub readonly threshold: Threshold,
  frame_shift: FrameShift,
  frame_by_segment: Map<u32, Size>,
  vacant: List<Size>,
  tracker: Tracker,

  // Each frame's segment, if that's been used since the clock's hand last passed it, or else
  // `not_recent`. So one comparison shows that a segment is in a frame and needs no marking.
  recent: List<Int>,

  // These are only for segments that are marked in `recent`.
  shortcuts: Shortcuts,

  // The last record whose link was followed, since its other links often come next. It's forgotten
  // whenever a frame loses its mark.
  selected: u64 = no_key,
  selected_links: Size = 0,
  selected_count: Size = 0,

  // The frame that was last loaded or prefetched, and how many more may be prefetched.
  last_prefetched: Size = 0,
  prefetch_credit: Int = 0,
  uses_since_load: Int = 0,

  // The next frame that `victim` will look at.
  hand: Size = 0,
} where selected_links + 8 * selected_count <= bytes.size
  // The directory and the frames agree on where each segment is.
  claim every segment, frame in @frame_by_segment {
    frame < @frames.size and @frames[frame].segment == segment
  }
  claim every index, frame in @frames {
    if frame.segment is some(segment) { @frame_by_segment.get(segment) == index }
  }
  claim @recent.size == @frames.size
  claim every frame, segment in @recent {
    segment == not_recent or (@frames[frame].segment is some(loaded) and loaded == segment)
  }
  // A frame that's listed as vacant is, and is listed once.
  claim every frame in @vacant { frame < @frames.size and @frames[frame].segment is none }
  claim every j in 0..@vacant.size {
    every i in 0..j { @vacant[i] != @vacant[j] }
  }

pub fn Buffer.new(frame_count: Size, frame_bytes: FrameBytes, threshold: Threshold) -> Buffer {
  Buffer {
    bytes: List.filled(frame_count * frame_bytes, u8(0)),
    frames: List.filled_by(
      frame_count,
      i => Frame.empty(none, i * frame_bytes, (i + 1) * frame_bytes),
    ),
    threshold,
    frame_shift: u64(frame_bytes).trailing_zeros(),
    frame_by_segment: Map(),
    vacant: List.filled_by(frame_count, i => frame_count - 1 - i),
    tracker: Tracker.new(frame_count),
    recent: List.filled(frame_count, not_recent),
    shortcuts: Shortcuts.new(frame_count),
  }
}

pub fn Buffer.frame_bytes(self) -> Size { 1 << @frame_shift }

fn Buffer.start_of(self, frame: Size) -> Size { frame << @frame_shift }

pub inline fn Buffer.frame_at(self, at: Size) -> Size { at >> @frame_shift }

pub fn Buffer.frame_of(self, segment: u32) -> Size? { try @frame_by_segment.get(segment) }

// Returns a segment's frame if it's marked as used, though it may miss one that is.
pub inline fn Buffer.recent_frame_of(self, segment: u32) -> Size? {
  frame = @frame_at(try @shortcuts.offset_of(segment, 0))
  if frame < @recent.size and @recent[frame] == segment { frame } else { none }
}

// The same, for a record's offset.
pub inline fn Buffer.recent_offset_of(self, id: RecordId) -> Size? {
  if @shortcuts.offset_of(id.segment, id.index) is some(at) { return at }
  @offset_of(try @recent_frame_of(id.segment), id.index)
}

fn Buffer.used_bytes(self, frame: Size) -> Int {
  @frame_bytes() - (@frames[frame].records_start - @frames[frame].links_end)
}

pub fn Buffer.is_full(self) -> Bool { @vacant.is_empty() }

// Gives a vacant frame to a segment that isn't loaded, and returns that frame.
pub fn Buffer.load(edit self, segment: u32, checked: image.Checked) -> Size {
  require checked.loaded_bytes() <= @frame_bytes()
  proved require @frame_of(segment) is none

  frame = @occupy(segment)
  match checked {
    :v1(body) => @frames[frame].fill_from_v1(edit @bytes, body)
    :v2(body) => @frames[frame].fill_from_v2(edit @bytes, segment, body)
  }

  @mark_used(frame, segment)
  @prefetch_after_load(frame, checked)
  frame
}

// Gives a vacant frame to a new segment with no records.
pub fn Buffer.create(edit self, segment: u32) {
  proved require @frame_of(segment) is none

  frame = @occupy(segment)
  @frames[frame].is_changed = true
  @mark_used(frame, segment)
}

fn Buffer.occupy(edit self, segment: u32) -> Size {
  proved require @frame_of(segment) is none

  frame = @vacant.pop() else panic("the caller has made room")
  start = @start_of(frame)
  @frames[frame] = Frame.empty(segment, start, start + @frame_bytes())
  @frame_by_segment[segment] = frame
  frame
}

// Empties a frame that isn't pinned, and restores the identifier in each link that leads into it.
// Its changes have to be saved first.
pub fn Buffer.release(edit self, frame: Size) {
  proved require frame < @frames.size and not @frames[frame].is_changed and @frames[frame].pins == 0
  claim @keeps_pins_of(old self)

  segment = @segment_in(frame)
  shift = @frame_shift
  for place in @tracker.release(frame, place => place >> shift) {
    if not leads_into(@bytes, @frames, shift, place, frame) { continue }
    @bytes.store_le64(place, link.permanent(@target(place)))
    @frames[place >> shift].rewritten_count -= 1
  }

  @clear_mark(frame)
  @frames[frame] = Frame.empty(none, @start_of(frame), @start_of(frame + 1))
  @frame_by_segment.swap_remove(segment)
  @vacant.push(frame)
}

pub spec fn Buffer.pins_of(self, segment: u32) -> Int {
  if @frame_of(segment) is some(frame) { @frames[frame].pins } else { 0 }
}

// Each segment that was pinned is in the same frame, and has lost none of its pins.
pub spec fn Buffer.keeps_pins_of(self, before: Buffer) -> Bool {
  every segment: u32 {
    if before.pins_of(segment) > 0 {
      @frame_of(segment) == before.frame_of(segment)
        and @pins_of(segment) >= before.pins_of(segment)
    }
  }
}

pub fn Buffer.pin(edit self, frame: Size) { @frames[frame].pins += 1 }

pub fn Buffer.unpin(edit self, frame: Size) { @frames[frame].pins -= 1 }

pub fn Buffer.mark_used(edit self, frame: Size, segment: u32) {
  proved require @frame_of(segment) == frame

  @recent[frame] = segment
  @shortcuts.set(segment, @frames[frame].starts)
}

fn Buffer.clear_mark(edit self, frame: Size) {
  @recent[frame] = not_recent
  @shortcuts.remove(@segment_in(frame))
  @selected = no_key
}

// Chooses a frame of a full buffer to release, by the clock algorithm, or returns none if they're
// all pinned. The hand's first turn may only clear the marks of recent use, so it can take two.
pub fn Buffer.victim(edit self) -> Size? {
  claim if result is some(frame) { frame < @frames.size and @frames[frame].pins == 0 }
  claim @keeps_pins_of(old self)

  for _ in 0..2 * @frames.size {
    frame = @hand
    @hand = (frame + 1) % @frames.size
    if @frames[frame].pins > 0 { continue }
    if @recent[frame] == not_recent { return frame }
    @clear_mark(frame)
  }

  none
}

pub fn Buffer.segment_in(self, frame: Size) -> u32 {
  @frames[frame].segment else panic("the frame is in use")
}

pub fn Buffer.mark_saved(edit self, frame: Size) { @frames[frame].is_changed = false }

// Adds a record to a frame's segment and returns its offset, or none if it doesn't fit.
pub fn Buffer.add(edit self, frame: Size, link_count: u32, data: [u8]) -> Size? {
  claim @keeps_pins_of(old self)

  links = @frames[frame].links_end
  at = try @frames[frame].add(edit @bytes, link_count, data)
  @bytes[links..@frames[frame].links_end].fill(0)
  @frames[frame].is_changed = true
  @mark_used(frame, @segment_in(frame))
  at
}

pub inline fn Buffer.offset_of(self, frame: Size, index: u16) -> Size? {
  @frames[frame].starts.get(index)
}

// Whether a record is at an offset, in a frame that's marked as used. The offset may come from
// another workspace, so the bytes there can't tell: any record's data might spell a header.
pub inline fn Buffer.holds(self, at: Size, id: RecordId) -> Bool {
  frame = @frame_at(at)
  frame < @recent.size and @recent[frame] == id.segment and @offset_of(frame, id.index) == at
}

pub inline fn Buffer.data(self, at: Size) -> [u8] {
  start = at + record.header_bytes
  end = start + record.data_size(@bytes, at)

  // This is one comparison, where the slice's own guard is three.
  if end > @bytes.size { panic("a record is inside the buffer") }
  @bytes[start..end]
}

pub fn Buffer.edit_data(edit self, at: Size) -> edit [u8] {
  @frames[@frame_at(at)].is_changed = true
  start = at + record.header_bytes
  @bytes[start..start + record.data_size(@bytes, at)]
}
