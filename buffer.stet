// The working buffer: one block of memory, divided into equal frames that each hold one segment.
// Nothing here reads or writes a store.
//
// A frame's links are packed from its start, in order, and its records from its end.
//
//   links of record 0 | links of record 1 | … free … | record 1 | record 0

part buffer_frames
part buffer_hints
part buffer_images
part buffer_links
part buffer_prefetch
part buffer_reshape
part buffer_revert
part buffer_unsaved
part spec/buffer

import ./image
import ./image_v1
import ./image_v2
import ./link { Link, Offset, RecordId, Threshold }
import ./proofs/detached
import ./proofs/images
import ./proofs/moves
import ./proofs/writes
import ./recency { Recency }
import ./record { Run, Shape }
import ./shortcuts { Shortcuts }
import ./spec/contents { Contents }
import ./spec/layout as layouts { Layout, Placed }
import ./spec/memory { Memory }
import ./spec/plan as plans { Plan }
import ./spec/raw { same_outside, word_at }
import ./spec/saved
import ./starts { Starts }
import ./tracker { Tracker }

// A power of two, so that a shift finds the frame that an offset is in.
pub type FrameBytes = Int where record.header_bytes <= it <= 1 << 32 and it.is_power_of_two()

type FrameShift = Int where 4 <= it <= 32

pub unique type Buffer {
  // These hold offsets, so they're private, and other modules have to ask for an image.
  bytes: List<u8>,
  pub readonly frames: List<Frame>,
  pub readonly threshold: Threshold,
  frame_shift: FrameShift,
  frame_by_segment: Map<u32, Size>,
  vacant: List<Size>,
  tracker: Tracker,
  recency: Recency,
  hints: Hints,

  // The frame that was last loaded or prefetched, and how many more may be prefetched.
  last_prefetched: Size = 0,
  prefetch_credit: Size = 0,
  quick_follows_since_load: Int = 0,

  // Where every record and link is.
  pub readonly plan: ProofOnly<Plan>,
}
  where hints.selected.links + 8 * hints.selected.link_count <= bytes.size
    and hints.reached + record.header_bytes <= bytes.size
    and hints.segments.size == frames.size
    and recency.size() == frames.size
  // The directory and the frames agree on where each segment is.
  claim every segment, frame in @frame_by_segment {
    frame < @frames.size and @frames[frame].segment == segment
  }
  claim every index, frame in @frames {
    if frame.segment is some(segment) { @frame_by_segment.get(segment) == index }
  }
  claim every frame in @frames { frame.segment is not none or frame.state is :saved }
  // A frame that's listed as vacant is, and is listed once.
  claim every frame in @vacant { frame < @frames.size and @frames[frame].segment is none }
  claim every j in 0..@vacant.size {
    every i in 0..j { @vacant[i] != @vacant[j] }
  }
  // The plan agrees with the frames, and with each record's header.
  claim @plan.shift == @frame_shift and @plan.layouts.size == @frames.size
  claim every index, frame in @frames { frame.layout == @plan.layouts[index] }
  claim @bytes.size <= 1 << 34 and every layout in @plan.layouts { layout.end <= @bytes.size }
  claim Memory(@bytes, @plan).has_records()
  // Each rewritten link leads to a loaded record, and is listed if that's in another frame.
  claim Memory(@bytes, @plan).has_no_dangling_link()
  claim Memory(@bytes, @plan).is_tracked_by(@tracker)
  // No hint is ever out of date.
  claim every frame, segment in @hints.segments {
    segment == no_segment or (@frames[frame].segment is some(loaded) and loaded == segment)
  }
  claim memory.are_right(@hints.shortcuts, @plan)
  claim @hints.selected.key == no_key
    or (@plan.record_at(@hints.selected.at) is some(placed)
      and key_of(placed.id) == @hints.selected.key
      and @hints.selected.links == placed.links
      and @hints.selected.link_count <= placed.link_count)
  claim @hints.reached == no_offset or @plan.record_at(@hints.reached) is not none
  // Only a follow counts or rewrites a link. proved.stet has these claims for `edit_data`.
  claim every pub method except [count_follow, follow_quickly, edit_data] {
    @memory().counts_nothing_since((old self).memory())
  }
  claim every pub method except [edit_data] { @threshold == old @threshold }
  // Only `set_link` changes where a link leads, and only `edit_data` changes a record's data.
  // These go by offsets, so `reshape`, which moves records, has a claim of its own. From here on,
  // so does `revert`, which only keeps these rules for the other segments.
  claim every pub method except [set_link, reshape, revert, release, edit_data] {
    @memory().keeps_targets_of((old self).memory())
  }
  claim every pub method except [reshape, revert, release, edit_data] {
    @memory().keeps_records_of((old self).memory())
  }
  claim every pub method except [add, reshape, revert, create, load, release, edit_data] {
    @plan == old @plan
  }
  // A removed record never comes back, so its index is never given out again.
  claim every pub method except [revert, release, edit_data] {
    every id: RecordId {
      if (old self).is_removed(id) { @is_removed(id) }
    }
  }
  // A segment that needs saving goes on needing it until it's saved.
  claim every pub method except [mark_saved, revert, edit_data] { @keeps_marks_of(old self) }
  // So do its new records stay unsaved, and its links go on waiting.
  claim every pub method except [mark_saved, mark_records_saved, revert, edit_data] {
    @keeps_saved_counts_of(old self)
  }
  claim every pub method except [mark_saved, set_link, reshape, revert, edit_data] {
    @keeps_waits_of(old self)
  }

pub fn Buffer.new(frame_count: Size, frame_bytes: FrameBytes, threshold: Threshold) -> Buffer {
  shift: FrameShift = u64(frame_bytes).trailing_zeros()
  size: Bound = start_of(shift, frame_count)
  var frames = List<Frame>()
  for frame in 0..frame_count {
    invariant frames.size == frame
    invariant every index, each in frames {
      each.is_empty_at(shift, index) and each.segment is none and each.layout.end <= size
    }

    proof plans.frames_are_in_order(shift, frame + 1, frame_count)
    frames.push(Frame.empty(none, shift, frame))
  }

  spec plan = Plan.new(shift, frames.map(frame => frame.layout))
  prove every at: Offset { not plan.is_link(at) and plan.record_at(at) is none }
  Buffer {
    bytes: List.filled(size, u8(0)),
    frames,
    threshold,
    frame_shift: shift,
    frame_by_segment: Map(),
    vacant: List.filled_by(frame_count, i => frame_count - 1 - i),
    tracker: Tracker.new(frame_count),
    recency: Recency.new(frame_count),
    hints: Hints {
      segments: List.filled(frame_count, no_segment),
      shortcuts: Shortcuts.new(frame_count),
    },
    plan: proof_only(plan),
  }
}

pub fn Buffer.frame_bytes(self) -> Size { 1 << @frame_shift }

inline fn start_of(shift: FrameShift, frame: Size) -> Size {
  claim result == plans.frame_start(shift, frame)

  proof plans.frame_is_aligned(shift, frame)
  frame << shift
}

pub inline fn Buffer.frame_at(self, at: Size) -> Size {
  claim result == @plan.frame_at(at)

  frame_at(@frame_shift, at)
}

inline fn frame_at(shift: FrameShift, at: Size) -> Size {
  claim result == plans.frame_number(shift, at)

  at >> shift
}

// Where a frame starts and ends.
inline fn Buffer.bounds_of(self, frame: Size) -> (Size, Size) {
  require frame < @frames.size
  claim never panics
  claim result.0 == @plan.layouts[frame].start and result.1 == @plan.layouts[frame].end

  proof plans.frame_is_aligned(@frame_shift, frame)
  start = start_of(@frame_shift, frame)
  (start, start + @frame_bytes())
}

pub fn Buffer.frame_of(self, segment: u32) -> Size? { try @frame_by_segment.get(segment) }

fn Buffer.used_bytes(self, frame: Size) -> Int {
  @frame_bytes() - (@frames[frame].records_start - @frames[frame].links_end)
}

pub fn Buffer.is_full(self) -> Bool { @vacant.is_empty() }

// Gives a vacant frame to a segment that isn't loaded, and returns that frame.
pub fn Buffer.load(edit self, segment: u32, checked: image.Checked) -> Size {
  proved require checked.loaded_bytes() <= @frame_bytes(),
    @frame_of(segment) is none,
    not @is_full()
  claim never panics
  claim @has_given(result, segment, old self)
  claim if checked is :v2(passed) { @memory().is_saved_as(result, passed.body) }

  frame = @occupy(segment)
  @fill(frame, segment, checked)
  @remember(frame, segment)
  @prefetch_after_load(frame, checked)
  frame
}

// Gives a vacant frame to a new segment with no records.
pub fn Buffer.create(edit self, segment: u32) {
  proved require @frame_of(segment) is none, not @is_full()
  claim @frame_of(segment) is some(frame)
    and @has_given(frame, segment, old self)
    and @frames[frame].state is :edited

  frame = @occupy(segment)
  @mark_edited(frame)
  @remember(frame, segment)
  @note_use(frame)
}

fn Buffer.occupy(edit self, segment: u32) -> Size {
  proved require @frame_of(segment) is none, not @is_full()
  claim never panics
  claim @has_given(result, segment, old self) and @memory().only_adds_to((old self).memory())
  claim @frames[result].is_ready_for(@bytes, @frame_bytes()) and @keeps_marks_of(old self)

  frame = @vacant.pop() else panic("the caller has made room")
  proof plans.frame_is_aligned(@frame_shift, frame)
  @frames[frame] = Frame.empty(segment, @frame_shift, frame)
  @frame_by_segment[segment] = frame
  @plan = proof_only(@plan.with_layout(frame, @frames[frame].layout))
  proof writes.frame_grown(
    (old self).memory(),
    Memory(@bytes, @plan),
    frame,
    @tracker,
    @hints.shortcuts,
  )
  frame
}

// Empties a frame that isn't pinned, and restores the identifier in each link that leads into it.
// Its changes have to be saved first.
pub fn Buffer.release(edit self, frame: Size) {
  proved require frame < @frames.size
    and @frames[frame].state is :saved
    and @frames[frame].pins == 0
  claim @keeps_pins_of(old self)
  claim @has_emptied(frame, old self)

  @forget(frame)
  @empty(frame)
}

fn Buffer.empty(edit self, frame: Size) {
  proved require frame < @frames.size, @is_forgotten(frame), @frames[frame].state is :saved
  claim @has_emptied(frame, old self) and @keeps_marks_of(old self)
  claim @memory().counts_nothing_since((old self).memory())

  spec before = @memory()
  segment = @segment_in(frame)
  detach_frame(edit @bytes, edit @frames, edit @tracker, @frame_shift, frame, @plan)
  spec restored = Memory(@bytes, @plan)

  @frame_by_segment.swap_remove(segment)
  @frames[frame] = Frame.empty(none, @frame_shift, frame)
  @vacant.push(frame)
  @plan = proof_only(@plan.with_layout(frame, @frames[frame].layout))
  proof detached.frame_emptied(
    before,
    restored,
    Memory(@bytes, @plan),
    frame,
    old @tracker,
    @tracker,
  )
  proof writes.shortcuts_outlast(before.plan, @plan, frame, @hints.shortcuts)
}

pub fn Buffer.pin(edit self, frame: Size) { @frames[frame].pins += 1 }

pub fn Buffer.unpin(edit self, frame: Size) { @frames[frame].pins -= 1 }

pub inline fn Buffer.note_use(edit self, frame: Size) { @recency.note_use(frame) }

// Chooses the frame of a full buffer that was used longest ago, among those that needn't stay. Each
// that it comes to counts as used, so the next search won't begin with those that couldn't go.
pub fn Buffer.victim(edit self, can_save: Bool) -> Size? {
  claim if result is some(frame) {
    frame < @frames.size and not @frames[frame].must_stay(can_save)
  } else {
    every frame in @frames { frame.must_stay(can_save) }
  }

  claim if result is some(frame) {
    every other, each in @frames {
      each.must_stay(can_save) or (old @recency).last_use(frame) <= (old @recency).last_use(other)
    }
  }

  claim @keeps_pins_of(old self)

  start = @recency.now
  loop {
    invariant @recency.now >= start and every index, each in @frames {
      time = @recency.last_use(index)
      each.must_stay(can_save) or (time <= start and time == (old @recency).last_use(index))
    }

    frame = @recency.oldest()
    if @recency.last_use(frame) > start { return none }
    @recency.note_use(frame)
    if not @frames[frame].must_stay(can_save) { return frame }
  }
}

pub fn Buffer.segment_in(self, frame: Size) -> u32 {
  @frames[frame].segment else panic("the frame is in use")
}

inline fn Buffer.mark_edited(edit self, frame: Size) {
  proved require frame < @frames.size, @frames[frame].segment is not none
  claim @frames
    == (old @frames).with_item_at(frame, Frame { ..(old @frames)[frame], state: :edited })

  @frames[frame].state = :edited
}

// Adds a record to a frame's segment and returns its offset, or none if it doesn't fit.
pub fn Buffer.add(edit self, frame: Size, link_count: u32, data: [u8]) -> Size? {
  proved require frame < @frames.size, @frames[frame].segment is not none
  claim (result is not none)
    == (u32.of(data.size) is some(size)
      and (old @plan).layouts[frame].has_room(1, link_count, size))
  claim @keeps_pins_of(old self)
  claim if result is some(at) {
    @frames[frame].state is :edited
      and @plan.differs_only_in(frame, old @plan)
      and @plan.frame_at(at) == frame
      and @plan.record_at(at) is some(placed)
      and @store_lacks(placed.id)
      and placed.link_count == link_count
      and placed.data(@bytes) == data
  } else {
    @plan == old @plan
  }

  at = try @append(frame, link_count, data)
  @mark_edited(frame)
  @remember(frame, @segment_in(frame))
  at
}

inline fn Buffer.append(edit self, frame: Size, link_count: u32, data: [u8]) -> Size? {
  proved require frame < @frames.size, @frames[frame].segment is not none
  claim (result is not none)
    == (u32.of(data.size) is some(size)
      and (old @plan).layouts[frame].has_room(1, link_count, size))
  claim @has_added_to(frame, old self)
  claim if result is some(at) { @plan.frame_at(at) == frame }
  claim if result is some(at) {
    @plan.record_at(at) is some(placed)
      and @store_lacks(placed.id)
      and placed.link_count == link_count
      and placed.data(@bytes) == data
  } else {
    @plan == old @plan
  }

  proof writes.has_layout(@memory(), frame)
  at = try @frames[frame].add_with_empty_links(edit @bytes, link_count, data)
  @plan = proof_only(@plan.with_layout(frame, @frames[frame].layout))
  proof writes.frame_grown(
    (old self).memory(),
    Memory(@bytes, @plan),
    frame,
    @tracker,
    @hints.shortcuts,
  )
  proof plans.finds_record(@plan, frame, @plan.layouts[frame].records.size - 1)
  at
}

pub inline fn Buffer.offset_of(self, frame: Size, index: u16) -> Size? {
  require frame < @frames.size
  claim never panics
  claim (result is not none) == (@plan.layouts[frame].living(index) is not none)
  claim if result is some(at) { @plan.record_at(at) == @plan.layouts[frame].records[index] }

  @frames[frame].starts.get(index)
}

// How many indexes a frame's segment has given out, counting those of removed records.
pub fn Buffer.index_count(self, frame: Size) -> Int { @frames[frame].starts.size() }

pub fn Buffer.ids_in(self, frame: Size, segment: u32) -> List<RecordId> {
  proved require @frame_of(segment) == frame
  claim @has_just(segment, result)

  var ids = List<RecordId>()
  for index in 0..@index_count(frame) {
    invariant every other: RecordId {
      ids.has(other)
        == (other.segment == segment and other.index < index and @placed(other) is not none)
    }

    invariant every listed in ids { listed.index < index }

    id = RecordId { segment, index: u16(index) }
    if @offset_of(frame, id.index) is not none { ids.push(id) }
  }

  ids
}

pub inline fn Buffer.id_at(self, at: Size) -> RecordId {
  claim if @plan.record_at(at) is some(placed) { result == placed.id }

  proof writes.has_header(@memory(), at)
  record.id(@bytes, at)
}

pub inline fn Buffer.first_link(self, at: Size) -> u32 { record.first_link(@bytes, at) }

pub inline fn Buffer.data(self, at: Size) -> [u8] {
  proved require @plan.record_at(at) is not none
  claim never panics
  claim @plan.record_at(at) is some(placed)
    and result == placed.data(@bytes)
    and result.size == placed.data_size

  proof writes.has_header(@memory(), at)
  start = at + record.header_bytes
  end = start + record.data_size(@bytes, at)

  // This is one comparison, where the slice's own guard is three.
  if end > @bytes.size { panic("a record is inside the buffer") }
  @bytes[start..end]
}

// A function that lends a place can't have claims, so they're on `begin_edit`.
pub fn Buffer.edit_data(edit self, at: Size, id: RecordId) -> edit [u8] {
  (start, end) = @begin_edit(at, id)
  @bytes[start..end]
}

// Marks a record's segment as changed, and returns where its data starts and ends.
fn Buffer.begin_edit(edit self, at: Size, id: RecordId) -> (Size, Size) {
  require @holds(at, id)
  claim @plan.record_at(at) is some(placed)
    and placed.id == id
    and result.0 == at + 16
    and result.1 == at + 16 + placed.data_size
  claim @frames[@plan.frame_at(at)].state is :edited
    and @keeps_marks_of(old self)
    and @keeps_saved_counts_of(old self)
    and @keeps_waits_of(old self)
    and @keeps_pins_of(old self)
  claim every edited: List<u8> {
    if same_outside(@bytes, edited, result.0, result.1) {
      writes.is_sound_edit(@memory(), edited, at, @tracker)
    }
  }

  @mark_edited(@frame_at(at))
  proof writes.has_header(@memory(), at)
  proof writes.data_may_be_written(@memory(), at, @tracker)
  start = at + record.header_bytes
  (start, start + record.data_size(@bytes, at))
}
