// The quick ways to find a record. A hint may miss a record that's loaded, but is never wrong.
//
// From a handle, these are tried in turn:
//   1. `selected`, if a link of the record is being followed. That's `select`.
//   2. `reached`, and then `segments` with the frame's starts, to see whether the handle's offset
//      is still right. That's `holds`. If it isn't, the handle's identifier is looked up.
//
// From an identifier:
//   1. `shortcuts`, for the offset, if it's a stored link's target. That's `quick_offset_of`.
//   2. `shortcuts`, for a guess at the frame, which `segments` confirms. That's `quick_frame_of`.
//   3. `frame_by_segment`, which never misses. `find_frame` then brings the hints up to date.

part of buffer

// No segment has this number.
const no_segment = -1

// No record has this key, or this offset.
const no_key: u64 = 1 << 48
const no_offset = -1

data Hints {
  // The last record whose link was followed, since its other links often come next.
  selected: Selection = Selection {},

  // The offset of the record that a link last led to, since that's usually the next to be wanted.
  reached: Int = no_offset,

  // A compact copy of each frame's segment, so that one comparison shows that a segment is there.
  // It's `no_segment` for a frame that's vacant, or whose records are being moved.
  segments: List<Int>,

  // These only give offsets for what's in `segments`.
  shortcuts: Shortcuts,
}

data Selection {
  key: u64 = no_key,
  links: Size = 0,
  link_count: Size = 0,

  // When it last used its segment. While that's the latest use of all, another needn't be noted.
  last_use: Int = 0,
  at: ProofOnly<Size> = proof_only(0),
}

// Selects a record if it's quick to find, and notes the use. The caller gives its offset and first
// link, so that the processor can read a link while it waits for the header.
pub inline fn Buffer.select(edit self, at: Size, id: RecordId, first_link: u32) -> Bool {
  claim if result { @is_selected(id) }

  key = key_of(id)
  if key == @hints.selected.key {
    if @hints.selected.last_use != @recency.now { @use_selected(@frame_at(@hints.selected.links)) }
    return true
  }

  frame = @frame_at(at)
  if at != @hints.reached
      and @has_segment(frame, id.segment)
      and @frames[frame].starts.is_all_listed() {
    return @select_by_id(frame, id)
  }

  if not @holds(at, id) or record.first_link(@bytes, at) != first_link { return false }
  proof writes.has_header(@memory(), at)
  @select_at(frame, at, key, first_link)
  true
}

// Once a frame's records have moved, some handles to them are stale and some aren't. Looking each
// one up is faster than testing its offset first.
inline fn Buffer.select_by_id(edit self, frame: Size, id: RecordId) -> Bool {
  proved require @frame_of(id.segment) == frame
  claim if result { @is_selected(id) }

  at = @offset_of(frame, id.index) else return false
  proof writes.has_header(@memory(), at)
  @select_at(frame, at, key_of(id), record.first_link(@bytes, at))
  true
}

inline fn Buffer.select_at(edit self, frame: Size, at: Size, key: u64, first_link: u32) {
  require frame < @frames.size
  proved require @plan.record_at(at) is some(placed)
    and key == key_of(placed.id)
    and 8 * first_link == placed.links

  (links, count) = (8 * Int(first_link), record.short_count(@bytes, at))
  if links + 8 * Int(count) > @bytes.size { panic("a record is inside the buffer") }
  (@hints.selected.key, @hints.selected.links, @hints.selected.link_count) = (key, links, count)
  @hints.selected.at = proof_only(at)
  @use_selected(frame)
}

inline fn Buffer.use_selected(edit self, frame: Size) {
  @note_use(frame)
  @hints.selected.last_use = @recency.now
}

inline fn key_of(id: RecordId) -> u64 {
  claim result == id.segment + (id.index << 32)

  u64(id.segment) | (u64(id.index) << 32)
}

pub spec fn Buffer.is_selected(self, id: RecordId) -> Bool {
  @hints.selected.key != no_key and @has(@hints.selected.at, id)
}

// The place of one of the selected record's links. It may miss one whose number is very large.
pub inline fn Buffer.selected_link(self, number: Int) -> Size? {
  claim every id: RecordId {
    if @is_selected(id) and result is some(place) { @has_link(place, id, number) }
  }

  if 0 <= number < @hints.selected.link_count { @hints.selected.links + 8 * number } else { none }
}

// Whether a record is at an offset. Some record is known to start at `reached`, so the header there
// says which. Any other offset may be stale or come from another workspace, and so may point at
// data that only spells a header. For those, the frame's starts have to tell.
pub inline fn Buffer.holds(self, at: Size, id: RecordId) -> Bool {
  claim if result { @has(at, id) }

  if at == @hints.reached { return @id_at(at) == id }
  frame = @frame_at(at)
  @has_segment(frame, id.segment) and @frames[frame].starts.has(id.index, at)
}

inline fn Buffer.has_segment(self, frame: Size, segment: u32) -> Bool {
  frame < @hints.segments.size and @hints.segments[frame] == segment
}

// A record's offset, by its segment's shortcut or the frame that this suggests.
pub inline fn Buffer.quick_offset_of(self, id: RecordId) -> Size? {
  claim never panics
  claim if result is some(at) { @has(at, id) }

  if @hints.shortcuts.offset_of(id.segment, id.index) is some(at) { return at }
  @offset_of(try @quick_frame_of(id.segment), id.index)
}

// A segment's frame, if its shortcut suggests the right one.
pub inline fn Buffer.quick_frame_of(self, segment: u32) -> Size? {
  claim never panics
  claim result is none or result == @frame_of(segment)

  frame = @frame_at(try @hints.shortcuts.guess_offset_in(segment))
  if @has_segment(frame, segment) { frame } else { none }
}

// A segment's frame, if it's loaded.
pub inline fn Buffer.find_frame(edit self, segment: u32) -> Size? {
  claim result == @frame_of(segment)

  @quick_frame_of(segment) else @find_and_remember(segment)
}

// `simd` keeps this from being inlined into a caller's loop.
simd fn Buffer.find_and_remember(edit self, segment: u32) -> Size? {
  claim result == @frame_of(segment)

  frame = try @frame_of(segment)
  @remember(frame, segment)
  frame
}

// Notes that a link has led to a record.
pub inline fn Buffer.reach(edit self, at: Size) {
  require at + record.header_bytes <= @bytes.size
  proved require @plan.record_at(at) is not none

  @hints.reached = at
}

// Lets the hints lead to a frame.
fn Buffer.remember(edit self, frame: Size, segment: u32) {
  proved require @frame_of(segment) == frame
  claim never panics

  @hints.segments[frame] = segment
  @hints.shortcuts.set(segment, @frames[frame].starts)
  prove every id: RecordId {
    if @hints.shortcuts.answer(id) is some(at) { @plan.record_at(at)?.id == id }
  } by {
    if id.segment == segment { plans.finds_record(@plan, frame, id.index) }
  }
}

// Stops any hint from leading to a frame, before its records move or go.
fn Buffer.forget(edit self, frame: Size) {
  claim frame < @frames.size and @is_forgotten(frame)

  @hints.segments[frame] = no_segment
  @hints.shortcuts.remove(@segment_in(frame))
  @hints.selected.key = no_key
  @hints.reached = no_offset
}
