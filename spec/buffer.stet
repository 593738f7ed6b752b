// Terms for the claims of the buffer and of the workspace.

part of buffer

pub spec fn Buffer.memory(self) -> Memory { Memory(@bytes, @plan) }

// The record with this identifier, if it's loaded and hasn't been removed.
pub spec fn Buffer.placed(self, id: RecordId) -> Placed? {
  layout = try @plan.layouts.get(try @frame_of(id.segment))
  layout.living(id.index)
}

pub spec fn Buffer.contents(self, id: RecordId) -> Contents? {
  @memory().contents_at(try @frame_of(id.segment), id.index)
}

pub spec fn Buffer.room_left(self, segment: u32) -> Int {
  if @frame_of(segment) is some(frame) { @plan.layouts[frame].room_left() } else { 0 }
}

// The record's segment is loaded, and shows that it was removed.
pub spec fn Buffer.is_removed(self, id: RecordId) -> Bool {
  @frame_of(id.segment) is some(frame)
    and @plan.layouts[frame].records.get(id.index) is some(placed)
    and placed.is_removed
}

// These are all of a segment's living records, in order of index.
pub spec fn Buffer.has_just(self, segment: u32, ids: [RecordId]) -> Bool {
  (every id: RecordId {
    ids.has(id) == (id.segment == segment and @placed(id) is not none)
  }) and every n in 1..ids.size { ids[n - 1].index < ids[n].index }
}

// The record with this identifier starts at this offset.
pub spec fn Buffer.has(self, at: Int, id: RecordId) -> Bool {
  claim if result {
    @placed(id) == @plan.record_at(at)
      and @frame_of(id.segment) is some(frame)
      and frame == @plan.frame_at(at)
  }

  @plan.record_at(at)?.id == id
}

// The place of a record's link, if the record is loaded and has one of that number.
pub spec fn Buffer.place_of(self, id: RecordId, number: Int) -> Int? {
  placed = try @placed(id)
  if 0 <= number < placed.link_count { placed.links + 8 * number } else { none }
}

// Each frame that needed saving still does, and each that had edits still has.
pub spec fn Buffer.keeps_marks_of(self, before: Buffer) -> Bool {
  @frames.size == before.frames.size and every frame in 0..@frames.size {
    (if before.frames[frame].state is not :saved { @frames[frame].state is not :saved })
      and if before.frames[frame].state is :edited { @frames[frame].state is :edited }
  }
}

pub spec fn Buffer.keeps_saved_counts_of(self, before: Buffer) -> Bool {
  @frames.size == before.frames.size and every index, was in before.frames {
    if was.state is not :saved { @frames[index].saved_count == was.saved_count }
  }
}

pub spec fn Buffer.keeps_waits_of(self, before: Buffer) -> Bool {
  @frames.size == before.frames.size
    and every index, was in before.frames { identical(@frames[index].wait, was.wait) }
}

// One frame may wait for more records. If it has only just begun, it's kept the targets that it
// had.
pub spec fn Buffer.only_waits_longer(self, frame: Int, before: Buffer) -> Bool {
  @frames.size == before.frames.size and every index, was in before.frames {
    now = @frames[index]
    if index == frame and now.wait is some(wait) {
      (every id: RecordId { now.waits_for(id) or not was.waits_for(id) })
        and if was.wait is some(earlier) {
          wait.earlier_targets == earlier.earlier_targets
        } else {
          before.memory().has_targets(frame, wait.earlier_targets)
        }
    } else {
      identical(now.wait, was.wait)
    }
  }
}

// Changes may have been saved, but every segment, record, link and pin is as it was.
pub spec fn Buffer.only_saves(self, before: Buffer) -> Bool {
  @memory() == before.memory()
    and identical(@frame_by_segment, before.frame_by_segment)
    and @vacant == before.vacant
    and @frames.size == before.frames.size
    and every index, now in @frames {
      was = before.frames[index]
      now.segment == was.segment
        and now.pins == was.pins
        and (was.state is not :saved or now.state is :saved)
    }
}

// The record has been added since the store last took its segment's records.
pub spec fn Buffer.store_lacks(self, id: RecordId) -> Bool {
  @frame_of(id.segment) is some(frame)
    and @frames[frame].saved_count <= id.index < @plan.layouts[frame].records.size
}

// The body has just the frame's records, and the targets that it had before it began to wait.
pub spec fn Buffer.is_drafted_as(self, frame: Int, body: [u8]) -> Bool {
  @frames.get(frame) is some(own)
    and own.wait is some(wait)
    and images.is_body(own.layout, @bytes, wait.earlier_targets, body)
}

// Whether a frame has to be saved after a record is, if that hasn't been yet.
pub spec fn Frame.waits_for(self, id: RecordId) -> Bool {
  @wait is some(wait) and wait.awaited.get(id.segment) is some(last) and id.index <= last
}

// The store has each record that the frame has waited for.
pub spec fn Buffer.is_ready_to_save(self, frame: Size) -> Bool {
  @frames.get(frame) is some(own)
    and every id: RecordId { not (own.waits_for(id) and @store_lacks(id)) }
}

// Every other frame has the same records and data, and its links lead where they did.
pub spec fn Buffer.keeps_all_but(self, frame: Int, before: Buffer) -> Bool {
  every other: Size {
    other == frame or @memory().keeps_frame(other, before.memory())
  }
}

// A frame that was vacant has this segment, and the others are as they were.
pub spec fn Buffer.has_given(self, frame: Size, segment: u32, before: Buffer) -> Bool {
  frame < @frames.size
    and @frames.size == before.frames.size
    and before.frames[frame].segment is none
    and @frames[frame].pins == 0
    and @keeps_all_but(frame, before)
    and (every other in 0..@frames.size {
      other == frame or @frames[other].pins == before.frames[other].pins
    })
    and every other: u32 {
      @frame_of(other) == if other == segment { some(frame) } else { before.frame_of(other) }
    }
}

// A frame that was in use is vacant, and the others are as they were.
pub spec fn Buffer.has_emptied(self, frame: Size, before: Buffer) -> Bool {
  frame < @frames.size
    and @frames.size == before.frames.size
    and @frames[frame].segment is none
    and not @is_full()
    and @keeps_all_but(frame, before)
    and (every other in 0..@frames.size {
      other == frame or @frames[other].pins == before.frames[other].pins
    })
    and every other: u32 {
      @frame_of(other)
        == if before.frame_of(other) == frame { none } else { before.frame_of(other) }
    }
}

pub spec fn Buffer.pins_of(self, segment: u32) -> Int {
  if @frame_of(segment) is some(frame) { @frames[frame].pins } else { 0 }
}

// Each segment that was pinned is in the same frame, and has lost none of its pins.
pub spec fn Buffer.keeps_pins_of(self, before: Buffer) -> Bool {
  every segment: u32 {
    if before.pins_of(segment) > 0 {
      @frame_of(segment) == before.frame_of(segment)
        and @pins_of(segment) >= before.pins_of(segment)
    }
  }
}

// The segment has edits for a save to write, or for a revert to throw away.
pub spec fn Buffer.has_edits(self, segment: u32) -> Bool {
  @frame_of(segment) is some(frame) and @frames[frame].state is :edited
}

// A segment that's loaded was in the same frame, with the same records, data and targets.
pub spec fn Buffer.keeps_segment(self, segment: u32, before: Buffer) -> Bool {
  if @frame_of(segment) is some(frame) {
    before.frame_of(segment) == frame and @memory().keeps_frame(frame, before.memory())
  }
}

// Segments that weren't pinned may have gone, and the rest are as they were.
pub spec fn Buffer.only_releases(self, before: Buffer) -> Bool {
  @keeps_pins_of(before)
    and @plan.shift == before.plan.shift
    and @memory().counts_nothing_since(before.memory())
    and every segment: u32 { @keeps_segment(segment, before) }
}

// The same, but this segment may have been loaded. If it was there already, nothing has moved.
pub spec fn Buffer.only_loads(self, segment: u32, before: Buffer) -> Bool {
  @keeps_pins_of(before)
    and @plan.shift == before.plan.shift
    and @memory().counts_nothing_since(before.memory())
    and (every other: u32 { other == segment or @keeps_segment(other, before) })
    and if before.frame_of(segment) is some(frame) {
      @frame_of(segment) == frame and @memory() == before.memory()
    }
}

pub proof fn has_same_frames(a: Buffer, b: Buffer) {
  require a.plan == b.plan
  claim every segment: u32 { a.frame_of(segment) == b.frame_of(segment) } by {
    if a.frame_of(segment) is some(frame) { prove b.frames[frame].segment == segment }
    if b.frame_of(segment) is some(frame) { prove a.frames[frame].segment == segment }
  }
}

pub proof fn loads_after_release(
  before: Buffer,
  with_room: Buffer,
  after: Buffer,
  frame: Size,
  segment: u32,
) {
  require before.frame_of(segment) is none,
    with_room.only_releases(before),
    after.has_given(frame, segment, with_room)
  require after.memory().counts_nothing_since(with_room.memory()),
    after.plan.shift == before.plan.shift
  claim after.only_loads(segment, before)

  prove every other: u32 { other == segment or after.keeps_segment(other, before) } by {
    if after.frame_of(other) is some(own) {
      writes.frame_kept_twice(before.memory(), with_room.memory(), after.memory(), own)
    }
  }
}

// The segment `source` has a link at this place, which holds this identifier.
pub spec fn Buffer.has_stored_link(self, source: u32, place: Size, id: RecordId) -> Bool {
  @frame_of(source) is some(frame)
    and frame == @plan.frame_at(place)
    and @plan.is_link(place)
    and @memory().link(place) is :stored(stored, _)
    and stored == id
}

// Loading a stored link's target leaves the link where it was, unless it pushes its segment out.
pub proof fn keeps_stored_link(
  before: Buffer,
  after: Buffer,
  id: RecordId,
  source: u32,
  place: Size,
) {
  spec frame = before.plan.frame_at(place)

  require before.has_stored_link(source, place, id), after.only_loads(id.segment, before)

  claim if after.frame_of(source) is not none {
    after.has_stored_link(source, place, id)
      and after.plan.layouts[frame] == before.plan.layouts[frame]
  }

  if after.frame_of(source) is none { return }
  prove after.keeps_segment(source, before)
  unfold after.memory().keeps_frame(frame, before.memory())
}

// If the record's segment is loaded, the record has this link, with this target. The same goes for
// before. Only loading a target can push that segment out, so an empty link's is still there.
pub spec fn Buffer.leads_to(
  self,
  id: RecordId,
  number: Int,
  target: RecordId?,
  before: Buffer,
) -> Bool {
  (if before.frame_of(id.segment) is not none { before.has_target(id, number, target) })
    and if @frame_of(id.segment) is not none or target is none { @has_target(id, number, target) }
}

// The record is loaded, and has a link of this number with this target.
pub spec fn Buffer.has_target(self, id: RecordId, number: Int, target: RecordId?) -> Bool {
  @place_of(id, number) is some(place) and @memory().target(place) == target
}

// The same, for the record at an offset.
pub spec fn Buffer.has_reached(
  self,
  id: RecordId,
  number: Int,
  offset: Size?,
  before: Buffer,
) -> Bool {
  at = offset else return @leads_to(id, number, none, before)
  @plan.record_at(at) is some(placed) and @leads_to(id, number, placed.id, before)
}

// No link has been counted or rewritten, other than this one.
pub spec fn Buffer.counts_only(self, id: RecordId, number: Int, before: Buffer) -> Bool {
  @memory().counts_only_at(@place_of(id, number), before.memory())
}

// No hint leads to the frame.
spec fn Buffer.is_forgotten(self, frame: Size) -> Bool {
  require frame < @frames.size

  @hints.segments[frame] == no_segment
    and @hints.selected.key == no_key
    and @hints.reached == no_offset
    and every id: RecordId {
      @hints.shortcuts.answer(id) is none or @frames[frame].segment != id.segment
    }
}

// One frame may have more records, and nothing else has changed.
spec fn Buffer.has_added_to(self, frame: Size, before: Buffer) -> Bool {
  @memory().only_adds_to(before.memory())
    and @plan.differs_only_in(frame, before.plan)
    and @keeps_all_but(frame, before)
    and every index, now in @frames {
      was = before.frames[index]
      now.segment == was.segment and now.pins == was.pins and now.state == was.state
    }
}

// There's a record at this offset, and its frame has room for it in this shape.
pub spec fn Buffer.can_reshape(self, at: Int, shape: Shape?) -> Bool {
  @plan.record_at(at) is some(placed)
    and @plan.layouts[@plan.frame_at(at)].can_reshape(placed.id.index, shape)
}

// One record has been removed or resized, and every other has the data and targets that it had.
pub spec fn Buffer.only_reshapes(self, id: RecordId, shape: Shape?, before: Buffer) -> Bool {
  before.contents(id) is some(was)
    and @contents(id) == was.reshaped(shape)
    and every other: RecordId { other == id or @contents(other) == before.contents(other) }
}

// The record that was at this offset has been removed or resized, and no other has changed. Nor
// has what a draft would say of any link that's left.
pub spec fn Buffer.has_reshaped(self, at: Int, shape: Shape?, before: Buffer) -> Bool {
  frame = before.plan.frame_at(at)
  before.plan.record_at(at) is some(was)
    and identical(@frame_by_segment, before.frame_by_segment)
    and @plan.differs_only_in(frame, before.plan)
    and @plan.layouts[frame].is_reshaped(was.id.index, shape, before.plan.layouts[frame])
    and @memory().has_reshaped(frame, was.id.index, shape, before.memory())
    and @frames[frame].waits_like(before.frames[frame])
    and every other, now in @frames {
      other == frame or identical(now.wait, before.frames[other].wait)
    }
}

// The frame waits for the same records, and has the same earlier target for each link that's left.
// For a new link, that's empty.
spec fn Frame.waits_like(self, before: Frame) -> Bool {
  was = before.wait else return @wait is none
  @wait is some(now)
    and identical(now.awaited, was.awaited)
    and @layout.keeps_targets(now.earlier_targets, before.layout, was.earlier_targets)
}

spec fn Frame.has_status_of(self, before: Frame) -> Bool {
  @segment == before.segment
    and @pins == before.pins
    and @state == before.state
    and @saved_count == before.saved_count
}

pub spec fn fits(stored: image.Checked?, frame_bytes: Int) -> Bool {
  if stored is some(checked) { checked.loaded_bytes() <= frame_bytes }
}

// One frame has been replaced. Every other has its records, data and targets, is marked as it was,
// and waits for what it did.
pub spec fn Buffer.only_reverts(self, frame: Size, before: Buffer) -> Bool {
  identical(@frame_by_segment, before.frame_by_segment)
    and @keeps_all_but(frame, before)
    and @frames.size == before.frames.size
    and every index, now in @frames {
      was = before.frames[index]
      if index == frame {
        now.replaces(was)
      } else {
        now.has_status_of(was) and identical(now.wait, was.wait)
      }
    }
}

// The frame has the same pins and has freed no index, but it has no edit and no earlier targets.
spec fn Frame.replaces(self, was: Frame) -> Bool {
  @pins == was.pins
    and @layout.records.size >= was.layout.records.size
    and @state is not :edited
    and @wait is none
}

// The frame has the stored records and links. Any later record is removed and counts as unsaved.
// It needs saving just if there are some, or if the store lacks the segment.
spec fn Frame.has_only(self, bytes: [u8], stored: image.Checked?) -> Bool {
  (@state is not :saved) == (stored is none or @saved_count < @layout.records.size)
    and (every index in @saved_count..@layout.records.size { @layout.records[index].is_removed })
    and match stored {
      none => @saved_count == 0
      some(:v2(passed)) => images.begins_with(@layout, @saved_count, bytes, passed.body)
      some(:v1(_)) => true
    }
}
