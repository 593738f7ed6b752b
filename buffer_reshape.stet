// Removes or resizes a record. The frame's later records and their links move to fit, so that its
// free room stays in one piece.

part of buffer

// A record's links begin at this position among its frame's, and their number changes.
data LinkChange { first: Size, old_count: u32, new_count: u32 }

// Whether a frame's records would fit if the one at this offset had another shape.
pub fn Buffer.has_room_for(self, at: Size, shape: Shape) -> Bool {
  proved require @plan.record_at(at) is not none
  claim result == @can_reshape(at, shape)

  proof writes.has_header(@memory(), at)
  others = @used_bytes(@frame_at(at)) - record.size(@link_count(at), record.data_size(@bytes, at))
  others + record.size(shape.link_count, shape.data_size) <= @frame_bytes()
}

// Gives a record another shape, or removes it if that's none.
pub fn Buffer.reshape(edit self, at: Size, shape: Shape?) {
  proved require @can_reshape(at, shape)
  claim @has_reshaped(at, shape, old self)
  claim (old @plan).record_at(at) is some(was) and @only_reshapes(was.id, shape, old self)
  claim @frames[@plan.frame_at(at)].state is :edited and @keeps_pins_of(old self)

  frame = @frame_at(at)
  @mark_edited(frame)
  @forget(frame)
  @repack(frame, at, shape)
  @remember(frame, @segment_in(frame))
}

// Since records and links both move, each link into the frame or out of it is restored.
fn Buffer.repack(edit self, frame: Size, at: Size, shape: Shape?) {
  proved require @can_reshape(at, shape), frame == @plan.frame_at(at), @is_forgotten(frame)
  claim @has_reshaped(at, shape, old self)
  claim @memory().counts_nothing_since((old self).memory())
  claim every index, now in @frames { now.has_status_of((old @frames)[index]) }

  spec before = @memory()
  (start, targets) = (@bounds_of(frame).0, @targets_in(frame))
  index = @id_at(at).index
  proof writes.has_header(before, at)
  change = LinkChange {
    first: (record.link_at(@bytes, at, 0) - start) / record.link_bytes,
    old_count: @link_count(at),
    new_count: shape?.link_count else 0,
  }

  detach_frame(edit @bytes, edit @frames, edit @tracker, @frame_shift, frame, @plan)
  spec restored = Memory(@bytes, @plan)

  proof writes.has_layout(restored, frame)
  @frames[frame].repack(edit @bytes, index, shape, change, targets)
  @plan = proof_only(@plan.with_layout(frame, @frames[frame].layout))
  spec after = Memory(@bytes, @plan)
  proof detached.frame_replaced(before, restored, after, frame, old @tracker, @tracker)
  proof writes.shortcuts_outlast(before.plan, @plan, frame, @hints.shortcuts)
  proof moves.keeps_contents(before, restored, after, frame, index, shape, targets)
}

// `targets` are where each of the frame's links led.
fn Frame.repack(
  edit self,
  edit bytes: [u8],
  index: u16,
  shape: Shape?,
  change: LinkChange,
  targets: [RecordId?],
) {
  spec before = old @layout

  proved require @layout.can_reshape(index, shape), @layout.is_in(bytes)
  proved require change.is_for(@layout, index, shape),
    @layout.start + 8 * targets.size == @links_end
  claim @has_status_of(old self) and @layout.is_reshaped(index, shape, before)
  claim @layout.keeps_data(bytes, before, old bytes)
  claim @layout.keeps_links(bytes, before, targets)
  claim raw.are_permanent(bytes, @layout.start, @links_end)
  claim same_outside(old bytes, bytes, before.start, before.end)
  claim @waits_like(old self)

  // The wait has a target for each link, so it's set aside while their number changes.
  var wait = @wait.take()
  count = targets.size + change.new_count - change.old_count
  @move_records(edit bytes, index, shape, record.link_bytes * (count - targets.size))
  moved = change.apply(targets, count)
  @write_links(edit bytes, moved)
  proof change_keeps_targets(change, before, @layout, index, shape, targets, moved)
  proof moves.links_written(@layout, bytes, moved, before, targets)
  @rewritten = LinkCounts {}
  if edit wait is some(kept) {
    spec earlier = kept.earlier_targets
    kept.earlier_targets = change.apply(kept.earlier_targets, count)
    proof change_keeps_targets(change, before, @layout, index, shape, earlier, kept.earlier_targets)
  }

  @wait = wait
}

spec fn LinkChange.is_for(self, layout: Layout, index: Int, shape: Shape?) -> Bool {
  layout.living(index) is some(was)
    and layout.start + 8 * @first == was.links
    and @old_count == was.link_count
    and @new_count == was.reshaped(shape).link_count
}

// The targets of a frame's `count` links after the change, given those of its first ones before.
fn LinkChange.apply(self, targets: [RecordId?], count: Size) -> List<RecordId?> {
  claim result.size == count and every n, target in result { target == @target(targets, n) }

  List.filled_by(count, n => @target(targets, n))
}

inline fn LinkChange.target(self, targets: [RecordId?], n: Size) -> RecordId? {
  if n >= @first + @new_count { return try targets.get(n - @new_count + @old_count) }
  if n < @first + @old_count { try targets.get(n) } else { none }
}

proof fn change_keeps_targets(
  change: LinkChange,
  before: Layout,
  after: Layout,
  index: Int,
  shape: Shape?,
  targets: [RecordId?],
  moved: [RecordId?],
) {
  require change.is_for(before, index, shape), after.is_reshaped(index, shape, before)
  require after.start + 8 * moved.size == after.links_end, targets.size <= 1 << 29
  require every n, target in moved { target == change.target(targets, n) }
  claim after.keeps_targets(moved, before, targets)

  prove every n, placed in after.records {
    every number in 0..placed.link_count {
      after.target_of(n, number, moved) == before.target_of(n, number, targets)
    }
  } by {
    // Another record's links are all before the change, or all after it.
    if n < index { layouts.is_in_order(before, n, index) }
    if n > index { layouts.is_in_order(before, index, n) }
  }
}

// Points each of the frame's links at its target, with a count of 0.
fn Frame.write_links(self, edit bytes: [u8], targets: [RecordId?]) {
  proved require @layout.is_in(bytes), @layout.start + 8 * targets.size == @links_end
  claim every n, target in targets {
    word_at(bytes, @layout.start + 8 * n) == link.permanent_word(target)
  }

  claim raw.are_permanent(bytes, @layout.start, @links_end)
  claim same_outside(old bytes, bytes, @layout.start, @links_end)
  claim every placed in @layout.records {
    placed.is_in(bytes) and placed.data(bytes) == placed.data(old bytes)
  }

  words = permanent_words(targets, targets.size)
  bytes[@links_end - words.size..@links_end].copy_from(words)
  proof raw.part_has_words(bytes, @layout.start, @links_end)
  proof layouts.records_are_kept(@layout, old bytes, bytes, @layout.start, @links_end)
}

// The later records' links will move up by `links_by` bytes. The caller writes them.
fn Frame.move_records(edit self, edit bytes: [u8], index: u16, shape: Shape?, links_by: Int) {
  spec before = old @layout
  spec was = before.records[index]

  proved require @layout.can_reshape(index, shape), @layout.is_in(bytes)
  proved require @wait is none, links_by == was.reshaped(shape).links_end() - was.links_end()
  claim @layout.is_reshaped(index, shape, before)
  claim @layout.keeps_data(bytes, before, old bytes)
  claim same_outside(old bytes, bytes, before.start, before.end)

  at = @starts.get(index) else panic("the record hasn't been removed")
  prove was.matches_header(bytes)
  (id, links) = (record.id(bytes, at), record.link_at(bytes, at, 0))
  new_size = if shape is some(new) { record.size(0, new.data_size) } else { 0 }
  records_by = record.size(0, record.data_size(bytes, at)) - new_size
  data = record.resized_data(bytes, at, shape?.data_size else 0)
  @move_after(edit bytes, index, at, records_by, links_by)
  spec moved = bytes
  if shape is some(new) {
    record.write(edit bytes, id, at + records_by, links, new.link_count, data)
  }

  spec after = before.with_shape(index, shape)
  proof moves.records_moved(before, after, index, shape, old bytes, moved, bytes)
  @starts.move_after(index, records_by, links_by)
  @starts.set(index, if shape is none { starts.removed + links } else { at + records_by })
  prove every n, placed in after.records { @starts.at(n) == entry_for(placed) } by {
    prove placed == before.records[n].after_reshaping(was, was.reshaped(shape))
    prove (old @starts).at(n) == entry_for(before.records[n])
  }

  @records_start += records_by
  @links_end += links_by
  @layout = proof_only(after)
}

// Moves the records that come after the one at `at`, and notes in each where its links will be.
fn Frame.move_after(self, edit bytes: [u8], index: u16, at: Size, records_by: Int, links_by: Int) {
  spec records = @layout.records

  proved require @layout.is_in(bytes), @layout.living(index)?.at == at, links_by % 8 == 0
  claim same_outside(old bytes, bytes, @records_start + min(records_by, 0), at + max(records_by, 0))
  claim every later in index + 1..records.size {
    records[later].is_moved(records_by, links_by, old bytes, bytes)
  }

  for next in Int(index) + 1..@starts.size() {
    invariant same_outside(old bytes, bytes, @records_start, at)
    invariant every later in index + 1..records.size {
      records[later].is_moved(0, if later < next { links_by } else { 0 }, old bytes, bytes)
    }

    spec before = bytes
    start = @starts.get(u16(next)) else continue
    record.move_links(edit bytes, start, links_by)
    proof layouts.is_in_order(@layout, index, next)
    proof moves.links_moved(@layout, next, links_by, before, bytes)
  }

  spec noted = bytes
  bytes.copy_items(@records_start, @records_start + records_by, at - @records_start)
  prove every later in index + 1..records.size {
    records[later].is_moved(records_by, links_by, old bytes, bytes)
  } by {
    layouts.is_in_order(@layout, index, later)
    moves.record_copied(records[later].moved(0, links_by), records_by, noted, bytes)
  }
}
