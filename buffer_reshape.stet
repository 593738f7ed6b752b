// Removes or resizes a record. The frame's later records and their links move to fit, so that its
// free room stays in one piece.

part of buffer

// A record's links began at this position among its frame's, and their number has changed.
data LinkChange { first: Size, old_count: u32, new_count: u32 }

// Whether a frame's records would fit if the one at this offset had another shape.
pub fn Buffer.has_room_for(self, at: Size, shape: Shape) -> Bool {
  proved require @plan.record_at(at) is not none

  others = @used_bytes(@frame_at(at)) - record.size(@link_count(at), record.data_size(@bytes, at))
  others + record.size(shape.link_count, shape.data_size) <= @frame_bytes()
}

// Gives a record another shape, or removes it if that's none.
pub fn Buffer.reshape(edit self, at: Size, shape: Shape?) {
  proved require @plan.record_at(at) is not none

  frame = @frame_at(at)
  @mark_changed(frame)
  @clear_mark(frame)
  @repack(frame, at, shape)
  @mark_used(frame, @segment_in(frame))
}

// Since records and links both move, each link into the frame or out of it is restored.
fn Buffer.repack(edit self, frame: Size, at: Size, shape: Shape?) {
  proved require @plan.record_at(at) is not none, frame == @plan.frame_at(at)

  (shift, start, targets) = (@frame_shift, @bounds_of(frame).0, @targets_in(frame))
  change = LinkChange {
    first: (record.link_at(@bytes, at, 0) - start) / record.link_bytes,
    old_count: @link_count(at),
    new_count: shape?.link_count else 0,
  }

  places = @tracker.release(frame, place => frame_at(shift, place))
  restore_links(edit @bytes, edit @frames, shift, places, frame, @plan)
  @frames[frame].repack(edit @bytes, at, shape, change, targets)
}

// `targets` are where each of the frame's links led.
fn Frame.repack(
  edit self,
  edit bytes: [u8],
  at: Size,
  shape: Shape?,
  change: LinkChange,
  targets: [RecordId?],
) {
  count = targets.size + change.new_count - change.old_count
  if edit @wait is some(wait) {
    wait.earlier_targets = change.apply(wait.earlier_targets, count)
  }

  @move_records(edit bytes, at, shape, record.link_bytes * (count - targets.size))
  words = permanent_words(change.apply(targets, count), count)
  bytes[@links_end - words.size..@links_end].copy_from(words)
  @rewritten = LinkCounts {}
}

// The targets of a frame's `count` links after the change, given those of its first ones before.
fn LinkChange.apply(self, targets: [RecordId?], count: Size) -> List<RecordId?> {
  List.filled_by(count, n => {
    if n >= @first + @new_count { return try targets.get(n - @new_count + @old_count) }
    if n < @first + @old_count { try targets.get(n) } else { none }
  })
}

// The later records' links will move up by `links_by` bytes. The caller writes them.
fn Frame.move_records(edit self, edit bytes: [u8], at: Size, shape: Shape?, links_by: Int) {
  (id, links) = (record.id(bytes, at), record.link_at(bytes, at, 0))
  new_size = if shape is some(new) { record.size(0, new.data_size) } else { 0 }
  records_by = record.size(0, record.data_size(bytes, at)) - new_size
  data = record.resized_data(bytes, at, shape?.data_size else 0)
  for later in Int(id.index) + 1..@starts.size() {
    if @starts.get(u16(later)) is some(start) { record.move_links(edit bytes, start, links_by) }
  }

  bytes.copy_items(@records_start, @records_start + records_by, at - @records_start)
  @starts.move_from(id.index, records_by, links_by)
  if shape is some(new) {
    record.write(edit bytes, id, at + records_by, links, new.link_count, data)
  } else {
    @starts.remove(id.index, links)
  }

  @records_start += records_by
  @links_end += links_by
}
