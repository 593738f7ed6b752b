// Throws away a segment's unsaved edits, by filling its frame again from what the store has.

part of buffer

// `stored` is none if the segment has never been saved.
pub fn Buffer.revert(edit self, frame: Size, stored: image.Checked?) {
  proved require frame < @frames.size, fits(stored, @frame_bytes())
  claim @only_reverts(frame, old self) and @frames[frame].has_only(@bytes, stored)
  claim @keeps_pins_of(old self)

  segment = @segment_in(frame)
  @forget(frame)
  @refill(frame, segment, stored)
  @remember(frame, segment)
  @note_use(frame)
}

// Any record may move or go, so each link into the frame is restored first.
fn Buffer.refill(edit self, frame: Size, segment: u32, stored: image.Checked?) {
  proved require @frame_of(segment) == frame, @is_forgotten(frame), fits(stored, @frame_bytes())
  claim @only_reverts(frame, old self) and @frames[frame].has_only(@bytes, stored)
  claim @memory().counts_nothing_since((old self).memory())

  spec before = @memory()
  detach_frame(edit @bytes, edit @frames, edit @tracker, @frame_shift, frame, @plan)
  spec restored = Memory(@bytes, @plan)

  proof plans.frame_is_aligned(@frame_shift, frame)
  var fresh = Frame.empty(segment, @frame_shift, frame)
  fresh.take_over(edit @bytes, segment, stored, @frames[frame])
  @frames[frame] = fresh
  @plan = proof_only(@plan.with_layout(frame, @frames[frame].layout))
  proof detached.frame_replaced(
    before,
    restored,
    Memory(@bytes, @plan),
    frame,
    old @tracker,
    @tracker,
  )
  proof writes.shortcuts_outlast(before.plan, @plan, frame, @hints.shortcuts)
}

// Fills an empty frame that's to replace `was`, and keeps only its pins and its used indexes.
fn Frame.take_over(edit self, edit bytes: [u8], segment: u32, stored: image.Checked?, was: Frame) {
  proved require @segment == segment, @is_ready_for(bytes, 0), @state is :saved
  proved require fits(stored, @layout.end - @layout.start)
  claim @replaces(was) and @has_only(bytes, stored)
  claim @layout.extends(old @layout) and @layout.is_in(bytes)
  claim same_outside(old bytes, bytes, @layout.start, @layout.end)
  claim raw.are_permanent(bytes, @layout.start, @links_end)

  if stored is some(checked) { @fill(edit bytes, segment, checked) }
  spec filled = @layout
  @saved_count = @starts.size()
  @pins = was.pins

  // Links and handles may still name the records that were added, and mustn't reach later ones. So
  // they count as removed, and that has to be saved before any link to them is.
  added = was.starts.size() - @saved_count
  if added > 0 { @add_removed(added) }
  @state = if added > 0 or stored is none { :reverted } else { :saved }
  proof if stored is some(:v2(passed)) {
    images.frame_reverted(filled, @layout, bytes, passed.body)
  }
}
