// Throws away a segment's unsaved changes, by filling its frame again from what the store has.

part of buffer

// `stored` is none if the segment has never been saved.
pub fn Buffer.revert(edit self, frame: Size, stored: image.Checked?) {
  segment = @segment_in(frame)
  @clear_mark(frame)
  @refill(frame, segment, stored)
  @mark_used(frame, segment)
}

// Any record may move or go, so each link into the frame is restored first.
fn Buffer.refill(edit self, frame: Size, segment: u32, stored: image.Checked?) {
  shift = @frame_shift
  places = @tracker.release(frame, place => frame_at(shift, place))
  restore_links(edit @bytes, edit @frames, shift, places, frame, @plan)

  var fresh = Frame.empty(segment, shift, frame)
  fresh.take_over(edit @bytes, segment, stored, @frames[frame])
  @frames[frame] = fresh
  @plan = proof_only(@plan.with_layout(frame, @frames[frame].layout))
}

// Fills an empty frame that's to replace `was`, and keeps only its pins and its used indexes.
fn Frame.take_over(edit self, edit bytes: [u8], segment: u32, stored: image.Checked?, was: Frame) {
  if stored is some(checked) { @fill(edit bytes, segment, checked) }
  @saved_count = @starts.size()
  @pins = was.pins

  // Links and handles may still name the records that were added, and mustn't reach later ones. So
  // they count as removed, and that has to be saved before any link to them is.
  added = was.starts.size() - @saved_count
  if added > 0 { @add_removed(added) }
  @is_changed = added > 0 or stored is none
}
