// Keeps track of the records that the store doesn't have yet, and of the links that lead to them.
//
// A record that's lost gives up its identifier to the next one that's added. So a link to a new
// record in another segment has to wait, and is only saved after that record.

part of buffer

// What a frame keeps from when a link of its is set to an unsaved record, until it's saved itself.
data Wait {
  // The last such record in each segment, by its index.
  awaited: Map<u32, u16>,

  // Where each of the frame's links led before the first of them was set.
  earlier_targets: List<RecordId?>,
}

// Whether a record has been added, but the store isn't known to have it.
inline fn Buffer.is_unsaved(self, id: RecordId) -> Bool {
  claim result == @store_lacks(id)

  frame = @quick_frame_of(id.segment) else @frame_of(id.segment) else return false
  @frames[frame].saved_count <= id.index < @frames[frame].starts.size()
}

// Has a frame wait for a record, before one of its links is set to that.
fn Buffer.wait_for(edit self, frame: Size, id: RecordId) {
  proved require frame < @frames.size, @frames[frame].state is not :saved
  claim @frames[frame].waits_for(id) and @only_waits_longer(frame, old self)
  claim @frames == (old @frames).with_item_at(frame, Frame {
    ..(old @frames)[frame],
    wait: @frames[frame].wait,
  })

  if @frames[frame].wait is none {
    @frames[frame].wait = Wait { awaited: Map(), earlier_targets: @targets_in(frame) }
  }

  edit wait = @frames[frame].wait else panic("the frame is waiting")
  edit last = wait.awaited.get_or_insert(id.segment, 0)
  last = max(last, id.index)
}

simd fn Buffer.targets_in(self, frame: Size) -> List<RecordId?> {
  proved require frame < @frames.size
  claim @memory().has_targets(frame, result)

  (start, end) = (@bounds_of(frame).0, @frames[frame].links_end)
  var targets = List<RecordId?>()
  for n in 0..(end - start) / record.link_bytes {
    proof plans.finds_link(@plan, frame, start + 8 * n)
    targets.push(@target(start + record.link_bytes * n))
  }

  targets
}

// The frames whose records have to be saved before this one's links are.
pub fn Buffer.awaited_frames(self, frame: Size) -> List<Size> {
  proved require frame < @frames.size
  claim if result.is_empty() { @is_ready_to_save(frame) }
  claim every other in result { other < @frames.size and @frames[other].segment is not none }

  var frames = List<Size>()
  wait = @frames[frame].wait else return frames
  for segment, last in wait.awaited {
    invariant every id: RecordId {
      if frames.is_empty() and @frames[frame].waits_for(id) and @store_lacks(id) {
        _rest.has(id.segment)
      }
    }

    other = @frame_of(segment) else continue
    saved_count = @frames[other].saved_count
    if saved_count <= last and saved_count < @frames[other].starts.size() { frames.push(other) }
  }

  frames
}

// The store has taken the frame's draft, which has all of its records.
pub fn Buffer.mark_records_saved(edit self, frame: Size) {
  claim @only_saves(old self)
  claim every other in 0..@frames.size { other == frame or @frames[other] == (old @frames)[other] }

  @frames[frame].saved_count = @frames[frame].starts.size()
}

// The store has taken the frame's image.
pub fn Buffer.mark_saved(edit self, frame: Size) {
  claim @only_saves(old self) and @frames[frame].state is :saved
  claim every other in 0..@frames.size { other == frame or @frames[other] == (old @frames)[other] }

  edit own = @frames[frame]
  own.saved_count = own.starts.size()
  own.wait = none
  own.state = :saved
}
