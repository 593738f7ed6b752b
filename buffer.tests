// Checks how much the buffer's bookkeeping holds, which no call of a workspace reports.

import random
import ./swizzle { MemoryStore, Options, Workspace }

test "one link that's set again and again has few entries, among many that need none" {
  var space = Workspace.new(MemoryStore {}, Options { frames: 2, threshold: 1 })
  space.create(0)
  space.create(1)
  source = space.add(0, 1_000, "")
  target = space.add(1, 0, "")
  for number in 1..1_000 {
    space.set_link(source, number, source.id)
    _ = space.follow(source, number)
  }

  for _ in 0..1_000 {
    space.set_link(source, 0, target.id)
    _ = space.follow(source, 0)
    expect space.buffer.tracker.size() < 100
  }
}

// How many links hold an offset into another frame, going by the buffer's bytes.
fn count_far_links(buffer: Buffer) -> Int {
  var count = 0
  for frame in 0..buffer.frames.size {
    for place in buffer.bounds_of(frame).0..buffer.frames[frame].links_end by 8 {
      count += Int(buffer.link(place) is :rewritten(at, _) and buffer.frame_at(at) != frame)
    }
  }

  count
}

test "there are about four entries at most for each link that has needed one" (seed: u64) {
  var rng = random.new(seed)
  (frames, link_count) = (2 + rng.below(3), 1 + rng.below(120))
  var space = Workspace.new(MemoryStore {}, Options { frames, frame_bytes: 1_024, threshold: 1 })
  records = List.filled_by(frames, segment => {
    space.create(u32(segment))
    space.add(u32(segment), u32(link_count), "")
  })

  // Only a record's first few links ever lead to another segment.
  far_count = 1 << rng.below(7)
  var peak = 0
  for _ in 0..1_500 {
    source = records[rng.below(frames)]
    number = rng.below(if rng.below(2) == 0 { min(far_count, link_count) } else { link_count })
    target = if number < far_count { records[rng.below(frames)] } else { source }
    space.set_link(source, number, target.id)
    if rng.below(8) > 0 { expect space.follow(source, number)?.id == target.id }

    peak = max(peak, count_far_links(space.buffer))
    expect space.buffer.tracker.size() <= 4 * peak + frames + 64
    if rng.below(500) == 0 { space.release(u32(rng.below(frames))) }
  }
}
