// Compares which segments a workspace keeps loaded with a plain version of the clock algorithm.

import random
import swizzle { MemoryStore, Options, Workspace }
import ./helpers { id }

data PlainFrame { segment: u32? = none, is_recent: Bool = false, pins: Int = 0 }
type PlainClock { frames: List<PlainFrame>, vacant: List<Int>, hand: Int = 0 }

fn PlainClock.new(size: Size) -> PlainClock {
  PlainClock {
    frames: List.filled(size, PlainFrame {}),
    vacant: List.filled_by(size, i => size - 1 - i),
  }
}

fn PlainClock.find(self, segment: u32) -> Int? {
  @frames.find_where(frame => frame.segment == segment)
}

fn PlainClock.victim(edit self) -> Int {
  loop {
    frame = @hand
    @hand = (frame + 1) % @frames.size
    if @frames[frame].pins > 0 { continue }
    if not replace(edit @frames[frame].is_recent, false) { return frame }
  }
}

fn PlainClock.use(edit self, segment: u32) -> Int {
  frame = @find(segment) else @vacant.pop() else @victim()
  @frames[frame] = PlainFrame { segment, is_recent: true, pins: @frames[frame].pins }
  frame
}

fn PlainClock.release(edit self, segment: u32) {
  frame = @find(segment) else return
  @frames[frame] = PlainFrame {}
  @vacant.push(frame)
}

test "the same segments stay loaded as with a plain clock" (seed: u64) {
  var rng = random.new(seed)
  frames = 2 + rng.below(6)
  options = Options { frames, frame_bytes: 64, threshold: 1 + rng.below(3) }
  var space = Workspace.new(MemoryStore {}, options), clock = PlainClock.new(frames)

  // Segments may have any numbers, and these often have the same low bits.
  shift = rng.below(29)
  segments = List.filled_by(frames + 3, i => u32(i << shift))
  records = segments.map(segment => {
    space.create(segment)
    record = space.add(segment, 2, "data")
    for number in 0..2 {
      space.set_link(record, number, id(segments[rng.below(segments.size)], 0))
    }

    _ = clock.use(segment)
    record
  })

  var pinned: u32? = none
  for _ in 0..300 {
    record = records[rng.below(records.size)]
    segment = record.id.segment
    match rng.below(12) {
      0 => if pinned != segment {
        space.release(segment)
        clock.release(segment)
      }
      1 => if pinned.take() is some(last) {
        space.unpin(last)
        clock.frames[try clock.find(last)].pins -= 1
      } else {
        space.pin(segment)
        frame = clock.use(segment)
        clock.frames[frame].pins += 1
        pinned = segment
      }
      2 => {
        expect space.find(record.id).id == record.id
        _ = clock.use(segment)
      }
      3 | 4 => {
        expect space.data(record) == "data"
        _ = clock.use(segment)
      }
      else => {
        // A rewritten link's target isn't looked up, so that's no use of its segment.
        number = rng.below(2)
        was_rewritten = space.is_rewritten(record.id, number)
        target = try space.follow(record, number)
        _ = clock.use(segment)
        if not was_rewritten { _ = clock.use(target.id.segment) }
      }
    }

    for other in segments {
      expect space.is_loaded(other) == (clock.find(other) is not none)
    }
  }
}
